import test_tabs { css, open_tab }
import ../fixtures { exercise, tab_with }

with test_tabs

test "a saved sheet opens in another browser, unless it's damaged" {
  tab = tab_with(exercise(), "Critique")
  tab.click("Save file")
  file = tab.downloads()[0]
  expect file.name == "Exercise.sheet.json"

  other = open_tab("/", browser: "the assistant's")
  other.add_file(
    "bad.json",
    "application/json",
    file.text().replace(`"last":20`, `"last":99`).bytes,
  )
  other.add_file("good.json", "application/json", file.body)
  other.click("Sheets")
  other.drop_files(css(".drop-zone"), ["bad.json"])
  expect other.is_visible("That isn't a sheet that was saved from this page.")
  expect other.count(css(".sheets li")) == 1
  other.drop_files(css(".drop-zone"), ["good.json"])
  expect other.value("Sheet title") == "Exercise"
  expect other.texts(css("#departures li")) == tab.texts(css("#departures li"))
}

test "a printout has the marked sheet and its notes, and no controls" {
  tab = open_tab("/")
  expect tab.is_visible("Print") and tab.is_visible("Reword remark A")
  tab.set_printing(true)
  expect not tab.is_visible("Print") and not tab.is_visible("Reword remark A")
  expect tab.is_visible(css("#paper")) and tab.texts(css(".notes li")).size == 8
}
