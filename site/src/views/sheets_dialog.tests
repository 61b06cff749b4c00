import test_tabs { css, open_tab, role, wait }
import ../fixtures { exercise, saved }
import ../gestures { blank_tab, drag, stroke_count }

with test_tabs

test "a new sheet leaves the earlier ones as they were, even after a reload" {
  tab = blank_tab()
  drag(tab, [(2000, 1600), (2000, 2400)])
  tab.type("Sheet title", "Monday")
  wait(1s)
  tab.click("Blank sheet")
  tab.reload()
  expect stroke_count(tab) == 0
  tab.click("Sheets")
  expect tab.texts(css(".sheets b")) == ["Practice 1", "Monday", "Example: the Linden envelope"]
  tab.click("Open Monday")
  expect stroke_count(tab) == 1
}

test "a sheet is deleted only after a yes, and then another is opened" {
  tab = blank_tab()
  tab.click("Sheets")
  tab.click("Delete Practice 1")
  tab.click("Cancel")
  expect tab.count(css(".sheets li")) == 2
  tab.click("Delete Practice 1")
  tab.click("Delete")
  tab.click("Close")
  expect tab.value("Sheet title") == "Example: the Linden envelope"
}

test "a tab stays on the sheet that it opened with when another tab begins a new one" {
  other = open_tab("/")
  wait(1s)
  tab = open_tab("/")
  wait(1s)
  other.click("Blank sheet")
  wait(1s)
  expect tab.value("Sheet title") == "Example: the Linden envelope"
}

test "nothing that another tab does to another sheet changes what this one shows" {
  other = open_tab("/")
  wait(1s)
  tab = open_tab("/")
  for button in ["Label", "Next portion", "Remove remark A"] { tab.click(button) }
  wait(1s)
  expect tab.is_enabled("Undo") and tab.is_enabled("Stem")

  before = tab.texts(css(".step"))
  for buttons in [
    "Blank sheet",
    "Upright",
    "Sample, Write it",
    "Next portion, Stem",
    "Critique, Try it again",
    "Sheets, Delete Practice 1, Delete",
  ] {
    for button in buttons.split_text(", ") { other.click(button) }
    wait(1s)
    expect tab.texts(css(".step")) == before and tab.is_enabled("Undo")
  }
}

test "a kept sheet that can't be read is owned up to, and left as it is" {
  (good, bad) = each((`"last":20`, `"last":99`), (`"stem"`, `"serif"`), ("}", ""))
  damaged = saved(exercise()).replace(good, bad)
  tab = blank_tab()
  tab.click("Sheets")
  expect tab.count(role(:alert)) == 0
  tab.store_file("sheets/damaged", damaged.bytes)
  wait(1s)
  tab.reload()
  tab.click("Sheets")
  expect tab.texts(role(:alert)) == ["This browser also holds 1 sheet that this page can't read."]
  expect tab.stored_file("sheets/damaged")?.text() == damaged
}
