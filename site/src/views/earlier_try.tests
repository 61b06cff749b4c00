import test_tabs { BrowserTab, css, open_tab, wait }
import ../fixtures { choose_earlier, exercise, tab_with, tab_with_tries }
import ../gestures { save_file }
import ../rules/helpers { sheet_of, upright }
import ../rules/sheet { Sheet }
import ../sample/example

with test_tabs

fn choice(tab: BrowserTab) -> Text { tab.texts(css(".earlier-try")).join("") }

fn strokes_beneath(tab: BrowserTab) -> Int { tab.count(css(".beneath .ink path")) }

test "another try has the sheet beneath as its earlier try, in every step" {
  tab = tab_with(exercise(), "Critique")
  expect choice(tab) == "Earlier try: none"
  tab.click("Try it again")
  for step in ["Write", "Label", "Critique"] {
    tab.click(step)
    expect choice(tab) == "Earlier try: Exercise"
  }
}

test "any other sheet can be chosen, or none, and that one shows through even after a reload" {
  tab = tab_with_tries(sheet_of([(upright(1000), :stem)]), exercise(), "Critique")
  tab.click("Try it again")
  expect strokes_beneath(tab) == 6
  tab.click(css(".earlier-try"))
  expect tab.texts(css("[role=menuitemradio] b")).sorted()
    == [example.title, "Exercise", "First", "None"]
  expect tab.texts(css("[role=menuitemradio][aria-checked=true] b")) == ["Exercise"]
  tab.press("escape")

  for (name, shown, strokes) in [("First", "First", 1), ("None", "none", 0)] {
    choose_earlier(tab, name)
    expect strokes_beneath(tab) == strokes
    wait(1s)
    tab.reload()
    expect choice(tab) == "Earlier try: {shown}" and strokes_beneath(tab) == strokes
  }
}

test "the choice isn't in the sheet's file, and doesn't seal it" {
  tab = tab_with_tries(exercise(), Sheet(), "Write")
  with_choice = save_file(tab)
  choose_earlier(tab, "None")
  expect save_file(tab).body == with_choice.body and tab.downloads().size == 2
  expect tab.is_visible("Write on the lines")
}

test "it follows the earlier try through another tab's saves, and is none once that's deleted" {
  tab = tab_with_tries(exercise(), Sheet(), "Write")
  wait(1s)
  other = open_tab("/")
  for button in ["Sheets", "Open First"] { other.click(button) }
  other.type("Sheet title", "Monday")
  wait(1s)
  expect choice(tab) == "Earlier try: Monday" and strokes_beneath(tab) == 6
  for button in ["Sheets", "Delete Monday", "Delete"] { other.click(button) }
  wait(1s)
  expect choice(tab) == "Earlier try: none" and strokes_beneath(tab) == 0
}
