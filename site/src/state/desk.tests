import test_tabs { open_tab, wait }
import ../gestures { shown }

with test_tabs

test "a blank sheet has the open one's standard and the first free number, and a sample has neither" {
  set_time_limit(120s)
  tab = open_tab("/")
  for button in ["Italic", "Exacting", "Label"] { tab.click(button) }
  tab.type("Find word gaps from", "9")
  for (buttons, title) in [
    ("Blank sheet", "Practice 1"),
    ("Blank sheet", "Practice 2"),
    ("Sheets, Delete Practice 1, Delete, Close, Blank sheet", "Practice 1"),
  ] {
    wait(1s)
    for button in buttons.split_text(", ") { tab.click(button) }
    begun = shown(tab)
    expect begun.title == title
    expect begun.sheet.standard
      == Standard { slant_degrees: 83, strictness: :exacting, word_gap_mm: 9 }
  }

  for button in ["Sample", "Write it"] { tab.click(button) }
  expect shown(tab).sheet.standard
    == Standard { slant_degrees: 55, strictness: :fair, word_gap_mm: 7 }
}
