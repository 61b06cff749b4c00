import test_tabs { css, open_tab, wait }
import ../fixtures { exercise, tab_with }
import ../gestures { blank_tab, click_at, drag, stroke_count }
import ../rules/helpers { sheet_of, through }
import ../rules/sheet { GapMark }
import ../rules/spacing { Rhythm }
import ../sample/sample { Recipe }

with test_tabs

test "writing is labelled and measured, and can't then be changed" {
  tab = blank_tab()
  drag(tab, [(2000, 2400), (2000, 1600)])
  ink = tab.attribute(css("#paper > .ink path"), "d")
  tab.click("Hand it over")
  expect tab.is_disabled("Stem")
  click_at(tab, 2050, 2000)
  tab.click("Stem")
  tab.click("See the critique")
  expect tab.texts(css("#departures b")) == ["35.0° too upright"]

  tab.click("Write")
  drag(tab, [(4000, 2400), (4000, 1600)])
  expect tab.is_disabled("Take back a stroke") and stroke_count(tab) == 1
  expect tab.attribute(css("#paper > .ink path"), "d") == ink
}

test "a drag labels just the portion that it covers" {
  tab = tab_with(sheet_of([(through([(2000, 1600), (2000, 2400), (3000, 3400)]), none)]), "Label")
  drag(tab, [(2000, 2400), (2000, 2000), (2000, 1600)])
  tab.click("Stem")
  expect tab.texts(css(".reading")) == [
    "Slant. This stem stands at 90.0°, and the aim is 90.0°.",
    "Height. Its top is on the waist line.",
  ]
}

test "a stem that's relabelled as a join has no slant, until that's undone" {
  tab = tab_with(exercise(), "Label")
  click_at(tab, 1400, 2000)
  tab.click("Join")
  tab.click("Join")

  // It stands 3 mm from each side of an 8 mm space, which counts only if that's under a word gap.
  expect tab.texts(css(".tally li"))[..4] == ["4 stems", "1 oval", "1 join", "2 letter spaces"]
  tab.type("Find word gaps from", "9")
  expect tab.texts(css(".tally li"))[..4] == ["4 stems", "1 oval", "1 join", "3 letter spaces"]
  expect tab.count(css(".reading")) == 0
  tab.click("Undo")
  expect tab.texts(css(".reading.departs"))
    == ["Slant. This stem stands at 76.0°, and the aim is 90.0°."]
  expect tab.is_disabled("Undo")
  tab.click("Redo")
  tab.click("Remove label")
  expect tab.count(css("#paper .label")) == 5 and tab.is_disabled("Remove label")
}

test "a word gap, marked or found, takes its space out of the rhythm" {
  tab = tab_with(exercise(), "Label")
  click_at(tab, 2080, 2000)
  tab.click("Word gap")
  expect tab.texts(css(".tally li"))[3..] == ["3 letter spaces", "Word gaps: 1 found, 1 marked"]
  click_at(tab, 2120, 1800)
  tab.click("Remove label")
  expect tab.count(css("#paper .calipers")) == 4
  tab.type("Find word gaps from", "5")
  expect tab.texts(css(".tally li"))[3..] == ["3 letter spaces", "Word gaps: 2 found, 0 marked"]
}

test "an interrupted drag leaves the selection as it was" {
  tab = tab_with(exercise(), "Label")
  click_at(tab, 4000, 2000)
  tab.finger_down(css("#paper"), 1000.0, 1600.0)
  tab.finger_move(css("#paper"), 1000.0, 2000.0)
  expect tab.texts(css("#selected h2")) == ["A portion of a stroke"]
  tab.cancel_touch()
  expect tab.texts(css("#selected h2")) == ["This oval"]
}

test "neither the selection nor Undo reaches into another sheet" {
  tab = tab_with(exercise(), "Label")
  click_at(tab, 1000, 2000)
  tab.click("Oval")
  tab.click("Blank sheet")
  drag(tab, [(2000, 1000), (2000, 3000)])
  tab.click("Label")
  expect tab.is_disabled("Undo") and tab.is_disabled("Stem")
}

test "keys select and label, but not while a remark is being typed" {
  tab = tab_with(exercise(), "Label")
  for key in ["n", "j", "n", "n", "p", "o", "ctrl+z", "x"] { tab.press(key) }
  expect tab.texts(css(".tally li"))[..3] == ["3 stems", "1 oval", "1 join"]
  for key in ["r", "s", "o", "enter"] { tab.press(key) }
  expect tab.texts(css("#remarks q")) == ["so"] and tab.count(css("#paper .label")) == 5
  tab.press("escape")
  expect tab.is_disabled("Stem")
}

test "a selection can be trimmed, and the sliders follow the next one" {
  tab = tab_with(exercise(), "Label")
  tab.click("Next portion")
  tab.type("First point", "5")
  tab.click("Stem")
  expect tab.texts(css(".reading.departs")) == ["Height. Its top is 2.0 mm below the waist line."]
  tab.click("Next portion")
  expect tab.value("First point") == "0"
}

test "a dot can have a remark, but not a label" {
  tab = blank_tab()
  click_at(tab, 2000, 1200)
  click_at(tab, 4000, 1200)
  tab.press("ctrl+z")
  tab.click("Hand it over")
  click_at(tab, 2000, 1200)
  for key in ["s", "r", "a", "enter"] { tab.press(key) }
  expect stroke_count(tab) == 1 and tab.count(css("#paper .label")) == 0
  expect tab.texts(css("#remarks q")) == ["a"]
}

test "a word gap can be marked with just the keyboard" {
  tab = tab_with(exercise(), "Label")
  for key in ["n", "n", "n", "shift+n", "g"] { tab.press(key) }
  expect tab.texts(css(".tally li"))[3..] == ["3 letter spaces", "Word gaps: 1 found, 1 marked"]

  // She goes on from the portion that she had come to, whose wide space no longer counts.
  tab.press("n")
  expect tab.count(css(`.selection[d^="M2350 1600 "]`)) == 1
  expect tab.texts(css(".reading b")) == ["Slant.", "Height."]
}

test "the keys reach every letter space and every marked gap, in either direction" {
  set_time_limit(120s)
  var sheet = sample.generate(Recipe { lines: ["in", "a mill", "on"], writer: :beginner, seed: 1 })
  sheet.mark_gap(GapMark { line: 1, x: 300 })
  spaces = Rhythm.of(sheet).spaces.size
  expect spaces >= 6

  tab = tab_with(sheet, "Label")
  step = each("shift+n", "shift+p")
  for (key, counted, marked) in [("g", 0, spaces + 1), ("x", spaces, 0)] {
    for _ in 0..=spaces {
      tab.press(step)
      tab.press(key)
    }

    expect tab.count(css("#paper .calipers")) == counted and tab.count(css(".marked-gap")) == marked
  }
}

test "a selection and an Undo last through another tab's retitling, but not through its marks" {
  set_time_limit(120s)
  tab = tab_with(exercise(), "Label")
  for key in ["n", "o"] { tab.press(key) }
  wait(1s)
  other = open_tab("/")
  for button in ["Sheets", "Open Exercise", "Label"] { other.click(button) }
  other.type("Sheet title", "Monday")
  wait(1s)
  expect tab.value("Sheet title") == "Monday" and tab.is_enabled("Stem") and tab.is_enabled("Undo")
  for button in ["Next portion", "Join"] { other.click(button) }
  wait(1s)
  expect tab.is_disabled("Stem") and tab.is_disabled("Undo")
}
