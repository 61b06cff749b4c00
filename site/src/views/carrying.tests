// "Carry labels over", in the Label step.
import test_tabs { BrowserTab, css, open_tab, wait }
import ../fixtures { choose_earlier, first_try, second_try, tab_with, tab_with_tries }
import ../gestures { drag, shown }
import ../rules/helpers { rising, stems, unlabelled, upright }
import ../rules/ink { Span }
import ../rules/ruling { Aim, Standard }
import ../rules/sheet { GapMark, Label, Sheet }

with test_tabs

fn tally(tab: BrowserTab) -> List<Text> { tab.texts(css(".tally li")) }

test "another try gets the labels and no remark, just once, and one Undo removes them" {
  set_time_limit(120s)
  tab = tab_with(first_try(), "Critique")
  tab.click("Try it again")
  for stroke in second_try() {
    drag(tab, [stroke.points[0], stroke.points[20]].map(at => (Int(at.x), Int(at.y))))
  }

  tab.click("Label")
  tab.press("c")
  expect tab.is_visible("Carried over 6 of 6 labels.") and tally(tab)[0] == "6 stems"
  carried = shown(tab).sheet
  expect carried.is_sealed and carried.marks.remarks == [] and carried.marks.gaps == []
  tab.press("c")
  expect tab.is_visible("Carried over 0 of 6 labels.") and shown(tab).sheet == carried

  tab.click("Undo")
  expect tally(tab)[0] == "0 stems" and tab.is_disabled("Undo")
  tab.click("Redo")
  expect shown(tab).sheet == carried
  for button in ["Sheets", "Open Exercise"] { tab.click(button) }
  expect shown(tab).sheet == first_try()
}

test "a press that adds nothing doesn't seal the sheet, or leave anything to undo" {
  var sheet = Sheet(Standard { slant_degrees: 90 })
  sheet.write(upright(9000))
  tab = tab_with_tries(first_try(), sheet, "Label")
  tab.click("Carry labels over")
  expect tab.is_visible("Carried over 0 of 6 labels.")
  expect shown(tab).sheet == sheet and tab.is_disabled("Undo")
}

test "it's only in the Label step, and only with an earlier try" {
  tab = tab_with_tries(first_try(), unlabelled(second_try()), "Critique")
  tab.press("c")
  tab.click("Label")
  expect tab.is_enabled("Carry labels over")
  choose_earlier(tab, "None")
  tab.press("c")
  expect tab.is_disabled("Carry labels over") and tab.count(css(".toast")) == 0
  expect tally(tab)[0] == "0 stems"
}

test "a carried stem has the guide that she chose" {
  var earlier = stems([rising(2000, 1100)])
  earlier.aim(Span.between(0, 0, 20), Aim { top: :waist })
  tab = tab_with_tries(earlier, unlabelled([rising(2000, 1100)]), "Label")
  for key in ["c", "n"] { tab.press(key) }
  expect tab.texts(css(".aim [aria-pressed=true]")) == ["waist line", "nearest"]
  tab.click("Critique")
  expect tab.texts(css("#departures b")) == ["3.0 mm too tall"]
}

test "a word gap that has narrowed is marked, and goes with the same Undo" {
  is_marked = each(false, true)
  var earlier = stems([1000, 1400, 2200, 2600].map(upright))
  if is_marked {
    earlier = stems([1000, 1400, 2000, 2400].map(upright))
    earlier.mark_gap(GapMark { line: 0, x: 1700 })
  }

  tab = tab_with_tries(earlier, unlabelled([1050, 1450, 2100, 2500].map(upright)), "Label")
  tab.press("c")
  expect shown(tab).sheet.marks.gaps == [GapMark { line: 0, x: 1775 }]
  tab.click("Critique")
  expect tab.texts(css("tbody tr")).filter(row => row.contains("Rhythm"))
    == ["Line 1, stem at 14 mm Rhythm 4.0 mm Good", "Line 1, stem at 25 mm Rhythm 4.0 mm Good"]

  tab.click("Label")
  tab.click("Undo")
  expect shown(tab).sheet.marks.labels == [] and shown(tab).sheet.marks.gaps == []
}

test "ink that she has labelled keeps its label" {
  var sheet = unlabelled([1050, 1450, 2100, 2500].map(upright))
  sheet.label(Label { span: Span.between(3, 0, 20), part: :join })
  tab = tab_with_tries(stems([1000, 1400, 2200, 2600].map(upright)), sheet, "Label")
  tab.press("c")
  expect tab.is_visible("Carried over 3 of 4 labels.")
  expect tally(tab)[..3] == ["3 stems", "0 ovals", "1 join"]
  tab.click("Undo")
  expect shown(tab).sheet == sheet
}

test "a master's address is carried whole onto the same sample" {
  set_time_limit(120s)
  tab = open_tab("/")
  for is_labelled in [true, false] {
    wait(1s)
    tab.click("Sample")
    tab.type("Name", "Miss Ada Linden")
    tab.type("Street", "14 Fountain Hill")
    tab.type("Town", "Lymington")
    tab.type("Written by", "master")
    if is_labelled { tab.click("Label its stems, ovals and joins for me") }
    tab.click("Write it")
  }

  choose_earlier(tab, "Miss Ada Linden")
  tab.press("c")
  expect tab.is_visible("Carried over 73 of 73 labels.") and tally(tab)[3] == "31 letter spaces"
  tab.click("Critique")
  expect tab.is_visible("None. All that's labelled is true to the standard.")
}
