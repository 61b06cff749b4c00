// Several tabs on one sheet.
import random
import test_tabs { BrowserTab, css, open_tab, wait }
import ../fixtures { exercise, tab_with }
import ../gestures { click_at, drag, pin, shown }
import ../rules/helpers { upright, whole }
import ../rules/ink { Span }
import ../rules/ruling { Standard }
import ../rules/sheet { Label, Sheet }
import ../sample/example
import ./sheet_files { SheetFile }

with test_tabs

const both_titles: List<Text> = ["Exercise", "Exercise (other version)"]

fn two_tabs(sheet: Sheet, step: Str) -> (BrowserTab, BrowserTab) {
  first = tab_with(sheet, step)
  for button in ["Sheets", "Delete {example.title}", "Delete", "Close"] { first.click(button) }
  wait(1s)
  second = open_tab("/")
  second.click(step)
  (first, second)
}

fn unsealed(stroke_count: Int) -> Sheet {
  var sheet = Sheet(Standard { slant_degrees: 90 })
  for i in 0..stroke_count { sheet.write(upright(1000 + 400 * i)) }
  sheet
}

fn write(tab: BrowserTab, x: Int) {
  drag(tab, [(x, 1600), (x, 2400)])
  wait(1s)
}

// Every sheet, as it's found after a reload, in the order of their titles.
fn kept_sheets(tab: BrowserTab) -> List<SheetFile> {
  tab.reload()
  tab.click("Sheets")
  rows = tab.count(css(".sheets li"))
  tab.click("Close")

  var kept = List<SheetFile>()
  for row in 1..=rows {
    tab.click("Sheets")
    tab.click(css(".sheets li:nth-child({row}) .plain"))
    kept.push(shown(tab))
  }

  kept.sorted_by(found => found.title)
}

fn remarks_on(sheet: Sheet) -> List<(Text, Span)> {
  sheet.marks.remarks.map(remark => (remark.text, remark.span))
}

test "a late save doesn't erase another tab's remark" {
  set_time_limit(120s)
  (a, b) = two_tabs(exercise(), "Label")
  a.set_storage_full(true)
  click_at(a, 1000, 2000)
  pin(a, "Mine")
  wait(1s)
  a.set_storage_full(false)
  click_at(b, 1800, 2000)
  pin(b, "Theirs")
  wait(1s)
  a.click("Oval")
  wait(1s)

  kept = kept_sheets(a)
  expect kept.map(found => found.title) == both_titles
  both = kept.map(found => found.sheet).sorted_by(sheet => sheet.marks.remarks[0].text)
  expect both.all(sheet => sheet.strokes == exercise().strokes)
  expect both.map(remarks_on) == [[("Mine", whole(0))], [("Theirs", whole(2))]]
  expect both[0].marks.labels.has(Label { span: whole(0), part: :oval })
  expect both[1].marks.labels == exercise().marks.labels
}

test "a late save doesn't alter writing that another tab has handed over" {
  set_time_limit(120s)
  (a, b) = two_tabs(unsealed(2), "Write")
  a.set_storage_full(true)
  write(a, 1800)
  a.set_storage_full(false)
  b.click("Hand it over")
  click_at(b, 1000, 2000)
  pin(b, "Heavy")
  wait(1s)
  write(a, 2200)

  kept = kept_sheets(a)
  expect kept.map(found => found.title) == both_titles
  both = kept.map(found => found.sheet).sorted_by(sheet => sheet.strokes.size)
  expect both[0].is_sealed and both[0].strokes == unsealed(2).strokes
  expect remarks_on(both[0]) == [("Heavy", whole(0))]
  expect not both[1].is_sealed
  expect both[1].strokes.map(stroke => Int(stroke.points[0].x)) == [1000, 1400, 1800, 2200]
}

test "tabs that take turns share one sheet" {
  set_time_limit(120s)
  (a, b) = two_tabs(exercise(), "Label")
  click_at(a, 1000, 2000)
  pin(a, "Mine")
  wait(1s)
  expect b.texts(css("#remarks q")) == ["Mine"]
  click_at(b, 1800, 2000)
  pin(b, "Theirs")
  wait(1s)
  expect not a.screen().contains("version") and not b.screen().contains("version")

  kept = kept_sheets(a)
  expect kept.map(found => found.title) == ["Exercise"]
  expect remarks_on(kept[0].sheet) == [("Mine", whole(0)), ("Theirs", whole(2))]
}

type Deed = take_back | label | pin

fn Deed.do_in(self, tab: BrowserTab, words: Str) {
  tab.click(if self == :take_back { "Write" } else { "Label" })
  tab.press(if self == :take_back { "ctrl+z" } else { "n" })
  if self == :label { tab.press("s") }
  if self == :pin { pin(tab, words) }
  wait(1s)
}

// A run is slow, so this draws its own few. rules/versions.tests tries many more orders.
test "whatever two tabs do, and however late they save, no remark or sealed writing is lost" {
  set_time_limit(120s)
  var rng = random.new(each(0..12))
  (a, b) = two_tabs(unsealed(8), "Write")
  var seen = List<Sheet>(), was_ever_full = false
  for turn in 0..6 {
    tab = if rng.chance(0.5) { a } else { b }
    is_full = rng.chance(0.3)
    tab.set_storage_full(is_full)
    Deed.all[rng.below(Deed.all.size)].do_in(tab, "Turn {turn}")
    tab.set_storage_full(false)
    seen.push(shown(tab).sheet)
    was_ever_full = was_ever_full or is_full
  }

  // A tab's next change saves whatever it couldn't before.
  for tab in [a, b] {
    Deed.pin.do_in(tab, "Last")
    seen.push(shown(tab).sheet)
  }

  last_shown = [shown(a).sheet, shown(b).sheet]
  kept = kept_sheets(a).map(found => found.sheet)
  expect last_shown.all(sheet => kept.has(sheet))
  for earlier in seen.filter(sheet => sheet.is_sealed) {
    expect kept.any(
      sheet => sheet.is_sealed
        and sheet.strokes == earlier.strokes
        and earlier.marks.remarks.all(remark => sheet.marks.remarks.has(remark))
    )
  }

  // There's no copy but for a tab that needed one.
  expect kept.size <= if was_ever_full { 2 } else { 1 }
}

// Each tab pins a remark to a version of its own. The one that saved more keeps the title, so
// that's returned first.
fn part(a: BrowserTab, b: BrowserTab) -> (BrowserTab, BrowserTab) {
  is_late_one_ahead = each(true, false)
  a.set_storage_full(true)
  for _ in 0..if is_late_one_ahead { 3 } else { 1 } { Deed.pin.do_in(a, "Mine") }
  a.set_storage_full(false)
  for _ in 0..if is_late_one_ahead { 1 } else { 3 } { Deed.pin.do_in(b, "Theirs") }
  Deed.label.do_in(a, "")
  if is_late_one_ahead { (a, b) } else { (b, a) }
}

test "each tab stays on its own version, with its step, its selection and its Undo" {
  set_time_limit(120s)
  (a, b) = two_tabs(unsealed(8), "Write")
  (ahead, behind) = part(a, b)
  expect [ahead, behind].map(tab => tab.value("Sheet title")) == both_titles
  expect a.is_enabled("Undo") and a.is_enabled("Stem") and b.is_enabled("Undo")

  // Overtaking the one that kept the title doesn't take it.
  for _ in 0..4 { Deed.label.do_in(behind, "") }
  for tab in [a, b] { tab.reload() }
  expect [ahead, behind].map(tab => tab.value("Sheet title")) == both_titles
  expect a.texts(css("#remarks q"))[0] == "Mine" and b.texts(css("#remarks q"))[0] == "Theirs"
}

test "deleting either version leaves the other as it was, and Undo doesn't reach into it" {
  set_time_limit(120s)
  (a, b) = two_tabs(unsealed(8), "Write")
  (ahead, behind) = part(a, b)
  (deleter, keeper) = each((ahead, behind), (behind, ahead))
  left = shown(keeper)
  for button in ["Sheets", "Delete {deleter.value("Sheet title")}", "Delete", "Close", "Label"] {
    deleter.click(button)
  }

  wait(1s)
  expect deleter.is_disabled("Undo") and keeper.is_enabled("Undo")
  expect kept_sheets(keeper) == [left]
}

test "a sheet that's deleted goes from a tab that was showing it, and doesn't come back" {
  (a, b) = two_tabs(exercise(), "Label")
  for button in ["Blank sheet", "Sheets", "Delete Exercise", "Delete"] { a.click(button) }
  expect a.texts(css(".sheets b")) == ["Practice 1"]
  wait(1s)
  expect b.value("Sheet title") == "Practice 1"
  expect kept_sheets(b).map(found => found.title) == ["Practice 1"]
}

test "deleting a sheet doesn't take work on it that another tab has yet to save" {
  (a, b) = two_tabs(exercise(), "Label")
  a.set_storage_full(true)
  Deed.pin.do_in(a, "Mine")
  a.set_storage_full(false)
  for button in ["Sheets", "Delete Exercise", "Delete"] { b.click(button) }
  wait(1s)
  Deed.pin.do_in(a, "More")
  kept = kept_sheets(a).filter(found => found.title != example.title)
  expect kept.map(found => (found.title, found.sheet.marks.remarks.size)) == [("Exercise", 2)]
}

test "a save that fails leaves the sheet as it was stored, and a late one makes no copy" {
  (tab, other) = two_tabs(exercise(), "Label")
  tab.set_storage_full(true)
  for words in ["One", "Two"] { Deed.pin.do_in(tab, words) }
  expect kept_sheets(other) == [SheetFile { title: "Exercise", sheet: exercise() }]
  tab.set_storage_full(false)
  Deed.pin.do_in(tab, "Three")
  expect kept_sheets(tab).map(found => found.sheet.marks.remarks.size) == [3]
}

test "both tabs say that there's another version, even after a reload, until that's been read" {
  set_time_limit(120s)
  (a, b) = two_tabs(unsealed(8), "Write")
  (_, behind) = part(a, b)
  notice = "Two tabs changed the same sheet, so both versions were kept. "
    + "Look under Sheets for “Exercise (other version)”."
  expect a.is_visible(notice) and b.is_visible(notice)
  Deed.label.do_in(behind, "")
  a.reload()
  expect a.count(css(".toast"), showing: notice) == 1
  expect b.count(css(".toast"), showing: notice) == 1

  a.click("OK")
  Deed.label.do_in(behind, "")
  a.reload()
  expect not a.is_visible(notice) and not b.is_visible(notice)
}

test "a half-written remark and a stroke to put back go with a sheet that becomes the other version" {
  set_time_limit(120s)
  (a, b) = two_tabs(unsealed(8), "Write")
  a.set_storage_full(true)
  Deed.take_back.do_in(a, "")
  a.set_storage_full(false)
  a.click("Label")
  a.press("n")
  a.type("Your remark", "Nearly")
  for _ in 0..2 { Deed.label.do_in(b, "") }

  expect a.value("Sheet title") == "Exercise (other version)"
  expect a.value("Your remark") == "Nearly" and a.is_focused("Your remark")
  a.click("Write")
  a.click("Put it back")
  expect shown(a).sheet == unsealed(8)
}

test "a late save of a half-written remark doesn't erase one on another sheet" {
  (a, b) = two_tabs(exercise(), "Label")
  for button in ["Sample", "Write it", "Label", "Next portion"] { b.click(button) }
  a.press("n")
  a.set_storage_full(true)
  a.type("Your remark", "Min")
  a.set_storage_full(false)
  b.type("Your remark", "Theirs")
  wait(1s)
  expect a.value("Your remark") == "Min"
  a.press("e")
  wait(1s)
  expect (a.value("Your remark"), b.value("Your remark")) == ("Mine", "Theirs")
}
