// Several tabs on one sheet.
import json
import test_tabs { BrowserTab, css, open_tab, wait }
import ../fixtures { exercise, tab_with }
import ../gestures { click_at, drag }
import ../rules/helpers { upright }
import ../rules/ink { Span }
import ../rules/ruling { Standard }
import ../rules/sheet { Label, Sheet }
import ./sheet_files { SheetFile }

with test_tabs

const both_titles: List<Text> = ["Exercise", "Exercise (other version)"]

fn two_tabs(sheet: Sheet, step: Str) -> (BrowserTab, BrowserTab) {
  first = tab_with(sheet, step)
  second = open_tab("/")
  for button in ["Sheets", "Open Exercise", step] { second.click(button) }
  (first, second)
}

fn unsealed(stroke_count: Int) -> Sheet {
  var sheet = Sheet(Standard { slant_degrees: 90 })
  for i in 0..stroke_count { sheet.write(upright(1000 + 400 * i)) }
  sheet
}

fn pin(tab: BrowserTab, x: Int, text: Str) {
  click_at(tab, x, 2000)
  tab.type("Your remark", text)
  tab.click("Pin")
  wait(1s)
}

fn write(tab: BrowserTab, x: Int) {
  drag(tab, [(x, 1600), (x, 2400)])
  wait(1s)
}

fn shown(tab: BrowserTab) -> SheetFile {
  tab.click("Save file")
  json.decode<SheetFile>(tab.downloads().last()?.text() else "")
}

// Every sheet but the example, as it's found after a reload, in the order of their titles.
fn kept_sheets(tab: BrowserTab) -> List<SheetFile> {
  tab.reload()
  tab.click("Sheets")
  rows = tab.count(css(".sheets li"))
  tab.click("Close")

  var kept = List<SheetFile>()
  for row in 1..=rows {
    tab.click("Sheets")
    tab.click(css(".sheets li:nth-child({row}) .plain"))
    if not tab.value("Sheet title").starts_with("Example") { kept.push(shown(tab)) }
  }

  kept.sorted_by(found => found.title)
}

fn remarks_on(sheet: Sheet) -> List<(Text, Span)> {
  sheet.marks.remarks.map(remark => (remark.text, remark.span))
}

fn whole_stroke(number: Size) -> Span { Span.between(number, 0, 20) }

test "a late save doesn't erase another tab's remark" {
  set_time_limit(120s)
  (a, b) = two_tabs(exercise(), "Label")
  a.set_storage_full(true)
  pin(a, 1000, "Mine")
  a.set_storage_full(false)
  pin(b, 1800, "Theirs")
  a.click("Oval")
  wait(1s)

  kept = kept_sheets(a)
  expect kept.map(found => found.title) == both_titles
  sheets = kept.map(found => found.sheet).sorted_by(sheet => sheet.marks.remarks[0].text)
  expect sheets.all(sheet => sheet.strokes == exercise().strokes)
  expect sheets.map(remarks_on) == [[("Mine", whole_stroke(0))], [("Theirs", whole_stroke(2))]]
  expect sheets[0].marks.labels.has(Label { span: whole_stroke(0), part: :oval })
  expect sheets[1].marks.labels == exercise().marks.labels
}

test "a late save doesn't alter writing that another tab has handed over" {
  set_time_limit(120s)
  (a, b) = two_tabs(unsealed(2), "Write")
  a.set_storage_full(true)
  write(a, 1800)
  a.set_storage_full(false)
  b.click("Hand it over")
  pin(b, 1000, "Heavy")
  write(a, 2200)

  kept = kept_sheets(a)
  expect kept.map(found => found.title) == both_titles
  sheets = kept.map(found => found.sheet).sorted_by(sheet => sheet.strokes.size)
  expect sheets[0].is_sealed and sheets[0].strokes == unsealed(2).strokes
  expect remarks_on(sheets[0]) == [("Heavy", whole_stroke(0))]
  expect not sheets[1].is_sealed
  expect sheets[1].strokes.map(stroke => Int(stroke.points[0].x)) == [1000, 1400, 1800, 2200]
}

test "tabs that take turns share one sheet" {
  set_time_limit(120s)
  (a, b) = two_tabs(exercise(), "Label")
  pin(a, 1000, "Mine")
  expect b.texts(css("#remarks q")) == ["Mine"]
  pin(b, 1800, "Theirs")
  expect not a.screen().contains("version") and not b.screen().contains("version")

  kept = kept_sheets(a)
  expect kept.map(found => found.title) == ["Exercise"]
  expect remarks_on(kept[0].sheet) == [("Mine", whole_stroke(0)), ("Theirs", whole_stroke(2))]
}

type Deed = take_back | label | pin
data Turn { is_second_tab: Bool, deed: Deed, is_storage_full: Bool }
type Turns = List<Turn> where it.size <= 6

fn Deed.do_in(self, tab: BrowserTab, words: Str) {
  tab.click(if self == :take_back { "Write" } else { "Label" })
  tab.press(if self == :take_back { "ctrl+z" } else { "n" })
  if self == :label { tab.press("s") }
  if self == :pin {
    tab.type("Your remark", words)
    tab.click("Pin")
  }

  wait(1s)
}

test "whatever two tabs do, and however late they save, no remark or sealed writing is lost" (
  turns: Turns,
) {
  set_time_limit(120s)
  (a, b) = two_tabs(unsealed(8), "Write")
  var seen = List<Sheet>()
  for i, turn in turns {
    tab = if turn.is_second_tab { b } else { a }
    tab.set_storage_full(turn.is_storage_full)
    turn.deed.do_in(tab, "Turn {i}")
    tab.set_storage_full(false)
    seen.push(shown(tab).sheet)
  }

  // A tab's next change saves whatever it couldn't before.
  for tab in [a, b] {
    Deed.pin.do_in(tab, "Last")
    seen.push(shown(tab).sheet)
  }

  last_shown = [shown(a).sheet, shown(b).sheet]
  kept = kept_sheets(a).map(found => found.sheet)
  expect last_shown.all(sheet => kept.has(sheet))
  for earlier in seen.filter(sheet => sheet.is_sealed) {
    expect kept.any(
      sheet => sheet.is_sealed
        and sheet.strokes == earlier.strokes
        and earlier.marks.remarks.all(remark => sheet.marks.remarks.has(remark))
    )
  }

  // There's no copy but for a tab that needed one.
  expect kept.size <= if turns.any(turn => turn.is_storage_full) { 2 } else { 1 }
}
