// The sheet that's open, and all that can be done to it.
import ../rules/critique { measure }
import ../rules/ink { Stroke }
import ../rules/matching { matched_space }
import ../rules/ruling { Standard }
import ../rules/sheet { Marks, Sheet }
import ../sample/example
import ../sample/sample { Recipe }
import ./portfolio

pub table Step | title: Str {
  write        | "Write"
  label        | "Label"
  critique     | "Critique"
}

pub var step = Step.critique

// The strokes that have been taken back from each sheet, with the latest last.
var taken_back = Map<Text, List<Stroke>>()

pub live sheet: Sheet = portfolio.open_entry?.sheet else Sheet()
pub live title: Text = portfolio.open_entry?.title else ""
pub live readings = measure(@sheet)
pub live matched = matched_space(@sheet)

pub live can_take_back = not @sheet.is_sealed and not @sheet.strokes.is_empty()

pub live can_put_back =
  not @sheet.is_sealed and (@taken_back.get(portfolio.open_id)?.size else 0) > 0

pub live earlier_try: Sheet? = portfolio.earlier_entry?.sheet

// The desk is never bare, so a first visit shows what the page is for.
task lay_out_example {
  run while not portfolio.is_loading and portfolio.sheets.is_empty()

  portfolio.add(example.title, example.marked_sheet())
}

// A sheet opens at the step that it's waiting for.
task pick_up_sheet {
  restart on portfolio.visit?.number

  @step = if not @sheet.is_sealed {
    :write
  } else if @sheet.marks == Marks {} {
    :label
  } else {
    :critique
  }
}

task carry_taken_back {
  restart on portfolio.visit?.former_id

  (before, after) = (portfolio.visit?.former_id else return, portfolio.open_id)
  if @taken_back.swap_remove(before) is some(strokes) { @taken_back[after] = strokes }
}

pub fn go_to(next: Step) { @step = next }

pub fn begin_blank() { portfolio.add(unused_title(), Sheet(@sheet.standard)) }

// Lays a blank sheet over this one, as on a light box.
pub fn try_again() {
  portfolio.add(unused_title(), Sheet(@sheet.standard), laid_over: portfolio.open_id)
}

fn unused_title() -> Text {
  var number = 1
  while portfolio.sheets.any((_, kept) => kept.entry.title == "Practice {number}") { number += 1 }
  "Practice {number}"
}

pub fn begin_sample(recipe: Recipe) {
  portfolio.add(
    recipe.lines.first_where(line => not line.is_blank()) else "",
    sample.generate(recipe),
  )
}

pub fn write(stroke: Stroke) { portfolio.change(:write(stroke)) }

pub fn take_back_stroke() {
  if not @can_take_back { return }
  last = copy @sheet.strokes[@sheet.strokes.size - 1]
  @taken_back.get_or_insert(portfolio.open_id, []).push(last)
  portfolio.change(:take_back_stroke)
}

pub fn put_back_stroke() {
  if @can_put_back and @taken_back[portfolio.open_id].pop() is some(stroke) { write(stroke) }
}

pub fn hand_over() {
  portfolio.change(:hand_over)
  go_to(:label)
}

pub fn set_standard(standard: Standard) { portfolio.change(:set_standard(standard)) }
