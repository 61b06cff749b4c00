// The sheet that's open, and all that can be done to it.
import ../rules/critique { measure }
import ../rules/ink { Stroke }
import ../rules/ruling { Standard }
import ../rules/sheet { Sheet }
import ../sample/example
import ../sample/sample { Recipe }
import ./portfolio

pub table Step | title: Str {
  write        | "Write"
  critique     | "Critique"
}

// The step that was last chosen, and the sheet that it was chosen for.
var chosen_step: (Step, Text)? = none

pub live step: Step = match @chosen_step {
  some((chosen, id)) if id == portfolio.open_id => chosen
  else => next_step(@sheet)
}

fn next_step(opened: Sheet) -> Step {
  if opened.is_sealed { :critique } else { :write }
}

pub fn go_to(next: Step) { @chosen_step = (next, portfolio.open_id) }

pub live sheet: Sheet = portfolio.entries.get(portfolio.open_id)?.sheet else Sheet()
pub live title: Text = portfolio.entries.get(portfolio.open_id)?.title else ""
pub live readings = measure(@sheet)

// The desk is never bare, so a first visit shows what the page is for.
task lay_out_example {
  run while not portfolio.is_loading and portfolio.entries.is_empty()

  portfolio.add(example.title, example.marked_sheet())
}

pub fn begin_blank() {
  var number = 1
  while portfolio.entries.any((_, entry) => entry.title == "Practice {number}") { number += 1 }
  portfolio.add("Practice {number}", Sheet(@sheet.standard))
}

pub fn begin_sample(recipe: Recipe) {
  portfolio.add(
    recipe.lines.first_where(line => not line.is_blank()) else "",
    sample.generate(recipe),
  )
}

pub fn write(stroke: Stroke) { portfolio.change(it => it.write(stroke)) }

pub fn take_back_stroke() { portfolio.change(it => it.take_back_stroke()) }

pub fn set_standard(standard: Standard) { portfolio.change(it => it.standard = standard) }
