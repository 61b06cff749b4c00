// The sheet that's open, and all that can be done to it.
import ../rules/ink { Stroke }
import ../rules/ruling { Standard }
import ../rules/sheet { Sheet }
import ../sample/example
import ../sample/sample { Recipe }
import ./portfolio

pub live sheet: Sheet = portfolio.entries.get(portfolio.open_id)?.sheet else Sheet()
pub live title: Text = portfolio.entries.get(portfolio.open_id)?.title else ""

// The desk is never bare, so a first visit shows what the page is for.
task lay_out_example {
  run while not portfolio.is_loading and portfolio.entries.is_empty()

  portfolio.add(example.title, example.marked_sheet())
}

pub fn begin_blank() {
  var number = 1
  while portfolio.entries.any((_, entry) => entry.title == "Practice {number}") { number += 1 }
  portfolio.add("Practice {number}", Sheet(@sheet.standard))
}

pub fn begin_sample(recipe: Recipe) {
  portfolio.add(
    recipe.lines.first_where(line => not line.is_blank()) else "",
    sample.generate(recipe),
  )
}

pub fn write(stroke: Stroke) { portfolio.change(it => it.write(stroke)) }

pub fn take_back_stroke() { portfolio.change(it => it.take_back_stroke()) }

pub fn set_standard(standard: Standard) { portfolio.change(it => it.standard = standard) }
