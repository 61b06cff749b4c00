// The gaps between words: those that the calligrapher has marked, and those too wide to be anything
// else.
import ./ink { Stroke, mm }
import ./midline { Stretch, crossings, stretch_over }
import ./ruling { Line, line_count }
import ./sheet { Sheet }

// The stretch lies across no gap that has been marked, and no part of one that has been found.
pub spec fn is_within_a_word(stretch: Stretch, sheet: Sheet) -> Bool {
  is_unmarked = every gap in sheet.marks.gaps {
    not (gap.line == stretch.line and stretch.left < gap.x < stretch.right)
  }

  is_unmarked and every gap in found_gaps(sheet) {
    gap.line != stretch.line or gap.right <= stretch.left or gap.left >= stretch.right
  }
}

pub fn word_gaps(sheet: Sheet) -> List<Stretch> {
  marked = sheet.marks.gaps.map(gap => Stretch { line: gap.line, left: gap.x, right: gap.x })
  marked + found_gaps(sheet)
}

pub fn found_gaps(sheet: Sheet) -> List<Stretch> {
  var gaps = List<Stretch>()
  for line in 0..line_count { gaps.append(bare_stretches(sheet.strokes, line)) }
  gaps.filter(gap => gap.width() >= sheet.standard.word_gap_mm * mm)
}

// The stretches between strokes that no stroke reaches across.
fn bare_stretches(strokes: [Stroke], line: Line) -> List<Stretch> {
  found = crossings(strokes, line)
  var inked = List<Stretch>()
  for stroke in 0..strokes.size {
    inked.push(
      stretch_over(found.filter(crossing => crossing.stroke == stroke), line) else continue
    )
  }

  inked.sort_by(stretch => stretch.left)
  first = inked.first() else return []
  var bare = List<Stretch>(), reached = first.right
  for stretch in inked {
    if stretch.left > reached {
      bare.push(Stretch { line, left: reached, right: stretch.left })
    }

    reached = max(reached, stretch.right)
  }

  bare
}
