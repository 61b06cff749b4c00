// The gaps between words: those that the calligrapher has marked, and those too wide to be anything
// else.
import ./ink { mm }
import ./midline { Crossing, Stretch, crossings }
import ./ruling { line_count }
import ./sheet { Sheet }

// The stretch lies across no gap that has been marked, and no part of one that has been found.
pub spec fn is_within_a_word(stretch: Stretch, sheet: Sheet) -> Bool {
  is_unmarked = every gap in sheet.marks.gaps {
    not (gap.line == stretch.line and stretch.left < gap.x < stretch.right)
  }

  is_unmarked and every gap in found_gaps(sheet) {
    gap.line != stretch.line or gap.right <= stretch.left or gap.left >= stretch.right
  }
}

pub fn word_gaps(sheet: Sheet) -> List<Stretch> {
  marked = sheet.marks.gaps.map(gap => Stretch { line: gap.line, left: gap.x, right: gap.x })
  marked + found_gaps(sheet)
}

// The wide stretches of the midline that no ink crosses, whatever passes over or under them.
pub fn found_gaps(sheet: Sheet) -> List<Stretch> {
  var gaps = List<Stretch>()
  for line in 0..line_count {
    found = crossings(sheet.strokes, line).sorted_by(crossing => crossing.x)
    for i in 1..found.size {
      bare = Stretch { line, left: found[i - 1].x, right: found[i].x }
      if bare.width() >= sheet.standard.word_gap_mm * mm and not is_inside_a_stroke(bare, found) {
        gaps.push(bare)
      }
    }
  }

  gaps
}

// One stroke is at both of its ends, as in a capital "O" or a long join.
fn is_inside_a_stroke(bare: Stretch, found: [Crossing]) -> Bool {
  at_right = found.filter(crossing => crossing.x == bare.right).map(crossing => crossing.stroke)
  found.any(crossing => crossing.x == bare.left and at_right.has(crossing.stroke))
}
