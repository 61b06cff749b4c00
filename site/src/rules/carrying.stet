// What "Carry labels over" adds to a sheet.
import ./counterparts { counterparts }
import ./midline { Place, Stretch, crossings }
import ./retracing { could_come_from, retraced }
import ./ruling { line_count }
import ./sheet { GapMark, Label, Sheet }
import ./spacing { Body, Rhythm, bodies_on, unconnected_gaps }
import ./word_gaps { word_gaps }

pub data Carried { labels: List<Label>, gaps: List<GapMark> }

pub fn Carried.over(earlier: Sheet, sheet: Sheet) -> Carried {
  claim every label in result.labels {
    not sheet.marks.has_label_over(label.span)
      and earlier.marks.labels.any(source => could_come_from(label, source, earlier, sheet))
  }

  labels = retraced(earlier, sheet).filter(label => not sheet.marks.has_label_over(label.span))
  var labelled = copy sheet
  labelled.add_labels(labels)
  Carried { labels, gaps: gaps_to_mark(earlier, labelled) }
}

// The middle of each letter space whose two sides a word gap parted on the earlier try.
fn gaps_to_mark(earlier: Sheet, sheet: Sheet) -> List<GapMark> {
  (pairs, spaces) = (counterparts(earlier, sheet), Rhythm.of(sheet).spaces)
  earlier_gaps = word_gaps(earlier)
  var marks = List<GapMark>()
  for line in 0..line_count {
    gaps = earlier_gaps.filter(gap => gap.line == line) + unconnected_gaps(earlier, line)
    earlier_bodies = bodies_on(earlier, crossings(earlier.strokes, line), line)
    var sides = List<Side>()
    for body in bodies_on(sheet, crossings(sheet.strokes, line), line) {
      pair = pairs.first_where(pair => pair.now == body.label) else continue
      was = standing(pair.was, earlier_bodies, earlier, sheet.standard.slant())
      sides.push(Side { now: body.stretch, was })
    }

    for space in spaces.map(space => space.stretch).filter(stretch => stretch.line == line) {
      before = sides.filter(side => side.now.right == space.left)
      after = sides.filter(side => side.now.left == space.right)
      if before.any(one => after.any(other => are_parted(one.was, other.was, gaps))) {
        marks.push(GapMark { line, x: space.middle() })
      }
    }
  }

  marks
}

// Where a stem or an oval stands on the midline, and where its counterpart did.
data Side { now: Stretch, was: Stretch }

// A portion that has no spaces of its own, such as a stem too short for the midline, has a place.
fn standing(label: Size, bodies: [Body], sheet: Sheet, slant: Int) -> Stretch {
  if bodies.first_where(body => body.label == label) is some(body) { return body.stretch }
  place = Place.of(sheet.marks.labels[label].span.points(sheet.strokes), slant)
  Stretch { line: place.line, left: place.x, right: place.x }
}

fn are_parted(one: Stretch, other: Stretch, gaps: [Stretch]) -> Bool {
  between = Stretch { ..one, left: min(one.right, other.right), right: max(one.left, other.left) }
  between.width() > 0 and gaps.any(gap => gap.overlaps(between))
}
