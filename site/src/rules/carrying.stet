// What "Carry labels over" adds to a sheet.
import ./counterparts { Pair, counterparts }
import ./midline { Stretch }
import ./retracing { could_come_from, retraced }
import ./ruling { line_count }
import ./sheet { GapMark, Label, Sheet }
import ./spacing { Rhythm, unconnected_gaps }
import ./survey { Survey }
import ./word_gaps { word_gaps }

pub data Carried { labels: List<Label>, gaps: List<GapMark> }

pub fn Carried.over(earlier: Sheet, sheet: Sheet) -> Carried {
  claim every label in result.labels {
    not sheet.marks.has_label_over(label.span)
      and earlier.marks.labels.any(source => could_come_from(label, source, earlier, sheet))
  }

  labels = retraced(earlier, sheet).filter(label => not sheet.marks.has_label_over(label.span))
  var labelled = copy sheet
  labelled.add_labels(labels)
  Carried { labels, gaps: gaps_to_mark(earlier, labelled) }
}

// The middle of each letter space whose two sides a word gap parted on the earlier try.
fn gaps_to_mark(earlier: Sheet, sheet: Sheet) -> List<GapMark> {
  (pairs, spaces) = (counterparts(earlier, sheet), Rhythm.of(sheet).spaces)
  earlier_gaps = word_gaps(earlier)
  var marks = List<GapMark>()
  for line in 0..line_count {
    // Its places are slid along this sheet's slant, as they were to find the counterparts.
    survey = Survey.along(sheet.standard.slant(), earlier, line)
    gaps = earlier_gaps.filter(gap => gap.line == line) + unconnected_gaps(survey)
    for space in spaces {
      if space.stretch.line != line { continue }
      (before, after) = (stood(space.before, pairs, survey), stood(space.after, pairs, survey))
      if before.any(one => after.any(other => are_parted(one, other, gaps))) {
        marks.push(GapMark.at(space.stretch.middle()))
      }
    }
  }

  marks
}

// Where the counterparts of one side of a space stood on the earlier try.
fn stood(side: [Size], pairs: [Pair], earlier: Survey) -> List<Stretch> {
  labels = pairs.filter(pair => side.has(pair.now)).map(pair => pair.was)
  earlier.bodies.filter(body => labels.has(body.label)).map(body => body.stretch)
}

fn are_parted(one: Stretch, other: Stretch, gaps: [Stretch]) -> Bool {
  between = Stretch { ..one, left: min(one.right, other.right), right: max(one.left, other.left) }
  between.width() > 0 and gaps.any(gap => gap.overlaps(between))
}
