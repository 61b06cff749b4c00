// What "Carry labels over" adds to a sheet.
import ./retracing { could_come_from, retraced }
import ./sheet { GapMark, Label, Sheet }

pub data Carried { labels: List<Label>, gaps: List<GapMark> }

pub fn Carried.over(earlier: Sheet, sheet: Sheet) -> Carried {
  claim every label in result.labels {
    label.span.fits(sheet.strokes)
      and not sheet.marks.has_label_over(label.span)
      and earlier.marks.labels.any(source => could_come_from(label, source, earlier, sheet))
  }

  labels = retraced(earlier, sheet).filter(label => not sheet.marks.has_label_over(label.span))
  Carried { labels, gaps: [] }
}
