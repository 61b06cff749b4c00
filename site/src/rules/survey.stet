// What lies along one line's midline: the ink that crosses it, and where each stem and oval stands.
import ./ink { Span }
import ./midline { Crossing, Place, Stretch, crossings, stretch_over }
import ./ruling { Line }
import ./sheet { Label, Sheet }

// A stem or an oval. `label` is its position among the labels.
pub data Body {
  label: Size,
  span: Span,
  // It stands wherever it crosses the midline, or else at its place.
  stands_at: List<Int>,
  // Spaces are measured from its two sides, if it has them. If not, `stretch` is just its place.
  has_sides: Bool,
  stretch: Stretch,
}

// The bodies run from left to right.
pub data Survey { sheet: read Sheet, line: Line, crossings: List<Crossing>, bodies: List<Body> }

pub fn Survey.of(sheet: Sheet, line: Line) -> Survey {
  Survey.along(sheet.standard.slant(), sheet, line)
}

// Some body stands wherever this stem or oval crosses the midline, or else at its place.
spec fn is_surveyed(label: Label, bodies: [Body], sheet: Sheet, line: Line, slant: Int) -> Bool {
  own = crossings(sheet.strokes, line).filter(crossing => crossing.is_in(label.span))
  place = Place.of(label.span.points(sheet.strokes), slant)
  if own.is_empty() {
    place.line != line or bodies.any(body => body.stands_at.has(place.x))
  } else {
    bodies.any(body => own.all(crossing => body.stands_at.has(crossing.x)))
  }
}

// The places are slid along this slant, whatever the sheet's own is.
pub fn Survey.along(slant: Int, sheet: Sheet, line: Line) -> Survey {
  claim result.line == line and result.sheet == sheet
  claim every body in result.bodies {
    sheet.marks.labels.get(body.label) is some(label)
      and label.part != :join
      and label.span == body.span
  }

  claim every label in sheet.marks.labels {
    label.part == :join or is_surveyed(label, result.bodies, sheet, line, slant)
  }

  found = crossings(sheet.strokes, line)
  var bodies = List<Body>()
  for position, label in sheet.marks.labels {
    invariant every earlier in sheet.marks.labels[..position] {
      earlier.part == :join or is_surveyed(earlier, bodies, sheet, line, slant)
    }

    if label.part == :join { continue }
    own = found.filter(crossing => crossing.is_in(label.span))
    place = Place.of(label.span.points(sheet.strokes), slant)
    if own.is_empty() and place.line != line { continue }
    bodies.push(Body.of(position, label, own, place, line))
  }

  Survey { sheet, line, crossings: found, bodies: bodies.sorted_by(body => body.stretch.left) }
}

// `own` is where it crosses this line's midline.
fn Body.of(position: Size, label: Label, own: [Crossing], place: Place, line: Line) -> Body {
  claim result.label == position and result.span == label.span
  claim own.all(crossing => result.stands_at.has(crossing.x))
  claim if own.is_empty() { result.stands_at.has(place.x) }

  // An oval that's open, as a "c" is, has no second side. One that strays here from another line
  // has its sides on the line that its height is measured on.
  can_have_sides = place.line == line and (label.part == :stem or own.size >= 2)
  sides = if can_have_sides { stretch_over(own, line) } else { none }
  Body {
    label: position,
    span: label.span,
    stands_at: if own.is_empty() { [place.x] } else { own.map(crossing => crossing.x) },
    has_sides: sides is not none,
    stretch: sides else Stretch { line: place.line, left: place.x, right: place.x },
  }
}
