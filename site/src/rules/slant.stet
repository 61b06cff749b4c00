// How far the stems lean.
import ./ink { Bounds, Point, Stroke }
import ./ruling { degree }
import ./sheet { Label }

// The slant of each label, in order. Only a stem has one.
pub fn slants(strokes: [Stroke], labels: [Label]) -> List<Int?> {
  require labels.all(label => label.span.fits(strokes))
  claim result.size == labels.size
  claim every i, label in labels {
    result[i] == if label.part == :stem { lean(label.span.points(strokes)) } else { none }
  }

  labels.map(label => if label.part == :stem { lean(label.span.points(strokes)) } else { none })
}

// The angle of the straight line that best fits a stem, or none if it's a dot.
pub fn lean(points: [Point]) -> Int? {
  if points.is_empty() { return none }

  // A stem usually turns at its top or its foot, so a sixth is left off each end if it can be.
  Bounds { top, bottom, .. } = Bounds.around(points)
  turn = (bottom - top) / 6
  sums_between(points, top + turn, bottom - turn).angle()
    else sums_between(points, top, bottom).angle()
}

pub proof fn lean_ignores_direction(points: [Point]) {
  claim lean(points.reversed()) == lean(points)

  if points.is_empty() { return }
  Bounds { top, bottom, .. } = Bounds.around(points)
  turn = (bottom - top) / 6

  // Reversing a stem moves neither its top nor its foot, so the same points are fitted.
  sums_ignore_direction(points, top + turn, bottom - turn)
}

proof fn sums_ignore_direction(points: [Point], top: Int, bottom: Int) {
  claim sums_between(points.reversed(), top, bottom) == sums_between(points, top, bottom)

  prove is_permutation(between(points.reversed(), top, bottom), between(points, top, bottom))
}

// All that a line is fitted from. They're whole numbers, so the order of adding can't change them.
data Sums { count: Int, x: Int, y: Int, xx: Int, yy: Int, xy: Int }

fn between(points: [Point], top: Int, bottom: Int) -> List<Point> {
  points.filter(point => top <= point.y <= bottom)
}

fn sums_between(points: [Point], top: Int, bottom: Int) -> Sums {
  kept = between(points, top, bottom)
  Sums {
    count: kept.size,
    x: kept.sum(point => point.x),
    y: kept.sum(point => point.y),
    xx: kept.sum(point => point.x * point.x),
    yy: kept.sum(point => point.y * point.y),
    xy: kept.sum(point => point.x * point.y),
  }
}

// The direction along which the points spread the most, from 0 up to 180 degrees.
fn Sums.angle(self) -> Int? {
  across = F64(@count) * F64(@xx) - F64(@x) * F64(@x)
  down = F64(@count) * F64(@yy) - F64(@y) * F64(@y)
  together = F64(@count) * F64(@xy) - F64(@x) * F64(@y)
  if across + down <= 0.0 { return none }

  degrees = (-2.0 * together).atan2(across - down).to_degrees() / 2.0
  (degrees * F64(degree)).round().to_int_clamped().floor_mod(180 * degree)
}
