// SVG paths for ink, as a pointed nib would lay it: hairlines going up, and shades coming down.
import vectors { Vec2, vec2 }
import ../rules/ink { Point }

const hairline = 6.0
const widest_shade = 38.0

// The nib spreads when it's pulled this way. It's fixed, so no setting changes how the ink looks.
const pull = vec2(-0.42, 0.91)

pub fn centre_line(points: [Point]) -> Text {
  // The closing "h0" makes a single point show as a dot.
  "M{points.map(point => "{point.x} {point.y}").join(" ")}h0"
}

// The shape to fill.
pub fn outline(points: [Point]) -> Text {
  if points.size <= 3 { return blot(points) }

  spreads = List.filled_by(points.size, i => spread_at(points, i))
  var one_side = List<Text>(), other_side = List<Text>()
  for i, point in points {
    nearby = spreads[max(0, i - 3)..min(points.size, i + 4)]
    half_width = hairline + widest_shade * nearby.sum() / F64(nearby.size)
    outward = heading_at(points, i).perpendicular() * half_width
    one_side.push(corner(position(point) + outward))
    other_side.push(corner(position(point) - outward))
  }

  "M{(one_side + other_side.reversed()).join(" ")}Z"
}

fn blot(points: [Point]) -> Text {
  points.map(point => "M{point.x - 45} {point.y}a45 45 0 1 0 90 0a45 45 0 1 0 -90 0").join("")
}

// From 0 to 1. A stylus says how hard it's pressed, and for a mouse we go by the direction.
fn spread_at(points: [Point], i: Int) -> F64 {
  if points[i].pressure > 0 { return (F64(points[i].pressure) / 100.0).powi(2) }
  max(0.0, heading_at(points, i).dot(pull)).powi(5)
}

fn heading_at(points: [Point], i: Int) -> Vec2<F64> {
  (behind, ahead) = (points[max(0, i - 2)], points[min(points.size - 1, i + 2)])
  (position(ahead) - position(behind)).normalize_or_zero()
}

fn position(point: Point) -> Vec2<F64> { vec2(F64(point.x), F64(point.y)) }

fn corner(at: Vec2<F64>) -> Text {
  "{at.x.round().to_int_clamped()} {at.y.round().to_int_clamped()}"
}

test "a downstroke is shaded and an upstroke isn't, unless a stylus presses it" {
  down = List.filled_by(5, i => Point { x: 1000, y: 50 * i })
  expect outline(down).starts_with("M970 0 ")
  expect outline(down.reversed()).starts_with("M1006 200 ")
  expect outline(down.reversed().map(point => Point { ..point, pressure: 100 }))
    .starts_with("M1044 200 ")
}
