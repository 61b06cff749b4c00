// Turns the pointer's moves into a stroke whose points are about evenly spaced, so that a quick
// stroke can be selected as finely as a slow one, and a pause has no weight in a measurement.
import ./ink { Point, Stroke }

const shortest_step = 25.0
const longest_step = 50.0

pub fn extend(edit stroke: Stroke, to: Point) {
  from = copy stroke.points[stroke.points.size - 1]
  distance = from.distance_to(to)
  if distance < shortest_step { return }

  steps = (distance / longest_step).ceil().to_int_clamped()
  for step in 1..=steps {
    share = F64(step) / F64(steps)
    x = F64(from.x) + share * F64(to.x - from.x)
    y = F64(from.y) + share * F64(to.y - from.y)
    stroke.points.push(
      Point.near(x, y, from.pressure + (to.pressure - from.pressure) * step / steps)
    )
  }
}

test "a quick move is filled in, and a tremble is left out" {
  var stroke = Stroke { points: [Point { x: 0, y: 0 }] }
  extend(edit stroke, Point { x: 150, y: 0, pressure: 60 })
  extend(edit stroke, Point { x: 160, y: 0 })
  expect stroke.points.map(point => (point.x, point.pressure))
    == [(0, 0), (50, 20), (100, 40), (150, 60)]
}
