fn path(corners: [(Int, Int)]) -> List<Point> { corners.map(((x, y)) => Point { x, y }) }

test "ink that's just the reach away is near, beside a slanted stroke or off its end" {
  slanted = path([(1000, 1000), (1600, 1800)])
  for (near, far) in [((1380, 1340), (1381, 1340)), ((1660, 1880), (1660, 1881))] {
    expect come_within(100, slanted, path([near])) and come_within(100, path([near]), slanted)
    expect not come_within(100, slanted, path([far]))
  }
}

type Coordinate = Int where 0 <= it <= 12
type Corners = List<(Coordinate, Coordinate)> where 1 <= it.size <= 3

// A point at every 4 hundredths of a millimetre or less.
fn dotted(points: [Point]) -> List<Point> {
  var dots: List<Point> = [points[0]]
  for i in 1..points.size {
    (from, to) = (points[i - 1], points[i])
    for step in 1..=200 {
      dots.push(Point {
        x: from.x + (to.x - from.x) * step / 200,
        y: from.y + (to.y - from.y) * step / 200,
      })
    }
  }

  dots
}

test "it agrees with measuring between closely dotted lines" (one: Corners, other: Corners) {
  [first, second] = [one, other].map(corners => path(corners.map(((x, y)) => (45 * x, 45 * y))))
    else panic("there are two")
  dots = dotted(second)
  var least = F64.infinity()
  for dot in dotted(first) {
    for next in dots { least = min(least, dot.distance_to(next)) }
  }

  // The dots are rounded, and may each miss the nearest place by half a step.
  reach = least.round().to_int_clamped()
  expect come_within(reach + 4, first, second)
  if reach >= 8 { expect not come_within(reach - 8, first, second) }
}
