import ./helpers { oval_at, sheet_of, through, upright }

expect lean(upright(1000).points) == 900
expect lean(through([(1800, 1600), (1000, 2400)]).points) == 450
expect lean(through([(1000, 1600), (1800, 2400)]).points) == 1350
expect lean(through([(1000, 2000), (1800, 2000)]).points) == 0
expect lean(through([(1000, 2000), (1000, 2000)]).points) is none
expect lean([Point { x: 30, y: 0 }, Point { x: 0, y: 30 }]) == 450

test "a stem leans the same drawn upward as downward" {
  expect lean(through([(1560, 1600), (1000, 2400)]).points) == 550
  expect lean(through([(1000, 2400), (1560, 1600)]).points) == 550
}

test "the turn at a stem's foot doesn't tilt it" {
  expect lean(through([(1000, 1600), (1000, 2300), (1200, 2400)]).points) == 900
}

test "ovals and joins have no slant" {
  sheet = sheet_of([(oval_at(1000), :oval), (upright(2000), :stem), (upright(3000), :join)])
  expect slants(sheet.strokes, sheet.marks.labels) == [none, 900, none]
}

test "only a dot has no slant" (stroke: Stroke) {
  first = stroke.points[0]
  is_dot = stroke.points.all(point => point.x == first.x and point.y == first.y)
  expect (lean(stroke.points) is none) == is_dot
}

test "a straight stem reads as the angle that it was ruled at, anywhere on the paper" {
  (x, y) = each((1000, 1000), (17_000, 9900))
  for run in -40..=40 {
    for rise in 1..=40 {
      degrees = F64(rise).atan2(F64(run)).to_degrees()
      expect lean(through([(x, y), (x + 20 * run, y - 20 * rise)]).points)
        == (degrees * 10.0).round().to_int()
    }
  }
}
