test "a quick move is filled in, and a tremble is left out" {
  var stroke = Stroke { points: [Point { x: 0, y: 0 }] }
  extend(edit stroke, Point { x: 150, y: 0, pressure: 60 })
  extend(edit stroke, Point { x: 160, y: 0 })
  expect stroke.points.map(point => (point.x, point.pressure))
    == [(0, 0), (50, 20), (100, 40), (150, 60)]
}

type Pressed = Int where 1 <= it <= 100

test "pressure eases from one reading to the next, and never drops to a mouse's" (
  first: Pressed,
  last: Pressed,
) {
  var stroke = Stroke { points: [Point { x: 0, y: 0, pressure: first }] }
  extend(edit stroke, Point { x: 0, y: 800, pressure: last })
  pressures = stroke.points.map(point => Int(point.pressure))
  expect pressures.first() == first and pressures.last() == last
  expect pressures.sorted() == if first <= last { pressures } else { pressures.reversed() }
}

type PalmMove = land(Point) | slide(Point) | leave

// Returns whether the palm finished a stroke.
fn rest_palm(edit pen: Pen, moves: [PalmMove]) -> Bool {
  var has_written = false
  for move in moves {
    match move {
      :land(at) => pen.press(2, :touch, at)
      :slide(to) => pen.move(2, to)
      :leave => if pen.lift(2) is not none { has_written = true }
    }
  }

  has_written
}

test "a stylus writes the same stroke whatever the palm does" (
  before: List<PalmMove>,
  during: List<PalmMove>,
  after: List<PalmMove>,
) {
  var pen = Pen()
  _ = rest_palm(edit pen, before)
  pen.press(1, :stylus, Point { x: 500, y: 0, pressure: 20 })
  expect not rest_palm(edit pen, during)
  pen.move(1, Point { x: 500, y: 100, pressure: 80 })
  expect pen.lift(1) == Stroke {
    points: [(0, 20), (50, 50), (100, 80)].map(((y, pressure)) => Point { x: 500, y, pressure }),
  }

  expect not rest_palm(edit pen, after) and pen.wet is none
}

test "a finger writes until a stylus has, and a mouse writes even then" {
  at = Point { x: 500, y: 500 }
  var pen = Pen()
  for (tool, writes) in [
    (Tool.touch, true),
    (Tool.mouse, true),
    (Tool.touch, true),
    (Tool.stylus, true),
    (Tool.touch, false),
    (Tool.mouse, true),
  ] {
    pen.press(1, tool, at)
    expect (pen.lift(1) is not none) == writes
  }
}

test "a click of the trackpad doesn't cost the stylus its stroke" {
  var pen = Pen()
  pen.press(1, :stylus, Point { x: 500, y: 0 })
  pen.press(2, :mouse, Point { x: 9000, y: 6000 })
  expect pen.lift(2) is none and pen.lift(1) == Stroke { points: [Point { x: 500, y: 0 }] }
}
