// Each drag here is made by going along some ink, so the right answer is known beforehand.
import math { tau }
import ../sample/example
import ./ink { Bounds, mm }
import ./pen { Pen }

// How far the pointer is off the ink, across or down.
type Offset = Int where -50 <= it <= 50

// How many points the pointer passes between one move and the next.
type Stride = Int where 1 <= it <= 5

fn dragged(strokes: [Stroke], path: [Point]) -> Span {
  var drag = Drag.begin(strokes, path[0], 170) else panic("it begins on bare paper")
  for point in path[1..] { drag.move(strokes, point) }
  drag.portion(strokes)
}

fn path_along(ink: [Point], across: Int, down: Int, stride: Int) -> List<Point> {
  List.filled_by((ink.size - 1).ceil_div(stride) + 1, i => {
    point = ink[min(i * stride, ink.size - 1)]
    Point { x: point.x + across, y: point.y + down }
  })
}

fn ink_between(stroke: Stroke, one: Size, other: Size) -> F64 {
  var length = 0.0
  for i in min(one, other)..max(one, other) {
    length += stroke.points[i].distance_to(stroke.points[i + 1])
  }

  length
}

// An end can be 0.7 mm out by the pointer's offset, and then snap two points further.
fn is_about(found: Span, meant: Span, strokes: [Stroke]) -> Bool {
  found.stroke == meant.stroke
    and ink_between(strokes[meant.stroke], found.first, meant.first) <= 170.0
    and ink_between(strokes[meant.stroke], found.last, meant.last) <= 170.0
}

test "a drag takes any labelled portion of the example, or either side of one of its ovals" {
  set_time_limit(120s)
  sheet = example.marked_sheet()
  var portions = sheet.marks.labels.map(label => label.span)
  for oval in sheet.marks.labels.filter(label => label.part == :oval).map(label => label.span) {
    points = oval.points(sheet.strokes)
    foot = points.find_where(point => point.y == Bounds.around(points).bottom)
      else panic("it has a foot")
    portions += [Span { ..oval, last: foot }, Span { ..oval, first: foot }]
  }

  (across, down, stride) = (each(0, -50, 50), each(0, -50, 50), each(1, 4))
  for meant in portions {
    ink = meant.points(sheet.strokes)
    for way in [ink, ink.reversed()] {
      found = dragged(sheet.strokes, path_along(way, across, down, stride))
      expect (meant, is_about(found, meant, sheet.strokes)) == (meant, true)
    }
  }
}

type Width = Int where 300 <= it <= 800
type Percent = Int where 0 <= it <= 100
type Steps = Int where 56 <= it <= 80

// Its ends meet `seam` percent of the way round from its top.
data Oval { width: Width, lean: Percent, seam: Percent, steps: Steps, is_clockwise: Bool }

fn Oval.stroke(self) -> Stroke {
  points = List.filled_by(@steps + 1, step => {
    turn = tau * (F64(@seam) / 100.0 + F64(step) / F64(@steps))
    rise = 400.0 * turn.cos()
    Point.near(4000.0 - F64(@width) / 2.0 * turn.sin() + 0.007 * F64(@lean) * rise, 2000.0 - rise)
  })

  Stroke { points: if @is_clockwise { points.reversed() } else { points } }
}

test "a drag round any oval takes what it went along, or the longer part if it passes the ends" (
  oval: Oval,
  start: Percent,
  share: Percent,
  across: Offset,
  down: Offset,
  stride: Stride,
  is_backward: Bool,
) {
  (stroke, steps) = (oval.stroke(), oval.steps)
  first = steps * start / 101

  // It goes between a quarter and five sixths of the way round.
  last = first + steps / 4 + share * steps * 7 / 1200
  ink = (stroke.points + stroke.points[1..])[first..=last]
  path = path_along(if is_backward { ink.reversed() } else { ink }, across, down, stride)
  found = dragged([stroke], path)

  var parts: List<Span> = [Span.between(0, first, min(last, steps))]
  if last > steps { parts.push(Span.between(0, 0, last - steps)) }
  lengths = parts.map(part => ink_between(stroke, part.first, part.last))
  expect any i, part in parts {
    is_about(found, part, [stroke]) and lengths.all(other => other < lengths[i] + F64(2 * mm))
  }
}

test "all the way round any oval, from anywhere on it, is the whole oval" (
  oval: Oval,
  start: Percent,
  beyond: Percent,
  across: Offset,
  down: Offset,
  stride: Stride,
  is_backward: Bool,
) {
  (stroke, steps) = (oval.stroke(), oval.steps)
  first = steps * start / 101
  ink = (stroke.points + stroke.points[1..] + stroke.points[1..])[first
    ..=first + steps + beyond / 10]
  path = path_along(if is_backward { ink.reversed() } else { ink }, across, down, stride)
  expect dragged([stroke], path) == Span.between(0, 0, steps)
}

type Corner = Int where 0 <= it <= 12
data Scribble { corners: List<(Corner, Corner)> } where 2 <= corners.size <= 8

// It's written with the page's own pen, on a grid so small that it often crosses and retraces.
fn Scribble.stroke(self) -> Stroke {
  corners = @corners.map(((x, y)) => Point { x: 1000 + x * mm, y: 1000 + y * mm })
  var pen = Pen()
  pen.press(0, :mouse, corners[0])
  for corner in corners[1..] { pen.move(0, corner) }
  pen.lift(0) else panic("the pen was down")
}

test "however ink is tangled, a drag along it selects none that the pointer didn't pass" (
  scribble: Scribble,
  others: (Scribble, Scribble),
  ends: (Percent, Percent),
  across: Offset,
  down: Offset,
) {
  strokes = [scribble, others.0, others.1].map(written => written.stroke())
  last = strokes[0].points.size - 1
  ink = Span.between(0, last * ends.0 / 100, last * ends.1 / 100).points(strokes)
  path = path_along(if ends.0 < ends.1 { ink } else { ink.reversed() }, across, down, 1)
  for point in dragged(strokes, path).points(strokes) {
    expect path.any(passed => passed.distance_to(point) <= F64(3 * mm))
  }
}
