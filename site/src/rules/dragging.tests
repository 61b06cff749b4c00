// Each drag here is made by going along some ink, so the right answer is known beforehand.
import math { tau }
import ../sample/example
import ./geometry { turns }
import ./helpers { oval_at, through, upright }
import ./ink { Bounds, mm }
import ./pen { Pen }

// How far the pointer is off the ink, across or down.
type Offset = Int where -50 <= it <= 50

// How many points the pointer passes between one move and the next.
type Stride = Int where 1 <= it <= 5

fn dragged(strokes: [Stroke], path: [Point]) -> Span {
  var drag = Drag.begin(strokes, path[0], 170) else panic("it begins on bare paper")
  for point in path[1..] { drag.move(strokes, point) }
  drag.portion(strokes)
}

fn path_along(ink: [Point], across: Int, down: Int, stride: Int) -> List<Point> {
  List.filled_by((ink.size - 1).ceil_div(stride) + 1, i => {
    point = ink[min(i * stride, ink.size - 1)]
    Point { x: point.x + across, y: point.y + down }
  })
}

fn ink_between(stroke: Stroke, one: Size, other: Size) -> F64 {
  var length = 0.0
  for i in min(one, other)..max(one, other) {
    length += stroke.points[i].distance_to(stroke.points[i + 1])
  }

  length
}

// Each end is where it was meant, give or take the pointer's offset and a snap to a turn. At the
// tip of a narrow oval the offset can reach the other side, which is up to `furthest` along the
// ink.
fn is_about(found: Span, meant: Span, strokes: [Stroke], furthest: F64 = 150.0) -> Bool {
  stroke = strokes[meant.stroke]
  ends = [(found.first, meant.first), (found.last, meant.last)]
  found.stroke == meant.stroke and every (end, aim) in ends {
    unsnapped = end + if turns(stroke).has(end) { (aim - end).clamp(-2, 2) } else { 0 }
    stroke.points[unsnapped].distance_to(stroke.points[aim]) <= 150.0
      and ink_between(stroke, unsnapped, aim) <= furthest
  }
}

fn dragged_through(strokes: [Stroke], corners: [(Int, Int)]) -> Span {
  dragged(strokes, through(corners).points)
}

test "a drag in either direction snaps to a turn that's close" {
  zigzag = through([(1000, 2400), (1400, 1600), (1400, 2400), (1800, 1600)])
  expect dragged([zigzag], [zigzag.points[35], zigzag.points[22]]) == Span.between(0, 20, 35)
}

test "a drag round an oval ends at its end, and not back at its start" {
  oval = oval_at(3000)
  expect dragged([oval], [oval.points[30], oval.points[37], oval.points[0]])
    == Span.between(0, 30, 40)
}

test "going back along a drag takes it back, even from most of the way round an oval" {
  oval = oval_at(3000)
  expect dragged([oval], oval.points[..=36] + oval.points[8..36].reversed())
    == Span.between(0, 0, 8)
}

test "where ink is retraced, a drag takes the pass that was written its way" {
  retraced = through([(5000, 2400), (5000, 1600), (5000, 2400)])
  expect dragged_through([retraced], [(5000, 1600), (5000, 2400)]) == Span.between(0, 20, 40)
  expect dragged_through([retraced], [(5000, 2400), (5000, 1600)]) == Span.between(0, 0, 20)
  expect dragged_through([retraced], [(5000, 1800), (5000, 2200)]) == Span.between(0, 25, 35)
}

test "a drag stays on a stroke that it began at, though it runs off the end or onto another" {
  strokes = [upright(1000), through([(1000, 2400), (3000, 2400)])]
  expect dragged_through(strokes, [(1000, 1600), (1000, 3400)]) == Span.between(0, 0, 20)
  expect dragged_through(strokes, [(1000, 1600), (1000, 2400), (3000, 2400)])
    == Span.between(0, 0, 20)
}

test "a drag round an oval whose ends overlap takes it all" {
  oval = Stroke { points: oval_at(3000).points + oval_at(3000).points[1..=5] }
  expect dragged([oval], oval_at(3000).points) == Span.between(0, 0, 45)
}

test "a drag round a loop doesn't take the long tails that close it into a ring" {
  tangle =
    through([(1000, 1900), (1900, 1000), (1000, 1000), (1000, 1500), (1500, 1000), (1100, 1800)])
  expect dragged([tangle], tangle.points[5..=96]) == Span.between(0, 5, 96)
}

test "a drag over the place where an oval meets the rest of its stroke takes the longer part" {
  a = Stroke { points: oval_at(3000).points + through([(3000, 1600), (3600, 1000)]).points[1..] }
  expect dragged([a], a.points[30..40] + a.points[..=20]) == Span.between(0, 0, 20)
  expect dragged([a], a.points[20..40] + a.points[..=10]) == Span.between(0, 20, 40)
  expect dragged([a], a.points[20..40] + a.points[..=20]) == Span.between(0, 0, 40)
}

test "a loose drag keeps to a stem that an arch branches from, and can cut corners" {
  n = through([(1000, 1600), (1000, 2400), (1100, 1900), (1400, 1600), (1400, 2400)])
  expect dragged_through([n], [(1100, 1600), (1100, 2400)]) == Span.between(0, 0, 20)
  expect dragged_through([n], [(1000, 1600), (1020, 2200), (1350, 1700), (1400, 2400)])
    == Span.between(0, 0, 80)
}

test "a drag takes any labelled portion of the example, or either side of one of its ovals" {
  set_time_limit(120s)
  sheet = example.marked_sheet()
  var portions = sheet.marks.labels.map(label => label.span)
  for oval in sheet.marks.labels.filter(label => label.part == :oval).map(label => label.span) {
    points = oval.points(sheet.strokes)
    foot = points.find_where(point => point.y == Bounds.around(points).bottom)
      else panic("it has a foot")
    portions += [Span { ..oval, last: foot }, Span { ..oval, first: foot }]
  }

  (across, down, stride) = (each(0, -50, 50), each(0, -50, 50), each(1, 4))
  for meant in portions {
    ink = meant.points(sheet.strokes)
    for way in [ink, ink.reversed()] {
      path = path_along(way, across, down, stride)
      found = dragged(sheet.strokes, path)

      // A join runs 0.7 mm from one stem of the "u", so one offset puts the pointer right on it.
      is_on_join = (meant, across, down) == (Span.between(31, 0, 24), 50, 50)
      expect is_about(
        found,
        if is_on_join { Span.between(31, 24, 46) } else { meant },
        sheet.strokes,
      )
    }
  }
}

type Width = Int where 300 <= it <= 800
type Percent = Int where 0 <= it <= 100
type Steps = Int where 56 <= it <= 80

// Its ends meet `seam` percent of the way round from its top.
data Oval { width: Width, lean: Percent, seam: Percent, steps: Steps, is_clockwise: Bool }

fn Oval.stroke(self) -> Stroke {
  points = List.filled_by(@steps + 1, step => {
    turn = tau * (F64(@seam) / 100.0 + F64(step) / F64(@steps))
    rise = 400.0 * turn.cos()
    Point.near(4000.0 - F64(@width) / 2.0 * turn.sin() + 0.007 * F64(@lean) * rise, 2000.0 - rise)
  })

  Stroke { points: if @is_clockwise { points.reversed() } else { points } }
}

test "a drag round any oval takes what it went along, or the longer part if it passes the ends" (
  oval: Oval,
  start: Percent,
  share: Percent,
  across: Offset,
  down: Offset,
  stride: Stride,
  is_backward: Bool,
) {
  (stroke, steps) = (oval.stroke(), oval.steps)
  first = steps * start / 101

  // It goes between a quarter and five sixths of the way round.
  last = first + steps / 4 + share * steps * 7 / 1200
  ink = (stroke.points + stroke.points[1..])[first..=last]
  path = path_along(if is_backward { ink.reversed() } else { ink }, across, down, stride)
  found = dragged([stroke], path)

  var parts: List<Span> = [Span.between(0, first, min(last, steps))]
  if last > steps { parts.push(Span.between(0, 0, last - steps)) }
  lengths = parts.map(part => ink_between(stroke, part.first, part.last))

  // A sixth of a narrow oval's points can be so close together that the drag has all but closed.
  is_nearly_round = ink[0].distance_to(ink[ink.size - 1]) < F64(2 * mm)
  expect (is_nearly_round and found == Span.between(0, 0, steps)) or any i, part in parts {
    is_about(found, part, [stroke], furthest: 500.0)
      and lengths.all(other => other < lengths[i] + F64(2 * mm))
  }
}

test "all the way round any oval, from anywhere on it, is the whole oval" (
  oval: Oval,
  start: Percent,
  beyond: Percent,
  across: Offset,
  down: Offset,
  stride: Stride,
  is_backward: Bool,
) {
  (stroke, steps) = (oval.stroke(), oval.steps)
  first = steps * start / 101
  ink = (stroke.points + stroke.points[1..] + stroke.points[1..])[first
    ..=first + steps + beyond / 10]
  path = path_along(if is_backward { ink.reversed() } else { ink }, across, down, stride)
  expect dragged([stroke], path) == Span.between(0, 0, steps)
}

type Corner = Int where 0 <= it <= 12
data Scribble { corners: List<(Corner, Corner)> } where 2 <= corners.size <= 8

// It's written with the page's own pen, on a grid so small that it often crosses and retraces.
fn Scribble.stroke(self) -> Stroke {
  corners = @corners.map(((x, y)) => Point { x: 1000 + x * mm, y: 1000 + y * mm })
  var pen = Pen()
  pen.press(0, :mouse, corners[0])
  for corner in corners[1..] { pen.move(0, corner) }
  pen.lift(0) else panic("the pen was down")
}

test "however ink is tangled, a drag along it selects none that the pointer didn't pass" (
  scribble: Scribble,
  others: (Scribble, Scribble),
  ends: (Percent, Percent),
  across: Offset,
  down: Offset,
) {
  strokes = [scribble, others.0, others.1].map(written => written.stroke())
  last = strokes[0].points.size - 1
  ink = Span.between(0, last * ends.0 / 100, last * ends.1 / 100).points(strokes)
  path = path_along(if ends.0 < ends.1 { ink } else { ink.reversed() }, across, down, 1)
  for point in dragged(strokes, path).points(strokes) {
    expect path.any(passed => passed.distance_to(point) <= F64(3 * mm))
  }
}
