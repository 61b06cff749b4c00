// The shape of one stroke: its length, where it turns, and whether it's a ring.
import ./ink { Bounds, Point, Span, Stroke, mm }

// A stroke has turned once it has come back this far, so a tremble isn't a turn.
const least_turn = 1 * mm

// What's worked out once about a stroke that's to be searched along. `stroke` is its position among
// the strokes, and `along` has the length of ink up to each point.
pub data Track { stroke: Size, along: List<F64>, turns: List<Size>, is_ring: Bool }

pub fn Track.of(strokes: [Stroke], number: Size) -> Track {
  stroke = strokes[number]
  Track {
    stroke: number,
    along: distances_along(stroke.points),
    turns: turns(stroke),
    is_ring: is_ring(stroke),
  }
}

pub fn Track.whole(self) -> Span { Span.between(@stroke, 0, @along.size - 1) }
pub fn Track.length(self) -> F64 { @along[@along.size - 1] }
pub fn Track.length_of(self, part: Span) -> F64 { @along[part.last] - @along[part.first] }

// How far along the ink each point is.
pub fn distances_along(points: [Point]) -> List<F64> {
  var distances: List<F64> = [0.0]
  for i in 1..points.size {
    distances.push(distances[i - 1] + points[i - 1].distance_to(points[i]))
  }

  distances
}

// The stroke's ends, and the points where it turns from rising to falling or back.
pub fn turns(stroke: Stroke) -> List<Size> {
  var found: List<Size> = [0], furthest: Size = 0, heading = 0
  for i, point in stroke.points {
    moved = point.y - stroke.points[furthest].y
    if moved * heading > 0 {
      furthest = i
    } else if moved.abs() >= least_turn {
      if heading != 0 { found.push(furthest) }
      (furthest, heading) = (i, if moved > 0 { 1 } else { -1 })
    }
  }

  found + [stroke.points.size - 1]
}

// Whether the stroke ends where it began, and goes round something on its way.
fn is_ring(stroke: Stroke) -> Bool {
  points = stroke.points
  var twice_area = 0
  for i, point in points {
    next = points[(i + 1) % points.size]
    twice_area += point.x * next.y - next.x * point.y
  }

  height = Bounds.around(points).height()
  is_closed = points[0].distance_to(points[points.size - 1]) < F64(height) / 3.0
  is_closed and twice_area.abs() > height * height / 3
}

// A stroke's upstrokes and downstrokes, or the whole of it if it's a ring.
pub fn pieces(strokes: [Stroke], number: Size) -> List<Span> {
  stroke = strokes[number]
  if is_ring(stroke) { return [Span.between(number, 0, stroke.points.size - 1)] }
  ends = turns(stroke)
  List.filled_by(ends.size - 1, i => Span.between(number, ends[i], ends[i + 1]))
}
