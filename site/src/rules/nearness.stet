// Whether two pieces of ink come close. Ink runs straight from each point to the next, and a quick
// hand leaves its points far apart.
import ./ink { Bounds, Point }

pub fn come_within(reach: Int, one: [Point], other: [Point]) -> Bool {
  require one.size >= 1, other.size >= 1

  nearby = Bounds.around(other).widened(reach)
  others = segments(other)
  segments(one).any(
    segment => Bounds.around([segment.from, segment.to]).overlaps(nearby)
      and others.any(next => segment.comes_within(reach, next))
  )
}

data Segment { from: Point, to: Point }

// The last has no length, so that a dot has one.
fn segments(points: [Point]) -> List<Segment> {
  List.filled_by(points.size, i => Segment {
    from: points[i],
    to: points[min(i + 1, points.size - 1)],
  })
}

// Two that don't cross are nearest at an end of one.
fn Segment.comes_within(self, reach: Int, other: Segment) -> Bool {
  (@parts_ends_of(other) and other.parts_ends_of(self))
    or [other.from, other.to].any(end => @distance_to(end) <= F64(reach))
    or [@from, @to].any(end => other.distance_to(end) <= F64(reach))
}

fn Segment.parts_ends_of(self, other: Segment) -> Bool {
  @side_of(other.from) * @side_of(other.to) < 0.0
}

// The point's distance from the segment's line, times the segment's length, with a sign for the
// side.
fn Segment.side_of(self, point: Point) -> F64 {
  F64((@to.x - @from.x) * (point.y - @from.y) - (@to.y - @from.y) * (point.x - @from.x))
}

fn Segment.distance_to(self, point: Point) -> F64 {
  (across, down) = (@to.x - @from.x, @to.y - @from.y)
  along = across * (point.x - @from.x) + down * (point.y - @from.y)
  if along <= 0 { return @from.distance_to(point) }
  if along >= across * across + down * down { return @to.distance_to(point) }
  @side_of(point).abs() / @from.distance_to(@to)
}
