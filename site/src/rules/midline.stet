// Spacing is read along the midline, halfway up the small letters. Distances along it are the same
// however the writing leans, and loops, dots and flourishes stay out of them.
import ./ink { Bounds, Point, Span, Stroke, extent }
import ./ruling { Line, line_nearest, midline_y, run_per_rise }

// A point on one line's midline, which may be past the edge of the paper.
pub data Place { line: Line, x: Int }

// The middle of the box around some ink, slid along the slant to the midline.
pub fn Place.of(points: [Point], slant: Int) -> Place {
  bounds = Bounds.around(points)
  line = line_nearest(bounds.middle_y())
  run = run_per_rise(slant) * F64(bounds.middle_y() - midline_y(line))
  Place { line, x: (F64(bounds.middle_x()) + run).round().to_int_clamped() }
}

// A part of one line's midline.
pub data Stretch { line: Line, left: Int, right: Int }

pub fn Stretch.width(self) -> Int { @right - @left }
pub fn Stretch.middle(self) -> Place { Place { line: @line, x: (@left + @right) / 2 } }

pub fn Stretch.holds(self, place: Place) -> Bool {
  place.line == @line and @left < place.x < @right
}

pub fn Stretch.overlaps(self, other: Stretch) -> Bool {
  @line == other.line and @left < other.right and other.left < @right
}

// The ink crosses the midline at `x`, on its way from the point at `after` to the next.
pub data Crossing { x: Int, stroke: Size, after: Size }

pub fn Crossing.is_in(self, span: Span) -> Bool {
  @stroke == span.stroke and span.first <= @after < span.last
}

pub fn crossings(strokes: [Stroke], line: Line) -> List<Crossing> {
  y = midline_y(line)
  var found = List<Crossing>()
  for number, stroke in strokes {
    for after in 0..stroke.points.size - 1 {
      (from, to) = (stroke.points[after], stroke.points[after + 1])
      if (from.y < y) == (to.y < y) { continue }
      x = (from.x * (to.y - y) + to.x * (y - from.y)) / (to.y - from.y)
      found.push(Crossing { x, stroke: number, after })
    }
  }

  found
}

// From the leftmost of these crossings to the rightmost.
pub fn stretch_over(found: [Crossing], line: Line) -> Stretch? {
  if found.is_empty() { return none }
  (left, right) = extent(found.map(crossing => crossing.x))
  Stretch { line, left, right }
}
