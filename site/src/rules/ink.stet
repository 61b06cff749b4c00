// What the pen leaves on the paper. Every length in the program is a whole number of hundredths of
// a millimetre, and y runs down the paper.
import json { Json }

pub const mm = 100
pub const paper_width = 180 * mm
pub const paper_height = 100 * mm

pub type X = Int where 0 <= it <= paper_width
pub type Y = Int where 0 <= it <= paper_height

// A percentage. It's 0 if the pointer can't tell, as a mouse can't.
pub type Pressure = Int where 0 <= it <= 100

pub data Point is Json { x: X, y: Y, pressure: Pressure = 0 }

// The nearest point that's on the paper.
pub fn Point.near(x: F64, y: F64, pressure: Pressure = 0) -> Point {
  Point {
    x: x.round().to_int_clamped(0, paper_width),
    y: y.round().to_int_clamped(0, paper_height),
    pressure,
  }
}

pub fn Point.distance_to(self, other: Point) -> F64 { F64(other.x - @x).hypot(F64(other.y - @y)) }

// The pen's path, from touching the paper to leaving it.
pub data Stroke is Json { points: List<Point> } where points.size >= 1

// A portion of a stroke, given by the positions of its first and last points.
pub data Span is Json { stroke: Size, first: Size, last: Size } where first <= last

pub fn Span.between(stroke: Size, one_end: Size, other_end: Size) -> Span {
  Span { stroke, first: min(one_end, other_end), last: max(one_end, other_end) }
}

pub fn Span.fits(self, strokes: [Stroke]) -> Bool {
  @stroke < strokes.size and @last < strokes[@stroke].points.size
}

pub fn Span.points(self, strokes: [Stroke]) -> List<Point> {
  require @fits(strokes)
  claim result.size == @last - @first + 1
  claim every i, point in result { point == strokes[@stroke].points[@first + i] }

  strokes[@stroke].points[@first..@last + 1]
}

// Whether the two share over half of the shorter one. Neighbours that were selected a little
// generously don't clash.
pub fn Span.clashes_with(self, other: Span) -> Bool {
  claim if self == other and @first < @last { result }
  claim if @stroke != other.stroke or @last <= other.first or other.last <= @first { not result }

  shared = min(@last, other.last) - max(@first, other.first)
  @stroke == other.stroke and 2 * shared > min(@last - @first, other.last - other.first)
}

pub data Bounds { left: Int, top: Int, right: Int, bottom: Int }

pub fn Bounds.around(points: [Point]) -> Bounds {
  require points.size >= 1
  claim points.all(point => result.top <= point.y <= result.bottom)
  claim points.any(point => point.y == result.top) and points.any(point => point.y == result.bottom)

  (left, right) = extent(points.map(point => Int(point.x)))
  (top, bottom) = extent(points.map(point => Int(point.y)))
  Bounds { left, top, right, bottom }
}

// The least and the greatest.
pub fn extent(numbers: [Int]) -> (Int, Int) {
  require numbers.size >= 1

  (some(least), some(greatest)) = (numbers.min(), numbers.max()) else panic("there are no numbers")
  (least, greatest)
}

pub fn Bounds.width(self) -> Int { @right - @left }
pub fn Bounds.height(self) -> Int { @bottom - @top }
pub fn Bounds.middle_x(self) -> Int { (@left + @right) / 2 }
pub fn Bounds.middle_y(self) -> Int { (@top + @bottom) / 2 }

pub fn Bounds.widened(self, margin: Int) -> Bounds {
  Bounds {
    left: @left - margin,
    top: @top - margin,
    right: @right + margin,
    bottom: @bottom + margin,
  }
}

pub fn Bounds.overlaps(self, other: Bounds) -> Bool {
  @left <= other.right and other.left <= @right and @top <= other.bottom and other.top <= @bottom
}
