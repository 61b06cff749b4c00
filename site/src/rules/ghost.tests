import math { tau }
import ../sample/sample { Recipe }
import ./critique { measure }
import ./helpers { oval_at, sheet_of, through, upright }
import ./ink { Span }
import ./ruling { Aim, Strictness }
import ./sheet { Label, Part }

fn ends(sheet: Sheet, label: Size) -> List<(Int, Int)> {
  points = ghost(sheet, measure(sheet), label)
  [points[0], points[points.size - 1]].map(point => (Int(point.x), Int(point.y)))
}

// The top, left, foot and right of the ghost of an oval from `oval_at`.
fn quarters(sheet: Sheet, label: Size) -> List<(Int, Int)> {
  points = ghost(sheet, measure(sheet), label)
  [0, 10, 20, 30].map(i => (Int(points[i].x), Int(points[i].y)))
}

test "a stem that leans and is short has a ghost that's upright and full height" {
  sheet = sheet_of([(through([(1100, 1800), (800, 2400)]), :stem)])
  expect ends(sheet, 0) == [(1000, 1600), (1000, 2400)]
}

test "a short stem grows along its own slant" {
  var sheet = sheet_of([(through([(1000, 2400), (1600, 1800)]), :stem)])
  sheet.standard.slant_degrees = 47
  expect ends(sheet, 0) == [(1000, 2400), (1800, 1600)]
}

test "a stem after too wide a space has its ghost at the usual distance" {
  sheet = sheet_of([1000, 1400, 1800, 2400].map(x => (upright(x), some(Part.stem))))
  expect ends(sheet, 3) == [(2200, 1600), (2200, 2400)]
}

test "any scribble can be measured and given a ghost" (a: Point, b: Point, c: Point, part: Part) {
  sheet = sheet_of([(through([(a.x, a.y), (b.x, b.y), (c.x, c.y)]), part)])
  expect ghost(sheet, measure(sheet), 0).size == 41

  // A level oval has no height to stretch, and a dot has no slant to correct.
  is_level = a.y == b.y and b.y == c.y
  is_hopeless = is_level and (part == :oval or (part == :stem and a.x == b.x and b.x == c.x))
  expect faults_of_ghost(sheet, measure(sheet), 0).is_empty() != is_hopeless
}

// What would still be wrong if the assistant traced this ghost exactly.
fn faults_of_ghost(sheet: Sheet, readings: [Reading], label: Size) -> List<Text> {
  traced = Stroke { points: ghost(sheet, readings, label) }
  var alone = Sheet.sealed([copy traced], sheet.standard)
  alone.label(Label {
    ..sheet.marks.labels[label],
    span: Span.between(0, 0, traced.points.size - 1),
  })

  var again = measure(alone)

  // Its space is from the same neighbour as before, and is held to the same usual width.
  for reading in readings.filter(reading => reading.label == label) {
    :space(stretch) = reading.value else continue
    left = crossings([traced], stretch.line).map(crossing => crossing.x).min()
      else return ["off the midline"]
    again.push(Reading { ..reading, miss: reading.miss + left - stretch.right })
  }

  again
    .filter(reading => reading.departs())
    .map(reading => "{reading.measure().name} {reading.miss}")
}

test "a short oval's ghost fills the band, and keeps its width and its place" {
  short = oval_at(3000).points.map(point => Point { ..point, y: 2400 - (2400 - point.y) * 3 / 4 })
  var sheet = sheet_of([(Stroke { points: short }, :oval)])
  expect quarters(sheet, 0) == [(3000, 1600), (2800, 2000), (3000, 2400), (3200, 2000)]

  // An oval has no slant of its own, so it grows along the one that's aimed for.
  sheet.standard.slant_degrees = 45
  expect quarters(sheet, 0) == [(3200, 1600), (2900, 2000), (3000, 2400), (3300, 2000)]
}

test "an oval after too tight a space has its ghost's near side at the usual distance" {
  stems = [1000, 1400, 1800].map(x => (upright(x), some(Part.stem)))
  sheet = sheet_of(stems + [(oval_at(2150), some(Part.oval))])
  expect ghost(sheet, measure(sheet), 3) == oval_at(2400).points
}

test "a portion that's within every allowance is its own ghost" {
  nearly = through([(1920, 1650), (1880, 2400)])
  sheet = sheet_of([(upright(1000), :stem), (upright(1400), :stem), (nearly, :stem)])
  expect ghost(sheet, measure(sheet), 2) == nearly.points
}

test "a ghost that would run off the paper is moved onto it, and isn't bent" {
  var sheet = sheet_of([(upright(100), :stem), (upright(17_900), :stem)])
  sheet.standard.slant_degrees = 45
  expect ends(sheet, 0) == [(800, 1600), (0, 2400)]
  expect ends(sheet, 1) == [(18_000, 1600), (17_200, 2400)]
}

test "every ghost of a beginner's alphabet is within the allowances" {
  standard = Standard {
    slant_degrees: each(55, 90),
    strictness: each(Strictness.fair, Strictness.exacting),
  }

  lines: List<Text> = ["abcdefghijklm", "nopqrstuvwxyz", "Al Hal May 104"]
  sheet = sample.generate(Recipe { lines, writer: :beginner, seed: each(0..4), standard })
  readings = measure(sheet)
  departures = readings.filter(reading => reading.departs())
  expect departures.size > 0
  for reading in departures { expect faults_of_ghost(sheet, readings, reading.label) == [] }
}

type Extent = Int where 1 <= it <= 28
type Degrees = Int where 15 <= it <= 165
type Percent = Int where -25 <= it <= 25
type Offset = Int where -300 <= it <= 290

// A stem or an oval that reaches `above` and `below` the second line's midline, in half
// millimetres. It bulges by `bow` percent of its height, and is `offset` from where the rhythm
// would put it.
data Attempt {
  is_oval: Bool,
  above: Extent,
  below: Extent,
  lean: Degrees,
  bow: Percent,
  offset: Offset,
}

// The attempt is the fourth label, after three even stems.
fn Attempt.sheet(self, standard: Standard) -> Sheet {
  height = 50.0 * F64(@above + @below)
  points = List.filled_by(41, step => {
    turn = (if @is_oval { tau } else { tau / 2.0 }) * F64(step) / 40.0
    rise = 50.0 * F64(@above) - height * (1.0 - turn.cos()) / 2.0
    bulge = height * F64(@bow) / 100.0 * turn.sin()
    Point.near(F64(9000 + @offset) + bulge + rise * run_per_rise(@lean * degree), 5000.0 - rise)
  })

  stems = [7800, 8200, 8600].map(x => (through([(x, 4600), (x, 5400)]), some(Part.stem)))
  part = if @is_oval { Part.oval } else { Part.stem }
  var sheet = sheet_of(stems + [(Stroke { points }, some(part))])
  sheet.standard = standard
  sheet
}

test "the ghost of any stem or oval is within the allowances" (
  attempt: Attempt,
  standard: Standard,
) {
  sheet = attempt.sheet(standard)
  expect faults_of_ghost(sheet, measure(sheet), 3) == []
}

test "whichever guides are chosen, the ghost is within the allowances of those" (
  attempt: Attempt,
  standard: Standard,
  aim: Aim,
) {
  var sheet = attempt.sheet(standard)
  sheet.label(Label { ..sheet.marks.labels[3], aim })
  expect faults_of_ghost(sheet, measure(sheet), 3) == []

  bounds = Bounds.around(ghost(sheet, measure(sheet), 3))
  for (chosen, y) in [(aim.top, bounds.top), (aim.foot, bounds.bottom)] {
    if chosen is some(guide) { expect (guide.y(1) - y).abs() <= standard.strictness.height }
  }
}

test "growing a small, flat oval doesn't push its ghost into the space before it" {
  attempt = Attempt { is_oval: true, above: 1, below: 4, lean: 15, bow: 0, offset: 0 }
  sheet = attempt.sheet(Standard { slant_degrees: 45, strictness: :gentle })
  expect faults_of_ghost(sheet, measure(sheet), 3) == []
}

test "a stem that was selected along with its exit has a ghost that's within the allowances" {
  (top, run) = (each(1400, 1600, 1850), each(-300, 0, 300, 900))
  (reach, rise) = (each(100, 300, 500), each(100, 250, 390))
  var sheet =
    sheet_of([(through([(5000 + run, top), (5000, 2400), (5000 + reach, 2400 - rise)]), :stem)])
  sheet.standard = Standard { slant_degrees: each(55, 90), strictness: :exacting }
  expect faults_of_ghost(sheet, measure(sheet), 0) == []
}

test "shrinking a bowed stem doesn't tip its ghost out of the allowance" {
  attempt = Attempt { is_oval: false, above: 12, below: 8, lean: 47, bow: 15, offset: 0 }
  sheet = attempt.sheet(Standard { slant_degrees: 49, strictness: :exacting })
  expect faults_of_ghost(sheet, measure(sheet), 3) == []
}

test "a level line that's labelled as a stem gets a ruled ghost" {
  sheet = sheet_of([(through([(5000, 2000), (5800, 2000)]), :stem)])
  expect ends(sheet, 0) == [(5400, 1600), (5400, 2400)]
}

test "a stem with a turn at its foot keeps that turn in its ghost" {
  sheet = sheet_of([(through([(5200, 1600), (4850, 2300), (5000, 2400)]), :stem)])
  points = ghost(sheet, measure(sheet), 0)
  expect [0, 20, 40].map(i => Int(points[i].x)) == [5000, 5000, 5200]
}

test "a stem that runs through two lines has a ghost that's within the allowances" {
  stems = [1000, 1400, 1800].map(x => upright(x))
    + [through([(2400, 1600), (2400, 5400)]), through([(2200, 4600), (2200, 5400)])]
  sheet = sheet_of(stems.map(stem => (stem, some(Part.stem))))
  expect faults_of_ghost(sheet, measure(sheet), 3) == []
}
