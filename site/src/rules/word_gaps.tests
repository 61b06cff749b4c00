// Compares the gaps and the spaces with a plain model, on generated lines of writing. The model
// knows where each shape meets the midline because it put it there, and measures no ink.
import ./helpers { sheet_of, through, upright }
import ./ink { Point, Span, Stroke }
import ./ruling { GapMillimetres, Line, Standard }
import ./sheet { GapMark, Label, Part }
import ./spacing { Rhythm }

// A shape with a width crosses the midline at both of its sides, unless it's low, and stays under
// that. A flourish arches over what's next.
table Shape      | part: Part? | width: Int | is_low: Bool {
  stem           | :stem       | 0          | false
  oval           | :oval       | 400        | false
  open_oval      | :oval       | 0          | false
  join           | :join       | 0          | false
  bowed_join     | :join       | 150        | false
  unlabelled     | none        | 0          | false
  flourish       | none        | 950        | false
  low_stem       | :stem       | 0          | true
  low_oval       | :oval       | 200        | true
  low_join       | :join       | 0          | true
  low_unlabelled | none        | 0          | true
}

// These fall on both sides of 1 mm and of 7 mm.
table Distance | length: Int {
  touching     | 99
  least        | 100
  tight        | 101
  usual        | 350
  widest       | 699
  word         | 700
}

// `is_marked` puts a gap mark just before the shape.
data Next { shape: Shape, after: Distance, is_marked: Bool }
type Writing = List<Next> where it.size <= 14

data Placed { shape: Shape, left: Int, right: Int, is_marked: Bool }

fn place(writing: Writing) -> List<Placed> {
  var placed = List<Placed>(), x = 0
  for Next { shape, after, is_marked } in writing {
    x += after.length
    placed.push(Placed { shape, left: x, right: x + shape.width, is_marked })
    if shape != :flourish { x += shape.width }
  }

  placed
}

fn Placed.stroke(self, line: Line) -> Stroke {
  (top, base) = (3000 * line + if @shape.is_low { 2010 } else { 1600 }, 2400 + 3000 * line)
  if @left == @right { return through([(@left + 80, top), (@left - 80, base)]) }
  through([(@left, base), (@left, top), (@right, top), (@right, base)])
}

// Ink that's low stands nowhere, unless it's a stem or an oval.
fn Placed.stands_at(self) -> List<Int> {
  if not @shape.is_low { return [@left, @right] }
  if @shape is :low_stem | :low_oval { [(@left + @right) / 2] } else { [] }
}

fn plain_gaps(placed: [Placed]) -> List<(Int, Int)> {
  var gaps = List<(Int, Int)>()
  crossing = placed.filter(ink => not ink.shape.is_low)
  sides = Set.of(crossing.flat_map(ink => [ink.left, ink.right]))
  for from in sides {
    for to in sides {
      is_bare = not sides.any(x => from < x < to)
      is_one_shape = crossing.any(ink => ink.left == from and ink.right == to)
      if is_bare and to - from >= 700 and not is_one_shape { gaps.push((from, to)) }
    }
  }

  gaps.sorted()
}

fn plain_spaces(placed: [Placed], marks: [Int]) -> List<(Int, Int)> {
  bodies = placed.filter(ink => ink.shape is :stem | :oval)
  var spaces = List<(Int, Int)>()
  for i in 1..bodies.size {
    (from, to) = (bodies[i - 1].right, bodies[i].left)
    between = placed.filter(ink => ink.stands_at().any(x => from + 100 < x < to - 100))
    is_open = between.size <= 1 and between.all(ink => ink.shape.part == :join)
    has_gap = marks.any(x => from < x < to) or plain_gaps(placed).any(gap => from <= gap.0 < to)

    // Each shape is a stroke of its own, and a join is too short to connect two that are 7 mm
    // apart.
    if 100 <= to - from < 700 and is_open and not has_gap { spaces.push((from, to)) }
  }

  spaces
}

test "the gaps and the spaces agree with a plain model" (
  writing: Writing,
  line: Line,
  is_backward: Bool,
) {
  placed = place(writing)
  marks = placed.filter(ink => ink.is_marked).map(ink => ink.left - 1)
  parts = placed.map(ink => (ink.stroke(line), ink.shape.part))
  var sheet = sheet_of(if is_backward { parts.reversed() } else { parts })
  for x in marks { sheet.mark_gap(GapMark { line, x }) }

  expect found_gaps(sheet)
    == plain_gaps(placed).map(((left, right)) => Stretch { line, left, right })
  expect Rhythm.of(sheet).spaces.map(space => space.stretch)
    == plain_spaces(placed, marks).map(((left, right)) => Stretch { line, left, right })
}

test "a flourish over or under any writing changes none of its spaces" (
  writing: Writing,
  is_over: Bool,
) {
  parts = place(writing).map(ink => (ink.stroke(0), ink.shape.part))
  y = if is_over { 700 } else { 3300 }
  flourish = through([(0, 4000 - y), (0, y), (18_000, y), (18_000, 4000 - y)])
  expect Rhythm.of(sheet_of(parts + [(flourish, none)])) == Rhythm.of(sheet_of(parts))
}

// How far short of a stem a join stops, if the pen is lifted between them.
table Shortfall | length: Int {
  unlifted      | 0
  crossing      | -150
  meeting       | 0
  barely_near   | 100
  barely_off    | 101
  far           | 140
}

type Excess = Int where -1 <= it <= 500

// Two upright stems, and a join that rises between them from the baseline to `join_top`. Each is
// just its two ends, as a quick hand leaves it.
test "a space as wide as a word gap counts just when ink connects its sides" (
  word_gap_mm: GapMillimetres,
  excess: Excess,
  before: Shortfall,
  after: Shortfall,
  is_to_waist: Bool,
  line: Line,
) {
  (left, right) = (1000, 1000 + 100 * word_gap_mm + excess)
  (waist, base) = (1600 + 3000 * line, 2400 + 3000 * line)
  join_top = if is_to_waist { waist } else { waist + 200 }
  var strokes = List<Stroke>(), labels = List<Label>()
  for (part, from, to, is_lifted) in [
    (Part.stem, (left, waist), (left, base), true),
    (
      Part.join,
      (left + before.length, base),
      (right - after.length, join_top),
      before != :unlifted,
    ),
    (Part.stem, (right, waist), (right, base), after != :unlifted),
  ] {
    ends: List<Point> = [Point { x: from.0, y: from.1 }, Point { x: to.0, y: to.1 }]
    if is_lifted {
      strokes.push(Stroke { points: ends })
    } else {
      strokes[strokes.size - 1].points += ends
    }

    last = strokes[strokes.size - 1].points.size - 1
    labels.push(Label { span: Span.between(strokes.size - 1, last - 1, last), part })
  }

  var sheet = Sheet.sealed(strokes, Standard { word_gap_mm })
  for label in labels { sheet.label(label) }

  // A bare stretch that's as wide as a gap is one, whatever the join goes on to touch.
  is_counted =
    found_gaps(sheet).is_empty() and (excess < 0 or max(before.length, after.length) <= 100)
  expect Rhythm.of(sheet).spaces.map(space => space.stretch)
    == if is_counted { [Stretch { line, left, right }] } else { [] }
}

// How far from the midline a join is at one of its corners.
type Waver = Int where -400 <= it <= 400
type Wavers = List<Waver> where it.size <= 8
type SpaceWidth = Int where 300 <= it <= 1200

// Its ink connects the two stems, so the space counts even if it's as wide as a word gap.
test "whatever shape one join has, the space across it is the same" (
  wavers: Wavers,
  width: SpaceWidth,
) {
  corners = List.filled_by(wavers.size, i => (1000 + width * (i + 1) / 9, 2000 + wavers[i]))
  join = through([(1000, 2400)] + corners + [(1000 + width, 1600)])
  sheet = sheet_of([(upright(1000), :stem), (join, :join), (upright(1000 + width), :stem)])
  expect Rhythm.of(sheet).spaces.map(space => space.stretch.width())
    == if found_gaps(sheet).is_empty() { [width] } else { [] }
}
