// The spaces between neighbouring stems and ovals, which give the writing its rhythm.
import ./ink { Bounds, Span, mm }
import ./midline { Crossing, Place, Stretch, crossings, stretch_over }
import ./nearness { come_within }
import ./ruling { Guide, Line, line_count, line_nearest }
import ./sheet { Label, Sheet }
import ./word_gaps { is_within_a_word, word_gaps }

// Ink that's closer than this belongs to one letter, as the oval and the stem of an "a" do.
pub const touching = 1 * mm

// `next` is the position, among the labels, of the stem or oval on the right.
pub data Space { stretch: Stretch, next: Size }

// `median` is the middle width. It's 0 if there are no spaces.
pub data Rhythm { spaces: List<Space>, median: Int }

// It's narrower than a word gap, or else ink connects the stems or ovals at its two ends.
pub spec fn is_narrow_or_connected(stretch: Stretch, sheet: Sheet) -> Bool {
  found = crossings(sheet.strokes, stretch.line)
  stretch.right - stretch.left < sheet.standard.word_gap_mm * mm
    or is_connected(stretch, bodies_on(sheet, found, stretch.line), found, sheet)
}

// No stem or oval stands in it, over 1 mm from both of its ends. One stands wherever it crosses the
// midline, or else at its place.
spec fn is_clear_of_letters(stretch: Stretch, sheet: Sheet) -> Bool {
  (from, to) = (stretch.left + 1 * mm, stretch.right - 1 * mm)
  every label in sheet.marks.labels {
    own = crossings(sheet.strokes, stretch.line).filter(crossing => crossing.is_in(label.span))
    place = Place.of(label.span.points(sheet.strokes), sheet.standard.slant())
    is_in_it = own.any(crossing => from < crossing.x < to)
      or (own.is_empty() and place.line == stretch.line and from < place.x < to)
    label.part == :join or not is_in_it
  }
}

pub fn Rhythm.of(sheet: Sheet) -> Rhythm {
  // Gaps between words never count toward letter spacing.
  claim every space in result.spaces { is_within_a_word(space.stretch, sheet) }
  claim every space in result.spaces { is_narrow_or_connected(space.stretch, sheet) }

  // No space is measured across another labelled letter.
  claim every space in result.spaces { is_clear_of_letters(space.stretch, sheet) }

  claim result.median == median_width(result.spaces)

  // No more than half of the spaces are tighter than it, and no more than half wider.
  claim 2 * result.spaces.count(space => space.stretch.width() < result.median)
    <= result.spaces.size
  claim 2 * result.spaces.count(space => space.stretch.width() > result.median)
    <= result.spaces.size

  // Strokes that are under 1 mm apart are one letter, and have no space between them.
  claim every space in result.spaces { space.stretch.right - space.stretch.left >= 1 * mm }

  // A gap takes out no space but the one that it's in.
  claim result.spaces == all_spaces(sheet).filter(space => is_within_a_word(space.stretch, sheet))

  gaps = word_gaps(sheet)
  prove every space in all_spaces(sheet) {
    gaps.any(gap => gap.overlaps(space.stretch)) != is_within_a_word(space.stretch, sheet)
  }

  spaces = all_spaces(sheet).filter(space => not gaps.any(gap => gap.overlaps(space.stretch)))
  Rhythm { median: median_width(spaces), spaces }
}

fn median_width(spaces: [Space]) -> Int { median(spaces.map(space => space.stretch.width())) }

pub fn median(numbers: [Int]) -> Int {
  claim 2 * numbers.count(number => number < result) <= numbers.size
  claim 2 * numbers.count(number => number > result) <= numbers.size

  if numbers.is_empty() { return 0 }
  sorted = numbers.sorted()
  (sorted[(sorted.size - 1) / 2] + sorted[sorted.size / 2]) / 2
}

fn all_spaces(sheet: Sheet) -> List<Space> {
  claim every space in result { space.stretch.width() >= touching }
  claim every space in result { is_narrow_or_connected(space.stretch, sheet) }
  claim every space in result { is_clear_of_letters(space.stretch, sheet) }

  var spaces = List<Space>()
  for line in 0..line_count { spaces.append(spaces_on(sheet, line)) }
  spaces
}

fn spaces_on(sheet: Sheet, line: Line) -> List<Space> {
  claim every space in result { is_clear_of_letters(space.stretch, sheet) }

  found = crossings(sheet.strokes, line)
  (bodies, letters) = (bodies_on(sheet, found, line), letters_on(sheet, found, line))
  open_spaces(sheet, bodies, found, line)
    .filter(space => not letters.any(x => is_well_inside(x, space.stretch)))
    .filter(space => can_be_in_a_word(space.stretch, bodies, found, sheet))
}

// Everywhere that a stem or an oval stands on the midline, even one that has no spaces of its own,
// or whose ink a join's label overlaps.
fn letters_on(sheet: Sheet, found: [Crossing], line: Line) -> List<Int> {
  claim every label in sheet.marks.labels {
    own = found.filter(crossing => crossing.is_in(label.span))
    place = Place.of(label.span.points(sheet.strokes), sheet.standard.slant())
    label.part == :join
      or if own.is_empty() {
        place.line != line or result.has(place.x)
      } else {
        own.all(crossing => result.has(crossing.x))
      }
  }

  var xs = List<Int>()
  for label in sheet.marks.labels {
    if label.part == :join { continue }
    own = found.filter(crossing => crossing.is_in(label.span))
    place = Place.of(label.span.points(sheet.strokes), sheet.standard.slant())
    if own.is_empty() and place.line == line { xs.push(place.x) }
    xs.append(own.map(crossing => crossing.x))
  }

  xs
}

// The spaces that are taken for word gaps because they're as wide, and no ink connects their sides.
pub fn unconnected_gaps(sheet: Sheet, line: Line) -> List<Stretch> {
  found = crossings(sheet.strokes, line)
  bodies = bodies_on(sheet, found, line)
  open_spaces(sheet, bodies, found, line)
    .map(space => space.stretch)
    .filter(stretch => not can_be_in_a_word(stretch, bodies, found, sheet))
}

fn can_be_in_a_word(stretch: Stretch, bodies: [Body], found: [Crossing], sheet: Sheet) -> Bool {
  stretch.width() < sheet.standard.word_gap_mm * mm or is_connected(stretch, bodies, found, sheet)
}

fn open_spaces(sheet: Sheet, bodies: [Body], found: [Crossing], line: Line) -> List<Space> {
  claim every space in result {
    space.stretch.line == line and space.stretch.width() >= touching
  }

  var spaces = List<Space>()
  for i in 1..bodies.size {
    // The body that began last may end before an earlier one does, as a stem inside its oval would.
    var stretch = Stretch { line, left: bodies[i - 1].stretch.right, right: bodies[i].stretch.left }
    for body in bodies[..i] {
      if stretch.left < body.stretch.right <= stretch.right { stretch.left = body.stretch.right }
    }

    if stretch.width() < touching or not is_open(stretch, found, sheet.marks.labels) { continue }
    spaces.push(Space { stretch, next: bodies[i].label })
  }

  spaces
}

// Where a stem or an oval stands on the midline.
pub data Body { stretch: Stretch, label: Size }

pub fn bodies_on(sheet: Sheet, found: [Crossing], line: Line) -> List<Body> {
  claim every body in result {
    sheet.marks.labels.get(body.label)?.part is some(:stem | :oval)
  }

  var bodies = List<Body>()
  for position, label in sheet.marks.labels {
    // One that strays into another line belongs to the line that its height is measured on.
    if line_nearest(Bounds.around(label.span.points(sheet.strokes)).middle_y()) != line { continue }
    own = found.filter(crossing => crossing.is_in(label.span))

    // An oval that's open, as a "c" is, has no second side to measure from.
    if label.part == :join or (label.part == :oval and own.size < 2) { continue }
    bodies.push(Body { stretch: stretch_over(own, line) else continue, label: position })
  }

  bodies.sorted_by(body => body.stretch.left)
}

// Two bodies are neighbours if nothing lies between them, or just one join, however often that
// crosses. Any other ink may be a letter that hasn't been labelled, or the tail of one word and the
// lead-in of the next.
fn is_open(stretch: Stretch, found: [Crossing], labels: [Label]) -> Bool {
  inside = crossings_inside(stretch, found)
  inside.is_empty() or labels.any(label => is_join_over(label, inside))
}

fn is_join_over(label: Label, found: [Crossing]) -> Bool {
  label.part == :join and found.all(crossing => crossing.is_in(label.span))
}

fn crossings_inside(stretch: Stretch, found: [Crossing]) -> List<Crossing> {
  found.filter(crossing => is_well_inside(crossing.x, stretch))
}

fn is_well_inside(x: Int, stretch: Stretch) -> Bool {
  stretch.left + touching < x < stretch.right - touching
}

// One stroke holds the bodies at both ends, or the stroke of the join between them touches both. A
// word's exit stroke touches only the first.
fn is_connected(stretch: Stretch, bodies: [Body], found: [Crossing], sheet: Sheet) -> Bool {
  labels = sheet.marks.labels
  before =
    bodies.filter(body => body.stretch.right == stretch.left).map(body => labels[body.label].span)
  after =
    bodies.filter(body => body.stretch.left == stretch.right).map(body => labels[body.label].span)
  if before.any(one => after.any(other => one.stroke == other.stroke)) { return true }

  joins_in(stretch, found, sheet)
    .any(join => touches(join.stroke, before, sheet) and touches(join.stroke, after, sheet))
}

fn touches(stroke: Size, side: [Span], sheet: Sheet) -> Bool {
  side.any(span => come_within(touching, sheet.strokes[stroke].points, span.points(sheet.strokes)))
}

// The join that crosses the midline there. If no ink does, it's any that reaches into the space.
fn joins_in(stretch: Stretch, found: [Crossing], sheet: Sheet) -> List<Span> {
  inside = crossings_inside(stretch, found)
  space = Bounds {
    left: stretch.left,
    top: Guide.ascender.y(stretch.line),
    right: stretch.right,
    bottom: Guide.descender.y(stretch.line),
  }

  sheet.marks.labels
    .filter(label => is_join_over(label, inside))
    .map(label => label.span)
    .filter(span => Bounds.around(span.points(sheet.strokes)).overlaps(space))
}
