// The spaces between neighbouring stems and ovals, which give the writing its rhythm.
import ./ink { Bounds, Span, mm }
import ./midline { Crossing, Place, Stretch, crossings }
import ./nearness { come_within }
import ./ruling { Guide, Line, line_count }
import ./sheet { Label, Sheet }
import ./survey { Survey }
import ./word_gaps { is_within_a_word, word_gaps }

// Ink that's closer than this belongs to one letter, as the oval and the stem of an "a" do.
pub const touching = 1 * mm

// `before` and `after` are the positions, among the labels, of the stems and ovals on its two
// sides. A side has several only if they reach the very same point, and then the first stands for
// them.
pub data Space { stretch: Stretch, before: List<Size>, after: List<Size> }

// `median` is the middle width. It's 0 if there are no spaces.
pub data Rhythm { spaces: List<Space>, median: Int }

// It's narrower than a word gap, or else ink connects the stems or ovals at its two ends.
pub spec fn is_narrow_or_connected(stretch: Stretch, sheet: Sheet) -> Bool {
  survey = Survey.of(sheet, stretch.line)
  stretch.right - stretch.left < sheet.standard.word_gap_mm * mm
    or is_connected(space_over(stretch, survey), survey)
}

// No stem or oval stands in it, over 1 mm from both of its ends. One stands wherever it crosses the
// midline, or else at its place.
spec fn is_clear_of_letters(stretch: Stretch, sheet: Sheet) -> Bool {
  (from, to) = (stretch.left + 1 * mm, stretch.right - 1 * mm)
  every label in sheet.marks.labels {
    own = crossings(sheet.strokes, stretch.line).filter(crossing => crossing.is_in(label.span))
    place = Place.of(label.span.points(sheet.strokes), sheet.standard.slant())
    is_in_it = own.any(crossing => from < crossing.x < to)
      or (own.is_empty() and place.line == stretch.line and from < place.x < to)
    label.part == :join or not is_in_it
  }
}

pub fn Rhythm.of(sheet: Sheet) -> Rhythm {
  // Gaps between words never count toward letter spacing.
  claim every space in result.spaces { is_within_a_word(space.stretch, sheet) }
  claim every space in result.spaces { is_narrow_or_connected(space.stretch, sheet) }

  // No space is measured across another labelled letter.
  claim every space in result.spaces { is_clear_of_letters(space.stretch, sheet) }

  claim result.median == median_width(result.spaces)

  // No more than half of the spaces are tighter than it, and no more than half wider.
  claim 2 * result.spaces.count(space => space.stretch.width() < result.median)
    <= result.spaces.size
  claim 2 * result.spaces.count(space => space.stretch.width() > result.median)
    <= result.spaces.size

  // Strokes that are under 1 mm apart are one letter, and have no space between them.
  claim every space in result.spaces { space.stretch.right - space.stretch.left >= 1 * mm }

  // A gap takes out no space but the one that it's in.
  claim result.spaces == all_spaces(sheet).filter(space => is_within_a_word(space.stretch, sheet))

  (gaps, found) = (word_gaps(sheet), all_spaces(sheet))
  prove every space in found {
    gaps.any(gap => gap.overlaps(space.stretch)) != is_within_a_word(space.stretch, sheet)
  }

  spaces = found.filter(space => not gaps.any(gap => gap.overlaps(space.stretch)))
  prove spaces == found.filter(space => is_within_a_word(space.stretch, sheet))
  Rhythm { median: median_width(spaces), spaces }
}

fn median_width(spaces: [Space]) -> Int { median(spaces.map(space => space.stretch.width())) }

pub fn median(numbers: [Int]) -> Int {
  claim 2 * numbers.count(number => number < result) <= numbers.size
  claim 2 * numbers.count(number => number > result) <= numbers.size

  if numbers.is_empty() { return 0 }
  sorted = numbers.sorted()
  (sorted[(sorted.size - 1) / 2] + sorted[sorted.size / 2]) / 2
}

fn all_spaces(sheet: Sheet) -> List<Space> {
  claim every space in result { space.stretch.width() >= touching }
  claim every space in result { is_narrow_or_connected(space.stretch, sheet) }
  claim every space in result { is_clear_of_letters(space.stretch, sheet) }

  var spaces = List<Space>()
  for line in 0..line_count { spaces.append(spaces_on(sheet, line)) }
  spaces
}

fn spaces_on(sheet: Sheet, line: Line) -> List<Space> {
  claim every space in result { is_clear_of_letters(space.stretch, sheet) }

  spaces_of_kind(:letter_space, Survey.of(sheet, line))
}

// The spaces that are taken for word gaps because they're as wide, and no ink connects their sides.
pub fn unconnected_gaps(survey: Survey) -> List<Stretch> {
  spaces_of_kind(:word_gap, survey).map(space => space.stretch)
}

// What the room between two neighbours comes to.
type Kind = letter_space | word_gap | interrupted

fn spaces_of_kind(kind: Kind, survey: Survey) -> List<Space> {
  claim every space in result { space.stretch.line == survey.line }
  claim every space in result { kind != :letter_space or not has_body(space.stretch, survey) }

  between_neighbours(survey).filter(space => kind_of(space, survey) == kind)
}

fn kind_of(space: Space, survey: Survey) -> Kind {
  if has_other_ink(space.stretch, survey) { return :interrupted }

  // A stem or an oval with no sides stops a letter space, but not a word gap, since a word can end
  // in one that's short of the midline. So this comes first.
  is_wide = space.stretch.width() >= survey.sheet.standard.word_gap_mm * mm
  if is_wide and not is_connected(space, survey) { return :word_gap }
  if has_body(space.stretch, survey) { :interrupted } else { :letter_space }
}

// From each stem or oval to the next, wherever they're too far apart to be one letter.
fn between_neighbours(survey: Survey) -> List<Space> {
  claim every space in result {
    space.stretch.line == survey.line
      and space.stretch.width() >= touching
      and space == space_over(space.stretch, survey)
  }

  sides = survey.bodies.filter(body => body.has_sides).map(body => body.stretch)
  var spaces = List<Space>()
  for i in 1..sides.size {
    // The body that began last may end before an earlier one does, as a stem inside its oval would.
    var stretch = Stretch { line: survey.line, left: sides[i - 1].right, right: sides[i].left }
    for earlier in sides[..i] {
      if stretch.left < earlier.right <= stretch.right { stretch.left = earlier.right }
    }

    if stretch.width() >= touching { spaces.push(space_over(stretch, survey)) }
  }

  spaces
}

fn space_over(stretch: Stretch, survey: Survey) -> Space {
  var before = List<Size>(), after = List<Size>()
  for body in survey.bodies {
    if not body.has_sides { continue }
    if body.stretch.right == stretch.left { before.push(body.label) }
    if body.stretch.left == stretch.right { after.push(body.label) }
  }

  Space { stretch, before, after }
}

// A space can be measured across one join, however often that crosses. Any other ink may be a
// letter that hasn't been labelled, or the tail of one word and the lead-in of the next.
fn has_other_ink(stretch: Stretch, survey: Survey) -> Bool {
  inside = crossings_inside(stretch, survey)
  not inside.is_empty() and not survey.sheet.marks.labels.any(label => is_join_over(label, inside))
}

// This finds one that's short of the midline, and one whose ink a join's label overlaps.
fn has_body(stretch: Stretch, survey: Survey) -> Bool {
  survey.bodies.any(body => body.stands_at.any(x => is_well_inside(x, stretch)))
}

fn is_join_over(label: Label, found: [Crossing]) -> Bool {
  label.part == :join and found.all(crossing => crossing.is_in(label.span))
}

fn crossings_inside(stretch: Stretch, survey: Survey) -> List<Crossing> {
  survey.crossings.filter(crossing => is_well_inside(crossing.x, stretch))
}

fn is_well_inside(x: Int, stretch: Stretch) -> Bool {
  stretch.left + touching < x < stretch.right - touching
}

// One stroke holds both of its sides, or the stroke of the join between them touches both. A word's
// exit stroke touches only the first.
fn is_connected(space: Space, survey: Survey) -> Bool {
  sheet = survey.sheet
  before = space.before.map(label => sheet.marks.labels[label].span)
  after = space.after.map(label => sheet.marks.labels[label].span)
  if before.any(one => after.any(other => one.stroke == other.stroke)) { return true }

  joins_in(space.stretch, survey)
    .any(join => touches(join.stroke, before, sheet) and touches(join.stroke, after, sheet))
}

fn touches(stroke: Size, side: [Span], sheet: Sheet) -> Bool {
  side.any(span => come_within(touching, sheet.strokes[stroke].points, span.points(sheet.strokes)))
}

// The join that crosses the midline there. If no ink does, it's any that reaches into the space.
fn joins_in(stretch: Stretch, survey: Survey) -> List<Span> {
  inside = crossings_inside(stretch, survey)
  space = Bounds {
    left: stretch.left,
    top: Guide.ascender.y(stretch.line),
    right: stretch.right,
    bottom: Guide.descender.y(stretch.line),
  }

  survey.sheet.marks.labels
    .filter(label => is_join_over(label, inside))
    .map(label => label.span)
    .filter(span => Bounds.around(span.points(survey.sheet.strokes)).overlaps(space))
}
