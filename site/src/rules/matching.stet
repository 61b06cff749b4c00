// The space that the calligrapher has pointed to, for the others to match.
import ./ink { Span }
import ./midline { Stretch, crossings }
import ./sheet { ChosenSpace, GapMark, Sheet }
import ./spacing { Body, Rhythm, bodies_on, touching }

// The choice of the letter space that this place is in.
pub fn choice_at(sheet: Sheet, place: GapMark) -> ChosenSpace? {
  space = try Rhythm.of(sheet).spaces.first_where(space => is_inside(place, space.stretch))
  before = bodies_on(sheet, crossings(sheet.strokes, place.line), place.line)
      .first_where(body => body.stretch.right == space.stretch.left)
    else panic("a space begins where a stem or an oval ends")
  labels = sheet.marks.labels
  ChosenSpace { line: place.line, left: labels[before.label].span, right: labels[space.next].span }
}

pub fn is_inside(place: GapMark, space: Stretch) -> Bool {
  place.line == space.line and space.left < place.x < space.right
}

// The letter space that's now between the two sides that she chose, if there is one.
pub fn matched_space(sheet: Sheet) -> Stretch? {
  chosen = try sheet.marks.chosen_space
  bodies = bodies_on(sheet, crossings(sheet.strokes, chosen.line), chosen.line)
  (left, right) = (on_side(chosen.left, bodies, sheet), on_side(chosen.right, bodies, sheet))

  // More of a side's letter may have been labelled since, and the space is then measured from that.
  Rhythm.of(sheet).spaces
    .map(space => space.stretch)
    .first_where(
      space => space.line == chosen.line
        and left.any(body => 0 <= space.left - body.stretch.right < touching)
        and right.any(body => 0 <= body.stretch.left - space.right < touching)
    )
}

// A label that's on the same ink will do, so that a side can be trimmed.
fn on_side(side: Span, bodies: [Body], sheet: Sheet) -> List<Body> {
  bodies.filter(body => sheet.marks.labels[body.label].span.clashes_with(side))
}

pub fn matched_width(sheet: Sheet) -> Int? { matched_space(sheet).map(space => space.width()) }
