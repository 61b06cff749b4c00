// The space that the calligrapher has pointed to, for the others to match.
import ./ink { Span }
import ./midline { Stretch, crossings }
import ./sheet { ChosenSpace, GapMark, Sheet }
import ./spacing { Body, Rhythm, bodies_on, is_narrow_or_connected, touching }
import ./word_gaps { is_within_a_word }

// The choice of the letter space that this place is in.
pub fn choice_at(sheet: Sheet, place: GapMark) -> ChosenSpace? {
  space = try Rhythm.of(sheet).spaces.first_where(space => is_inside(place, space.stretch))
  before = bodies_on(sheet, crossings(sheet.strokes, place.line), place.line)
      .first_where(body => body.stretch.right == space.stretch.left)
    else panic("a space begins where a stem or an oval ends")
  labels = sheet.marks.labels
  ChosenSpace { line: place.line, left: labels[before.label].span, right: labels[space.next].span }
}

pub fn is_inside(place: GapMark, space: Stretch) -> Bool {
  place.line == space.line and space.left < place.x < space.right
}

spec fn is_stem_or_oval(side: Span, sheet: Sheet) -> Bool {
  sheet.marks.labels.any(label => label.part != :join and label.span.clashes_with(side))
}

// The letter space that's now between the two sides that she chose, if there is one.
pub fn matched_space(sheet: Sheet) -> Stretch? {
  claim if result is some(matched) {
    Rhythm.of(sheet).spaces.any(space => space.stretch == matched)
  }

  // A gap between words never sets the letter spacing.
  claim if result is some(matched) {
    is_within_a_word(matched, sheet) and is_narrow_or_connected(matched, sheet)
  }

  // Nothing is matched unless she chose it, or while either side has no stem or oval label.
  claim if result is not none {
    sheet.marks.chosen_space is some(chosen)
      and is_stem_or_oval(chosen.left, sheet)
      and is_stem_or_oval(chosen.right, sheet)
  }

  chosen = try sheet.marks.chosen_space
  bodies = bodies_on(sheet, crossings(sheet.strokes, chosen.line), chosen.line)
  (left, right) = (on_side(chosen.left, bodies, sheet), on_side(chosen.right, bodies, sheet))

  // More of a side's letter may have been labelled since, and the space is then measured from that.
  Rhythm.of(sheet).spaces
    .map(space => space.stretch)
    .first_where(
      space => space.line == chosen.line
        and left.any(body => 0 <= space.left - body.stretch.right < touching)
        and right.any(body => 0 <= body.stretch.left - space.right < touching)
    )
}

// A label that's on the same ink will do, so that a side can be trimmed.
fn on_side(side: Span, bodies: [Body], sheet: Sheet) -> List<Body> {
  bodies.filter(body => sheet.marks.labels[body.label].span.clashes_with(side))
}

pub fn matched_width(sheet: Sheet) -> Int? { matched_space(sheet).map(space => space.width()) }
