// The space that the calligrapher has pointed to, for the others to match.
import ./ink { Span }
import ./midline { Place, Stretch }
import ./sheet { ChosenSpace, Sheet }
import ./spacing { Rhythm, is_narrow_or_connected, touching }
import ./survey { Body, Survey }
import ./word_gaps { is_within_a_word }

// The choice of the letter space that this place is in.
pub fn choice_at(sheet: Sheet, place: Place) -> ChosenSpace? {
  space = try Rhythm.of(sheet).spaces.first_where(space => space.stretch.holds(place))
  (left, right) = (sheet.marks.labels[space.before[0]], sheet.marks.labels[space.after[0]])
  ChosenSpace { line: place.line, left: left.span, right: right.span }
}

spec fn is_stem_or_oval(side: Span, sheet: Sheet) -> Bool {
  sheet.marks.labels.any(label => label.part != :join and label.span.clashes_with(side))
}

// The letter space that's now between the two sides that she chose, if there is one.
pub fn matched_space(sheet: Sheet) -> Stretch? {
  claim if result is some(matched) {
    Rhythm.of(sheet).spaces.any(space => space.stretch == matched)
  }

  // A gap between words never sets the letter spacing.
  claim if result is some(matched) {
    is_within_a_word(matched, sheet) and is_narrow_or_connected(matched, sheet)
  }

  // Nothing is matched unless she chose it, or while either side has no stem or oval label.
  claim if result is not none {
    sheet.marks.chosen_space is some(chosen)
      and is_stem_or_oval(chosen.left, sheet)
      and is_stem_or_oval(chosen.right, sheet)
  }

  chosen = try sheet.marks.chosen_space
  survey = Survey.of(sheet, chosen.line)
  (left, right) = (on_side(chosen.left, survey), on_side(chosen.right, survey))

  // More of a side's letter may have been labelled since, and the space is then measured from that.
  Rhythm.of(sheet).spaces
    .map(space => space.stretch)
    .first_where(
      space => space.line == chosen.line
        and left.any(body => 0 <= space.left - body.stretch.right < touching)
        and right.any(body => 0 <= body.stretch.left - space.right < touching)
    )
}

// A label that's on the same ink will do, so that a side can be trimmed.
fn on_side(side: Span, survey: Survey) -> List<Body> {
  survey.bodies.filter(body => body.has_sides and body.span.clashes_with(side))
}

pub fn matched_width(sheet: Sheet) -> Int? { matched_space(sheet).map(space => space.width()) }
