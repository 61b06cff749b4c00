import ../fixtures { matching_at, spread }
import ../sample/sample { Recipe }
import ./helpers { oval_at, sheet_of, stems, through, two_words, upright, whole }
import ./sheet { GapMark, Label, Part }

fn ends(sheet: Sheet) -> (Int, Int)? {
  matched_space(sheet).map(space => (space.left, space.right))
}

expect ends(spread()) is none and ends(matching_at(spread(), 2300)) == (2000, 2600)

test "only a letter space can be chosen" {
  (sheet, line, x) = each(
    (spread(), 0, 500),
    (spread(), 0, 1400),
    (spread(), 0, 5000),
    (spread(), 1, 1200),
    (two_words(2400, 2750), 0, 2300),
    (stems([upright(1000), upright(1700)]), 0, 1350),
    (sheet_of([(upright(1000), :stem), (upright(1300), none), (upright(1600), :stem)]), 0, 1150),
    (sheet_of([(upright(1000), :stem), (oval_at(1600), :oval)]), 0, 1600),
  )

  expect choice_at(sheet, Place { line, x }) is none
}

test "the choice waits while a side has no stem or oval label, and no wider space stands in" {
  var sheet = matching_at(stems([1000, 1200, 1400, 1600].map(upright)), 1300)
  side = whole(each(1, 2))
  sheet.unlabel(side)
  expect ends(sheet) is none
  sheet.label(Label { span: side, part: :join })
  expect Rhythm.of(sheet).spaces.size == 2 and ends(sheet) is none
  sheet.label(Label { span: side, part: :stem })
  expect ends(sheet) == (1200, 1400)
}

test "it stays on its space when other labels come and go" {
  var sheet = matching_at(spread(), 2300)
  sheet.unlabel(whole(0))
  expect ends(sheet) == (2000, 2600)
  sheet.label(Label { span: whole(0), part: :stem })
  expect ends(sheet) == (2000, 2600)
}

test "it's measured afresh when a side is trimmed" {
  var sheet =
    sheet_of([(through([(1000, 1600), (1000, 2400), (1400, 1600)]), :stem), (upright(1500), :stem)])

  sheet = matching_at(sheet, 1300)
  expect ends(sheet) == (1200, 1500)
  sheet.label(Label { span: whole(0), part: :stem })
  sheet.label(Label { span: Span.between(0, 20, 40), part: :join })
  expect ends(sheet) == (1000, 1500)
}

test "it's measured from the stem of an a, once that's labelled beside the oval" {
  var sheet = sheet_of([(oval_at(1600), :oval), (upright(1850), none), (upright(2300), :stem)])
  sheet = matching_at(sheet, 2100)
  expect ends(sheet) == (1800, 2300)
  sheet.label(Label { span: whole(1), part: :stem })
  expect ends(sheet) == (1850, 2300)
}

test "neither half is matched once a stem stands in it" {
  middle = upright(each(1100, 1300, 1500))
  var sheet =
    matching_at(sheet_of([(upright(1000), :stem), (middle, :join), (upright(1600), :stem)]), 1200)
  expect ends(sheet) == (1000, 1600)
  sheet.label(Label { span: whole(1), part: :stem })
  expect ends(sheet) is none
}

test "it isn't matched while it's a word gap, marked or found" {
  var sheet = matching_at(spread(), 2300)
  sheet.mark_gap(GapMark { line: 0, x: 2100 })
  expect ends(sheet) is none
  sheet.unmark_gap(GapMark { line: 0, x: 2100 })
  expect ends(sheet) == (2000, 2600)
  sheet.standard.word_gap_mm = 6
  expect ends(sheet) is none
}

fn can_match_each_space(take sheet: Sheet) -> Bool {
  for space in Rhythm.of(sheet).spaces.map(space => space.stretch) {
    sheet.choose_space(choice_at(sheet, space.middle()))
    if matched_space(sheet) != space { return false }
  }

  true
}

type Step = Int where 0 <= it < 40

test "the space that's chosen is the one that's matched, however the letters crowd" (
  drawn: List<(Step, Part?)>,
) {
  expect can_match_each_space(sheet_of(drawn.map(((step, part)) => {
    x = 1000 + 50 * step
    (if part == :oval { oval_at(x) } else { upright(x) }, part)
  })))
}

test "each space of a beginner's address can be matched, on any line" {
  lines: List<Text> = ["Ada Linden", "dog hill", "on a quay"]
  sheet = sample.generate(Recipe { lines, writer: :beginner, seed: 1 })
  expect Set.of(Rhythm.of(sheet).spaces.map(space => space.stretch.line)).size == 3
  expect can_match_each_space(sheet)
}
