import ./helpers { oval_at, rising, sheet_of, stems, through, two_words, upright }
import ./sheet { GapMark, Part }

fn widths(sheet: Sheet) -> List<Int> { Rhythm.of(sheet).spaces.map(space => space.stretch.width()) }

fn stems_at(xs: [Int]) -> Sheet { stems(xs.map(upright)) }

expect median([]) == 0 and median([9, 1, 2]) == 2 and median([10, 1, 2, 4]) == 3

test "spaces run from left to right, whatever order the stems were written in" {
  sheet = stems_at([2200, 1000, 1700, 1400])
  expect widths(sheet) == [400, 300, 500]
  expect Rhythm.of(sheet).median == 400
}

test "an oval is measured from its sides, and not to a stem that touches it" {
  sheet = sheet_of([
    (upright(1000), :stem), (oval_at(1600), :oval), (upright(1820), :stem), (upright(2300), :stem),
  ])
  expect widths(sheet) == [400, 480]
}

test "bare paper of 7 mm is a word gap, unless the standard says otherwise" {
  var sheet = stems_at([1000, 1699, 2399, 2799])
  expect widths(sheet) == [699, 400]
  sheet.standard.word_gap_mm = 8
  expect widths(sheet) == [699, 700, 400]
}

test "a marked gap doesn't count, however narrow, even with a join across it" {
  join = through([(1000, 2400), (1400, 1600)])
  var sheet = sheet_of([(upright(1000), :stem), (join, :join), (upright(1400), :stem)])
  sheet.mark_gap(GapMark { line: 1, x: 1200 })
  expect widths(sheet) == [400]
  sheet.mark_gap(GapMark { line: 0, x: 1200 })
  expect widths(sheet) == []
}

test "no space is measured across unlabelled ink, or across a tail and a lead-in" {
  expect widths(sheet_of([(upright(1000), :stem), (upright(1300), none), (upright(1600), :stem)]))
    == []

  (tail, lead_in) = (through([(1000, 2400), (1400, 1600)]), through([(1600, 2400), (2000, 1600)]))
  expect widths(sheet_of([
    (upright(1000), :stem),
    (tail, :join),
    (lead_in, :join),
    (upright(2000), :stem),
  ])) == []
}

test "the end of one line isn't next to the start of another" {
  expect widths(sheet_of([(upright(1000), :stem), (through([(1400, 4600), (1400, 5400)]), :stem)]))
    == []
}

test "moving words apart never changes the letter spacing" (extra: u8) {
  start = 2400 + Int(extra) * 20
  expect widths(stems_at([1000, 1300, 1700, start, start + 500])) == [300, 400, 500]
}

test "a space counts from 1 mm up" { expect widths(stems_at([1000, 1099, 1199, 1199])) == [100] }

test "an oval that crosses the midline once has no space on either side, and none across it" {
  c = through([(1500, 1600), (1300, 2000), (1500, 2400)])
  expect widths(sheet_of([(upright(1000), :stem), (c, :oval), (upright(1650), :stem)])) == []
  expect widths(sheet_of([(upright(1000), :stem), (c, :stem), (upright(1650), :stem)]))
    == [300, 350]
}

test "other ink that's within 1 mm of a stem is part of its letter, and doesn't stop a space" {
  (x, counted) = each((1100, 1), (1101, 0), (1499, 0), (1500, 1))
  expect widths(sheet_of([(upright(1000), :stem), (upright(x), none), (upright(1600), :stem)])).size
    == counted
}

test "a flourish that sweeps under two words doesn't make a letter space of their gap" {
  flourish = through([(600, 1900), (600, 3000), (4200, 3000), (4200, 1900)])
  words = [1000, 1400, 1800, 3300, 3700].map(x => (upright(x), some(Part.stem)))
  expect widths(sheet_of(words + [(flourish, none)])) == [400, 400, 400]
}

test "the space after an a whose stem cuts into its oval runs from the oval's side" {
  stem = upright(each(1710, 1680))
  expect widths(sheet_of([(oval_at(1600), :oval), (stem, :stem), (upright(2200), :stem)])) == [400]
}

type Inset = Int where -200 < it < 200

test "whatever stands inside an oval, the spaces beside it are its own" (insets: List<Inset>) {
  stems = [1000, 2300] + insets.map(inset => 1600 + inset)
  parts = stems.map(x => (upright(x), some(Part.stem))) + [(oval_at(1600), some(Part.oval))]
  ends = Rhythm.of(sheet_of(parts)).spaces.map(space => (space.stretch.left, space.stretch.right))
  expect ends.filter(((left, right)) => left < 1400 or right > 1800) == [(1000, 1400), (1800, 2300)]
}

test "an exit stroke makes no letter space of a word gap, unless it comes within 1 mm of the next stem" {
  for join_end in [2400, 2630, 2649] {
    expect widths(two_words(join_end, 2750)) == [400, 400, 400, 400]
  }

  for join_end in [2650, 2670] {
    expect widths(two_words(join_end, 2750)) == [400, 400, 950, 400, 400]
  }
}

test "a narrower gap after an exit stroke counts until it's marked" {
  expect widths(two_words(2200, 2500)) == [400, 400, 400, 400]
  var narrower = two_words(2200, 2490)
  expect widths(narrower) == [400, 400, 690, 400, 400]
  narrower.mark_gap(GapMark { line: 0, x: 2300 })
  expect widths(narrower) == [400, 400, 400, 400]
}

test "a join connects a wide space though it crosses the midline close to a stem, or not at all" {
  hook = through([(1000, 2400), (1090, 1900)])
  (start, reach) = (each((1000, 2400), (1090, 1900)), each(1750, 1600))
  join = through([start, (1090, 1900), (reach, 1600)])
  sheet = sheet_of([(upright(1000), :stem), (hook, none), (join, :join), (upright(1750), :stem)])
  expect widths(sheet) == if reach == 1750 { [750] } else { [] }
}

test "an underline that touches two words doesn't connect them" {
  (exit, underline) = (through([(1000, 2400), (1600, 1600)]), through([(900, 2450), (2100, 2450)]))
  expect widths(sheet_of([
    (upright(1000), :stem),
    (exit, :join),
    (underline, each(none, some(Part.join))),
    (upright(1950), :stem),
  ])) == []
}

test "a join has to come near the stem or oval itself, and not just the stroke that it's in" {
  lead_in = through([(1650, 1600), (1950, 1600), (1950, 2400)])
  var sheet = sheet_of([
    (upright(1000), :stem),
    (through([(1000, 2400), (1600, 1600)]), :join),
    (lead_in, none),
  ])
  sheet.label(Label { span: Span.between(2, 20, 40), part: :stem })
  expect widths(sheet) == []
}

test "a stem that's short of the midline stands at its place, along the sheet's slant" {
  (x, slant_degrees, counted) =
    each((1100, 90, 1), (1101, 90, 0), (1500, 90, 1), (1000, 55, 0), (1300, 55, 1))

  // Its middle is 3 mm under the midline, so at 55 degrees its place is 2.1 mm to the right.
  var sheet = stems([upright(1000), rising(x, 200), upright(1600)])
  sheet.standard.slant_degrees = slant_degrees
  expect widths(sheet).size == counted
}

test "one that stays above the midline stops a space too, but only on its own line" {
  (top, counted) = each((1000, 0), (4000, 1))
  expect widths(stems([
    upright(1000),
    through([(1300, top), (1300, top + 900)]),
    upright(1600),
  ])).size == counted
}

test "a join that's selected generously doesn't carry a space across the letter that it runs into" {
  into_c = through([(1000, 2400), (1400, 1900), (1300, 2100), (1500, 2400)])
  var sheet = sheet_of([(upright(1000), :stem), (into_c, none), (upright(1650), :stem)])
  sheet.label(Label { span: Span.between(1, 0, 35), part: :join })
  expect widths(sheet) == [650]
  sheet.label(Label { span: Span.between(1, 20, 60), part: :oval })
  expect sheet.marks.labels.size == 4 and widths(sheet) == []
}

test "a space knows both of its sides, even where an oval and a stem end at one point" {
  sheet = sheet_of([(upright(1800), :stem), (oval_at(1600), :oval), (upright(2200), :stem)])
  expect Rhythm.of(sheet).spaces
    == [Space { stretch: Stretch { line: 0, left: 1800, right: 2200 }, before: [1, 0], after: [2] }]
}
