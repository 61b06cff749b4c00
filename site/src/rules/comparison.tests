import ../fixtures { first_try, matching_at, second_try, spread }
import ./helpers { rising, sheet_of, stems, through, upright }
import ./ink { Span }
import ./ruling { Aim }
import ./sheet { GapMark, Part }

fn outcomes(earlier: Sheet, sheet: Sheet) -> List<Outcome> {
  Comparison.of(earlier, sheet).follow_ups.map(follow_up => follow_up.outcome)
}

fn new_labels(earlier: Sheet, sheet: Sheet) -> List<Int> {
  Comparison.of(earlier, sheet).new_departures.map(reading => Int(reading.label))
}

test "a short stem is judged by its own counterpart, and by no other portion" {
  (sheet, expected) = each(
    (stems([upright(2300)]), Outcome.put_right),
    (stems([upright(2310)]), Outcome.not_compared),
    (sheet_of([(upright(2300), :oval)]), Outcome.not_compared),
    (stems([through([(2300, 4600), (2300, 5400)])]), Outcome.not_compared),
    (stems([rising(1800, 620), upright(2200)]), Outcome.no_better),
    (stems([]), Outcome.not_compared),
  )

  expect outcomes(stems([rising(2000, 620)]), sheet) == [expected]
}

test "it's better if it departs by less in either direction, and put right at the allowance" {
  (height, expected) = each(
    (619, Outcome.no_better),
    (621, Outcome.better),
    (729, Outcome.better),
    (730, Outcome.put_right),
    (870, Outcome.put_right),
    (979, Outcome.better),
    (980, Outcome.no_better),
  )

  expect outcomes(stems([rising(2000, 620)]), stems([rising(2000, height)])) == [expected]
}

test "heights are compared only if they're held to the same guides at both ends" {
  earlier = stems([rising(2000, 1000)])
  var sheet = stems([rising(2000, 1300)])
  expect outcomes(earlier, sheet) == [:not_compared]
  sheet.aim(Span.between(0, 0, 20), Aim { top: :waist })
  expect outcomes(earlier, sheet) == [:no_better]
  expect outcomes(earlier, stems([through([(2000, 1600), (2000, 3400)])])) == [:not_compared]
}

test "a space isn't compared once its counterpart has none before it" {
  earlier = stems([1000, 1400, 1800, 2350].map(upright))
  var sheet = stems([1000, 1400, 1800, 2200].map(upright))
  expect outcomes(earlier, sheet) == [:put_right]
  sheet.mark_gap(GapMark { line: 0, x: 2000 })
  expect outcomes(earlier, sheet) == [:not_compared]
}

test "the earlier try is judged by this sheet's slant and strictness, and its own word gaps" {
  var earlier = first_try(), sheet = stems(second_try())
  earlier.standard = Standard { slant_degrees: 76, strictness: :gentle }
  sheet.standard.word_gap_mm = 5
  expect outcomes(earlier, sheet) == [:put_right, :better, :put_right]
  (earlier.standard.word_gap_mm, sheet.standard.word_gap_mm) = (5, 7)
  expect outcomes(earlier, sheet) == [:put_right, :better]
}

test "each try is held to its own usual space" {
  earlier = stems([1000, 1300, 1600, 2100].map(upright))
  expect outcomes(earlier, stems([900, 1350, 1800, 2300].map(upright))) == [:put_right]
}

test "both tries are held to the space that this sheet is matching, and never to the earlier's" {
  earlier = each(spread(), matching_at(spread(), 1200), matching_at(spread(), 2300))
  var sheet = stems([1000, 1400, 1800, 2400, 3000].map(upright))
  expect Comparison.of(earlier, sheet).follow_ups.map(follow_up => follow_up.was.miss) == [-200]
  sheet = matching_at(sheet, 1200)
  expect outcomes(earlier, sheet) == [:put_right, :no_better, :no_better]

  // A choice that's waiting for a label holds neither try to anything.
  sheet.unlabel(Span.between(0, 0, 20))
  expect Comparison.of(earlier, sheet).follow_ups.map(follow_up => follow_up.was.miss) == [-200]
}

test "a space is new if it was good last time by the width that's matched" {
  sheet = matching_at(stems([1000, 1400, 2000, 2600, 3200].map(upright)), 1200)
  expect new_labels(stems([1100, 1500, 1900, 2500, 3100].map(upright)), sheet) == [2]
}

test "only the six worst are followed up" {
  earlier = stems(List.filled_by(8, i => rising(1000 + 400 * i, 700 - 10 * i)))
  expect Comparison.of(earlier, earlier).follow_ups.map(follow_up => follow_up.was.miss)
    == [-170, -160, -150, -140, -130, -120]
}

test "a departure is new only if its counterpart was good at that measure, by the same guides" {
  (earlier, is_tagged) = each(
    (stems([upright(2000)]), true),
    (stems([through([(2100, 1600), (1900, 2400)])]), true),
    (stems([rising(2000, 700)]), false),
    (stems([rising(2000, 1300)]), false),
    (stems([upright(2400)]), false),
    (sheet_of([(upright(2000), Part.oval)]), false),
  )

  expect new_labels(earlier, stems([rising(2000, 1000)])) == if is_tagged { [0] } else { [] }
}
