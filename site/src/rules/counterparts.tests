import ./helpers { sheet_of, stems, through, upright }

fn paired(earlier: [Int], later: [Int]) -> List<(Int, Int)> {
  counterparts(stems(earlier.map(upright)), stems(later.map(upright)))
    .map(pair => (earlier[pair.was], later[pair.now]))
}

test "counterparts have the same label and line, and are at most 3 mm apart" {
  (stroke, part, count) = each(
    (upright(2300), Part.stem, 1),
    (upright(1700), Part.stem, 1),
    (upright(2301), Part.stem, 0),
    (upright(1699), Part.stem, 0),
    (upright(2000), Part.oval, 0),
    (through([(2000, 4600), (2000, 5400)]), Part.stem, 0),
  )

  expect counterparts(stems([upright(2000)]), sheet_of([(stroke, part)])).size == count
}

test "the nearest pairs come first, and then the leftmost, in whatever order they were labelled" {
  expect paired([1000, 1300], [1200, 1550]) == [(1300, 1200)]
  expect paired([2000], [2200, 1800]) == [(2000, 1800)]
  expect paired([2200, 1800], [2000]) == [(1800, 2000)]
  expect paired([1400, 1000], [1600, 1200]) == [(1000, 1200), (1400, 1600)]
  expect paired([], [1000]) == [] and paired([1000], []) == []
}

test "both places are slid along this sheet's slant, even past the edge of the paper" {
  // Its middle is 5 mm above the midline, so at 45 degrees its place is 5 mm to the left.
  x = each(2000, 100)
  var earlier = stems([through([(x, 600), (x, 2400)])]), sheet = stems([upright(x)])
  earlier.standard.slant_degrees = 45
  expect counterparts(earlier, sheet).size == 1
  (earlier.standard.slant_degrees, sheet.standard.slant_degrees) = (90, 45)
  expect counterparts(earlier, sheet) == []
}

type Slot = Int where 0 <= it < 16
type Slots = List<Slot> where it.size <= 8

test "they're the pairs that a sweep from the left finds, at each distance in turn" (
  before: Slots,
  after: Slots,
) {
  (earlier, later) = (before.map(slot => 1000 + 100 * slot), after.map(slot => 1000 + 100 * slot))
  var unpaired_earlier = copy earlier, unpaired_later = copy later, swept = List<(Int, Int)>()
  for distance in 0..=300 by 100 {
    for left in 1000..2600 by 100 {
      for (was, now) in [(left, left + distance), (left + distance, left)] {
        loop {
          (some(i), some(j)) = (unpaired_earlier.find(was), unpaired_later.find(now)) else break
          swept.push((unpaired_earlier.remove(i), unpaired_later.remove(j)))
        }
      }
    }
  }

  expect paired(earlier, later) == swept
}
