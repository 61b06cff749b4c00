import ../sample/sample { Recipe }
import ./change { Change }
import ./helpers { rising, sheet_of, stems, through, two_words, unlabelled, upright }
import ./ink { Span }
import ./sheet { Part }

fn carried_onto(earlier: Sheet, take sheet: Sheet) -> Sheet {
  Carried { labels, gaps } = Carried.over(earlier, sheet)
  Change.carry_over(labels, gaps).apply_to(edit sheet)
  sheet
}

fn gaps_marked(earlier: Sheet, sheet: Sheet) -> List<Int> {
  Carried.over(earlier, sheet).gaps.map(gap => Int(gap.x))
}

test "a gap is marked only if a letter space would count there" {
  earlier = stems([1000, 1400, 2200].map(upright))
  expect gaps_marked(earlier, unlabelled([1000, 1400, 2099].map(upright))) == [1749]
  expect gaps_marked(earlier, unlabelled([1000, 1400, 2100].map(upright))) == []
  expect gaps_marked(earlier, unlabelled([1000, 1400, 1800, 2200].map(upright))) == []

  var marked = unlabelled([1000, 1400, 2000].map(upright))
  marked.mark_gap(GapMark { line: 0, x: 1500 })
  expect gaps_marked(earlier, marked) == []
}

test "the earlier try's gaps are found at its own width, and on their own line" {
  var earlier = stems([1000, 1600].map(upright))
  earlier.mark_gap(GapMark { line: 1, x: 1300 })
  sheet = unlabelled([1000, 1600].map(upright))
  expect gaps_marked(earlier, sheet) == []
  earlier.standard.word_gap_mm = 6
  expect gaps_marked(earlier, sheet) == [1300]
}

test "a gap is marked between hand labels, and beside a stem that was too short for the midline" {
  var earlier = stems([rising(1000, each(800, 350)), upright(1600)])
  earlier.mark_gap(GapMark { line: 0, x: 1300 })
  expect Carried.over(earlier, stems([1100, 1700].map(upright)))
    == Carried { labels: [], gaps: [GapMark { line: 0, x: 1400 }] }
}

test "a word gap that an exit stroke trailed into is marked once it has narrowed" {
  sheet = unlabelled(two_words(2200, 2490).strokes)
  expect gaps_marked(two_words(2300, 2600), sheet) == [2145]
  expect gaps_marked(two_words(2200, 2490), sheet) == []
}

test "it's marked too if the word ended in a stem that was too short for the midline" {
  exit = (through([(1800, 2400), (2300, 1600)]), some(Part.join))
  earlier =
    sheet_of([(upright(1400), :stem), (rising(1800, 350), :stem), exit, (upright(2600), :stem)])
  expect gaps_marked(earlier, stems([1800, 2490].map(upright))) == [2145]
}

test "a label whose ink is taken doesn't move to the ink beside it" {
  var sheet = unlabelled([upright(2000), upright(2200)])
  sheet.label(Label { span: Span.between(0, 0, 20), part: :join })
  expect Carried.over(stems([upright(2000)]), sheet).labels == []
}

test "from one learner's address to the next, what's counted is added, and just once" {
  lines: List<Text> = ["Mr Hugh Milton", "9 Plum Walk", "Ludlow"]
  seed = each(0..8)
  earlier = sample.generate(Recipe { lines, writer: :beginner, seed })
  var sheet = sample.generate(Recipe { lines, writer: :improving, seed: seed + 8 })
  sheet.standard.word_gap_mm = 20
  for i, label in copy sheet.marks.labels {
    if i % 4 != 0 { sheet.unlabel(label.span) }
  }

  added = Carried.over(earlier, sheet).labels
  once = carried_onto(earlier, sheet)
  expect added.size > 20 and once.marks.labels == sheet.marks.labels + added
  expect Carried.over(earlier, once) == Carried { labels: [], gaps: [] }
}

type Distance = Int where 3 <= it <= 9
type Nudge = Int where -100 <= it <= 100
data Next { after: Distance, is_marked: Bool, nudge: Nudge }
type Writing = List<Next> where it.size <= 12

test "no gap between words comes to count as a letter space, and no other space is lost" (
  writing: Writing,
) {
  var xs: List<Int> = [500], moved: List<Int> = [500]
  for next in writing {
    xs.push(xs[xs.size - 1] + 100 * next.after)
    moved.push(xs[xs.size - 1] + next.nudge)
  }

  var earlier = stems(xs.map(upright)), counted = List<(Int, Int)>()
  for i, next in writing {
    if next.is_marked { earlier.mark_gap(GapMark { line: 0, x: xs[i] + 10 }) }
    if not next.is_marked and next.after < 7 and moved[i + 1] - moved[i] < 700 {
      counted.push((moved[i], moved[i + 1]))
    }
  }

  sheet = carried_onto(earlier, unlabelled(moved.map(upright)))
  expect sheet.marks.labels.count(label => label.part == Part.stem) == xs.size
  expect Rhythm.of(sheet).spaces.map(space => (space.stretch.left, space.stretch.right)) == counted
}
