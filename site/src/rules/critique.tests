import ../fixtures { matching_at, spread }
import ./helpers { oval_at, sheet_of, through, upright }
import ./ink { Point }
import ./ruling { Aim }
import ./sheet { GapMark, Label, Part }

test "even, upright writing has no departures" {
  sheet = sheet_of([(upright(1000), :stem), (oval_at(1600), :oval), (upright(2200), :stem)])
  readings = measure(sheet)
  expect Measure.all.map(kind => readings.count(reading => reading.measure() == kind)) == [2, 3, 2]
  expect readings.all(reading => reading.miss == 0) and worst(readings) == []
}

test "departures are ranked by how many times over the allowance they are" {
  leaning = through([(1070, 1600), (930, 2400)])  // 9.9 degrees off, and 4 are allowed.
  short = through([(3000, 1810), (3000, 2400)])   // 2.1 mm off, and 0.7 are allowed.
  borderline = through([(5000, 1670), (5000, 2400)])
  var sheet = sheet_of([(leaning, :stem), (short, :stem), (borderline, :stem)])
  expect worst(measure(sheet)).map(reading => reading.miss) == [-210, -99]
  sheet.standard.strictness = :exacting
  expect worst(measure(sheet)).map(reading => reading.miss) == [-210, -99, -70]
}

test "a chosen guide sets a departure's rank" {
  tall = through([(1000, 1300), (1000, 2400)])  // It's 2 mm under the t line.
  short = through([(3000, 1850), (3000, 2400)])
  var sheet = sheet_of([(short, :stem), (tall, :stem)])
  expect worst(measure(sheet)).map(reading => reading.miss) == [-250, -200]
  sheet.label(Label { ..sheet.marks.labels[1], aim: Aim { top: :waist } })
  expect worst(measure(sheet)).map(reading => reading.miss) == [300, -250]
}

test "word gaps get no reading, and don't move the width that the others are held to" {
  xs = [1000, 1300, 1700, 2200, 2850, 3750, 4750]
  var sheet = sheet_of(xs.map(x => (upright(x), some(Part.stem))))
  sheet.mark_gap(GapMark { line: 0, x: 2500 })
  spaces = measure(sheet).filter(reading => reading.measure() == :rhythm)
  expect spaces.map(reading => (reading.label, reading.miss)) == [(1, -100), (2, 0), (3, 100)]
}

fn space_misses(sheet: Sheet) -> List<Int> {
  measure(sheet).filter(reading => reading.measure() == :rhythm).map(reading => reading.miss)
}

test "the spaces are held to the one that's matched, and to the median while there's none" {
  expect space_misses(spread()) == [-200, 0, 0, 0]
  var sheet = matching_at(spread(), 1200)
  expect space_misses(sheet) == [0, 200, 200, 200]
  sheet.mark_gap(GapMark { line: 0, x: 1200 })
  expect space_misses(sheet) == [0, 0, 0]
}

expect measure(Sheet()) == []

// The ghost and the rows that show a portion's readings rely on this.
test "no portion has two readings of one measure, however far it wanders" (
  corners: List<Point>,
  part: Part,
) {
  wanderer = through([(2000, 1600), (2000, 2400)] + corners.map(at => (Int(at.x), Int(at.y))))
  pickets = List.filled_by(30, i => (through([(600 * i, 0), (600 * i, 10_000)]), some(Part.stem)))
  keys = measure(sheet_of(pickets + [(wanderer, some(part))]))
    .map(reading => (reading.label, reading.measure()))
  expect Set.of(keys).size == keys.size
}
