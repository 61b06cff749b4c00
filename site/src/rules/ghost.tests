import ./critique { measure }
import ./helpers { sheet_of, through, upright }
import ./sheet { Part }

fn ends(sheet: Sheet, label: Size) -> List<(Int, Int)> {
  points = ghost(sheet, measure(sheet), label)
  [points[0], points[points.size - 1]].map(point => (Int(point.x), Int(point.y)))
}

test "a stem that leans and is short has a ghost that's upright and full height" {
  sheet = sheet_of([(through([(1100, 1800), (800, 2400)]), :stem)])
  expect ends(sheet, 0) == [(1000, 1600), (1000, 2400)]
}

test "a short stem grows along its own slant" {
  var sheet = sheet_of([(through([(1000, 2400), (1600, 1800)]), :stem)])
  sheet.standard.slant_degrees = 47
  expect ends(sheet, 0) == [(1000, 2400), (1800, 1600)]
}

test "a stem after too wide a space has its ghost at the usual distance" {
  sheet = sheet_of([1000, 1400, 1800, 2400].map(x => (upright(x), some(Part.stem))))
  expect ends(sheet, 3) == [(2200, 1600), (2200, 2400)]
}

test "any scribble can be measured and given a ghost" (a: Point, b: Point, c: Point, part: Part) {
  sheet = sheet_of([(through([(a.x, a.y), (b.x, b.y), (c.x, c.y)]), part)])
  expect ghost(sheet, measure(sheet), 0).size == 41
}
