import ./helpers { oval_at, sheet_of, through, upright }

fn zigzag() -> Stroke {
  through([(1000, 2400), (1400, 1600), (1400, 2400), (1800, 1600)])
}

expect spot_near([upright(1000), upright(1200)], Point { x: 1110, y: 2000 }, 150)
  == Spot { stroke: 1, point: 10 }

expect spot_near([upright(1000)], Point { x: 1200, y: 2000 }, 150) is none

test "a click takes one downstroke, a whole oval, or half of a stem that's retraced" {
  retraced = through([(5000, 2400), (5000, 1600), (5020, 2400)])
  sheet = Sheet.sealed([zigzag(), oval_at(3000), retraced])
  expect portion_at(sheet, Spot { stroke: 0, point: 30 }) == Span.between(0, 20, 40)
  expect portion_at(sheet, Spot { stroke: 1, point: 30 }) == Span.between(1, 0, 40)
  expect portion_at(sheet, Spot { stroke: 2, point: 30 }) == Span.between(2, 20, 40)
}

test "stepping visits each portion in turn, and goes round" {
  sheet = sheet_of([(zigzag(), none), (upright(3000), :stem)])
  (first, last) = (Span.between(0, 0, 20), Span.between(1, 0, 20))
  expect portion_beside(sheet, none, true) == first
  expect portion_beside(sheet, first, true) == Span.between(0, 20, 40)
  expect portion_beside(sheet, last, false) == Span.between(0, 40, 60)
  expect portion_beside(sheet, first, false) == last
  expect portion_beside(Sheet(), none, true) is none
}

test "a click above the line selects the place along the slant from it" {
  expect place_near(Sheet(), Point { x: 3000, y: 4000 }) == Place { line: 1, x: 2300 }
}

test "any point of any stroke can be clicked" (stroke: Stroke, choice: u8) {
  spot = Spot { stroke: 0, point: Int(choice) % stroke.points.size }
  expect portion_at(Sheet.sealed([stroke]), spot).fits([stroke])
}
