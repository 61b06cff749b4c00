import ../rules/critique { measure, worst }
import ../rules/helpers { sheet_of, through, upright }
import ../rules/ink { Stroke }
import ../rules/sheet { Part }

fn says(stems: [Stroke]) -> List<Text> {
  sheet = sheet_of(stems.map(stem => (stem, some(Part.stem))))
  worst(measure(sheet)).map(reading => "{verdict(reading)}: {evidence(reading)}")
}

expect says([through([(1000, 1600), (1800, 2400)])])
  == ["45.0° too far back: This stem stands at 135.0°, and the aim is 90.0°."]

expect says([through([(1000, 1000), (1000, 2400)])])
  == ["1.0 mm too tall: Its top is 1.0 mm above the t line."]

expect says([through([(1000, 1600), (1000, 2520)])])
  == ["1.2 mm too low: Its foot is 1.2 mm below the baseline."]

expect says([through([(1000, 1600), (1000, 3200)])])
  == ["2.0 mm too high: Its foot is 2.0 mm above the descender line."]

expect says([1000, 1400, 1800, 2000].map(x => upright(x)))
  == ["2.0 mm too tight: The space before it is 2.0 mm, and the usual one is 4.0 mm."]

test "an upright stem isn't called too slanted when the aim is a backhand" {
  var sheet = sheet_of([(upright(1000), :stem)])
  sheet.standard.slant_degrees = 95
  expect worst(measure(sheet)).map(reading => verdict(reading)) == ["5.0° too upright"]
}

test "at any aim, a stem is too upright just when it lies between the aim and upright" {
  for aim in 45..=95 {
    for angle in 0..180 {
      if angle == aim { continue }
      miss = (angle - aim) * degree
      words = verdict(Reading { label: 0, value: :slant(angle * degree), miss, allowed: 1 })
      if words.ends_with("too slanted") { expect angle < min(aim, 90) }
      if words.ends_with("too far back") { expect angle > max(aim, 90) }
      expect words.ends_with("too upright") == (min(aim, 90) <= angle <= max(aim, 90))
    }
  }
}
