import ../rules/critique { Measure, measure, worst }
import ../rules/ink { Bounds, Span, Stroke }
import ../rules/picking { Spot, portion_at }
import ../rules/sheet { Label }
import ../rules/word_gaps { found_gaps }

const address: List<Text> = ["Miss Ada Linden", "14 Fountain Hill", "Bath"]

test "a master's hand has no departures, in any letter or at any usual slant" {
  text = each(
    "abcdefghijklm",
    "nopqrstuvwxyz",
    "Aa Ba Ca Da",
    "Ea Fa Ga Ha",
    "Ia Ja Ka La",
    "Ma Na Oa Pa",
    "Qu Ra Sa Ta",
    "Ul Va Wa",
    "Xa Ya Za",
    "1 2 3 4 5",
    "6789 0 &-.,'",
  )
  standard = Standard { slant_degrees: each(52, 90) }
  expect problem_with(text) is none
  readings = measure(generate(Recipe { lines: [text], writer: :master, seed: 0, standard }))
  expect readings.size > 0 and worst(readings) == []
}

test "a beginner slips in each way" {
  readings = measure(generate(Recipe { lines: address, writer: :beginner, seed: 1 }))
  kind = each(Measure.slant, Measure.height, Measure.rhythm)
  expect readings.any(reading => reading.departs() and reading.measure() == kind)
}

test "the gaps that are found are those between the words, and the ink stays on the paper" {
  sheet = generate(Recipe { lines: address, writer: :beginner, seed: each(0..30) })
  expect found_gaps(sheet).map(gap => gap.line) == [0, 0, 1, 1]
  bounds = Bounds.around(sheet.strokes.flat_map(stroke => stroke.points))
  expect 0 < bounds.left and bounds.right < paper_width
}

test "an address that's written backward measures the same" {
  sheet = generate(Recipe { lines: address, writer: :beginner, seed: each(0..5) })
  var backward =
    Sheet.sealed(sheet.strokes.map(stroke => Stroke { points: stroke.points.reversed() }))
  for Label { span, part, .. } in sheet.marks.labels {
    end = sheet.strokes[span.stroke].points.size - 1
    backward.label(Label {
      span: Span.between(span.stroke, end - span.first, end - span.last),
      part,
    })
  }

  expect measure(backward) == measure(sheet)
}

expect problem_with("Zoë") == "The sample hand has no “ë”."
expect problem_with("Mrs Wilhelmina Montgomery") == "That's too long for the envelope."

test "a master's hand has no departures when it's labelled by clicks, either" {
  lines: List<Text> = ["abcdefghijklm", "nopqrstuvwxyz", "Al Hal May 104"]
  known = generate(Recipe { lines, writer: :master, seed: 0 })
  var clicked = Sheet.sealed(known.strokes)
  for Label { span, part, .. } in known.marks.labels {
    middle = Spot { stroke: span.stroke, point: (span.first + span.last) / 2 }
    clicked.label(Label { span: portion_at(clicked, middle), part })
  }

  expect measure(clicked).size == measure(known).size and worst(measure(clicked)) == []
}

test "a master's house number has no departures" {
  sheet = generate(Recipe { lines: ["110 Mint Lane"], writer: :master, seed: 0 })
  expect worst(measure(sheet)).map(reading => reading.miss) == []
}

const characters = "abcdefghijklmnopqrstuvwxyzABCDEFGHIJKLMNOPQRSTUVWXYZ0123456789&-.,'"

test "a master's hand has no departures between any two characters" {
  set_time_limit(120s)
  for first in characters.chars {
    for second in characters.chars {
      sheet = generate(Recipe { lines: ["m {first}{second}"], writer: :master, seed: 0 })
      expect worst(measure(sheet)).map(reading => "{first}{second} {reading.miss}") == []
    }
  }
}

// Ink that would run off the paper is flattened against its edge.
fn is_clear_of_the_edges(sheet: Sheet) -> Bool {
  sheet.strokes.all(stroke => stroke.points.all(point => 0 < point.x < paper_width))
}

test "the last loop of a long name isn't flattened against the paper's edge" {
  (name, standard) = ("Mrs Anna Campbell", Standard { slant_degrees: 52 })
  expect problem_with(name) is none
  recipe = Recipe { lines: [name], writer: :beginner, seed: each(0..10), standard }
  expect is_clear_of_the_edges(generate(recipe))
}

test "the longest line that's accepted stays on the paper, whatever it begins and ends with" (
  seed: u16,
  writer: Writer,
  ends: (u8, u8),
) {
  // These lean out the furthest.
  (firsts, lasts) = (["f", "j", "p", "y", "J", "M"], ["l", "f", "d", "T", "F", "N", "W", "'"])
  last = lasts[Int(ends.1) % lasts.size]
  var line: Text = firsts[Int(ends.0) % firsts.size]
  for filler in ["m ", "i"] {
    while problem_with(line + filler + last) is none { line += filler }
  }

  expect line.size >= 12
  standard = Standard { slant_degrees: 52 }
  expect is_clear_of_the_edges(generate(Recipe { lines: [line + last], writer, seed, standard }))
}
