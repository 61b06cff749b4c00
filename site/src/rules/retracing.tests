import ../sample/sample { Recipe }
import ./helpers { backward, oval_at, rising, sheet_of, stems, through, unlabelled, upright, whole }
import ./ruling { Aim, Guide, Standard, line_nearest, run_per_rise }
import ./sheet { Part }

fn spans(earlier: Sheet, strokes: [Stroke]) -> List<Span> {
  retraced(earlier, unlabelled(strokes)).map(label => label.span)
}

test "a stem is taken to its own ends, whatever its height and whichever way it was drawn" {
  stroke = rising(each(1900, 2000, 2100), each(600, 800, 1000, 1800))
  expect spans(stems([upright(2000)]), [each(stroke, backward(stroke))]) == [whole(0)]
}

test "a stem whose lean was put right is found" {
  leaning = through([(each(1800, 2200), 1600), (2000, 2400)])
  expect spans(stems([leaning]), [upright(1700), upright(2000), upright(2400)]) == [whole(1)]
}

test "ink gets nothing if it's over 3 mm away, on another line or of another shape" {
  expect spans(stems([upright(2000)]), [upright(each(1700, 2300))]) == [whole(0)]
  for stroke in [
    upright(1699),
    upright(2301),
    through([(2000, 4600), (2000, 5400)]),
    through([(2000, 600), (2000, 1400)]),
    through([(1600, 2000), (2400, 2000)]),
    Stroke { points: [Point { x: 2000, y: 2000 }] },
  ] {
    expect spans(stems([upright(2000)]), [stroke]) == []
  }

  expect spans(sheet_of([(oval_at(2000), :oval)]), [upright(2000)]) == []
}

test "two labels never get the same ink, and each of a close pair finds its own" {
  earlier = stems([upright(2000), upright(2200)])
  expect spans(earlier, [upright(2150)]) == [whole(0)]
  shift = each(-100, 100)
  expect spans(earlier, [upright(2000 + shift), upright(2200 + shift)]) == [whole(0), whole(1)]
}

test "a stem and its joins are found within one running stroke" {
  earlier = sheet_of([
    (through([(1600, 2400), (2000, 1600)]), :join),
    (upright(2000), :stem),
    (through([(2000, 2400), (2400, 1600)]), :join),
  ])

  running = through([(1700, 2400), (2100, 1400), (2100, 2400), (2500, 1600)])
  found = retraced(earlier, unlabelled([running]))
  expect found.map(label => label.part) == [Part.join, Part.stem, Part.join]
  expect found[1].span == Span.between(0, 20, 40) and found[2].span == Span.between(0, 40, 60)
}

test "an oval is found whole, wherever it began and however tall it is" {
  (start, height) = (each(0, 7, 20), each(600, 800, 1000))
  ring = Stroke {
    points: List.filled_by(41, step => {
      point = oval_at(2100).points[(start + step) % 40]
      Point { ..point, y: 2400 - (2400 - point.y) * height / 800 }
    }),
  }

  expect spans(sheet_of([(oval_at(2000), :oval)]), [each(ring, backward(ring))])
    == [Span.between(0, 0, 40)]
}

test "an oval doesn't take in the ascender that its stroke goes on to" {
  bowl = oval_at(2000).points[..31]
  var earlier = Sheet.sealed([Stroke { points: bowl }], Standard { slant_degrees: 90 })
  earlier.label(Label { span: Span.between(0, 0, 30), part: :oval })
  found = spans(earlier, [Stroke { points: bowl + through([(2200, 1950), (2200, 1100)]).points }])
  expect found == [Span.between(0, 0, 30)]
}

test "a stem stays trimmed as she trimmed it, unless its stroke has grown" {
  var earlier = unlabelled([rising(2000, 1000)])
  earlier.label(Label { span: Span.between(0, 4, 20), part: :stem })
  expect spans(earlier, [rising(2050, 1000)]) == [Span.between(0, 4, 20)]
  expect spans(earlier, [rising(2050, 1200)]) == [whole(0)]
  expect spans(earlier, [rising(2050, 800)]) == [whole(0)]
}

test "a stem doesn't take in a tail that's nearly level" {
  tailed = through([(2000, 1600), (2000, 2400), (2600, 2420)])
  expect spans(stems([upright(2000)]), [tailed]) == [whole(0)]
}

test "a label keeps its guides" {
  var earlier = stems([rising(2000, 1100)])
  earlier.aim(whole(0), Aim { top: :waist, foot: :descender })
  expect retraced(earlier, unlabelled([rising(2000, 1100)])) == earlier.marks.labels
}

// The same writing, moved sideways and with its small letters grown along the slant.
fn rewritten(sheet: Sheet, shift: Int, growth: Int) -> Sheet {
  strokes = sheet.strokes.map(stroke => {
    base = Guide.base.y(line_nearest(Bounds.around(stroke.points).middle_y()))
    points = stroke.points.map(point => {
      rise = F64(growth * (base - point.y).clamp(0, 800) / 800)
      run = rise * run_per_rise(sheet.standard.slant())
      Point.near(F64(point.x + shift) + run, F64(point.y) - rise)
    })

    Stroke { points }
  })

  Sheet.sealed(strokes, sheet.standard)
}

test "each label of an address finds its own ink, 1 mm aside or 2 mm taller or shorter" {
  lines: List<Text> = ["Miss Ada Linden", "14 Fountain Hill", "Lymington"]
  standard = Standard { slant_degrees: each(55, 90) }
  earlier = sample.generate(Recipe { lines, writer: :master, seed: 0, standard })
  (shift, growth) = each((0, 0), (100, 0), (-100, 0), (0, 200), (0, -200))
  sheet = rewritten(earlier, shift, growth)
  found = retraced(earlier, sheet)
  expect found.size == 73
  for i, own in earlier.marks.labels {
    expect found[i].part == own.part and found[i].span.clashes_with(own.span)
    heights = [found[i], own].map(label => Bounds.around(label.span.points(sheet.strokes)).height())
    expect own.part == :join or (heights[0] - heights[1]).abs() <= 15
  }

  if shift == 0 and growth == 0 { expect found == earlier.marks.labels }
}
