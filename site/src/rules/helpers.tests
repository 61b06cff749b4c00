// Simple shapes, whose measurements can be worked out by hand.
import math { tau }
import ./ink { Point, Span, Stroke }
import ./ruling { Standard }
import ./sheet { Label, Part, Sheet }

// A stroke through these corners, with 20 steps from each to the next.
pub fn through(corners: [(Int, Int)]) -> Stroke {
  var points: List<Point> = [Point { x: corners[0].0, y: corners[0].1 }]
  for i in 1..corners.size {
    (from, to) = (corners[i - 1], corners[i])
    for step in 1..=20 {
      points.push(Point {
        x: from.0 + (to.0 - from.0) * step / 20,
        y: from.1 + (to.1 - from.1) * step / 20,
      })
    }
  }

  Stroke { points }
}

// All of a stroke that goes from one corner to another.
pub fn whole(stroke: Size) -> Span { Span.between(stroke, 0, 20) }

// An upright stroke from the first line's waist to its baseline.
pub fn upright(x: Int) -> Stroke { through([(x, 1600), (x, 2400)]) }

// An oval on the first line that's 4 mm wide, drawn anticlockwise from its top.
pub fn oval_at(middle: Int) -> Stroke {
  points = List.filled_by(41, step => {
    turn = tau * F64(step) / 40.0
    Point.near(F64(middle) - 200.0 * turn.sin(), 2000.0 - 400.0 * turn.cos())
  })

  Stroke { points }
}

// A sheet that's held to an upright standard, with each stroke labelled whole or not at all.
pub fn sheet_of(parts: [(Stroke, Part?)]) -> Sheet {
  var sheet = Sheet.sealed(parts.map(entry => entry.0), Standard { slant_degrees: 90 })
  for i, (stroke, labelled) in parts {
    part = labelled else continue
    sheet.label(Label { span: Span.between(i, 0, stroke.points.size - 1), part })
  }

  sheet
}

// Three stems, a join that leaves the last one's foot for the waist line, and three more.
pub fn two_words(join_end: Int, second_word: Int) -> Sheet {
  xs = [1000, 1400, 1800, second_word, second_word + 400, second_word + 800]
  join = through([(1800, 2400), (join_end, 1600)])
  sheet_of(xs.map(x => (upright(x), some(Part.stem))) + [(join, some(Part.join))])
}

// An upright stroke that rises this far from the first line's baseline.
pub fn rising(x: Int, height: Int) -> Stroke { through([(x, 2400 - height), (x, 2400)]) }

pub fn backward(stroke: Stroke) -> Stroke { Stroke { points: stroke.points.reversed() } }

pub fn stems(strokes: [Stroke]) -> Sheet {
  sheet_of(strokes.map(stroke => (stroke, some(Part.stem))))
}

pub fn unlabelled(strokes: [Stroke]) -> Sheet { sheet_of(strokes.map(stroke => (stroke, none))) }
