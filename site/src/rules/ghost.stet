// A ghost is a corrected copy of a portion, which shows where it belonged.
import ./critique { Reading }
import ./height { Reach }
import ./ink { Bounds, Point, Stroke, paper_width }
import ./midline { crossings, stretch_over }
import ./ruling { Aim, Standard, degree, line_nearest, midline_y, run_per_rise }
import ./sheet { Label, Sheet }
import ./slant

// A portion that's flatter than this has no lean to correct, and was probably mislabelled.
const flattest = 15 * degree

// The portion that `label` covers, with all of its departures put right. Putting one right can
// upset another, so the slant and then the space are measured again on the ghost itself.
pub fn ghost(sheet: Sheet, readings: [Reading], label: Size) -> List<Point> {
  Label { span, aim: guides, .. } = sheet.marks.labels[label]
  written = span.points(sheet.strokes)
  own = readings.filter(reading => reading.label == label)

  // It's reshaped in the middle of the paper, where no edge can bend it.
  away = paper_width / 2 - Bounds.around(written).middle_x()
  points = reshaped(shifted(written, away), own, sheet.standard, guides)
  var back = -away
  for reading in own {
    :space(space) = reading.value else continue
    body = stretch_over(crossings([Stroke { points: copy points }], space.line), space.line)
      else continue
    miss = reading.miss + body.left + back - space.right
    if reading.departs() or miss.abs() > reading.allowed { back -= miss }
  }

  bounds = Bounds.around(points)
  shifted(points, back.clamp(-bounds.left, paper_width - bounds.right))
}

// Puts right the slant and the height that these readings found.
fn reshaped(
  take points: List<Point>,
  readings: [Reading],
  standard: Standard,
  guides: Aim,
) -> List<Point> {
  aim = standard.slant()
  var lean = aim
  for reading in readings {
    match reading.value {
      :slant(angle) if reading.departs() => points = leaned(points, angle, aim)
      :slant(angle) => lean = angle
      :height(reach) if reading.departs() => points = stretched(points, reach, lean)
      else => {}
    }
  }

  // That's enough for a straight stem, but one that's bowed or hooked may still miss.
  is_stem = readings.any(reading => reading.value is :slant(_))
  if is_stem and not has_allowed_slant(points, standard) {
    ruled(points, aim, guides)
  } else {
    points
  }
}

fn has_allowed_slant(points: [Point], standard: Standard) -> Bool {
  angle = slant.lean(points) else return false
  (angle - standard.slant()).abs() <= standard.strictness.slant
}

// A straight stem at the angle `aim`, from guide to guide, where the portion stands.
fn ruled(points: [Point], aim: Int, guides: Aim) -> List<Point> {
  bounds = Bounds.around(points)
  reach = Reach.of(bounds, guides)
  (top, foot) = (reach.top.guide.y(reach.line), reach.foot.guide.y(reach.line))
  List.filled_by(points.size, i => {
    y = top + (foot - top) * i / (points.size - 1)
    Point.near(F64(bounds.middle_x()) + run_per_rise(aim) * F64(bounds.middle_y() - y), F64(y))
  })
}

// It pivots where it crosses the midline, so its spacing stays as it was.
fn leaned(points: [Point], from: Int, to: Int) -> List<Point> {
  pivot = midline_y(line_nearest(Bounds.around(points).middle_y()))
  shear = run_per_rise(to) - run_per_rise(from.clamp(flattest, 180 * degree - flattest))
  points.map(point => Point.near(F64(point.x) + shear * F64(pivot - point.y), F64(point.y)))
}

// It grows along the line of `lean`, so a straight stem's slant stays as it was.
fn stretched(points: [Point], reach: Reach, lean: Int) -> List<Point> {
  bounds = Bounds.around(points)
  (top, foot) = (reach.top.guide.y(reach.line), reach.foot.guide.y(reach.line))
  scale = F64(foot - top) / F64(max(1, bounds.height()))
  points.map(point => {
    y = F64(top) + scale * F64(point.y - bounds.top)
    Point.near(F64(point.x) + run_per_rise(lean) * (F64(point.y) - y), y)
  })
}

fn shifted(points: [Point], distance: Int) -> List<Point> {
  points.map(point => Point.near(F64(point.x + distance), F64(point.y)))
}
