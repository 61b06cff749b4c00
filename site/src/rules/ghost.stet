// A ghost is a corrected copy of a portion, which shows where it belonged.
import ./critique { Reading }
import ./height { Reach }
import ./ink { Bounds, Point }
import ./ruling { degree, line_nearest, midline_y, run_per_rise }
import ./sheet { Sheet }

// A portion that's flatter than this has no lean to correct, and was probably mislabelled.
const flattest = 15 * degree

// The portion that `label` covers, with all of its departures put right.
pub fn ghost(sheet: Sheet, readings: [Reading], label: Size) -> List<Point> {
  var points = sheet.marks.labels[label].span.points(sheet.strokes)
  own = readings.filter(reading => reading.label == label)
  var lean = sheet.standard.slant()
  for reading in own {
    match reading.value {
      :slant(angle) if reading.departs() => points = leaned(points, angle, lean)
      :slant(angle) => lean = angle
      :height(reach) if reading.departs() => points = stretched(points, reach, lean)
      :space(_) if reading.departs() => points = shifted(points, -reading.miss)
      else => {}
    }
  }

  points
}

// It pivots where it crosses the midline, so its spacing stays as it was.
fn leaned(points: [Point], from: Int, to: Int) -> List<Point> {
  pivot = midline_y(line_nearest(Bounds.around(points).middle_y()))
  shear = run_per_rise(to) - run_per_rise(from.clamp(flattest, 180 * degree - flattest))
  points.map(point => Point.near(F64(point.x) + shear * F64(pivot - point.y), F64(point.y)))
}

// It grows along the line of `lean`, so its slant stays as it was.
fn stretched(points: [Point], reach: Reach, lean: Int) -> List<Point> {
  bounds = Bounds.around(points)
  (top, foot) = (reach.top.guide.y(reach.line), reach.foot.guide.y(reach.line))
  scale = F64(foot - top) / F64(max(1, bounds.height()))
  points.map(point => {
    y = F64(top) + scale * F64(point.y - bounds.top)
    Point.near(F64(point.x) + run_per_rise(lean) * (F64(point.y) - y), y)
  })
}

fn shifted(points: [Point], distance: Int) -> List<Point> {
  points.map(point => Point.near(F64(point.x + distance), F64(point.y)))
}
