// The shape of a portion, apart from where it stands, how fast it was drawn and in which direction.
import vectors { Vec2, vec2 }
import ./geometry { distances_along }
import ./ink { Bounds, Point }

const sample_count = 24

// Places at even steps along the ink, measured from the middle of its box.
pub type Outline { samples: List<Vec2<F64>> }

pub fn Outline.of(points: [Point]) -> Outline {
  require points.size >= 2

  bounds = Bounds.around(points)
  places = points.map(at => vec2(F64(at.x - bounds.middle_x()), F64(at.y - bounds.middle_y())))
  along = distances_along(points)
  var samples = List<Vec2<F64>>(), next = 1
  for step in 0..sample_count {
    wanted = along[points.size - 1] * (F64(step) + 0.5) / F64(sample_count)
    while along[next] < wanted { next += 1 }
    length = along[next] - along[next - 1]
    share = if length > 0.0 { (wanted - along[next - 1]) / length } else { 0.0 }
    samples.push(places[next - 1].mix(places[next], share))
  }

  Outline { samples }
}

// How far apart the two are on average, when one is laid on the other. A ring may begin anywhere.
pub fn Outline.misfit(self, other: Outline, is_ring: Bool) -> F64 {
  var least = F64.infinity()
  for start in 0..if is_ring { sample_count } else { 1 } {
    var forward = 0.0, backward = 0.0
    for i, sample in @samples {
      turned = (start + i) % sample_count
      forward += (sample - other.samples[turned]).length()
      backward += (sample - other.samples[sample_count - 1 - turned]).length()
    }

    least = min(least, min(forward, backward))
  }

  least / F64(sample_count)
}
