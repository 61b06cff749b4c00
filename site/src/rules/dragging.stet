// Works out which ink a drag has travelled along. Where strokes meet, or one meets itself, the
// pointer's place can't tell which ink is meant, so every way that it could have gone is followed,
// and the one that fits the whole drag best is selected.
import ./geometry { Track }
import ./ink { Point, Span, Stroke, mm }

// A drag that ends within this many points of a turn was meant to reach it.
const snap_points = 2

// A drag that stops this short of going round a ring was meant to.
const ring_shortfall = 150.0

// A smaller move is a tremble.
const least_move = 25.0

// The pointer isn't on ink that's this much further from it than the nearest of that stroke.
const furthest_behind = 300.0

// This bounds the work where a stroke is scribbled over one spot.
const most_trails = 60

// A misfit of 1 is that of cutting a corner that has 1 mm of ink in it. Past this, the pointer has
// jumped, and the ink between is left out.
const jump_misfit = 8.0

// Going against the pen costs just enough to settle a near tie.
const backward_misfit = 0.05

// People aim best at a drag's two ends, so each counts as this many millimetres of it.
const end_weight = 4.0

// How the pointer gets from one point of a stroke to another. Only a ring's ends can be gone over.
type Way = along | over_ends | jump

// One course that the pointer could have taken along a stroke. It has come to the point `at` from
// `from`, where it began or last left some ink out. `earlier` is what it went along before that.
data Trail { misfit: F64, earlier: List<Span> = [], from: Size, at: Size }

// A stroke that passes where the drag began, and the likeliest courses along it.
data Candidate { track: Track, trails: List<Trail> }

pub type Drag { began: Point, pointer: Point, candidates: List<Candidate> }

// It's none if no ink is within reach.
pub fn Drag.begin(strokes: [Stroke], pointer: Point, reach: Int) -> Drag? {
  var candidates = List<Candidate>()

  // In a tie the later stroke wins, as it does for a click.
  for number, stroke in reverse strokes {
    if stroke.points.all(point => point.distance_to(pointer) > F64(reach)) { continue }
    trails = points_near(stroke, pointer)
      .map(at => Trail { misfit: end_weight * straying(stroke.points[at], pointer), from: at, at })
    candidates.push(Candidate { track: Track.of(strokes, number), trails: likeliest(trails) })
  }

  if candidates.is_empty() { none } else { Drag { began: pointer, pointer, candidates } }
}

pub fn Drag.move(edit self, strokes: [Stroke], to: Point) {
  step = @pointer.distance_to(to)
  if step < least_move { return }
  @pointer = to
  for edit candidate in @candidates {
    stroke = strokes[candidate.track.stroke]
    trails = points_near(stroke, to)
      .map(at => candidate.trail_to(at, step, straying(stroke.points[at], to)))
    candidate.trails = likeliest(trails)
  }
}

// The best way to come to this point, when the pointer has moved by `step`.
fn Candidate.trail_to(self, at: Size, step: F64, strayed: F64) -> Trail {
  before = @trails.min_by(trail => trail.misfit + best_way(@track, trail.at, at, step).1)
    else panic("a candidate always has a trail")
  (way, added) = best_way(@track, before.at, at, step)
  misfit = before.misfit + added + strayed * step / F64(mm)
  last = @track.along.size - 1
  (left_at, from) = match way {
    :along => return Trail { ..before, misfit, at }
    :over_ends => if at < before.at { (last, 0) } else { (0, last) }
    :jump => (before.at, at)
  }

  Trail {
    misfit,
    earlier: before.earlier + [Span.between(@track.stroke, before.from, left_at)],
    from,
    at,
  }
}

// How best to get between two points in one step, and the misfit of that.
fn best_way(track: Track, from: Size, to: Size, step: F64) -> (Way, F64) {
  length = (track.along[to] - track.along[from]).abs()
  along = gliding(length, step, to < from)
  over_ends = gliding(track.length() - length, step, to > from)
  if track.is_ring and over_ends < min(along, jump_misfit) { return (:over_ends, over_ends) }
  if along <= jump_misfit { (:along, along) } else { (:jump, jump_misfit) }
}

// Ink curves, so it can be twice as long as the pointer's step before any counts as cut off.
fn gliding(length: F64, step: F64, is_backward: Bool) -> F64 {
  backward = if is_backward { backward_misfit * length } else { 0.0 }
  (max(0.0, length - 2.0 * step) + backward) / F64(mm)
}

// It grows slowly past a few millimetres, so that running off the end doesn't undo a drag.
fn straying(ink: Point, pointer: Point) -> F64 {
  (ink.distance_to(pointer) / F64(mm)).powi(2).log1p()
}

fn points_near(stroke: Stroke, pointer: Point) -> List<Size> {
  distances = stroke.points.map(point => point.distance_to(pointer))
  furthest = furthest_behind + (distances.min() else panic("a stroke has a point"))
  var near = List<Size>()
  for i, distance in distances {
    if distance <= furthest { near.push(i) }
  }

  near
}

fn likeliest(trails: [Trail]) -> List<Trail> {
  trails.sorted_by(trail => trail.misfit)[..min(trails.size, most_trails)]
}

// What the drag selects: the longest unbroken portion that it went along, or the whole of a ring
// that it went round.
pub fn Drag.portion(self, strokes: [Stroke]) -> Span {
  (track, trail) = @best(strokes)
  parts = merged(trail.earlier + [Span.between(track.stroke, trail.from, trail.at)])
  if track.is_ring and @has_gone_round(track, parts) { return track.whole() }

  longest = parts.max_by(part => track.length_of(part)) else panic("a trail has a part")
  Span.between(track.stroke, snap(longest.first, track.turns), snap(longest.last, track.turns))
}

// One that's back where it began may have left out more, where the ring's ends overlap.
fn Drag.has_gone_round(self, ring: Track, parts: [Span]) -> Bool {
  left_out = ring.length() - parts.sum(part => ring.length_of(part))
  is_back = @began.distance_to(@pointer) < F64(mm)
  left_out <= if is_back { 2.0 * ring_shortfall } else { ring_shortfall }
}

fn Drag.best(self, strokes: [Stroke]) -> (Track, Trail) {
  var best: (Size, Size) = (0, 0), least = F64.infinity()
  for i, Candidate { track, trails } in @candidates {
    for j, trail in trails {
      misfit =
        trail.misfit + end_weight * straying(strokes[track.stroke].points[trail.at], @pointer)
      if misfit < least { (best, least) = ((i, j), misfit) }
    }
  }

  (@candidates[best.0].track, @candidates[best.0].trails[best.1])
}

// Parts that meet or overlap become one.
fn merged(parts: [Span]) -> List<Span> {
  var whole = List<Span>()
  for part in parts.sorted_by(part => part.first) {
    if whole.last() is some(before) and part.first <= before.last + snap_points {
      whole[whole.size - 1] = Span { ..before, last: max(before.last, part.last) }
    } else {
      whole.push(part)
    }
  }

  whole
}

fn snap(point: Size, ends: [Size]) -> Size {
  ends.filter(end => (end - point).abs() <= snap_points).min_by(end => (end - point).abs())
    else point
}
