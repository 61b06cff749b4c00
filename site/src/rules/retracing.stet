// Guesses which ink retraces each portion that was labelled on the earlier try: the nearby run of a
// stroke that's most like it in shape.
import ./counterparts { furthest_counterpart }
import ./geometry { Track, distances_along, turns }
import ./ink { Bounds, Point, Span, Stroke, mm }
import ./midline { Place }
import ./outline { Outline }
import ./sheet { Label, Sheet }

// A run's misfit may be this share of the portion's size, from corner to corner.
const loosest_fit = 1.0 / 7.0

// A stroke has to go this much further than the earlier one did to undo her trimming.
const least_growth = mm / 2

// A stroke that carries on further than this from an oval has become something else, as in a "d".
const most_oval_growth = 3 * mm

// The earlier labels, on the ink that retraces them. It takes no notice of this sheet's own labels,
// so one whose ink is taken doesn't move to the ink beside it.
pub fn retraced(earlier: Sheet, sheet: Sheet) -> List<Label> {
  claim every label in result {
    earlier.marks.labels.any(source => could_come_from(label, source, earlier, sheet))
  }

  candidates = List.filled_by(sheet.strokes.size, number => Candidate.of(sheet.strokes, number))
  var guesses = List<Guess>()
  for position in 0..earlier.marks.labels.size {
    invariant every guess in guesses { is_sound(guess, earlier, sheet) }

    guesses.append(guesses_for(position, earlier, sheet, candidates))
  }

  var taken = List<Guess>(), placed = Set<Size>()
  for guess in guesses.sorted_by(guess => (guess.cost, guess.left)) {
    invariant every other in taken { is_sound(other, earlier, sheet) }

    if placed.has(guess.source) { continue }
    if taken.any(other => other.label.span.clashes_with(guess.label.span)) { continue }
    placed.add(guess.source)
    taken.push(guess)
  }

  taken.sorted_by(guess => guess.source).map(guess => guess.label)
}

// It has the earlier label's part and guides, and its place is on that line and within 3 mm.
pub spec fn could_come_from(label: Label, source: Label, earlier: Sheet, sheet: Sheet) -> Bool {
  if not label.span.fits(sheet.strokes) { return false }
  from = Place.of(source.span.points(earlier.strokes), sheet.standard.slant())
  to = Place.of(label.span.points(sheet.strokes), sheet.standard.slant())
  label.part == source.part
    and label.aim == source.aim
    and from.line == to.line
    and (from.x - to.x).abs() <= 3 * mm
}

// `source` is the position of the earlier label.
data Guess { source: Size, label: Label, cost: Int, left: Int }

spec fn is_sound(guess: Guess, earlier: Sheet, sheet: Sheet) -> Bool {
  source = earlier.marks.labels.get(guess.source) else return false
  could_come_from(guess.label, source, earlier, sheet)
}

fn guesses_for(
  position: Size,
  earlier: Sheet,
  sheet: Sheet,
  candidates: [Candidate],
) -> List<Guess> {
  claim every guess in result { is_sound(guess, earlier, sheet) }

  source = earlier.marks.labels[position]
  points = source.span.points(earlier.strokes)
  slant = sheet.standard.slant()
  (bounds, outline, place) = (Bounds.around(points), Outline.of(points), Place.of(points, slant))
  allowed = loosest_fit * F64(bounds.width()).hypot(F64(bounds.height()))
  source_stroke = earlier.strokes[source.span.stroke]
  source_tips = tips(source_stroke, turns(source_stroke), source.span)
  is_whole_oval = source.part == :oval and points.size == source_stroke.points.size

  var guesses = List<Guess>()
  for candidate in candidates {
    stroke = sheet.strokes[candidate.track.stroke]
    for run in candidate.runs_near(stroke, points, is_whole_oval) {
      ink = run.points(sheet.strokes)
      rise = (Bounds.around(ink).middle_y() - bounds.middle_y()).abs()
      if rise > furthest_counterpart { continue }

      span = to_own_ends(run, tips(stroke, candidate.track.turns, run), source, source_tips)
      found = Place.of(span.points(sheet.strokes), slant)
      distance = (found.x - place.x).abs()
      if found.line != place.line or distance > furthest_counterpart { continue }

      misfit = outline.misfit(Outline.of(ink), source.part == :oval)
      if misfit > allowed { continue }
      guesses.push(Guess {
        source: position,
        label: Label { ..source, span },
        cost: misfit.round().to_int_clamped() + cost_of_straying(distance, rise),
        left: min(found.x, place.x),
      })
    }
  }

  guesses
}

// Being 1 mm out of place is as bad as 0.1 mm of misfit, and 3 mm is as bad as 0.9.
fn cost_of_straying(across: Int, up: Int) -> Int { (across * across + up * up) / (10 * mm) }

// A stroke that may retrace some portions. `boxes` are around its ink, from each turn to the next.
data Candidate { track: Track, boxes: List<Bounds> }

fn Candidate.of(strokes: [Stroke], number: Size) -> Candidate {
  track = Track.of(strokes, number)
  (points, ends) = (strokes[number].points, track.turns)
  boxes = List.filled_by(ends.size - 1, i => Bounds.around(points[ends[i]..ends[i + 1] + 1]))
  Candidate { track, boxes }
}

// The runs that might retrace a portion. Each begins and ends at a turn, or where the stroke passes
// an end of the portion, and is at most twice as long as that, with 3 mm to spare.
fn Candidate.runs_near(self, stroke: Stroke, portion: [Point], is_whole_oval: Bool) -> List<Span> {
  nearby = Bounds.around(portion).widened(furthest_counterpart)
  var found = Set<Size>()
  for i, box in @boxes {
    if not box.overlaps(nearby) { continue }
    (first, last) = (@track.turns[i], @track.turns[i + 1])
    for end in [portion[0], portion[portion.size - 1]] {
      found.add(best_between(first, last, at => -stroke.points[at].distance_to(end)))
    }

    found.add(first)
    found.add(last)
  }

  if found.is_empty() { return [] }

  // A ring is taken whole, as a click takes it, since it may begin anywhere.
  if is_whole_oval and @track.is_ring { return [@track.whole()] }
  stops = found.keys().sorted()
  longest = 2.0 * distances_along(portion)[portion.size - 1] + F64(furthest_counterpart)
  var runs = List<Span>()
  for i, first in stops {
    for last in stops[i + 1..] {
      run = Span { stroke: @track.stroke, first, last }
      if @track.length_of(run) > longest { break }
      runs.push(run)
    }
  }

  runs
}

fn best_between(first: Size, last: Size, score: fn(Size) -> F64) -> Size {
  var best = first
  for at in first + 1..=last {
    if score(at) > score(best) { best = at }
  }

  best
}

// The point where the stroke stops rising or falling, beyond one end of a portion. `height` is how
// far out that is, upward from a top and downward from a foot, and `gain` is how far past the box.
data Tip { point: Size, is_top: Bool, height: Int, gain: Int }

fn tips(stroke: Stroke, ends: [Size], span: Span) -> List<Tip> {
  bounds = Bounds.around(stroke.points[span.first..span.last + 1])
  before = ends[ends.partition_point(turn => turn <= span.first) - 1]
  after = ends[ends.partition_point(turn => turn < span.last)]
  [tip(stroke, span.first, before, bounds), tip(stroke, span.last, after, bounds)]
}

fn tip(stroke: Stroke, end: Size, turn: Size, bounds: Bounds) -> Tip {
  from = stroke.points[end]
  is_top = from.y < bounds.middle_y()
  (outward, edge) = if is_top { (-1, bounds.top) } else { (1, bounds.bottom) }

  // Going further costs a little, so that a tail that's nearly level isn't taken in.
  point = best_between(min(end, turn), max(end, turn), at => {
    F64(outward * stroke.points[at].y) - stroke.points[at].distance_to(from) / 8.0
  })

  height = outward * stroke.points[point].y
  Tip { point, is_top, height, gain: height - outward * edge }
}

// A taller stem or oval isn't cut to the earlier one's height.
fn to_own_ends(run: Span, own: [Tip], source: Label, source_tips: [Tip]) -> Span {
  var span = run
  for tip in own {
    if source.part == :join or tip.gain <= 0 { continue }
    if source.part == :oval and tip.gain > most_oval_growth { continue }
    was_trimmed = source_tips.any(
      was => was.is_top == tip.is_top and was.gain > 0 and tip.height < was.height + least_growth
    )

    if not was_trimmed {
      span = Span { ..span, first: min(span.first, tip.point), last: max(span.last, tip.point) }
    }
  }

  span
}
