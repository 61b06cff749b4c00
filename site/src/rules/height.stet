// How a stem or an oval sits between the guides.
import ./ink { Bounds }
import ./ruling { Guide, Line, line_nearest }

// `above` is how far the end is above its guide, and is negative if it's below.
pub data End { guide: Guide, above: Int }

pub data Reach { line: Line, top: End, foot: End }

// The end at `y` is measured from one of these guides, and none of the others is nearer.
spec fn is_held_to_nearest(end: End, guides: [Guide], line: Line, y: Int) -> Bool {
  guides.has(end.guide)
    and end.above == end.guide.y(line) - y
    and every guide in guides { end.above.abs() <= (guide.y(line) - y).abs() }
}

// The page doesn't know which letter was meant, so each end is held to the nearest guide that such
// an end could be aiming for.
pub fn Reach.of(bounds: Bounds) -> Reach {
  claim result.line == line_nearest(bounds.middle_y())
  claim is_held_to_nearest(result.top, [:waist, :t_line, :ascender], result.line, bounds.top)
  claim is_held_to_nearest(result.foot, [:base, :descender], result.line, bounds.bottom)

  line = line_nearest(bounds.middle_y())
  Reach {
    line,
    top: nearest_end([:waist, :t_line, :ascender], line, bounds.top),
    foot: nearest_end([:base, :descender], line, bounds.bottom),
  }
}

fn nearest_end(guides: [Guide], line: Line, y: Int) -> End {
  ends = guides.map(guide => End { guide, above: guide.y(line) - y })
  ends.min_by(end => end.above.abs()) else panic("an end needs a guide to aim for")
}

pub fn Reach.is_worse_at_top(self) -> Bool { @top.above.abs() >= @foot.above.abs() }

pub fn Reach.worse_end(self) -> End {
  if @is_worse_at_top() { @top } else { @foot }
}

test "each end is held to its nearest guide, on its own line" {
  short = Reach.of(Bounds { left: 0, right: 0, top: 4750, bottom: 5420 })
  expect short.line == 1 and short.worse_end() == End { guide: :waist, above: -150 }

  long = Reach.of(Bounds { left: 0, right: 0, top: 550, bottom: 3200 })
  expect long.top == End { guide: :ascender, above: 50 }
  expect long.worse_end() == End { guide: :descender, above: 200 }
}

test "a top is never held to the baseline, nor a foot to the waist line" {
  expect Reach.of(Bounds { left: 0, right: 0, top: 2400, bottom: 3400 }).top
    == End { guide: :waist, above: -800 }
  expect Reach.of(Bounds { left: 0, right: 0, top: 600, bottom: 1600 }).foot
    == End { guide: :base, above: 800 }
}

test "an end that's halfway between two guides is held to the one nearer the small letters" {
  halfway = Reach.of(Bounds { left: 0, right: 0, top: 1350, bottom: 2900 })
  expect (halfway.top.guide, halfway.foot.guide) == (Guide.waist, Guide.base)
  expect Reach.of(Bounds { left: 0, right: 0, top: 850, bottom: 2400 }).top.guide == :t_line
}
