// How a stem or an oval sits between the guides.
import ./ink { Bounds }
import ./ruling { Aim, Guide, Line, foot_guides, line_nearest, top_guides }

// `above` is how far the end is above its guide, and is negative if it's below.
pub data End { guide: Guide, above: Int }

pub data Reach { line: Line, top: End, foot: End }

// The end at `y` is measured from one of these guides, and none of the others is nearer.
spec fn is_held_to_nearest(end: End, guides: [Guide], line: Line, y: Int) -> Bool {
  guides.has(end.guide)
    and end.above == end.guide.y(line) - y
    and every guide in guides { end.above.abs() <= (guide.y(line) - y).abs() }
}

// The page doesn't know which letter was meant, so unless it has been told an end's guide, that's
// the nearest that such an end could be aiming for.
pub fn Reach.of(bounds: Bounds, aim: Aim = Aim {}) -> Reach {
  claim result.line == line_nearest(bounds.middle_y())
  claim if aim.top is some(guide) {
    result.top.guide == guide and result.top.above == guide.y(result.line) - bounds.top
  } else {
    is_held_to_nearest(result.top, [:waist, :t_line, :ascender], result.line, bounds.top)
  }

  claim if aim.foot is some(guide) {
    result.foot.guide == guide and result.foot.above == guide.y(result.line) - bounds.bottom
  } else {
    is_held_to_nearest(result.foot, [:base, :descender], result.line, bounds.bottom)
  }

  line = line_nearest(bounds.middle_y())
  Reach {
    line,
    top: end_at(bounds.top, line, aim.top, top_guides),
    foot: end_at(bounds.bottom, line, aim.foot, foot_guides),
  }
}

fn end_at(y: Int, line: Line, chosen: Guide?, guides: [Guide]) -> End {
  if chosen is some(guide) { return End { guide, above: guide.y(line) - y } }
  ends = guides.map(guide => End { guide, above: guide.y(line) - y })
  ends.min_by(end => end.above.abs()) else panic("an end needs a guide to aim for")
}

pub fn Reach.is_worse_at_top(self) -> Bool { @top.above.abs() >= @foot.above.abs() }

pub fn Reach.worse_end(self) -> End {
  if @is_worse_at_top() { @top } else { @foot }
}

test "each end is held to its nearest guide, on its own line" {
  short = Reach.of(Bounds { left: 0, right: 0, top: 4750, bottom: 5420 })
  expect short.line == 1 and short.worse_end() == End { guide: :waist, above: -150 }

  long = Reach.of(Bounds { left: 0, right: 0, top: 550, bottom: 3200 })
  expect long.top == End { guide: :ascender, above: 50 }
  expect long.worse_end() == End { guide: :descender, above: 200 }
}

test "a top is never held to the baseline, nor a foot to the waist line" {
  expect Reach.of(Bounds { left: 0, right: 0, top: 2400, bottom: 3400 }).top
    == End { guide: :waist, above: -800 }
  expect Reach.of(Bounds { left: 0, right: 0, top: 600, bottom: 1600 }).foot
    == End { guide: :base, above: 800 }
}

test "an end that's halfway between two guides is held to the one nearer the small letters" {
  halfway = Reach.of(Bounds { left: 0, right: 0, top: 1350, bottom: 2900 })
  expect (halfway.top.guide, halfway.foot.guide) == (Guide.waist, Guide.base)
  expect Reach.of(Bounds { left: 0, right: 0, top: 850, bottom: 2400 }).top.guide == :t_line
}
