// Turns what the pointers do into strokes.
import ./ink { Point, Stroke }

const shortest_step = 25.0
const longest_step = 50.0

pub type Tool = stylus | touch | mouse

// A stroke whose pointer hasn't yet left the paper.
pub data WetStroke { pointer: Int, tool: Tool, stroke: Stroke }

pub type Pen { pub readonly wet: WetStroke? = none, has_seen_stylus: Bool = false }
  // Once a stylus is in use, a touch is the writer's palm, and leaves no ink.
  claim not (@has_seen_stylus and @wet?.tool == :touch)
  claim every method {
    if old @has_seen_stylus { @has_seen_stylus }
  }

pub fn Pen.new() -> Pen { Pen {} }

// A stylus takes over from a palm that landed first, and the palm's stroke is dropped.
pub fn Pen.press(edit self, pointer: Int, tool: Tool, at: Point) {
  claim @has_seen_stylus == (old @has_seen_stylus or tool == :stylus)
  spec is_palm = tool == :touch and (old @has_seen_stylus or old @wet is not none)
  claim if is_palm or (tool == :mouse and old @wet is some(wet) and wet.pointer != pointer) {
    @wet == old @wet
  } else {
    @wet == WetStroke { pointer, tool, stroke: Stroke { points: [at] } }
  }

  // Nothing but a stylus can cost another pointer its stroke.
  claim if tool != :stylus and old @wet is some(wet) and wet.pointer != pointer { @wet == wet }

  if tool == :touch and (@has_seen_stylus or @wet is not none) { return }
  if tool == :mouse and @wet is some(wet) and wet.pointer != pointer { return }
  @wet = WetStroke { pointer, tool, stroke: Stroke { points: [at] } }
  if tool == :stylus { @has_seen_stylus = true }
}

pub fn Pen.move(edit self, pointer: Int, to: Point) {
  // A palm that slides can't drag the stroke with it.
  claim if (old @wet)?.pointer != pointer { @wet == old @wet }

  if edit @wet is some(wet) and wet.pointer == pointer { extend(edit wet.stroke, to) }
}

// Ends the stroke and returns it, if it's this pointer's.
pub fn Pen.lift(edit self, pointer: Int) -> Stroke? {
  claim if old @wet is some(wet) and wet.pointer == pointer {
    result == wet.stroke and @wet is none
  } else {
    result is none and @wet == old @wet
  }

  if @wet?.pointer != pointer { return none }
  @wet.take()?.stroke
}

pub fn Pen.wipe(edit self) { @wet = none }

// The points are about evenly spaced, so that a quick stroke can be selected as finely as a slow
// one, and a pause has no weight in a measurement.
fn extend(edit stroke: Stroke, to: Point) {
  from = copy stroke.points[stroke.points.size - 1]
  distance = from.distance_to(to)
  if distance < shortest_step { return }

  steps = (distance / longest_step).ceil().to_int_clamped()
  for step in 1..=steps {
    share = F64(step) / F64(steps)
    x = F64(from.x) + share * F64(to.x - from.x)
    y = F64(from.y) + share * F64(to.y - from.y)
    stroke.points.push(
      Point.near(x, y, from.pressure + (to.pressure - from.pressure) * step / steps)
    )
  }
}
