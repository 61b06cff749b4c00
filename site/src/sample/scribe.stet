// Follows the alphabet's paths with a pen, and notes which points make up each stem, oval and join.
import vectors { Vec2, vec2 }
import ../rules/ink { Point, Span, Stroke, paper_width }
import ../rules/ruling { Guide, Line, run_per_rise, x_height }
import ../rules/sheet { Label, Part }
import ./alphabet { Glyph }

// The length on paper of one of the alphabet's units.
pub const unit = x_height / 100

const point_spacing = 45.0

// Where the pen is, before that's rounded to a point on the paper.
type Location = Vec2<F64>

// A letter as it's to be written. `x` is its left edge on the midline, and `growth` raises its top.
pub data Letter { glyph: Glyph, line: Line, x: Int, slant: Int, growth: Int = 0 }

fn Letter.locate(self, x: Int, y: Int) -> Location {
  rise = F64(y * unit + @growth * y.clamp(0, 100) / 100)
  run = (rise - F64(x_height / 2)) * run_per_rise(@slant)
  vec2(F64(@x + x * unit) + run, F64(Guide.base.y(@line)) - rise)
}

// Where its ink would go, even if that's off the paper. It's tried out in the middle to find that.
pub fn Letter.ink_xs(self) -> List<Int> {
  middle = paper_width / 2
  var scribe = Scribe()
  scribe.write_word([Letter { ..self, x: middle }])
  scribe.strokes.flat_map(stroke => stroke.points.map(point => point.x - middle + @x))
}

pub type Scribe {
  pub readonly strokes: List<Stroke> = [],
  pub readonly labels: List<Label> = [],
  at: Location = vec2(0.0, 0.0),
  is_joining: Bool = false,
  // What's being drawn, and the point of the latest stroke at which it began.
  open_part: (Part, Size)? = none,
}

pub fn Scribe.new() -> Scribe { Scribe {} }

pub fn Scribe.write_word(edit self, word: [Letter]) {
  for i, letter in word {
    if not @is_joining and letter.glyph.entry != :apart {
      @move_to(letter.locate(-44, if letter.glyph.entry == :arch { 40 } else { 4 }))
      @join_to(letter)
    }

    @is_joining = false
    @write_letter(letter, word.get(i + 1))
  }
}

fn Scribe.write_letter(edit self, letter: Letter, next: Letter?) {
  words = letter.glyph.path.words().list()

  // A letter that carries on from its join has to go back there, if the pen left to dot an "i".
  carries_on = letter.glyph.entry != :apart and words[0] != "M"
  if carries_on and @at != letter.entry() { @move_to(letter.entry()) }

  var origin = 0
  for i, word in words {
    match word {
      "M" => @move_to(read_location(letter, origin, words[i + 1]))
      "L" => @line_to(read_location(letter, origin, words[i + 1]))
      "C" => {
        locations = words[i + 1..i + 4].map(pair => read_location(letter, origin, pair))
        @curve_to(locations[0], locations[1], locations[2])
      }
      "at" => origin = number(words[i + 1])
      "exit" => @exit(letter, next)
      "stem" | "oval" | "plain" => @begin(Part.from_name(word))
      else => {}
    }
  }

  @begin(none)
}

fn read_location(letter: Letter, origin: Int, pair: Str) -> Location {
  (x, some(y)) = pair.cut(',') else panic("the alphabet has a point with no comma")
  letter.locate(origin + number(x), number(y))
}

fn number(text: Str) -> Int { text.to_int() else panic("the alphabet has a bad number") }

fn Scribe.exit(edit self, letter: Letter, next: Letter?) {
  if next is some(neighbour) and neighbour.glyph.entry != :apart {
    @begin(:join)
    @join_to(neighbour)
    @is_joining = true
  } else {
    @begin(none)
    is_low = @at.y > letter.locate(0, 50).y
    @sweep_to(letter.locate(letter.glyph.width + 40, if is_low { 36 } else { 80 }))
  }
}

fn Letter.entry(self) -> Location {
  if @glyph.entry == :arch { @locate(-14, 100) } else { @locate(0, 72) }
}

fn Scribe.join_to(edit self, letter: Letter) {
  end = letter.entry()
  if letter.glyph.entry == :side { return @sweep_to(end) }
  level = vec2(F64(24 * unit), 0.0)
  @curve_to(@at + level, end - level, end)
}

// A hairline that sets off level and curves upward.
fn Scribe.sweep_to(edit self, end: Location) {
  way = end - @at
  @curve_to(@at + way.times(vec2(0.3, 0.0)), @at + way.times(vec2(0.66, 0.45)), end)
}

// Ends the part that's being drawn, if any, and begins another.
fn Scribe.begin(edit self, next: Part?) {
  stroke = @strokes.last() else return
  here = stroke.points.size - 1
  if @open_part is some((part, first)) {
    @labels.push(Label { span: Span.between(@strokes.size - 1, first, here), part })
  }

  @open_part = if next is some(part) { (part, here) } else { none }
}

fn Scribe.move_to(edit self, location: Location) {
  @begin(none)
  @strokes.push(Stroke { points: [Point.near(location.x, location.y)] })
  @at = location
}

fn Scribe.line_to(edit self, end: Location) {
  @curve_to(@at.mix(end, 0.33), @at.mix(end, 0.67), end)
}

// A cubic Bézier curve.
fn Scribe.curve_to(edit self, first: Location, second: Location, end: Location) {
  start = replace(edit @at, end)
  length = (first - start).length() + (second - first).length() + (end - second).length()
  steps = (length / point_spacing).ceil().to_int_clamped(1, 1000)
  for step in 1..=steps {
    t = F64(step) / F64(steps)
    middle = first.mix(second, t)
    location = start.mix(first, t).mix(middle, t).mix(middle.mix(second.mix(end, t), t), t)
    @strokes[@strokes.size - 1].points.push(Point.near(location.x, location.y))
  }
}
