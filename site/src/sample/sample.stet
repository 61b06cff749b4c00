// Generates a learner's attempt at an address, with the slips that a learner makes.
import random { Rng }
import ../rules/ink { extent, mm, paper_width }
import ../rules/ruling { Line, Standard, degree, line_count }
import ../rules/sheet { Sheet }
import ./alphabet { Glyph, glyph }
import ./scribe { Letter, Scribe, unit }

const letter_space = 56 * unit
const word_space = 136 * unit

// That's along the midline. Loops lean out past its ends, and furthest in Spencerian.
const widest_line = 152 * mm
const flattest = Standard { slant_degrees: 52 }

const margin = 1 * mm

// `slips` is the percentage of letters that go plainly wrong, and `wobble` scales all the others.
pub table Writer | title: Str   | slips: Int | wobble: Int {
  beginner       | "A beginner" | 45         | 3
  improving      | "Improving"  | 20         | 2
  master         | "A master"   | 0          | 0
}

pub data Recipe {
  lines: List<Text>,
  writer: Writer,
  seed: Int,
  standard: Standard = Standard {},
  is_labelled: Bool = true,
} where lines.size <= line_count

// Says why this line can't be written, if it can't.
pub fn problem_with(text: Str) -> Text? {
  for letter in text.chars {
    if letter != ' ' and glyph(letter) is none { return "The sample hand has no “{letter}”." }
  }

  var rng = random.new(0)
  faultless = Recipe { lines: [], writer: :master, seed: 0, standard: flattest }
  fits = width_of(spell(text)) <= widest_line
    and moved_onto_paper(lay_out(spell(text), 0, faultless, edit rng)) is not none
  if fits { none } else { "That's too long for the envelope." }
}

pub fn generate(recipe: Recipe) -> Sheet {
  claim result.is_sealed

  var rng = random.new(recipe.seed), scribe = Scribe()
  for line, text in recipe.lines {
    for word in lay_out_to_fit(spell(text), line, recipe, edit rng) { scribe.write_word(word) }
  }

  var sheet = Sheet.sealed(scribe.strokes, recipe.standard)
  if recipe.is_labelled {
    for label in scribe.labels { sheet.label(label) }
  }

  sheet
}

fn spell(text: Str) -> List<List<Glyph>> {
  var words = List<List<Glyph>>()
  for word in text.words() {
    var glyphs = List<Glyph>()
    for letter in word.chars {
      glyphs.push(glyph(letter) else panic("the line wasn't checked"))
    }

    words.push(glyphs)
  }

  words
}

fn width_of(words: [List<Glyph>]) -> Int {
  letters = words.sum(word => word.sum(shape => shape.width * unit + letter_space) - letter_space)
  letters + (words.size - 1) * word_space
}

// A writer whose slips make a line too long for the paper begins it again.
fn lay_out_to_fit(
  words: [List<Glyph>],
  line: Line,
  recipe: Recipe,
  edit rng: Rng,
) -> List<List<Letter>> {
  for _ in 0..1000 {
    return moved_onto_paper(lay_out(words, line, recipe, edit rng)) else continue
  }

  panic("the line wasn't checked")
}

// Moves the words as little as will keep their ink within the margins, if anything will.
fn moved_onto_paper(words: [List<Letter>]) -> List<List<Letter>>? {
  xs = words.flat_map(word => word.flat_map(letter => letter.ink_xs()))
  if xs.is_empty() { return List<List<Letter>>() }
  (left, right) = extent(xs)
  if right - left > paper_width - 2 * margin { return none }
  shift = max(0, margin - left) + min(0, paper_width - margin - right)
  words.map(word => word.map(letter => Letter { ..letter, x: letter.x + shift }))
}

fn lay_out(words: [List<Glyph>], line: Line, recipe: Recipe, edit rng: Rng) -> List<List<Letter>> {
  var laid = List<List<Letter>>(), x = (paper_width - width_of(words)) / 2, drift = 0
  for word in words {
    var letters = List<Letter>()
    for shape in word {
      slip = next_slip(recipe.writer, drift, edit rng)
      drift += slip.shift
      slant = recipe.standard.slant() + slip.lean
      letters.push(Letter { glyph: shape, line, x: x + drift, slant, growth: slip.growth })
      x += shape.width * unit + letter_space
    }

    laid.push(letters)
    x += word_space - letter_space
  }

  laid
}

data Slip { lean: Int, growth: Int, shift: Int }

// A bad shift goes against the `drift` so far, so that a line never wanders off the paper.
fn next_slip(writer: Writer, drift: Int, edit rng: Rng) -> Slip {
  var slip = Slip {
    lean: writer.wobble * rng.between(-10, 10),
    growth: writer.wobble * rng.between(-15, 15),
    shift: writer.wobble * rng.between(-15, 15),
  }

  if rng.below(100) >= writer.slips { return slip }
  sign = if rng.chance(0.5) { 1 } else { -1 }
  match rng.below(3) {
    0 => slip.lean = 2 * degree + sign * rng.between(8 * degree, 11 * degree)
    1 => slip.growth = sign * rng.between(130, 220)
    else => slip.shift = (if drift > 0 { -1 } else { 1 }) * rng.between(160, 220)
  }

  slip
}
