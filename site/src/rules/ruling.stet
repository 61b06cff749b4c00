// The lines that are ruled on every sheet, and the standard that the writing is held to.
import json { Json }
import ./ink { mm }

pub const line_count = 3
pub const x_height = 8 * mm

const first_baseline = 24 * mm
const line_pitch = 30 * mm

// One of the lines of an address, counted from 0.
pub type Line = Int where 0 <= it < line_count

// `rise` is the guide's height above the baseline.
pub table Guide | title: Str       | rise: Int {
  ascender      | "ascender line"  | 18 * mm
  t_line        | "t line"         | 13 * mm
  waist         | "waist line"     | x_height
  base          | "baseline"       | 0
  descender     | "descender line" | -10 * mm
}

pub Guide is Json

// The guides that each end of a stem or an oval can aim for, from the small letters outward.
pub const top_guides: List<Guide> = [:waist, :t_line, :ascender]
pub const foot_guides: List<Guide> = [:base, :descender]

// The guides that the calligrapher has chosen for a portion. With none, an end's is the nearest.
pub data Aim is Json { top: Guide? = none, foot: Guide? = none }
  where top is not some(:base | :descender) and foot is not some(:waist | :t_line | :ascender)

pub fn Guide.y(self, line: Line) -> Int { first_baseline + line * line_pitch - @rise }

// Halfway up the small letters, where spacing is measured.
pub fn midline_y(line: Line) -> Int { Guide.base.y(line) - x_height / 2 }

pub fn line_nearest(y: Int) -> Line {
  (y - midline_y(0) + line_pitch / 2).floor_div(line_pitch).clamp(0, line_count - 1)
}

expect [0, 3499, 3500, 6499, 6500, 10_000].map(y => line_nearest(y)) == [0, 0, 1, 1, 2, 2]

// Angles are whole tenths of a degree up from the baseline, so 90 degrees is upright.
pub const degree = 10

// How far a line at this angle moves to the right for each unit that it rises.
pub fn run_per_rise(angle: Int) -> F64 { (90.0 - F64(angle) / F64(degree)).to_radians().tan() }

// How far each measure may stray before it's a departure.
pub table Strictness | title: Str | slant: Int | height: Int | spacing: Int {
  gentle             | "Gentle"   | 6 * degree | 120         | 160
  fair               | "Fair"     | 4 * degree | 70          | 100
  exacting           | "Exacting" | 2 * degree | 40          | 50
}

pub Strictness is Json

pub type SlantDegrees = Int where 45 <= it <= 95
pub type GapMillimetres = Int where 3 <= it <= 20

pub data Standard is Json {
  slant_degrees: SlantDegrees = 55,
  strictness: Strictness = :fair,
  // Bare paper that's at least this wide is a gap between words, even if nobody has marked it.
  word_gap_mm: GapMillimetres = 7,
}

pub fn Standard.slant(self) -> Int { @slant_degrees * degree }
