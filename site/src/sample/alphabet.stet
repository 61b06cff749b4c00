// A roundhand script for the samples. Its letters are upright here, and the scribe slants them. The
// baseline is at y = 0 and the waist line at 100.
//
// A path has SVG's M, L and C, and these words:
// - `stem` or `oval` says what the curves after it are, until the next M or `plain`.
// - `at X` moves the origin to X.
// - `exit` draws the join to the next letter.

// Where the join from the letter before arrives. An `arch` is met at its top, and `apart` not at
// all.
pub type Entry = side | arch | apart

pub data Glyph { entry: Entry, width: Int, path: Text }

fn side(width: Int, path: Str) -> Glyph { Glyph { entry: :side, width, path } }
fn arch(width: Int, path: Str) -> Glyph { Glyph { entry: :arch, width, path } }
fn apart(width: Int, path: Str) -> Glyph { Glyph { entry: :apart, width, path } }

// The basic strokes that the letters are built from.
const turn = "L 0,24 C 0,8 5,0 14,0"
const underturn = "M 0,100 stem {turn}"
const shoulder = "stem C -5,100 0,92 0,76"
const branch = "M 0,22 C 7,65 20,100 42,100"

const oval =
  "M 30,100 oval C 11,100 0,70 0,42 C 0,16 9,0 26,0 C 45,0 56,30 56,58 C 56,84 47,100 30,100"

const loop_up = "C 14,115 36,160 36,198 C 36,216 31,225 23,225 stem C 7,225 0,190 0,150"
const loop_down = "M 0,100 stem L 0,-55 C 0,-92 -7,-125 -23,-125 plain C -31,-125 -36,-116 -36,-100 C -36,-62 -14,-24 8,6"
const dot = "M 0,150 L 0,147"
const swash = "M 20,222 C 4,200 0,165 0,115 C 0,45 -8,0 -40,0 C -60,0 -70,18 -66,42"
const hood = "M -32,122 C -80,122 -82,225 8,225"
const roof = "M -42,160 C -80,160 -76,225 -28,225 C 10,225 40,205 76,228"
const curl = "M -44,165 C -66,180 -54,225 -22,225 C -6,225 0,210 0,185"
const ring = "M 62,225 C 20,225 0,160 0,100 C 0,40 16,0 46,0 C 84,0 104,70 104,135 C 104,185 92,212 72,212 C 48,212 38,170 44,120"

pub table glyph(letter: Char) -> Glyph? {
  'a'         => side(57, "{oval} at 57 {underturn} exit")
  'b'         => side(50, "{loop_up} {turn} plain C 38,0 52,50 48,100 C 44,76 52,64 66,64 exit")
  'c'         => side(36, "M 48,80 C 50,93 42,100 31,100 C 11,100 0,70 0,42 C 0,16 10,0 30,0 exit")
  'd'         => side(57, "{oval} at 57 M 0,162 stem {turn} exit")
  'e'         => side(36, "M 0,52 C 24,52 44,64 44,84 C 44,95 38,100 29,100 C 11,100 0,70 0,42 C 0,16 10,0 30,0 exit")
  'f'         => side(8, "{loop_up} L 0,-125 M -14,22 C -4,12 6,10 16,10 exit")
  'g'         => side(57, "{oval} at 57 {loop_down} exit")
  'h'         => side(56, "{loop_up} L 0,0 {branch} at 56 {shoulder} {turn} exit")
  'i'         => side(0, "{underturn} exit {dot}")
  'j'         => side(0, "{loop_down} exit {dot}")
  'k'         => side(48, "{loop_up} L 0,0 {branch} C 62,100 58,58 18,56 C 38,56 46,46 46,24 C 46,8 51,0 60,0 exit")
  'l'         => side(0, "{loop_up} {turn} exit")
  'm'         => arch(112, "{shoulder} L 0,0 {branch} at 56 {shoulder} L 0,0 {branch} at 112 {shoulder} {turn} exit")
  'n'         => arch(56, "{shoulder} L 0,0 {branch} at 56 {shoulder} {turn} exit")
  'o'         => side(56, "{oval} M 45,94 C 44,74 56,62 72,62 exit")
  'p'         => side(56, "M 0,100 stem L 0,-125 {branch} at 56 {shoulder} {turn} exit")
  'q'         => side(57, "{oval} at 57 M 0,100 stem L 0,-105 C 0,-118 4,-125 11,-125 plain C 34,-125 30,-40 4,0 exit")
  'r'         => side(36, "C 4,85 8,100 6,116 C 0,100 18,92 40,90 C 36,70 36,50 36,24 C 36,8 41,0 50,0 exit")
  's'         => side(36, "C 4,85 10,100 12,114 C 14,85 38,64 38,34 C 38,12 26,0 10,0 C -2,0 -10,8 -10,20 M 14,0 L 36,1 exit")
  't'         => side(0, "M 0,162 stem {turn} exit M -22,120 L 30,120")
  'u'         => side(56, "{underturn} plain C 36,0 46,30 56,68 at 56 {underturn} exit")
  'v'         => arch(50, "{shoulder} {turn} plain C 38,0 52,50 48,100 C 44,76 52,64 66,64 exit")
  'w'         => side(106, "{underturn} plain C 36,0 46,30 56,68 at 56 {underturn} plain C 38,0 52,50 48,100 C 44,76 52,64 66,64 exit")
  'x'         => arch(40, "C 16,100 16,0 52,0 exit M -8,0 L 46,100")
  'y'         => arch(56, "{shoulder} {turn} plain C 36,0 46,30 56,68 at 56 {loop_down} exit")
  'z'         => arch(30, "C 34,104 32,30 -4,8 C 22,14 30,-14 28,-50 C 26,-95 14,-125 -2,-125 C -30,-125 -10,-44 38,6 exit")
  'A'         => apart(130, "M 2,42 C -2,16 8,0 26,0 C 70,0 86,150 130,225 at 130 stem {turn} exit M -76,84 C -50,96 -20,80 12,92")
  'B'         => apart(135, "at 68 {swash} {hood} C 46,225 62,205 62,178 C 62,148 44,128 22,126 C 56,128 78,100 78,60 C 78,22 62,0 42,0 C 26,0 18,14 22,36")
  'C'         => apart(84, "M -10,205 C -8,170 20,148 52,148 C 84,148 100,175 100,200 C 100,216 90,225 76,225 C 35,225 12,160 12,90 C 12,30 30,0 64,0 exit")
  'D'         => apart(140, "at 58 M 18,205 C 4,185 0,150 0,110 C 0,40 -10,0 -38,0 C -60,0 -60,26 -38,26 C -15,26 5,0 35,0 C 75,0 92,60 92,120 C 92,190 62,225 10,225 C -80,225 -84,122 -34,122")
  'E'         => apart(76, "M 84,178 C 100,195 92,225 66,225 C 14,225 6,136 62,130 C 22,134 0,96 0,58 C 0,20 22,0 56,0 exit")
  'F'         => apart(72, "at 68 {swash} {roof} M -28,108 C -10,120 16,106 38,118")
  'G'         => apart(100, "M -10,205 C -8,170 20,148 52,148 C 84,148 100,175 100,200 C 100,216 90,225 76,225 C 35,225 12,160 12,90 C 12,34 26,6 50,6 C 76,6 92,44 100,84 at 100 {loop_down} exit")
  'H'         => apart(138, "at 68 {curl} L 0,115 C 0,45 -8,0 -40,0 C -60,0 -70,18 -66,42 M -14,84 C 20,96 50,104 70,122 at 138 C 20,140 36,170 36,198 C 36,216 31,225 23,225 stem C 7,225 0,190 0,150 {turn} exit")
  'I'         => apart(72, "at 68 M -28,120 C -66,130 -44,216 20,222 {swash}")
  'J'         => apart(60, "at 60 M -20,96 C -70,110 -56,225 0,225 stem L 0,-55 C 0,-92 -7,-125 -23,-125 plain C -52,-125 -36,-50 8,6 exit")
  'K'         => apart(130, "at 68 {curl} L 0,115 C 0,45 -8,0 -40,0 C -60,0 -70,18 -66,42 M 92,218 C 56,245 56,130 2,120 C 64,130 30,0 78,0 exit")
  'L'         => apart(112, "at 56 M -44,190 C -36,160 -10,146 18,146 C 74,146 80,225 44,225 C 12,225 4,170 2,110 C 0,40 -10,0 -38,0 C -60,0 -60,26 -38,26 C -12,26 16,0 54,0 exit")
  'M'         => apart(176, "M 2,42 C -2,16 8,0 24,0 C 60,0 70,150 98,225 stem L 98,0 plain L 176,225 at 176 stem {turn} exit")
  'N'         => apart(152, "M 2,42 C -2,16 8,0 24,0 C 58,0 62,150 76,225 C 86,150 104,70 124,0 C 138,110 142,225 180,225 C 188,225 194,220 196,212")
  'O'         => apart(92, "{ring}")
  'P'         => apart(72, "at 68 {swash} {hood} C 50,225 70,202 70,170 C 70,130 46,106 18,112")
  'Q'         => apart(108, "{ring} M 14,22 C 50,50 70,-8 112,-8 exit")
  'R'         => apart(130, "at 68 {swash} {hood} C 46,225 62,205 62,178 C 62,144 38,122 6,120 C 64,126 30,0 78,0 exit")
  'S'         => apart(102, "M 4,96 C 60,120 104,165 104,202 C 104,217 96,225 84,225 C 62,225 52,200 56,170 C 60,135 100,105 100,58 C 100,20 76,0 46,0 C 16,0 -2,20 2,48")
  'T'         => apart(72, "at 68 {swash} {roof}")
  'U'         => apart(136, "at 54 {curl} L 0,56 C 0,20 8,0 26,0 C 54,0 72,60 82,120 at 136 M 0,225 stem {turn} exit")
  'V'         => apart(106, "at 54 {curl} L 4,0 C 50,70 56,225 104,225")
  'W'         => apart(176, "at 54 {curl} L 2,0 L 72,225 stem L 72,0 plain C 118,70 124,225 172,225")
  'X'         => apart(112, "at 40 M -40,175 C -50,205 -36,225 -16,225 C 40,225 10,0 82,0 exit M 92,225 C 50,215 10,10 -38,0")
  'Y'         => apart(128, "at 54 {curl} L 0,120 C 0,90 8,72 24,72 C 48,72 64,115 74,165 at 128 M 0,225 stem L 0,-55 C 0,-92 -7,-125 -23,-125 plain C -52,-125 -36,-50 8,6 exit")
  'Z'         => apart(112, "M 22,170 C 0,190 14,225 44,225 C 70,225 90,208 118,225 C 84,160 56,0 16,0 C -4,0 -4,26 18,26 C 44,26 72,0 110,0 exit")
  '0'         => apart(60, "M 34,162 oval C 10,162 0,115 0,72 C 0,28 10,0 30,0 C 54,0 64,47 64,90 C 64,134 54,162 34,162")
  '1'         => apart(0, "M -32,116 L 0,162 stem L 0,0")
  '2'         => apart(50, "M 6,112 C -6,170 62,180 60,122 C 58,76 10,48 -2,0 C 20,20 44,-14 66,14")
  '3'         => apart(50, "M 6,138 C 26,186 96,150 22,92 C 80,92 70,0 26,0 C 8,0 -2,12 0,30")
  '4'         => apart(58, "M 46,162 L -8,36 L 74,36 M 48,162 stem L 48,0")
  '5'         => apart(50, "M 62,162 L 12,160 L 8,92 C 76,126 78,0 26,0 C 8,0 -2,12 0,30")
  '6'         => apart(50, "M 56,150 C 24,186 0,120 0,64 C 0,22 10,0 30,0 C 72,0 76,130 2,74")
  '7'         => apart(46, "M -4,138 L 2,162 C 22,150 42,152 62,162 C 36,110 22,60 18,0")
  '8'         => apart(50, "M 34,162 C -4,162 2,112 30,86 C 70,52 66,0 30,0 C -10,0 -8,58 30,86 C 64,112 68,162 34,162")
  '9'         => apart(50, "M 60,92 C -12,30 -14,162 32,162 C 54,162 62,136 62,98 C 62,40 38,-24 4,14")
  '&'         => apart(100, "M 104,104 C 90,40 66,0 34,0 C -12,0 -8,62 36,96 C 74,124 70,162 48,162 C 2,162 50,0 104,0")
  '-'         => apart(16, "M -8,56 L 28,56")
  '.'         => apart(0, "M 0,5 L 0,2")
  ','         => apart(0, "M 0,10 C 6,0 4,-16 -4,-28")
  '\'' or '’' => apart(0, "M 0,205 C 6,195 4,179 -4,167")
  else        => none
}
