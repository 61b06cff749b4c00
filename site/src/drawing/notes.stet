// All that's written on a marked sheet.
import ../rules/critique { Reading, worst }
import ../rules/ghost { ghost }
import ../rules/ink { Bounds, Point }
import ../rules/midline { Stretch }
import ../rules/ruling { midline_y }
import ../rules/sheet { Sheet }
import ./tags { Room }
import ./wording { evidence, verdict }

const longest_caption = 24

pub type Kind = departure | remark

pub data Note {
  // What ties the tag on the sheet to the note beside it, such as "2".
  key mark: Text,
  kind: Kind,
  caption: Text,
  text: Text,
  // The ink that it's about, and where that belonged.
  points: List<Point>,
  ghost: List<Point> = [],
  space: Stretch? = none,
  tag: Bounds,
  // What the tag points at.
  focus: Point,
}

pub fn notes_for(sheet: Sheet, readings: [Reading]) -> List<Note> {
  spec marked = worst(readings)
  claim result.size == marked.size + sheet.marks.remarks.size
  claim every rank in 0..marked.size { result[rank].kind == :departure }

  // Each remark has a note, in order, with its own words on its own points.
  claim every position, remark in sheet.marks.remarks {
    note = result[marked.size + position]
    note.kind == :remark
      and note.text == remark.text
      and note.points == remark.span.points(sheet.strokes)
  }

  var room = Room(sheet.strokes), notes = List<Note>()
  for rank, reading in worst(readings) {
    points = sheet.marks.labels[reading.label].span.points(sheet.strokes)
    notes.push(Note {
      mark: "{rank + 1}",
      kind: :departure,
      caption: verdict(reading),
      text: evidence(reading),
      tag: place_tag(edit room, verdict(reading), focus(points, reading)),
      focus: focus(points, reading),
      points,
      ghost: ghost(sheet, readings, reading.label),
      space: reading.space(),
    })
  }

  for position, remark in sheet.marks.remarks {
    (points, caption) = (remark.span.points(sheet.strokes), opening_words(remark.text))
    middle = points[points.size / 2]
    tag = place_tag(edit room, caption, middle)
    notes.push(Note {
      mark: letters(position),
      kind: :remark,
      caption,
      text: remark.text,
      points,
      focus: middle,
      tag,
    })
  }

  notes
}

fn letters(position: Size) -> Text {
  last = "{Char(u8(Int('A') + position % 26))}"
  if position < 26 { last } else { letters(position / 26 - 1) + last }
}

expect letters(0) == "A" and letters(25) == "Z" and letters(27) == "AB"

fn opening_words(text: Str) -> Text {
  if text.size <= longest_caption { return text }
  "{text.first_bytes(longest_caption).cut_last(' ').0}…"
}

expect opening_words("Lovely. Make every oval like this one.") == "Lovely. Make every oval…"
expect opening_words("o".repeat(30)) == "o".repeat(24) + "…"

// A fault of height is at one end, and the others are pointed out at the middle.
fn focus(points: [Point], reading: Reading) -> Point {
  :height(reach) = reading.value else return points[points.size / 2]
  downward = points.sorted_by(point => point.y)
  downward[if reach.is_worse_at_top() { 0 } else { downward.size - 1 }]
}

fn place_tag(edit room: Room, caption: Str, near: Point) -> Bounds {
  // This is room for the mark, and for letters of a typical width.
  room.place(600 + 130 * caption.char_count(), near)
}

// The path from the edge of the tag to what it points at.
pub fn Note.leader(self) -> Text {
  (x, y) = (Int(@focus.x), Int(@focus.y))
  "M{x.clamp(@tag.left, @tag.right)} {y.clamp(@tag.top, @tag.bottom)}L{x} {y}"
}

// The path of a line with a tick at each end.
pub fn calipers(stretch: Stretch) -> Text {
  "M{stretch.left} {midline_y(stretch.line) - 70}v140m0 -70H{stretch.right}m0 -70v140"
}
