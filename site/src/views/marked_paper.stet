// The notes as they're drawn on the paper.
import ../drawing/nib
import ../drawing/notes { Note, calipers }
import ../rules/ink { Bounds, Point, mm }
import ../rules/midline { Stretch }
import ../rules/sheet { Sheet }
import ./paper { Ink, Ruling }

// While `spotlit` is one note's mark, the others fade.
pub view NotesOnPaper(notes: [Note], spotlit: Text?, shows_ghosts: Bool = true) {
  <g class.spotlighting={notes.any(note => note.mark == spotlit)}>
    for note in notes {
      <g class="note {note.kind.name}" class.spotlit={note.mark == spotlit}>
        <Correction
          points={note.points}
          ghost={if shows_ghosts { note.ghost } else { [] }}
          space={note.space}
        />
        <path class="leader" d={note.leader()}/>
      </g>
    }
    for note in notes {
      <g class="note {note.kind.name}" class.spotlit={note.mark == spotlit}><Tag note={note}/></g>
    }
  </g>
}

view Correction(points: [Point], ghost: [Point], space: Stretch?) {
  <path class="wash" d={nib.centre_line(points)}/>
  if not ghost.is_empty() {
    <path class="ghost-stroke" d={nib.centre_line(ghost)} pathLength="1"/>
  }
  if space is some(stretch) { <path class="calipers" d={calipers(stretch)}/> }
}

view Tag(note: Note) {
  <g class="tag" transform="translate({note.tag.left} {note.tag.top})">
    <rect width={note.tag.width()} height={note.tag.height()} rx="220"/>
    <circle cx="220" cy="220" r="220"/>
    <text class="tag-mark" x="220" y="315">{note.mark}</text>
    <text class="tag-caption" x="510" y="315">{note.caption}</text>
  </g>
}

// A close look at one portion's ink.
pub view Loupe(sheet: Sheet, points: [Point], ghost: [Point] = [], space: Stretch? = none) {
  live frame = square_around(Bounds.around(points + ghost))

  <svg
    class="loupe"
    viewBox="{@frame.left} {@frame.top} {@frame.width()} {@frame.height()}"
    aria-hidden="true"
  >
    <Ruling slant={sheet.standard.slant()}/>
    <Ink strokes={sheet.strokes.filter(stroke => Bounds.around(stroke.points).overlaps(@frame))}/>
    <Correction points={points} ghost={ghost} space={space}/>
  </svg>
}

fn square_around(inner: Bounds) -> Bounds {
  (x, y) = (inner.middle_x(), inner.middle_y())
  reach = max(inner.width(), inner.height()) / 2 + 2 * mm
  Bounds { left: x - reach, top: y - reach, right: x + reach, bottom: y + reach }
}
