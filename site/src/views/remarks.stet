// The calligrapher's own words.
import icons { Icon }
import ../drawing/notes { Note }
import ../rules/sheet { Remark }
import ../state/desk
import ../state/marking
import ../state/unfinished
import ./marked_paper { Loupe }

pub view RemarkForm() {
  // The focus leaves the field afterward, so that the shortcuts work again.
  fn pin() {
    marking.pin_draft()
    Window.focus("selected")
  }

  <form class="remark-form" on.submit={pin()}>
    <input
      id="remark"
      aria-label="Your remark"
      placeholder="Your remark on this portion"
      autocomplete="off"
      value={unfinished.remark}
      on.input={unfinished.set_remark(value)}
    />
    <button disabled={unfinished.remark.is_blank()}><Icon name={icons.pin}/>"Pin"</button>
  </form>
}

// `notes` has one for each of the sheet's remarks. `on.point` gets the mark of the one that's under
// the pointer.
pub view Remarks(notes: [Note], on.point: Text?) {
  <section id="remarks">
    <h2>"Remarks"</h2>
    if notes.is_empty() {
      <p>"There are none yet. While labelling, select any ink to pin one to it."</p>
    }
    <ol class="notes" tabindex="-1">
      for i, remark in desk.sheet.marks.remarks {
        note = notes.get(i) else continue
        <li class="remark" on.pointerenter={on.point(note.mark)} on.pointerleave={on.point(none)}>
          <span class="mark">{note.mark}</span>
          <RemarkText remark={remark} mark={note.mark}/>
          <Loupe sheet={desk.sheet} points={note.points}/>
        </li>
      }
    </ol>
  </section>
}

view RemarkText(remark: Remark, mark: Str) {
  fn begin() {
    unfinished.set_rewording(remark.id, remark.text)
    Window.focus("reword-{mark}")
  }

  fn end() { unfinished.end_rewording(remark.id) }

  fn save() {
    marking.reword_remark(remark.id, unfinished.rewordings.get(remark.id) else return)
    end()
  }

  <div>
    if unfinished.rewordings.get(remark.id) is some(text) {
      <form on.submit={save()} on.keydown.escape={end()}>
        <input
          id="reword-{mark}"
          aria-label="Remark {mark}"
          autocomplete="off"
          value={text}
          on.input={unfinished.set_rewording(remark.id, value)}
        />
        <span class="note-buttons">
          <button class="link" disabled={text.is_blank()}>"Save"</button>
          <button class="link" type="button" on.click={end()}>"Cancel"</button>
        </span>
      </form>
    } else {
      <q>{remark.text}</q>
      <span class="note-buttons">
        <button class="link" aria-label="Reword remark {mark}" on.click={begin()}>"Reword"</button>
        <button
          class="link"
          aria-label="Remove remark {mark}"
          on.click={marking.remove_remark(remark.id)}
        >
          "Remove"
        </button>
      </span>
    }
  </div>
}
