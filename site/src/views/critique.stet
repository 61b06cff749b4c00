// The last step: the marked sheet that goes back to the assistant.
import icons { Icon }
import extra/zoomable { Zoomable }
import ../drawing/notes { Note, notes_for }
import ../rules/comparison { Comparison }
import ../rules/critique { Reading, worst }
import ../state/desk
import ./gauges { Gauges }
import ./ledger { Ledger }
import ./marked_paper { Loupe, NotesOnPaper }
import ./paper { Paper }
import ./remarks { Remarks }
import ./sheet_bar { SheetBar }
import ./since_last_time { SinceLastTime }
import ./standard { SlantControls, StrictnessControls }
import ./write { TryAgainButton }

pub view CritiqueStep() {
  var spotlit: Text? = none
  var shows_ghosts = true

  live notes = notes_for(desk.sheet, desk.readings)
  live comparison = desk.earlier_try.map(earlier => Comparison.of(earlier, desk.sheet))

  <div class="table-top">
    <SheetBar>
      <label>
        <input type="checkbox" role="switch" checked={edit @shows_ghosts}/>"Ghost strokes"
      </label>
      <button class="ghost" on.click={Window.print()}><Icon name={icons.printer}/>"Print"</button>
    </SheetBar>
    <Zoomable label="The marked sheet" class="mount" most={4.0}>
      <Paper sheet={desk.sheet} aria-label="The writing, with its notes">
        <NotesOnPaper notes={@notes} spotlit={@spotlit} shows_ghosts={@shows_ghosts}/>
      </Paper>
    </Zoomable>
    <Gauges/>
    if @comparison is some(comparison) { <SinceLastTime comparison={comparison}/> }
  </div>
  <aside>
    <Departures
      notes={@notes.filter(note => note.kind == :departure)}
      new_departures={@comparison?.new_departures else []}
      spotlit={edit @spotlit}
    />
    <Remarks notes={@notes.filter(note => note.kind == :remark)} on.point={@spotlit = value}/>
    if desk.sheet.is_sealed { <TryAgainButton/> }
    <section class="controls">
      <h2>"The standard"</h2>
      <SlantControls/>
      <StrictnessControls/>
    </section>
  </aside>
  if not desk.readings.is_empty() { <Ledger/> }
}

// `notes` has one for each of the worst departures, in order.
view Departures(notes: [Note], new_departures: [Reading], edit spotlit: Text?) {
  live marked = worst(desk.readings)
  live total = desk.readings.count(reading => reading.departs())

  <section id="departures">
    <header class="with-value">
      <h2>"Worst departures"</h2>
      if @total > 0 { <small class="muted">"{notes.size} of {@total}"</small> }
    </header>
    if desk.readings.is_empty() {
      <p>"Nothing is measured until some stems or ovals are labelled."</p>
    } else if notes.is_empty() {
      <p>"None. All that's labelled is true to the standard."</p>
    } else {
      <p class="legend">
        <i class="strayed"></i>"What strayed"<i class="belonged"></i>"Where it belonged"
      </p>
      <ol class="notes">
        for rank, note in notes {
          <li
            class="departure"
            on.pointerenter={@spotlit = note.mark}
            on.pointerleave={@spotlit = none}
          >
            <span class="mark">{note.mark}</span>
            <div>
              <span>
                <b>{note.caption}</b>
                if @marked.get(rank) is some(reading) and new_departures.has(reading) {
                  <span class="badge warning">"New"</span>
                }
              </span>
              <small>{note.text}</small>
            </div>
            <Loupe sheet={desk.sheet} points={note.points} ghost={note.ghost} space={note.space}/>
          </li>
        }
      </ol>
    }
  </section>
}
