// The second step, in which the calligrapher picks out the parts of the writing.
import icons { Icon }
import page
import ../drawing/notes { notes_for }
import ../drawing/wording
import ../rules/critique { Measure }
import ../rules/ruling { Standard }
import ../rules/sheet { Part }
import ../rules/word_gaps { found_gaps }
import ../state/desk
import ../state/marking
import ../state/sitting
import ./aim { AimControls }
import ./label_buttons { LabelButtons }
import ./label_paper { LabelPaper }
import ./marked_paper { NotesOnPaper }
import ./paper { Slider }
import ./remarks { RemarkForm, Remarks }
import ./sheet_bar { SheetBar }

pub view LabelStep() {
  var spotlit: Text? = none

  // Selecting changes the height of the panels, and a page that got shorter would scroll under the
  // pointer. So it's propped open, down to where the window was at the latest press.
  var scrolled = 0.0

  live remarks = notes_for(desk.sheet, [])

  fn prop_open() {
    if page.rect("html") is some(whole) { @scrolled = -whole.y }
  }

  <div class="prop" style.top="{@scrolled}px"></div>
  <div class="table-top">
    <SheetBar>
      <button class="ghost" disabled={not marking.can_undo} on.click={marking.step_back()}>
        <Icon name={icons.undo_2}/>"Undo"
      </button>
      <button class="ghost" disabled={not marking.can_redo} on.click={marking.step_forward()}>
        <Icon name={icons.redo_2}/>"Redo"
      </button>
    </SheetBar>
    <Slider>
      <LabelPaper key={sitting.number} on.press={prop_open()}>
        <NotesOnPaper notes={@remarks} spotlit={@spotlit}/>
      </LabelPaper>
    </Slider>
    <LabelButtons/>
  </div>
  <aside>
    <section id="selected" tabindex="-1">
      <Selected/>
      if marking.selected_aim is some(aim) { <AimControls aim={aim}/> }
      if marking.selected_span is not none { <RemarkForm/> }
    </section>
    <Tally/>
    if not @remarks.is_empty() { <Remarks notes={@remarks} on.point={@spotlit = value}/> }
    <button class="primary" on.click={desk.go_to(:critique)}>
      "See the critique"<Icon name={icons.arrow_right}/>
    </button>
  </aside>
}

view Selected() {
  live position = desk.sheet.marks.labels.find_where(label => label.span == marking.selected_span)

  if @position is some(position) {
    <Measurements label={position}/>
  } else if marking.selected_span is not none {
    <h2>"A portion of a stroke"</h2>
    <p>
      "Label it with the buttons under the paper. Take in a stem from its top to its foot, since its height is that of what you select."
    </p>
  } else if marking.is_matched_selected {
    <h2>"The space to match"</h2>
    <p>"Every other letter space is held to its width. Press M again to go back to the median."</p>
  } else if marking.selected_gap is not none {
    <h2>"A word gap"</h2>
    <p>"No letter space is counted across it."</p>
  } else if marking.selected_place is not none {
    <h2>"Bare paper"</h2>
    <p>"If one word ends here and another begins, mark it as a word gap."</p>
    if marking.selected_space is some(space) {
      <p>
        "This space is {wording.millimetres(space.width())}. Match it to hold the others to that."
      </p>
    }
  } else if desk.sheet.strokes.is_empty() {
    <h2>"Nothing to label yet"</h2>
    <p>"Write on this sheet first, or open a sample."</p>
  } else {
    <h2>"Pick out a stroke"</h2>
    <p>
      "Click a stroke to select it from turn to turn, or drag along it for just the part you want. Click between words to mark a gap, or between letters to match their space."
    </p>
  }
}

view Measurements(label: Size) {
  part = desk.sheet.marks.labels.get(label)?.part else return

  <h2>"This {part.name}"</h2>
  if part == :join {
    <p>
      "It has no slant or height to keep. The space across it counts toward the rhythm, once it has a stem or an oval on each side. One that's as wide as a word gap counts only if ink connects the two."
    </p>
  }
  for reading in desk.readings.filter(reading => reading.label == label)
      key reading.measure().name {
    <p class="reading" class.departs={reading.departs()}>
      <b>"{reading.measure().title}. "</b>{wording.evidence(reading)}
    </p>
  }
}

view Tally() {
  live standard = desk.sheet.standard
  live spaces = desk.readings.count(reading => reading.measure() == Measure.rhythm)

  <section>
    <h2>"Picked out so far"</h2>
    <ul class="tally">
      for part in Part.all {
        count = desk.sheet.marks.labels.count(label => label.part == part)
        <li class="part-{part.name}"><i></i>{count.with_noun(part.name, "{part.name}s")}</li>
      }
      <li class="part-space"><i></i>{@spaces.with_noun("letter space", "letter spaces")}</li>
      <li class="part-gap">
        <i></i>"Word gaps: {found_gaps(desk.sheet).size} found, {desk.sheet.marks.gaps.size} marked"
      </li>
      if desk.matched is some(space) {
        <li class="part-matched">
          <i></i>"Matching {wording.millimetres(space.width())}, on line {space.line + 1}"
        </li>
      }
    </ul>
    if desk.matched is none and desk.sheet.marks.chosen_space is some(chosen) {
      <p>
        "The median is used until the space that you chose on line {chosen.line + 1} is a letter space again, with a stem or an oval on each side."
      </p>
    }
    <label>
      <span class="with-value">"Find word gaps from" <b>"{@standard.word_gap_mm} mm wide"</b></span>
      <input
        type="range"
        aria-label="Find word gaps from"
        min="3"
        max="20"
        value={@standard.word_gap_mm}
        on.input={desk.set_standard(Standard { ..@standard, word_gap_mm: value })}
      />
    </label>
  </section>
}
