// The first step, in which the assistant writes.
import icons { Icon }
import ../drawing/nib
import ../rules/critique { measure, worst }
import ../rules/ghost { ghost }
import ../rules/pen { Pen, Tool }
import ../rules/sheet { Sheet }
import ../state/desk
import ./paper { Ink, Paper, Slider, point_under }
import ./sheet_bar { SheetBar }
import ./standard { SlantControls }

pub view WriteStep() {
  <div class="table-top">
    <SheetBar>
      <button class="ghost" disabled={not desk.can_take_back} on.click={desk.take_back_stroke()}>
        <Icon name={icons.eraser}/>"Take back a stroke"
      </button>
      <button class="ghost" disabled={not desk.can_put_back} on.click={desk.put_back_stroke()}>
        <Icon name={icons.redo_2}/>"Put it back"
      </button>
    </SheetBar>
    <Slider><WritingPaper/></Slider>
  </div>
  <aside>
    if desk.sheet.is_sealed {
      <section>
        <h2>"The ink is dry"</h2>
        <p>
          "A sample, or a sheet that has been handed over or marked, stays just as it was written."
        </p>
        <p>
          "To practise, lay a blank sheet over it. The writing and its ghost strokes show through."
        </p>
      </section>
      <TryAgainButton/>
    } else {
      <section>
        <h2>"Write on the lines"</h2>
        <p>
          "Use a stylus, a mouse or a finger. Small letters fill the tinted band, t and d reach the "
          "dotted line, and downstrokes follow the sloping guides."
        </p>
        <p>"Once a stylus has written, touches are ignored until you reload the page."</p>
        <p>"You can take strokes back until you hand the sheet over, or it gets a mark."</p>
      </section>
      <section><SlantControls/></section>
      <button class="primary" disabled={desk.sheet.strokes.is_empty()} on.click={desk.hand_over()}>
        "Hand it over"<Icon name={icons.arrow_right}/>
      </button>
    }
  </aside>
}

fn tool_of(event: PointerEvent) -> Tool {
  if event.pen { :stylus } else if event.touch { :touch } else { :mouse }
}

// One pen serves every sheet, so that it remembers a stylus.
var pen = Pen()

view WritingPaper() {
  // A stroke that was under way when the last paper went away will never hear its pointer lift.
  task begin_dry { @pen.wipe() }

  fn begin(event: PointerEvent) {
    if desk.sheet.is_sealed or event.button != 0 { return }
    @pen.press(event.id, tool_of(event), point_under(event))
  }

  fn finish(event: PointerEvent) {
    if @pen.lift(event.id) is some(stroke) { desk.write(stroke) }
  }

  <Paper
    sheet={desk.sheet}
    aria-label="Ruled paper to write on"
    class.writable={not desk.sheet.is_sealed}
    on.pointerdown={begin(event)}
    on.pointermove={@pen.move(event.id, point_under(event))}
    on.pointerup={finish(event)}
    on.pointercancel={_ = @pen.lift(event.id)}
  >
    view under() {
      if not desk.sheet.is_sealed and desk.earlier_try is some(earlier) {
        <ShowingThrough sheet={earlier}/>
      }
    }
    if @pen.wet is some(wet) { <Ink strokes={[wet.stroke]}/> }
  </Paper>
}

view ShowingThrough(sheet: Sheet) {
  live readings = measure(sheet)

  <g class="beneath">
    <Ink strokes={sheet.strokes}/>
    for i, reading in worst(@readings) key i {
      <path
        class="ghost-stroke"
        d={nib.centre_line(ghost(sheet, @readings, reading.label))}
        pathLength="1"
      />
    }
  </g>
}

pub view TryAgainButton() {
  <button class="primary" on.click={desk.try_again()}>
    <Icon name={icons.pen_tool}/>"Try it again"
  </button>
}
