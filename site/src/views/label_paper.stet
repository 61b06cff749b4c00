// The paper while it's being labelled, where a click or a drag selects.
import ../drawing/nib
import ../drawing/notes { calipers }
import ../rules/dragging { Drag }
import ../rules/ink { Point, Span, mm }
import ../rules/midline { Stretch }
import ../rules/picking { Spot }
import ../rules/ruling { Line, midline_y, run_per_rise }
import ../rules/word_gaps { found_gaps }
import ../state/desk
import ../state/marking { Selection }
import ./paper { Paper, point_under }

const pointer_reach = 170
const finger_reach = 3 * mm

// A press is still a click until it has moved this far.
const least_drag = 130.0

data Press { pointer: Int, at: Point, drag: Drag? = none, earlier: Selection? }

// `on.press` is called just before a press changes the selection.
pub view LabelPaper(children: view(), on.press) {
  var press: Press? = none
  var hovered: Span? = none
  var has_seen_stylus = false

  fn begin(event: PointerEvent) {
    if event.button != 0 or (event.touch and (@has_seen_stylus or @press is not none)) { return }
    if event.pen { @has_seen_stylus = true }
    at = point_under(event)
    @hovered = none
    on.press()
    if spot_under(event) is some(start) {
      @press = Press { pointer: event.id, at, earlier: marking.selection }
      marking.select(:ink(picking.portion_at(desk.sheet, start)))
    } else if not desk.sheet.strokes.is_empty() {
      marking.select(:place(picking.place_near(desk.sheet, at)))
    }
  }

  fn follow(event: PointerEvent) {
    held = @press else {
      @hovered = spot_under(event).map(spot => picking.portion_at(desk.sheet, spot))
      return
    }

    at = point_under(event)
    if held.pointer != event.id or (held.drag is none and held.at.distance_to(at) < least_drag) {
      return
    }

    var drag = held.drag else (Drag.begin(desk.sheet.strokes, held.at, reach_of(event)) else return)
    drag.move(desk.sheet.strokes, at)
    marking.select(:ink(drag.portion(desk.sheet.strokes)))
    @press = Press { ..held, drag }
  }

  fn release(event: PointerEvent, is_cancelled: Bool) {
    held = @press else return
    if held.pointer != event.id { return }
    if is_cancelled { marking.select(held.earlier) }
    @press = none
  }

  <Paper
    sheet={desk.sheet}
    aria-label="The writing, to select from"
    class="selectable"
    class.over-ink={@hovered is not none}
    on.pointerdown={begin(event)}
    on.pointermove={follow(event)}
    on.pointerup={release(event, false)}
    on.pointercancel={release(event, true)}
    on.pointerleave={@hovered = none}
  >
    view under() {
      <WordGaps/>
      if desk.matched is some(space) { <MatchedSpace space={space}/> }
      if @hovered is some(span) { <path class="hovered" d={path_of(span)}/> }
      if marking.selected_span is some(span) {
        <path class="selection-edge" d={path_of(span)}/>
        <path class="selection" d={path_of(span)}/>
      }
      for i, label in desk.sheet.marks.labels key i {
        <path class="label part-{label.part.name}" d={path_of(label.span)}/>
      }
    }
    for i, reading in desk.readings key i {
      if reading.value is :space(stretch) { <path class="calipers" d={calipers(stretch)}/> }
    }
    if marking.selected_place is some(place) {
      <path class="caret" d={band(place.line, place.x - mm, place.x + mm)}/>
    }
    children()
  </Paper>
}

fn reach_of(event: PointerEvent) -> Int {
  if event.touch { finger_reach } else { pointer_reach }
}

fn spot_under(event: PointerEvent) -> Spot? {
  picking.spot_near(desk.sheet.strokes, point_under(event), reach_of(event))
}

fn path_of(span: Span) -> Text { nib.centre_line(span.points(desk.sheet.strokes)) }

view WordGaps() {
  for i, gap in found_gaps(desk.sheet) key i {
    <path class="found-gap" d={band(gap.line, gap.left + mm, gap.right - mm)}/>
  }
  for i, gap in desk.sheet.marks.gaps key i {
    <path class="marked-gap" d={band(gap.line, gap.x - mm / 2, gap.x + mm / 2)}/>
  }
}

view MatchedSpace(space: Stretch) {
  drop = 7 * mm

  <g class="matched-space part-matched">
    <path d={band(space.line, space.left, space.right)}/>
    <text x={space.middle().x - run_for(drop)} y={midline_y(space.line) + drop + mm}>
      "like this"
    </text>
  </g>
}

// The path of a strip across the small letters, which leans as they should.
fn band(line: Line, left: Int, right: Int) -> Text {
  rise = 5 * mm
  run = run_for(rise)
  "M{left + run} {midline_y(line) - rise}H{right + run}l{-2 * run} {2 * rise}H{left - run}Z"
}

fn run_for(rise: Int) -> Int {
  (F64(rise) * run_per_rise(desk.sheet.standard.slant())).round().to_int_clamped()
}
