// The ruled paper and the ink on it. Each step of the work draws its own marks over them.
import ../drawing/nib
import ../rules/ink { Point, Stroke, mm, paper_height, paper_width }
import ../rules/ruling { Guide, Line, line_count, run_per_rise }
import ../rules/sheet { Sheet }

pub fn point_under(event: PointerEvent) -> Point {
  scale = F64(paper_width) / event.width
  pressure = if event.pen { (event.pressure * 100.0).to_int_clamped(1, 100) } else { 0 }
  Point.near(event.x * scale, event.y * scale, pressure)
}

test "only a stylus has a pressure, and its lightest isn't taken for a mouse's" {
  mouse = PointerEvent { x: 100.0, y: 50.0, width: 900.0, pressure: 0.5 }
  expect point_under(mouse) == Point { x: 2000, y: 1000, pressure: 0 }
  expect point_under(PointerEvent { ..mouse, touch: true }).pressure == 0
  for (pressure, percent) in [(0.0, 1), (0.25, 25), (1.0, 100)] {
    expect point_under(PointerEvent { ..mouse, pen: true, pressure }).pressure == percent
  }
}

// `under` is drawn beneath the ink, and `children` over it.
pub view Paper(sheet: Sheet, children: view(), under: view() = view() {}, ...svg) {
  <svg id="paper" viewBox="0 0 {paper_width} {paper_height}" role="img" ...>
    <Ruling slant={sheet.standard.slant()}/>
    under()
    <Ink strokes={sheet.strokes}/>
    children()
  </svg>
}

// On a narrow screen the paper stays large enough to work on. A finger on it draws or selects, so
// it's slid along by a control of its own.
pub view Slider(children: view()) {
  var percent = 0

  <div class="mount">
    <div class="slid" style.left="{@percent}%" style.translate="{-@percent}%">children()</div>
  </div>
  <label class="slide">"Slide the paper" <input type="range" value={edit @percent}/></label>
}

pub view Ink(strokes: [Stroke]) {
  <g class="ink">
    for i, stroke in strokes key i { <InkStroke stroke={stroke}/> }
  </g>
}

view InkStroke(stroke: Stroke) {
  <path d={nib.outline(stroke.points)}/>
}

pub view Ruling(slant: Int) {
  <g class="ruling">
    for line in 0..line_count {
      <rect y={Guide.waist.y(line)} width={paper_width} height={Guide.waist.rise}/>
      <path class="slant-guides" d={slant_guides(line, slant)}/>
      for guide in Guide.all {
        <path class="guide-{guide.name}" d="M0 {guide.y(line)}H{paper_width}"/>
      }
    }
  </g>
}

fn slant_guides(line: Line, slant: Int) -> Text {
  rise = Guide.ascender.rise - Guide.descender.rise
  run = (F64(rise) * run_per_rise(slant)).round().to_int_clamped()
  var path = ""
  for x in -30 * mm..=paper_width by 10 * mm {
    path.add("M{x} {Guide.descender.y(line)}l{run} {-rise}")
  }

  path
}
