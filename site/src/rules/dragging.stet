// Works out which ink a drag has travelled along.
import ./ink { Point, Span, Stroke }
import ./picking { Spot, follow, portion_between, spot_near }

pub type Drag { start: Spot, end: Size }

// It's none if no ink is within reach.
pub fn Drag.begin(strokes: [Stroke], at: Point, reach: Int) -> Drag? {
  start = try spot_near(strokes, at, reach)
  Drag { start, end: start.point }
}

pub fn Drag.move(edit self, strokes: [Stroke], to: Point) {
  @end = follow(strokes[@start.stroke], @end, to)
}

pub fn Drag.portion(self, strokes: [Stroke]) -> Span { portion_between(strokes, @start, @end) }
