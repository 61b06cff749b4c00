// Works out which ink the calligrapher means by a click or a key.
import ./geometry { pieces }
import ./ink { Point, Span, Stroke, mm, paper_width }
import ./midline { Place }
import ./sheet { Sheet }
import ./spacing { Rhythm }

// One point of one stroke.
pub data Spot { stroke: Size, point: Size }

pub fn spot_near(strokes: [Stroke], pointer: Point, reach: Int) -> Spot? {
  var nearest: Spot? = none, least = F64(reach)
  for number, stroke in strokes {
    for i, point in stroke.points {
      distance = point.distance_to(pointer)
      if distance <= least {
        (nearest, least) = (Spot { stroke: number, point: i }, distance)
      }
    }
  }

  nearest
}

// What a click selects: the labelled portion that's there, or else the piece of the stroke.
pub fn portion_at(sheet: Sheet, spot: Spot) -> Span {
  spans = sheet.marks.labels.map(label => label.span) + pieces(sheet.strokes, spot.stroke)
  spans.first_where(span => span.stroke == spot.stroke and span.first <= spot.point <= span.last)
    else panic("a stroke's pieces cover all of it")
}

// The portion that was written after this one, or before it, going round at the ends.
pub fn portion_beside(sheet: Sheet, current: Span?, is_forward: Bool) -> Span? {
  labelled = sheet.marks.labels.map(label => label.span)
  var spans = copy labelled
  for number in 0..sheet.strokes.size {
    spans.append(
      pieces(sheet.strokes, number)
        .filter(piece => not labelled.any(span => span.clashes_with(piece)))
    )
  }

  spans.sort_by(span => writing_order(span))
  if not is_forward { spans.reverse() }
  from = current else return spans.first()
  spans.first_where(
    span => span != from and (writing_order(span) > writing_order(from)) == is_forward
  ) else spans.first()
}

fn writing_order(span: Span) -> (Int, Int, Int) { (span.stroke, span.first, span.last) }

// What a click on bare paper selects: the place on the midline that's along the slant from it, or
// that of a marked gap that's close to there.
pub fn place_near(sheet: Sheet, pointer: Point) -> Place {
  place = on_paper(Place.of([pointer], sheet.standard.slant()))
  sheet.marks.gaps
      .map(gap => gap.place())
      .first_where(marked => marked.line == place.line and (marked.x - place.x).abs() <= 2 * mm)
    else place
}

// Where a portion stands on the midline.
pub fn place_of(sheet: Sheet, span: Span) -> Place {
  on_paper(Place.of(span.points(sheet.strokes), sheet.standard.slant()))
}

fn on_paper(place: Place) -> Place { Place { ..place, x: place.x.clamp(0, paper_width) } }

// The place of the letter space or marked gap that's after this one, or before it, going round at
// the ends. A mark anywhere else would change no measurement.
pub fn place_beside(sheet: Sheet, current: Place?, is_forward: Bool) -> Place? {
  marked = sheet.marks.gaps.map(gap => gap.place())
  var places = marked + Rhythm.of(sheet).spaces.map(space => space.stretch.middle())
  places.sort_by(place => reading_order(place))
  if not is_forward { places.reverse() }
  from = current else return places.first()
  places.first_where(
    place => place != from and (reading_order(place) > reading_order(from)) == is_forward
  ) else places.first()
}

fn reading_order(place: Place) -> (Int, Int) { (place.line, place.x) }
