// Every measurement of a sheet, and how each compares with the standard.
import ./height { End, Reach }
import ./ink { Bounds }
import ./matching { matched_space, matched_width }
import ./midline { Stretch }
import ./ruling { Guide, Line, degree }
import ./sheet { Sheet }
import ./slant { lean, slants }
import ./spacing { Rhythm, is_narrow_or_connected }
import ./word_gaps { is_within_a_word }

// More corrections than this at once would only discourage.
pub const most_marked = 6

pub table Measure | title: Str {
  slant           | "Slant"
  height          | "Height"
  rhythm          | "Rhythm"
}

pub type Value = slant(angle: Int) | height(reach: Reach) | space(stretch: Stretch)

// One measurement of the label at position `label`. `miss` is how far it's over what it should be,
// or under if it's negative.
pub data Reading { label: Size, value: Value, miss: Int, allowed: Int } where allowed > 0

pub fn Reading.measure(self) -> Measure {
  match @value {
    :slant(_) => :slant
    :height(_) => :height
    :space(_) => :rhythm
  }
}

// The angle, the distance from the guide, or the width of the space.
pub fn Reading.amount(self) -> Int {
  match @value {
    :slant(angle) => angle
    :height(_) => @miss.abs()
    :space(stretch) => stretch.width()
  }
}

pub fn Reading.space(self) -> Stretch? {
  if @value is :space(stretch) { stretch } else { none }
}

pub fn Reading.departs(self) -> Bool { @miss.abs() > @allowed }

// The miss in thousandths of what's allowed, which lets degrees be ranked against millimetres.
pub fn Reading.severity(self) -> Int { @miss.abs() * 1000 / @allowed }

// Slant is measured only from the portions that are labelled as stems, and held to the sheet's aim.
spec fn takes_slant_from_stem(reading: Reading, sheet: Sheet) -> Bool {
  :slant(angle) = reading.value else return true
  label = sheet.marks.labels.get(reading.label) else return false
  label.part == :stem
    and lean(label.span.points(sheet.strokes)) == angle
    and reading.miss == angle - sheet.standard.slant_degrees * degree
    and reading.allowed == sheet.standard.strictness.slant
}

// A stem has one slant reading, unless it's a dot, and any other label has none.
spec fn has_its_slant(readings: [Reading], sheet: Sheet, position: Int) -> Bool {
  label = sheet.marks.labels.get(position) else return false
  is_due = label.part == :stem and lean(label.span.points(sheet.strokes)) is not none
  readings.count(reading => reading.label == position and reading.value is :slant(_)) == Int(is_due)
}

// A height is that of the labelled portion, and its miss is that of the end that's further off.
spec fn takes_height_from_portion(reading: Reading, sheet: Sheet) -> Bool {
  :height(reach) = reading.value else return true
  label = sheet.marks.labels.get(reading.label) else return false
  label.part != :join
    and reach == Reach.of(Bounds.around(label.span.points(sheet.strokes)), label.aim)
    and reading.miss == reach.worse_end().above
    and (reading.miss == reach.top.above or reading.miss == reach.foot.above)
    and reading.miss.abs() == max(reach.top.above.abs(), reach.foot.above.abs())
    and reading.allowed == sheet.standard.strictness.height
}

// An end whose guide she has chosen is measured from that guide and no other.
spec fn heeds_chosen_guides(reading: Reading, sheet: Sheet) -> Bool {
  :height(reach) = reading.value else return true
  label = sheet.marks.labels.get(reading.label) else return false
  bounds = Bounds.around(label.span.points(sheet.strokes))
  is_measured_from(label.aim.top, reach.top, reach.line, bounds.top)
    and is_measured_from(label.aim.foot, reach.foot, reach.line, bounds.bottom)
}

spec fn is_measured_from(chosen: Guide?, end: End, line: Line, y: Int) -> Bool {
  if chosen is some(guide) { end.guide == guide and end.above == guide.y(line) - y } else { true }
}

// A stem or an oval has one height reading, and a join has none.
spec fn has_its_height(readings: [Reading], sheet: Sheet, position: Int) -> Bool {
  label = sheet.marks.labels.get(position) else return false
  readings.count(reading => reading.label == position and reading.value is :height(_))
    == Int(label.part != :join)
}

// There's one reading for each counted space, in order, and it's held to the usual width.
spec fn are_spaces_of(readings: [Reading], sheet: Sheet, matching: Int?) -> Bool {
  rhythm = Rhythm.of(sheet)
  usual = matching else rhythm.median
  readings.size == rhythm.spaces.size and every i, space in rhythm.spaces {
    space.after.first() == readings[i].label
      and readings[i].value == :space(space.stretch)
      and readings[i].miss == space.stretch.right - space.stretch.left - usual
      and readings[i].allowed == sheet.standard.strictness.spacing
  }
}

pub fn measure(sheet: Sheet) -> List<Reading> {
  claim result == measure_against(sheet, matched_width(sheet))

  // The space that's being matched is never a departure, and every other is judged by its width.
  claim if matched_space(sheet) is some(matched) {
    every reading in result {
      if reading.value is :space(stretch) {
        reading.miss == (stretch.right - stretch.left) - (matched.right - matched.left)
          and (stretch != matched or not reading.departs())
      }
    }
  }

  measure_against(sheet, matched_width(sheet))
}

// The spaces are held to the width `matching`, or else to their median, whatever the sheet's own
// choice is.
pub fn measure_against(sheet: Sheet, matching: Int?) -> List<Reading> {
  claim every reading in result { takes_slant_from_stem(reading, sheet) }
  claim every position in 0..sheet.marks.labels.size { has_its_slant(result, sheet, position) }
  claim every reading in result { takes_height_from_portion(reading, sheet) }
  claim every reading in result { heeds_chosen_guides(reading, sheet) }
  claim every position in 0..sheet.marks.labels.size { has_its_height(result, sheet, position) }
  claim are_spaces_of(result.filter(reading => reading.value is :space(_)), sheet, matching)

  // A stem is faulted just when its angle is further from the aim than is allowed.
  claim every reading in result {
    if reading.value is :slant(angle) {
      (aim, allowed) = (sheet.standard.slant_degrees * degree, sheet.standard.strictness.slant)
      reading.departs() == not (aim - allowed <= angle <= aim + allowed)
    }
  }

  // The assistant is never judged on a gap between words.
  claim every reading in result {
    if reading.value is :space(stretch) { is_within_a_word(stretch, sheet) }
  }

  claim every reading in result {
    if reading.value is :space(stretch) { is_narrow_or_connected(stretch, sheet) }
  }

  slant_readings(sheet) + height_readings(sheet) + space_readings(sheet, matching)
}

// Choosing a space changes no slant or height reading.
pub proof fn only_rhythm_is_matched(one: Sheet, other: Sheet) {
  require one.strokes == other.strokes and one.standard == other.standard
  require one.marks.labels == other.marks.labels
  claim if measure(one) returns _ and measure(other) returns _ {
    every reading in measure(one) { reading.value is :space(_) or measure(other).has(reading) }
  }

  if measure(one) returns _ and measure(other) returns _ {
    prove every reading in measure(one) {
      reading.value is :space(_) or measure(other).has(reading)
    } by {
      is_read_again(reading, one, other, measure(other))
    }
  }
}

// A slant or a height is settled by its label, and each label that's due one has it.
proof fn is_read_again(reading: Reading, one: Sheet, other: Sheet, readings: [Reading]) {
  require one.strokes == other.strokes and one.standard == other.standard
  require one.marks.labels == other.marks.labels
  require takes_slant_from_stem(reading, one) and takes_height_from_portion(reading, one)
  require every twin in readings { takes_slant_from_stem(twin, other) }
  require every twin in readings { takes_height_from_portion(twin, other) }
  require every position in 0..other.marks.labels.size { has_its_slant(readings, other, position) }
  require every position in 0..other.marks.labels.size { has_its_height(readings, other, position) }
  claim reading.value is :space(_) or readings.has(reading)
}

fn slant_readings(sheet: Sheet) -> List<Reading> {
  claim every reading in result { reading.value is :slant(_) }
  claim every reading in result { takes_slant_from_stem(reading, sheet) }
  claim every position in 0..sheet.marks.labels.size { has_its_slant(result, sheet, position) }

  allowed = sheet.standard.strictness.slant
  var readings = List<Reading>()
  for label, slant in slants(sheet.strokes, sheet.marks.labels) {
    invariant every reading in readings { reading.label < label }
    invariant every position in 0..label { has_its_slant(readings, sheet, position) }

    angle = slant else continue
    readings.push(Reading {
      label,
      value: :slant(angle),
      miss: angle - sheet.standard.slant(),
      allowed,
    })
  }

  readings
}

fn height_readings(sheet: Sheet) -> List<Reading> {
  claim every reading in result { reading.value is :height(_) }
  claim every reading in result { takes_height_from_portion(reading, sheet) }
  claim every reading in result { heeds_chosen_guides(reading, sheet) }
  claim every position in 0..sheet.marks.labels.size { has_its_height(result, sheet, position) }

  allowed = sheet.standard.strictness.height
  var readings = List<Reading>()
  for position, label in sheet.marks.labels {
    invariant every reading in readings { reading.label < position }
    invariant every earlier in 0..position { has_its_height(readings, sheet, earlier) }

    if label.part == :join { continue }
    reach = Reach.of(Bounds.around(label.span.points(sheet.strokes)), label.aim)
    readings.push(Reading {
      label: position,
      value: :height(reach),
      miss: reach.worse_end().above,
      allowed,
    })
  }

  readings
}

fn space_readings(sheet: Sheet, matching: Int?) -> List<Reading> {
  claim every reading in result {
    reading.value is :space(stretch)
      and is_within_a_word(stretch, sheet)
      and is_narrow_or_connected(stretch, sheet)
  }

  claim are_spaces_of(result, sheet, matching)

  rhythm = Rhythm.of(sheet)
  rhythm.spaces.map(space => Reading {
    label: space.after[0],
    value: :space(space.stretch),
    miss: space.stretch.width() - (matching else rhythm.median),
    allowed: sheet.standard.strictness.spacing,
  })
}

// The departures to mark on the sheet, from the worst down.
pub fn worst(readings: [Reading]) -> List<Reading> {
  claim result.size == min(most_marked, readings.count(reading => reading.departs()))
  claim every marked in result { readings.has(marked) and marked.departs() }
  claim every marked in result {
    result.count(other => other == marked) <= readings.count(other => other == marked)
  }

  // The assistant is never faulted for a stroke that's within what's allowed.
  claim every marked in result {
    marked.miss > marked.allowed or marked.miss < -marked.allowed
  }

  claim every i in 1..result.size { result[i - 1].severity() >= result[i].severity() }
  claim every reading in readings {
    if reading.departs() and not result.has(reading) {
      every marked in result { marked.severity() >= reading.severity() }
    }
  }

  var departures = readings.filter(reading => reading.departs())
  departures.sort_by(reading => -reading.severity())
  departures.truncate(most_marked)
  departures
}
