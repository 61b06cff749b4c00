// Measurements, in the words that a teacher would use.
import ../rules/critique { Reading }
import ../rules/ruling { degree }

pub fn degrees(angle: Int) -> Text { "{tenths(angle.abs())}°" }

pub fn millimetres(length: Int) -> Text { "{tenths((length.abs() + 5) / 10)} mm" }

fn tenths(count: Int) -> Text { "{count / 10}.{count % 10}" }

expect degrees(-83) == "8.3°" and millimetres(-145) == "1.5 mm" and millimetres(4) == "0.0 mm"

// How many are within the allowance, as in "5 of 6".
pub fn share_good(readings: [Reading]) -> Text {
  "{readings.count(reading => not reading.departs())} of {readings.size}"
}

// What's wrong with a departure.
pub fn verdict(reading: Reading) -> Text {
  is_over = reading.miss > 0
  match reading.value {
    :slant(angle) => "{degrees(reading.miss)} {slant_fault(is_over, angle)}"
    :height(reach) => "{millimetres(reading.miss)} {height_fault(is_over, reach.is_worse_at_top())}"
    :space(_) => "{millimetres(reading.miss)} {if is_over { "too wide" } else { "too tight" }}"
  }
}

fn slant_fault(is_over: Bool, angle: Int) -> Str {
  if is_over and angle > 90 * degree { return "too far back" }
  if not is_over and angle < 90 * degree { return "too slanted" }
  "too upright"
}

table height_fault(is_over: Bool, is_top: Bool) -> Str {
  true  | true  => "too tall"
  false | true  => "too short"
  true  | false => "too high"
  false | false => "too low"
}

// What was measured, and against what.
pub fn evidence(reading: Reading) -> Text {
  match reading.value {
    :slant(angle) =>
      "This stem stands at {degrees(angle)}, and the aim is {degrees(angle - reading.miss)}."
    :height(reach) => {
      end = if reach.is_worse_at_top() { "top" } else { "foot" }
      side = if reading.miss > 0 { "above" } else { "below" }
      place = if reading.miss.abs() < 5 { "on" } else { "{millimetres(reading.miss)} {side}" }
      "Its {end} is {place} the {reach.worse_end().guide.title}."
    }
    :space(stretch) => {
      usual = millimetres(stretch.width() - reading.miss)
      "The space before it is {millimetres(stretch.width())}, and the usual one is {usual}."
    }
  }
}
