// What has become of the earlier try's departures, and which of this sheet's are new.
import ./counterparts { Pair, counterparts }
import ./critique { Reading, measure, measure_against, worst }
import ./matching { matched_width }
import ./ruling { Standard }
import ./sheet { Sheet }

pub table Outcome | title: Str {
  not_compared    | "Not compared"
  put_right       | "Put right"
  better          | "Better"
  no_better       | "No better"
}

// One of the earlier try's departures, the position of its counterpart among this sheet's labels,
// and the counterpart's reading of the same measure.
pub data FollowUp { was: Reading, counterpart: Size?, now: Reading?, outcome: Outcome }

pub data Comparison {
  // The earlier try as it's judged here, and its readings.
  earlier: Sheet,
  earlier_readings: List<Reading>,
  follow_ups: List<FollowUp>,
  // Those of this sheet's worst departures that were good last time.
  new_departures: List<Reading>,
}

// They're readings of one measure on two counterparts, and heights have the same guides.
spec fn are_alike(was: Reading, now: Reading, pairs: [Pair]) -> Bool {
  pairs.has(Pair { was: was.label, now: now.label }) and match (was.value, now.value) {
    (:slant(_), :slant(_)) | (:space(_), :space(_)) => true
    (:height(one), :height(other)) =>
      one.top.guide == other.top.guide and one.foot.guide == other.foot.guide
    else => false
  }
}

spec fn is_good(reading: Reading) -> Bool { -reading.allowed <= reading.miss <= reading.allowed }

// The outcome is the one that the counterpart's own reading calls for.
spec fn is_fair(follow_up: FollowUp, pairs: [Pair], readings: [Reading]) -> Bool {
  was = follow_up.was
  now = follow_up.now else return follow_up.outcome == :not_compared
    and readings.all(other => not are_alike(was, other, pairs))

  readings.has(now) and match follow_up.outcome {
    :not_compared => not are_alike(was, now, pairs)
    :put_right => are_alike(was, now, pairs) and is_good(now)
    :better => are_alike(was, now, pairs) and not is_good(now) and now.miss.abs() < was.miss.abs()
    :no_better =>
      are_alike(was, now, pairs) and not is_good(now) and now.miss.abs() >= was.miss.abs()
  }
}

spec fn was_good(now: Reading, pairs: [Pair], earlier_readings: [Reading]) -> Bool {
  earlier_readings.any(was => are_alike(was, now, pairs) and is_good(was))
}

pub fn Comparison.of(take earlier: Sheet, sheet: Sheet) -> Comparison {
  // A gentler standard can't pass for progress.
  claim result.earlier.standard.slant_degrees == sheet.standard.slant_degrees
  claim result.earlier.standard.strictness == sheet.standard.strictness
  claim result.earlier.standard.word_gap_mm == old earlier.standard.word_gap_mm
  claim result.earlier.strokes == old earlier.strokes and result.earlier.marks == old earlier.marks
  claim result.earlier_readings == measure_against(result.earlier, matched_width(sheet))

  claim result.follow_ups.map(follow_up => follow_up.was) == worst(result.earlier_readings)
  claim every follow_up in result.follow_ups {
    is_fair(follow_up, counterparts(result.earlier, sheet), measure(sheet))
  }

  // The assistant is never told that she has put right what this very sheet still faults.
  claim every follow_up in result.follow_ups {
    if follow_up.outcome == :put_right {
      follow_up.now is some(now) and not worst(measure(sheet)).has(now)
    }
  }

  claim every now in result.new_departures { worst(measure(sheet)).has(now) }
  claim every now in worst(measure(sheet)) {
    result.new_departures.has(now)
      == was_good(now, counterparts(result.earlier, sheet), result.earlier_readings)
  }

  earlier.standard = Standard { ..sheet.standard, word_gap_mm: earlier.standard.word_gap_mm }
  matching = matched_width(sheet)
  (before, after) = (measure_against(earlier, matching), measure_against(sheet, matching))
  pairs = counterparts(earlier, sheet)
  Comparison {
    follow_ups: worst(before).map(was => follow_up(was, pairs, after)),
    new_departures: worst(after).filter(now => is_new(now, pairs, before)),
    earlier,
    earlier_readings: before,
  }
}

fn follow_up(was: Reading, pairs: [Pair], readings: [Reading]) -> FollowUp {
  counterpart = pairs.first_where(pair => pair.was == was.label)?.now
  now = readings.first_where(
    other => other.label == counterpart and other.measure() == was.measure()
  )
  FollowUp { was, counterpart, now, outcome: outcome(was, now) }
}

fn outcome(was: Reading, found: Reading?) -> Outcome {
  now = found else return :not_compared
  if not can_compare(was, now) { return :not_compared }
  if not now.departs() { return :put_right }
  if now.miss.abs() < was.miss.abs() { :better } else { :no_better }
}

fn is_new(now: Reading, pairs: [Pair], earlier_readings: [Reading]) -> Bool {
  pair = pairs.first_where(pair => pair.now == now.label) else return false
  earlier_readings.any(was => was.label == pair.was and can_compare(was, now) and not was.departs())
}

// A stem that has grown until it's good at another guide hasn't been put right.
fn can_compare(was: Reading, now: Reading) -> Bool {
  if (was.value, now.value) is (:height(one), :height(other)) {
    return one.top.guide == other.top.guide and one.foot.guide == other.foot.guide
  }

  was.measure() == now.measure()
}
