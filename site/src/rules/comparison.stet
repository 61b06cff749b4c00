// What has become of the earlier try's departures, and which of this sheet's are new.
import ./counterparts { Pair, counterparts }
import ./critique { Reading, measure, worst }
import ./ruling { Standard }
import ./sheet { Sheet }

pub table Outcome | title: Str {
  not_compared    | "Not compared"
  put_right       | "Put right"
  better          | "Better"
  no_better       | "No better"
}

// One of the earlier try's departures, the position of its counterpart among this sheet's labels,
// and the counterpart's reading of the same measure.
pub data FollowUp { was: Reading, counterpart: Size?, now: Reading?, outcome: Outcome }

pub data Comparison {
  // The earlier try as it's judged here, and its readings.
  earlier: Sheet,
  earlier_readings: List<Reading>,
  follow_ups: List<FollowUp>,
  // Those of this sheet's worst departures that were good last time.
  new_departures: List<Reading>,
}

pub fn Comparison.of(take earlier: Sheet, sheet: Sheet) -> Comparison {
  // A gentler standard can't pass for progress.
  earlier.standard = Standard { ..sheet.standard, word_gap_mm: earlier.standard.word_gap_mm }
  (before, after, pairs) = (measure(earlier), measure(sheet), counterparts(earlier, sheet))
  Comparison {
    follow_ups: worst(before).map(was => follow_up(was, pairs, after)),
    new_departures: worst(after).filter(now => is_new(now, pairs, before)),
    earlier,
    earlier_readings: before,
  }
}

fn follow_up(was: Reading, pairs: [Pair], readings: [Reading]) -> FollowUp {
  counterpart = pairs.first_where(pair => pair.was == was.label)?.now
  now = readings.first_where(
    other => other.label == counterpart and other.measure() == was.measure()
  )
  FollowUp { was, counterpart, now, outcome: outcome(was, now) }
}

fn outcome(was: Reading, found: Reading?) -> Outcome {
  now = found else return :not_compared
  if not can_compare(was, now) { return :not_compared }
  if not now.departs() { return :put_right }
  if now.miss.abs() < was.miss.abs() { :better } else { :no_better }
}

fn is_new(now: Reading, pairs: [Pair], earlier_readings: [Reading]) -> Bool {
  pair = pairs.first_where(pair => pair.now == now.label) else return false
  earlier_readings.any(was => was.label == pair.was and can_compare(was, now) and not was.departs())
}

// A stem that has grown until it's good at another guide hasn't been put right.
fn can_compare(was: Reading, now: Reading) -> Bool {
  if (was.value, now.value) is (:height(one), :height(other)) {
    return one.top.guide == other.top.guide and one.foot.guide == other.foot.guide
  }

  was.measure() == now.measure()
}
