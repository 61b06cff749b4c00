// Which labelled portion of one try answers to which of the next.
import ./ink { mm }
import ./midline { Place }
import ./sheet { Part, Sheet }

pub const furthest_counterpart = 3 * mm

// The positions of two labels, one on the earlier try and one on this.
pub data Pair { was: Size, now: Size }

data Portion { part: Part, place: Place }

data Candidate { pair: Pair, distance: Int, left: Int }

// They have the same label and line, and places at most 3 mm apart along this sheet's slant.
pub spec fn could_pair(pair: Pair, earlier: Sheet, sheet: Sheet) -> Bool {
  was = earlier.marks.labels.get(pair.was) else return false
  now = sheet.marks.labels.get(pair.now) else return false
  from = Place.of(was.span.points(earlier.strokes), sheet.standard.slant())
  to = Place.of(now.span.points(sheet.strokes), sheet.standard.slant())
  was.part == now.part and from.line == to.line and (from.x - to.x).abs() <= 3 * mm
}

pub fn counterparts(earlier: Sheet, sheet: Sheet) -> List<Pair> {
  claim every pair in result { could_pair(pair, earlier, sheet) }

  // No two portions share a counterpart.
  claim every i, one in result {
    every j, other in result { i == j or (one.was != other.was and one.now != other.now) }
  }

  // Two that could be counterparts are never both left without one.
  claim every pair: Pair {
    if could_pair(pair, earlier, sheet) {
      result.any(other => other.was == pair.was or other.now == pair.now)
    }
  }

  slant = sheet.standard.slant()
  (before, after) = (portions(earlier, slant), portions(sheet, slant))
  ranked = candidates(before, after).sorted_by(candidate => (candidate.distance, candidate.left))
  var pairs = List<Pair>()
  for rank, Candidate { pair, .. } in ranked {
    invariant every tried in ranked[..rank] {
      pairs.any(other => other.was == tried.pair.was or other.now == tried.pair.now)
    }

    if pairs.all(other => other.was != pair.was and other.now != pair.now) { pairs.push(pair) }
  }

  pairs
}

fn portions(sheet: Sheet, slant: Int) -> List<Portion> {
  sheet.marks.labels.map(label => Portion {
    part: label.part,
    place: Place.of(label.span.points(sheet.strokes), slant),
  })
}

spec fn are_near(pair: Pair, earlier: [Portion], later: [Portion]) -> Bool {
  (some(one), some(other)) = (earlier.get(pair.was), later.get(pair.now)) else return false
  one.part == other.part
    and one.place.line == other.place.line
    and (one.place.x - other.place.x).abs() <= 3 * mm
}

fn candidates(earlier: [Portion], later: [Portion]) -> List<Candidate> {
  claim every candidate in result { are_near(candidate.pair, earlier, later) }
  claim every pair: Pair {
    if are_near(pair, earlier, later) { result.any(candidate => candidate.pair == pair) }
  }

  var found = List<Candidate>()
  for was, one in earlier {
    for now, other in later {
      if one.part != other.part or one.place.line != other.place.line { continue }
      (distance, left) = ((one.place.x - other.place.x).abs(), min(one.place.x, other.place.x))
      if distance <= furthest_counterpart {
        found.push(Candidate { pair: Pair { was, now }, distance, left })
      }
    }
  }

  found
}
