// Finds the breaks in a station's record, which lie between its chains.
import ./dates { Stamp, has_date, stamp_of }
import ./ends { End, Ends }

pub type BreakKind =
  | gap         // `after` begins on or after the day that `before` ends
  | unsure_gap  // the same, but the station has an undated chain, which may lie between them
  | same_dates  // they cover some of the same days, but share too little to be joined
  | undated     // the readings don't say which of the two is earlier

// `before` is the last reading of one chain, and `after` is the first of another.
pub data Break { before: End, after: End, kind: BreakKind }

spec fn are_dated(chains: [Ends]) -> Bool {
  every ends in chains { has_date(ends.first.reading) and has_date(ends.last.reading) }
}

// Takes the ends of one station's chains, and returns a break for each chain but the first.
pub fn find_breaks(chains: [Ends]) -> List<Break> {
  // The harm to rule out is a break with no remark, which an undated chain might fill.
  claim every found in result {
    if found.kind is :gap { are_dated(chains) }
  }

  var dated = List<Dated>(), undated = List<Ends>()
  for index, ends in chains {
    invariant if undated.is_empty() { are_dated(chains[..index]) }

    if stamp_of(ends.first.reading) is some(start) and stamp_of(ends.last.reading) is some(end) {
      dated.push(Dated { ends, start, end })
    } else {
      undated.push(ends)
    }
  }

  dated.sort_by(each => each.start)

  gap: BreakKind = if undated.is_empty() { :gap } else { :unsure_gap }
  var breaks = List<Break>(), furthest: Dated? = none
  for next in dated {
    if furthest is some(before) {
      kind: BreakKind = if next.start.date < before.end.date { :same_dates } else { gap }
      breaks.push(Break { before: before.ends.last, after: next.ends.first, kind })
      if next.end < before.end { continue }
    }

    furthest = next
  }

  var previous = furthest?.ends.last
  for ends in undated {
    if previous is some(before) {
      breaks.push(Break { before, after: ends.first, kind: :undated })
    }

    previous = ends.last
  }

  breaks
}

data Dated { ends: Ends, start: Stamp, end: Stamp }
