// Finds the breaks in a station's record, which lie between its chains.
import ./dates { Stamp, has_date, stamp_of }

// The readings at the two ends of the chain with this index.
pub data Span { chain: Size, first: [u8], last: [u8] }

pub type Kind =
  | gap         // `after` begins on or after the day that `before` ends
  | unsure_gap  // the same, but the station has an undated chain, which may lie between them
  | same_dates  // they cover some of the same days, but share too little to be joined
  | undated     // the readings don't say which of the two is earlier

// `before` and `after` are the indexes of two chains.
pub data Break { before: Size, after: Size, kind: Kind }

spec fn are_dated(spans: [Span]) -> Bool {
  every span in spans { has_date(span.first) and has_date(span.last) }
}

// Takes the chains of one station, and returns a break for each but the first.
pub fn find_breaks(spans: [Span]) -> List<Break> {
  // The harm to rule out is a break with no remark, which an undated chain might fill.
  claim every found in result {
    if found.kind is :gap { are_dated(spans) }
  }

  var dated = List<Dated>(), undated = List<Size>()
  for index, span in spans {
    invariant if undated.is_empty() { are_dated(spans[..index]) }

    if stamp_of(span.first) is some(start) and stamp_of(span.last) is some(end) {
      dated.push(Dated { chain: span.chain, start, end })
    } else {
      undated.push(span.chain)
    }
  }

  dated.sort_by(each => each.start)

  gap: Kind = if undated.is_empty() { :gap } else { :unsure_gap }
  var breaks = List<Break>(), furthest: Dated? = none
  for next in dated {
    if furthest is some(before) {
      kind: Kind = if next.start.date < before.end.date { :same_dates } else { gap }
      breaks.push(Break { before: before.chain, after: next.chain, kind })
      if next.end < before.end { continue }
    }

    furthest = next
  }

  var previous = furthest?.chain
  for chain in undated {
    if previous is some(before) { breaks.push(Break { before, after: chain, kind: :undated }) }
    previous = chain
  }

  breaks
}

data Dated { chain: Size, start: Stamp, end: Stamp }
