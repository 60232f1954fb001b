// Finds the breaks in a station's record, which lie between its chains.
import time { Date }

// The readings at the two ends of the chain with this index.
pub data Span { chain: Size, first: [u8], last: [u8] }

pub type Kind =
  | gap         // `after` begins on or after the day that `before` ends
  | unsure_gap  // the same, but the station has an undated chain, which may lie between them
  | same_dates  // they cover some of the same days, but share too little to be joined
  | undated     // the readings don't say which of the two is earlier

// `before` and `after` are the indexes of two chains.
pub data Break { before: Size, after: Size, kind: Kind }

spec fn are_dated(spans: [Span]) -> Bool {
  every span in spans { has_date(span.first) and has_date(span.last) }
}

// Takes the chains of one station, and returns a break for each but the first.
pub fn find_breaks(spans: [Span]) -> List<Break> {
  // The harm to rule out is a break with no remark, which an undated chain might fill.
  claim every found in result {
    if found.kind is :gap { are_dated(spans) }
  }

  var dated = List<Dated>(), undated = List<Size>()
  for index, span in spans {
    invariant if undated.is_empty() { are_dated(spans[..index]) }

    if stamp_of(span.first) is some(start) and stamp_of(span.last) is some(end) {
      dated.push(Dated { chain: span.chain, start, end })
    } else {
      undated.push(span.chain)
    }
  }

  dated.sort_by(each => each.start)

  gap: Kind = if undated.is_empty() { :gap } else { :unsure_gap }
  var breaks = List<Break>(), furthest: Dated? = none
  for next in dated {
    if furthest is some(before) {
      kind: Kind = if next.start.date < before.end.date { :same_dates } else { gap }
      breaks.push(Break { before: before.chain, after: next.chain, kind })
      if next.end < before.end { continue }
    }

    furthest = next
  }

  var previous = furthest?.chain
  for chain in undated {
    if previous is some(before) { breaks.push(Break { before, after: chain, kind: :undated }) }
    previous = chain
  }

  breaks
}

data Dated { chain: Size, start: Stamp, end: Stamp }

// When a reading was taken. What follows the hour starts with the minutes, so it's in order as
// text.
data Stamp { date: Date, hour: Int, rest: [u8] }

Stamp is Ordered

const digits = ascii_set("0123456789")
const minutes_and_seconds = ascii_set("0123456789:. ")

// The first number after the date is taken for the hour. It only orders the readings of one day, so
// it does no harm if it's something else.
fn stamp_of(reading: [u8]) -> Stamp? {
  date = try date_of(reading)
  time = from_date(reading)[date_size..]
  start = time.find_in_or_end(digits)
  end = time.skip(start, digits)
  (hour, rest) = (time[start..end].parse_digits(10) else 0, time[end..])

  half = rest.trim_start_chars(minutes_and_seconds)
  if half.starts_with_no_case_ascii("am") { return Stamp { date, hour: hour % 12, rest } }
  if half.starts_with_no_case_ascii("pm") { return Stamp { date, hour: hour % 12 + 12, rest } }
  Stamp { date, hour, rest }
}

pub fn has_date(reading: [u8]) -> Bool { date_of(reading) is not none }

const date_size = 10

fn from_date(reading: [u8]) -> [u8] { reading.trim_start().trim_start_chars("\"") }

// Reads a date at the start of a reading, as 2026-01-31, 2026/01/31 or 31.01.2026. One such as
// 01/02/2026 means different days in different countries, so it isn't read.
fn date_of(reading: [u8]) -> Date? {
  stamp = try from_date(reading).slice(0, date_size)
  (year, month, day) = if stamp[4] is '-' | '/' and stamp[7] == stamp[4] {
    (stamp[..4], stamp[5..7], stamp[8..])
  } else if stamp[2] == '.' and stamp[5] == '.' {
    (stamp[6..], stamp[3..5], stamp[..2])
  } else {
    return none
  }

  Date.of(try year.parse_digits(10), try month.parse_digits(10), try day.parse_digits(10))
}
