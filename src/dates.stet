// Reads the date and the time at the start of a reading, to put a station's chains in order.
import time { Date }

// When a reading was taken. What follows the hour starts with the minutes, so it's in order as
// text.
pub data Stamp { date: Date, hour: Int, rest: [u8] }

pub Stamp is Ordered

const digits = ascii_set("0123456789")
const minutes_and_seconds = ascii_set("0123456789:. ")

// The first number after the date is taken for the hour. It only orders the readings of one day, so
// it does no harm if it's something else.
pub fn stamp_of(reading: [u8]) -> Stamp? {
  date = try date_of(reading)
  time = from_date(reading)[date_size..]
  start = time.find_in_or_end(digits)
  end = time.skip(start, digits)
  (hour, rest) = (time[start..end].parse_digits(10) else 0, time[end..])

  half = rest.trim_start_chars(minutes_and_seconds)
  if half.starts_with_no_case_ascii("am") { return Stamp { date, hour: hour % 12, rest } }
  if half.starts_with_no_case_ascii("pm") { return Stamp { date, hour: hour % 12 + 12, rest } }
  Stamp { date, hour, rest }
}

pub fn has_date(reading: [u8]) -> Bool { date_of(reading) is not none }

const date_size = 10

fn from_date(reading: [u8]) -> [u8] { reading.trim_start().trim_start_chars("\"") }

// Reads a date at the start of a reading, as 2026-01-31, 2026/01/31 or 31.01.2026. One such as
// 01/02/2026 means different days in different countries, so it isn't read.
fn date_of(reading: [u8]) -> Date? {
  stamp = try from_date(reading).slice(0, date_size)
  (year, month, day) = if stamp[4] is '-' | '/' and stamp[7] == stamp[4] {
    (stamp[..4], stamp[5..7], stamp[8..])
  } else if stamp[2] == '.' and stamp[5] == '.' {
    (stamp[6..], stamp[3..5], stamp[..2])
  } else {
    return none
  }

  Date.of(try year.parse_digits(10), try month.parse_digits(10), try day.parse_digits(10))
}
