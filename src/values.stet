// Finds the measured value in a reading. Two dry gauges write the very same lines if their clocks
// agree, so it's the value that has to vary before shared lines mean anything.

// The position of a field in a reading, counting from 1.
pub type Field = Int where it >= 1

// If none is named, a line is divided at the first of these that it has. A comma comes after tabs
// and semicolons, since it may be a decimal comma.
pub table Separator | byte: u8 {
  tab               | '\t'
  semicolon         | ';'
  comma             | ','
  space             | ' '
}

// What the user has said about the fields of every reading.
pub data Format { separator: Separator? = none, value_field: Field? = none }

// Returns the chosen field, or else the one that isn't a date or a time. The value isn't known if
// that field is blank or missing. Nor is it if there are several, since any of them could be a
// counter that makes a dry gauge look varied.
pub fn value_of(reading: [u8], format: Format) -> [u8]? {
  // An empty value would differ from every level, so a dry gauge would seem to vary.
  claim if result is some(value) { not value.is_empty() }

  fields = fields_of(reading, format.separator)
  if format.value_field is some(number) { return value_in(try fields.get(number - 1)) }

  at = try fields.find_where(each => not is_date_or_time(each))
  if fields[at + 1..].all(each => is_date_or_time(each)) { value_in(fields[at]) } else { none }
}

fn value_in(field: [u8]) -> [u8]? {
  value = field.trim()
  if value.is_empty() { none } else { value }
}

// Whether nobody has said which field is the value, and the two readings have the same thing in
// fields that could be it.
pub spec fn may_show_one_value(reading: [u8], other: [u8], format: Format) -> Bool {
  format.value_field is none and any ours in fields_of(reading, format.separator) {
    any theirs in fields_of(other, format.separator) {
      not is_date_or_time(ours) and not is_date_or_time(theirs) and ours.trim() == theirs.trim()
    }
  }
}

fn fields_of(reading: [u8], named: Separator?) -> List<[u8]> {
  // Quotes around the whole line hide no separator.
  heeds_quotes = reading.has('"') and not is_wholly_quoted(reading)
  separator = named else guess_separator(reading, heeds_quotes)
  if separator is not :space { return split(reading, separator, heeds_quotes) }

  // Spaces in a row are one separator. `words` also takes a CR or a form feed for a space.
  if named is none and not heeds_quotes { return reading.words().list() }

  var fields = split(reading, separator, heeds_quotes)
  fields.retain(field => not field.is_empty())
  fields
}

fn guess_separator(reading: [u8], heeds_quotes: Bool) -> Separator {
  for separator in Separator.all {
    // Spaces are the answer whether or not the line has any, so they aren't looked for.
    if separator is :space or not reading.has(separator.byte) { continue }
    if not heeds_quotes { return separator }
    if find_outside_quotes(reading, byte => byte == separator.byte) is not none { return separator }
  }

  :space
}

const separator_bytes = ascii_set_where(byte => Separator.all.any(each => each.byte == byte))

// Whether no separator is outside quotes, apart from spaces at the line's ends.
fn is_wholly_quoted(reading: [u8]) -> Bool {
  find_outside_quotes(reading.trim_chars(" "), byte => separator_bytes.has(byte)) is none
}

fn split(reading: [u8], separator: Separator, heeds_quotes: Bool) -> List<[u8]> {
  if not heeds_quotes { return reading.split(separator.byte).list() }

  var fields = List<[u8]>(), rest = reading
  while find_outside_quotes(rest, byte => byte == separator.byte) is some(at) {
    fields.push(rest[..at])
    rest = rest[at + 1..]
  }

  fields.push(rest)
  fields
}

// A quote after a digit means inches, and one that's never closed is an ordinary byte too.
fn find_outside_quotes(text: [u8], is_wanted: fn(u8) -> Bool) -> Size? {
  var at = 0
  while at < text.size {
    if is_wanted(text[at]) { return at }

    if text[at] == '"'
        and (at == 0 or not text[at - 1].is_digit())
        and text[at + 1..].find('"') is some(size) {
      at += size + 1
    }

    at += 1
  }

  none
}

// The shortest stamp that's all digits is a date such as 20260131.
const min_stamp_digits = 8

fn is_date_or_time(field: [u8]) -> Bool {
  // Every field of every reading comes here, and most begin with digits, which are quick to skip.
  start = field.skip(0, digits)
  if start >= min_stamp_digits { return true }

  var digits_in_row = start, dots = 0, is_plain = true
  for byte in field[start..] {
    if byte == ':' or (byte is '-' | '/' and digits_in_row > 0) { return true }
    if byte == '.' { dots += 1 }
    if byte > '9' or byte == ' ' { is_plain = false }
    digits_in_row = if byte.is_digit() { digits_in_row + 1 } else { 0 }
    if dots == 2 or (dots == 0 and digits_in_row == min_stamp_digits) { return true }
  }

  // Most fields are plain numbers, with no letter or space in them.
  not is_plain and (is_am_or_pm(field.trim_chars(padding)) or has_second_number(field))
}

const padding = ascii_set(" \"")

fn is_am_or_pm(word: [u8]) -> Bool {
  word.equals_no_case_ascii("am") or word.equals_no_case_ascii("pm")
}

const digits = ascii_set("0123456789")

// A value is one number. So 8h15, 31 Jan 2026 and 2026年1月31日 aren't values, in any language.
fn has_second_number(field: [u8]) -> Bool {
  var end = field.skip(field.find_in_or_end(digits), digits)
  while field[end..].find_in(digits) is some(gap_size) {
    start = end + gap_size
    gap = field[end..start]
    end = field.skip(start, digits)
    if not is_within_number(gap, end - start) { return true }
  }

  false
}

const point_and_exponent_marks: List<Text> = [".", ",", "e", "e-", "e+", "E", "E-", "E+"]
const thousands_marks: List<Text> = [" ", "'", "\u{a0}", "\u{202f}"]

// Whether one value could have `gap` between two of its digits, and then this many digits.
fn is_within_number(gap: [u8], digits_after: Int) -> Bool {
  point_and_exponent_marks.any(mark => gap == mark.bytes)
    or (digits_after == 3 and thousands_marks.any(mark => gap == mark.bytes))
    or (digits_after == 1 and gap.ends_with("m"))  // a unit such as m3
}
