// Finds the measured value in a reading. Two dry gauges write the very same lines if their clocks
// agree, so it's the value that has to vary before shared lines mean anything.

// The position of a field in a reading, counting from 1.
pub type Field = Int where it >= 1

// Returns the chosen field, or else the last one that isn't a date or a time. The result is empty
// if there's no such field, so a wrong guess tends to make readings look flat, and keeps files.
pub fn value_of(reading: [u8], field: Field?) -> [u8] {
  fields = fields_of(reading)
  value = match field {
    some(number) => fields.get(number - 1)
    none => fields.last_where(each => not is_date_or_time(each))
  }

  (value else []).trim()
}

// A comma comes after the others, since it may be a decimal comma. Spaces come last of all.
const separators = "\t;,"

fn fields_of(reading: [u8]) -> List<[u8]> {
  if reading.has('"') and quoted_fields_of(reading) is some(fields) { return fields }

  for separator in separators.bytes {
    if reading.has(separator) { return reading.split(separator).list() }
  }

  reading.words().list()
}

// Returns none if nothing outside the quotes divides the line, as when all of it is quoted.
fn quoted_fields_of(reading: [u8]) -> List<[u8]>? {
  for separator in separators.bytes {
    fields = split_outside_quotes(reading, separator)
    if fields.size > 1 { return fields }
  }

  words = split_outside_quotes(reading, ' ').filter(word => not word.is_empty())
  if words.size > 1 { words } else { none }
}

// A quote after a digit means inches, and one that's never closed is an ordinary byte too.
fn split_outside_quotes(reading: [u8], separator: u8) -> List<[u8]> {
  var fields = List<[u8]>(), start = 0, at = 0
  while at < reading.size {
    if reading[at] == separator {
      fields.push(reading[start..at])
      start = at + 1
    } else if reading[at] == '"'
        and (at == 0 or not reading[at - 1].is_digit())
        and reading[at + 1..].find('"') is some(size) {
      at += size + 1
    }

    at += 1
  }

  fields.push(reading[start..])
  fields
}

// The shortest stamp that's all digits is a date such as 20260131.
const min_stamp_digits = 8

fn is_date_or_time(field: [u8]) -> Bool {
  var digits_in_row = 0, dots = 0, highest: u8 = 0
  for byte in field {
    if byte == ':' or (byte is '-' | '/' and digits_in_row > 0) { return true }
    if byte == '.' { dots += 1 }
    highest = max(highest, byte)
    digits_in_row = if byte.is_digit() { digits_in_row + 1 } else { 0 }
    if dots == 2 or (dots == 0 and digits_in_row == min_stamp_digits) { return true }
  }

  // Most fields are plain numbers, with no letter in them.
  highest > '9' and is_time_in_words(field.trim_chars(padding))
}

const padding = ascii_set(" \"")

// AM or PM by itself, or a date that ends with its year, such as 31 Jan 2026, in any language.
fn is_time_in_words(field: [u8]) -> Bool {
  if field.size == 2 {
    return field.equals_no_case_ascii("am") or field.equals_no_case_ascii("pm")
  }

  if field.size <= 4 { return false }

  (day_and_month, year) = (field[..field.size - 4], field[field.size - 4..])
  day_and_month.last() is some(last)
    and (last == ' ' or last.is_letter())
    and year.all(byte => byte.is_digit())
    and day_and_month.any(byte => byte.is_digit())
}
