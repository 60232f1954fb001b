// Says how many readings a stretch counts for, when a run of one value counts as one.
import ./values { Format, value_of }

// Whether the reading at this index and the one before it have values that are known, and differ.
pub spec fn changes_at(readings: [[u8]], at: Int, format: Format) -> Bool {
  0 < at < readings.size
    and value_of(readings[at - 1], format) is some(before)
    and value_of(readings[at], format) is some(after)
    and before != after
}

pub spec fn changes_before(readings: [[u8]], end: Int, format: Format) -> Int {
  decreases end
  claim result >= 0

  if end <= 0 { return 0 }
  changes_before(readings, end - 1, format) + Int(changes_at(readings, end - 1, format))
}

pub spec fn run_count(readings: [[u8]], format: Format) -> Int {
  if readings.size == 0 { 0 } else { 1 + changes_before(readings, readings.size, format) }
}

// Whether `changes` has the index of every change of value, in rising order, and nothing else.
pub spec fn lists_changes(changes: [Size], readings: [[u8]], format: Format) -> Bool {
  changes.is_sorted()
    and changes.size == changes_before(readings, readings.size, format)
    and every rank, at in changes {
      changes_at(readings, at, format) and changes_before(readings, at, format) == rank
    }
}

// Returns the changes, and the number of readings with no known value.
pub fn find_changes(readings: [[u8]], format: Format) -> (List<Size>, Size) {
  claim lists_changes(result.0, readings, format)

  var changes = List<Size>(), unknown_count: Size = 0, previous: [u8]? = none
  for index, reading in readings {
    invariant previous == if index == 0 { none } else { value_of(readings[index - 1], format) }
    invariant changes.size == changes_before(readings, index, format)

    value = value_of(reading, format)
    if value is none {
      unknown_count += 1
    } else if previous is not none and value != previous {
      changes.push(index)
    }

    previous = value
  }

  (changes, unknown_count)
}

pub proof fn changes_only_grow(readings: [[u8]], format: Format, early: Int, late: Int) {
  claim if early <= late or late >= readings.size {
    changes_before(readings, early, format) <= changes_before(readings, late, format)
  }
}

// The changes that lie before `end` are the first of the list.
pub proof fn change_is_before(
  changes: [Size],
  readings: [[u8]],
  format: Format,
  rank: Int,
  end: Int,
) {
  require lists_changes(changes, readings, format), rank >= 0
  claim (rank < changes.size and changes[rank] < end)
    == (rank < changes_before(readings, end, format))

  // Just `rank` changes come before this one, and the count only grows along the readings.
  changes_only_grow(readings, format, end, readings.size)
  if rank < changes.size {
    changes_only_grow(readings, format, end, changes[rank])      // if it's at `end` or later
    changes_only_grow(readings, format, changes[rank] + 1, end)  // if it's before `end`
  }
}

// A search of the list counts the changes before `end`.
pub proof fn changes_up_to(
  changes: [Size],
  readings: [[u8]],
  format: Format,
  end: Int,
  count: Int,
) {
  require lists_changes(changes, readings, format), 0 <= count <= changes.size
  require count == 0 or changes[count - 1] < end, count == changes.size or changes[count] >= end
  claim count == changes_before(readings, end, format)
}

pub proof fn runs_in_part(readings: [[u8]], format: Format, start: Int, end: Int) {
  claim if 0 <= start < end <= readings.size {
    run_count(readings[start..end], format)
      == 1 + changes_before(readings, end, format) - changes_before(readings, start + 1, format)
  }
}

pub proof fn changes_in_part(readings: [[u8]], format: Format, start: Int, end: Int, count: Int) {
  require 0 <= start < start + count <= end <= readings.size
  decreases count
  claim changes_before(readings[start..end], count, format)
    == changes_before(readings, start + count, format) - changes_before(readings, start + 1, format)

  if count > 1 { changes_in_part(readings, format, start, end, count - 1) }
}
