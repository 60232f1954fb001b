// Says how many readings a stretch counts for, when a run of one value counts as one.
import ./values { Field, value_of }

// Whether the reading at this index and the one before it have values that are known, and differ.
pub spec fn changes_at(readings: [[u8]], at: Int, field: Field?) -> Bool {
  0 < at < readings.size
    and value_of(readings[at - 1], field) is some(before)
    and value_of(readings[at], field) is some(after)
    and before != after
}

pub spec fn changes_before(readings: [[u8]], end: Int, field: Field?) -> Int {
  decreases end
  claim result >= 0

  if end <= 0 { return 0 }
  changes_before(readings, end - 1, field) + Int(changes_at(readings, end - 1, field))
}

pub spec fn run_count(readings: [[u8]], field: Field?) -> Int {
  if readings.size == 0 { 0 } else { 1 + changes_before(readings, readings.size, field) }
}

// Whether `changes` has the index of every change of value, in rising order, and nothing else.
pub spec fn lists_changes(changes: [Size], readings: [[u8]], field: Field?) -> Bool {
  changes.is_sorted()
    and changes.size == changes_before(readings, readings.size, field)
    and every rank, at in changes {
      changes_at(readings, at, field) and changes_before(readings, at, field) == rank
    }
}

// Returns the changes, and the number of readings with no known value.
pub fn find_changes(readings: [[u8]], field: Field?) -> (List<Size>, Size) {
  claim lists_changes(result.0, readings, field)

  var changes = List<Size>(), unknown_count: Size = 0, previous: [u8]? = none
  for index, reading in readings {
    invariant previous == if index == 0 { none } else { value_of(readings[index - 1], field) }
    invariant changes.size == changes_before(readings, index, field)

    value = value_of(reading, field)
    if value is none {
      unknown_count += 1
    } else if previous is not none and value != previous {
      changes.push(index)
    }

    previous = value
  }

  (changes, unknown_count)
}

pub proof fn changes_only_grow(readings: [[u8]], field: Field?, early: Int, late: Int) {
  claim if early <= late or late >= readings.size {
    changes_before(readings, early, field) <= changes_before(readings, late, field)
  }
}

// The changes that lie before `end` are the first of the list.
pub proof fn change_is_before(
  changes: [Size],
  readings: [[u8]],
  field: Field?,
  rank: Int,
  end: Int,
) {
  require lists_changes(changes, readings, field), rank >= 0
  claim (rank < changes.size and changes[rank] < end)
    == (rank < changes_before(readings, end, field))

  // Just `rank` changes come before this one, and the count only grows along the readings.
  changes_only_grow(readings, field, end, readings.size)
  if rank < changes.size {
    changes_only_grow(readings, field, end, changes[rank])      // if it's at `end` or later
    changes_only_grow(readings, field, changes[rank] + 1, end)  // if it's before `end`
  }
}

// A search of the list counts the changes before `end`.
pub proof fn changes_up_to(changes: [Size], readings: [[u8]], field: Field?, end: Int, count: Int) {
  require lists_changes(changes, readings, field), 0 <= count <= changes.size
  require count == 0 or changes[count - 1] < end, count == changes.size or changes[count] >= end
  claim count == changes_before(readings, end, field)
}

pub proof fn runs_in_part(readings: [[u8]], field: Field?, start: Int, end: Int) {
  claim if 0 <= start < end <= readings.size {
    run_count(readings[start..end], field)
      == 1 + changes_before(readings, end, field) - changes_before(readings, start + 1, field)
  }
}

pub proof fn changes_in_part(readings: [[u8]], field: Field?, start: Int, end: Int, count: Int) {
  require 0 <= start < start + count <= end <= readings.size
  decreases count
  claim changes_before(readings[start..end], count, field)
    == changes_before(readings, start + count, field) - changes_before(readings, start + 1, field)

  if count > 1 { changes_in_part(readings, field, start, end, count - 1) }
}
