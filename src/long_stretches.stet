// Judges whether a stretch of a download's readings is long, which it has to be to join two.
part of download

// The fewest readings that join two downloads, where a stretch of one value counts as one reading.
pub type MinOverlap = Int where it >= 2

// Whether the readings from `start` up to `end` are at least `min_overlap`, where a stretch of one
// value counts as one reading.
pub spec fn Download.is_long(self, start: Int, end: Int, min_overlap: Int) -> Bool {
  opaque

  0 <= start <= end <= @readings.size and run_count(@readings[start..end], @format) >= min_overlap
}

// Whether the readings from `start` up to `end` are more than one repeated value, whichever of
// their fields is really the value.
pub spec fn Download.varies(self, start: Int, end: Int) -> Bool {
  opaque

  any at in start + 1..end {
    changes_at(@readings, at, @format)
      and not may_show_one_value(@readings[at - 1], @readings[at], @format)
  }
}

// The change of value that makes a stretch from `start` long, if there is one.
fn Download.deciding_change(self, start: Int, min_overlap: MinOverlap) -> Size? {
  claim every end in 0..=@readings.size {
    if 0 <= start {
      @is_long(start, end, min_overlap) == (result is some(change) and change < end)
    }
  }

  claim if result is some(change) { start < change and changes_at(@readings, change, @format) }

  first = @changes.partition_point(change => change <= start)
  found = @changes[first..].get(min_overlap - 2)
  proof runs.changes_up_to(@changes, @readings, @format, start + 1, first)
  prove every end in 0..=@readings.size {
    if 0 <= start {
      @is_long(start, end, min_overlap) == (found is some(change) and change < end)
    }
  } by {
    runs.change_is_before(@changes, @readings, @format, first + min_overlap - 2, end)
    runs.runs_in_part(@readings, @format, start, end)
  }

  found
}

// Whether sharing the readings from `start` up to `end` is enough to join two downloads. Its spec
// is `is_long`.
pub fn Download.can_join_by(self, start: Int, end: Int, min_overlap: MinOverlap) -> Bool {
  claim if 0 <= start and end <= @readings.size { result == @is_long(start, end, min_overlap) }
  claim if result { @varies(start, end) }

  @deciding_change(start, min_overlap) is some(change) and change < end
}

// Where the shortest long stretch from `start` ends. If there's none, that's beyond the readings.
pub fn Download.long_end(self, start: Size, min_overlap: MinOverlap) -> Int {
  claim every end in 0..=@readings.size { @is_long(start, end, min_overlap) == (result <= end) }

  (@deciding_change(start, min_overlap) else @readings.size) + 1
}

// A download that's too short or too flat can't be joined even to a copy of it@
pub fn Download.can_be_joined(self, min_overlap: MinOverlap) -> Bool {
  claim result == @is_long(0, @readings.size, min_overlap)

  @can_join_by(0, @readings.size, min_overlap)
}

pub proof fn more_is_still_long(
  download: Download,
  start: Int,
  end: Int,
  wide_start: Int,
  wide_end: Int,
  min_overlap: MinOverlap,
) {
  require download.is_long(start, end, min_overlap)
  require 0 <= wide_start <= start and end <= wide_end <= download.readings.size
  claim download.is_long(wide_start, wide_end, min_overlap)

  // The wider stretch leaves out no more changes at its start.
  runs.changes_only_grow(download.readings, download.format, wide_start + 1, start + 1)

  // And it takes in no fewer at its end.
  runs.changes_only_grow(download.readings, download.format, end, wide_end)
}
