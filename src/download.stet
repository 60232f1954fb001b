// One file from a logger, as a list of readings.
import ./runs { changes_at, changes_before, find_changes, lists_changes, run_count }
import ./text_file { FileKind, is_text, kind_of, lines_of, lines_of_spec }
import ./values { Format, may_show_one_value }

// How to read a file. Its footer is the last lines, if they begin with one of its prefixes. Of the
// rest, the header is a fixed number of lines, and then any that begin with one of its own
// prefixes. It ends sooner if one of the counted lines looks like the first reading.
pub data Layout {
  header_lines: Size = 0,
  header_prefixes: List<List<u8>> = [],
  footer_prefixes: List<List<u8>> = [],
  format: Format = Format {},
}

// The fewest readings that join two downloads, where a stretch of one value counts as one reading.
pub type MinOverlap = Int where it >= 2

// A reading is a line without its line ending. It borrows the file's bytes.
pub type Download {
  pub readonly name: Str,
  pub readonly kind: FileKind,
  pub readonly readings: List<[u8]>,
  // The index of each reading whose value is known to differ from the last one's, in rising order.
  pub readonly changes: List<Size>,
  pub readonly unknown_count: Size,  // the number of readings with no known value
  // For each header line or blank line, the number of readings that come before it.
  ignored_lines: List<Size>,
  pub readonly format: Format,
}
  claim lists_changes(@changes, @readings, @format)

// Whether the readings from `start` up to `end` are at least `min_overlap`, where a stretch of one
// value counts as one reading.
pub spec fn Download.is_long(self, start: Int, end: Int, min_overlap: Int) -> Bool {
  opaque

  0 <= start <= end <= @readings.size and run_count(@readings[start..end], @format) >= min_overlap
}

// Whether the `size` readings from `start` are those of the other download from `other_start`.
pub spec fn Download.matches(
  self,
  start: Int,
  other: Download,
  other_start: Int,
  size: Int,
) -> Bool {
  0 <= start <= start + size <= @readings.size
    and 0 <= other_start <= other_start + size <= other.readings.size
    and @readings[start..start + size] == other.readings[other_start..other_start + size]
}

// Whether the readings from `start` up to `end` are more than one repeated value, whichever of
// their fields is really the value.
pub spec fn Download.varies(self, start: Int, end: Int) -> Bool {
  opaque

  any at in start + 1..end {
    changes_at(@readings, at, @format)
      and not may_show_one_value(@readings[at - 1], @readings[at], @format)
  }
}

// One reading of one download, by their indexes.
pub data Place { id: Size, at: Size }

spec fn is_blank(line: [u8]) -> Bool { line.trim().size == 0 }

// Whether the user has declared a line like this one, at this index, to be part of a header.
spec fn Layout.declares(self, index: Int, line: [u8]) -> Bool {
  index < @header_lines or any prefix in @header_prefixes { line.starts_with(prefix) }
}

spec fn Layout.may_be_footer(self, line: [u8]) -> Bool {
  is_blank(line) or any prefix in @footer_prefixes { line.starts_with(prefix) }
}

// The footer begins after the last line that can't be part of one.
spec fn footer_start(lines: [List<u8>], layout: Layout) -> Int {
  opaque

  claim 0 <= result <= lines.size
  claim every index in result..lines.size { layout.may_be_footer(lines[index]) }
  claim result == 0 or not layout.may_be_footer(lines[result - 1])

  if lines.find_last_where(line => not layout.may_be_footer(line)) is some(last) {
    last + 1
  } else {
    0
  }
}

// Two lines look alike if they have the same shape, in which each run of digits is one 0.
spec fn shape_of(line: [u8]) -> List<u8> {
  decreases line.size
  claim result.all(byte => byte.is_space()) == line.all(byte => byte.is_space())

  last = line.last() else return []
  before = line[..line.size - 1]
  if not last.is_digit() { return shape_of(before) + [last] }
  if before.last() is some('0'..='9') { shape_of(before) } else { shape_of(before) + ['0'] }
}

// The declared header ends at the first line that's neither declared nor blank.
spec fn declared_size(lines: [List<u8>], layout: Layout) -> Int {
  opaque

  claim 0 <= result <= lines.size
  claim every index in 0..result {
    layout.declares(index, lines[index]) or is_blank(lines[index])
  }

  claim if lines.get(result) is some(line) {
    not layout.declares(result, line) and not is_blank(line)
  }

  range_list(0, lines.size)
      .find_where(index => not layout.declares(index, lines[index]) and not is_blank(lines[index]))
    else lines.size
}

// If any counted lines look like the line after the declared header, the earliest ends the header.
spec fn header_size(lines: [List<u8>], layout: Layout) -> Int {
  claim 0 <= result <= declared_size(lines, layout)
  claim if lines.get(result) is some(start) {
    not is_blank(start) and every index in 0..min(result, layout.header_lines) {
      shape_of(lines[index]) != shape_of(start)
    }
  }

  declared = declared_size(lines, layout)
  first = lines.get(declared) else return declared
  lines[..layout.header_lines].find_where(line => shape_of(line) == shape_of(first)) else declared
}

// The rule. The readings are the lines between the header and the footer that aren't blank, in
// order.
pub spec fn readings_in(contents: [u8], layout: Layout) -> List<List<u8>> {
  opaque

  claim if not is_text(contents) { result.size == 0 }

  lines = lines_of_spec(contents)[..footer_start(lines_of_spec(contents), layout)]
  lines[header_size(lines, layout)..].filter(line => not is_blank(line))
}

pub fn Download.parse(name: Str, contents: [u8], layout: Layout) -> Download {
  from name, contents
  claim result.name == name and result.format == layout.format
  claim result.kind == kind_of(contents)
  claim result.readings == readings_in(contents, layout)

  // The harm to rule out is that a line is ignored, though nobody asked for that.
  claim every index, line in lines_of_spec(contents) {
    is_blank(line)
      or layout.declares(index, line)
      or result.readings.has(line)
      or every later in index..lines_of_spec(contents).size {
        layout.may_be_footer(lines_of_spec(contents)[later])
      }
  }

  // Or that the count is too large for this file, and takes in lines like its first reading.
  claim if result.readings.first() is some(first) {
    every index, line in lines_of_spec(contents) {
      if index < layout.header_lines and shape_of(line) == shape_of(first) {
        result.readings.has(line)
      }
    }
  }

  var lines = lines_of(contents)
  lines.truncate(layout.find_footer(lines))
  header = layout.find_first_reading(lines)
  var readings = List<[u8]>(), ignored_lines = List<Size>()
  readings.reserve(lines.size)
  for index, line in lines {
    invariant readings == lines[min(header, index)..index].filter(each => not is_blank(each))

    if index < header or line.trim().is_empty() {
      ignored_lines.push(readings.size)
    } else {
      readings.push(line)
    }
  }

  prove readings.first() == lines.get(header)
  (changes, unknown_count) = find_changes(readings, layout.format)
  Download {
    name,
    kind: kind_of(contents),
    readings,
    changes,
    unknown_count,
    ignored_lines,
    format: layout.format,
  }
}

// Returns the index of the footer's first line, or the number of lines if there's no footer.
fn Layout.find_footer(self, lines: [[u8]]) -> Int {
  claim result == footer_start(lines, self)

  for index, line in reverse lines {
    if line.trim().is_empty() or @footer_prefixes.any(prefix => line.starts_with(prefix)) {
      continue
    }

    return index + 1
  }

  0
}

// Returns the index of the first line that's a reading, or the number of lines if none is.
fn Layout.find_first_reading(self, lines: [[u8]]) -> Int {
  claim result == header_size(lines, self)

  for index, line in lines {
    if @is_header(index, line) or line.trim().is_empty() { continue }

    // The count is for every file, and this one's header may be shorter.
    shape = find_shape(line)
    return lines[..@header_lines].find_where(counted => find_shape(counted) == shape) else index
  }

  lines.size
}

fn find_shape(line: [u8]) -> List<u8> {
  claim result == shape_of(line)

  var shape = List<u8>()
  for at, byte in line {
    if not byte.is_digit() {
      shape.push(byte)
    } else if at == 0 or not line[at - 1].is_digit() {
      shape.push('0')
    }
  }

  shape
}

fn Layout.is_header(self, index: Int, line: [u8]) -> Bool {
  claim result == @declares(index, line)

  index < @header_lines or @header_prefixes.any(prefix => line.starts_with(prefix))
}

// The same readings, with their values picked out in another way.
pub fn Download.read_as(self, format: Format) -> Download {
  claim result.readings == @readings and result.format == format

  if format == @format { return self }

  (changes, unknown_count) = find_changes(@readings, format)
  Download { ..self, changes, unknown_count, format }
}

// The line of the file, counting from 1, that holds the reading at this index.
pub fn Download.line_number(self, index: Int) -> Int {
  index + 1 + @ignored_lines.partition_point(readings_before => readings_before <= index)
}

// Whether sharing the readings from `start` up to `end` is enough to join two downloads.
pub fn Download.can_join_by(self, start: Int, end: Int, min_overlap: MinOverlap) -> Bool {
  claim if 0 <= start and end <= @readings.size { result == @is_long(start, end, min_overlap) }
  claim if result { @varies(start, end) }

  first = @changes.partition_point(change => change <= start)
  proof runs.changes_up_to(@changes, @readings, @format, start + 1, first)
  proof runs.change_is_before(@changes, @readings, @format, first + min_overlap - 2, end)
  proof runs.runs_in_part(@readings, @format, start, end)
  @changes[first..].get(min_overlap - 2) is some(change) and change < end
}

// Where the shortest long stretch from `start` ends. If there's none, that's beyond the readings.
pub fn Download.long_end(self, start: Size, min_overlap: MinOverlap) -> Int {
  claim every end in 0..=@readings.size { @is_long(start, end, min_overlap) == (result <= end) }

  first = @changes.partition_point(change => change <= start)
  proof runs.changes_up_to(@changes, @readings, @format, start + 1, first)
  prove every end in 0..=@readings.size {
    @is_long(start, end, min_overlap)
      == (@changes[first..].get(min_overlap - 2) is some(change) and change < end)
  } by {
    runs.change_is_before(@changes, @readings, @format, first + min_overlap - 2, end)
    runs.runs_in_part(@readings, @format, start, end)
  }

  (@changes[first..].get(min_overlap - 2) else @readings.size) + 1
}

pub proof fn more_is_still_long(
  download: Download,
  start: Int,
  end: Int,
  wide_start: Int,
  wide_end: Int,
  min_overlap: MinOverlap,
) {
  require download.is_long(start, end, min_overlap)
  require 0 <= wide_start <= start and end <= wide_end <= download.readings.size
  claim download.is_long(wide_start, wide_end, min_overlap)

  // The wider stretch leaves out no more changes at its start.
  runs.changes_only_grow(download.readings, download.format, wide_start + 1, start + 1)

  // And it takes in no fewer at its end.
  runs.changes_only_grow(download.readings, download.format, end, wide_end)
}

// A download that's too short or too flat can't be joined even to a copy of itself.
pub fn Download.can_be_joined(self, min_overlap: MinOverlap) -> Bool {
  claim result == @is_long(0, @readings.size, min_overlap)

  @can_join_by(0, @readings.size, min_overlap)
}
