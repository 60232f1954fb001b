// One file from a logger, as a list of readings.
import parallel
import ./archive { File }
import ./layouts { Layout, Layouts, is_blank, readings_in, shape_of_spec }
import ./runs { changes_at, changes_before, find_changes, lists_changes, run_count }
import ./text_file { FileKind, kind_of, lines_of, lines_of_spec }
import ./values { Format, may_show_one_value }

// The fewest readings that join two downloads, where a stretch of one value counts as one reading.
pub type MinOverlap = Int where it >= 2

// A reading is a line without its line ending. It borrows the file's bytes.
pub type Download {
  pub readonly name: Str,
  pub readonly kind: FileKind,
  pub readonly readings: List<[u8]>,
  // The index of each reading whose value is known to differ from the last one's, in rising order.
  pub readonly changes: List<Size>,
  pub readonly unknown_count: Size,  // the number of readings with no known value
  // For each header line or blank line, the number of readings that come before it.
  ignored_lines: List<Size>,
  pub readonly format: Format,
}
  claim lists_changes(@changes, @readings, @format)

// Whether the readings from `start` up to `end` are at least `min_overlap`, where a stretch of one
// value counts as one reading.
pub spec fn Download.is_long(self, start: Int, end: Int, min_overlap: Int) -> Bool {
  opaque

  0 <= start <= end <= @readings.size and run_count(@readings[start..end], @format) >= min_overlap
}

// Whether the `size` readings from `start` are those of the other download from `other_start`.
pub spec fn Download.matches(
  self,
  start: Int,
  other: Download,
  other_start: Int,
  size: Int,
) -> Bool {
  0 <= start <= start + size <= @readings.size
    and 0 <= other_start <= other_start + size <= other.readings.size
    and @readings[start..start + size] == other.readings[other_start..other_start + size]
}

// Whether the readings from `start` up to `end` are more than one repeated value, whichever of
// their fields is really the value.
pub spec fn Download.varies(self, start: Int, end: Int) -> Bool {
  opaque

  any at in start + 1..end {
    changes_at(@readings, at, @format)
      and not may_show_one_value(@readings[at - 1], @readings[at], @format)
  }
}

// One reading of one download, by their indexes.
pub data Place { id: Size, at: Size }

pub fn Download.parse(name: Str, contents: [u8], layout: Layout) -> Download {
  from name, contents
  claim result.name == name and result.format == layout.format
  claim result.kind == kind_of(contents)
  claim result.readings == readings_in(contents, layout)

  // The harm to rule out is that a line is ignored, though nobody asked for that.
  claim every index, line in lines_of_spec(contents) {
    is_blank(line)
      or layout.declares_spec(index, line)
      or result.readings.has(line)
      or every later in index..lines_of_spec(contents).size {
        layout.may_be_footer(lines_of_spec(contents)[later])
      }
  }

  // Or that the count is too large for this file, and takes in lines like its first reading.
  claim if result.readings.first() is some(first) {
    every index, line in lines_of_spec(contents) {
      if index < layout.header_lines and shape_of_spec(line) == shape_of_spec(first) {
        result.readings.has(line)
      }
    }
  }

  var lines = lines_of(contents)
  lines.truncate(layout.footer_start(lines))
  header = layout.header_size(lines)
  var readings = List<[u8]>(), ignored_lines = List<Size>()
  readings.reserve(lines.size)
  for index, line in lines {
    invariant readings == lines[min(header, index)..index].filter(each => not is_blank(each))

    if index < header or line.trim().is_empty() {
      ignored_lines.push(readings.size)
    } else {
      readings.push(line)
    }
  }

  prove readings.first() == lines.get(header)
  (changes, unknown_count) = find_changes(readings, layout.format)
  Download {
    name,
    kind: kind_of(contents),
    readings,
    changes,
    unknown_count,
    ignored_lines,
    format: layout.format,
  }
}

// Reads each file by its own layout, and says what `Layouts.choose` chose for each.
pub fn parse_all(files: [File], layouts: Layouts) -> (List<Download>, List<Size?>) {
  from files
  claim result.0.size == files.size
  claim every id, download in result.0 {
    download.name == files[id].name
      and download.readings == layouts.readings_of(files[id].contents)
      and download.format == layouts.layout_for(files[id].contents).format
  }

  choices = parallel.map(files, file => layouts.choose(file.contents))
  downloads = parallel.filled_by(files.size, id => {
    Download.parse(files[id].name, files[id].contents, layouts.get(choices[id]))
  })

  (downloads, choices)
}

// The same readings, with their values picked out in another way.
pub fn Download.read_as(self, format: Format) -> Download {
  claim result.readings == @readings and result.format == format

  if format == @format { return self }

  (changes, unknown_count) = find_changes(@readings, format)
  Download { ..self, changes, unknown_count, format }
}

// The line of the file, counting from 1, that holds the reading at this index.
pub fn Download.line_number(self, index: Int) -> Int {
  index + 1 + @ignored_lines.partition_point(readings_before => readings_before <= index)
}

// Whether sharing the readings from `start` up to `end` is enough to join two downloads.
pub fn Download.can_join_by(self, start: Int, end: Int, min_overlap: MinOverlap) -> Bool {
  claim if 0 <= start and end <= @readings.size { result == @is_long(start, end, min_overlap) }
  claim if result { @varies(start, end) }

  first = @changes.partition_point(change => change <= start)
  proof runs.changes_up_to(@changes, @readings, @format, start + 1, first)
  proof runs.change_is_before(@changes, @readings, @format, first + min_overlap - 2, end)
  proof runs.runs_in_part(@readings, @format, start, end)
  @changes[first..].get(min_overlap - 2) is some(change) and change < end
}

// Where the shortest long stretch from `start` ends. If there's none, that's beyond the readings.
pub fn Download.long_end(self, start: Size, min_overlap: MinOverlap) -> Int {
  claim every end in 0..=@readings.size { @is_long(start, end, min_overlap) == (result <= end) }

  first = @changes.partition_point(change => change <= start)
  proof runs.changes_up_to(@changes, @readings, @format, start + 1, first)
  prove every end in 0..=@readings.size {
    @is_long(start, end, min_overlap)
      == (@changes[first..].get(min_overlap - 2) is some(change) and change < end)
  } by {
    runs.change_is_before(@changes, @readings, @format, first + min_overlap - 2, end)
    runs.runs_in_part(@readings, @format, start, end)
  }

  (@changes[first..].get(min_overlap - 2) else @readings.size) + 1
}

pub proof fn more_is_still_long(
  download: Download,
  start: Int,
  end: Int,
  wide_start: Int,
  wide_end: Int,
  min_overlap: MinOverlap,
) {
  require download.is_long(start, end, min_overlap)
  require 0 <= wide_start <= start and end <= wide_end <= download.readings.size
  claim download.is_long(wide_start, wide_end, min_overlap)

  // The wider stretch leaves out no more changes at its start.
  runs.changes_only_grow(download.readings, download.format, wide_start + 1, start + 1)

  // And it takes in no fewer at its end.
  runs.changes_only_grow(download.readings, download.format, end, wide_end)
}

// A download that's too short or too flat can't be joined even to a copy of it@
pub fn Download.can_be_joined(self, min_overlap: MinOverlap) -> Bool {
  claim result == @is_long(0, @readings.size, min_overlap)

  @can_join_by(0, @readings.size, min_overlap)
}
