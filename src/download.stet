// One file from a logger, as a list of readings.
part long_stretches

import parallel
import ./archive { File }
import ./layouts { Choices, Layout, Layouts, is_blank, readings_in, shape_of_spec }
import ./runs { changes_at, changes_before, find_changes, lists_changes, run_count }
import ./text_file { FileKind, kind_of, lines_of, lines_of_spec }
import ./values { Format, may_show_one_value }

// A reading is a line without its line ending. It borrows the file's bytes.
pub type Download {
  pub readonly name: Str,
  pub readonly kind: FileKind,
  pub readonly readings: List<[u8]>,
  // The index of each reading whose value is known to differ from the last one's, in rising order.
  pub readonly changes: List<Size>,
  pub readonly unknown_count: Size,  // the number of readings with no known value
  // For each header line or blank line, the number of readings that come before it.
  ignored_lines: List<Size>,
  pub readonly format: Format,
}
  claim lists_changes(@changes, @readings, @format)

// Whether the `size` readings from `start` are those of the other download from `other_start`.
pub spec fn Download.matches(
  self,
  start: Int,
  other: Download,
  other_start: Int,
  size: Int,
) -> Bool {
  0 <= start <= start + size <= @readings.size
    and 0 <= other_start <= other_start + size <= other.readings.size
    and @readings[start..start + size] == other.readings[other_start..other_start + size]
}

// One reading of one download, by their indexes.
pub data Place { id: Size, at: Size }

pub fn Download.parse(name: Str, contents: [u8], layout: Layout) -> Download {
  from name, contents
  claim result.name == name and result.format == layout.format
  claim result.kind == kind_of(contents)
  claim result.readings == readings_in(contents, layout)

  // The harm to rule out is that a line is ignored, though nobody asked for that.
  claim every index, line in lines_of_spec(contents) {
    is_blank(line)
      or layout.declares_spec(index, line)
      or result.readings.has(line)
      or every later in index..lines_of_spec(contents).size {
        layout.may_be_footer(lines_of_spec(contents)[later])
      }
  }

  // Or that the count is too large for this file, and takes in lines like its first reading.
  claim if result.readings.first() is some(first) {
    every index, line in lines_of_spec(contents) {
      if index < layout.header_lines and shape_of_spec(line) == shape_of_spec(first) {
        result.readings.has(line)
      }
    }
  }

  var lines = lines_of(contents)
  lines.truncate(layout.footer_start(lines))
  header = layout.header_size(lines)
  var readings = List<[u8]>(), ignored_lines = List<Size>()
  readings.reserve(lines.size)
  for index, line in lines {
    invariant readings == lines[min(header, index)..index].filter(each => not is_blank(each))

    if index < header or line.trim().is_empty() {
      ignored_lines.push(readings.size)
    } else {
      readings.push(line)
    }
  }

  prove readings.first() == lines.get(header)
  (changes, unknown_count) = find_changes(readings, layout.format)
  Download {
    name,
    kind: kind_of(contents),
    readings,
    changes,
    unknown_count,
    ignored_lines,
    format: layout.format,
  }
}

// Reads each file by its own layout, and says which that was.
pub fn parse_all(files: [File], layouts: Layouts) -> (List<Download>, Choices) {
  claim result.0.size == files.size
  claim every id, download in result.0 {
    download.name == files[id].name
      and download.readings == layouts.readings_of(files[id].contents)
      and download.format == layouts.layout_for(files[id].contents).format
  }

  choices = parallel.map(files, file => layouts.choose(file.contents))
  downloads = parallel.filled_by(files.size, id => {
    Download.parse(files[id].name, files[id].contents, layouts.get(choices[id]))
  })

  (downloads, Choices { named: layouts.named, by_download: choices })
}

// The same readings, with their values picked out in another way.
pub fn Download.read_as(self, format: Format) -> Download {
  claim result.readings == @readings and result.format == format

  if format == @format { return self }

  (changes, unknown_count) = find_changes(@readings, format)
  Download { ..self, changes, unknown_count, format }
}

// The line of the file, counting from 1, that holds the reading at this index.
pub fn Download.line_number(self, index: Int) -> Int {
  index + 1 + @ignored_lines.partition_point(readings_before => readings_before <= index)
}
