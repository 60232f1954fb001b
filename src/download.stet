// One file from a logger, as a list of readings.

// The lines at the top of every file that aren't readings: a fixed number of them, and then any
// that begin with one of the prefixes.
pub data Layout { header_lines: Size = 0, header_prefixes: List<Text> = [] }

// A reading is a line without its line ending. It borrows the file's bytes.
pub type Download {
  pub readonly name: Str,
  pub readonly readings: List<[u8]>,
  // For each header line or blank line, the number of readings that come before it.
  ignored_lines: List<Size>,
}

const byte_order_mark = "\u{feff}"

pub fn Download.parse(name: Str, contents: [u8], layout: Layout) -> Download {
  from name, contents

  var readings = List<[u8]>(), ignored_lines = List<Size>()
  for index, line in (contents.strip_prefix(byte_order_mark) else contents).lines() {
    is_header = readings.is_empty() and layout.is_header(index, line)
    if is_header or line.trim().is_empty() {
      ignored_lines.push(readings.size)
    } else {
      readings.push(line)
    }
  }

  Download { name, readings, ignored_lines }
}

fn Layout.is_header(self, index: Int, line: [u8]) -> Bool {
  index < @header_lines or @header_prefixes.any(prefix => line.starts_with(prefix))
}

// The line of the file, counting from 1, that holds the reading at this index.
pub fn Download.line_number(self, index: Int) -> Int {
  index + 1 + @ignored_lines.partition_point(readings_before => readings_before <= index)
}
