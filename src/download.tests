import ./samples { Level, Stamps, file_of, stamped }

fn readings_of(contents: Str, layout: Layout = Layout {}) -> List<Text> {
  Download.parse("file", contents, layout).readings.map(reading => reading.utf8_lossy())
}

test "no line is a header unless it's declared" {
  expect readings_of("# Avon\nlevel\n1\n") == ["# Avon", "level", "1"]
}

test "a header is a count of lines, and then any lines with a prefix" {
  expect readings_of("Avon\nlevel\n1\n", Layout { header_lines: 2 }) == ["1"]
  expect readings_of("Avon\n", Layout { header_lines: 2 }).is_empty()

  layout = Layout { header_lines: 1, header_prefixes: ["#".bytes, "Datum".bytes] }
  expect readings_of("Avon\n# m\n\nDatum;Pegel\n1\n", layout) == ["1"]
}

test "a line with a header's prefix is a reading once the readings have begun" {
  expect readings_of("# Avon\n1\n#N/A\n2\n", Layout { header_prefixes: ["#".bytes] })
    == ["1", "#N/A", "2"]
}

test "the readings begin at the earliest counted line that looks like the first one after them" {
  expect readings_of("Avon\n10,1\nm\n\n2,20\n3,3\n", Layout { header_lines: 5 })
    == ["10,1", "m", "2,20", "3,3"]
  expect readings_of("-1\n2\n3\n-4\n", Layout { header_lines: 2 }) == ["2", "3", "-4"]

  layout = Layout { header_lines: 1, header_prefixes: ["0".bytes] }
  expect readings_of("01\n02\n3\n", layout) == ["01", "02", "3"]
  expect readings_of("Avon\n02\n3\n", layout) == ["3"]
}

test "a file that ends within the count has no readings" {
  expect readings_of("1\n2\n", Layout { header_lines: each(2, 3) }).is_empty()
}

const header_samples: List<Text> = ["TOA5", "Date,Level", "40123", "2026-02-01,visit 4", "# 1", ""]

type HeaderSample = Int where 0 <= it < header_samples.size
type Few = Int where 0 <= it <= 4

test "a count that's too large for a file's header loses none of its readings" (
  header: List<HeaderSample>,
  levels: List<u16>,
  excess: Few,
) {
  if levels.size <= excess { return }

  readings = levels.map(level => "2026-1-{level % 31 + 1},{level}.5")
  lines = header.map(sample => header_samples[sample]) + readings
  layout = Layout { header_lines: header.size + excess, header_prefixes: ["#".bytes] }
  expect readings_of(each("", "\u{feff}") + lines.join(each("\n", "\r\n")), layout) == readings
}

const with_footer = Layout { footer_prefixes: ["END".bytes, "Count".bytes] }

test "a footer is the last lines that have one of its prefixes, with any blank ones" {
  expect readings_of("1\n2\nCount 2\r\n \nEND\n\n", with_footer) == ["1", "2"]
  expect readings_of("\u{feff}END", with_footer).is_empty()
  expect readings_of("1\nEND\n") == ["1", "END"]
}

test "a line with a footer's prefix is a reading unless it's at the end of the file" {
  expect readings_of("END\n1\nCount 1\n2\nEND\n", with_footer) == ["END", "1", "Count 1", "2"]
  expect readings_of("1\nEND\n END\n", with_footer) == ["1", "END", " END"]
}

test "the footer is taken off before the header is looked for" {
  layout = Layout { ..with_footer, header_lines: 2 }
  expect readings_of("Count 9\nAvon\nCount 0\n", layout).is_empty()
  expect readings_of("Count 9\nAvon\n1\nCount 1\n", layout) == ["1"]
}

test "a footer changes no reading or line number before it" (
  body: List<HeaderSample>,
  footer_is_blank: List<Bool>,
  header_lines: Few,
) {
  contents = body.map(sample => "{header_samples[sample]}\n").join("")
  footer = footer_is_blank.map(is_blank => if is_blank { " \n" } else { "END 1\n" }).join("")
  whole = contents + footer
  plain = Download.parse("file", contents, Layout { header_lines })
  download = Download.parse("file", whole, Layout { ..with_footer, header_lines })
  expect download.readings == plain.readings
  for index in 0..plain.readings.size {
    expect download.line_number(index) == plain.line_number(index)
  }
}

test "line endings, blank lines and a byte order mark aren't part of a reading" {
  expect readings_of("\u{feff}1\r\n\r\n 2 \n \t\n3") == ["1", " 2 ", "3"]
  expect readings_of("").is_empty()
}

test "line numbers count the lines that are ignored" (
  lines_are_blank: List<Bool>,
  header_lines: u8,
) {
  var contents = ""
  for index, is_blank in lines_are_blank {
    contents.add(if is_blank { "\n" } else { "{index + 1}\n" })
  }

  download = Download.parse("file", contents, Layout { header_lines })

  // The lines all look alike, so the count ignores none of them if one comes after it.
  has_reading = lines_are_blank.last_items(max(lines_are_blank.size - header_lines, 0)).has(false)
  expect download.readings.size
    == if has_reading { lines_are_blank.count(is_blank => not is_blank) } else { 0 }
  for index, reading in download.readings { expect reading.to_int() == download.line_number(index) }
}

test "a stretch of one value counts as one reading, whatever its times" {
  contents = "00:00,0\n00:15,0\n00:30,0\n00:45,1\n01:00,1\n01:15,0\n"
  download = Download.parse("file", contents, Layout {})
  expect not download.can_join_by(0, 3, 2)
  expect download.can_join_by(2, 4, 2)
  expect not download.can_join_by(0, 5, 3)
  expect download.can_be_joined(3) and not download.can_be_joined(4)
}

test "every stretch is judged as a count of its runs would judge it" (levels: List<Level>) {
  readings = stamped(levels, each(Stamps.all))
  contents = file_of(readings)
  download = Download.parse("file", contents, Layout {})
  expect download.unknown_count == readings.count(reading => reading.level is none)
  for end in 0..=levels.size {
    for start in 0..=end {
      runs = samples.run_count(readings[start..end])
      for min_overlap in 2..5 {
        expect download.can_join_by(start, end, min_overlap) == (runs >= min_overlap)
      }
    }
  }
}
