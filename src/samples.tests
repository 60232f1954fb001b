// Downloads for the tests to share.
import ./download { Download, Layout }

// With so few values, generated downloads are full of flat stretches and repeats.
pub type Level = low | mid | high

pub fn lines_of(levels: [Level]) -> Text { levels.map(level => "{level}\n").join("") }

// The readings from `start` up to `end` of a gauge that never repeats a value.
pub fn rising(start: Int, end: Int) -> Text {
  var lines = ""
  for value in start..end { lines.add("{value}\n") }
  lines
}

pub fn parsed(files: [Text]) -> List<Download> {
  files.map(contents => Download.parse("file", contents, Layout {}))
}
