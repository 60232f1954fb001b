// Says how a download is to be read, and chooses that for each from its contents alone.
part header_footer

import ./text_file { is_text, lines_of, lines_of_spec }
import ./values { Format }

// How to read a file. Its footer is the last lines, if they begin with one of its prefixes. Of the
// rest, the header is a fixed number of lines, and then any that begin with one of its own
// prefixes. It ends sooner if one of the counted lines looks like the first reading.
pub data Layout {
  header_lines: Size = 0,
  header_prefixes: List<List<u8>> = [],
  footer_prefixes: List<List<u8>> = [],
  format: Format = Format {},
}

// A layout with no marker would match every file, even one that isn't text.
pub type Markers = List<List<u8>> where it.size > 0

// A layout from the user's file, and the markers that a download has to have to be read by it.
pub data Named { name: Text, markers: Markers, layout: Layout }

// `fallback` comes from the command line.
pub data Layouts { named: List<Named> = [], fallback: Layout = Layout {} }

// Which layout read each download: an index in `named`, or none for the command line's.
pub data Choices { named: [Named], by_download: List<Size?> }

const marker_lines = 50

// The rule. Each marker is within one of the first 50 lines, counting blank ones.
spec fn Named.matches(self, contents: [u8]) -> Bool {
  opaque

  every marker in @markers {
    any index, line in lines_of_spec(contents) { index < 50 and line.contains(marker) }
  }
}

// The first layout that matches reads a file, and the command line's does if none matches.
pub spec fn Layouts.layout_for(self, contents: [u8]) -> Layout {
  if @named.find_where(each => each.matches(contents)) is some(index) {
    @named[index].layout
  } else {
    @fallback
  }
}

pub spec fn Layouts.readings_of(self, contents: [u8]) -> List<List<u8>> {
  opaque

  claim if not is_text(contents) { result.size == 0 }

  readings_in(contents, @layout_for(contents))
}

// The index of the layout that reads this file, or none if it's the command line's.
pub fn Layouts.choose(self, contents: [u8]) -> Size? {
  claim result == @named.find_where(each => each.matches(contents))
  claim if not is_text(contents) { result is none }

  if @named.is_empty() { return none }

  lines = lines_of(contents)
  @named.find_where(each => each.is_marked_in(lines.first_items(marker_lines)))
}

fn Named.is_marked_in(self, lines: [[u8]]) -> Bool {
  @markers.all(marker => lines.any(line => line.contains(marker)))
}

// The layout that `choose` chose.
pub fn Layouts.get(self, choice: Size?) -> read Layout {
  if choice is some(index) { @named[index].layout } else { @fallback }
}

// The harm to rule out is that a new layout changes how the other makes' files are read.
pub proof fn other_layouts_change_nothing(
  before: Layouts,
  after: Layouts,
  at: Int,
  contents: [u8],
) {
  require 0 <= at < after.named.size, not after.named[at].matches(contents)
  require before.named == after.named[..at] + after.named[at + 1..],
    before.fallback == after.fallback
  claim after.layout_for(contents) == before.layout_for(contents)
}
