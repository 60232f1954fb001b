// Chooses how to read each download, from its contents alone.
import parallel
import ./archive { File }
import ./download { Download, Layout, readings_in }
import ./text_file { is_text, lines_of, lines_of_spec }

// A layout with no marker would match every file, even one that isn't text.
pub type Markers = List<List<u8>> where it.size > 0

// A layout from the user's file, and the markers that a download has to have to be read by it.
pub data Named { name: Text, markers: Markers, layout: Layout }

// `fallback` comes from the command line.
pub data Layouts { named: List<Named> = [], fallback: Layout = Layout {} }

const marker_lines = 50

// The rule. Each marker is within one of the first 50 lines, counting blank ones.
spec fn Named.matches(self, contents: [u8]) -> Bool {
  opaque

  every marker in @markers {
    any index, line in lines_of_spec(contents) { index < 50 and line.contains(marker) }
  }
}

// The first layout that matches reads a file, and the command line's does if none matches.
spec fn Layouts.layout_for(self, contents: [u8]) -> Layout {
  if @named.find_where(each => each.matches(contents)) is some(index) {
    @named[index].layout
  } else {
    @fallback
  }
}

pub spec fn Layouts.readings_of(self, contents: [u8]) -> List<List<u8>> {
  opaque

  claim if not is_text(contents) { result.size == 0 }

  readings_in(contents, @layout_for(contents))
}

// Reads each file by its own layout, and says what `choose` chose for each.
pub fn Layouts.read_all(self, files: [File]) -> (List<Download>, List<Size?>) {
  from files
  claim result.0.size == files.size
  claim every id, download in result.0 {
    download.name == files[id].name
      and download.readings == @readings_of(files[id].contents)
      and download.format == @layout_for(files[id].contents).format
  }

  choices = parallel.map(files, file => @choose(file.contents))
  downloads = parallel.filled_by(files.size, id => {
    Download.parse(files[id].name, files[id].contents, @get(choices[id]))
  })

  (downloads, choices)
}

// The index of the layout that reads this file, or none if it's the command line's.
fn Layouts.choose(self, contents: [u8]) -> Size? {
  claim result == @named.find_where(each => each.matches(contents))
  claim if not is_text(contents) { result is none }

  if @named.is_empty() { return none }

  lines = lines_of(contents)
  @named.find_where(each => each.is_marked_in(lines.first_items(marker_lines)))
}

fn Named.is_marked_in(self, lines: [[u8]]) -> Bool {
  @markers.all(marker => lines.any(line => line.contains(marker)))
}

// The layout that `choose` chose.
fn Layouts.get(self, choice: Size?) -> read Layout {
  if choice is some(index) { @named[index].layout } else { @fallback }
}

// The harm to rule out is that a new layout changes how the other makes' files are read.
pub proof fn other_layouts_change_nothing(
  before: Layouts,
  after: Layouts,
  at: Int,
  contents: [u8],
) {
  require 0 <= at < after.named.size, not after.named[at].matches(contents)
  require before.named == after.named[..at] + after.named[at + 1..],
    before.fallback == after.fallback
  claim after.layout_for(contents) == before.layout_for(contents)
}
