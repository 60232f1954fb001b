// Reads the files below a folder. Other people fill that folder, so nothing in it is trusted: no
// link is followed, and only regular files are opened.
import file_details
import io
import system

// `name` is the file's path below the archive.
pub data File { name: Text, contents: List<u8> }

pub type Reason =
  | layouts_file
  | hidden
  | recycle_bin
  | link
  | special
  | same_file_as(Text)
  | unreadable(Text)

// A file or a folder that the survey leaves out.
pub data Skipped { name: Text, reason: Reason }

// The lists are in order of name, folder by folder.
pub data Archive {
  files: List<File> = [],
  skipped: List<Skipped> = [],
  folders: List<Inode> = [],  // the top one too, but none that's hidden or is inside a recycle bin
}

pub fn Archive.is_fully_read(self) -> Bool {
  not @skipped.any(each => each.reason is :unreadable(_))
}

// The file that --layouts names. With no such option, it's as if that were empty.
pub data LayoutsFile {
  contents: List<u8> = [],
  inodes: List<Inode> = [],  // the file's, and the link's if its path is a symbolic link
}

// A device and an inode on it, which identify a file by whatever path it's reached.
pub type Inode = (Int, Int)

// This is here for two reasons. The limits in package.stet let no other module read the survey's
// inputs. And the file may be in the archive, where `read` has to know it by these inodes.
// layouts_file.stet parses its contents.
pub fn read_layouts_file(given: Path?) -> LayoutsFile {
  path = given else return LayoutsFile {}
  file = io.open(path)
  stat = file.stat()
  var inodes: List<Inode> = [(stat.device, stat.inode)]
  if file_details.metadata(path, follow: false) is some(own) {
    inodes.push_unique((own.device, own.inode))
  }

  LayoutsFile { contents: file.read_all(), inodes }
}

// Fails only if the folder itself can't be read. A failure below it is recorded in `skipped`.
pub fn read(path: Path, layouts_inodes: [Inode]) -> Archive {
  var walk = Walk { top: io.Folder.open_to_read(path), layouts_inodes }
  top = file_details.metadata_of(walk.top)
  walk.found.folders.push((top.device, top.inode))
  walk.enter("")
  while walk.waiting.pop() is some(name) {
    walk.visit(name) catch e { walk.skip(name, :unreadable(why_unreadable(e.reason))) }
  }

  take walk.found
}

// The library's words for a failing disk are "it may or may not have been done", which suit a
// write.
fn why_unreadable(reason: system.FsError) -> Text {
  if reason is :other { "the system reported an error" } else { "{reason.error()}" }
}

// `io.Folder.walk` gives up on a whole folder if one entry can't be looked up, as with a stale
// mount. This loses only that entry.
type Walk {
  top: io.Folder,
  layouts_inodes: List<Inode>,
  waiting: List<Text> = [],  // the next to visit is last
  names_by_inode: Map<Inode, Text> = Map(),
  found: Archive = Archive {},
}

fn Walk.enter(edit self, folder: Str) {
  for name in reverse @top.list_names(folder) {
    @waiting.push(if folder == "" { name } else { "{folder}/{name}" })
  }
}

fn Walk.visit(edit self, name: Str) {
  // A copy in a folder such as .Trash or .snapshot mustn't be the one that's kept.
  if name.starts_with(".") or name.contains("/.") {
    return @skip(name, @why_hidden_is_skipped(name))
  }

  stat = @top.stat(name) else fail @top.error(name, :missing)
  if @is_layouts_file(stat) { return @skip(name, :layouts_file) }

  match stat.kind {
    :folder => {
      @found.folders.push((stat.device, stat.inode))
      if is_recycle_bin(name) { @skip(name, :recycle_bin) } else { @enter(name) }
    }
    :file => @read_file(name)
    :link => @skip(name, :link)
    :pipe | :socket | :char_device | :block_device | :unknown => @skip(name, :special)
  }
}

const recycle_bins: List<Text> = ["#recycle", "@Recycle", "$RECYCLE.BIN"]

// A bin will be emptied, so a copy in it mustn't be the one that's kept.
fn is_recycle_bin(folder: Str) -> Bool {
  (parent, last) = folder.cut_last('/')
  recycle_bins.any(bin => bin.equals_no_case_ascii(last else parent))
}

// It's left out either way, so one that can't be looked up doesn't count as unreadable.
fn Walk.why_hidden_is_skipped(self, name: Str) -> Reason {
  if @layouts_inodes.is_empty() { return :hidden }

  found = @top.stat(name) catch _ { return :hidden }
  if found is some(stat) and @is_layouts_file(stat) { :layouts_file } else { :hidden }
}

fn Walk.is_layouts_file(self, stat: system.Stat) -> Bool {
  @layouts_inodes.has((stat.device, stat.inode))
}

// A file that has two names, by a hard link or a bind mount, is read once. Otherwise it would make
// itself redundant, and under a bind mount, removing one name removes both.
fn Walk.read_file(edit self, name: Str) {
  file = @top.open(name)
  stat = file.stat()
  inode = (stat.device, stat.inode)
  if @names_by_inode.get(inode) is some(first) { return @skip(name, :same_file_as(first)) }

  @found.files.push(File { name, contents: file.read_all() })
  @names_by_inode[inode] = name
}

fn Walk.skip(edit self, name: Str, take reason: Reason) {
  @found.skipped.push(Skipped { name, reason })
}
