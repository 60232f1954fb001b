// Reads the files below a folder. Other people fill that folder, so nothing in it is trusted: no
// link is followed, and only regular files are opened.
import io
import system

// `name` is the file's path below the archive.
pub data File { name: Text, contents: List<u8> }

pub type Reason = hidden | link | special | same_file_as(Text) | unreadable(Text)

// A file or a folder that the survey leaves out.
pub data Skipped { name: Text, reason: Reason }

// Both lists are in order of name, folder by folder.
pub data Archive { files: List<File> = [], skipped: List<Skipped> = [] }

pub fn Archive.is_fully_read(self) -> Bool {
  not @skipped.any(each => each.reason is :unreadable(_))
}

// The file that --layouts names. With no such option, it's as if that were empty.
pub data LayoutsFile { contents: List<u8> = [] }

pub fn read_layouts_file(given: Path?) -> LayoutsFile {
  path = given else return LayoutsFile {}
  LayoutsFile { contents: io.read(path) }
}

// Fails only if the folder itself can't be read. A failure below it is recorded in `skipped`.
pub fn read(path: Path) -> Archive {
  var walk = Walk { top: io.Folder.open_to_read(path) }
  walk.enter("")
  while walk.waiting.pop() is some(name) {
    walk.visit(name) catch e { walk.skip(name, :unreadable(why_unreadable(e.reason))) }
  }

  take walk.found
}

// The library's words for a failing disk are "it may or may not have been done", which suit a
// write.
fn why_unreadable(reason: system.FsError) -> Text {
  if reason is :other { "the system reported an error" } else { "{reason.error()}" }
}

// `io.Folder.walk` gives up on a whole folder if one entry can't be looked up, as with a stale
// mount. This loses only that entry.
type Walk {
  top: io.Folder,
  waiting: List<Text> = [],                       // the next to visit is last
  names_by_inode: Map<(Int, Int), Text> = Map(),  // the key is a device and an inode
  found: Archive = Archive {},
}

fn Walk.enter(edit self, folder: Str) {
  for name in reverse @top.list_names(folder) {
    @waiting.push(if folder == "" { name } else { "{folder}/{name}" })
  }
}

fn Walk.visit(edit self, name: Str) {
  // A copy in a folder such as .Trash or .snapshot mustn't be the one that's kept.
  if name.starts_with(".") or name.contains("/.") { return @skip(name, :hidden) }

  stat = @top.stat(name) else fail @top.error(name, :missing)
  match stat.kind {
    :folder => @enter(name)
    :file => @read_file(name)
    :link => @skip(name, :link)
    :pipe | :socket | :char_device | :block_device | :unknown => @skip(name, :special)
  }
}

// A file that has two names, by a hard link or a bind mount, is read once. Otherwise it would make
// itself redundant, and under a bind mount, removing one name removes both.
fn Walk.read_file(edit self, name: Str) {
  file = @top.open(name)
  stat = file.stat()
  inode = (stat.device, stat.inode)
  if @names_by_inode.get(inode) is some(first) { return @skip(name, :same_file_as(first)) }

  @found.files.push(File { name, contents: file.read_all() })
  @names_by_inode[inode] = name
}

fn Walk.skip(edit self, name: Str, take reason: Reason) {
  @found.skipped.push(Skipped { name, reason })
}
