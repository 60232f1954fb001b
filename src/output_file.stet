// Saves the output in the file that --output names. No other module changes a file.
import file_details
import io
import system
import unix { FileInfo }
import ./archive { Inode }

// Saving the file would change the archive.
pub data InArchive {}

// Fails if `path` is plainly no place for the output. It changes nothing, so `save` can still find
// that the file can't be used.
pub fn check(path: Path, archive: Path, archive_folders: [Inode]) {
  claim never uses files except [files.read]

  match io.stat(path)?.kind else :file {
    :file => {}
    :folder => fail io.error(path, :is_folder)
    else => fail io.error(path, :not_file)
  }

  // A save follows a link that leads to nothing yet, and `is_within` doesn't.
  target = file_details.resolve_link(path)
  if io.is_within(target, archive) { fail InArchive {} }

  // A bind mount gives a folder of the archive a second path, which isn't below the first.
  if archive_folders.has(folder_holding(target)) { fail InArchive {} }
}

// The limits list the file and not its folder, so that can't be looked up by its own path.
fn folder_holding(path: Path) -> Inode {
  folder = match FileInfo.open_parent(path, :read) {
    :ok(handle) => file_details.metadata_of(handle)
    :failed(reason) => fail io.error(path, reason)
  }

  (folder.device, folder.inode)
}

// `unsynced` means that the file has the output, but that a power cut could undo that.
pub type Saved = durable | unsynced

// The file gets all of the output, or this fails and it stays as it was. `io.save` wouldn't do,
// since it writes in place to a name such as /dev/fd/3, which this refuses.
pub fn save(path: Path, output: [u8]) -> Saved {
  before = io.stat(path)
  io.save_with(path, add => add(output)) catch e {
    // The last step syncs the folder, so it can fail when the file has already been replaced.
    is_done = is_replaced(path, before, output) catch _ { false }
    if is_done { return :unsynced }

    remove_draft(path)
    fail e
  }

  :durable
}

fn is_replaced(path: Path, before: io.Stat?, output: [u8]) -> Bool {
  now = io.stat(path) else return false
  if before is some(was) and was.is_same_file(now) { return false }
  io.read(path) == output
}

// A save that fails just after it has made its hidden draft leaves that behind, and the next save
// of the file removes it. So this begins one, and gives it up.
fn remove_draft(path: Path) {
  io.save_with(path, _ => fail io.error(path, :canceled)) catch _ {}
}

// Whether a save failed because of the file that was named, and not because the writing did.
pub table is_unusable(reason: system.FsError) -> Bool {
  :missing or :not_folder or :is_folder or :not_file or :invalid => true
  :denied or :read_only or :busy => true
  else                           => false
}
