import io
import system { FakeDisk }
import ./archive

with Fs, Disk, FileInfo, FileControl = FakeDisk.new()

// A test can't make a bind mount. Moving a folder once it's been read has the same effect: the
// folder that was surveyed is at a path that isn't below the archive's.
test "a folder of the archive is known by what it is, whatever its path" {
  for name in ["in/uk/avon/a", "saved/a"] { Fs.files[name] = [] }
  found = archive.read("in", [])
  io.rename("in", "mounted")
  io.make_folders("in")

  expect check(each("mounted/new", "mounted/uk/avon/a"), "in", found.folders) fails InArchive {}
  check(each("new", "saved/a"), "in", found.folders)
}
