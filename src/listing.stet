// Lists the paths of some downloads, for another program to read.
import system
import ./survey { Survey }

pub type Which = keep | redundant

// A path has a line break in it, so a reader would take it for two other paths.
pub data AmbiguousPath {}

// Each path is the archive's, as the user gave it, and then the download's name in its exact bytes.
pub fn listing(survey: Survey, which: Which, archive: Str, ends_with_null: Bool) -> List<u8> {
  terminator: u8 = if ends_with_null { 0 } else { '\n' }
  var out = List<u8>()
  for id, download in survey.downloads {
    if survey.is_kept(id) != (which is :keep) { continue }

    path = system.raw_name_bytes("{archive.trim_suffix("/")}/{download.name}")
    if path.has(terminator) { fail AmbiguousPath {} }
    out.extend(path)
    out.push(terminator)
  }

  out
}
