// Says when a list of paths is safe to remove, or enough to keep, from the files alone. Only claims
// use this.
import ./archive { File }
import ./download { Layout, is_in_utf16, readings_in }
import ./listing { path_of }
import ./survey { Survey }
import ./verdicts { keeps_the_empty, loses_no_reading }

// Each path is that of a file that was read, and every reading of every file is in a file that
// isn't on the list. Nor is any file in UTF-16 on it. The last two parts take for granted that
// different files have different paths.
pub spec fn is_safe(paths: [List<u8>], files: [File], layout: Layout, archive: Str) -> Bool {
  are_known = every path in paths {
    any file in files { path == path_of(archive, file.name) }
  }

  spares_utf16 = every file in files {
    if is_in_utf16(file.contents) { not paths.has(path_of(archive, file.name)) }
  }

  are_known
    and if have_own_paths(files, archive) {
      spares_utf16 and every file in files {
        every reading in readings_in(file.contents, layout) {
          remains(reading, paths, files, layout, archive)
        }
      }
    }
}

spec fn remains(
  reading: [u8],
  paths: [List<u8>],
  files: [File],
  layout: Layout,
  archive: Str,
) -> Bool {
  opaque

  any file in files {
    not paths.has(path_of(archive, file.name)) and readings_in(file.contents, layout).has(reading)
  }
}

// Every reading of every file is in a file that's on the list, and so is every file in UTF-16.
pub spec fn is_enough(paths: [List<u8>], files: [File], layout: Layout, archive: Str) -> Bool {
  has_utf16 = every file in files {
    if is_in_utf16(file.contents) { paths.has(path_of(archive, file.name)) }
  }

  has_utf16 and every file in files {
    every reading in readings_in(file.contents, layout) {
      is_listed(reading, paths, files, layout, archive)
    }
  }
}

spec fn is_listed(
  reading: [u8],
  paths: [List<u8>],
  files: [File],
  layout: Layout,
  archive: Str,
) -> Bool {
  opaque

  any file in files {
    paths.has(path_of(archive, file.name)) and readings_in(file.contents, layout).has(reading)
  }
}

spec fn have_own_paths(files: [File], archive: Str) -> Bool {
  every a, one in files {
    every b, other in files {
      a == b or path_of(archive, one.name) != path_of(archive, other.name)
    }
  }
}

pub proof fn redundant_paths_are_safe(
  files: [File],
  layout: Layout,
  archive: Str,
  survey: Survey,
  paths: [List<u8>],
) {
  require survey.downloads.size == files.size, loses_no_reading(survey.downloads, survey.verdicts)
  require keeps_the_empty(survey.downloads, survey.verdicts)
  require every id, download in survey.downloads {
    download.name == files[id].name and download.readings == readings_in(files[id].contents, layout)
  }

  require every path in paths {
    any id, download in survey.downloads {
      survey.verdicts.get(id) is some(:redundant(_)) and path == path_of(archive, download.name)
    }
  }

  claim is_safe(paths, files, layout, archive)

  if have_own_paths(files, archive) {
    prove every id, file in files {
      every reading in readings_in(file.contents, layout) {
        remains(reading, paths, files, layout, archive)
      }
    } by {
      prove remains(reading, paths, files, layout, archive)
    }
  }
}

pub proof fn kept_paths_are_enough(
  files: [File],
  layout: Layout,
  archive: Str,
  survey: Survey,
  paths: [List<u8>],
) {
  require survey.downloads.size == files.size, loses_no_reading(survey.downloads, survey.verdicts)
  require keeps_the_empty(survey.downloads, survey.verdicts)
  require every id, download in survey.downloads {
    download.name == files[id].name and download.readings == readings_in(files[id].contents, layout)
  }

  require every id, download in survey.downloads {
    if survey.verdicts.get(id) is some(:keep) { paths.has(path_of(archive, download.name)) }
  }

  claim is_enough(paths, files, layout, archive)
}
