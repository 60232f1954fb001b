// Says when a list of paths is safe to remove, or enough to keep, from the files alone. Only claims
// use this.
import ./archive { File }
import ./layouts { Layouts }
import ./listing { path_of }
import ./survey { Survey }
import ./text_file { is_text }
import ./verdicts { keeps_the_empty, loses_no_reading }

// Each path is that of a file that was read, and every reading of every file is in a text file
// that isn't on the list. Only text files are on it. The last two parts take for granted that
// different files have different paths.
pub spec fn is_safe(paths: [List<u8>], files: [File], layouts: Layouts, archive: Str) -> Bool {
  are_known = every path in paths {
    any file in files { path == path_of(archive, file.name) }
  }

  spares_unread = every file in files {
    if not is_text(file.contents) { not paths.has(path_of(archive, file.name)) }
  }

  are_known
    and if have_own_paths(files, archive) {
      spares_unread and every file in files {
        every reading in layouts.readings_of(file.contents) {
          remains(reading, paths, files, layouts, archive)
        }
      }
    }
}

spec fn remains(
  reading: [u8],
  paths: [List<u8>],
  files: [File],
  layouts: Layouts,
  archive: Str,
) -> Bool {
  opaque

  any file in files {
    is_text(file.contents)
      and not paths.has(path_of(archive, file.name))
      and layouts.readings_of(file.contents).has(reading)
  }
}

// Every reading of every file is in a text file that's on the list, and every file that isn't text
// is on it too.
pub spec fn is_enough(paths: [List<u8>], files: [File], layouts: Layouts, archive: Str) -> Bool {
  has_unread = every file in files {
    if not is_text(file.contents) { paths.has(path_of(archive, file.name)) }
  }

  has_unread and every file in files {
    every reading in layouts.readings_of(file.contents) {
      is_listed(reading, paths, files, layouts, archive)
    }
  }
}

spec fn is_listed(
  reading: [u8],
  paths: [List<u8>],
  files: [File],
  layouts: Layouts,
  archive: Str,
) -> Bool {
  opaque

  any file in files {
    is_text(file.contents)
      and paths.has(path_of(archive, file.name))
      and layouts.readings_of(file.contents).has(reading)
  }
}

spec fn have_own_paths(files: [File], archive: Str) -> Bool {
  every a, one in files {
    every b, other in files {
      a == b or path_of(archive, one.name) != path_of(archive, other.name)
    }
  }
}

pub proof fn redundant_paths_are_safe(
  files: [File],
  layouts: Layouts,
  archive: Str,
  survey: Survey,
  paths: [List<u8>],
) {
  require survey.downloads.size == files.size, loses_no_reading(survey.downloads, survey.verdicts)
  require keeps_the_empty(survey.downloads, survey.verdicts)
  require every id, download in survey.downloads {
    download.name == files[id].name and download.readings == layouts.readings_of(files[id].contents)
  }

  require every path in paths {
    any id, download in survey.downloads {
      survey.verdicts.get(id) is some(:redundant(_)) and path == path_of(archive, download.name)
    }
  }

  claim is_safe(paths, files, layouts, archive)

  if have_own_paths(files, archive) {
    prove every id, file in files {
      every reading in layouts.readings_of(file.contents) {
        remains(reading, paths, files, layouts, archive)
      }
    } by {
      prove remains(reading, paths, files, layouts, archive)
    }
  }
}

pub proof fn kept_paths_are_enough(
  files: [File],
  layouts: Layouts,
  archive: Str,
  survey: Survey,
  paths: [List<u8>],
) {
  require survey.downloads.size == files.size, loses_no_reading(survey.downloads, survey.verdicts)
  require keeps_the_empty(survey.downloads, survey.verdicts)
  require every id, download in survey.downloads {
    download.name == files[id].name and download.readings == layouts.readings_of(files[id].contents)
  }

  require every id, download in survey.downloads {
    if survey.verdicts.get(id) is some(:keep) { paths.has(path_of(archive, download.name)) }
  }

  claim is_enough(paths, files, layouts, archive)
}
