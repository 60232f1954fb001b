// Lists the paths of some downloads, for another program to read.
import system
import ./survey { Survey }
import ./verdicts { Verdict }

pub type Which = keep | redundant

// A path has a line break in it, so a reader would take it for two other paths.
pub data AmbiguousPath {}

// The archive's path, as the user gave it, and then the download's name in its exact bytes.
pub fn path_of(archive: Str, name: Str) -> List<u8> {
  system.raw_name_bytes("{archive.trim_suffix("/")}/{name}")
}

// What another program gets by splitting a list. Each path in it has to end with the terminator.
pub spec fn paths_in(list: [u8], terminator: u8) -> List<List<u8>> {
  parts = list.parts(terminator)
  parts[..parts.size - 1]
}

spec fn belongs_on(which: Which, verdict: Verdict?) -> Bool {
  match which {
    :keep => verdict is some(:keep)
    :redundant => verdict is some(:redundant(_))
  }
}

// The paths of those of the first `count` downloads that belong on this list.
spec fn paths_on(which: Which, survey: Survey, archive: Str, count: Int) -> List<List<u8>> {
  decreases count
  claim every id, download in survey.downloads {
    if id < count <= survey.downloads.size and belongs_on(which, survey.verdicts.get(id)) {
      result.has(path_of(archive, download.name))
    }
  }

  download = survey.downloads.get(count - 1) else return []
  earlier = paths_on(which, survey, archive, count - 1)
  if belongs_on(which, survey.verdicts.get(count - 1)) {
    earlier + [path_of(archive, download.name)]
  } else {
    earlier
  }
}

pub fn listing(survey: Survey, which: Which, archive: Str, terminator: u8) -> List<u8> {
  // Splitting the list gives just the paths that belong on it, in order, and nothing after them.
  claim if succeeds {
    result.parts(terminator) == paths_on(which, survey, archive, survey.downloads.size) + [[]]
  }

  claim fails
    == paths_on(which, survey, archive, survey.downloads.size).any(path => path.has(terminator))

  // The harm to rule out is that a file is removed by a path that isn't a redundant download's.
  claim if succeeds {
    every path in paths_in(result, terminator) {
      any id, download in survey.downloads {
        belongs_on(which, survey.verdicts.get(id)) and path == path_of(archive, download.name)
      }
    }
  }

  // Or that a download is lost because it was left off the list of those to keep.
  claim if succeeds {
    every id, download in survey.downloads {
      if belongs_on(which, survey.verdicts.get(id)) {
        paths_in(result, terminator).has(path_of(archive, download.name))
      }
    }
  }

  var out = List<u8>()
  for id, download in survey.downloads {
    // What's there so far is the list for the downloads before this one.
    invariant out.parts(terminator) == paths_on(which, survey, archive, id) + [[]]

    if survey.is_kept(id) != (which is :keep) { continue }

    path = path_of(archive, download.name)
    if path.has(terminator) { fail AmbiguousPath {} }
    proof one_more_path(out, path, terminator)
    out.extend(path)
    out.push(terminator)
  }

  out
}

proof fn one_more_path(list: [u8], path: [u8], terminator: u8) {
  require list.is_empty() or list.last() == terminator, not path.has(terminator)
  claim (list + path + [terminator]).parts(terminator) == paths_in(list, terminator) + [path, []]
}

// Whether `part` is the start of `list`, and doesn't stop inside a line.
pub spec fn is_first_lines_of(part: [u8], list: [u8], terminator: u8) -> Bool {
  part.size <= list.size
    and part == list[..part.size]
    and (part.size == 0 or part.size == list.size or part.last() == terminator)
}

pub proof fn first_lines_add_no_path(part: [u8], list: [u8], terminator: u8) {
  require is_first_lines_of(part, list, terminator)
  claim every path in paths_in(part, terminator) { paths_in(list, terminator).has(path) }

  if 0 < part.size < list.size {
    before = part[..part.size - 1]

    // So the list splits into the part's paths, and then those of the rest.
    prove list == before + [terminator] + list[part.size..]
  }
}
