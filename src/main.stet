// survey ARCHIVE
//
// Reads the downloads below a folder, and reports how they overlap.
import cli
import io
import system
import ./archive { Archive }
import ./download { MinOverlap, parse_all }
import ./layouts { Layout, Layouts }
import ./layouts_file
import ./listing { Which, first_lines_add_no_path, is_first_lines_of, listing, paths_in }
import ./output_file
import ./removal
import ./report
import ./survey { Survey }
import ./values

// Finds which logger downloads are contained in others or continue them, and picks a small set
// that holds every reading. It never changes the archive.
data Options {
  archive: cli.File,              // a folder that holds a folder of downloads for each station
  header_lines: Size = 0,         // ignore this many lines, or up to one like the first reading
  header_prefixes: List<Prefix>,  // then ignore lines that begin with this, until one doesn't
  footer_prefixes: List<Prefix>,  // ignore a file's last lines, if they begin with this
  separator: values.Separator?,   // divide every reading at this alone
  value_field: values.Field?,     // where the value is, if several fields aren't dates or times
  layouts: cli.File?,             // say how to read each make, in place of the options above
  min_overlap: MinOverlap = 32,   // readings that join two files, not counting repeats of a value
  station_depth: Size = 1,        // how many folders make a station's name: 2 for COUNTRY/STATION
  list: Which?,                   // print just the paths of these downloads
  null: Bool,                     // end each path with a NUL byte, for xargs -0
  output_file: cli.File?,         // save the report or the list here, whole or not at all
} where list is not none or not null, "--null needs --list"

type Prefix = Text where not it.is_empty(), "can't be empty"

Options is cli.Cli {
  archive as "ARCHIVE",
  header_lines as "--header-lines N",
  header_prefixes as "--header-prefix TEXT",
  footer_prefixes as "--footer-prefix TEXT",
  separator as "--separator",
  value_field as "--value-field N",
  layouts as "--layouts FILE",
  min_overlap as "--min-overlap N",
  station_depth as "--station-depth N",
  list as "--list",
  null as "-0 --null",
  output_file as "--output FILE"
}

fn Options.layout(self) -> Layout {
  Layout {
    header_lines: @header_lines,
    header_prefixes: @header_prefixes.map(prefix => copy prefix.bytes),
    footer_prefixes: @footer_prefixes.map(prefix => system.raw_name_bytes(prefix)),
    format: values.Format { separator: @separator, value_field: @value_field },
  }
}

// Fails if the text of the layouts file has a mistake in it.
fn Options.layouts_from(self, text: [u8]) -> Layouts {
  Layouts { named: layouts_file.parse(text), fallback: @layout() }
}

fn Options.terminator(self) -> u8 {
  if @null { 0 } else { '\n' }
}

// Surveys the files, and returns the report or the list. It fails if a list has a path that
// needs --null.
fn Options.run_survey(self, found: Archive, layouts: Layouts) -> List<u8> {
  claim if succeeds and @list is some(:redundant) { @is_safe_list(found, layouts, result) }
  claim if succeeds and @list is some(:keep) { @is_full_list(found, layouts, result) }

  (downloads, choices) = parse_all(found.files, layouts)
  survey = Survey.of(downloads, @min_overlap, @station_depth)
  which = @list else {
    shown = if @layouts is none { none } else { choices }
    return report.report(survey, shown, found.skipped).into_bytes()
  }

  list = listing(survey, which, @archive.text(), @terminator())
  if which is :redundant {
    proof removal.redundant_paths_are_safe(
      found.files,
      layouts,
      @archive.text(),
      survey,
      paths_in(list, @terminator()),
    )
  } else {
    proof removal.kept_paths_are_enough(
      found.files,
      layouts,
      @archive.text(),
      survey,
      paths_in(list, @terminator()),
    )
  }

  list
}

spec fn Options.is_safe_list(self, found: Archive, layouts: Layouts, list: [u8]) -> Bool {
  removal.is_safe(paths_in(list, @terminator()), found.files, layouts, @archive.text())
}

spec fn Options.is_full_list(self, found: Archive, layouts: Layouts, list: [u8]) -> Bool {
  removal.is_enough(paths_in(list, @terminator()), found.files, layouts, @archive.text())
}

// A pipe takes a write of up to 4 KB whole or not at all. So if the survey is killed, the reader
// isn't left with the start of a path, which could name a download that's kept.
fn print_by_line(output: [u8], terminator: u8) {
  claim io.printed() is some(out) and is_first_lines_of(out, output, terminator)
  claim if succeeds { io.printed() == output }

  var done = 0
  while done < output.size {
    invariant 0 <= done <= output.size and io.printed() == output[..done]
    invariant done == 0 or done == output.size or output[done - 1] == terminator

    end = min(done + output[done..].find_or_end(terminator) + 1, output.size)
    io.with_stdout(add => add(output[done..end]))
    done = end
  }
}

const exit_partly_read: u8 = 1
const exit_refused: u8 = 2
const exit_output_lost: u8 = 3

// What a run that doesn't end with exit code 0 has to report.
data Failure { exit_code: u8, message: LogLine }

fn refusal(take message: LogLine) -> Failure { Failure { exit_code: exit_refused, message } }

fn output_refusal(file: cli.File, why: LogLine) -> Failure {
  refusal("survey: can't save the output as {file}: {why}")
}

fn read_inputs(options: Options) -> (Archive, Layouts) {
  given = archive.read_layouts_file(options.layouts?.path()) catch e { fail refusal("survey: {e}") }
  layouts = options.layouts_from(given.contents) catch mistake {
    file = options.layouts else panic("an empty text has no mistake")
    fail refusal(
      "survey: {system.unquoted_line(file.text())}:{mistake.line}: {mistake.problem.message}"
    )
  }

  found = archive.read(options.archive.path(), given.inodes) catch e { fail refusal("survey: {e}") }
  (found, layouts)
}

fn make_output(options: Options, found: Archive, layouts: Layouts) -> List<u8> {
  // A list is of surveyed files only, so the user has to hear of the others.
  if options.list is not none {
    for skipped in found.skipped {
      io.print_error("survey: not surveyed: {report.skipped_line(skipped)}")
    }
  }

  options.run_survey(found, layouts) catch _ {
    fail refusal("survey: a path has a line break in it, so use --null")
  }
}

fn survey_and_print(options: Options, found: Archive, layouts: Layouts) {
  output = make_output(options, found, layouts)
  print_by_line(output, options.terminator()) catch e {
    proof first_lines_add_no_path(io.printed() else [], output, options.terminator())
    fail Failure { exit_code: exit_output_lost, message: "survey: the output is incomplete: {e}" }
  }
}

// The file is checked first, so that nobody waits for a survey that can't be saved.
fn survey_and_save(options: Options, found: Archive, layouts: Layouts, file: cli.File) {
  output_file.check(file.path(), options.archive.path(), found.folders) catch e {
    fail match e {
      output_file.InArchive(_) => output_refusal(file, "it's in the archive, which never changes")
      io.Error(problem) => output_refusal(file, "{problem.reason}")
    }
  }

  output = make_output(options, found, layouts)
  saved = output_file.save(file.path(), output) catch e {
    if output_file.is_unusable(e.reason) { fail output_refusal(file, "{e.reason}") }
    fail Failure { exit_code: exit_output_lost, message: "survey: writing the output failed: {e}" }
  }

  if saved is :unsynced {
    io.print_error("survey: {file} was saved, but the disk failed, so a power cut could undo it")
  }
}

fn run(options: Options) {
  (found, layouts) = read_inputs(options)
  if options.output_file is some(file) {
    survey_and_save(options, found, layouts, file)
  } else {
    survey_and_print(options, found, layouts)
  }

  if not found.is_fully_read() {
    fail Failure {
      exit_code: exit_partly_read,
      message: "survey: some of the archive couldn't be read",
    }
  }
}

fn main() -> u8 {
  // The survey changes no file, except by saving its output.
  claim never uses files except [files.read, output_file.save]

  // Removing the files that `--list redundant` prints loses no reading of the files that were read.
  claim every cli.read<Options>(_, _, _, _, _) returned options {
    every archive.read(path, _) returned found {
      path == options.archive.path()
        and if options.list is some(:redundant) {
          every Options.layouts_from(_, _) returned layouts {
            io.printed() is some(out) and options.is_safe_list(found, layouts, out)
          }
        }
    }
  }

  // Nor does saving just the files that `--list keep` prints, if the survey reports success.
  claim every cli.read<Options>(_, _, _, _, _) returned options {
    every archive.read(_, _) returned found {
      if result == 0 and options.list is some(:keep) and options.output_file is none {
        every Options.layouts_from(_, _) returned layouts {
          io.printed() is some(out) and options.is_full_list(found, layouts, out)
        }
      }
    }
  }

  // Both hold for a list that's saved.
  claim before output_file.save(_, list) {
    every cli.read<Options>(_, _, _, _, _) returned options {
      every archive.read(_, _) returned found {
        every Options.layouts_from(_, _) returned layouts {
          (if options.list is some(:redundant) { options.is_safe_list(found, layouts, list) })
            and if options.list is some(:keep) { options.is_full_list(found, layouts, list) }
        }
      }
    }
  }

  // A survey that finishes has printed all of its output, and nothing else, unless it's to be
  // saved.
  claim every Options.run_survey(options, _, _) returned output {
    if options.output_file is none { result == exit_output_lost or io.printed() == output }
  }

  // In that case nothing is printed, and the exit code says whether it was saved.
  claim every cli.read<Options>(_, _, _, _, _) returned options {
    if options.output_file is not none {
      io.printed() == [] and (result <= exit_partly_read) == (output_file.save returned _)
    }
  }

  // Only the whole output is saved, and only in the file that was named, once that's been checked.
  claim before output_file.save(path, contents) {
    any cli.read<Options>(_, _, _, _, _) returned options {
      options.output_file is some(file)
        and path == file.path()
        and Options.run_survey(options) returned contents
        and any archive.read(top, _) returned found {
          output_file.check(path, top, found.folders) returned _
        }
    }
  }

  options = cli.read<Options>("survey") catch e { return cli.report(e) }
  run(options) catch failure { return io.report(failure.exit_code, failure.message) }
  0
}
