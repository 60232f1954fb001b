// survey ARCHIVE
//
// Reads the downloads below a folder, and reports how they overlap.
import cli
import io
import parallel
import ./archive
import ./download { Download, Layout, MinOverlap }
import ./listing { Which, listing }
import ./report
import ./survey { Survey }
import ./values

// Finds which logger downloads are contained in others or continue them, and picks a small set
// that holds every reading. It changes nothing.
data Options {
  archive: cli.File,              // a folder that holds a folder of downloads for each station
  header_lines: Size = 0,         // ignore this many lines at the top of each file
  header_prefixes: List<Prefix>,  // then ignore lines that begin with this, until one doesn't
  value_field: values.Field?,     // where the value is, if not in the last field that isn't a time
  min_overlap: MinOverlap = 32,   // readings that join two files, not counting repeats of a value
  station_depth: Size = 1,        // how many folders make a station's name: 2 for COUNTRY/STATION
  list: Which?,                   // print just the paths of these downloads
  null: Bool,                     // end each path with a NUL byte, for xargs -0
} where list is not none or not null, "--null needs --list"

type Prefix = Text where not it.is_empty(), "can't be empty"

Options is cli.Cli {
  archive as "ARCHIVE",
  header_lines as "--header-lines N",
  header_prefixes as "--header-prefix TEXT",
  value_field as "--value-field N",
  min_overlap as "--min-overlap N",
  station_depth as "--station-depth N",
  list as "--list",
  null as "-0 --null"
}

fn Options.layout(self) -> Layout {
  Layout {
    header_lines: @header_lines,
    header_prefixes: @header_prefixes.map(prefix => prefix),
    value_field: @value_field,
  }
}

fn Options.terminator(self) -> u8 {
  if @null { 0 } else { '\n' }
}

const exit_partly_read: u8 = 1
const exit_refused: u8 = 2
const exit_output_lost: u8 = 3

fn main() -> u8 {
  // The survey never changes the archive, or any other file.
  claim never uses files except [files.read]

  options = cli.read<Options>("survey") catch e { return cli.report(e) }
  found = archive.read(options.archive.path()) catch e {
    return io.report(exit_refused, "survey: {e}")
  }

  layout = options.layout()
  downloads = parallel.map(found.files, file => Download.parse(file.name, file.contents, layout))
  survey = Survey.of(downloads, options.min_overlap, options.station_depth)
  output = if options.list is some(which) {
    // The list is of surveyed files only, so the user has to hear of the others.
    for skipped in found.skipped {
      io.print_error("survey: not surveyed: {report.skipped_line(skipped)}")
    }

    listing(survey, which, options.archive.text(), options.terminator()) catch _ {
      return io.report(exit_refused, "survey: a path has a line break in it, so use --null")
    }
  } else {
    report.report(survey, found.skipped).into_bytes()
  }

  io.with_stdout(add => add(output)) catch e {
    return io.report(exit_output_lost, "survey: the output is incomplete: {e}")
  }

  if not found.is_fully_read() {
    return io.report(exit_partly_read, "survey: some of the archive couldn't be read")
  }

  0
}
