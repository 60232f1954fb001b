// Saving the report or a list by --output.
import file_details
import server/scenarios {
  CommandResult, check_all_or_nothing, check_concurrent, main_host, read_file, remove_file,
  run_command, write_file,
}
import ../main { with_tool }
import ../samples { rising }

// Three downloads, of which b.csv is redundant with `--min-overlap 3`.
fn write_small_archive() {
  write_file("archive/avon/a.csv", rising(1, 7))
  write_file("archive/avon/b.csv", rising(2, 6))
  write_file("archive/avon/c.csv", rising(4, 10))
}

const small_survey = "archive --min-overlap 3"
const old_list = "a list from last year\nthat is longer than the new one\nby a line\n"

// Every file on the machine, with its contents, and every folder.
fn whole_disk() -> (Map<Text, List<u8>>, Map<Text, Bool>) {
  main_host().edit_disk(disk => (copy disk.files, copy disk.folders))
}

// Runs a command that has to be refused and to change nothing. Returns its standard error.
fn refusal_of(command: Str) -> Text {
  before = whole_disk()
  result = run_command(command)
  expect result.exit_code == 2 and result.stdout == ""
  expect whole_disk() == before
  result.stderr
}

fn make_link(at: Path, to: Path) {
  main_host().run_function(() => file_details.make_symlink(to, at) catch e { panic("{e}") })
}

test "a saved list replaces a longer one, and outlasts a run that's refused" with scenarios {
  with_tool(() => {
    write_small_archive()
    write_file("bad.txt", "marker x\n")
    write_file("saved/expected.txt", "archive/avon/a.csv\narchive/avon/c.csv\n")
    write_file("saved/keep.txt", old_list)
    expect run_command("{small_survey} --list keep --output saved/keep.txt") == CommandResult {}
    expect read_file("saved/keep.txt") == read_file("saved/expected.txt")
    expect refusal_of("{small_survey} --layouts bad.txt --output saved/keep.txt")
      .contains("bad.txt:1")
    expect run_command("saved --min-overlap 2 --station-depth 0") == CommandResult {
      stdout: """
        2 downloads with 4 readings, in 1 chain
        1 to keep, 1 redundant

        Chain 1: .
          keep       expected.txt: 2 readings
          redundant  keep.txt: 2 readings, contained in expected.txt

        """,
    }
  })
}

test "a list is saved with its NUL bytes, and what wasn't surveyed is still named" with scenarios {
  with_tool(() => {
    write_small_archive()
    write_file("archive/avon/.old.csv", rising(1, 10))
    expect run_command("{small_survey} --list redundant -0 --output gone.txt")
      == CommandResult { stderr: "survey: not surveyed: avon/.old.csv: hidden\n" }
    expect read_file("gone.txt") == "archive/avon/b.csv\u{0}"
  })
}

test "the --output file gets what would have been printed, and nothing else differs"
    with scenarios {
  // With a minimum of 9, the list is empty.
  options = each("3", "3 --list keep", "3 --list redundant -0", "9 --list redundant")
  command = "archive --min-overlap {options}"
  with_tool(() => {
    write_small_archive()
    if each(false, true) { write_file("report.txt", old_list) }
    if each(false, true) {
      main_host().edit_disk(disk => disk.denied = ["archive/avon/c.csv"])
    }

    printed = run_command(command)
    var expected = whole_disk()
    expected.0["report.txt"] = copy printed.stdout.bytes
    expect run_command("{command} --output report.txt") == CommandResult { ..printed, stdout: "" }
    expect whole_disk() == expected
  })
}

test "whatever is refused without --output is refused with it, in the same words" with scenarios {
  command = each(
    "archive --lsit keep",
    "archive -0",
    "archive --layouts nowhere",
    "nowhere",
    "archive --list keep",
  )
  with_tool(() => {
    write_file("archive/avon/two\nlines", "")
    write_file("old.txt", old_list)
    expect refusal_of("{command} --output {each("old.txt", "new.txt")}") == refusal_of(command)
  })
}

test "an --output file that can't be used is refused, by name and with the reason" with scenarios {
  (file, why) = each(
    ("nowhere/report.txt", "no such file or folder"),
    ("reports", "it's a folder"),
    ("reports/2026.txt/new", "it isn't a folder"),
    ("reports/2026.txt", "access is denied"),
    ("new/", "the path or the operation is invalid"),
    ("/dev/null", "it's a pipe, a socket or a device that can't be used here"),
  )
  with_tool(() => {
    write_small_archive()
    write_file("reports/2026.txt", "last year\n")
    main_host().run_function(() => {
      file_details.chmod("reports/2026.txt", 0o444) catch e { panic("{e}") }
    })

    expect refusal_of("{small_survey} --output {file}")
      == "survey: can't save the output as {file}: {why}\n"
  })
}

test "an --output file in the archive is refused, however its path leads there" with scenarios {
  file = each(
    "archive/avon/a.csv",
    "archive/report.txt",
    "archive/.hidden/report.txt",
    "archive/@Recycle/2026/report.txt",
    "saved/../archive/new",
    "/here/archive/new",
    "to-station/new",
    "to-station/../new",
    "to-download",
    "to-nothing",
    "to-link",
  )
  with_tool(() => {
    write_small_archive()
    write_file("archive/.hidden/old", "")
    write_file("archive/@Recycle/2026/old", "")
    write_file("saved/keep.txt", old_list)
    make_link("to-archive", to: "archive")
    make_link("to-station", to: "archive/avon")
    make_link("to-download", to: "archive/avon/a.csv")
    make_link("to-nothing", to: "archive/avon/new")
    make_link("to-link", to: "to-nothing")
    expect refusal_of("{each("archive", "to-archive", ".")} --output {file}")
      == "survey: can't save the output as {file}: it's in the archive, which never changes\n"
  })
}

test "an --output file outside the archive is saved, though its path is like one inside"
    with scenarios {
  (file, saved) = each(
    ("archive.txt", "archive.txt"),
    ("archive/../new", "new"),
    ("to-list", "saved/keep.txt"),
    ("to-nothing", "saved/new"),
  )
  with_tool(() => {
    write_small_archive()
    write_file("saved/keep.txt", old_list)
    make_link("to-list", to: "saved/keep.txt")
    make_link("to-nothing", to: "saved/new")
    expect run_command("{small_survey} --list redundant --output {file}") == CommandResult {}
    expect read_file(saved) == "archive/avon/b.csv\n"
  })
}

test "a full disk is reported, and leaves no part of a list" with scenarios {
  with_tool(() => {
    write_small_archive()
    if each(false, true) { write_file("keep.txt", old_list) }
    room = each(0, 10, 30)
    main_host().edit_disk(disk => disk.free_bytes = room)

    before = whole_disk()
    expect run_command("{small_survey} --list keep --output keep.txt") == CommandResult {
      exit_code: 3,
      stderr: "survey: writing the output failed: \"keep.txt\": the disk is full\n",
    }

    expect whole_disk() == before
  })
}

test "whichever call to the disk fails, --output saves that run's whole list or changes nothing"
    with scenarios {
  new_list = "archive/avon/a.csv\narchive/avon/c.csv\n"
  before = each(none, some(copy old_list), some(copy new_list))
  with_tool(() => {
    write_small_archive()
    var outcomes = Set<(Int, Text?)>(), warnings = Set<Text>()
    for call in 0..90 {
      if before is some(list) { write_file("keep.txt", list) } else { remove_file("keep.txt") }
      main_host().edit_disk(disk => disk.failing_calls = [call])
      result = run_command("{small_survey} --list keep --output keep.txt")
      main_host().edit_disk(disk => disk.failing_calls = [])

      after = read_file("keep.txt")
      expect result.stderr.contains("writing the output failed") == (result.exit_code == 3)
      expect whole_disk().0.size == 3 + Int(after is not none)
      outcomes.add((result.exit_code, after))
      if result.exit_code == 0 { warnings.add(result.stderr) }
    }

    // With exit code 1, the list leaves out the folder or the download that couldn't be read.
    expect outcomes == Set.of([
      (0, some(copy new_list)),
      (1, ""),
      (1, "archive/avon/b.csv\narchive/avon/c.csv\n"),
      (1, new_list),
      (1, "archive/avon/a.csv\n"),
      (2, before),
      (3, before),
    ])
    expect warnings.keys()
      == ["", "survey: keep.txt was saved, but the disk failed, so a power cut could undo it\n"]
  })
}

test "whichever call to the disk fails, an --output file in the archive is still refused"
    with scenarios {
  with_tool(() => {
    write_small_archive()
    make_link("to-nothing", to: "archive/avon/new")
    file = each("archive/avon/a.csv", "to-nothing")
    for call in 0..60 {
      main_host().edit_disk(disk => disk.failing_calls = [call])
      _ = refusal_of("{small_survey} --output {file}")
    }
  })
}

test "a kill or a power cut leaves the old list or the new one" with scenarios {
  with_tool(() => {
    write_small_archive()
    if each(false, true) { write_file("keep.txt", old_list) }

    // A download that can't be read rightly changes the list. Such errors are tried above.
    check_all_or_nothing("{small_survey} --list keep --output keep.txt", except: [:error])
  })
}

test "two surveys that save the same file at once leave one whole output" with scenarios {
  with_tool(() => {
    write_small_archive()
    write_file("out.txt", old_list)
    check_concurrent(
      "{small_survey} --output out.txt",
      "{small_survey} --list keep --output out.txt",
    )
  })
}
