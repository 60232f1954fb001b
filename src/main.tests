// These tests run the real main on a simulated machine.
import file_details
import sim
import server/scenarios {
  CommandResult, check_all_or_nothing, check_concurrent, main_host, read_file, remove_file,
  run_command, start_command, write_file,
}
import ./samples { Stamps, draw_archive, file_of, logged, logged_levels, rising }

fn with_tool(scene: fn()) { scenarios.run(main, autostart: false, scene) }

test "a whole report" with scenarios {
  with_tool(() => {
    write_file("in/avon/spring", "# Avon, spring\n" + rising(0, 100))
    write_file("in/avon/autumn", "# AVON\n# autumn\n" + rising(60, 160))
    write_file("in/avon/summer", rising(30, 130).replace("\n", "\r\n"))
    write_file("in/avon/extract", rising(70, 120))
    write_file("in/wye/dry", "0\n".repeat(50))
    write_file("in/wye/winter", rising(500, 600))
    expect run_command("in --header-prefix '#'") == CommandResult { stdout: whole_report }
  })
}

const whole_report = """
  6 downloads with 500 readings, in 2 chains
  4 to keep, 2 redundant

  Chain 1: avon
    keep       avon/spring: 100 readings
    redundant  avon/summer: 100 readings, contained in avon/spring + avon/autumn
    keep       avon/autumn: 100 readings, continues avon/spring (40 shared)
    redundant  avon/extract: 50 readings, contained in avon/autumn

  Chain 2: wye
    keep       wye/winter: 100 readings

  Kept, but too short or too flat to place (see --min-overlap, --value-field)
    wye/dry: 50 readings, 0 changes of value

  """

test "a misfiled download is named, and its copy in the right place is the one kept"
    with scenarios {
  with_tool(() => {
    write_file("in/uk/avon/stray", rising(0, 100))
    write_file("in/uk/wye/a", rising(0, 100))
    write_file("in/uk/wye/b", rising(60, 160))
    write_file("in/uk/wye/c", rising(500, 600))
    write_file("in/fr/loire/c", rising(500, 600))

    output = run_command("in --station-depth 2").stdout
    expect output.contains("redundant  uk/avon/stray: 100 readings, contained in uk/wye/a\n")
    expect output.ends_with("""
      Shelved under the wrong station
        chain 1 is evenly split, and may belong under fr/loire or uk/wye
        uk/avon/stray belongs under uk/wye, which has 2 of the 3 downloads in chain 2

      """)
    expect not run_command("in --station-depth 0").stdout.contains("wrong station")
  })
}

// A header, and a reading with no time for each of these days in January.
fn daily(start: Int, end: Int, before: Str = "") -> Text {
  var lines = "date,level\n{before}"
  for day in start..end { lines.add("2026-01-{day.zero_pad(2)},{day % 7}\n") }
  lines
}

test "a break is shown by the readings on each side, and a misfiled download leaves none"
    with scenarios {
  with_tool(() => {
    write_file("in/avon/a", daily(25, 31))
    write_file("in/avon/b", daily(1, 10))
    write_file("in/wye/stray", daily(6, 15))
    write_file("in/avon/c", daily(11, 20))
    expect run_command("in --header-lines 1 --min-overlap 4").stdout.contains("""
      Breaks
        avon: nothing joins chain 2 to chain 1
          ends    avon/c:10: 2026-01-19,5
          begins  avon/a:2: 2026-01-25,4

      Shelved under the wrong station
      """)
  })
}

test "a break starts where the chain ends, though a download in it lacks many readings"
    with scenarios {
  with_tool(() => {
    write_file("in/avon/a", rising(0, 1000))
    write_file("in/avon/b", rising(0, 100) + rising(900, 1100))
    write_file("in/avon/c", rising(1050, 1200))
    write_file("in/avon/d", rising(2000, 2100))
    expect run_command("in").stdout.contains("ends    avon/c:150: 1199\n")
  })
}

test "a chain whose first or last line was cut off is dated by the next one" with scenarios {
  with_tool(() => {
    write_file("in/avon/jan.csv", logged_levels(0, 3, first: 51, date: "2026-01-15 "))
    write_file("in/avon/feb.csv", logged_levels(0, 3, first: 61, date: "2026-02-15 ") + "2026-02-")
    write_file(
      "in/avon/mar.csv",
      "-15 07:45,0.70\n" + logged_levels(0, 3, first: 71, date: "2026-03-15 "),
    )
    expect run_command("in --min-overlap 3") == CommandResult {
      stdout: """
        3 downloads with 11 readings, in 3 chains
        3 to keep, 0 redundant

        Chain 1: avon
          keep       avon/feb.csv: 4 readings

        Chain 2: avon
          keep       avon/jan.csv: 3 readings

        Chain 3: avon
          keep       avon/mar.csv: 4 readings

        Breaks
          avon: nothing joins chain 2 to chain 1
            ends    avon/jan.csv:3: 2026-01-15 08:30,0.53
            begins  avon/feb.csv:1: 2026-02-15 08:00,0.61
          avon: nothing joins chain 1 to chain 3
            ends    avon/feb.csv:3: 2026-02-15 08:30,0.63
            begins  avon/mar.csv:2: 2026-03-15 08:00,0.71

        """,
    }
  })
}

test "that reading is quoted even if the chain's other end has no date" with scenarios {
  with_tool(() => {
    write_file("in/avon/jan.csv", logged_levels(0, 3, first: 51, date: "2026-01-15 "))
    write_file(
      "in/avon/feb.csv",
      "0.60\n" + logged_levels(0, 3, first: 61, date: "2026-02-15 ") + "END\nEND\n",
    )
    expect run_command("in --min-overlap 3").stdout.ends_with("""
      Breaks
        avon: nothing joins chain 2 to chain 1, and their order isn't known
          ends    avon/jan.csv:3: 2026-01-15 08:30,0.53
          begins  avon/feb.csv:2: 2026-02-15 08:00,0.61

      """)
  })
}

test "a break has a remark if its own station has an undated chain" with scenarios {
  with_tool(() => {
    write_file("in/avon/10.csv", logged_levels(0, 3, first: 51, date: "2026/10/10 "))
    write_file("in/avon/11.csv", logged_levels(0, 3, first: 61, date: "2026/11/1 "))
    write_file("in/avon/12.csv", logged_levels(0, 3, first: 71, date: "2026/12/10 "))
    write_file("in/wye/10.csv", logged_levels(0, 3, first: 111, date: "2026/10/10 "))
    write_file("in/wye/12.csv", logged_levels(0, 3, first: 121, date: "2026/12/10 "))
    expect run_command("in --min-overlap 3") == CommandResult {
      stdout: """
        5 downloads with 15 readings, in 5 chains
        5 to keep, 0 redundant

        Chain 1: avon
          keep       avon/10.csv: 3 readings

        Chain 2: avon
          keep       avon/11.csv: 3 readings

        Chain 3: avon
          keep       avon/12.csv: 3 readings

        Chain 4: wye
          keep       wye/10.csv: 3 readings

        Chain 5: wye
          keep       wye/12.csv: 3 readings

        Breaks
          avon: nothing joins chain 1 to chain 3, and an undated chain may lie between them
            ends    avon/10.csv:3: 2026/10/10 08:30,0.53
            begins  avon/12.csv:1: 2026/12/10 08:00,0.71
          avon: nothing joins chain 3 to chain 2, and their order isn't known
            ends    avon/12.csv:3: 2026/12/10 08:30,0.73
            begins  avon/11.csv:1: 2026/11/1 08:00,0.61
          wye: nothing joins chain 4 to chain 5
            ends    wye/10.csv:3: 2026/10/10 08:30,1.13
            begins  wye/12.csv:1: 2026/12/10 08:00,1.21

        """,
    }
  })
}

test "a divergence is shown by both lines, with anything unprintable escaped" with scenarios {
  with_tool(() => {
    write_file("in/avon/a", "# Avon\n" + rising(0, 120))
    write_file("in/avon/b", "x\n" + rising(5, 40) + "\u{1b}[2J\n" + rising(45, 90) + "9")
    expect run_command("in --header-prefix '#'").stdout.ends_with("""
      Copies that diverge
        avon/a and avon/b differ, and then agree for 35 readings
          avon/a:6: 4
          avon/b:1: x
        avon/a and avon/b agree for 35 readings, and then differ
          avon/a:42: 40
          avon/b:37: \\x1b[2J
          they agree again from avon/a:47 and avon/b:38
        avon/a and avon/b agree for 45 readings, and then differ
          avon/a:92: 90
          avon/b:83: 9

      """)
  })
}

test "the two lists hold every surveyed download between them" with scenarios {
  with_tool(() => {
    write_file("in/avon/a", rising(0, 100))
    write_file("in/avon/b", rising(10, 60))
    write_file("in/avon/empty", "")
    expect run_command("in --list keep") == CommandResult { stdout: "in/avon/a\nin/avon/empty\n" }
    expect run_command("in/ --list redundant -0") == CommandResult { stdout: "in/avon/b\u{0}" }
    expect run_command("in -0").exit_code == 2
  })
}

// Names that are easily confused, in the order that they're listed.
const awkward_paths: List<Text> = [
  "in/a/a",
  "in/a/a\nb",
  "in/a/a ",
  "in/a/a\\nb",
  "in/a/aé",
  "in/a/b/a",
  "in/a b",
  "in/b/-a",
  "in/b/a",
]

test "the lists divide an archive between them, and what's kept has every line" (
  seed: u64,
  stamps: Stamps,
) with scenarios {
  files = draw_archive(seed, stamps, 32).map(file_of)
  with_tool(() => {
    for id, path in awkward_paths {
      ending = if id % 2 == 0 { "\n" } else { "\r\n\r\n" }
      write_file(path, "visit {id}\n# m\n{files[id]}".replace("\n", ending))
    }

    command = "in --header-lines 1 --header-prefix '#' -0 --list"
    keep = run_command("{command} keep").stdout
      .split(0)
      .filter(path => path != "")
      .map(path => copy path)
    kept = awkward_paths.filter(path => keep.has(path))
    redundant = awkward_paths.filter(path => not keep.has(path))
    expect keep == kept
    expect run_command("{command} redundant")
      == CommandResult { stdout: redundant.map(path => "{path}\u{0}").join("") }

    left = kept.map(path => read_file(path) else "").join("")
    lines = Set.of(left.lines())
    expect files.all(contents => contents.lines().all(line => lines.has(line)))
  })
}

test "a list is refused whole if a path in it would be taken for two" with scenarios {
  with_tool(() => {
    write_file("in/avon/a", rising(0, 100))
    write_file("in/avon/b", rising(10, 60))
    write_file("in/avon/c\nin/avon/a", rising(10, 60))
    expect run_command("in --list redundant") == CommandResult {
      exit_code: 2,
      stderr: "survey: a path has a line break in it, so use --null\n",
    }

    expect run_command("in --list keep") == CommandResult { stdout: "in/avon/a\n" }
  })
}

test "a hidden copy makes no other redundant, and is on neither list" with scenarios {
  hidden = each(".old", "avon/.old", "avon/2026/.old")
  with_tool(() => {
    write_file("in/{hidden}" + each("", "/a"), rising(0, 100))
    write_file("in/avon/b", rising(10, 60))
    stderr = "survey: not surveyed: {hidden}: hidden\n"
    expect run_command("in --list redundant") == CommandResult { stderr }
    expect run_command("in --list keep") == CommandResult { stdout: "in/avon/b\n", stderr }
  })
}

test "a download is kept, though a recycle bin has a copy of it" with scenarios {
  with_tool(() => {
    write_file("in/$Recycle.Bin/S-1/a.csv", logged_levels(0, 5))
    for folder in ["avon", "avon/#recycle", "avon/@Recycle"] {
      write_file("in/{folder}/a.csv", logged_levels(0, 4))
    }

    write_file("in/avon/#recycled/b.csv", logged_levels(1, 4))
    write_file("in/wye/#recycle", logged_levels(0, 3, first: 111))
    expect run_command("in --min-overlap 3") == CommandResult {
      stdout: """
        3 downloads with 10 readings, in 2 chains
        2 to keep, 1 redundant

        Chain 1: avon
          keep       avon/a.csv: 4 readings
          redundant  avon/#recycled/b.csv: 3 readings, contained in avon/a.csv

        Chain 2: wye
          keep       wye/#recycle: 3 readings

        Not surveyed
          $Recycle.Bin: a recycle bin
          avon/#recycle: a recycle bin
          avon/@Recycle: a recycle bin

        """,
    }
  })
}

const bin_names: List<Text> = ["#recycle", "@Recycle", "$RECYCLE.BIN"]
const bin_parents: List<Text> = ["", "avon/", "avon/2026/"]

type Choice = Int where 0 <= it < 3

test "whatever a recycle bin holds, the findings are those of the archive without it" (
  seed: u64,
  name: Choice,
  is_upper: [Bool; 12],
  parent: Choice,
  is_binned: [Bool; 9],
) with scenarios {
  files = draw_archive(seed, :dated, 4).map(file_of)
  var bin = copy bin_parents[parent]
  for at in 0..bin_names[name].size {
    letter = bin_names[name][at..at + 1]
    bin.add(if is_upper[at] { letter.upper_ascii() } else { letter.lower_ascii() })
  }

  with_tool(() => {
    write_file("in/wye/empty", "")
    for id, contents in files {
      if not is_binned[id] { write_file("in/avon/{id}", contents) }
    }

    command = "in --min-overlap 4"
    report = run_command(command).stdout
    lists = ["keep", "redundant"].map(which => (which, run_command("{command} --list {which}")))
    for id, contents in files { write_file("in/{bin}/{"old/".repeat(id % 3)}{id}", contents) }

    line = "{bin}: a recycle bin\n"
    expect run_command(command) == CommandResult { stdout: "{report}\nNot surveyed\n  {line}" }
    for (which, list) in lists {
      expect run_command("{command} --list {which}")
        == CommandResult { ..list, stderr: "survey: not surveyed: {line}" }
    }
  })
}

test "a folder whose name is only like a bin's is surveyed, and so is an archive that's a bin"
    with scenarios {
  with_tool(() => {
    folder = each("recycle", "old#recycle", "#recycle 2", "$RECYCLE")
    write_file("@Recycle/{folder}/a", rising(0, 100))
    expect run_command("@Recycle --list keep") == CommandResult { stdout: "@Recycle/{folder}/a\n" }
  })
}

// What `--list redundant` gives if this is the one name that can't be read, and no file is listed.
fn missed(name: Str, why: Str = "the system reported an error") -> CommandResult {
  stderr = """
    survey: not surveyed: {name}: can't be read: {why}
    survey: some of the archive couldn't be read

    """
  CommandResult { exit_code: 1, stderr }
}

test "whichever call to the disk fails, what's missed is named and isn't relied on" with scenarios {
  with_tool(() => {
    write_file("in/avon/a", rising(0, 100))
    write_file("in/wye/b", rising(10, 60))
    var results = List<CommandResult>()
    for call in 0..40 {
      main_host().edit_disk(disk => disk.failing_calls = [call])
      results.push_unique(run_command("in --list redundant"))
    }

    expect results == [
      CommandResult { exit_code: 2, stderr: "survey: \"in\": the system reported an error\n" },
      missed("avon"),
      missed("avon/a"),
      missed("wye"),
      missed("wye/b"),
      CommandResult { stdout: "in/wye/b\n" },
    ]
  })
}

test "a file that goes after it's listed and before it's read is named" with scenarios {
  with_tool(() => {
    write_file("in/wye/b", rising(10, 60))
    var results = List<CommandResult>()
    for operation in 1..40 {
      write_file("in/avon/a", rising(0, 100))
      (result, _) = sim.pause_at_file_operation(
        operation,
        1m,
        () => run_command("in --list redundant"),
        _ => remove_file("in/avon/a"),
      )
      results.push_unique(result)
    }

    // The last is for a file that went once it was open. The findings are of what was read.
    expect results == [
      CommandResult {},
      missed("avon/a", "no such file or folder"),
      CommandResult { stdout: "in/wye/b\n" },
    ]
  })
}

test "a download that can't be read makes no other redundant" with scenarios {
  with_tool(() => {
    write_file("in/avon/a", rising(0, 100))
    write_file("in/avon/b", rising(10, 60))
    main_host().edit_disk(disk => disk.denied = ["in/avon/a"])
    expect run_command("in --list redundant") == CommandResult {
      exit_code: 1,
      stderr: """
        survey: not surveyed: avon/a: can't be read: access is denied
        survey: some of the archive couldn't be read

        """,
    }
  })
}

test "downloads that share only a dry spell leave a break" with scenarios {
  with_tool(() => {
    dry = "2026-01-10,0\n2026-01-11,0\n2026-01-12,0\n2026-01-13,0\n2026-01-14,0\n"
    write_file("in/avon/a", daily(1, 10) + dry)
    write_file("in/avon/b", daily(15, 25, before: dry))
    expect run_command("in --header-lines 1 --min-overlap 4").stdout.ends_with("""
      Breaks
        avon: nothing joins chain 1 to chain 2, though they cover some of the same days
          ends    avon/a:15: 2026-01-14,0
          begins  avon/b:2: 2026-01-10,0

      """)
  })
}

test "two dry gauges aren't joined by a date that has a comma in it" with scenarios {
  with_tool(() => {
    var dry = ""
    for hour in 0..48 {
      dry.add("\"Jan {1 + hour / 24}, 2026 {hour % 24}:00\",0.00,ok\n")
    }

    write_file("in/avon/a", dry)
    write_file("in/wye/b", dry)
    expect run_command("in --value-field 2 --list redundant") == CommandResult {}
  })
}

test "two dry gauges aren't joined by a record number" with scenarios {
  with_tool(() => {
    for station in ["avon", "wye"] {
      write_file("in/{station}/a.csv", logged(0, 40, n => ",0.00,{n + 1}"))
    }

    expect run_command("in") == CommandResult {
      stdout: """
        2 downloads with 80 readings, in 0 chains
        2 to keep, 0 redundant

        Kept, but too short or too flat to place (see --min-overlap, --value-field)
          avon/a.csv: 40 readings, 0 changes of value, 40 with no known value
          wye/a.csv: 40 readings, 0 changes of value, 40 with no known value

        """,
    }
  })
}

test "nor by a battery voltage on every other line" with scenarios {
  with_tool(() => {
    for station in ["avon", "wye"] {
      write_file("in/{station}/a.csv", logged(0, 6, n => ",0.00" + ",12.6".repeat(n % 2)))
    }

    expect run_command("in --min-overlap 2") == CommandResult {
      stdout: """
        2 downloads with 12 readings, in 0 chains
        2 to keep, 0 redundant

        Kept, but too short or too flat to place (see --min-overlap, --value-field)
          avon/a.csv: 6 readings, 0 changes of value, 3 with no known value
          wye/a.csv: 6 readings, 0 changes of value, 3 with no known value

        """,
    }
  })
}

test "no change is counted beside a reading with no known value, or across it" with scenarios {
  with_tool(() => {
    for name in ["a.csv", "b.csv"] {
      write_file("in/avon/{name}", logged(0, 5, n => ",1.0{n}" + ",checked".repeat(Int(n == 2))))
      write_file("in/wye/{name}", logged(0, 6, n => ",2.0{n}" + ",checked".repeat(Int(n == 2))))
    }

    expect run_command("in --min-overlap 4") == CommandResult {
      stdout: """
        4 downloads with 22 readings, in 1 chain
        3 to keep, 1 redundant

        Chain 1: wye
          keep       wye/a.csv: 6 readings
          redundant  wye/b.csv: 6 readings, contained in wye/a.csv

        Kept, but too short or too flat to place (see --min-overlap, --value-field)
          avon/a.csv: 5 readings, 2 changes of value, 1 with no known value
          avon/b.csv: 5 readings, 2 changes of value, 1 with no known value

        """,
    }
  })
}

test "two dry gauges aren't joined if each day's date has a line of its own" with scenarios {
  with_tool(() => {
    days = [1, 2, 3].map(day => "2026-01-0{day}\n00:00,0.000\n12:00,0.000\n").join("")
    for station in ["avon", "wye"] { write_file("in/{station}/a.csv", days) }

    expect run_command("in --min-overlap 3 --separator comma --value-field 2") == CommandResult {
      stdout: """
        2 downloads with 18 readings, in 0 chains
        2 to keep, 0 redundant

        Kept, but too short or too flat to place (see --min-overlap, --value-field)
          avon/a.csv: 9 readings, 0 changes of value, 3 with no known value
          wye/a.csv: 9 readings, 0 changes of value, 3 with no known value

        """,
    }
  })
}

test "nor by a level that's left blank, though a gauge that varies is still joined" with scenarios {
  with_tool(() => {
    dry = "2026-01-01\n00:00,0.000\n06:00,\n12:00,0.000\n18:00,0.000\n2026-01-02\n00:00,0.000\n"
    for station in ["avon", "wye"] { write_file("in/{station}/a.csv", dry) }

    wet = "2026-01-01\n00:00,0.51\n12:00,0.52\n2026-01-02\n00:00,0.53\n12:00,0.54\n"
    write_file("in/dee/a.csv", "{wet}2026-01-03\n00:00,0.55\n")
    write_file("in/dee/b.csv", wet)
    expect run_command("in --min-overlap 3") == CommandResult {
      stdout: """
        4 downloads with 28 readings, in 1 chain
        3 to keep, 1 redundant

        Chain 1: dee
          keep       dee/a.csv: 8 readings
          redundant  dee/b.csv: 6 readings, contained in dee/a.csv

        Kept, but too short or too flat to place (see --min-overlap, --value-field)
          avon/a.csv: 7 readings, 0 changes of value, 3 with no known value
          wye/a.csv: 7 readings, 0 changes of value, 3 with no known value

        """,
    }
  })
}

test "a large count of readings with no known value has commas, like the others" with scenarios {
  with_tool(() => {
    write_file("in/avon/a", "avon,1\n".repeat(1000))
    expect run_command("in").stdout
      .ends_with("avon/a: 1,000 readings, 0 changes of value, 1,000 with no known value\n")
  })
}

test "with the value's field named, only the gauge that varies has a redundant download"
    with scenarios {
  with_tool(() => {
    write_file("in/avon/a.csv", logged(0, 6, n => ",1.0{n},{n + 1}"))
    write_file("in/avon/b.csv", logged(1, 5, n => ",1.0{n},{n + 1}"))
    for station in ["dee", "wye"] {
      write_file("in/{station}/a.csv", logged(0, 6, n => ",0.00,{n + 1}"))
    }

    expect run_command("in --min-overlap 3 --value-field 2 --list redundant")
      == CommandResult { stdout: "in/avon/b.csv\n" }
  })
}

test "a decimal comma doesn't join two dry gauges, if spaces are said to divide the line"
    with scenarios {
  with_tool(() => {
    for (name, start) in [("a.csv", 0), ("b.csv", 2)] {
      write_file("in/avon/{name}", logged(start, 6, n => "  1,0{n} {n + 1}", date: "2026-01-31T"))
    }

    for station in ["dee", "wye"] {
      write_file("in/{station}/a.csv", logged(0, 6, n => " 0,00 {n + 1}", date: "2026-01-31T"))
    }

    expect run_command("in --min-overlap 3 --separator space --value-field 2") == CommandResult {
      stdout: """
        4 downloads with 22 readings, in 1 chain
        3 to keep, 1 redundant

        Chain 1: avon
          keep       avon/a.csv: 6 readings
          redundant  avon/b.csv: 4 readings, contained in avon/a.csv

        Kept, but too short or too flat to place (see --min-overlap, --value-field)
          dee/a.csv: 6 readings, 0 changes of value
          wye/a.csv: 6 readings, 0 changes of value

        """,
    }
  })
}

const separator_words: List<(Text, Text)> = [
  ("tab", "\t"),
  ("semicolon", ";"),
  ("comma", ","),
  ("space", " "),
  ("space", "   "),
]

// What a cell may have in it, beside the separator that divides the line.
const cell_marks: List<Text> = ["\t", ";", ",", " ", ", ", "."]

type SeparatorWord = Int where 0 <= it < separator_words.size
type CellMark = Int where 0 <= it < cell_marks.size

test "with the separator and the value named, only a level that varies joins two downloads" (
  choice: SeparatorWord,
  before: List<CellMark>,
  point: CellMark,
  after: List<CellMark>,
) with scenarios {
  (word, separator) = separator_words[choice]
  marks = (before + [point] + after).map(mark => cell_marks[mark])
  if marks.size == 1 { return }

  with_tool(() => {
    for (station, rise) in [("dry", 0), ("wet", 1)] {
      var lines = ""
      for n in 0..3 {
        // Every other cell counts the readings. A cell is quoted only if it has to be.
        cells = List.filled_by(marks.size, column => {
          number = if column == before.size { rise * n } else { n }
          cell = "{number}{marks[column]}{number}"
          if cell.has(separator[0]) { "\"{cell}\"" } else { cell }
        })

        lines.add("{cells.join(separator)}\n")
      }

      for name in ["a", "b"] { write_file("in/{station}/{name}", lines) }
    }

    options = "--separator {word} --value-field {before.size + 1}"
    expect run_command("in --min-overlap 2 --list redundant {options}")
      == CommandResult { stdout: "in/wet/b\n" }
  })
}

test "any other word for a separator is refused" with scenarios {
  with_tool(() => {
    write_file("in/avon/a.csv", logged_levels(0, 8))
    result = run_command("in --separator {each("pipe", "','", "Tab", "semi", "''")}")
    expect result.exit_code == 2 and result.stdout == "" and result.stderr.contains("separator")
  })
}

test "it takes 32 shared readings to make a download redundant, unless told otherwise"
    with scenarios {
  with_tool(() => {
    write_file("in/avon/a", rising(0, 100))
    write_file("in/avon/31", rising(10, 41))
    write_file("in/avon/32", rising(50, 82))
    expect run_command("in --list redundant") == CommandResult { stdout: "in/avon/32\n" }
    expect run_command("in --list redundant --min-overlap 33") == CommandResult {}
  })
}

test "chains that are under no station have no breaks between them" with scenarios {
  with_tool(() => {
    write_file("in/a", rising(0, 100))
    write_file("in/b", rising(200, 300))
    expect run_command("in").stdout.ends_with("Chain 2: no station\n  keep       b: 100 readings\n")
    expect run_command("in --station-depth 0").stdout
      .contains(".: nothing joins chain 1 to chain 2, and their order isn't known\n")
  })
}

test "an archive that can't be opened" with scenarios {
  with_tool(() => {
    write_file("file", "1\n")
    expect run_command("nowhere")
      == CommandResult { exit_code: 2, stderr: "survey: \"nowhere\": no such file or folder\n" }
    expect run_command("file")
      == CommandResult { exit_code: 2, stderr: "survey: \"file\": it isn't a folder\n" }
    expect run_command("").exit_code == 2
  })
}

test "what can't be read is named, and the rest is surveyed" with scenarios {
  with_tool(() => {
    write_file("in/avon/a", "1\n")
    write_file("in/avon/b", "1\n")
    write_file("in/wye/c", "1\n")
    main_host().edit_disk(disk => disk.denied = ["in/avon/a", "in/wye"])

    result = run_command("in")
    expect result.exit_code == 1
    expect result.stderr == "survey: some of the archive couldn't be read\n"
    expect result.stdout.starts_with("1 download")
    expect result.stdout.ends_with("""
      Not surveyed
        avon/a: can't be read: access is denied
        wye: can't be read: access is denied

      """)
  })
}

test "the declared header lines aren't counted as readings" with scenarios {
  with_tool(() => {
    write_file("in/avon/a", "Avon\n# m\n; 2026\n1\n2\n")
    expect run_command("in").stdout.starts_with("1 download with 5 readings")
    expect run_command("in --header-lines 1 --header-prefix '#' --header-prefix ';'").stdout
      .starts_with("1 download with 2 readings")
    expect run_command("in --header-prefix ''").exit_code == 2
  })
}

// Levels that rise from 8.25 at midnight, and so have one digit or two before the point.
fn widening(start: Int, end: Int) -> Text {
  logged_levels(start, end, first: 825, step: 100, hour: 0)
}

test "a file with a shorter header than the count keeps its first readings" with scenarios {
  with_tool(() => {
    write_file("in/avon/a.csv", "Date,Level\n" + widening(0, 6))
    write_file("in/avon/b.csv", "TOA5\nAvon\nDate,Level\n" + widening(2, 8))
    expect run_command("in --min-overlap 3 --header-lines 3") == CommandResult {
      stdout: """
        2 downloads with 12 readings, in 1 chain
        2 to keep, 0 redundant

        Chain 1: avon
          keep       avon/a.csv: 6 readings
          keep       avon/b.csv: 6 readings, continues avon/a.csv (4 shared)

        """,
    }

    write_file("in/avon/a.csv", "Date,Level\n" + widening(0, 50))
    write_file("in/avon/b.csv", "TOA5\nAvon\nDate,Level\n" + widening(2, 96))
    expect run_command("in --header-lines 3 --list redundant") == CommandResult {}
  })
}

test "the counted lines are compared with the first reading after any prefixes" with scenarios {
  with_tool(() => {
    write_file("in/avon/a.csv", "40123\n2026-02-01 09:30,visit 4\n# Avon\n" + widening(0, 8))
    write_file("in/avon/b.csv", widening(1, 6))
    write_file("in/avon/c.csv", "Date,Level\n{widening(2, 3)}# checked\n{widening(3, 5)}")
    expect run_command("in --min-overlap 3 --header-lines 2 --header-prefix '#'") == CommandResult {
      stdout: """
        3 downloads with 17 readings, in 1 chain
        2 to keep, 1 redundant

        Chain 1: avon
          keep       avon/a.csv: 8 readings
          redundant  avon/b.csv: 5 readings, contained in avon/a.csv

        Kept, but too short or too flat to place (see --min-overlap, --value-field)
          avon/c.csv: 4 readings, 1 change of value, 1 with no known value

        """,
    }
  })
}

test "a footer isn't counted as readings, and makes no divergence" with scenarios {
  with_tool(() => {
    write_file("in/avon/a.csv", "{logged_levels(0, 6)}Count 6\n\nEND OF DATA\n\n")
    write_file("in/avon/b.csv", logged_levels(1, 5))
    write_file(
      "in/avon/c.csv",
      "{logged_levels(3, 7)}END OF DATA\n{logged_levels(7, 9)}END OF DATA\n",
    )
    write_file("in/avon/d.csv", "Count 0\nEND OF DATA\n")
    expect run_command("in --min-overlap 3 --footer-prefix END --footer-prefix Count")
      == CommandResult {
        stdout: """
          4 downloads with 17 readings, in 1 chain
          3 to keep, 1 redundant

          Chain 1: avon
            keep       avon/a.csv: 6 readings
            redundant  avon/b.csv: 4 readings, contained in avon/a.csv
            keep       avon/c.csv: 7 readings, continues avon/a.csv (3 shared)

          Kept, but too short or too flat to place (see --min-overlap, --value-field)
            avon/d.csv: 0 readings, 0 changes of value

          """,
      }

    expect run_command("in --footer-prefix ''") == CommandResult {
      exit_code: 2,
      stderr: "survey: --footer-prefix: can't be empty (see --help)\n",
    }
  })
}

type ByteOrder = little | big

// ASCII text in UTF-16, with its byte order mark.
fn utf16(text: Str, order: ByteOrder) -> List<u8> {
  var units: List<u16> = [0xfeff]
  for byte in text.bytes { units.push(byte) }

  var out = List<u8>()
  for unit in units {
    if order is :little { out.put_le16(unit) } else { out.put_be16(unit) }
  }

  out
}

test "files in UTF-16 that overlap and agree don't diverge" with scenarios {
  with_tool(() => {
    write_file("in/avon/a.csv", utf16(logged_levels(0, 60, hour: 0), :little))
    write_file("in/avon/b.csv", utf16(logged_levels(20, 80, hour: 0), :little))
    expect run_command("in") == CommandResult {
      stdout: """
        2 downloads with 0 readings, in 0 chains
        2 to keep, 0 redundant

        Kept, but in UTF-16, which isn't read
          avon/a.csv
          avon/b.csv

        """,
    }
  })
}

test "a file in UTF-16 is kept, even if it has an exact copy" with scenarios {
  with_tool(() => {
    write_file("in/avon/a.csv", utf16(logged_levels(0, 40, hour: 0), :little))
    write_file("in/avon/b.csv", utf16(logged_levels(0, 40, hour: 0), :little))
    write_file("in/avon/c.csv", utf16(logged_levels(0, 40, hour: 0), :big))
    expect run_command("in --list redundant") == CommandResult {}
    expect run_command("in --list keep")
      == CommandResult { stdout: "in/avon/a.csv\nin/avon/b.csv\nin/avon/c.csv\n" }
    expect run_command("in") == CommandResult {
      stdout: """
        3 downloads with 0 readings, in 0 chains
        3 to keep, 0 redundant

        Kept, but in UTF-16, which isn't read
          avon/a.csv
          avon/b.csv
          avon/c.csv

        """,
    }
  })
}

test "a bare byte order mark is UTF-16, its name is escaped, and other high bytes are read"
    with scenarios {
  with_tool(() => {
    write_file("in/avon/a\nb", utf16("", each(ByteOrder.all)))
    write_file("in/avon/half", utf16("", :little)[..1])
    write_file("in/avon/late", concat([" ", utf16("", :little)]))
    expect run_command("in").stdout.ends_with("""
      Kept, but too short or too flat to place (see --min-overlap, --value-field)
        avon/half: 1 reading, 0 changes of value
        avon/late: 1 reading, 0 changes of value

      Kept, but in UTF-16, which isn't read
        avon/a\\nb

      """)
  })
}

test "files in UTF-16 are named in their own section, and change no other finding" (
  seed: u64,
  stamps: Stamps,
  orders: [ByteOrder?; 9],
) with scenarios {
  files = draw_archive(seed, stamps, 4).map(file_of)
  with_tool(() => {
    write_file("in/.hidden", "")
    for id, order in orders {
      if order is none { write_file("in/avon/{id}", files[id]) }
    }

    without = run_command("in --min-overlap 4").stdout
    var section = ""
    for id, order in orders {
      write_file("in/avon/{id}", utf16(files[id], order else continue))
      section.add("  avon/{id}\n")
    }

    if section != "" {
      section = "\nKept, but in UTF-16, which isn't read\n{section}"
    }

    // The first two lines count the downloads.
    expected = without.replace("\nNot surveyed\n", "{section}\nNot surveyed\n")
    result = run_command("in --min-overlap 4")
    expect result.exit_code == 0 and result.stdout.lines()[2..] == expected.lines()[2..]
  })
}

type EarlyByte = Int where 0 <= it < 512

test "so are files with a NUL near the start, whichever downloads they have in them" (
  seed: u64,
  stamps: Stamps,
  nuls: [EarlyByte?; 9],
) with scenarios {
  files = draw_archive(seed, stamps, 4).map(file_of)
  with_tool(() => {
    write_file("in/.hidden", "")
    write_file("in/wye/marked", utf16("1\n", :little))
    for id, contents in files { write_file("in/avon/{id}", contents) }

    without = run_command("in --min-overlap 4").stdout
    redundant = run_command("in --min-overlap 4 --list redundant")
    var section = ""
    for id, nul in nuls {
      name = "#".repeat(nul else continue)
      write_file("in/avon/{id}.tar", "{name}\u{0}\n{files[id..].join("")}")
      section.add("  avon/{id}.tar\n")
    }

    if section != "" { section = "\nKept, but not text, so not read\n{section}" }

    expected = without.replace("\nNot surveyed\n", "{section}\nNot surveyed\n")
    result = run_command("in --min-overlap 4")
    expect result.exit_code == 0 and result.stdout.lines()[2..] == expected.lines()[2..]
    expect run_command("in --min-overlap 4 --list redundant") == redundant
  })
}

test "a backup of the downloads makes none of them redundant, and hides no break" with scenarios {
  with_tool(() => {
    files: List<(Text, Text)> = [
      ("avon/a.csv", "# Avon\n" + logged_levels(0, 3)),
      ("avon/b.csv", "# Avon\n" + logged_levels(0, 3, first: 61, date: "2026-03-01 ")),
      ("wye/a.csv", "# Wye\n" + logged_levels(0, 3, first: 111)),
    ]
    for (name, contents) in files { write_file("in/{name}", contents) }

    nuls = "\u{0}".repeat(8)
    write_file("in/backup.tar", files.map(file => "{file.0}{nuls}{file.1}").join("") + nuls)
    expect run_command("in --min-overlap 3 --header-prefix '#'") == CommandResult {
      stdout: """
        4 downloads with 9 readings, in 3 chains
        4 to keep, 0 redundant

        Chain 1: avon
          keep       avon/a.csv: 3 readings

        Chain 2: avon
          keep       avon/b.csv: 3 readings

        Chain 3: wye
          keep       wye/a.csv: 3 readings

        Breaks
          avon: nothing joins chain 1 to chain 2
            ends    avon/a.csv:4: 2026-01-31 08:30,0.53
            begins  avon/b.csv:2: 2026-03-01 08:00,0.61

        Kept, but not text, so not read
          backup.tar

        """,
    }
  })
}

test "a NUL counts only among the first 512 bytes, and then the file has no layout" with scenarios {
  with_tool(() => {
    header = "# Logger X\n".pad_end(511, '#')
    write_file("layouts.txt", "[x]\nmarker Logger X\nheader-prefix #\n")
    write_file("in/avon/a.csv", "{header}\u{0}\n{logged_levels(0, 5)}")
    write_file("in/avon/b.csv", "{header}#\u{0}\n{logged_levels(0, 4)}")
    write_file("in/avon/c.csv", logged_levels(1, 4))
    write_file("in/avon/.old.csv", "0.51\n")
    expect run_command("in --min-overlap 3 --layouts layouts.txt") == CommandResult {
      stdout: """
        3 downloads with 7 readings, in 1 chain
        2 to keep, 1 redundant

        Layouts
          x: 1 download, first avon/b.csv
          no layout: 2 downloads, first avon/a.csv

        Chain 1: avon
          keep       avon/b.csv: 4 readings
          redundant  avon/c.csv: 3 readings, contained in avon/b.csv

        Kept, but not text, so not read
          avon/a.csv

        Not surveyed
          avon/.old.csv: hidden

        """,
    }
  })
}

test "a download that looks flat is listed, until the right field is chosen" with scenarios {
  with_tool(() => {
    write_file("in/avon/a", "08:00,1.1,ok\n08:15,1.2,ok\n08:30,1.3,ok\n")
    expect run_command("in --min-overlap 3").stdout
      .contains("avon/a: 3 readings, 0 changes of value")
    expect not run_command("in --min-overlap 3 --value-field 2").stdout.contains("too flat")
    expect run_command("in --min-overlap 1").exit_code == 2
    expect run_command("in --value-field 0").exit_code == 2
  })
}

test "a reader that goes away ends the tool with 141" with scenarios {
  with_tool(() => {
    write_file("in/avon/a", "1\n")
    process = start_command("in")
    process.close_output()
    expect process.wait_for_exit(1m) == 141
  })
}

fn campbell(visit: Int, start: Int, end: Int) -> Text {
  header = "\"TOA5\",\"avon\",\"{visit}\"\n\"TIMESTAMP\",\"RECORD\",\"Lvl\"\n\"TS\",\"RN\",\"m\"\n"
  header + logged(start, end, n => "\",{n},0.{51 + n}", date: "\"2026-01-31 ")
}

fn pegel(visit: Int, start: Int, end: Int) -> Text {
  lines = logged(start, end, n => ";2,{11 + n};G", date: "31.01.2026;")
  "Pegel Rhein, Auslesung {visit}\nDatum;Zeit;Wert;Status\n{lines}\nAnzahl: {end - start}\nENDE\n"
}

test "two makes of logger are surveyed together" with scenarios {
  with_tool(() => {
    write_file(
      "layouts.txt",
      """
        # Our loggers
        [campbell]
        marker "TOA5"
        header-lines 3
        value-field 3

        [pegel]
        marker Datum;Zeit
        header-lines 2
        footer-prefix Anzahl:
        footer-prefix ENDE
        value-field 3

        [diver]
        marker Data file for DataLogger

        """,
    )
    write_file("in/avon/a.dat", campbell(1, 0, 6))
    write_file("in/avon/b.dat", campbell(2, 3, 9))
    write_file("in/avon/stray.txt", pegel(2, 1, 8))
    write_file("in/rhein/a.txt", pegel(1, 0, 6))
    write_file("in/rhein/c.txt", pegel(3, 3, 9))
    command = "in --layouts layouts.txt --min-overlap 3"
    expect run_command("{command} --list redundant")
      == CommandResult { stdout: "in/avon/stray.txt\n" }
    expect run_command(command) == CommandResult {
      stdout: """
        5 downloads with 31 readings, in 2 chains
        4 to keep, 1 redundant

        Layouts
          campbell: 2 downloads, first avon/a.dat
          pegel: 3 downloads, first avon/stray.txt
          diver: 0 downloads
          no layout: 0 downloads

        Chain 1: avon
          keep       avon/a.dat: 6 readings
          keep       avon/b.dat: 6 readings, continues avon/a.dat (3 shared)

        Chain 2: rhein
          keep       rhein/a.txt: 6 readings
          redundant  avon/stray.txt: 7 readings, contained in rhein/a.txt + rhein/c.txt
          keep       rhein/c.txt: 6 readings, continues rhein/a.txt (3 shared)

        Shelved under the wrong station
          avon/stray.txt belongs under rhein, which has 2 of the 3 downloads in chain 2

        """,
    }
  })
}

test "the first layout that matches replaces all of the command line's" with scenarios {
  with_tool(() => {
    write_file(
      "layouts.txt",
      """
        [with-battery]
        marker TOA5
        marker BattV
        header-lines 2
        value-field 3
        [campbell]
        marker TOA5
        header-prefix TOA5
        header-prefix Time

        """,
    )
    write_file("in/avon/a.csv", "TOA5\nTime,BattV,Lvl\n" + logged(0, 4, n => ",12.{n},0.00"))
    write_file("in/dee/a.csv", "TOA5\nTime,Lvl,Flag\n" + logged(0, 4, n => ",0.{31 + n},A"))
    write_file("in/wye/a.csv", "toa5 BattV\n" + logged(0, 4, n => ",0.{71 + n},A"))
    others = each("", "--separator comma --footer-prefix '2026-01-31 08:45,0.3'")
    expect run_command(
      "in --layouts layouts.txt --min-overlap 3 --header-lines 1 --value-field 2 {others}"
    )
      == CommandResult {
        stdout: """
          3 downloads with 12 readings, in 1 chain
          3 to keep, 0 redundant

          Layouts
            with-battery: 1 download, first avon/a.csv
            campbell: 1 download, first dee/a.csv
            no layout: 1 download, first wye/a.csv

          Chain 1: wye
            keep       wye/a.csv: 4 readings

          Kept, but too short or too flat to place (see --min-overlap, --value-field)
            avon/a.csv: 4 readings, 0 changes of value
            dee/a.csv: 4 readings, 0 changes of value, 4 with no known value

          """,
      }
  })
}

test "a copy that has lost its header is joined, held and found misfiled" with scenarios {
  with_tool(() => {
    write_file(
      "layouts.txt",
      """
        [agency]
        marker Level export
        header-lines 1
        footer-prefix END
        separator comma
        value-field 2

        """,
    )
    write_file("in/avon/a.csv", "Level export, Avon\n{logged_levels(0, 6)}END\n")
    write_file("in/avon/b.csv", logged_levels(3, 9))
    write_file("in/wye/copy.csv", logged_levels(1, 5))
    command = "in --layouts layouts.txt --min-overlap 3"
    expect run_command(command) == CommandResult {
      stdout: """
        3 downloads with 16 readings, in 1 chain
        2 to keep, 1 redundant

        Layouts
          agency: 1 download, first avon/a.csv
          no layout: 2 downloads, first avon/b.csv

        Chain 1: avon
          keep       avon/a.csv: 6 readings
          redundant  wye/copy.csv: 4 readings, contained in avon/a.csv
          keep       avon/b.csv: 6 readings, continues avon/a.csv (3 shared)

        Shelved under the wrong station
          wye/copy.csv belongs under avon, which has 2 of the 3 downloads in chain 1

        """,
    }

    write_file("in/wye/copy.csv", logged_levels(0, 4).replace("0.54", "0.99"))
    expect run_command(command).stdout.ends_with("""
      Copies that diverge
        avon/a.csv and wye/copy.csv agree for 3 readings, and then differ
          avon/a.csv:5: 2026-01-31 08:45,0.54
          wye/copy.csv:4: 2026-01-31 08:45,0.99

      """)
  })
}

test "a dry spell isn't long because one side takes a record number for the value" with scenarios {
  with_tool(() => {
    write_file(
      "layouts.txt",
      """
        [agency]
        marker Level export
        header-lines 1
        value-field 2

        """,
    )
    write_file("in/avon/a.csv", "Level export\n" + logged(0, 7, n => ",0.0{max(3 - n, 0)},{n}"))
    write_file("in/wye/a.csv", logged(3, 7, n => ",0.00,{n}"))
    expect run_command("in --layouts layouts.txt --min-overlap 3 --value-field 3")
      == CommandResult {
        stdout: """
          2 downloads with 11 readings, in 2 chains
          2 to keep, 0 redundant

          Layouts
            agency: 1 download, first avon/a.csv
            no layout: 1 download, first wye/a.csv

          Chain 1: avon
            keep       avon/a.csv: 7 readings

          Chain 2: wye
            keep       wye/a.csv: 4 readings

          """,
      }
  })
}

fn two_sensors(start: Int, end: Int) -> Text {
  logged(start, end, n => ",0.{51 + n},1.{min(n, 4)}")
}

test "a download that joins two layouts is kept, though one of them holds it" with scenarios {
  with_tool(() => {
    write_file(
      "layouts.txt",
      """
        [second-sensor]
        marker Sensor 2
        header-lines 1
        value-field 3

        """,
    )
    write_file("in/avon/a.csv", "Sensor 2\n" + two_sensors(0, 8))
    write_file("in/avon/b.csv", two_sensors(1, 8))
    write_file("in/avon/c.csv", two_sensors(5, 10))
    expect run_command("in --layouts layouts.txt --min-overlap 3 --value-field 2 --list keep")
      == CommandResult { stdout: "in/avon/a.csv\nin/avon/b.csv\nin/avon/c.csv\n" }
  })
}

test "a file in UTF-16 has no layout, and that line is there even with no layouts" with scenarios {
  with_tool(() => {
    write_file("in/avon/a\nb", utf16("Level export", :little))
    write_file("none.txt", "")
    write_file("one.txt", "[agency]\nmarker L")
    last = "  no layout: 1 download, first avon/a\\nb\n\n"
    expect run_command("in --layouts none.txt").stdout.contains("\n\nLayouts\n{last}")
    expect run_command("in --layouts one.txt").stdout
      .contains("\n\nLayouts\n  agency: 0 downloads\n{last}")
  })
}

test "a layouts file that has a mistake, or can't be read, is refused" with scenarios {
  with_tool(() => {
    write_file("layouts.txt", "[agency]\nmarker Level export\n\n# To do\n[pegel]\nheader-lines 2\n")
    write_file("in/avon/a.csv", logged_levels(0, 6))
    write_file("in/avon/b.csv", logged_levels(1, 5))
    command = "in --min-overlap 3 {each("", "--list redundant")} --layouts"
    expect run_command("{command} layouts.txt") == CommandResult {
      exit_code: 2,
      stderr: "survey: layouts.txt:5: this layout has no marker\n",
    }

    expect run_command("{command} nowhere")
      == CommandResult { exit_code: 2, stderr: "survey: \"nowhere\": no such file or folder\n" }
    expect run_command("{command} in/avon")
      == CommandResult { exit_code: 2, stderr: "survey: \"in/avon\": it's a folder\n" }
  })
}

test "the layouts file isn't a download, however its path is spelled" with scenarios {
  with_tool(() => {
    write_file("in/layouts.txt", "\u{feff}[agency]\r\nmarker Level export\r\nheader-prefix #\r\n")
    write_file(
      "in/avon/a.csv",
      "# note\n\n".repeat(24) + "# note\n# Level export\n" + logged_levels(0, 2),
    )
    write_file("in/avon/b.csv", "\n".repeat(50) + "Level export\n")
    command = "in --min-overlap 3 --layouts {each("in/layouts.txt", "./in/avon/../layouts.txt")}"
    expect run_command(command) == CommandResult {
      stdout: """
        2 downloads with 3 readings, in 0 chains
        2 to keep, 0 redundant

        Layouts
          agency: 1 download, first avon/a.csv
          no layout: 1 download, first avon/b.csv

        Kept, but too short or too flat to place (see --min-overlap, --value-field)
          avon/a.csv: 2 readings, 1 change of value
          avon/b.csv: 1 reading, 0 changes of value, 1 with no known value

        Not surveyed
          layouts.txt: the layouts file

        """,
    }

    expect run_command("{command} --list keep") == CommandResult {
      stdout: "in/avon/a.csv\nin/avon/b.csv\n",
      stderr: "survey: not surveyed: layouts.txt: the layouts file\n",
    }
  })
}

test "it's named as that even if it's hidden, and a copy of it is a download" with scenarios {
  with_tool(() => {
    for name in [".layouts", ".old", "copy"] { write_file("in/{name}", "[a]\nmarker x\n") }

    expect run_command("in --layouts in/.layouts --list keep") == CommandResult {
      stdout: "in/copy\n",
      stderr: """
        survey: not surveyed: .layouts: the layouts file
        survey: not surveyed: .old: hidden

        """,
    }
  })
}

test "whichever call to the disk fails, no download is read without its layout" with scenarios {
  with_tool(() => {
    write_file("in/layouts", "[agency]\nmarker Level\nvalue-field 2\n")
    for name in ["a", "b"] {
      write_file("in/{name}", "Level\n" + logged(0, 6, n => ",0.00,{n}"))
    }

    var codes = List<Int>()
    for call in 0..40 {
      main_host().edit_disk(disk => disk.failing_calls = [call])
      result =
        run_command("in --layouts in/layouts --min-overlap 3 --value-field 3 --list redundant")
      expect result.stdout == ""
      codes.push_unique(result.exit_code)
    }

    expect codes == [2, 1, 0]
  })
}

// Three downloads, of which b.csv is redundant with `--min-overlap 3`.
fn write_small_archive() {
  write_file("archive/avon/a.csv", rising(1, 7))
  write_file("archive/avon/b.csv", rising(2, 6))
  write_file("archive/avon/c.csv", rising(4, 10))
}

const small_survey = "archive --min-overlap 3"
const old_list = "a list from last year\nthat is longer than the new one\nby a line\n"

// Every file on the machine, with its contents, and every folder.
fn whole_disk() -> (Map<Text, List<u8>>, Map<Text, Bool>) {
  main_host().edit_disk(disk => (copy disk.files, copy disk.folders))
}

// Runs a command that has to be refused and to change nothing. Returns its standard error.
fn refusal_of(command: Str) -> Text {
  before = whole_disk()
  result = run_command(command)
  expect result.exit_code == 2 and result.stdout == ""
  expect whole_disk() == before
  result.stderr
}

fn make_link(at: Path, to: Path) {
  main_host().run_function(() => file_details.make_symlink(to, at) catch e { panic("{e}") })
}

test "a saved list replaces a longer one, and outlasts a run that's refused" with scenarios {
  with_tool(() => {
    write_small_archive()
    write_file("bad.txt", "marker x\n")
    write_file("saved/expected.txt", "archive/avon/a.csv\narchive/avon/c.csv\n")
    write_file("saved/keep.txt", old_list)
    expect run_command("{small_survey} --list keep --output saved/keep.txt") == CommandResult {}
    expect read_file("saved/keep.txt") == read_file("saved/expected.txt")
    expect refusal_of("{small_survey} --layouts bad.txt --output saved/keep.txt")
      .contains("bad.txt:1")
    expect run_command("saved --min-overlap 2 --station-depth 0") == CommandResult {
      stdout: """
        2 downloads with 4 readings, in 1 chain
        1 to keep, 1 redundant

        Chain 1: .
          keep       expected.txt: 2 readings
          redundant  keep.txt: 2 readings, contained in expected.txt

        """,
    }
  })
}

test "a list is saved with its NUL bytes, and what wasn't surveyed is still named" with scenarios {
  with_tool(() => {
    write_small_archive()
    write_file("archive/avon/.old.csv", rising(1, 10))
    expect run_command("{small_survey} --list redundant -0 --output gone.txt")
      == CommandResult { stderr: "survey: not surveyed: avon/.old.csv: hidden\n" }
    expect read_file("gone.txt") == "archive/avon/b.csv\u{0}"
  })
}

test "the file gets what would have been printed, and nothing else differs" with scenarios {
  // With a minimum of 9, the list is empty.
  options = each("3", "3 --list keep", "3 --list redundant -0", "9 --list redundant")
  command = "archive --min-overlap {options}"
  with_tool(() => {
    write_small_archive()
    if each(false, true) { write_file("report.txt", old_list) }
    if each(false, true) {
      main_host().edit_disk(disk => disk.denied = ["archive/avon/c.csv"])
    }

    printed = run_command(command)
    var expected = whole_disk()
    expected.0["report.txt"] = copy printed.stdout.bytes
    expect run_command("{command} --output report.txt") == CommandResult { ..printed, stdout: "" }
    expect whole_disk() == expected
  })
}

test "whatever is refused without --output is refused with it, in the same words" with scenarios {
  command = each(
    "archive --lsit keep",
    "archive -0",
    "archive --layouts nowhere",
    "nowhere",
    "archive --list keep",
  )
  with_tool(() => {
    write_file("archive/avon/two\nlines", "")
    write_file("old.txt", old_list)
    expect refusal_of("{command} --output {each("old.txt", "new.txt")}") == refusal_of(command)
  })
}

test "a file that can't be used is refused, by name and with the reason" with scenarios {
  (file, why) = each(
    ("nowhere/report.txt", "no such file or folder"),
    ("reports", "it's a folder"),
    ("reports/2026.txt/new", "it isn't a folder"),
    ("reports/2026.txt", "access is denied"),
    ("new/", "the path or the operation is invalid"),
    ("/dev/null", "it's a pipe, a socket or a device that can't be used here"),
  )
  with_tool(() => {
    write_small_archive()
    write_file("reports/2026.txt", "last year\n")
    main_host().run_function(() => {
      file_details.chmod("reports/2026.txt", 0o444) catch e { panic("{e}") }
    })

    expect refusal_of("{small_survey} --output {file}")
      == "survey: can't save the output as {file}: {why}\n"
  })
}

test "a file in the archive is refused, however its path leads there" with scenarios {
  file = each(
    "archive/avon/a.csv",
    "archive/report.txt",
    "archive/.hidden/report.txt",
    "archive/@Recycle/2026/report.txt",
    "saved/../archive/new",
    "/here/archive/new",
    "to-station/new",
    "to-station/../new",
    "to-download",
    "to-nothing",
    "to-link",
  )
  with_tool(() => {
    write_small_archive()
    write_file("archive/.hidden/old", "")
    write_file("archive/@Recycle/2026/old", "")
    write_file("saved/keep.txt", old_list)
    make_link("to-archive", to: "archive")
    make_link("to-station", to: "archive/avon")
    make_link("to-download", to: "archive/avon/a.csv")
    make_link("to-nothing", to: "archive/avon/new")
    make_link("to-link", to: "to-nothing")
    expect refusal_of("{each("archive", "to-archive", ".")} --output {file}")
      == "survey: can't save the output as {file}: it's in the archive, which never changes\n"
  })
}

test "a file outside the archive is saved, though its path is like one inside" with scenarios {
  (file, saved) = each(
    ("archive.txt", "archive.txt"),
    ("archive/../new", "new"),
    ("to-list", "saved/keep.txt"),
    ("to-nothing", "saved/new"),
  )
  with_tool(() => {
    write_small_archive()
    write_file("saved/keep.txt", old_list)
    make_link("to-list", to: "saved/keep.txt")
    make_link("to-nothing", to: "saved/new")
    expect run_command("{small_survey} --list redundant --output {file}") == CommandResult {}
    expect read_file(saved) == "archive/avon/b.csv\n"
  })
}

test "a full disk is reported, and leaves no part of a list" with scenarios {
  with_tool(() => {
    write_small_archive()
    if each(false, true) { write_file("keep.txt", old_list) }
    room = each(0, 10, 30)
    main_host().edit_disk(disk => disk.free_bytes = room)

    before = whole_disk()
    expect run_command("{small_survey} --list keep --output keep.txt") == CommandResult {
      exit_code: 3,
      stderr: "survey: writing the output failed: \"keep.txt\": the disk is full\n",
    }

    expect whole_disk() == before
  })
}

test "whichever call to the disk fails, the file has that run's whole list or stays as it was"
    with scenarios {
  new_list = "archive/avon/a.csv\narchive/avon/c.csv\n"
  before = each(none, some(copy old_list), some(copy new_list))
  with_tool(() => {
    write_small_archive()
    var outcomes = Set<(Int, Text?)>(), warnings = Set<Text>()
    for call in 0..90 {
      if before is some(list) { write_file("keep.txt", list) } else { remove_file("keep.txt") }
      main_host().edit_disk(disk => disk.failing_calls = [call])
      result = run_command("{small_survey} --list keep --output keep.txt")
      main_host().edit_disk(disk => disk.failing_calls = [])

      after = read_file("keep.txt")
      expect result.stderr.contains("writing the output failed") == (result.exit_code == 3)
      expect whole_disk().0.size == 3 + Int(after is not none)
      outcomes.add((result.exit_code, after))
      if result.exit_code == 0 { warnings.add(result.stderr) }
    }

    // With exit code 1, the list leaves out the folder or the download that couldn't be read.
    expect outcomes == Set.of([
      (0, some(copy new_list)),
      (1, ""),
      (1, "archive/avon/b.csv\narchive/avon/c.csv\n"),
      (1, new_list),
      (1, "archive/avon/a.csv\n"),
      (2, before),
      (3, before),
    ])
    expect warnings.keys()
      == ["", "survey: keep.txt was saved, but the disk failed, so a power cut could undo it\n"]
  })
}

test "whichever call to the disk fails, a file in the archive is still refused" with scenarios {
  with_tool(() => {
    write_small_archive()
    make_link("to-nothing", to: "archive/avon/new")
    file = each("archive/avon/a.csv", "to-nothing")
    for call in 0..60 {
      main_host().edit_disk(disk => disk.failing_calls = [call])
      _ = refusal_of("{small_survey} --output {file}")
    }
  })
}

test "a kill or a power cut leaves the old list or the new one" with scenarios {
  with_tool(() => {
    write_small_archive()
    if each(false, true) { write_file("keep.txt", old_list) }

    // A download that can't be read rightly changes the list. Such errors are tried above.
    check_all_or_nothing("{small_survey} --list keep --output keep.txt", except: [:error])
  })
}

test "two surveys that save the same file at once leave one whole output" with scenarios {
  with_tool(() => {
    write_small_archive()
    write_file("out.txt", old_list)
    check_concurrent(
      "{small_survey} --output out.txt",
      "{small_survey} --list keep --output out.txt",
    )
  })
}
