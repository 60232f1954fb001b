// These tests run the real main on a simulated machine, and so do those in command/, which has a
// file for each topic. Here are the report as a whole and the two lists.
import server/scenarios { CommandResult, read_file, run_command, start_command, write_file }
import ./samples { Stamps, draw_archive, file_of, logged_levels, rising }

pub fn with_tool(scene: fn()) { scenarios.run(main, autostart: false, scene) }

test "the report gives the counts, each chain and the downloads that are too flat to place"
    with scenarios {
  with_tool(() => {
    write_file("in/avon/spring", "# Avon, spring\n" + rising(0, 100))
    write_file("in/avon/autumn", "# AVON\n# autumn\n" + rising(60, 160))
    write_file("in/avon/summer", rising(30, 130).replace("\n", "\r\n"))
    write_file("in/avon/extract", rising(70, 120))
    write_file("in/wye/dry", "0\n".repeat(50))
    write_file("in/wye/winter", rising(500, 600))
    expect run_command("in --header-prefix '#'") == CommandResult { stdout: whole_report }
  })
}

const whole_report = """
  6 downloads with 500 readings, in 2 chains
  4 to keep, 2 redundant

  Chain 1: avon
    keep       avon/spring: 100 readings
    redundant  avon/summer: 100 readings, contained in avon/spring + avon/autumn
    keep       avon/autumn: 100 readings, continues avon/spring (40 shared)
    redundant  avon/extract: 50 readings, contained in avon/autumn

  Chain 2: wye
    keep       wye/winter: 100 readings

  Kept, but too short or too flat to place (see --min-overlap, --value-field)
    wye/dry: 50 readings, 0 changes of value

  """

test "a misfiled download is named, and its copy in the right place is the one kept"
    with scenarios {
  with_tool(() => {
    write_file("in/uk/avon/stray", rising(0, 100))
    write_file("in/uk/wye/a", rising(0, 100))
    write_file("in/uk/wye/b", rising(60, 160))
    write_file("in/uk/wye/c", rising(500, 600))
    write_file("in/fr/loire/c", rising(500, 600))

    output = run_command("in --station-depth 2").stdout
    expect output.contains("redundant  uk/avon/stray: 100 readings, contained in uk/wye/a\n")
    expect output.ends_with("""
      Shelved under the wrong station
        chain 1 is evenly split, and may belong under fr/loire or uk/wye
        uk/avon/stray belongs under uk/wye, which has 2 of the 3 downloads in chain 2

      """)
    expect not run_command("in --station-depth 0").stdout.contains("wrong station")
  })
}

test "a chain is headed by its station, by those that tie for it, or by no station" with scenarios {
  with_tool(() => {
    write_file("in/fr/loire/a.csv", rising(50, 54))
    write_file("in/uk/avon/stray.csv", rising(1, 6))
    write_file("in/uk/loose.csv", rising(80, 83))
    write_file("in/uk/wye/a.csv", rising(1, 6))
    write_file("in/uk/wye/b.csv", rising(3, 9))
    write_file("in/uk/wye/c.csv", rising(50, 54))
    expect run_command("in --min-overlap 3 --station-depth 2") == CommandResult {
      stdout: """
        6 downloads with 27 readings, in 3 chains
        4 to keep, 2 redundant

        Chain 1: fr/loire or uk/wye
          keep       fr/loire/a.csv: 4 readings
          redundant  uk/wye/c.csv: 4 readings, contained in fr/loire/a.csv

        Chain 2: uk/wye
          redundant  uk/avon/stray.csv: 5 readings, contained in uk/wye/a.csv
          keep       uk/wye/a.csv: 5 readings
          keep       uk/wye/b.csv: 6 readings, continues uk/wye/a.csv (3 shared)

        Chain 3: no station
          keep       uk/loose.csv: 3 readings

        Shelved under the wrong station
          chain 1 is evenly split, and may belong under fr/loire or uk/wye
          uk/avon/stray.csv belongs under uk/wye, which has 2 of the 3 downloads in chain 2

        """,
    }
  })
}

test "a divergence is shown by both lines, with anything unprintable escaped" with scenarios {
  with_tool(() => {
    write_file("in/avon/a", "# Avon\n" + rising(0, 120))
    write_file("in/avon/b", "x\n" + rising(5, 40) + "\u{1b}[2J\n" + rising(45, 90) + "9")
    expect run_command("in --header-prefix '#'").stdout.ends_with("""
      Copies that diverge
        avon/a and avon/b differ, and then agree for 35 readings
          avon/a:6: 4
          avon/b:1: x
        avon/a and avon/b agree for 35 readings, and then differ
          avon/a:42: 40
          avon/b:37: \\x1b[2J
          they agree again from avon/a:47 and avon/b:38
        avon/a and avon/b agree for 45 readings, and then differ
          avon/a:92: 90
          avon/b:83: 9

      """)
  })
}

test "a cut first line and a changed value are both divergences, between the kept copies"
    with scenarios {
  with_tool(() => {
    write_file("in/avon/a.csv", "# Avon\n" + logged_levels(0, 9))
    write_file("in/avon/b.csv", logged_levels(0, 9).trim_prefix("2026-01-").replace("0.55", "0.99"))
    write_file("in/avon/c.csv", logged_levels(3, 7))
    expect run_command("in --min-overlap 3 --header-prefix '#'") == CommandResult {
      stdout: """
        3 downloads with 22 readings, in 1 chain
        2 to keep, 1 redundant

        Chain 1: avon
          keep       avon/a.csv: 9 readings
          keep       avon/b.csv: 9 readings
          redundant  avon/c.csv: 4 readings, contained in avon/a.csv

        Copies that diverge
          avon/a.csv and avon/b.csv differ, and then agree for 3 readings
            avon/a.csv:2: 2026-01-31 08:00,0.51
            avon/b.csv:1: 31 08:00,0.51
          avon/a.csv and avon/b.csv agree for 3 readings, and then differ
            avon/a.csv:6: 2026-01-31 09:00,0.55
            avon/b.csv:5: 2026-01-31 09:00,0.99
            they agree again from avon/a.csv:7 and avon/b.csv:6

        """,
    }
  })
}

test "line endings, blank lines and a byte order mark don't part two copies, but 1.1 for 1.10 does"
    with scenarios {
  with_tool(() => {
    write_file("in/avon/a.csv", "1.10\n1.20\n1.30\n1.40\n")
    write_file("in/avon/b.csv", "\u{feff}1.10\r\n\r\n1.20\r\n1.30\r\n1.40")
    write_file("in/avon/c.csv", "\n1.1\n1.2\n1.3\n1.4\n")
    expect run_command("in --min-overlap 3") == CommandResult {
      stdout: """
        3 downloads with 12 readings, in 2 chains
        2 to keep, 1 redundant

        Chain 1: avon
          keep       avon/a.csv: 4 readings
          redundant  avon/b.csv: 4 readings, contained in avon/a.csv

        Chain 2: avon
          keep       avon/c.csv: 4 readings

        Breaks
          avon: nothing joins chain 1 to chain 2, and their order isn't known
            ends    avon/a.csv:4: 1.40
            begins  avon/c.csv:2: 1.1

        """,
    }
  })
}

test "of two identical copies, the first by name is kept, comparing folder by folder"
    with scenarios {
  with_tool(() => {
    for name in ["2026/z.csv", "2026-old/a.csv"] {
      write_file("in/avon/{name}", logged_levels(0, 4))
    }

    expect run_command("in --min-overlap 3 --list redundant")
      == CommandResult { stdout: "in/avon/2026-old/a.csv\n" }
  })
}

test "-0 is refused without --list" with scenarios {
  with_tool(() => {
    write_file("in/avon/a.csv", logged_levels(0, 4))
    result = run_command("in -0")
    expect result.exit_code == 2 and result.stdout == "" and result.stderr.contains("--list")
  })
}

test "the two lists hold every surveyed download between them" with scenarios {
  with_tool(() => {
    write_file("in/avon/a", rising(0, 100))
    write_file("in/avon/b", rising(10, 60))
    write_file("in/avon/empty", "")
    expect run_command("in --list keep") == CommandResult { stdout: "in/avon/a\nin/avon/empty\n" }
    expect run_command("in/ --list redundant -0") == CommandResult { stdout: "in/avon/b\u{0}" }
    expect run_command("in -0").exit_code == 2
  })
}

// Names that are easily confused, in the order that they're listed.
const awkward_paths: List<Text> = [
  "in/a/a",
  "in/a/a\nb",
  "in/a/a ",
  "in/a/a\\nb",
  "in/a/aé",
  "in/a/b/a",
  "in/a b",
  "in/b/-a",
  "in/b/a",
]

test "the lists divide an archive between them, and what's kept has every line" (
  seed: u64,
  stamps: Stamps,
) with scenarios {
  files = draw_archive(seed, stamps, 32).map(file_of)
  with_tool(() => {
    for id, path in awkward_paths {
      ending = if id % 2 == 0 { "\n" } else { "\r\n\r\n" }
      write_file(path, "visit {id}\n# m\n{files[id]}".replace("\n", ending))
    }

    command = "in --header-lines 1 --header-prefix '#' -0 --list"
    keep = run_command("{command} keep").stdout
      .split(0)
      .filter(path => path != "")
      .map(path => copy path)
    kept = awkward_paths.filter(path => keep.has(path))
    redundant = awkward_paths.filter(path => not keep.has(path))
    expect keep == kept
    expect run_command("{command} redundant")
      == CommandResult { stdout: redundant.map(path => "{path}\u{0}").join("") }

    left = kept.map(path => read_file(path) else "").join("")
    lines = Set.of(left.lines())
    expect files.all(contents => contents.lines().all(line => lines.has(line)))
  })
}

test "a list is refused whole if a path in it would be taken for two" with scenarios {
  with_tool(() => {
    write_file("in/avon/a", rising(0, 100))
    write_file("in/avon/b", rising(10, 60))
    write_file("in/avon/c\nin/avon/a", rising(10, 60))
    expect run_command("in --list redundant") == CommandResult {
      exit_code: 2,
      stderr: "survey: a path has a line break in it, so use --null\n",
    }

    expect run_command("in --list keep") == CommandResult { stdout: "in/avon/a\n" }
  })
}

test "it takes 32 shared readings to make a download redundant, unless told otherwise"
    with scenarios {
  with_tool(() => {
    write_file("in/avon/a", rising(0, 100))
    write_file("in/avon/31", rising(10, 41))
    write_file("in/avon/32", rising(50, 82))
    expect run_command("in --list redundant") == CommandResult { stdout: "in/avon/32\n" }
    expect run_command("in --list redundant --min-overlap 33") == CommandResult {}
  })
}

test "a reader that goes away ends the tool with 141" with scenarios {
  with_tool(() => {
    write_file("in/avon/a", "1\n")
    process = start_command("in")
    process.close_output()
    expect process.wait_for_exit(1m) == 141
  })
}
