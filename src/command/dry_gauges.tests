// Only a value that varies joins two downloads, whatever else their lines have in them.
import server/scenarios { CommandResult, run_command, write_file }
import ../main { with_tool }
import ../samples { logged, logged_levels }

test "two dry gauges aren't joined by a date that has a comma in it" with scenarios {
  with_tool(() => {
    var dry = ""
    for hour in 0..48 {
      dry.add("\"Jan {1 + hour / 24}, 2026 {hour % 24}:00\",0.00,ok\n")
    }

    write_file("in/avon/a", dry)
    write_file("in/wye/b", dry)
    expect run_command("in --value-field 2 --list redundant") == CommandResult {}
  })
}

test "two dry gauges aren't joined by a record number" with scenarios {
  with_tool(() => {
    for station in ["avon", "wye"] {
      write_file("in/{station}/a.csv", logged(0, 40, n => ",0.00,{n + 1}"))
    }

    expect run_command("in") == CommandResult {
      stdout: """
        2 downloads with 80 readings, in 0 chains
        2 to keep, 0 redundant

        Kept, but too short or too flat to place (see --min-overlap, --value-field)
          avon/a.csv: 40 readings, 0 changes of value, 40 with no known value
          wye/a.csv: 40 readings, 0 changes of value, 40 with no known value

        """,
    }
  })
}

test "two dry gauges aren't joined by a battery voltage on every other line" with scenarios {
  with_tool(() => {
    for station in ["avon", "wye"] {
      write_file("in/{station}/a.csv", logged(0, 6, n => ",0.00" + ",12.6".repeat(n % 2)))
    }

    expect run_command("in --min-overlap 2") == CommandResult {
      stdout: """
        2 downloads with 12 readings, in 0 chains
        2 to keep, 0 redundant

        Kept, but too short or too flat to place (see --min-overlap, --value-field)
          avon/a.csv: 6 readings, 0 changes of value, 3 with no known value
          wye/a.csv: 6 readings, 0 changes of value, 3 with no known value

        """,
    }
  })
}

test "two dry gauges aren't joined if each day's date has a line of its own" with scenarios {
  with_tool(() => {
    days = [1, 2, 3].map(day => "2026-01-0{day}\n00:00,0.000\n12:00,0.000\n").join("")
    for station in ["avon", "wye"] { write_file("in/{station}/a.csv", days) }

    expect run_command("in --min-overlap 3 --separator comma --value-field 2") == CommandResult {
      stdout: """
        2 downloads with 18 readings, in 0 chains
        2 to keep, 0 redundant

        Kept, but too short or too flat to place (see --min-overlap, --value-field)
          avon/a.csv: 9 readings, 0 changes of value, 3 with no known value
          wye/a.csv: 9 readings, 0 changes of value, 3 with no known value

        """,
    }
  })
}

test "a level that's left blank joins no dry gauges, though a gauge that varies is still joined"
    with scenarios {
  with_tool(() => {
    dry = "2026-01-01\n00:00,0.000\n06:00,\n12:00,0.000\n18:00,0.000\n2026-01-02\n00:00,0.000\n"
    for station in ["avon", "wye"] { write_file("in/{station}/a.csv", dry) }

    wet = "2026-01-01\n00:00,0.51\n12:00,0.52\n2026-01-02\n00:00,0.53\n12:00,0.54\n"
    write_file("in/dee/a.csv", "{wet}2026-01-03\n00:00,0.55\n")
    write_file("in/dee/b.csv", wet)
    expect run_command("in --min-overlap 3") == CommandResult {
      stdout: """
        4 downloads with 28 readings, in 1 chain
        3 to keep, 1 redundant

        Chain 1: dee
          keep       dee/a.csv: 8 readings
          redundant  dee/b.csv: 6 readings, contained in dee/a.csv

        Kept, but too short or too flat to place (see --min-overlap, --value-field)
          avon/a.csv: 7 readings, 0 changes of value, 3 with no known value
          wye/a.csv: 7 readings, 0 changes of value, 3 with no known value

        """,
    }
  })
}

test "a decimal comma doesn't join two dry gauges, if spaces are said to divide the line"
    with scenarios {
  with_tool(() => {
    for (name, start) in [("a.csv", 0), ("b.csv", 2)] {
      write_file("in/avon/{name}", logged(start, 6, n => "  1,0{n} {n + 1}", date: "2026-01-31T"))
    }

    for station in ["dee", "wye"] {
      write_file("in/{station}/a.csv", logged(0, 6, n => " 0,00 {n + 1}", date: "2026-01-31T"))
    }

    expect run_command("in --min-overlap 3 --separator space --value-field 2") == CommandResult {
      stdout: """
        4 downloads with 22 readings, in 1 chain
        3 to keep, 1 redundant

        Chain 1: avon
          keep       avon/a.csv: 6 readings
          redundant  avon/b.csv: 4 readings, contained in avon/a.csv

        Kept, but too short or too flat to place (see --min-overlap, --value-field)
          dee/a.csv: 6 readings, 0 changes of value
          wye/a.csv: 6 readings, 0 changes of value

        """,
    }
  })
}

test "no change is counted beside a reading with no known value, or across it" with scenarios {
  with_tool(() => {
    for name in ["a.csv", "b.csv"] {
      write_file("in/avon/{name}", logged(0, 5, n => ",1.0{n}" + ",checked".repeat(Int(n == 2))))
      write_file("in/wye/{name}", logged(0, 6, n => ",2.0{n}" + ",checked".repeat(Int(n == 2))))
    }

    expect run_command("in --min-overlap 4") == CommandResult {
      stdout: """
        4 downloads with 22 readings, in 1 chain
        3 to keep, 1 redundant

        Chain 1: wye
          keep       wye/a.csv: 6 readings
          redundant  wye/b.csv: 6 readings, contained in wye/a.csv

        Kept, but too short or too flat to place (see --min-overlap, --value-field)
          avon/a.csv: 5 readings, 2 changes of value, 1 with no known value
          avon/b.csv: 5 readings, 2 changes of value, 1 with no known value

        """,
    }
  })
}

test "a large count of readings with no known value has commas, like the others" with scenarios {
  with_tool(() => {
    write_file("in/avon/a", "avon,1\n".repeat(1000))
    expect run_command("in").stdout
      .ends_with("avon/a: 1,000 readings, 0 changes of value, 1,000 with no known value\n")
  })
}

test "a download that looks flat is listed, until the right field is chosen" with scenarios {
  with_tool(() => {
    write_file("in/avon/a", "08:00,1.1,ok\n08:15,1.2,ok\n08:30,1.3,ok\n")
    expect run_command("in --min-overlap 3").stdout
      .contains("avon/a: 3 readings, 0 changes of value")
    expect not run_command("in --min-overlap 3 --value-field 2").stdout.contains("too flat")
    expect run_command("in --min-overlap 1").exit_code == 2
    expect run_command("in --value-field 0").exit_code == 2
  })
}

test "with the value's field named, only the gauge that varies has a redundant download"
    with scenarios {
  with_tool(() => {
    write_file("in/avon/a.csv", logged(0, 6, n => ",1.0{n},{n + 1}"))
    write_file("in/avon/b.csv", logged(1, 5, n => ",1.0{n},{n + 1}"))
    for station in ["dee", "wye"] {
      write_file("in/{station}/a.csv", logged(0, 6, n => ",0.00,{n + 1}"))
    }

    expect run_command("in --min-overlap 3 --value-field 2 --list redundant")
      == CommandResult { stdout: "in/avon/b.csv\n" }
  })
}

// Hourly readings, each with a comma in its date, and a record number after its level.
fn with_quoted_dates(levels: [Str]) -> Text {
  List
    .filled_by(levels.size, n => "\"Jan 31, 2026 {(8 + n).zero_pad(2)}:00\",{levels[n]},{n + 1}\n")
    .join("")
}

test "quotes hide a named separator in a date, but not if they're around the whole line"
    with scenarios {
  with_tool(() => {
    write_file("in/avon/a.csv", with_quoted_dates(["0.51", "0.52", "0.53", "0.54"]))
    write_file("in/avon/b.csv", with_quoted_dates(["0.51", "0.52", "0.53"]))
    write_file("in/dee/a.csv", "\"08:00,0.31,1\"\n\"08:15,0.32,2\"\n\"08:30,0.32,3\"\n")
    write_file("in/wye/a.csv", with_quoted_dates(["0.00", "0.00", "0.00", "0.00"]))
    expect run_command("in --min-overlap 3 --separator comma --value-field 2") == CommandResult {
      stdout: """
        4 downloads with 14 readings, in 1 chain
        3 to keep, 1 redundant

        Chain 1: avon
          keep       avon/a.csv: 4 readings
          redundant  avon/b.csv: 3 readings, contained in avon/a.csv

        Kept, but too short or too flat to place (see --min-overlap, --value-field)
          dee/a.csv: 3 readings, 1 change of value
          wye/a.csv: 4 readings, 0 changes of value

        """,
    }
  })
}

const separator_words: List<(Text, Text)> = [
  ("tab", "\t"),
  ("semicolon", ";"),
  ("comma", ","),
  ("space", " "),
  ("space", "   "),
]

// What a cell may have in it, beside the separator that divides the line.
const cell_marks: List<Text> = ["\t", ";", ",", " ", ", ", "."]

type SeparatorWord = Int where 0 <= it < separator_words.size
type CellMark = Int where 0 <= it < cell_marks.size

test "with the separator and the value named, only a level that varies joins two downloads" (
  choice: SeparatorWord,
  before: List<CellMark>,
  point: CellMark,
  after: List<CellMark>,
) with scenarios {
  (word, separator) = separator_words[choice]
  marks = (before + [point] + after).map(mark => cell_marks[mark])
  if marks.size == 1 { return }

  with_tool(() => {
    for (station, rise) in [("dry", 0), ("wet", 1)] {
      var lines = ""
      for n in 0..3 {
        // Every other cell counts the readings. A cell is quoted only if it has to be.
        cells = List.filled_by(marks.size, column => {
          number = if column == before.size { rise * n } else { n }
          cell = "{number}{marks[column]}{number}"
          if cell.has(separator[0]) { "\"{cell}\"" } else { cell }
        })

        lines.add("{cells.join(separator)}\n")
      }

      for name in ["a", "b"] { write_file("in/{station}/{name}", lines) }
    }

    options = "--separator {word} --value-field {before.size + 1}"
    expect run_command("in --min-overlap 2 --list redundant {options}")
      == CommandResult { stdout: "in/wet/b\n" }
  })
}

test "--separator refuses any word but tab, semicolon, comma and space" with scenarios {
  with_tool(() => {
    write_file("in/avon/a.csv", logged_levels(0, 8))
    result = run_command("in --separator {each("pipe", "','", "Tab", "semi", "''")}")
    expect result.exit_code == 2 and result.stdout == "" and result.stderr.contains("separator")
  })
}
