// The options that declare a header or a footer.
import server/scenarios { CommandResult, run_command, write_file }
import ../main { with_tool }
import ../samples { logged_levels }

test "the declared header lines aren't counted as readings" with scenarios {
  with_tool(() => {
    write_file("in/avon/a", "Avon\n# m\n; 2026\n1\n2\n")
    expect run_command("in").stdout.starts_with("1 download with 5 readings")
    expect run_command("in --header-lines 1 --header-prefix '#' --header-prefix ';'").stdout
      .starts_with("1 download with 2 readings")
    expect run_command("in --header-prefix ''").exit_code == 2
  })
}

// Levels that rise from 8.25 at midnight, and so have one digit or two before the point.
fn widening(start: Int, end: Int) -> Text {
  logged_levels(start, end, first: 825, step: 100, hour: 0)
}

test "a file with a shorter header than the count keeps its first readings" with scenarios {
  with_tool(() => {
    write_file("in/avon/a.csv", "Date,Level\n" + widening(0, 6))
    write_file("in/avon/b.csv", "TOA5\nAvon\nDate,Level\n" + widening(2, 8))
    expect run_command("in --min-overlap 3 --header-lines 3") == CommandResult {
      stdout: """
        2 downloads with 12 readings, in 1 chain
        2 to keep, 0 redundant

        Chain 1: avon
          keep       avon/a.csv: 6 readings
          keep       avon/b.csv: 6 readings, continues avon/a.csv (4 shared)

        """,
    }

    write_file("in/avon/a.csv", "Date,Level\n" + widening(0, 50))
    write_file("in/avon/b.csv", "TOA5\nAvon\nDate,Level\n" + widening(2, 96))
    expect run_command("in --header-lines 3 --list redundant") == CommandResult {}
  })
}

test "the counted lines are compared with the first reading after any prefixes" with scenarios {
  with_tool(() => {
    write_file("in/avon/a.csv", "40123\n2026-02-01 09:30,visit 4\n# Avon\n" + widening(0, 8))
    write_file("in/avon/b.csv", widening(1, 6))
    write_file("in/avon/c.csv", "Date,Level\n{widening(2, 3)}# checked\n{widening(3, 5)}")
    expect run_command("in --min-overlap 3 --header-lines 2 --header-prefix '#'") == CommandResult {
      stdout: """
        3 downloads with 17 readings, in 1 chain
        2 to keep, 1 redundant

        Chain 1: avon
          keep       avon/a.csv: 8 readings
          redundant  avon/b.csv: 5 readings, contained in avon/a.csv

        Kept, but too short or too flat to place (see --min-overlap, --value-field)
          avon/c.csv: 4 readings, 1 change of value, 1 with no known value

        """,
    }
  })
}

test "a footer isn't counted as readings, and makes no divergence" with scenarios {
  with_tool(() => {
    write_file("in/avon/a.csv", "{logged_levels(0, 6)}Count 6\n\nEND OF DATA\n\n")
    write_file("in/avon/b.csv", logged_levels(1, 5))
    write_file(
      "in/avon/c.csv",
      "{logged_levels(3, 7)}END OF DATA\n{logged_levels(7, 9)}END OF DATA\n",
    )
    write_file("in/avon/d.csv", "Count 0\nEND OF DATA\n")
    expect run_command("in --min-overlap 3 --footer-prefix END --footer-prefix Count")
      == CommandResult {
        stdout: """
          4 downloads with 17 readings, in 1 chain
          3 to keep, 1 redundant

          Chain 1: avon
            keep       avon/a.csv: 6 readings
            redundant  avon/b.csv: 4 readings, contained in avon/a.csv
            keep       avon/c.csv: 7 readings, continues avon/a.csv (3 shared)

          Kept, but too short or too flat to place (see --min-overlap, --value-field)
            avon/d.csv: 0 readings, 0 changes of value

          """,
      }

    expect run_command("in --footer-prefix ''") == CommandResult {
      exit_code: 2,
      stderr: "survey: --footer-prefix: can't be empty (see --help)\n",
    }
  })
}
