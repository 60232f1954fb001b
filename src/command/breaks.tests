// Breaks in a station's record, as the command reports them.
import server/scenarios { CommandResult, run_command, write_file }
import ../main { with_tool }
import ../samples { logged_levels, rising }

// A header, and a reading with no time for each of these days in January.
fn daily(start: Int, end: Int, before: Str = "") -> Text {
  var lines = "date,level\n{before}"
  for day in start..end { lines.add("2026-01-{day.zero_pad(2)},{day % 7}\n") }
  lines
}

test "a break is shown by the readings on each side, and a misfiled download leaves none"
    with scenarios {
  with_tool(() => {
    write_file("in/avon/a", daily(25, 31))
    write_file("in/avon/b", daily(1, 10))
    write_file("in/wye/stray", daily(6, 15))
    write_file("in/avon/c", daily(11, 20))
    expect run_command("in --header-lines 1 --min-overlap 4").stdout.contains("""
      Breaks
        avon: nothing joins chain 2 to chain 1
          ends    avon/c:10: 2026-01-19,5
          begins  avon/a:2: 2026-01-25,4

      Shelved under the wrong station
      """)
  })
}

test "a break starts where the chain ends, though a download in it lacks many readings"
    with scenarios {
  with_tool(() => {
    write_file("in/avon/a", rising(0, 1000))
    write_file("in/avon/b", rising(0, 100) + rising(900, 1100))
    write_file("in/avon/c", rising(1050, 1200))
    write_file("in/avon/d", rising(2000, 2100))
    expect run_command("in").stdout.contains("ends    avon/c:150: 1199\n")
  })
}

test "breaks are in order of date and hour, and run from the latest reading so far" with scenarios {
  with_tool(() => {
    write_file(
      "in/rhein/a.txt",
      "31.01.2026;10:00;1,21\n31.01.2026;11:00;1,22\n02.02.2026;9:00;1,23\n",
    )
    write_file(
      "in/rhein/b.txt",
      "31.01.2026;7:00;1,11\n31.01.2026;8:00;1,12\n31.01.2026;9:00;1,13\n",
    )
    write_file(
      "in/rhein/c.txt",
      "01.02.2026;8:00;1,31\n01.02.2026;9:00;1,32\n01.02.2026;10:00;1,33\n",
    )
    write_file(
      "in/rhein/d.txt",
      "01.03.2026;8:00;1,41\n01.03.2026;9:00;1,42\n01.03.2026;10:00;1,43\n",
    )
    expect run_command("in --min-overlap 3") == CommandResult {
      stdout: """
        4 downloads with 12 readings, in 4 chains
        4 to keep, 0 redundant

        Chain 1: rhein
          keep       rhein/a.txt: 3 readings

        Chain 2: rhein
          keep       rhein/b.txt: 3 readings

        Chain 3: rhein
          keep       rhein/c.txt: 3 readings

        Chain 4: rhein
          keep       rhein/d.txt: 3 readings

        Breaks
          rhein: nothing joins chain 2 to chain 1
            ends    rhein/b.txt:3: 31.01.2026;9:00;1,13
            begins  rhein/a.txt:1: 31.01.2026;10:00;1,21
          rhein: nothing joins chain 1 to chain 3, though they cover some of the same days
            ends    rhein/a.txt:3: 02.02.2026;9:00;1,23
            begins  rhein/c.txt:1: 01.02.2026;8:00;1,31
          rhein: nothing joins chain 1 to chain 4
            ends    rhein/a.txt:3: 02.02.2026;9:00;1,23
            begins  rhein/d.txt:1: 01.03.2026;8:00;1,41

        """,
    }
  })
}

test "downloads that share only a dry spell leave a break" with scenarios {
  with_tool(() => {
    dry = "2026-01-10,0\n2026-01-11,0\n2026-01-12,0\n2026-01-13,0\n2026-01-14,0\n"
    write_file("in/avon/a", daily(1, 10) + dry)
    write_file("in/avon/b", daily(15, 25, before: dry))
    expect run_command("in --header-lines 1 --min-overlap 4").stdout.ends_with("""
      Breaks
        avon: nothing joins chain 1 to chain 2, though they cover some of the same days
          ends    avon/a:15: 2026-01-14,0
          begins  avon/b:2: 2026-01-10,0

      """)
  })
}

test "a chain whose first or last line was cut off is dated by the next one" with scenarios {
  with_tool(() => {
    write_file("in/avon/jan.csv", logged_levels(0, 3, first: 51, date: "2026-01-15 "))
    write_file("in/avon/feb.csv", logged_levels(0, 3, first: 61, date: "2026-02-15 ") + "2026-02-")
    write_file(
      "in/avon/mar.csv",
      "-15 07:45,0.70\n" + logged_levels(0, 3, first: 71, date: "2026-03-15 "),
    )
    expect run_command("in --min-overlap 3") == CommandResult {
      stdout: """
        3 downloads with 11 readings, in 3 chains
        3 to keep, 0 redundant

        Chain 1: avon
          keep       avon/feb.csv: 4 readings

        Chain 2: avon
          keep       avon/jan.csv: 3 readings

        Chain 3: avon
          keep       avon/mar.csv: 4 readings

        Breaks
          avon: nothing joins chain 2 to chain 1
            ends    avon/jan.csv:3: 2026-01-15 08:30,0.53
            begins  avon/feb.csv:1: 2026-02-15 08:00,0.61
          avon: nothing joins chain 1 to chain 3
            ends    avon/feb.csv:3: 2026-02-15 08:30,0.63
            begins  avon/mar.csv:2: 2026-03-15 08:00,0.71

        """,
    }
  })
}

test "the reading beside a cut line is quoted, even if the chain's other end has no date"
    with scenarios {
  with_tool(() => {
    write_file("in/avon/jan.csv", logged_levels(0, 3, first: 51, date: "2026-01-15 "))
    write_file(
      "in/avon/feb.csv",
      "0.60\n" + logged_levels(0, 3, first: 61, date: "2026-02-15 ") + "END\nEND\n",
    )
    expect run_command("in --min-overlap 3").stdout.ends_with("""
      Breaks
        avon: nothing joins chain 2 to chain 1, and their order isn't known
          ends    avon/jan.csv:3: 2026-01-15 08:30,0.53
          begins  avon/feb.csv:2: 2026-02-15 08:00,0.61

      """)
  })
}

test "a break has a remark if its own station has an undated chain" with scenarios {
  with_tool(() => {
    write_file("in/avon/10.csv", logged_levels(0, 3, first: 51, date: "2026/10/10 "))
    write_file("in/avon/11.csv", logged_levels(0, 3, first: 61, date: "2026/11/1 "))
    write_file("in/avon/12.csv", logged_levels(0, 3, first: 71, date: "2026/12/10 "))
    write_file("in/wye/10.csv", logged_levels(0, 3, first: 111, date: "2026/10/10 "))
    write_file("in/wye/12.csv", logged_levels(0, 3, first: 121, date: "2026/12/10 "))
    expect run_command("in --min-overlap 3") == CommandResult {
      stdout: """
        5 downloads with 15 readings, in 5 chains
        5 to keep, 0 redundant

        Chain 1: avon
          keep       avon/10.csv: 3 readings

        Chain 2: avon
          keep       avon/11.csv: 3 readings

        Chain 3: avon
          keep       avon/12.csv: 3 readings

        Chain 4: wye
          keep       wye/10.csv: 3 readings

        Chain 5: wye
          keep       wye/12.csv: 3 readings

        Breaks
          avon: nothing joins chain 1 to chain 3, and an undated chain may lie between them
            ends    avon/10.csv:3: 2026/10/10 08:30,0.53
            begins  avon/12.csv:1: 2026/12/10 08:00,0.71
          avon: nothing joins chain 3 to chain 2, and their order isn't known
            ends    avon/12.csv:3: 2026/12/10 08:30,0.73
            begins  avon/11.csv:1: 2026/11/1 08:00,0.61
          wye: nothing joins chain 4 to chain 5
            ends    wye/10.csv:3: 2026/10/10 08:30,1.13
            begins  wye/12.csv:1: 2026/12/10 08:00,1.21

        """,
    }
  })
}

test "chains that are under no station have no breaks between them" with scenarios {
  with_tool(() => {
    write_file("in/a", rising(0, 100))
    write_file("in/b", rising(200, 300))
    expect run_command("in").stdout.ends_with("Chain 2: no station\n  keep       b: 100 readings\n")
    expect run_command("in --station-depth 0").stdout
      .contains(".: nothing joins chain 1 to chain 2, and their order isn't known\n")
  })
}
