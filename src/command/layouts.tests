// Several makes of logger, read by --layouts.
import server/scenarios { CommandResult, main_host, run_command, write_file }
import ../main { with_tool }
import ../samples { logged, logged_levels }

fn campbell(visit: Int, start: Int, end: Int) -> Text {
  header = "\"TOA5\",\"avon\",\"{visit}\"\n\"TIMESTAMP\",\"RECORD\",\"Lvl\"\n\"TS\",\"RN\",\"m\"\n"
  header + logged(start, end, n => "\",{n},0.{51 + n}", date: "\"2026-01-31 ")
}

fn pegel(visit: Int, start: Int, end: Int) -> Text {
  lines = logged(start, end, n => ";2,{11 + n};G", date: "31.01.2026;")
  "Pegel Rhein, Auslesung {visit}\nDatum;Zeit;Wert;Status\n{lines}\nAnzahl: {end - start}\nENDE\n"
}

test "two makes of logger are surveyed together" with scenarios {
  with_tool(() => {
    write_file(
      "layouts.txt",
      """
        # Our loggers
        [campbell]
        marker "TOA5"
        header-lines 3
        value-field 3

        [pegel]
        marker Datum;Zeit
        header-lines 2
        footer-prefix Anzahl:
        footer-prefix ENDE
        value-field 3

        [diver]
        marker Data file for DataLogger

        """,
    )
    write_file("in/avon/a.dat", campbell(1, 0, 6))
    write_file("in/avon/b.dat", campbell(2, 3, 9))
    write_file("in/avon/stray.txt", pegel(2, 1, 8))
    write_file("in/rhein/a.txt", pegel(1, 0, 6))
    write_file("in/rhein/c.txt", pegel(3, 3, 9))
    command = "in --layouts layouts.txt --min-overlap 3"
    expect run_command("{command} --list redundant")
      == CommandResult { stdout: "in/avon/stray.txt\n" }
    expect run_command(command) == CommandResult {
      stdout: """
        5 downloads with 31 readings, in 2 chains
        4 to keep, 1 redundant

        Layouts
          campbell: 2 downloads, first avon/a.dat
          pegel: 3 downloads, first avon/stray.txt
          diver: 0 downloads
          no layout: 0 downloads

        Chain 1: avon
          keep       avon/a.dat: 6 readings
          keep       avon/b.dat: 6 readings, continues avon/a.dat (3 shared)

        Chain 2: rhein
          keep       rhein/a.txt: 6 readings
          redundant  avon/stray.txt: 7 readings, contained in rhein/a.txt + rhein/c.txt
          keep       rhein/c.txt: 6 readings, continues rhein/a.txt (3 shared)

        Shelved under the wrong station
          avon/stray.txt belongs under rhein, which has 2 of the 3 downloads in chain 2

        """,
    }
  })
}

test "the first layout that matches replaces all of the command line's" with scenarios {
  with_tool(() => {
    write_file(
      "layouts.txt",
      """
        [with-battery]
        marker TOA5
        marker BattV
        header-lines 2
        value-field 3
        [campbell]
        marker TOA5
        header-prefix TOA5
        header-prefix Time

        """,
    )
    write_file("in/avon/a.csv", "TOA5\nTime,BattV,Lvl\n" + logged(0, 4, n => ",12.{n},0.00"))
    write_file("in/dee/a.csv", "TOA5\nTime,Lvl,Flag\n" + logged(0, 4, n => ",0.{31 + n},A"))
    write_file("in/wye/a.csv", "toa5 BattV\n" + logged(0, 4, n => ",0.{71 + n},A"))
    others = each("", "--separator comma --footer-prefix '2026-01-31 08:45,0.3'")
    expect run_command(
      "in --layouts layouts.txt --min-overlap 3 --header-lines 1 --value-field 2 {others}"
    )
      == CommandResult {
        stdout: """
          3 downloads with 12 readings, in 1 chain
          3 to keep, 0 redundant

          Layouts
            with-battery: 1 download, first avon/a.csv
            campbell: 1 download, first dee/a.csv
            no layout: 1 download, first wye/a.csv

          Chain 1: wye
            keep       wye/a.csv: 4 readings

          Kept, but too short or too flat to place (see --min-overlap, --value-field)
            avon/a.csv: 4 readings, 0 changes of value
            dee/a.csv: 4 readings, 0 changes of value, 4 with no known value

          """,
      }
  })
}

test "a copy that has lost its header is joined, held and found misfiled" with scenarios {
  with_tool(() => {
    write_file(
      "layouts.txt",
      """
        [agency]
        marker Level export
        header-lines 1
        footer-prefix END
        separator comma
        value-field 2

        """,
    )
    write_file("in/avon/a.csv", "Level export, Avon\n{logged_levels(0, 6)}END\n")
    write_file("in/avon/b.csv", logged_levels(3, 9))
    write_file("in/wye/copy.csv", logged_levels(1, 5))
    command = "in --layouts layouts.txt --min-overlap 3"
    expect run_command(command) == CommandResult {
      stdout: """
        3 downloads with 16 readings, in 1 chain
        2 to keep, 1 redundant

        Layouts
          agency: 1 download, first avon/a.csv
          no layout: 2 downloads, first avon/b.csv

        Chain 1: avon
          keep       avon/a.csv: 6 readings
          redundant  wye/copy.csv: 4 readings, contained in avon/a.csv
          keep       avon/b.csv: 6 readings, continues avon/a.csv (3 shared)

        Shelved under the wrong station
          wye/copy.csv belongs under avon, which has 2 of the 3 downloads in chain 1

        """,
    }

    write_file("in/wye/copy.csv", logged_levels(0, 4).replace("0.54", "0.99"))
    expect run_command(command).stdout.ends_with("""
      Copies that diverge
        avon/a.csv and wye/copy.csv agree for 3 readings, and then differ
          avon/a.csv:5: 2026-01-31 08:45,0.54
          wye/copy.csv:4: 2026-01-31 08:45,0.99

      """)
  })
}

test "a dry spell isn't long because one side takes a record number for the value" with scenarios {
  with_tool(() => {
    write_file(
      "layouts.txt",
      """
        [agency]
        marker Level export
        header-lines 1
        value-field 2

        """,
    )
    write_file("in/avon/a.csv", "Level export\n" + logged(0, 7, n => ",0.0{max(3 - n, 0)},{n}"))
    write_file("in/wye/a.csv", logged(3, 7, n => ",0.00,{n}"))
    expect run_command("in --layouts layouts.txt --min-overlap 3 --value-field 3")
      == CommandResult {
        stdout: """
          2 downloads with 11 readings, in 2 chains
          2 to keep, 0 redundant

          Layouts
            agency: 1 download, first avon/a.csv
            no layout: 1 download, first wye/a.csv

          Chain 1: avon
            keep       avon/a.csv: 7 readings

          Chain 2: wye
            keep       wye/a.csv: 4 readings

          """,
      }
  })
}

fn two_sensors(start: Int, end: Int) -> Text {
  logged(start, end, n => ",0.{51 + n},1.{min(n, 4)}")
}

test "a download that joins two layouts is kept, though one of them holds it" with scenarios {
  with_tool(() => {
    write_file(
      "layouts.txt",
      """
        [second-sensor]
        marker Sensor 2
        header-lines 1
        value-field 3

        """,
    )
    write_file("in/avon/a.csv", "Sensor 2\n" + two_sensors(0, 8))
    write_file("in/avon/b.csv", two_sensors(1, 8))
    write_file("in/avon/c.csv", two_sensors(5, 10))
    expect run_command("in --layouts layouts.txt --min-overlap 3 --value-field 2 --list keep")
      == CommandResult { stdout: "in/avon/a.csv\nin/avon/b.csv\nin/avon/c.csv\n" }
  })
}

test "a layouts file with a NUL is read, and the field that it names may look like a date"
    with scenarios {
  with_tool(() => {
    write_file("layouts.txt", "# Ours\u{0}\n[x]\nmarker Logger X\nheader-lines 1\nvalue-field 2\n")
    write_file("in/avon/a.csv", "Logger X\n08:00,0.51\n08:15,-99999999\n08:30,0.53\n")
    write_file("in/wye/a.csv", "08:00,1.11\n08:15,-99999999\n08:30,1.13\n")
    expect run_command("in --min-overlap 4 --layouts layouts.txt") == CommandResult {
      stdout: """
        2 downloads with 6 readings, in 0 chains
        2 to keep, 0 redundant

        Layouts
          x: 1 download, first avon/a.csv
          no layout: 1 download, first wye/a.csv

        Kept, but too short or too flat to place (see --min-overlap, --value-field)
          avon/a.csv: 3 readings, 2 changes of value
          wye/a.csv: 3 readings, 0 changes of value, 1 with no known value

        """,
    }
  })
}

test "a layouts file that has a mistake, or can't be read, is refused" with scenarios {
  with_tool(() => {
    write_file("layouts.txt", "[agency]\nmarker Level export\n\n# To do\n[pegel]\nheader-lines 2\n")
    write_file("in/avon/a.csv", logged_levels(0, 6))
    write_file("in/avon/b.csv", logged_levels(1, 5))
    command = "in --min-overlap 3 {each("", "--list redundant")} --layouts"
    expect run_command("{command} layouts.txt") == CommandResult {
      exit_code: 2,
      stderr: "survey: layouts.txt:5: this layout has no marker\n",
    }

    expect run_command("{command} nowhere")
      == CommandResult { exit_code: 2, stderr: "survey: \"nowhere\": no such file or folder\n" }
    expect run_command("{command} in/avon")
      == CommandResult { exit_code: 2, stderr: "survey: \"in/avon\": it's a folder\n" }
  })
}

test "the layouts file isn't a download, however its path is spelled" with scenarios {
  with_tool(() => {
    write_file("in/layouts.txt", "\u{feff}[agency]\r\nmarker Level export\r\nheader-prefix #\r\n")
    write_file(
      "in/avon/a.csv",
      "# note\n\n".repeat(24) + "# note\n# Level export\n" + logged_levels(0, 2),
    )
    write_file("in/avon/b.csv", "\n".repeat(50) + "Level export\n")
    command = "in --min-overlap 3 --layouts {each("in/layouts.txt", "./in/avon/../layouts.txt")}"
    expect run_command(command) == CommandResult {
      stdout: """
        2 downloads with 3 readings, in 0 chains
        2 to keep, 0 redundant

        Layouts
          agency: 1 download, first avon/a.csv
          no layout: 1 download, first avon/b.csv

        Kept, but too short or too flat to place (see --min-overlap, --value-field)
          avon/a.csv: 2 readings, 1 change of value
          avon/b.csv: 1 reading, 0 changes of value, 1 with no known value

        Not surveyed
          layouts.txt: the layouts file

        """,
    }

    expect run_command("{command} --list keep") == CommandResult {
      stdout: "in/avon/a.csv\nin/avon/b.csv\n",
      stderr: "survey: not surveyed: layouts.txt: the layouts file\n",
    }
  })
}

test "a hidden layouts file is named as the layouts file, and a copy of it is a download"
    with scenarios {
  with_tool(() => {
    for name in [".layouts", ".old", "copy"] { write_file("in/{name}", "[a]\nmarker x\n") }

    expect run_command("in --layouts in/.layouts --list keep") == CommandResult {
      stdout: "in/copy\n",
      stderr: """
        survey: not surveyed: .layouts: the layouts file
        survey: not surveyed: .old: hidden

        """,
    }
  })
}

test "whichever call to the disk fails, no download is read without its layout" with scenarios {
  with_tool(() => {
    write_file("in/layouts", "[agency]\nmarker Level\nvalue-field 2\n")
    for name in ["a", "b"] {
      write_file("in/{name}", "Level\n" + logged(0, 6, n => ",0.00,{n}"))
    }

    var codes = List<Int>()
    for call in 0..40 {
      main_host().edit_disk(disk => disk.failing_calls = [call])
      result =
        run_command("in --layouts in/layouts --min-overlap 3 --value-field 3 --list redundant")
      expect result.stdout == ""
      codes.push_unique(result.exit_code)
    }

    expect codes == [2, 1, 0]
  })
}
