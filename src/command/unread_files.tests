// Files that are in UTF-16 or aren't text. They're counted as downloads and kept, but not read.
import server/scenarios { CommandResult, run_command, write_file }
import ../main { with_tool }
import ../samples { Stamps, draw_archive, file_of, logged_levels }

type ByteOrder = little | big

// ASCII text in UTF-16, with its byte order mark.
fn utf16(text: Str, order: ByteOrder) -> List<u8> {
  var units: List<u16> = [0xfeff]
  for byte in text.bytes { units.push(byte) }

  var out = List<u8>()
  for unit in units {
    if order is :little { out.put_le16(unit) } else { out.put_be16(unit) }
  }

  out
}

test "files in UTF-16 that overlap and agree don't diverge" with scenarios {
  with_tool(() => {
    write_file("in/avon/a.csv", utf16(logged_levels(0, 60, hour: 0), :little))
    write_file("in/avon/b.csv", utf16(logged_levels(20, 80, hour: 0), :little))
    expect run_command("in") == CommandResult {
      stdout: """
        2 downloads with 0 readings, in 0 chains
        2 to keep, 0 redundant

        Kept, but in UTF-16, which isn't read
          avon/a.csv
          avon/b.csv

        """,
    }
  })
}

test "a file in UTF-16 is kept, even if it has an exact copy" with scenarios {
  with_tool(() => {
    write_file("in/avon/a.csv", utf16(logged_levels(0, 40, hour: 0), :little))
    write_file("in/avon/b.csv", utf16(logged_levels(0, 40, hour: 0), :little))
    write_file("in/avon/c.csv", utf16(logged_levels(0, 40, hour: 0), :big))
    expect run_command("in --list redundant") == CommandResult {}
    expect run_command("in --list keep")
      == CommandResult { stdout: "in/avon/a.csv\nin/avon/b.csv\nin/avon/c.csv\n" }
    expect run_command("in") == CommandResult {
      stdout: """
        3 downloads with 0 readings, in 0 chains
        3 to keep, 0 redundant

        Kept, but in UTF-16, which isn't read
          avon/a.csv
          avon/b.csv
          avon/c.csv

        """,
    }
  })
}

test "a bare byte order mark is UTF-16, its name is escaped, and other high bytes are read"
    with scenarios {
  with_tool(() => {
    write_file("in/avon/a\nb", utf16("", each(ByteOrder.all)))
    write_file("in/avon/half", utf16("", :little)[..1])
    write_file("in/avon/late", concat([" ", utf16("", :little)]))
    expect run_command("in").stdout.ends_with("""
      Kept, but too short or too flat to place (see --min-overlap, --value-field)
        avon/half: 1 reading, 0 changes of value
        avon/late: 1 reading, 0 changes of value

      Kept, but in UTF-16, which isn't read
        avon/a\\nb

      """)
  })
}

test "a file in UTF-16 is counted under no layout, even if the layouts file is empty"
    with scenarios {
  with_tool(() => {
    write_file("in/avon/a\nb", utf16("Level export", :little))
    write_file("none.txt", "")
    write_file("one.txt", "[agency]\nmarker L")
    last = "  no layout: 1 download, first avon/a\\nb\n\n"
    expect run_command("in --layouts none.txt").stdout.contains("\n\nLayouts\n{last}")
    expect run_command("in --layouts one.txt").stdout
      .contains("\n\nLayouts\n  agency: 0 downloads\n{last}")
  })
}

test "a backup of the downloads makes none of them redundant, and hides no break" with scenarios {
  with_tool(() => {
    files: List<(Text, Text)> = [
      ("avon/a.csv", "# Avon\n" + logged_levels(0, 3)),
      ("avon/b.csv", "# Avon\n" + logged_levels(0, 3, first: 61, date: "2026-03-01 ")),
      ("wye/a.csv", "# Wye\n" + logged_levels(0, 3, first: 111)),
    ]
    for (name, contents) in files { write_file("in/{name}", contents) }

    nuls = "\u{0}".repeat(8)
    write_file("in/backup.tar", files.map(file => "{file.0}{nuls}{file.1}").join("") + nuls)
    expect run_command("in --min-overlap 3 --header-prefix '#'") == CommandResult {
      stdout: """
        4 downloads with 9 readings, in 3 chains
        4 to keep, 0 redundant

        Chain 1: avon
          keep       avon/a.csv: 3 readings

        Chain 2: avon
          keep       avon/b.csv: 3 readings

        Chain 3: wye
          keep       wye/a.csv: 3 readings

        Breaks
          avon: nothing joins chain 1 to chain 2
            ends    avon/a.csv:4: 2026-01-31 08:30,0.53
            begins  avon/b.csv:2: 2026-03-01 08:00,0.61

        Kept, but not text, so not read
          backup.tar

        """,
    }
  })
}

test "a NUL counts only among the first 512 bytes, and then the file has no layout" with scenarios {
  with_tool(() => {
    header = "# Logger X\n".pad_end(511, '#')
    write_file("layouts.txt", "[x]\nmarker Logger X\nheader-prefix #\n")
    write_file("in/avon/a.csv", "{header}\u{0}\n{logged_levels(0, 5)}")
    write_file("in/avon/b.csv", "{header}#\u{0}\n{logged_levels(0, 4)}")
    write_file("in/avon/c.csv", logged_levels(1, 4))
    write_file("in/avon/.old.csv", "0.51\n")
    expect run_command("in --min-overlap 3 --layouts layouts.txt") == CommandResult {
      stdout: """
        3 downloads with 7 readings, in 1 chain
        2 to keep, 1 redundant

        Layouts
          x: 1 download, first avon/b.csv
          no layout: 2 downloads, first avon/a.csv

        Chain 1: avon
          keep       avon/b.csv: 4 readings
          redundant  avon/c.csv: 3 readings, contained in avon/b.csv

        Kept, but not text, so not read
          avon/a.csv

        Not surveyed
          avon/.old.csv: hidden

        """,
    }
  })
}

// Adds these files to the archive. They have to be named under `title`, just before the files that
// aren't surveyed, and to change no other finding.
fn expect_only_named(title: Str, added: [(Text, List<u8>)]) {
  write_file("in/.hidden", "")
  command = "in --min-overlap 4"
  without = run_command(command).stdout
  redundant = run_command("{command} --list redundant")
  for (name, contents) in added { write_file("in/{name}", contents) }

  names = added.map(((name, _)) => "  {name}\n").join("")
  section = if added.is_empty() { "" } else { "\n{title}\n{names}" }
  expected = without.replace("\nNot surveyed\n", "{section}\nNot surveyed\n")
  result = run_command(command)

  // The first two lines count the downloads.
  expect result.exit_code == 0 and result.stdout.lines()[2..] == expected.lines()[2..]
  expect run_command("{command} --list redundant") == redundant
}

test "files in UTF-16 are named in their own section, and change no other finding" (
  seed: u64,
  stamps: Stamps,
  orders: [ByteOrder?; 9],
) with scenarios {
  files = draw_archive(seed, stamps, 4).map(file_of)
  with_tool(() => {
    var added = List<(Text, List<u8>)>()
    for id, contents in files {
      if orders[id] is some(order) {
        added.push(("avon/{id}", utf16(contents, order)))
      } else {
        write_file("in/avon/{id}", contents)
      }
    }

    expect_only_named("Kept, but in UTF-16, which isn't read", added)
  })
}

type EarlyByte = Int where 0 <= it < 512

test "backups with a NUL near the start are named in their own section, and change no other finding" (
  seed: u64,
  stamps: Stamps,
  nuls: [EarlyByte?; 9],
) with scenarios {
  files = draw_archive(seed, stamps, 4).map(file_of)
  with_tool(() => {
    write_file("in/wye/marked", utf16("1\n", :little))
    var added = List<(Text, List<u8>)>()
    for id, contents in files {
      write_file("in/avon/{id}", contents)
      name = "#".repeat(nuls[id] else continue)
      added.push(("avon/{id}.tar", concat([name, "\u{0}\n", files[id..].join("")])))
    }

    expect_only_named("Kept, but not text, so not read", added)
  })
}
