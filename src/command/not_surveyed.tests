// What the survey leaves out: hidden files, recycle bins and whatever can't be read.
import sim
import server/scenarios { CommandResult, main_host, remove_file, run_command, write_file }
import ../main { with_tool }
import ../samples { draw_archive, file_of, logged_levels, rising }

test "a hidden copy makes no other redundant, and is on neither list" with scenarios {
  hidden = each(".old", "avon/.old", "avon/2026/.old")
  with_tool(() => {
    write_file("in/{hidden}" + each("", "/a"), rising(0, 100))
    write_file("in/avon/b", rising(10, 60))
    stderr = "survey: not surveyed: {hidden}: hidden\n"
    expect run_command("in --list redundant") == CommandResult { stderr }
    expect run_command("in --list keep") == CommandResult { stdout: "in/avon/b\n", stderr }
  })
}

test "a download is kept, though a recycle bin has a copy of it" with scenarios {
  with_tool(() => {
    write_file("in/$Recycle.Bin/S-1/a.csv", logged_levels(0, 5))
    for folder in ["avon", "avon/#recycle", "avon/@Recycle"] {
      write_file("in/{folder}/a.csv", logged_levels(0, 4))
    }

    write_file("in/avon/#recycled/b.csv", logged_levels(1, 4))
    write_file("in/wye/#recycle", logged_levels(0, 3, first: 111))
    expect run_command("in --min-overlap 3") == CommandResult {
      stdout: """
        3 downloads with 10 readings, in 2 chains
        2 to keep, 1 redundant

        Chain 1: avon
          keep       avon/a.csv: 4 readings
          redundant  avon/#recycled/b.csv: 3 readings, contained in avon/a.csv

        Chain 2: wye
          keep       wye/#recycle: 3 readings

        Not surveyed
          $Recycle.Bin: a recycle bin
          avon/#recycle: a recycle bin
          avon/@Recycle: a recycle bin

        """,
    }
  })
}

const bin_names: List<Text> = ["#recycle", "@Recycle", "$RECYCLE.BIN"]
const bin_parents: List<Text> = ["", "avon/", "avon/2026/"]

type Choice = Int where 0 <= it < 3

test "whatever a recycle bin holds, the findings are those of the archive without it" (
  seed: u64,
  name: Choice,
  is_upper: [Bool; 12],
  parent: Choice,
  is_binned: [Bool; 9],
) with scenarios {
  files = draw_archive(seed, :dated, 4).map(file_of)
  var bin = copy bin_parents[parent]
  for at in 0..bin_names[name].size {
    letter = bin_names[name][at..at + 1]
    bin.add(if is_upper[at] { letter.upper_ascii() } else { letter.lower_ascii() })
  }

  with_tool(() => {
    write_file("in/wye/empty", "")
    for id, contents in files {
      if not is_binned[id] { write_file("in/avon/{id}", contents) }
    }

    command = "in --min-overlap 4"
    report = run_command(command).stdout
    lists = ["keep", "redundant"].map(which => (which, run_command("{command} --list {which}")))
    for id, contents in files { write_file("in/{bin}/{"old/".repeat(id % 3)}{id}", contents) }

    line = "{bin}: a recycle bin\n"
    expect run_command(command) == CommandResult { stdout: "{report}\nNot surveyed\n  {line}" }
    for (which, list) in lists {
      expect run_command("{command} --list {which}")
        == CommandResult { ..list, stderr: "survey: not surveyed: {line}" }
    }
  })
}

test "a folder whose name is only like a bin's is surveyed, and so is an archive that's a bin"
    with scenarios {
  with_tool(() => {
    folder = each("recycle", "old#recycle", "#recycle 2", "$RECYCLE")
    write_file("@Recycle/{folder}/a", rising(0, 100))
    expect run_command("@Recycle --list keep") == CommandResult { stdout: "@Recycle/{folder}/a\n" }
  })
}

test "an archive that can't be opened is refused" with scenarios {
  with_tool(() => {
    write_file("file", "1\n")
    expect run_command("nowhere")
      == CommandResult { exit_code: 2, stderr: "survey: \"nowhere\": no such file or folder\n" }
    expect run_command("file")
      == CommandResult { exit_code: 2, stderr: "survey: \"file\": it isn't a folder\n" }
    expect run_command("").exit_code == 2
  })
}

test "what can't be read is named, and the rest is surveyed" with scenarios {
  with_tool(() => {
    write_file("in/avon/a", "1\n")
    write_file("in/avon/b", "1\n")
    write_file("in/wye/c", "1\n")
    main_host().edit_disk(disk => disk.denied = ["in/avon/a", "in/wye"])

    result = run_command("in")
    expect result.exit_code == 1
    expect result.stderr == "survey: some of the archive couldn't be read\n"
    expect result.stdout.starts_with("1 download")
    expect result.stdout.ends_with("""
      Not surveyed
        avon/a: can't be read: access is denied
        wye: can't be read: access is denied

      """)
  })
}

test "a download that can't be read makes no other redundant" with scenarios {
  with_tool(() => {
    write_file("in/avon/a", rising(0, 100))
    write_file("in/avon/b", rising(10, 60))
    main_host().edit_disk(disk => disk.denied = ["in/avon/a"])
    expect run_command("in --list redundant") == CommandResult {
      exit_code: 1,
      stderr: """
        survey: not surveyed: avon/a: can't be read: access is denied
        survey: some of the archive couldn't be read

        """,
    }
  })
}

// What `--list redundant` gives if this is the one name that can't be read, and no file is listed.
fn missed(name: Str, why: Str = "the system reported an error") -> CommandResult {
  stderr = """
    survey: not surveyed: {name}: can't be read: {why}
    survey: some of the archive couldn't be read

    """
  CommandResult { exit_code: 1, stderr }
}

test "whichever call to the disk fails, what's missed is named and isn't relied on" with scenarios {
  with_tool(() => {
    write_file("in/avon/a", rising(0, 100))
    write_file("in/wye/b", rising(10, 60))
    var results = List<CommandResult>()
    for call in 0..40 {
      main_host().edit_disk(disk => disk.failing_calls = [call])
      results.push_unique(run_command("in --list redundant"))
    }

    expect results == [
      CommandResult { exit_code: 2, stderr: "survey: \"in\": the system reported an error\n" },
      missed("avon"),
      missed("avon/a"),
      missed("wye"),
      missed("wye/b"),
      CommandResult { stdout: "in/wye/b\n" },
    ]
  })
}

test "a file that goes after it's listed and before it's read is named" with scenarios {
  with_tool(() => {
    write_file("in/wye/b", rising(10, 60))
    var results = List<CommandResult>()
    for operation in 1..40 {
      write_file("in/avon/a", rising(0, 100))
      (result, _) = sim.pause_at_file_operation(
        operation,
        1m,
        () => run_command("in --list redundant"),
        _ => remove_file("in/avon/a"),
      )
      results.push_unique(result)
    }

    // The last is for a file that went once it was open. The findings are of what was read.
    expect results == [
      CommandResult {},
      missed("avon/a", "no such file or folder"),
      CommandResult { stdout: "in/wye/b\n" },
    ]
  })
}
