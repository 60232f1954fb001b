// These tests run the real main on a simulated machine.
import server/scenarios { CommandResult, main_host, run_command, start_command, write_file }

fn with_tool(scene: fn()) { scenarios.run(main, autostart: false, scene) }

test "an archive that can't be opened" with scenarios {
  with_tool(() => {
    write_file("file", "1\n")
    expect run_command("nowhere")
      == CommandResult { exit_code: 2, stderr: "survey: \"nowhere\": no such file or folder\n" }
    expect run_command("file")
      == CommandResult { exit_code: 2, stderr: "survey: \"file\": it isn't a folder\n" }
    expect run_command("").exit_code == 2
  })
}

test "what can't be read is named, and the rest is surveyed" with scenarios {
  with_tool(() => {
    write_file("in/avon/a", "1\n")
    write_file("in/avon/b", "1\n")
    write_file("in/wye/c", "1\n")
    main_host().edit_disk(disk => disk.denied = ["in/avon/a", "in/wye"])

    result = run_command("in")
    expect result.exit_code == 1
    expect result.stderr == "survey: some of the archive couldn't be read\n"
    expect result.stdout.starts_with("1 download")
    expect result.stdout.ends_with("""
      Not surveyed
        avon/a: can't be read: access is denied
        wye: can't be read: access is denied

      """)
  })
}

test "the declared header lines aren't counted as readings" with scenarios {
  with_tool(() => {
    write_file("in/avon/a", "Avon\n# m\n; 2026\n1\n2\n")
    expect run_command("in").stdout.starts_with("1 download with 5 readings")
    expect run_command("in --header-lines 1 --header-prefix '#' --header-prefix ';'").stdout
      .starts_with("1 download with 2 readings")
    expect run_command("in --header-prefix ''").exit_code == 2
  })
}

test "a reader that goes away ends the tool with 141" with scenarios {
  with_tool(() => {
    write_file("in/avon/a", "1\n")
    process = start_command("in")
    process.close_output()
    expect process.wait_for_exit(1m) == 141
  })
}
