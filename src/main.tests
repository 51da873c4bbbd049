// These tests run the real main on a simulated machine.
import server/scenarios { CommandResult, run_command, start_command }

const two_fixes = "time,lat,lon\n2027-01-07T09:00:00Z,45,-93\n2027-01-07T09:00:10Z,45.001,-93\n"

fn with_tool(scene: fn()) {
  scenarios.run(main, autostart: false, files: [("in", two_fixes)], scene)
}

test "it reads a file or standard input" with scenarios {
  expected = CommandResult {
    stdout: """
      time,lat,lon
      2027-01-07T09:00:00Z,45.0000000,-93.0000000
      2027-01-07T09:00:10Z,45.0010000,-93.0000000

      """,
  }

  with_tool(() => {
    expect run_command("in") == expected
    expect run_command("", input: two_fixes) == expected
    expect run_command("-", input: two_fixes.replace("\n", "\r\n")) == expected
  })
}

test "an unreadable row is reported, and the rest are still cleaned" with scenarios {
  with_tool(() => {
    run = run_command("", input: two_fixes.replace("lon\n", "lon\nnoon,45,-93\n"))
    expect run.exit_code == 1
    expect run.stdout == run_command("in").stdout
    expect run.stderr.starts_with("line 2 rejected: the time isn't like 2027-01-07T09:30:00Z\n")
  })
}

test "input that can't be used exits with 2" with scenarios {
  with_tool(() => {
    expect run_command("x")
      == CommandResult { exit_code: 2, stderr: "tidy-track: \"x\": no such file or folder\n" }

    run = run_command("", input: "time,lon\n")
    expect run.exit_code == 2
    expect run.stderr == "tidy-track: can't use the header: no column is named lat or latitude\n"
  })
}

test "a reader that goes away ends the tool with 141" with scenarios {
  with_tool(() => {
    process = start_command("in")
    process.close_output()
    expect process.wait_for_exit(1m) == 141
  })
}

test "--max-speed says what's a jump" with scenarios {
  with_tool(() => {
    expect run_command("in --max-speed 41") == run_command("in")
    expect run_command("in --max-speed 40").stderr
      .starts_with("line 3 rejected: an impossible jump\n")
    expect run_command("in --max-speed 0").exit_code == 2
  })
}
