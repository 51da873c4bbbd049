// These tests run the real main on a simulated machine.
import server/scenarios { CommandResult, run_command, start_command, write_file }

const two_fixes = "time,lat,lon\n2027-01-07T09:00:00Z,45,-93\n2027-01-07T09:00:10Z,45.001,-93\n"
const mailbox: [u8] = embed "../examples/mailbox.csv"

fn with_tool(scene: fn()) {
  scenarios.run(main, autostart: false, files: [("in", two_fixes)], scene)
}

test "it reads a file or standard input" with scenarios {
  expected = CommandResult {
    stdout: """
      kind,arrival,departure,lat,lon,fixes,distance_m,segment
      travel,2027-01-07T09:00:00Z,2027-01-07T09:00:00Z,45.0000000,-93.0000000,1,0.0,1
      travel,2027-01-07T09:00:10Z,2027-01-07T09:00:10Z,45.0010000,-93.0000000,1,111.1,1

      """,
    stderr: "2 fixes: 2 travel, 0 in 0 stops, 0 rejected; 111.1 m\n",
  }

  with_tool(() => {
    expect run_command("in") == expected
    expect run_command("", input: two_fixes) == expected
    expect run_command("-", input: two_fixes.replace("\n", "\r\n")) == expected
  })
}

test "an unreadable row is reported, and the rest are still cleaned" with scenarios {
  with_tool(() => {
    run = run_command("", input: two_fixes.replace("lon\n", "lon\nnoon,45,-93\n"))
    expect run.exit_code == 1
    expect run.stdout == run_command("in").stdout
    expect run.stderr
      == "line 2 rejected: the time isn't like 2027-01-07T09:30:00Z\n"
        + "3 fixes: 2 travel, 0 in 0 stops, 1 rejected; 111.1 m\n"
  })
}

test "input that can't be used exits with 2" with scenarios {
  with_tool(() => {
    expect run_command("x")
      == CommandResult { exit_code: 2, stderr: "tidy-track: \"x\": no such file or folder\n" }

    run = run_command("", input: "time,lon\n")
    expect run.exit_code == 2
    expect run.stderr == "tidy-track: can't use the header: no column is named lat or latitude\n"
  })
}

test "a reader that goes away ends the tool with 141" with scenarios {
  with_tool(() => {
    process = start_command("in")
    process.close_output()
    expect process.wait_for_exit(1m) == 141
  })
}

test "--max-speed says what's a jump" with scenarios {
  with_tool(() => {
    expect run_command("in --max-speed 41") == run_command("in")
    expect run_command("in --max-speed 40").stderr
      .starts_with("line 3 rejected: an impossible jump\n")
    expect run_command("in --max-speed 0").exit_code == 2
  })
}

test "a mailbox, a leap and a driveway" with scenarios {
  with_tool(() => {
    write_file("mailbox.csv", mailbox)
    expect run_command("mailbox.csv") == CommandResult {
      stdout: """
        kind,arrival,departure,lat,lon,fixes,distance_m,segment
        travel,2027-01-07T09:00:00Z,2027-01-07T09:00:00Z,45.0000000,-93.0015000,1,0.0,1
        travel,2027-01-07T09:00:05Z,2027-01-07T09:00:05Z,45.0000000,-93.0006000,1,71.0,1
        stop,2027-01-07T09:00:10Z,2027-01-07T09:00:30Z,45.0000000,-93.0000000,4,118.3,1
        travel,2027-01-07T09:00:35Z,2027-01-07T09:00:35Z,45.0002500,-93.0000000,1,146.1,1
        travel,2027-01-07T09:00:40Z,2027-01-07T09:00:40Z,45.0005000,-93.0000000,1,173.8,1
        travel,2027-01-07T09:00:45Z,2027-01-07T09:00:45Z,45.0002500,-93.0000000,1,201.6,1
        travel,2027-01-07T09:00:50Z,2027-01-07T09:00:50Z,45.0000000,-93.0000000,1,229.4,1
        travel,2027-01-07T09:00:55Z,2027-01-07T09:00:55Z,45.0000000,-92.9993000,1,284.6,1

        """,
      stderr: """
        line 7 rejected: an impossible jump
        12 fixes: 7 travel, 4 in 1 stop, 1 rejected; 284.6 m

        """,
    }
  })
}

test "--radius and --min-stop say what's a stop" with scenarios {
  with_tool(() => {
    write_file("mailbox.csv", mailbox)
    expect run_command("mailbox.csv --radius 1.5").stderr.contains("0 in 0 stops")
    expect run_command("mailbox.csv --min-stop 1m").stderr.contains("0 in 0 stops")
    for wrong in ["--radius 0", "--radius -1", "--min-stop 0s", "--lookahead 1"] {
      expect run_command("mailbox.csv {wrong}").exit_code == 2
    }
  })
}

test "an empty input is an empty track" with scenarios {
  with_tool(() => {
    expect run_command("", input: each("", "time,lat,lon\n")) == CommandResult {
      stdout: "kind,arrival,departure,lat,lon,fixes,distance_m,segment\n",
      stderr: "0 fixes: 0 travel, 0 in 0 stops, 0 rejected; 0.0 m\n",
    }
  })
}

test "the leap to a new segment adds no distance" with scenarios {
  var input = "time,lat,lon\n"
  for second in 10..18 {
    input.add("2027-01-07T09:00:{second}Z,{if second < 14 { 0 } else { 45 }},0\n")
  }

  with_tool(() => {
    run = run_command("--lookahead 3", input: input)
    expect run.stdout.ends_with(",45.0000000,0.0000000,1,0.0,2\n")
    expect run.stderr == "8 fixes: 8 travel, 0 in 0 stops, 0 rejected; 0.0 m\n"
  })
}
