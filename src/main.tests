// These tests run the real main on a simulated machine. They cover its input, its summary and its
// help, and each other subject has a file in command/.
import server/scenarios { CommandResult, run_command, start_command, write_file }
import ./logs { Entries, log_of, with_header }

pub const two_fixes = "time,lat,lon\n2027-01-07T09:00:00Z,45,-93\n2027-01-07T09:00:10Z,45.001,-93\n"
pub const mailbox: [u8] = embed "../examples/mailbox.csv"

pub fn with_tool(scene: fn()) {
  scenarios.run(main, autostart: false, files: [("in", two_fixes)], scene)
}

// Cleans these rows, and expects these points and these lines on standard error.
pub fn expect_cleaned(
  rows: Str,
  points: Str,
  messages: Str,
  options: Str = "",
  exit_code: Int = 0,
) {
  with_tool(() => {
    expect run_command(options, input: with_header(rows)) == CommandResult {
      exit_code,
      stdout: "kind,arrival,departure,lat,lon,fixes,distance_m,segment\n{points}\n",
      stderr: "{messages}\n",
    }
  })
}

// The lines on standard error that reject `count` rows in a row.
pub fn rejected(first_line: Int, count: Size, reason: Str) -> Text {
  List.filled_by(count, i => "line {first_line + i} rejected: {reason}\n").join("")
}

test "a mailbox, a leap and a driveway" with scenarios {
  with_tool(() => {
    write_file("mailbox.csv", mailbox)
    expect run_command("mailbox.csv") == CommandResult {
      stdout: """
        kind,arrival,departure,lat,lon,fixes,distance_m,segment
        travel,2027-01-07T09:00:00Z,2027-01-07T09:00:00Z,45.0000000,-93.0015000,1,0.0,1
        travel,2027-01-07T09:00:05Z,2027-01-07T09:00:05Z,45.0000000,-93.0006000,1,71.0,1
        stop,2027-01-07T09:00:10Z,2027-01-07T09:00:30Z,45.0000000,-93.0000000,4,118.3,1
        travel,2027-01-07T09:00:35Z,2027-01-07T09:00:35Z,45.0002500,-93.0000000,1,146.1,1
        travel,2027-01-07T09:00:40Z,2027-01-07T09:00:40Z,45.0005000,-93.0000000,1,173.8,1
        travel,2027-01-07T09:00:45Z,2027-01-07T09:00:45Z,45.0002500,-93.0000000,1,201.6,1
        travel,2027-01-07T09:00:50Z,2027-01-07T09:00:50Z,45.0000000,-93.0000000,1,229.4,1
        travel,2027-01-07T09:00:55Z,2027-01-07T09:00:55Z,45.0000000,-92.9993000,1,284.6,1

        """,
      stderr: """
        line 7 rejected: an impossible jump
        12 fixes: 7 travel, 4 in 1 stop, 1 rejected; 284.6 m

        """,
    }
  })
}

test "it reads a file or standard input" with scenarios {
  expected = CommandResult {
    stdout: """
      kind,arrival,departure,lat,lon,fixes,distance_m,segment
      travel,2027-01-07T09:00:00Z,2027-01-07T09:00:00Z,45.0000000,-93.0000000,1,0.0,1
      travel,2027-01-07T09:00:10Z,2027-01-07T09:00:10Z,45.0010000,-93.0000000,1,111.1,1

      """,
    stderr: "2 fixes: 2 travel, 0 in 0 stops, 0 rejected; 111.1 m\n",
  }

  with_tool(() => {
    expect run_command("in") == expected
    expect run_command("", input: two_fixes) == expected
    expect run_command("-", input: two_fixes.replace("\n", "\r\n")) == expected
  })
}

test "a byte-order mark before the header is skipped" with scenarios {
  with_tool(() => {
    expect run_command("", input: "\u{feff}{two_fixes}") == run_command("in")
  })
}

test "columns come in any order, times have any offset, and a track can cross 180°" with scenarios {
  lines = """
    LNG,note,Timestamp,Latitude
    179.999,"gate, open",2027-01-06T23:00:00-10:00,51.8

    -179.9995,,2027-01-07T09:00:10Z,51.8
    -179.998,,2027-01-07T10:00:20+01:00,51.800123456
    """
  points = """
    travel,2027-01-07T09:00:00Z,2027-01-07T09:00:00Z,51.8000000,179.9990000,1,0.0,1
    travel,2027-01-07T09:00:10Z,2027-01-07T09:00:10Z,51.8000000,-179.9995000,1,103.5,1
    travel,2027-01-07T09:00:20Z,2027-01-07T09:00:20Z,51.8001235,-179.9980000,1,207.9,1
    """
  with_tool(() => {
    write_file("day.csv", "{lines}\n".replace("\n", "\r\n"))
    expect run_command("day.csv") == CommandResult {
      stdout: "kind,arrival,departure,lat,lon,fixes,distance_m,segment\n{points}\n",
      stderr: "3 fixes: 3 travel, 0 in 0 stops, 0 rejected; 207.9 m\n",
    }
  })
}

test "an empty input is an empty track" with scenarios {
  with_tool(() => {
    expect run_command("", input: each("", "time,lat,lon\n")) == CommandResult {
      stdout: "kind,arrival,departure,lat,lon,fixes,distance_m,segment\n",
      stderr: "0 fixes: 0 travel, 0 in 0 stops, 0 rejected; 0.0 m\n",
    }
  })
}

test "an unreadable row is reported, and the rest are still cleaned" with scenarios {
  with_tool(() => {
    run = run_command("", input: two_fixes.replace("lon\n", "lon\nnoon,45,-93\n"))
    expect run.exit_code == 1
    expect run.stdout == run_command("in").stdout
    expect run.stderr
      == "line 2 rejected: the time isn't like 2027-01-07T09:30:00Z\n"
        + "3 fixes: 2 travel, 0 in 0 stops, 1 rejected; 111.1 m\n"
  })
}

test "input that can't be used exits with 2" with scenarios {
  with_tool(() => {
    expect run_command("x")
      == CommandResult { exit_code: 2, stderr: "tidy-track: \"x\": no such file or folder\n" }

    run = run_command("", input: "time,lon\n")
    expect run.exit_code == 2
    expect run.stderr == "tidy-track: can't use the header: no column is named lat or latitude\n"
  })
}

test "a reader that goes away ends the tool with 141" with scenarios {
  with_tool(() => {
    process = start_command("in")
    process.close_output()
    expect process.wait_for_exit(1m) == 141
  })
}

test "the summary adds up the printed points and rejections, and each row is in one" (
  entries: Entries,
) with scenarios {
  input = log_of(entries)
  lines = input.lines()
  with_tool(() => {
    run = run_command("", input: input)
    points = run.stdout.lines()[1..].map(row => row.split(',').list())
    messages = run.stderr.lines().filter(message => not message.starts_with("warning"))
    rejected = messages[..messages.size - 1].map(message => {
      message.words().get(1)?.to_int() else panic("a rejection names its line")
    })

    rows = lines[1..].count(line => not line.is_blank())
    travel = points.count(point => point[0] == "travel")
    stops = points.filter(point => point[0] == "stop")
    in_stops = stops.sum(point => point[5].to_int() else panic("it's a count"))
    distance = if points.last() is some(point) { point[6] } else { "0.0" }
    expect travel + in_stops + rejected.size == rows
    expect messages[messages.size - 1].replace(",", "")
      == "{rows.with_noun("fix", "fixes")}: {travel} travel {in_stops} in "
        + "{stops.size.with_noun("stop", "stops")} {rejected.size} rejected; {distance} m"

    for index, line in lines {
      times_rejected = rejected.count(number => number == index + 1)
      if index == 0 or line.is_blank() {
        expect times_rejected == 0
      } else if line.contains("north") {
        expect times_rejected == 1
      } else {
        expect times_rejected <= 1
      }
    }

    // The warning has its own test, which says exactly when it comes.
    has_warned = run.stderr.contains("warning")
    if has_warned { expect run.stderr.count("out of order") > 30 }
    expect run.exit_code == if entries.has(:damaged) or has_warned { 1 } else { 0 }
  })
}

test "the help describes --spacing, and gives the default reach" with scenarios {
  with_tool(() => {
    help = run_command("--help")
    expect help.exit_code == 0 and help.stderr == ""
    expect help.stdout.contains("--spacing METERS")
    expect help.stdout.contains("the van may be, 20 if left out")
  })
}
