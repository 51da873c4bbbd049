// These tests run the real main on a simulated machine.
import server/scenarios { CommandResult, run_command, start_command, write_file }
import ./logs { Entries, drive, log_of, moment, rows_at, with_header }

const two_fixes = "time,lat,lon\n2027-01-07T09:00:00Z,45,-93\n2027-01-07T09:00:10Z,45.001,-93\n"
const mailbox: [u8] = embed "../examples/mailbox.csv"
const example_boxes: [u8] = embed "../examples/boxes.csv"

fn with_tool(scene: fn()) {
  scenarios.run(main, autostart: false, files: [("in", two_fixes)], scene)
}

test "it reads a file or standard input" with scenarios {
  expected = CommandResult {
    stdout: """
      kind,arrival,departure,lat,lon,fixes,distance_m,segment
      travel,2027-01-07T09:00:00Z,2027-01-07T09:00:00Z,45.0000000,-93.0000000,1,0.0,1
      travel,2027-01-07T09:00:10Z,2027-01-07T09:00:10Z,45.0010000,-93.0000000,1,111.1,1

      """,
    stderr: "2 fixes: 2 travel, 0 in 0 stops, 0 rejected; 111.1 m\n",
  }

  with_tool(() => {
    expect run_command("in") == expected
    expect run_command("", input: two_fixes) == expected
    expect run_command("-", input: two_fixes.replace("\n", "\r\n")) == expected
  })
}

test "an unreadable row is reported, and the rest are still cleaned" with scenarios {
  with_tool(() => {
    run = run_command("", input: two_fixes.replace("lon\n", "lon\nnoon,45,-93\n"))
    expect run.exit_code == 1
    expect run.stdout == run_command("in").stdout
    expect run.stderr
      == "line 2 rejected: the time isn't like 2027-01-07T09:30:00Z\n"
        + "3 fixes: 2 travel, 0 in 0 stops, 1 rejected; 111.1 m\n"
  })
}

test "input that can't be used exits with 2" with scenarios {
  with_tool(() => {
    expect run_command("x")
      == CommandResult { exit_code: 2, stderr: "tidy-track: \"x\": no such file or folder\n" }

    run = run_command("", input: "time,lon\n")
    expect run.exit_code == 2
    expect run.stderr == "tidy-track: can't use the header: no column is named lat or latitude\n"
  })
}

test "a reader that goes away ends the tool with 141" with scenarios {
  with_tool(() => {
    process = start_command("in")
    process.close_output()
    expect process.wait_for_exit(1m) == 141
  })
}

test "--max-speed says what's a jump" with scenarios {
  with_tool(() => {
    expect run_command("in --max-speed 41") == run_command("in")
    expect run_command("in --max-speed 40").stderr
      .starts_with("line 3 rejected: an impossible jump\n")
    expect run_command("in --max-speed 0").exit_code == 2
  })
}

test "a mailbox, a leap and a driveway" with scenarios {
  with_tool(() => {
    write_file("mailbox.csv", mailbox)
    expect run_command("mailbox.csv") == CommandResult {
      stdout: """
        kind,arrival,departure,lat,lon,fixes,distance_m,segment
        travel,2027-01-07T09:00:00Z,2027-01-07T09:00:00Z,45.0000000,-93.0015000,1,0.0,1
        travel,2027-01-07T09:00:05Z,2027-01-07T09:00:05Z,45.0000000,-93.0006000,1,71.0,1
        stop,2027-01-07T09:00:10Z,2027-01-07T09:00:30Z,45.0000000,-93.0000000,4,118.3,1
        travel,2027-01-07T09:00:35Z,2027-01-07T09:00:35Z,45.0002500,-93.0000000,1,146.1,1
        travel,2027-01-07T09:00:40Z,2027-01-07T09:00:40Z,45.0005000,-93.0000000,1,173.8,1
        travel,2027-01-07T09:00:45Z,2027-01-07T09:00:45Z,45.0002500,-93.0000000,1,201.6,1
        travel,2027-01-07T09:00:50Z,2027-01-07T09:00:50Z,45.0000000,-93.0000000,1,229.4,1
        travel,2027-01-07T09:00:55Z,2027-01-07T09:00:55Z,45.0000000,-92.9993000,1,284.6,1

        """,
      stderr: """
        line 7 rejected: an impossible jump
        12 fixes: 7 travel, 4 in 1 stop, 1 rejected; 284.6 m

        """,
    }
  })
}

test "--radius and --min-stop say what's a stop" with scenarios {
  with_tool(() => {
    write_file("mailbox.csv", mailbox)
    expect run_command("mailbox.csv --radius 1.5").stderr.contains("0 in 0 stops")
    expect run_command("mailbox.csv --min-stop 1m").stderr.contains("0 in 0 stops")
    for wrong in ["--radius 0", "--radius -1", "--min-stop 0s", "--lookahead 1"] {
      expect run_command("mailbox.csv {wrong}").exit_code == 2
    }
  })
}

test "an empty input is an empty track" with scenarios {
  with_tool(() => {
    expect run_command("", input: each("", "time,lat,lon\n")) == CommandResult {
      stdout: "kind,arrival,departure,lat,lon,fixes,distance_m,segment\n",
      stderr: "0 fixes: 0 travel, 0 in 0 stops, 0 rejected; 0.0 m\n",
    }
  })
}

test "the leap to a new segment adds no distance" with scenarios {
  input = with_header(rows_at("0,0 ".repeat(4) + "45,0 ".repeat(4)))
  with_tool(() => {
    run = run_command("--lookahead 3", input: input)
    expect run.stdout.ends_with(",45.0000000,0.0000000,1,0.0,2\n")
    expect run.stderr == "8 fixes: 8 travel, 0 in 0 stops, 0 rejected; 0.0 m\n"
  })
}

test "a wait on a turning loop is drawn at the porch" with scenarios {
  places = """
    45.00000,-93.00000 45.00000,-93.00000 45.00000,-93.00000 45.00025,-93.00000
    45.00050,-93.00000 45.00062,-92.99987 45.00072,-92.99991 45.00075,-93.00000
    45.00075,-93.00000 45.00075,-93.00000 45.00075,-93.00000 45.00067,-93.00014
    45.00059,-93.00011 45.00050,-93.00000 45.00025,-93.00000 45.00000,-93.00000
    """
  points = """
    stop,2027-01-07T09:00:00Z,2027-01-07T09:00:10Z,45.0000000,-93.0000000,3,0.0,1
    travel,2027-01-07T09:00:15Z,2027-01-07T09:00:15Z,45.0002500,-93.0000000,1,27.8,1
    travel,2027-01-07T09:00:20Z,2027-01-07T09:00:20Z,45.0005000,-93.0000000,1,55.6,1
    travel,2027-01-07T09:00:25Z,2027-01-07T09:00:25Z,45.0006200,-92.9998700,1,72.4,1
    stop,2027-01-07T09:00:30Z,2027-01-07T09:00:55Z,45.0007500,-93.0000000,6,90.1,1
    travel,2027-01-07T09:01:00Z,2027-01-07T09:01:00Z,45.0005900,-93.0001100,1,109.9,1
    travel,2027-01-07T09:01:05Z,2027-01-07T09:01:05Z,45.0005000,-93.0000000,1,123.1,1
    travel,2027-01-07T09:01:10Z,2027-01-07T09:01:10Z,45.0002500,-93.0000000,1,150.9,1
    travel,2027-01-07T09:01:15Z,2027-01-07T09:01:15Z,45.0000000,-93.0000000,1,178.7,1
    """
  summary = "16 fixes: 7 travel, 9 in 2 stops, 0 rejected; 178.7 m"
  expect_cleaned(rows_at(places, 5s), points, summary)
}

test "so is one on a loop that's driven the other way" with scenarios {
  places = """
    45.00000,-93.00000 45.00000,-93.00000 45.00000,-93.00000 45.00025,-93.00000
    45.00050,-93.00000 45.00062,-93.00013 45.00072,-93.00009 45.00075,-93.00000
    45.00075,-93.00000 45.00075,-93.00000 45.00075,-93.00000 45.00076,-93.00001
    45.00075,-93.00000 45.00067,-92.99986 45.00059,-92.99989 45.00050,-93.00000
    45.00025,-93.00000 45.00000,-93.00000 45.00000,-93.00000 45.00000,-93.00000
    """
  points = """
    stop,2027-01-07T09:00:00Z,2027-01-07T09:00:10Z,45.0000000,-93.0000000,3,0.0,1
    travel,2027-01-07T09:00:15Z,2027-01-07T09:00:15Z,45.0002500,-93.0000000,1,27.8,1
    travel,2027-01-07T09:00:20Z,2027-01-07T09:00:20Z,45.0005000,-93.0000000,1,55.6,1
    travel,2027-01-07T09:00:25Z,2027-01-07T09:00:25Z,45.0006200,-93.0001300,1,72.4,1
    stop,2027-01-07T09:00:30Z,2027-01-07T09:01:05Z,45.0007600,-93.0000100,8,90.6,1
    travel,2027-01-07T09:01:10Z,2027-01-07T09:01:10Z,45.0005900,-92.9998900,1,111.7,1
    travel,2027-01-07T09:01:15Z,2027-01-07T09:01:15Z,45.0005000,-93.0000000,1,125.0,1
    travel,2027-01-07T09:01:20Z,2027-01-07T09:01:20Z,45.0002500,-93.0000000,1,152.7,1
    stop,2027-01-07T09:01:25Z,2027-01-07T09:01:35Z,45.0000000,-93.0000000,3,180.5,1
    """
  summary = "20 fixes: 6 travel, 14 in 3 stops, 0 rejected; 180.5 m"
  expect_cleaned(rows_at(places, 5s), points, summary)
}

test "a wait to one side of a loop is drawn at the loop's far end" with scenarios {
  places = """
    45.00000,-93.00000 45.00000,-93.00000 45.00000,-93.00000 45.00025,-93.00000
    45.00050,-93.00000 45.00057,-92.99991 45.00071,-92.99987 45.00071,-92.99987
    45.00071,-92.99987 45.00071,-92.99987 45.00076,-93.00000 45.00069,-93.00012
    45.00059,-93.00011 45.00050,-93.00000 45.00025,-93.00000 45.00000,-93.00000
    """
  points = """
    stop,2027-01-07T09:00:00Z,2027-01-07T09:00:10Z,45.0000000,-93.0000000,3,0.0,1
    travel,2027-01-07T09:00:15Z,2027-01-07T09:00:15Z,45.0002500,-93.0000000,1,27.8,1
    travel,2027-01-07T09:00:20Z,2027-01-07T09:00:20Z,45.0005000,-93.0000000,1,55.6,1
    travel,2027-01-07T09:00:25Z,2027-01-07T09:00:25Z,45.0005700,-92.9999100,1,66.1,1
    stop,2027-01-07T09:00:30Z,2027-01-07T09:00:50Z,45.0007600,-93.0000000,5,88.4,1
    travel,2027-01-07T09:00:55Z,2027-01-07T09:00:55Z,45.0006900,-93.0001200,1,100.6,1
    travel,2027-01-07T09:01:00Z,2027-01-07T09:01:00Z,45.0005900,-93.0001100,1,111.8,1
    travel,2027-01-07T09:01:05Z,2027-01-07T09:01:05Z,45.0005000,-93.0000000,1,125.0,1
    travel,2027-01-07T09:01:10Z,2027-01-07T09:01:10Z,45.0002500,-93.0000000,1,152.8,1
    travel,2027-01-07T09:01:15Z,2027-01-07T09:01:15Z,45.0000000,-93.0000000,1,180.6,1
    """
  summary = "16 fixes: 8 travel, 8 in 2 stops, 0 rejected; 180.6 m"
  expect_cleaned(rows_at(places, 5s), points, summary)
}

test "a wait on a straight driveway is drawn at its farthest fix" with scenarios {
  places = """
    45.00000,-93.00000 45.00000,-93.00000 45.00000,-93.00000 45.00025,-93.00000
    45.00050,-93.00000 45.00075,-93.00000 45.00075,-93.00000 45.00075,-93.00000
    45.00077,-92.99999 45.00075,-93.00000 45.00050,-93.00000 45.00025,-93.00000
    45.00000,-93.00000
    """
  points = """
    stop,2027-01-07T09:00:00Z,2027-01-07T09:00:10Z,45.0000000,-93.0000000,3,0.0,1
    travel,2027-01-07T09:00:15Z,2027-01-07T09:00:15Z,45.0002500,-93.0000000,1,27.8,1
    travel,2027-01-07T09:00:20Z,2027-01-07T09:00:20Z,45.0005000,-93.0000000,1,55.6,1
    stop,2027-01-07T09:00:25Z,2027-01-07T09:00:45Z,45.0007700,-92.9999900,5,85.6,1
    travel,2027-01-07T09:00:50Z,2027-01-07T09:00:50Z,45.0005000,-93.0000000,1,115.6,1
    travel,2027-01-07T09:00:55Z,2027-01-07T09:00:55Z,45.0002500,-93.0000000,1,143.4,1
    travel,2027-01-07T09:01:00Z,2027-01-07T09:01:00Z,45.0000000,-93.0000000,1,171.2,1
    """
  summary = "13 fixes: 5 travel, 8 in 2 stops, 0 rejected; 171.2 m"
  expect_cleaned(rows_at(places, 5s), points, summary)
}

test "a mailbox on a straight road is drawn at its center" with scenarios {
  places = """
    45.00000,-93.00120 45.00000,-93.00060 45.00000,-93.00000 45.00000,-93.00000
    45.00000,-93.00000 45.00002,-92.99996 45.00000,-93.00000 45.00000,-92.99940
    45.00000,-92.99880
    """
  points = """
    travel,2027-01-07T09:00:00Z,2027-01-07T09:00:00Z,45.0000000,-93.0012000,1,0.0,1
    travel,2027-01-07T09:00:05Z,2027-01-07T09:00:05Z,45.0000000,-93.0006000,1,47.3,1
    stop,2027-01-07T09:00:10Z,2027-01-07T09:00:30Z,45.0000000,-93.0000000,5,94.6,1
    travel,2027-01-07T09:00:35Z,2027-01-07T09:00:35Z,45.0000000,-92.9994000,1,141.9,1
    travel,2027-01-07T09:00:40Z,2027-01-07T09:00:40Z,45.0000000,-92.9988000,1,189.2,1
    """
  summary = "9 fixes: 4 travel, 5 in 1 stop, 0 rejected; 189.2 m"
  expect_cleaned(rows_at(places, 5s), points, summary)
}

test "a loop that's entered from the open road keeps its far end" with scenarios {
  places = """
    45.00000,-93.00120 45.00000,-93.00060 45.00000,-93.00000 45.00020,-93.00000
    45.00040,-93.00000 45.00055,-93.00000 45.00063,-92.99990 45.00070,-92.99994
    45.00075,-93.00000 45.00075,-93.00000 45.00075,-93.00000 45.00075,-93.00000
    45.00072,-93.00004 45.00065,-93.00011 45.00055,-93.00000 45.00040,-93.00000
    45.00020,-93.00000 45.00000,-93.00000 45.00000,-92.99940
    """
  points = """
    travel,2027-01-07T09:00:00Z,2027-01-07T09:00:00Z,45.0000000,-93.0012000,1,0.0,1
    travel,2027-01-07T09:00:05Z,2027-01-07T09:00:05Z,45.0000000,-93.0006000,1,47.3,1
    travel,2027-01-07T09:00:10Z,2027-01-07T09:00:10Z,45.0000000,-93.0000000,1,94.6,1
    travel,2027-01-07T09:00:15Z,2027-01-07T09:00:15Z,45.0002000,-93.0000000,1,116.8,1
    travel,2027-01-07T09:00:20Z,2027-01-07T09:00:20Z,45.0004000,-93.0000000,1,139.1,1
    travel,2027-01-07T09:00:25Z,2027-01-07T09:00:25Z,45.0005500,-93.0000000,1,155.7,1
    travel,2027-01-07T09:00:30Z,2027-01-07T09:00:30Z,45.0006300,-92.9999000,1,167.6,1
    stop,2027-01-07T09:00:35Z,2027-01-07T09:01:05Z,45.0007500,-93.0000000,7,183.1,1
    travel,2027-01-07T09:01:10Z,2027-01-07T09:01:10Z,45.0005500,-93.0000000,1,205.3,1
    travel,2027-01-07T09:01:15Z,2027-01-07T09:01:15Z,45.0004000,-93.0000000,1,222.0,1
    travel,2027-01-07T09:01:20Z,2027-01-07T09:01:20Z,45.0002000,-93.0000000,1,244.2,1
    travel,2027-01-07T09:01:25Z,2027-01-07T09:01:25Z,45.0000000,-93.0000000,1,266.5,1
    travel,2027-01-07T09:01:30Z,2027-01-07T09:01:30Z,45.0000000,-92.9994000,1,313.8,1
    """
  summary = "19 fixes: 12 travel, 7 in 1 stop, 0 rejected; 313.8 m"
  expect_cleaned(rows_at(places, 5s), points, summary)
}

test "the summary adds up the printed points and rejections, and each row is in one" (
  entries: Entries,
) with scenarios {
  input = log_of(entries)
  lines = input.lines()
  with_tool(() => {
    run = run_command("", input: input)
    points = run.stdout.lines()[1..].map(row => row.split(',').list())
    messages = run.stderr.lines().filter(message => not message.starts_with("warning"))
    rejected = messages[..messages.size - 1].map(message => {
      message.words().get(1)?.to_int() else panic("a rejection names its line")
    })

    rows = lines[1..].count(line => not line.is_blank())
    travel = points.count(point => point[0] == "travel")
    stops = points.filter(point => point[0] == "stop")
    in_stops = stops.sum(point => point[5].to_int() else panic("it's a count"))
    distance = if points.last() is some(point) { point[6] } else { "0.0" }
    expect travel + in_stops + rejected.size == rows
    expect messages[messages.size - 1].replace(",", "")
      == "{rows.with_noun("fix", "fixes")}: {travel} travel {in_stops} in "
        + "{stops.size.with_noun("stop", "stops")} {rejected.size} rejected; {distance} m"

    for index, line in lines {
      times_rejected = rejected.count(number => number == index + 1)
      if index == 0 or line.is_blank() {
        expect times_rejected == 0
      } else if line.contains("north") {
        expect times_rejected == 1
      } else {
        expect times_rejected <= 1
      }
    }

    // The warning has its own test, which says exactly when it comes.
    has_warned = run.stderr.contains("warning")
    if has_warned { expect run.stderr.count("out of order") > 30 }
    expect run.exit_code == if entries.has(:damaged) or has_warned { 1 } else { 0 }
  })
}

test "a byte-order mark before the header is skipped" with scenarios {
  with_tool(() => {
    expect run_command("", input: "\u{feff}{two_fixes}") == run_command("in")
  })
}

// Cleans these rows, and expects these points and these lines on standard error.
fn expect_cleaned(rows: Str, points: Str, messages: Str, options: Str = "", exit_code: Int = 0) {
  with_tool(() => {
    expect run_command(options, input: with_header(rows)) == CommandResult {
      exit_code,
      stdout: "kind,arrival,departure,lat,lon,fixes,distance_m,segment\n{points}\n",
      stderr: "{messages}\n",
    }
  })
}

test "a cold start that's dated 1980 adds no distance" with scenarios {
  rows = """
    1980-01-06T00:00:00Z,0.00000,0.00000
    2027-01-07T09:00:00Z,45.00000,-93.00000
    2027-01-07T09:00:05Z,45.00000,-92.99900
    2027-01-07T09:00:10Z,45.00000,-92.99800
    """
  points = """
    travel,1980-01-06T00:00:00Z,1980-01-06T00:00:00Z,0.0000000,0.0000000,1,0.0,1
    travel,2027-01-07T09:00:00Z,2027-01-07T09:00:00Z,45.0000000,-93.0000000,1,0.0,2
    travel,2027-01-07T09:00:05Z,2027-01-07T09:00:05Z,45.0000000,-92.9990000,1,78.8,2
    travel,2027-01-07T09:00:10Z,2027-01-07T09:00:10Z,45.0000000,-92.9980000,1,157.7,2
    """
  expect_cleaned(rows, points, "4 fixes: 4 travel, 0 in 0 stops, 0 rejected; 157.7 m")
}

test "a stop spans a gap of 24 hours, but not a second more" with scenarios {
  rows = """
    2027-01-07T09:00:00Z,45.00000,-93.00000
    2027-01-07T09:00:10Z,45.00000,-93.00000
    2027-01-08T09:00:10Z,45.00000,-93.00000
    2027-01-09T09:00:11Z,45.00000,-93.00000
    2027-01-09T09:00:21Z,45.00000,-93.00000
    2027-01-09T09:00:26Z,45.00000,-92.99900
    """
  points = """
    stop,2027-01-07T09:00:00Z,2027-01-08T09:00:10Z,45.0000000,-93.0000000,3,0.0,1
    stop,2027-01-09T09:00:11Z,2027-01-09T09:00:21Z,45.0000000,-93.0000000,2,0.0,2
    travel,2027-01-09T09:00:26Z,2027-01-09T09:00:26Z,45.0000000,-92.9990000,1,78.8,2
    """
  expect_cleaned(rows, points, "6 fixes: 1 travel, 5 in 2 stops, 0 rejected; 78.8 m")
}

fn rejected(first_line: Int, count: Size, reason: Str) -> Text {
  List.filled_by(count, i => "line {first_line + i} rejected: {reason}\n").join("")
}

test "a tracker that sticks in a field for 19 fixes leaves the van parked" with scenarios {
  parked = "45,-93 ".repeat(30)
  expect_cleaned(
    rows_at(parked + "45.0009,-93 ".repeat(19) + parked),
    "stop,2027-01-07T09:00:00Z,2027-01-07T09:01:18Z,45.0000000,-93.0000000,60,0.0,1",
    rejected(32, 19, "an impossible jump") + "79 fixes: 0 travel, 60 in 1 stop, 19 rejected; 0.0 m",
  )
}

test "so does one that sticks for a whole lookahead, but a leap and a drive back is a trip"
    with scenarios {
  parked = "45,-93 ".repeat(6)
  stuck = "45.00045,-93 ".repeat(6)
  trip = "45,-92.9995 45,-92.9994 45,-92.9993 45,-92.9995 45,-92.9997 "
  rows = rows_at(parked + parked + stuck + parked + trip + parked + parked)
  points = """
    stop,2027-01-07T09:00:00Z,2027-01-07T09:00:23Z,45.0000000,-93.0000000,18,0.0,1
    travel,2027-01-07T09:00:25Z,2027-01-07T09:00:25Z,45.0000000,-92.9994000,1,47.3,1
    travel,2027-01-07T09:00:26Z,2027-01-07T09:00:26Z,45.0000000,-92.9993000,1,55.2,1
    travel,2027-01-07T09:00:27Z,2027-01-07T09:00:27Z,45.0000000,-92.9995000,1,71.0,1
    travel,2027-01-07T09:00:28Z,2027-01-07T09:00:28Z,45.0000000,-92.9997000,1,86.7,1
    stop,2027-01-07T09:00:29Z,2027-01-07T09:00:40Z,45.0000000,-93.0000000,12,110.4,1
    """
  messages = rejected(14, 6, "an impossible jump")
    + rejected(26, 1, "an impossible jump")
    + "41 fixes: 4 travel, 30 in 2 stops, 7 rejected; 110.4 m"
  expect_cleaned(rows, points, messages, options: "--lookahead 6")
}

test "a clock that's ahead for a whole lookahead gets a warning, and exits with 1" with scenarios {
  rows = """
    2027-01-07T09:00:00Z,45.00000,-93.00000
    2027-01-07T09:00:05Z,45.00000,-92.99900
    2027-01-07T09:00:10Z,45.00000,-92.99800
    2027-01-07T10:00:15Z,45.00000,-92.99700
    2027-01-07T10:00:20Z,45.00000,-92.99600
    2027-01-07T10:00:25Z,45.00000,-92.99500
    2027-01-07T10:00:30Z,45.00000,-92.99400
    2027-01-07T10:00:35Z,45.00000,-92.99300
    2027-01-07T09:00:40Z,45.00000,-92.99200
    2027-01-07T09:00:45Z,45.00000,-92.99100
    2027-01-07T09:00:50Z,45.00000,-92.99000
    2027-01-07T09:00:55Z,45.00000,-92.98900
    """
  points = """
    travel,2027-01-07T09:00:00Z,2027-01-07T09:00:00Z,45.0000000,-93.0000000,1,0.0,1
    travel,2027-01-07T09:00:05Z,2027-01-07T09:00:05Z,45.0000000,-92.9990000,1,78.8,1
    travel,2027-01-07T09:00:10Z,2027-01-07T09:00:10Z,45.0000000,-92.9980000,1,157.7,1
    travel,2027-01-07T10:00:15Z,2027-01-07T10:00:15Z,45.0000000,-92.9970000,1,236.5,1
    travel,2027-01-07T10:00:20Z,2027-01-07T10:00:20Z,45.0000000,-92.9960000,1,315.4,1
    travel,2027-01-07T10:00:25Z,2027-01-07T10:00:25Z,45.0000000,-92.9950000,1,394.2,1
    travel,2027-01-07T10:00:30Z,2027-01-07T10:00:30Z,45.0000000,-92.9940000,1,473.1,1
    travel,2027-01-07T10:00:35Z,2027-01-07T10:00:35Z,45.0000000,-92.9930000,1,551.9,1
    """
  messages = rejected(10, 4, "its time is out of order")
    + "warning: the clock went back at line 10, so part of the track may be missing\n"
    + "12 fixes: 8 travel, 0 in 0 stops, 4 rejected; 551.9 m"
  expect_cleaned(rows, points, messages, options: "--lookahead 3", exit_code: 1)
}

test "it warns and exits with 1 just when over a lookahead of fixes in a row are out of order" (
  entries: Entries,
) with scenarios {
  lookahead = each(2, 5)
  input = log_of(entries)
  lines = input.lines()
  with_tool(() => {
    run = run_command("--lookahead {lookahead}", input: input)
    messages = run.stderr.lines()
    fix_lines =
      List.filled_by(lines.size, i => i + 1).filter(line => lines[line - 1].contains("Z,4"))
    is_late = fix_lines.map(line => messages.has("line {line} rejected: its time is out of order"))
    start = List
      .filled_by(is_late.size, i => is_late[i..].first_items(lookahead + 1))
      .find(List.filled(lookahead + 1, true))

    warnings = messages.filter(message => message.starts_with("warning"))
    if start is some(i) {
      expect warnings == [
        "warning: the clock went back at line {fix_lines[i]}, so part of the track may be missing",
      ]
      expect messages[messages.size - 2] == warnings[0]
      expect run.exit_code == 1
    } else {
      expect warnings == []
      expect run.exit_code == if entries.has(:damaged) { 1 } else { 0 }
    }
  })
}

test "two misdated rows at the end don't cost the three good ones before them" with scenarios {
  rows = """
    2027-01-07T09:00:00Z,45.00000,-93.00000
    2027-01-07T09:00:05Z,45.00000,-92.99900
    2027-01-07T09:00:10Z,45.00000,-92.99800
    2027-01-07T08:00:15Z,45.00000,-92.99700
    2027-01-07T08:00:20Z,45.00000,-92.99600
    """
  points = """
    travel,2027-01-07T09:00:00Z,2027-01-07T09:00:00Z,45.0000000,-93.0000000,1,0.0,1
    travel,2027-01-07T09:00:05Z,2027-01-07T09:00:05Z,45.0000000,-92.9990000,1,78.8,1
    travel,2027-01-07T09:00:10Z,2027-01-07T09:00:10Z,45.0000000,-92.9980000,1,157.7,1
    """
  messages = rejected(5, 2, "its time is out of order")
    + "5 fixes: 3 travel, 0 in 0 stops, 2 rejected; 157.7 m"
  expect_cleaned(rows, points, messages)
}

test "two fixes that the van couldn't have reached don't cost the one after a gap" with scenarios {
  rows = """
    2027-01-07T09:00:00Z,45.00000,-93.00000
    2027-01-07T09:00:05Z,45.00000,-92.99940
    2027-01-07T09:01:05Z,45.00000,-92.99200
    2027-01-07T09:01:10Z,45.04500,-92.99140
    2027-01-07T09:01:15Z,45.04500,-92.99080
    """
  points = """
    travel,2027-01-07T09:00:00Z,2027-01-07T09:00:00Z,45.0000000,-93.0000000,1,0.0,1
    travel,2027-01-07T09:00:05Z,2027-01-07T09:00:05Z,45.0000000,-92.9994000,1,47.3,1
    travel,2027-01-07T09:01:05Z,2027-01-07T09:01:05Z,45.0000000,-92.9920000,1,630.8,1
    """
  messages =
    rejected(5, 2, "an impossible jump") + "5 fixes: 3 travel, 0 in 0 stops, 2 rejected; 630.8 m"
  expect_cleaned(rows, points, messages)
}

test "a leap of two fixes doesn't outvote the two good ones around it" with scenarios {
  rows = """
    2027-01-07T09:00:00Z,45.00000,-93.00000
    2027-01-07T09:01:00Z,45.00000,-92.98900
    2027-01-07T09:01:01Z,45.00900,-92.98880
    2027-01-07T09:01:02Z,45.00900,-92.98860
    2027-01-07T09:01:03Z,45.00000,-92.98840
    """
  points = """
    travel,2027-01-07T09:00:00Z,2027-01-07T09:00:00Z,45.0000000,-93.0000000,1,0.0,1
    travel,2027-01-07T09:01:00Z,2027-01-07T09:01:00Z,45.0000000,-92.9890000,1,867.3,1
    travel,2027-01-07T09:01:03Z,2027-01-07T09:01:03Z,45.0000000,-92.9884000,1,914.6,1
    """
  messages =
    rejected(4, 2, "an impossible jump") + "5 fixes: 3 travel, 0 in 0 stops, 2 rejected; 914.6 m"
  expect_cleaned(rows, points, messages)
}

const boxes_header = "box,status,visits,seconds,arrival,distance_m,lat,lon\n"

// Reports on this list, and expects these rows. Standard error is as it is without the list, and
// then has this summary.
fn expect_report(
  list: Str,
  rows: Str,
  expected: Str,
  summary: Str,
  options: Str = "",
  exit_code: Int = 0,
) {
  input = with_header(rows)
  with_tool(() => {
    write_file("boxes.csv", "{list}\n")
    expect run_command("--boxes boxes.csv {options}", input: input) == CommandResult {
      exit_code,
      stdout: "{boxes_header}{expected}\n",
      stderr: "{run_command("", input: input).stderr}{summary}\n",
    }
  })
}

test "a box is served, one is passed and one is missed, and a stop is unlisted" with scenarios {
  list = """
    box,lat,lon
    Side Road 1,45.0035993,-92.9961952
    Oak 12,44.9999550,-92.9974634
    Oak 14,44.9999550,-92.9960683
    """
  rows = """
    2027-01-07T09:00:00Z,45.0000000,-93.0000000
    2027-01-07T09:00:10Z,45.0000000,-92.9987317
    2027-01-07T09:00:20Z,45.0000000,-92.9974634
    2027-01-07T09:00:30Z,45.0000000,-92.9974634
    2027-01-07T09:00:45Z,45.0000000,-92.9974634
    2027-01-07T09:00:55Z,45.0000000,-92.9961952
    2027-01-07T09:01:05Z,45.0000000,-92.9949269
    2027-01-07T09:01:15Z,45.0000000,-92.9936586
    2027-01-07T09:01:25Z,45.0000000,-92.9936586
    2027-01-07T09:01:55Z,45.0000000,-92.9936586
    2027-01-07T09:02:05Z,45.0000000,-92.9923903
    """
  expected = """
    Side Road 1,missed,0,0,,,45.0035993,-92.9961952
    Oak 12,served,1,25,2027-01-07T09:00:20Z,200.0,44.9999550,-92.9974634
    Oak 14,passed,0,0,2027-01-07T09:00:55Z,300.0,44.9999550,-92.9960683
    ,unlisted,1,40,2027-01-07T09:01:15Z,500.0,45.0000000,-92.9936586
    """
  summary = "3 boxes: 1 served, 1 passed, 1 missed; 1 unlisted stop"
  expect_report(list, rows, expected, summary)
}

test "neighbors share each stop's seconds, and a name is quoted where CSV needs it" with scenarios {
  list = """
    Longitude,note,BOX,LAT
    -92.998681,dog, Oak 3 ,44.999964

    -92.9987317,,"Lee, ""Red"" barn",44.999964
    -92.9987317,,Oak 1,44.999964
    -92.9984146,,Oak 9,45.0
    """
  rows = """
    2027-01-07T09:00:00Z,45.0000000,-93.0000000
    2027-01-07T09:00:10Z,45.0000000,-92.9987317
    2027-01-07T09:00:20Z,45.0000000,-92.9987317
    2027-01-07T09:00:30Z,45.0000000,-92.9987317
    2027-01-07T09:00:40Z,45.0000000,-92.9974634
    2027-01-07T09:00:50Z,45.0000000,-92.9961952
    2027-01-07T09:01:00Z,45.0000000,-92.9974634
    2027-01-07T09:01:10Z,45.0000000,-92.9985415
    2027-01-07T09:01:20Z,45.0000000,-92.9985415
    2027-01-07T09:01:23Z,45.0000000,-92.9985415
    2027-01-07T09:01:33Z,45.0000000,-93.0000000
    """
  expected = """
    Oak 3,served,2,11,2027-01-07T09:00:10Z,100.0,44.9999640,-92.9986810
    "Lee, ""Red"" barn",served,2,10,2027-01-07T09:00:10Z,100.0,44.9999640,-92.9987317
    Oak 1,served,2,9,2027-01-07T09:00:10Z,100.0,44.9999640,-92.9987317
    Oak 9,served,1,3,2027-01-07T09:01:10Z,485.0,45.0000000,-92.9984146
    """
  summary = "4 boxes: 4 served, 0 passed, 0 missed; 0 unlisted stops"
  expect_report(list, rows, expected, summary)
}

test "a leg passes a box, but a rejected leap doesn't" with scenarios {
  list = """
    box,lat,lon
    between,45.0001710,-92.9987317
    too wide,45.0001890,-92.9987317
    under the leap,45.0269950,-92.9949269
    across the leap,45.0000000,-92.9923903
    past the end,45.0000000,-92.9844635
    at the start,45.0000000,-93.0001268
    """
  rows = """
    2027-01-07T09:00:00Z,45.0000000,-93.0000000
    2027-01-07T09:00:10Z,45.0000000,-92.9974634
    2027-01-07T09:00:20Z,45.0000000,-92.9949269
    2027-01-07T09:00:30Z,45.0269950,-92.9949269
    2027-01-07T09:00:40Z,45.0000000,-92.9898537
    2027-01-07T09:00:50Z,45.0000000,-92.9873172
    2027-01-07T09:01:00Z,45.0000000,-92.9847806
    """
  expected = """
    between,passed,0,0,2027-01-07T09:00:10Z,200.0,45.0001710,-92.9987317
    too wide,missed,0,0,,,45.0001890,-92.9987317
    under the leap,missed,0,0,,,45.0269950,-92.9949269
    across the leap,passed,0,0,2027-01-07T09:00:40Z,800.0,45.0000000,-92.9923903
    past the end,missed,0,0,,,45.0000000,-92.9844635
    at the start,passed,0,0,2027-01-07T09:00:00Z,0.0,45.0000000,-93.0001268
    """
  summary = "6 boxes: 0 served, 3 passed, 3 missed; 0 unlisted stops"
  expect_report(list, rows, expected, summary)
}

test "the leg between two segments passes no box" with scenarios {
  list = """
    box,lat,lon
    before,45.0000450,-92.9987317
    in the gap,45.0000000,-92.9923903
    after,45.0000000,-92.9861757
    """
  rows = """
    2027-01-07T09:00:00Z,45.0000000,-93.0000000
    2027-01-07T09:00:10Z,45.0000000,-92.9987317
    2027-01-07T09:00:25Z,45.0000000,-92.9987317
    2027-01-08T10:00:00Z,45.0000000,-92.9860489
    2027-01-08T10:00:10Z,45.0000000,-92.9847806
    2027-01-08T10:00:20Z,45.0000000,-92.9835123
    """
  expected = """
    before,served,1,15,2027-01-07T09:00:10Z,100.0,45.0000450,-92.9987317
    in the gap,missed,0,0,,,45.0000000,-92.9923903
    after,passed,0,0,2027-01-08T10:00:00Z,100.0,45.0000000,-92.9861757
    """
  summary = "3 boxes: 1 served, 1 passed, 1 missed; 0 unlisted stops"
  expect_report(list, rows, expected, summary)
}

test "a stop serves from where it's drawn, within --reach" with scenarios {
  list = """
    box,lat,lon
    mailbox,44.9999730,-92.9987317
    porch,45.0008368,-92.9987317
    gate,45.0007199,-92.9987317
    """
  rows = """
    2027-01-07T09:00:00Z,45.0000000,-93.0000000
    2027-01-07T09:00:10Z,45.0000000,-92.9987317
    2027-01-07T09:00:20Z,45.0000000,-92.9987317
    2027-01-07T09:00:30Z,45.0000000,-92.9987317
    2027-01-07T09:00:40Z,45.0003599,-92.9987317
    2027-01-07T09:00:50Z,45.0007199,-92.9987317
    2027-01-07T09:01:00Z,45.0007199,-92.9987317
    2027-01-07T09:01:10Z,45.0007199,-92.9987317
    2027-01-07T09:01:15Z,45.0008098,-92.9987317
    2027-01-07T09:01:25Z,45.0003599,-92.9987317
    2027-01-07T09:01:35Z,45.0000000,-92.9987317
    2027-01-07T09:01:45Z,45.0000000,-92.9974634
    """
  expected = """
    mailbox,served,1,20,2027-01-07T09:00:10Z,100.0,44.9999730,-92.9987317
    porch,served,1,25,2027-01-07T09:00:50Z,190.0,45.0008368,-92.9987317
    gate,passed,0,0,2027-01-07T09:00:50Z,190.0,45.0007199,-92.9987317
    """
  summary = "3 boxes: 2 served, 1 passed, 0 missed; 0 unlisted stops"
  expect_report(list, rows, expected, summary, options: "--reach 5")
}

test "with an empty list, a stop is unlisted, and an unreadable row still exits with 1"
    with scenarios {
  list = """
    box,lat,lon
    """
  rows = """
    2027-01-07T09:00:00Z,45.0000000,-93.0000000
    2027-01-07T09:00:10Z,45.0000000,-92.9987317
    2027-01-07T09:00:15Z,45.0000000,-92.9987317
    2027-01-07T09:00:22.9Z,45.0000000,-92.9987317
    noon,45,-93
    2027-01-07T09:00:32Z,45.0000000,-92.9974634
    2027-01-07T09:00:42Z,45.0000000,-92.9961952
    """
  expected = """
    ,unlisted,1,12,2027-01-07T09:00:10Z,100.0,45.0000000,-92.9987317
    """
  summary = "0 boxes: 0 served, 0 passed, 0 missed; 1 unlisted stop"
  expect_report(list, rows, expected, summary, exit_code: 1)
}

test "a list that can't be used exits with 2, and prints no report" with scenarios {
  (list, message) = each(
    (
      "box,lat,lon\nOak 1,45,-93\n\nOak 2,45,-92.999\nOak 1 ,45,-92.998\n",
      "line 5: an earlier row has the same name",
    ),
    ("box,lat,lon\r\n ,45,-93\r\n", "line 2: the name is empty"),
    ("box,lat,lon\nOak 1,91,-93", "line 2: the latitude isn't a number from -90 to 90"),
    ("name,lat,lon\n", "can't use the header: no column is named box"),
    ("", "there's no header"),
  )
  with_tool(() => {
    write_file("boxes.csv", list)
    expect run_command("--boxes boxes.csv", input: two_fixes)
      == CommandResult { exit_code: 2, stderr: "tidy-track: \"boxes.csv\": {message}\n" }
  })
}

test "so does a list that's missing, or a track that can't be used" with scenarios {
  with_tool(() => {
    missing = CommandResult { exit_code: 2, stderr: "tidy-track: \"x\": no such file or folder\n" }
    write_file("boxes.csv", "box,lat,lon\nOak 1,45,-93\n")
    expect run_command("in --boxes x") == missing
    expect run_command("x --boxes boxes.csv") == missing
    expect run_command("--boxes boxes.csv", input: "time,lon\n")
      == CommandResult { ..run_command("", input: "time,lon\n"), stdout: "" }
  })
}

test "--reach needs --boxes, and has to be more than 0" with scenarios {
  with_tool(() => {
    run = run_command("--reach {each(10, 20)}", input: two_fixes)
    expect run.exit_code == 2 and run.stdout == "" and run.stderr.contains("needs --boxes")

    write_file("boxes.csv", "box,lat,lon\n")
    for wrong in ["0", "-1", "far"] {
      refused = run_command("in --boxes boxes.csv --reach {wrong}")
      expect refused.exit_code == 2 and refused.stdout == ""
    }
  })
}

test "--reach is 20 by default, and exactly that far is within reach" with scenarios {
  list = "box,lat,lon\nat 20.000,0.0001808,0.0000051\nat 20.001,0.0001808,0.0000054"
  expected = """
    at 20.000,passed,0,0,2027-01-07T09:00:00Z,0.0,0.0001808,0.0000051
    at 20.001,missed,0,0,,,0.0001808,0.0000054
    """
  summary = "2 boxes: 0 served, 1 passed, 1 missed; 0 unlisted stops"
  expect_report(list, "2027-01-07T09:00:00Z,0,0", expected, summary)
}

test "an empty track misses its one box, in a list with a byte-order mark" with scenarios {
  summary = "1 box: 0 served, 0 passed, 1 missed; 0 unlisted stops"
  expected = "Peña =1,missed,0,0,,,45.0000000,-93.0000000"
  expect_report("\u{feff}box,lat,lon\nPeña =1,45,-93", "", expected, summary)
}

fn cells_of(output: Str) -> List<List<Text>> {
  output.lines()[1..].map(row => row.split(',').map(cell => copy cell))
}

// The boxes are on the road of `log_of`, or just beyond its end, and one is where it leaps to.
test "the report has each box once, and its seconds add up to the printed track's stops" (
  entries: Entries,
  norths: List<u8>,
) with scenarios {
  var list = "box,lat,lon\nfield,46,-93\n"
  for at, north in norths { list.add("{at},45.{Int(north).zero_pad(4)},-93\n") }
  input = log_of(entries)
  with_tool(() => {
    write_file("boxes.csv", list)
    plain = run_command("", input: input)
    run = run_command("--boxes boxes.csv", input: input)
    expect run.exit_code == plain.exit_code
    expect run.stderr.starts_with(plain.stderr)
    expect run.stderr.lines().size == plain.stderr.lines().size + 1

    (points, rows) = (cells_of(plain.stdout), cells_of(run.stdout))
    names = cells_of(list).map(box => box[0])
    expect rows[..names.size].map(row => row[0]) == names
    expect rows[names.size..].all(row => row[0] == "" and row[1] == "unlisted")
    expect rows.sum(row => row[3].to_int() else panic("it's a count"))
      == points.sum(point => (moment(point[2]) - moment(point[1])).seconds())
    expect (rows[0][1] == "missed") == points.all(point => point[3] != "46.0000000")
  })
}

test "README.md's example of a report" with scenarios {
  with_tool(() => {
    write_file("mailbox.csv", mailbox)
    write_file("boxes.csv", example_boxes)
    run = run_command("mailbox.csv --boxes boxes.csv")
    expect run.stdout == """
      {boxes_header}Oak 10,passed,0,0,2027-01-07T09:00:05Z,71.0,44.9999000,-93.0010000
      Oak 12,served,1,10,2027-01-07T09:00:10Z,118.3,44.9999500,-93.0000000
      Oak 14,served,1,10,2027-01-07T09:00:10Z,118.3,44.9999500,-92.9999000
      Elm 1,missed,0,0,,,45.0030000,-93.0000000

      """
    expect run.stderr.ends_with("\n4 boxes: 2 served, 1 passed, 1 missed; 0 unlisted stops\n")
  })
}

test "--spacing leaves out travel that's too close to the last row" with scenarios {
  rows = """
    2027-01-07T09:00:00Z,45.0000000,-93.0000000
    2027-01-07T09:00:02Z,45.0002000,-93.0000000
    2027-01-07T09:00:04Z,45.0004000,-93.0000000
    2027-01-07T09:00:06Z,45.0006000,-93.0000000
    2027-01-07T09:00:08Z,45.0008000,-93.0000000
    2027-01-07T09:00:10Z,45.0010000,-93.0000000
    2027-01-07T09:00:12Z,45.0012000,-93.0000000
    2027-01-07T09:00:14Z,45.0014000,-93.0000000
    2027-01-07T09:00:16Z,45.0016000,-93.0000000
    """
  points = """
    travel,2027-01-07T09:00:00Z,2027-01-07T09:00:00Z,45.0000000,-93.0000000,1,0.0,1
    travel,2027-01-07T09:00:06Z,2027-01-07T09:00:06Z,45.0006000,-93.0000000,1,66.7,1
    travel,2027-01-07T09:00:12Z,2027-01-07T09:00:12Z,45.0012000,-93.0000000,1,133.4,1
    travel,2027-01-07T09:00:16Z,2027-01-07T09:00:16Z,45.0016000,-93.0000000,1,177.8,1
    """
  summary = "9 fixes: 9 travel, 0 in 0 stops, 0 rejected; 177.8 m"
  expect_cleaned(rows, points, summary, "--spacing 50")
}

test "the spacing is measured from a stop too, which is printed however close it is"
    with scenarios {
  rows = """
    2027-01-07T09:00:00Z,45.0000000,-93.0000000
    2027-01-07T09:00:02Z,45.0002000,-93.0000000
    2027-01-07T09:00:04Z,45.0004000,-93.0000000
    2027-01-07T09:00:06Z,45.0006000,-93.0000000
    2027-01-07T09:00:08Z,45.0008000,-93.0000000
    2027-01-07T09:00:13Z,45.0008000,-93.0000000
    2027-01-07T09:00:18Z,45.0008000,-93.0000000
    2027-01-07T09:00:28Z,45.0008000,-93.0000000
    2027-01-07T09:00:30Z,45.0010000,-93.0000000
    2027-01-07T09:00:32Z,45.0012000,-93.0000000
    2027-01-07T09:00:34Z,45.0014000,-93.0000000
    2027-01-07T09:00:36Z,45.0016000,-93.0000000
    2027-01-07T09:00:38Z,45.0018000,-93.0000000
    """
  points = """
    travel,2027-01-07T09:00:00Z,2027-01-07T09:00:00Z,45.0000000,-93.0000000,1,0.0,1
    travel,2027-01-07T09:00:06Z,2027-01-07T09:00:06Z,45.0006000,-93.0000000,1,66.7,1
    stop,2027-01-07T09:00:08Z,2027-01-07T09:00:28Z,45.0008000,-93.0000000,4,88.9,1
    travel,2027-01-07T09:00:34Z,2027-01-07T09:00:34Z,45.0014000,-93.0000000,1,155.6,1
    travel,2027-01-07T09:00:38Z,2027-01-07T09:00:38Z,45.0018000,-93.0000000,1,200.0,1
    """
  summary = "13 fixes: 9 travel, 4 in 1 stop, 0 rejected; 200.0 m"
  expect_cleaned(rows, points, summary, "--spacing 50")
}

test "the spacing is a straight line, and the distance is still the full track's" with scenarios {
  rows = """
    2027-01-07T09:00:00Z,45.0000000,-93.0000000
    2027-01-07T09:00:02Z,45.0002000,-93.0000000
    2027-01-07T09:00:04Z,45.0004000,-93.0000000
    2027-01-07T09:00:06Z,45.0004000,-92.9997000
    2027-01-07T09:00:08Z,45.0004000,-92.9994000
    2027-01-07T09:00:10Z,45.0004000,-92.9991000
    2027-01-07T09:00:12Z,45.0004000,-92.9988000
    2027-01-07T09:00:14Z,45.0004000,-92.9985000
    """
  points = """
    travel,2027-01-07T09:00:00Z,2027-01-07T09:00:00Z,45.0000000,-93.0000000,1,0.0,1
    travel,2027-01-07T09:00:08Z,2027-01-07T09:00:08Z,45.0004000,-92.9994000,1,91.8,1
    travel,2027-01-07T09:00:14Z,2027-01-07T09:00:14Z,45.0004000,-92.9985000,1,162.7,1
    """
  summary = "8 fixes: 8 travel, 0 in 0 stops, 0 rejected; 162.7 m"
  expect_cleaned(rows, points, summary, "--spacing 60")
}

test "a point that's exactly the spacing away is printed" with scenarios {
  rows = """
    2027-01-07T09:00:00Z,45.0000000,-93.0000000
    2027-01-07T09:00:02Z,45.0002000,-93.0000000
    2027-01-07T09:00:04Z,45.0004000,-93.0000000
    2027-01-07T09:00:06Z,45.0006000,-93.0000000
    2027-01-07T09:00:08Z,45.0007000,-93.0000000
    """
  points = """
    travel,2027-01-07T09:00:00Z,2027-01-07T09:00:00Z,45.0000000,-93.0000000,1,0.0,1
    travel,2027-01-07T09:00:04Z,2027-01-07T09:00:04Z,45.0004000,-93.0000000,1,44.5,1
    travel,2027-01-07T09:00:08Z,2027-01-07T09:00:08Z,45.0007000,-93.0000000,1,77.8,1
    """
  summary = "5 fixes: 5 travel, 0 in 0 stops, 0 rejected; 77.8 m"
  expect_cleaned(rows, points, summary, "--spacing 44.453")
}

test "the ends of each segment are printed, and the rejections and exit code are as before"
    with scenarios {
  rows = """
    2027-01-07T09:00:00Z,45.0000000,-93.0000000
    2027-01-07T09:00:02Z,45.0002000,-93.0000000
    2027-01-07T09:00:04Z,45.0004000,-93.0000000
    2027-01-07T09:00:05Z,45.0300000,-93.0000000
    2027-01-07T09:00:06Z,45.0006000,-93.0000000
    2027-01-07T09:00:08Z,45.0008000,-93.0000000
    2027-01-08T10:00:00Z,45.0010000,-93.0000000
    2027-01-08T10:00:02Z,45.0012000,-93.0000000
    oops,45,-93
    2027-01-08T10:00:04Z,45.0014000,-93.0000000
    2027-01-08T10:00:06Z,45.0016000,-93.0000000
    """
  points = """
    travel,2027-01-07T09:00:00Z,2027-01-07T09:00:00Z,45.0000000,-93.0000000,1,0.0,1
    travel,2027-01-07T09:00:08Z,2027-01-07T09:00:08Z,45.0008000,-93.0000000,1,88.9,1
    travel,2027-01-08T10:00:00Z,2027-01-08T10:00:00Z,45.0010000,-93.0000000,1,88.9,2
    travel,2027-01-08T10:00:06Z,2027-01-08T10:00:06Z,45.0016000,-93.0000000,1,155.6,2
    """
  messages = """
    line 10 rejected: the time isn't like 2027-01-07T09:30:00Z
    line 5 rejected: an impossible jump
    11 fixes: 9 travel, 0 in 0 stops, 2 rejected; 155.6 m
    """
  expect_cleaned(rows, points, messages, "--spacing 1000", exit_code: 1)
}

test "--spacing has to be more than 0, and is given to the millimeter" with scenarios {
  (wrong, message) = each(
    ("0", "more than 0"),
    ("-1", "more than 0"),
    ("far", "a number"),
    ("0.0001", "at most 3 decimal places"),
  )
  with_tool(() => {
    run = run_command("--spacing {wrong}", input: two_fixes)
    expect run.exit_code == 2 and run.stdout == ""
    expect run.stderr.contains("--spacing") and run.stderr.contains(message)
  })
}

test "--spacing can't be used with --boxes" with scenarios {
  with_tool(() => {
    write_file("boxes.csv", "box,lat,lon\nOak 10,45,-93\n")
    expect run_command("--spacing 50 --boxes boxes.csv", input: two_fixes) == CommandResult {
      exit_code: 2,
      stderr: "tidy-track: --spacing can't be used with --boxes (see --help)\n",
    }
  })
}

test "the help describes --spacing, and gives the default reach" with scenarios {
  with_tool(() => {
    help = run_command("--help")
    expect help.exit_code == 0 and help.stderr == ""
    expect help.stdout.contains("--spacing METERS")
    expect help.stdout.contains("the van may be, 20 if left out")
  })
}

test "a driveway keeps its turnaround, however close that is to the last row" with scenarios {
  with_tool(() => {
    write_file("mailbox.csv", mailbox)
    expect run_command("mailbox.csv --spacing 100") == CommandResult {
      stdout: """
        kind,arrival,departure,lat,lon,fixes,distance_m,segment
        travel,2027-01-07T09:00:00Z,2027-01-07T09:00:00Z,45.0000000,-93.0015000,1,0.0,1
        stop,2027-01-07T09:00:10Z,2027-01-07T09:00:30Z,45.0000000,-93.0000000,4,118.3,1
        travel,2027-01-07T09:00:40Z,2027-01-07T09:00:40Z,45.0005000,-93.0000000,1,173.8,1
        travel,2027-01-07T09:00:55Z,2027-01-07T09:00:55Z,45.0000000,-92.9993000,1,284.6,1

        """,
      stderr: run_command("mailbox.csv").stderr,
    }
  })
}

test "--spacing prints some of the full track's rows, with every stop, and changes nothing else" (
  entries: Entries,
) with scenarios {
  input = log_of(entries)
  with_tool(() => {
    full = run_command("", input: input)
    run = run_command("--spacing 40", input: input)
    rows = run.stdout.lines()
    expect run == CommandResult { ..full, stdout: run.stdout }
    expect rows
      == full.stdout.lines().filter(row => not row.starts_with("travel,") or rows.has(row))
    expect rows.last() == full.stdout.lines().last()
  })
}

test "--radius says how far a trip has to go for that" with scenarios {
  rows = rows_at("45,-93 45.0002,-93 45,-93 45,-93.0003")
  (radius, is_kept) = each((22, true), (23, false))
  with_tool(() => {
    run = run_command("--spacing 100 --radius {radius}", input: with_header(rows))
    expect run.stdout.contains("45.0002000") == is_kept
  })
}

test "a bad fix that comes soon after a good one doesn't cost the stops before it" with scenarios {
  (lookahead, start, lead, bad_east, bad_north, tail) =
    each((30, "09:00:00", 0, -50, 0, 19), (60, "08:56:40", 20, -40, 60, 39))
  legs = [
    (lead + 3, 10, 100, 0),
    (3, 10, 0, 0),
    (2, 10, 0, 50),
    (3, 10, 0, 0),
    (2, 10, 0, -50),
    (3, 10, 100, 0),
    (1, 1, bad_east, bad_north),
    (1, 9, 100 - bad_east, -bad_north),
    (tail, 10, 100, 0),
  ]
  expected = """
    Road,served,1,30,2027-01-07T09:00:30Z,{100 * lead + 300}.0,44.9999550,-92.9961952
    Porch,served,1,30,2027-01-07T09:01:20Z,{100 * lead + 400}.0,45.0009718,-92.9961952
    """
  list = "box,lat,lon\nRoad,44.9999550,-92.9961952\nPorch,45.0009718,-92.9961952"
  rows = drive(legs, -100 * lead, "2027-01-07T{start}Z")
  with_tool(() => {
    write_file("boxes.csv", list)
    run = run_command("--boxes boxes.csv --lookahead {lookahead}", input: with_header(rows))
    expect run.exit_code == 0 and run.stdout == "{boxes_header}{expected}\n"
    expect run.stderr.count("an impossible jump") == 1
    expect run.stderr.ends_with("2 boxes: 2 served, 0 passed, 0 missed; 0 unlisted stops\n")
  })
}

test "--spacing keeps the tip of a driveway that's a little longer than the radius" with scenarios {
  legs = [(14, 1, 11, 0), (1, 1, 3, 5), (2, 1, 0, 7), (2, 1, 0, -8), (1, 1, 7, -3), (14, 1, 11, 0)]
  points = """
    travel,2027-01-07T09:00:00Z,2027-01-07T09:00:00Z,45.0000000,-93.0000000,1,0.0,1
    travel,2027-01-07T09:00:10Z,2027-01-07T09:00:10Z,45.0000000,-92.9986049,1,110.0,1
    travel,2027-01-07T09:00:17Z,2027-01-07T09:00:17Z,45.0001710,-92.9980088,1,173.8,1
    travel,2027-01-07T09:00:29Z,2027-01-07T09:00:29Z,45.0000000,-92.9966644,1,296.5,1
    travel,2027-01-07T09:00:34Z,2027-01-07T09:00:34Z,45.0000000,-92.9959669,1,351.5,1
    """
  summary = "35 fixes: 35 travel, 0 in 0 stops, 0 rejected; 351.5 m"
  expect_cleaned(drive(legs), points, summary, "--spacing 100")
}

test "and of one with a fix every three seconds" with scenarios {
  legs = [
    (8, 3, 35, 0),
    (1, 3, 6, 12),
    (1, 3, 0, 12),
    (1, 3, 0, -17),
    (1, 3, 24, -7),
    (6, 3, 35, 0),
  ]
  points = """
    travel,2027-01-07T09:00:00Z,2027-01-07T09:00:00Z,45.0000000,-93.0035512,1,0.0,1
    travel,2027-01-07T09:00:09Z,2027-01-07T09:00:09Z,45.0000000,-93.0022195,1,105.0,1
    travel,2027-01-07T09:00:18Z,2027-01-07T09:00:18Z,45.0000000,-93.0008878,1,210.0,1
    travel,2027-01-07T09:00:30Z,2027-01-07T09:00:30Z,45.0002160,-92.9999239,1,305.4,1
    travel,2027-01-07T09:00:45Z,2027-01-07T09:00:45Z,45.0000000,-92.9982878,1,452.4,1
    travel,2027-01-07T09:00:54Z,2027-01-07T09:00:54Z,45.0000000,-92.9969561,1,557.4,1
    """
  summary = "19 fixes: 19 travel, 0 in 0 stops, 0 rejected; 557.4 m"
  expect_cleaned(drive(legs, east: -280), points, summary, "--spacing 100")
}

test "--spacing keeps the far end of a loop, and the tip of a side drive on it" with scenarios {
  legs = [
    (15, 1, 11, 0),
    (5, 1, 0, 6),
    (5, 1, 5, 0),
    (5, 1, -5, 0),
    (10, 1, -2, 6),
    (10, 1, -3, -6),
    (5, 1, 5, -6),
    (20, 1, 11, 0),
  ]
  points = """
    travel,2027-01-07T09:00:00Z,2027-01-07T09:00:00Z,45.0000000,-93.0000000,1,0.0,1
    travel,2027-01-07T09:00:10Z,2027-01-07T09:00:10Z,45.0000000,-92.9986049,1,110.0,1
    travel,2027-01-07T09:00:25Z,2027-01-07T09:00:25Z,45.0002699,-92.9975903,1,220.0,1
    travel,2027-01-07T09:00:40Z,2027-01-07T09:00:40Z,45.0008098,-92.9981610,1,308.2,1
    travel,2027-01-07T09:01:00Z,2027-01-07T09:01:00Z,45.0000000,-92.9975269,1,469.4,1
    travel,2027-01-07T09:01:10Z,2027-01-07T09:01:10Z,45.0000000,-92.9961317,1,579.4,1
    travel,2027-01-07T09:01:15Z,2027-01-07T09:01:15Z,45.0000000,-92.9954342,1,634.4,1
    """
  summary = "76 fixes: 76 travel, 0 in 0 stops, 0 rejected; 634.4 m"
  expect_cleaned(drive(legs), points, summary, "--spacing 100")
}

test "a jump that's sent twice is rejected twice, and costs no good fix" with scenarios {
  // These fixes are 60 m behind the van, and the second is sent twice.
  behind = each(2, 3)
  input = drive([
    (9, 1, 20, 0),
    (1, 1, -40, 0),
    (1, 1, 20, 0),
    (1, 0, 0, 0),
    (behind - 2, 1, 20, 0),
    (1, 1, 80, 0),
    (20 - behind, 1, 20, 0),
  ])
  good = drive([(9, 1, 20, 0), (1, behind + 1, 20 * (behind + 1), 0), (20 - behind, 1, 20, 0)])
  with_tool(() => {
    expect run_command("", input: with_header(input)) == CommandResult {
      stdout: run_command("", input: with_header(good)).stdout,
      stderr: rejected(12, behind + 1, "an impossible jump")
        + "32 fixes: {31 - behind} travel, 0 in 0 stops, {behind + 1} rejected; 600.0 m\n",
    }
  })
}

test "a stop from three days earlier doesn't move today's porch" with scenarios {
  earlier = drive([(2, 10, 0, 0)], start: "2027-01-04T09:00:00Z")
  today = drive(
    [
      (8, 1, 25, 0),
      (4, 1, 10, 0),
      (4, 1, 0, 8),
      (1, 1, 3, 0),
      (20, 1, 0, 0),
      (1, 1, 4, -13),
      (3, 1, 0, -6),
      (11, 1, -25, 0),
    ],
    east: 10,
  )
  porch = "stop,2027-01-07T09:00:15Z,2027-01-07T09:00:38Z,45.0002879,-92.9967912,24,272.3,2"
  with_tool(() => {
    run = run_command("", input: with_header("{earlier}\n{today}"))
    expect run.stdout.lines().has(porch)
    expect run.stderr == "56 fixes: 29 travel, 27 in 2 stops, 0 rejected; 578.7 m\n"
  })
}

test "a stop ends with its segment, although the next one starts inside its radius" with scenarios {
  points = """
    stop,2027-01-07T09:00:00Z,2027-01-07T09:00:14Z,45.0000000,-93.0000000,15,0.0,1
    travel,2027-01-07T09:00:15Z,2027-01-07T09:00:15Z,45.0000000,-92.9998351,1,0.0,2
    travel,2027-01-07T09:00:16Z,2027-01-07T09:00:16Z,45.0000000,-92.9996956,1,11.0,2
    travel,2027-01-07T09:00:17Z,2027-01-07T09:00:17Z,45.0000000,-92.9995561,1,22.0,2
    travel,2027-01-07T09:00:18Z,2027-01-07T09:00:18Z,45.0000000,-92.9994166,1,33.0,2
    travel,2027-01-07T09:00:19Z,2027-01-07T09:00:19Z,45.0000000,-92.9992771,1,44.0,2
    travel,2027-01-07T09:00:20Z,2027-01-07T09:00:20Z,45.0000000,-92.9991376,1,55.0,2
    travel,2027-01-07T09:00:21Z,2027-01-07T09:00:21Z,45.0000000,-92.9989981,1,66.0,2
    travel,2027-01-07T09:00:22Z,2027-01-07T09:00:22Z,45.0000000,-92.9988585,1,77.0,2
    """
  expect_cleaned(
    drive([(14, 1, 0, 0), (1, 1, 13, 0), (7, 1, 11, 0)]),
    points,
    "23 fixes: 8 travel, 15 in 1 stop, 0 rejected; 77.0 m",
    "--radius 40 --max-speed 40 --lookahead 5",
  )
}
