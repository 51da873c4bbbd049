// Runs the whole command with --boxes.
import server/scenarios { CommandResult, run_command, write_file }
import ../logs { Entries, log_of, moment, with_header }
import ../main { mailbox, two_fixes, with_tool }

const example_boxes: [u8] = embed "../../examples/boxes.csv"
const boxes_header = "box,status,visits,seconds,arrival,distance_m,lat,lon\n"

// Reports on this list, and expects these rows. Standard error is as it is without the list, and
// then has this summary.
fn expect_report(
  list: Str,
  rows: Str,
  expected: Str,
  summary: Str,
  options: Str = "",
  exit_code: Int = 0,
) {
  input = with_header(rows)
  with_tool(() => {
    write_file("boxes.csv", "{list}\n")
    expect run_command("--boxes boxes.csv {options}", input: input) == CommandResult {
      exit_code,
      stdout: "{boxes_header}{expected}\n",
      stderr: "{run_command("", input: input).stderr}{summary}\n",
    }
  })
}

test "README.md's example of a report" with scenarios {
  with_tool(() => {
    write_file("mailbox.csv", mailbox)
    write_file("boxes.csv", example_boxes)
    run = run_command("mailbox.csv --boxes boxes.csv")
    expect run.stdout == """
      {boxes_header}Oak 10,passed,0,0,2027-01-07T09:00:05Z,71.0,44.9999000,-93.0010000
      Oak 12,served,1,10,2027-01-07T09:00:10Z,118.3,44.9999500,-93.0000000
      Oak 14,served,1,10,2027-01-07T09:00:10Z,118.3,44.9999500,-92.9999000
      Elm 1,missed,0,0,,,45.0030000,-93.0000000

      """
    expect run.stderr.ends_with("\n4 boxes: 2 served, 1 passed, 1 missed; 0 unlisted stops\n")
  })
}

test "a box is served, one is passed and one is missed, and a stop is unlisted" with scenarios {
  list = """
    box,lat,lon
    Side Road 1,45.0035993,-92.9961952
    Oak 12,44.9999550,-92.9974634
    Oak 14,44.9999550,-92.9960683
    """
  rows = """
    2027-01-07T09:00:00Z,45.0000000,-93.0000000
    2027-01-07T09:00:10Z,45.0000000,-92.9987317
    2027-01-07T09:00:20Z,45.0000000,-92.9974634
    2027-01-07T09:00:30Z,45.0000000,-92.9974634
    2027-01-07T09:00:45Z,45.0000000,-92.9974634
    2027-01-07T09:00:55Z,45.0000000,-92.9961952
    2027-01-07T09:01:05Z,45.0000000,-92.9949269
    2027-01-07T09:01:15Z,45.0000000,-92.9936586
    2027-01-07T09:01:25Z,45.0000000,-92.9936586
    2027-01-07T09:01:55Z,45.0000000,-92.9936586
    2027-01-07T09:02:05Z,45.0000000,-92.9923903
    """
  expected = """
    Side Road 1,missed,0,0,,,45.0035993,-92.9961952
    Oak 12,served,1,25,2027-01-07T09:00:20Z,200.0,44.9999550,-92.9974634
    Oak 14,passed,0,0,2027-01-07T09:00:55Z,300.0,44.9999550,-92.9960683
    ,unlisted,1,40,2027-01-07T09:01:15Z,500.0,45.0000000,-92.9936586
    """
  summary = "3 boxes: 1 served, 1 passed, 1 missed; 1 unlisted stop"
  expect_report(list, rows, expected, summary)
}

test "neighbors share each stop's seconds, and a name is quoted where CSV needs it" with scenarios {
  list = """
    Longitude,note,BOX,LAT
    -92.998681,dog, Oak 3 ,44.999964

    -92.9987317,,"Lee, ""Red"" barn",44.999964
    -92.9987317,,Oak 1,44.999964
    -92.9984146,,Oak 9,45.0
    """
  rows = """
    2027-01-07T09:00:00Z,45.0000000,-93.0000000
    2027-01-07T09:00:10Z,45.0000000,-92.9987317
    2027-01-07T09:00:20Z,45.0000000,-92.9987317
    2027-01-07T09:00:30Z,45.0000000,-92.9987317
    2027-01-07T09:00:40Z,45.0000000,-92.9974634
    2027-01-07T09:00:50Z,45.0000000,-92.9961952
    2027-01-07T09:01:00Z,45.0000000,-92.9974634
    2027-01-07T09:01:10Z,45.0000000,-92.9985415
    2027-01-07T09:01:20Z,45.0000000,-92.9985415
    2027-01-07T09:01:23Z,45.0000000,-92.9985415
    2027-01-07T09:01:33Z,45.0000000,-93.0000000
    """
  expected = """
    Oak 3,served,2,11,2027-01-07T09:00:10Z,100.0,44.9999640,-92.9986810
    "Lee, ""Red"" barn",served,2,10,2027-01-07T09:00:10Z,100.0,44.9999640,-92.9987317
    Oak 1,served,2,9,2027-01-07T09:00:10Z,100.0,44.9999640,-92.9987317
    Oak 9,served,1,3,2027-01-07T09:01:10Z,485.0,45.0000000,-92.9984146
    """
  summary = "4 boxes: 4 served, 0 passed, 0 missed; 0 unlisted stops"
  expect_report(list, rows, expected, summary)
}

test "a leg passes a box, but a rejected leap doesn't" with scenarios {
  list = """
    box,lat,lon
    between,45.0001710,-92.9987317
    too wide,45.0001890,-92.9987317
    under the leap,45.0269950,-92.9949269
    across the leap,45.0000000,-92.9923903
    past the end,45.0000000,-92.9844635
    at the start,45.0000000,-93.0001268
    """
  rows = """
    2027-01-07T09:00:00Z,45.0000000,-93.0000000
    2027-01-07T09:00:10Z,45.0000000,-92.9974634
    2027-01-07T09:00:20Z,45.0000000,-92.9949269
    2027-01-07T09:00:30Z,45.0269950,-92.9949269
    2027-01-07T09:00:40Z,45.0000000,-92.9898537
    2027-01-07T09:00:50Z,45.0000000,-92.9873172
    2027-01-07T09:01:00Z,45.0000000,-92.9847806
    """
  expected = """
    between,passed,0,0,2027-01-07T09:00:10Z,200.0,45.0001710,-92.9987317
    too wide,missed,0,0,,,45.0001890,-92.9987317
    under the leap,missed,0,0,,,45.0269950,-92.9949269
    across the leap,passed,0,0,2027-01-07T09:00:40Z,800.0,45.0000000,-92.9923903
    past the end,missed,0,0,,,45.0000000,-92.9844635
    at the start,passed,0,0,2027-01-07T09:00:00Z,0.0,45.0000000,-93.0001268
    """
  summary = "6 boxes: 0 served, 3 passed, 3 missed; 0 unlisted stops"
  expect_report(list, rows, expected, summary)
}

test "the leg between two segments passes no box" with scenarios {
  list = """
    box,lat,lon
    before,45.0000450,-92.9987317
    in the gap,45.0000000,-92.9923903
    after,45.0000000,-92.9861757
    """
  rows = """
    2027-01-07T09:00:00Z,45.0000000,-93.0000000
    2027-01-07T09:00:10Z,45.0000000,-92.9987317
    2027-01-07T09:00:25Z,45.0000000,-92.9987317
    2027-01-08T10:00:00Z,45.0000000,-92.9860489
    2027-01-08T10:00:10Z,45.0000000,-92.9847806
    2027-01-08T10:00:20Z,45.0000000,-92.9835123
    """
  expected = """
    before,served,1,15,2027-01-07T09:00:10Z,100.0,45.0000450,-92.9987317
    in the gap,missed,0,0,,,45.0000000,-92.9923903
    after,passed,0,0,2027-01-08T10:00:00Z,100.0,45.0000000,-92.9861757
    """
  summary = "3 boxes: 1 served, 1 passed, 1 missed; 0 unlisted stops"
  expect_report(list, rows, expected, summary)
}

test "a stop serves from where it's drawn, within --reach" with scenarios {
  list = """
    box,lat,lon
    mailbox,44.9999730,-92.9987317
    porch,45.0008368,-92.9987317
    gate,45.0007199,-92.9987317
    """
  rows = """
    2027-01-07T09:00:00Z,45.0000000,-93.0000000
    2027-01-07T09:00:10Z,45.0000000,-92.9987317
    2027-01-07T09:00:20Z,45.0000000,-92.9987317
    2027-01-07T09:00:30Z,45.0000000,-92.9987317
    2027-01-07T09:00:40Z,45.0003599,-92.9987317
    2027-01-07T09:00:50Z,45.0007199,-92.9987317
    2027-01-07T09:01:00Z,45.0007199,-92.9987317
    2027-01-07T09:01:10Z,45.0007199,-92.9987317
    2027-01-07T09:01:15Z,45.0008098,-92.9987317
    2027-01-07T09:01:25Z,45.0003599,-92.9987317
    2027-01-07T09:01:35Z,45.0000000,-92.9987317
    2027-01-07T09:01:45Z,45.0000000,-92.9974634
    """
  expected = """
    mailbox,served,1,20,2027-01-07T09:00:10Z,100.0,44.9999730,-92.9987317
    porch,served,1,25,2027-01-07T09:00:50Z,190.0,45.0008368,-92.9987317
    gate,passed,0,0,2027-01-07T09:00:50Z,190.0,45.0007199,-92.9987317
    """
  summary = "3 boxes: 2 served, 1 passed, 0 missed; 0 unlisted stops"
  expect_report(list, rows, expected, summary, options: "--reach 5")
}

test "--reach is 20 by default, and exactly that far is within reach" with scenarios {
  list = "box,lat,lon\nat 20.000,0.0001808,0.0000051\nat 20.001,0.0001808,0.0000054"
  expected = """
    at 20.000,passed,0,0,2027-01-07T09:00:00Z,0.0,0.0001808,0.0000051
    at 20.001,missed,0,0,,,0.0001808,0.0000054
    """
  summary = "2 boxes: 0 served, 1 passed, 1 missed; 0 unlisted stops"
  expect_report(list, "2027-01-07T09:00:00Z,0,0", expected, summary)
}

test "with an empty list, a stop is unlisted, and an unreadable row still exits with 1"
    with scenarios {
  list = """
    box,lat,lon
    """
  rows = """
    2027-01-07T09:00:00Z,45.0000000,-93.0000000
    2027-01-07T09:00:10Z,45.0000000,-92.9987317
    2027-01-07T09:00:15Z,45.0000000,-92.9987317
    2027-01-07T09:00:22.9Z,45.0000000,-92.9987317
    noon,45,-93
    2027-01-07T09:00:32Z,45.0000000,-92.9974634
    2027-01-07T09:00:42Z,45.0000000,-92.9961952
    """
  expected = """
    ,unlisted,1,12,2027-01-07T09:00:10Z,100.0,45.0000000,-92.9987317
    """
  summary = "0 boxes: 0 served, 0 passed, 0 missed; 1 unlisted stop"
  expect_report(list, rows, expected, summary, exit_code: 1)
}

test "an empty track misses its one box, in a list with a byte-order mark" with scenarios {
  summary = "1 box: 0 served, 0 passed, 1 missed; 0 unlisted stops"
  expected = "Peña =1,missed,0,0,,,45.0000000,-93.0000000"
  expect_report("\u{feff}box,lat,lon\nPeña =1,45,-93", "", expected, summary)
}

fn cells_of(output: Str) -> List<List<Text>> {
  output.lines()[1..].map(row => row.split(',').map(cell => copy cell))
}

// The boxes are on the road of `log_of`, or just beyond its end, and one is where it leaps to.
test "the report has each box once, and its seconds add up to the printed track's stops" (
  entries: Entries,
  norths: List<u8>,
) with scenarios {
  var list = "box,lat,lon\nfield,46,-93\n"
  for at, north in norths { list.add("{at},45.{Int(north).zero_pad(4)},-93\n") }
  input = log_of(entries)
  with_tool(() => {
    write_file("boxes.csv", list)
    plain = run_command("", input: input)
    run = run_command("--boxes boxes.csv", input: input)
    expect run.exit_code == plain.exit_code
    expect run.stderr.starts_with(plain.stderr)
    expect run.stderr.lines().size == plain.stderr.lines().size + 1

    (points, rows) = (cells_of(plain.stdout), cells_of(run.stdout))
    names = cells_of(list).map(box => box[0])
    expect rows[..names.size].map(row => row[0]) == names
    expect rows[names.size..].all(row => row[0] == "" and row[1] == "unlisted")
    expect rows.sum(row => row[3].to_int() else panic("it's a count"))
      == points.sum(point => (moment(point[2]) - moment(point[1])).seconds())
    expect (rows[0][1] == "missed") == points.all(point => point[3] != "46.0000000")
  })
}

test "a list that can't be used exits with 2, and prints no report" with scenarios {
  (list, message) = each(
    (
      "box,lat,lon\nOak 1,45,-93\n\nOak 2,45,-92.999\nOak 1 ,45,-92.998\n",
      "line 5: an earlier row has the same name",
    ),
    ("box,lat,lon\r\n ,45,-93\r\n", "line 2: the name is empty"),
    ("box,lat,lon\nOak 1,91,-93", "line 2: the latitude isn't a number from -90 to 90"),
    ("name,lat,lon\n", "can't use the header: no column is named box"),
    ("", "there's no header"),
  )
  with_tool(() => {
    write_file("boxes.csv", list)
    expect run_command("--boxes boxes.csv", input: two_fixes)
      == CommandResult { exit_code: 2, stderr: "tidy-track: \"boxes.csv\": {message}\n" }
  })
}

test "so does a list that's missing, or a track that can't be used" with scenarios {
  with_tool(() => {
    missing = CommandResult { exit_code: 2, stderr: "tidy-track: \"x\": no such file or folder\n" }
    write_file("boxes.csv", "box,lat,lon\nOak 1,45,-93\n")
    expect run_command("in --boxes x") == missing
    expect run_command("x --boxes boxes.csv") == missing
    expect run_command("--boxes boxes.csv", input: "time,lon\n")
      == CommandResult { ..run_command("", input: "time,lon\n"), stdout: "" }
  })
}

test "--reach needs --boxes, and has to be more than 0" with scenarios {
  with_tool(() => {
    run = run_command("--reach {each(10, 20)}", input: two_fixes)
    expect run.exit_code == 2 and run.stdout == "" and run.stderr.contains("needs --boxes")

    write_file("boxes.csv", "box,lat,lon\n")
    for wrong in ["0", "-1", "far"] {
      refused = run_command("in --boxes boxes.csv --reach {wrong}")
      expect refused.exit_code == 2 and refused.stdout == ""
    }
  })
}
