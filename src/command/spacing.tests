// Runs the whole command with --spacing.
import server/scenarios { CommandResult, run_command, write_file }
import ../logs { Entries, drive, log_of, rows_at, with_header }
import ../main { expect_cleaned, mailbox, two_fixes, with_tool }

test "--spacing leaves out travel that's too close to the last row" with scenarios {
  rows = """
    2027-01-07T09:00:00Z,45.0000000,-93.0000000
    2027-01-07T09:00:02Z,45.0002000,-93.0000000
    2027-01-07T09:00:04Z,45.0004000,-93.0000000
    2027-01-07T09:00:06Z,45.0006000,-93.0000000
    2027-01-07T09:00:08Z,45.0008000,-93.0000000
    2027-01-07T09:00:10Z,45.0010000,-93.0000000
    2027-01-07T09:00:12Z,45.0012000,-93.0000000
    2027-01-07T09:00:14Z,45.0014000,-93.0000000
    2027-01-07T09:00:16Z,45.0016000,-93.0000000
    """
  points = """
    travel,2027-01-07T09:00:00Z,2027-01-07T09:00:00Z,45.0000000,-93.0000000,1,0.0,1
    travel,2027-01-07T09:00:06Z,2027-01-07T09:00:06Z,45.0006000,-93.0000000,1,66.7,1
    travel,2027-01-07T09:00:12Z,2027-01-07T09:00:12Z,45.0012000,-93.0000000,1,133.4,1
    travel,2027-01-07T09:00:16Z,2027-01-07T09:00:16Z,45.0016000,-93.0000000,1,177.8,1
    """
  summary = "9 fixes: 9 travel, 0 in 0 stops, 0 rejected; 177.8 m"
  expect_cleaned(rows, points, summary, "--spacing 50")
}

test "the spacing is measured from a stop too, which is printed however close it is"
    with scenarios {
  rows = """
    2027-01-07T09:00:00Z,45.0000000,-93.0000000
    2027-01-07T09:00:02Z,45.0002000,-93.0000000
    2027-01-07T09:00:04Z,45.0004000,-93.0000000
    2027-01-07T09:00:06Z,45.0006000,-93.0000000
    2027-01-07T09:00:08Z,45.0008000,-93.0000000
    2027-01-07T09:00:13Z,45.0008000,-93.0000000
    2027-01-07T09:00:18Z,45.0008000,-93.0000000
    2027-01-07T09:00:28Z,45.0008000,-93.0000000
    2027-01-07T09:00:30Z,45.0010000,-93.0000000
    2027-01-07T09:00:32Z,45.0012000,-93.0000000
    2027-01-07T09:00:34Z,45.0014000,-93.0000000
    2027-01-07T09:00:36Z,45.0016000,-93.0000000
    2027-01-07T09:00:38Z,45.0018000,-93.0000000
    """
  points = """
    travel,2027-01-07T09:00:00Z,2027-01-07T09:00:00Z,45.0000000,-93.0000000,1,0.0,1
    travel,2027-01-07T09:00:06Z,2027-01-07T09:00:06Z,45.0006000,-93.0000000,1,66.7,1
    stop,2027-01-07T09:00:08Z,2027-01-07T09:00:28Z,45.0008000,-93.0000000,4,88.9,1
    travel,2027-01-07T09:00:34Z,2027-01-07T09:00:34Z,45.0014000,-93.0000000,1,155.6,1
    travel,2027-01-07T09:00:38Z,2027-01-07T09:00:38Z,45.0018000,-93.0000000,1,200.0,1
    """
  summary = "13 fixes: 9 travel, 4 in 1 stop, 0 rejected; 200.0 m"
  expect_cleaned(rows, points, summary, "--spacing 50")
}

test "the spacing is a straight line, and the distance is still the full track's" with scenarios {
  rows = """
    2027-01-07T09:00:00Z,45.0000000,-93.0000000
    2027-01-07T09:00:02Z,45.0002000,-93.0000000
    2027-01-07T09:00:04Z,45.0004000,-93.0000000
    2027-01-07T09:00:06Z,45.0004000,-92.9997000
    2027-01-07T09:00:08Z,45.0004000,-92.9994000
    2027-01-07T09:00:10Z,45.0004000,-92.9991000
    2027-01-07T09:00:12Z,45.0004000,-92.9988000
    2027-01-07T09:00:14Z,45.0004000,-92.9985000
    """
  points = """
    travel,2027-01-07T09:00:00Z,2027-01-07T09:00:00Z,45.0000000,-93.0000000,1,0.0,1
    travel,2027-01-07T09:00:08Z,2027-01-07T09:00:08Z,45.0004000,-92.9994000,1,91.8,1
    travel,2027-01-07T09:00:14Z,2027-01-07T09:00:14Z,45.0004000,-92.9985000,1,162.7,1
    """
  summary = "8 fixes: 8 travel, 0 in 0 stops, 0 rejected; 162.7 m"
  expect_cleaned(rows, points, summary, "--spacing 60")
}

test "a point that's exactly the spacing away is printed" with scenarios {
  rows = """
    2027-01-07T09:00:00Z,45.0000000,-93.0000000
    2027-01-07T09:00:02Z,45.0002000,-93.0000000
    2027-01-07T09:00:04Z,45.0004000,-93.0000000
    2027-01-07T09:00:06Z,45.0006000,-93.0000000
    2027-01-07T09:00:08Z,45.0007000,-93.0000000
    """
  points = """
    travel,2027-01-07T09:00:00Z,2027-01-07T09:00:00Z,45.0000000,-93.0000000,1,0.0,1
    travel,2027-01-07T09:00:04Z,2027-01-07T09:00:04Z,45.0004000,-93.0000000,1,44.5,1
    travel,2027-01-07T09:00:08Z,2027-01-07T09:00:08Z,45.0007000,-93.0000000,1,77.8,1
    """
  summary = "5 fixes: 5 travel, 0 in 0 stops, 0 rejected; 77.8 m"
  expect_cleaned(rows, points, summary, "--spacing 44.453")
}

test "the ends of each segment are printed, and the rejections and exit code are as before"
    with scenarios {
  rows = """
    2027-01-07T09:00:00Z,45.0000000,-93.0000000
    2027-01-07T09:00:02Z,45.0002000,-93.0000000
    2027-01-07T09:00:04Z,45.0004000,-93.0000000
    2027-01-07T09:00:05Z,45.0300000,-93.0000000
    2027-01-07T09:00:06Z,45.0006000,-93.0000000
    2027-01-07T09:00:08Z,45.0008000,-93.0000000
    2027-01-08T10:00:00Z,45.0010000,-93.0000000
    2027-01-08T10:00:02Z,45.0012000,-93.0000000
    oops,45,-93
    2027-01-08T10:00:04Z,45.0014000,-93.0000000
    2027-01-08T10:00:06Z,45.0016000,-93.0000000
    """
  points = """
    travel,2027-01-07T09:00:00Z,2027-01-07T09:00:00Z,45.0000000,-93.0000000,1,0.0,1
    travel,2027-01-07T09:00:08Z,2027-01-07T09:00:08Z,45.0008000,-93.0000000,1,88.9,1
    travel,2027-01-08T10:00:00Z,2027-01-08T10:00:00Z,45.0010000,-93.0000000,1,88.9,2
    travel,2027-01-08T10:00:06Z,2027-01-08T10:00:06Z,45.0016000,-93.0000000,1,155.6,2
    """
  messages = """
    line 10 rejected: the time isn't like 2027-01-07T09:30:00Z
    line 5 rejected: an impossible jump
    11 fixes: 9 travel, 0 in 0 stops, 2 rejected; 155.6 m
    """
  expect_cleaned(rows, points, messages, "--spacing 1000", exit_code: 1)
}

test "--spacing prints some of the full track's rows, with every stop, and changes nothing else" (
  entries: Entries,
) with scenarios {
  input = log_of(entries)
  with_tool(() => {
    full = run_command("", input: input)
    run = run_command("--spacing 40", input: input)
    rows = run.stdout.lines()
    expect run == CommandResult { ..full, stdout: run.stdout }
    expect rows
      == full.stdout.lines().filter(row => not row.starts_with("travel,") or rows.has(row))
    expect rows.last() == full.stdout.lines().last()
  })
}

test "a driveway keeps its turnaround, however close that is to the last row" with scenarios {
  with_tool(() => {
    write_file("mailbox.csv", mailbox)
    expect run_command("mailbox.csv --spacing 100") == CommandResult {
      stdout: """
        kind,arrival,departure,lat,lon,fixes,distance_m,segment
        travel,2027-01-07T09:00:00Z,2027-01-07T09:00:00Z,45.0000000,-93.0015000,1,0.0,1
        stop,2027-01-07T09:00:10Z,2027-01-07T09:00:30Z,45.0000000,-93.0000000,4,118.3,1
        travel,2027-01-07T09:00:40Z,2027-01-07T09:00:40Z,45.0005000,-93.0000000,1,173.8,1
        travel,2027-01-07T09:00:55Z,2027-01-07T09:00:55Z,45.0000000,-92.9993000,1,284.6,1

        """,
      stderr: run_command("mailbox.csv").stderr,
    }
  })
}

test "--radius says how far a trip has to go to keep its far end" with scenarios {
  rows = rows_at("45,-93 45.0002,-93 45,-93 45,-93.0003")
  (radius, is_kept) = each((22, true), (23, false))
  with_tool(() => {
    run = run_command("--spacing 100 --radius {radius}", input: with_header(rows))
    expect run.stdout.contains("45.0002000") == is_kept
  })
}

test "--spacing keeps the tip of a driveway that's a little longer than the radius" with scenarios {
  legs = [(14, 1, 11, 0), (1, 1, 3, 5), (2, 1, 0, 7), (2, 1, 0, -8), (1, 1, 7, -3), (14, 1, 11, 0)]
  points = """
    travel,2027-01-07T09:00:00Z,2027-01-07T09:00:00Z,45.0000000,-93.0000000,1,0.0,1
    travel,2027-01-07T09:00:10Z,2027-01-07T09:00:10Z,45.0000000,-92.9986049,1,110.0,1
    travel,2027-01-07T09:00:17Z,2027-01-07T09:00:17Z,45.0001710,-92.9980088,1,173.8,1
    travel,2027-01-07T09:00:29Z,2027-01-07T09:00:29Z,45.0000000,-92.9966644,1,296.5,1
    travel,2027-01-07T09:00:34Z,2027-01-07T09:00:34Z,45.0000000,-92.9959669,1,351.5,1
    """
  summary = "35 fixes: 35 travel, 0 in 0 stops, 0 rejected; 351.5 m"
  expect_cleaned(drive(legs), points, summary, "--spacing 100")
}

test "and of one with a fix every three seconds" with scenarios {
  legs = [
    (8, 3, 35, 0),
    (1, 3, 6, 12),
    (1, 3, 0, 12),
    (1, 3, 0, -17),
    (1, 3, 24, -7),
    (6, 3, 35, 0),
  ]
  points = """
    travel,2027-01-07T09:00:00Z,2027-01-07T09:00:00Z,45.0000000,-93.0035512,1,0.0,1
    travel,2027-01-07T09:00:09Z,2027-01-07T09:00:09Z,45.0000000,-93.0022195,1,105.0,1
    travel,2027-01-07T09:00:18Z,2027-01-07T09:00:18Z,45.0000000,-93.0008878,1,210.0,1
    travel,2027-01-07T09:00:30Z,2027-01-07T09:00:30Z,45.0002160,-92.9999239,1,305.4,1
    travel,2027-01-07T09:00:45Z,2027-01-07T09:00:45Z,45.0000000,-92.9982878,1,452.4,1
    travel,2027-01-07T09:00:54Z,2027-01-07T09:00:54Z,45.0000000,-92.9969561,1,557.4,1
    """
  summary = "19 fixes: 19 travel, 0 in 0 stops, 0 rejected; 557.4 m"
  expect_cleaned(drive(legs, east: -280), points, summary, "--spacing 100")
}

test "pulling 9 m off the road is a trip, and 6 m isn't" with scenarios {
  places = """
    45.0000000,-93.0000000 45.0000000,-92.9996829 45.0000000,-92.9994166 45.0000000,-92.9992390
    45.0000810,-92.9992390 45.0000000,-92.9992390 45.0000000,-92.9990615 45.0000000,-92.9987317
    45.0000000,-92.9984146 45.0000000,-92.9981483 45.0000000,-92.9979707 45.0000540,-92.9979707
    45.0000000,-92.9979707 45.0000000,-92.9977932 45.0000000,-92.9974634 45.0000000,-92.9971464
    """
  points = """
    travel,2027-01-07T09:00:00Z,2027-01-07T09:00:00Z,45.0000000,-93.0000000,1,0.0,1
    travel,2027-01-07T09:00:04Z,2027-01-07T09:00:04Z,45.0000810,-92.9992390,1,69.0,1
    travel,2027-01-07T09:00:15Z,2027-01-07T09:00:15Z,45.0000000,-92.9971464,1,255.0,1
    """
  summary = "16 fixes: 16 travel, 0 in 0 stops, 0 rejected; 255.0 m"
  expect_cleaned(rows_at(places), points, summary, "--spacing 500")
}

test "--spacing keeps the far end of a loop, and the tip of a side drive on it" with scenarios {
  legs = [
    (15, 1, 11, 0),
    (5, 1, 0, 6),
    (5, 1, 5, 0),
    (5, 1, -5, 0),
    (10, 1, -2, 6),
    (10, 1, -3, -6),
    (5, 1, 5, -6),
    (20, 1, 11, 0),
  ]
  points = """
    travel,2027-01-07T09:00:00Z,2027-01-07T09:00:00Z,45.0000000,-93.0000000,1,0.0,1
    travel,2027-01-07T09:00:10Z,2027-01-07T09:00:10Z,45.0000000,-92.9986049,1,110.0,1
    travel,2027-01-07T09:00:25Z,2027-01-07T09:00:25Z,45.0002699,-92.9975903,1,220.0,1
    travel,2027-01-07T09:00:40Z,2027-01-07T09:00:40Z,45.0008098,-92.9981610,1,308.2,1
    travel,2027-01-07T09:01:00Z,2027-01-07T09:01:00Z,45.0000000,-92.9975269,1,469.4,1
    travel,2027-01-07T09:01:10Z,2027-01-07T09:01:10Z,45.0000000,-92.9961317,1,579.4,1
    travel,2027-01-07T09:01:15Z,2027-01-07T09:01:15Z,45.0000000,-92.9954342,1,634.4,1
    """
  summary = "76 fixes: 76 travel, 0 in 0 stops, 0 rejected; 634.4 m"
  expect_cleaned(drive(legs), points, summary, "--spacing 100")
}

test "--spacing has to be more than 0, and is given to the millimeter" with scenarios {
  (wrong, message) = each(
    ("0", "more than 0"),
    ("-1", "more than 0"),
    ("far", "a number"),
    ("0.0001", "at most 3 decimal places"),
  )
  with_tool(() => {
    run = run_command("--spacing {wrong}", input: two_fixes)
    expect run.exit_code == 2 and run.stdout == ""
    expect run.stderr.contains("--spacing") and run.stderr.contains(message)
  })
}

test "--spacing can't be used with --boxes" with scenarios {
  with_tool(() => {
    write_file("boxes.csv", "box,lat,lon\nOak 10,45,-93\n")
    expect run_command("--spacing 50 --boxes boxes.csv", input: two_fixes) == CommandResult {
      exit_code: 2,
      stderr: "tidy-track: --spacing can't be used with --boxes (see --help)\n",
    }
  })
}
