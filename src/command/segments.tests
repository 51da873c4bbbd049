// Runs the whole command on tracks that have more than one segment.
import server/scenarios { run_command }
import ../logs { drive, rows_at, with_header }
import ../main { expect_cleaned, with_tool }

test "the leap to a new segment adds no distance" with scenarios {
  input = with_header(rows_at("0,0 ".repeat(4) + "45,0 ".repeat(4)))
  with_tool(() => {
    run = run_command("--lookahead 3", input: input)
    expect run.stdout.ends_with(",45.0000000,0.0000000,1,0.0,2\n")
    expect run.stderr == "8 fixes: 8 travel, 0 in 0 stops, 0 rejected; 0.0 m\n"
  })
}

test "a cold start that's dated 1980 adds no distance" with scenarios {
  rows = """
    1980-01-06T00:00:00Z,0.00000,0.00000
    2027-01-07T09:00:00Z,45.00000,-93.00000
    2027-01-07T09:00:05Z,45.00000,-92.99900
    2027-01-07T09:00:10Z,45.00000,-92.99800
    """
  points = """
    travel,1980-01-06T00:00:00Z,1980-01-06T00:00:00Z,0.0000000,0.0000000,1,0.0,1
    travel,2027-01-07T09:00:00Z,2027-01-07T09:00:00Z,45.0000000,-93.0000000,1,0.0,2
    travel,2027-01-07T09:00:05Z,2027-01-07T09:00:05Z,45.0000000,-92.9990000,1,78.8,2
    travel,2027-01-07T09:00:10Z,2027-01-07T09:00:10Z,45.0000000,-92.9980000,1,157.7,2
    """
  expect_cleaned(rows, points, "4 fixes: 4 travel, 0 in 0 stops, 0 rejected; 157.7 m")
}

test "a stop spans a gap of 24 hours, but not a second more" with scenarios {
  rows = """
    2027-01-07T09:00:00Z,45.00000,-93.00000
    2027-01-07T09:00:10Z,45.00000,-93.00000
    2027-01-08T09:00:10Z,45.00000,-93.00000
    2027-01-09T09:00:11Z,45.00000,-93.00000
    2027-01-09T09:00:21Z,45.00000,-93.00000
    2027-01-09T09:00:26Z,45.00000,-92.99900
    """
  points = """
    stop,2027-01-07T09:00:00Z,2027-01-08T09:00:10Z,45.0000000,-93.0000000,3,0.0,1
    stop,2027-01-09T09:00:11Z,2027-01-09T09:00:21Z,45.0000000,-93.0000000,2,0.0,2
    travel,2027-01-09T09:00:26Z,2027-01-09T09:00:26Z,45.0000000,-92.9990000,1,78.8,2
    """
  expect_cleaned(rows, points, "6 fixes: 1 travel, 5 in 2 stops, 0 rejected; 78.8 m")
}

test "a stop ends with its segment, although the next one starts inside its radius" with scenarios {
  points = """
    stop,2027-01-07T09:00:00Z,2027-01-07T09:00:14Z,45.0000000,-93.0000000,15,0.0,1
    travel,2027-01-07T09:00:15Z,2027-01-07T09:00:15Z,45.0000000,-92.9998351,1,0.0,2
    travel,2027-01-07T09:00:16Z,2027-01-07T09:00:16Z,45.0000000,-92.9996956,1,11.0,2
    travel,2027-01-07T09:00:17Z,2027-01-07T09:00:17Z,45.0000000,-92.9995561,1,22.0,2
    travel,2027-01-07T09:00:18Z,2027-01-07T09:00:18Z,45.0000000,-92.9994166,1,33.0,2
    travel,2027-01-07T09:00:19Z,2027-01-07T09:00:19Z,45.0000000,-92.9992771,1,44.0,2
    travel,2027-01-07T09:00:20Z,2027-01-07T09:00:20Z,45.0000000,-92.9991376,1,55.0,2
    travel,2027-01-07T09:00:21Z,2027-01-07T09:00:21Z,45.0000000,-92.9989981,1,66.0,2
    travel,2027-01-07T09:00:22Z,2027-01-07T09:00:22Z,45.0000000,-92.9988585,1,77.0,2
    """
  expect_cleaned(
    drive([(14, 1, 0, 0), (1, 1, 13, 0), (7, 1, 11, 0)]),
    points,
    "23 fixes: 8 travel, 15 in 1 stop, 0 rejected; 77.0 m",
    "--radius 40 --max-speed 40 --lookahead 5",
  )
}

test "a stop from three days earlier doesn't move today's porch" with scenarios {
  earlier = drive([(2, 10, 0, 0)], start: "2027-01-04T09:00:00Z")
  today = drive(
    [
      (8, 1, 25, 0),
      (4, 1, 10, 0),
      (4, 1, 0, 8),
      (1, 1, 3, 0),
      (20, 1, 0, 0),
      (1, 1, 4, -13),
      (3, 1, 0, -6),
      (11, 1, -25, 0),
    ],
    east: 10,
  )
  porch = "stop,2027-01-07T09:00:15Z,2027-01-07T09:00:38Z,45.0002879,-92.9967912,24,272.3,2"
  with_tool(() => {
    run = run_command("", input: with_header("{earlier}\n{today}"))
    expect run.stdout.lines().has(porch)
    expect run.stderr == "56 fixes: 29 travel, 27 in 2 stops, 0 rejected; 578.7 m\n"
  })
}
