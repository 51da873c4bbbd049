// Runs the whole command on fixes that are in the wrong place.
import server/scenarios { CommandResult, run_command, write_file }
import ../logs { drive, rows_at, with_header }
import ../main { expect_cleaned, rejected, with_tool }

test "--max-speed says what's a jump" with scenarios {
  with_tool(() => {
    expect run_command("in --max-speed 41") == run_command("in")
    expect run_command("in --max-speed 40").stderr
      .starts_with("line 3 rejected: an impossible jump\n")
    expect run_command("in --max-speed 0").exit_code == 2
  })
}

test "a fix that lags at speed is the only one that's rejected" with scenarios {
  rows = drive([(4, 1, 30, 0), (1, 1, 0, 0), (1, 1, 60, 0), (7, 1, 30, 0)])
  points = """
    travel,2027-01-07T09:00:00Z,2027-01-07T09:00:00Z,45.0000000,-93.0000000,1,0.0,1
    travel,2027-01-07T09:00:01Z,2027-01-07T09:00:01Z,45.0000000,-92.9996195,1,30.0,1
    travel,2027-01-07T09:00:02Z,2027-01-07T09:00:02Z,45.0000000,-92.9992390,1,60.0,1
    travel,2027-01-07T09:00:03Z,2027-01-07T09:00:03Z,45.0000000,-92.9988585,1,90.0,1
    travel,2027-01-07T09:00:04Z,2027-01-07T09:00:04Z,45.0000000,-92.9984781,1,120.0,1
    travel,2027-01-07T09:00:06Z,2027-01-07T09:00:06Z,45.0000000,-92.9977171,1,180.0,1
    travel,2027-01-07T09:00:07Z,2027-01-07T09:00:07Z,45.0000000,-92.9973366,1,210.0,1
    travel,2027-01-07T09:00:08Z,2027-01-07T09:00:08Z,45.0000000,-92.9969561,1,240.0,1
    travel,2027-01-07T09:00:09Z,2027-01-07T09:00:09Z,45.0000000,-92.9965756,1,270.0,1
    travel,2027-01-07T09:00:10Z,2027-01-07T09:00:10Z,45.0000000,-92.9961952,1,300.0,1
    travel,2027-01-07T09:00:11Z,2027-01-07T09:00:11Z,45.0000000,-92.9958147,1,330.0,1
    travel,2027-01-07T09:00:12Z,2027-01-07T09:00:12Z,45.0000000,-92.9954342,1,360.0,1
    travel,2027-01-07T09:00:13Z,2027-01-07T09:00:13Z,45.0000000,-92.9950537,1,390.0,1
    """
  messages =
    rejected(7, 1, "an impossible jump") + "14 fixes: 13 travel, 0 in 0 stops, 1 rejected; 390.0 m"
  expect_cleaned(rows, points, messages)
}

test "two far-off fixes at a cold start are outvoted by the five after them" with scenarios {
  rows = drive([(1, 1, 1, 0), (1, 1, -5001, 0), (4, 1, 20, 0)], east: 5000)
  points = """
    travel,2027-01-07T09:00:02Z,2027-01-07T09:00:02Z,45.0000000,-93.0000000,1,0.0,1
    travel,2027-01-07T09:00:03Z,2027-01-07T09:00:03Z,45.0000000,-92.9997463,1,20.0,1
    travel,2027-01-07T09:00:04Z,2027-01-07T09:00:04Z,45.0000000,-92.9994927,1,40.0,1
    travel,2027-01-07T09:00:05Z,2027-01-07T09:00:05Z,45.0000000,-92.9992390,1,60.0,1
    travel,2027-01-07T09:00:06Z,2027-01-07T09:00:06Z,45.0000000,-92.9989854,1,80.0,1
    """
  messages =
    rejected(2, 2, "an impossible jump") + "7 fixes: 5 travel, 0 in 0 stops, 2 rejected; 80.0 m"
  expect_cleaned(rows, points, messages)
}

test "a tracker that sticks in a field for 19 fixes leaves the van parked" with scenarios {
  parked = "45,-93 ".repeat(30)
  expect_cleaned(
    rows_at(parked + "45.0009,-93 ".repeat(19) + parked),
    "stop,2027-01-07T09:00:00Z,2027-01-07T09:01:18Z,45.0000000,-93.0000000,60,0.0,1",
    rejected(32, 19, "an impossible jump") + "79 fixes: 0 travel, 60 in 1 stop, 19 rejected; 0.0 m",
  )
}

test "so does one that sticks for a whole lookahead, but a leap and a drive back is a trip"
    with scenarios {
  parked = "45,-93 ".repeat(6)
  stuck = "45.00045,-93 ".repeat(6)
  trip = "45,-92.9995 45,-92.9994 45,-92.9993 45,-92.9995 45,-92.9997 "
  rows = rows_at(parked + parked + stuck + parked + trip + parked + parked)
  points = """
    stop,2027-01-07T09:00:00Z,2027-01-07T09:00:23Z,45.0000000,-93.0000000,18,0.0,1
    travel,2027-01-07T09:00:25Z,2027-01-07T09:00:25Z,45.0000000,-92.9994000,1,47.3,1
    travel,2027-01-07T09:00:26Z,2027-01-07T09:00:26Z,45.0000000,-92.9993000,1,55.2,1
    travel,2027-01-07T09:00:27Z,2027-01-07T09:00:27Z,45.0000000,-92.9995000,1,71.0,1
    travel,2027-01-07T09:00:28Z,2027-01-07T09:00:28Z,45.0000000,-92.9997000,1,86.7,1
    stop,2027-01-07T09:00:29Z,2027-01-07T09:00:40Z,45.0000000,-93.0000000,12,110.4,1
    """
  messages = rejected(14, 6, "an impossible jump")
    + rejected(26, 1, "an impossible jump")
    + "41 fixes: 4 travel, 30 in 2 stops, 7 rejected; 110.4 m"
  expect_cleaned(rows, points, messages, options: "--lookahead 6")
}

test "two fixes that the van couldn't have reached don't cost the one after a gap" with scenarios {
  rows = """
    2027-01-07T09:00:00Z,45.00000,-93.00000
    2027-01-07T09:00:05Z,45.00000,-92.99940
    2027-01-07T09:01:05Z,45.00000,-92.99200
    2027-01-07T09:01:10Z,45.04500,-92.99140
    2027-01-07T09:01:15Z,45.04500,-92.99080
    """
  points = """
    travel,2027-01-07T09:00:00Z,2027-01-07T09:00:00Z,45.0000000,-93.0000000,1,0.0,1
    travel,2027-01-07T09:00:05Z,2027-01-07T09:00:05Z,45.0000000,-92.9994000,1,47.3,1
    travel,2027-01-07T09:01:05Z,2027-01-07T09:01:05Z,45.0000000,-92.9920000,1,630.8,1
    """
  messages =
    rejected(5, 2, "an impossible jump") + "5 fixes: 3 travel, 0 in 0 stops, 2 rejected; 630.8 m"
  expect_cleaned(rows, points, messages)
}

test "a leap of two fixes doesn't outvote the two good ones around it" with scenarios {
  rows = """
    2027-01-07T09:00:00Z,45.00000,-93.00000
    2027-01-07T09:01:00Z,45.00000,-92.98900
    2027-01-07T09:01:01Z,45.00900,-92.98880
    2027-01-07T09:01:02Z,45.00900,-92.98860
    2027-01-07T09:01:03Z,45.00000,-92.98840
    """
  points = """
    travel,2027-01-07T09:00:00Z,2027-01-07T09:00:00Z,45.0000000,-93.0000000,1,0.0,1
    travel,2027-01-07T09:01:00Z,2027-01-07T09:01:00Z,45.0000000,-92.9890000,1,867.3,1
    travel,2027-01-07T09:01:03Z,2027-01-07T09:01:03Z,45.0000000,-92.9884000,1,914.6,1
    """
  messages =
    rejected(4, 2, "an impossible jump") + "5 fixes: 3 travel, 0 in 0 stops, 2 rejected; 914.6 m"
  expect_cleaned(rows, points, messages)
}

test "a bad fix that comes soon after a good one doesn't cost the stops before it" with scenarios {
  (lookahead, start, lead, bad_east, bad_north, tail) =
    each((30, "09:00:00", 0, -50, 0, 19), (60, "08:56:40", 20, -40, 60, 39))
  legs = [
    (lead + 3, 10, 100, 0),
    (3, 10, 0, 0),
    (2, 10, 0, 50),
    (3, 10, 0, 0),
    (2, 10, 0, -50),
    (3, 10, 100, 0),
    (1, 1, bad_east, bad_north),
    (1, 9, 100 - bad_east, -bad_north),
    (tail, 10, 100, 0),
  ]
  expected = """
    Road,served,1,30,2027-01-07T09:00:30Z,{100 * lead + 300}.0,44.9999550,-92.9961952
    Porch,served,1,30,2027-01-07T09:01:20Z,{100 * lead + 400}.0,45.0009718,-92.9961952
    """
  list = "box,lat,lon\nRoad,44.9999550,-92.9961952\nPorch,45.0009718,-92.9961952"
  rows = drive(legs, -100 * lead, "2027-01-07T{start}Z")
  with_tool(() => {
    write_file("boxes.csv", list)
    run = run_command("--boxes boxes.csv --lookahead {lookahead}", input: with_header(rows))
    expect run.exit_code == 0
      and run.stdout == "box,status,visits,seconds,arrival,distance_m,lat,lon\n{expected}\n"
    expect run.stderr.count("an impossible jump") == 1
    expect run.stderr.ends_with("2 boxes: 2 served, 0 passed, 0 missed; 0 unlisted stops\n")
  })
}

test "a jump that's sent twice is rejected twice, and costs no good fix" with scenarios {
  // These fixes are 60 m behind the van, and the second is sent twice.
  behind = each(2, 3)
  input = drive([
    (9, 1, 20, 0),
    (1, 1, -40, 0),
    (1, 1, 20, 0),
    (1, 0, 0, 0),
    (behind - 2, 1, 20, 0),
    (1, 1, 80, 0),
    (20 - behind, 1, 20, 0),
  ])
  good = drive([(9, 1, 20, 0), (1, behind + 1, 20 * (behind + 1), 0), (20 - behind, 1, 20, 0)])
  with_tool(() => {
    expect run_command("", input: with_header(input)) == CommandResult {
      stdout: run_command("", input: with_header(good)).stdout,
      stderr: rejected(12, behind + 1, "an impossible jump")
        + "32 fixes: {31 - behind} travel, 0 in 0 stops, {behind + 1} rejected; 600.0 m\n",
    }
  })
}

test "and so is one whose copy comes after a blank and an unreadable row" with scenarios {
  rows = """
    2027-01-07T09:00:00Z,45.0000000,-93.0000000
    2027-01-07T09:00:01Z,45.0000000,-92.9997463
    2027-01-07T09:00:02Z,45.0000000,-92.9994927
    2027-01-07T09:00:03Z,45.0080985,-92.9992390

    noon,45,-93
    2027-01-07T09:00:03Z,45.0080985,-92.9992390
    2027-01-07T09:00:04Z,45.0000000,-92.9989854
    2027-01-07T09:00:05Z,45.0000000,-92.9987317
    """
  points = """
    travel,2027-01-07T09:00:00Z,2027-01-07T09:00:00Z,45.0000000,-93.0000000,1,0.0,1
    travel,2027-01-07T09:00:01Z,2027-01-07T09:00:01Z,45.0000000,-92.9997463,1,20.0,1
    travel,2027-01-07T09:00:02Z,2027-01-07T09:00:02Z,45.0000000,-92.9994927,1,40.0,1
    travel,2027-01-07T09:00:04Z,2027-01-07T09:00:04Z,45.0000000,-92.9989854,1,80.0,1
    travel,2027-01-07T09:00:05Z,2027-01-07T09:00:05Z,45.0000000,-92.9987317,1,100.0,1
    """
  messages = """
    line 7 rejected: the time isn't like 2027-01-07T09:30:00Z
    line 5 rejected: an impossible jump
    line 8 rejected: an impossible jump
    8 fixes: 5 travel, 0 in 0 stops, 3 rejected; 100.0 m
    """
  expect_cleaned(rows, points, messages, exit_code: 1)
}
