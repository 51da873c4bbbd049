// Runs the whole command, to see what's a stop and where it's drawn.
import server/scenarios { run_command, write_file }
import ../logs { drive, rows_at }
import ../main { expect_cleaned, mailbox, with_tool }

test "--radius and --min-stop say what's a stop" with scenarios {
  with_tool(() => {
    write_file("mailbox.csv", mailbox)
    expect run_command("mailbox.csv --radius 1.5").stderr.contains("0 in 0 stops")
    expect run_command("mailbox.csv --min-stop 1m").stderr.contains("0 in 0 stops")
    for wrong in ["--radius 0", "--radius -1", "--min-stop 0s", "--lookahead 1"] {
      expect run_command("mailbox.csv {wrong}").exit_code == 2
    }
  })
}

test "with --min-stop 30s, a wait of 20 seconds is travel and one of 40 is a stop" with scenarios {
  rows = drive([(1, 10, 100, 0), (2, 10, 0, 0), (2, 10, 100, 0), (4, 10, 0, 0), (1, 10, 100, 0)])
  points = """
    travel,2027-01-07T09:00:00Z,2027-01-07T09:00:00Z,45.0000000,-93.0000000,1,0.0,1
    travel,2027-01-07T09:00:10Z,2027-01-07T09:00:10Z,45.0000000,-92.9987317,1,100.0,1
    travel,2027-01-07T09:00:20Z,2027-01-07T09:00:20Z,45.0000000,-92.9987317,1,100.0,1
    travel,2027-01-07T09:00:30Z,2027-01-07T09:00:30Z,45.0000000,-92.9987317,1,100.0,1
    travel,2027-01-07T09:00:40Z,2027-01-07T09:00:40Z,45.0000000,-92.9974634,1,200.0,1
    stop,2027-01-07T09:00:50Z,2027-01-07T09:01:30Z,45.0000000,-92.9961952,5,300.0,1
    travel,2027-01-07T09:01:40Z,2027-01-07T09:01:40Z,45.0000000,-92.9949269,1,400.0,1
    """
  expect_cleaned(
    rows,
    points,
    "11 fixes: 6 travel, 5 in 1 stop, 0 rejected; 400.0 m",
    "--min-stop 30s",
  )
}

test "a mailbox on a straight road is drawn at its center" with scenarios {
  places = """
    45.00000,-93.00120 45.00000,-93.00060 45.00000,-93.00000 45.00000,-93.00000
    45.00000,-93.00000 45.00002,-92.99996 45.00000,-93.00000 45.00000,-92.99940
    45.00000,-92.99880
    """
  points = """
    travel,2027-01-07T09:00:00Z,2027-01-07T09:00:00Z,45.0000000,-93.0012000,1,0.0,1
    travel,2027-01-07T09:00:05Z,2027-01-07T09:00:05Z,45.0000000,-93.0006000,1,47.3,1
    stop,2027-01-07T09:00:10Z,2027-01-07T09:00:30Z,45.0000000,-93.0000000,5,94.6,1
    travel,2027-01-07T09:00:35Z,2027-01-07T09:00:35Z,45.0000000,-92.9994000,1,141.9,1
    travel,2027-01-07T09:00:40Z,2027-01-07T09:00:40Z,45.0000000,-92.9988000,1,189.2,1
    """
  summary = "9 fixes: 4 travel, 5 in 1 stop, 0 rejected; 189.2 m"
  expect_cleaned(rows_at(places, 5s), points, summary)
}

test "a wait on a straight driveway is drawn at its farthest fix" with scenarios {
  places = """
    45.00000,-93.00000 45.00000,-93.00000 45.00000,-93.00000 45.00025,-93.00000
    45.00050,-93.00000 45.00075,-93.00000 45.00075,-93.00000 45.00075,-93.00000
    45.00077,-92.99999 45.00075,-93.00000 45.00050,-93.00000 45.00025,-93.00000
    45.00000,-93.00000
    """
  points = """
    stop,2027-01-07T09:00:00Z,2027-01-07T09:00:10Z,45.0000000,-93.0000000,3,0.0,1
    travel,2027-01-07T09:00:15Z,2027-01-07T09:00:15Z,45.0002500,-93.0000000,1,27.8,1
    travel,2027-01-07T09:00:20Z,2027-01-07T09:00:20Z,45.0005000,-93.0000000,1,55.6,1
    stop,2027-01-07T09:00:25Z,2027-01-07T09:00:45Z,45.0007700,-92.9999900,5,85.6,1
    travel,2027-01-07T09:00:50Z,2027-01-07T09:00:50Z,45.0005000,-93.0000000,1,115.6,1
    travel,2027-01-07T09:00:55Z,2027-01-07T09:00:55Z,45.0002500,-93.0000000,1,143.4,1
    travel,2027-01-07T09:01:00Z,2027-01-07T09:01:00Z,45.0000000,-93.0000000,1,171.2,1
    """
  summary = "13 fixes: 5 travel, 8 in 2 stops, 0 rejected; 171.2 m"
  expect_cleaned(rows_at(places, 5s), points, summary)
}

test "a wait on a turning loop is drawn at the porch" with scenarios {
  places = """
    45.00000,-93.00000 45.00000,-93.00000 45.00000,-93.00000 45.00025,-93.00000
    45.00050,-93.00000 45.00062,-92.99987 45.00072,-92.99991 45.00075,-93.00000
    45.00075,-93.00000 45.00075,-93.00000 45.00075,-93.00000 45.00067,-93.00014
    45.00059,-93.00011 45.00050,-93.00000 45.00025,-93.00000 45.00000,-93.00000
    """
  points = """
    stop,2027-01-07T09:00:00Z,2027-01-07T09:00:10Z,45.0000000,-93.0000000,3,0.0,1
    travel,2027-01-07T09:00:15Z,2027-01-07T09:00:15Z,45.0002500,-93.0000000,1,27.8,1
    travel,2027-01-07T09:00:20Z,2027-01-07T09:00:20Z,45.0005000,-93.0000000,1,55.6,1
    travel,2027-01-07T09:00:25Z,2027-01-07T09:00:25Z,45.0006200,-92.9998700,1,72.4,1
    stop,2027-01-07T09:00:30Z,2027-01-07T09:00:55Z,45.0007500,-93.0000000,6,90.1,1
    travel,2027-01-07T09:01:00Z,2027-01-07T09:01:00Z,45.0005900,-93.0001100,1,109.9,1
    travel,2027-01-07T09:01:05Z,2027-01-07T09:01:05Z,45.0005000,-93.0000000,1,123.1,1
    travel,2027-01-07T09:01:10Z,2027-01-07T09:01:10Z,45.0002500,-93.0000000,1,150.9,1
    travel,2027-01-07T09:01:15Z,2027-01-07T09:01:15Z,45.0000000,-93.0000000,1,178.7,1
    """
  summary = "16 fixes: 7 travel, 9 in 2 stops, 0 rejected; 178.7 m"
  expect_cleaned(rows_at(places, 5s), points, summary)
}

test "so is one on a loop that's driven the other way" with scenarios {
  places = """
    45.00000,-93.00000 45.00000,-93.00000 45.00000,-93.00000 45.00025,-93.00000
    45.00050,-93.00000 45.00062,-93.00013 45.00072,-93.00009 45.00075,-93.00000
    45.00075,-93.00000 45.00075,-93.00000 45.00075,-93.00000 45.00076,-93.00001
    45.00075,-93.00000 45.00067,-92.99986 45.00059,-92.99989 45.00050,-93.00000
    45.00025,-93.00000 45.00000,-93.00000 45.00000,-93.00000 45.00000,-93.00000
    """
  points = """
    stop,2027-01-07T09:00:00Z,2027-01-07T09:00:10Z,45.0000000,-93.0000000,3,0.0,1
    travel,2027-01-07T09:00:15Z,2027-01-07T09:00:15Z,45.0002500,-93.0000000,1,27.8,1
    travel,2027-01-07T09:00:20Z,2027-01-07T09:00:20Z,45.0005000,-93.0000000,1,55.6,1
    travel,2027-01-07T09:00:25Z,2027-01-07T09:00:25Z,45.0006200,-93.0001300,1,72.4,1
    stop,2027-01-07T09:00:30Z,2027-01-07T09:01:05Z,45.0007600,-93.0000100,8,90.6,1
    travel,2027-01-07T09:01:10Z,2027-01-07T09:01:10Z,45.0005900,-92.9998900,1,111.7,1
    travel,2027-01-07T09:01:15Z,2027-01-07T09:01:15Z,45.0005000,-93.0000000,1,125.0,1
    travel,2027-01-07T09:01:20Z,2027-01-07T09:01:20Z,45.0002500,-93.0000000,1,152.7,1
    stop,2027-01-07T09:01:25Z,2027-01-07T09:01:35Z,45.0000000,-93.0000000,3,180.5,1
    """
  summary = "20 fixes: 6 travel, 14 in 3 stops, 0 rejected; 180.5 m"
  expect_cleaned(rows_at(places, 5s), points, summary)
}

test "a wait to one side of a loop is drawn at the loop's far end" with scenarios {
  places = """
    45.00000,-93.00000 45.00000,-93.00000 45.00000,-93.00000 45.00025,-93.00000
    45.00050,-93.00000 45.00057,-92.99991 45.00071,-92.99987 45.00071,-92.99987
    45.00071,-92.99987 45.00071,-92.99987 45.00076,-93.00000 45.00069,-93.00012
    45.00059,-93.00011 45.00050,-93.00000 45.00025,-93.00000 45.00000,-93.00000
    """
  points = """
    stop,2027-01-07T09:00:00Z,2027-01-07T09:00:10Z,45.0000000,-93.0000000,3,0.0,1
    travel,2027-01-07T09:00:15Z,2027-01-07T09:00:15Z,45.0002500,-93.0000000,1,27.8,1
    travel,2027-01-07T09:00:20Z,2027-01-07T09:00:20Z,45.0005000,-93.0000000,1,55.6,1
    travel,2027-01-07T09:00:25Z,2027-01-07T09:00:25Z,45.0005700,-92.9999100,1,66.1,1
    stop,2027-01-07T09:00:30Z,2027-01-07T09:00:50Z,45.0007600,-93.0000000,5,88.4,1
    travel,2027-01-07T09:00:55Z,2027-01-07T09:00:55Z,45.0006900,-93.0001200,1,100.6,1
    travel,2027-01-07T09:01:00Z,2027-01-07T09:01:00Z,45.0005900,-93.0001100,1,111.8,1
    travel,2027-01-07T09:01:05Z,2027-01-07T09:01:05Z,45.0005000,-93.0000000,1,125.0,1
    travel,2027-01-07T09:01:10Z,2027-01-07T09:01:10Z,45.0002500,-93.0000000,1,152.8,1
    travel,2027-01-07T09:01:15Z,2027-01-07T09:01:15Z,45.0000000,-93.0000000,1,180.6,1
    """
  summary = "16 fixes: 8 travel, 8 in 2 stops, 0 rejected; 180.6 m"
  expect_cleaned(rows_at(places, 5s), points, summary)
}

test "a loop that's entered from the open road keeps its far end" with scenarios {
  places = """
    45.00000,-93.00120 45.00000,-93.00060 45.00000,-93.00000 45.00020,-93.00000
    45.00040,-93.00000 45.00055,-93.00000 45.00063,-92.99990 45.00070,-92.99994
    45.00075,-93.00000 45.00075,-93.00000 45.00075,-93.00000 45.00075,-93.00000
    45.00072,-93.00004 45.00065,-93.00011 45.00055,-93.00000 45.00040,-93.00000
    45.00020,-93.00000 45.00000,-93.00000 45.00000,-92.99940
    """
  points = """
    travel,2027-01-07T09:00:00Z,2027-01-07T09:00:00Z,45.0000000,-93.0012000,1,0.0,1
    travel,2027-01-07T09:00:05Z,2027-01-07T09:00:05Z,45.0000000,-93.0006000,1,47.3,1
    travel,2027-01-07T09:00:10Z,2027-01-07T09:00:10Z,45.0000000,-93.0000000,1,94.6,1
    travel,2027-01-07T09:00:15Z,2027-01-07T09:00:15Z,45.0002000,-93.0000000,1,116.8,1
    travel,2027-01-07T09:00:20Z,2027-01-07T09:00:20Z,45.0004000,-93.0000000,1,139.1,1
    travel,2027-01-07T09:00:25Z,2027-01-07T09:00:25Z,45.0005500,-93.0000000,1,155.7,1
    travel,2027-01-07T09:00:30Z,2027-01-07T09:00:30Z,45.0006300,-92.9999000,1,167.6,1
    stop,2027-01-07T09:00:35Z,2027-01-07T09:01:05Z,45.0007500,-93.0000000,7,183.1,1
    travel,2027-01-07T09:01:10Z,2027-01-07T09:01:10Z,45.0005500,-93.0000000,1,205.3,1
    travel,2027-01-07T09:01:15Z,2027-01-07T09:01:15Z,45.0004000,-93.0000000,1,222.0,1
    travel,2027-01-07T09:01:20Z,2027-01-07T09:01:20Z,45.0002000,-93.0000000,1,244.2,1
    travel,2027-01-07T09:01:25Z,2027-01-07T09:01:25Z,45.0000000,-93.0000000,1,266.5,1
    travel,2027-01-07T09:01:30Z,2027-01-07T09:01:30Z,45.0000000,-92.9994000,1,313.8,1
    """
  summary = "19 fixes: 12 travel, 7 in 1 stop, 0 rejected; 313.8 m"
  expect_cleaned(rows_at(places, 5s), points, summary)
}

// From a mailbox to a wait 60 m east, which has one fix at 63 m, and out of it to the north.
const to_porch = [
  (2, 5, 0, 0),
  (2, 5, 30, 0),
  (2, 5, 0, 0),
  (1, 5, 3, 0),
  (1, 5, -3, 0),
  (1, 5, -5, 20),
]

test "a porch is drawn at its farthest fix if the fixes end on the way back" with scenarios {
  points = """
    stop,2027-01-07T09:00:00Z,2027-01-07T09:00:10Z,45.0000000,-93.0000000,3,0.0,1
    travel,2027-01-07T09:00:15Z,2027-01-07T09:00:15Z,45.0000000,-92.9996195,1,30.0,1
    stop,2027-01-07T09:00:20Z,2027-01-07T09:00:40Z,45.0000000,-92.9992010,5,63.0,1
    travel,2027-01-07T09:00:45Z,2027-01-07T09:00:45Z,45.0001800,-92.9993024,1,84.5,1
    """
  expect_cleaned(drive(to_porch), points, "10 fixes: 2 travel, 8 in 2 stops, 0 rejected; 84.5 m")
}

test "but at its center if the van goes farther before it comes back" with scenarios {
  rows = drive(to_porch + [(1, 5, 35, -20), (1, 5, -50, 0), (1, 5, -40, 0)])
  points = """
    stop,2027-01-07T09:00:00Z,2027-01-07T09:00:10Z,45.0000000,-93.0000000,3,0.0,1
    travel,2027-01-07T09:00:15Z,2027-01-07T09:00:15Z,45.0000000,-92.9996195,1,30.0,1
    stop,2027-01-07T09:00:20Z,2027-01-07T09:00:40Z,45.0000000,-92.9992390,5,60.0,1
    travel,2027-01-07T09:00:45Z,2027-01-07T09:00:45Z,45.0001800,-92.9993024,1,80.6,1
    travel,2027-01-07T09:00:50Z,2027-01-07T09:00:50Z,45.0000000,-92.9988585,1,120.9,1
    travel,2027-01-07T09:00:55Z,2027-01-07T09:00:55Z,45.0000000,-92.9994927,1,170.9,1
    travel,2027-01-07T09:01:00Z,2027-01-07T09:01:00Z,45.0000000,-93.0000000,1,210.9,1
    """
  expect_cleaned(rows, points, "13 fixes: 5 travel, 8 in 2 stops, 0 rejected; 210.9 m")
}
