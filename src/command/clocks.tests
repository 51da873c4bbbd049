// Runs the whole command on fixes that have the wrong time.
import server/scenarios { run_command }
import ../logs { Entries, log_of }
import ../main { expect_cleaned, rejected, with_tool }

test "two misdated rows at the end don't cost the three good ones before them" with scenarios {
  rows = """
    2027-01-07T09:00:00Z,45.00000,-93.00000
    2027-01-07T09:00:05Z,45.00000,-92.99900
    2027-01-07T09:00:10Z,45.00000,-92.99800
    2027-01-07T08:00:15Z,45.00000,-92.99700
    2027-01-07T08:00:20Z,45.00000,-92.99600
    """
  points = """
    travel,2027-01-07T09:00:00Z,2027-01-07T09:00:00Z,45.0000000,-93.0000000,1,0.0,1
    travel,2027-01-07T09:00:05Z,2027-01-07T09:00:05Z,45.0000000,-92.9990000,1,78.8,1
    travel,2027-01-07T09:00:10Z,2027-01-07T09:00:10Z,45.0000000,-92.9980000,1,157.7,1
    """
  messages = rejected(5, 2, "its time is out of order")
    + "5 fixes: 3 travel, 0 in 0 stops, 2 rejected; 157.7 m"
  expect_cleaned(rows, points, messages)
}

test "a clock that's ahead for a whole lookahead gets a warning, and exits with 1" with scenarios {
  rows = """
    2027-01-07T09:00:00Z,45.00000,-93.00000
    2027-01-07T09:00:05Z,45.00000,-92.99900
    2027-01-07T09:00:10Z,45.00000,-92.99800
    2027-01-07T10:00:15Z,45.00000,-92.99700
    2027-01-07T10:00:20Z,45.00000,-92.99600
    2027-01-07T10:00:25Z,45.00000,-92.99500
    2027-01-07T10:00:30Z,45.00000,-92.99400
    2027-01-07T10:00:35Z,45.00000,-92.99300
    2027-01-07T09:00:40Z,45.00000,-92.99200
    2027-01-07T09:00:45Z,45.00000,-92.99100
    2027-01-07T09:00:50Z,45.00000,-92.99000
    2027-01-07T09:00:55Z,45.00000,-92.98900
    """
  points = """
    travel,2027-01-07T09:00:00Z,2027-01-07T09:00:00Z,45.0000000,-93.0000000,1,0.0,1
    travel,2027-01-07T09:00:05Z,2027-01-07T09:00:05Z,45.0000000,-92.9990000,1,78.8,1
    travel,2027-01-07T09:00:10Z,2027-01-07T09:00:10Z,45.0000000,-92.9980000,1,157.7,1
    travel,2027-01-07T10:00:15Z,2027-01-07T10:00:15Z,45.0000000,-92.9970000,1,236.5,1
    travel,2027-01-07T10:00:20Z,2027-01-07T10:00:20Z,45.0000000,-92.9960000,1,315.4,1
    travel,2027-01-07T10:00:25Z,2027-01-07T10:00:25Z,45.0000000,-92.9950000,1,394.2,1
    travel,2027-01-07T10:00:30Z,2027-01-07T10:00:30Z,45.0000000,-92.9940000,1,473.1,1
    travel,2027-01-07T10:00:35Z,2027-01-07T10:00:35Z,45.0000000,-92.9930000,1,551.9,1
    """
  messages = rejected(10, 4, "its time is out of order")
    + "warning: the clock went back at line 10, so part of the track may be missing\n"
    + "12 fixes: 8 travel, 0 in 0 stops, 4 rejected; 551.9 m"
  expect_cleaned(rows, points, messages, options: "--lookahead 3", exit_code: 1)
}

test "it warns and exits with 1 just when over a lookahead of fixes in a row are out of order" (
  entries: Entries,
) with scenarios {
  lookahead = each(2, 5)
  input = log_of(entries)
  lines = input.lines()
  with_tool(() => {
    run = run_command("--lookahead {lookahead}", input: input)
    messages = run.stderr.lines()
    fix_lines =
      List.filled_by(lines.size, i => i + 1).filter(line => lines[line - 1].contains("Z,4"))
    is_late = fix_lines.map(line => messages.has("line {line} rejected: its time is out of order"))
    start = List
      .filled_by(is_late.size, i => is_late[i..].first_items(lookahead + 1))
      .find(List.filled(lookahead + 1, true))

    warnings = messages.filter(message => message.starts_with("warning"))
    if start is some(i) {
      expect warnings == [
        "warning: the clock went back at line {fix_lines[i]}, so part of the track may be missing",
      ]
      expect messages[messages.size - 2] == warnings[0]
      expect run.exit_code == 1
    } else {
      expect warnings == []
      expect run.exit_code == if entries.has(:damaged) { 1 } else { 0 }
    }
  })
}
