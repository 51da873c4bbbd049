import ./drives { along, timed }

// The index of each fix that's rejected, and why, at up to 120 km/h, or 33.3 m/s.
fn rejections(track: [Fix]) -> List<(Int, Reason)> {
  var screen = Screen.new(120), found = List<(Int, Reason)>()
  for fix in track {
    if screen.judge(fix) is :rejected(_, reason) { found.push((fix.line, reason)) }
  }

  found
}

test "the limit is on speed, and not on distance" {
  expect rejections(along([0, 33, 66])) == []
  expect rejections(along([0, 33, 67])) == [(2, :jump)]
  expect rejections(timed([(0, 0), (1, 0), (61, 1990)])) == []
}

test "a leap across a field is rejected, and the fix after it isn't" {
  expect rejections(along([0, 10, 400, 30, 40])) == [(2, :jump)]
}

test "a repeated or earlier time is rejected" {
  expect rejections(timed([(0, 0), (1, 5), (1, 5), (3, 15), (2, 10), (4, 20)]))
    == [(2, :out_of_order), (4, :out_of_order)]
}
