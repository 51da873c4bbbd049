import ./drives { along, place, timed }

const rule = StopRule { radius: 15, min_stop: 10s }

test "jitter is rest, once it has lasted long enough" {
  jitter = along([0, 4, -3, 6, -5, 1, -2, 7, -6, 3, -1])
  expect rule.resting_place(jitter) == place(0.0)
  expect rule.resting_place(jitter[1..]) is none
}

test "rolling up to the mailbox doesn't move the center" {
  expect rule.resting_place(along([-7, -3, -1, 0, 0, 0, 0, 0, 0, 0, 0])) == place(0.0)
}

test "a walk or a turn isn't rest, although it fits in the radius" {
  expect rule.resting_place(along([0, 1, 2, 3, 4, 5, 6, 7, 8, 9, 10])) is none
  expect rule.resting_place(along([0, 3, 6, 9, 12, 15, 12, 9, 6, 3, 0])) is none
}

test "a tracker that sleeps while it's parked is at rest" {
  expect rule.resting_place(timed([(0, 0), (600, 12)])) is not none
  expect rule.resting_place(timed([(0, 0), (600, 20)])) is none
}

test "a fix is left behind by distance or by time" {
  expect not rule.is_left_behind(along([0, 29]))
  expect rule.is_left_behind(along([0, 31]))
  expect not rule.is_left_behind(timed([(0, 0), (20, 0), (30, 0)]))
  expect rule.is_left_behind(timed([(0, 0), (21, 0), (31, 0)]))
}

test "at a fix every five seconds, jitter is still rest and a walk still isn't" {
  expect rule.resting_place(timed([(0, 0), (5, -4), (10, 5)])) == place(0.0)
  expect rule.resting_place(timed([(0, 0), (5, 6), (10, 12)])) is none
}
