import ./drives { along, place, timed }

const rule = StopRule { radius: 15, min_stop: 10s }

fn points_of(track: [Fix]) -> List<Point> {
  var finder = Finder.new(rule, 30), found = List<Point>()
  for fix in track {
    finder.push(fix)
    while finder.next(has_ended: false) is some(point) { found.push(point) }
  }

  while finder.next(has_ended: true) is some(point) { found.push(point) }
  found
}

// Each point's meters east, and for a stop its seconds too, as in "-40 0(1..12) 40".
fn sketch(track: [Fix]) -> Text {
  words = points_of(track).map(point => {
    meters = geo.distance(place(-1000.0), point.place).to_int(:half_even) - 1000
    match point.kind {
      :travel => "{meters}"
      :stop => "{meters}({point.arrival.seconds()}..{point.departure.seconds()})"
    }
  })

  words.join(" ")
}

fn parked(east: Int) -> List<Int> {
  [0, 2, -1, 0, -3, 1, 0, -2, 3, 0, 1, -1, 0, 0].map(off => east + off)
}

test "driving is left as it is" {
  expect sketch([]) == ""
  expect sketch(along([0])) == "0"
  expect sketch(along([0, 10, 20, 30])) == "0 10 20 30"
  expect points_of(along(List.filled_by(100, second => second * 2))).size == 100
}

test "a scribble at a mailbox is one point, from entering the radius to leaving it" {
  expect sketch(along([-40, -20, -8] + parked(0) + [8, 20, 40])) == "-40 -20 0(2..17) 20 40"
}

test "a track can start and end parked" {
  expect sketch(along(parked(0) + [20, 40] + parked(60))) == "0(0..13) 20 40 60(16..29)"
}

test "neighboring mailboxes are separate stops" {
  expect sketch(along(parked(0) + parked(20))) == "0(0..13) 20(14..27)"
}

test "a gap is a stop only if the vehicle is still there after it" {
  expect sketch(timed([(0, -30), (1, 0), (601, 0), (602, 30)])) == "-30 0(1..601) 30"
  expect sketch(timed([(0, -30), (1, 0), (601, 500), (602, 530)])) == "-30 0 500 530"
}

test "a quick turn at the porch is travel" {
  expect sketch(along(parked(0) + [8, 16, 8] + parked(0))) == "0(0..14) 16 0(16..30)"
}

test "a wait at the porch is drawn at its farthest fix" {
  expect sketch(along([0, 20, 40] + parked(60) + [40, 20, 0])) == "0 20 40 63(3..16) 40 20 0"
  expect sketch(along(parked(0) + parked(20) + parked(0))) == "0(0..13) 23(14..27) 0(28..41)"
}

test "a turn that's slow enough to be a stop isn't cut short" {
  tip = each(16, 29, 31, 47, 80)
  creep = List.filled_by(6 * tip + 1, second => tip - (second - 3 * tip).abs() / 3)
  expect points_of(along(parked(0) + creep)).any(point => point.place == place(F64(tip)))
}

test "a stop at a corner stays at its center" {
  var track = along([-40, -20] + parked(0) + [0, 0])
  track[16].place = place(0.0, 14.0)
  track[17].place = place(0.0, 28.0)
  expect sketch(track) == "-40 -20 0(2..16) 0"
}

test "parking again a little nearer the porch doesn't swallow the trip" {
  expect sketch(along(parked(0) + [8, 16, 8] + parked(4))) == "0(0..14) 16 4(16..30)"
  expect sketch(along(parked(0) + [8, 16, 18, 17, 8] + parked(4))) == "0(0..14) 16 18 4(17..32)"
}

test "the farthest fix is measured from the mailbox, and not from the end of the driveway" {
  var track = along(parked(0) + [20, 40] + parked(60) + [40, 20, 0])
  track[20].place = place(61.0, 12.0)  // This is the farthest from 40, but 63 is from 0.
  expect sketch(track) == "0(0..13) 20 40 63(16..29) 40 20 0"
}

test "a stray fix on the way in doesn't hide the turnaround" {
  var track = along(parked(0) + [20, 40, 60] + parked(60) + [40, 20, 0])
  track[16].place = place(62.0, 17.0)
  expect sketch(track) == "0(0..13) 20 40 62 63(17..30) 40 20 0"
}

// A wait with one fix at 63, and an exit that's nearer the mailbox but doesn't head for it.
fn porch_then(later: [Int]) -> List<Fix> {
  var track = along(parked(0) + [20, 40] + parked(60) + [55] + later)
  track[30].place = place(55.0, 20.0)
  track
}

test "what the vehicle does next says whether a stop was the far end" {
  expect sketch(porch_then([40, 20, 0, 90])) == "0(0..13) 20 40 63(16..29) 55 40 20 0 90"
  expect sketch(porch_then([80, 40, 0])) == "0(0..13) 20 40 60(16..29) 55 80 40 0"
}

test "a trip whose fixes end on the way back keeps its far end" {
  expect sketch(porch_then([])) == "0(0..13) 20 40 63(16..29) 55"

  // Nobody drove to the new segment, so the trip didn't go farther.
  var track = porch_then([900])
  track[31].segment = 2
  expect sketch(track) == "0(0..13) 20 40 63(16..29) 55 900"
}

test "a stop that's still in doubt after ten lookaheads is drawn at its farthest fix" {
  var finder = Finder.new(rule, 30), drawn = List<(Int, Place)>()
  var track = porch_then(List.filled(400, 0))
  for edit fix in track[31..] {
    angle = F64(fix.line - 29) / 4.0
    fix.place = place(58.0 * angle.cos(), 58.0 * angle.sin())
  }

  for fix in track {
    finder.push(fix)
    while finder.next(has_ended: false) is some(point) {
      if point.kind is :stop { drawn.push((fix.line, point.place)) }
    }
  }

  expect drawn == [(14, place(0.0)), (329, place(63.0))]
}

test "a trip can get back to the mailbox without leaving the porch's circle" {
  var track = along(parked(0) + [17] + parked(22) + [12, 5, 0])
  track[30].place = place(5.0, 26.0)
  track[31].place = place(0.0, 50.0)
  expect sketch(track) == "0(0..13) 25(14..29) 5 1"
}

test "but a neighbor's scribble that strays over the radius is no trip" {
  expect sketch(along(parked(0) + parked(17) + [40, 60])) == "0(0..13) 17(14..27) 40 60"
}

test "a mailbox on the way back to the stop before stays at its center" {
  track = along(parked(0) + [30, 60, 90, 120, 90, 70] + parked(60) + [40, 20, 0])
  expect sketch(track) == "0(0..13) 30 60 90 120 90 60(19..33) 40 20 0"

  // This one's circle reaches into the other's.
  near = along(parked(0) + [30, 60, 90, 60, 35] + parked(25) + [12, 0, -20])
  expect sketch(near) == "0(0..13) 30 60 90 60 25(18..33) 0 -20"
}

test "a wait that a new segment splits is no stop, if neither part is long enough" {
  var track = along(parked(0))
  for edit fix in track[7..] { fix.segment = 2 }
  expect points_of(track).all(point => point.kind is :travel)
}
