import ./drives { place }
import ./fixes { Fix }

fn box(east: F64, north: F64 = 0.0) -> Mailbox {
  Mailbox { name: "{east} {north}", place: place(east, north) }
}

// A point that's a stop if the van waits there at all.
fn point(at: Place, arrival: Moment, wait: Duration, segment: Int = 1) -> Point {
  fix = Fix { line: 0, time: arrival, place: at, segment }
  if wait == 0s { return Point.travel(fix) }
  var stop = Point.stop(at, fix)
  stop.add(Fix { ..fix, time: arrival + wait })
  stop
}

// In these tests, a point's arrival and its running distance both tell its index.
fn arrival(index: Int) -> Arrival {
  Arrival { time: Moment.from_seconds(index * 1000), distance: Meters.units(index) }
}

// Drives through pairs of the meters east and a wait.
fn drive(boxes: [Mailbox], route: [(F64, Duration)], reach: Reach = 20) -> Round {
  var round = Round.new(boxes, reach)
  for index, (east, wait) in route {
    round.add(point(place(east), arrival(index).time, wait), arrival(index).distance)
  }

  round
}

test "20 seconds among three boxes is 7, 7 and 6, in the list's order" {
  round = drive([box(9.0), box(50.0), box(-5.0), box(0.0)], [(0.0, 20.9s)])
  expect round.entries.map(entry => entry.seconds) == [7, 0, 7, 6]
  expect round.unlisted == []
}

test "a box is served even if its share is no whole second" {
  round = drive([box(0.0), box(1.0)], [(0.0, 1s)])
  expect round.entries[1] == Entry { box: box(1.0), status: :served(arrival(0)), visits: 1 }
}

test "a served box has its first stop's arrival, although the van drove by earlier" {
  route = [(0.0, 0s), (100.0, 0s), (0.0, 10s), (100.0, 0s), (5.0, 12s)]
  expect drive([box(0.0)], route).entries
    == [Entry { box: box(0.0), status: :served(arrival(2)), visits: 2, seconds: 22 }]
}

test "exactly the reach is within reach" {
  mailbox = box(12.0, 16.0)
  reach = geo.distance(place(0.0), mailbox.place)
  expect drive([mailbox], [(0.0, 10s)], reach).entries[0].status is :served(_)
  expect drive([mailbox], [(0.0, 0s)], reach).entries[0].status is :passed(_)
  expect drive([mailbox], [(0.0, each(0s, 10s))], reach - 0.001).entries[0].status is :missed
}

test "a long leg passes a box that's far from both its ends" {
  round = drive([box(150.0, 19.0), box(150.0, 21.0)], [(0.0, 0s), (900.0, 0s)])
  expect round.entries.map(entry => entry.status) == [:passed(arrival(1)), :missed]
}

test "the largest reach covers the whole earth" {
  antipode = Mailbox { name: "far", place: Place(-45, 87) }
  round = drive([antipode], [(0.0, 0s), (100.0, 10s)], Meters.units(Int.max_value()))
  expect round.entries[0].status == :served(arrival(1))
}

// The places of a small, flat town, on streets that are 10 m apart.
type Street = Int where 0 <= it <= 6
data Corner { east: Street, north: Street }
type Tenths = Int where 0 <= it <= 300
data Step { to: Corner, wait: Tenths?, starts_segment: Bool }

fn Corner.place(self) -> Place { place(F64(@east * 10), F64(@north * 10)) }

// No corner is within 20 cm of this far from a leg, so rounding to degrees decides nothing.
const town_reach = 15.1

// Whether the nearest part of the line from `from` to `to` is within reach.
fn Corner.is_near(self, from: Corner, to: Corner) -> Bool {
  (dx, dy) = (F64(to.east - from.east), F64(to.north - from.north))
  (x, y) = (F64(@east - from.east), F64(@north - from.north))
  part = if from == to { 0.0 } else { ((x * dx + y * dy) / (dx * dx + dy * dy)).clamp(0.0, 1.0) }
  gap = 10.0 * (x - part * dx).hypot(y - part * dy)
  expect (gap - town_reach).abs() > 0.2
  gap <= town_reach
}

fn Step.serves(self, corner: Corner) -> Bool { (@wait else 0) > 0 and corner.is_near(@to, @to) }

// The report's rules, box by box, with each stop's seconds dealt out like cards.
fn plain_entry(corners: [Corner], at: Size, steps: [Step]) -> Entry {
  var entry = Entry { box: Mailbox { name: "{at}", place: corners[at].place() } }
  for index, step in reverse steps {
    from = if index == 0 or step.starts_segment { step.to } else { steps[index - 1].to }
    if corners[at].is_near(from, step.to) { entry.status = :passed(arrival(index)) }
  }

  for index, step in reverse steps {
    if not step.serves(corners[at]) { continue }
    entry.status = :served(arrival(index))
    entry.visits += 1
    sharers = List.filled_by(corners.size, i => i).filter(i => step.serves(corners[i]))
    for second in 0..(step.wait else 0) / 10 {
      if sharers[second % sharers.size] == at { entry.seconds += 1 }
    }
  }

  entry
}

test "a round agrees with the plain rules, in a flat town" (
  corners: List<Corner>,
  steps: List<Step>,
) {
  boxes = List.filled_by(corners.size, at => Mailbox { name: "{at}", place: corners[at].place() })
  var round = Round.new(boxes, 15.1), segment = 1, unlisted = List<Unlisted>()
  for index, step in steps {
    if step.starts_segment { segment += 1 }
    (at, tenths) = (step.to.place(), step.wait else 0)
    round.add(point(at, arrival(index).time, 100ms * tenths, segment), arrival(index).distance)
    if tenths > 0 and not corners.any(corner => step.serves(corner)) {
      unlisted.push(Unlisted { place: at, arrival: arrival(index), seconds: tenths / 10 })
    }
  }

  expect round.entries == List.filled_by(corners.size, at => plain_entry(corners, at, steps))
  expect round.unlisted == unlisted
}
