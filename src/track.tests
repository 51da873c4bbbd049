// The spec's rules, checked on whole tracks from the outside.
import math { tau }
import random
import ./drives { place, thinned }
import ./geo { Place, distance }

const rule = StopRule { radius: 15, min_stop: 10s }

data Cleaned {
  points: List<Point> = [],
  rejected: List<Int> = [],
  tally: Tally = Tally {},
  distance: Meters = 0,
}

fn Cleaned.take_from(edit self, edit track: Track, has_ended: Bool) {
  while track.next(has_ended) is some(event) {
    match event {
      :point(point, _) => @points.push(point)
      :rejected(fix, _) => @rejected.push(fix.line)
    }
  }

  @tally = track.tally
  @distance = track.distance
}

fn clean(fixes: [Fix], lookahead: Lookahead = 30) -> Cleaned {
  var track = Track.new(rule, 120, lookahead), cleaned = Cleaned {}
  for fix in fixes {
    track.push(fix)
    cleaned.take_from(edit track, has_ended: false)
  }

  cleaned.take_from(edit track, has_ended: true)
  cleaned
}

// A vehicle that logs where it is, once every `interval` seconds.
data Van {
  east: F64 = 0.0,
  north: F64 = 0.0,
  second: Int = 0,
  interval: Int = 1,
  log: List<Fix> = [],
}

fn Van.tick(edit self, off_east: F64 = 0.0, off_north: F64 = 0.0) {
  @log.push(Fix {
    line: @log.size,
    time: Moment.from_seconds(@second),
    place: place(@east + off_east, @north + off_north),
  })

  @second += @interval
}

// Stands still, while the fixes scatter over a disk of `jitter` meters.
fn Van.park(edit self, ticks: Int, jitter: F64, edit rng: random.Rng) {
  for _ in 0..ticks {
    angle = tau * rng.float()
    off = jitter * rng.float().sqrt()
    @tick(off * angle.cos(), off * angle.sin())
  }
}

// Drives in a straight line, at no more than `speed` meters a second.
fn Van.drive_to(edit self, east: F64, north: F64, speed: F64) {
  length = (east - @east).hypot(north - @north)
  ticks = (length / speed / F64(@interval)).ceil().to_int() else panic("it's a short way")
  for left in reverse 1..=ticks {
    @east += (east - @east) / F64(left)
    @north += (north - @north) / F64(left)
    @tick()
  }
}

type Small = Int where -40 <= it <= 40
type Ticks = Int where 0 <= it <= 25

type Mishap =
  | roll(east: Small, north: Small)
  | park(Ticks)
  | leap(Small, Ticks)
  | move(Small)
  | clock(Small)

test "whatever the tracker does, each fix is counted once and nothing overlaps" (
  mishaps: List<Mishap>,
  seed: u8,
) {
  var van = Van {}, rng = random.new(seed)
  for mishap in mishaps {
    match mishap {
      :roll(east, north) => van.drive_to(van.east + F64(east), van.north + F64(north), 6.0)
      :park(ticks) => van.park(ticks, 12.0, edit rng)
      :leap(far, ticks) => for _ in 0..ticks { van.tick(F64(far * 30)) }
      :move(far) => van.north += F64(far * 100)
      :clock(seconds) => van.second += seconds
    }
  }

  cleaned = clean(van.log, each(2, 30))
  kept = van.log.filter(fix => not cleaned.rejected.has(fix.line))
  expect kept.size + cleaned.rejected.size == van.log.size
  for fix in kept {
    holders = cleaned.points.filter(point => point.arrival <= fix.time <= point.departure)
    expect holders.size == 1
    expect distance(holders[0].place, fix.place) <= 30.001  // Twice the radius, and its rounding.
  }

  var total: Meters = 0
  for i, point in cleaned.points {
    expect point.fix_count == kept.count(fix => point.arrival <= fix.time <= point.departure)
    expect kept.any(
      fix => point.arrival <= fix.time <= point.departure and fix.place == point.place
    )
    if i == 0 { continue }
    before = cleaned.points[i - 1]
    expect before.departure < point.arrival
    if before.segment != point.segment { continue }
    total += distance(before.place, point.place)
    if before.kind is :travel and point.kind is :travel {
      kmh = F64(distance(before.place, point.place).units) * 0.0036
        / (point.arrival - before.departure).float_seconds()
      expect kmh <= 120.0
    }
  }

  expect cleaned.distance == total
  expect cleaned.tally == Tally {
    pushed: van.log.size,
    travel: cleaned.points.count(point => point.kind is :travel),
    in_stops: cleaned.points.filter(point => point.kind is :stop).sum(point => point.fix_count),
    rejected: cleaned.rejected.size,
  }
}

table Pause       | seconds: Int {
  minute          | 60
  day             | 86_400
  just_over_a_day | 86_401
  years           | 1_500_000_000
}

// The tracker is silent, and then the van parks where it has got to, and drives on.
data Shift { pause: Pause, moved: Small?, parked: Ticks, driven: Small? }
type Shifts = List<Shift> where it.size <= 6

test "gaps of over 24 hours cost no fix, and split the track into days that add up" (
  shifts: Shifts,
) {
  var van = Van {}, rng = random.new(0), days: List<List<Fix>> = [[]]
  for i, shift in shifts {
    van.second += shift.pause.seconds - van.interval
    van.east += F64(shift.moved else 0)
    if i > 0 and shift.pause.seconds > 86_400 { days.push([]) }
    first = van.log.size
    van.park(1 + shift.parked, 0.0, edit rng)
    van.drive_to(van.east + F64(shift.driven else 0), 0.0, 6.0)
    days[days.size - 1].extend(van.log[first..])
  }

  cleaned = clean(van.log, each(2, 30))
  expect cleaned.rejected == []

  var total: Meters = 0
  for i, day in days {
    points = cleaned.points.filter(point => point.segment == i + 1)
    expect points.sum(point => point.fix_count) == day.size
    expect points.first()?.arrival == day.first()?.time
    for j in 1..points.size { total += distance(points[j - 1].place, points[j].place) }
  }

  expect cleaned.distance == total
}

type Length = Int where 16 <= it <= 70
type Bearing = Int where 0 <= it < 360

table Pace | speed: F64 {
  creep    | 0.3
  amble    | 0.7
  walk     | 1.4
  roll     | 3.0
  drive    | 10.0
  race     | 33.0
}

table Sampling | seconds: Int {
  dense        | 1
  medium       | 5
  sparse       | 20
}

data Errand {
  length: Length,
  bearing: Bearing,
  out: Pace,
  back: Pace,
  sampling: Sampling,
  comes_by_road: Bool,
  leaves_by_road: Bool,
  wait_before: Ticks,
  wait_at_porch: Ticks,
  wait_after: Ticks,
}

// Returns the cleaned track, and where the porch was.
fn Errand.run(self) -> (Cleaned, Place) {
  var van = Van { interval: @sampling.seconds }, rng = random.new(0)
  if @comes_by_road { van.east = -100.0 }
  van.tick()
  van.drive_to(0.0, 0.0, 15.0)
  van.park(@wait_before, 0.0, edit rng)

  angle = F64(@bearing).to_radians()
  van.drive_to(F64(@length) * angle.sin(), F64(@length) * angle.cos(), @out.speed)
  porch = place(van.east, van.north)
  van.park(@wait_at_porch, 0.0, edit rng)
  van.drive_to(0.0, 0.0, @back.speed)
  van.park(@wait_after, 0.0, edit rng)
  if @leaves_by_road { van.drive_to(100.0, 0.0, 15.0) }

  (clean(van.log), porch)
}

fn Errand.keeps_porch(self) -> Bool {
  (cleaned, porch) = @run()
  cleaned.rejected.is_empty() and cleaned.points.any(point => point.place == porch)
}

// With no stop to measure from, a trip whose two ends are in one stop's circle doesn't exceed it.
fn Errand.fits_in_one_stop(self) -> Bool {
  (cleaned, porch) = @run()
  cleaned.points.any(point => {
    point.kind is :stop
      and distance(point.center, place(0.0)) <= 15
      and distance(point.center, porch) <= 15
  })
}

test "a trip from a stop, beyond its radius and back, keeps its farthest point" (errand: Errand) {
  expect Errand { ..errand, wait_before: max(errand.wait_before, 10) }.keeps_porch()
}

test "so does a trip from the open road" (errand: Errand) {
  expect errand.keeps_porch() or errand.fits_in_one_stop()
}

// This leaves just the landmarks. What's among them is in the full track too.
const wide_spacing = 5000

test "and no spacing leaves it out" (errand: Errand) {
  (cleaned, porch) = errand.run()
  expect thinned(cleaned.points, wide_spacing).any(point => point.place == porch)
    == cleaned.points.any(point => point.place == porch)
}

test "short trips that a stop's circle once hid" {
  errand = Errand {
    length: 17,
    bearing: 0,
    out: :walk,
    back: :walk,
    sampling: :dense,
    comes_by_road: true,
    leaves_by_road: true,
    wait_before: 0,
    wait_at_porch: 0,
    wait_after: 0,
  }

  expect errand.keeps_porch()
  expect Errand {
    ..errand,
    length: 18,
    bearing: 115,
    out: :roll,
    back: :amble,
    sampling: :medium,
    wait_before: 20,
  }.keeps_porch()

  expect Errand {
    ..errand,
    length: 22,
    out: :drive,
    back: :amble,
    sampling: :sparse,
    wait_before: 20,
    wait_after: 20,
    leaves_by_road: false,
  }.keeps_porch()

  expect Errand {
    ..errand,
    length: 18,
    bearing: 89,
    out: :race,
    back: :amble,
    wait_before: 19,
    wait_after: 4,
  }.keeps_porch()
}

test "a porch is kept if the signal is lost on the way there, and the tracker then leaps" {
  var van = Van {}, rng = random.new(0)
  van.park(20, 0.0, edit rng)
  van.second += 30
  van.north = 200.0
  van.park(2, 0.0, edit rng)
  for _ in 0..3 { van.tick(off_east: 700.0) }
  van.north = 180.0
  van.drive_to(0.0, 0.0, 5.0)

  cleaned = clean(van.log)
  expect cleaned.points.any(point => point.place == place(0.0, 200.0))
  expect cleaned.rejected == [22, 23, 24]
}

test "an hour of parked jitter is one stop, and adds no distance" (seed: u8) {
  var van = Van {}, rng = random.new(seed)
  van.park(3600, 7.0, edit rng)
  cleaned = clean(van.log)
  expect cleaned.points.size == 1 and cleaned.points[0].fix_count == 3600
  expect cleaned.distance == 0
}

test "a route has a stop at each mailbox, loses just its leaps, and has its true length" (
  seed: u8,
) {
  var van = Van {}, rng = random.new(seed), mailboxes = List<Place>(), leaps = List<Int>()
  van.tick()
  for _ in 0..10 {
    van.drive_to(van.east + F64(rng.between(100, 400)), 0.0, 15.0)
    mailboxes.push(place(van.east))
    van.park(rng.between(15, 60), 4.0, edit rng)
    for _ in 0..rng.below(5) {
      leaps.push(van.log.size)
      van.tick(off_north: 300.0)
    }
  }

  van.drive_to(van.east + 100.0, 0.0, 15.0)
  cleaned = clean(van.log)
  found = cleaned.points.filter(point => point.kind is :stop)
  expect cleaned.rejected == leaps
  expect found.size == mailboxes.size
  for i, stop in found { expect distance(stop.place, mailboxes[i]) <= 4.1 }
  expect (cleaned.distance - distance(place(0.0), place(van.east))).abs() <= 10
}

type Leg { east: Small, north: Small }
type Legs = List<Leg> where it.size <= 4
type Jitter = Int where 0 <= it <= 4

// From a mailbox along any legs at all, with a wait on the way, and back to the mailbox.
data Ramble {
  before_wait: Legs,
  after_wait: Legs,
  pace: Pace,
  sampling: Sampling,
  jitter: Jitter,
  wait: Ticks,
  wait_after: Ticks,
  then: Leg,
}

fn Van.drive_by(edit self, leg: Leg, speed: F64) {
  @drive_to(@east + F64(leg.east), @north + F64(leg.north), speed)
}

fn Ramble.keeps_farthest(self, seed: u8) -> Bool {
  var van = Van { interval: @sampling.seconds }, rng = random.new(seed)
  van.park(15, 0.0, edit rng)
  for leg in @before_wait { van.drive_by(leg, @pace.speed) }
  van.park(@wait, F64(@jitter), edit rng)
  for leg in @after_wait { van.drive_by(leg, @pace.speed) }
  van.drive_to(0.0, 0.0, @pace.speed)
  trip = copy van.log
  van.park(@wait_after, 0.0, edit rng)
  van.drive_by(@then, 10.0)

  cleaned = clean(van.log)
  mailbox = cleaned.points[0]
  accepted = trip.filter(fix => not cleaned.rejected.has(fix.line))
  farthest = accepted.max_by(fix => distance(mailbox.center, fix.place)) else panic("it parked")
  length = distance(mailbox.center, farthest.place)

  // Once the van has left another stop, or parked at the mailbox again, it's on a new trip.
  is_new_trip = cleaned.points[1..].any(point => {
    has_parked = distance(mailbox.center, point.center) <= 7.5
      and trip.any(fix => fix.place == point.center and point.arrival <= fix.time < farthest.time)
    point.kind is :stop and (point.departure < farthest.time or has_parked)
  })

  length <= 15 or is_new_trip or thinned(cleaned.points, wide_spacing).any(point => {
    point.arrival <= farthest.time <= point.departure and point.place == farthest.place
  })
}

test "a drive from a stop keeps its farthest fix, whatever its shape or the spacing" (
  ramble: Ramble,
  seed: u8,
) {
  expect ramble.keeps_farthest(seed)
}

type LoopRadius = Int where 4 <= it <= 25
type Stem = Int where 10 <= it <= 150
type Slant = Int where -45 <= it <= 45
type Aside = Int where -12 <= it <= 12
type Speedometer = Int where 3 <= it <= 8
type Interval = Int where 1 <= it <= 5

// A driveway that goes north from the road, and ends in a circle.
data TurningLoop {
  stem: Stem,
  slant: Slant,  // In degrees east of north.
  radius: LoopRadius,
  is_clockwise: Bool,
  speed: Speedometer,
  interval: Interval,
  aside: Aside,  // How many meters past the far end the van waits.
  wait: Ticks,
}

// Drives round the circle between two angles, which are measured from the stem.
fn TurningLoop.drive_round(self, edit van: Van, from: F64, to: F64) {
  radius = F64(@radius)
  slant = F64(@slant).to_radians()
  steps = (to - from) * radius / F64(@speed * @interval)
  ticks = steps.ceil().to_int() else panic("it's a short way")
  for tick in 1..=ticks {
    angle = from + (to - from) * F64(tick) / F64(ticks)
    along = F64(@stem) + radius * (1.0 - angle.cos())
    across = radius * angle.sin() * if @is_clockwise { -1.0 } else { 1.0 }
    van.east = along * slant.sin() + across * slant.cos()
    van.north = along * slant.cos() - across * slant.sin()
    van.tick()
  }
}

data FarEnd {
  shortfall: Meters,       // How far the track falls short of it, or 0 if it's within the radius.
  fits_in_one_stop: Bool,  // Whether it and the driveway's mouth are in one stop's circle.
}

// Drives up from the road, round the loop, back, and on along the road. Returns what became of the
// fix that's farthest from the driveway's mouth.
fn TurningLoop.run(self, take start: Van, jitter: F64, edit rng: random.Rng) -> FarEnd {
  var van = start
  first = van.log.size
  slant = F64(@slant).to_radians()
  porch = tau / 2.0 + F64(@aside) / F64(@radius)
  van.drive_to(F64(@stem) * slant.sin(), F64(@stem) * slant.cos(), F64(@speed))
  @drive_round(edit van, 0.0, porch)
  van.park(@wait, jitter, edit rng)
  @drive_round(edit van, porch, tau)
  van.drive_to(0.0, 0.0, F64(@speed))
  trip = copy van.log[first..]
  van.drive_to(600.0, 0.0, 15.0)

  mouth = place(0.0)
  far_end = trip.max_by(fix => distance(mouth, fix.place))?.place else panic("it drove")
  longest = distance(mouth, far_end)
  points = thinned(clean(van.log).points, wide_spacing)
    .filter(point => trip.any(fix => fix.place == point.place))
  drawn = points.map(point => distance(mouth, point.place)).max() else 0
  FarEnd {
    shortfall: if longest <= 15 { 0 } else { longest - drawn },
    fits_in_one_stop: points.any(point => {
      point.kind is :stop
        and distance(point.center, mouth) <= 15
        and distance(point.center, far_end) <= 15
    }),
  }
}

test "a turning loop keeps its far end, after a stop at its mailbox" (
  driveway: TurningLoop,
  jitter: Jitter,
  seed: u8,
) {
  var van = Van { interval: driveway.interval }, rng = random.new(seed)
  van.park(15, 0.0, edit rng)
  expect driveway.run(van, F64(jitter), edit rng).shortfall == 0
}

type Stretch = Int where 50 <= it <= 300

// A drive to the next mailbox, which may first go the other way and turn round.
data Hop { is_east: Bool, detour: Stretch?, length: Stretch }

test "a mailbox on a straight road stays at its center, whichever way the van is going" (
  hops: List<Hop>,
  speed: Speedometer,
  interval: Interval,
  jitter: Jitter,
  seed: u8,
) {
  var van = Van { interval }, rng = random.new(seed), passed = List<Moment>()
  van.park(15, 0.0, edit rng)
  for hop in hops.first_items(6) {
    way = if hop.is_east { 1.0 } else { -1.0 }
    if hop.detour is some(detour) { van.drive_to(van.east - way * F64(detour), 0.0, F64(speed)) }
    van.drive_to(van.east + way * F64(hop.length), 0.0, F64(speed))
    van.park(10, F64(jitter), edit rng)
    passed.push(Moment.from_seconds(van.second))
    van.park(10, F64(jitter), edit rng)
    van.drive_to(van.east + way * 50.0, 0.0, F64(speed))
  }

  points = clean(van.log).points
  for time in passed {
    expect points.any(point => {
      point.kind is :stop
        and point.arrival <= time <= point.departure
        and point.place == point.center
    })
  }
}

type Road = Int where 50 <= it <= 500

test "a turning loop keeps its far end when it's entered from the open road" (
  driveway: TurningLoop,
  road: Road,
  has_stopped_before: Bool,
) {
  var van = Van { east: -F64(road), interval: driveway.interval }, rng = random.new(0)

  // A loop that passes within the radius of that stop has come back to it, and is a trip from
  // there.
  along = F64(driveway.stem + driveway.radius)
  slant = F64(driveway.slant).to_radians()
  gap = (along * slant.sin() - van.east).hypot(along * slant.cos()) - F64(driveway.radius)
  van.park(if has_stopped_before and gap > 15.02 { 15 } else { 1 }, 0.0, edit rng)
  van.drive_to(0.0, 0.0, 15.0)

  // Two fixes on either side of the far end can tie, to within the rounding of their degrees.
  far_end = driveway.run(van, 0.0, edit rng)
  expect far_end.shortfall <= 0.02 or far_end.fits_in_one_stop
}

test "and when its way back is near the road before it's near the driveway's mouth" {
  driveway = TurningLoop {
    stem: 10,
    slant: 0,
    radius: 13,
    is_clockwise: false,
    speed: 3,
    interval: 2,
    aside: 0,
    wait: 0,
  }

  var van = Van { east: -50.0, interval: 2 }, rng = random.new(0)
  van.tick()
  van.drive_to(0.0, 0.0, 15.0)
  expect driveway.run(van, 0.0, edit rng).shortfall == 0
}

test "a loop that's too long for the lookahead keeps its far end with a larger one" {
  var van = Van { east: -100.0 }, rng = random.new(0)
  van.drive_to(0.0, 0.0, 15.0)
  van.drive_to(0.0, 20.0, 4.0)
  for tick in 1..=120 {
    angle = tau * F64(tick) / 120.0
    van.drive_to(60.0 * angle.sin(), 80.0 - 60.0 * angle.cos(), 4.0)
    if tick == 63 { van.park(20, 0.0, edit rng) }
  }

  van.drive_to(0.0, 0.0, 4.0)
  van.drive_to(100.0, 0.0, 15.0)
  far_end = place(0.0, 140.0)
  expect not clean(van.log).points.any(point => point.place == far_end)
  expect clean(van.log, 100).points.any(point => point.kind is :stop and point.place == far_end)
}

// The van drives by a leg, and may wait at its end.
data Call { leg: Leg, wait: Ticks }
type Calls = List<Call> where it.size <= 6

fn Van.make_calls(edit self, calls: [Call], edit rng: random.Rng) {
  @tick()
  for call in calls {
    @drive_by(call.leg, 6.0)
    @park(call.wait, 4.0, edit rng)
  }
}

// What a map shows of a segment.
fn drawn(points: [Point], segment: Int) -> List<(Moment, Moment, Place)> {
  points
    .filter(point => point.segment == segment)
    .map(point => (point.arrival, point.departure, point.place))
}

test "a segment is drawn as it would be alone, whatever came before it" (
  earlier: Calls,
  today: Calls,
  moved: Leg,
  seed: u8,
) {
  var van = Van {}, rng = random.new(seed)
  van.make_calls(earlier, edit rng)
  first = van.log.size
  van.second += 3 * 86_400
  van.east += F64(moved.east)
  van.north += F64(moved.north)
  van.make_calls(today, edit rng)

  (both, alone) = (clean(van.log).points, clean(van.log[first..]).points)
  expect drawn(both, 2) == drawn(alone, 1)
  expect drawn(thinned(both, wide_spacing), 2) == drawn(thinned(alone, wide_spacing), 1)
}
