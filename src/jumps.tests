import math { tau }
import random
import ./drives { along, place, timed }

// Screens a whole track at up to 120 km/h, or 33.3 m/s.
fn verdicts(track: [Fix], lookahead: Lookahead = 30, radius: Radius = 15) -> List<Verdict> {
  var screen = Screen.new(radius, 120, lookahead), found = List<Verdict>()
  for fix in track {
    screen.push(fix)
    while screen.next(has_ended: false) is some(verdict) { found.push(verdict) }
  }

  while screen.next(has_ended: true) is some(verdict) { found.push(verdict) }
  found
}

// The index of each fix that's rejected, and why.
fn rejections(track: [Fix], lookahead: Lookahead = 30, radius: Radius = 15) -> List<(Int, Reason)> {
  verdicts(track, lookahead, radius).filter_map(verdict => {
    if verdict is :rejected(fix, reason) { (fix.line, reason) } else { none }
  })
}

test "the limit is on speed, and not on distance" {
  expect rejections(along([0, 33, 66])) == []
  expect rejections(along([0, 33, 67])) == [(2, :jump)]
  expect rejections(timed([(0, 0), (1, 0), (61, 1990)])) == []
}

test "a leap across a field is rejected, and the fix after it isn't" {
  expect rejections(along([0, 10, 400, 30, 40])) == [(2, :jump)]
}

test "a repeated or earlier time is rejected" {
  expect rejections(timed([(0, 0), (1, 5), (1, 5), (3, 15), (2, 10), (4, 20)]))
    == [(2, :out_of_order), (4, :out_of_order)]
}

test "bad fixes at a cold start don't condemn the good ones" {
  expect rejections(along([5000, 0, 10, 20])) == [(0, :jump)]
  expect rejections(along([5000, 5001, -900, 0, 10, 20])) == [(0, :jump), (1, :jump), (2, :jump)]
}

test "a fix that's dated in the future doesn't condemn the good ones" {
  expect rejections(timed([(0, 0), (9999, 5), (2, 10), (3, 15)])) == [(1, :out_of_order)]
  expect rejections(timed([(9999, 0), (1, 5), (2, 10)])) == [(0, :out_of_order)]
}

test "nor do sixteen of them, which is over half the lookahead" {
  is_wrong = List.filled_by(200, second => 50 <= second < 66)
  track = timed(List.filled_by(200, second => {
    (second + if is_wrong[second] { 86_400 } else { 0 }, 10 * second)
  }))

  expect rejections(track) == List.filled_by(16, i => (50 + i, Reason.out_of_order))
}

type Start = Int where 0 <= it <= 40
type Spell = Int where 1 <= it <= 29
type Interval = Int where 1 <= it <= 10  // In seconds.
type Skew = Int where -100 <= it <= 100  // In fixes.

test "a clock that's wrong for under a lookahead puts at most twice as many fixes out of order" (
  start: Start,
  spell: Spell,
  interval: Interval,
  skew: Skew,
) {
  error = skew * each(1, 1000)
  track = timed(List.filled_by(200, line => {
    (interval * (line + if start <= line < start + spell { error } else { 0 }), 10 * line)
  }))

  // A small error can also make a step look too fast, which is judged like any other jump.
  lost = rejections(track)
  misdated = lost.filter(((_, reason)) => reason is :out_of_order)
  expect misdated.size <= 2 * spell

  // If it's far ahead, there's no doubt which fixes are wrong.
  wrong = List.filled_by(spell, i => (start + i, Reason.out_of_order))
  if error > 2 * spell { expect misdated == wrong }
  if error > 2 * spell + 30 { expect lost == wrong }
}

test "a few misdated rows at the end don't cost more good ones before them" (
  good: Start,
  misdated: Span,
  interval: Interval,
  skew: Skew,
) {
  error = skew * each(1, 1000)
  track = timed(List.filled_by(good + misdated, line => {
    (interval * (line + if line >= good { error } else { 0 }), 10 * line)
  }))

  lost = rejections(track).count(((line, _)) => line < good)
  expect lost <= misdated

  // If the whole track is in sight, and they don't outnumber the good ones, they cost none.
  if track.size <= 30 and misdated <= good { expect lost == 0 }
}

test "a leap can't hide in a gap" {
  expect rejections(timed([(0, 0), (1, 0), (31, 500), (32, 0), (33, 0)])) == [(2, :jump)]
}

test "a leap that lasts is rejected whole, and nothing else is" {
  speed = each(0, 5, 15)
  offset = each(-2000, -100, 60, 300)
  seconds = each(1, 2, 5, 12)
  start = each(20, 40)
  is_out = List.filled_by(80, second => start <= second < start + seconds)
  track =
    along(List.filled_by(80, second => speed * second + if is_out[second] { offset } else { 0 }))
  expect rejections(track) == List.filled_by(seconds, second => (start + second, Reason.jump))
}

test "a leap doesn't condemn the few good fixes before it" {
  expect rejections(along([0, 10, 500, 510, 520, 50, 60, 70]))
    == [(2, :jump), (3, :jump), (4, :jump)]

  // These two come between one leap and the next.
  track = along([0, 20, 900, 900, 900, 100, 120, -60, -60, -60, 200, 220, 240])
  expect verdicts(track).filter_map(verdict => {
    if verdict is :accepted(fix) { fix.line } else { none }
  }) == [0, 1, 5, 6, 10, 11, 12]
}

type Pace = Int where 0 <= it <= 25  // In meters a second.
type Gap = Int where 0 <= it <= 120  // In seconds.
type Lead = Int where 1 <= it <= 20
type Span = Int where 1 <= it <= 15
type Offset = Int where 150 <= it <= 3000

// The signal is lost for a while. Then `lead` good fixes come, and `span` that are off the road.
data Leap { gap: Gap, lead: Lead, span: Span, offset: Offset }
type Leaps = List<Leap> where it.size <= 4

test "a leap of up to half the lookahead costs just its own fixes, wherever it comes" (
  leaps: Leaps,
  pace: Pace,
) {
  var track = List<Fix>(), expected = List<(Int, Reason)>(), second = 0
  for leap in leaps {
    second += leap.gap
    for tick in 0..leap.lead + leap.span + 31 {
      is_out = leap.lead <= tick < leap.lead + leap.span
      if is_out { expected.push((track.size, :jump)) }
      track.push(Fix {
        line: track.size,
        time: Moment.from_seconds(second),
        place: place(F64(pace * second), if is_out { F64(leap.offset) } else { 0.0 }),
      })

      second += 1
    }
  }

  expect rejections(track) == expected
}

type Stuck = Int where 1 <= it <= 30
type Field = Int where 50 <= it <= 3000
type Drift = Int where 0 <= it <= 20  // In meters a second.
type Creep = Int where -14 <= it <= 14

// The tracker leaps north and drifts on from there. It comes back `creep` meters from where it
// left.
data Excursion {
  stuck: Stuck,
  field: Field,
  drift: Drift,
  is_repeated: Bool,
  creep: Creep,
  rest: Lead,
}

type Excursions = List<Excursion> where it.size <= 4

test "a leap out and back costs just its own fixes, however much of the lookahead it takes" (
  excursions: Excursions,
) {
  lookahead = each(2, 6, 30)
  var track = along(List.filled(31, 0)), expected = List<(Int, Reason)>(), second = 31, east = 0
  for excursion in excursions {
    for tick in 0..min(excursion.stuck, lookahead) {
      if excursion.is_repeated and tick % 2 == 1 { second -= 1 }
      north = excursion.field
        + excursion.drift * if excursion.is_repeated { tick / 2 } else { tick }
      expected.push((track.size, :jump))
      track.push(Fix {
        line: track.size,
        time: Moment.from_seconds(second),
        place: place(F64(east), F64(north)),
      })

      second += 1
    }

    east += excursion.creep
    for _ in 0..excursion.rest {
      track.push(Fix {
        line: track.size,
        time: Moment.from_seconds(second),
        place: place(F64(east)),
      })

      second += 1
    }
  }

  expect rejections(track, lookahead) == expected
}

fn jumps_at(first: Int, count: Size) -> List<(Int, Reason)> {
  List.filled_by(count, i => (first + i, Reason.jump))
}

test "a leap that outlasts the lookahead, or doesn't leap back inside the radius, is partly believed" {
  home = List.filled(40, 0)
  expect rejections(along(home + List.filled(30, 290) + home)) == jumps_at(40, 30)
  expect rejections(along(home + List.filled(31, 290) + home)) == jumps_at(40, 8) + jumps_at(71, 8)

  beside = along(home + List.filled(19, 90) + List.filled(40, 16))
  expect rejections(beside, radius: 17) == jumps_at(40, 19)
  expect rejections(beside, radius: 15) == jumps_at(40, 2) + jumps_at(59, 2)

  var after_gap = along(home + List.filled(19, 90) + home)
  for edit fix in after_gap[59..] { fix.time += 1m }
  expect rejections(after_gap) == jumps_at(40, 2)
}

test "a long trip between two glitches is no leap, if the van drove back in between" {
  home = List.filled(40, 0)
  trip = [40, 20, 0, -30] + List.filled(15, -60) + [-30, 0, 20, 40]
  expect rejections(along(home + trip + home)) == [(40, :jump), (63, :jump)]
}

test "a short one looks like a leap and is lost, as NOTES.md says, but not with one glitch" {
  home = List.filled(40, 0)
  var track = along(home + [0, 8, 16, 24, 16, 8, 0] + home)
  track[40].place = place(37.0, 15.0)
  expect rejections(track) == [(40, :jump)]

  track[46].place = place(40.0, -2.0)
  expect rejections(track) == jumps_at(40, 7)
}

test "an old row that's sent again doesn't hide a leap out, and is no leap back" {
  home = List.filled(40, 0)
  track = along(home + List.filled(19, 90) + home)
  expect rejections(track[..40] + [track[39]] + track[40..])
    == [(39, Reason.out_of_order)] + jumps_at(40, 19)

  moved = along(home + List.filled(60, 90))
  expect rejections(moved[..65] + [moved[39]] + moved[65..])
    == jumps_at(40, 2) + [(39, Reason.out_of_order)]
}

test "the fix that comes back isn't doubted for the gap, so the next leap is rejected too" {
  track = along(List.filled(40, 0) + [200, 200, 40] + List.filled(25, 100) + List.filled(40, 40))
  expect rejections(track, radius: 50) == jumps_at(40, 2) + jumps_at(43, 25)
}

type Remote = Int where 6000 <= it <= 50_000  // Too far for the longest gap, lead and run.

test "a run that the van couldn't have reached is no witness against the fixes after a gap" (
  gap: Gap,
  lead: Lead,
  run: Stuck,
  remote: Remote,
  after: Start,
  pace: Pace,
) {
  // Reach is measured from an accepted fix, so the track begins with a lookahead of good ones.
  first = 31 + lead
  var track = timed(List.filled_by(first + run + after, line => {
    second = if line < 31 { line } else { line + gap }
    (second, pace * second)
  }))

  for edit fix in track[first..first + run] { fix.place = place(0.0, F64(remote)) }

  expect rejections(track).all(((line, _)) => line >= first)
}

type Side = Int where 1 <= it <= 7
type Wide = Int where 500 <= it <= 3000  // Too far to reach before the leap ends.

test "a leap that only ties with the good fixes around it doesn't win" (
  gap: Gap?,
  before: Side,
  after: Side,
  wide: Wide,
  pace: Pace,
) {
  size = before + after
  start: List<(Int, Int)> = if gap is some(seconds) {
    [(-1 - seconds, pace * (-1 - seconds))]
  } else {
    []
  }

  var track = timed(start + List.filled_by(2 * size, second => (second, pace * second)))
  first = start.size + before
  for edit fix in track[first..first + size] { fix.place = place(0.0, F64(wide)) }

  expect rejections(track) == jumps_at(first, size)
}

test "a small glitch on the road doesn't condemn the fixes after a gap" {
  track = timed([(0, 0), (20, 500), (21, 525), (22, 565), (23, 575), (24, 600), (25, 625)])
  expect rejections(track) == [(3, :jump)]
}

test "nor those before it, if it can be reached and only the step after it is too fast" {
  lagging = along([0, 25, 50, 55, 100, 125, 150, 175, 200])
  expect rejections(lagging) == [(3, :jump)]

  misdated =
    timed(List.filled_by(30, second => (if second == 3 { 8 } else { second }, 10 * second)))
  expect rejections(misdated) == [(3, :out_of_order)]
}

type Slip = Int where -100 <= it <= 100

test "one fix that's off by any amount costs none of those before it on a straight road" (
  gap: Gap?,
  lead: Lead,
  east: Slip,
  north: Slip,
) {
  pace = each(0, 5, 15, 25, 30)
  var track = along(List.filled_by(60, second => pace * second))
  if gap is some(seconds) {
    track = timed([(-1 - seconds, pace * (-1 - seconds))]) + track
  }

  for line, edit fix in track { fix.line = line }

  glitch = track.size - 60 + lead
  track[glitch].place = place(F64(pace * lead + east), F64(north))
  expect rejections(track).all(((line, _)) => line >= glitch)
}

// A believable drive, whose fixes come from a fifth of a second to a minute apart. It sometimes
// turns, and may keep close to the limit, where a fix that lags takes longest to catch up from.
fn uneven_drive(size: Size, edit rng: random.Rng) -> List<Fix> {
  intervals = List.filled_by(3, _ => [200ms, 1s, 1s, 3s, 10s, 1m][rng.below(6)])
  speeds = List.filled_by(2, _ => [0.0, 5.0, 15.0, 28.0, 32.0, 33.0][rng.below(6)])
  var east = 0.0, north = 0.0, heading = 0.0, time = Moment.from_seconds(0), track = List<Fix>()
  for line in 0..size {
    interval = intervals[if rng.below(4) == 0 { rng.below(3) } else { 0 }]
    length = speeds[rng.below(2)] * interval.float_seconds()
    if rng.below(10) == 0 { heading = tau * rng.float() }

    // The map is only flat nearby.
    if east.hypot(north) > 5000.0 { heading = (-north).atan2(-east) }
    east += length * heading.cos()
    north += length * heading.sin()
    time += interval
    track.push(Fix { line, time, place: place(east, north) })
  }

  track
}

// A fix that's off from this one, by a little or a lot, in its place, its time or both.
fn spoiled(fix: Fix, edit rng: random.Rng) -> Fix {
  degrees = [0, 3000, 10_000, 300_000][rng.below(4)]
  millis = [0, 1000, 5000, 100_000][rng.below(4)]
  latitude = fix.place.latitude + geo.Degrees.units(rng.between(-degrees, degrees))
  longitude = fix.place.longitude + geo.Degrees.units(rng.between(-degrees, degrees))
  time = fix.time + Duration.from_ms(rng.between(-millis, millis))
  Fix { ..fix, time, place: geo.Place(latitude, longitude) }
}

test "one bad fix costs at most two, or one if it's in order, however unevenly they come" (
  seed: u16,
) {
  var rng = random.new(seed)
  for lookahead in [2, 3, 5, 10, 30, 30, 60] {
    var track = uneven_drive(rng.between(3, 3 * lookahead), edit rng)
    bad = rng.below(track.size)
    track[bad] = spoiled(track[bad], edit rng)
    if rng.below(2) == 0 and bad > 0 { track[bad].time = track[bad - 1].time + 1s }
    lost = rejections(track, lookahead)
    is_in_order = without_late_fixes(track).size == track.size
    expect lost.size <= if is_in_order { 1 } else { 2 }
    expect lost.all(((line, _)) => (line - bad).abs() <= 1)
  }
}

test "a fix that lags at speed is rejected, and not those that take time to catch up from it" {
  var track = along(List.filled_by(80, second => 30 * second))
  track[40].place = track[39].place
  expect rejections(track) == [(40, :jump)]

  // A row that's sent twice in the lookahead doesn't hide that.
  expect rejections(track[..51] + track[50..]) == [(40, :jump), (50, :out_of_order)]
}

test "the last fix before a leap of a whole lookahead isn't taken for one that lags" {
  lookahead = each(2, 30)
  home = List.filled(40, 0)
  track = along(home + List.filled_by(lookahead, second => 62 + 32 * second) + home)
  expect rejections(track, lookahead) == jumps_at(40, lookahead)
  expect rejections(track[..40] + track[39..], lookahead)
    == [(39, Reason.out_of_order)] + jumps_at(40, lookahead)
}

test "fixes that are sent again cost only the copies" {
  track = timed([(0, 0), (1, 5), (2, 10), (0, 0), (1, 5), (2, 10), (3, 15)])
  expect rejections(track) == [(3, :out_of_order), (4, :out_of_order), (5, :out_of_order)]
  expect rejections(timed([(0, 900), (0, 900), (1, 0), (1, 0), (2, 5), (2, 5)]))
    == [(0, :jump), (1, :jump), (3, :out_of_order), (5, :out_of_order)]
}

fn segments(track: [Fix], lookahead: Lookahead) -> List<Int> {
  verdicts(track, lookahead).filter_map(verdict => {
    if verdict is :accepted(fix) { fix.segment } else { none }
  })
}

test "a tracker that settles somewhere else starts a new segment" {
  expect segments(along([9000, 9000, 9000, 9000, 9000, 0, 5, 10, 15]), 3)
    == [1, 1, 1, 1, 1, 2, 2, 2, 2]
}

test "a leap that comes back in sight, or ends the input, starts no segment" {
  expect segments(along([0, 0, 0, 0, 9000, 9000, 9000, 0]), 3) == [1, 1, 1, 1, 1]
  expect segments(along([0, 0, 0, 0, 9000, 9000]), 3) == [1, 1, 1, 1]
}

test "with the default lookahead, it takes 31 fixes away, or 11 that end the input" {
  home = List.filled(40, 0)
  expect segments(along(home + List.filled(30, 9000) + home), 30) == List.filled(80, 1)
  expect segments(along(home + List.filled(31, 9000) + home), 30).has(2)
  expect segments(along(home + List.filled(10, 9000)), 30) == List.filled(40, 1)
  expect segments(along(home + List.filled(11, 9000)), 30).count(segment => segment == 2) == 11
}
