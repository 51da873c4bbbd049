// Follows the cleaned track, and finds which mailboxes were served, passed or missed.
part proofs/rounds

import ./boxes { Mailbox }
import ./geo { Leg, Meters, Place, is_within }
import ./points { Point }
import ./track { millimeters_along }

pub type Reach = Meters where it > 0

// When the van got to a point, and how far it had driven by then.
pub data Arrival { time: Moment, distance: Meters }

pub type Status = served(Arrival) | passed(Arrival) | missed
pub data Entry { box: Mailbox, status: Status = :missed, visits: Int = 0, seconds: Int = 0 }

// A stop that serves no box.
pub data Unlisted { place: Place, arrival: Arrival, seconds: Int }

pub type Round {
  pub readonly reach: Reach,
  pub readonly entries: List<Entry>,
  pub readonly unlisted: List<Unlisted> = [],
  previous: Point? = none,
  pub readonly boxes: ProofOnly<List<Mailbox>>,
  pub readonly points: ProofOnly<List<Point>> = proof_only([]),  // All that have been added.
}
  // Every box has one entry, in the list's order.
  claim @entries.size == @boxes.size
  claim every at in 0..@entries.size { @entries[at].box == @boxes[at] }

  // No second of a stop is lost or counted twice.
  claim @entries.sum(entry => entry.seconds) + @unlisted.sum(stop => stop.seconds)
    == @points.sum(point => stop_seconds(point))

  // Each entry says what the track did at its box.
  claim every entry in @entries { is_status(entry.status, entry.box.place, @points, @reach) }
  claim every entry in @entries {
    entry.visits == @points.count(point => serves(point, entry.box.place, @reach))
  }
  claim every at in 0..@entries.size {
    @entries[at].seconds
      == @points.sum(point => share(stop_seconds(point), served_by(point, @boxes, @reach), at))
  }

  claim are_unlisted(@unlisted, @points, @boxes, @reach)
  claim @previous == @points.last()

spec fn stop_seconds(point: Point) -> Int {
  if point.kind is :stop { (point.departure - point.arrival).seconds() } else { 0 }
}

spec fn serves(point: Point, box: Place, reach: Reach) -> Bool {
  point.kind is :stop and is_within(point.place, box, reach)
}

// Whether the point at this index is within reach, or ends a leg that runs by the box.
spec fn passes(points: [Point], index: Int, box: Place, reach: Reach) -> Bool {
  opaque

  point = points.get(index) else return false
  is_within(point.place, box, reach)
    or (points.get(index - 1) is some(before)
      and before.segment == point.segment
      and Leg.between(before.place, point.place) is some(leg)
      and leg.runs_by(box, reach))
}

spec fn is_arrival(arrival: Arrival, points: [Point], index: Int) -> Bool {
  0 <= index < points.size
    and arrival.time == points[index].arrival
    and arrival.distance.units == millimeters_along(points[..index + 1])
}

spec fn is_status(status: Status, box: Place, points: [Point], reach: Reach) -> Bool {
  opaque

  match status {
    :served(arrival) => any first in 0..points.size {
      serves(points[first], box, reach)
        and is_arrival(arrival, points, first)
        and every index in 0..first { not serves(points[index], box, reach) }
    }
    :passed(arrival) => (every point in points { not serves(point, box, reach) })
      and any first in 0..points.size {
        passes(points, first, box, reach)
          and is_arrival(arrival, points, first)
          and every index in 0..first { not passes(points, index, box, reach) }
      }
    :missed => every index in 0..points.size { not passes(points, index, box, reach) }
  }
}

// The indexes of the boxes that a point serves, in the list's order.
spec fn served_by(point: Point, boxes: [Mailbox], reach: Reach) -> [Int] {
  range_list(0, boxes.size).filter(at => serves(point, boxes[at].place, reach))
}

// How many of these seconds go to the box at this index.
spec fn share(seconds: Int, sharers: [Int], at: Int) -> Int {
  rank = sharers.find(at) else return 0
  seconds / sharers.size + if rank < seconds % sharers.size { 1 } else { 0 }
}

// Whether these are just the stops that serve no box, in order.
spec fn are_unlisted(stops: [Unlisted], points: [Point], boxes: [Mailbox], reach: Reach) -> Bool {
  point = points.last() else return stops.size == 0
  earlier = points[..points.size - 1]
  if point.kind is :travel or boxes.any(box => serves(point, box.place, reach)) {
    return are_unlisted(stops, earlier, boxes, reach)
  }

  stops.last() is some(stop)
    and stop.place == point.place
    and stop.seconds == stop_seconds(point)
    and is_arrival(stop.arrival, points, points.size - 1)
    and are_unlisted(stops[..stops.size - 1], earlier, boxes, reach)
}

pub fn Round.new(boxes: [Mailbox], reach: Reach) -> Round {
  claim result.boxes == boxes and result.reach == reach and result.points.size == 0

  Round { reach, entries: boxes.map(box => Entry { box }), boxes: proof_only(boxes) }
}

// Takes the track's next point, with the running distance up to it.
pub fn Round.add(edit self, point: Point, distance: Meters) {
  proved require distance.units == millimeters_along(@points + [point])
  claim @points == old @points + [point] and @boxes == old @boxes and @reach == old @reach

  arrival = Arrival { time: point.arrival, distance }
  leg = leg_to(point, @previous)
  span = if leg is some(way) { way.span(@reach) } else { @reach.units }
  nearby = find_nearby(@entries, point.place, span)
  pass(edit @entries, nearby, leg, point.place, arrival, @reach)
  prove every at in 0..@entries.size {
    @entries[at].status
      == after_leg((old @entries)[at].status, @boxes[at].place, @points, point, arrival, @reach)
  }

  if point.kind is :stop {
    seconds = (point.departure - point.arrival).seconds()
    sharers = nearby.filter(at => is_within(point.place, @entries[at].box.place, @reach))
    proof sharers_are_served(point, @entries, @boxes, nearby, span, @reach)
    prove sharers == served_by(point, @boxes, @reach)
    if sharers.is_empty() {
      @unlisted.push(Unlisted { place: point.place, arrival, seconds })
    } else {
      serve(edit @entries, sharers, arrival, seconds)
    }
  }

  prove every at in 0..@entries.size {
    is_status(@entries[at].status, @boxes[at].place, @points + [point], @reach)
  } by {
    prove @entries[at].status
      == after_point((old @entries)[at].status, @boxes[at].place, @points, point, arrival, @reach)
    keeps_status((old @entries)[at].status, @boxes[at].place, @points, point, arrival, @reach)
  }

  proof keeps_unlisted(old @unlisted, @unlisted, @points, point, @boxes, @reach)
  @previous = point
  @points = proof_only(@points + [point])
}

// Nobody drove from one segment to the next, so that's no leg.
fn leg_to(point: Point, previous: Point?) -> Leg? {
  from = try previous
  if from.segment == point.segment { Leg.between(from.place, point.place) } else { none }
}

// This is the only loop that visits every box for every point, so keep it cheap.
fn find_nearby(entries: [Entry], place: Place, span: Int) -> List<Size> {
  claim result == range_list(0, entries.size)
    .filter(at => geo.may_be_within(place, entries[at].box.place, span))

  var nearby = List<Size>()
  for at, entry in entries {
    if geo.may_be_within(place, entry.box.place, span) { nearby.push(at) }
  }

  nearby
}

// A box that's near the leg's start was passed at the point before.
fn pass(
  edit entries: [Entry],
  nearby: [Size],
  leg: Leg?,
  place: Place,
  arrival: Arrival,
  reach: Reach,
) {
  claim every at in 0..entries.size {
    was = (old entries)[at]
    is_passed = was.status is :missed
      and nearby.has(at)
      and (is_within(place, was.box.place, reach)
        or (leg is some(way) and way.runs_by(was.box.place, reach)))
    entries[at] == Entry { ..was, status: if is_passed { :passed(arrival) } else { was.status } }
  }

  claim entries.sum(entry => entry.seconds) == (old entries).sum(entry => entry.seconds)

  for at in nearby {
    edit entry = entries[at]
    if entry.status is not :missed { continue }
    if is_within(place, entry.box.place, reach)
        or (leg is some(way) and way.runs_by(entry.box.place, reach)) {
      entry.status = :passed(arrival)
    }
  }
}

// The boxes share the stop's seconds equally, and the earliest ones get those left over.
fn serve(edit entries: [Entry], sharers: [Size], arrival: Arrival, seconds: Int) {
  proved require sharers.size > 0 and seconds >= 0
  proved require is_rising(sharers)

  claim every at in 0..entries.size {
    was = (old entries)[at]
    entries[at].box == was.box
      and entries[at].seconds == was.seconds + share(seconds, sharers, at)
      and entries[at].visits == was.visits + (if sharers.has(at) { 1 } else { 0 })
      and entries[at].status
        == if sharers.has(at) and was.status is not :served(_) {
          :served(arrival)
        } else {
          was.status
        }
  }

  claim entries.sum(entry => entry.seconds) == (old entries).sum(entry => entry.seconds) + seconds

  (each_share, left_over) = (seconds / sharers.size, seconds % sharers.size)
  for rank, at in sharers {
    invariant entries.sum(entry => entry.seconds)
      == (old entries).sum(entry => entry.seconds) + rank * each_share + min(rank, left_over)
    invariant every other in 0..entries.size {
      entries[other].seconds
        == (old entries)[other].seconds
          + if sharers[..rank].has(other) { share(seconds, sharers, other) } else { 0 }
    }

    edit entry = entries[at]
    if entry.status is not :served(_) { entry.status = :served(arrival) }
    entry.visits += 1
    entry.seconds += if rank < left_over { each_share + 1 } else { each_share }
  }
}
