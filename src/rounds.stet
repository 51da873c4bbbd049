// Follows the cleaned track, and finds which mailboxes were served, passed or missed.
import ./boxes { Mailbox }
import ./geo { Leg, Meters, Place }
import ./points { Point }

pub type Reach = Meters where it > 0

// When the van got to a point, and how far it had driven by then.
pub data Arrival { time: Moment, distance: Meters }

pub type Status = served(Arrival) | passed(Arrival) | missed
pub data Entry { box: Mailbox, status: Status = :missed, visits: Int = 0, seconds: Int = 0 }

// A stop that serves no box.
pub data Unlisted { place: Place, arrival: Arrival, seconds: Int }

pub type Round {
  pub readonly reach: Reach,
  pub readonly entries: List<Entry>,
  pub readonly unlisted: List<Unlisted> = [],
  previous: Point? = none,
}

pub fn Round.new(boxes: [Mailbox], reach: Reach) -> Round {
  Round { reach, entries: boxes.map(box => Entry { box }) }
}

// Takes the track's next point, with the running distance up to it.
pub fn Round.add(edit self, point: Point, distance: Meters) {
  arrival = Arrival { time: point.arrival, distance }
  pass(edit @entries, leg_to(point, @previous), point.place, arrival, @reach)
  if point.kind is :stop {
    seconds = (point.departure - point.arrival).seconds()
    sharers = @entries.count(entry => is_within(point.place, entry.box.place, @reach))
    if sharers == 0 {
      @unlisted.push(Unlisted { place: point.place, arrival, seconds })
    } else {
      serve(edit @entries, point.place, arrival, seconds, sharers, @reach)
    }
  }

  @previous = point
}

// Nobody drove from one segment to the next, so that's no leg.
fn leg_to(point: Point, previous: Point?) -> Leg? {
  from = try previous
  if from.segment == point.segment { Leg.between(from.place, point.place) } else { none }
}

fn is_within(from: Place, to: Place, reach: Reach) -> Bool { geo.distance(from, to) <= reach }

// A box that's near the leg's start was passed at the point before.
fn pass(edit entries: [Entry], leg: Leg?, place: Place, arrival: Arrival, reach: Reach) {
  for edit entry in entries {
    if entry.status is not :missed { continue }
    if is_within(place, entry.box.place, reach)
        or (leg is some(way) and way.runs_by(entry.box.place, reach)) {
      entry.status = :passed(arrival)
    }
  }
}

// The boxes within reach share the stop's seconds, and the earliest ones get those left over.
fn serve(
  edit entries: [Entry],
  place: Place,
  arrival: Arrival,
  seconds: Int,
  sharers: Int,
  reach: Reach,
) {
  each_share = seconds / sharers
  var left_over = seconds % sharers
  for edit entry in entries {
    if not is_within(place, entry.box.place, reach) { continue }
    if entry.status is not :served(_) { entry.status = :served(arrival) }
    entry.visits += 1
    entry.seconds += each_share
    if left_over > 0 {
      entry.seconds += 1
      left_over -= 1
    }
  }
}
