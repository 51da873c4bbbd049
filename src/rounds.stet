// Follows the cleaned track, and finds which mailboxes were served, passed or missed.
import ./boxes { Mailbox }
import ./geo { Leg, Meters, Place, is_within }
import ./points { Point }

pub type Reach = Meters where it > 0

// When the van got to a point, and how far it had driven by then.
pub data Arrival { time: Moment, distance: Meters }

pub type Status = served(Arrival) | passed(Arrival) | missed
pub data Entry { box: Mailbox, status: Status = :missed, visits: Int = 0, seconds: Int = 0 }

// A stop that serves no box.
pub data Unlisted { place: Place, arrival: Arrival, seconds: Int }

pub type Round {
  pub readonly reach: Reach,
  pub readonly entries: List<Entry>,
  pub readonly unlisted: List<Unlisted> = [],
  previous: Point? = none,
}

pub fn Round.new(boxes: [Mailbox], reach: Reach) -> Round {
  Round { reach, entries: boxes.map(box => Entry { box }) }
}

// Takes the track's next point, with the running distance up to it.
pub fn Round.add(edit self, point: Point, distance: Meters) {
  arrival = Arrival { time: point.arrival, distance }
  leg = leg_to(point, @previous)
  span = if leg is some(way) { way.span(@reach) } else { @reach.units }
  nearby = find_nearby(@entries, point.place, span)
  pass(edit @entries, nearby, leg, point.place, arrival, @reach)
  if point.kind is :stop {
    seconds = (point.departure - point.arrival).seconds()
    sharers = nearby.filter(at => is_within(point.place, @entries[at].box.place, @reach))
    if sharers.is_empty() {
      @unlisted.push(Unlisted { place: point.place, arrival, seconds })
    } else {
      serve(edit @entries, sharers, arrival, seconds)
    }
  }

  @previous = point
}

// Nobody drove from one segment to the next, so that's no leg.
fn leg_to(point: Point, previous: Point?) -> Leg? {
  from = try previous
  if from.segment == point.segment { Leg.between(from.place, point.place) } else { none }
}

// This is the only loop that visits every box for every point, so keep it cheap.
fn find_nearby(entries: [Entry], place: Place, span: Int) -> List<Size> {
  var nearby = List<Size>()
  for at, entry in entries {
    if geo.may_be_within(place, entry.box.place, span) { nearby.push(at) }
  }

  nearby
}

// A box that's near the leg's start was passed at the point before.
fn pass(
  edit entries: [Entry],
  nearby: [Size],
  leg: Leg?,
  place: Place,
  arrival: Arrival,
  reach: Reach,
) {
  for at in nearby {
    edit entry = entries[at]
    if entry.status is not :missed { continue }
    if is_within(place, entry.box.place, reach)
        or (leg is some(way) and way.runs_by(entry.box.place, reach)) {
      entry.status = :passed(arrival)
    }
  }
}

// The boxes share the stop's seconds equally, and the earliest ones get those left over.
fn serve(edit entries: [Entry], sharers: [Size], arrival: Arrival, seconds: Int) {
  (each_share, left_over) = (seconds / sharers.size, seconds % sharers.size)
  for rank, at in sharers {
    edit entry = entries[at]
    if entry.status is not :served(_) { entry.status = :served(arrival) }
    entry.visits += 1
    entry.seconds += if rank < left_over { each_share + 1 } else { each_share }
  }
}
