// Why it's enough to measure the boxes that are nearby, and why a new point keeps each box's status
// and the unlisted stops right.
part of rounds

spec fn is_rising(indexes: [Int]) -> Bool {
  every j in 0..indexes.size {
    every i in 0..j { indexes[i] < indexes[j] }
  }
}

// Of the first `size` boxes, those that a point serves are all nearby, and stay in order.
proof fn nearby_has_all_served(point: Point, boxes: [Mailbox], span: Int, reach: Reach, size: Int) {
  require 0 <= size <= boxes.size and span >= reach.units

  spec nearby =
    range_list(0, size).filter(at => geo.may_be_within(point.place, boxes[at].place, span))
  spec served = range_list(0, size).filter(at => serves(point, boxes[at].place, reach))
  claim nearby.filter(at => serves(point, boxes[at].place, reach)) == served
  claim is_rising(served)

  decreases size

  if size > 0 { nearby_has_all_served(point, boxes, span, reach, size - 1) }
}

proof fn sharers_are_served(
  point: Point,
  entries: [Entry],
  boxes: [Mailbox],
  nearby: [Size],
  span: Int,
  reach: Reach,
) {
  require point.kind is :stop and span >= reach.units and entries.size == boxes.size
  require every at in 0..entries.size { entries[at].box == boxes[at] }
  require nearby
    == range_list(0, boxes.size).filter(at => geo.may_be_within(point.place, boxes[at].place, span))
  claim nearby.filter(at => is_within(point.place, entries[at].box.place, reach))
    == served_by(point, boxes, reach)
  claim is_rising(served_by(point, boxes, reach))

  nearby_has_all_served(point, boxes, span, reach, boxes.size)
  filter_same(
    nearby,
    at => is_within(point.place, entries[at].box.place, reach),
    at => serves(point, boxes[at].place, reach),
  )
}

// A box's status once the van has driven to the next point.
spec fn after_leg(
  was: Status,
  box: Place,
  points: [Point],
  point: Point,
  arrival: Arrival,
  reach: Reach,
) -> Status {
  if was is :missed and passes(points + [point], points.size, box, reach) {
    :passed(arrival)
  } else {
    was
  }
}

// And once it has made any stop there.
spec fn after_point(
  was: Status,
  box: Place,
  points: [Point],
  point: Point,
  arrival: Arrival,
  reach: Reach,
) -> Status {
  if was is not :served(_) and serves(point, box, reach) { return :served(arrival) }
  after_leg(was, box, points, point, arrival, reach)
}

// A new point changes nothing about the ones before it.
proof fn keeps_status(
  was: Status,
  box: Place,
  points: [Point],
  point: Point,
  arrival: Arrival,
  reach: Reach,
) {
  require is_status(was, box, points, reach) and is_arrival(arrival, points + [point], points.size)
  claim is_status(
    after_point(was, box, points, point, arrival, reach),
    box,
    points + [point],
    reach,
  )

  all = points + [point]
  prove every index in 0..points.size {
    passes(all, index, box, reach) == passes(points, index, box, reach)
  }

  match was {
    :missed => {
      prove every index in 0..points.size { not passes(all, index, box, reach) }
      prove every earlier in points { not serves(earlier, box, reach) }
    }
    :passed(time) => {
      prove every index in 0..points.size {
        is_arrival(time, all, index) == is_arrival(time, points, index)
      }
    }
    :served(_) => {}
  }
}

proof fn keeps_unlisted(
  before: [Unlisted],
  after: [Unlisted],
  points: [Point],
  point: Point,
  boxes: [Mailbox],
  reach: Reach,
) {
  require are_unlisted(before, points, boxes, reach)
  require if point.kind is :travel or served_by(point, boxes, reach).size > 0 {
    after == before
  } else {
    after.last() is some(stop)
      and after == before + [stop]
      and stop.place == point.place
      and stop.seconds == stop_seconds(point)
      and is_arrival(stop.arrival, points + [point], points.size)
  }

  claim are_unlisted(after, points + [point], boxes, reach)
}
