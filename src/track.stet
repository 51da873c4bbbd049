// The whole filter: fixes go in, and points and rejections come out, a short way behind.
part proofs/track

import ./clock { Watch }
import ./fixes { Fix }
import ./geo { Meters, Place }
import ./jumps { Lookahead, Reason, Screen }
import ./points { Point, fixes_of }
import ./rest { Radius, StopRule }
import ./steps { Speed }
import ./stops { Finder, is_stop }
import ./trips { Trip, is_continued, is_trip_since_stop }

pub type Event = point(point: Point, distance: Meters) | rejected(Fix, Reason)

// How many fixes were pushed, and how many have come out in each way.
pub data Tally { pushed: Int = 0, travel: Int = 0, in_stops: Int = 0, rejected: Int = 0 }

pub type Track {
  screen: Screen,
  finder: Finder,
  pub readonly watch: Watch,
  pub readonly tally: Tally = Tally {},
  pub readonly stop_count: Int = 0,
  pub readonly distance: Meters = 0,
  pub readonly points: ProofOnly<List<Point>> = proof_only([]),  // All that have come out.
  pub readonly has_ended: ProofOnly<Bool> = proof_only(false),
}
  // Every fix is counted once, or is still held.
  claim @tally.pushed
    == @tally.travel + @tally.in_stops + @tally.rejected + @finder.held().size + @screen.ahead.size
  claim @tally.travel == @points.count(point => point.kind is :travel)
  claim @stop_count == @points.count(point => point.kind is :stop)
  claim @tally.travel + @tally.in_stops == @points.sum(point => point.fix_count)
  claim @points.size == @tally.travel + @stop_count
  claim @has_ended or not @screen.has_ended

  // The watch sees every verdict.
  claim @watch.verdicts == @screen.verdicts and @watch.lookahead == @screen.lookahead

  // The points stand for just the fixes that were accepted, each once and in order.
  claim @screen.accepted == fixes_of(@points) + @finder.held()
  claim every point in @points {
    if point.kind is :stop { is_stop(point, @finder.rule) }
  }

  // No stop spans a gap of more than 24 hours.
  claim every point in @points { is_unbroken(point.fixes) }

  // No two points overlap in time.
  claim every j in 0..@points.size {
    every i in 0..j { @points[i].departure < @points[j].arrival }
  }
  claim @finder.previous == @points.last()

  // A trip from a stop, beyond its radius and back, keeps its farthest point. Until the last fix is
  // in, so does one that may yet get back.
  claim trips.keeps_every_trip(@points, @finder.held(), @finder.rule.radius)
  claim (@has_ended and @screen.ahead.size == 0)
    or keeps_open_trips(@points, @finder.held(), @finder.rule.radius)
  claim @finder.has_begun_segment()
    or is_trip_since_stop(@finder.trip, @points, @finder.rule.radius)

  // The distance is measured from point to point, so a stop's scribble is no part of it.
  claim @distance.units == millimeters_along(@points)

  // Nor is a leg that spans more than 24 hours, since it's between segments.
  claim every i in 1..@points.size {
    if @points[i].arrival - @points[i - 1].departure > 24h {
      @points[i - 1].segment < @points[i].segment
    }
  }

  // A fix that's later than the last accepted one is later than all that the finder has seen.
  claim every time: Moment {
    if @screen.last_accepted is not some(last) or last.time < time { @finder.is_before(time) }
  }

// Whether no fix is more than 24 hours after the one before it.
spec fn is_unbroken(fixes: [Fix]) -> Bool {
  every i in 1..fixes.size { fixes[i].time - fixes[i - 1].time <= 24h }
}

// The length of the straight lines that join each point to the next one in its segment.
pub spec fn millimeters_along(points: [Point]) -> Int {
  if points.size < 2 { return 0 }
  from = points[points.size - 2]
  to = points[points.size - 1]
  millimeters_along(points[..points.size - 1])
    + if from.segment == to.segment { geo.distance(from.place, to.place).units } else { 0 }
}

pub fn Track.new(rule: StopRule, max_speed: Speed, lookahead: Lookahead) -> Track {
  claim result.finder.rule == rule and result.finder.lookahead == lookahead
  claim result.screen.max_speed == max_speed and result.screen.lookahead == lookahead
  claim result.screen.radius == rule.radius

  Track {
    screen: Screen.new(rule.radius, max_speed, lookahead),
    finder: Finder.new(rule, lookahead),
    watch: Watch.new(lookahead),
  }
}

// Call `next` until it returns none, before pushing again. Nothing can follow the end.
pub fn Track.push(edit self, fix: Fix) {
  proved require not @has_ended
  claim @tally == Tally { ..old @tally, pushed: old @tally.pushed + 1 }
  claim @screen.ahead == old @screen.ahead + [fix]

  @screen.push(fix)
  @tally.pushed += 1
}

// Returns the next point or rejection, or none if that has to wait for more fixes.
pub fn Track.next(edit self, has_ended: Bool) -> Event? {
  // The tally counts just what comes out, and in the end that's everything.
  claim is_counted(result, old @tally, @tally)
  claim if has_ended and result is none {
    @tally.pushed == @tally.travel + @tally.in_stops + @tally.rejected
      and @screen.accepted == fixes_of(@points)
  }

  // A point comes with the length of the track up to it.
  claim if result is some(:point(point, distance)) {
    @points == old @points + [point] and distance.units == millimeters_along(@points)
  } else {
    @points == old @points
  }

  claim @has_ended == (old @has_ended or has_ended)

  @has_ended = proof_only(@has_ended or has_ended)
  loop {
    previous = @finder.previous
    spec trip = @finder.trip
    if @finder.next(has_ended and @screen.ahead.is_empty()) is some(point) {
      match point.kind {
        :travel => @tally.travel += 1
        :stop => {
          @tally.in_stops += point.fix_count
          @stop_count += 1
        }
      }

      @distance += leg(previous, point)
      proof add_point(
        @points,
        point,
        trip,
        @finder.trip,
        @finder.held(),
        has_ended and @screen.ahead.size == 0,
        @finder.rule.radius,
      )
      proof gap_ends_segment(@screen, @points, point, @finder.held())
      @points = proof_only(@points + [point])
      return :point(point, @distance)
    }

    verdict = try @screen.next(has_ended)
    @watch.note(verdict)
    match verdict {
      :accepted(fix) => {
        proof add_fix(@points, @finder.held(), fix, @finder.rule.radius)
        @finder.push(fix)
      }
      :rejected(fix, reason) => {
        @tally.rejected += 1
        return :rejected(fix, reason)
      }
    }
  }
}

spec fn is_counted(event: Event?, before: Tally, after: Tally) -> Bool {
  travel = if event is some(:point(point, _)) and point.kind is :travel {
    point.fixes.size
  } else {
    0
  }

  in_stops = if event is some(:point(point, _)) and point.kind is :stop {
    point.fixes.size
  } else {
    0
  }

  rejected = if event is some(:rejected(_, _)) { 1 } else { 0 }
  after.pushed == before.pushed
    and after.travel == before.travel + travel
    and after.in_stops == before.in_stops + in_stops
    and after.rejected == before.rejected + rejected
}

// Nobody drove from one segment to the next, so that counts for nothing.
fn leg(previous: Point?, point: Point) -> Meters {
  claim result >= 0

  from = previous else return 0
  if from.segment == point.segment { geo.distance(from.place, point.place) } else { 0 }
}
