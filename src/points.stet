// A point of the cleaned track, and the fixes that it stands for.
import ./fixes { Fix }
import ./geo { Place }

pub type Kind = travel | stop

pub type Point {
  pub readonly kind: Kind,
  pub readonly place: Place,   // Where it's drawn.
  pub readonly center: Place,  // Where a stop's radius is measured from.
  pub readonly arrival: Moment,
  pub readonly departure: Moment,
  pub readonly segment: Int,
  pub readonly fix_count: Int,
  pub readonly fixes: ProofOnly<List<Fix>>,  // Not stored, so a long stop takes no more memory.
}
  claim @fix_count == @fixes.size >= 1
  claim @arrival == @fixes[0].time and @departure == @fixes[@fixes.size - 1].time
  claim @arrival <= @departure and @segment == @fixes[0].segment

  // No stop holds fixes of two segments.
  claim every fix in @fixes { fix.segment == @segment }

  // Travel is a single fix, left where it was.
  claim if @kind is :travel { @fixes.size == 1 and @place == @fixes[0].place }

// Whether the tracker reported this place, in one of these fixes.
pub spec fn is_reported(place: Place, fixes: [Fix]) -> Bool {
  any fix in fixes { fix.place == place }
}

pub spec fn fixes_of(points: [Point]) -> [Fix] { points.flat_map(point => point.fixes) }

pub fn Point.travel(fix: Fix) -> Point { starting_with(fix, :travel, fix.place) }

pub fn Point.stop(center: Place, first: Fix) -> Point { starting_with(first, :stop, center) }

fn starting_with(fix: Fix, kind: Kind, place: Place) -> Point {
  proved require kind is :stop or place == fix.place

  Point {
    kind,
    place,
    center: place,
    arrival: fix.time,
    departure: fix.time,
    segment: fix.segment,
    fix_count: 1,
    fixes: proof_only([fix]),
  }
}

pub fn Point.add(edit self, fix: Fix) {
  proved require @kind is :stop and @departure < fix.time and fix.segment == @segment

  @departure = fix.time
  @fix_count += 1
  @fixes = proof_only(@fixes + [fix])
}

pub fn Point.move_to(edit self, place: Place) {
  proved require @kind is :stop

  @place = place
}
