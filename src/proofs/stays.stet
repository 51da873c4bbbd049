// The terms and lemmas that only the proofs in stays.stet need.
part of stays

// Whether this stop is the far end from a point on the way in, as far as the way out has gone.
spec fn Stay.is_open(self, index: Int, way_out: [Fix]) -> Bool {
  farthest = @from_road.get(index) else return false
  farthest.length > @radius
    and (every later in @from_road[index..] {
      distance(farthest.origin, later.origin) <= farthest.length
    })
    and every fix in way_out { distance(farthest.origin, fix.place) <= farthest.length }
}

// How far `way_out[back]` is from a point on the way in, if it ends a trip from there.
spec fn Stay.gap(self, index: Int, way_out: [Fix], back: Int) -> Meters? {
  origin = (try @from_road.get(index)).origin
  gap = distance(origin, (try way_out.get(back)).place)
  is_trip = distance(@point.center, origin) > @radius and @is_open(index, way_out[..back])
  if is_trip and gap <= @radius { gap } else { none }
}

// Whether `place` is the far end from a point that the way out comes within `gap` of.
spec fn Stay.is_far_end_within(self, place: Place, way_out: [Fix], gap: Meters) -> Bool {
  any farthest in @from_road {
    farthest.place == place and any fix in way_out { distance(farthest.origin, fix.place) <= gap }
  }
}

spec fn Stay.is_closest(self, far_end: Place?, way_out: [Fix]) -> Bool {
  every index in 0..@from_road.size {
    every back in 0..way_out.size {
      if @gap(index, way_out, back) is some(gap) {
        far_end is some(place) and @is_far_end_within(place, way_out, gap)
      }
    }
  }
}

// Whether none of the way out's first `count` fixes ends a trip from `index` by less than `least`.
spec fn Stay.is_no_closer(self, index: Int, way_out: [Fix], count: Int, least: Meters?) -> Bool {
  every back in 0..count {
    if @gap(index, way_out, back) is some(gap) { least is some(bound) and bound <= gap }
  }
}

spec fn Stay.is_best_before(
  self,
  count: Int,
  way_out: [Fix],
  far_end: Place?,
  least: Meters?,
) -> Bool {
  (far_end is none) == (least is none)
    and (far_end is not some(place)
      or least is not some(gap)
      or @is_far_end_within(place, way_out, gap))
    and every index in 0..count { @is_no_closer(index, way_out, way_out.size, least) }
}

// `end` is how many of the later fixes are in the stop's segment.
proof fn Stay.keeps_road_trip(
  self,
  point: Point,
  later: [Fix],
  end: Int,
  has_ended: Bool,
  lookahead: Lookahead,
) {
  require point.fixes == @point.fixes and point.center == @point.center
  require end == (later.find_where(fix => fix.segment != point.segment) else later.size)

  spec has_waited = has_ended
    or end < later.size
    or end >= lookahead
    or every i in 0..@from_road.size { not @is_open(i, later) }
  claim if has_waited and @is_closest(point.place, later[..min(end, lookahead)]) {
    keeps_far_end_from_road(point, @way_in(), later, has_ended, @radius, lookahead)
  }

  way_out = later[..min(end, lookahead)]
  prove every from in 0..@from_road.size {
    if holds_far_end(point, @way_in()[from..], later, @radius) {
      @is_open(from, later) and end == later.size
    }
  }

  prove every from in 0..@from_road.size {
    every back in 0..min(later.size, lookahead) {
      origin = @way_in()[from]
      gap = distance(origin, later[back].place)
      if distance(point.center, origin) > @radius
          and gap <= @radius
          and holds_far_end(point, @way_in()[from..], later[..back + 1], @radius) {
        back < end and @gap(from, way_out, back) == gap
      }
    }
  }
}
