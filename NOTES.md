# Notes

## Open questions
- **What is the farthest point of a trip that parks at the porch?** The spec wants a stop to be one
  point, a distance free of parked wandering, and the farthest point always kept. At a porch these
  pull apart, since the farthest fix is part of the scribble. "Always" wins: a stop where the
  track turns back is drawn at its farthest fix, and not at its center. So that one fix's error is
  in the distance, on the way in and on the way out.
- **Where is "exceeds the stop radius" measured from?** We take the center of a stop. Jitter
  within a radius spans twice that, so measuring between any two fixes would make trips of it. So a
  slow trip that starts from no stop can be collapsed if its two ends fit in one stop's circle.
- **Is one stray fix a trip?** If it's beyond the radius at a believable speed, we can't tell it
  from one. It's kept, and splits its stop in two. A larger `--radius` absorbs it.
- **The spec gives no formats and no numbers.** CSV and the defaults in README.md are our choice.

## Rules that must always hold
1. Every fix is counted exactly once: as travel, as part of a stop, or as rejected.
2. Stops never overlap in time, and the track only runs forward.
3. A drive out and back at a believable speed, beyond the stop radius, keeps its farthest point.
4. An impossible jump is never part of the track.
5. A stop is one point, and the scribble inside it adds nothing to the distance.

## Other rules
Input
- Column names may be in any order and case. `timestamp`, `latitude`, `longitude` and `lng` also
  work, and other columns are ignored.
- A row is one line. Blank lines are skipped, and an empty input is an empty track.
- A row that can't be read counts as a rejected fix. It's reported at once, and so ahead of
  rejections that are still waiting for their lookahead.
- Degrees are rounded to seven places, and times are printed in UTC.

Bad readings
- Fixes aren't sorted. One that's no later than the last accepted fix is rejected, and so is one
  whose time is so far ahead that believing it would cost more fixes than it saves.
- A fix that can be reached is still rejected if it starts the track, follows a gap or continues a
  leap, and a longer run of fixes in the lookahead contradicts it.
- So part of a leap can be believed, at the cost of the good fixes just after it, if it lasts over
  half the lookahead or another leap follows within a few fixes.
- A new segment starts when nothing in the lookahead can be reached, and a run of more than a third
  of it, and at least three fixes, agree on the new place.

Stops
- A stop needs the vehicle to stand still: on average it may drift half the radius in each
  `--min-stop` (0.75 m/s by default), or two thirds of it when fixes are sparse. Anything slower
  is a stop, so a crawl is a series of them, and a turn at a walk can be one.
- Arrival and departure are the first and last fixes inside the radius, so they include the few
  seconds of rolling up and pulling away.
- A stop's center is the most central fix of the `--min-stop` in which it was noticed, and doesn't
  move afterward. Every point of the track is a place that the tracker reported.
- A gap in the fixes, of any length, is a stop if the vehicle is at the same place after it.

Distance
- Travel isn't smoothed, so jitter while moving, or in a pause too short to be a stop, is counted.
- A leg is the straight line between two points on the WGS 84 ellipsoid. Heights are ignored.
