# Notes

## Open questions
None.

## Rules that must always hold
1. Every fix is counted exactly once: as travel, as part of a stop, or as rejected.
2. Stops never overlap in time, and the track only runs forward.
3. A drive out and back at a believable speed, beyond the stop radius, keeps its farthest point,
   whatever the driveway's shape, and whatever the `--spacing`. Where the fixes don't settle that
   point, README.md has the limits.
4. An impossible jump is never part of the track, and nor is any fix of a leap out and back. Only
   the tail of another kind of leap can be. Both are described below.
5. One bad fix among good ones costs at most two fixes, however unevenly they come. Where the good
   ones are also a leap out and back, rule 4 comes first.
6. A stop is one point, and the scribble inside it adds nothing to the distance.
7. Each segment stands alone. No stop holds fixes of two, so no stop, and no leg that adds distance,
   spans a gap of more than 24 hours. Given the fixes that are accepted, nothing in an earlier
   segment affects where a stop is drawn, or what `--spacing` keeps.
8. Neither the list of boxes nor `--spacing` affects how the track is cleaned. Nor does `--spacing`
   affect standard error or the exit code.
9. With `--boxes`, every box has exactly one row, and the report's seconds add up to exactly the
   lengths of the track's stops. Only the cleaned track serves or passes a box, and never a rejected
   fix or a leg between segments.
10. With `--spacing`, every printed row is a row of the full track, unchanged and in order. No stop
    is left out, and nor is the first or last point of a segment.

## Other rules
Input
- Column names may be in any order and case. `timestamp`, `latitude`, `longitude` and `lng` also
  work. Other columns are ignored and needn't be UTF-8, but they have to be valid CSV, so a quote in
  an unquoted cell makes its row unreadable.
- A row is one line, in the track and in the list of boxes, so a name can't hold a line break. Blank
  lines are skipped, but line numbers count them and the header. An empty input is an empty track.
- A row that can't be read counts as a rejected fix. It's reported at once, and so ahead of
  rejections that are still waiting for their lookahead.
- Degrees are rounded to seven places, and times are printed in UTC.
- `--radius`, `--reach` and `--spacing` are given to the millimeter, and distances are rounded to
  it.

Bad readings
- Fixes aren't sorted. One that's no later than the last accepted fix is rejected, and so is one
  whose time is so far ahead that believing it would cost more fixes than it saves. If those that it
  would cost haven't caught up by the end of the lookahead, they're taken to go on at their pace.
- The warning that the clock went back is one line, just before the summary. It names the line that
  began the first run of more than `--lookahead` fixes that are out of order. Rows that were sent
  twice count toward such a run, and a fix that's accepted or rejected as a jump ends it.
- Blank and unreadable rows neither count toward such a run nor end it. Nor do they part a rejected
  row from its copy, which is a row with the same time and place.
- A fix that can be reached is still rejected if it starts the track, follows a gap or continues a
  leap, and a longer run of fixes in the lookahead contradicts it. That run doesn't count if as many
  of the lookahead's fixes fit the track without it, as they do when it's a leap that comes back.
- Nor does it count if leaving out one end of the step to it would make that step believable, unless
  the fix is that end or continues a leap.
- So part of a leap that isn't out and back can be believed, at the cost of the good fixes just
  after it, if it lasts over half the lookahead, or if another leap, a gap or the end of the input
  follows within a few fixes.
- And the good fixes since a start or a gap can be lost, if they're under half the lookahead and end
  in several bad ones that can be reached, or are dated a little ahead. It looks like a leap that
  ends.
- A fix that can be reached is also rejected if it would cost the next two, and leaving it out makes
  every step of its lookahead believable. It stays if a leap out and back or a new segment follows
  it, so it waits for the next fix's lookahead too.
- In a *leap out and back*, the tracker leaves an accepted fix by an impossible step, stays away for
  at most `--lookahead` fixes with only believable steps among them, and comes back within the
  radius of that fix by another impossible step. The fix that comes back isn't blamed for those in
  between, but is still a jump if it can't be reached from the one that the leap left.
- A short trip looks like one if it's between two glitches, and each is a believable step from the
  trip but an impossible one from the fixes outside it. In meters east and north, a van that's
  parked at (0, 0) loses all of (15, 37), (0, 8), (0, 16), (0, 24), (0, 16), (0, 8), (-2, 40), a
  second apart. With just one of those glitches, it keeps the trip.
- A row that's sent twice in a row doesn't end a leap out and back. It counts toward its length, and
  is rejected with it. Any other step back in time makes it another kind of leap, unless it's to a
  fix that's inside the radius and later than the one that the leap left. So does driving back
  inside the radius.
- A gap of over 24 hours is measured between accepted fixes. The fix after it is judged like any
  other, so it's still a jump if it's too far off to reach in that time.

Stops
- A stop needs the vehicle to stand still: on average it may drift half the radius in each
  `--min-stop` (0.75 m/s by default), or two thirds of it when fixes are sparse. Anything slower
  is a stop, so a crawl is a series of them, and a turn at a walk can be one.
- Arrival and departure are the first and last fixes inside the radius, so they include the few
  seconds of rolling up and pulling away.
- A stop's center is the most central fix of the `--min-stop` in which it was noticed, and doesn't
  move afterward.
- The radius is measured from a stop's center. One stray fix beyond it, at a believable speed, is a
  trip, and splits its stop in two. A larger `--radius` absorbs it.
- A trip from a stop is measured from that stop's center. Any other trip is measured from where its
  way out comes closest to its way in.
- A neighbor's scribble is no return. Where two stops' circles overlap, a fix of the later one isn't
  back at the earlier one if it's within half the radius of the later one's center, or comes before
  the van gets that far. It does count if it's within half the radius of the earlier one.
- A porch is also drawn at its farthest fix if the van turns there for the stop before, although a
  stray fix on the way in was farther, or if the fixes end on the way back.
- A gap in the fixes, of up to 24 hours, is a stop if the vehicle is at the same place after it.

Distance
- Travel isn't smoothed, so jitter while moving, or in a pause too short to be a stop, is counted.
- A porch is drawn at one fix of its scribble, so that fix's error is counted, in and out.
- A leg is the straight line between two points on the WGS 84 ellipsoid. Heights are ignored.

Boxes
- The list is read as a track is, and its column of names can only be called `box`. A name loses any
  Unicode white space at its ends, such as a no-break space, and is then compared exactly.
- A missing list, a bad header, an unreadable row, or a name that's empty, repeated or not UTF-8
  exits with 2, and prints no report. The message names the list and its first bad line. A list with
  no lines, or only blank ones, has no header.
- Exactly `--reach` away is within reach.
- A stop's length is rounded down to whole seconds before it's shared. The boxes that are earliest
  in the list get the seconds left over, so 20 among three is 7, 7 and 6.
- An unlisted stop's row has no name.
- A box is measured from a leg over the ground. The straight line of a 40 km leg runs 31 m below
  the road, and still passes the boxes on it.
- The list is read before the fixes. If those can't be read, none of the report is printed.

Spacing
- The spacing is measured from where the last printed row is drawn, which may not be a stop's
  center.
- To see whether a trip from the open road stands out, take the straight line from its start to a
  point that's back inside the radius, or to the point after that. If each such line comes within
  half the radius of the far end, that can be left out.
- On a straight road, a row only waits for the next point.
- A trip from the open road is measured from each point whose radius it gets back inside. So a
  hooked driveway keeps its corner and its tip, and a loop may keep a few points.
- A hairpin is a trip, and so is pulling off the road or backing up by over half the radius, since
  that's beyond the radius of a point further back. Of points that are equally far, the first is the
  far end.
- A loop that's driven again within the window is a trip from each of its points. So it keeps every
  corner, or every point if it's round.
- A second trip from a stop, with no new stop between, counts as one from the open road unless it
  goes farther than the first.
