# tidy-track

Cleans a rural mail carrier's position stream. The scribble at each mailbox becomes one stop, leaps
across a field are thrown out, and a drive to a porch and back keeps its turnaround. Given a
list of mailboxes, it reports which were served, passed or missed.

    stet build -o tmp/tidy-track
    tmp/tidy-track examples/mailbox.csv

It reads CSV from a file or standard input, with columns named `time`, `lat` and `lon`. Times are
like `2027-01-07T09:00:00Z`, or have an offset. The track goes to standard output, about 30 fixes
behind the input, so it also works on a live feed:

    kind,arrival,departure,lat,lon,fixes,distance_m,segment
    travel,2027-01-07T09:00:00Z,2027-01-07T09:00:00Z,45.0000000,-93.0015000,1,0.0,1
    travel,2027-01-07T09:00:05Z,2027-01-07T09:00:05Z,45.0000000,-93.0006000,1,71.0,1
    stop,2027-01-07T09:00:10Z,2027-01-07T09:00:30Z,45.0000000,-93.0000000,4,118.3,1
    travel,2027-01-07T09:00:35Z,2027-01-07T09:00:35Z,45.0002500,-93.0000000,1,146.1,1
    ...

`fixes` is how many fixes the point stands for, and `distance_m` is the running distance from point
to point. `segment` goes up if the tracker settles somewhere that it couldn't have driven to, or
if an accepted fix is more than 24 hours after the one before. That leg adds no distance, and a
stop ends with its segment. Rejections and a summary go to standard error:

    line 7 rejected: an impossible jump
    12 fixes: 7 travel, 4 in 1 stop, 1 rejected; 284.6 m

| Option | Default | Meaning |
|-|-|-|
| `--radius METERS` | 15 | How far a parked tracker may wander. Make it twice the widest jitter. |
| `--min-stop TIME` | 10s | The shortest wait that counts as a stop. |
| `--max-speed KMH` | 120 | A faster step is a jump. |
| `--lookahead N` | 30 | How many later fixes help to judge each one. |
| `--spacing METERS` | | Leave out travel that's closer than this to the last row. Not with `--boxes`. |
| `--boxes FILE` | | A list of mailboxes to report on, in place of the track. |
| `--reach METERS` | 20 | How far from a box the van may be. It needs `--boxes`. |

It exits with 1 if some rows were unreadable or the clock went back (see below), and the rest were
cleaned. It exits with 2 for a wrong option, file or header, with 101 if the output couldn't be
written, and otherwise with 0.

With the defaults, a million fixes take one to four seconds, in memory that doesn't grow with the
track. Each fix costs in proportion to `--lookahead`, and a stop on a bending road up to its square.
So a day's 20,000 fixes take 0.3 to 2 seconds with `--lookahead 1000`, and up to about 6 with 3000.

## Fewer points, for a map
With `--spacing`, a travel point is left out if it's less than that far, in a straight line, from
where the last printed row is drawn. These are printed however close they are:
- every stop
- the first and last points of each segment
- the far end of each trip out and back, so that a driveway doesn't vanish from the map. A curved
  trip has one for each point that it comes back to, so it may hardly be thinned

A row that's printed doesn't change, so `distance_m` is still the full track's. Standard error and
the exit code don't change either, and the summary counts the travel that was left out.

    tmp/tidy-track examples/mailbox.csv --spacing 100

    kind,arrival,departure,lat,lon,fixes,distance_m,segment
    travel,2027-01-07T09:00:00Z,2027-01-07T09:00:00Z,45.0000000,-93.0015000,1,0.0,1
    stop,2027-01-07T09:00:10Z,2027-01-07T09:00:30Z,45.0000000,-93.0000000,4,118.3,1
    travel,2027-01-07T09:00:40Z,2027-01-07T09:00:40Z,45.0005000,-93.0000000,1,173.8,1
    travel,2027-01-07T09:00:55Z,2027-01-07T09:00:55Z,45.0000000,-92.9993000,1,284.6,1

The third row is only 56 m from the stop, but it's where the van turned round. A trip goes beyond
`--radius` of a stop, or of a point on the open road, and comes back there. Only the way back shows
that, so after a turn, rows can wait for a *window* of later points: ten lookaheads, and at least
300. On a straight road they wait for one. The limits are:
- **A trip from a stop** can have any shape or length. If the van hasn't come back or gone farther
  within the window, the far point is printed anyway.
- **A trip from the open road** has to meet its way in within the window, counted from the point
  that it comes back to. A dead end of any length does so just after the turn. A longer loop, or a
  longer wait that's under `--min-stop`, can lose its far end, and a larger `--lookahead` keeps it.
- **Jitter or a bend can look like a trip,** so one from the open road has to stand out by half the
  radius. Take the straight line from its start to a point that's back inside the radius, or to the
  point after that. If each such line comes within half the radius of the far end, it can be left
  out. Jitter of over a quarter of the radius, or a sharp bend, can add a row.
- **Fixes can be too sparse to show a trip,** if no point of one way is within the radius of the
  other. A short driveway can look like a bend when they're ten seconds apart.

A million fixes take two to three seconds on a route with stops, and up to about seven if they're
all travel. Memory doesn't grow with the track. Each point costs in proportion to the window.

## Which boxes were served
`--boxes` names a CSV list with the columns `box`, `lat` and `lon`, which is read as a track is.
Names are trimmed, and then compared exactly. The track is cleaned as usual, and when it ends, a
report is printed in its place:

    tmp/tidy-track examples/mailbox.csv --boxes examples/boxes.csv

    box,status,visits,seconds,arrival,distance_m,lat,lon
    Oak 10,passed,0,0,2027-01-07T09:00:05Z,71.0,44.9999000,-93.0010000
    Oak 12,served,1,10,2027-01-07T09:00:10Z,118.3,44.9999500,-93.0000000
    Oak 14,served,1,10,2027-01-07T09:00:10Z,118.3,44.9999500,-92.9999000
    Elm 1,missed,0,0,,,45.0030000,-93.0000000

Standard error gets one more line:

    4 boxes: 2 served, 1 passed, 1 missed; 0 unlisted stops

| Status | Meaning | `arrival` and `distance_m` |
|-|-|-|
| `served` | `visits` stops are drawn within reach. | The first such stop's. |
| `passed` | No stop is, but a point or part of a leg is. | The first point that is, or ends that leg. |
| `missed` | Neither. That's no error. | Empty. |
| `unlisted` | A stop that serves no box, such as a break. | Its own. |

The boxes come in the list's order, and then the unlisted stops in time order, with no name. Exactly
`--reach` away is within reach, and the leg between two segments passes nothing. A stop's length,
rounded down to whole seconds, is shared equally by the boxes that it serves. Those earliest in the
list get the seconds left over, so 20 among three is 7, 7 and 6.

The report only knows where the van was. Its limits are:
- **A neighbor within reach counts as served,** whichever box got the mail. A smaller `--reach`
  tells more of them apart.
- **A wait under `--min-stop` is only a pass.**
- **A silent tracker can make boxes look missed,** since the leg across the gap is a straight line,
  and there's none after 24 hours.

A missing list, a bad header, an unreadable row, or a name that's empty, repeated or not UTF-8 exits
with 2, and prints no report. The message names the list and its first bad line.

A million fixes with 1,000 boxes take about two seconds, or up to about eight if every box is close
to every leg. Memory grows with the list and the unlisted stops, but not with the fixes.

## Bad readings
If leaving out one fix would make every step believable, for a lookahead on each side of it, at most
two fixes are rejected, however unevenly they come. Either end of the impossible step may be blamed.
A bad fix from which nothing in the lookahead can be reached may be kept, and a new segment starts
after it. Two bad fixes with at most a lookahead between them can cost the fixes there, as below.

In a *leap out and back*, the tracker leaves an accepted fix by an impossible step, stays away for
at most `--lookahead` fixes with only believable steps among them, and comes back within `--radius`
of that fix by another impossible step. Every fix in between is rejected as a jump, and the one that
comes back isn't blamed for them.

**A short trip between two glitches can be rejected whole.** If each is a believable step from the
trip, but an impossible one from the fixes outside it, the whole thing looks like a leap. In meters
east and north, a van that's parked at (0, 0) loses all of (15, 37), (0, 8), (0, 16), (0, 24),
(0, 16), (0, 8), (-2, 40), a second apart. With just one of those glitches, it keeps the trip.

Any other leap can be partly believed, and add distance: one that's longer, ends in a gap, or comes
back beyond the radius, as it does if the van has driven on.

The first fixes after a start or a gap can be outvoted by a longer run. So a track that begins with
15 parked fixes, and then sticks 100 m away for 19, loses those 15 and gets a stop in the field.
With 16 or more before it, the leap is rejected.

The track only runs forward, so a clock that's ahead for a whole lookahead gets the fixes after it
rejected. If more than `--lookahead` fixes in a row are out of order, the exit code is 1, and one
line before the summary says where the first such run began:

    warning: the clock went back at line 10, so part of the track may be missing

If you see that, or many rejections, try a larger `--lookahead`. NOTES.md has the finer rules.

## Where a stop is drawn
A stop is drawn at its center, unless it holds the far end of a trip. When the van leaves a stop,
goes beyond its radius and comes back inside it, the fix that's farthest from that stop's center is
a point of the track, whether the driveway is straight, bent or a loop. If that fix is in a stop,
the stop is drawn there, even if the van waited a little to one side.

A new segment ends the trip, and so a gap of over 24 hours does. Nothing in an earlier segment
affects where a stop is drawn. A porch where the tracker is silent for two days is two stops, and
the first is drawn at its center, up to the radius from its farthest fix.

A neighbor's scribble is no return. Where two stops' circles overlap, a fix of the later one isn't
back at the earlier one if it's within half the radius of the later one's center, or comes before
the van gets that far. It does count if it's within half the radius of the earlier one, so wide
jitter can still move such a mailbox.

Only the way back shows that, so such a stop, and the points behind it, can come out up to ten
lookaheads (300 fixes) later than usual. If the van hasn't come back or gone farther by then, the
far point is kept.

Any other trip is measured from where its way out comes closest to its way in. The limits are:
- **A trip from the open road** has to rejoin its way in within `--lookahead` points on each side of
  the stop. A longer loop can lose some of its far end, and a larger `--lookahead` keeps it. A
  short, slow trip that fits in one stop's circle can be collapsed.
- **The stop before comes first.** If the van goes back to it, or gets no farther from it in those
  300 fixes, a loop down the road is drawn at its farthest fix from that stop.
- **In a trip that holds several stops,** each is measured from the one before it, and not from the
  first. A stop is one point, so it can fall a few meters short as seen from another start.

In those cases the track still passes within twice the radius of the far end.

## What's proved
These hold for any input and options, unless the program panics or its input or output fails. Those
under Stops and Trips are about the full track, and cover the fixes that were accepted. So a porch
whose fixes are wrongly rejected is lost.

Counting
- Each fix gets one verdict, and each accepted one is in exactly one point, in order.
- Without `--boxes` or `--spacing`, each point is printed once. The summary's total is always the
  number of rows, readable or not, and its travel, stop and rejected counts add up to that. They
  agree with the track's points, and with the rejections that were printed.
- The distance at each point is the length of the straight lines from point to point up to there,
  leaving out those between segments.
- Two points that are more than 24 hours apart, with none between, are in different segments. So
  that leg adds no distance.

Stops
- No two points overlap in time, so no two stops do.
- A stop lasts at least `--min-stop`, and holds no fix from beyond `--radius` of its center. Every
  other accepted fix comes out as travel, where it was.
- No stop holds fixes of two segments, or spans a gap of more than 24 hours.
- A stop's center is one of its own fixes, and so is the place where it's drawn.
- A stop is settled by the time that ten lookaheads of accepted fixes have followed it. With
  `--spacing`, it can be printed much later.

Trips
- **From a stop.** If the van goes beyond a stop's radius and comes back inside it, in one segment,
  the track gets at least as far from that stop as the van did. The trip can have any shape or
  length, but isn't covered if another stop ends before its farthest fix.
  - If the farthest fix is in a stop, and the van leaves that stop to get back, the stop is drawn at
    that fix. That needn't be where the van waited.
  - A neighbor's scribble is no return, as above. A trip also isn't covered if it begins and ends
    within a second stop at the same place.
- **From the open road, with a stop at the far end.** That stop is drawn at its farthest fix, as seen
  from a point on the way in that the way back comes within the radius of. The trip has to start
  outside the stop's circle and get back in one segment, within `--lookahead` points before the stop
  and `--lookahead` fixes after it. This doesn't hold where the stop before comes first, as above.

Jumps
- Within a segment, each accepted fix is a believable step from the one before.
- An accepted fix starts a segment if it's more than 24 hours after the last one. Otherwise it does
  only if nothing in its lookahead can be reached, and it begins a believable run of at least three
  fixes, and over a third of the lookahead.
- A fix is never rejected if every step up to it and through its lookahead is believable, however
  long the gaps.
- A row with the same time and place as a rejected fix just before it is rejected too, for the same
  reason.
- One bad place costs one fix. Say that the fix before wasn't rejected, the times in sight are in
  order, and leaving out one fix would make every step in sight believable. Then a fix is only
  rejected if it's such a one. If it's accepted, there's still at most one to leave out, unless a
  leap out and back or a new segment comes next.
- Every fix of a leap out and back is rejected as a jump, if its first comes right after the
  accepted one. The fix that comes back isn't, if it can be reached from that one.
- The first run of more than `--lookahead` fixes that are out of order is found, with its first
  line, and none is found if there's none. Warning of it is only tested.

Spacing
- Each printed row is a point of the full track, with that track's distance, and they come in order.
- Every stop is printed, and so are the first and last points of each segment. A point is only left
  out if it's less than the spacing from the last printed row.
- **A trip from a stop keeps its far end,** if that's beyond the radius and the track comes back in
  the same segment, with no other stop on the way to the far end. Coming back means getting inside
  the stop's circle, or making a stop whose circle meets it.
- **A trip from the open road keeps its far end,** if the track goes beyond the radius of a point,
  and is back inside it within the window and the segment. It may hold other trips, and exceed the
  radius by any amount, but has to stand out by half the radius, as above. Measuring that from a
  straight line is only tested.

Boxes
- The report has one row for each box that was read, in order, and then one for each stop that
  serves none, in order. Nothing else goes to standard output.
- Its seconds add up to exactly the lengths of the track's stops, each rounded down to a second.
- Each row's status, visits, seconds, arrival and distance follow the rules above. They come from
  just the cleaned track's points and the legs within a segment, so a rejected fix serves and passes
  nothing. Whether a box is within reach of a given point or leg is only tested.

## What's only tested
- The distance between two places, which every proof above measures with. It's compared with another
  formula. That no detour is shorter is tested too, and "within twice the radius" rests on it.
- Whether a box is within reach of a point or a leg. That's compared with the distance, with a
  triangle's height, and with the plain rules on a flat map.
- That `--spacing` prints no other point that's too close, and that it keeps the far end of a trip
  whose fixes only come near a leg of the other way.
- That `--spacing` works on a live feed, and leaves standard error and the exit code alone.
- Reading the list, using `--reach`, and writing the report's rows and its summary as text.
- Trips from the open road that turn inside one stop's circle, or whose fixes are too sparse to come
  within the radius of the way in. Whole trips of many shapes and speeds are also generated.
- That a mailbox on a straight road stays at its center.
- That a segment is drawn as it would be alone.
- That real stops are found.
- That the bad end of a jump, or of a step back in time, is the one rejected. Leaps, glitches and
  spells of a wrong clock are generated. So are misdated rows at the end, runs that the van couldn't
  have reached, and leaps that tie with the good fixes.
- That a fix with a bad time costs at most two.
- That a leap out and back is still found if a row that's out of order comes just before it.
- Reading the options and a row's cells, writing a point, the warning or the summary as text, and
  the exit code.
- That a million fixes go through, in under ten seconds with 1,000 boxes, and what a larger
  `--lookahead` costs. The other times above and the memory were measured by hand.
