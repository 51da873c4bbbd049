# tidy-track

tidy-track cleans the positions from a rural mail carrier's tracker. The scribble at each mailbox
becomes one stop, leaps across a field are thrown out, and a drive to a porch and back keeps its
turnaround. The result is a track with a running distance that leaves out parked wandering. The
program can also thin that track for a map, or report which mailboxes were served.

## Cleaning a track
Build the program, and run it on the example:

    stet build -o tmp/tidy-track
    tmp/tidy-track examples/mailbox.csv

It prints the cleaned track to standard output:

    kind,arrival,departure,lat,lon,fixes,distance_m,segment
    travel,2027-01-07T09:00:00Z,2027-01-07T09:00:00Z,45.0000000,-93.0015000,1,0.0,1
    travel,2027-01-07T09:00:05Z,2027-01-07T09:00:05Z,45.0000000,-93.0006000,1,71.0,1
    stop,2027-01-07T09:00:10Z,2027-01-07T09:00:30Z,45.0000000,-93.0000000,4,118.3,1
    travel,2027-01-07T09:00:35Z,2027-01-07T09:00:35Z,45.0002500,-93.0000000,1,146.1,1
    travel,2027-01-07T09:00:40Z,2027-01-07T09:00:40Z,45.0005000,-93.0000000,1,173.8,1
    travel,2027-01-07T09:00:45Z,2027-01-07T09:00:45Z,45.0002500,-93.0000000,1,201.6,1
    travel,2027-01-07T09:00:50Z,2027-01-07T09:00:50Z,45.0000000,-93.0000000,1,229.4,1
    travel,2027-01-07T09:00:55Z,2027-01-07T09:00:55Z,45.0000000,-92.9993000,1,284.6,1

Rejections and a summary go to standard error, so a terminal shows these lines too:

    line 7 rejected: an impossible jump
    12 fixes: 7 travel, 4 in 1 stop, 1 rejected; 284.6 m

The input is CSV, from a file or standard input, with columns named `time`, `lat` and `lon`. Each of
its rows is a *fix*. Times are like `2027-01-07T09:00:00Z`, or have an offset. The output runs about
30 fixes behind the input, so the program also works on a live feed.

Each row of the output is a *point*. `fixes` says how many fixes it stands for, and `distance_m` is
the running distance from point to point. A stop is drawn at its center, unless it holds the far end
of a *trip*, which is a drive that goes beyond `--radius` and comes back. Then it's drawn there.

A new *segment* starts if the tracker settles somewhere that it couldn't have driven to, or if more
than 24 hours pass between accepted fixes. The leg between two segments adds no distance.

| Option | Default | Meaning |
|-|-|-|
| `--radius METERS` | 15 | How far a parked tracker may wander. Make it twice the widest jitter. |
| `--min-stop TIME` | 10s | The shortest wait that counts as a stop. |
| `--max-speed KMH` | 120 | A faster step is an impossible jump. |
| `--lookahead N` | 30 | How many later fixes help to judge each one. |
| `--spacing METERS` | | Leave out travel that's closer than this to the last row. Not with `--boxes`. |
| `--boxes FILE` | | A list of mailboxes to report on, in place of the track. |
| `--reach METERS` | 20 | How far from a box the van may be. It needs `--boxes`. |

The program exits with 1 if some rows were unreadable or the clock went back, and the rest were
cleaned. It exits with 2 for a wrong option, file, header or list of boxes, with 101 if the output
couldn't be written, and otherwise with 0.

The [limits](#limits) are at the end of this page, and [NOTES.md](NOTES.md) has the finer rules.

## Fewer points, for a map
`--spacing` leaves out a travel point if it's less than that far from the last printed row, in a
straight line. Every stop, both ends of each segment and the far end of each trip are still printed.

    tmp/tidy-track examples/mailbox.csv --spacing 100

    kind,arrival,departure,lat,lon,fixes,distance_m,segment
    travel,2027-01-07T09:00:00Z,2027-01-07T09:00:00Z,45.0000000,-93.0015000,1,0.0,1
    stop,2027-01-07T09:00:10Z,2027-01-07T09:00:30Z,45.0000000,-93.0000000,4,118.3,1
    travel,2027-01-07T09:00:40Z,2027-01-07T09:00:40Z,45.0005000,-93.0000000,1,173.8,1
    travel,2027-01-07T09:00:55Z,2027-01-07T09:00:55Z,45.0000000,-92.9993000,1,284.6,1

The third row is only 56 m from the stop, but it's where the van turned round. The distances and
standard error are the same as for the full track.

## Which boxes were served
`--boxes` names a CSV list with the columns `box`, `lat` and `lon`. The track is cleaned as usual,
and when it ends, a report is printed in its place:

    tmp/tidy-track examples/mailbox.csv --boxes examples/boxes.csv

    box,status,visits,seconds,arrival,distance_m,lat,lon
    Oak 10,passed,0,0,2027-01-07T09:00:05Z,71.0,44.9999000,-93.0010000
    Oak 12,served,1,10,2027-01-07T09:00:10Z,118.3,44.9999500,-93.0000000
    Oak 14,served,1,10,2027-01-07T09:00:10Z,118.3,44.9999500,-92.9999000
    Elm 1,missed,0,0,,,45.0030000,-93.0000000

Standard error has the same two lines as before, and one more:

    4 boxes: 2 served, 1 passed, 1 missed; 0 unlisted stops

| Status | Meaning | `arrival` and `distance_m` |
|-|-|-|
| `served` | `visits` stops are drawn within reach. | The first such stop's. |
| `passed` | No stop is, but a point or part of a leg is. | The first point that is, or ends that leg. |
| `missed` | Neither. That's no error. | Empty. |
| `unlisted` | A stop that serves no box, such as a break. | Its own. |

Each stop's seconds are shared equally by the boxes that it serves.

## What's proved
These hold for any input and options, unless the program panics or its input or output fails.

**Counting**
- Each fix is either accepted or rejected, and each accepted one is in exactly one point, in order.
- Without `--boxes` or `--spacing`, each point is printed once.
- The summary's total is the number of rows, readable or not. Its counts add up to that, and agree
  with the track's points and the printed rejections.
- The distance at each point is the length of the straight lines from point to point up to there,
  leaving out those between segments. Neighboring points over 24 hours apart are in two segments.

**Stops**
- No two points overlap in time, so no two stops do.
- A stop lasts at least `--min-stop`, and holds no fix from beyond `--radius` of its center. Every
  other accepted fix comes out as travel, where it was.
- No stop holds fixes of two segments, or spans a gap of more than 24 hours.
- A stop's center is one of its own fixes, and so is the place where it's drawn.
- A stop is settled by the time that ten lookaheads of accepted fixes have followed it.

**Trips** are proved for the accepted fixes, so a porch whose fixes are wrongly rejected is lost.
- If the van goes beyond a stop's radius and comes back inside it, in one segment, the track gets at
  least as far from that stop as the van did. If the farthest fix is in a stop that the van leaves
  to get back, that stop is drawn there. This doesn't cover a trip on which another stop ends before
  the farthest fix, one that begins and ends within a second stop at the same place, or a return
  that's only a neighbor's scribble, as NOTES.md defines it.
- A stop at the far end of a trip from the open road is drawn at its farthest fix, as seen from a
  point on the way in that the way back comes within the radius of. The trip has to start outside
  the stop's circle, and get back in one segment, within a lookahead on each side of the stop. This
  doesn't hold where the stop before comes first, as the limits say.

**Bad readings**
- Within a segment, each accepted fix is a believable step from the one before.
- An accepted fix starts a segment if it's more than 24 hours after the last one. Otherwise it does
  only if nothing in its lookahead can be reached, and it begins a believable run of at least three
  fixes, and over a third of the lookahead.
- A fix is never rejected if every step up to it and through its lookahead is believable.
- A copy of the rejected fix just before it is rejected too, for the same reason.
- One bad place costs one fix. This is proved one fix at a time, where the fix before wasn't
  rejected, the times in sight are in order, and leaving out one fix would make every step in sight
  believable. Then only such a fix is rejected. After a fix is accepted, there's still at most one
  to leave out, unless a leap out and back or a new segment comes next.
- Every fix of a *leap out and back*, as NOTES.md defines it, is rejected as a jump if its first
  comes right after the accepted one. The fix that comes back isn't, if it can be reached from
  there.
- The first run of more than `--lookahead` fixes that are out of order is found, with its first
  line, and none is found if there's none.

**Spacing**
- Each printed row is a point of the full track, with that track's distance, and they come in order.
- Every stop is printed, and so are the first and last points of each segment. A point is only left
  out if it's less than the spacing from the last printed row.
- A trip from a stop keeps its far end, if it has no other stop on the way there, and in the same
  segment gets back inside the stop's circle or makes a stop whose circle meets it.
- A trip from the open road keeps its far end, if it gets back within the segment and the window,
  and stands out by half the radius. The limits explain both.

**Boxes**
- The report has one row for each box that was read, in order, and then one for each stop that
  serves none, in order. Nothing else goes to standard output.
- Its seconds add up to exactly the lengths of the track's stops, each rounded down to a second.
- Each row's status, visits, seconds, arrival and distance follow the rules above. They come from
  just the cleaned track's points and the legs within a segment, and never from a rejected fix.

## What's only tested
- The geometry is only tested, and the proofs above measure with it. That's the distance between two
  places, whether a box is within reach of a point or a leg, and how far a trip stands out from a
  straight line. "Within twice the radius" below rests on a test that no detour is shorter.
- Tests show that real stops are found, that a mailbox on a straight road stays at its center, and
  that a segment is drawn as it would be alone.
- They cover trips from the open road that turn inside one stop's circle, or whose fixes are too
  sparse to come within the radius of the way in. Whole trips of many shapes are generated too.
- They show that the bad end of a jump, or of a step back in time, is the one rejected, and that one
  bad place or time costs at most two fixes over a whole track. They also show that a leap out and
  back is still found just after a row that's out of order.
- They show that `--spacing` prints no other point that's too close, keeps the far end of a trip
  whose fixes only come near a leg of the other way, works on a live feed, and leaves standard error
  and the exit code alone.
- Reading the options, the rows and the list of boxes is only tested. So are using `--reach`, giving
  the clock's warning, writing each line as text, and the exit code.
- Scripts check that a million fixes go through, in under ten seconds with 1,000 boxes, and what a
  larger `--lookahead` costs. The other times below and the memory were measured by hand.

## Limits
### Bad readings
- One bad fix with a lookahead of good ones on each side costs at most two, and either end of the
  impossible step may be blamed. If nothing in the lookahead can be reached from it, it may be kept,
  and a new segment starts after it.
- Two bad fixes with at most a lookahead between them can cost the fixes there, since together they
  can look like a leap out and back. So a short trip between two glitches can be rejected whole.
- A leap can be partly believed, and add distance, if it outlasts the lookahead, ends in a gap, or
  comes back beyond the radius, as it does if the van has driven on.
- A leap that begins in a gap between fixes can be believed, at the cost of a good fix after it.
- The first fixes after a start or a gap can be outvoted by a longer run. A track that begins with
  15 parked fixes, and then sticks 100 m away for 19, loses those 15 and gets a stop in the field.
  With 16 or more before it, the leap is rejected.
- A frozen tracker, or a "no signal" placeholder that outlasts the lookahead, makes a false stop and
  loses distance. One that sleeps with the engine can lose a stop.
- A file that's cut off inside its last number is believed.
- The track only runs forward, so a clock that's ahead for a whole lookahead gets the fixes after it
  rejected. If more than `--lookahead` fixes in a row are out of order, the program warns that the
  clock went back. If you see that, or many rejections, try a larger `--lookahead`.

### Where a stop is drawn
- Only the way back shows a far end, so a stop and the points behind it can come out up to ten
  lookaheads (300 fixes) late. If the van hasn't come back or gone farther by then, the far point is
  kept.
- A new segment ends a trip. So a porch where the tracker is silent for two days is two stops, and
  the first is drawn at its center, up to the radius from its farthest fix.
- Where two stops' circles overlap, wide jitter can move the later one off its center.

In these cases a far end can be cut short, but the track still passes within twice the radius of it:
- A trip from the open road has to rejoin its way in within `--lookahead` points on each side of the
  stop, so a longer loop needs a larger one. A short, slow trip that fits in one stop's circle can
  be collapsed.
- The stop before comes first. If the van goes back to it, or gets no farther from it in those 300
  fixes, a loop down the road is drawn at its farthest fix from that stop.
- In a trip that holds several stops, each is measured from the one before it, and not from the
  first. So it can fall a few meters short as seen from another start.

### Spacing
- After a turn, rows can wait for a *window* of later points, which is ten lookaheads and at least
  300. So on a live feed, a stop can be printed much later than it would be without `--spacing`.
- A trip from a stop can have any shape or length. If the van hasn't come back or gone farther
  within the window, the far point is printed anyway.
- A trip from the open road has to meet its way in within the window, counted from the point that it
  comes back to. A dead end of any length does so just after the turn. A longer loop, or a longer
  wait that's under `--min-stop`, can lose its far end, and a larger `--lookahead` keeps it.
- A trip from the open road also has to stand out from a straight shortcut by half the radius.
  Jitter of over a quarter of the radius, or a sharp bend, can do that too, and add a row.
- A curved trip has a far end for each point that it comes back to, so it may hardly be thinned.
- Fixes can be too sparse to show a trip, if no point of one way is within the radius of the other.
  A short driveway can look like a bend when they're ten seconds apart.

### Boxes
- A neighbor within reach counts as served, whichever box got the mail. A smaller `--reach` tells
  more of them apart.
- A wait under `--min-stop` is only a pass.
- A silent tracker can make a box look missed, or a missed one look passed, since the leg across the
  gap is a straight line, and there's none after 24 hours.
- Sparse fixes can make a served box look passed. So can rolling on from a box to turn round, since
  the stop is drawn at the turn.

### Time and memory
- A million fixes take one to four seconds with the defaults. With `--spacing` they take two to
  three, or up to about seven if they're all travel. With 1,000 boxes they take about two, or up to
  about eight if every box is close to every leg.
- Memory doesn't grow with the track. With `--boxes`, it grows with the list and the unlisted stops.
- Each fix costs in proportion to `--lookahead`, and a stop on a bending road up to its square. So a
  day's 20,000 fixes take 0.3 to 2 seconds with `--lookahead 1000`, and up to about 6 with 3000.
  With `--spacing`, each point also costs in proportion to the window.
- If a parked tracker wanders past the radius, a large `--min-stop` is slow, finds no stop, and adds
  distance. Eight hours at five fixes a second, with `30m`, took about three minutes and added 75
  km.
