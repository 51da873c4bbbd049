# tidy-track

Cleans a rural mail carrier's position stream. The scribble at each mailbox becomes one stop, leaps
across a field are thrown out, and a drive to a porch and back keeps its turnaround.

    stet build -o tmp/tidy-track
    tmp/tidy-track examples/mailbox.csv

It reads CSV from a file or standard input, with columns named `time`, `lat` and `lon`. Times are
like `2027-01-07T09:00:00Z`, or have an offset. The track goes to standard output, about 30 fixes
behind the input, so it also works on a live feed:

    kind,arrival,departure,lat,lon,fixes,distance_m,segment
    travel,2027-01-07T09:00:00Z,2027-01-07T09:00:00Z,45.0000000,-93.0015000,1,0.0,1
    travel,2027-01-07T09:00:05Z,2027-01-07T09:00:05Z,45.0000000,-93.0006000,1,71.0,1
    stop,2027-01-07T09:00:10Z,2027-01-07T09:00:30Z,45.0000000,-93.0000000,4,118.3,1
    travel,2027-01-07T09:00:35Z,2027-01-07T09:00:35Z,45.0002500,-93.0000000,1,146.1,1
    ...

`fixes` is how many fixes the point stands for, and `distance_m` is the running distance from point
to point. `segment` goes up if the tracker settles somewhere that it couldn't have driven to, and
that leap adds no distance. Rejections and a summary go to standard error:

    line 7 rejected: an impossible jump
    12 fixes: 7 travel, 4 in 1 stop, 1 rejected; 284.6 m

| Option | Default | Meaning |
|-|-|-|
| `--radius METERS` | 15 | How far a parked tracker may wander. Make it twice the widest jitter. |
| `--min-stop TIME` | 10s | The shortest wait that counts as a stop. |
| `--max-speed KMH` | 120 | A faster step is a jump. |
| `--lookahead N` | 30 | How many later fixes help to judge each one. |

It exits with 0 if every row was readable, with 1 if some weren't and the rest were cleaned, and
with 2 for a wrong option, file or header. With the defaults, a million fixes take one to four
seconds, in memory that doesn't grow with the track. NOTES.md has the finer rules.

## Where a stop is drawn
A stop is drawn at its center, unless it holds the far end of a trip. When the van leaves a stop,
goes beyond its radius and comes back inside it, the fix that's farthest from that stop's center is
a point of the track, whether the driveway is straight, bent or a loop. If that fix is in a stop,
the stop is drawn there, even if the van waited a little to one side.

Only the way back shows that, so such a stop, and the points behind it, can come out up to ten
lookaheads (300 fixes) later than usual. If the van hasn't come back or gone farther by then, the
far point is kept.

Any other trip is measured from where its way out comes closest to its way in. The limits are:
- **A trip from the open road** has to rejoin its way in within `--lookahead` points on each side of
  the stop. A longer loop can lose some of its far end, and a larger `--lookahead` keeps it. A
  short, slow trip that fits in one stop's circle can be collapsed.
- **The stop before comes first.** If the van goes back to it, or gets no farther from it in those
  300 fixes, a loop down the road is drawn at its farthest fix from that stop.
- **In a trip that holds several stops,** each is measured from the one before it, and not from the
  first.

In those cases the track still passes within twice the radius of the far end.

## What's proved
- The counts of travel, stop and rejected fixes add up to the fixes that were read. Each fix gets
  one verdict, and each accepted one is in exactly one point.
- No two points overlap in time, so no two stops do.
- A stop lasts at least `--min-stop`, and holds no fix from beyond `--radius` of its center. Every
  other accepted fix comes out as travel, where it was.
- If a stop reaches beyond the radius of the stop before, and farther from it than the travel
  between them, and the vehicle leaves and gets back inside that radius without going farther or
  starting a segment, the stop is drawn at its farthest fix from there. The way back can have any
  shape or length.
- A stop comes out by the time that ten lookaheads of accepted fixes have followed it.
- Within a segment, each accepted fix is a believable step from the one before. A fix is never
  rejected if every step up to it and through its lookahead is believable.
- The distance changes only when a point comes out, by the one leg that leads to it.

## What's only tested
- The arithmetic that those proofs rest on: distances on the earth, speeds and the length of a leg.
- That a whole out-and-back trip keeps its farthest point, on generated driveways of many shapes and
  speeds. That includes trips from the open road, and those that get back without leaving a stop.
- That a mailbox on a straight road stays at its center.
- That real stops are found, that the bad end of a jump is the one rejected, and when a new segment
  starts.
- Reading the CSV, counting unreadable rows, and printing.
