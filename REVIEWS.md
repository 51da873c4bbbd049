# Reviews

## 2027-01-07, at 8c8a19e
I tried extreme options, odd text and times, links, pipes, a full disk, a log given twice, a live
feed and a million fixes. I also simulated 12,000 driveways, with and without `--spacing`, and 10,000
leaps, with and without repeated rows. There was no panic or slow run, and in the driveways
`--spacing` never changed a row or standard error. There are four bugs.

The inputs below come from this function. `drive 3:10,0` starts at (0, 0), and adds three fixes a
second apart, each 10 m east and 0 m north of the one before. Places are in meters, east and north.

    drive() { printf '%s\n' 1:0,0 "$@" | awk -F'[:,]' 'BEGIN { print "time,lat,lon" }
      { for (n = $1; n > 0; n--) { x += $2; y += $3; printf "2027-01-07T09:%02d:%02dZ,%.7f,%.7f\n",
          t / 60, t % 60, y / 110574.3, x / 111319.5; t++ } }'; }

### Bugs, worst first
**1. `--spacing` loses a whole loop if there's a driveway on it.** The van turns off the road, goes
25 m up a side drive and back, carries on round a loop that's 90 m deep, and rejoins the road.

    drive 36:10,0 6:1,5 5:5,0 5:-5,0 12:0,5 11:-5,0 12:0,-5 6:5,-5 30:10,0 | tmp/main --spacing 100

- Right: the loop's far end, (366, 90) at 09:01:04, is printed. SPEC.md and rule 3 in NOTES.md keep
  it. The loop takes under 60 points and rejoins its way in exactly, so no limit in README.md
  applies. Without the side drive (`5:5,0 5:-5,0`), that point is printed.
- It did: went from the side drive's tip, (391, 30), straight to (491, 0) on the road.

**2. A row that's sent twice makes a rejected jump part of the track, and adds distance.** At
72 km/h, two fixes are 60 m behind the van. `sed` repeats the second of them.

    drive 39:20,0 1:-40,0 1:20,0 1:80,0 58:20,0 | sed 43p | tmp/main

- Right: lines 42 to 44 are rejected, and the track is 2,000.0 m, as it is without the repeat. A
  repeat says nothing new, and NOTES.md rejects a fix that continues a leap if a longer run
  contradicts it. The leap is short, and no other leap or gap is near.
- It did: rejected line 43 as a jump, and then accepted its copy on line 44. It rejected the four
  good fixes on lines 45 to 48, and gave 2,040.0 m, with exit code 0.

**3. `--spacing` loses a straight driveway that's a little longer than the radius.** This one goes
19 m from the road, with a fix a second.

    drive 15:10,0 1:3,5 2:0,7 2:0,-8 1:7,-3 15:10,0 | tmp/main --spacing 100

- Right: the tip, (153, 19) at 09:00:18, is printed, as SPEC.md says. It's 19 m from the road's point
  (150, 0), and the van comes back within 5 m of that. So it's a trip by README.md, and the fixes
  aren't too sparse in its sense.
- It did: printed only points on the road. In simulation that happened to 11 of 60 driveways of 18 m
  with a fix a second, 22 of 60 of 20 m with one every 3 s, and 12 of 59 of 25 m with one every 5 s.

**4. `--spacing` hardly thins a curved dead end.** The van turns off the road along 300 degrees of a
circle with a radius of 100 m, turns round, and comes back the same way, at 6 m/s with a fix a second.

- Right: with `--spacing 100`, about 17 rows for the 1.6 km, and the far end. The ticket leaves out
  close travel, and NOTES.md only excuses "a few points".
- It did: printed 54 rows, 43 of them in a row only 6 to 18 m from the one before. With 1 m of
  jitter it printed 37.

### Known gaps that could hurt, for the owner to decide
README.md or NOTES.md allows each of these. All exit with 0.
- **A long leap adds paid distance.** A parked tracker that sticks 500 m off for a minute gives
  1,000.0 m and a stop in the field: `drive 59:0,0 1:500,0 59:0,0 1:-500,0 59:0,0`.
- **So does a short one that scatters.** Three bad fixes split a stop and add 120.0 m, though the one
  that's believed has an impossible step on each side:
  `drive 59:0,0 1:60,0 1:-60,60 1:-60,-60 1:60,0 59:0,0`.
- **A frozen tracker loses paid distance.** Half a minute of one place at 90 km/h gives a false stop,
  a new segment and 3,250.0 m for 4,000, with nothing rejected: `drive 60:25,0 29:0,0 1:750,0 70:25,0`.
- **A box where the van waited a minute can be only `passed`.** With a box at (294, -8), 10 m from
  the wait, `drive 30:10,0 60:0,0 7:2,0 60:-5,0` rolls on 14 m to turn round. The stop is drawn at
  the turn, out of reach, and is `unlisted`. Without the roll (`7:2,0`), the box is `served`.
- **A porch can be drawn 14 m short if the van then drives back past its last stop.** It waits at
  (253, 32), and is drawn at (257, 19), which is a little farther from that stop:
  `drive 20:0,0 25:10,0 4:0,8 1:3,0 30:0,0 1:4,-13 3:0,-6 30:-10,0`.
- **`--spacing` loses a loop that outlasts the window,** which is one minute at five fixes a second.
  A circle drive 80 m across, taken at 3 m/s, left no row.
- **`--spacing` can hold stops back on a live feed,** since the window counts points and a stop is
  just one. After 40 minutes of this, one stop had come out, against four without the option:
  `drive 30:0,0 20:0,10 10:10,-10 600:0,0 5:-8,0 600:0,0 5:8,0 600:0,0 5:-8,0 600:0,0`.

## 2027-01-07, again, at fe82cd1
The code hasn't changed since the review above, so its bugs stand, and I looked elsewhere. There are
three more. `drive` is the function above.

I tried fixes at uneven intervals, a day that follows another in one file, a large `--min-stop`, and
dropouts. These showed nothing wrong: routes with a fix every 0.1 to 30 s; one spike, misdated row,
swap or resent block at an even rate; 18,000 boxes on simulated routes; boxes at a pole and on the
180th meridian; a byte order mark and other line ends; and a large `--lookahead` on noisy, doubled
or reversed logs. There was no panic.

### Bugs, worst first
**1. If the fixes aren't evenly spaced, one bad fix can cost the 15 good ones before it.** This
tracker reports every 10 s. The van waits at a mailbox, drives 100 m to a porch, waits, and comes
back. Then there's one extra fix, on line 56, a second after the one before and 50 m behind it.

    drive 400:10,0 30:0,0 20:0,5 30:0,0 20:0,-5 30:10,0 1:-50,0 1:70,0 398:10,0 |
      awk 'NR == 1 || NR % 10 == 2 || NR == 533' | tmp/main

- Right: line 56 is rejected, or at worst line 55. There are two stops, one of them at the porch,
  (4000, 100), and 8,500.0 m, as there are without line 56. SPEC.md keeps that trip. NOTES.md only
  lets a fix that can be reached be rejected at a start, after a gap or in a leap, and these aren't.
- It did: rejected lines 41 to 55 as impossible jumps, accepted line 56, and gave no stops and
  8,300.0 m, with exit code 0. With `--boxes`, the porch is `missed` and the mailbox only `passed`.
  A larger `--lookahead`, which README.md advises for many rejections, is worse: 60 loses 30 fixes.
- It's common. I moved one fix by 30 to 150 m, on simulated routes with 1 to 10 s between fixes. Of
  446 routes where anything was rejected, 128 lost more than five fixes, and 112 of those lost a
  stop. With a steady fix a second, none of 1,184 lost more than two.

**2. A stop from three days earlier moves today's porch, and its box is `missed`.** This is the
porch from the known gaps above, but the stop before it is dated January 4.

    drive 20:0,0 25:10,0 4:0,8 1:3,0 30:0,0 1:4,-13 3:0,-6 30:-10,0 | sed 2,22s/01-07/01-04/ | tmp/main

- Right: the porch is drawn where the van waited, (253, 32), as it is if the old rows are deleted
  (`sed 2,22d`). README.md says that a new segment, or a gap of over 24 hours, ends the trip from a
  stop. So that stop can't come first, and this is a trip from the open road.
- It did: drew the porch at (257, 19), in segment 2, and added 263.6 m up to there, not 272.3. A box
  at 0.00036,0.00227, 8 m from the wait, is `missed`, and is `served` without the old rows.
- It's rare: an earlier segment moved a stop by over 3 m in 8 of 1,500 simulated routes.

**3. A large `--min-stop` can take minutes for one day.** The van is parked for eight hours, with
five fixes a second, and every ten minutes the tracker wanders 18 m off and back.

    awk 'BEGIN { print "time,lat,lon"; for (i = 0; i < 144000; i++) { t = i / 5
      off = 18 - sqrt((t % 600 - 300) ^ 2); x = (off > 0 ? off : 0) + rand() - .5; y = rand() - .5
      printf "2027-01-07T%02d:%02d:%04.1fZ,%.7f,%.7f\n", t / 3600, t / 60 % 60, t % 60,
        y / 110574.3, x / 111319.5 } }' | tmp/main --min-stop 30m

- Right: a few seconds at most. It takes 0.1 s with the default, and README.md gives no cost for
  `--min-stop`.
- It did: took 154 s, or 89 s with `--min-stop 15m`. With a fix a second, `30m` took 7 s.

### Known gaps that could hurt, for the owner to decide
README.md, NOTES.md or a ticket allows each of these. All exit with 0.
- **A parked tracker that wanders past the radius adds paid distance, and much more with a large
  `--min-stop`.** The parked van of bug 3 gets about 1.8 km with the default. With `--min-stop 30m` it
  gets no stop and 75 km, or 16 km with a fix a second.
- **A placeholder for "no signal" becomes a stop if it outlasts the lookahead.** Many trackers send
  0,0 for that. Here 40 s of a far-off place give a stop there, two new segments, and 3,180.0 m for
  4,000, with nothing rejected: `drive 200:20,0 | sed '62,101s/Z,.*/Z,45,-93/'`.
- **A tracker that sleeps with the engine can lose a whole stop.** The van waits 20 minutes at a box
  at (300, 0), and the first fix afterward is 25 m on. There's no stop, and the box is only `passed`:
  `drive 30:10,0 1203:0,0 1:5,0 30:10,0 | sed 36,1237d`.
- **A silent tracker can also make a missed box look `passed`,** and README.md only warns of the
  reverse. The van is never within 400 m of a box at (500, 0):
  `drive 10:10,0 50:0,10 80:10,0 50:0,-10 10:10,0 | sed 13,191d`.
- **A file that's cut off inside its last number is believed.** Without its last 3 bytes,
  examples/mailbox.csv gives 308.3 m for 284.6. Without its last 8, examples/boxes.csv puts its last
  box at longitude -9.
