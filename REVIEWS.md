# Reviews

## 2027-01-07, at 8c8a19e
I tried extreme options, odd text and times, links, pipes, a full disk, a log given twice, a live
feed and a million fixes. I also simulated 12,000 driveways, with and without `--spacing`, and 10,000
leaps, with and without repeated rows. There was no panic or slow run, and in the driveways
`--spacing` never changed a row or standard error. There are four bugs.

The inputs below come from this function. `drive 3:10,0` starts at (0, 0), and adds three fixes a
second apart, each 10 m east and 0 m north of the one before. Places are in meters, east and north.

    drive() { printf '%s\n' 1:0,0 "$@" | awk -F'[:,]' 'BEGIN { print "time,lat,lon" }
      { for (n = $1; n > 0; n--) { x += $2; y += $3; printf "2027-01-07T09:%02d:%02dZ,%.7f,%.7f\n",
          t / 60, t % 60, y / 110574.3, x / 111319.5; t++ } }'; }

### Bugs, worst first
**1. `--spacing` loses a whole loop if there's a driveway on it.** The van turns off the road, goes
25 m up a side drive and back, carries on round a loop that's 90 m deep, and rejoins the road.

    drive 36:10,0 6:1,5 5:5,0 5:-5,0 12:0,5 11:-5,0 12:0,-5 6:5,-5 30:10,0 | tmp/main --spacing 100

- Right: the loop's far end, (366, 90) at 09:01:04, is printed. SPEC.md and rule 3 in NOTES.md keep
  it. The loop takes under 60 points and rejoins its way in exactly, so no limit in README.md
  applies. Without the side drive (`5:5,0 5:-5,0`), that point is printed.
- It did: went from the side drive's tip, (391, 30), straight to (491, 0) on the road.

**2. A row that's sent twice makes a rejected jump part of the track, and adds distance.** At
72 km/h, two fixes are 60 m behind the van. `sed` repeats the second of them.

    drive 39:20,0 1:-40,0 1:20,0 1:80,0 58:20,0 | sed 43p | tmp/main

- Right: lines 42 to 44 are rejected, and the track is 2,000.0 m, as it is without the repeat. A
  repeat says nothing new, and NOTES.md rejects a fix that continues a leap if a longer run
  contradicts it. The leap is short, and no other leap or gap is near.
- It did: rejected line 43 as a jump, and then accepted its copy on line 44. It rejected the four
  good fixes on lines 45 to 48, and gave 2,040.0 m, with exit code 0.

**3. `--spacing` loses a straight driveway that's a little longer than the radius.** This one goes
19 m from the road, with a fix a second.

    drive 15:10,0 1:3,5 2:0,7 2:0,-8 1:7,-3 15:10,0 | tmp/main --spacing 100

- Right: the tip, (153, 19) at 09:00:18, is printed, as SPEC.md says. It's 19 m from the road's point
  (150, 0), and the van comes back within 5 m of that. So it's a trip by README.md, and the fixes
  aren't too sparse in its sense.
- It did: printed only points on the road. In simulation that happened to 11 of 60 driveways of 18 m
  with a fix a second, 22 of 60 of 20 m with one every 3 s, and 12 of 59 of 25 m with one every 5 s.

**4. `--spacing` hardly thins a curved dead end.** The van turns off the road along 300 degrees of a
circle with a radius of 100 m, turns round, and comes back the same way, at 6 m/s with a fix a second.

- Right: with `--spacing 100`, about 17 rows for the 1.6 km, and the far end. The ticket leaves out
  close travel, and NOTES.md only excuses "a few points".
- It did: printed 54 rows, 43 of them in a row only 6 to 18 m from the one before. With 1 m of
  jitter it printed 37.

### Known gaps that could hurt, for the owner to decide
README.md or NOTES.md allows each of these. All exit with 0.
- **A long leap adds paid distance.** A parked tracker that sticks 500 m off for a minute gives
  1,000.0 m and a stop in the field: `drive 59:0,0 1:500,0 59:0,0 1:-500,0 59:0,0`.
- **So does a short one that scatters.** Three bad fixes split a stop and add 120.0 m, though the one
  that's believed has an impossible step on each side:
  `drive 59:0,0 1:60,0 1:-60,60 1:-60,-60 1:60,0 59:0,0`.
- **A frozen tracker loses paid distance.** Half a minute of one place at 90 km/h gives a false stop,
  a new segment and 3,250.0 m for 4,000, with nothing rejected: `drive 60:25,0 29:0,0 1:750,0 70:25,0`.
- **A box where the van waited a minute can be only `passed`.** With a box at (294, -8), 10 m from
  the wait, `drive 30:10,0 60:0,0 7:2,0 60:-5,0` rolls on 14 m to turn round. The stop is drawn at
  the turn, out of reach, and is `unlisted`. Without the roll (`7:2,0`), the box is `served`.
- **A porch can be drawn 14 m short if the van then drives back past its last stop.** It waits at
  (253, 32), and is drawn at (257, 19), which is a little farther from that stop:
  `drive 20:0,0 25:10,0 4:0,8 1:3,0 30:0,0 1:4,-13 3:0,-6 30:-10,0`.
- **`--spacing` loses a loop that outlasts the window,** which is one minute at five fixes a second.
  A circle drive 80 m across, taken at 3 m/s, left no row.
- **`--spacing` can hold stops back on a live feed,** since the window counts points and a stop is
  just one. After 40 minutes of this, one stop had come out, against four without the option:
  `drive 30:0,0 20:0,10 10:10,-10 600:0,0 5:-8,0 600:0,0 5:8,0 600:0,0 5:-8,0 600:0,0`.
