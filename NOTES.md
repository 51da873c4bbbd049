# Notes

## Open questions
- **What is the farthest point of a trip that parks at the porch?** The spec wants a stop to be one
  point, a distance free of parked wandering, and the farthest point always kept. At a porch these
  pull apart, since the farthest fix is part of the scribble. "Always" wins: a stop where the
  track turns back is drawn at its farthest fix, and not at its center. So that one fix's error is
  in the distance, on the way in and on the way out.
- **The spec gives no formats and no numbers.** CSV and the defaults in README.md are our choice.

## Rules that must always hold
1. Every fix is counted exactly once: as travel, as part of a stop, or as rejected.
2. Stops never overlap in time, and the track only runs forward.
3. A drive out and back at a believable speed, beyond the stop radius, keeps its farthest point.
4. An impossible jump is never part of the track.
5. A stop is one point, and the scribble inside it adds nothing to the distance.
