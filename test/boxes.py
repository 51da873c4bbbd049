#!/usr/bin/env python3
# Runs the built program on a million fixes and 1,000 boxes, half of them missed.
import cmath
import math
import os
import resource
import subprocess

import tracker

PROGRAM = os.environ["PROGRAM"]
LAPS = 100
SPOTS = 250  # They're 400 m apart, on a ring road.
RING = SPOTS * 400 / math.tau


def place(along, aside=0):
    return cmath.rect(RING + aside, along / RING)


# Each spot takes 40 fixes: 21 parked, which is 20 seconds, and 19 on the road.
def route():
    for spot in range(LAPS * SPOTS):
        for tick in range(40):
            yield place(spot * 400 + max(tick - 20, 0) * 20)


tracker.write_log("fixes.csv", route())

# A box at each spot, one by the road after it, and two that are just out of reach.
LAYOUT = [(0, 5, "served"), (210, 19, "passed"), (0, 21, "missed"), (210, -21, "missed")]
expected = []
with open("boxes.csv", "w") as boxes:
    boxes.write("box,lat,lon\n")
    for spot in range(SPOTS):
        for along, aside, status in LAYOUT:
            name = f"Ring {len(expected)}"
            boxes.write(f"{name},{tracker.degrees(place(spot * 400 + along, aside))}\n")
            visits = LAPS if status == "served" else 0
            expected.append([name, status, str(visits), str(visits * 20)])

command = [PROGRAM, "fixes.csv", "--boxes", "boxes.csv"]
run = subprocess.run(command, capture_output=True, text=True, check=True)
assert [line.split(",")[:4] for line in run.stdout.splitlines()[1:]] == expected
summary, boxes_summary = run.stderr.splitlines()
assert summary.startswith("1,000,000 fixes: 475,000 travel, 525,000 in 25,000 stops"), summary
assert boxes_summary == "1,000 boxes: 250 served, 250 passed, 500 missed; 0 unlisted stops"

# This is processor time, which other work on the machine hardly changes.
used = resource.getrusage(resource.RUSAGE_CHILDREN)
assert used.ru_utime + used.ru_stime < 10, used
