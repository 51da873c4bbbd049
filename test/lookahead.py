#!/usr/bin/env python3
# README.md advises a larger --lookahead for long loops, so this checks what one costs on a day's
# route. It compares processor time with the default's, so that a slow or busy machine doesn't
# matter.
import math
import os
import random
import resource
import subprocess

import tracker

PROGRAM = os.environ["PROGRAM"]
FIXES = 20_000


# Mailboxes and driveways along a road, which turns by `turn` at each. A straight one is cheap,
# since no stop on it looks like a far end for long. On others, the van might yet turn back.
def road(turn):
    rng = random.Random(1)
    places, at, heading = [], 0j, 0

    def drive(direction, meters, speed, wait):
        nonlocal at
        for _ in range(meters // speed):
            at += speed * complex(math.cos(direction), math.sin(direction))
            places.append(at)
        places.extend(at + complex(rng.uniform(-3, 3), rng.uniform(-3, 3)) for _ in range(wait))

    while len(places) < FIXES:
        heading += turn(rng)
        drive(heading, rng.randint(100, 500), 12, rng.randint(15, 35))
        if rng.random() < 0.2:
            driveway = rng.randint(30, 150)
            drive(heading + math.pi / 2, driveway, 4, 25)
            drive(heading - math.pi / 2, driveway, 4, 0)
    return places


# A slow drive to a dead end, with mailboxes on the way back, so each way out retraces its way in.
def dead_end():
    places = [complex(east) for east in range(700)]
    for east in range(700, 0, -1):
        places += [complex(east)] * (15 if east % 50 == 0 else 1)
    return places * (FIXES // len(places) + 1)


# A lookahead of 1000 is 33 times the default. Each route may take this many times as long with it,
# which is about three times what was measured.
ROUTES = [
    ("straight", road(lambda rng: 0), 50),
    ("grid", road(lambda rng: rng.choice([-1, 0, 0, 0, 0, 0, 0, 1]) * math.pi / 2), 120),
    ("winding", road(lambda rng: rng.gauss(0, 0.6)), 120),
    ("ring", road(lambda rng: math.tau / 40), 300),
    ("dead end", dead_end(), 60),
]


def processor_seconds():
    usage = resource.getrusage(resource.RUSAGE_CHILDREN)
    return usage.ru_utime + usage.ru_stime


# Returns the average time of a run, and each point's kind, arrival and departure.
def clean(lookahead, runs):
    command = [PROGRAM, "route.csv", "--lookahead", str(lookahead)]
    before = processor_seconds()
    for _ in range(runs):
        run = subprocess.run(command, capture_output=True, text=True, check=True)
    seconds = (processor_seconds() - before) / runs
    return seconds, [line.split(",")[:3] for line in run.stdout.splitlines()]


for name, places, max_slowdown in ROUTES:
    tracker.write_log("route.csv", places[:FIXES])
    usual, usual_points = clean(30, runs=10)
    larger, larger_points = clean(1000, runs=1)
    print(f"{name}: {usual:.3f} s by default, {larger:.3f} s with --lookahead 1000")
    assert larger_points == usual_points, f"{name}: the lookahead changed what's a stop"
    assert larger <= usual * max_slowdown, f"{name}: {larger / usual:.0f} times as slow"
