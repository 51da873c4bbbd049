#!/usr/bin/env python3
# Runs the built program on a million fixes, which is eleven days at one a second, and on a pipe
# that stays open.
import os
import random
import select
import subprocess

import tracker

PROGRAM = os.environ["PROGRAM"]
MAILBOXES = 20_000
rng = random.Random(1)


# Each mailbox takes 50 fixes: 19 on the road, 30 parked and one leap.
def route():
    for box in range(MAILBOXES):
        for tick in range(50):
            east, north = box * 400 + min(tick + 1, 20) * 20, 0
            if tick >= 19:
                east += rng.uniform(-3, 3)
                north = 900 if tick == 35 else rng.uniform(-3, 3)
            yield complex(east, north)


tracker.write_log("fixes.csv", route())
run = subprocess.run([PROGRAM, "fixes.csv"], capture_output=True, text=True, check=True)
points = [line.split(",") for line in run.stdout.splitlines()[1:]]
summary = run.stderr.splitlines()[-1]
expected = "1,000,000 fixes: 380,000 travel, 600,000 in 20,000 stops, 20,000 rejected;"
assert summary.startswith(expected), summary
assert sum(int(point[5]) for point in points) == 980_000
assert all(before[2] < after[1] for before, after in zip(points, points[1:]))
assert abs(float(points[-1][6]) / (MAILBOXES * 400) - 1) < 0.001, points[-1]

# With a spacing, there's the header, the first point, and three travel rows before each stop.
command = [PROGRAM, "fixes.csv", "--spacing", "110"]
spaced = subprocess.run(command, capture_output=True, text=True, check=True)
rows = spaced.stdout.splitlines()
kept = set(rows)
assert spaced.stderr == run.stderr
assert rows == [line for line in run.stdout.splitlines() if line in kept or line[:7] != "travel,"]
assert len(rows) == 2 + MAILBOXES * 4, len(rows)


# Points come out while the tracker is still sending.
def check_live(options, fixes, travel):
    with subprocess.Popen(
        [PROGRAM, *options],
        stdin=subprocess.PIPE,
        stdout=subprocess.PIPE,
        stderr=subprocess.DEVNULL,
        bufsize=0,
    ) as live:
        feed = tracker.log_lines(complex(second * 20) for second in range(fixes))
        live.stdin.write("".join(feed).encode())
        printed = b""
        while printed.count(b"\ntravel,") < travel:
            assert select.select([live.stdout], [], [], 60)[0], "no point came before the end"
            piece = live.stdout.read(4096)
            assert piece, "the program ended early"
            printed += piece
        live.communicate()
    assert live.returncode == 0


check_live([], fixes=40, travel=1)
check_live(["--spacing", "110"], fixes=60, travel=4)
