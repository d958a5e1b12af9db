#!/usr/bin/env python3
"""Runs the built program on a season of logs, in which a swing is planted every night.

The number of days is 90, or the first argument.
"""
import datetime
import math
import os
import random
import subprocess
import sys

DAYS = int(sys.argv[1]) if len(sys.argv) > 1 else 90
ZONES = 12
ZONES_PER_PIPE = 4
PERIOD = 30


def wave(day, minute, zone):
    """Each night, another zone on each pipe starts, and the rest follow at 10-minute intervals."""
    start = 60 + (zone - day) % ZONES_PER_PIPE * 10
    if not start <= minute < start + 6 * PERIOD:
        return 0
    return math.sin((minute - start) / PERIOD * math.tau)


def write(name, header, rows):
    with open(name, "w") as file:
        file.write(header + "\n")
        file.writelines(row + "\n" for row in rows)


def every_minute(value):
    nights = [
        [
            f"{minute // 60:02}:{minute % 60:02},z{zone},{value(minute, wave(day, minute, zone)):.1f}"
            for minute in range(24 * 60)
            for zone in range(ZONES)
        ]
        for day in range(ZONES_PER_PIPE)
    ]
    for day in range(DAYS):
        date = str(datetime.date(2027, 1, 1) + datetime.timedelta(days=day))
        yield from (f"{date} {row}" for row in nights[day % ZONES_PER_PIPE])


write("layout.csv", "zone,supply", (f"z{z},pipe{z // ZONES_PER_PIPE}" for z in range(ZONES)))
write("schedule.csv", "time,zone,minutes", ["06:00,,30", "18:00,,30"])
write("events.csv", "time,zone,device,action", [])
write(
    "valves.csv",
    "time,zone,position",
    every_minute(lambda minute, swing: 80 if 360 <= minute < 1080 else 45 + 30 * swing),
)
write("temperatures.csv", "time,zone,celsius", every_minute(lambda _, swing: 18 - 2 * swing))

report = subprocess.run([os.environ["PROGRAM"], "."], check=True, capture_output=True, text=True)
lines = report.stdout.splitlines()
starters = [line.split()[2].rstrip(",") for line in lines if "Likely starter" in line]
pipes = range(0, ZONES, ZONES_PER_PIPE)
planted = [sorted(f"z{first + day % ZONES_PER_PIPE}" for first in pipes) for day in range(DAYS)]
assert lines[0] == f"Found {DAYS * len(pipes):,} swings of 3 or more cycles.", lines[0]
assert starters == sum(planted, []), starters
assert "may be sticking" not in report.stdout

# In any four days, each zone starts one swing and follows in three.
four_days = ["--worklist", "--from", "2027-01-11", "--to", "2027-01-14"]
worklist = subprocess.check_output([os.environ["PROGRAM"], ".", *four_days], text=True).splitlines()
assert worklist[0] == f"Found 12 swings of 3 or more cycles, out of {len(starters):,} in the logs."
rows = [line.split() for line in worklist[3:-2]]
assert [row[0] for row in rows] == sorted(f"z{zone}" for zone in range(ZONES)), rows
assert all(row[1:3] == ["4", "1"] and row[-2:] == ["started", "1"] for row in rows), rows
assert worklist[-1] == "Undecided: 0. In a wake: 0.", worklist[-1]

# Each night, z0 starts its pipe's swing, or follows that night's starter.
history = subprocess.check_output([os.environ["PROGRAM"], ".", "--history", "z0"], text=True)
rows = [line.split(maxsplit=5) for line in history.splitlines()[3:]]
parts = ["started it", "followed z1 by 30m", "followed z2 by 20m", "followed z3 by 10m"]
assert [row[5] for row in rows] == [parts[day % ZONES_PER_PIPE] for day in range(DAYS)], rows
assert all(starters[int(row[0]) - 1] == f"z{day % ZONES_PER_PIPE}" for day, row in enumerate(rows))

# Valves that never rest give the most episodes, and the longest searches for their onsets.
rng = random.Random(1)
write("valves.csv", "time,zone,position", every_minute(lambda *_: rng.uniform(30, 70)))
for options in [[], ["--worklist"], ["--history", "z0"]]:
    command = [os.environ["PROGRAM"], ".", *options]
    subprocess.run(command, check=True, stdout=subprocess.DEVNULL, timeout=120)
