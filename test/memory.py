#!/usr/bin/env python3
"""Measures the built program's memory on nights when the collector falls far behind.

Twelve hours of 48 inputs may take 500 MB. An argument sets the hours, and the limit goes by that.
"""
import json
import os
import random
import subprocess
import sys

PROGRAM = os.environ["PROGRAM"]
HOURS = float(sys.argv[1]) if len(sys.argv) > 1 else 1
SAMPLES = round(HOURS * 360_000)


def write_trace(changes, rng):
    """Takes each sample's changes. The samples are 10ms apart on average, but uneven."""
    opened = [
        {"fd": 3 + n, "name": f"/n/{n}", "device": 1, "inode": n, "position": 0, "size": 0}
        for n in range(48)
    ]
    with open("night.trace", "w") as trace:
        print(json.dumps({"at": 0, "opened": opened}), file=trace)
        for step, moved in enumerate(changes, start=1):
            at = step * 10_000 + rng.randrange(-2000, 2000)
            print(f'{{"at":{at},"moved":{moved}}}', file=trace)


def run_within_limit(*arguments):
    with subprocess.Popen([PROGRAM, *arguments], stdout=subprocess.PIPE, text=True) as process:
        output = process.stdout.read()
        _, status, usage = os.wait4(process.pid, 0)

    megabytes = usage.ru_maxrss * 1024 / 1e6
    print(*arguments, f"took {usage.ru_utime + usage.ru_stime:.0f}s and {megabytes:.0f} MB")
    assert status == 0 and megabytes <= 500 * HOURS / 12, (status, megabytes)
    return output


def starved_night():
    """Half the inputs grow in each sample. The first 12 are kept up with, and no other is read."""
    for step in range(1, SAMPLES + 1):
        size = (step + 1) // 2 * 200
        yield [[3 + n, size if n < 12 else 0, size] for n in range(step % 2, 48, 2)]


def test_starved_night():
    write_trace(starved_night(), random.Random(0))
    report = run_within_limit("report", "night.trace")
    assert report.splitlines()[-1].count(", ") == 35, report

    # Fair turns read a quarter of what arrives, so they end three quarters of the night behind.
    [row] = [line.split() for line in report.splitlines() if line.startswith("47 ")]
    wait, _, lag, fair_lag = [float(time.rstrip("s")) for time in row[4:8]]
    assert wait == lag and abs(lag - (SAMPLES - 1) / 100) < 0.005, row
    assert abs(fair_lag - 0.75 * lag) < 0.1, row

    why = run_within_limit("why", "night.trace", "47")
    assert why.startswith(f"47 waited 1 time, for {row[4]} of "), why


test_starved_night()
