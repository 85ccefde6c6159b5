#!/usr/bin/env python3
"""Measures the built program's memory on nights when the collector falls far behind.

Twelve hours of 48 inputs may take 500 MB, so one may take a twelfth of that. slow/whole_nights.py
runs all twelve.
"""
import os
import random
import subprocess

from traces import write_trace

PROGRAM = os.environ["PROGRAM"]
WHOLE_NIGHT = 4_320_000  # samples


def run_within_limit(samples, *arguments):
    with subprocess.Popen([PROGRAM, *arguments], stdout=subprocess.PIPE, text=True) as process:
        output = process.stdout.read()
        _, status, usage = os.wait4(process.pid, 0)

    seconds, megabytes = usage.ru_utime + usage.ru_stime, usage.ru_maxrss * 1024 / 1e6
    print(*arguments, f"took {seconds:.0f}s and {megabytes:.0f} MB", flush=True)
    assert status == 0 and megabytes <= 500 * samples / WHOLE_NIGHT, (status, megabytes)
    assert seconds <= 60, seconds
    return output


def starved_night(samples):
    """Half the inputs grow in each sample. The first 12 are kept up with, and no other is read."""
    for step in range(1, samples + 1):
        size = (step + 1) // 2 * 200
        yield [[3 + n, size if n < 12 else 0, size] for n in range(step % 2, 48, 2)]


def test_starved_night(samples):
    write_trace(starved_night(samples), rng=random.Random(0))
    report = run_within_limit(samples, "report", "night.trace")
    assert report.splitlines()[-1].count(", ") == 35, report

    # Fair turns read a quarter of what arrives, so they end three quarters of the night behind.
    [row] = [line.split() for line in report.splitlines() if line.startswith("47 ")]
    wait, _, lag, fair_lag = [float(time.rstrip("s")) for time in row[4:8]]
    assert wait == lag and abs(lag - (samples - 1) / 100) < 0.005, row
    assert abs(fair_lag - 0.75 * lag) < 0.1, row

    why = run_within_limit(samples, "why", "night.trace", "47")
    assert why.startswith(f"47 waited 1 time, for {row[4]} of "), why


def drawn_night(samples, rng, takes_turns):
    """Each input has its own size of record. They grow in no order, faster than they're read.

    Up to 24 change in each sample, and at least two thirds of those by growing.
    """
    records = [rng.randrange(1, 10 ** rng.randint(2, 5)) for _ in range(48)]
    reads = rng.randint(1, 8)
    growing = [rng.sample(range(48), 24 - reads) for _ in range(997)]
    positions, sizes, last_read = [0] * 48, [0] * 48, -1
    for _ in range(samples):
        changed = set(rng.choice(growing))
        for n in changed:
            sizes[n] += records[n]

        for _ in range(reads):
            last_read = (last_read + 1) % 48 if takes_turns else 0
            while positions[last_read] == sizes[last_read]:
                last_read = (last_read + 1) % 48
            positions[last_read] += records[last_read]
            changed.add(last_read)

        yield [[3 + n, positions[n], sizes[n]] for n in changed]


def test_drawn_night(samples, seed):
    rng = random.Random(seed)
    write_trace(drawn_night(samples, rng, takes_turns=seed % 2 == 1), rng=rng)
    report = run_within_limit(samples, "report", "night.trace")
    assert report.startswith(f"48 inputs in /n/, {samples + 1:,} samples "), report
    assert run_within_limit(samples, "why", "night.trace", "47").startswith("47 waited ")


if __name__ == "__main__":
    test_starved_night(WHOLE_NIGHT // 12)
    test_drawn_night(WHOLE_NIGHT // 12, seed=0)
    test_drawn_night(WHOLE_NIGHT // 12, seed=1)
