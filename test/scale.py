#!/usr/bin/env python3
"""Runs the built program on long traces of 48 instruments, and on a process with 900 inputs.

An argument sets the trace's length in hours. A whole night is 12.
"""
import os
import subprocess
import sys

from traces import write_trace

PROGRAM = os.environ["PROGRAM"]


def run(*arguments):
    return subprocess.run([PROGRAM, *arguments], capture_output=True, text=True, check=True).stdout


def one_starved(samples):
    """The collector keeps up with 47 instruments, and never gets to the last, which keeps growing."""
    sizes = [0] * 48
    for step in range(1, samples + 1):
        served, written = (step - 1) % 47, step % 47
        sizes[written] += 512
        yield [
            [3 + served, sizes[served], sizes[served]],
            [3 + written, sizes[written] - 512, sizes[written]],
            [50, 0, step],
        ]


def test_long_trace(hours):
    samples = round(hours * 360_000)
    write_trace(one_starved(samples))
    report = run("report", "night.trace")
    [starved] = [line.split() for line in report.splitlines() if line.startswith("47 ")]
    assert starved[4] == f"{(samples - 1) / 100:.3f}s", report
    assert float(starved[5].rstrip("s")) < 0.48, report  # one round of turns
    assert "favoring the first" in report.splitlines()[2], report
    assert report.endswith("Left waiting far longer: 47\n"), report

    line = run("report", "night.trace", "--brief")
    habit, *figures = line.split("; ")
    assert "favoring the first" in habit and habit.endswith(" (100%)"), line
    assert figures[0] == f"47 waited {starved[4]}", line
    assert f"would be {figures[1].removeprefix('fair turns ')}.\n" in report, line
    assert figures[2:] == ["1 of 48 left waiting\n"], line

    why = run("why", "night.trace", "47")
    assert why.startswith(f"47 waited 1 time, for {starved[4]} of "), why
    assert why.count(" 2%\n") == 47, why

    part = run("report", "night.trace", "--from", "10m", "--to", "20m")
    assert part.startswith("48 inputs in /n/, 60,001 samples over 600.000s\n"), part


def many_waits(samples, size):
    """The last input is read in every other interval, and the rest take turns in between."""
    positions = [0] * 48
    for step in range(samples):
        served = 47 if step % 2 else step // 2 % 47
        positions[served] += 512
        yield [[3 + served, positions[served], size]]


def test_many_waits(hours):
    samples = round(hours * 180_000) * 2
    size = 512 * samples
    write_trace(many_waits(samples, size), sizes=[size] * 48)
    why = run("why", "night.trace", "47", "--top", str(samples))
    assert why.startswith(f"47 waited {samples // 2:,} times, for {samples / 200:.3f}s "), why[:99]
    assert why.count(" (512 bytes)\n") == samples // 2


def long_turns(samples, size, refills):
    """The first turn takes half the night, and only its end shows the limit.

    If its file refills, every sample shows it empty until the turn has two reads to go.
    """
    turn, positions = samples // 2 + 1, [0] * 48
    for step in range(samples):
        served = step // turn
        positions[served] += 2048
        is_empty = refills and step < turn - 2
        yield [[3 + served, positions[served], positions[served] if is_empty else size]]


def test_long_turns(hours, refills):
    samples = round(hours * 360_000)
    size = 2048 * samples
    write_trace(long_turns(samples, size, refills), sizes=[2048 if refills else size] + [size] * 47)
    report = run("report", "night.trace")
    assert report.splitlines()[2].startswith("Best fit: taking turns ("), report
    assert report.splitlines()[5].split()[2:] == [f"{samples:,}", f"{samples:,}", "100%"], report


def test_many_inputs():
    for n in range(900):
        with open(f"{n}.dat", "w") as file:
            file.write("unread")
        os.open(f"{n}.dat", os.O_RDONLY)

    report = run("watch", str(os.getpid()), "--for", "1s", "--only", "*.dat")
    assert report.startswith("900 inputs in "), report

    line = run("watch", str(os.getpid()), "--for", "1s", "--only", "*.dat", "--brief")
    assert line.startswith("all habits are tied; 0.dat waited "), line
    assert "; 0 of 900 left waiting" in line and line.count("\n") == 1, line


hours = float(sys.argv[1]) if len(sys.argv) > 1 else 1
test_long_trace(hours)
test_many_waits(hours)
test_long_turns(hours, refills=False)
test_long_turns(hours, refills=True)
test_many_inputs()
