#!/usr/bin/env python3
"""Records a real collector that favors the first of 24 files, and pauses between choice and read.

It notes the sizes that it saw before each read. An interval may only count against its habit if it
begins with a choice that was already out of date, or is next to a blurred sample.
"""
import json
import os
import random
import subprocess
import threading
import time

PROGRAM = os.environ["PROGRAM"]
READ_SIZE = 512

paths = [f"{n:02}.dat" for n in range(24)]
writers = [os.open(path, os.O_WRONLY | os.O_CREAT) for path in paths]
readers = [os.open(path, os.O_RDONLY) for path in paths]
sizes_seen = {}  # by the descriptor and the position of the read that followed


def write_bursts(recorder):
    rng = random.Random(1)
    while recorder.poll() is None:
        os.write(rng.choice(writers), bytes(rng.randrange(1, 8 * READ_SIZE)))
        time.sleep(0.004)


def read_the_first():
    sizes = {}
    for reader in readers:
        sizes[reader], position = os.fstat(reader).st_size, os.lseek(reader, 0, os.SEEK_CUR)
        if sizes[reader] > position:
            sizes_seen[reader, position] = sizes
            time.sleep(0.003)
            os.read(reader, READ_SIZE)
            return


def samples_in(trace):
    """Yields each sample's positions and sizes by descriptor, and whether it's blurred."""
    files = {}
    for line in map(json.loads, trace):
        opened = {new["fd"]: (new["position"], new["size"]) for new in line.get("opened", [])}
        moved = {fd: (position, size) for fd, position, size in line.get("moved", [])}
        files = files | opened | moved
        yield files, line.get("blurred", False)


def begins_out_of_date(start, end):
    """Whether a read was chosen by a size that the interval's first sample shows to have grown."""
    return any(
        start[fd][1] > size
        for chosen, (position, _) in start.items()
        if end[chosen][0] > position
        for fd, size in sizes_seen[chosen, position].items()
        if fd < chosen
    )


with open("night.trace", "w") as trace:
    command = [PROGRAM, "record", str(os.getpid()), "--for", "4s", "--only", "*.dat"]
    recorder = subprocess.Popen(command, stdout=trace)
threading.Thread(target=write_bursts, args=[recorder]).start()
while recorder.poll() is None:
    read_the_first()
    time.sleep(0.001)
assert recorder.returncode == 0

with open("night.trace") as trace:
    samples = list(samples_in(trace))
excused = sum(
    was_blurred or is_blurred or begins_out_of_date(start, end)
    for (start, was_blurred), (end, is_blurred) in zip(samples, samples[1:])
)

report = subprocess.check_output([PROGRAM, "report", "night.trace"], text=True)
[row] = [line for line in report.splitlines() if line.startswith("favoring the first")]
explained, telling = (int(number) for number in row.split()[3:5])
print(f"{telling - explained} of {telling} count against it, and {excused} may")
assert telling - explained <= excused, report
assert "Best fit: favoring the first (" in report, report
