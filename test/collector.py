"""A stand-in for the telescope: instruments that write in bursts, and a collector with a habit.

usage: python3 collector.py turns|batches|refills|drain|first|last|fullest FOLDER [SECONDS]
"""
import itertools
import os
import random
import sys
import time

INSTRUMENTS = ["camera", "spectrograph", "guider", "dome", "seeing", "weather"]
READ_SIZE = 512
READS_PER_BATCH = 8

habit, folder = sys.argv[1:3]
deadline = time.monotonic() + (float(sys.argv[3]) if len(sys.argv) > 3 else 30)
os.makedirs(folder, exist_ok=True)
paths = [f"{folder}/{name}.dat" for name in INSTRUMENTS]
writers = [os.open(path, os.O_WRONLY | os.O_CREAT | os.O_TRUNC) for path in paths]
readers = [os.open(path, os.O_RDONLY) for path in paths]
rng = random.Random(1)


def unread(reader):
    return os.fstat(reader).st_size - os.lseek(reader, 0, os.SEEK_CUR)


def choose(ready, current, left_in_batch):
    if habit == "batches" and left_in_batch > 0:
        return current
    if habit in ("turns", "batches"):
        return next((reader for reader in ready if reader > current), ready[0])
    if habit == "drain":
        return next((reader for reader in ready if reader >= current), ready[0])
    if habit == "fullest":
        return max(ready, key=unread)
    return {"first": ready[0], "last": ready[-1]}[habit]


def go_round_until_reads_find_nothing():
    """The camera writes a little before every read, so its file refills during its turn."""
    for reader in itertools.cycle(readers):
        left_in_batch = READS_PER_BATCH * READ_SIZE
        while left_in_batch > 0:
            if time.monotonic() >= deadline:
                return
            os.write(writers[0], bytes(READ_SIZE // 4))
            if rng.random() < 0.05:
                os.write(rng.choice(writers[1:]), bytes(rng.randrange(1, 12 * READ_SIZE)))
            found = len(os.read(reader, min(READ_SIZE, left_in_batch)))
            left_in_batch = left_in_batch - found if found else 0
            time.sleep(0.004)


# The bursts add up to a little more than the collector can read.
for writer in writers:
    os.write(writer, bytes(8 * READ_SIZE))
if habit == "refills":
    go_round_until_reads_find_nothing()
    sys.exit()
current, left_in_batch = -1, 0
while time.monotonic() < deadline:
    if rng.random() < 0.1:
        os.write(rng.choice(writers), bytes(rng.randrange(1, 22 * READ_SIZE)))
    if ready := [reader for reader in readers if unread(reader) > 0]:
        current = choose(ready, current, left_in_batch)
        os.read(current, READ_SIZE)
        left_in_batch = (left_in_batch or READS_PER_BATCH) - 1 if unread(current) > 0 else 0
    time.sleep(0.004)
