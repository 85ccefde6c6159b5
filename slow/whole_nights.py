#!/usr/bin/env python3
"""Holds whole nights to a minute and 500 MB. It takes about 15 minutes, and 3 GB of disk.

Run it as: PROGRAM=$PWD/out/unserved slow/whole_nights.py
"""
import os
import random
import sys
import tempfile

sys.path.insert(0, os.path.join(os.path.dirname(os.path.abspath(__file__)), "..", "test"))
from memory import WHOLE_NIGHT, run_within_limit, test_drawn_night, test_starved_night
from traces import write_trace


def busy_night():
    """Half the inputs grow and are read in each sample, each by its own size of record.

    The first read is of an 8-byte header, so that's the size of a fair turn.
    """
    yield [[3, 0, 100]]
    yield [[3, 8, 100]]
    for step in range(2, WHOLE_NIGHT):
        sizes = [(n, step // 2 * (100 + 20 * n)) for n in range(step % 2, 48, 2)]
        yield [[3 + n, size, size] for n, size in sizes]


def test_busy_night():
    write_trace(busy_night(), rng=random.Random(0))
    assert "Under fair turns of 8 bytes" in run_within_limit(WHOLE_NIGHT, "report", "night.trace")


def drawn_busy_night(rng, never_read):
    """Any half of the inputs grow in each sample, by any amounts. All but a few are read at once."""
    starved = rng.sample(range(48), never_read)
    choices = [[(n, rng.randint(1, 4000)) for n in rng.sample(range(48), 24)] for _ in range(997)]
    sizes = [0] * 48
    for _ in range(WHOLE_NIGHT):
        arrivals = rng.choice(choices)
        for n, size in arrivals:
            sizes[n] += size
        yield [[3 + n, 0 if n in starved else sizes[n], sizes[n]] for n, _ in arrivals]


def test_drawn_busy_night(never_read):
    rng = random.Random(never_read)
    write_trace(drawn_busy_night(rng, never_read), rng=rng)
    for turn in [[], ["--turn", str(rng.randint(1, 64))]]:
        run_within_limit(WHOLE_NIGHT, "report", "night.trace", *turn)


with tempfile.TemporaryDirectory() as folder:
    os.chdir(folder)
    test_drawn_busy_night(never_read=0)
    test_drawn_busy_night(never_read=2)
    test_busy_night()
    test_starved_night(WHOLE_NIGHT)
    test_drawn_night(WHOLE_NIGHT, seed=0)
    test_drawn_night(WHOLE_NIGHT, seed=1)
