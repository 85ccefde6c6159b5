"""Writes long traces of 48 inputs, for the scripts that measure the built program."""
import json


def write_trace(changes, sizes=(0,) * 48, rng=None):
    """Writes night.trace. Input n is /n/n, on descriptor 3 + n, and begins with sizes[n] unread.

    The changes are each later sample's [descriptor, position, size] lists. The samples are 10ms
    apart, or with an rng, uneven and that far apart on average.
    """
    opened = [
        {"fd": 3 + n, "name": f"/n/{n}", "device": 1, "inode": n, "position": 0, "size": size}
        for n, size in enumerate(sizes)
    ]
    with open("night.trace", "w") as trace:
        print(json.dumps({"at": 0, "opened": opened}), file=trace)
        for step, moved in enumerate(changes, start=1):
            at = step * 10_000 + (rng.randrange(-2000, 2000) if rng else 0)
            print(f'{{"at":{at},"moved":{moved}}}', file=trace)
