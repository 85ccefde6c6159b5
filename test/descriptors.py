#!/usr/bin/env python3
"""Has the built program record this process, while it does awkward things to its files."""
import json
import os
import signal
import subprocess
import sys
import tempfile
import time

PROGRAM = os.environ["PROGRAM"]
here = os.path.realpath(".")


def open_input(name, size):
    with open(name, "wb") as file:
        file.write(bytes(size))
    return os.open(name, os.O_RDONLY)


def report(trace):
    """Returns the report's rows by name, as [fd, read, unread, ..., remarks]."""
    text = subprocess.run([PROGRAM, "report", "-"], input=trace, capture_output=True, check=True)
    table = text.stdout.decode().split("\n\n")[-2]
    return {row.split()[0]: row.split()[1:] for row in table.splitlines()[1:]}


def test_files_that_change():
    names = ["cut.dat", "rotated.dat", "deleted.dat", "twice.dat", "moved.dat", b"odd\xff\n.dat"]
    cut, rotated, deleted, twice, moved, _odd = [open_input(name, 100) for name in names]
    os.dup(twice)
    os.lseek(os.open("twice.dat", os.O_RDWR), 0, os.SEEK_END)
    os.open("cut.dat", os.O_PATH)
    os.mkfifo("pipe.dat")
    os.open("pipe.dat", os.O_RDWR)

    command = [PROGRAM, "record", str(os.getpid()), "--only", f"{here}/*.dat", "--for", "60s"]
    recorder = subprocess.Popen(command, stdout=subprocess.PIPE, bufsize=0)
    pipe = recorder.stdout.fileno()
    trace = bytearray()

    def wait_for_sample():
        """Waits for two more lines, since the first may have been under way already."""
        os.set_blocking(pipe, False)
        trace.extend(recorder.stdout.readall() or b"")
        os.set_blocking(pipe, True)
        for _ in range(2):
            trace.extend(recorder.stdout.readline())

    for step in [
        lambda: None,
        lambda: [os.read(descriptor, 40) for descriptor in [cut, rotated, deleted, twice]],
        lambda: os.truncate("cut.dat", 10),
        lambda: os.lseek(cut, 0, os.SEEK_SET),
        lambda: os.rename("rotated.dat", "rotated.old"),
        lambda: os.remove("deleted.dat"),
        lambda: os.rename("moved.dat", "moved.old"),
        lambda: [os.dup2(moved, 200), os.close(moved)],
        lambda: os.read(200, 7),
        lambda: [os.read(descriptor, 7) for descriptor in [cut, rotated, deleted]],
        lambda: os.close(rotated),
        lambda: open_input("rotated.dat", 5),
    ]:
        step()
        wait_for_sample()

    recorder.send_signal(signal.SIGINT)
    trace.extend(recorder.stdout.readall())
    assert recorder.wait() == 0

    rows = report(trace)
    assert len(rows) == 6, rows
    assert rows["cut.dat"][1:3] + rows["cut.dat"][7:] == ["47", "63", "2", "histories"], rows
    assert rows["rotated.dat"][1:3] + rows["rotated.dat"][7:] == ["47", "58", "2", "histories"], rows
    assert rows["deleted.dat"][1:3] + rows["deleted.dat"][7:] == ["47", "53"], rows
    assert rows["moved.dat"][:3] + rows["moved.dat"][7:] == ["200", "7", "93"], rows
    assert rows["twice.dat"][:3] == [str(twice), "40", "60"], rows
    assert rows["odd\ufffd\ufffd.dat"][7:] == ["never", "read,", "not", "scored"], rows


def test_collector_that_exits():
    """It's left as a zombie, and its only input was deleted before the recording began."""
    with tempfile.NamedTemporaryFile(dir=".") as file:
        collector = subprocess.Popen(["sleep", "60"], stdin=os.open(file.name, os.O_RDONLY))

    command = [PROGRAM, "record", str(collector.pid), "--only", "deleted file*"]
    recorder = subprocess.Popen(command, stdout=subprocess.PIPE)
    first = json.loads(recorder.stdout.readline())
    collector.kill()
    assert [opened["fd"] for opened in first["opened"]] == [0], first
    assert b"closed" not in recorder.stdout.read()
    assert recorder.wait() == 0
    collector.wait()


def test_files_that_only_leaves_out():
    deep = "/".join(["d" * 200] * 6)
    os.makedirs(deep)
    os.symlink("cam-0109.log", "c.dat")
    names = ["kept.dat", "c.dat", "replaced.dat", b'odd "\xff\n\x1b[0m', f"{deep}/long"]
    descriptors = [open_input(name, 100) for name in names]
    inode = os.stat("replaced.dat").st_ino
    os.remove("replaced.dat")
    collector = subprocess.Popen(["sleep", "60"], stdin=subprocess.DEVNULL, pass_fds=descriptors)

    command = [PROGRAM, "record", str(collector.pid), "--only", "*.dat", "--for", "50ms"]
    recording = subprocess.run(command, capture_output=True, check=True)
    collector.kill()
    collector.wait()
    assert list(report(recording.stdout)) == ["kept.dat"]
    left_out = [
        f"{here}/cam-0109.log",
        f"deleted file with inode {inode}",
        f'{here}/odd "\ufffd\ufffd\ufffd[0m',
        f"{here}/{deep}/long",
    ]
    warnings = sorted(recording.stderr.decode().splitlines())
    assert warnings == sorted(f"unserved: --only leaves out {name}" for name in left_out), warnings


def test_files_that_the_kernel_makes_up():
    """The one in /sys claims 4,096 bytes, and has been read to its end after 6."""
    ended = subprocess.Popen(["sleep", "60"])
    paths = ["/sys/class/net/lo/mtu", "/proc/meminfo", f"/proc/{ended.pid}/stat"]
    descriptors = [os.open(path, os.O_RDONLY) for path in paths if os.path.exists(path)]
    os.read(descriptors[0], 4096)
    ended.kill()
    ended.wait()
    descriptors.append(open_input("real.dat", 100))
    collector = subprocess.Popen(["sleep", "60"], stdin=subprocess.DEVNULL, pass_fds=descriptors)

    command = [PROGRAM, "record", str(collector.pid), "--for", "50ms"]
    recordings = [
        subprocess.run(command + only, capture_output=True, check=True)
        for only in [[], ["--only", "*"], ["--only", "*.dat"]]
    ]
    collector.kill()
    collector.wait()
    for recording in recordings:
        assert list(report(recording.stdout)) == ["real.dat"], report(recording.stdout)
        assert recording.stderr == b"", recording.stderr


def test_pauses(interval, duration):
    """Both are in microseconds. Only the real clock moves on during a sample."""
    collector = subprocess.Popen(["sleep", "60"], stdin=open_input("idle.dat", 100))
    options = ["--interval", f"{interval}us", "--for", f"{duration}us"]
    trace = subprocess.check_output([PROGRAM, "record", str(collector.pid), *options])
    collector.kill()
    collector.wait()
    times = [json.loads(line)["at"] for line in trace.splitlines()]
    assert all(later - earlier >= interval for earlier, later in zip(times, times[1:-1])), times
    assert all(at < duration for at in times[:-1]) and times[-1] >= duration, times


LEAVES_IT_TO_A_THREAD = """
import ctypes, os, sys, threading
def collect():
    sys.stdin.readline()
    os.read(descriptor, 40)
    sys.stdin.read()
    os._exit(0)
descriptor = os.open("threaded.dat", os.O_RDONLY)
threading.Thread(target=collect).start()
ctypes.CDLL(None).pthread_exit(0)
"""


def test_collector_whose_main_thread_has_exited():
    open_input("threaded.dat", 100)
    collector = subprocess.Popen(
        [sys.executable, "-c", LEAVES_IT_TO_A_THREAD], stdin=subprocess.PIPE, bufsize=0
    )
    while b") Z " not in open(f"/proc/{collector.pid}/stat", "rb").read():
        time.sleep(0.01)

    command = [PROGRAM, "record", str(collector.pid), "--only", "threaded.dat", "--for", "60s"]
    recorder = subprocess.Popen(command, stdout=subprocess.PIPE)
    first = recorder.stdout.readline()
    assert first, "it wasn't watched"
    [opened] = json.loads(first)["opened"]
    collector.stdin.write(b"\n")
    moves = (json.loads(line).get("moved") for line in recorder.stdout)
    assert next(filter(None, moves)) == [[opened["fd"], 40, 100]]
    collector.stdin.close()
    assert b"closed" not in recorder.stdout.read()
    assert recorder.wait() == 0 and collector.wait() == 0


test_files_that_change()
test_collector_that_exits()
test_files_that_only_leaves_out()
test_files_that_the_kernel_makes_up()
test_collector_whose_main_thread_has_exited()
test_pauses(interval=200_000, duration=600_000)
test_pauses(interval=1500, duration=300_000)
test_pauses(interval=1000, duration=300_000)
