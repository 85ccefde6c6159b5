# Reviews

## 2027-01-09, of b41a441
Two bugs, and five gaps for the owner to decide on. All runs used the program from `stet build`.

### Bugs
**1. A night on which the collector falls behind takes more than twice the memory that's allowed.**
Pipe this into `report - --brief`. It's 12 hours of 48 inputs, each of which grows by a fixed 200
bytes every 20ms. The collector keeps up with the first 12, and starves the rest.

```python
import json
print(json.dumps({"at": 0, "opened": [{"fd": 3 + i, "name": f"/n/{i}.dat", "device": 1,
  "inode": i, "position": 0, "size": 0} for i in range(48)]}))
for s in range(1, 4_320_001):
  size = (s + 1) // 2 * 200
  moved = [[3 + i, size if i < 12 else 0, size] for i in range(s % 2, 48, 2)]
  print(f'{{"at":{s * 10_000},"moved":{moved}}}')
```

- Right: at most 500 MB, by the first of NOTES.md's "Other rules". Its one exception is for nearly
  all inputs changing by a random amount every 10ms. Here half of them change, by a fixed amount.
- Seen: a peak of 1,145 MB resident, and 565 MB for `why - 47.dat`. The answers were right, and came
  within a minute.
- On other nights of 200-byte arrivals, where the collector favors the first, `report` took 548 MB
  with 12 arrivals and 3 reads in each sample, 715 MB with 16 and 4, and 1,857 MB with 48 and 6. A
  collector that takes turns, with 24 and 20, took 598 MB. README.md gives the cost of an unread
  arrival, but its table has no night with this many, and the rule doesn't excuse them.

**2. A file in /sys that has been read to its end is said to wait.** A collector might keep one open
for a temperature sensor.

    python3 -c "import os, time; f = os.open('/sys/class/net/lo/mtu', 0)
    os.read(f, 4096); assert os.read(f, 4096) == b''; time.sleep(3)" &
    sleep 0.3; tmp/main watch $! --for 2s --brief

- Right: no wait and nothing unread, or no such input. The file has 6 bytes, and all were read.
  SPEC.md and rule 1 say that an input only waits while it has unread bytes.
- Seen: `all habits are tied; mtu waited 1.999s; fair turns 1.999s; 0 of 1 left waiting; read
  nothing for 1.999s`. The report gives it 4,090 bytes unread. Beside three inputs that never
  waited, it was the longest wait, and was "left waiting far longer". `--only` avoids it.

### Gaps that could hurt, for the owner to decide on
1. **A file that isn't an input can change the best fit without growing.** A draining collector read
   512 bytes of a calibration file once during the watch, and kept it open. The line went from
   `draining one file (100%)` to `favoring the first (38%, poor fit)`. README.md only warns of such
   a file if it grows. Even when it's never read, `--brief` names it as the longest wait, without
   the report's "not scored", so every line of a log would name it.
2. **`--only` silently misses an input that's opened through a link.** With c.dat a link to
   cam-0109.log, `--only '*.dat'` left out c.dat, which was starved. Nothing says that patterns are
   matched against a link's target. An input that was deleted and then truncated drops out too.
3. **A second reader hides a starved input.** With one descriptor on c.dat never read, and another
   kept at its end, the row shows no wait, nothing unread and no remark. NOTES.md has this rule.
4. **A truncation that the collector misses hides the bytes that it loses.** a.dat was cut to 0, and
   about 10,000 new bytes were skipped before it grew past the old position. Its row then shows no
   wait and nothing unread, and only says `2 histories`. NOTES.md has this rule too.
5. **Ctrl-C loses the night if the output is piped.** Both `record PID | report -` and
   `watch PID --brief | sed …` print no result, since the signal ends the reader too. That's usual
   for a pipe, but README.md offers both Ctrl-C and a pipe to `sed`, with no warning.

### Also tried, and found right
- 8,000 generated nights of the five habits, with cuts, rewinds, replacements, moves and sizes above
  2^50. Bytes read, waits and lags matched a separate model, and rules 2, 7, 10 and 13 to 16 held.
  For `--brief`, that compared parts 3 to 5 of the line.
- Real collectors with 24 files, at up to full speed, when nearly every sample was blurred. Files
  that were truncated, renamed, replaced or deleted in use. SIGHUP under `nohup`.
- Names with newlines, tabs, U+2028 and bytes that aren't UTF-8.
- Traces that were cut short, doubled, in CR LF, or reached through a link or a pipe. A full disk,
  and the edges of each option.
- 12 hours with a file replaced in every sample, which took 39s and 113 MB. With all 48 inputs
  growing by a fixed amount and read in every sample, it took 67s of CPU. That's too near the minute
  to count, on a build that isn't a release.

### What's called proved
Each of these slips, made in a copy, left all 133 claims proved. So README.md now says less of both.
- Starting the round of fair turns afresh in every interval. The tests caught that.
- Leaving waits of a second or less out of `why`'s totals.

## 2027-01-09, of b643929
Two more bugs, and four more gaps. The code is the same as in the review above, so its findings
still stand. Runs used the program from `stet release`.

### Bugs
**1. One small read nearly doubles the time that a whole night's report takes, to over two minutes.**
Save this as a trace, and run `report TRACE --brief`. It's 12 hours of 48 inputs, each with its own
fixed size of record, and the collector keeps up with them all. It starts by reading an 8-byte header.

```python
import json
print(json.dumps({"at": 0, "opened": [{"fd": 3 + i, "name": f"/n/{i}.dat", "device": 1,
  "inode": i, "position": 0, "size": 100} for i in range(48)]}))
print('{"at":5000,"moved":[[3,8,100]]}')  # the header
for s in range(1, 4_320_001):
  moved = [[3 + i, s * (100 + 20 * i), s * (100 + 20 * i)] for i in range(48)]
  print(f'{{"at":{s * 10_000},"moved":{moved}}}')
```

- Right: at most a minute, by the first of NOTES.md's "Other rules". Its exception is for random
  amounts, and these are fixed.
- Seen: 135s, nearly all of it CPU. Without the header's line it took 74s, which is over too.
- It doesn't take nearly all the inputs. A like night on which only 32 of the 48 grow took 80s with
  the header, and 39s without. README.md's table gives 41s for 32.

**2. A pause of under a millisecond is no pause, so the watcher takes a whole core.**

    python3 -c "import time; f = open('README.md'); time.sleep(9)" &
    sleep 0.3; time out/unserved record $! --for 2s --interval 500us | wc -l

- Right: at most about 4,000 samples, or a refusal of that interval. README.md says that
  `--interval` sets the pause between samples, and suggests a shorter one to break a tie.
- Seen: 58,482 samples and 96% of a core, with no warning, from `stet build`. With `1ms` it was
  1,519 samples and 9%. The release does the same, even at `999us`. `1500us` acts as `1ms`.
- An ordinary watch often ends in such a burst too, which lowers the "average interval" that the
  report's last lines go by. `watch PID --interval 200ms --for 600ms` on that idle process should
  take 4 samples, or 5. In 21 runs of 25 it took 7 to 17, and so ended with "The collector read
  nothing", which the other 4 didn't. Over a long watch, the burst is too small to matter.

### Gaps that could hurt, for the owner to decide on
1. **A small file that's never read can clear a starved input.** For ten minutes, a.dat got 51,200
   bytes and b.dat 512 every 20s, and the collector favored the first, at 512 bytes a sample. The
   report gave a fair wait of 0.010s, and left b.dat waiting far longer. With a 2,000-byte flat.fits
   open as well, it gave 18.990s, and no longer named b.dat. The replay spends reads on that file,
   and stays behind through every idle spell. README.md says that such a file has its fair turns,
   but not that it changes the verdict on the others.
2. **A collector that reads through a buffer gets the wrong habit, at 100%.** One took 64 bytes from
   each of three files in strict turns, every 30ms, while c.dat grew twice as fast as the others.
   Unbuffered, taking turns tied for the best fit, and c.dat waited 0.031s. With Python's default
   `open(path, "rb")`, it was `favoring the first (100%); c.dat waited 1.962s`. That's true to the
   positions, but "What it can't see" doesn't mention buffers, and most collectors would have one.
3. **An input that's replaced, and never reopened, looks well served.** The collector had emptied
   a.dat when a new one of 3,000 bytes was renamed over it, and it kept the old one open. The row
   showed nothing unread, no further wait and no remark. README.md says that a history ends when its
   file is replaced, but that's only once the collector opens the new one.
4. **`--only` silently leaves out inputs in three more ways,** as long as something else matches.
   `cam[12].dat` doesn't match cam1.dat, since only `*` and `?` are special. A relative path such as
   `night/*.dat` matches nothing. And a file that was deleted or replaced before the watch began has
   no name to match. Without `--only`, a deleted a.tmp that has another hard link is called
   `a.tmp (deleted)`, and not by its inode as NOTES.md says.

### Also tried, and found right
- 6,000 generated nights with cuts, replacements and moves, with and without `--turn`. Both "if
  fair" columns matched a replay that deals out a byte at a time. `why`'s count, total, longest waits
  and bytes read meanwhile matched a separate model, and so did parts 1 and 2 of `--brief`.
- 505 printed times from all over a night, typed back as `--from` and `--to`.
- 12 hours with a newly named file every 200ms, which made 216,048 rows in 17s and 379 MB.
- Two names that only differ in a byte that isn't UTF-8, through `record`, `report` and `why`. A file
  of 2^63 - 1 bytes. Descriptors on a folder, /proc files, a memfd, an eventfd and a pidfd.
- Killing the collector, stopping either process for a second, SIGTERM, and Ctrl-C twice.
- A trace that ends in 50 MB of zeros or a blank line, a gzipped one, a folder and a closed input.
