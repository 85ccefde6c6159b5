# unserved: the input nobody serves

One process gathers readings from many growing files, and a few always arrive late. `unserved`
samples that process's position in each file through Linux's /proc, works out its habit for choosing
the next one, and shows which inputs the habit leaves waiting. Run it as the collector's user, or as
root.

Build it with `stet release -o out/unserved`. To try it on a stand-in collector:

    python3 test/collector.py first /tmp/night 30 &
    out/unserved watch $! --for 10s --only '*.dat'

It prints something like this:

    6 inputs in /tmp/night/, 942 samples over 10.000s

    Best fit: favoring the first (it reads the lowest descriptor that has unread bytes)

    habit                 explains   of  share
    favoring the first         764  764   100%
    favoring the fullest       131  764    17%
    draining one file          108  764    14%
    taking turns                61  764     7%
    favoring the last            0  764     0%

    input             fd     read  unread  longest wait  if fair  longest lag  if fair
    camera.dat         9  278,415   5,524        0.000s   0.042s       0.127s   0.884s
    spectrograph.dat  11  203,192       0        0.159s   0.031s       0.243s   0.957s
    guider.dat        12  205,607   1,084        0.361s   0.031s       0.383s   0.701s
    dome.dat          13  139,578   9,723        0.831s   0.042s       0.926s   0.970s
    seeing.dat        14  148,206  37,223        1.149s   0.042s       1.405s   0.778s
    weather.dat       15  129,830  19,458        1.691s   0.042s       3.280s   0.435s

    Under fair turns of 512 bytes, the longest wait would be 0.042s.
    Left waiting far longer: weather.dat, seeing.dat, dome.dat, guider.dat, spectrograph.dat

Or record now, as a line of JSON for each sample, and report later:

    out/unserved record $! --for 5s --only '*.dat' > /tmp/night.trace
    out/unserved report /tmp/night.trace --turn 4096

Sampling ends after `--for`, at Ctrl-C or when the process exits. `--interval` sets the pause
between samples, which is 10ms by default and can't be under 1ms. The exit code is 1 for a failure,
and 2 for a wrong command line.

## Choosing the inputs
The inputs are the regular files that the collector has open only for reading. With `--only`, which
can be repeated, they're the readable files that match a pattern, even if they're open for writing
too. A file that's open on several descriptors is one input, at the position that's furthest along,
and its row shows its latest descriptor. A file under /sys or /proc is never an input and gets no
warning, since its size doesn't say what's left to read. A trace that already has such a file keeps
it.

Matching has its limits:
- Only `*` and `?` are special, and a backslash makes the next character plain. So `cam[12].dat`
  doesn't match cam1.dat.
- A pattern with a slash has to match the full path, so write `*/night/*.dat` and not
  `night/*.dat`. Any other is matched against the file's name.
- A file that was opened through a link has its target's path, and not the link's.
- A file that was deleted or replaced before the watch found it has lost its name. It's called
  `deleted file with inode 1234`, which `--only 'deleted file*'` matches.

So `watch` and `record` name each file that would be an input without `--only`, and that no pattern
matches. That goes to standard error, once for each name, when a sample first finds it:

    unserved: --only leaves out /tmp/night/cam-0109.log

## A line for each night
With `--brief`, `report` and `watch` print one line in place of the report:

    favoring the first (100%); c.dat waited 12.000s; fair turns 2.000s; 2 of 3 left waiting

To add a night to a log, with today's date in front:

    out/unserved report /tmp/night.trace --brief | sed "s/^/$(date +%F) /" >> nights.log

Where there would be no report, that adds nothing. A pipe hides the exit code, so in a script that
needs it, use `set -o pipefail`. The line's parts are:
1. The best habit and its share, or as in `taking turns (75%, poor fit)`. Tied habits are all named,
   as in `a tie between taking turns and favoring the first (100%)`. If no sample rules out any
   habit, it's `all habits are tied`, with no share.
2. The input with the longest wait, and that wait, or `no input waited`. An input that isn't scored
   is only named if no scored input waited.
3. The longest wait of any input under fair turns.
4. How many of the inputs are left waiting far longer.
5. `read nothing for 40.000s`, only if the report ends by saying that the collector read nothing.

If the samples show no input, the whole line is `no inputs`.

## From a late input to its cause
Say that the report on a trace leaves weather.dat waiting far longer. Ask when it waited, and what
was read instead, by the name that the report shows or by its full path:

    out/unserved why /tmp/night.trace weather.dat --top 3

    weather.dat waited 22 times, for 7.808s of 10.000s.

      from       to  waited  longest pause  then           most read meanwhile
    7.705s  10.000s  2.294s         0.002s  still waiting  camera.dat (84,187 bytes)
    5.831s   7.469s  1.637s         0.000s  read           guider.dat (52,631 bytes)
    2.037s   3.111s  1.074s         0.000s  read           camera.dat (38,775 bytes)

    read meanwhile      bytes  share
    camera.dat        254,690    27%
    guider.dat        188,175    20%
    spectrograph.dat  180,820    19%
    seeing.dat        158,644    16%
    dome.dat          152,379    16%

The first table has the longest waits, ten by default. The second covers them all, listed or not. A
longest pause that's nearly the whole wait means that the collector was reading nothing. Here it was
busy, so type the wait's times back, to see what habit it followed then:

    out/unserved report /tmp/night.trace --from 7.705s --to 10.000s

Both commands take `--from`, `--to` or both, in the trace's own times, and print just what they
would for a trace of only those samples. That's also the way to leave out a stall. It holds up fair
turns too, so one long stall can make a whole night's report name nobody.

## Reading the report
- **A habit's score** is out of the intervals between samples that rule out at least one habit. A
  best fit that explains less than 90% is called poor. Habits are tied when exactly as many
  intervals count against each, with no margin. More load or a shorter interval may tell them apart.
- **Left waiting far longer** names each input whose longest wait is more than twice this: the
  longest wait of any input under fair turns, plus two average intervals.
- **Not scored** marks an input whose size and position are the same in every sample that shows it.
  It counts against no habit, but has its waits and its fair turns, and can be named in the report's
  last lines. Its turns can lengthen the other inputs' fair waits, so if it's only a calibration or
  settings file, leave it out with `--only`.
- **Taking turns** means staying with each input until the collector finds it empty or has read a
  limit of bytes, however many samples that spans. The limit is the most that can have been read in
  a stay that certainly ended with bytes left, anywhere in the watch. `--turn` only affects the
  replay.
- **A stay** goes on until another input is read or the history ends, through idle time and samples
  that show its input empty. A file can refill before the collector's next read.
- **A wait** is time with unread bytes and no read. **A lag** is the age of the oldest unread byte.
  Both run from sample to sample, so they may be short by up to two intervals.
- **If fair** replays the same arrivals in turns, at the collector's own speed, so it's idle when
  the collector is. But whenever the collector has caught up on every scored input, the replay
  catches up on them all, scored or not. Without `--turn`, a turn is the smallest read in the whole
  watch that left bytes behind, or else the largest read.
- **The collector read nothing** is a last line about the longest stretch in which no input is read
  and some input waits throughout. It names each that did. It's only there if the stretch is longer
  than four average intervals, and than half the longest wait under fair turns.
- **A history** ends when a file is truncated, replaced or closed, or the collector goes back in it.
  It goes on if the next sample shows the file on another descriptor, with neither size nor position
  lower. Each history has its own waits. A row's `unread` adds up what each had left, unless the
  next is of the same file and no smaller, as after a rewind.

## What it can't see
- When a choice was made. If a file grows after the collector has looked at it, and a sample falls
  before the read that it chose, that interval can count against favoring the first, the last or the
  fullest, though that's its true habit. With 24 busy files and 3ms between choice and read, it cost
  2 to 3% of the score. When there's little other evidence, it can change the best fit.
- Long turns, if no stay certainly ends with bytes left. They can't be told from draining then, and
  reading an input in two intervals of another's wait counts against taking turns.
- A turn whose last read runs past the limit. If a collector doesn't shorten that read, its turns
  vary in length, and one that's longer than any that left bytes counts against taking turns.
- Several turns in a row on one file, with no other input read between them. They look like one
  stay, and can make the limit too high, so that taking turns explains more than it should.
- A collector that uses `pread` or `mmap` doesn't move its position, so its inputs show as "never
  read". So does a file that's open but isn't an input. If that grows, it counts against the true
  habit, and can change the best fit, so leave it out with `--only`.
- That a file's size is made up, unless it's under /sys or /proc. If a copy of /sys is mounted
  somewhere else, its files seem to wait once they've been read, so leave them out with `--only`.
- The difference between a settings file and a starved file that never grows. Neither is evidence.
- A seek forward, which looks like a read. With `--only` so does a write, but only while the file
  has no descriptor that only reads.
- Which descriptor the collector reads a file through, if it has several and none is ahead yet.
- Whether a read fell just inside or just outside a wait, if the files kept changing during the
  wait's first or last sample. The report on that part says if there are any such samples.
- A file that's opened and closed again between two samples, or a descriptor that it only had then.
- That a file stayed open, if it changes descriptor during both of a sample's two tries. Its history
  ends, as it does if a sample falls between its close and its reopening.
- A truncation, if by the next sample neither the size nor the position is lower than it was. The
  same goes for a new file that gets a deleted one's inode between two samples, since the
  watcher never opens an input, even to learn when it was created.

## Time and memory
Watching 48 inputs took a sixth of one core. `watch` and `report` keep every sample in memory, and
analyze them at the end, so a long watch takes some seconds to print its report. A night of 12 hours
and 48 inputs, sampled every 10ms, may take a minute and 500 MB, for `report` or for `why`, however
unevenly the samples are spaced. These are the measured figures, on a machine whose times vary by a
third from run to run. A random amount is of up to 4,000 bytes, unless the table says otherwise.

| In each sample | `report` | Its memory | `why` | Its memory |
|-|-:|-:|-:|-:|
| 3 inputs change, and one is starved all night | 20s | 104 MB | 15s | 64 MB |
| 4 grow by 200 bytes, and half of that is read | 26s | 127 MB | 16s | 72 MB |
| 24 grow by 200 bytes, and 36 of the 48 are never read | 38s | 278 MB | 21s | 137 MB |
| 24 grow by their own fixed amounts and are read, with fair turns of 8 bytes | 39s | 175 MB | 18s | 139 MB |
| 12 grow by random amounts, and 600 bytes are read | 27s | 406 MB | 18s | 215 MB |
| 24 grow by random amounts and are read | 39s | 391 MB | 25s | 355 MB |
| 32 do | 41s | 488 MB | 29s | 452 MB |

Some nights don't fit in that memory. They're those on which many inputs change by amounts that keep
varying, and either the collector falls far behind, or the amounts are of megabytes, or more than
half the inputs change in every sample. For those, use a longer `--interval`, or take a part at a
time with `--from` and `--to`. With amounts of up to 1 MB on 24 inputs that are kept up with,
`report` still just fits, in 496 MB.

| In each sample | `report` | Its memory | `why` | Its memory |
|-|-:|-:|-:|-:|
| 16 grow by random amounts, and 800 bytes are read | 32s | 506 MB | 17s | 263 MB |
| 24 grow by random amounts of up to 100 bytes, and 36 of the 48 are never read | 28s | 520 MB | 17s | 278 MB |
| The same, with up to 4,000 bytes | 42s | 684 MB | 21s | 343 MB |
| 24 grow by random amounts, and are read by random amounts at half that speed | 47s | 788 MB | 29s | 559 MB |
| 24 grow by random amounts of up to 100 MB and are read | 38s | 599 MB | 25s | 563 MB |
| All 48 grow by random amounts and are read | 30s | 689 MB | 19s | 653 MB |

An input's change costs one byte if it's like the last, and up to about six if not. For a report,
each sample costs 8 more, and up to 16 while a stay is longer than the limit that's been seen so
far. An arrival that's still unread, by the collector or in fair turns, costs one byte if it's the
size of the last, and about three if not. `why` needs none of those, but takes about 120 bytes for
each wait that it lists. With `--from` or `--to`, only the part is kept, and the trace isn't read
beyond it.

`test/scale.py 12` makes nights like the first, and slow/whole_nights.py holds six others to the
limits.

## What's proved and what's tested
An interval is the time between two samples. A cut is a truncation, replacement, rewind or close,
and a move is a change of descriptor. The replay is what gives the "if fair" figures.

Proved of a model collector, in src/collector_model.stet. It runs the program's own histories beside
the true state of any two inputs, through every order of reads, arrivals, cuts, moves and samples:
- No interval counts against the collector's own habit. For taking turns, that's once the limit is
  at least a whole turn.
- No stay is measured as shorter than it was within its history, even if its file was empty along
  the way. Once the samples show that a stay ended with bytes left, the limit is at least that long.

The model chooses and reads in one instant, each sample is of one moment, and every cut and move
shows. That the analysis feeds its histories as the model does is only tested.

Proved of the program, going by what the samples show. That they're true to the files is only
tested.
- A wait only grows between two samples that both show unread bytes, with no read between them.
- A score doesn't depend on the order in which an interval lists its inputs. An interval in which
  every input may have been emptied, or none was read, counts against no habit.
- The best fit is exactly the habits that fail to explain the fewest intervals. A report with any
  input has a line that names each of them, or says that all are tied when there's no evidence.
- The limit on a turn applies to earlier intervals just as to later ones, and changes no other
  habit's score. There's no limit unless something counts against draining, and without one, stays
  make no difference to the score for taking turns.
- A file is no evidence in the interval that cuts it. If it's still open, it starts afresh from that
  sample, in the replay too. A row's longest wait is that of a single history.
- A move doesn't end a history, unless two histories could both go on at the new descriptor. It
  keeps its wait, its bytes read and its place in fair turns.
- In each interval, the replay gets the same arrivals and reads as much as the collector did, not
  counting reads from a file that's cut then. It reads all that it has if that's less, or if the
  sample shows nothing unread in any scored input. Without a size of turn, it reads nothing.
- Once the collector has caught up on every scored input, the replay is behind on none of them.
- While an input waits in the replay, no other gets more than one turn. That's proved within an
  interval. That the round carries on from one interval to the next is only tested.
- The whole replay uses one size of turn, and choosing that size gives the very same analysis.
- A report never fails for lack of a size of turn: if none was chosen or inferred, the replay has no
  read to deal out.
- `why` times a wait as the report does. What's "read meanwhile" is exactly what was read in the
  intervals that the wait lasts through, from files that weren't cut or opened in them. That it
  finds every wait, and that each reaches the totals, is only tested.
- The line of `--brief` ends with a newline, and has no other byte below a space, whatever the files
  are called. If there's any input, it names each habit of the best fit, or says that all are tied
  when there's no evidence.
- A look at the collector's files never fails because one of them can't be examined.

Checked when it's built: it writes no file, runs no program, signals no process and uses no network.

Only tested:
- That the other habits do get blamed, and that the limit is no higher than it should be. All five
  scores are compared with plain models, on nights with cuts, and real processes with each habit are
  recognized.
- Which inputs aren't scored, and that a file that never changes makes no difference to a score.
- That no choice of descriptors changes a row's real figures, including its lag and its `unread`.
- That a collector which chooses ahead of its read, simulated or real, is only blamed for a choice
  that was out of date when a sample fell.
- That letting a stay go on through an empty sample only ever excuses an interval. The program's
  verdict on each interval is compared with a model of the stricter rule.
- Lags, the size of a fair turn, the longest stretch with no read, and the rest of each row,
  including that it takes the longest of its histories' waits, against plain models.
- The rest of `why`, against a search of every pair of samples: its totals, that its longest wait is
  the report's, which waits it lists, and their pauses, endings and ties.
- That a part gives the output for a trace of only its samples.
- That each figure in the line of `--brief` is the report's, against a line that's copied out of the
  report's text, and that a name can't bring in one of Unicode's other line breaks.
- That the best fit's line names no other habit, who's left waiting far longer, and the rest of the
  text of both commands.
- That each file that `--only` leaves out gets its warning, and no other does.
- That a file under /sys or /proc is never an input.
- The rest of reading /proc, including files that are renamed, reopened or open twice, descriptors
  that write and threads that exit.
- That no pause is shorter than the interval, but for the last.
- Time and memory.
- The trace format, and that the samples kept in memory come back as they were.
