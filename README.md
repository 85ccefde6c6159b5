# unserved: the input nobody serves

One process, the *collector*, gathers readings from many growing files, its *inputs*, and a few of
them always arrive late. `unserved` tells you why. It samples the collector's position in each file
through Linux's /proc, works out its habit for choosing the next one, and shows which inputs that
habit leaves waiting. It also shows how the same arrivals would have fared under fair turns.

It only looks, and never stops or changes the collector. Run it as the collector's user, or as root.

## Watching a collector
The examples on this page run in order, from the top of the project. This one builds the program,
starts a stand-in collector that favors its first file, and watches that for ten seconds:

    stet release -o out/unserved
    python3 test/collector.py first /tmp/night 15 &
    sleep 1
    out/unserved watch $! --for 10s --only '*.dat'
    kill $!

For a real collector, give its process id in place of `$!`. The figures vary from run to run, but
the report looks like this:

    6 inputs in /tmp/night/, 976 samples over 9.999s

    Best fit: favoring the first (it reads the lowest descriptor that has unread bytes)

    habit                 explains   of  share
    favoring the first         815  815   100%
    taking turns               264  815    32%
    favoring the fullest       133  815    16%
    draining one file           68  815     8%
    favoring the last            0  815     0%

    input             fd     read  unread  longest wait  if fair  longest lag  if fair
    camera.dat         9  266,206       0        0.000s   0.020s       0.123s   1.379s
    spectrograph.dat  11  179,342       0        0.144s   0.020s       0.236s   0.924s
    guider.dat        12  221,853       0        0.350s   0.020s       0.360s   0.679s
    dome.dat          13  183,035   7,029        0.800s   0.010s       0.892s   0.936s
    seeing.dat        14  190,190   6,439        1.109s   0.020s       1.887s   0.752s
    weather.dat       15  129,830  62,961        2.941s   0.020s       4.636s   0.473s

    Under fair turns of 512 bytes, the longest wait would be 0.020s.
    Left waiting far longer: weather.dat, seeing.dat, dome.dat, guider.dat, spectrograph.dat

The first table scores the habits. An *interval* is the time between two samples, and it's evidence
if what was read in it rules out at least one habit.
- **of** is the number of intervals that are evidence.
- **explains** is how many of those a collector with that habit could have produced, and **share**
  is the same as a percentage.

The second table has a row for each input.
- **fd** is the latest descriptor that the collector had it open on.
- **read** is how many bytes were read from it during the watch, and **unread** is how many were
  left.
- **longest wait** is the longest that it had unread bytes and wasn't read at all.
- **longest lag** is the greatest age that an unread byte reached. An input that's read often but
  too slowly has short waits and a long lag.
- **if fair** is the figure to its left as it would have been if the collector had gone round the
  inputs in equal turns, at the same speed.

So this collector always prefers its lowest descriptor. That kept weather.dat waiting for almost
three seconds, where fair turns would have kept no input waiting for more than 0.020s.

Sampling ends after `--for`, at Ctrl-C or when the collector exits. **If the output is piped, Ctrl-C
loses the result,** because it also ends the program that reads the pipe. So use `--for` with a
pipe, or send the output to a file. `--interval` sets the pause between samples, which is 10ms by
default and can't be under 1ms. The exit code is 1 for a failure, and 2 for a wrong command line.

## Recording now and reporting later
`record` samples as `watch` does, and prints a *trace*, which has a line of JSON for each sample.
`report` reads a trace, and prints the same report as `watch` would have.

    python3 test/collector.py first /tmp/night 15 &
    sleep 1
    out/unserved record $! --for 10s --only '*.dat' > /tmp/night.trace
    kill $!
    out/unserved report /tmp/night.trace

Both `report` and `watch` take `--turn`, which sets how many bytes a fair turn reads:

    out/unserved report /tmp/night.trace --turn 4096

## From a late input to its cause
The report leaves weather.dat waiting far longer. `why` says when it waited, and what was read
instead. Give it the name that the report shows, or the full path:

    out/unserved why /tmp/night.trace weather.dat --top 3

It prints something like this:

    weather.dat waited 23 times, for 7.821s of 10.001s.

      from       to  waited  longest pause  then           most read meanwhile
    7.135s  10.001s  2.866s         0.000s  still waiting  camera.dat (95,194 bytes)
    5.226s   6.879s  1.652s         0.000s  read           guider.dat (52,631 bytes)
    1.502s   2.555s  1.053s         0.000s  read           camera.dat (37,751 bytes)

    read meanwhile      bytes  share
    camera.dat        241,888    25%
    guider.dat        191,780    20%
    spectrograph.dat  169,948    18%
    dome.dat          165,976    17%
    seeing.dat        162,985    17%

The first table has the longest waits, ten by default, and says how each one ended. The second adds
up what was read during all the waits, listed or not. A wait's longest pause is the longest part of
it in which no input was read, so if that's nearly the whole wait, the collector was idle. Here it
was busy, so type the wait's times back, to see what habit it followed then:

    out/unserved report /tmp/night.trace --from 7.135s --to 10.001s

Both commands take `--from`, `--to` or both, in the trace's own times, and print just what they
would for a trace of only those samples. That's also the way to leave out a *stall*, in which the
collector reads nothing. A stall holds up fair turns too, so one long one can make a whole night's
report name nobody.

## A line for each night
With `--brief`, `report` and `watch` print one line in place of the report, such as this:

    favoring the first (100%); weather.dat waited 2.866s; fair turns 0.023s; 5 of 6 left waiting

This adds a night to a log, with today's date in front:

    out/unserved report /tmp/night.trace --brief | sed "s/^/$(date +%F) /" >> nights.log

Where there would be no report, that adds nothing. A pipe hides the exit code, so in a script that
needs it, use `set -o pipefail`. The line's parts are:
1. The best habit and its share, or as in `taking turns (75%, poor fit)`. Tied habits are all named,
   as in `a tie between taking turns and favoring the first (100%)`. If no sample rules out any
   habit, it's `all habits are tied`, with no share.
2. The input with the longest wait, and that wait, or `no input waited`. An input that isn't scored
   is only named if no scored input waited.
3. The longest wait of any input under fair turns.
4. How many of the inputs are left waiting far longer.
5. `read nothing for 40.000s`, only if the report ends by saying that the collector read nothing.

If the samples show no input, the whole line is `no inputs`.

## Choosing the inputs
The inputs are the regular files that the collector has open only for reading. With `--only`, which
can be repeated, they're the readable files that match a pattern, even if they're open for writing
too. A file that's open on several descriptors is one input, at the position that's furthest along.
A file under /sys or /proc is never an input and gets no warning, since its size doesn't say what's
left to read. A trace that already has such a file keeps it.

Matching has its limits:
- Only `*` and `?` are special, and a backslash makes the next character plain. So `cam[12].dat`
  doesn't match cam1.dat.
- A pattern with a slash has to match the full path, so write `*/night/*.dat` and not
  `night/*.dat`. Any other is matched against the file's name.
- A file that was opened through a link has its target's path, and not the link's.
- A file that was deleted or replaced before the watch found it has lost its name. It's called
  `deleted file with inode 1234`, which `--only 'deleted file*'` matches.

So `watch` and `record` name each file that would be an input without `--only`, and that no pattern
matches. That goes to standard error, once for each name, when a sample first finds it:

    unserved: --only leaves out /tmp/night/cam-0109.log

## The report in detail
### The habits
- **Taking turns** means staying with each input until the collector finds it empty or has read a
  limit of bytes. One turn can have several reads, and span any number of samples. The report sums
  this up as "no input is read twice while another waits", but it's only a second *turn* that the
  habit rules out, or a turn that passes the limit.
- **Draining one file** means staying with a file until nothing is left in it.
- **Favoring the first** or **the last** means reading the lowest or the highest descriptor that has
  unread bytes.
- **Favoring the fullest** means reading the file that has the most unread bytes.

The best fit is the habit that explains the most, and it's called poor if that's less than 90%.
Habits are tied when exactly as many intervals count against each, with no margin. More load or a
shorter interval may tell them apart.

The limit on a turn is inferred from the collector's stays. A *stay* is a run of reads from one
input. It goes on until another input is read or the history ends, through idle time and samples
that show its input empty, since a file can refill before the collector's next read. The limit is
the most that can have been read in a stay that certainly ended with bytes left, anywhere in the
watch. `--turn` has no effect on it.

An input is **not scored** if its size and position are the same in every sample that shows it. It
counts against no habit, but has its waits and its fair turns, and can be named in the report's last
lines. Its turns can lengthen the other inputs' fair waits, so if it's only a calibration or
settings file, leave it out with `--only`.

### The rows
Waits and lags run from sample to sample, so they may be short by up to two intervals.

A *history* is one unbroken run through a file. It ends when the file is truncated or closed, when
the collector goes back in it, or when the collector opens a replacement in its place. Each of those
is a *cut*. A history goes on if the next sample shows the file on another descriptor, with neither
size nor position lower. Each history has its own waits, and a row says so if it has several. Its
`unread` adds up what each had left, unless the next is of the same file and no smaller, as after a
rewind.

### Fair turns
The "if fair" figures come from a *replay* of the same arrivals in turns. Between two samples it
reads as many bytes as the collector did, so it's idle when the collector is. But whenever the
collector has caught up on every scored input, the replay catches up on them all, scored or not.

Without `--turn`, a fair turn is the smallest read in the whole watch that left bytes behind, or
else the largest read. So one small read, such as of a header, can make it as small as a byte. If
the size that the report names is unlike the collector's usual read, give that with `--turn`.

### The last lines
**Left waiting far longer** names each input whose longest wait is more than twice this: the longest
wait of any input under fair turns, plus two average intervals.

**The collector read nothing** is about the longest stretch in which no input is read and some input
waits throughout. It names each that did. The line is only there if the stretch is longer than four
average intervals, and than half the longest wait under fair turns.

## What it can't see
It only knows each file's size and the collector's position in it, at each sample.

### It can name the wrong habit
- A collector that reads through a buffer can get the wrong habit, even at 100%. Its positions show
  when it fills its buffers, and not the order in which it uses what's in them.
- A calibration file that's partly read once during the watch is scored, and seems to be passed over
  from then on. That can change the best fit, so leave it out with `--only`.
- A collector that uses `pread` or `mmap` doesn't move its position, so its inputs show as "never
  read". So does a file that's open but isn't an input. If that grows, it counts against the true
  habit, and can change the best fit, so leave it out with `--only`.
- It can't see when a choice was made. If a file grows after the collector has looked at it, and a
  sample falls before the read that it chose, that interval can count against favoring the first,
  the last or the fullest, though that's its true habit. With 24 busy files and 3ms between choice
  and read, it cost 2 to 3% of the score. When there's little other evidence, it can change the best
  fit.
- Long turns can't be told from draining if no stay certainly ends with bytes left. Reading an input
  in two intervals of another's wait then counts against taking turns.
- If a collector lets a turn's last read run past the limit, its turns vary in length. One that's
  longer than any that left bytes counts against taking turns.
- Several turns in a row on one file look like one stay, if no other input is read between them.
  They can make the limit too high, so that taking turns explains more than it should.
- A starved file that never grows looks just like a settings file, so neither is evidence.

### It can miss a starved input
- An input that's replaced and never reopened looks well served, and its history doesn't end. The
  collector still has the old file open, and the new one's bytes are never seen.
- A second reader hides a starved input. If the collector has a file open twice and keeps up on one
  descriptor, the row shows no wait on the other.
- A truncation that the collector misses hides the bytes that it skips. It stays at its old position
  while the file grows back, and nothing before that position counts as unread.
- A seek forward looks like a read. With `--only` so does a write, but only while the file has no
  descriptor that only reads.

### It can lose track of a file
- It misses a truncation if by the next sample neither the size nor the position is lower than it
  was. The same goes for a new file that gets a deleted one's inode between two samples, since it
  never opens an input, even to learn when that was created.
- It misses a file that's opened and closed again between two samples, and a descriptor that a file
  only had then.
- It ends a file's history if a sample falls between its close and its reopening, or if it changes
  descriptor during both of a sample's two tries.
- If a file has several descriptors and none is ahead yet, it can't tell which one is read.
- If the files kept changing during a wait's first or last sample, it can't tell whether a read fell
  just inside or just outside that wait. The report on that part says if there are any such samples.
- It believes the size of any file that isn't under /sys or /proc. If a copy of /sys is mounted
  somewhere else, its files seem to wait once they've been read, so leave them out with `--only`.

## Time and memory
Watching 48 inputs took a sixth of one core. `watch` and `report` keep every sample in memory, and
analyze them at the end, so a long watch takes some seconds to print its report. A night of 12 hours
and 48 inputs, sampled every 10ms, may take a minute and 500 MB, for `report` or for `why`, however
unevenly the samples are spaced. These are the measured figures, on a machine whose times vary by a
third from run to run. A random amount is of up to 4,000 bytes, unless the table says otherwise.

| In each sample | `report` | Its memory | `why` | Its memory |
|-|-:|-:|-:|-:|
| 3 inputs change, and one is starved all night | 20s | 104 MB | 15s | 64 MB |
| 4 grow by 200 bytes, and half of that is read | 26s | 127 MB | 16s | 72 MB |
| 24 grow by 200 bytes, and 36 of the 48 are never read | 38s | 278 MB | 21s | 137 MB |
| 24 grow by their own fixed amounts and are read, with fair turns of 8 bytes | 39s | 175 MB | 18s | 139 MB |
| 12 grow by random amounts, and 600 bytes are read | 27s | 406 MB | 18s | 215 MB |
| 24 grow by random amounts and are read | 39s | 391 MB | 25s | 355 MB |
| 32 do | 41s | 488 MB | 29s | 452 MB |

Some nights don't fit in that memory. They're those on which many inputs change by amounts that keep
varying, and either the collector falls far behind, or the amounts are of megabytes, or more than
half the inputs change in every sample. For those, use a longer `--interval`, or take a part at a
time with `--from` and `--to`. With amounts of up to 1 MB on 24 inputs that are kept up with,
`report` still just fits, in 496 MB.

| In each sample | `report` | Its memory | `why` | Its memory |
|-|-:|-:|-:|-:|
| 16 grow by random amounts, and 800 bytes are read | 32s | 506 MB | 17s | 263 MB |
| 24 grow by random amounts of up to 100 bytes, and 36 of the 48 are never read | 28s | 520 MB | 17s | 278 MB |
| The same, with up to 4,000 bytes | 42s | 684 MB | 21s | 343 MB |
| 24 grow by random amounts, and are read by random amounts at half that speed | 47s | 788 MB | 29s | 559 MB |
| 24 grow by random amounts of up to 100 MB and are read | 38s | 599 MB | 25s | 563 MB |
| All 48 grow by random amounts and are read | 30s | 689 MB | 19s | 653 MB |

An input's change costs one byte if it's like the last, and up to about six if not. For a report,
each sample costs 8 more, and up to 16 while a stay is longer than the limit that's been seen so
far. An arrival that's still unread, by the collector or in fair turns, costs one byte if it's the
size of the last, and about three if not. `why` needs none of those, but takes about 120 bytes for
each wait that it lists. With `--from` or `--to`, only the part is kept, and the trace isn't read
beyond it.

`test/scale.py 12` makes nights like the first, and slow/whole_nights.py holds six others to the
limits.

## What's proved and what's tested
What's proved holds for every possible input, and `stet prove` checks it. What's only tested has
been tried on written and generated cases, by `stet test --scripts`.

### Proved of the program
These go by what the samples show. That the samples are true to the files is only tested.

About waits:
- An input's wait only grows between two samples that both show unread bytes, with no read between
  them.
- A cut starts a file afresh, in the replay too, and what the file did in that interval is no
  evidence. A row's longest wait is never joined up from several histories.
- A file that changes descriptor keeps its history, with its wait, its bytes read and its place in
  fair turns. The exception is when two histories could both go on at the new descriptor.
- `why` times a wait as the report does. What it counts as read meanwhile is exactly what was read
  during the wait, apart from any file in the interval that opens or cuts it. That it finds every
  wait, and that each reaches the totals, is only tested.

About the habits:
- An interval is scored the same way, whatever order its inputs are taken in.
- No habit is blamed for an interval in which nothing was read, or every input may have been
  emptied.
- The best fit is exactly the habits that the fewest intervals count against. If there's any input,
  both the report and `--brief` name each of them, or say that all are tied when there's no
  evidence.
- A limit on a turn that shows late in the watch excuses the earlier intervals too, and changes no
  other habit's score.
- There's no such limit unless something counts against draining. Without one, the length of a stay
  makes no difference to the score for taking turns.

About fair turns:
- The replay gets the same arrivals as the collector. In each interval it reads as much as the
  collector did, not counting any file that's cut then, or all that it has if that's less. It only
  reads more when the collector has caught up on every scored input, and then it's behind on none of
  those.
- While an input waits in the replay, no other gets more than one turn. That's proved within an
  interval. That the round carries on from one interval to the next is only tested.
- The whole replay uses one size of turn, and choosing that size gives the very same results.
- A report never fails for lack of a size of turn. That's only missing if nothing was read, and then
  the replay reads nothing either.

About running it:
- The line of `--brief` ends with a newline, and has no other byte below a space, whatever the files
  are called.
- One file that can't be examined doesn't make a look at the others fail.

The compiler also checks that the program writes no file, runs no program, signals no process and
uses no network.

### Proved of a model collector
src/collector_model.stet describes a collector that really has one of the five habits. For any two
of its inputs, and any order of reads, arrivals, cuts, changes of descriptor and samples:
- No interval counts against the collector's own habit. For taking turns, that's once the limit is
  at least a whole turn.
- No stay is measured as shorter than it was within its history, even if its file was empty along
  the way. Once the samples show that a stay ended with bytes left, the limit is at least that long.

The model chooses and reads in one instant, each of its samples is of one moment, and every cut and
change of descriptor shows in the next sample. It uses the program's own code to measure each
history. That the program calls that code just as the model does is only tested.

### Only tested
- The habits that a collector doesn't have do get blamed, and the limit on a turn is no higher than
  it should be. All five scores are compared with plain models, on nights with cuts, and real
  processes with each habit are recognized.
- The right inputs are left unscored, and a file that never changes makes no difference to a score.
- A collector that chooses ahead of its read, simulated or real, is only blamed for a choice that
  was out of date when a sample fell.
- Letting a stay go on through a sample that shows its file empty never adds to what counts against
  taking turns.
- Lags, the size of a fair turn, the longest stall and the rest of each row agree with plain models.
  That includes a row's taking the longest of its histories' waits.
- No choice of descriptors changes a row's real figures, including its lag and its `unread`.
- The rest of `why` agrees with a search of every pair of samples, and its longest wait is the
  report's.
- `--from` and `--to` give the output for a trace of only those samples.
- Each figure in the line of `--brief` is the report's, and a name can't bring in one of Unicode's
  other line breaks.
- The best fit's line names no other habit, the right inputs are called left waiting far longer, and
  the rest of the text is as it should be.
- Each file that `--only` leaves out gets its warning, and no other does. A file under /sys or /proc
  is never an input.
- /proc is read correctly, including files that are renamed, reopened or open twice, descriptors
  that write and threads that exit.
- No pause is shorter than the interval, but for the last.
- A trace reads back as it was written, and so do the samples that are kept in memory.
- Time and memory are as given above.

## Finding your way in the code
NOTES.md has the rules that must always hold, and the finer ones that this page leaves out. The
modules are in src/, and a sample goes through them in this order:

| Step | Modules |
|-|-|
| The command line | main |
| Taking a sample, or reading one from a trace | procfs, sampler, warnings, trace, sample |
| Keeping the samples, to go through them more than once | night, journal |
| Following each file from sample to sample | tracks, history, backlog |
| A first pass, for the size of a turn and the unscored inputs | survey |
| A second pass, for a report | analysis, habits, stall, rows, verdicts |
| Its replay in fair turns, and the lags | replay, fair, places, arrivals |
| A second pass, for `why` | waits |
| Putting it into words | report, brief, why, names, wording |

A module's tests are in the .tests file of the same name. Those of the scores as a whole are in
scores.tests, turns.tests and turn_reports.tests. The slow models are in whole_watch.tests and
long_turns.tests, and script.tests, telescope.tests and fake_proc.tests make the samples.
