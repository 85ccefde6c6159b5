# Notes

## Open questions about the spec
None.

## Rules that must always hold
1. An input is only said to wait while it has unread bytes, and never once it's been read to its
   end.
2. No habit is blamed for the order of reads that fell between the same two samples. So the habit
   that the collector really follows is never beaten, however often or seldom it's sampled. For
   turns that span several samples, that holds once the samples show a whole turn that ends with
   bytes left, whether the collector finds a file empty at once or only at its next read. There are
   two known exceptions: a blurred sample, and a sample between a choice and its read.
3. Habits that explain the evidence equally well are all named, as tied.
4. A truncated file starts a new history: no wait, read or evidence reaches across the cut. Its
   place in fair turns does, and so can what's left of its fair turn.
5. Fair turns get the same arrivals and the same reading speed, and pass nobody over, with or
   without `--turn`, and however files change descriptors. They only read more than the collector
   when it has caught up on every scored input, and then they're behind on none of those.
6. Watching changes nothing: no file is written, and the collector isn't stopped or signaled.
7. A collector that always empties a file before leaving it gets no limit on a turn, so it's scored
   as if no turn could span two intervals.
8. A turn goes on through a sample that shows its file empty. That can excuse an interval, and never
   makes one count against taking turns.
9. A report never fails for lack of a size of turn, and one that names a size is exactly the report
   that `--turn` with that size gives.
10. Moving a file to another descriptor between two samples changes none of its real waits, lags or
    byte counts.
11. Bytes count as read meanwhile only if they were certainly read during that wait. The exception
    is a wait whose first or last sample is blurred, which can misplace a read by an interval.
12. On the same samples, `why` and `report` give an input the same longest wait.
13. The output for a part of a night is exactly that for a trace of only its samples.
14. `--brief` prints exactly one line in place of a report, whatever the files are called. Each of
    its figures is the one that the full report gives, for the same samples and options.
15. `--only` never leaves out a file that would otherwise be an input without saying so.

## Other rules

### Sampling
- If the files change during every pass over /proc, the sample is blurred. It's kept, and the report
  counts it.
- If a look over /proc misses an input that the last sample had, or its descriptors that only read,
  a second look is taken in its place.
- Once a pause is shortened to fit `--for`, just one more sample is taken. The time that a sample
  takes isn't part of a pause.
- A process is running until its last thread exits, even if the main one goes first.
- A descriptor that can't be examined is left out, with one warning.
- An open file that's renamed to match `--only` becomes an input then.
- A file that `--only` leaves out gets another warning if it's renamed or deleted, since it then has
  another name. It gets none while it's an input by another hard link.
- While a file has a descriptor that only reads, under any name, its descriptors that can write are
  ignored. They count again once its last reader is closed, and the history goes on there if it's no
  further back, so what they've written looks like one read.
- Whether a file is under /sys or /proc goes by where its links lead. So a file that's opened
  through /proc/PID/root or /proc/PID/fd can be an input. So can a namespace from /proc/PID/ns,
  which has no path and no bytes, and is named by its inode.
- A file that's open on several descriptors goes by the one that was furthest along when it was
  first seen, or the lowest of those, until that one is closed.

### Histories and rows
- A file keeps the name that it had when its history began, and histories with the same name share a
  row. If they overlap, the next history after one is the first that begins once it has ended.
- A deleted file that still has another hard link goes by the name that Linux gives it, as in
  `/n/a.tmp (deleted)`.
- A position past the end of a truncated file leaves nothing unread. The truncation and the rewind
  that follows it count as one new history. A second truncation or a replacement is another.
- A read is all that one history's position moves in one interval. It leaves bytes behind if it's
  less than what was unread at the interval's start.
- Nothing counts as read from a file in the interval that opens or cuts it. So that ends neither a
  pause in `why`, nor a stretch in which "the collector read nothing".

### Scores
- An input that isn't scored is a whole row: every history with its name has one size and one
  position. It's only marked "not scored" if it's "never read", which takes a wait.
- An interval in which descriptors change only counts against favoring the first or the last if it
  would with either descriptor of each.
- An interval is evidence even if all that it rules out is taking turns without a limit. That only
  happens when two files cross descriptors.
- For "taking turns", the turns may come in any order. An interval counts against it if it reads an
  input that was already read within another's wait, and within that wait the input has certainly
  begun a second turn, or been read for more than the limit. A second turn is only certain if
  another input is read in an interval between those of two of its reads. One interval's read never
  counts against taking turns alone, however large.
- A stay doesn't end with bytes left if its file only refills after its last read, so that sets no
  limit.
- A stay takes in all that its input read in an interval that it shares, but nothing from before the
  watch or the history began. A limit that has been seen outlasts the history that showed it.
- If it's only certain that one of several stays left bytes, the longest of them sets the limit.
  That happens when two inputs are newly read in one interval, and neither is emptied.

### Fair turns
- The collector hasn't caught up while a scored input that was just cut or opened has unread bytes.
- Fair turns go in order of the descriptor that each history began on. One that begins on a
  descriptor just as another ends there takes over its place, and if nothing is read in that
  interval, what was left of its turn. If a file that has moved away still holds the descriptor's
  place, the new history goes just before it, so that a stream of new files can't hold up the round.
- A file that's rewound and changes descriptor in one interval is closed and opened. Its new history
  goes by the new descriptor, and may get a turn in the same round as the old one did.

### Failures, and parts of a trace
- After a damaged line in a trace, or a failure during a watch, what came before is still reported,
  and the exit code is 1. It's also 1 if a watch or a recording never saw an input.
- A sample is in a part if its own time, rounded down to a millisecond, is within `--from` and
  `--to`, ends included. A part with no sample prints nothing, and the exit code is 1.
- Damage after a sample that's later than the part is ignored. Any other is given with the trace's
  own line number, even if it's before the part. A damaged line is no sample, whatever its time.

### `why` and `--brief`
- For `why`, a wait that only one sample shows isn't counted. Waits are ranked and added up by their
  exact lengths, and the earliest of equals comes first. Of two that also begin together, one that's
  read comes before one whose history ends.
- If two of a row's histories wait at the same time, `why` counts each wait in full, with what was
  read meanwhile. So the total can pass the samples' span.
- "Meanwhile" is what other histories read between a wait's first and last samples, added up by row,
  even if that's the waiting input's own row.
- `why` takes its INPUT as a full path first, and else as a name that the report shows. If control
  characters make the report show several names alike, it takes the full path to choose one.
- `--brief` goes by the exact length of a wait, and of equals names the first in the report's table.
  So a scored input's wait of under a millisecond is named, as `0.000s`.
- `--brief` writes a name as the report's sentences do, with U+FFFD for each control character or
  direction mark. The name may contain a `; `.
