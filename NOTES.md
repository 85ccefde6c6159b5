# Notes

## Open questions about the spec
None.

## Rules that must always hold
1. An input is only said to wait while it has unread bytes.
2. No habit is blamed for the order of reads that fell between the same two samples. So the habit
   that the collector really follows is never beaten, however seldom it's sampled. For turns that
   span several samples, that's as far as rule 7 goes. There are two known exceptions: a blurred
   sample, and a sample between a choice and its read.
3. Habits that explain the evidence equally well are all named, as tied.
4. A truncated file starts a new history: no wait, read or evidence reaches across the cut.
5. Fair turns get the same arrivals and the same reading speed, and pass nobody over, with or
   without `--turn`, and however files change descriptors. They only read more than the collector
   when it has caught up on every scored input.
6. Watching changes nothing: no file is written, and the collector isn't stopped or signaled.
7. Once the samples show a whole turn that ends with bytes left, nothing counts against taking turns
   for a collector that takes them, however often or seldom it's sampled, and whether it finds a
   file empty at once or only at its next read.
8. Long turns make no difference to the report on a collector that always empties a file before
   leaving it.
9. No interval counts against taking turns that wouldn't if a sample that shows a file empty ended
   its turn.
10. A report that names a size of turn is exactly the report that `--turn` with that size gives.
11. Moving a file to another descriptor between two samples changes none of its real waits, lags or
    byte counts.
12. Bytes count as read meanwhile only if they were certainly read during that wait. The exception
    is a wait whose first or last sample is blurred, which can misplace a read by an interval. `why`
    goes by the samples all the same.
13. On the same samples, `why` and `report` give an input the same longest wait.
14. The output for a part of a night is exactly that for a trace of only its samples.
15. A report never fails for lack of a size of turn.
16. Each figure in the line of `--brief` is the one that the full report gives, for the same samples
    and options.
17. `--brief` prints exactly one line in place of a report, whatever the files are called.
18. Once the collector has caught up on every scored input, fair turns are behind on none of them.
19. `--only` never leaves out a file that would otherwise be an input without saying so.
20. A file that's been read to its end isn't said to wait.

## Other rules
- A 12-hour night of 48 inputs, sampled every 10ms, may take up to a minute and 500 MB, for `report`
  or for `why`, however unevenly the samples are spaced. That needn't cover a night on which more
  than half the inputs change in every sample. As measured, two other kinds need more memory:
  - The collector falls far behind, while 16 or more inputs grow by varying amounts in each sample.
    With amounts of up to 4,000 bytes, `report` took 406 MB for 12, 506 MB for 16 and 684 MB for 24.
    If the 24 are read by varying amounts too, it took 788 MB, and `why` 559 MB.
  - The collector keeps up, but 24 grow by varying amounts of over a megabyte. With up to 1 MB,
    `report` took 496 MB. With up to 100 MB, it took 599 MB, and `why` 563 MB.
- "The first" file is the one with the lowest descriptor. An interval in which descriptors change
  only counts against favoring the first or the last if it would with either descriptor of each.
- An input that isn't scored is a whole row: every history with its name has one size and one
  position. It's only marked "not scored" if it's "never read", which takes a wait.
- An interval is evidence even if all that it rules out is taking turns without a limit. That only
  happens when two files cross descriptors.
- Habits are tied when exactly as many samples count against each. There's no margin.
- Under fair turns, the collector reads as many bytes between two samples as the real one did.
- The inputs are the regular files that are open only for reading. With `--only`, they're the
  readable files that match, even if they're open for writing too. A pattern with a slash is matched
  against the whole path, and any other against the file's name. An open file that's renamed to
  match becomes an input then. While a file has a descriptor that only reads, under any name, its
  descriptors that can write are ignored. They count again once its last reader is closed, and the
  history goes on there if it's no further back, so what they've written looks like one read.
- Whether a file is under /sys or /proc goes by where its links lead. So a file that's opened
  through /proc/PID/root or /proc/PID/fd can be an input. So can a namespace from /proc/PID/ns,
  which has no path and no bytes, and is named by its inode.
- A file that `--only` leaves out gets another warning if it's renamed or deleted, since it then has
  another name. It gets none while it's an input by another hard link, or if it's only open for
  both reading and writing.
- A file that's open on several descriptors is one input, at the position that's furthest along. It
  goes by the descriptor that was furthest along when it was first seen, or the lowest of those,
  until that one is closed. Its row shows its latest descriptor.
- A file keeps the name that it had when its history began, and histories with the same name share a
  row. If they overlap, the next history after one is the first that begins once it has ended. A
  file that was already deleted is named by its inode. If it still has another hard link, it goes by
  the name that Linux gives it, as in `/n/a.tmp (deleted)`.
- The watcher never opens an input, even to learn when it was created. So a new file that gets a
  deleted one's inode by the next sample is taken for it, unless its size or position is lower.
- A position past the end of a truncated file leaves nothing unread. The truncation and the rewind
  that follows it count as one new history. A second truncation or a replacement is another.
- For "taking turns", the turns may come in any order. An interval counts against it if it reads an
  input that was already read within another's wait, and within that wait the input has certainly
  begun a second turn, or been read for more than the limit. A second turn is only certain if
  another input is read in an interval between those of two of its reads. One interval's read never
  counts against taking turns alone, however large.
- A read isn't excused because it may have been chosen before the last sample.
- A stay doesn't end with bytes left if its file only refills after its last read, so that sets no
  limit.
- A turn's last read may not take it past the limit. If it does, that counts against taking turns.
- A stay takes in all that its input read in an interval that it shares, but nothing from before the
  watch or the history began. A limit that has been seen outlasts the history that showed it.
- If it's only certain that one of several stays left bytes, the longest of them sets the limit.
  That happens when two inputs are newly read in one interval, and neither is emptied.
- A best fit that explains less than 90% is called poor.
- A read is all that one history's position moves in one interval. It leaves bytes behind if it's
  less than what was unread at the interval's start.
- Whenever a sample shows that the collector has caught up on every scored input, including those
  that were just cut or opened, the replay catches up on every input, scored or not. Without a size
  of turn, it reads nothing.
- Fair turns go in order of the descriptor that each history began on. One that begins on a
  descriptor just as another ends there takes over its place, and if nothing is read in that
  interval, what was left of its turn. If a file that has moved away still holds the descriptor's
  place, the new history goes just before it, so that a stream of new files can't hold up the round.
- A file that's rewound and changes descriptor in one interval is closed and opened. Its new history
  goes by the new descriptor, and may get a turn in the same round as the old one did.
- An input is "left waiting far longer" if its longest wait is more than twice this: the longest
  wait of any input under fair turns, plus two average intervals.
- "The collector read nothing" goes by the reads that histories show, so what's read from a file in
  the interval that opens or cuts it doesn't end that stretch. An input that isn't scored can be
  named there.
- If the files change during every pass over /proc, the sample is blurred. It's kept, and the report
  counts it. Such a sample can misplace a read by an interval, against rule 2.
- If a look over /proc misses an input that the last sample had, or its descriptors that only read,
  a second look is taken in its place.
- No pause is shorter than the interval, unless the watch ends there. Once a pause is shortened to
  fit `--for`, just one more sample is taken. The time that a sample takes isn't part of a pause.
- A process is running until its last thread exits, even if the main one goes first.
- A descriptor that can't be examined is left out, with one warning.
- After a damaged line in a trace, or a failure during a watch, what came before is still reported,
  and the exit code is 1. It's also 1 if a watch or a recording never saw an input.
- A sample is in a part if its own time, rounded down to a millisecond, is within `--from` and
  `--to`, ends included. A part with no sample prints nothing, and the exit code is 1.
- Damage after a sample that's later than the part is ignored. Any other is given with the trace's
  own line number, even if it's before the part. A damaged line is no sample, whatever its time.
- For `why`, a wait that only one sample shows isn't counted. Waits are ranked and added up by their
  exact lengths, and the earliest of equals comes first. Of two that also begin together, one that's
  read comes before one whose history ends.
- If two of a row's histories wait at the same time, `why` counts each wait in full, with what was
  read meanwhile. So the total can pass the samples' span.
- "Meanwhile" is what other histories read between a wait's first and last samples, added up by row,
  even if that's the waiting input's own row. Nothing counts as read from a file in the interval
  that opens or cuts it, so that doesn't end a pause either.
- `why` takes its INPUT as a full path first, and else as a name that the report shows. If control
  characters make the report show several names alike, it takes the full path to choose one.
- `--brief` goes by the exact length of a wait, and of equals names the first in the report's table.
  So a scored input's wait of under a millisecond is named, as `0.000s`.
- `--brief` writes a name as the report's sentences do, with U+FFFD for each control character or
  direction mark. A `; ` in a name is left as it is. It doesn't mention blurred samples.
