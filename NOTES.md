# Notes

## Open questions about the spec
- **What is a wait?** It could be the time without a read, or the age of the oldest unread byte. The
  report has both, and calls the first a *wait* and the second a *lag*.
- **Which file is "the first"?** The one with the lowest descriptor, which is usually the one that
  was opened first.
- **When do habits explain the evidence "equally well"?** When exactly as many samples count against
  each. There's no margin, and the scores are printed, so a close second can be seen.
- **How fast is the collector under fair turns?** It reads as many bytes between two samples as the
  real one did. A collector whose cost is per read, and not per byte, could do worse.

## Rules that must always hold
1. An input is only said to wait while it has unread bytes.
2. No habit is blamed for the order of reads that fell between the same two samples. So the habit
   that the collector really follows is never beaten, however seldom it's sampled.
3. Habits that explain the evidence equally well are all named, as tied.
4. A truncated file starts a new history: no wait, read or evidence reaches across the cut.
5. Fair turns get the same arrivals and the same reading speed, and pass nobody over.
6. Watching changes nothing: no file is written, and the collector isn't stopped or signaled.

## Other rules
- The inputs are the regular files that are open only for reading. With `--only`, they're the
  readable files that match, even if they're open for writing too. A pattern with a slash is matched
  against the whole path, and any other against the file's name.
- A file that's open on several descriptors is one input, at the position that's furthest along.
- A file keeps the name that it had when its history began, and histories with the same name share a
  row. Its `unread` adds up what each of them had left. A file that was already deleted is named by
  its inode.
- A position past the end of a truncated file leaves nothing unread. The truncation and the rewind
  that follows it count as one new history.
- For "taking turns", a turn is whatever one interval shows, and the turns may come in any order. A
  collector whose turns span several samples fits it only in part.
- A best fit that explains less than 90% is called poor.
- Without `--turn`, a fair turn is the smallest read so far that left bytes behind, or until there is
  one, the largest read so far.
- Whenever the collector has caught up on every input, so has the replay.
- An input is "left waiting far longer" if its longest wait is more than twice this: the longest wait
  of any input under fair turns, plus two average intervals.
- If the files change during every pass over /proc, the sample is kept, and the report counts it.
  Such a sample can misplace a read by an interval, so it's the one exception to rule 2.
- A descriptor that can't be examined is left out, with one warning.
- After a damaged line in a trace, or a failure during a watch, what came before is still reported,
  and the exit code is 1. It's also 1 if a watch or a recording never saw an input.
