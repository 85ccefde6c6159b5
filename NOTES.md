# Notes

## Open questions about the spec
- **What is a wait?** It could be the time without a read, or the age of the oldest unread byte. The
  report has both, and calls the first a *wait* and the second a *lag*.
- **Which file is "the first"?** The one with the lowest descriptor, which is usually the one that
  was opened first.
- **When do habits explain the evidence "equally well"?** When exactly as many samples count against
  each. There's no margin, and the scores are printed, so a close second can be seen.
- **How fast is the collector under fair turns?** It reads as many bytes between two samples as the
  real one did. A collector whose cost is per read, and not per byte, would do a little worse.

## Rules that must always hold
1. An input is only said to wait while it has unread bytes.
2. No habit is blamed for the order of reads that fell between the same two samples. So the habit
   that the collector really follows is never beaten, however seldom it's sampled.
3. Habits that explain the evidence equally well are all named, as tied.
4. A truncated file starts a new history: no wait, read or evidence reaches across the cut.
5. Fair turns get the same arrivals and the same reading speed, and pass nobody over.
6. Watching changes nothing: no file is written, and the collector isn't stopped or signaled.
