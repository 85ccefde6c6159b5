// Whether a sample shows a read doesn't depend on whose tracks it's compared with.
part of tracks

proof fn idle_by_pairing<Notes: Copy>(
  open: [Track<Notes>],
  sample: Sample,
  marks: [Bookmark],
  found: [Descriptor?],
) {
  require are_distinct(open), marks.size == open.size, sample.is_pairing(marks, found)
  require every i, track in open { marks[i] == track.bookmark() }
  claim if are_idle_until(open, sample) { sample.reads_none_of(marks, found) }
  claim if sample.reads_none_of(marks, found) { are_always_idle_until(open, sample) }

  prove every previous: Sample {
    if sample.reads_none_of(marks, found) and are_at(open, previous) {
      sample.is_idle_since(previous)
    }
  } by {
    sample.one_order_shows_idle(previous, marks, found)
  }
}

proof fn idle_in_place<Notes: Copy>(open: [Track<Notes>], sample: Sample) {
  require are_distinct(open)
  require every track in open { track.goes_on_in(sample, track.history.descriptor) }
  claim if are_idle_until(open, sample) { are_idle_in(open, sample) }
  claim if are_idle_in(open, sample) { are_always_idle_until(open, sample) }

  descriptors = open.map(track => some(track.history.descriptor))
  idle_by_pairing(open, sample, open.map(track => track.bookmark()), descriptors)
}
