// Follows histories from sample to sample. The survey, the analysis and the waits of `why` all take
// a sample in these steps, so they agree on where every history begins and ends:
//
// 1. `follow_files` finds each file's descriptor, and takes out the histories that have ended.
// 2. `continue_histories` moves the others on, and returns what each has done. Only the survey has
//    a step of its own in place of this one, for speed.
// 3. `new_histories` returns those that begin, for the caller to add with its own notes.
import ./history { Activity, History }
import ./sample { Bookmark, Descriptor, Reading, Sample }

part proofs/idleness

// An open history, and whatever its follower keeps beside it.
pub data Track<Notes> { history: History, notes: Notes }

// Names play no part in following a file, and copying them all would slow a night of many cuts.
pub fn Track.bookmark(self) -> Bookmark {
  Reading { file, position, size, .. } = @history.latest
  Bookmark { descriptor: @history.descriptor, latest: Reading { name: "", file, position, size } }
}

// Puts each history that goes on at its descriptor in the sample, and removes and returns the
// others. Both lists keep their order.
pub fn follow_files<Notes: Copy>(
  edit open: List<Track<Notes>>,
  sample: Sample,
) -> List<Track<Notes>> {
  proved require are_distinct(open)
  claim are_distinct(open)
  claim every track in open {
    track.goes_on_in(sample, track.history.descriptor)
      and any earlier in old open { track.is_moved(earlier) }
  }

  claim keeps_order(old open, open) and sets_apart(old open, open, result)

  // A history goes on if any descriptor continues it, unless that one continues another too.
  claim every earlier in old open {
    every descriptor, _ in sample.readings {
      if earlier.goes_on_in(sample, descriptor) {
        any track in open {
          track.is_moved(earlier) or track.history.descriptor == descriptor
        }
      }
    }
  }

  // Every follower finds a read in the same intervals, whatever order it has its tracks in.
  claim if are_idle_until(old open, sample) { are_idle_in(open, sample) }
  claim if are_idle_in(open, sample) { are_always_idle_until(old open, sample) }

  if open.all(track => sample.continues(track.history.descriptor, track.history.latest)) {
    proof idle_in_place(open, sample)
    return []
  }

  marks = open.map(track => track.bookmark())
  successors = sample.successors(marks)
  proof idle_by_pairing(open, sample, marks, successors)
  move_or_remove(edit open, successors)
}

// Returns the tracks that have no successor. It works in place, since a track is large to move.
fn move_or_remove<Notes: Copy>(
  edit open: List<Track<Notes>>,
  successors: [Descriptor?],
) -> List<Track<Notes>> {
  proved require successors.size == open.size and are_distinct(open)
  proved require every i in 0..open.size, j in 0..i {
    successors[i] is none or successors[i] != successors[j]
  }

  claim are_distinct(open) and keeps_order(old open, open) and sets_apart(old open, open, result)
  claim every track in open {
    any i in 0..successors.size {
      track.is_moved((old open)[i]) and successors[i] == track.history.descriptor
    }
  }

  claim every i in 0..successors.size {
    successors[i] is none or any track in open {
      track.is_moved((old open)[i]) and successors[i] == track.history.descriptor
    }
  }

  var ended = List<Track<Notes>>()
  for at, successor in reverse successors {
    // The tracks before `at` are untouched. The rest are those that go on, moved and in order.
    invariant at <= open.size and every i in 0..at { identical(open[i], (old open)[i]) }
    invariant every k in at..open.size {
      any i in at..successors.size {
        open[k].is_moved((old open)[i]) and successors[i] == open[k].history.descriptor
      }
    }

    invariant every i in at..successors.size {
      successors[i] is none or any k in at..open.size {
        open[k].is_moved((old open)[i]) and successors[i] == open[k].history.descriptor
      }
    }

    invariant every k in at..open.size, l in k + 1..open.size {
      every i in 0..successors.size, j in 0..i + 1 {
        successors[i] != open[k].history.descriptor or successors[j] != open[l].history.descriptor
      }
    }

    invariant every gone in ended {
      any i in at..successors.size { successors[i] is none and identical(gone, (old open)[i]) }
    }

    if successor is some(descriptor) {
      open[at].history.move_to(descriptor)
    } else {
      ended.push(open.remove(at))
    }
  }

  ended.reverse()
  ended
}

// Returns what each history has done. The sample has to be later than the one before.
pub fn continue_histories<Notes: Copy>(
  edit open: [Track<Notes>],
  sample: Sample,
) -> List<Activity> {
  claim result.size == open.size
  claim every i in 0..open.size { open[i].has_advanced((old open)[i], result[i], sample) }

  var interval = List<Activity>()
  interval.reserve(open.size)
  for edit track in open {
    reading = sample.readings[track.history.descriptor]
    interval.push(track.history.advance(sample.at, reading) else panic("the others have ended"))
  }

  interval
}

// Comes after `continue_histories`. Only the scores need stays, so only the analysis calls this.
pub fn follow_stays<Notes: Copy>(edit open: [Track<Notes>], interval: [Activity]) {
  require interval.size == open.size
  claim every i in 0..open.size {
    open[i].is_moved((old open)[i])
      and open[i].history.descriptor == (old open)[i].history.descriptor
  }

  read = interval.sum(input => i128(input.read))
  for at, input in interval { open[at].history.follow_stay(input, read - input.read) }
}

// A history for each of the sample's readings that has no track.
pub fn new_histories<Notes: Copy>(open: [Track<Notes>], sample: Sample) -> List<History> {
  proved require are_distinct(open)
  proved require every track in open { sample.readings.has(track.history.descriptor) }
  claim result.all_distinct(history => history.descriptor)
  claim every history in result {
    begins_in(history, sample) and not has_track(open, history.descriptor)
  }

  claim every descriptor, _ in sample.readings {
    has_track(open, descriptor) or any history in result { history.descriptor == descriptor }
  }

  var begun = List<History>()
  proof pigeonhole(open, track => track.history.descriptor, sample.readings.keys())
  if open.size == sample.readings.size { return begun }

  continued = Set.of(open.map(track => track.history.descriptor))
  for descriptor, reading in sample.readings {
    invariant begun.all_distinct(history => history.descriptor)
    invariant every history in begun { not _rest.has(history.descriptor) }

    if not continued.has(descriptor) { begun.push(History.new(descriptor, sample.at, reading)) }
  }

  begun
}

// The rest are the terms that claims about tracks use.

pub spec fn are_distinct<Notes: Copy>(tracks: [Track<Notes>]) -> Bool {
  tracks.all_distinct(track => track.history.descriptor)
}

pub spec fn has_track<Notes: Copy>(tracks: [Track<Notes>], descriptor: Descriptor) -> Bool {
  any track in tracks { track.history.descriptor == descriptor }
}

// Whether the tracks are the sample's histories, as that shows them.
pub spec fn are_at<Notes: Copy>(tracks: [Track<Notes>], sample: Sample) -> Bool {
  (every track in tracks { sample.shows(track.bookmark()) })
    and every descriptor, _ in sample.readings { has_track(tracks, descriptor) }
}

// Whether none of their histories is read, up to this next sample.
pub spec fn are_idle_until<Notes: Copy>(tracks: [Track<Notes>], sample: Sample) -> Bool {
  any previous: Sample { are_at(tracks, previous) and sample.is_idle_since(previous) }
}

// The same, of every sample that they may be at and not just of one.
pub spec fn are_always_idle_until<Notes: Copy>(tracks: [Track<Notes>], sample: Sample) -> Bool {
  every previous: Sample {
    if are_at(tracks, previous) { sample.is_idle_since(previous) }
  }
}

// Whether the sample shows each at the position that it has.
pub spec fn are_idle_in<Notes: Copy>(tracks: [Track<Notes>], sample: Sample) -> Bool {
  every track in tracks {
    sample.readings.get(track.history.descriptor)?.position == track.history.latest.position
  }
}

// Whether any two that are kept were two of the earlier tracks, in the same order.
pub spec fn keeps_order<Notes: Copy>(earlier: [Track<Notes>], kept: [Track<Notes>]) -> Bool {
  every k in 0..kept.size, l in k + 1..kept.size {
    any i in 0..earlier.size, j in i + 1..earlier.size {
      kept[k].is_moved(earlier[i]) and kept[l].is_moved(earlier[j])
    }
  }
}

// Whether each that has ended is one of the earlier tracks, and not one that's kept.
pub spec fn sets_apart<Notes: Copy>(
  earlier: [Track<Notes>],
  kept: [Track<Notes>],
  ended: [Track<Notes>],
) -> Bool {
  every gone in ended {
    any i in 0..earlier.size {
      identical(gone, earlier[i]) and every track in kept {
        any j in 0..earlier.size { j != i and track.is_moved(earlier[j]) }
      }
    }
  }
}

// Whether it's made from the sample, and from nothing that came before.
pub spec fn begins_in(history: History, sample: Sample) -> Bool {
  sample.readings.get(history.descriptor) is some(now)
    and history == History.new(history.descriptor, sample.at, now)
}

// Whether the sample shows the same file on this descriptor, neither truncated nor rewound.
pub spec fn Track.goes_on_in(self, sample: Sample, descriptor: Descriptor) -> Bool {
  latest = @history.latest
  sample.readings.get(descriptor) is some(now)
    and now.file == latest.file
    and now.size >= latest.size
    and now.position >= latest.position
}

// Whether the activity is the change in this track's file, up to the sample.
pub spec fn Track.did(self, activity: Activity, sample: Sample) -> Bool {
  backlog = @history.backlog
  @goes_on_in(sample, activity.descriptor)
    and (activity.descriptor == @history.descriptor or activity.moved_from == @history.descriptor)
    and sample.readings.get(activity.descriptor) is some(now)
    and activity.unread == backlog.end - backlog.position
    and activity.read == now.position - backlog.position
    and activity.arrived == max(now.position, now.size) - backlog.end
}

// Whether it's the earlier track a sample later, with a wait and a byte count that don't depend on
// its descriptor.
pub spec fn Track.follows(self, earlier: Track<Notes>, sample: Sample) -> Bool {
  (before, now) = (earlier.history.backlog, @history.backlog)
  has_waited = now.position == before.position < before.end
  earlier.goes_on_in(sample, @history.descriptor)
    and @history.first == earlier.history.first
    and sample.shows(@bookmark())
    and now.wait == (if has_waited { before.wait + (sample.at - before.at) } else { 0s })
}

// Whether it's the earlier track, but for its descriptor.
pub spec fn Track.is_moved(self, earlier: Track<Notes>) -> Bool {
  (before, now) = (earlier.history, @history)
  identical(@notes, earlier.notes)
    and now.first == before.first
    and now.latest == before.latest
    and now.backlog == before.backlog
    and (now.descriptor == before.descriptor or now.moved_from == before.descriptor)
}

// Whether its history has gone on from the earlier track's, as the activity says, and its notes
// haven't changed.
pub spec fn Track.has_advanced(
  self,
  earlier: Track<Notes>,
  activity: Activity,
  sample: Sample,
) -> Bool {
  before = earlier.history
  @follows(earlier, sample)
    and earlier.did(activity, sample)
    and activity.descriptor == @history.descriptor == before.descriptor
    and activity.moved_from == before.moved_from
    and @history.backlog.end == before.backlog.end + activity.arrived
    and activity.wait == @history.backlog.wait
    and (activity.wait == 0s
      or (activity.read == 0 and before.latest.position < before.latest.size))
    and identical(@notes, earlier.notes)
}
