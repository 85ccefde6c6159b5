// Replays the same arrivals in fair turns, at the speed that the collector read.
import ./arrivals { Arrivals }
import ./backlog { Backlog }
import ./fair { Queue, Rotation, TurnSize }
import ./history { Activity, History }
import ./places { Place }
import ./sample { Sample }
import ./tracks { Track }

// What the same arrivals as an open history's would have come to in fair turns.
pub data Replayed { fair: Backlog, arrivals: Arrivals, place: Place, is_scored: Bool }

pub type Replay {
  pub readonly turn: TurnSize?,  // how much a fair turn reads. It's only none if nothing is read.
  rotation: Rotation = Rotation.new(),
}

pub fn Replay.new(turn: TurnSize?) -> Replay { Replay { turn } }

// Deals out the reads of an interval, which the open histories have just been through.
pub fn Replay.advance(
  edit self,
  edit open: [Track<Replayed>],
  sample: Sample,
  interval: [Activity],
  unscored: Set<Text>,
) {
  proved require are_in_order(open)
  proved require interval.size == open.size
  proved require @turn is not none or every input in interval { input.read == 0 }

  claim every i in 0..open.size {
    (before, now) = ((old open)[i], open[i])
    identical(now, Track { ..before, notes: Replayed { ..before.notes, fair: now.notes.fair } })
  }

  // It gets the same arrivals, and reads as much as the collector did, if it has that much. It only
  // reads more if the sample shows nothing unread in any scored input, even one that begins there.
  claim every track in open { track.notes.fair.end == track.history.backlog.end }
  claim if @turn is not none and has_caught_up(old open, sample, unscored) {
    every track in open { track.notes.fair.unread() == 0 }
  } else {
    fairly_unread(open) == max(
      fairly_unread(old open)
        + interval.sum(input => input.arrived)
        - interval.sum(input => input.read),
      0,
    )
  }

  // Without a size of turn, it reads nothing.
  claim if @turn is none {
    every i in 0..open.size {
      open[i].notes.fair.unread() == (old open)[i].notes.fair.unread() + interval[i].arrived
    }
  }

  // While an input waits in the replay, whatever another gets comes out of a lead of one turn.
  claim every w in 0..open.size, r in 0..open.size {
    (waiting, rival) = (open[w].notes.place, open[r].notes.place)
    if @turn is some(turn)
        and 0
          < open[w].notes.fair.unread()
          == (old open)[w].notes.fair.unread() + interval[w].arrived {
      (old open)[r].notes.fair.unread() + interval[r].arrived - open[r].notes.fair.unread()
        <= (old @rotation).lead(rival, waiting, turn) - @rotation.lead(rival, waiting, turn)
    }
  }

  var queues = List.filled_by(interval.size, i => {
    Queue { place: open[i].notes.place, unread: open[i].notes.fair.unread() + interval[i].arrived }
  })

  // The largest budget is enough to empty them all.
  prove queues.sum(queue => queue.unread) <= queues.size * Int.max_value()

  // A collector that has caught up has time to spare, which its reads don't show. That matters once
  // the replay has spent reads on bytes that the collector never reads, in an input that isn't
  // scored or a history that has ended. It would otherwise never get the budget to finish the rest.
  read = interval.sum(input => i128(input.read))
  budget = if has_caught_up(open, sample, unscored) { i128.max_value() } else { read }
  if @turn is some(turn) { @rotation.serve(edit queues, budget, turn) }

  for i, queue in queues {
    end = open[i].history.backlog.end
    open[i].notes.fair.advance(sample.at, end - queue.unread, end)
  }

  proof sums_agree(queues, open)
}

// Whether the sample shows nothing unread in any scored input, even one that `begin` has yet to
// add. A history that goes on is scored by the name that it began with, whatever the sample calls
// it.
pub fn has_caught_up(open: [Track<Replayed>], sample: Sample, unscored: Set<Text>) -> Bool {
  open.all(track => not track.notes.is_scored or track.history.backlog.unread() == 0)
    and sample.readings.all((descriptor, now) => {
      now.end() == now.position
        or unscored.has(now.name)
        or open.any(track => track.history.descriptor == descriptor)
    })
}

// Follows each `advance`. `times` has the time of every sample so far.
pub fn time_lags(edit open: [Track<Replayed>], times: [Duration]) {
  claim every i in 0..open.size {
    (before, now) = ((old open)[i], open[i])
    identical(now, Track {
      ..before,
      notes: Replayed { ..before.notes, arrivals: now.notes.arrivals },
    })
  }

  for edit track in open {
    (end, position) = (track.history.backlog.end, track.history.backlog.position)
    track.notes.arrivals.advance(times, end, position, track.notes.fair.position)
  }
}

// Adds the histories that begin in the sample of this number, where those of `ended` have ended.
pub fn begin(
  edit open: List<Track<Replayed>>,
  take begun: List<History>,
  ended: [Track<Replayed>],
  number: Int,
  unscored: Set<Text>,
) {
  proved require are_in_order(open) and have_left(ended, open)
  proved require tracks.are_distinct(open) and begun.all_distinct(history => history.descriptor)
  proved require every history in begun { not tracks.has_track(open, history.descriptor) }
  claim are_in_order(open) and tracks.are_distinct(open)
  claim every track in old open { open.has(track) }
  claim every history in old begun {
    any track in open { is_new(track, history, number, unscored) }
  }

  claim every track in open {
    (old open).has(track) or any history in old begun { is_new(track, history, number, unscored) }
  }

  vacated = Map.of(ended, track => (track.history.descriptor, track.notes.place))
  held = open.map(track => track.notes.place)
  given = places.hand_out(begun.map(history => history.descriptor), held, vacated)
  for at, history in take begun {
    invariant open.size == held.size + at
    invariant every i in 0..held.size { identical(open[i], (old open)[i]) }
    invariant every i in held.size..open.size {
      is_new(open[i], (old begun)[i - held.size], number, unscored)
        and open[i].notes.place == given[i - held.size]
    }

    notes = Replayed {
      fair: history.backlog,
      arrivals: Arrivals.new(number, history.backlog.end),
      place: given[at],
      is_scored: not unscored.has(history.first.name),
    }

    open.push(Track { history, notes })
  }

  open.sort_by(track => track.notes.place)
}

// The rest is for claims and their proofs.

pub spec fn are_in_order(open: [Track<Replayed>]) -> Bool {
  every i in 0..open.size, j in 0..open.size {
    if i < j { open[i].notes.place < open[j].notes.place }
  }
}

// Whether it's made from the sample of this number, and from nothing that came before.
pub spec fn begins_in(track: Track<Replayed>, sample: Sample, number: Int) -> Bool {
  tracks.begins_in(track.history, sample)
    and track.notes.fair == track.history.backlog
    and track.notes.arrivals == Arrivals.new(number, track.history.backlog.end)
}

// Whether it's the earlier track a sample later, with the same place in fair turns.
pub spec fn follows(track: Track<Replayed>, earlier: Track<Replayed>, sample: Sample) -> Bool {
  track.follows(earlier, sample) and track.notes.place == earlier.notes.place
}

// Whether the collector has left nothing unread in any that's scored.
pub spec fn are_caught_up(open: [Track<Replayed>]) -> Bool {
  every track in open {
    not track.notes.is_scored or track.history.backlog.unread() == 0
  }
}

spec fn fairly_unread(open: [Track<Replayed>]) -> Int {
  open.sum(track => track.notes.fair.end - track.notes.fair.position)
}

// Whether it's this history, with a replay that starts afresh from the sample of this number.
pub spec fn is_new(
  track: Track<Replayed>,
  history: History,
  number: Int,
  unscored: Set<Text>,
) -> Bool {
  track.history == history
    and track.notes.fair == history.backlog
    and track.notes.arrivals == Arrivals.new(number, history.backlog.end)
    and track.notes.is_scored != unscored.has(history.first.name)
}

// Whether each that has ended had a place of its own, which none of the open ones has.
pub spec fn have_left(ended: [Track<Replayed>], open: [Track<Replayed>]) -> Bool {
  every gone in ended {
    (every track in open { track.notes.place != gone.notes.place }) and every other in ended {
      other.history.descriptor == gone.history.descriptor or other.notes.place != gone.notes.place
    }
  }
}

proof fn sums_agree(queues: [Queue], open: [Track<Replayed>]) {
  require queues.size == open.size
  require every i in 0..queues.size {
    queues[i].unread == open[i].notes.fair.end - open[i].notes.fair.position
  }

  claim queues.sum(queue => queue.unread) == fairly_unread(open)

  last = queues.size - 1
  if last >= 0 { sums_agree(queues[..last], open[..last]) }
}
