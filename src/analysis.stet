// Takes samples one at a time, and passes what each history does to the scores, the stall, the
// replay and the rows.
import ./fair { TurnSize }
import ./habits { Scores }
import ./history { Activity }
import ./replay { Replay, Replayed, are_caught_up, begins_in, follows }
import ./rows { Row, Totals }
import ./sample { Sample }
import ./stall { Stalls }
import ./tracks { Track }

pub type Analysis {
  pub readonly replay: Replay,
  pub readonly unscored: Set<Text>,  // the inputs that count against no habit
  pub readonly blurred_samples: Size = 0,
  pub readonly scores: Scores = Scores.new(),
  pub readonly stalls: Stalls = Stalls.new(),
  pub readonly open: List<Track<Replayed>> = [],
  times: List<Duration> = [],  // of each sample
  totals: Totals = Totals.new(),
}
  claim replay.are_in_order(@open)
  claim tracks.are_distinct(@open)

pub fn Analysis.new(turn: TurnSize?, take unscored: Set<Text> = Set()) -> Analysis {
  Analysis { replay: Replay.new(turn), unscored }
}

pub fn Analysis.samples(self) -> Size { @times.size }

// The time from the first sample to the last.
pub fn Analysis.elapsed(self) -> Duration {
  if @times.is_empty() { 0s } else { @times[@times.size - 1] - @times[0] }
}

// Whether its open histories are those of the sample, as that shows them.
pub spec fn Analysis.is_at(self, sample: Sample) -> Bool { tracks.are_at(@open, sample) }

// Whether none of its histories is read, up to this next sample.
pub spec fn Analysis.is_idle_until(self, sample: Sample) -> Bool {
  tracks.are_idle_until(@open, sample)
}

// Whether the replay has just as much unread in each input as the collector has.
pub spec fn Analysis.is_in_step(self) -> Bool {
  every track in @open { track.notes.fair.unread() == track.history.backlog.unread() }
}

// Each sample has to be later than the one before.
pub fn Analysis.add(edit self, sample: Sample) {
  // Nothing is read without a size of turn to replay it with.
  proved require @replay.turn is not none or (@is_idle_until(sample) and @is_in_step())
  claim @replay.turn is not none or @is_in_step()

  // The whole replay has one size of turn.
  claim @replay.turn == old @replay.turn

  // Once the collector has caught up on every scored input, fair turns are behind on none of them.
  claim if are_caught_up(@open) {
    every track in @open { not track.notes.is_scored or track.notes.fair.unread() == 0 }
  }

  // Every input is followed, and its replay has had all its arrivals.
  claim @is_at(sample)
  claim every track in @open { track.notes.fair.end == track.history.backlog.end }

  // Unless a history goes on, its waits, stays and replay all start afresh.
  claim every track in @open {
    begins_in(track, sample, (old @times).size)
      or any earlier in old @open { follows(track, earlier, sample) }
  }

  // It goes on if any descriptor continues it, unless that one continues another history too.
  claim every earlier in old @open {
    every descriptor, _ in sample.readings {
      if earlier.goes_on_in(sample, descriptor) {
        any track in @open, source in old @open {
          follows(track, source, sample)
            and (source.notes.place == earlier.notes.place
              or track.history.descriptor == descriptor)
        }
      }
    }
  }

  // A history that ends is added to its row as it was before the cut.
  claim @totals.only_adds(old @totals, old @open)

  // The scores only see histories that go on, and are scored.
  claim before Scores.add(_, interval) {
    every input in interval {
      any track in old @open { track.notes.is_scored and track.did(input, sample) }
    }
  }

  @times.push(sample.at)
  if sample.is_blurred { @blurred_samples += 1 }

  ended = tracks.follow_files(edit @open, sample)
  spec moved = @open
  @totals.add_ended(ended)
  interval = tracks.continue_histories(edit @open, sample)
  tracks.follow_stays(edit @open, interval)
  @scores.add(@evidence(interval))
  @stalls.add(sample.at, @open, interval)
  @replay.advance(edit @open, sample, interval, @unscored)
  replay.time_lags(edit @open, @times)

  // Each history that went on is still where `follow_files` put it.
  prove every i, track in moved {
    @open[i].history.descriptor == track.history.descriptor and every source in old @open {
      if track.is_moved(source) { follows(@open[i], source, sample) }
    }
  }

  @begin_histories(sample, ended)
}

fn Analysis.begin_histories(edit self, sample: Sample, ended: [Track<Replayed>]) {
  proved require every track in @open { sample.readings.has(track.history.descriptor) }
  proved require replay.have_left(ended, @open)
  claim @totals.only_adds(old @totals, [])
  claim every descriptor, _ in sample.readings { tracks.has_track(@open, descriptor) }
  claim every track in old @open { @open.has(track) }
  claim every track in @open {
    (old @open).has(track) or begins_in(track, sample, @times.size - 1)
  }

  claim are_caught_up(@open) == replay.has_caught_up(old @open, sample, @unscored)

  begun = tracks.new_histories(@open, sample)
  if begun.is_empty() { return }
  @totals.count_bytes_once(begun)
  replay.begin(edit @open, begun, ended, @times.size - 1, @unscored)
}

// The part of the interval that the habits are judged by.
fn Analysis.evidence(self, interval: [Activity]) -> List<Activity> {
  claim every input in result {
    any i in 0..min(interval.size, @open.size) { interval[i] == input and @open[i].notes.is_scored }
  }

  var scored = List<Activity>()
  scored.reserve(interval.size)
  for at, input in interval {
    if @open[at].notes.is_scored { scored.push(input) }
  }

  scored
}

// The report's rows, in order of descriptor.
pub fn Analysis.rows(self) -> List<Row> {
  // Histories share a row, but their waits are never joined.
  claim every row in result { @totals.has_wait(row, @open) }

  @totals.rows(@open)
}
