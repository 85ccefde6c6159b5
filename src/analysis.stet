// Takes samples one at a time, and keeps the scores and each row's totals.
import ./arrivals { Arrivals }
import ./backlog { Backlog }
import ./fair { Place, Queue, Rotation, TurnSize }
import ./habits { Scores }
import ./history { Activity }
import ./sample { Descriptor, Reading, Sample }
import ./stall { Stalls }
import ./tracks { Track }

// What the same arrivals as an open history's would have come to in fair turns.
data Replay { fair: Backlog, arrivals: Arrivals, place: Place, is_scored: Bool }

// Whether it's made from the sample of this number, and from nothing that came before.
spec fn begins_in(track: Track<Replay>, sample: Sample, number: Int) -> Bool {
  tracks.begins_in(track.history, sample)
    and track.notes.fair == track.history.backlog
    and track.notes.arrivals == Arrivals.new(number, track.history.backlog.end)
}

// Whether it's the earlier track a sample later, with the same place in fair turns.
spec fn follows(track: Track<Replay>, earlier: Track<Replay>, sample: Sample) -> Bool {
  track.follows(earlier, sample) and track.notes.place == earlier.notes.place
}

// Whether the places are all different, and no track has one of them.
spec fn are_free(places: Map<Descriptor, Place>, open: [Track<Replay>]) -> Bool {
  every descriptor, place in places {
    (every track in open { track.notes.place != place })
      and every other, other_place in places { other == descriptor or other_place != place }
  }
}

// Whether the collector has left nothing unread in any that's scored.
spec fn are_caught_up(open: [Track<Replay>]) -> Bool {
  every track in open {
    not track.notes.is_scored or track.history.backlog.unread() == 0
  }
}

// All the histories that had the same file name.
pub data Row {
  name: Text,
  descriptor: Descriptor,  // the latest
  histories: Size,
  read: i128,
  unread: i128,  // what each of its histories had left, unless the next still had those bytes
  longest_wait: Duration,
  longest_lag: Duration,
  longest_fair_wait: Duration,
  longest_fair_lag: Duration,
  first: Reading,
  latest: Reading,
}

fn Row.of(track: Track<Replay>) -> Row {
  history = track.history
  Row {
    name: history.latest.name,
    descriptor: history.descriptor,
    histories: 1,
    read: history.bytes_read(),
    unread: history.backlog.unread(),
    longest_wait: history.backlog.longest_wait,
    longest_lag: track.notes.arrivals.real.longest,
    longest_fair_wait: track.notes.fair.longest_wait,
    longest_fair_lag: track.notes.arrivals.fair.longest,
    first: history.first,
    latest: history.latest,
  }
}

fn Row.followed_by(self, later: Row) -> Row {
  Row {
    ..later,
    // A collector takes a moment to notice a truncation and go back, and that's all one event.
    histories: if later.first.is_late_rewind(@latest) {
      @histories
    } else {
      @histories + later.histories
    },
    first: @first,
    read: @read + later.read,
    unread: @unread + later.unread,
    longest_wait: max(@longest_wait, later.longest_wait),
    longest_lag: max(@longest_lag, later.longest_lag),
    longest_fair_wait: max(@longest_fair_wait, later.longest_fair_wait),
    longest_fair_lag: max(@longest_fair_lag, later.longest_fair_lag),
  }
}

// Whether a row's longest wait is that of one history: an open one, or the longest that has ended.
spec fn is_one_wait(
  name: Text,
  wait: Duration,
  ended: Map<Text, Row>,
  open: [Track<Replay>],
) -> Bool {
  (ended.get(name) is some(row) and row.longest_wait == wait) or any track in open {
    track.history.latest.name == name and track.history.backlog.longest_wait == wait
  }
}

fn add_row(edit totals: Map<Text, Row>, next: Row) {
  merged = if totals.get(next.name) is some(earlier) { earlier.followed_by(next) } else { next }
  totals[next.name] = merged
}

pub type Analysis {
  pub readonly turn: TurnSize?,  // how much a fair turn reads. It's only none if nothing is read.
  pub readonly unscored: Set<Text>,  // the inputs that count against no habit
  pub readonly blurred_samples: Size = 0,
  pub readonly scores: Scores = Scores.new(),
  pub readonly stalls: Stalls = Stalls.new(),
  times: List<Duration> = [],  // of each sample
  open: List<Track<Replay>> = [],
  ended: Map<Text, Row> = Map(),
  // By name, the last readings of the histories that have ended since one began.
  unfollowed: Map<Text, List<Reading>> = Map(),
  rotation: Rotation = Rotation.new(),
}
  claim every i in 0..@open.size, j in 0..@open.size {
    if i < j { @open[i].notes.place < @open[j].notes.place }
  }
  claim tracks.are_distinct(@open)
  claim every name, row in @ended { row.name == name }

pub fn Analysis.new(turn: TurnSize?, take unscored: Set<Text> = Set()) -> Analysis {
  Analysis { turn, unscored }
}

pub fn Analysis.samples(self) -> Size { @times.size }

// The time from the first sample to the last.
pub fn Analysis.elapsed(self) -> Duration {
  if @times.is_empty() { 0s } else { @times[@times.size - 1] - @times[0] }
}

// Whether its open histories are those of the sample, as that shows them.
pub spec fn Analysis.is_at(self, sample: Sample) -> Bool { tracks.are_at(@open, sample) }

// Whether none of its histories is read, up to this next sample.
pub spec fn Analysis.is_idle_until(self, sample: Sample) -> Bool {
  tracks.are_idle_until(@open, sample)
}

// Whether the replay has just as much unread in each input as the collector has.
pub spec fn Analysis.is_in_step(self) -> Bool {
  every track in @open { track.notes.fair.unread() == track.history.backlog.unread() }
}

// Each sample has to be later than the one before.
pub fn Analysis.add(edit self, sample: Sample) {
  // Nothing is read without a size of turn to replay it with.
  proved require @turn is not none or (@is_idle_until(sample) and @is_in_step())
  claim @turn is not none or @is_in_step()

  // The whole replay has one size of turn.
  claim @turn == old @turn

  // Once the collector has caught up on every scored input, fair turns are behind on none of them.
  claim if are_caught_up(@open) {
    every track in @open { not track.notes.is_scored or track.notes.fair.unread() == 0 }
  }

  // Every input is followed, and its replay has had all its arrivals.
  claim @is_at(sample)
  claim every track in @open { track.notes.fair.end == track.history.backlog.end }

  // Unless a history goes on, its waits, stays and replay all start afresh.
  claim every track in @open {
    begins_in(track, sample, (old @times).size)
      or any earlier in old @open { follows(track, earlier, sample) }
  }

  // It goes on if any descriptor continues it, unless that one continues another history too.
  claim every earlier in old @open {
    every descriptor, _ in sample.readings {
      if earlier.goes_on_in(sample, descriptor) {
        any track in @open, source in old @open {
          follows(track, source, sample)
            and (source.notes.place == earlier.notes.place
              or track.history.descriptor == descriptor)
        }
      }
    }
  }

  // A history that ends is added to its row as it was before the cut.
  claim every name, row in @ended { is_one_wait(name, row.longest_wait, old @ended, old @open) }

  // The scores only see histories that go on, and are scored.
  claim before Scores.add(_, interval) {
    every input in interval {
      any track in old @open { track.notes.is_scored and track.did(input, sample) }
    }
  }

  @times.push(sample.at)
  if sample.is_blurred { @blurred_samples += 1 }

  vacated = @end_histories(sample)
  interval = tracks.continue_histories(edit @open, sample)
  @follow_stays(interval)
  @scores.add(@evidence(interval))
  @stalls.add(sample.at, @open, interval)
  @replay_fairly(sample, interval)
  @time_lags()
  @begin_histories(sample, vacated)
}

// Adds the histories that end to their rows. Returns the places that they had in fair turns, by
// their last descriptor.
fn Analysis.end_histories(edit self, sample: Sample) -> Map<Descriptor, Place> {
  claim every name, row in @ended { is_one_wait(name, row.longest_wait, old @ended, old @open) }
  claim are_free(result, @open)

  var vacated = Map<Descriptor, Place>()
  for track in tracks.follow_files(edit @open, sample) {
    vacated[track.history.descriptor] = track.notes.place
    @unfollowed.get_or_insert(track.history.latest.name, []).push(track.history.latest)
    add_row(edit @ended, Row.of(track))
  }

  vacated
}

// Only the scores need stays, so the other followers of histories leave this out.
fn Analysis.follow_stays(edit self, interval: [Activity]) {
  read = interval.sum(input => i128(input.read))
  for at, input in interval { @open[at].history.follow_stay(input, read - input.read) }
}

// The part of the interval that the habits are judged by.
fn Analysis.evidence(self, interval: [Activity]) -> List<Activity> {
  claim every input in result {
    any i in 0..min(interval.size, @open.size) { interval[i] == input and @open[i].notes.is_scored }
  }

  var scored = List<Activity>()
  scored.reserve(interval.size)
  for at, input in interval {
    if @open[at].notes.is_scored { scored.push(input) }
  }

  scored
}

spec fn fairly_unread(open: [Track<Replay>]) -> Int {
  open.sum(track => track.notes.fair.end - track.notes.fair.position)
}

// Comes before `begin_histories`. A history that goes on is scored by the name that it began with,
// whatever the sample calls it.
fn Analysis.has_caught_up(self, sample: Sample) -> Bool {
  @open.all(track => not track.notes.is_scored or track.history.backlog.unread() == 0)
    and sample.readings.all((descriptor, now) => {
      now.end() == now.position
        or @unscored.has(now.name)
        or @open.any(track => track.history.descriptor == descriptor)
    })
}

fn Analysis.replay_fairly(edit self, sample: Sample, interval: [Activity]) {
  proved require interval.size == @open.size
  proved require @turn is not none or every input in interval { input.read == 0 }

  claim @open.size == (old @open).size
  claim every i in 0..@open.size {
    (before, now) = ((old @open)[i], @open[i])
    identical(now, Track { ..before, notes: Replay { ..before.notes, fair: now.notes.fair } })
  }

  // It gets the same arrivals, and reads as much as the collector did, if it has that much. It only
  // reads more if the sample shows nothing unread in any scored input, even one that begins there.
  claim every track in @open { track.notes.fair.end == track.history.backlog.end }
  claim if @turn is not none and (old self).has_caught_up(sample) {
    every track in @open { track.notes.fair.unread() == 0 }
  } else {
    fairly_unread(@open) == max(
      fairly_unread(old @open)
        + interval.sum(input => input.arrived)
        - interval.sum(input => input.read),
      0,
    )
  }

  // Without a size of turn, it reads nothing.
  claim if @turn is none {
    every i in 0..@open.size {
      @open[i].notes.fair.unread() == (old @open)[i].notes.fair.unread() + interval[i].arrived
    }
  }

  // While an input waits in the replay, whatever another gets comes out of a lead of one turn.
  claim every w in 0..@open.size, r in 0..@open.size {
    (waiting, rival) = (@open[w].notes.place, @open[r].notes.place)
    if @turn is some(turn)
        and 0
          < @open[w].notes.fair.unread()
          == (old @open)[w].notes.fair.unread() + interval[w].arrived {
      (old @open)[r].notes.fair.unread() + interval[r].arrived - @open[r].notes.fair.unread()
        <= (old @rotation).lead(rival, waiting, turn) - @rotation.lead(rival, waiting, turn)
    }
  }

  var queues = List.filled_by(interval.size, i => {
    Queue {
      place: @open[i].notes.place,
      unread: @open[i].notes.fair.unread() + interval[i].arrived,
    }
  })

  // The largest budget is enough to empty them all.
  prove queues.sum(queue => queue.unread) <= queues.size * Int.max_value()

  // A collector that has caught up has time to spare, which its reads don't show. That matters once
  // the replay has spent reads on bytes that the collector never reads, in an input that isn't
  // scored or a history that has ended. It would otherwise never get the budget to finish the rest.
  read = interval.sum(input => i128(input.read))
  budget = if @has_caught_up(sample) { i128.max_value() } else { read }
  if @turn is some(turn) { @rotation.serve(edit queues, budget, turn) }

  for i, queue in queues {
    end = @open[i].history.backlog.end
    @open[i].notes.fair.advance(sample.at, end - queue.unread, end)
  }

  proof sums_agree(queues, @open)
}

proof fn sums_agree(queues: [Queue], open: [Track<Replay>]) {
  require queues.size == open.size
  require every i in 0..queues.size {
    queues[i].unread == open[i].notes.fair.end - open[i].notes.fair.position
  }

  claim queues.sum(queue => queue.unread) == fairly_unread(open)

  last = queues.size - 1
  if last >= 0 { sums_agree(queues[..last], open[..last]) }
}

fn Analysis.time_lags(edit self) {
  claim @open.size == (old @open).size
  claim every i in 0..@open.size {
    (before, now) = ((old @open)[i], @open[i])
    identical(now, Track {
      ..before,
      notes: Replay { ..before.notes, arrivals: now.notes.arrivals },
    })
  }

  for edit track in @open {
    (end, position) = (track.history.backlog.end, track.history.backlog.position)
    track.notes.arrivals.advance(@times, end, position, track.notes.fair.position)
  }
}

fn Analysis.begin_histories(edit self, sample: Sample, vacated: Map<Descriptor, Place>) {
  proved require every track in @open { sample.readings.has(track.history.descriptor) }
  proved require are_free(vacated, @open)
  claim every name, row in @ended { (old @ended).get(name)?.longest_wait == row.longest_wait }
  claim every descriptor, _ in sample.readings { tracks.has_track(@open, descriptor) }
  claim every track in old @open { @open.has(track) }
  claim every track in @open {
    (old @open).has(track) or begins_in(track, sample, @times.size - 1)
  }

  claim are_caught_up(@open) == (old self).has_caught_up(sample)

  begun = tracks.new_histories(@open, sample)
  if begun.is_empty() { return }

  @count_bytes_once(begun.map(history => copy history.first))
  taken = Set.of(@open.map(track => track.notes.place) + vacated.values())
  for history in take begun {
    replay = Replay {
      fair: history.backlog,
      arrivals: Arrivals.new(@times.size - 1, history.backlog.end),
      place: vacated.get(history.descriptor) else free_place(history.descriptor, taken),
      is_scored: not @unscored.has(history.first.name),
    }

    @open.push(Track { history, notes: replay })
  }

  @open.sort_by(track => track.notes.place)
}

fn free_place(descriptor: Descriptor, taken: Set<Place>) -> Place {
  claim result.descriptor == descriptor and not taken.has(result)

  var place = Place { descriptor }
  while taken.has(place) { place.rank -= 1 }
  place
}

// Takes off a row's total what a history had left, if the next one has those bytes to read.
fn Analysis.count_bytes_once(edit self, begun: [Reading]) {
  claim every name, row in @ended { (old @ended).get(name)?.longest_wait == row.longest_wait }

  for first in begun {
    for last in @unfollowed.swap_remove(first.name) else [] {
      if begun.any(next => next.name == last.name and next.has_bytes_of(last)) {
        @ended[last.name].unread -= last.end() - last.position
      }
    }
  }
}

// Every row that was seen, in order of descriptor.
pub fn Analysis.rows(self) -> List<Row> {
  // Histories share a row, but their waits are never joined.
  claim every row in result { is_one_wait(row.name, row.longest_wait, @ended, @open) }

  var totals = copy @ended
  for track in @open {
    invariant every name, row in totals {
      row.name == name and is_one_wait(name, row.longest_wait, @ended, @open)
    }

    add_row(edit totals, Row.of(track))
  }

  totals.values().sorted_by(row => (row.descriptor, row.name[..]))
}
