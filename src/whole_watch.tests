// Compares the analysis with a slow model, on nights when files are cut. The model first splits the
// whole watch into histories, and then never looks outside one.
import ./analysis { Instrument }
import ./habits { Habit }
import ./sample { Reading, Sample }
import ./script { analyzed }
import ./telescope { random_events_with_cuts, samples_of }

// One history, whose readings begin at the sample `first`. Samples are a second apart.
data Run {
  descriptor: Int,
  first: Int,
  readings: List<Reading>,
  fair_positions: List<Int>,  // one for each reading
}

fn Run.last(self) -> Int { @first + @readings.size - 1 }
fn Run.is_in(self, at: Int) -> Bool { @first <= at <= @last() }
fn Run.position(self, at: Int) -> Int { @readings[at - @first].position }
fn Run.end(self, at: Int) -> Int { max(@position(at), @readings[at - @first].size) }
fn Run.unread(self, at: Int) -> Int { @end(at) - @position(at) }

// An interval has the number of the sample that begins it.
fn Run.spans(self, at: Int) -> Bool { @first <= at < @last() }
fn Run.read(self, at: Int) -> Int { @position(at + 1) - @position(at) }
fn Run.is_never_empty(self, at: Int) -> Bool { @position(at + 1) < @end(at) }

// The histories in order of descriptor, and then of time.
fn runs_of(samples: [Sample]) -> List<Run> {
  var runs = List<Run>()
  for descriptor in 3..7 {
    for at, sample in samples {
      now = sample.readings.get(descriptor) else continue
      if at > 0
          and samples[at - 1].readings.get(descriptor) is some(before)
          and before.file == now.file
          and before.size <= now.size
          and before.position <= now.position {
        runs[runs.size - 1].readings.push(now)
      } else {
        runs.push(Run { descriptor, first: at, readings: [now], fair_positions: [now.position] })
      }
    }
  }

  runs
}

// Whether it was read before this interval, and can't have been emptied since.
fn Run.is_unfinished(self, now: Int) -> Bool {
  for at in reverse @first..now {
    if not @is_never_empty(at) { return false }
    if @read(at) > 0 { return true }
  }

  false
}

// long_turns.tests has the model of taking turns.
fn counts_against(habit: Habit, runs: [Run], at: Int) -> Bool {
  open = runs.filter(run => run.spans(at))
  for chosen in open.filter(run => run.read(at) > 0) {
    for other in open.filter(
      run => run.descriptor != chosen.descriptor and run.is_never_empty(at)
    ) {
      is_against = match habit {
        :turns => panic("it isn't modeled here")
        :drain => other.is_unfinished(at) or (other.read(at) > 0 and chosen.is_never_empty(at))
        :first => other.descriptor < chosen.descriptor
        :last => other.descriptor > chosen.descriptor
        :fullest =>
          other.end(at) - other.position(at + 1) > chosen.end(at + 1) - chosen.position(at)
      }

      if is_against { return true }
    }
  }

  false
}

// The smallest read in the whole watch that left bytes behind, or else the largest read.
fn inferred_turn(runs: [Run]) -> Int? {
  var reads = List<Int>(), full_reads = List<Int>()
  for run in runs {
    for at in run.first..run.last() {
      if run.read(at) > 0 { reads.push(run.read(at)) }
      if run.read(at) > 0 and run.is_never_empty(at) { full_reads.push(run.read(at)) }
    }
  }

  full_reads.min() else reads.max()
}

// Deals out the collector's reads a byte at a time, in turns of `chosen_turn` or the inferred size.
fn replay(edit runs: [Run], intervals: Int, chosen_turn: Int?) {
  size = chosen_turn else inferred_turn(runs)
  var current = -1, left_in_turn = 0
  for at in 0..intervals {
    var open = List<Int>(), budget = 0
    for i, edit run in runs {
      if not run.spans(at) { continue }
      open.push(i)
      run.fair_positions.push(run.fair_positions[at - run.first])
      budget += run.read(at)
    }

    turn = size else continue
    has_caught_up = runs.all(run => not run.is_in(at + 1) or run.unread(at + 1) == 0)
    while has_caught_up or budget > 0 {
      ready = open.filter(i => runs[i].fair_position(at + 1) < runs[i].end(at + 1))
      next = ready.first_where(i => runs[i].descriptor == current and left_in_turn > 0)
        else ready.first_where(i => runs[i].descriptor > current)
        else ready.first()
        else break

      edit run = runs[next]
      is_resumed = run.descriptor == current and left_in_turn > 0
      left_in_turn = (if is_resumed { left_in_turn } else { turn }) - 1
      current = run.descriptor
      run.fair_positions[at + 1 - run.first] += 1
      if run.fair_position(at + 1) == run.end(at + 1) { left_in_turn = 0 }
      budget -= 1
    }
  }
}

fn Run.fair_position(self, at: Int) -> Int { @fair_positions[at - @first] }

// The longest wait and lag, by a search of every pair of samples.
fn Run.delays(self, positions: [Int]) -> (Duration, Duration) {
  var wait = 0, lag = 0
  for i in 0..positions.size {
    for j in i..positions.size {
      if positions[j] >= @end(@first + i) { break }
      lag = max(lag, j - i)
      if positions[j] == positions[i] { wait = max(wait, j - i) }
    }
  }

  (wait * 1s, lag * 1s)
}

fn Run.is_past_end(self) -> Bool { @position(@last()) > @readings[@readings.size - 1].size }

// How many began when the collector went back in a truncated file, and nothing else happened to it.
fn late_rewinds(runs: [Run]) -> Int {
  var count = 0
  for i in 1..runs.size {
    (before, now) = (runs[i - 1].readings[runs[i - 1].readings.size - 1], runs[i].readings[0])
    is_same_content = now.file == before.file and now.size >= before.size
    if runs[i - 1].is_past_end() and is_same_content and now.position < before.position {
      count += 1
    }
  }

  count
}

fn row_of(runs: [Run]) -> Instrument {
  real = runs.map(run => run.delays(run.readings.map(reading => reading.position)))
  fair = runs.map(run => run.delays(run.fair_positions))
  latest = runs[runs.size - 1]
  Instrument {
    name: latest.readings[0].name,
    descriptor: latest.descriptor,
    histories: runs.size - late_rewinds(runs),
    read: runs.sum(run => run.position(run.last()) - run.position(run.first)),
    unread: runs.sum(run => run.unread(run.last())),
    longest_wait: real.map(delays => delays.0).max() else 0s,
    longest_lag: real.map(delays => delays.1).max() else 0s,
    longest_fair_wait: fair.map(delays => delays.0).max() else 0s,
    longest_fair_lag: fair.map(delays => delays.1).max() else 0s,
    first: runs[0].readings[0],
    latest: latest.readings[latest.readings.size - 1],
  }
}

test "no evidence reaches across a cut" (followed: Habit, seed: Int) {
  samples = samples_of(followed, random_events_with_cuts(seed))
  (scores, runs) = (analyzed(samples).scores, runs_of(samples))
  for habit in Habit.all.filter(habit => habit != :turns) {
    var against = 0
    for at in 0..samples.size - 1 {
      if counts_against(habit, runs, at) { against += 1 }
    }

    expect scores.telling - scores.explained_by(habit) == against
  }
}

test "each row adds up its histories, real and replayed" (followed: Habit, seed: Int) {
  samples = samples_of(followed, random_events_with_cuts(seed))
  turn = each(none, some(7), some(30))
  var runs = runs_of(samples)
  replay(edit runs, samples.size - 1, turn)
  analysis = analyzed(samples, turn)
  expect analysis.turn == (turn else inferred_turn(runs))
  expect analysis.instruments() == runs.chunks_by(run => run.descriptor).map(group => row_of(group))
}
