// Compares the analysis with a slow model, on nights when files are cut and moved. The model first
// splits the whole watch into histories, and then never looks outside one.
import random
import ./habits { Habit }
import ./report
import ./rows { Row }
import ./sample { Reading, Sample }
import ./script { analyzed, night_of, renamed, with_settings }
import ./telescope { Event, each_night_of_cuts, samples_of }
import ./waits { Ending, RowNumber, Wait }

// One history, whose readings begin at the sample `first`. Samples are a second apart.
data Run {
  place: (Int, Int),  // in fair turns
  first: Int,
  readings: List<Reading>,
  descriptors: List<Int>,     // one for each reading
  fair_positions: List<Int>,  // the same
}

fn Run.last(self) -> Int { @first + @readings.size - 1 }
fn Run.is_in(self, at: Int) -> Bool { @first <= at <= @last() }
fn Run.latest(self) -> Reading { @readings[@readings.size - 1] }
fn Run.descriptor(self, at: Int) -> Int { @descriptors[at - @first] }
fn Run.position(self, at: Int) -> Int { @readings[at - @first].position }
fn Run.end(self, at: Int) -> Int { max(@position(at), @readings[at - @first].size) }
fn Run.unread(self, at: Int) -> Int { @end(at) - @position(at) }

// An interval has the number of the sample that begins it.
fn Run.spans(self, at: Int) -> Bool { @first <= at < @last() }
fn Run.read(self, at: Int) -> Int { @position(at + 1) - @position(at) }
fn Run.is_never_empty(self, at: Int) -> Bool { @position(at + 1) < @end(at) }

// The histories in order of time.
fn runs_of(samples: [Sample]) -> List<Run> {
  var runs = List<Run>()
  for at, sample in samples {
    for descriptor, now in sample.readings {
      if edit runs.first_where(run => run.last() == at - 1 and goes_on(run.latest(), now))
          is some(run) {
        run.readings.push(now)
        run.descriptors.push(descriptor)
      } else {
        runs.push(Run {
          place: (descriptor, 0),
          first: at,
          readings: [now],
          descriptors: [descriptor],
          fair_positions: [now.position],
        })
      }
    }
  }

  for i in 0..runs.size { runs[i].place = place_after(runs[..i], runs[i]) }
  runs
}

fn goes_on(before: Reading, now: Reading) -> Bool {
  before.file == now.file and before.size <= now.size and before.position <= now.position
}

fn place_after(earlier: [Run], new: Run) -> (Int, Int) {
  (at, descriptor) = (new.first - 1, new.descriptors[0])
  open = earlier.filter(run => run.is_in(at))
  if open.first_where(run => run.last() == at and run.descriptor(at) == descriptor) is some(cut) {
    return cut.place
  }

  var place = (descriptor, 0)
  while open.any(run => run.place == place) { place.1 -= 1 }
  place
}

// Whether its descriptor was the lower all through the interval, whenever in it either one moved.
fn Run.is_below(self, other: Run, at: Int) -> Bool {
  [at, at + 1].all(mine => [at, at + 1].all(its => @descriptor(mine) < other.descriptor(its)))
}

// Whether it was read before this interval, and can't have been emptied since.
fn Run.is_unfinished(self, now: Int) -> Bool {
  for at in reverse @first..now {
    if not @is_never_empty(at) { return false }
    if @read(at) > 0 { return true }
  }

  false
}

// Whether two of the samples show its input with a different size or position.
fn Run.is_scored(self, runs: [Run]) -> Bool {
  first = @readings[0]
  runs.any(run => run.readings.any(now => {
    now.name == first.name and (now.position != first.position or now.size != first.size)
  }))
}

// long_turns.tests has the model of taking turns.
fn counts_against(habit: Habit, runs: [Run], at: Int) -> Bool {
  open = runs.filter(run => run.spans(at))
  for chosen in open.filter(run => run.read(at) > 0) {
    for other in open.filter(run => run.place != chosen.place and run.is_never_empty(at)) {
      is_against = match habit {
        :turns => panic("it isn't modeled here")
        :drain => other.is_unfinished(at) or (other.read(at) > 0 and chosen.is_never_empty(at))
        :first => other.is_below(chosen, at)
        :last => chosen.is_below(other, at)
        :fullest =>
          other.end(at) - other.position(at + 1) > chosen.end(at + 1) - chosen.position(at)
      }

      if is_against { return true }
    }
  }

  false
}

// The smallest read in the whole watch that left bytes behind, or else the largest read.
fn inferred_turn(runs: [Run]) -> Int? {
  var reads = List<Int>(), full_reads = List<Int>()
  for run in runs {
    for at in run.first..run.last() {
      if run.read(at) > 0 { reads.push(run.read(at)) }
      if run.read(at) > 0 and run.is_never_empty(at) { full_reads.push(run.read(at)) }
    }
  }

  full_reads.min() else reads.max()
}

// Deals out the collector's reads a byte at a time, in turns of `chosen_turn` or the inferred size.
fn replay(edit runs: [Run], intervals: Int, chosen_turn: Int?) {
  size = chosen_turn else inferred_turn(runs)
  scored = runs.filter(run => run.is_scored(runs))
  var current = (-1, 0), left_in_turn = 0
  for at in 0..intervals {
    var open = List<Int>(), budget = 0
    for i, edit run in runs {
      if not run.spans(at) { continue }
      open.push(i)
      run.fair_positions.push(run.fair_positions[at - run.first])
      budget += run.read(at)
    }

    open.sort_by(i => runs[i].place)
    turn = size else continue
    has_caught_up = scored.all(run => not run.is_in(at + 1) or run.unread(at + 1) == 0)
    while has_caught_up or budget > 0 {
      ready = open.filter(i => runs[i].fair_position(at + 1) < runs[i].end(at + 1))
      next = ready.first_where(i => runs[i].place == current and left_in_turn > 0)
        else ready.first_where(i => runs[i].place > current)
        else ready.first()
        else break

      edit run = runs[next]
      is_resumed = run.place == current and left_in_turn > 0
      left_in_turn = (if is_resumed { left_in_turn } else { turn }) - 1
      current = run.place
      run.fair_positions[at + 1 - run.first] += 1
      if run.fair_position(at + 1) == run.end(at + 1) { left_in_turn = 0 }
      budget -= 1
    }
  }
}

fn Run.fair_position(self, at: Int) -> Int { @fair_positions[at - @first] }

// The longest wait and lag, by a search of every pair of samples.
fn Run.delays(self, positions: [Int]) -> (Duration, Duration) {
  var wait = 0, lag = 0
  for i in 0..positions.size {
    for j in i..positions.size {
      if positions[j] >= @end(@first + i) { break }
      lag = max(lag, j - i)
      if positions[j] == positions[i] { wait = max(wait, j - i) }
    }
  }

  (wait * 1s, lag * 1s)
}

fn Run.is_past_end(self) -> Bool { @position(@last()) > @latest().size }

// How many began when the collector went back in a truncated file, and nothing else happened to it.
fn late_rewinds(runs: [Run]) -> Int {
  var count = 0
  for i in 1..runs.size {
    (before, now) = (runs[i - 1].latest(), runs[i].readings[0])
    is_same_content = now.file == before.file and now.size >= before.size
    if runs[i - 1].is_past_end() and is_same_content and now.position < before.position {
      count += 1
    }
  }

  count
}

// What each had left, unless the next is of the same file and no smaller.
fn unread_in(runs: [Run]) -> Int {
  var total = 0
  for i, run in runs {
    is_found_again = runs.get(i + 1) is some(next)
      and next.readings[0].file == run.latest().file
      and next.readings[0].size >= run.latest().size
    if not is_found_again { total += run.unread(run.last()) }
  }

  total
}

fn row_of(runs: [Run]) -> Row {
  real = runs.map(run => run.delays(run.readings.map(reading => reading.position)))
  fair = runs.map(run => run.delays(run.fair_positions))
  latest = runs[runs.size - 1]
  Row {
    name: latest.readings[0].name,
    descriptor: latest.descriptor(latest.last()),
    histories: runs.size - late_rewinds(runs),
    read: runs.sum(run => run.position(run.last()) - run.position(run.first)),
    unread: unread_in(runs),
    longest_wait: real.map(delays => delays.0).max() else 0s,
    longest_lag: real.map(delays => delays.1).max() else 0s,
    longest_fair_wait: fair.map(delays => delays.0).max() else 0s,
    longest_fair_lag: fair.map(delays => delays.1).max() else 0s,
    first: runs[0].readings[0],
    latest: latest.latest(),
  }
}

test "no evidence reaches across a cut" (followed: Habit, seed: Int) {
  samples = samples_of(followed, each_night_of_cuts(seed))
  (scores, runs) = (analyzed(samples).scores, runs_of(samples))
  scored = runs.filter(run => run.is_scored(runs))
  for habit in Habit.all.filter(habit => habit != :turns) {
    var against = 0
    for at in 0..samples.size - 1 {
      if counts_against(habit, scored, at) { against += 1 }
    }

    expect scores.telling - scores.explained_by(habit) == against
  }
}

test "each row adds up its histories, real and replayed" (followed: Habit, seed: Int) {
  plain = samples_of(followed, each_night_of_cuts(seed))
  samples = if each(false, true) { with_settings(plain, seed) } else { plain }
  turn = each(none, some(7), some(30))
  var runs = runs_of(samples)
  replay(edit runs, samples.size - 1, turn)
  analysis = analyzed(samples, turn)
  expect analysis.replay.turn == (turn else inferred_turn(runs))
  rows = runs.group_by(run => copy run.latest().name).map((_, group) => row_of(group))
  expect analysis.rows() == rows.sorted_by(row => (row.descriptor, row.name[..]))
}

// The longest stretch with no read, and those who waited all through it, by a search of every pair
// of samples.
fn longest_stall(runs: [Run], samples: Int) -> (Int, List<Text>) {
  var longest = 0, names = List<Text>()
  for start in 0..samples {
    for end in start + 1..samples {
      if runs.any(run => run.spans(end - 1) and run.read(end - 1) > 0) { break }
      waiting = runs.filter(run => run.is_in(start) and run.is_in(end) and run.unread(start) > 0)
      if not waiting.is_empty() and end - start > longest {
        (longest, names) = (end - start, waiting.map(run => copy run.latest().name))
      }
    }
  }

  (longest, names)
}

test "the longest stall has a line, if it's long enough" (followed: Habit, seed: Int) {
  var rng = random.new(seed), events = List<Event>()
  for event in each_night_of_cuts(seed)[..60] {
    if rng.below(12) == 0 { events += List.filled(rng.below(7), Event.sample) }
    events.push(event)
  }

  samples = samples_of(followed, events)
  analysis = analyzed(samples, each(none, some(200)))
  (length, names) = longest_stall(runs_of(samples), samples.size)
  rows = analysis.rows()
  named = rows.filter(row => names.has(row.name)).map(row => row.name.trim_prefix("/data/"))

  text = report.render(analysis)
  last_line = try text.lines().last()
  if length > 4 and rows.all(row => 2s * length > row.longest_fair_wait) {
    expect last_line
      == "The collector read nothing for {length}.000s while {named.join(", ")} waited."
  } else {
    expect last_line.starts_with("Left waiting far longer: ")
  }
}

fn Run.name(self) -> Text { @readings[0].name }

// A night on which samples come unevenly, and files may share a name or change theirs.
fn uneven_night(followed: Habit, seed: Int) -> List<Sample> {
  var samples = samples_of(followed, each_night_of_cuts(seed)), rng = random.new(seed), at = 0s
  var names = List.filled_by(4, _ => rng.below(4))
  for edit sample in samples {
    at += [1s, 1s, 2s, 1500us][rng.below(4)]
    sample.at = at
    if rng.below(10) == 0 { names[rng.below(4)] = rng.below(4) }
    sample = renamed([sample], names.map(name => "/data/{name}"))[0]
  }

  samples
}

// The first and last samples of each wait, by a search of every pair.
fn Run.waits(self) -> List<(Int, Int)> {
  var found = List<(Int, Int)>()
  for start in @first..@last() {
    for end in start + 1..=@last() {
      if not @waits_through(start, end) { break }
      if not @waits_through(start - 1, end) and not @waits_through(start, end + 1) {
        found.push((start, end))
      }
    }
  }

  found
}

fn Run.waits_through(self, start: Int, end: Int) -> Bool {
  @is_in(start) and @is_in(end) and @unread(start) > 0 and @position(start) == @position(end)
}

fn longest_pause(samples: [Sample], runs: [Run], start: Int, end: Int) -> Duration {
  var longest = 0s
  for first in start..end {
    for at in first..end {
      if runs.any(run => run.spans(at) and run.read(at) > 0) { break }
      longest = max(longest, samples[at + 1].at - samples[first].at)
    }
  }

  longest
}

// What the other histories of each row read between two samples.
fn read_meanwhile(names: [Text], runs: [Run], waiting: Int, start: Int, end: Int) -> List<Int> {
  var bytes = List.filled(names.size, 0)
  for i, run in runs {
    (first, last) = (max(start, run.first), min(end, run.last()))
    row = names.find(run.name()) else panic("every history has a row")
    if i != waiting and first < last { bytes[row] += run.position(last) - run.position(first) }
  }

  bytes
}

// The row's waits in the order that they're listed, and what each row read during all of them.
fn waits_of(name: Str, names: [Text], samples: [Sample]) -> (List<Wait>, Map<RowNumber, i128>) {
  runs = runs_of(samples)
  var found = List<Wait>(), meanwhile = Map<RowNumber, i128>()
  for i, run in runs {
    if run.name() != name { continue }
    for (start, end) in run.waits() {
      ending: Ending = if end == samples.size - 1 {
        :still_waiting
      } else if end == run.last() {
        :history_ended
      } else {
        :read
      }

      bytes = read_meanwhile(names, runs, i, start, end)
      var most_read = List<RowNumber>()
      for row, read in bytes {
        if read == 0 { continue }
        meanwhile.get_or_insert(row, 0) += read
        if bytes.all(other => other <= read) { most_read.push(row) }
      }

      found.push(Wait {
        from: samples[start].at,
        length: samples[end].at - samples[start].at,
        longest_pause: longest_pause(samples, runs, start, end),
        ending,
        most_read,
        most_bytes: bytes.max() else 0,
      })
    }
  }

  (found.sorted_by(wait => (-wait.length, wait.from, wait.ending != :read)), meanwhile)
}

test "a row's waits are those of all its histories" (followed: Habit, seed: Int) {
  samples = uneven_night(followed, seed)
  night = night_of(samples)
  names = night.survey().names()
  for row, name in names {
    (expected, meanwhile) = waits_of(name, names, samples)
    for top in [1, 3, 1000] {
      found = night.waits(names, row, top)
      expect found.listed == expected.first_items(top)
      expect found.count == expected.size and found.meanwhile == meanwhile
      expect found.total.micros() == expected.sum(wait => wait.length.micros())
    }
  }
}

test "why and the report have the same rows and longest waits" (followed: Habit, seed: Int) {
  night = night_of(uneven_night(followed, seed))
  (analysis, names) = (night.analysis(), night.survey().names())
  rows = analysis.rows().sorted_by(row => row.name[..])
  expect names == rows.map(row => copy row.name)
  for at, row in rows {
    found = night.waits(names, at, top: 1)
    expect (found.listed.first()?.length else 0s) == row.longest_wait
    expect found.elapsed == analysis.elapsed()
  }
}
