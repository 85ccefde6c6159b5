import random
import ./collector_model { Collector, Side }
import ./habits { Habit }
import ./long_turns { Watch, random_samples }
import ./sample { Descriptor, Reading }
import ./script { analyzed, reading, renamed, scripted, with_settings }
import ./telescope { Chunk, Event, FindsEmpty, InputNumber, Telescope }
import ./telescope { each_night_of_cuts, random_events, random_events_with_cuts }
import ./telescope { random_events_with_moves, samples_of }

fn interval_up_to(analysis: Analysis, sample: Sample) -> List<Activity> {
  var probe = copy analysis
  _ = tracks.follow_files(edit probe.open, sample)
  interval = tracks.continue_histories(edit probe.open, sample)
  probe.evidence(interval)
}

// Six inputs get bursts that add up to about as much as the collector can read.
fn busy_night(habit: Habit, seed: Int, reads_per_sample: Int) -> Analysis {
  var telescope = Telescope.new(habit, 6), samples = List<Sample>(), rng = random.new(seed)
  for step in 0..1500 {
    if step % reads_per_sample == 0 { samples.push(telescope.sample()) }
    if rng.below(10) == 0 { telescope.write(rng.below(6), 1 + rng.below(200)) }
    telescope.read()
  }

  analyzed(samples)
}

test "the true habit explains everything, wherever the samples fall" (events: List<Event>) {
  habit = each(Habit.all)
  scores = analyzed(samples_of(habit, events)).scores
  expect scores.explained_by(habit) == scores.telling
}

test "the true habit explains everything on a long night of cuts" (seed: Int) {
  habit = each(Habit.all)
  scores = analyzed(samples_of(habit, each_night_of_cuts(seed))).scores
  expect scores.explained_by(habit) == scores.telling
}

test "turns of any length are never blamed, once one has left bytes" (batch: Chunk, seed: Int) {
  var telescope = Telescope.new(:turns, 4, batch, each(FindsEmpty.all))
  scores = analyzed(telescope.watch(random_events(seed))).scores

  // The watch began before the first turn, so whatever rules out draining shows a whole one.
  if scores.explained_by(:drain) < scores.telling {
    expect scores.explained_by(:turns) == scores.telling
  }
}

test "a whole turn at the end clears a watch that began within one" (batch: Chunk, seed: Int) {
  var telescope = Telescope.new(:turns, 4, batch, each(FindsEmpty.all))
  var events = random_events(seed)
  _ = telescope.watch(events[..30])

  for input in 0..4 { events += [:write(input, 45), :write(input, 45), :sample] }
  events += List.filled(11, Event.read_and_sample)
  scores = analyzed(telescope.watch(events[30..])).scores
  expect scores.explained_by(:turns) == scores.telling
}

test "a whole turn clears a night of cuts, before it or after" (batch: Chunk, seed: Int) {
  var telescope = Telescope.new(:turns, 4, batch, each(FindsEmpty.all))
  var whole_turn = List<Event>()
  for input in 0..4 {
    whole_turn += [:cut(input, :replace), :write(input, 45), :sample]
  }

  whole_turn += List.filled(11, Event.read_and_sample)

  cuts = each_night_of_cuts(seed)
  events = if each(true, false) { whole_turn + cuts } else { cuts + whole_turn }
  scores = analyzed(telescope.watch(events)).scores
  expect scores.explained_by(:turns) == scores.telling
}

test "a file that keeps refilling doesn't hide turns" (batch: Chunk, seed: Int) {
  var telescope = Telescope.new(:turns, 4, batch, each(FindsEmpty.all)), rng = random.new(seed)

  // The last input has enough for a whole turn, and one of the others gets a trickle.
  var events: List<Event> = [:write(3, 45), :write(3, 45), :write(0, 45), :sample]
  busy = rng.below(3)
  for _ in 0..60 {
    if rng.below(4) > 0 { events.push(:write(busy, 1 + rng.below(10))) }
    events.push(:read_and_sample)
  }

  scores = analyzed(telescope.watch(events)).scores
  expect scores.explained_by(:drain) < scores.telling
  expect scores.explained_by(:turns) == scores.telling
}

// The proofs about the model would say little if its habits allowed few reads, or if the analysis
// made something else of its samples. Its two inputs are the middle ones of four.
test "the proved model allows each simulated collector, and sees it as the analysis does" (
  batch: Chunk,
  seed: Int,
) {
  habit = each(Habit.all)
  var telescope = Telescope.new(habit, 4, batch, each(FindsEmpty.all))
  var analysis = Analysis.new(turn: 10)
  analysis.add(telescope.sample())
  var model = Collector.new(habit, batch, (4, telescope.peek(1)), (5, telescope.peek(2)))
  sides: List<Side?> = [none, :left, :right, none]

  for event in each_night_of_cuts(seed) {
    if event is :cut(0 | 3, _) { continue }
    before = List.filled_by(4, input => telescope.peek(input))
    sample = telescope.step(event)
    for input, side in sides {
      now = telescope.peek(input)
      (read, written) = (now.position - before[input].position, now.size - before[input].size)
      match (event, side) {
        (:cut(which, _), some(followed)) if which == input => model.cut(followed, now)
        (:move(_, _), some(followed)) => model.move(followed, telescope.descriptor(input))
        (:write(_, _), some(followed)) => model.write(followed, written)
        (:read, some(followed)) if read > 0 => model.read(followed, read)
        (:read, none) if read > 0 => model.read_another(read)
        else => {}
      }
    }

    taken = sample else continue
    interval = interval_up_to(analysis, taken)
    analysis.add(taken)
    expect model.sample(taken.at)
      == (
        interval.first_where(input => input.descriptor == telescope.descriptor(1)),
        interval.first_where(input => input.descriptor == telescope.descriptor(2)),
      )

    for input, side in sides {
      if side is some(followed) and not taken.readings.has(telescope.descriptor(input)) {
        model.cut(followed, telescope.peek(input))
      }
    }
  }
}

// This is an exception to rule 2 in NOTES.md.
test "a sample between a choice and its read can count against the true habit" {
  var telescope = Telescope.new(:first, 2)
  telescope.write(1, 10)
  telescope.look(0)
  samples = telescope.watch([:write(0, 10), :sample, :read])
  expect not analyzed(samples).scores.best().has(:first)

  // A collector that favors the last, and chooses in an instant, leaves the very same samples.
  var other = Telescope.new(:last, 2)
  other.write(1, 10)
  expect other.watch([:write(0, 10), :sample, :read]) == samples
}

test "a slow chooser is only blamed for a choice that a sample shows to be out of date" (
  seed: Int,
) {
  habit = each(Habit.all)
  var telescope = Telescope.new(habit, 4), analysis = Analysis.new(turn: 10), rng = random.new(seed)
  var against = 0, may_be_blamed = false
  for event in each(random_events(seed), random_events_with_cuts(seed)) {
    for _ in 0..rng.below(3) { telescope.look(rng.below(4)) }
    analysis.add(telescope.step(event) else continue)

    now_against = analysis.scores.telling - analysis.scores.explained_by(habit)
    expect now_against == against or may_be_blamed
    against = now_against

    // The other two habits are judged only by bytes that were there at an earlier read.
    may_be_blamed = telescope.is_out_of_date() and habit is :first | :last | :fullest
  }
}

// How many intervals count against taking turns.
fn against_turns(sizes: [Int], script: Str) -> Int {
  scores = analyzed(scripted(sizes, script)).scores
  scores.telling - scores.explained_by(:turns)
}

test "only what's read within the wait is held against the limit" {
  expect against_turns([99, 99], "b20 a10 a10 a10") == 1
  expect against_turns([99, 0, 99], "c20 a10 c79 a10 a10,b+5 a10 a10") == 0
  expect against_turns([99, 0, 99], "c20 a10 c79 a10 a10,b+5 a10 a10 a1") == 1
}

test "a turn may go on after its file is emptied, whether or not a sample shows that" {
  expect against_turns([10, 99], "b50 a10 a+10 a10") == 0
  expect against_turns([10, 99], "b50 a10,a+10 a10") == 0
}

test "a read elsewhere ends a stay, even while its file is empty" {
  expect against_turns([10, 99, 99], "c50 a10 b10 a+10 a10") == 1
  expect against_turns([10, 5, 0], "a10 b5 a+50,c+99 a10 c10 c10") == 1
}

test "a stay that may have begun in a shared interval goes on, though that emptied its file" {
  expect against_turns([10, 5, 99], "a10,b5 a+50 a10 c10 c10") == 0
}

test "bytes that arrive after a stay's last read don't show that it left any" {
  expect against_turns([20, 99], "a10 a10 a+50 . b10 b10") == 2
}

test "a second turn is only certain if another read came between" {
  expect against_turns([99, 99, 99], "c50 a10,b10 a10,b10") == 0
  expect against_turns([99, 99, 99], "c50 a10 a10,b10 a10") == 1
  expect against_turns([99, 99, 99], "c50 a10 b10 a10 a10") == 2
}

test "a stay that may have emptied its file, or hasn't ended, sets no limit" {
  expect against_turns([20, 99], "a10 a10,a+10 b10 b10") == 2
  expect against_turns([99, 99, 99], "a10 a10,b50 b40,c+1") == 1
}

test "a stay that ends in a shared interval counts in full, if a later one shows bytes left" {
  expect against_turns([20, 5, 99], "a20,a+20 a10,b5 c10 c10 c10") == 0
}

test "if one of two stays left bytes, the limit is the longer" {
  // The limit is 30, which a.dat passes in the second interval, and c.dat in the last.
  expect against_turns([40, 20, 99, 99], "a30,b10 a10,b10 c10 c10 c10 c10,d+1") == 2
}

test "a stay doesn't reach across a truncation, but the limit does" {
  expect against_turns([99, 99], "a10 a10 a=50 b10 b10") == 2
  expect against_turns([99, 99], "a10 a10 b10 a=50 b10 b10 b10") == 1
  expect against_turns([99, 99], "b20 a10 a10 a=50 a10 a10") == 0
}

test "a collector that drains its files never gets a limit, however they're cut" (seed: Int) {
  events = each(random_events(seed), random_events_with_cuts(seed))
  expect analyzed(samples_of(:drain, events)).scores.limit == 0
}

test "an interval only counts against turns if it would when an empty sample ends one" (seed: Int) {
  var rng = random.new(seed)
  for _ in 0..20 {
    samples = random_samples(edit rng)
    (model, strict) = (Watch.of(samples), Watch.of(samples, empty_ends_stay: true))
    whole = analyzed(samples)
    (limit, strict_limit) = (whole.scores.limit, strict.limit())
    model_limit = model.limit()
    expect limit == (model_limit else 0)

    var analysis = Analysis.new(whole.replay.turn, whole.unscored)
    for now in 0..samples.size - 1 {
      analysis.add(samples[now])
      interval = interval_up_to(analysis, samples[now + 1])
      is_against = not Habit.turns.explains(interval, limit)
      expect is_against == model.counts_against_turns(now, model_limit)
      if is_against { expect strict.counts_against_turns(now, strict_limit) }
    }
  }
}

test "a busy night singles out the true habit" {
  habit = each(Habit.all)
  scores = busy_night(habit, each(1..4), reads_per_sample: each(1, 3, 8)).scores
  expect scores.best() == [habit] and scores.explained_by(habit) == scores.telling
}

test "a collector that catches up between samples leaves every habit tied" {
  burst: List<Event> = [:write(0, 5), :write(2, 15), :sample, :read, :read, :read, :sample]
  expect analyzed(samples_of(each(Habit.all), burst + burst)).scores.best() == Habit.all
}

// The row for samples of one input, a second apart, as (inode, position, size).
fn one_row(views: [(Int, Int, Int)]) -> Row {
  var samples = List<Sample>()
  for second, (inode, position, size) in views {
    now = reading(position, size, inode)
    samples.push(Sample { at: second * 1s, readings: Map.of_pairs([(3, now)]) })
  }

  [row] = analyzed(samples).rows() else panic("there's one name")
  row
}

test "a wait doesn't reach across a truncation" {
  cut = one_row([(1, 0, 50), (1, 0, 50), (1, 0, 50), (1, 0, 20), (1, 0, 20), (1, 20, 20)])
  expect cut.longest_wait == 2s and cut.longest_lag == 2s
  expect cut.histories == 2 and cut.read == 20 and cut.unread == 50
}

test "a truncation and the rewind that follows it make one new history" {
  cut = one_row([(1, 50, 50), (1, 50, 0), (1, 50, 9), (1, 0, 9), (1, 9, 9)])
  expect cut.histories == 2 and cut.read == 9 and cut.longest_wait == 0s
  expect not cut.latest.is_past_end()
  expect one_row([(1, 50, 50), (1, 50, 0)]).latest.is_past_end()
}

test "each truncation starts a history, though the collector never goes back" {
  cut = one_row([(1, 50, 50), (1, 50, 0), (1, 50, 30), (1, 50, 0), (1, 50, 30), (1, 50, 0)])
  expect cut.histories == 4
}

test "the jump to a replacement file isn't a read" {
  replaced = one_row([(1, 0, 10), (1, 10, 10), (2, 70, 80), (2, 75, 80)])
  expect replaced.histories == 2 and replaced.read == 15
}

test "an input is no evidence in the interval that truncates it" {
  samples = samples_of(:last, [:write(0, 40), :write(1, 10), :sample, :read])
  expect not analyzed(samples).scores.best().has(:first)

  var cut = copy samples
  edit waiting = cut[2].readings.get(3) else panic("input 0 is open")
  waiting.size -= 1
  expect analyzed(cut).scores.telling == 0
}

test "a closed input keeps its totals, and stops waiting" {
  var samples = samples_of(:first, [:write(0, 40), :sample, :sample, :sample])
  for at in 3..samples.size { _ = samples[at].readings.swap_remove(3) }
  closed = analyzed(samples).rows()[0]
  expect closed.name == "/data/0" and closed.longest_wait == 1s and closed.unread == 40
}

test "rows are in order of their latest descriptor, and then of name" {
  var analysis = Analysis.new(turn: none)
  for second, (descriptor, name) in [(9, "c"), (5, "a"), (4, "d"), (4, "b"), (3, "c")] {
    now = reading(0, 0, inode: second, name: name)
    analysis.add(Sample { at: second * 1s, readings: Map.of_pairs([(descriptor, now)]) })
  }

  expect analysis.rows().map(row => "{row.descriptor}{row.name}") == ["3c", "4b", "4d", "5a"]
}

test "fair turns share what a favored input took" {
  var events: List<Event> = [:write(0, 45), :write(0, 45), :write(1, 20), :sample]
  events += List.filled(11, Event.read_and_sample)
  analysis = analyzed(samples_of(:first, events))
  [favored, late, ..] = analysis.rows() else panic("there are four inputs")

  expect analysis.replay.turn == 10
  expect (late.longest_wait, late.longest_lag) == (9s, 10s)
  expect (late.longest_fair_wait, late.longest_fair_lag) == (1s, 3s)
  expect (favored.longest_wait, favored.longest_lag) == (0s, 8s)
  expect (favored.longest_fair_wait, favored.longest_fair_lag) == (1s, 10s)
}

type Burst = List<(InputNumber, Chunk)>

test "a collector that takes fair turns is its own replay" (bursts: List<(Burst, Chunk)>) {
  var telescope = Telescope.new(:turns, 4), analysis = Analysis.new(turn: 10)

  // A read of the last input makes the collector start from the first, as the replay does.
  telescope.write(3, 1)
  telescope.read()

  analysis.add(telescope.sample())
  for (writes, reads) in bursts {
    for (input, bytes) in writes { telescope.write(input, bytes) }
    for _ in 0..reads % 4 { telescope.read() }
    analysis.add(telescope.sample())
  }

  for row in analysis.rows() {
    expect row.longest_fair_wait == row.longest_wait
    expect row.longest_fair_lag == row.longest_lag
  }
}

test "the replay has as much unread as the collector, at every sample" (events: List<Event>) {
  // A cut loses different bytes from each, so this only holds on a night that has none.
  samples = samples_of(each(Habit.all), events.filter(event => event is not :cut(_, _)))
  var analysis = Analysis.new(analyzed(samples).replay.turn)
  for sample in samples {
    analysis.add(sample)
    expect analysis.open.sum(track => track.notes.fair.unread())
      == sample.readings.values().sum(reading => reading.size - reading.position)
  }
}

test "the replay reads as much as the collector, on a night of cuts" (habit: Habit, seed: Int) {
  samples = samples_of(habit, each_night_of_cuts(seed))
  var analysis = Analysis.new(analyzed(samples).replay.turn)
  for sample in samples {
    before = copy analysis.open
    analysis.add(sample)

    var read = 0, fairly_read = 0, fairly_unread = 0
    for track in analysis.open {
      (real, fair) = (track.history.backlog, track.notes.fair)
      expect fair.end == real.end
      if before.first_where(earlier => goes_on_in(earlier.history.latest, track.history.latest))
          is some(earlier) {
        read += real.position - earlier.history.backlog.position
        fairly_read += fair.position - earlier.notes.fair.position
        fairly_unread += fair.unread()
      } else {
        expect fair.position == real.position and fair.longest_wait == 0s
      }
    }

    // After a cut it may run out of bytes early, or be left with some when the collector has none.
    if sample.readings.all((_, now) => now.size <= now.position) {
      expect fairly_unread == 0
    } else {
      expect fairly_read == min(read, fairly_read + fairly_unread)
    }
  }
}

fn goes_on_in(earlier: Reading, later: Reading) -> Bool {
  earlier.file == later.file and earlier.position <= later.position and earlier.size <= later.size
}

test "a starved input's truncation doesn't leave the replay waiting beside an idle collector" {
  var events: List<Event> = [:write(0, 40), :write(1, 40), :sample]
  events += List.filled(4, Event.read_and_sample) + List.filled(50, Event.sample)
  var samples = samples_of(:first, events)
  for at in 6..samples.size {
    edit starved = samples[at].readings.get(4) else panic("input 1 is open")
    starved.size = 0
  }

  expect analyzed(samples).rows().all(row => row.longest_fair_wait <= 1s)
}

test "an input's first name says whether the replay waits for it to be read" {
  // Fair turns have read half of a.dat when the collector finishes it.
  (script, fairly_unread) = each(("a10 a10", 0), ("b+1,a10 a10", 10))
  plain = scripted([20, 50], script)
  samples = plain[..2] + renamed(plain[2..], ["/n/a.dat", "/n/a.dat"])
  expect analyzed(samples).open[0].notes.fair.unread() == fairly_unread
}

test "a scored input that's opened with bytes keeps the replay from catching up" {
  (script, fairly_unread) = each(("c- a10 a10,c>5", 0), ("c- a10 a10,c+1,c>5", 10))
  expect analyzed(scripted([20, 50, 5], script)).open[0].notes.fair.unread() == fairly_unread
}

test "cutting a starved input gives the replay no extra reads, if it's still left with bytes" {
  // The collector keeps up with a.dat alone, so in fair turns that falls further and further
  // behind.
  busy = "a+10,a10 ".repeat(10)
  analysis = analyzed(scripted([0, 1000], busy + "b=900 " + busy))
  expect analysis.open[0].notes.fair.unread() == 100

  // Its oldest unread bytes came at 12s, and the watch ends at 21s.
  expect analysis.rows()[0].longest_fair_lag == 9s
}

test "a fair turn has an end, even if every real read emptied its file" {
  var events: List<Event> = [:write(1, 45), :write(1, 45), :sample]
  for _ in 0..20 { events += [:write(0, 10), :read_and_sample] }
  analysis = analyzed(samples_of(:first, events))
  expect analysis.replay.turn == 10 and analysis.rows()[0].longest_fair_wait <= 1s
}

// The rows by name, without their descriptors and their fair figures.
fn real_figures(samples: [Sample]) -> List<Row> {
  analyzed(samples).rows().sorted_by(row => row.name[..]).map(row => {
    Row { ..row, descriptor: 0, longest_fair_wait: 0s, longest_fair_lag: 0s }
  })
}

test "no choice of descriptors changes a real wait, lag or byte count" (habit: Habit, seed: Int) {
  samples = samples_of(habit, random_events_with_cuts(seed))
  var moved = copy samples, rng = random.new(seed), descriptors: List<Int> = [3, 4, 5, 6, 7, 8]
  for edit sample in moved {
    if rng.below(2) == 0 { rng.shuffle(edit descriptors) }
    sample.readings =
      Map.of(sample.readings.entry_list(), entry => { (descriptors[entry.key - 3], entry.value) })
  }

  expect real_figures(moved) == real_figures(samples)
}

test "fair turns pass nobody over, however files change descriptors" (habit: Habit, seed: Int) {
  samples = samples_of(habit, random_events_with_moves(seed))
  turn = analyzed(samples, each(none, some(7))).replay.turn else return
  var analysis = Analysis.new(turn)
  var given = Map<(Text, Text), Int>()  // to the second, while the first has waited

  for sample in samples {
    before = copy analysis.open
    analysis.add(sample)

    // For each file that wasn't cut, what the replay read, and whether it left bytes.
    served = analysis.open.filter_map(track => {
      earlier =
        try before.first_where(other => goes_on_in(other.history.latest, track.history.latest))
      (
        copy track.history.latest.name,
        track.notes.fair.position - earlier.notes.fair.position,
        track.notes.fair.unread() > 0,
      )
    })

    var now_given = Map<(Text, Text), Int>()
    for (waiting, read, has_bytes) in served {
      if read > 0 or not has_bytes { continue }
      for (rival, rival_read, _) in served {
        now_given[(waiting, rival)] = (given.get((waiting, rival)) else 0) + rival_read
      }
    }

    expect now_given.all((_, bytes) => bytes <= turn)
    given = now_given
  }
}

test "new files on a descriptor that others have left don't hold up fair turns" {
  // Each is opened on 3, moves away and is read once. Meanwhile a.dat waits on 4.
  var script = "a>4,b>3,c-,d-,e-,f-,g-,h-"
  for at, name in "bcdefg".char_list() {
    script += " {name}>{10 + at},{name}10,{"cdefgh".char_list()[at]}>3"
  }

  rows = analyzed(scripted(List.filled(8, 99), script)[1..]).rows()

  // The turns go to b, a, d, c, b and a.
  expect rows.first_where(row => row.name == "/n/a.dat")?.longest_fair_wait == 3s
}

test "a file that has moved keeps its place in fair turns when it's truncated" {
  analysis = analyzed(scripted([99, 99], "a>9,a10 a=50 a10"))
  expect analysis.open.map(track => track.notes.fair.position) == [0, 10]
}

test "a file that a trace lists twice has two histories, however its descriptors change" {
  (later, read, turn) = each(([(3, 10), (2, 20)], 20, 20), ([(6, 10), (5, 30)], 30, 10))
  var samples = List<Sample>()
  for views in [[(4, 0), (3, 10)], later] {
    readings: Map<Descriptor, Reading> =
      Map.of(views, ((descriptor, position)) => { (descriptor, reading(position, 50)) })

    samples.push(Sample { at: samples.size * 1s, readings })
  }

  analysis = analyzed(samples)
  [row] = analysis.rows() else panic("there's one name")
  expect row.histories == 2 and row.read == read and analysis.replay.turn == turn
}

test "a rewind counts bytes once, though another file with its name comes and goes meanwhile" {
  samples = renamed(scripted([50, 7], "b- a10 a=50 b>4 b-"), ["rotated", "rotated"])
  expect analyzed(samples[1..]).rows().map(row => row.unread) == [57]
}

test "a file that never changes makes no difference to any score" (habit: Habit, seed: Int) {
  samples = samples_of(habit, each_night_of_cuts(seed))
  expect analyzed(with_settings(samples, seed)).scores == analyzed(samples).scores
}

test "fair turns aren't behind on a scored input once the collector has caught up on them all" (
  habit: Habit,
  seed: Int,
) {
  samples = with_settings(samples_of(habit, each_night_of_cuts(seed)), seed)
  whole = analyzed(samples, each(none, some(7)))
  var analysis = Analysis.new(whole.replay.turn, whole.unscored)
  for sample in samples {
    analysis.add(sample)
    scored = analysis.open.filter(track => not whole.unscored.has(track.history.first.name))
    if scored.all(track => track.history.backlog.unread() == 0) {
      expect scored.all(track => track.notes.fair.unread() == 0)
    }
  }
}

test "an interval in which two files cross is evidence whenever the limit shows" {
  // Only taking turns could be blamed for the second read of b.dat, and the limit excuses that.
  (crossing, limit) = ("a+5,b+99 b10 b>2,b10 b79,a5", "c+99,d+5 c50 d5 c49")
  early = analyzed(scripted([0, 0, 0, 0], "{limit} {crossing}")).scores
  late = analyzed(scripted([0, 0, 0, 0], "{crossing} {limit}")).scores
  expect early.telling == late.telling
  for habit in Habit.all { expect early.explained_by(habit) == late.explained_by(habit) }
}
