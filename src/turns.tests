// How stays, and the limit on a turn, decide the score for taking turns.
import random
import ./script { analyzed, scripted }
import ./telescope { Chunk, Event, FindsEmpty, Telescope }
import ./telescope { each_night_of_cuts, random_events, random_events_with_cuts, samples_of }

// Collectors that really take turns, or drain their files.

test "turns of any length are never blamed, once one has left bytes" (batch: Chunk, seed: Int) {
  var telescope = Telescope.new(:turns, 4, batch, each(FindsEmpty.all))
  scores = analyzed(telescope.watch(random_events(seed))).scores

  // The watch began before the first turn, so whatever rules out draining shows a whole one.
  if scores.explained_by(:drain) < scores.telling {
    expect scores.explained_by(:turns) == scores.telling
  }
}

test "a whole turn at the end clears a watch that began within one" (batch: Chunk, seed: Int) {
  var telescope = Telescope.new(:turns, 4, batch, each(FindsEmpty.all))
  var events = random_events(seed)
  _ = telescope.watch(events[..30])

  for input in 0..4 { events += [:write(input, 45), :write(input, 45), :sample] }
  events += List.filled(11, Event.read_and_sample)
  scores = analyzed(telescope.watch(events[30..])).scores
  expect scores.explained_by(:turns) == scores.telling
}

test "a whole turn clears a night of cuts, before it or after" (batch: Chunk, seed: Int) {
  var telescope = Telescope.new(:turns, 4, batch, each(FindsEmpty.all))
  var whole_turn = List<Event>()
  for input in 0..4 {
    whole_turn += [:cut(input, :replace), :write(input, 45), :sample]
  }

  whole_turn += List.filled(11, Event.read_and_sample)

  cuts = each_night_of_cuts(seed)
  events = if each(true, false) { whole_turn + cuts } else { cuts + whole_turn }
  scores = analyzed(telescope.watch(events)).scores
  expect scores.explained_by(:turns) == scores.telling
}

test "a file that keeps refilling doesn't hide turns" (batch: Chunk, seed: Int) {
  var telescope = Telescope.new(:turns, 4, batch, each(FindsEmpty.all)), rng = random.new(seed)

  // The last input has enough for a whole turn, and one of the others gets a trickle.
  var events: List<Event> = [:write(3, 45), :write(3, 45), :write(0, 45), :sample]
  busy = rng.below(3)
  for _ in 0..60 {
    if rng.below(4) > 0 { events.push(:write(busy, 1 + rng.below(10))) }
    events.push(:read_and_sample)
  }

  scores = analyzed(telescope.watch(events)).scores
  expect scores.explained_by(:drain) < scores.telling
  expect scores.explained_by(:turns) == scores.telling
}

test "a collector that drains its files never gets a limit, however they're cut" (seed: Int) {
  events = each(random_events(seed), random_events_with_cuts(seed))
  expect analyzed(samples_of(:drain, events)).scores.limit == 0
}

// Stays and the limit, a case at a time.

// How many intervals count against taking turns.
fn against_turns(sizes: [Int], script: Str) -> Int {
  scores = analyzed(scripted(sizes, script)).scores
  scores.telling - scores.explained_by(:turns)
}

test "only what's read within the wait is held against the limit" {
  expect against_turns([99, 99], "b20 a10 a10 a10") == 1
  expect against_turns([99, 0, 99], "c20 a10 c79 a10 a10,b+5 a10 a10") == 0
  expect against_turns([99, 0, 99], "c20 a10 c79 a10 a10,b+5 a10 a10 a1") == 1
}

test "a second turn is only certain if another read came between" {
  expect against_turns([99, 99, 99], "c50 a10,b10 a10,b10") == 0
  expect against_turns([99, 99, 99], "c50 a10 a10,b10 a10") == 1
  expect against_turns([99, 99, 99], "c50 a10 b10 a10 a10") == 2
}

test "a turn may go on after its file is emptied, whether or not a sample shows that" {
  expect against_turns([10, 99], "b50 a10 a+10 a10") == 0
  expect against_turns([10, 99], "b50 a10,a+10 a10") == 0
}

test "a read elsewhere ends a stay, even while its file is empty" {
  expect against_turns([10, 99, 99], "c50 a10 b10 a+10 a10") == 1
  expect against_turns([10, 5, 0], "a10 b5 a+50,c+99 a10 c10 c10") == 1
}

test "a stay that may have begun in a shared interval goes on, though that emptied its file" {
  expect against_turns([10, 5, 99], "a10,b5 a+50 a10 c10 c10") == 0
}

test "bytes that arrive after a stay's last read don't show that it left any" {
  expect against_turns([20, 99], "a10 a10 a+50 . b10 b10") == 2
}

test "a stay that may have emptied its file, or hasn't ended, sets no limit" {
  expect against_turns([20, 99], "a10 a10,a+10 b10 b10") == 2
  expect against_turns([99, 99, 99], "a10 a10,b50 b40,c+1") == 1
}

test "a stay that ends in a shared interval counts in full, if a later one shows bytes left" {
  expect against_turns([20, 5, 99], "a20,a+20 a10,b5 c10 c10 c10") == 0
}

test "if one of two stays left bytes, the limit is the longer" {
  // The limit is 30, which a.dat passes in the second interval, and c.dat in the last.
  expect against_turns([40, 20, 99, 99], "a30,b10 a10,b10 c10 c10 c10 c10,d+1") == 2
}

test "a stay doesn't reach across a truncation, but the limit does" {
  expect against_turns([99, 99], "a10 a10 a=50 b10 b10") == 2
  expect against_turns([99, 99], "a10 a10 b10 a=50 b10 b10 b10") == 1
  expect against_turns([99, 99], "b20 a10 a10 a=50 a10 a10") == 0
}
