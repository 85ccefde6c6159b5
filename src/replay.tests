// The same arrivals under fair turns.
import ./analysis { Analysis }
import ./habits { Habit }
import ./sample { Reading }
import ./script { analyzed, renamed, report_of, scripted, with_settings }
import ./telescope { Chunk, Event, InputNumber, Telescope }
import ./telescope { each_night_of_cuts, random_events_with_moves, samples_of }

// What the replay reads.

test "fair turns share what a favored input took" {
  var events: List<Event> = [:write(0, 45), :write(0, 45), :write(1, 20), :sample]
  events += List.filled(11, Event.read_and_sample)
  analysis = analyzed(samples_of(:first, events))
  [favored, late, ..] = analysis.rows() else panic("there are four inputs")

  expect analysis.replay.turn == 10
  expect (late.longest_wait, late.longest_lag) == (9s, 10s)
  expect (late.longest_fair_wait, late.longest_fair_lag) == (1s, 3s)
  expect (favored.longest_wait, favored.longest_lag) == (0s, 8s)
  expect (favored.longest_fair_wait, favored.longest_fair_lag) == (1s, 10s)
}

type Burst = List<(InputNumber, Chunk)>

test "a collector that takes fair turns is its own replay" (bursts: List<(Burst, Chunk)>) {
  var telescope = Telescope.new(:turns, 4), analysis = Analysis.new(turn: 10)

  // A read of the last input makes the collector start from the first, as the replay does.
  telescope.write(3, 1)
  telescope.read()

  analysis.add(telescope.sample())
  for (writes, reads) in bursts {
    for (input, bytes) in writes { telescope.write(input, bytes) }
    for _ in 0..reads % 4 { telescope.read() }
    analysis.add(telescope.sample())
  }

  for row in analysis.rows() {
    expect row.longest_fair_wait == row.longest_wait
    expect row.longest_fair_lag == row.longest_lag
  }
}

test "the replay has as much unread as the collector, at every sample" (events: List<Event>) {
  // A cut loses different bytes from each, so this only holds on a night that has none.
  samples = samples_of(each(Habit.all), events.filter(event => event is not :cut(_, _)))
  var analysis = Analysis.new(analyzed(samples).replay.turn)
  for sample in samples {
    analysis.add(sample)
    expect analysis.open.sum(track => track.notes.fair.unread())
      == sample.readings.values().sum(reading => reading.size - reading.position)
  }
}

test "the replay reads as much as the collector, on a night of cuts" (habit: Habit, seed: Int) {
  samples = samples_of(habit, each_night_of_cuts(seed))
  var analysis = Analysis.new(analyzed(samples).replay.turn)
  for sample in samples {
    before = copy analysis.open
    analysis.add(sample)

    var read = 0, fairly_read = 0, fairly_unread = 0
    for track in analysis.open {
      (real, fair) = (track.history.backlog, track.notes.fair)
      expect fair.end == real.end
      if before.first_where(earlier => goes_on_in(earlier.history.latest, track.history.latest))
          is some(earlier) {
        read += real.position - earlier.history.backlog.position
        fairly_read += fair.position - earlier.notes.fair.position
        fairly_unread += fair.unread()
      } else {
        expect fair.position == real.position and fair.longest_wait == 0s
      }
    }

    // After a cut it may run out of bytes early, or be left with some when the collector has none.
    if sample.readings.all((_, now) => now.size <= now.position) {
      expect fairly_unread == 0
    } else {
      expect fairly_read == min(read, fairly_read + fairly_unread)
    }
  }
}

fn goes_on_in(earlier: Reading, later: Reading) -> Bool {
  earlier.file == later.file and earlier.position <= later.position and earlier.size <= later.size
}

// The size of a turn.

test "a fair turn has an end, even if every real read emptied its file" {
  var events: List<Event> = [:write(1, 45), :write(1, 45), :sample]
  for _ in 0..20 { events += [:write(0, 10), :read_and_sample] }
  analysis = analyzed(samples_of(:first, events))
  expect analysis.replay.turn == 10 and analysis.rows()[0].longest_fair_wait <= 1s
}

test "one large early read doesn't set the size of a turn" {
  script = "a500 a+10,b+200 " + "a10,a+10 ".repeat(11) + "a10,a+20 a10"
  expect report_of(scripted([500, 0], script)) == """
    2 inputs in /n/, 16 samples over 15.000s

    Best fit: a tie between draining one file and favoring the first

    habit                 explains  of  share
    draining one file           13  13   100%
    favoring the first          13  13   100%
    taking turns                 1  13     7%
    favoring the last            0  13     0%
    favoring the fullest         0  13     0%

    input  fd  read  unread  longest wait  if fair  longest lag  if fair
    a.dat   3   630      10        0.000s   1.000s       1.000s   7.000s
    b.dat   4     0     200       13.000s   1.000s      13.000s  13.000s  never read

    Under fair turns of 10 bytes, the longest wait would be 1.000s.
    Left waiting far longer: b.dat

    """
}

test "a report that names a size of turn is the report for that size" (habit: Habit, seed: Int) {
  samples = samples_of(habit, each_night_of_cuts(seed))
  report = report_of(samples)
  (_, some(named)) = report.cut_text("Under fair turns of ") else return
  expect report_of(samples, turn: try named.cut(' ').0.to_int()) == report
}

// Catching up.

test "fair turns aren't behind on a scored input once the collector has caught up on them all" (
  habit: Habit,
  seed: Int,
) {
  samples = with_settings(samples_of(habit, each_night_of_cuts(seed)), seed)
  whole = analyzed(samples, each(none, some(7)))
  var analysis = Analysis.new(whole.replay.turn, whole.unscored)
  for sample in samples {
    analysis.add(sample)
    scored = analysis.open.filter(track => not whole.unscored.has(track.history.first.name))
    if scored.all(track => track.history.backlog.unread() == 0) {
      expect scored.all(track => track.notes.fair.unread() == 0)
    }
  }
}

test "a starved input's truncation doesn't leave the replay waiting beside an idle collector" {
  var events: List<Event> = [:write(0, 40), :write(1, 40), :sample]
  events += List.filled(4, Event.read_and_sample) + List.filled(50, Event.sample)
  var samples = samples_of(:first, events)
  for at in 6..samples.size {
    edit starved = samples[at].readings.get(4) else panic("input 1 is open")
    starved.size = 0
  }

  expect analyzed(samples).rows().all(row => row.longest_fair_wait <= 1s)
}

test "cutting a starved input gives the replay no extra reads, if it's still left with bytes" {
  // The collector keeps up with a.dat alone, so in fair turns that falls further and further
  // behind.
  busy = "a+10,a10 ".repeat(10)
  analysis = analyzed(scripted([0, 1000], busy + "b=900 " + busy))
  expect analysis.open[0].notes.fair.unread() == 100

  // Its oldest unread bytes came at 12s, and the watch ends at 21s.
  expect analysis.rows()[0].longest_fair_lag == 9s
}

test "a scored input that's opened with bytes keeps the replay from catching up" {
  (script, fairly_unread) = each(("c- a10 a10,c>5", 0), ("c- a10 a10,c+1,c>5", 10))
  expect analyzed(scripted([20, 50, 5], script)).open[0].notes.fair.unread() == fairly_unread
}

test "an input's first name says whether the replay waits for it to be read" {
  // Fair turns have read half of a.dat when the collector finishes it.
  (script, fairly_unread) = each(("a10 a10", 0), ("b+1,a10 a10", 10))
  plain = scripted([20, 50], script)
  samples = plain[..2] + renamed(plain[2..], ["/n/a.dat", "/n/a.dat"])
  expect analyzed(samples).open[0].notes.fair.unread() == fairly_unread
}

test "a file that's never read doesn't clear a starved input" {
  script = "a10 ".repeat(10) + "b10" + " .".repeat(9)
  samples = renamed(scripted([100, 10, 30], script), ["/n/a.dat", "/n/b.dat", "/n/flat.fits"])
  expect report_of(samples) == """
    3 inputs in /n/, 21 samples over 20.000s

    Best fit: a tie between draining one file, favoring the first and favoring the fullest

    habit                 explains  of  share
    draining one file           10  10   100%
    favoring the first          10  10   100%
    favoring the fullest        10  10   100%
    taking turns                 1  10    10%
    favoring the last            0  10     0%

    input      fd  read  unread  longest wait  if fair  longest lag  if fair
    a.dat       3   100       0        0.000s   2.000s       9.000s  10.000s
    b.dat       4    10       0       10.000s   1.000s      10.000s   1.000s
    flat.fits   5     0      30       20.000s   2.000s      20.000s   6.000s  never read, not scored

    Under fair turns of 10 bytes, the longest wait would be 2.000s.
    Left waiting far longer: flat.fits, b.dat
    The collector read nothing for 9.000s while flat.fits waited.

    """
}

test "fair turns don't catch up while an input that has grown is unread" {
  script = "a10,b+5 a10 a10 a10" + " .".repeat(8)
  samples = renamed(scripted([40, 5, 30], script), ["/n/a.dat", "/n/b.dat", "/n/flat.fits"])
  expect report_of(samples) == """
    3 inputs in /n/, 13 samples over 12.000s

    Best fit: a tie between draining one file, favoring the first and favoring the fullest

    habit                 explains  of  share
    draining one file            4   4   100%
    favoring the first           4   4   100%
    favoring the fullest         4   4   100%
    taking turns                 1   4    25%
    favoring the last            0   4     0%

    input      fd  read  unread  longest wait  if fair  longest lag  if fair
    a.dat       3    40       0        0.000s   8.000s       3.000s  12.000s
    b.dat       4     0      10       12.000s   1.000s      12.000s   1.000s  never read
    flat.fits   5     0      30       12.000s   9.000s      12.000s  12.000s  never read, not scored

    Under fair turns of 10 bytes, the longest wait would be 9.000s.
    Left waiting far longer: nobody
    The collector read nothing for 8.000s while b.dat, flat.fits waited.

    """
}

test "fair turns catch up on an input that isn't scored too" {
  samples = renamed(scripted([0, 5000], "a+10,a10 ".repeat(6)), ["/n/a.dat", "/n/flat.fits"])
  expect report_of(samples) == """
    2 inputs in /n/, 7 samples over 6.000s

    Best fit: all habits are tied. No sample shows an input being passed over.

    input      fd  read  unread  longest wait  if fair  longest lag  if fair
    a.dat       3    60       0        0.000s   0.000s       0.000s   0.000s
    flat.fits   4     0   5,000        6.000s   0.000s       6.000s   0.000s  never read, not scored

    Under fair turns of 10 bytes, the longest wait would be 0.000s.
    Left waiting far longer: flat.fits

    """
}

// Places in the round.

test "fair turns pass nobody over, however files change descriptors" (habit: Habit, seed: Int) {
  samples = samples_of(habit, random_events_with_moves(seed))
  turn = analyzed(samples, each(none, some(7))).replay.turn else return
  var analysis = Analysis.new(turn)
  var given = Map<(Text, Text), Int>()  // to the second, while the first has waited

  for sample in samples {
    before = copy analysis.open
    analysis.add(sample)

    // For each file that wasn't cut, what the replay read, and whether it left bytes.
    served = analysis.open.filter_map(track => {
      earlier =
        try before.first_where(other => goes_on_in(other.history.latest, track.history.latest))
      (
        copy track.history.latest.name,
        track.notes.fair.position - earlier.notes.fair.position,
        track.notes.fair.unread() > 0,
      )
    })

    var now_given = Map<(Text, Text), Int>()
    for (waiting, read, has_bytes) in served {
      if read > 0 or not has_bytes { continue }
      for (rival, rival_read, _) in served {
        now_given[(waiting, rival)] = (given.get((waiting, rival)) else 0) + rival_read
      }
    }

    expect now_given.all((_, bytes) => bytes <= turn)
    given = now_given
  }
}

test "new files on a descriptor that others have left don't hold up fair turns" {
  // Each is opened on 3, moves away and is read once. Meanwhile a.dat waits on 4.
  var script = "a>4,b>3,c-,d-,e-,f-,g-,h-"
  for at, name in "bcdefg".char_list() {
    script += " {name}>{10 + at},{name}10,{"cdefgh".char_list()[at]}>3"
  }

  rows = analyzed(scripted(List.filled(8, 99), script)[1..]).rows()

  // The turns go to b, a, d, c, b and a.
  expect rows.first_where(row => row.name == "/n/a.dat")?.longest_fair_wait == 3s
}

test "a file that has moved keeps its place in fair turns when it's truncated" {
  analysis = analyzed(scripted([99, 99], "a>9,a10 a=50 a10"))
  expect analysis.open.map(track => track.notes.fair.position) == [0, 10]
}

test "a file that moves past another keeps its place in fair turns" {
  script = "a>4,b>5 a10 a10 a>6,a10 b10 b10"
  expect report_of(scripted([40, 40], script)[1..]) == """
    2 inputs in /n/, 6 samples over 5.000s

    Best fit: a tie between taking turns and favoring the first

    habit                 explains  of  share
    taking turns                 5   5   100%
    favoring the first           5   5   100%
    draining one file            3   5    60%
    favoring the fullest         3   5    60%
    favoring the last            1   5    20%

    input  fd  read  unread  longest wait  if fair  longest lag  if fair
    b.dat   5    20      20        3.000s   1.000s       5.000s   5.000s
    a.dat   6    30      10        2.000s   1.000s       5.000s   5.000s

    Under fair turns of 10 bytes, the longest wait would be 1.000s.
    Left waiting far longer: nobody

    """
}
