// How histories add up to rows.
import random
import ./analysis { Analysis }
import ./habits { Habit }
import ./sample { Sample }
import ./script { analyzed, reading, renamed, report_of, scripted }
import ./telescope { random_events_with_cuts, samples_of }

// Cuts.

// The row for samples of one input, a second apart, as (inode, position, size).
fn one_row(views: [(Int, Int, Int)]) -> Row {
  var samples = List<Sample>()
  for second, (inode, position, size) in views {
    now = reading(position, size, inode)
    samples.push(Sample { at: second * 1s, readings: Map.of_pairs([(3, now)]) })
  }

  [row] = analyzed(samples).rows() else panic("there's one name")
  row
}

test "a wait doesn't reach across a truncation" {
  cut = one_row([(1, 0, 50), (1, 0, 50), (1, 0, 50), (1, 0, 20), (1, 0, 20), (1, 20, 20)])
  expect cut.longest_wait == 2s and cut.longest_lag == 2s
  expect cut.histories == 2 and cut.read == 20 and cut.unread == 50
}

test "a truncation and the rewind that follows it make one new history" {
  cut = one_row([(1, 50, 50), (1, 50, 0), (1, 50, 9), (1, 0, 9), (1, 9, 9)])
  expect cut.histories == 2 and cut.read == 9 and cut.longest_wait == 0s
  expect not cut.latest.is_past_end()
  expect one_row([(1, 50, 50), (1, 50, 0)]).latest.is_past_end()
}

test "each truncation starts a history, though the collector never goes back" {
  cut = one_row([(1, 50, 50), (1, 50, 0), (1, 50, 30), (1, 50, 0), (1, 50, 30), (1, 50, 0)])
  expect cut.histories == 4
}

test "the jump to a replacement file isn't a read" {
  replaced = one_row([(1, 0, 10), (1, 10, 10), (2, 70, 80), (2, 75, 80)])
  expect replaced.histories == 2 and replaced.read == 15
}

test "a closed input keeps its totals, and stops waiting" {
  var samples = samples_of(:first, [:write(0, 40), :sample, :sample, :sample])
  for at in 3..samples.size { _ = samples[at].readings.swap_remove(3) }
  closed = analyzed(samples).rows()[0]
  expect closed.name == "/data/0" and closed.longest_wait == 1s and closed.unread == 40
}

test "a rewind counts bytes once, though another file with its name comes and goes meanwhile" {
  samples = renamed(scripted([50, 7], "b- a10 a=50 b>4 b-"), ["rotated", "rotated"])
  expect analyzed(samples[1..]).rows().map(row => row.unread) == [57]
}

test "bytes that are still there after a rewind or a close are counted once" {
  script = "a10 a=50,b-,c=5,d*40 a10,b+20,b>7 a10"
  expect report_of(scripted([50, 100, 70, 30], script)) == """
    4 inputs in /n/, 5 samples over 4.000s

    Best fit: a tie between draining one file and favoring the first

    habit                 explains  of  share
    draining one file            3   3   100%
    favoring the first           3   3   100%
    taking turns                 2   3    66%
    favoring the fullest         1   3    33%
    favoring the last            0   3     0%

    input  fd  read  unread  longest wait  if fair  longest lag  if fair
    a.dat   3    30      30        0.000s   2.000s       2.000s   2.000s  2 histories
    c.dat   5     0      75        2.000s   1.000s       2.000s   1.000s  never read, 2 histories
    d.dat   6     0      70        2.000s   1.000s       2.000s   2.000s  never read, 2 histories
    b.dat   7     0     120        1.000s   1.000s       1.000s   1.000s  never read, 2 histories

    Under fair turns of 10 bytes, the longest wait would be 2.000s.
    Left waiting far longer: nobody

    """
}

test "a truncation that the collector hasn't noticed is pointed out" {
  var samples = samples_of(:first, [:write(0, 10), :read_and_sample])
  edit cut = samples[2].readings.get(3) else panic("input 0 is open")
  cut.size = 0
  expect report_of(samples).contains("2 histories, positioned past its end\n")
}

test "the collector goes back in one truncated file, and stays past the end of another" {
  script = "a20 b30 a/0 a+8,b/5 a=8,b+7 . a8,b+13"
  expect report_of(scripted([20, 30], script)) == """
    2 inputs in /n/, 8 samples over 7.000s

    Best fit: a tie between taking turns, draining one file and favoring the first

    habit                 explains  of  share
    taking turns                 1   1   100%
    draining one file            1   1   100%
    favoring the first           1   1   100%
    favoring the last            0   1     0%
    favoring the fullest         0   1     0%

    input  fd  read  unread  longest wait  if fair  longest lag  if fair
    a.dat   3    28       0        1.000s   1.000s       1.000s   1.000s  2 histories
    b.dat   4    30       0        1.000s   1.000s       1.000s   1.000s  2 histories, positioned past its end

    Under fair turns of 30 bytes, the longest wait would be 1.000s.
    Left waiting far longer: nobody

    """
}

// Changes of descriptor.

// The rows by name, without their descriptors and their fair figures.
fn real_figures(samples: [Sample]) -> List<Row> {
  analyzed(samples).rows().sorted_by(row => row.name[..]).map(row => {
    Row { ..row, descriptor: 0, longest_fair_wait: 0s, longest_fair_lag: 0s }
  })
}

test "no choice of descriptors changes a real wait, lag or byte count" (habit: Habit, seed: Int) {
  samples = samples_of(habit, random_events_with_cuts(seed))
  var moved = copy samples, rng = random.new(seed), descriptors: List<Int> = [3, 4, 5, 6, 7, 8]
  for edit sample in moved {
    if rng.below(2) == 0 { rng.shuffle(edit descriptors) }
    sample.readings =
      Map.of(sample.readings.entry_list(), entry => { (descriptors[entry.key - 3], entry.value) })
  }

  expect real_figures(moved) == real_figures(samples)
}

test "a file that a trace lists twice has two histories, however its descriptors change" {
  (later, read, turn) = each(([(3, 10), (2, 20)], 20, 20), ([(6, 10), (5, 30)], 30, 10))
  var samples = List<Sample>()
  for views in [[(4, 0), (3, 10)], later] {
    readings: Map<Descriptor, Reading> =
      Map.of(views, ((descriptor, position)) => { (descriptor, reading(position, 50)) })

    samples.push(Sample { at: samples.size * 1s, readings })
  }

  analysis = analyzed(samples)
  [row] = analysis.rows() else panic("there's one name")
  expect row.histories == 2 and row.read == read and analysis.replay.turn == turn
}

test "rows are in order of their latest descriptor, and then of name" {
  var analysis = Analysis.new(turn: none)
  for second, (descriptor, name) in [(9, "c"), (5, "a"), (4, "d"), (4, "b"), (3, "c")] {
    now = reading(0, 0, inode: second, name: name)
    analysis.add(Sample { at: second * 1s, readings: Map.of_pairs([(descriptor, now)]) })
  }

  expect analysis.rows().map(row => "{row.descriptor}{row.name}") == ["3c", "4b", "4d", "5a"]
}

test "a file that keeps changing descriptors has one wait" {
  script = "a10,b>5,b+1 a10,b>4,b+1 ".repeat(6)
  expect report_of(scripted([200, 100], script)) == """
    2 inputs in /n/, 13 samples over 12.000s

    Best fit: a tie between draining one file and favoring the first

    habit                 explains  of  share
    draining one file           12  12   100%
    favoring the first          12  12   100%
    favoring the fullest        10  12    83%
    taking turns                 1  12     8%
    favoring the last            0  12     0%

    input  fd  read  unread  longest wait  if fair  longest lag  if fair
    a.dat   3   120      80        0.000s   1.000s      12.000s  12.000s
    b.dat   4     0     112       12.000s   1.000s      12.000s  12.000s  never read

    Under fair turns of 10 bytes, the longest wait would be 1.000s.
    Left waiting far longer: b.dat

    """
}
