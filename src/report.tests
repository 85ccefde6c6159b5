import ./fair { TurnSize }
import ./sample { Sample }
import ./script { analyzed, renamed, scripted }
import ./telescope { Event, each_night_of_cuts, samples_of }

fn report_of(samples: [Sample], turn: TurnSize? = none) -> Text { render(analyzed(samples, turn)) }

fn loaded_night(habit: Habit) -> List<Sample> {
  var events: List<Event> = [:write(0, 20), :write(1, 30), :write(3, 45), :sample]
  events.push(:read_and_sample)
  for _ in 0..12 { events += [:write(0, 10), :read_and_sample] }
  samples_of(habit, events)
}

// The first input is never empty, so staying with it and favoring it look the same.
test "a whole report" {
  expect report_of(loaded_night(:first)) == """
    4 inputs in /data/, 16 samples over 15.000s

    Best fit: a tie between draining one file and favoring the first

    habit                 explains  of  share
    draining one file           13  13   100%
    favoring the first          13  13   100%
    taking turns                 1  13     7%
    favoring the last            0  13     0%
    favoring the fullest         0  13     0%

    input  fd  read  unread  longest wait  if fair  longest lag  if fair
    0       3   130      10        1.000s   2.000s       1.000s   9.000s
    1       4     0      30       14.000s   2.000s      14.000s   7.000s  never read
    2       5     0       0        0.000s   0.000s       0.000s   0.000s
    3       6     0      45       14.000s   2.000s      14.000s  12.000s  never read

    Under fair turns of 10 bytes, the longest wait would be 2.000s.
    Left waiting far longer: 1, 3

    """
}

test "fair turns leave nobody waiting" {
  report = report_of(loaded_night(:turns))
  expect report.contains("Best fit: taking turns (")
    and report.ends_with("Left waiting far longer: nobody\n")
}

// a.dat is favored, and b.dat waits until the eighth sample, which comes after `wait`. Under fair
// turns each would wait 1s at most. There are 12 intervals, and the last ends at `end`.
fn last_line(wait: Duration, end: Duration) -> Text {
  var samples = scripted([70, 20], "a10 a10 a10 a10 a10 a10 a10 b20 . . . .")
  (samples[6].at, samples[7].at, samples[12].at) = (5.5s, wait, end)
  report = report_of(samples)
  expect report.contains("the longest wait would be 1.000s.\n")
  report.lines().last() else ""
}

test "an input is left waiting far longer once it's past twice the yardstick" {
  // The line is at 2 * (1s + 2 * 1s).
  expect last_line(6s, end: 12s) == "Left waiting far longer: nobody"
  expect last_line(6s + 1us, end: 12s) == "Left waiting far longer: b.dat"

  // An average interval needn't be a whole number of microseconds.
  expect last_line(6s + 3us, end: 12s + 9us) == "Left waiting far longer: nobody"
  expect last_line(6s + 4us, end: 12s + 9us) == "Left waiting far longer: b.dat"
}

test "without load, every habit is tied" {
  report = report_of(samples_of(:first, [:write(1, 5), :sample, :read_and_sample]))
  expect report.contains("Best fit: all habits are tied.")
  expect report.contains("Under fair turns of 5 bytes")
}

test "a collector that changes its habit fits none of them well" {
  var later = loaded_night(:last)
  for edit sample in later { sample.at += 1h }
  expect report_of(loaded_night(:turns) + later).contains("That's a poor fit")
  expect not report_of(later).contains("That's a poor fit")
}

test "a fit is poor below 90%, and not at it" {
  // Only favoring the first explains the reads of a.dat, and it doesn't explain that of b.dat.
  for (reads, is_poor) in [(8, true), (9, false)] {
    report = report_of(scripted([200, 300], "b10" + " a10".repeat(reads)))
    expect report.contains("Best fit: favoring the first (")
    expect report.contains("That's a poor fit") == is_poor
  }
}

test "those left waiting are named from the longest wait down" {
  script = "a10 ".repeat(10) + "b10 " + "a10 ".repeat(4) + "c10"
  expect report_of(scripted([200, 10, 10], script)).ends_with("far longer: c.dat, b.dat\n")
}

test "the watch is timed from its first sample" {
  var samples = scripted([20], "a10 a10")
  for edit sample in samples { sample.at += 1h }
  expect report_of(samples).starts_with("1 input in /n/, 3 samples over 2.000s\n")
}

test "blurred samples are counted" {
  var samples = loaded_night(:first)
  for at in 2..5 { samples[at].is_blurred = true }
  expect report_of(samples).contains("The files kept changing during 3 of them")
}

test "a file's name can't move the cursor" {
  samples = each(loaded_night(:first), scripted([5], ". . . . ."))
  names = List.filled_by(4, number => "/\u{1b}[2J/data/{number}\u{1b}[H")
  expect not report_of(renamed(samples, names)).contains("\u{1b}")
}

test "the best fit names the tied habits and no others" {
  best = Habit.all.filter(_ => each(true, false))
  if best.is_empty() { return }
  line = best_fit_line(best)
  for habit in Habit.all {
    expect line.count(habit.title) == best.count(tied => tied == habit)
  }

  expect line.contains("a tie") == (best.size > 1) and line.lines().size == 1
}

test "a truncation that the collector hasn't noticed is pointed out" {
  var samples = samples_of(:first, [:write(0, 10), :read_and_sample])
  edit cut = samples[2].readings.get(3) else panic("input 0 is open")
  cut.size = 0
  expect report_of(samples).contains("2 histories, positioned past its end\n")
}

test "a single sample, or one with no inputs, has a report" {
  expect report_of([Sample { at: 0s, readings: Map() }]) == "0 inputs, 1 sample over 0.000s\n"
  expect report_of(loaded_night(:first)[1..2]).ends_with(
    "Under fair turns, the longest wait would be 0.000s.\nLeft waiting far longer: nobody\n"
  )
}

test "equal turns of three samples each are taking turns" {
  script = "a10 a10 a10 b10 b10 b10 c10 c10 c10 a10 a10 a10 b10 b10 b10 c10 c10 c10"
  expect report_of(scripted([200, 200, 200], script)) == """
    3 inputs in /n/, 19 samples over 18.000s

    Best fit: taking turns (no input is read twice while another waits)

    habit                 explains  of  share
    taking turns                18  18   100%
    favoring the fullest        10  18    55%
    favoring the first           6  18    33%
    favoring the last            6  18    33%
    draining one file            3  18    16%

    input  fd  read  unread  longest wait  if fair  longest lag  if fair
    a.dat   3    60     140        6.000s   2.000s      18.000s  18.000s
    b.dat   4    60     140        6.000s   2.000s      18.000s  18.000s
    c.dat   5    60     140        6.000s   2.000s      18.000s  18.000s

    Under fair turns of 10 bytes, the longest wait would be 2.000s.
    Left waiting far longer: nobody

    """
}

test "a limit that shows late applies to earlier intervals, whatever size a fair turn is given" {
  script = "a10 a10 a10 b10 b10 b10 b10 c10 c10 a+30,b10 b10 b10 b10 a10 a10 a10 b10 b10"
  expect report_of(scripted([30, 200, 20], script), turn: 40) == """
    3 inputs in /n/, 19 samples over 18.000s

    Best fit: taking turns (no input is read twice while another waits)

    habit                 explains  of  share
    taking turns                15  15   100%
    draining one file           10  15    66%
    favoring the first          10  15    66%
    favoring the fullest         7  15    46%
    favoring the last            5  15    33%

    input  fd  read  unread  longest wait  if fair  longest lag  if fair
    a.dat   3    60       0        3.000s   0.000s       5.000s   2.000s
    b.dat   4   100     100        3.000s   5.000s      18.000s  18.000s
    c.dat   5    20       0        7.000s   7.000s       8.000s   8.000s

    Under fair turns of 40 bytes, the longest wait would be 7.000s.
    Left waiting far longer: nobody

    """
}

test "a turn may pause, and share an interval with the next" {
  script = "a20 . a10,b10 b20 c20 . a10,c10 a10 a10 b20"
  expect report_of(scripted([200, 200, 200], script)) == """
    3 inputs in /n/, 11 samples over 10.000s

    Best fit: taking turns (no input is read twice while another waits)

    habit                 explains  of  share
    taking turns                 8   8   100%
    favoring the fullest         4   8    50%
    favoring the first           3   8    37%
    draining one file            1   8    12%
    favoring the last            1   8    12%

    input  fd  read  unread  longest wait  if fair  longest lag  if fair
    a.dat   3    60     140        3.000s   2.000s      10.000s  10.000s
    b.dat   4    50     150        5.000s   2.000s      10.000s  10.000s
    c.dat   5    30     170        4.000s   2.000s      10.000s  10.000s

    Under fair turns of 10 bytes, the longest wait would be 2.000s.
    Left waiting far longer: nobody

    """
}

test "a second long turn within a wait counts against taking turns" {
  script = "a10 a10 b10 b10 a10 a10 b10 b10 a10 a10,c+1"
  expect report_of(scripted([200, 200, 200], script)) == """
    3 inputs in /n/, 11 samples over 10.000s

    Best fit: favoring the first (it reads the lowest descriptor that has unread bytes)
    That's a poor fit, so the collector may follow none of these habits.

    habit                 explains  of  share
    favoring the first           6  10    60%
    taking turns                 4  10    40%
    draining one file            2  10    20%
    favoring the fullest         2  10    20%
    favoring the last            0  10     0%

    input  fd  read  unread  longest wait  if fair  longest lag  if fair
    a.dat   3    60     140        2.000s   2.000s      10.000s  10.000s
    b.dat   4    40     160        2.000s   2.000s      10.000s  10.000s
    c.dat   5     0     201       10.000s   2.000s      10.000s  10.000s  never read

    Under fair turns of 10 bytes, the longest wait would be 2.000s.
    Left waiting far longer: c.dat

    """
}

test "a starved file that never grows is no evidence, but is still named" {
  script = "a10 a10 b10 b10 a10 a10 b10 b10 a10 a10"
  expect report_of(scripted([200, 200, 200], script)) == """
    3 inputs in /n/, 11 samples over 10.000s

    Best fit: taking turns (no input is read twice while another waits)

    habit                 explains  of  share
    taking turns                10  10   100%
    favoring the fullest         7  10    70%
    favoring the first           6  10    60%
    favoring the last            4  10    40%
    draining one file            2  10    20%

    input  fd  read  unread  longest wait  if fair  longest lag  if fair
    a.dat   3    60     140        2.000s   2.000s      10.000s  10.000s
    b.dat   4    40     160        2.000s   2.000s      10.000s  10.000s
    c.dat   5     0     200       10.000s   2.000s      10.000s  10.000s  never read, not scored

    Under fair turns of 10 bytes, the longest wait would be 2.000s.
    Left waiting far longer: c.dat

    """
}

test "a stay counts against taking turns once it's past the limit" {
  script = "a10 a10 b10 b10 a10 a10 a10 a10 a10 a10 b10 b10"
  expect report_of(scripted([80, 200], script)) == """
    2 inputs in /n/, 13 samples over 12.000s

    Best fit: favoring the first (it reads the lowest descriptor that has unread bytes)
    That's a poor fit, so the collector may follow none of these habits.

    habit                 explains  of  share
    favoring the first           8  10    80%
    taking turns                 6  10    60%
    draining one file            2  10    20%
    favoring the last            2  10    20%
    favoring the fullest         2  10    20%

    input  fd  read  unread  longest wait  if fair  longest lag  if fair
    a.dat   3    80       0        2.000s   1.000s       9.000s  12.000s
    b.dat   4    40     160        6.000s   1.000s      12.000s  12.000s

    Under fair turns of 10 bytes, the longest wait would be 1.000s.
    Left waiting far longer: nobody

    """
}

test "long stays that all empty their files are draining" {
  script = "a10 a10 a10 b10 b10 b10 b10 c10 c10 c10"
  expect report_of(scripted([30, 40, 30], script)) == """
    3 inputs in /n/, 11 samples over 10.000s

    Best fit: a tie between draining one file and favoring the first

    habit                 explains  of  share
    draining one file            7   7   100%
    favoring the first           7   7   100%
    taking turns                 2   7    28%
    favoring the fullest         2   7    28%
    favoring the last            0   7     0%

    input  fd  read  unread  longest wait  if fair  longest lag  if fair
    a.dat   3    30       0        0.000s   2.000s       2.000s   6.000s
    b.dat   4    40       0        3.000s   2.000s       6.000s   9.000s
    c.dat   5    30       0        7.000s   2.000s       9.000s   8.000s

    Under fair turns of 10 bytes, the longest wait would be 2.000s.
    Left waiting far longer: nobody

    """
}

test "a file that refills as fast as it's read has one turn, like the others" {
  script = "a10 a+10,a10 a+10,a10 b10 b10 a+10,b10 c10 c10 c10 a10 a+10,a10 a+10,a10 b10 b10 b10"
  expect report_of(scripted([10, 200, 200], script)) == """
    3 inputs in /n/, 16 samples over 15.000s

    Best fit: taking turns (no input is read twice while another waits)

    habit                 explains  of  share
    taking turns                15  15   100%
    favoring the first          12  15    80%
    draining one file            6  15    40%
    favoring the fullest         5  15    33%
    favoring the last            3  15    20%

    input  fd  read  unread  longest wait  if fair  longest lag  if fair
    a.dat   3    60       0        3.000s   2.000s       3.000s   3.000s
    b.dat   4    60     140        6.000s   2.000s      15.000s  15.000s
    c.dat   5    30     170        6.000s   2.000s      15.000s  15.000s

    Under fair turns of 10 bytes, the longest wait would be 2.000s.
    Left waiting far longer: nobody

    """
}

test "what a stay read before its file was seen empty counts toward the limit" {
  script = "a10 a+50,a10 a10 b10 b10 b10 a10"
  expect report_of(scripted([10, 30], script)) == """
    2 inputs in /n/, 8 samples over 7.000s

    Best fit: taking turns (no input is read twice while another waits)

    habit                 explains  of  share
    taking turns                 6   6   100%
    draining one file            3   6    50%
    favoring the first           3   6    50%
    favoring the last            3   6    50%
    favoring the fullest         3   6    50%

    input  fd  read  unread  longest wait  if fair  longest lag  if fair
    a.dat   3    40      20        3.000s   1.000s       5.000s   5.000s
    b.dat   4    30       0        3.000s   1.000s       5.000s   5.000s

    Under fair turns of 10 bytes, the longest wait would be 1.000s.
    Left waiting far longer: nobody

    """
}

test "a stay that keeps emptying its file counts against taking turns once it's past the limit" {
  script = "b10 b10 b10 a10 a+10,a10 a+10,a10 a+10,a10 a+10,a10 b10"
  expect report_of(scripted([10, 200], script)) == """
    2 inputs in /n/, 10 samples over 9.000s

    Best fit: taking turns (no input is read twice while another waits)
    That's a poor fit, so the collector may follow none of these habits.

    habit                 explains  of  share
    taking turns                 6   8    75%
    favoring the first           5   8    62%
    draining one file            3   8    37%
    favoring the last            3   8    37%
    favoring the fullest         3   8    37%

    input  fd  read  unread  longest wait  if fair  longest lag  if fair
    a.dat   3    50       0        3.000s   1.000s       3.000s   1.000s
    b.dat   4    40     160        5.000s   1.000s       9.000s   9.000s

    Under fair turns of 10 bytes, the longest wait would be 1.000s.
    Left waiting far longer: nobody

    """
}

test "a refilled file has a second turn if another was read meanwhile" {
  script = "a10 a+10,a10 b10 b10 b10 a+10,a10 a+10,a10 c10"
  expect report_of(scripted([10, 200, 200], script)) == """
    3 inputs in /n/, 9 samples over 8.000s

    Best fit: favoring the first (it reads the lowest descriptor that has unread bytes)
    That's a poor fit, so the collector may follow none of these habits.

    habit                 explains  of  share
    favoring the first           7   8    87%
    taking turns                 6   8    75%
    draining one file            5   8    62%
    favoring the fullest         2   8    25%
    favoring the last            1   8    12%

    input  fd  read  unread  longest wait  if fair  longest lag  if fair
    a.dat   3    40       0        0.000s   1.000s       0.000s   1.000s
    b.dat   4    30     170        3.000s   2.000s       8.000s   8.000s
    c.dat   5    10     190        7.000s   2.000s       8.000s   8.000s

    Under fair turns of 10 bytes, the longest wait would be 2.000s.
    Left waiting far longer: nobody

    """
}

test "stays through refills change no score, if none ends with bytes left" {
  script = "a10 a+10,a10 a+10,a10 a+10,a10 b10 b10"
  expect report_of(scripted([10, 20], script)) == """
    2 inputs in /n/, 7 samples over 6.000s

    Best fit: a tie between draining one file and favoring the first

    habit                 explains  of  share
    draining one file            4   4   100%
    favoring the first           4   4   100%
    taking turns                 1   4    25%
    favoring the last            0   4     0%
    favoring the fullest         0   4     0%

    input  fd  read  unread  longest wait  if fair  longest lag  if fair
    a.dat   3    40       0        0.000s   1.000s       0.000s   1.000s
    b.dat   4    20       0        4.000s   1.000s       5.000s   3.000s

    Under fair turns of 10 bytes, the longest wait would be 1.000s.
    Left waiting far longer: nobody

    """
}

test "a stay goes on while the collector is idle" {
  script = "a20 . . a+50,b+40 a10 a10 b10 b10 b10 b10 a10"
  expect report_of(scripted([20, 0], script)) == """
    2 inputs in /n/, 12 samples over 11.000s

    Best fit: taking turns (no input is read twice while another waits)

    habit                 explains  of  share
    taking turns                 6   6   100%
    favoring the last            4   6    66%
    favoring the fullest         4   6    66%
    draining one file            2   6    33%
    favoring the first           2   6    33%

    input  fd  read  unread  longest wait  if fair  longest lag  if fair
    a.dat   3    50      20        4.000s   1.000s       7.000s   7.000s
    b.dat   4    40       0        2.000s   1.000s       5.000s   6.000s

    Under fair turns of 10 bytes, the longest wait would be 1.000s.
    Left waiting far longer: nobody

    """
}

test "a stay ends with its history" {
  script = "a20 a=50 a10 a10 b10 b10 b10 a10"
  expect report_of(scripted([20, 30], script)) == """
    2 inputs in /n/, 9 samples over 8.000s

    Best fit: taking turns (no input is read twice while another waits)
    That's a poor fit, so the collector may follow none of these habits.

    habit                 explains  of  share
    taking turns                 5   6    83%
    draining one file            3   6    50%
    favoring the first           3   6    50%
    favoring the last            3   6    50%
    favoring the fullest         3   6    50%

    input  fd  read  unread  longest wait  if fair  longest lag  if fair
    a.dat   3    50      20        3.000s   1.000s       6.000s   6.000s  2 histories
    b.dat   4    30       0        4.000s   2.000s       6.000s   5.000s

    Under fair turns of 10 bytes, the longest wait would be 2.000s.
    Left waiting far longer: nobody

    """
}

test "one large early read doesn't set the size of a turn" {
  script = "a500 a+10,b+200 " + "a10,a+10 ".repeat(11) + "a10,a+20 a10"
  expect report_of(scripted([500, 0], script)) == """
    2 inputs in /n/, 16 samples over 15.000s

    Best fit: a tie between draining one file and favoring the first

    habit                 explains  of  share
    draining one file           13  13   100%
    favoring the first          13  13   100%
    taking turns                 1  13     7%
    favoring the last            0  13     0%
    favoring the fullest         0  13     0%

    input  fd  read  unread  longest wait  if fair  longest lag  if fair
    a.dat   3   630      10        0.000s   1.000s       1.000s   7.000s
    b.dat   4     0     200       13.000s   1.000s      13.000s  13.000s  never read

    Under fair turns of 10 bytes, the longest wait would be 1.000s.
    Left waiting far longer: b.dat

    """
}

test "a report that names a size of turn is the report for that size" (habit: Habit, seed: Int) {
  samples = samples_of(habit, each_night_of_cuts(seed))
  report = report_of(samples)
  (_, some(named)) = report.cut_text("Under fair turns of ") else return
  expect report_of(samples, turn: try named.cut(' ').0.to_int()) == report
}

test "a file that keeps changing descriptors has one wait" {
  script = "a10,b>5,b+1 a10,b>4,b+1 ".repeat(6)
  expect report_of(scripted([200, 100], script)) == """
    2 inputs in /n/, 13 samples over 12.000s

    Best fit: a tie between draining one file and favoring the first

    habit                 explains  of  share
    draining one file           12  12   100%
    favoring the first          12  12   100%
    favoring the fullest        10  12    83%
    taking turns                 1  12     8%
    favoring the last            0  12     0%

    input  fd  read  unread  longest wait  if fair  longest lag  if fair
    a.dat   3   120      80        0.000s   1.000s      12.000s  12.000s
    b.dat   4     0     112       12.000s   1.000s      12.000s  12.000s  never read

    Under fair turns of 10 bytes, the longest wait would be 1.000s.
    Left waiting far longer: b.dat

    """
}

test "a file that moves past another keeps its place in fair turns" {
  script = "a>4,b>5 a10 a10 a>6,a10 b10 b10"
  expect report_of(scripted([40, 40], script)[1..]) == """
    2 inputs in /n/, 6 samples over 5.000s

    Best fit: a tie between taking turns and favoring the first

    habit                 explains  of  share
    taking turns                 5   5   100%
    favoring the first           5   5   100%
    draining one file            3   5    60%
    favoring the fullest         3   5    60%
    favoring the last            1   5    20%

    input  fd  read  unread  longest wait  if fair  longest lag  if fair
    b.dat   5    20      20        3.000s   1.000s       5.000s   5.000s
    a.dat   6    30      10        2.000s   1.000s       5.000s   5.000s

    Under fair turns of 10 bytes, the longest wait would be 1.000s.
    Left waiting far longer: nobody

    """
}

test "bytes that are still there after a rewind or a close are counted once" {
  script = "a10 a=50,b-,c=5,d*40 a10,b+20,b>7 a10"
  expect report_of(scripted([50, 100, 70, 30], script)) == """
    4 inputs in /n/, 5 samples over 4.000s

    Best fit: a tie between draining one file and favoring the first

    habit                 explains  of  share
    draining one file            3   3   100%
    favoring the first           3   3   100%
    taking turns                 2   3    66%
    favoring the fullest         1   3    33%
    favoring the last            0   3     0%

    input  fd  read  unread  longest wait  if fair  longest lag  if fair
    a.dat   3    30      30        0.000s   2.000s       2.000s   2.000s  2 histories
    c.dat   5     0      75        2.000s   1.000s       2.000s   1.000s  never read, 2 histories
    d.dat   6     0      70        2.000s   1.000s       2.000s   2.000s  never read, 2 histories
    b.dat   7     0     120        1.000s   1.000s       1.000s   1.000s  never read, 2 histories

    Under fair turns of 10 bytes, the longest wait would be 2.000s.
    Left waiting far longer: nobody

    """
}

test "an open settings file counts against no habit" {
  script = "a4 c10 b+20,c10 b10 b10 c10 b+10,c10 b10 c10"
  samples = renamed(scripted([9, 0, 60], script), ["/n/settings.ini", "/n/a.dat", "/n/b.dat"])
  expect report_of(samples[1..]) == """
    3 inputs in /n/, 9 samples over 8.000s

    Best fit: a tie between taking turns and favoring the first

    habit                 explains  of  share
    taking turns                 3   3   100%
    favoring the first           3   3   100%
    draining one file            0   3     0%
    favoring the last            0   3     0%
    favoring the fullest         0   3     0%

    input         fd  read  unread  longest wait  if fair  longest lag  if fair
    settings.ini   3     0       5        8.000s   0.000s       8.000s   0.000s  never read, not scored
    a.dat          4    30       0        0.000s   0.000s       1.000s   2.000s
    b.dat          5    50      10        2.000s   0.000s       8.000s   8.000s

    Under fair turns of 10 bytes, the longest wait would be 0.000s.
    Left waiting far longer: settings.ini

    """
}

test "an input is unscored if every history with its name shows the same" {
  for (script, remarks) in [
    (". b- b>7", "never read, not scored, 2 histories"),
    (". b*9", "never read, not scored, 2 histories"),
    (". b*8", "never read, 2 histories"),
    (". b- b+1,b>7", "never read, 2 histories"),
  ] {
    expect report_of(scripted([0, 9], script)).contains("s  {remarks}\n")
  }
}

test "files that an idle collector overlooks are named" {
  script = "a10,b+10,d+10 . c+10 . . . b10,c10,d10"
  expect report_of(scripted([10, 0, 0, 0], script)) == """
    4 inputs in /n/, 8 samples over 7.000s

    Best fit: all habits are tied. No sample shows an input being passed over.

    input  fd  read  unread  longest wait  if fair  longest lag  if fair
    a.dat   3    10       0        0.000s   0.000s       0.000s   0.000s
    b.dat   4    10       0        5.000s   5.000s       5.000s   5.000s
    c.dat   5    10       0        3.000s   3.000s       3.000s   3.000s
    d.dat   6    10       0        5.000s   5.000s       5.000s   5.000s

    Under fair turns of 10 bytes, the longest wait would be 5.000s.
    Left waiting far longer: nobody
    The collector read nothing for 5.000s while b.dat, d.dat waited.

    """
}

test "four idle intervals aren't worth a line" {
  expect report_of(scripted([10, 0], "a10,b+10 . . . . b10")) == """
    2 inputs in /n/, 7 samples over 6.000s

    Best fit: all habits are tied. No sample shows an input being passed over.

    input  fd  read  unread  longest wait  if fair  longest lag  if fair
    a.dat   3    10       0        0.000s   0.000s       0.000s   0.000s
    b.dat   4    10       0        4.000s   4.000s       4.000s   4.000s

    Under fair turns of 10 bytes, the longest wait would be 4.000s.
    Left waiting far longer: nobody

    """
}

test "the earliest of equal stalls is named, without an input that was cut during it" {
  samples = scripted([10, 10, 10, 0], ". . . . b=5 a10,b5,c10,d+10 . . . . . d10")
  expect report_of(samples).ends_with("read nothing for 5.000s while a.dat, c.dat waited.\n")
}

test "a file that's never read doesn't clear a starved input" {
  script = "a10 ".repeat(10) + "b10" + " .".repeat(9)
  samples = renamed(scripted([100, 10, 30], script), ["/n/a.dat", "/n/b.dat", "/n/flat.fits"])
  expect report_of(samples) == """
    3 inputs in /n/, 21 samples over 20.000s

    Best fit: a tie between draining one file, favoring the first and favoring the fullest

    habit                 explains  of  share
    draining one file           10  10   100%
    favoring the first          10  10   100%
    favoring the fullest        10  10   100%
    taking turns                 1  10    10%
    favoring the last            0  10     0%

    input      fd  read  unread  longest wait  if fair  longest lag  if fair
    a.dat       3   100       0        0.000s   2.000s       9.000s  10.000s
    b.dat       4    10       0       10.000s   1.000s      10.000s   1.000s
    flat.fits   5     0      30       20.000s   2.000s      20.000s   6.000s  never read, not scored

    Under fair turns of 10 bytes, the longest wait would be 2.000s.
    Left waiting far longer: flat.fits, b.dat
    The collector read nothing for 9.000s while flat.fits waited.

    """
}

test "fair turns don't catch up while an input that has grown is unread" {
  script = "a10,b+5 a10 a10 a10" + " .".repeat(8)
  samples = renamed(scripted([40, 5, 30], script), ["/n/a.dat", "/n/b.dat", "/n/flat.fits"])
  expect report_of(samples) == """
    3 inputs in /n/, 13 samples over 12.000s

    Best fit: a tie between draining one file, favoring the first and favoring the fullest

    habit                 explains  of  share
    draining one file            4   4   100%
    favoring the first           4   4   100%
    favoring the fullest         4   4   100%
    taking turns                 1   4    25%
    favoring the last            0   4     0%

    input      fd  read  unread  longest wait  if fair  longest lag  if fair
    a.dat       3    40       0        0.000s   8.000s       3.000s  12.000s
    b.dat       4     0      10       12.000s   1.000s      12.000s   1.000s  never read
    flat.fits   5     0      30       12.000s   9.000s      12.000s  12.000s  never read, not scored

    Under fair turns of 10 bytes, the longest wait would be 9.000s.
    Left waiting far longer: nobody
    The collector read nothing for 8.000s while b.dat, flat.fits waited.

    """
}

test "fair turns catch up on an input that isn't scored too" {
  samples = renamed(scripted([0, 5000], "a+10,a10 ".repeat(6)), ["/n/a.dat", "/n/flat.fits"])
  expect report_of(samples) == """
    2 inputs in /n/, 7 samples over 6.000s

    Best fit: all habits are tied. No sample shows an input being passed over.

    input      fd  read  unread  longest wait  if fair  longest lag  if fair
    a.dat       3    60       0        0.000s   0.000s       0.000s   0.000s
    flat.fits   4     0   5,000        6.000s   0.000s       6.000s   0.000s  never read, not scored

    Under fair turns of 10 bytes, the longest wait would be 0.000s.
    Left waiting far longer: flat.fits

    """
}

test "a report on inputs in two folders, with blurred samples" {
  script = "b10 b10 b10,c+1 a10 b10 a10 b10 a10 b10"
  var samples =
    renamed(scripted([45, 70, 8], script), ["/n/east/a.dat", "/n/west/a.dat", "/n/west/b.dat"])
  for at in [2, 5] { samples[at].is_blurred = true }
  expect report_of(samples) == """
    3 inputs in /n/, 10 samples over 9.000s
    The files kept changing during 2 of them, which can lower a true habit's score.

    Best fit: favoring the fullest (it reads the file with the most unread bytes)

    habit                 explains  of  share
    favoring the fullest         9   9   100%
    taking turns                 4   9    44%
    draining one file            3   9    33%
    favoring the first           3   9    33%
    favoring the last            0   9     0%

    input       fd  read  unread  longest wait  if fair  longest lag  if fair
    east/a.dat   3    30      15        3.000s   1.000s       9.000s   9.000s
    west/a.dat   4    60      10        1.000s   1.000s       9.000s   9.000s
    west/b.dat   5     0       9        9.000s   2.000s       9.000s   2.000s  never read

    Under fair turns of 10 bytes, the longest wait would be 2.000s.
    Left waiting far longer: west/b.dat

    """
}

test "the collector goes back in one truncated file, and stays past the end of another" {
  script = "a20 b30 a/0 a+8,b/5 a=8,b+7 . a8,b+13"
  expect report_of(scripted([20, 30], script)) == """
    2 inputs in /n/, 8 samples over 7.000s

    Best fit: a tie between taking turns, draining one file and favoring the first

    habit                 explains  of  share
    taking turns                 1   1   100%
    draining one file            1   1   100%
    favoring the first           1   1   100%
    favoring the last            0   1     0%
    favoring the fullest         0   1     0%

    input  fd  read  unread  longest wait  if fair  longest lag  if fair
    a.dat   3    28       0        1.000s   1.000s       1.000s   1.000s  2 histories
    b.dat   4    30       0        1.000s   1.000s       1.000s   1.000s  2 histories, positioned past its end

    Under fair turns of 30 bytes, the longest wait would be 1.000s.
    Left waiting far longer: nobody

    """
}

test "a collector that never reads has no size of turn, and one long stall" {
  expect report_of(scripted([0, 0], "a+10 . a+10,b+4 . . a+10")) == """
    2 inputs in /n/, 7 samples over 6.000s

    Best fit: all habits are tied. No sample shows an input being passed over.

    input  fd  read  unread  longest wait  if fair  longest lag  if fair
    a.dat   3     0      30        5.000s   5.000s       5.000s   5.000s  never read
    b.dat   4     0       4        3.000s   3.000s       3.000s   3.000s  never read

    Under fair turns, the longest wait would be 5.000s.
    Left waiting far longer: nobody
    The collector read nothing for 5.000s while a.dat waited.

    """
}
