import ./sample { Sample }
import ./script { renamed, report_of, scripted }
import ./telescope { loaded_night, samples_of }

// The first input is never empty, so staying with it and favoring it look the same.
test "a whole report" {
  expect report_of(loaded_night(:first)) == """
    4 inputs in /data/, 16 samples over 15.000s

    Best fit: a tie between draining one file and favoring the first

    habit                 explains  of  share
    draining one file           13  13   100%
    favoring the first          13  13   100%
    taking turns                 1  13     7%
    favoring the last            0  13     0%
    favoring the fullest         0  13     0%

    input  fd  read  unread  longest wait  if fair  longest lag  if fair
    0       3   130      10        1.000s   2.000s       1.000s   9.000s
    1       4     0      30       14.000s   2.000s      14.000s   7.000s  never read
    2       5     0       0        0.000s   0.000s       0.000s   0.000s
    3       6     0      45       14.000s   2.000s      14.000s  12.000s  never read

    Under fair turns of 10 bytes, the longest wait would be 2.000s.
    Left waiting far longer: 1, 3

    """
}

test "a report on inputs in two folders, with blurred samples" {
  script = "b10 b10 b10,c+1 a10 b10 a10 b10 a10 b10"
  var samples =
    renamed(scripted([45, 70, 8], script), ["/n/east/a.dat", "/n/west/a.dat", "/n/west/b.dat"])
  for at in [2, 5] { samples[at].is_blurred = true }
  expect report_of(samples) == """
    3 inputs in /n/, 10 samples over 9.000s
    The files kept changing during 2 of them, which can lower a true habit's score.

    Best fit: favoring the fullest (it reads the file with the most unread bytes)

    habit                 explains  of  share
    favoring the fullest         9   9   100%
    taking turns                 4   9    44%
    draining one file            3   9    33%
    favoring the first           3   9    33%
    favoring the last            0   9     0%

    input       fd  read  unread  longest wait  if fair  longest lag  if fair
    east/a.dat   3    30      15        3.000s   1.000s       9.000s   9.000s
    west/a.dat   4    60      10        1.000s   1.000s       9.000s   9.000s
    west/b.dat   5     0       9        9.000s   2.000s       9.000s   2.000s  never read

    Under fair turns of 10 bytes, the longest wait would be 2.000s.
    Left waiting far longer: west/b.dat

    """
}

test "a single sample, or one with no inputs, has a report" {
  expect report_of([Sample { at: 0s, readings: Map() }]) == "0 inputs, 1 sample over 0.000s\n"
  expect report_of(loaded_night(:first)[1..2]).ends_with(
    "Under fair turns, the longest wait would be 0.000s.\nLeft waiting far longer: nobody\n"
  )
}

test "the watch is timed from its first sample" {
  var samples = scripted([20], "a10 a10")
  for edit sample in samples { sample.at += 1h }
  expect report_of(samples).starts_with("1 input in /n/, 3 samples over 2.000s\n")
}

test "blurred samples are counted" {
  var samples = loaded_night(:first)
  for at in 2..5 { samples[at].is_blurred = true }
  expect report_of(samples).contains("The files kept changing during 3 of them")
}

test "without load, every habit is tied" {
  report = report_of(samples_of(:first, [:write(1, 5), :sample, :read_and_sample]))
  expect report.contains("Best fit: all habits are tied.")
  expect report.contains("Under fair turns of 5 bytes")
}

test "the best fit names the tied habits and no others" {
  best = Habit.all.filter(_ => each(true, false))
  if best.is_empty() { return }
  line = best_fit_line(best)
  for habit in Habit.all {
    expect line.count(habit.title) == best.count(tied => tied == habit)
  }

  expect line.contains("a tie") == (best.size > 1) and line.lines().size == 1
}

test "a file's name can't move the cursor" {
  samples = each(loaded_night(:first), scripted([5], ". . . . ."))
  names = List.filled_by(4, number => "/\u{1b}[2J/data/{number}\u{1b}[H")
  expect not report_of(renamed(samples, names)).contains("\u{1b}")
}
