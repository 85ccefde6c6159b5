import ./script { report_of, scripted }
import ./telescope { loaded_night }

// A poor fit.

test "a collector that changes its habit fits none of them well" {
  var later = loaded_night(:last)
  for edit sample in later { sample.at += 1h }
  expect report_of(loaded_night(:turns) + later).contains("That's a poor fit")
  expect not report_of(later).contains("That's a poor fit")
}

test "a fit is poor below 90%, and not at it" {
  // Only favoring the first explains the reads of a.dat, and it doesn't explain that of b.dat.
  for (reads, is_poor) in [(8, true), (9, false)] {
    report = report_of(scripted([200, 300], "b10" + " a10".repeat(reads)))
    expect report.contains("Best fit: favoring the first (")
    expect report.contains("That's a poor fit") == is_poor
  }
}

// Who is left waiting far longer.

test "fair turns leave nobody waiting" {
  report = report_of(loaded_night(:turns))
  expect report.contains("Best fit: taking turns (")
    and report.ends_with("Left waiting far longer: nobody\n")
}

// a.dat is favored, and b.dat waits until the eighth sample, which comes after `wait`. Under fair
// turns each would wait 1s at most. There are 12 intervals, and the last ends at `end`.
fn last_line(wait: Duration, end: Duration) -> Text {
  var samples = scripted([70, 20], "a10 a10 a10 a10 a10 a10 a10 b20 . . . .")
  (samples[6].at, samples[7].at, samples[12].at) = (5.5s, wait, end)
  report = report_of(samples)
  expect report.contains("the longest wait would be 1.000s.\n")
  report.lines().last() else ""
}

test "an input is left waiting far longer once it's past twice the yardstick" {
  // The line is at 2 * (1s + 2 * 1s).
  expect last_line(6s, end: 12s) == "Left waiting far longer: nobody"
  expect last_line(6s + 1us, end: 12s) == "Left waiting far longer: b.dat"

  // An average interval needn't be a whole number of microseconds.
  expect last_line(6s + 3us, end: 12s + 9us) == "Left waiting far longer: nobody"
  expect last_line(6s + 4us, end: 12s + 9us) == "Left waiting far longer: b.dat"
}

test "those left waiting are named from the longest wait down" {
  script = "a10 ".repeat(10) + "b10 " + "a10 ".repeat(4) + "c10"
  expect report_of(scripted([200, 10, 10], script)).ends_with("far longer: c.dat, b.dat\n")
}

// A long stall.

test "a stall is long once it's past both of its lines" {
  expect not is_long_stall(5s, fair_wait: 10s, elapsed: 20s, intervals: 20)
  expect is_long_stall(5s + 1us, fair_wait: 10s, elapsed: 20s, intervals: 20)

  // An average interval needn't be a whole number of microseconds.
  expect not is_long_stall(4s + 1us, fair_wait: 0s, elapsed: 8s + 2us, intervals: 8)
  expect is_long_stall(4s + 2us, fair_wait: 0s, elapsed: 8s + 2us, intervals: 8)
}
