import ./sample { Sample }
import ./telescope { Event, samples_of }

fn report_of(samples: [Sample]) -> Text {
  var analysis = Analysis.new()
  for sample in samples { analysis.add(sample) }
  render(analysis)
}

fn loaded_night(habit: Habit) -> List<Sample> {
  var events: List<Event> = [:write(0, 20), :write(1, 30), :write(3, 45), :sample]
  events.push(:read_and_sample)
  for _ in 0..12 { events += [:write(0, 10), :read_and_sample] }
  samples_of(habit, events)
}

// The first input is never empty, so staying with it and favoring it look the same.
test "a whole report" {
  expect report_of(loaded_night(:first)) == """
    4 inputs in /data/, 16 samples over 15.000s

    Best fit: a tie between draining one file and favoring the first

    habit                 explains  of  share
    draining one file           13  13   100%
    favoring the first          13  13   100%
    taking turns                 1  13     7%
    favoring the last            0  13     0%
    favoring the fullest         0  13     0%

    input  fd  read  unread  longest wait  if fair  longest lag  if fair
    0       3   130      10        1.000s   2.000s       1.000s   9.000s
    1       4     0      30       14.000s   2.000s      14.000s   7.000s  never read
    2       5     0       0        0.000s   0.000s       0.000s   0.000s
    3       6     0      45       14.000s   2.000s      14.000s  12.000s  never read

    Under fair turns of 10 bytes, the longest wait would be 2.000s.
    Left waiting far longer: 1, 3

    """
}

test "fair turns leave nobody waiting" {
  report = report_of(loaded_night(:turns))
  expect report.contains("Best fit: taking turns (")
    and report.ends_with("Left waiting far longer: nobody\n")
}

test "without load, every habit is tied" {
  report = report_of(samples_of(:first, [:write(1, 5), :sample, :read_and_sample]))
  expect report.contains("Best fit: all habits are tied.")
  expect report.contains("Under fair turns of 5 bytes")
}

test "a collector that changes its habit fits none of them well" {
  var later = loaded_night(:last)
  for edit sample in later { sample.at += 1h }
  expect report_of(loaded_night(:turns) + later).contains("That's a poor fit")
  expect not report_of(later).contains("That's a poor fit")
}

test "blurred samples are counted" {
  var samples = loaded_night(:first)
  for at in 2..5 { samples[at].is_blurred = true }
  expect report_of(samples).contains("The files kept changing during 3 of them")
}

test "a file's name can't move the cursor" {
  var samples = loaded_night(:first)
  for edit sample in samples {
    for _, edit reading in sample.readings { reading.name = "/\u{1b}[2J{reading.name}\u{1b}[H" }
  }

  expect not report_of(samples).contains("\u{1b}")
}

test shared_folder {
  ["/data/a/x", "/data/ab/y"] => "/data/"
  ["/data/x"]                 => "/data/"
  ["/x", "/data/y"]           => "/"
  ["/x", "y"]                 => ""
}

expect listed([:turns, :first, :last]) == "taking turns, favoring the first and favoring the last"

test "a truncation that the collector hasn't noticed is pointed out" {
  var samples = samples_of(:first, [:write(0, 10), :read_and_sample])
  edit cut = samples[2].readings.get(3) else panic("input 0 is open")
  cut.size = 0
  expect report_of(samples).contains("2 histories, positioned past its end\n")
}

test "a single sample, or one with no inputs, has a report" {
  expect report_of([Sample { at: 0s, readings: Map() }]) == "0 inputs, 1 sample over 0.000s\n"
  expect report_of(loaded_night(:first)[1..2]).ends_with(
    "Under fair turns, the longest wait would be 0.000s.\nLeft waiting far longer: nobody\n"
  )
}
