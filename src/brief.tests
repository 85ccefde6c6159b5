import random
import ./fair { TurnSize }
import ./habits { Habit }
import ./report
import ./sample { Sample }
import ./script { analyzed, reading, renamed, scripted, with_settings }
import ./telescope { each_night_of_cuts, samples_of }

fn line_of(samples: [Sample]) -> Text { render(analyzed(samples)) }

test "a wait of zero isn't named" {
  expect line_of(scripted([100, 900], "a10,b10 a10,b10"))
    == "taking turns (100%); no input waited; fair turns 0.000s; 0 of 2 left waiting\n"
}

test "of equal waits, the first in the table is named" {
  expect line_of(scripted([0, 50, 0], "a+60,b10,c+40 c10 c10 c10"))
    == "favoring the last (100%); a.dat waited 3.000s; fair turns 2.000s; 0 of 3 left waiting\n"

  // The table goes by the latest descriptor.
  expect line_of(scripted([5, 5], "a>7 .")).contains("; b.dat waited 2.000s; ")
}

test "waits are compared before they're rounded down" {
  var samples = scripted([0, 5], "a+5 b+1")
  (samples[1].at, samples[2].at) = (1us, 1s + 500us)
  expect line_of(samples).contains("; b.dat waited 1.000s; ")

  samples[2].at = 2us
  expect line_of(samples).contains("; b.dat waited 0.000s; ")
}

test "a scored input's wait is named before a longer one that isn't scored" {
  samples = scripted([100, 10, 30], "a10 ".repeat(10) + "b10" + " .".repeat(9))
  expect line_of(renamed(samples, ["/n/a.dat", "/n/b.dat", "/n/flat.fits"]))
    == "a tie between draining one file, favoring the first and favoring the fullest (100%); "
      + "b.dat waited 10.000s; fair turns 2.000s; 2 of 3 left waiting; read nothing for 9.000s\n"
}

test "an input that isn't scored is named if no other waited" {
  samples = scripted([0, 5000], "a+10,a10 ".repeat(6))
  expect line_of(renamed(samples, ["/n/a.dat", "/n/flat.fits"]))
    == "all habits are tied; flat.fits waited 6.000s; fair turns 0.000s; 1 of 2 left waiting\n"
}

test "a poor fit is called so" {
  expect line_of(scripted([100, 900], "a10 b5 a10 b5 a10 b5 b20 b20"))
    == "taking turns (75%, poor fit); a.dat waited 3.000s; fair turns 1.000s; 0 of 2 left waiting\n"

  for (reads, start) in [(8, "(88%, poor fit); "), (9, "(90%); ")] {
    line = line_of(scripted([200, 300], "b10" + " a10".repeat(reads)))
    expect line.starts_with("favoring the first {start}")
  }
}

test "a long stall is the last part" {
  var samples = scripted([100, 900], "a10 b10 a10 b10 . a10 b10")
  for edit sample in samples[5..] { sample.at += 39s }
  expect line_of(samples)
    == "taking turns (100%); a.dat waited 41.000s; fair turns 41.000s; 0 of 2 left waiting; "
      + "read nothing for 40.000s\n"
}

test "tied habits are all named" {
  expect line_of(scripted([30, 20], "a10 a10 a10 b10 b10"))
    == "a tie between draining one file and favoring the first (100%); b.dat waited 3.000s; "
      + "fair turns 1.000s; 0 of 2 left waiting\n"
  expect line_of(scripted([30, 40, 30], "a10 a10 a10 b10 b10 b10 b10 c10 c10 c10"))
    == "a tie between draining one file and favoring the first (100%); c.dat waited 7.000s; "
      + "fair turns 2.000s; 0 of 3 left waiting\n"
  expect line_of(scripted([10, 10], "a10 a+10 b10"))
    .starts_with("a tie between taking turns, draining one file and favoring the fullest (100%); ")
}

test "without evidence, there's no share" {
  expect line_of(scripted([0, 0], "a+10,a10,b+5,b5 ".repeat(2)))
    == "all habits are tied; no input waited; fair turns 0.000s; 0 of 2 left waiting\n"
  expect line_of(scripted([10], each("", "a10")))
    == "all habits are tied; no input waited; fair turns 0.000s; 0 of 1 left waiting\n"
}

test "a night with no input has nothing else to say" {
  expect line_of(scripted([], each("", "."))) == "no inputs\n"
}

// A sample with an input of five unread bytes for each name.
fn unread_at(at: Duration, names: [Text]) -> Sample {
  var sample = Sample { at, readings: Map() }
  for inode, name in names { sample.readings[3 + inode] = reading(0, 5, inode, name) }
  sample
}

fn line_for_names(names: [Text]) -> Text { line_of([unread_at(0s, names), unread_at(1s, names)]) }

test "a name is shown without the folder that all the inputs share" {
  expect line_for_names(["/n/east/a", "/n/west/a"]).contains("; east/a waited 1.000s; ")
}

test "a name can't break the line" {
  mark = each("\n", "\r", "\u{b}", "\u{c}", "\u{1b}", "\u{85}", "\u{2028}", "\u{2029}", "\u{202E}")
  expect line_for_names(["/n{mark}/a{mark}b", "/n{mark}/c"])
    == "all habits are tied; a\u{FFFD}b waited 1.000s; fair turns 1.000s; 0 of 2 left waiting\n"
}

test "a count has commas, as in the report" {
  names = List.filled_by(1000, number => "/n/{number}")
  expect line_for_names(names).ends_with("; 0 of 1,000 left waiting\n")
}

// The line as a person would copy it out of the report. Every time has to be whole milliseconds.
fn copied_from(full: Str) -> Text {
  if full.starts_with("0 inputs") { return "no inputs\n" }

  rows = table_in(full, "input  ")
  scored =
    rows.filter(row => row[4] != "0.000s" and not row.any(cell => cell.contains("not scored")))
  var longest = scored.first() else rows[0]
  for row in if scored.is_empty() { rows } else { scored } {
    if milliseconds(row[4]) > milliseconds(longest[4]) { longest = row }
  }

  late = rest_of_line(full, "Left waiting far longer: ")
  var parts: List<Text> = [
    copied_habit(full),
    if longest[4] == "0.000s" { "no input waited" } else { "{longest[0]} waited {longest[4]}" },
    "fair turns {rest_of_line(full, "the longest wait would be ").trim_suffix(".")}",
    "{if late == "nobody" { 0 } else { late.count(", ") + 1 }} of {full.cut(' ').0} left waiting",
  ]
  if full.ends_with(" waited.\n") {
    parts.push(
      "read nothing for {rest_of_line(full, "The collector read nothing for ").cut(' ').0}"
    )
  }

  parts.join("; ") + "\n"
}

fn copied_habit(full: Str) -> Text {
  best = rest_of_line(full, "Best fit: ")
  if best.starts_with("all habits are tied.") { return "all habits are tied" }

  top = table_in(full, "habit  ")[0]
  remark = if full.contains("That's a poor fit") { ", poor fit" } else { "" }
  "{if best.starts_with("a tie between ") { best } else { top[0] }} ({top[3]}{remark})"
}

// The cells of each row below the heading.
fn table_in(full: Str, heading: Str) -> List<List<Text>> {
  below = full.cut_text("\n{heading}").1 else panic("no table of {heading}")
  below.cut_text("\n\n").0.lines()[1..].map(line => {
    line.split_text("  ").filter(cell => not cell.is_empty()).map(cell => copy cell.trim())
  })
}

fn rest_of_line(full: Str, start: Str) -> Text {
  copy (full.cut_text(start).1 else panic("no line has {start}")).cut('\n').0
}

fn milliseconds(time: Str) -> Int {
  time.trim_suffix("s").replace(".", "").to_int() else panic("{time} isn't a time")
}

test "each figure is the report's" (habits: (Habit, Habit), seed: Int, turn: TurnSize?) {
  // The collector may change its habit, and the watch may be held up, or be very short.
  events = each_night_of_cuts(seed)
  var samples = samples_of(habits.0, events) + samples_of(habits.1, events)
  if each(false, true) { samples = with_settings(samples, seed) }
  var rng = random.new(seed), at = 0s
  samples.truncate(1 + rng.below(samples.size))
  for edit sample in samples {
    at += if rng.below(50) == 0 { 1m } else { (1 + rng.below(3)) * 250ms }
    (sample.at, sample.is_blurred) = (at, rng.below(20) == 0)
  }

  analysis = analyzed(samples, turn)
  expect render(analysis) == copied_from(report.render(analysis))
}
