import ./sample { Sample }
import ./script { analyzed, scripted }

fn line_of(samples: [Sample]) -> Text { render(analyzed(samples)) }

test "a wait of zero isn't named" {
  expect line_of(scripted([100, 900], "a10,b10 a10,b10"))
    == "taking turns (100%); no input waited; fair turns 0.000s; 0 of 2 left waiting\n"
}

test "of equal waits, the first in the table is named" {
  expect line_of(scripted([0, 50, 0], "a+60,b10,c+40 c10 c10 c10"))
    == "favoring the last (100%); a.dat waited 3.000s; fair turns 2.000s; 0 of 3 left waiting\n"

  // The table goes by the latest descriptor.
  expect line_of(scripted([5, 5], "a>7 .")).contains("; b.dat waited 2.000s; ")
}

test "waits are compared before they're rounded down" {
  var samples = scripted([0, 5], "a+5 .")
  (samples[1].at, samples[2].at) = (1us, 1s + 500us)
  expect line_of(samples).contains("; b.dat waited 1.000s; ")

  samples[2].at = 2us
  expect line_of(samples).contains("; b.dat waited 0.000s; ")
}

test "a poor fit is called so" {
  expect line_of(scripted([100, 900], "a10 b5 a10 b5 a10 b5 b20 b20"))
    == "taking turns (75%, poor fit); a.dat waited 3.000s; fair turns 1.000s; 0 of 2 left waiting\n"

  for (reads, start) in [(8, "(88%, poor fit); "), (9, "(90%); ")] {
    line = line_of(scripted([200, 300], "b10" + " a10".repeat(reads)))
    expect line.starts_with("favoring the first {start}")
  }
}

test "a long stall is the last part" {
  var samples = scripted([100, 900], "a10 b10 a10 b10 . a10 b10")
  for edit sample in samples[5..] { sample.at += 39s }
  expect line_of(samples)
    == "taking turns (100%); a.dat waited 41.000s; fair turns 41.000s; 0 of 2 left waiting; "
      + "read nothing for 40.000s\n"
}

test "tied habits are all named" {
  expect line_of(scripted([30, 40, 30], "a10 a10 a10 b10 b10 b10 b10 c10 c10 c10"))
    == "a tie between draining one file and favoring the first (100%); c.dat waited 7.000s; "
      + "fair turns 2.000s; 0 of 3 left waiting\n"
  expect line_of(scripted([10, 10], "a10 a+10 b10"))
    .starts_with("a tie between taking turns, draining one file and favoring the fullest (100%); ")
}

test "without evidence, there's no share" {
  expect line_of(scripted([10], each("", "a10")))
    == "all habits are tied; no input waited; fair turns 0.000s; 0 of 1 left waiting\n"
}

test "a night with no input has nothing else to say" {
  expect line_of(scripted([], each("", "."))) == "no inputs\n"
}
