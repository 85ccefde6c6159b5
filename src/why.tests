import ./sample { Sample }
import ./script { night_of, renamed, scripted }

fn why_of(samples: [Sample], row: RowNumber) -> Text {
  var text = ""
  night = night_of(samples)
  render(night.waits(night.survey().names(), row, top: 10), piece => text.add(piece))
  text
}

test "an input goes by its path, or by its name without the folder that all share" {
  names: List<Text> = ["/n/east/a", "/n/west/a"]
  expect rows_called(each("/n/west/a", "west/a"), names) == [1]
  expect rows_called(each("a", "n/west/a", "/west/a", "", "west/"), names).is_empty()
  expect rows_called("a", names[..1]) == [0] and rows_called("east/a", names[..1]).is_empty()
}

test "a name with control characters goes by how it's shown, or by its path" {
  names: List<Text> = ["/n/a\t", "/n/a\n", "/n/b\n", "/n/c\u{200E}d"]
  expect rows_called("b\u{FFFD}", names) == [2]
  expect rows_called(each("cd", "c\u{FFFD}d"), names) == [3]
  expect rows_called("a\u{FFFD}", names) == [0, 1] and rows_called("/n/a\n", names) == [1]
}

test "a file's name can't move the cursor" {
  samples = renamed(scripted([5, 5], "a1 a1"), ["/n/a\u{1b}[2J", "/n/b\u{1b}[2J"])
  expect not why_of(samples, each(0, 1)).contains("\u{1b}")
}

test "one wait and one byte are singular" {
  text = why_of(scripted([5, 5, 5], "a1,c1"), 1)
  expect text.starts_with("b.dat waited 1 time, for 1.000s of 1.000s.\n")
  expect text.contains("  a.dat, c.dat (1 byte each)\n")
}

test "times are added up before they're rounded down" {
  var samples = scripted([9], ". a1 .")
  for at, edit sample in samples { sample.at = 900us + at * 1600us }
  expect why_of(samples, 0) == """
    a.dat waited 2 times, for 0.003s of 0.004s.

      from      to  waited  longest pause  then           most read meanwhile
    0.000s  0.002s  0.001s         0.001s  read           nothing
    0.004s  0.005s  0.001s         0.001s  still waiting  nothing

    """
}

test "histories that share a row each have their waits, and can hold each other up" {
  samples = renamed(scripted([50, 50, 50], "c30 b10 a-"), ["/n/log", "/n/log", "/n/c"])
  expect why_of(samples, 1) == """
    log waited 3 times, for 4.000s of 3.000s.

      from      to  waited  longest pause  then           most read meanwhile
    0.000s  2.000s  2.000s         0.000s  history ended  c (30 bytes)
    0.000s  1.000s  1.000s         0.000s  read           c (30 bytes)
    2.000s  3.000s  1.000s         1.000s  still waiting  nothing

    read meanwhile  bytes  share
    c                  60    85%
    log                10    14%

    """
}

test "what's read during two of a row's waits counts for each" {
  samples = renamed(scripted([50, 40, 60], "c30 c30 b15 a-"), ["/n/a.dat", "/n/a.dat", "/n/c.dat"])
  expect why_of(samples, 0) == """
    a.dat waited 3 times, for 6.000s of 4.000s.

      from      to  waited  longest pause  then           most read meanwhile
    0.000s  3.000s  3.000s         0.000s  history ended  c.dat (60 bytes)
    0.000s  2.000s  2.000s         0.000s  read           c.dat (60 bytes)
    3.000s  4.000s  1.000s         1.000s  still waiting  nothing

    read meanwhile  bytes  share
    c.dat             120    88%
    a.dat              15    11%

    """
}

test "a row's bytes may add up to more than a file can hold" {
  most = Int.max_value()
  text = why_of(scripted([most, 1], "a{most} a={most} a{most}"), 1)
  expect text.contains("a.dat (18,446,744,073,709,551,614 bytes)\n") and text.ends_with(" 100%\n")
}
