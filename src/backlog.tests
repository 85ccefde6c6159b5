// Follows samples of (position, end) that are a second apart.
fn followed(samples: [(Int, Int)]) -> Backlog {
  var backlog = Backlog.new(0s, samples[0].0, samples[0].1)
  for i in 1..samples.size { backlog.advance(i * 1s, samples[i].0, samples[i].1) }
  backlog
}

test "a quiet input doesn't wait, however long it goes unread" {
  quiet = followed([(5, 5), (5, 5), (5, 5), (5, 9), (9, 9)])
  expect quiet.longest_wait == 0s
}

test "a wait begins when the bytes are first seen, and ends at a read" {
  late = followed([(0, 0), (0, 0), (0, 4), (0, 6), (0, 6), (1, 6), (1, 6)])
  expect late.longest_wait == 2s and late.wait == 1s
}

test "an input that's read slowly doesn't wait" {
  slow = followed([(0, 4), (1, 4), (2, 4), (3, 8), (4, 8)])
  expect slow.longest_wait == 0s
}

type Few = Int where 0 <= it <= 3

test "agrees with a search of every pair of samples" (start: Few, steps: List<(Few, Few)>) {
  var samples: List<(Int, Int)> = [(0, start)]
  for (read, written) in steps {
    (position, end) = samples[samples.size - 1]
    samples.push((min(position + read, end + written), end + written))
  }

  var wait = 0
  for i, (position, end) in samples {
    for j in i..samples.size {
      if position < end and samples[j].0 == position { wait = max(wait, j - i) }
    }
  }

  expect followed(samples).longest_wait == wait * 1s
}
