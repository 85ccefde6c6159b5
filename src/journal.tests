import ./backlog { Bytes }
import ./habits { Habit }
import ./script { scripted }
import ./telescope { each_night_of_cuts, samples_of }

type Few = Int where 0 <= it <= 2
data View { descriptor: Few, name: Few, inode: Few, position: Bytes, size: Bytes }

fn replayed(samples: [Sample]) -> List<Sample> {
  var journal = Journal.new(), cursor = Cursor.new(), again = List<Sample>()
  for sample in samples { journal.add(sample) }
  while journal.advance(edit cursor) { again.push(cursor.sample()) }
  again
}

test "samples come back as they were added" (steps: List<(List<View>, u32, Bool)>) {
  var samples = List<Sample>(), at = 0s
  for (views, pause, is_blurred) in steps {
    readings: Map<Descriptor, Reading> = Map.of(views, view => {
      View { descriptor, name, inode, position, size } = view
      (descriptor, Reading { name: "{name}", file: FileId { device: 7, inode }, position, size })
    })

    at += Int(pause) * 1us
    samples.push(Sample { at, readings, is_blurred })
  }

  expect replayed(samples) == samples
}

test "a collector's night comes back, whichever guesses are right" (habit: Habit, seed: Int) {
  samples = samples_of(habit, each_night_of_cuts(seed))
  expect replayed(samples) == samples
}

test "an input that changes as it did before costs a byte" {
  samples = scripted([0, 9000], "a+700,a700,b512 ".repeat(10))
  var journal = Journal.new()
  for sample in samples[..10] { journal.add(sample) }
  before = journal.bytes.size
  journal.add(samples[10])
  expect journal.bytes.size - before == 2 + 7  // The time takes three, and the rest one each.
}

test "the largest numbers that a trace can have come back" {
  (most, file) = (Int.max_value(), FileId { device: Int.min_value(), inode: Int.max_value() })
  samples = [(0s, most, 0), (1us, 0, most), ((1 << 60) * 1us, most, 0)].map(
    ((at, position, size)) => {
      Sample { at, readings: Map.of_pairs([(most, Reading { name: "", file, position, size })]) }
    }
  )

  expect replayed(samples) == samples
}
