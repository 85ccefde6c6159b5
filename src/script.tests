// Samples that are written out by hand, with their analysis and their report.
import random
import ./analysis { Analysis }
import ./fair { TurnSize }
import ./night { Night }
import ./report
import ./sample { FileId, Reading, Sample }

pub fn reading(position: Int, size: Int, inode: Int = 1, name: Str = "a") -> Reading {
  Reading { name, file: FileId { device: 1, inode }, position, size }
}

// The files a.dat, b.dat and so on begin with these sizes, and all their bytes unread. The script
// has a word for each interval of a second. In it, a10 reads 10 bytes of a.dat, a+10 adds 10, a=0
// cuts the file to 0 and rewinds it, a/0 only cuts it, a*5 replaces it with one of 5 bytes, a-
// closes it, a>7 puts it on descriptor 7, commas join several of those, and a dot is a pause.
pub fn scripted(sizes: [Int], script: Str) -> List<Sample> {
  var files = List.filled_by(sizes.size, at => {
    name = "/n/{Char(u8('a' + at))}.dat"
    File { descriptor: 3 + at, reading: reading(0, sizes[at], inode: at, name: name) }
  })

  var samples: List<Sample> = [sample_of(files, 0s)]
  for word in script.words() {
    for change in word.split(',') {
      if change != "." { files[Int(change[0] - 'a')].apply(change[1..]) }
    }

    samples.push(sample_of(files, samples.size * 1s))
  }

  samples
}

// The same samples, with each of a script's or a telescope's files called by the name in its place.
pub fn renamed(take samples: List<Sample>, names: [Text]) -> List<Sample> {
  for edit sample in samples {
    for _, edit input in sample.readings { input.name = names[input.file.inode % 100] }
  }

  samples
}

data File { descriptor: Int?, reading: Reading }

fn File.apply(edit self, change: Str) {
  if change == "-" {
    @descriptor = none
    return
  }

  number = change.trim_chars(signs).to_int() else panic("no number")
  if change[0] is '=' | '*' { (@reading.position, @reading.size) = (0, number) }
  match change[0] {
    '+' => @reading.size += number
    '/' => @reading.size = number
    '*' => @reading.file.inode += 100
    '>' => @descriptor = number
    '=' => {}
    else => @reading.position += number
  }
}

const signs = ascii_set("+=/*>")

fn sample_of(files: [File], at: Duration) -> Sample {
  var sample = Sample { at, readings: Map() }
  for file in files {
    if file.descriptor is some(descriptor) { sample.readings[descriptor] = file.reading }
  }

  sample
}

// Adds a file that never changes. It may be closed, moved, or replaced by one of the same size.
pub fn with_settings(samples: [Sample], seed: Int) -> List<Sample> {
  var night = copy samples, rng = random.new(seed)
  var settings = Reading {
    name: "settings",
    file: FileId { device: 2, inode: 0 },
    position: rng.below(20),
    size: rng.below(200),
  }

  for edit sample in night {
    if rng.below(20) == 0 { settings.file.inode += 1 }
    if rng.below(20) > 0 { sample.readings[[0, 0, 0, 9][rng.below(4)]] = settings }
  }

  night
}

pub fn night_of(samples: [Sample]) -> Night {
  var night = Night.new()
  for sample in samples { night.add(sample) }
  night
}

pub fn analyzed(samples: [Sample], turn: TurnSize? = none) -> Analysis {
  night_of(samples).analysis(turn)
}

pub fn report_of(samples: [Sample], turn: TurnSize? = none) -> Text {
  report.render(analyzed(samples, turn))
}
