// Samples that are written out by hand, and their analysis.
import ./analysis { Analysis }
import ./fair { TurnSize }
import ./night { Night }
import ./sample { FileId, Reading, Sample }

// The files a.dat, b.dat and so on begin with these sizes, and all their bytes unread. The script
// has a word for each interval of a second. In it, a10 reads 10 bytes of a.dat, a+10 adds 10, a=0
// cuts the file to 0 and rewinds it, commas join several of those, and a dot is a pause.
pub fn scripted(sizes: [Int], script: Str) -> List<Sample> {
  var sample = Sample { at: 0s, readings: Map() }
  for at, size in sizes {
    name = "/n/{Char(u8('a' + at))}.dat"
    file = FileId { device: 1, inode: at }
    sample.readings[3 + at] = Reading { name, file, position: 0, size }
  }

  var samples: List<Sample> = [sample]
  for word in script.words() {
    sample.at += 1s
    for change in word.split(',') {
      if change == "." { continue }
      edit reading = sample.readings.get(3 + Int(change[0] - 'a')) else panic("no such file")
      bytes = change[1..].trim_prefix("=").to_int() else panic("no number")
      match change[1] {
        '+' => reading.size += bytes
        '=' => { (reading.position, reading.size) = (0, bytes) }
        else => reading.position += bytes
      }
    }

    samples.push(sample)
  }

  samples
}

pub fn analyzed(samples: [Sample], turn: TurnSize? = none) -> Analysis {
  var night = Night.new()
  for sample in samples { night.add(sample) }
  night.analysis(turn)
}
