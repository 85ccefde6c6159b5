// A trace has a line of JSON for each sample. A night has millions of samples, so a line only says
// what has changed since the one before.
import json { Json }
import ./backlog { Bytes }
import ./sample { Descriptor, FileId, Reading, Sample }

type Microseconds = Int where 0 <= it <= 1 << 60  // as far as a Duration goes

data Opened is Json {
  fd: Descriptor,
  name: Text,
  device: Int,
  inode: Int,
  position: Bytes,
  size: Bytes,
}

// Its parts apply in this order.
data Line is Json {
  at: Microseconds,
  blurred: Bool? = none,
  closed: List<Descriptor>? = none,
  opened: List<Opened>? = none,                     // each replaces whatever had its descriptor
  moved: List<(Descriptor, Bytes, Bytes)>? = none,  // the new position and size
}

pub type Damage = malformed(json.Error) | out_of_order | not_open(Descriptor)

pub Damage is Shown {
  fn text(self) -> LogLine {
    match self {
      :malformed(error) => "it isn't a sample: {error}"
      :out_of_order => "it's no later than the sample before it"
      :not_open(descriptor) => "descriptor {descriptor} isn't open"
    }
  }
}

fn unless_empty<T>(take items: List<T>) -> List<T>? {
  if items.is_empty() { none } else { items }
}

pub type Encoder { previous: Map<Descriptor, Reading> }

pub fn Encoder.new() -> Encoder { Encoder { previous: Map() } }

// Returns the sample's line, with its newline.
pub fn Encoder.encode(edit self, sample: Sample) -> Text {
  closed = @previous.keys().filter(descriptor => not sample.readings.has(descriptor))
  var opened = List<Opened>(), moved = List<(Descriptor, Bytes, Bytes)>()
  for fd, reading in sample.readings {
    Reading { name, file, position, size } = reading
    if @previous.get(fd) is some(before) and before.file == file and before.name == name {
      if before != reading { moved.push((fd, position, size)) }
    } else {
      opened.push(Opened { fd, name, device: file.device, inode: file.inode, position, size })
    }
  }

  @previous = sample.readings
  line = Line {
    at: sample.at.micros(),
    blurred: if sample.is_blurred { true } else { none },
    closed: unless_empty(closed),
    opened: unless_empty(opened),
    moved: unless_empty(moved),
  }

  json.encode(line) + "\n"
}

pub type Decoder { pub readonly sample: Sample, has_begun: Bool = false }

pub fn Decoder.new() -> Decoder { Decoder { sample: Sample { at: 0s, readings: Map() } } }

// Brings `sample` up to this line. After a failure it's of no use.
pub fn Decoder.decode(edit self, text: [u8]) {
  line = json.decode_strict<Line>(text) catch e { fail Damage.malformed(e) }
  at = line.at * 1us
  if @has_begun and at <= @sample.at { fail Damage.out_of_order }
  (@sample.at, @has_begun) = (at, true)
  @sample.is_blurred = line.blurred == true

  for fd in line.closed else [] {
    _ = @sample.readings.swap_remove(fd) else fail Damage.not_open(fd)
  }

  for opened in line.opened else [] {
    Opened { fd, name, device, inode, position, size } = opened
    @sample.readings[fd] = Reading { name, file: FileId { device, inode }, position, size }
  }

  for (fd, position, size) in line.moved else [] {
    edit reading = @sample.readings.get(fd) else fail Damage.not_open(fd)
    (reading.position, reading.size) = (position, size)
  }
}
