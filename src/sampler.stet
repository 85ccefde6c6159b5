// Takes samples of a running process. /proc shows one descriptor at a time while the collector
// carries on, so the order of the questions matters:
//
// 1. Sizes come before positions, so that bytes which were never left unread don't seem to be.
// 2. Positions are read until two passes agree. They then all held at one moment, and a read can't
//    seem to come before one that it followed.
// 3. Sizes are read again, to catch a file that was truncated or replaced meanwhile.
import glob
import io
import ./backlog { Bytes }
import ./procfs { Access, Process }
import ./sample { Descriptor, FileId, Reading, Sample }

// A collector that's always reading never lets two passes agree.
const max_repeated_passes = 3

type Positions = Map<Descriptor, Bytes>

pub type Sampler {
  process: Process,
  patterns: List<Text>,
  began: MonotonicTime,
  // The last look at each readable file. A file keeps its name for as long as its history lasts.
  known: Map<Descriptor, Reading> = Map(),
  warned: Set<Descriptor> = Set(),
}

pub fn Sampler.new(process: Process, take patterns: List<Text>) -> Sampler {
  Sampler { process, patterns, began: Clock.monotonic() }
}

// Returns none once the process has ended. A sample that overlaps its exit is dropped, since that
// would show the files being closed one by one.
pub fn Sampler.sample(edit self) -> Sample? {
  var problems = Map<Descriptor, io.Error>()
  sample = @look(edit problems) catch e {
    if not @process.is_running() { return none }
    fail e
  }

  if not @process.is_running() { return none }
  for descriptor, problem in problems {
    if not @warned.has(descriptor) {
      Log.line("unserved: leaving out descriptor {descriptor}: {problem}")
      @warned.add(descriptor)
    }
  }

  sample
}

fn Sampler.look(edit self, edit problems: Map<Descriptor, io.Error>) -> Sample {
  inputs = @find_inputs(edit problems)
  var positions: Positions = Map.of_pairs(inputs.map((fd, input) => (fd, input.position)))
  (at, has_settled) = settle(edit positions, descriptor => @process.cursor(descriptor)?.position)

  var readings = Map<Descriptor, Reading>()
  for descriptor, input in inputs {
    position = positions.get(descriptor) else continue
    after = @process.regular_file(descriptor) else continue
    if after.id != input.file { continue }
    size = certain_size(input.size, position, after.size)
    readings[descriptor] = Reading { ..input, position, size }
  }

  Sample { at: at - @began, readings: one_per_file(readings), is_blurred: not has_settled }
}

// One descriptor that can't be examined, such as a stale one on NFS, doesn't end the whole watch.
fn Sampler.find_inputs(
  edit self,
  edit problems: Map<Descriptor, io.Error>,
) -> Map<Descriptor, Reading> {
  var readable = Map<Descriptor, Reading>(), inputs = Map<Descriptor, Reading>()
  for descriptor in @process.descriptors() {
    found = @examine(descriptor) catch e {
      problems[descriptor] = e
      continue
    }

    (reading, access) = found else continue
    if is_input(reading.name, access, @patterns) { inputs[descriptor] = reading }
    readable[descriptor] = reading
  }

  @known = readable
  inputs
}

// Returns none unless it's a regular file that's open for reading.
fn Sampler.examine(self, descriptor: Descriptor) -> (Reading, Access)? {
  file = try @process.regular_file(descriptor)
  cursor = try @process.cursor(descriptor)
  if cursor.access is :unreadable { return none }

  var reading = Reading { name: "", file: file.id, position: cursor.position, size: file.size }
  reading.name = if @known.get(descriptor) is some(earlier) and reading.continues(earlier) {
    earlier.name
  } else {
    @process.file_name(descriptor) else "deleted file with inode {file.id.inode}"
  }

  (reading, cursor.access)
}

// A file that's also open for writing is more likely the collector's own database than an input,
// so it only counts if a pattern names it.
fn is_input(name: Str, access: Access, patterns: [Text]) -> Bool {
  if patterns.is_empty() { return access is :read_only }
  file_name = name.cut_last('/').1 else name
  patterns.any(pattern => {
    glob.matches_wildcard(pattern, if pattern.has('/') { name } else { file_name })
  })
}

// Reads the positions again until they stop changing. Returns a time between the last two passes,
// and whether those agreed.
fn settle<E>(
  edit positions: Positions,
  read_position: fn(Descriptor) -> Bytes? fails E,
) -> (MonotonicTime, Bool) {
  var passes = 0
  loop {
    at = Clock.monotonic()
    var again = Positions()
    for descriptor, _ in positions {
      if read_position(descriptor) is some(position) { again[descriptor] = position }
    }

    has_settled = again == positions
    positions = again
    passes += 1
    if has_settled or passes == max_repeated_passes { return (at, has_settled) }
  }
}

// The size to record, from those that were seen before and after the position was read.
fn certain_size(before: Bytes, position: Bytes, after: Bytes) -> Bytes {
  // A byte only counts as unread if it was there both before and after.
  claim max(result - position, 0) == max(min(before, after) - position, 0)

  // A file that grew and was read meanwhile doesn't seem truncated, now or in the next sample.
  claim if before <= after { before <= result <= after }
  claim if position <= after { position <= result }

  min(max(before, position), after)
}

// Duplicated descriptors share a position, and would look like two inputs that are read in step.
// This keeps the one that's furthest along, and of those the lowest.
fn one_per_file(take readings: Map<Descriptor, Reading>) -> Map<Descriptor, Reading> {
  var leaders = Map<FileId, (Bytes, Int)>()
  for descriptor, reading in readings {
    rank = (reading.position, -descriptor)
    edit leader = leaders.get_or_insert(reading.file, rank)
    if rank > leader { leader = rank }
  }

  readings.retain((fd, reading) => leaders.get(reading.file) == (reading.position, -fd))
  readings
}
