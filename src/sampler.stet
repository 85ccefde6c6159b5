// Takes samples of a running process. /proc shows one descriptor at a time while the collector
// carries on, so a single pass could show a read without the read or the arrival that came before
// it. Passes are repeated until two agree, since what they show then all held at one moment.
import glob
import io
import ./backlog { Bytes }
import ./procfs { Access, Process, is_made_up }
import ./sample { Descriptor, FileId, Reading, Sample }
import ./warnings { Warnings }

// Files that are always changing never let two passes agree.
const max_repeated_passes = 3

type Readings = Map<Descriptor, Reading>
type Views = Map<Descriptor, View>
type Problems = Map<Descriptor, io.Error>

// One descriptor on a regular file.
data View { reading: Reading, access: Access }

// Readings that two passes agree on, at a time between those passes.
data Settled {
  at: MonotonicTime,
  readings: Readings,
  is_blurred: Bool,  // no two passes agreed, so these are the best of the last two
}

data Look {
  inputs: Settled,         // a reading for each descriptor, though several may be on one file
  read_only: Set<FileId>,  // the files that have a descriptor that only reads
  unmatched: List<Text>,   // the names that are due a warning, since no pattern matches them
}

pub type Sampler {
  process: Process,
  patterns: List<Text>,
  began: MonotonicTime,
  warnings: Warnings = Warnings.new(),
  // The inputs as they last were. The look has every descriptor of each file, and the sample just
  // one for each.
  last_look: Readings = Map(),
  last_sample: Readings = Map(),
  read_only: Set<FileId> = Set(),  // as of the last look
}

pub fn Sampler.new(process: Process, take patterns: List<Text>) -> Sampler {
  Sampler { process, patterns, began: Clock.monotonic() }
}

// Returns none once the process has ended. A look that overlaps the exit of the thread that it goes
// through is dropped, since that would show the files being closed one by one.
pub fn Sampler.sample(edit self) -> Sample? {
  loop {
    var problems = Problems()
    look = @look_for_all(edit problems) catch e {
      if @process.find_again() == @process { fail e }
      none
    }

    process = try @process.find_again()
    if process == @process and look is some(Look { inputs, read_only, unmatched }) {
      for descriptor, problem in problems { @warnings.warn_of_problem(descriptor, problem) }
      for name in unmatched { @warnings.warn_of_unmatched(name) }
      @last_sample = one_per_file(inputs.readings, @last_sample)
      (@last_look, @read_only) = (inputs.readings, read_only)
      return Sample {
        at: inputs.at - @began,
        readings: @last_sample,
        is_blurred: inputs.is_blurred,
      }
    }

    @process = process
  }
}

// A descriptor that's replaced by another during a look is missed. That would end its file's
// history, or let a writer stand in for it. So it takes two looks to find that one has gone.
fn Sampler.look_for_all(self, edit problems: Problems) -> Look {
  first = @look(edit problems)
  found = Set.of(first.inputs.readings.map((_, reading) => reading.file))
  has_all = @last_sample.all((_, input) => {
    found.has(input.file) and (first.read_only.has(input.file) or not @read_only.has(input.file))
  })

  if has_all { first } else { @look(edit problems) }
}

fn Sampler.look(self, edit problems: Problems) -> Look {
  // No failure on a single descriptor ends the watch.
  claim if Process.descriptors returned _ { succeeds }

  var views = Views(), read_only = Set<FileId>()
  for fd in @process.descriptors() {
    view = @try_to_examine(fd, edit problems) else continue
    if view.access is :read_only { read_only.add(view.reading.file) }
    views[fd] = view
  }

  inputs = @settle_those(views, edit problems, view => is_input(view, read_only, @patterns))

  // These are settled apart from the inputs, so that they can't blur a sample.
  others = @settle_those(views, edit problems, view => {
    is_unmatched(view, @patterns) and not @warnings.has_named(view.reading.name)
  })

  Look { unmatched: names_apart_from(others.readings, inputs.readings), inputs, read_only }
}

// Passes over the descriptors that are wanted again, until they're settled. The views are the first
// pass.
fn Sampler.settle_those(
  self,
  views: Views,
  edit problems: Problems,
  is_wanted: fn(View) -> Bool,
) -> Settled {
  var first = Readings()
  for fd, view in views {
    if is_wanted(view) { first[fd] = view.reading }
  }

  settle(first, fd => {
    view = try @try_to_examine(fd, edit problems)
    if is_wanted(view) { view.reading } else { none }
  })
}

// A file that no pattern matches may still be an input, by another of its names.
fn names_apart_from(others: Readings, inputs: Readings) -> List<Text> {
  others.filter_map((_, other) => {
    if inputs.any((_, input) => input.file == other.file) { none } else { copy other.name }
  })
}

// One descriptor that can't be examined, such as a stale one on NFS, is left out.
fn Sampler.try_to_examine(self, descriptor: Descriptor, edit problems: Problems) -> View? {
  @examine(descriptor) catch e {
    problems[descriptor] = e
    none
  }
}

// Returns none unless it can read a regular file outside /sys and /proc. The size is read before
// the position, which `certain_size` relies on. A new name is looked up in every pass, since the
// descriptor may have been on another file at that moment.
fn Sampler.examine(self, descriptor: Descriptor) -> View? {
  file = try @process.regular_file(descriptor)
  found = @process.fd_info(descriptor) catch e {
    // A position in /proc/PID/mem can be out of range, and that needs no warning.
    if is_made_up(@process.file_name(descriptor), file.id) { return none }
    fail e
  }

  info = try found
  if info.access is :unreadable { return none }

  var reading = Reading { name: "", file: file.id, position: info.position, size: file.size }
  name = @earlier_name(descriptor, reading) else @process.file_name(descriptor)
  if is_made_up(name, file.id) { return none }

  reading.name = name else "deleted file with inode {file.id.inode}"
  View { reading, access: info.access }
}

// The name of the history that the reading continues, on this descriptor or another. So an input
// keeps its name while its history lasts. Any other file's is looked up each time, since it may
// come to match a pattern.
fn Sampler.earlier_name(self, descriptor: Descriptor, reading: Reading) -> Text? {
  if @last_look.get(descriptor) is some(earlier) and reading.continues(earlier) {
    return earlier.name
  }

  for _, earlier in @last_sample {
    if reading.continues(earlier) { return earlier.name }
  }

  none
}

// A file that's also open for writing is more likely the collector's own database than an input,
// so it only counts if a pattern names it. Writes move a position just as reads do, so a descriptor
// that can write never counts if its file has one that only reads.
fn is_input(view: View, read_only: Set<FileId>, patterns: [Text]) -> Bool {
  if patterns.is_empty() { return view.access is :read_only }
  if view.access is :read_write and read_only.has(view.reading.file) { return false }
  has_match(view.reading.name, patterns)
}

fn is_unmatched(view: View, patterns: [Text]) -> Bool {
  not patterns.is_empty()
    and view.access is :read_only
    and not has_match(view.reading.name, patterns)
}

fn has_match(name: Str, patterns: [Text]) -> Bool {
  file_name = name.cut_last('/').1 else name
  patterns.any(pattern => {
    glob.matches_wildcard(pattern, if pattern.has('/') { name } else { file_name })
  })
}

// Repeats the first pass until two agree. A descriptor that moves to another file meanwhile is left
// out.
fn settle(take first: Readings, look_again: fn(Descriptor) -> Reading?) -> Settled {
  var earlier = first, passes = 0
  loop {
    at = Clock.monotonic()
    var later = Readings()
    for descriptor, reading in earlier {
      again = look_again(descriptor) else continue
      if again.file == reading.file { later[descriptor] = again }
    }

    passes += 1
    if later == earlier { return Settled { at, readings: later, is_blurred: false } }
    if passes == max_repeated_passes {
      return Settled { at, readings: reconcile(earlier, later), is_blurred: true }
    }

    earlier = later
  }
}

// Takes the positions of the earlier pass, since those have a size on either side.
fn reconcile(earlier: Readings, later: Readings) -> Readings {
  var readings = Readings()
  for descriptor, before in earlier {
    after = later.get(descriptor) else continue
    if after.name != before.name { continue }  // One of them may be another file's.
    size = certain_size(before.size, before.position, after.size)
    readings[descriptor] = Reading { ..before, size }
  }

  readings
}

// The size to record, from those that were seen before and after the position was read.
fn certain_size(before: Bytes, position: Bytes, after: Bytes) -> Bytes {
  // A byte only counts as unread if it was there both before and after.
  claim max(result - position, 0) == max(min(before, after) - position, 0)

  // A file that grew and was read meanwhile doesn't seem truncated, now or in the next sample.
  claim if before <= after { before <= result <= after }
  claim if position <= after { position <= result }

  min(max(before, position), after)
}

// Duplicated descriptors share a position, and would look like two inputs that are read in step.
// So a file is listed once, at the position that's furthest along. Its descriptor says whether it's
// first or last, so it keeps the one in the previous sample while that's open on it. Otherwise it
// gets the lowest of those that are furthest along.
fn one_per_file(readings: Readings, previous: Readings) -> Readings {
  var listed = Readings()
  for file, views in readings.entry_list().group_by(view => view.value.file) {
    leader = views.max_by(view => (view.value.position, -view.key)) else panic("it's in a group")
    kept = views.first_where(view => previous.get(view.key)?.file == file) else leader
    listed[kept.key] = Reading { ..leader.value, name: kept.value.name }
  }

  listed
}
