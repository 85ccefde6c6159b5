import file_details
import system { FakeDisk, FakeLog }
import unix { FakeStderr, Metadata }
import ./fake_proc { close, end_thread, open_as, open_path, set_position, set_size, set_status }
import ./fake_proc { start_process, start_thread }
import ./script { reading }

with Fs, Disk, FileInfo, FileControl = FakeDisk.new(), Stderr = FakeStderr {}

fn start(patterns: List<Text> = []) -> Sampler {
  start_process()
  for name in ["camera.dat", "guider.dat", "index.db", "log"] { set_size(name, 50) }
  open_as(3, "camera.dat", position: 7)
  open_as(4, "guider.dat")
  open_as(5, "index.db", flags: "0100002")
  open_as(6, "log", flags: "0102001")
  open_as(7, "")  // the folder
  Sampler.new(Process.find(42) else panic("it's running"), patterns)
}

fn Sampler.seen(edit self) -> List<Text> {
  sample = @sample() else panic("it's running")
  sample.readings.map((fd, input) => "{fd} {input.name} {input.position}/{input.size}")
}

// The next listing of the descriptors shows them as they are now, whatever happens meanwhile.
fn list_early() {
  _ = io.list_names("/proc/42/fd")
  Fs.list.answer_next(Fs.list.calls.last()?.result else panic("it was called"))
}

type SomeDescriptor = Int where 8 <= it <= 11
type Position = Int where 0 <= it <= 3
type Instrument = camera | guider
type Choice = Int where 0 <= it <= 3

// Which files are inputs.

test "the inputs are the regular files that are only open for reading" {
  var sampler = start()
  expect sampler.seen() == ["3 /data/camera.dat 7/50", "4 /data/guider.dat 0/50"]
}

test "patterns choose among the readable files, by name or by path" {
  var sampler = start(["g*.dat", "/*/index.*", "log", "data*"])
  expect sampler.seen() == ["4 /data/guider.dat 0/50", "5 /data/index.db 0/50"]
}

test "a file that's renamed to match a pattern becomes an input" {
  var sampler = start(["dome.dat"])
  expect sampler.seen() == []
  io.rename("/data/camera.dat", "/data/dome.dat")
  open_as(3, "dome.dat", position: 7)
  expect sampler.seen() == ["3 /data/dome.dat 7/50"]
}

const folder_names: List<Text> = ["sys", "proc", "system", "data"]

test "a file is an input, or has a warning, unless it's under /sys or /proc" (
  folders: List<Choice>,
  can_write: Bool,
  is_examinable: Bool,
) with Log = FakeLog.new() {
  pattern = each(none, some("*"), some("*.dat"))
  start_process()
  folder = folders.first_items(3).map(at => "/{folder_names[at]}").join("") + "/net"
  io.make_folders(system.any_path(folder))
  Fs.files["{folder}/mtu"] = List.filled(4096, u8(0))
  path = system.any_path("{folder}/mtu")
  open_path(3, path, if is_examinable { 6 } else { -1 }, if can_write { "02" } else { "0" })

  patterns: List<Text> = if pattern is some(only) { [copy only] } else { [] }
  var sampler = Sampler.new(Process.find(42) else panic("it's running"), patterns)
  mentions = sampler.seen().size + Stderr.bytes.utf8_lossy().lines().size + Log.line.calls.size
  is_made_up = folders.first() is some(0 | 1)
  is_ignored = can_write and is_examinable and pattern != "*"
  expect mentions == if is_made_up or is_ignored { 0 } else { 1 }
}

test "a file that has lost its name is an input, unless it's on the file system of /sys" {
  var sampler = start()
  for descriptor in 4..=7 { close(descriptor) }

  // The fake disk is all one file system.
  is_in_sys = each(false, true)
  io.make_folders("/sys")
  if is_in_sys { io.make_folders("/sys/kernel") }
  for _ in 0..2 { Disk.real_path.answer_next(:failed(:missing)) }
  seen = sampler.seen()
  expect seen.size == if is_in_sys { 0 } else { 1 }
  expect seen.all(line => line.starts_with("3 deleted file with inode "))
}

// Their names.

test "a renamed file keeps its name until its descriptor moves to another" {
  var sampler = start(["camera.*"])
  _ = sampler.seen()
  io.rename("/data/camera.dat", "/data/old")
  open_as(3, "old", position: 9)
  expect sampler.seen() == ["3 /data/camera.dat 9/50"]

  set_size("camera.new", 60)
  open_as(3, "camera.new", position: 9)
  expect sampler.seen() == ["3 /data/camera.new 9/60"]
}

test "a renamed file is still an input on another descriptor" {
  var sampler = start(["camera.dat"])
  _ = sampler.seen()
  io.rename("/data/camera.dat", "/data/old")
  open_as(9, "old", position: 7)
  close(3)
  expect sampler.seen() == ["9 /data/camera.dat 7/50"]
}

test "a file doesn't get the name of one that had its descriptor for a moment" {
  var sampler = start()
  close(4)
  Disk.real_path.answer_next(:ok("/data/log"))
  for _ in 0..2 { expect sampler.seen() == ["3 /data/camera.dat 7/50"] }
}

// Descriptor 3 is on this file, by this name. If `is_misnamed`, a first lookup gives its twin's.
data Naming { file: Instrument, is_part: Bool, is_misnamed: Bool }

fn name_of(file: Instrument, is_part: Bool) -> Text {
  "{file.name}.{if is_part { "part" } else { "dat" }}"
}

test "an input has its own name from when its history began" (steps: List<Naming?>) {
  start_process()
  for file in Instrument.all { set_size(name_of(file, false), 50) }
  var sampler = Sampler.new(Process.find(42) else panic("it's running"), ["*.dat"])
  var input: Instrument? = none
  for step in steps {
    close(3)
    if step is some(Naming { file, is_part, is_misnamed }) {
      (name, other_name) = (name_of(file, is_part), name_of(file, not is_part))
      if io.exists("/data/{other_name}") { io.rename("/data/{other_name}", "/data/{name}") }
      open_as(3, name)
      if input != file {
        input = if is_part { none } else { file }
        twin: Instrument = if file is :camera { :guider } else { :camera }
        if is_misnamed {
          Disk.real_path.answer_next(:ok("/data/{name_of(twin, false)}"))
        }
      }
    } else {
      input = none
    }

    expect sampler.seen() == if input is some(file) { ["3 /data/{file.name}.dat 0/50"] } else { [] }
  }
}

data Move { to: SomeDescriptor, is_renamed: Bool, is_after_listing: Bool }

test "a file that stays open is in every sample, by its first name" (moves: List<Move>) {
  var sampler = start(["camera.dat"]), descriptor = 3, name = "camera.dat"
  _ = sampler.seen()
  for step, move in moves {
    if move.is_after_listing { list_early() }
    if move.is_renamed {
      io.rename("/data/{name}", "/data/old{step}")
      name = "old{step}"
    }

    close(descriptor)
    descriptor = move.to
    open_as(descriptor, name, position: 7)
    expect sampler.seen() == ["{descriptor} /data/camera.dat 7/50"]
  }
}

// Files with several descriptors, or a new one.

test "a file that's open twice is one input" {
  var sampler = start(["camera.dat"])
  open_as(10, "camera.dat", position: 7)
  expect sampler.seen() == ["3 /data/camera.dat 7/50"]
  set_position(10, 8)
  expect sampler.seen() == ["3 /data/camera.dat 8/50"]
}

// A descriptor is put at a position in a file, or closed.
type Change = (SomeDescriptor, (Instrument, Position)?)

test "an input keeps its descriptor for as long as that's open on it" (changes: List<Change>) {
  start_process()
  for file in Instrument.all { set_size(file.name, 50) }
  var sampler = Sampler.new(Process.find(42) else panic("it's running"), [])
  var open = Map<Int, (Instrument, Int)>(), before = Readings()
  for (descriptor, place) in changes {
    if place is some((file, position)) {
      open_as(descriptor, file.name, position)
      open[descriptor] = (file, position)
    } else {
      close(descriptor)
      _ = open.swap_remove(descriptor)
    }

    now = (sampler.sample() else panic("it's running")).readings
    for file in Instrument.all {
      name = "/data/{file.name}"
      furthest = open.values().filter(at => at.0 == file).map(at => at.1).max()
      listed = now.entry_list().filter(entry => entry.value.name == name)
      expect listed.size <= 1 and listed.first()?.value.position == furthest
      for entry in listed { expect open.get(entry.key)?.0 == file }
      for fd, earlier in before {
        if earlier.name == name and open.get(fd)?.0 == file { expect listed[0].key == fd }
      }
    }

    before = now
  }
}

test "a file that's reopened just after the descriptors are listed is still in the sample" {
  var sampler = start(["camera.dat"])
  _ = sampler.seen()
  list_early()
  open_as(9, "camera.dat", position: 7)
  close(3)
  expect sampler.seen() == ["9 /data/camera.dat 7/50"]
}

// A descriptor is opened on camera.dat, or closed.
data Opening { position: Position, can_write: Bool }

test "a writer only counts while its file has no descriptor that only reads" (
  changes: List<(SomeDescriptor, Opening?)>,
) {
  var sampler = start(["camera.dat"]), open = Map<Int, Opening>()
  close(3)
  for (descriptor, change) in changes {
    close(descriptor)
    _ = open.swap_remove(descriptor)
    if change is some(opening) {
      flags = if opening.can_write { "0100002" } else { "0100000" }
      open_as(descriptor, "camera.dat", opening.position, flags)
      open[descriptor] = opening
    }

    has_reader = open.any((_, opening) => not opening.can_write)
    counted = open.filter((_, opening) => opening.can_write != has_reader)
    now = (sampler.sample() else panic("it's running")).readings
    expect now.size <= 1 and now.all((fd, _) => counted.has(fd))
    expect now.values().first()?.position == counted.map((_, opening) => opening.position).max()
  }
}

test "a writer doesn't stand in for a reader that's reopened during a look" {
  var sampler = start(["camera.dat"])
  open_as(10, "camera.dat", position: 50, flags: "0100002")
  _ = sampler.seen()
  list_early()
  open_as(9, "camera.dat", position: 7)
  close(3)
  expect sampler.seen() == ["9 /data/camera.dat 7/50"]
}

// Files that change between passes.

test "a pass that shows a read, but not what came before it, is repeated" {
  missed = each(reading(0, 50), reading(10, 20))
  Settled { readings, is_blurred, .. } =
    settle(Map.of_pairs([(3, missed), (4, reading(10, 50))]), _ => reading(10, 50))
  expect readings.values() == [reading(10, 50), reading(10, 50)] and not is_blurred
}

test "a collector that keeps up but never holds still has nothing unread" {
  first: Readings = Map.of_pairs([(3, reading(0, 0)), (4, reading(0, 0))])
  var position = 0
  Settled { readings, is_blurred, .. } = settle(first, descriptor => {
    if descriptor == 4 { return none }
    position += 10
    reading(position, position - 5)
  })

  expect readings == Map.of_pairs([(3, reading(20, 20))]) and is_blurred
}

test "a blurred sample leaves out a name that its last two passes disagree on" {
  first: Readings = Map.of_pairs([(3, reading(0, 0))])
  var name = "a"
  Settled { readings, is_blurred, .. } = settle(first, _ => {
    name += "a"
    reading(0, 0, name: name)
  })

  expect readings.is_empty() and is_blurred
}

test "a descriptor that moves to another file between passes is left out of that sample" {
  var sampler = start()
  inputs = (sampler.sample() else panic("it's running")).readings
  open_as(3, "log")
  Settled { readings, .. } = settle(inputs, fd => {
    view = sampler.examine(fd) catch _ { panic("it's there") }
    view?.reading
  })

  expect readings.keys() == [4]
}

// Samples camera.dat, whose next looks show these sizes and devices. Later ones show the fake disk.
fn sampled_through(looks: [(Int, Int)]) -> Sample {
  start_process()
  set_size("camera.dat", 50)
  open_as(3, "camera.dat", position: 7)
  var sampler = Sampler.new(Process.find(42) else panic("it's running"), [])

  _ = io.stat("/data/camera.dat")
  some(:ok(stat)) = FileInfo.stat.calls.last()?.result else panic("it's there")
  for (size, device) in looks {
    FileInfo.stat.answer_next(:ok(Metadata { ..stat, size, device }))
  }

  sampler.sample() else panic("it's running")
}

test "a sample is marked as blurred if its file grows during every pass" {
  sample = sampled_through([(10, 1), (20, 1), (30, 1), (40, 1)])
  expect sample.is_blurred and sample.readings.values().map(input => input.size) == [30]
}

test "a file that's truncated between passes is sampled at its new size" {
  sample = sampled_through([(50, 1), (20, 1), (20, 1)])
  expect not sample.is_blurred and sample.readings.values().map(input => input.size) == [20]
}

test "a file on another device is another file, though it has the same inode" {
  expect sampled_through([(50, 1), (50, 2)]).readings.is_empty()
}

test "a descriptor that goes stale between passes doesn't end the watch" with Log = FakeLog.new() {
  var sampler = start()
  for descriptor in 4..=7 { close(descriptor) }

  // The first pass finds the file, and the second fails.
  _ = io.stat("/data/camera.dat")
  FileInfo.stat.answer_next(FileInfo.stat.calls.last()?.result else panic("it's there"))
  FileInfo.stat.answer_next(:failed(:denied))
  expect sampler.seen() == [] and Log.line.calls.size == 1
  expect sampler.seen() == ["3 /data/camera.dat 7/50"]
}

// Warnings.

test "a descriptor that can't be examined is left out, with one warning" with Log = FakeLog.new() {
  var sampler = start()
  Fs.denied = ["/proc/42/fdinfo/3"]
  for _ in 0..2 { expect sampler.seen() == ["4 /data/guider.dat 0/50"] }
  expect Log.line.calls.size == 1
}

// The first two are names of one file.
const file_names: List<Text> = ["a.dat", "a.log", "b.dat", "c.log"]
const some_patterns: List<Text> = ["*.dat", "/data/?.log", "[ab].dat", "data/*"]

data Named { name: Choice, opening: Opening }

test "what would be an input without patterns still is, or is named once" (
  patterns: List<Choice>,
  changes: List<(SomeDescriptor, Named?)>,
) {
  start_process()
  for name in file_names.filter(name => name != "a.log") { set_size(name, 50) }
  file_details.make_hard_link("/data/a.dat", "/data/a.log")
  process = Process.find(42) else panic("it's running")
  var sampler = Sampler.new(process, patterns.map(at => copy some_patterns[at]))
  var readers = Map<Int, Text>(), expected = Set<Text>()
  for (descriptor, change) in changes {
    close(descriptor)
    _ = readers.swap_remove(descriptor)
    if change is some(Named { name, opening }) {
      flags = if opening.can_write { "0100002" } else { "0100000" }
      open_as(descriptor, file_names[name], opening.position, flags)
      if not opening.can_write { readers[descriptor] = file_names[name] }
    }

    inputs = (sampler.sample() else panic("it's running")).readings
    for reader, name in readers {
      file = process.regular_file(reader)?.id
      if not inputs.any((_, input) => input.file == file) {
        expected.add("unserved: --only leaves out /data/{name}")
      }
    }

    expect Stderr.bytes.utf8_lossy().lines().map(line => copy line).sorted()
      == expected.keys().sorted()
  }
}

test "a name that a file only seemed to have for a moment gets no warning" {
  var sampler = start(["*.dat"])
  Disk.real_path.answer_next(each(:ok("/data/log"), :failed(:missing)))
  for _ in 0..2 { _ = sampler.seen() }
  expect Stderr.bytes.is_empty()
}

test "a renamed input is only left out once its history ends" {
  var sampler = start(["*.dat"])
  _ = sampler.seen()
  io.rename("/data/camera.dat", "/data/old")
  open_as(3, "old", position: 7)
  expect sampler.seen().size == 2 and Stderr.bytes.is_empty()

  set_size("old", 0)
  expect sampler.seen().size == 1
  expect Stderr.bytes.utf8_lossy() == "unserved: --only leaves out /data/old\n"
}

// The end of the process.

test "losing access is a failure, unless the process has ended" {
  var sampler = start()
  Fs.denied = ["/proc/42/fd"]
  expect sampler.sample() fails io.Error { reason: :denied, .. }
  set_status(flags: 4)
  expect sampler.sample() is none
}

test "a process is sampled until its last thread ends, whichever that is" {
  start_process()
  set_size("camera.dat", 50)
  open_as(3, "camera.dat", position: 7)
  var threads: List<Int> = [42, 9, 43, 100]
  for thread in threads[1..] { start_thread(thread, "camera.dat") }

  var sampler = Sampler.new(Process.find(42) else panic("it's running"), [])
  is_gone = each(true, false)
  while not threads.is_empty() {
    expect sampler.seen() == ["3 /data/camera.dat 7/50"] and Process.find(42) is not none
    end_thread(threads.remove(each(0..threads.size)), is_gone)
  }

  expect sampler.sample() is none and Process.find(42) is none
}
