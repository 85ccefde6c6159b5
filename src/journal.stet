// Keeps samples in memory, so that they can be gone through again. A night has millions, so it only
// holds what has changed, as varints. An input that's read or grows costs one to six bytes or so.
//
// A sample is the time since the last, whether it's blurred, its changes and then a 0, the
// descriptors that were closed, and those that were opened.
import leb128
import ./sample { Descriptor, FileId, Reading, Sample }

// How far an input's position and size went in one interval.
data Change { read: Int = 0, arrived: Int = 0 }

// What a change is likely to be. It's written as the numbers of the guesses that are right, in one
// varint with the distance from the input that changed before it. What no guess got follows that.
fn arrival_guesses(last: Change) -> [Int; 2] { [0, last.arrived] }

fn read_guesses(last: Change, before: Reading, size: Int) -> [Int; 4] {
  [0, last.read, before.size - before.position, size - before.position]
}

const arrival_codes = 3
const read_codes = 5

// Writing and reading change this in the same steps, so its readings are in the same order in both.
data State {
  sample: Sample = Sample { at: 0s, readings: Map() },
  last_changes: List<Change> = [],  // by position in the readings, whichever input was there
}

pub type Journal {
  bytes: List<u8> = [],
  names: Set<Text> = Set(),  // each is written as its position in this
  written: State = State {},
}

pub fn Journal.new() -> Journal { Journal {} }

pub fn Journal.add(edit self, sample: Sample) {
  @put([(sample.at - @written.sample.at).micros(), if sample.is_blurred { 1 } else { 0 }])
  @written.sample.at = sample.at

  var closed = List<Descriptor>(), changed_last = -1
  for slot in 0..@written.sample.readings.size {
    descriptor = @written.sample.readings.key_at(slot)
    before = @written.sample.readings.value_at(slot)
    if sample.readings.get(descriptor) is some(now)
        and now.file == before.file
        and now.name == before.name {
      if now.position == before.position and now.size == before.size { continue }
      @put_change(slot, slot - changed_last, now)
      changed_last = slot
    } else {
      closed.push(descriptor)
    }
  }

  @put([0, closed.size])
  @put(closed)
  for descriptor in closed { _ = @written.sample.readings.swap_remove(descriptor) }
  @put_opened(sample)
}

fn Journal.put_change(edit self, slot: Int, distance: Int, now: Reading) {
  edit last = @written.last_changes[slot]
  edit before = @written.sample.readings.value_at(slot)
  change = Change { read: now.position - before.position, arrived: now.size - before.size }
  arrival_code = arrival_guesses(last).find(change.arrived)
  read_code = read_guesses(last, before, now.size).find(change.read)
  (before.position, before.size, last) = (now.position, now.size, change)

  code = (arrival_code else arrival_codes - 1) * read_codes + (read_code else read_codes - 1)
  @put([distance * arrival_codes * read_codes + code])
  if arrival_code is none { @put([change.arrived]) }
  if read_code is none { @put([change.read]) }
}

fn Journal.put_opened(edit self, sample: Sample) {
  @put([sample.readings.size - @written.sample.readings.size])
  if sample.readings.size == @written.sample.readings.size { return }

  for descriptor, reading in sample.readings {
    if @written.sample.readings.has(descriptor) { continue }
    Reading { name, file, position, size } = reading
    @names.add(name)
    number = @names.position(name) else panic("it was just added")
    @put([descriptor, number, file.device, file.inode, position, size])
    @written.sample.readings[descriptor] = reading
  }

  @written.last_changes.grow_to(sample.readings.size, Change {})
}

fn Journal.put(edit self, numbers: [Int]) {
  for number in numbers { leb128.put_zigzag(edit @bytes, number) }
}

// How far a journal has been read.
pub type Cursor { state: State = State {}, pub readonly at: Int = 0 }

pub fn Cursor.new() -> Cursor { Cursor {} }

// Before the first sample, this is one with no readings.
pub fn Cursor.sample(self) -> read Sample { @state.sample }

// Moves on to the next sample that was added, or returns false if there are no more.
pub fn Journal.advance(self, edit cursor: Cursor) -> Bool {
  // Every pass gets the same samples.
  claim if result {
    @after(old cursor) is some(next)
      and identical(next, cursor)
      and old cursor.at < cursor.at <= @size()
  } else {
    @after(old cursor) is none and identical(cursor, old cursor)
  }

  if cursor.at >= @bytes.size { return false }
  @read_sample(edit cursor.at, edit cursor.state)
  true
}

pub spec fn Journal.size(self) -> Int { @bytes.size }

// The same as `advance`, in a form that claims can call.
pub fn Journal.after(self, cursor: Cursor) -> Cursor? {
  if cursor.at >= @bytes.size { return none }
  var next = copy cursor
  @read_sample(edit next.at, edit next.state)
  next
}

fn Journal.read_sample(self, edit at: Int, edit state: State) {
  state.sample.at += @next(edit at) * 1us
  state.sample.is_blurred = @next(edit at) == 1
  @read_changes(edit at, edit state)
  for _ in 0..@next(edit at) { _ = state.sample.readings.swap_remove(@next(edit at)) }
  for _ in 0..@next(edit at) {
    descriptor: Descriptor = @next(edit at)
    state.sample.readings[descriptor] = Reading {
      name: @names.key_at(@next(edit at)),
      file: FileId { device: @next(edit at), inode: @next(edit at) },
      position: @next(edit at),
      size: @next(edit at),
    }
  }

  state.last_changes.grow_to(state.sample.readings.size, Change {})
}

fn Journal.read_changes(self, edit at: Int, edit state: State) {
  var slot = -1
  loop {
    head = @next(edit at)
    if head == 0 { return }
    slot += head / (arrival_codes * read_codes)

    edit last = state.last_changes[slot]
    edit reading = state.sample.readings.value_at(slot)
    arrived = arrival_guesses(last).get(head / read_codes % arrival_codes) else @next(edit at)
    size = reading.size + arrived
    read = read_guesses(last, reading, size).get(head % read_codes) else @next(edit at)
    (reading.position, reading.size, last) =
      (reading.position + read, size, Change { read, arrived })
  }
}

fn Journal.next(self, edit at: Int) -> Int {
  leb128.from_zigzag(leb128.read(@bytes, edit at) else panic("`put` wrote it"))
}
