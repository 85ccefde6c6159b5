// A simulated collector that really follows a habit, written without the scoring's rules.
import random
import ./habits { Habit }
import ./sample { FileId, Reading, Sample }

const read_size = 10

data SimulatedFile {
  descriptor: Int,
  position: Int = 0,
  size: Int = 0,
  noted: Int? = none,  // what was unread when the collector looked, ahead of its next read
  replacements: Int = 0,
  is_open: Bool = true,
  sampled: (Int, Int)? = none,  // the position and size in the last sample, if that showed it
  was_cut: Bool = false,        // since the last sample
  has_moved: Bool = false,      // the same
}

// The ways in which a history ends. A closed input stays so until it's replaced or reopened.
pub type Cut = truncate | rewind | replace | close | reopen

// When a collector that takes turns learns that a file is empty. If that's only at its next read,
// it stays with a file that has refilled by then, and it spends a read on each empty file.
pub type FindsEmpty = at_once | at_next_read

pub type Telescope {
  habit: Habit,
  inputs: List<SimulatedFile>,
  batch: Int,  // the most that a turn reads, if it takes turns
  finds_empty: FindsEmpty,
  left_in_turn: Int = 0,
  current: Int = 0,
  clock: Duration = 0s,
}

pub fn Telescope.new(
  habit: Habit,
  inputs: Int,
  batch: Int = read_size,
  finds_empty: FindsEmpty = :at_once,
) -> Telescope {
  Telescope {
    habit,
    inputs: List.filled_by(inputs, at => SimulatedFile { descriptor: 3 + at }),
    batch,
    finds_empty,
  }
}

pub fn Telescope.write(edit self, input: Int, bytes: Int) { @inputs[input].size += bytes }

pub fn Telescope.cut(edit self, input: Int, how: Cut) {
  edit file = @inputs[input]
  file.was_cut = true
  match how {
    :truncate => file.size /= 2
    :rewind => file.position = 0
    :replace => {
      SimulatedFile { descriptor, has_moved, noted, replacements, .. } = file
      file = SimulatedFile {
        descriptor,
        has_moved,
        noted,
        size: 25,
        replacements: replacements + 1,
      }
    }
    :close => file.is_open = false
    :reopen => file.is_open = true
  }
}

// Any input that has the descriptor gets this one's. No program could see a descriptor that a file
// only had between two samples, so each moves at most once in that time.
pub fn Telescope.move(edit self, input: Int, descriptor: Int) {
  other = @inputs.find_where(file => file.descriptor == descriptor) else input
  if @inputs[input].has_moved or @inputs[other].has_moved { return }
  @inputs[other].descriptor = @inputs[input].descriptor
  @inputs[input].descriptor = descriptor
  for at in [input, other] { @inputs[at].has_moved = true }
}

pub fn Telescope.descriptor(self, input: Int) -> Int { @inputs[input].descriptor }

fn Telescope.unread(self, input: Int) -> Int {
  file = @inputs[input]
  if file.is_open { max(file.size - file.position, 0) } else { 0 }
}

// The collector looks at one input now, and will choose by what it saw. It looks at the others in
// the instant of its next read.
pub fn Telescope.look(edit self, input: Int) { @inputs[input].noted = @unread(input) }

fn Telescope.seems_unread(self, input: Int) -> Int { @inputs[input].noted else @unread(input) }

// Whether a file has changed since the collector looked at it for its next read.
pub fn Telescope.is_out_of_date(self) -> Bool {
  for input in 0..@inputs.size {
    if @seems_unread(input) != @unread(input) { return true }
  }

  false
}

// The inputs that have unread bytes, going around from `start`.
fn Telescope.ready_from(self, start: Int) -> List<Int> {
  around = List.filled_by(@inputs.size, step => (start + step) % @inputs.size)
  around.filter(input => @seems_unread(input) > 0)
}

fn Telescope.choice(self) -> Int? {
  match @habit {
    :turns if @left_in_turn > 0 => @current
    :turns if @finds_empty is :at_next_read => (@current + 1) % @inputs.size
    :turns => @ready_from(@current + 1).first()
    :drain => @ready_from(@current).first()
    :first => @ready_from(0).min_by(input => @descriptor(input))
    :last => @ready_from(0).max_by(input => @descriptor(input))
    :fullest => @ready_from(0).max_by(input => @seems_unread(input))
  }
}

// The collector makes one read, if there's anything to read.
pub fn Telescope.read(edit self) {
  choice = @choice()
  for edit input in @inputs { input.noted = none }
  @current = choice else return
  allowed = if @left_in_turn > 0 { @left_in_turn } else { @batch }
  bytes = min(read_size, min(allowed, @unread(@current)))
  @inputs[@current].position += bytes
  has_found_empty = match @finds_empty {
    :at_once => @unread(@current) == 0
    :at_next_read => bytes == 0
  }

  @left_in_turn = if @habit is :turns and not has_found_empty { allowed - bytes } else { 0 }
}

// The file as it is at this instant. A closed one has nothing to read.
pub fn Telescope.peek(self, input: Int) -> Reading {
  file = @inputs[input]
  Reading {
    name: "/data/{input}",
    file: FileId { device: 1, inode: input + 100 * file.replacements },
    position: file.position,
    size: if file.is_open { file.size } else { 0 },
  }
}

// Samples are a second apart.
pub fn Telescope.sample(edit self) -> Sample {
  var sample = Sample { at: @clock, readings: Map() }
  for at in 0..@inputs.size {
    edit input = @inputs[at]

    // No program could see a cut that leaves neither number lower, so that one is a replacement.
    if input.was_cut and input.is_open and input.sampled is some((position, size)) {
      if input.position >= position and input.size >= size { input.replacements += 1 }
    }

    (input.was_cut, input.has_moved) = (false, false)
    input.sampled = if input.is_open { (input.position, input.size) } else { none }
    if input.is_open { sample.readings[@descriptor(at)] = @peek(at) }
  }

  @clock += 1s
  sample
}

pub type InputNumber = Int where 0 <= it < 4
pub type Chunk = Int where 1 <= it <= 45
pub type SomeDescriptor = Int where 2 <= it <= 8

pub type Event =
  | write(InputNumber, Chunk)
  | read
  | sample
  | read_and_sample
  | cut(InputNumber, Cut)
  | move(InputNumber, SomeDescriptor)

// Returns the sample, if the event takes one.
pub fn Telescope.step(edit self, event: Event) -> Sample? {
  if event is :write(input, bytes) { @write(input, bytes) }
  if event is :cut(input, how) { @cut(input, how) }
  if event is :move(input, descriptor) { @move(input, descriptor) }
  if event is :read | :read_and_sample { @read() }
  if event is :sample | :read_and_sample { @sample() } else { none }
}

// The samples from before the first event to after the last.
pub fn Telescope.watch(edit self, events: [Event]) -> List<Sample> {
  var samples: List<Sample> = [@sample()]
  for event in events {
    if @step(event) is some(sample) { samples.push(sample) }
  }

  samples + [@sample()]
}

pub fn samples_of(habit: Habit, events: [Event]) -> List<Sample> {
  var telescope = Telescope.new(habit, 4)
  telescope.watch(events)
}

// The first input keeps growing, while two others have bytes from the start.
pub fn loaded_night(habit: Habit) -> List<Sample> {
  var events: List<Event> = [:write(0, 20), :write(1, 30), :write(3, 45), :sample]
  events.push(:read_and_sample)
  for _ in 0..12 { events += [:write(0, 10), :read_and_sample] }
  samples_of(habit, events)
}

// A longer run than a generated list gives. The seed also chooses the load, and how often the
// samples fall, from several for each read to one in many turns.
pub fn random_events(seed: Int) -> List<Event> {
  var rng = random.new(seed), events = List<Event>()
  (writes, samples) = (1 + rng.below(8), 1 << rng.below(6))
  for _ in 0..150 {
    draw = rng.below(writes + samples + 12)
    events.push(
      if draw < writes {
        :write(rng.below(4), 1 + rng.below(45))
      } else if draw < writes + samples {
        :sample
      } else {
        :read
      }
    )
  }

  events
}

// The same, with files that are cut now and then.
pub fn random_events_with_cuts(seed: Int) -> List<Event> {
  var rng = random.new(~seed), events = List<Event>()
  rarity = 4 << rng.below(4)
  for event in random_events(seed) {
    if rng.below(rarity) == 0 {
      events.push(:cut(rng.below(4), Cut.all[rng.below(Cut.all.size)]))
    }

    events.push(event)
  }

  events
}

// The same, with files that change descriptors too.
pub fn random_events_with_moves(seed: Int) -> List<Event> {
  var rng = random.new(seed ^ 1), events = List<Event>()
  rarity = 1 << rng.below(5)
  for event in random_events_with_cuts(seed) {
    if rng.below(rarity) == 0 { events.push(:move(rng.below(4), 2 + rng.below(7))) }
    events.push(event)
  }

  events
}

// A test that calls this runs once with moves, and once without.
pub fn each_night_of_cuts(seed: Int) -> List<Event> {
  each(random_events_with_cuts(seed), random_events_with_moves(seed))
}
