// A simulated collector that really follows a habit, written without the scoring's rules.
import random
import ./habits { Habit }
import ./sample { FileId, Reading, Sample }

const read_size = 10

data Input { position: Int = 0, size: Int = 0 }

// When a collector that takes turns learns that a file is empty. If that's only at its next read,
// it stays with a file that has refilled by then, and it spends a read on each empty file.
pub type FindsEmpty = at_once | at_next_read

pub type Telescope {
  habit: Habit,
  inputs: List<Input>,
  batch: Int,  // the most that a turn reads, if it takes turns
  finds_empty: FindsEmpty,
  left_in_turn: Int = 0,
  current: Int = 0,
  clock: Duration = 0s,
}

pub fn Telescope.new(
  habit: Habit,
  inputs: Int,
  batch: Int = read_size,
  finds_empty: FindsEmpty = :at_once,
) -> Telescope {
  Telescope { habit, inputs: List.filled(inputs, Input {}), batch, finds_empty }
}

pub fn Telescope.write(edit self, input: Int, bytes: Int) { @inputs[input].size += bytes }

fn Telescope.unread(self, input: Int) -> Int { @inputs[input].size - @inputs[input].position }

// The inputs that have unread bytes, going around from `start`.
fn Telescope.ready_from(self, start: Int) -> List<Int> {
  around = List.filled_by(@inputs.size, step => (start + step) % @inputs.size)
  around.filter(input => @unread(input) > 0)
}

fn Telescope.choice(self) -> Int? {
  match @habit {
    :turns if @left_in_turn > 0 => @current
    :turns if @finds_empty is :at_next_read => (@current + 1) % @inputs.size
    :turns => @ready_from(@current + 1).first()
    :drain => @ready_from(@current).first()
    :first => @ready_from(0).first()
    :last => @ready_from(0).last()
    :fullest => @ready_from(0).max_by(input => @unread(input))
  }
}

// The collector makes one read, if there's anything to read.
pub fn Telescope.read(edit self) {
  @current = @choice() else return
  allowed = if @left_in_turn > 0 { @left_in_turn } else { @batch }
  bytes = min(read_size, min(allowed, @unread(@current)))
  @inputs[@current].position += bytes
  has_found_empty = match @finds_empty {
    :at_once => @unread(@current) == 0
    :at_next_read => bytes == 0
  }

  @left_in_turn = if @habit is :turns and not has_found_empty { allowed - bytes } else { 0 }
}

// Samples are a second apart.
pub fn Telescope.sample(edit self) -> Sample {
  var sample = Sample { at: @clock, readings: Map() }
  for at, input in @inputs {
    file = FileId { device: 1, inode: at }
    sample.readings[3 + at] = Reading {
      name: "/data/{at}",
      file,
      position: input.position,
      size: input.size,
    }
  }

  @clock += 1s
  sample
}

pub type InputNumber = Int where 0 <= it < 4
pub type Chunk = Int where 1 <= it <= 45
pub type Event = write(InputNumber, Chunk) | read | sample | read_and_sample

// The samples from before the first event to after the last.
pub fn Telescope.watch(edit self, events: [Event]) -> List<Sample> {
  var samples: List<Sample> = [@sample()]
  for event in events {
    if event is :write(input, bytes) { @write(input, bytes) }
    if event is :read | :read_and_sample { @read() }
    if event is :sample | :read_and_sample { samples.push(@sample()) }
  }

  samples + [@sample()]
}

pub fn samples_of(habit: Habit, events: [Event]) -> List<Sample> {
  var telescope = Telescope.new(habit, 4)
  telescope.watch(events)
}

// A longer run than a generated list gives. The seed also chooses the load, and how often the
// samples fall, from several for each read to one in many turns.
pub fn random_events(seed: Int) -> List<Event> {
  var rng = random.new(seed), events = List<Event>()
  (writes, samples) = (1 + rng.below(8), 1 << rng.below(6))
  for _ in 0..150 {
    draw = rng.below(writes + samples + 12)
    events.push(
      if draw < writes {
        :write(rng.below(4), 1 + rng.below(45))
      } else if draw < writes + samples {
        :sample
      } else {
        :read
      }
    )
  }

  events
}
