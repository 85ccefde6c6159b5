// A simulated collector that really follows a habit, written without the scoring's rules.
import ./habits { Habit }
import ./sample { FileId, Reading, Sample }

const read_size = 10

data Input { position: Int = 0, size: Int = 0 }

pub type Telescope { habit: Habit, inputs: List<Input>, current: Int = 0, clock: Duration = 0s }

pub fn Telescope.new(habit: Habit, inputs: Int) -> Telescope {
  Telescope { habit, inputs: List.filled(inputs, Input {}) }
}

pub fn Telescope.write(edit self, input: Int, bytes: Int) { @inputs[input].size += bytes }

fn Telescope.unread(self, input: Int) -> Int { @inputs[input].size - @inputs[input].position }

// The inputs that have unread bytes, going around from `start`.
fn Telescope.ready_from(self, start: Int) -> List<Int> {
  around = List.filled_by(@inputs.size, step => (start + step) % @inputs.size)
  around.filter(input => @unread(input) > 0)
}

fn Telescope.choice(self) -> Int? {
  match @habit {
    :turns => @ready_from(@current + 1).first()
    :drain => @ready_from(@current).first()
    :first => @ready_from(0).first()
    :last => @ready_from(0).last()
    :fullest => @ready_from(0).max_by(input => @unread(input))
  }
}

// The collector makes one read, if there's anything to read.
pub fn Telescope.read(edit self) {
  @current = @choice() else return
  @inputs[@current].position += min(read_size, @unread(@current))
}

// Samples are a second apart.
pub fn Telescope.sample(edit self) -> Sample {
  var sample = Sample { at: @clock, readings: Map() }
  for at, input in @inputs {
    file = FileId { device: 1, inode: at }
    sample.readings[3 + at] = Reading {
      name: "/data/{at}",
      file,
      position: input.position,
      size: input.size,
    }
  }

  @clock += 1s
  sample
}

pub type InputNumber = Int where 0 <= it < 4
pub type Chunk = Int where 1 <= it <= 45
pub type Event = write(InputNumber, Chunk) | read | sample | read_and_sample

// The samples of four inputs, from before the first event to after the last.
pub fn samples_of(habit: Habit, events: [Event]) -> List<Sample> {
  var telescope = Telescope.new(habit, 4)
  var samples: List<Sample> = [telescope.sample()]
  for event in events {
    if event is :write(input, bytes) { telescope.write(input, bytes) }
    if event is :read | :read_and_sample { telescope.read() }
    if event is :sample | :read_and_sample { samples.push(telescope.sample()) }
  }

  samples + [telescope.sample()]
}
