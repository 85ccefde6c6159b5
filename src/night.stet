// A whole watch. The analysis can't begin until that's over, since it needs facts that the last
// sample may change. So this keeps the samples, and gathers those facts as they come.
import ./analysis { Analysis }
import ./backlog { Bytes }
import ./fair { TurnSize }
import ./journal { Journal }
import ./sample { Input, Reading, Sample }
import ./waits { Explanation, Row, Top, Waits }

pub type Night {
  pub readonly samples: Size = 0,
  journal: Journal = Journal.new(),
  open: List<Input> = [],
  smallest_full_read: TurnSize? = none,  // of those that left bytes behind
  largest_read: TurnSize? = none,
  // Each input's position and size by its name, or none if the samples have shown more than one.
  unchanged: Map<Text, (Bytes, Bytes)?> = Map(),
}

pub fn Night.new() -> Night { Night {} }

// Each sample has to be later than the one before.
pub fn Night.add(edit self, sample: Sample) {
  @samples += 1
  @journal.add(sample)

  for at, successor in reverse sample.successors(@open) {
    if successor is some(descriptor) {
      @open[at].descriptor = descriptor
      @advance(at, sample.readings[descriptor])
    } else {
      _ = @open.swap_remove(at)
    }
  }

  if @open.size == sample.readings.size { return }
  continued = Set.of(@open.map(input => input.descriptor))
  for descriptor, latest in sample.readings {
    if continued.has(descriptor) { continue }
    @open.push(Input { descriptor, latest })

    state = (latest.position, latest.size)
    edit only = @unchanged.get_or_insert(latest.name, state)
    if only != state { only = none }
  }
}

fn Night.advance(edit self, at: Int, now: Reading) {
  edit latest = @open[at].latest
  if now.position == latest.position and now.size == latest.size { return }
  @unchanged[latest.name] = none

  if TurnSize.of(now.position - latest.position) is some(read) {
    @largest_read = max(read, @largest_read else read)
    if now.position < latest.size {
      @smallest_full_read = min(read, @smallest_full_read else read)
    }
  }

  (latest.position, latest.size) = (now.position, now.size)
}

// Unless the user chose, a fair turn is the smallest read that left bytes behind, which is the best
// guess at the collector's buffer, or else the largest read.
pub fn Night.analysis(self, chosen_turn: TurnSize? = none) -> Analysis {
  @analysis_with(chosen_turn else @smallest_full_read else @largest_read)
}

fn Night.analysis_with(self, turn: TurnSize?) -> Analysis {
  claim result.turn == turn

  // Samples can't tell a settings file from a starved one that never grows.
  unscored = Set.of(@unchanged.keys().filter(name => @unchanged[name] is not none))
  var analysis = Analysis.new(turn, unscored)
  @journal.each_sample(sample => analysis.add(sample))
  analysis
}

// Choosing the size of turn that an analysis names gives the very same analysis.
pub proof fn named_turn_is_used(night: Night) {
  claim if night.analysis() returns inferred and inferred.turn is some(turn) {
    identical(night.analysis(turn), inferred)
  }
}

// The names of the report's rows, in order of name.
pub fn Night.names(self) -> List<Text> { @unchanged.keys().sorted() }

pub fn Night.waits(self, row: Row, top: Top) -> Explanation {
  var found = Waits.new(@names(), row, top)
  @journal.each_sample(sample => found.add(sample))
  found.finish()
}
