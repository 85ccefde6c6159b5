// A whole watch. The analysis can't begin until that's over, since it needs facts that the last
// sample may change. So this keeps the samples, and gathers those facts as they come.
import ./analysis { Analysis }
import ./fair { TurnSize }
import ./journal { Journal }
import ./sample { Input, Sample }

pub type Night {
  pub readonly samples: Size = 0,
  journal: Journal = Journal.new(),
  open: List<Input> = [],
  smallest_full_read: TurnSize? = none,  // of those that left bytes behind
  largest_read: TurnSize? = none,
}

pub fn Night.new() -> Night { Night {} }

// Each sample has to be later than the one before.
pub fn Night.add(edit self, sample: Sample) {
  @samples += 1
  @journal.add(sample)

  for at, successor in reverse sample.successors(@open) {
    if successor is some(descriptor) {
      now = sample.readings[descriptor]
      edit input = @open[at]
      input.descriptor = descriptor
      if TurnSize.of(now.position - input.latest.position) is some(read) {
        @largest_read = max(read, @largest_read else read)
        if now.position < input.latest.size {
          @smallest_full_read = min(read, @smallest_full_read else read)
        }
      }

      (input.latest.position, input.latest.size) = (now.position, now.size)
    } else {
      _ = @open.swap_remove(at)
    }
  }

  if @open.size == sample.readings.size { return }
  continued = Set.of(@open.map(input => input.descriptor))
  for descriptor, latest in sample.readings {
    if not continued.has(descriptor) { @open.push(Input { descriptor, latest }) }
  }
}

// Unless the user chose, a fair turn is the smallest read that left bytes behind, which is the best
// guess at the collector's buffer, or else the largest read.
pub fn Night.analysis(self, chosen_turn: TurnSize? = none) -> Analysis {
  @analysis_with(chosen_turn else @smallest_full_read else @largest_read)
}

fn Night.analysis_with(self, turn: TurnSize?) -> Analysis {
  claim result.turn == turn

  var analysis = Analysis.new(turn)
  @journal.each_sample(sample => analysis.add(sample))
  analysis
}

// Choosing the size of turn that an analysis names gives the very same analysis.
pub proof fn named_turn_is_used(night: Night) {
  claim identical(night.analysis(night.analysis().turn), night.analysis())
}
