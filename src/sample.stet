// What one look at the collector shows.
import ./backlog { Bytes }

part proofs/pairing

pub type Descriptor = Int where 0 <= it

// Identifies a file whatever its name, so that a replacement can be told from the original.
pub data FileId { device: Int, inode: Int }

// One open input. After a truncation, the position may be past the size.
pub data Reading { name: Text, file: FileId, position: Bytes, size: Bytes }

// The order of the readings means nothing.
pub data Sample {
  at: Duration,  // since the watch began
  readings: Map<Descriptor, Reading>,
  is_blurred: Bool = false,  // the files kept changing, so the readings aren't all from one moment
}

// Where the unread bytes end. A position past the end of the file leaves nothing unread.
pub fn Reading.end(self) -> Bytes { max(@position, @size) }

// Whether this still has all the bytes that the file had, wherever the collector is in them.
pub fn Reading.has_bytes_of(self, earlier: Reading) -> Bool {
  @file == earlier.file and @size >= earlier.size
}

// Whether this can be a later view of the same stream of bytes. It can't if the file was replaced
// or truncated, or if the collector went back in it.
pub fn Reading.continues(self, earlier: Reading) -> Bool {
  @has_bytes_of(earlier) and @position >= earlier.position
}

pub fn Reading.is_past_end(self) -> Bool { @position > @size }

// Whether all that has happened is that the collector has gone back in a file that was truncated.
pub fn Reading.is_late_rewind(self, earlier: Reading) -> Bool {
  earlier.is_past_end() and @has_bytes_of(earlier) and @position < earlier.position
}

// Where an open history has got to.
pub data Input { descriptor: Descriptor, latest: Reading }

pub fn Sample.continues(self, descriptor: Descriptor, earlier: Reading) -> Bool {
  @readings.get(descriptor) is some(now) and now.continues(earlier)
}

// The descriptor on which each history goes on in this sample, or none if it ends. The inputs may
// be in any order. Only a trace that was made by other means can list a file twice, and then the
// lowest descriptors are paired first.
pub fn Sample.successors(self, inputs: [Input]) -> List<Descriptor?> {
  claim result.size == inputs.size
  claim every i, input in inputs {
    match result[i] {
      some(next) => @continues(next, input.latest)
      // A history only ends if nothing continues it, other than another's successor.
      none => @has_none_left(input, result)
    }
  }

  // No two histories are joined.
  claim if inputs.all_distinct(input => input.descriptor) {
    every i in 0..result.size, j in 0..i { result[i] is none or result[i] != result[j] }
  }

  // It's the pairing that doesn't depend on the order of the inputs.
  claim if inputs.all_distinct(input => input.descriptor) { @is_pairing(inputs, result) }

  var found = inputs.map(input => {
    if @continues(input.descriptor, input.latest) { some(input.descriptor) } else { none }
  })

  if not found.has(none) { return found }
  order = List.filled_by(inputs.size, i => i).sorted_by(i => inputs[i].descriptor)
  for done, at in order {
    invariant every i in order[..done] { found[i] is not none or @has_none_left(inputs[i], found) }
    invariant if inputs.all_distinct(input => input.descriptor) {
      every i in order[..done] { @is_paired(inputs, found, i) }
    }

    invariant every i in order[done..] {
      if @keeps(inputs[i]) { found[i] == inputs[i].descriptor } else { found[i] is none }
    }

    if found[at] is none { found[at] = @lowest_left(inputs[at], found) }
  }

  found
}

// Whether every descriptor that continues the input is taken.
pub spec fn Sample.has_none_left(self, input: Input, taken: [Descriptor?]) -> Bool {
  every descriptor, _ in @readings {
    not @continues(descriptor, input.latest) or taken.has(descriptor)
  }
}

fn Sample.lowest_left(self, input: Input, taken: [Descriptor?]) -> Descriptor? {
  claim match result {
    some(next) => @continues(next, input.latest) and not taken.has(next)
    none => @has_none_left(input, taken)
  }

  @readings.keys().filter(next => @continues(next, input.latest) and not taken.has(next)).min()
}

// Whether it shows the input as that is, under any name.
pub spec fn Sample.shows(self, input: Input) -> Bool {
  @readings.get(input.descriptor) is some(now)
    and now.file == input.latest.file
    and now.position == input.latest.position
    and now.size == input.latest.size
}

// Whether these are its inputs, each once, in any order.
pub spec fn Sample.has_inputs(self, inputs: [Input]) -> Bool {
  inputs.all_distinct(input => input.descriptor)
    and (every input in inputs { @shows(input) })
    and every descriptor, _ in @readings {
      any input in inputs { input.descriptor == descriptor }
    }
}

spec fn Sample.keeps(self, input: Input) -> Bool { @continues(input.descriptor, input.latest) }

// Whether the input keeps its descriptor if it can, and else has the lowest that's left by those
// that keep theirs or had a lower one.
spec fn Sample.is_paired(self, inputs: [Input], found: [Descriptor?], i: Int) -> Bool {
  if @keeps(inputs[i]) { return found[i] == inputs[i].descriptor }
  (if found[i] is some(next) { @continues(next, inputs[i].latest) })
    and every next, _ in @readings {
      if @continues(next, inputs[i].latest) and not (found[i] is some(lowest) and lowest <= next) {
        any j in 0..inputs.size {
          found[j] == next and (@keeps(inputs[j]) or inputs[j].descriptor < inputs[i].descriptor)
        }
      }
    }
}

// Whether that's so of every input, and no two have the same descriptor.
pub spec fn Sample.is_pairing(self, inputs: [Input], found: [Descriptor?]) -> Bool {
  found.size == inputs.size
    and (every i in 0..found.size { @is_paired(inputs, found, i) })
    and every i in 0..found.size, j in 0..i { found[i] is none or found[i] != found[j] }
}

// Whether each input that goes on is at the position that it had.
pub spec fn Sample.reads_none_of(self, inputs: [Input], found: [Descriptor?]) -> Bool {
  found.size == inputs.size and every i, input in inputs {
    if found[i] is some(next) { @readings.get(next)?.position == input.latest.position }
  }
}

// Whether no history is read between the two samples, in whatever order its inputs are followed.
pub spec fn Sample.is_idle_since(self, previous: Sample) -> Bool {
  opaque
  every inputs: List<Input>, found: List<Descriptor?> {
    if previous.has_inputs(inputs) and @is_pairing(inputs, found) { @reads_none_of(inputs, found) }
  }
}
