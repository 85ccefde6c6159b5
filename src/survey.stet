// The facts about a whole watch that have to be known before its analysis begins.
import ./backlog { Bytes }
import ./fair { TurnSize }
import ./sample { Descriptor, Bookmark, Reading, Sample }

pub type Survey {
  pub readonly smallest_full_read: TurnSize? = none,  // of those that left bytes behind
  pub readonly largest_read: TurnSize? = none,
  pub readonly open: List<Bookmark> = [],
  unchanged: Unchanged = Map(),
}

// Each input's position and size by its name, or none if the samples have shown more than one.
// Neither falls within a history, so only its first and last readings are noted.
type Unchanged = Map<Text, (Bytes, Bytes)?>

fn note(edit unchanged: Unchanged, reading: Reading) {
  state = (reading.position, reading.size)
  edit only = unchanged.get_or_insert(reading.name, state)
  if only != state { only = none }
}

pub fn Survey.new() -> Survey { Survey {} }

// Each sample has to be later than the one before.
pub fn Survey.add(edit self, sample: Sample) {
  proved require @open.all_distinct(input => input.descriptor)
  claim sample.is_marked_by(@open)

  // There's a largest read as soon as anything is read, and from then on.
  claim if @largest_read is none {
    old @largest_read is none and every previous: Sample {
      if previous.is_marked_by(old @open) { sample.is_idle_since(previous) }
    }
  }

  successors = sample.successors(@open)
  @continue_histories(sample, successors)
  prove every previous: Sample {
    if @largest_read is none and previous.is_marked_by(old @open) { sample.is_idle_since(previous) }
  } by {
    sample.one_order_shows_idle(previous, old @open, successors)
  }

  @begin_histories(sample)
}

fn Survey.continue_histories(edit self, sample: Sample, successors: [Descriptor?]) {
  proved require sample.is_pairing(@open, successors)
  claim @open.all_distinct(input => input.descriptor)
  claim every input in @open { sample.shows(input) }
  claim if @largest_read is none {
    old @largest_read is none and sample.reads_none_of(old @open, successors)
  }

  for at, successor in reverse successors {
    invariant at <= @open.size and every i in 0..at { @open[i] == (old @open)[i] }
    invariant every i in at..@open.size {
      sample.shows(@open[i])
        and any j in at..successors.size { successors[j] == @open[i].descriptor }
    }

    invariant every i in at..@open.size, j in at..i { @open[i].descriptor != @open[j].descriptor }
    invariant if @largest_read is none {
      old @largest_read is none and every i in at..successors.size {
        if successors[i] is some(next) {
          sample.readings.get(next)?.position == (old @open)[i].latest.position
        }
      }
    }

    if successor is some(descriptor) {
      @open[at].descriptor = descriptor
      @advance(at, sample.readings[descriptor])
    } else {
      note(edit @unchanged, @open.swap_remove(at).latest)
    }
  }
}

fn Survey.advance(edit self, at: Int, now: Reading) {
  edit latest = @open[at].latest
  if TurnSize.of(now.position - latest.position) is some(read) {
    @largest_read = max(read, @largest_read else read)
    if now.position < latest.size {
      @smallest_full_read = min(read, @smallest_full_read else read)
    }
  }

  (latest.position, latest.size) = (now.position, now.size)
}

fn Survey.begin_histories(edit self, sample: Sample) {
  proved require @open.all_distinct(input => input.descriptor)
  proved require every input in @open { sample.shows(input) }
  claim sample.is_marked_by(@open)

  proof pigeonhole(@open, input => input.descriptor, sample.readings.keys())
  if @open.size == sample.readings.size { return }

  continued = Set.of(@open.map(input => input.descriptor))
  for descriptor, latest in sample.readings {
    invariant @open.all_distinct(input => input.descriptor)
    invariant every input in @open {
      sample.shows(input) and (continued.has(input.descriptor) or not _rest.has(input.descriptor))
    }

    invariant every done, _ in sample.readings {
      (_rest.has(done) and not continued.has(done))
        or any input in @open { input.descriptor == done }
    }

    if continued.has(descriptor) { continue }
    @open.push(Bookmark { descriptor, latest })
    note(edit @unchanged, latest)
  }
}

// The names of the report's rows, in order of name.
pub fn Survey.names(self) -> List<Text> { @unchanged.keys().sorted() }

// Samples can't tell a settings file from a starved one that never grows.
pub fn Survey.unscored(self) -> Set<Text> {
  var unchanged = copy @unchanged
  for input in @open { note(edit unchanged, input.latest) }
  Set.of(unchanged.keys().filter(name => unchanged[name] is not none))
}
