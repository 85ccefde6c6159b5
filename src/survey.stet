// The facts about a whole watch that have to be known before its analysis begins.
import ./backlog { Bytes }
import ./fair { TurnSize }
import ./sample { Reading, Sample }
import ./tracks { Track }

pub type Survey {
  pub readonly smallest_full_read: TurnSize? = none,  // of those that left bytes behind
  pub readonly largest_read: TurnSize? = none,
  open: List<Track<NoNotes>> = [],
  unchanged: Unchanged = Map(),
}
  claim tracks.are_distinct(@open)

data NoNotes {}

// Each input's position and size by its name, or none if the samples have shown more than one.
// Neither falls within a history, so only its first and last readings are noted.
type Unchanged = Map<Text, (Bytes, Bytes)?>

fn note(edit unchanged: Unchanged, reading: Reading) {
  state = (reading.position, reading.size)
  edit only = unchanged.get_or_insert(reading.name, state)
  if only != state { only = none }
}

pub fn Survey.new() -> Survey { Survey {} }

pub spec fn Survey.is_at(self, sample: Sample) -> Bool { tracks.are_at(@open, sample) }

// Each sample has to be later than the one before.
pub fn Survey.add(edit self, sample: Sample) {
  claim @is_at(sample)

  // There's a largest read as soon as anything is read, and from then on.
  claim if @largest_read is none {
    old @largest_read is none and every previous: Sample {
      if (old self).is_at(previous) { sample.is_idle_since(previous) }
    }
  }

  for ended in tracks.follow_files(edit @open, sample) {
    note(edit @unchanged, ended.history.latest)
  }

  @measure_reads(sample)
  for history in take tracks.new_histories(@open, sample) {
    note(edit @unchanged, history.first)
    @open.push(Track { history, notes: NoNotes {} })
  }
}

// This takes the place of `tracks.continue_histories`. The survey needs no waits or stays, and
// working them out would add about a tenth to the time that a night takes.
fn Survey.measure_reads(edit self, sample: Sample) {
  proved require every track in @open { track.goes_on_in(sample, track.history.descriptor) }
  claim @open.size == (old @open).size
  claim every i in 0..@open.size { is_at_reading(@open[i], (old @open)[i], sample) }
  claim if @largest_read is none {
    old @largest_read is none and tracks.are_idle_in(old @open, sample)
  }

  for at, edit track in @open {
    invariant every i in 0..at { is_at_reading(@open[i], (old @open)[i], sample) }

    (before, now) = (track.history.latest, sample.readings[track.history.descriptor])
    if TurnSize.of(now.position - before.position) is some(read) {
      @largest_read = max(read, @largest_read else read)
      if now.position < before.size {
        @smallest_full_read = min(read, @smallest_full_read else read)
      }
    }

    track.history.skip_to(sample.at, now)
  }
}

spec fn is_at_reading(track: Track<NoNotes>, earlier: Track<NoNotes>, sample: Sample) -> Bool {
  track.history.descriptor == earlier.history.descriptor and sample.shows(track.bookmark())
}

// The names of the report's rows, in order of name.
pub fn Survey.names(self) -> List<Text> { @unchanged.keys().sorted() }

// Samples can't tell a settings file from a starved one that never grows.
pub fn Survey.unscored(self) -> Set<Text> {
  var unchanged = copy @unchanged
  for track in @open { note(edit unchanged, track.history.latest) }
  Set.of(unchanged.keys().filter(name => unchanged[name] is not none))
}
