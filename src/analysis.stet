// Takes samples one at a time, and keeps the scores and each instrument's totals.
import ./habits { Scores }
import ./history { Activity, History }
import ./sample { Descriptor, Sample }

// All the histories that had the same file name.
pub data Instrument {
  name: Text,
  descriptor: Descriptor,  // the latest
  histories: Size,
  read: i128,
  unread: i128,  // summed over its histories, when each was last seen
  longest_wait: Duration,
  longest_lag: Duration,
  is_past_end: Bool,  // when last seen, the collector's position was beyond the end of the file
}

fn Instrument.of(history: History) -> Instrument {
  Instrument {
    name: history.latest.name,
    descriptor: history.descriptor,
    histories: 1,
    read: history.bytes_read(),
    unread: history.backlog.unread(),
    longest_wait: history.backlog.longest_wait,
    longest_lag: history.backlog.longest_lag,
    is_past_end: history.latest.position > history.latest.size,
  }
}

fn Instrument.followed_by(self, later: Instrument) -> Instrument {
  Instrument {
    ..later,
    // A collector takes a moment to notice a truncation and go back, and that's all one event.
    histories: if @is_past_end { @histories } else { @histories + later.histories },
    read: @read + later.read,
    unread: @unread + later.unread,
    longest_wait: max(@longest_wait, later.longest_wait),
    longest_lag: max(@longest_lag, later.longest_lag),
  }
}

fn add_instrument(edit totals: Map<Text, Instrument>, next: Instrument) {
  merged = if totals.get(next.name) is some(earlier) { earlier.followed_by(next) } else { next }
  totals[next.name] = merged
}

pub type Analysis {
  pub readonly samples: Size = 0,
  pub readonly elapsed: Duration = 0s,
  pub readonly scores: Scores = Scores.new(),
  latest_at: Duration? = none,
  open: List<History> = [],  // in order of descriptor
  ended: Map<Text, Instrument> = Map(),
}

pub fn Analysis.new() -> Analysis { Analysis {} }

// Each sample has to be later than the one before.
pub fn Analysis.add(edit self, sample: Sample) {
  if @latest_at is some(previous) { @elapsed += sample.at - previous }
  @latest_at = sample.at
  @samples += 1

  interval = @continue_histories(sample)
  @scores.add(interval)
  @begin_histories(sample)
}

// Returns what each history that goes on has done, and ends the others.
fn Analysis.continue_histories(edit self, sample: Sample) -> List<Activity> {
  var interval = List<Activity>(), at = 0
  while at < @open.size {
    if sample.readings.get(@open[at].descriptor) is some(reading)
        and @open[at].advance(sample.at, reading) is some(activity) {
      interval.push(activity)
      at += 1
    } else {
      add_instrument(edit @ended, Instrument.of(@open.remove(at)))
    }
  }

  interval
}

fn Analysis.begin_histories(edit self, sample: Sample) {
  if @open.size == sample.readings.size { return }

  continued = Set.of(@open.map(history => history.descriptor))
  for descriptor, reading in sample.readings {
    if not continued.has(descriptor) { @open.push(History.new(descriptor, sample.at, reading)) }
  }

  @open.sort_by(history => history.descriptor)
}

// Every instrument that was seen, in order of descriptor.
pub fn Analysis.instruments(self) -> List<Instrument> {
  var totals = copy @ended
  for history in @open { add_instrument(edit totals, Instrument.of(history)) }
  totals.values().sorted_by(instrument => (instrument.descriptor, instrument.name[..]))
}
