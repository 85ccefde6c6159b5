// Adds up the histories of each file name, as the rows of the report.
import ./history { History }
import ./replay { Replayed }
import ./sample { Descriptor, Reading }
import ./tracks { Track }

// All the histories that had the same file name.
pub data Row {
  name: Text,
  descriptor: Descriptor,  // the latest
  histories: Size,
  read: i128,
  unread: i128,  // what each of its histories had left, unless the next still had those bytes
  longest_wait: Duration,
  longest_lag: Duration,
  longest_fair_wait: Duration,
  longest_fair_lag: Duration,
  first: Reading,
  latest: Reading,
}

fn Row.of(track: Track<Replayed>) -> Row {
  history = track.history
  Row {
    name: history.latest.name,
    descriptor: history.descriptor,
    histories: 1,
    read: history.bytes_read(),
    unread: history.backlog.unread(),
    longest_wait: history.backlog.longest_wait,
    longest_lag: track.notes.arrivals.real.longest,
    longest_fair_wait: track.notes.fair.longest_wait,
    longest_fair_lag: track.notes.arrivals.fair.longest,
    first: history.first,
    latest: history.latest,
  }
}

fn Row.followed_by(self, later: Row) -> Row {
  Row {
    ..later,
    // A collector takes a moment to notice a truncation and go back, and that's all one event.
    histories: if later.first.is_late_rewind(@latest) {
      @histories
    } else {
      @histories + later.histories
    },
    first: @first,
    read: @read + later.read,
    unread: @unread + later.unread,
    longest_wait: max(@longest_wait, later.longest_wait),
    longest_lag: max(@longest_lag, later.longest_lag),
    longest_fair_wait: max(@longest_fair_wait, later.longest_fair_wait),
    longest_fair_lag: max(@longest_fair_lag, later.longest_fair_lag),
  }
}

// The rows of the histories that have ended.
pub type Totals {
  ended: Map<Text, Row> = Map(),
  // By name, the last readings of the histories that have ended since one began.
  unfollowed: Map<Text, List<Reading>> = Map(),
}
  claim every name, row in @ended { row.name == name }

pub fn Totals.new() -> Totals { Totals {} }

// Whether the row's longest wait is that of one history: one of these, or the longest that has
// ended.
pub spec fn Totals.has_wait(self, row: Row, others: [Track<Replayed>]) -> Bool {
  @ended.get(row.name)?.longest_wait == row.longest_wait or any track in others {
    track.history.latest.name == row.name and track.history.backlog.longest_wait == row.longest_wait
  }
}

// Whether each of its longest waits is that of the earlier totals, or of one of these histories.
pub spec fn Totals.only_adds(self, earlier: Totals, added: [Track<Replayed>]) -> Bool {
  every _, row in @ended { earlier.has_wait(row, added) }
}

pub fn Totals.add_ended(edit self, ended: [Track<Replayed>]) {
  claim @only_adds(old self, ended)

  for track in ended {
    @unfollowed.get_or_insert(track.history.latest.name, []).push(track.history.latest)
    add_row(edit @ended, Row.of(track))
  }
}

// Takes off a row's total what a history had left, if the next one has those bytes to read.
pub fn Totals.count_bytes_once(edit self, begun: [History]) {
  claim @only_adds(old self, [])

  for history in begun {
    for last in @unfollowed.swap_remove(history.first.name) else [] {
      if begun.any(next => next.first.name == last.name and next.first.has_bytes_of(last)) {
        @ended[last.name].unread -= last.end() - last.position
      }
    }
  }
}

// With the histories that are still open, in order of descriptor and then of name.
pub fn Totals.rows(self, open: [Track<Replayed>]) -> List<Row> {
  claim every row in result { @has_wait(row, open) }

  var by_name = copy @ended
  for track in open {
    invariant every name, row in by_name { row.name == name and @has_wait(row, open) }

    add_row(edit by_name, Row.of(track))
  }

  by_name.values().sorted_by(row => (row.descriptor, row.name[..]))
}

fn add_row(edit by_name: Map<Text, Row>, next: Row) {
  merged = if by_name.get(next.name) is some(earlier) { earlier.followed_by(next) } else { next }
  by_name[next.name] = merged
}
