// A history is the run of samples that show one file, on any descriptor, going only forward.
//
// A stay is a run of reads from one input, which ends when another input is read. A sample that
// shows the input empty doesn't end it, since it may refill before the collector finds out.
import ./backlog { Backlog, Bytes }
import ./sample { Descriptor, Reading }

// What one input did in an interval, which is the time between two samples.
pub data Activity {
  descriptor: Descriptor,
  moved_from: Descriptor? = none,  // if it had another descriptor at the start of the interval
  unread: Bytes,                   // at the start of the interval
  arrived: Bytes,
  read: Bytes,
  wait: Duration = 0s,  // at the end of the interval
  // The time from the start of the last earlier interval with a read, to the end of this one.
  since_earlier_read: Duration? = none,
  // The same, for the last read that was certainly in an earlier stay than any in this interval.
  since_earlier_stay: Duration? = none,
  // At the start of the interval, it had been read, and had certainly not been empty since.
  was_unfinished: Bool = false,
  // The most that can have been read, before this interval, in a stay that may still be going on.
  stay: Bytes = 0,
  // The most that can have been read in any stay that certainly ends with bytes left, if the
  // collector leaves before this input is next emptied.
  unfinished_stay: Bytes = 0,
  // What was read from the other inputs during its wait, before this interval.
  read_elsewhere: i128 = 0,
} where 0 <= read_elsewhere and stay <= Int.max_value() - read

pub fn Activity.was_read(self) -> Bool { @read > 0 }

// Whether its descriptor was the lower all through the interval, whenever in it either one moved.
pub fn Activity.is_below(self, other: Activity) -> Bool {
  max(@descriptor, @moved_from else @descriptor)
    < min(other.descriptor, other.moved_from else other.descriptor)
}

// Whether it certainly had unread bytes all through the interval. Bytes that arrived meanwhile
// don't count, since they may have come at the very end.
pub fn Activity.was_never_empty(self) -> Bool { @read < @unread }

// The same as `unfinished_stay`, with this interval's read if that may be part of such a stay.
pub spec fn Activity.longest_unfinished_stay(self) -> Int {
  max(@unfinished_stay, if @read > 0 and @stay > 0 { @stay + @read } else { 0 })
}

// It was read and not emptied, in a stay that no earlier sample showed to be unfinished.
pub spec fn Activity.is_newly_begun(self) -> Bool {
  0 < @read < @unread and (not @was_unfinished or @stay == 0)
}

pub type History {
  pub readonly descriptor: Descriptor,
  pub readonly moved_from: Descriptor? = none,  // only between `move_to` and `advance`
  pub readonly first: Reading,
  pub readonly latest: Reading,
  pub readonly backlog: Backlog,
  pub readonly last_read_after: Duration? = none,
  pub readonly earlier_stay_after: Duration? = none,
  pub readonly is_unfinished: Bool = false,
  pub readonly stay: Bytes = 0,
  pub readonly unfinished_stay: Bytes = 0,
  pub readonly read_elsewhere: i128 = 0,
}
  claim @backlog.position == @latest.position
    and @backlog.end == max(@latest.position, @latest.size)
  claim @first.position <= @latest.position

pub fn History.new(descriptor: Descriptor, at: Duration, reading: Reading) -> History {
  claim result.latest == reading and result.first == reading
  claim result.backlog.longest_wait == 0s

  History {
    descriptor,
    first: reading,
    latest: reading,
    backlog: Backlog.new(at, reading.position, reading.end()),
  }
}

// Comes before `advance`, with the descriptor on which the next sample shows the file.
pub fn History.move_to(edit self, descriptor: Descriptor) {
  // It changes no wait, stay or byte count.
  claim self == History { ..old self, descriptor, moved_from: @moved_from }

  @moved_from = if descriptor == @descriptor { none } else { @descriptor }
  @descriptor = descriptor
}

// Moves on to the next sample, or returns none if the reading belongs to a new history.
pub fn History.advance(edit self, at: Duration, reading: Reading) -> Activity? {
  require @backlog.at < at

  // A truncation adds nothing to the history that it ends, and mere growth never ends one.
  claim if reading.size < old @latest.size { result is none and identical(self, old self) }
  claim if reading.file == old @latest.file and reading.size >= old @latest.size {
    (result is none) == (reading.position < old @latest.position)
  }

  // An input doesn't wait unless both samples show it with unread bytes.
  claim if result is not none and @backlog.wait != 0s {
    old @latest.position < old @latest.size and reading.position < reading.size
  }

  if not reading.continues(@latest) { return none }

  (start, unread) = (@backlog.at, @backlog.unread())
  (arrived, read) = (reading.end() - @backlog.end, reading.position - @backlog.position)
  @backlog.advance(at, reading.position, reading.end())
  (@latest.position, @latest.size) = (reading.position, reading.size)

  activity = Activity {
    descriptor: @descriptor,
    moved_from: @moved_from.take(),
    unread,
    arrived,
    read,
    wait: @backlog.wait,
    since_earlier_read: @last_read_after.map(earlier => at - earlier),
    since_earlier_stay: @earlier_stay_after.map(earlier => at - earlier),
    was_unfinished: @is_unfinished,
    stay: @stay,
    unfinished_stay: @unfinished_stay,
    read_elsewhere: @read_elsewhere,
  }

  if activity.was_read() { @last_read_after = start }
  @is_unfinished = activity.was_never_empty() and (activity.was_read() or @is_unfinished)
  activity
}

// A quicker `advance`, for a caller that only wants to know where the history has got to. What it
// says of waits and stays is of no use afterward.
pub fn History.skip_to(edit self, at: Duration, reading: Reading) {
  proved require reading.continues(@latest)

  @backlog = Backlog.new(at, reading.position, reading.end())
  (@latest.position, @latest.size, @moved_from) = (reading.position, reading.size, none)
}

// Follows each `advance`, once it's known how much was read from the other inputs in that interval.
pub fn History.follow_stay(edit self, activity: Activity, read_elsewhere: i128) {
  @read_elsewhere = if activity.wait > 0s { @read_elsewhere + read_elsewhere } else { 0 }
  @stay += activity.read
  @unfinished_stay = if @is_unfinished { max(@unfinished_stay, @stay) } else { 0 }

  if read_elsewhere > 0 {
    // If the stay goes on past a shared interval, it began in it.
    @stay = activity.read
    @earlier_stay_after = activity.since_earlier_read.map(span => @backlog.at - span)
  }
}

pub fn History.bytes_read(self) -> Bytes { @latest.position - @first.position }
