// Follows one input's unread bytes from sample to sample, and times how long they're left.
//
// Both clocks run from the first sample that shows the bytes to the last one that still does, so
// they may fall short of the truth by up to two samples, but never exceed it.
import ./arrivals { Arrival, Arrivals }

// A place in a file, or a number of its bytes.
pub type Bytes = Int where 0 <= it

pub type Backlog {
  pub readonly at: Duration,  // the time of the latest sample
  pub readonly position: Bytes,
  pub readonly end: Bytes,
  // How long the input has had unread bytes without being read.
  pub readonly wait: Duration = 0s,
  pub readonly longest_wait: Duration = 0s,
  // The greatest age that an unread byte has reached.
  pub readonly longest_lag: Duration = 0s,
  arrivals: Arrivals,  // those that aren't fully read
}
  claim @position <= @end
  // An input with nothing to read isn't waiting.
  claim if @position == @end { @wait == 0s }

pub fn Backlog.new(at: Duration, position: Bytes, end: Bytes) -> Backlog {
  require position <= end
  claim result.at == at and result.position == position and result.end == end
  claim result.wait == 0s and result.longest_wait == 0s and result.longest_lag == 0s

  var arrivals = Arrivals.new()
  if position < end { arrivals.push(Arrival { end, seen: at }) }
  Backlog { at, position, end, arrivals }
}

pub fn Backlog.unread(self) -> Bytes { @end - @position }

// Moves on to the next sample.
pub fn Backlog.advance(edit self, at: Duration, position: Bytes, end: Bytes) {
  require @at < at, @position <= position <= end, @end <= end
  claim @at == at and @position == position and @end == end
  claim if old @position < old @end and position == old @position {
    @wait == old @wait + (at - old @at)
  } else {
    @wait == 0s
  }

  claim @longest_wait == max(old @longest_wait, @wait)

  was_passed_over = @position < @end and position == @position
  @wait = if was_passed_over { @wait + (at - @at) } else { 0s }
  @longest_wait = max(@longest_wait, @wait)

  if @end < end { @arrivals.push(Arrival { end, seen: at }) }
  while @arrivals.oldest is some(oldest) and oldest.end <= position { @arrivals.drop_oldest() }
  if @arrivals.oldest is some(oldest) { @longest_lag = max(@longest_lag, at - oldest.seen) }

  (@at, @position, @end) = (at, position, end)
}
