// Follows one input's unread bytes from sample to sample, and times how long they're left.
//
// The clock runs from the first sample that shows the bytes to the last one that still does, so it
// may fall short of the truth by up to two samples, but never exceeds it.

// A place in a file, or a number of its bytes.
pub type Bytes = Int where 0 <= it

pub type Backlog {
  pub readonly at: Duration,  // the time of the latest sample
  pub readonly position: Bytes,
  pub readonly end: Bytes,
  // How long the input has had unread bytes without being read.
  pub readonly wait: Duration = 0s,
  pub readonly longest_wait: Duration = 0s,
}
  claim @position <= @end
  // An input with nothing to read isn't waiting.
  claim if @position == @end { @wait == 0s }

pub fn Backlog.new(at: Duration, position: Bytes, end: Bytes) -> Backlog {
  require position <= end
  claim result.at == at and result.position == position and result.end == end
  claim result.wait == 0s and result.longest_wait == 0s

  Backlog { at, position, end }
}

pub fn Backlog.unread(self) -> Bytes { @end - @position }

// Moves on to the next sample.
pub fn Backlog.advance(edit self, at: Duration, position: Bytes, end: Bytes) {
  require @at < at, @position <= position <= end, @end <= end
  claim @at == at and @position == position and @end == end
  claim if old @position < old @end and position == old @position {
    @wait == old @wait + (at - old @at)
  } else {
    @wait == 0s
  }

  claim @longest_wait == max(old @longest_wait, @wait)

  was_passed_over = @position < @end and position == @position
  @wait = if was_passed_over { @wait + (at - @at) } else { 0s }
  @longest_wait = max(@longest_wait, @wait)
  (@at, @position, @end) = (at, position, end)
}
