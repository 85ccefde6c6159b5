// Times the stretches in which the collector reads nothing while an input waits.
import ./history { Activity }
import ./tracks { Track }

// The report's stall and the pauses of `why` both go by this.
pub type IdleClock { last_read_at: Duration = 0s }  // the last sample that showed a read

pub fn IdleClock.new() -> IdleClock { IdleClock {} }

pub fn IdleClock.advance(edit self, at: Duration, interval: [Activity]) {
  if interval.any(input => input.was_read()) { @last_read_at = at }
}

// How long no input has been read, within a wait that has lasted up to the sample at this time.
pub fn IdleClock.pause_in(self, wait: Duration, at: Duration) -> Duration {
  min(at - @last_read_at, wait)
}

// A stretch in which no input is read, and the names of those that wait all through it.
pub data Stall { start: Duration = 0s, length: Duration = 0s, waiting: List<Text> = [] }

pub type Stalls {
  pub readonly longest: Stall = Stall {},  // the earliest of equals
  idle: IdleClock = IdleClock.new(),
}

pub fn Stalls.new() -> Stalls { Stalls {} }

// The interval ends at this time, and is what the open histories have just done.
pub fn Stalls.add<Notes: Copy>(
  edit self,
  at: Duration,
  open: [Track<Notes>],
  interval: [Activity],
) {
  @idle.advance(at, interval)
  longest_wait = interval.max_by(input => input.wait)?.wait else return
  length = @idle.pause_in(longest_wait, at)
  if length <= @longest.length { return }

  // While a stall goes on, inputs can only drop out of it. It may last all night, so their names
  // are only copied when that happens.
  edit stall = @longest
  if stall.start != at - length
      or stall.waiting.size != interval.count(input => input.wait >= length) {
    stall.waiting = open.filter_map(track => {
      if track.history.backlog.wait >= length { copy track.history.latest.name } else { none }
    })
  }

  (stall.start, stall.length) = (at - length, length)
}
