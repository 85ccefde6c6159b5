// Times an input's lag, for the collector and for the replay, by keeping which sample first showed
// each unread byte.
//
// A starved input can have an arrival in every sample of a night. So the two lags share one queue,
// and it's packed as varints. An arrival is the number of samples since the one before, with a bit
// that says whether it's of another size, and then that size. It's one byte if the size is the
// same.
import leb128

// The last `size` bytes before `end` were first seen by the sample with this number.
data Arrival { end: Int, size: Int, sample: Int }

pub type Lag {
  // The greatest age that an unread byte has reached.
  pub readonly longest: Duration = 0s,
  oldest: Arrival,  // the first that isn't fully read, or else the newest
  next: Int = 0,    // where the one after that is packed
}

pub type Arrivals {
  pub readonly real: Lag,
  pub readonly fair: Lag,
  newest: Arrival,
  packed: List<u8> = [],
}

// Begins with the sample of this number, in which the input's bytes go up to `end`.
pub fn Arrivals.new(sample: Int, end: Int) -> Arrivals {
  claim result.real.longest == 0s and result.fair.longest == 0s

  first = Arrival { end, size: 0, sample }
  Arrivals { real: Lag { oldest: first }, fair: Lag { oldest: first }, newest: first }
}

// Moves on to the next sample. `times` has the time of each by its number, and ends with that one.
pub fn Arrivals.advance(edit self, times: [Duration], end: Int, position: Int, fair_position: Int) {
  if end > @newest.end and end > min(position, fair_position) {
    @push(Arrival { end, size: end - @newest.end, sample: times.size - 1 })
  }

  @real.advance(@packed, times, position)
  @fair.advance(@packed, times, fair_position)

  // Waiting for a quarter to be spent keeps the copying in proportion.
  spent = min(@real.next, @fair.next)
  if spent > 0 and 4 * spent >= @packed.size {
    @packed.remove_range(0, spent)
    @real.next -= spent
    @fair.next -= spent
  }
}

fn Arrivals.push(edit self, arrival: Arrival) {
  is_resized = arrival.size != @newest.size
  head = 2 * (arrival.sample - @newest.sample) + if is_resized { 1 } else { 0 }
  leb128.put(edit @packed, u64(head))
  if is_resized { leb128.put(edit @packed, u64(arrival.size)) }
  @newest = arrival
}

fn Lag.advance(edit self, packed: [u8], times: [Duration], position: Int) {
  while @oldest.end <= position {
    if @next == packed.size { return }
    head = @unpack(packed)
    size = if head % 2 == 1 { @unpack(packed) } else { @oldest.size }
    @oldest = Arrival { end: @oldest.end + size, size, sample: @oldest.sample + head / 2 }
  }

  @longest = max(@longest, times[times.size - 1] - times[@oldest.sample])
}

fn Lag.unpack(edit self, packed: [u8]) -> Int {
  Int(leb128.read(packed, edit @next) else panic("`push` wrote it"))
}
