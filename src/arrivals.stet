// A queue of the times at which an input's bytes were first seen. A starved input can have one for
// every sample of a night, so all but the oldest are packed, as varints of how far each is from the
// one before.
import leb128

// The bytes before `end` were first seen by the sample at `seen`.
pub data Arrival { end: Int, seen: Duration }

pub type Arrivals {
  pub readonly oldest: Arrival? = none,
  newest: Arrival = Arrival { end: 0, seen: 0s },
  packed: List<u8> = [],
  unpacked: Int = 0,  // how much of that is done with
}

pub fn Arrivals.new() -> Arrivals { Arrivals {} }

pub fn Arrivals.push(edit self, arrival: Arrival) {
  if @oldest is none {
    @oldest = arrival
  } else {
    leb128.put(edit @packed, u64(arrival.end - @newest.end))
    leb128.put(edit @packed, u64((arrival.seen - @newest.seen).micros()))
  }

  @newest = arrival
}

pub fn Arrivals.drop_oldest(edit self) {
  dropped = @oldest.take() else return
  if @packed.is_empty() { return }
  @oldest = Arrival { end: dropped.end + @unpack(), seen: dropped.seen + @unpack() * 1us }

  // Waiting for a quarter to be spent keeps the copying in proportion.
  if 4 * @unpacked >= @packed.size {
    @packed.remove_range(0, @unpacked)
    @unpacked = 0
  }
}

fn Arrivals.unpack(edit self) -> Int {
  Int(leb128.read(@packed, edit @unpacked) else panic("`push` wrote it"))
}
