// Takes samples one at a time, and keeps the waits of one of the report's rows.
import ./history { Activity }
import ./sample { Sample }
import ./stall { IdleClock }
import ./tracks { Track }

pub type Top = Int where 1 <= it

// A position in the list of all the inputs' names.
pub type RowNumber = Size

pub table Ending | title: Str {
  read           | "read"
  history_ended  | "history ended"
  still_waiting  | "still waiting"
}

// A wait that's over, or that the last sample still shows.
pub data Wait {
  from: Duration,  // the time of its first sample
  length: Duration,
  longest_pause: Duration,  // its longest stretch in which no input is read
  ending: Ending,
  most_read: List<RowNumber>,  // those that are tied for the most read meanwhile, in order
  most_bytes: i128,            // what each of them had read
}

// Whether it's the longer, or the earlier of equals.
fn Wait.is_listed_before(self, other: Wait) -> Bool {
  (other.length, @from, Int(@ending)) < (@length, other.from, Int(other.ending))
}

data OpenWait {
  from: Duration,
  length: Duration = 0s,
  longest_pause: Duration = 0s,
  meanwhile: Map<RowNumber, i128> = Map(),  // the bytes of each row that was read
}

spec fn bytes_meanwhile(wait: OpenWait?, row: RowNumber) -> Int {
  if wait is some(open) { open.meanwhile.get(row) else 0 } else { 0 }
}

// What's kept beside an open history. It only has a wait if it's of the chosen row.
data Notes { row: RowNumber, wait: OpenWait? = none }

spec fn read_from(row: RowNumber, open: [Track<Notes>], interval: [Activity], count: Int) -> Int {
  range_list(0, count)
    .sum(i => if open.get(i)?.notes.row == row { interval.get(i)?.read else 0 } else { 0 })
}

// The waits that have ended.
data Tally {
  count: Size = 0,
  total: Duration = 0s,
  meanwhile: Map<RowNumber, i128> = Map(),
  top: Top,
  longest: Heap<Wait> = Heap(),  // The next to be dropped comes first.
}

fn Tally.add(edit self, wait: OpenWait, ending: Ending) {
  // The totals take in every wait, listed or not.
  claim @count == old @count + 1 and @total == old @total + wait.length
  claim every row: RowNumber {
    (@meanwhile.get(row) else 0) == ((old @meanwhile).get(row) else 0) + bytes_meanwhile(wait, row)
  }

  OpenWait { from, length, longest_pause, meanwhile } = wait
  @count += 1
  @total += length
  for row, bytes in meanwhile { @meanwhile.get_or_insert(row, 0) += bytes }

  most_bytes = meanwhile.values().max() else 0
  most_read = meanwhile.filter_map((row, bytes) => if bytes == most_bytes { row } else { none })
  ended = Wait { from, length, longest_pause, ending, most_read: most_read.sorted(), most_bytes }
  @longest.push(ended, (a, b) => b.is_listed_before(a))
  if @longest.size > @top { @longest.pop((a, b) => b.is_listed_before(a)) }
}

pub data Explanation {
  names: List<Text>,  // of all the rows
  row: RowNumber,
  elapsed: Duration,
  count: Size,
  total: Duration,
  listed: List<Wait>,
  meanwhile: Map<RowNumber, i128>,  // added up over all the waits, listed or not
}

pub type Waits {
  names: Set<Text>,
  row: RowNumber,
  tally: Tally,
  elapsed: Duration = 0s,
  latest_at: Duration? = none,
  idle: IdleClock = IdleClock.new(),
  open: List<Track<Notes>> = [],
}
  claim tracks.are_distinct(@open)

// The names are those of all the histories that the samples will show.
pub fn Waits.new(names: [Text], row: RowNumber, top: Top) -> Waits {
  Waits { names: Set.of(names), row, tally: Tally { top } }
}

// Each sample has to be later than the one before.
pub fn Waits.add(edit self, sample: Sample) {
  if @latest_at is some(previous) { @elapsed += sample.at - previous }
  @latest_at = sample.at

  for ended in tracks.follow_files(edit @open, sample) {
    if ended.notes.wait is some(wait) { @tally.add(wait, :history_ended) }
  }

  interval = tracks.continue_histories(edit @open, sample)
  @idle.advance(sample.at, interval)
  for at in 0..@open.size {
    if @open[at].notes.row == @row { @time_wait(at, sample.at, interval) }
  }

  for history in take tracks.new_histories(@open, sample) {
    row = @names.position(history.first.name) else panic("every history's name was given")
    @open.push(Track { history, notes: Notes { row } })
  }
}

// Comes after the last sample.
pub fn Waits.finish(take self) -> Explanation {
  for track in @open {
    if track.notes.wait is some(wait) { @tally.add(wait, :still_waiting) }
  }

  Tally { count, total, meanwhile, longest, .. } = take @tally
  var listed = longest.into_list()
  listed.sort_with((a, b) => a.is_listed_before(b))
  Explanation {
    names: @names.keys(),
    row: @row,
    elapsed: @elapsed,
    count,
    total,
    listed,
    meanwhile,
  }
}

fn Waits.time_wait(edit self, at: Int, now: Duration, interval: [Activity]) {
  require 0 <= at < interval.size == @open.size

  // It has a wait exactly when its history does, and of the same length.
  claim @open[at].notes.wait?.length
    == if interval[at].wait == 0s { none } else { interval[at].wait }

  // An interval's reads all go to a wait that lasts through it, and none go to one that it ends.
  claim if interval[at].wait != 0s {
    every row: RowNumber {
      bytes_meanwhile(@open[at].notes.wait, row)
        == bytes_meanwhile((old @open)[at].notes.wait, row)
          + read_from(row, old @open, interval, interval.size)
    }
  }

  claim before Tally.add(_, ended, _) {
    (old @open)[at].notes.wait is some(wait) and identical(ended, wait)
  }

  length = interval[at].wait
  if length == 0s {
    if @open[at].notes.wait.take() is some(wait) { @tally.add(wait, :read) }
    return
  }

  var wait = @open[at].notes.wait.take() else OpenWait { from: now - length }
  wait.length = length
  wait.longest_pause = max(wait.longest_pause, @idle.pause_in(length, now))
  for i, other in interval {
    invariant every row: RowNumber {
      bytes_meanwhile(wait, row)
        == bytes_meanwhile((old @open)[at].notes.wait, row) + read_from(row, old @open, interval, i)
    }

    if other.was_read() {
      wait.meanwhile.get_or_insert(@open[i].notes.row, 0) += other.read
    }
  }

  @open[at].notes.wait = wait
}
