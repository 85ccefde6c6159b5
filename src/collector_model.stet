// A collector as it really runs, one read at a time, beside the histories that its samples make.
// The program never runs this. It's here so that claims can compare the two, for every order of
// reads, arrivals, cuts, changes of descriptor and samples.
//
// A habit is judged on pairs of inputs, so the model follows any two, and lumps the rest together.
import ./backlog { Bytes }
import ./habits { Habit }
import ./history { Activity, History }
import ./sample { Descriptor, Reading }

pub type Side = left | right

// One of the two inputs. The other is its rival.
data ModelFile {
  history: History,  // as of the last sample
  descriptor: Descriptor,
  now: Reading,
  is_cut: Bool = false,    // since the last sample
  is_begun: Bool = false,  // it has been read, and hasn't been empty since
  // What it has had since its rival was last read or empty, and whether a third input was then
  // read.
  turn: Bytes = 0,
  is_turn_over: Bool = false,
  stays: Stays = Stays {},
}

// How long an input's stays really are, in bytes. A stay is shown once it has had a read in an
// interval that can't have emptied the input, and until there's an interval that may have.
data Stays {
  current: Bytes = 0,  // read since another input was, whether or not this one was empty meanwhile
  is_shown: Bool = false,  // of the current one
  longest_shown: Bytes = 0,
  longest_lately: Bytes = 0,  // of those with a read since the last sample
}

fn Stays.read(edit self, bytes: Bytes) {
  @current += bytes
  @longest_lately = max(@longest_lately, @current)
  if @is_shown { @longest_shown = max(@longest_shown, @current) }
}

fn Stays.leave(edit self) { (@current, @is_shown) = (0, false) }

fn Stays.sample(edit self, was_never_empty: Bool) {
  @is_shown = was_never_empty and (@is_shown or (@longest_lately > 0 and @current > 0))
  @longest_shown = if was_never_empty { max(@longest_shown, @longest_lately) } else { 0 }
  @longest_lately = 0
}

pub type Collector {
  habit: Habit,
  batch: Bytes,  // the most that a turn reads, if it takes turns
  left: ModelFile,
  right: ModelFile,
  read_elsewhere: Bytes = 0,  // from the rest, since the last sample
}
  claim @left.history.descriptor != @right.history.descriptor
  claim @left.history.backlog.at == @right.history.backlog.at
  claim is_followed(@left) and is_followed(@right)
  claim are_stays_measured(@left, @read_elsewhere + @right.newly_read())
  claim are_stays_measured(@right, @read_elsewhere + @left.newly_read())
  claim is_blameless(@habit, @batch, @left, @right, @read_elsewhere)
  claim is_blameless(@habit, @batch, @right, @left, @read_elsewhere)

pub fn Collector.new(
  habit: Habit,
  batch: Bytes,
  left: (Descriptor, Reading),
  right: (Descriptor, Reading),
) -> Collector {
  require left.0 != right.0

  Collector {
    habit,
    batch,
    left: ModelFile { history: History.new(left.0, 0s, left.1), descriptor: left.0, now: left.1 },
    right: ModelFile {
      history: History.new(right.0, 0s, right.1),
      descriptor: right.0,
      now: right.1,
    },
  }
}

fn Collector.input(self, side: Side) -> read ModelFile {
  if side is :left { @left } else { @right }
}

fn ModelFile.unread(self) -> Int { @now.end() - @now.position }

// What it means to have a habit: whether it allows this read, given the files at this instant.
pub fn Collector.may_read(self, side: Side, bytes: Int) -> Bool {
  chosen = if side is :left { @left } else { @right }
  rival = if side is :left { @right } else { @left }
  if not 0 < bytes <= chosen.unread() { return false }
  if rival.unread() == 0 { return true }

  match @habit {
    :turns => not chosen.is_turn_over and bytes <= @batch - chosen.turn
    :drain => not rival.is_begun
    :first => chosen.descriptor < rival.descriptor
    :last => chosen.descriptor > rival.descriptor
    :fullest => chosen.unread() >= rival.unread()
  }
}

pub fn Collector.read(edit self, side: Side, bytes: Bytes) {
  require @may_read(side, bytes)

  match side {
    :left => @left.read(edit @right, bytes)
    :right => @right.read(edit @left, bytes)
  }
}

fn ModelFile.read(edit self, edit rival: ModelFile, bytes: Bytes) {
  @now.position += bytes
  @is_begun = @unread() > 0
  @stays.read(bytes)
  rival.stays.leave()
  if rival.unread() > 0 { @turn += bytes }
  (rival.turn, rival.is_turn_over) = (0, false)
}

pub fn Collector.read_another(edit self, bytes: Bytes) {
  require bytes > 0

  @read_elsewhere += bytes
  @left.stays.leave()
  @right.stays.leave()
  @left.is_turn_over = @left.turn > 0
  @right.is_turn_over = @right.turn > 0
}

pub fn Collector.write(edit self, side: Side, bytes: Bytes) {
  edit input = if side is :left { @left } else { @right }
  input.now.size += bytes
}

// The next sample has to show the new descriptor, so a file can't move again before then.
pub fn Collector.move(edit self, side: Side, descriptor: Descriptor) {
  require descriptor == @input(side).descriptor
    or @input(side).descriptor == @input(side).history.descriptor

  edit input = if side is :left { @left } else { @right }
  input.descriptor = descriptor
}

// The file is truncated, replaced or rewound, in a way that the next sample will show. An input
// that's closed for a while is cut in every interval until it's open.
pub fn Collector.cut(edit self, side: Side, now: Reading) {
  match side {
    :left => @left.cut(edit @right, now)
    :right => @right.cut(edit @left, now)
  }
}

fn ModelFile.cut(edit self, edit rival: ModelFile, now: Reading) {
  self = ModelFile { history: @history, descriptor: @descriptor, now, is_cut: true }
  (rival.turn, rival.is_turn_over) = (0, false)
}

// Returns what the analysis makes of the interval, for each input that wasn't cut.
pub fn Collector.sample(edit self, at: Duration) -> (Activity?, Activity?) {
  require @left.history.backlog.at < at, @left.descriptor != @right.descriptor
  claim (result.0 is none) == old @left.is_cut and (result.1 is none) == old @right.is_cut

  // The collector's own habit is never blamed. For turns, that takes a limit of a whole turn.
  claim if result is (some(left), some(right)) {
    @habit.explains([left, right], if @habit is :turns { @batch } else { 0 })
  }

  // No stay is measured as shorter than it really was.
  claim if result.0 is some(left) { covers(left, old @left.stays) }
  claim if result.1 is some(right) { covers(right, old @right.stays) }

  (left_read, right_read) = (@left.newly_read(), @right.newly_read())
  left = @left.sample(at, i128(@read_elsewhere) + right_read)
  right = @right.sample(at, i128(@read_elsewhere) + left_read)
  @read_elsewhere = 0
  (left, right)
}

// These are the two measures that `Scores.add` claims to raise the limit to.
spec fn covers(activity: Activity, stays: Stays) -> Bool {
  activity.stay + activity.read >= stays.longest_lately
    and if stays.longest_shown > 0 {
      activity.was_unfinished and activity.longest_unfinished_stay() >= stays.longest_shown
    }
}

// A cut hides what was read.
fn ModelFile.newly_read(self) -> Int {
  if @is_cut { 0 } else { @now.position - @history.latest.position }
}

fn ModelFile.sample(edit self, at: Duration, read_elsewhere: i128) -> Activity? {
  if @is_cut {
    @history = History.new(@descriptor, at, @now)
    (@is_cut, @stays) = (false, Stays {})
    return none
  }

  ended_at = @history.backlog.end
  @history.move_to(@descriptor)
  activity = @history.advance(at, @now) else panic("it wasn't cut")
  @history.follow_stay(activity, read_elsewhere)
  @stays.sample(@now.position < ended_at)
  activity
}

// The rest is why the claims hold: what's true between any two steps.

// It has had bytes ever since the last sample.
spec fn ModelFile.is_never_empty(self) -> Bool {
  not @is_cut and @now.position < @history.backlog.end
}

spec fn ModelFile.stays_below(self, other: ModelFile) -> Bool {
  max(@descriptor, @history.descriptor) < min(other.descriptor, other.history.descriptor)
}

spec fn is_followed(input: ModelFile) -> Bool {
  history = input.history
  at = history.backlog.at
  0s <= history.backlog.wait <= at
    and history.moved_from is none
    and (input.is_cut or input.now.continues(history.latest))
    and (history.last_read_after is none or history.last_read_after is some(t) and 0s <= t < at)
    and (history.earlier_stay_after is none
      or history.earlier_stay_after is some(u) and 0s <= u < at)
    and history.read_elsewhere >= 0
    and (history.backlog.wait > 0s or history.read_elsewhere == 0)
    and if input.is_never_empty() and (history.is_unfinished or input.newly_read() > 0) {
      input.is_begun
    }
}

spec fn is_blameless(
  habit: Habit,
  batch: Int,
  chosen: ModelFile,
  rival: ModelFile,
  elsewhere: Int,
) -> Bool {
  if chosen.is_cut or not rival.is_never_empty() { return true }
  if habit is :turns {
    return rival.newly_read() > 0 or is_one_turn(batch, chosen, rival, elsewhere)
  }

  if chosen.newly_read() == 0 { return true }

  match habit {
    :drain =>
      not rival.history.is_unfinished and not (rival.newly_read() > 0 and chosen.is_never_empty())
    :first => not rival.stays_below(chosen)
    :last => not chosen.stays_below(rival)
    else => rival.history.backlog.end - rival.now.position
      <= chosen.now.end() - chosen.history.latest.position
  }
}

// What the samples have shown of the chosen input, during its rival's wait, is within one turn.
spec fn is_one_turn(batch: Int, chosen: ModelFile, rival: ModelFile, elsewhere: Int) -> Bool {
  history = chosen.history
  began = rival.history.backlog.at - rival.history.backlog.wait
  read = min(history.stay, rival.history.read_elsewhere) + chosen.newly_read()
  read <= min(chosen.turn, batch)
    and if history.last_read_after is some(start) and start >= began {
      chosen.turn > 0 and (elsewhere == 0 or chosen.is_turn_over)
    }
    and if history.earlier_stay_after is some(start) and start >= began {
      chosen.turn > 0 and chosen.is_turn_over and chosen.newly_read() == 0
    }
}

spec fn are_stays_measured(input: ModelFile, elsewhere: Int) -> Bool {
  if input.is_cut { return true }
  (history, stays, read) = (input.history, input.stays, input.newly_read())
  going_on = if read > 0 and history.stay > 0 { history.stay + read } else { 0 }
  stays.current <= (if elsewhere > 0 { read } else { history.stay + read })
    and stays.longest_lately <= (if read > 0 { history.stay + read } else { 0 })
    and stays.longest_shown <= max(history.unfinished_stay, going_on)
    and (stays.longest_shown == 0 or history.is_unfinished)
    and (not stays.is_shown or (history.is_unfinished and history.stay > 0 and elsewhere == 0))
}
