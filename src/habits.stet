// Scores the ways in which a collector might choose its next input.
//
// The reads within an interval have no known order, and nor do its arrivals. So a habit is only
// blamed for what it couldn't have done in any order: reading one input while another, which it
// would have preferred, had unread bytes from the start of the interval to its end.
//
// A turn lasts until the collector finds its input empty or has read a limit of bytes. The limit is
// inferred from the stays that leave bytes behind. Without one it's 0, so no turn spans two
// intervals.
import ./backlog { Bytes }
import ./history { Activity }

pub table Habit | title: Str             | meaning: Str {
  turns         | "taking turns"         | "no input is read twice while another waits"
  drain         | "draining one file"    | "it stays with a file until nothing is left in it"
  first         | "favoring the first"   | "it reads the lowest descriptor that has unread bytes"
  last          | "favoring the last"    | "it reads the highest descriptor that has unread bytes"
  fullest       | "favoring the fullest" | "it reads the file with the most unread bytes"
}

// The smallest limit with which taking turns allows reading `chosen` while `other` waits. There's
// none if that's certainly a second turn within the wait.
fn least_limit(chosen: Activity, other: Activity) -> Bytes? {
  if not (chosen.since_earlier_read is some(span) and other.wait >= span) { return 0 }
  if chosen.since_earlier_stay is some(span) and other.wait >= span { return none }

  // If the wait began during the stay, whatever was read elsewhere since then was read in it.
  Int(min(chosen.stay, other.read_elsewhere)) + chosen.read
}

// Whether the habit rules out reading `chosen`, given that `other` was never empty.
fn Habit.forbids(self, chosen: Activity, other: Activity, limit: Bytes) -> Bool {
  match self {
    :turns => not (least_limit(chosen, other) is some(least) and least <= limit)
    // If both were read and neither was emptied, one of them was left for the other.
    :drain => other.was_unfinished or (other.was_read() and chosen.was_never_empty())
    :first => other.is_below(chosen)
    :last => chosen.is_below(other)
    // The least that one can have held is more than the most that the other can have.
    :fullest => i128(other.unread) - other.read > i128(chosen.unread) + chosen.arrived
  }
}

fn competes(chosen: Activity, other: Activity) -> Bool {
  other.descriptor != chosen.descriptor and other.was_never_empty()
}

pub fn Habit.explains(self, interval: [Activity], limit: Bytes = 0) -> Bool {
  // If every input may have been emptied, the reads could have come in any order.
  claim if every input in interval { input.read >= input.unread } { result }

  // An idle collector chose nothing.
  claim if every input in interval { input.read == 0 } { result }

  @explains_beside(interval, interval, limit)
}

// The same, but it only looks among `rivals` for an input that was passed over.
fn Habit.explains_beside(self, interval: [Activity], rivals: [Activity], limit: Bytes) -> Bool {
  interval.all(chosen => {
    not chosen.was_read()
      or rivals.all(other => not competes(chosen, other) or not @forbids(chosen, other, limit))
  })
}

// The smallest limit with which taking turns explains the interval, if there is one.
fn limit_needed(interval: [Activity]) -> Bytes? {
  claim every limit: Bytes {
    Habit.turns.explains(interval, limit) == (result is some(needed) and needed <= limit)
  }

  var needed: Bytes = 0
  for at, chosen in interval {
    invariant every limit: Bytes {
      (needed <= limit) == every input in interval[..at], other in interval {
        not input.was_read()
          or not competes(input, other)
          or not Habit.turns.forbids(input, other, limit)
      }
    }

    if not chosen.was_read() { continue }
    spec before = needed
    for seen, other in interval {
      invariant every limit: Bytes {
        (needed <= limit)
          == (before <= limit and every rival in interval[..seen] {
            not competes(chosen, rival) or not Habit.turns.forbids(chosen, rival, limit)
          })
      }

      if competes(chosen, other) { needed = max(needed, try least_limit(chosen, other)) }
    }
  }

  needed
}

// The most that can have been read in a stay that the interval shows to have ended with bytes left.
fn limit_shown(interval: [Activity]) -> Bytes {
  readers = interval.count(input => input.was_read())
  joiners = interval.count(input => is_joining(input))
  interval.map(input => stay_cut_short(input, readers, joiners)).max() else 0
}

// The same for one input, given how many were read and how many joined. It's 0 if there's none.
fn stay_cut_short(input: Activity, readers: Size, joiners: Size) -> Bytes {
  was_another_read = readers > (if input.was_read() { 1 } else { 0 })
  if not (was_another_read and input.was_never_empty()) { return 0 }

  // A lone joiner may have been read last, and not left yet. Of several, any may have been left.
  was_left_after_reading = input.was_read() and (not is_joining(input) or joiners > 1)
  max(input.unfinished_stay, if was_left_after_reading { input.stay + input.read } else { 0 })
}

// A joiner was read and not emptied, and didn't begin the interval in an unfinished stay.
fn is_joining(input: Activity) -> Bool {
  input.was_read() and input.was_never_empty() and not (input.was_unfinished and input.stay > 0)
}

// The order in which an interval lists its inputs has no effect on any habit's score.
pub proof fn order_is_ignored(habit: Habit, a: [Activity], b: [Activity], limit: Bytes) {
  require is_permutation(a, b)
  claim habit.explains(a, limit) == habit.explains(b, limit)
  claim limit_shown(a) == limit_shown(b)
}

// A habit is judged on two inputs at a time, which is all that collector_model.stet follows.
pub proof fn pairs_decide(habit: Habit, interval: [Activity], limit: Bytes) {
  claim habit.explains(interval, limit) == every a in interval, b in interval {
    a.descriptor == b.descriptor or habit.explains([a, b], limit)
  }
}

// A limit can only excuse taking turns, and a higher one never excuses less.
pub proof fn limit_only_excuses_turns(habit: Habit, interval: [Activity], low: Bytes, high: Bytes) {
  require low <= high
  claim if habit.explains(interval, low) { habit.explains(interval, high) }
  claim if habit != :turns {
    habit.explains(interval, low) == habit.explains(interval, high)
  }
}

// Without a limit, stays make no difference: what counts is a second read within a wait.
pub proof fn no_limit_ignores_stays(interval: [Activity]) {
  claim Habit.turns.explains(interval, 0) == every chosen in interval, other in interval {
    if chosen.read > 0 and other.descriptor != chosen.descriptor and other.read < other.unread {
      not (chosen.since_earlier_read is some(span) and other.wait >= span)
    }
  }
}

pub type Scores {
  // The number of intervals that rule out some habit, before any limit. The others are no evidence,
  // and would only lift every score toward 100%.
  pub readonly telling: Size = 0,
  counts: [Size; 5] = [0; 5],     // how many of those each habit explained when they were added
  pub readonly limit: Bytes = 0,  // the most that a turn reads, as far as the watch has shown
  // The limit that each interval needs, if it needed more than had been shown when it was added.
  limits_needed: List<Bytes> = [],
}
  // Without evidence, every habit is tied.
  claim if @telling == 0 {
    @limits_needed.is_empty() and every count in @counts { count == 0 }
  }

pub fn Scores.new() -> Scores {
  claim result.limit == 0

  Scores {}
}

pub fn Scores.explained_by(self, habit: Habit) -> Int {
  // The whole watch is scored with the latest limit.
  claim result == @explained_with(habit, @limit)

  @explained_with(habit, @limit)
}

fn Scores.explained_with(self, habit: Habit, limit: Bytes) -> Int {
  late = if habit is :turns { @limits_needed.count(needed => needed <= limit) } else { 0 }
  @counts[Int(habit)] + late
}

pub fn Scores.add(edit self, interval: [Activity]) {
  // An interval counts once against each habit that doesn't explain it, and against no other.
  // That's so with whatever limit the watch ends on, since the limit never falls.
  claim @limit >= old @limit
  claim every habit: Habit, limit: Bytes {
    if limit >= old @limit {
      @telling - @explained_with(habit, limit)
        == old @telling
          - (old self).explained_with(habit, limit)
          + if habit.explains(interval, limit) { 0 } else { 1 }
    }
  }

  // The limit has no effect on which intervals are evidence, so none on another habit's share.
  claim @telling
    == old @telling + if every habit: Habit { habit.explains(interval) } { 0 } else { 1 }

  // A collector that empties each file before it leaves never gets a limit.
  claim if Habit.drain.explains(interval) { @limit == old @limit }

  // If an input is left unfinished for another, the limit covers the stays that it's had meanwhile.
  claim every input in interval, other in interval {
    if other.descriptor != input.descriptor and other.was_read() and input.was_never_empty() {
      (not input.was_unfinished or @limit >= input.longest_unfinished_stay())
        and if input.is_newly_begun() and other.is_newly_begun() {
          @limit >= input.stay + input.read
        }
    }
  }

  // A collector that keeps up reads many inputs in each interval, and leaves few or none unread.
  rivals = interval.filter(input => input.was_never_empty())
  verdicts = Habit.all.map(habit => habit.explains_beside(interval, rivals, @limit))
  if not verdicts.has(false) and Habit.turns.explains_beside(interval, rivals, 0) { return }

  @telling += 1
  for at, is_explained in verdicts {
    if is_explained { @counts[at] += 1 }
  }

  if not verdicts[Int(Habit.turns)] and limit_needed(interval) is some(needed) {
    @limits_needed.push(needed)
  }

  // Draining is only ruled out by a stay that ends with bytes left.
  if not verdicts[Int(Habit.drain)] { @limit = max(@limit, limit_shown(interval)) }
}

// The habits that explain the most. There are several if they're tied.
pub fn Scores.best(self) -> List<Habit> {
  claim not result.is_empty()
  claim every habit: Habit {
    result.has(habit) == every rival: Habit { @explained_by(rival) <= @explained_by(habit) }
  }

  Habit.all.filter(habit => Habit.all.all(rival => @explained_by(rival) <= @explained_by(habit)))
}
