// Scores the ways in which a collector might choose its next input.
//
// The reads within an interval have no known order, and nor do its arrivals. So a habit is only
// blamed for what it couldn't have done in any order: reading one input while another, which it
// would have preferred, had unread bytes from the start of the interval to its end.
import ./history { Activity }

pub table Habit | title: Str             | meaning: Str {
  turns         | "taking turns"         | "no input is read twice while another waits"
  drain         | "draining one file"    | "it stays with a file until nothing is left in it"
  first         | "favoring the first"   | "it reads the lowest descriptor that has unread bytes"
  last          | "favoring the last"    | "it reads the highest descriptor that has unread bytes"
  fullest       | "favoring the fullest" | "it reads the file with the most unread bytes"
}

// Whether the habit rules out reading `chosen`, given that `other` was never empty.
fn Habit.forbids(self, chosen: Activity, other: Activity) -> Bool {
  match self {
    :turns => chosen.since_earlier_read is some(span) and other.wait >= span
    // If both were read and neither was emptied, one of them was left for the other.
    :drain => other.was_unfinished or (other.was_read() and chosen.was_never_empty())
    :first => other.descriptor < chosen.descriptor
    :last => other.descriptor > chosen.descriptor
    // The least that one can have held is more than the most that the other can have.
    :fullest => i128(other.unread) - other.read > i128(chosen.unread) + chosen.arrived
  }
}

pub fn Habit.explains(self, interval: [Activity]) -> Bool {
  // If every input may have been emptied, the reads could have come in any order.
  claim if every input in interval { input.read >= input.unread } { result }

  // An idle collector chose nothing.
  claim if every input in interval { input.read == 0 } { result }

  interval.all(chosen => {
    not chosen.was_read() or interval.all(other => {
      other.descriptor == chosen.descriptor
        or not other.was_never_empty()
        or not @forbids(chosen, other)
    })
  })
}

// The order in which an interval lists its inputs has no effect on any habit's score.
pub proof fn order_is_ignored(habit: Habit, a: [Activity], b: [Activity]) {
  require is_permutation(a, b)
  claim habit.explains(a) == habit.explains(b)
}

pub type Scores {
  // The number of intervals that rule out some habit. The others are no evidence, and would only
  // lift every score toward 100%.
  pub readonly telling: Size = 0,
  counts: [Size; 5] = [0; 5],  // how many of those each habit explains
}

pub fn Scores.new() -> Scores { Scores {} }

pub fn Scores.explained_by(self, habit: Habit) -> Size { @counts[Int(habit)] }

pub fn Scores.add(edit self, interval: [Activity]) {
  // An interval counts once against each habit that doesn't explain it, and against no other.
  claim every habit: Habit {
    @telling - @explained_by(habit)
      == old @telling
        - (old self).explained_by(habit)
        + if habit.explains(interval) { 0 } else { 1 }
  }

  verdicts = Habit.all.map(habit => habit.explains(interval))
  if not verdicts.has(false) { return }

  @telling += 1
  for at, is_explained in verdicts {
    if is_explained { @counts[at] += 1 }
  }
}

// The habits that explain the most. There are several if they're tied.
pub fn Scores.best(self) -> List<Habit> {
  claim not result.is_empty()
  claim every habit: Habit {
    result.has(habit) == every rival: Habit { @explained_by(rival) <= @explained_by(habit) }
  }

  Habit.all.filter(habit => Habit.all.all(rival => @explained_by(rival) <= @explained_by(habit)))
}
