// Compares the score for taking turns with a slow model, which sees the whole watch at once.
import random
import ./habits { Habit }
import ./sample { Sample }
import ./script { analyzed, scripted }

// One input in one interval. A cut ends its history, and hides what was read.
data Step { is_cut: Bool, unread: Int, read: Int, left: Int }

// The steps by interval, and then by input. A range of intervals includes both its ends.
pub type Watch {
  steps: List<List<Step>>,
  is_scored: List<Bool>,  // by input
  empty_ends_stay: Bool,  // a stricter rule than the program's, to compare it with
}

pub fn Watch.of(samples: [Sample], empty_ends_stay: Bool = false) -> Watch {
  steps = List.filled_by(samples.size - 1, at => {
    (starts, ends) = (samples[at].readings.values(), samples[at + 1].readings.values())
    List.filled_by(starts.size, input => {
      (start, end) = (starts[input], ends[input])
      is_cut = end.size < start.size or end.position < start.position
      Step {
        is_cut,
        unread: if is_cut { 0 } else { start.size - start.position },
        read: if is_cut { 0 } else { end.position - start.position },
        left: if is_cut { 0 } else { end.size - end.position },
      }
    })
  })

  firsts = samples[0].readings.values()
  is_scored = List.filled_by(firsts.size, input => {
    samples.any(sample => sample.readings.values()[input] != firsts[input])
  })

  Watch { steps, is_scored, empty_ends_stay }
}

fn Watch.inputs(self) -> List<Int> { between(0, @steps[0].size - 1) }

fn between(first: Int, last: Int) -> List<Int> {
  List.filled_by(max(last - first + 1, 0), step => first + step)
}

fn Watch.bytes(self, input: Int, first: Int, last: Int) -> Int {
  between(first, last).sum(at => @steps[at][input].read)
}

fn Watch.is_read(self, input: Int, at: Int) -> Bool { @steps[at][input].read > 0 }

fn Watch.is_another_read(self, input: Int, at: Int) -> Bool {
  @inputs().any(other => other != input and @is_read(other, at))
}

fn Watch.is_never_empty(self, input: Int, first: Int, last: Int) -> Bool {
  between(first, last).all(at => @steps[at][input].read < @steps[at][input].unread)
}

fn Watch.may_be_one_stay(self, input: Int, first: Int, last: Int) -> Bool {
  @is_read(input, first)
    and @is_read(input, last)
    and between(first, last).all(at => not @steps[at][input].is_cut)
    and not (@empty_ends_stay and between(first, last - 1).any(at => @steps[at][input].left == 0))
    and between(first + 1, last - 1).all(at => not @is_another_read(input, at))
}

// Whether the input is read at `at`, and another at `later`, with no chance of being emptied.
fn Watch.is_left(self, input: Int, at: Int, later: Int) -> Bool {
  at < later
    and @is_read(input, at)
    and @is_another_read(input, later)
    and @is_never_empty(input, at, later)
}

// Whether the input is read and not emptied, and no earlier read shows that it's left here.
fn Watch.joins(self, input: Int, at: Int) -> Bool {
  @is_read(input, at) and @is_never_empty(input, at, at) and not between(0, at).any(earlier => {
    @may_be_one_stay(input, earlier, at) and @is_left(input, earlier, at)
  })
}

fn Watch.ends_with_bytes_left(self, input: Int, first: Int, last: Int) -> Bool {
  if @joins(input, last) and @inputs().count(other => @joins(other, last)) > 1 { return true }
  between(first, last).any(at => {
    between(last, @steps.size - 1).any(later => @is_left(input, at, later))
  })
}

pub fn Watch.limit(self) -> Int? {
  var stays = List<Int>()
  for input in @inputs() {
    for last in 0..@steps.size {
      for first in 0..=last {
        if @may_be_one_stay(input, first, last) and @ends_with_bytes_left(input, first, last) {
          stays.push(@bytes(input, first, last))
        }
      }
    }
  }

  stays.max()
}

pub fn Watch.counts_against_turns(self, now: Int, limit: Int?) -> Bool {
  for other in @inputs().filter(input => @is_scored[input]) {
    var start = now
    while start >= 0 and not @is_read(other, start) and @is_never_empty(other, start, start) {
      start -= 1
    }

    for input in @inputs() {
      if not @is_read(input, now) { continue }
      cut = between(0, now).filter(at => @steps[at][input].is_cut).last() else -1
      first =
        between(max(start, cut) + 1, now - 1).first_where(at => @is_read(input, at)) else continue
      most = limit else return true
      if not @may_be_one_stay(input, first, now) or @bytes(input, first, now) > most { return true }
    }
  }

  false
}

// A collector with no habit, except that it tends to stay where it is, and its file to refill.
fn random_script(sizes: [Int], edit rng: random.Rng) -> Text {
  var unread = copy sizes, current = 0, words = List<Text>()
  for _ in 0..2 + rng.below(14) {
    var changes: List<Text> = ["."]
    for _ in 0..rng.below(4) {
      input = rng.below(sizes.size)
      (name, draw) = (["a", "b", "c", "d"][input], rng.below(20))
      if draw == 0 {
        unread[input] = rng.below(9)
        changes.push("{name}={unread[input]}")
      } else if draw < 5 {
        unread[input] += draw
        changes.push("{name}+{draw}")
      } else if draw >= 13 and unread[current] == 0 {
        unread[current] = draw - 12
        changes.push("{["a", "b", "c", "d"][current]}+{unread[current]}")
      } else {
        if draw < 9 or unread[current] == 0 { current = input }
        bytes = min(1 + rng.below(3), unread[current])
        unread[current] -= bytes
        changes.push("{["a", "b", "c", "d"][current]}{bytes}")
      }
    }

    words.push(changes.join(","))
  }

  words.join(" ")
}

pub fn random_samples(edit rng: random.Rng) -> List<Sample> {
  sizes = List.filled_by(2 + rng.below(3), _ => rng.below(16))
  scripted(sizes, random_script(sizes, edit rng))
}

test "taking turns is scored as in a slow model" (seed: Int) {
  var rng = random.new(seed)
  for _ in 0..20 {
    samples = random_samples(edit rng)
    (scores, watch) = (analyzed(samples).scores, Watch.of(samples))
    limit = watch.limit()
    expect (limit is none) == (scores.explained_by(Habit.drain) == scores.telling)
    expect scores.telling - scores.explained_by(:turns)
      == between(0, watch.steps.size - 1).count(now => watch.counts_against_turns(now, limit))
  }
}

test "in the model, going on through an empty sample only ever excuses an interval" (seed: Int) {
  var rng = random.new(seed)
  for _ in 0..20 {
    watch = Watch.of(random_samples(edit rng))
    strict = Watch { ..watch, empty_ends_stay: true }
    (limit, strict_limit) = (watch.limit(), strict.limit())
    expect (limit is none) == (strict_limit is none)
    for now in 0..watch.steps.size {
      if watch.counts_against_turns(now, limit) {
        expect strict.counts_against_turns(now, strict_limit)
      }
    }
  }
}
