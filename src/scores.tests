// Which habits the samples count against. turns.tests has more on taking turns.
import random
import ./analysis { Analysis }
import ./habits { Habit }
import ./sample { Sample }
import ./script { analyzed, renamed, report_of, scripted, with_settings }
import ./telescope { Event, Telescope }
import ./telescope { each_night_of_cuts, random_events, random_events_with_cuts, samples_of }

// The true habit.

test "the true habit explains everything, wherever the samples fall" (events: List<Event>) {
  habit = each(Habit.all)
  scores = analyzed(samples_of(habit, events)).scores
  expect scores.explained_by(habit) == scores.telling
}

test "the true habit explains everything on a long night of cuts" (seed: Int) {
  habit = each(Habit.all)
  scores = analyzed(samples_of(habit, each_night_of_cuts(seed))).scores
  expect scores.explained_by(habit) == scores.telling
}

// Six inputs get bursts that add up to about as much as the collector can read.
fn busy_night(habit: Habit, seed: Int, reads_per_sample: Int) -> Analysis {
  var telescope = Telescope.new(habit, 6), samples = List<Sample>(), rng = random.new(seed)
  for step in 0..1500 {
    if step % reads_per_sample == 0 { samples.push(telescope.sample()) }
    if rng.below(10) == 0 { telescope.write(rng.below(6), 1 + rng.below(200)) }
    telescope.read()
  }

  analyzed(samples)
}

test "a busy night singles out the true habit" {
  habit = each(Habit.all)
  scores = busy_night(habit, each(1..4), reads_per_sample: each(1, 3, 8)).scores
  expect scores.best() == [habit] and scores.explained_by(habit) == scores.telling
}

test "a collector that catches up between samples leaves every habit tied" {
  burst: List<Event> = [:write(0, 5), :write(2, 15), :sample, :read, :read, :read, :sample]
  expect analyzed(samples_of(each(Habit.all), burst + burst)).scores.best() == Habit.all
}

// This is an exception to rule 2 in NOTES.md.
test "a sample between a choice and its read can count against the true habit" {
  var telescope = Telescope.new(:first, 2)
  telescope.write(1, 10)
  telescope.look(0)
  samples = telescope.watch([:write(0, 10), :sample, :read])
  expect not analyzed(samples).scores.best().has(:first)

  // A collector that favors the last, and chooses in an instant, leaves the very same samples.
  var other = Telescope.new(:last, 2)
  other.write(1, 10)
  expect other.watch([:write(0, 10), :sample, :read]) == samples
}

test "a slow chooser is only blamed for a choice that a sample shows to be out of date" (
  seed: Int,
) {
  habit = each(Habit.all)
  var telescope = Telescope.new(habit, 4), analysis = Analysis.new(turn: 10), rng = random.new(seed)
  var against = 0, may_be_blamed = false
  for event in each(random_events(seed), random_events_with_cuts(seed)) {
    for _ in 0..rng.below(3) { telescope.look(rng.below(4)) }
    analysis.add(telescope.step(event) else continue)

    now_against = analysis.scores.telling - analysis.scores.explained_by(habit)
    expect now_against == against or may_be_blamed
    against = now_against

    // The other two habits are judged only by bytes that were there at an earlier read.
    may_be_blamed = telescope.is_out_of_date() and habit is :first | :last | :fullest
  }
}

// What's evidence, and what isn't.

test "an input is no evidence in the interval that truncates it" {
  samples = samples_of(:last, [:write(0, 40), :write(1, 10), :sample, :read])
  expect not analyzed(samples).scores.best().has(:first)

  var cut = copy samples
  edit waiting = cut[2].readings.get(3) else panic("input 0 is open")
  waiting.size -= 1
  expect analyzed(cut).scores.telling == 0
}

test "an interval in which two files cross is evidence whenever the limit shows" {
  // Only taking turns could be blamed for the second read of b.dat, and the limit excuses that.
  (crossing, limit) = ("a+5,b+99 b10 b>2,b10 b79,a5", "c+99,d+5 c50 d5 c49")
  early = analyzed(scripted([0, 0, 0, 0], "{limit} {crossing}")).scores
  late = analyzed(scripted([0, 0, 0, 0], "{crossing} {limit}")).scores
  expect early.telling == late.telling
  for habit in Habit.all { expect early.explained_by(habit) == late.explained_by(habit) }
}

test "a file that never changes makes no difference to any score" (habit: Habit, seed: Int) {
  samples = samples_of(habit, each_night_of_cuts(seed))
  expect analyzed(with_settings(samples, seed)).scores == analyzed(samples).scores
}

test "an open settings file counts against no habit" {
  script = "a4 c10 b+20,c10 b10 b10 c10 b+10,c10 b10 c10"
  samples = renamed(scripted([9, 0, 60], script), ["/n/settings.ini", "/n/a.dat", "/n/b.dat"])
  expect report_of(samples[1..]) == """
    3 inputs in /n/, 9 samples over 8.000s

    Best fit: a tie between taking turns and favoring the first

    habit                 explains  of  share
    taking turns                 3   3   100%
    favoring the first           3   3   100%
    draining one file            0   3     0%
    favoring the last            0   3     0%
    favoring the fullest         0   3     0%

    input         fd  read  unread  longest wait  if fair  longest lag  if fair
    settings.ini   3     0       5        8.000s   0.000s       8.000s   0.000s  never read, not scored
    a.dat          4    30       0        0.000s   0.000s       1.000s   2.000s
    b.dat          5    50      10        2.000s   0.000s       8.000s   8.000s

    Under fair turns of 10 bytes, the longest wait would be 0.000s.
    Left waiting far longer: settings.ini

    """
}

test "a starved file that never grows is no evidence, but is still named" {
  script = "a10 a10 b10 b10 a10 a10 b10 b10 a10 a10"
  expect report_of(scripted([200, 200, 200], script)) == """
    3 inputs in /n/, 11 samples over 10.000s

    Best fit: taking turns (no input is read twice while another waits)

    habit                 explains  of  share
    taking turns                10  10   100%
    favoring the fullest         7  10    70%
    favoring the first           6  10    60%
    favoring the last            4  10    40%
    draining one file            2  10    20%

    input  fd  read  unread  longest wait  if fair  longest lag  if fair
    a.dat   3    60     140        2.000s   2.000s      10.000s  10.000s
    b.dat   4    40     160        2.000s   2.000s      10.000s  10.000s
    c.dat   5     0     200       10.000s   2.000s      10.000s  10.000s  never read, not scored

    Under fair turns of 10 bytes, the longest wait would be 2.000s.
    Left waiting far longer: c.dat

    """
}

test "an input is unscored if every history with its name shows the same" {
  for (script, remarks) in [
    (". b- b>7", "never read, not scored, 2 histories"),
    (". b*9", "never read, not scored, 2 histories"),
    (". b*8", "never read, 2 histories"),
    (". b- b+1,b>7", "never read, 2 histories"),
  ] {
    expect report_of(scripted([0, 9], script)).contains("s  {remarks}\n")
  }
}
