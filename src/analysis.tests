// What the analysis makes of each interval, beside the two models that follow intervals too.
import random
import ./collector_model { Collector, Side }
import ./habits { Habit }
import ./long_turns { Watch, random_samples }
import ./script { analyzed }
import ./telescope { Chunk, FindsEmpty, Telescope, each_night_of_cuts }

fn interval_up_to(analysis: Analysis, sample: Sample) -> List<Activity> {
  var probe = copy analysis
  _ = tracks.follow_files(edit probe.open, sample)
  interval = tracks.continue_histories(edit probe.open, sample)
  probe.evidence(interval)
}

// The proofs about the model would say little if its habits allowed few reads, or if the analysis
// made something else of its samples. Its two inputs are the middle ones of four.
test "the proved model allows each simulated collector, and sees it as the analysis does" (
  batch: Chunk,
  seed: Int,
) {
  habit = each(Habit.all)
  var telescope = Telescope.new(habit, 4, batch, each(FindsEmpty.all))
  var analysis = Analysis.new(turn: 10)
  analysis.add(telescope.sample())
  var model = Collector.new(habit, batch, (4, telescope.peek(1)), (5, telescope.peek(2)))
  sides: List<Side?> = [none, :left, :right, none]

  for event in each_night_of_cuts(seed) {
    if event is :cut(0 | 3, _) { continue }
    before = List.filled_by(4, input => telescope.peek(input))
    sample = telescope.step(event)
    for input, side in sides {
      now = telescope.peek(input)
      (read, written) = (now.position - before[input].position, now.size - before[input].size)
      match (event, side) {
        (:cut(which, _), some(followed)) if which == input => model.cut(followed, now)
        (:move(_, _), some(followed)) => model.move(followed, telescope.descriptor(input))
        (:write(_, _), some(followed)) => model.write(followed, written)
        (:read, some(followed)) if read > 0 => model.read(followed, read)
        (:read, none) if read > 0 => model.read_another(read)
        else => {}
      }
    }

    taken = sample else continue
    interval = interval_up_to(analysis, taken)
    analysis.add(taken)
    expect model.sample(taken.at)
      == (
        interval.first_where(input => input.descriptor == telescope.descriptor(1)),
        interval.first_where(input => input.descriptor == telescope.descriptor(2)),
      )

    for input, side in sides {
      if side is some(followed) and not taken.readings.has(telescope.descriptor(input)) {
        model.cut(followed, telescope.peek(input))
      }
    }
  }
}

test "an interval only counts against turns if it would when an empty sample ends one" (seed: Int) {
  var rng = random.new(seed)
  for _ in 0..20 {
    samples = random_samples(edit rng)
    (model, strict) = (Watch.of(samples), Watch.of(samples, empty_ends_stay: true))
    whole = analyzed(samples)
    (limit, strict_limit) = (whole.scores.limit, strict.limit())
    model_limit = model.limit()
    expect limit == (model_limit else 0)

    var analysis = Analysis.new(whole.replay.turn, whole.unscored)
    for now in 0..samples.size - 1 {
      analysis.add(samples[now])
      interval = interval_up_to(analysis, samples[now + 1])
      is_against = not Habit.turns.explains(interval, limit)
      expect is_against == model.counts_against_turns(now, model_limit)
      if is_against { expect strict.counts_against_turns(now, strict_limit) }
    }
  }
}
