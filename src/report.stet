// Words an analysis for a person.
import printf
import unicode
import ./analysis { Analysis, Instrument, Stall }
import ./habits { Habit, Scores }

// Below this share of the evidence, even the best habit is called a poor fit.
const good_fit_percent = 90

const all_tied_line = "Best fit: all habits are tied. No sample shows an input being passed over.\n"

pub fn render(analysis: Analysis) -> Text {
  claim analysis.instruments().is_empty() or result.contains(habit_section(analysis.scores))

  instruments = analysis.instruments()
  folder = shared_folder(instruments.map(instrument => copy instrument.name))
  place = if folder.is_empty() { "" } else { " in {printf.replace_control_chars(folder)}" }
  heading = "{instruments.size.with_noun("input", "inputs")}{place}, "
    + "{analysis.samples.with_noun("sample", "samples")} over {seconds(analysis.elapsed)}\n"
  if instruments.is_empty() { return heading }

  paragraphs([
    heading + blur_warning(analysis.blurred_samples),
    habit_section(analysis.scores),
    instrument_table(instruments, folder, analysis.unscored),
    fairness_section(analysis, instruments, folder),
  ])
}

fn paragraphs(sections: [Text]) -> Text {
  claim every section in sections { result.contains(section) }

  sections.join("\n")
}

fn blur_warning(blurred: Size) -> Text {
  if blurred == 0 { return "" }
  "The files kept changing during {blurred.with_commas()} of them, which can lower a true "
    + "habit's score.\n"
}

fn habit_section(scores: Scores) -> Text {
  claim if scores.telling == 0 {
    result == all_tied_line and every habit: Habit { scores.best().has(habit) }
  } else {
    result.starts_with(best_fit_line(scores.best()))
  }

  if scores.telling == 0 { return all_tied_line }

  best = scores.best()
  var text = best_fit_line(best)
  if is_poor_fit(percent(scores, best[0])) {
    text += "That's a poor fit, so the collector may follow none of these habits.\n"
  }

  var rows: List<List<Text>> = [["habit", "explains", "of", "share"]]
  for habit in Habit.all.sorted_by(habit => -scores.explained_by(habit)) {
    explained = scores.explained_by(habit).with_commas()
    rows.push([habit.title, explained, scores.telling.with_commas(), "{percent(scores, habit)}%"])
  }

  text + "\n" + unicode.format_table(rows, [:left, :right, :right, :right])
}

fn best_fit_line(best: [Habit]) -> Text {
  require not best.is_empty()
  claim every habit in best { result.contains(habit.title) }
  claim if best.size > 1 { result.starts_with("Best fit: a tie between ") }

  if best is [only] { return "Best fit: {only.title} ({only.meaning})\n" }
  "Best fit: a tie between {listed(best)}\n"
}

// Two or more habits, as in "a, b and c".
pub fn listed(habits: [Habit]) -> Text {
  last = habits.size - 1
  habits[..last].map(habit => habit.title).join(", ") + " and {habits[last].title}"
}

// This rounds down, so that 100% means all.
pub fn percent(scores: Scores, habit: Habit) -> Int {
  100 * scores.explained_by(habit) / scores.telling
}

pub fn is_poor_fit(best_percent: Int) -> Bool { best_percent < good_fit_percent }

fn instrument_table(instruments: [Instrument], folder: Str, unscored: Set<Text>) -> Text {
  var rows: List<List<Text>> = [
    ["input", "fd", "read", "unread", "longest wait", "if fair", "longest lag", "if fair"],
  ]
  for instrument in instruments {
    rows.push([
      instrument.name.trim_prefix(folder),
      "{instrument.descriptor}",
      instrument.read.text().with_commas(),
      instrument.unread.text().with_commas(),
      seconds(instrument.longest_wait),
      seconds(instrument.longest_fair_wait),
      seconds(instrument.longest_lag),
      seconds(instrument.longest_fair_lag),
      remarks(instrument, is_scored: not unscored.has(instrument.name)),
    ])
  }

  unicode.format_table(rows, [:left, :right, :right, :right, :right, :right, :right, :right])
}

fn remarks(instrument: Instrument, is_scored: Bool) -> Text {
  var found = List<Text>()
  if instrument.read == 0 and instrument.longest_wait > 0s {
    found.push(if is_scored { "never read" } else { "never read, not scored" })
  }

  if instrument.histories > 1 { found.push("{instrument.histories} histories") }
  if instrument.latest.is_past_end() { found.push("positioned past its end") }
  found.join(", ")
}

fn fairness_section(analysis: Analysis, instruments: [Instrument], folder: Str) -> Text {
  Fairness { fair_wait, late, stall } = fairness(analysis, instruments)
  size = analysis.turn.map(turn => " of {turn.with_noun("byte", "bytes")}") else ""
  names = if late.is_empty() { "nobody" } else { names_of(late, folder) }
  "Under fair turns{size}, the longest wait would be {seconds(fair_wait)}.\n"
    + "Left waiting far longer: {names}\n"
    + if stall is some(long) { stall_line(long, instruments, folder) } else { "" }
}

// What a report concludes from the replay.
pub data Fairness {
  fair_wait: Duration,     // the longest of any input under fair turns
  late: List<Instrument>,  // those left waiting far longer, from the longest wait down
  stall: Stall?,           // the longest, if it's worth telling
}

pub fn fairness(analysis: Analysis, instruments: [Instrument]) -> Fairness {
  fair_wait = instruments.map(instrument => instrument.longest_fair_wait).max()
    else panic("there's an instrument")
  (elapsed, intervals) = (analysis.elapsed, analysis.samples - 1)
  late = instruments.filter(row => is_far_longer(row.longest_wait, fair_wait, elapsed, intervals))
  stall = analysis.longest_stall
  Fairness {
    fair_wait,
    late: late.sorted_by(instrument => -instrument.longest_wait),
    stall: if is_long_stall(stall.length, fair_wait, elapsed, intervals) { stall } else { none },
  }
}

// Fair turns are idle when the collector is, so they can't show up an input that it overlooks.
fn stall_line(stall: Stall, instruments: [Instrument], folder: Str) -> Text {
  names = names_of(instruments.filter(row => stall.waiting.has(row.name)), folder)
  "The collector read nothing for {seconds(stall.length)} while {names} waited.\n"
}

fn names_of(instruments: [Instrument], folder: Str) -> Text {
  instruments.map(row => shown_name(row, folder)).join(", ")
}

pub fn shown_name(instrument: Instrument, folder: Str) -> Text {
  printf.replace_control_chars(instrument.name.trim_prefix(folder))
}

// Whether it's longer than four average intervals, and than half the longest wait in fair turns.
fn is_long_stall(
  length: Duration,
  fair_wait: Duration,
  elapsed: Duration,
  intervals: Size,
) -> Bool {
  i128(length.micros()) * intervals > 4 * elapsed.micros()
    and 2 * length.micros() > fair_wait.micros()
}

// Whether the wait is more than twice a yardstick: the fair wait, plus the two average intervals by
// which a measured one can be short. Rounding that average would lower the line, so nothing
// divides.
fn is_far_longer(wait: Duration, fair_wait: Duration, elapsed: Duration, intervals: Size) -> Bool {
  (i128(wait.micros()) - 2 * fair_wait.micros()) * intervals > 4 * elapsed.micros()
}

// This rounds down, so that no wait is overstated.
pub fn seconds(time: Duration) -> Text { "{time.ms() / 1000}.{(time.ms() % 1000).zero_pad(3)}s" }

// The deepest folder that holds all the files, with its final slash, or "" if there's none.
pub fn shared_folder(names: [Text]) -> Text {
  var folder = names.first() else return ""
  loop {
    (parent, some(_)) = folder.cut_last('/') else return ""
    if names.all(name => name.starts_with("{parent}/")) { return "{parent}/" }
    folder = copy parent
  }
}
