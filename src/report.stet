// Words an analysis for a person.
import printf
import unicode
import ./analysis { Analysis }
import ./habits { Habit, Scores }
import ./rows { Row }
import ./stall { Stall }

// Below this share of the evidence, even the best habit is called a poor fit.
const good_fit_percent = 90

const all_tied_line = "Best fit: all habits are tied. No sample shows an input being passed over.\n"

pub fn render(analysis: Analysis) -> Text {
  claim analysis.rows().is_empty() or result.contains(habit_section(analysis.scores))

  rows = analysis.rows()
  folder = shared_folder(rows.map(row => copy row.name))
  place = if folder.is_empty() { "" } else { " in {printf.replace_control_chars(folder)}" }
  heading = "{rows.size.with_noun("input", "inputs")}{place}, "
    + "{analysis.samples().with_noun("sample", "samples")} over {seconds(analysis.elapsed())}\n"
  if rows.is_empty() { return heading }

  paragraphs([
    heading + blur_warning(analysis.blurred_samples),
    habit_section(analysis.scores),
    row_table(rows, folder, analysis.unscored),
    fairness_section(analysis, rows, folder),
  ])
}

fn paragraphs(sections: [Text]) -> Text {
  claim every section in sections { result.contains(section) }

  sections.join("\n")
}

fn blur_warning(blurred: Size) -> Text {
  if blurred == 0 { return "" }
  "The files kept changing during {blurred.with_commas()} of them, which can lower a true "
    + "habit's score.\n"
}

fn habit_section(scores: Scores) -> Text {
  claim if scores.telling == 0 {
    result == all_tied_line and every habit: Habit { scores.best().has(habit) }
  } else {
    result.starts_with(best_fit_line(scores.best()))
  }

  if scores.telling == 0 { return all_tied_line }

  best = scores.best()
  var text = best_fit_line(best)
  if is_poor_fit(percent(scores, best[0])) {
    text += "That's a poor fit, so the collector may follow none of these habits.\n"
  }

  var rows: List<List<Text>> = [["habit", "explains", "of", "share"]]
  for habit in Habit.all.sorted_by(habit => -scores.explained_by(habit)) {
    explained = scores.explained_by(habit).with_commas()
    rows.push([habit.title, explained, scores.telling.with_commas(), "{percent(scores, habit)}%"])
  }

  text + "\n" + unicode.format_table(rows, [:left, :right, :right, :right])
}

fn best_fit_line(best: [Habit]) -> Text {
  require not best.is_empty()
  claim every habit in best { result.contains(habit.title) }
  claim if best.size > 1 { result.starts_with("Best fit: a tie between ") }

  if best is [only] { return "Best fit: {only.title} ({only.meaning})\n" }
  "Best fit: a tie between {listed(best)}\n"
}

// Two or more habits, as in "a, b and c".
pub fn listed(habits: [Habit]) -> Text {
  last = habits.size - 1
  habits[..last].map(habit => habit.title).join(", ") + " and {habits[last].title}"
}

// This rounds down, so that 100% means all.
pub fn percent(scores: Scores, habit: Habit) -> Int {
  100 * scores.explained_by(habit) / scores.telling
}

pub fn is_poor_fit(best_percent: Int) -> Bool { best_percent < good_fit_percent }

fn row_table(rows: [Row], folder: Str, unscored: Set<Text>) -> Text {
  var lines: List<List<Text>> = [
    ["input", "fd", "read", "unread", "longest wait", "if fair", "longest lag", "if fair"],
  ]
  for row in rows {
    lines.push([
      row.name.trim_prefix(folder),
      "{row.descriptor}",
      row.read.text().with_commas(),
      row.unread.text().with_commas(),
      seconds(row.longest_wait),
      seconds(row.longest_fair_wait),
      seconds(row.longest_lag),
      seconds(row.longest_fair_lag),
      remarks(row, is_scored: not unscored.has(row.name)),
    ])
  }

  unicode.format_table(lines, [:left, :right, :right, :right, :right, :right, :right, :right])
}

fn remarks(row: Row, is_scored: Bool) -> Text {
  var found = List<Text>()
  if row.read == 0 and row.longest_wait > 0s {
    found.push(if is_scored { "never read" } else { "never read, not scored" })
  }

  if row.histories > 1 { found.push("{row.histories} histories") }
  if row.latest.is_past_end() { found.push("positioned past its end") }
  found.join(", ")
}

fn fairness_section(analysis: Analysis, rows: [Row], folder: Str) -> Text {
  Fairness { fair_wait, late, stall } = fairness(analysis, rows)
  size = analysis.replay.turn.map(turn => " of {turn.with_noun("byte", "bytes")}") else ""
  names = if late.is_empty() { "nobody" } else { names_of(late, folder) }
  "Under fair turns{size}, the longest wait would be {seconds(fair_wait)}.\n"
    + "Left waiting far longer: {names}\n"
    + if stall is some(long) { stall_line(long, rows, folder) } else { "" }
}

// What a report concludes from the replay.
pub data Fairness {
  fair_wait: Duration,  // the longest of any input under fair turns
  late: List<Row>,      // those left waiting far longer, from the longest wait down
  stall: Stall?,        // the longest, if it's worth telling
}

pub fn fairness(analysis: Analysis, rows: [Row]) -> Fairness {
  fair_wait = rows.map(row => row.longest_fair_wait).max() else panic("there's a row")
  (elapsed, intervals) = (analysis.elapsed(), analysis.samples() - 1)
  late = rows.filter(row => is_far_longer(row.longest_wait, fair_wait, elapsed, intervals))
  stall = analysis.stalls.longest
  Fairness {
    fair_wait,
    late: late.sorted_by(row => -row.longest_wait),
    stall: if is_long_stall(stall.length, fair_wait, elapsed, intervals) { stall } else { none },
  }
}

// Fair turns are idle when the collector is, so they can't show up an input that it overlooks.
fn stall_line(stall: Stall, rows: [Row], folder: Str) -> Text {
  names = names_of(rows.filter(row => stall.waiting.has(row.name)), folder)
  "The collector read nothing for {seconds(stall.length)} while {names} waited.\n"
}

fn names_of(rows: [Row], folder: Str) -> Text {
  rows.map(row => shown_name(row, folder)).join(", ")
}

pub fn shown_name(row: Row, folder: Str) -> Text {
  printf.replace_control_chars(row.name.trim_prefix(folder))
}

// Whether it's longer than four average intervals, and than half the longest wait in fair turns.
fn is_long_stall(
  length: Duration,
  fair_wait: Duration,
  elapsed: Duration,
  intervals: Size,
) -> Bool {
  i128(length.micros()) * intervals > 4 * elapsed.micros()
    and 2 * length.micros() > fair_wait.micros()
}

// Whether the wait is more than twice a yardstick: the fair wait, plus the two average intervals by
// which a measured one can be short. Rounding that average would lower the line, so nothing
// divides.
fn is_far_longer(wait: Duration, fair_wait: Duration, elapsed: Duration, intervals: Size) -> Bool {
  (i128(wait.micros()) - 2 * fair_wait.micros()) * intervals > 4 * elapsed.micros()
}

// This rounds down, so that no wait is overstated.
pub fn seconds(time: Duration) -> Text { "{time.ms() / 1000}.{(time.ms() % 1000).zero_pad(3)}s" }

// The deepest folder that holds all the files, with its final slash, or "" if there's none.
pub fn shared_folder(names: [Text]) -> Text {
  var folder = names.first() else return ""
  loop {
    (parent, some(_)) = folder.cut_last('/') else return ""
    if names.all(name => name.starts_with("{parent}/")) { return "{parent}/" }
    folder = copy parent
  }
}
