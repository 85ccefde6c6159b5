// Words an analysis for a person.
import unicode
import ./analysis { Analysis }
import ./habits { Habit, Scores }
import ./names { Folder }
import ./rows { Row }
import ./stall { Stall }
import ./verdicts { Fairness, fairness, is_poor_fit, percent }
import ./wording { listed, seconds }

const all_tied_line = "Best fit: all habits are tied. No sample shows an input being passed over.\n"

pub fn render(analysis: Analysis) -> Text {
  claim analysis.rows().is_empty() or result.contains(habit_section(analysis.scores))

  rows = analysis.rows()
  folder = Folder.shared_by(rows.map(row => copy row.name))
  place = folder.shown().map(path => " in {path}") else ""
  heading = "{rows.size.with_noun("input", "inputs")}{place}, "
    + "{analysis.samples().with_noun("sample", "samples")} over {seconds(analysis.elapsed())}\n"
  if rows.is_empty() { return heading }

  paragraphs([
    heading + blur_warning(analysis.blurred_samples),
    habit_section(analysis.scores),
    row_table(rows, folder, analysis.unscored),
    fairness_section(analysis, rows, folder),
  ])
}

fn paragraphs(sections: [Text]) -> Text {
  claim every section in sections { result.contains(section) }

  sections.join("\n")
}

fn blur_warning(blurred: Size) -> Text {
  if blurred == 0 { return "" }
  "The files kept changing during {blurred.with_commas()} of them, which can lower a true "
    + "habit's score.\n"
}

fn habit_section(scores: Scores) -> Text {
  claim if scores.telling == 0 {
    result == all_tied_line and every habit: Habit { scores.best().has(habit) }
  } else {
    result.starts_with(best_fit_line(scores.best()))
  }

  if scores.telling == 0 { return all_tied_line }

  best = scores.best()
  var text = best_fit_line(best)
  if is_poor_fit(percent(scores, best[0])) {
    text += "That's a poor fit, so the collector may follow none of these habits.\n"
  }

  var rows: List<List<Text>> = [["habit", "explains", "of", "share"]]
  for habit in Habit.all.sorted_by(habit => -scores.explained_by(habit)) {
    explained = scores.explained_by(habit).with_commas()
    rows.push([habit.title, explained, scores.telling.with_commas(), "{percent(scores, habit)}%"])
  }

  text + "\n" + unicode.format_table(rows, [:left, :right, :right, :right])
}

fn best_fit_line(best: [Habit]) -> Text {
  require not best.is_empty()
  claim every habit in best { result.contains(habit.title) }
  claim if best.size > 1 { result.starts_with("Best fit: a tie between ") }

  if best is [only] { return "Best fit: {only.title} ({only.meaning})\n" }
  "Best fit: a tie between {listed(best)}\n"
}

fn row_table(rows: [Row], folder: Folder, unscored: Set<Text>) -> Text {
  var lines: List<List<Text>> = [
    ["input", "fd", "read", "unread", "longest wait", "if fair", "longest lag", "if fair"],
  ]
  for row in rows {
    lines.push([
      folder.short_name(row.name),
      "{row.descriptor}",
      row.read.text().with_commas(),
      row.unread.text().with_commas(),
      seconds(row.longest_wait),
      seconds(row.longest_fair_wait),
      seconds(row.longest_lag),
      seconds(row.longest_fair_lag),
      remarks(row, is_scored: not unscored.has(row.name)),
    ])
  }

  unicode.format_table(lines, [:left, :right, :right, :right, :right, :right, :right, :right])
}

fn remarks(row: Row, is_scored: Bool) -> Text {
  var found = List<Text>()
  if row.read == 0 and row.longest_wait > 0s {
    found.push(if is_scored { "never read" } else { "never read, not scored" })
  }

  if row.histories > 1 { found.push("{row.histories} histories") }
  if row.latest.is_past_end() { found.push("positioned past its end") }
  found.join(", ")
}

fn fairness_section(analysis: Analysis, rows: [Row], folder: Folder) -> Text {
  Fairness { fair_wait, late, stall } = fairness(analysis, rows)
  size = analysis.replay.turn.map(turn => " of {turn.with_noun("byte", "bytes")}") else ""
  named = if late.is_empty() { "nobody" } else { names_of(late, folder) }
  "Under fair turns{size}, the longest wait would be {seconds(fair_wait)}.\n"
    + "Left waiting far longer: {named}\n"
    + if stall is some(long) { stall_line(long, rows, folder) } else { "" }
}

// Fair turns are idle when the collector is, so they can't show up an input that it overlooks.
fn stall_line(stall: Stall, rows: [Row], folder: Folder) -> Text {
  waiting = names_of(rows.filter(row => stall.waiting.has(row.name)), folder)
  "The collector read nothing for {seconds(stall.length)} while {waiting} waited.\n"
}

fn names_of(rows: [Row], folder: Folder) -> Text {
  rows.map(row => folder.shown_name(row.name)).join(", ")
}
