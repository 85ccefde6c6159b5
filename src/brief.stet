// Sums up an analysis in one line. It has the same verdicts as the report.
import ./analysis { Analysis }
import ./habits { Habit, Scores }
import ./names { Folder }
import ./rows { Row }
import ./verdicts { Fairness, fairness, is_poor_fit, percent }
import ./wording { listed, seconds }

spec fn has_no_controls(text: [u8]) -> Bool {
  every byte in text { byte >= ' ' }
}

pub fn render(analysis: Analysis) -> Text {
  // It's exactly one line, whatever the files are called.
  claim result.ends_with("\n") and has_no_controls(result.bytes[..result.size - 1])
  claim analysis.rows().is_empty() or result.starts_with(best_fit(analysis.scores))

  rows = analysis.rows()
  if rows.is_empty() { return "no inputs\n" }

  Fairness { fair_wait, late, stall } = fairness(analysis, rows)
  ending = if stall is some(long) { "; read nothing for {seconds(long.length)}" } else { "" }
  waited = longest_wait(rows, analysis.unscored)
  "{best_fit(analysis.scores)}; {waited}; fair turns {seconds(fair_wait)}; "
    + "{late.size.with_commas()} of {rows.size.with_commas()} left waiting{ending}\n"
}

fn best_fit(scores: Scores) -> Text {
  claim has_no_controls(result)
  claim if scores.telling == 0 {
    result == "all habits are tied"
  } else {
    result.starts_with(named(scores.best()))
  }

  // Without evidence, the report has no table of habits, and there's no share.
  if scores.telling == 0 { return "all habits are tied" }

  best = scores.best()
  share = percent(scores, best[0])
  "{named(best)} ({share}%{if is_poor_fit(share) { ", poor fit" } else { "" }})"
}

fn named(best: [Habit]) -> Text {
  require not best.is_empty()
  claim every habit in best { result.contains(habit.title) }
  claim if best.size > 1 { result.starts_with("a tie between ") }

  if best is [only] { only.title } else { "a tie between {listed(best)}" }
}

// An input that isn't scored may just be open, and would have the longest wait of every night.
fn longest_wait(rows: [Row], unscored: Set<Text>) -> Text {
  claim has_no_controls(result)

  waited = rows.filter(row => row.longest_wait > 0s)
  row = waited.max_by(input => (not unscored.has(input.name), input.longest_wait))
    else return "no input waited"

  folder = Folder.shared_by(rows.map(other => copy other.name))
  "{folder.shown_name(row.name)} waited {seconds(row.longest_wait)}"
}
