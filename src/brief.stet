// Sums up an analysis in one line. The figures come from the functions that the report uses.
import ./analysis { Analysis, Instrument }
import ./habits { Scores }
import ./report { Fairness, seconds }

pub fn render(analysis: Analysis) -> Text {
  instruments = analysis.instruments()
  if instruments.is_empty() { return "no inputs\n" }

  Fairness { fair_wait, late, stall } = report.fairness(analysis, instruments)
  ending = if stall is some(long) { "; read nothing for {seconds(long.length)}" } else { "" }
  "{best_fit(analysis.scores)}; {longest_wait(instruments)}; fair turns {seconds(fair_wait)}; "
    + "{late.size.with_commas()} of {instruments.size.with_commas()} left waiting{ending}\n"
}

fn best_fit(scores: Scores) -> Text {
  // Without evidence, the report has no table of habits, and there's no share.
  if scores.telling == 0 { return "all habits are tied" }

  best = scores.best()
  share = report.percent(scores, best[0])
  figures = if report.is_poor_fit(share) { "{share}%, poor fit" } else { "{share}%" }
  if best is [only] { return "{only.title} ({figures})" }
  "a tie between {report.listed(best)} ({figures})"
}

fn longest_wait(instruments: [Instrument]) -> Text {
  row = instruments.max_by(instrument => instrument.longest_wait) else panic("there's an input")
  if row.longest_wait <= 0s { return "no input waited" }

  folder = report.shared_folder(instruments.map(instrument => copy instrument.name))
  "{report.shown_name(row, folder)} waited {seconds(row.longest_wait)}"
}
