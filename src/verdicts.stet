// The conclusions that are drawn from an analysis. The report and the line of --brief only word
// them.
import ./analysis { Analysis }
import ./habits { Habit, Scores }
import ./rows { Row }
import ./stall { Stall }

// Below this share of the evidence, even the best habit is called a poor fit.
const good_fit_percent = 90

// This rounds down, so that 100% means all.
pub fn percent(scores: Scores, habit: Habit) -> Int {
  100 * scores.explained_by(habit) / scores.telling
}

pub fn is_poor_fit(best_percent: Int) -> Bool { best_percent < good_fit_percent }

// What a report concludes from the replay.
pub data Fairness {
  fair_wait: Duration,  // the longest of any input under fair turns
  late: List<Row>,      // those left waiting far longer, from the longest wait down
  stall: Stall?,        // the longest, if it's worth telling
}

pub fn fairness(analysis: Analysis, rows: [Row]) -> Fairness {
  fair_wait = rows.map(row => row.longest_fair_wait).max() else panic("there's a row")
  (elapsed, intervals) = (analysis.elapsed(), analysis.samples() - 1)
  late = rows.filter(row => is_far_longer(row.longest_wait, fair_wait, elapsed, intervals))
  stall = analysis.stalls.longest
  Fairness {
    fair_wait,
    late: late.sorted_by(row => -row.longest_wait),
    stall: if is_long_stall(stall.length, fair_wait, elapsed, intervals) { stall } else { none },
  }
}

// Whether it's longer than four average intervals, and than half the longest wait in fair turns.
fn is_long_stall(
  length: Duration,
  fair_wait: Duration,
  elapsed: Duration,
  intervals: Size,
) -> Bool {
  i128(length.micros()) * intervals > 4 * elapsed.micros()
    and 2 * length.micros() > fair_wait.micros()
}

// Whether the wait is more than twice a yardstick: the fair wait, plus the two average intervals by
// which a measured one can be short. Rounding that average would lower the line, so nothing
// divides.
fn is_far_longer(wait: Duration, fair_wait: Duration, elapsed: Duration, intervals: Size) -> Bool {
  (i128(wait.micros()) - 2 * fair_wait.micros()) * intervals > 4 * elapsed.micros()
}
