// How every command writes a time, or a list of habits.
import ./habits { Habit }

// This rounds down, so that no wait is overstated.
pub fn seconds(time: Duration) -> Text { "{time.ms() / 1000}.{(time.ms() % 1000).zero_pad(3)}s" }

// Two or more habits, as in "a, b and c".
pub fn listed(habits: [Habit]) -> Text {
  last = habits.size - 1
  habits[..last].map(habit => habit.title).join(", ") + " and {habits[last].title}"
}
