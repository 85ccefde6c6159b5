test "a stall is long once it's past both of its lines" {
  expect not is_long_stall(5s, fair_wait: 10s, elapsed: 20s, intervals: 20)
  expect is_long_stall(5s + 1us, fair_wait: 10s, elapsed: 20s, intervals: 20)

  // An average interval needn't be a whole number of microseconds.
  expect not is_long_stall(4s + 1us, fair_wait: 0s, elapsed: 8s + 2us, intervals: 8)
  expect is_long_stall(4s + 2us, fair_wait: 0s, elapsed: 8s + 2us, intervals: 8)
}
