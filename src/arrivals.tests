// Each step pushes an arrival this far from the last, or drops one.
test "agrees with a plain queue" (steps: List<(u32, u32)?>) {
  var arrivals = Arrivals.new(), plain = Deque<Arrival>(), last = Arrival { end: 0, seen: 0s }
  for step in steps + List.filled(steps.size, none) {
    if step is some((bytes, pause)) {
      last = Arrival { end: last.end + bytes, seen: last.seen + Int(pause) * 1us }
      arrivals.push(last)
      plain.push_back(last)
    } else {
      arrivals.drop_oldest()
      _ = plain.pop_front()
    }

    expect arrivals.oldest == plain.first()
  }

  expect arrivals.packed.is_empty()
}
