data View { at: Duration, end: Int, position: Int, fair_position: Int }

fn followed(views: [View]) -> Arrivals {
  var arrivals = Arrivals.new(0, views[0].end)
  times = views.map(view => view.at)
  for i in 1..views.size {
    arrivals.advance(times[..i + 1], views[i].end, views[i].position, views[i].fair_position)
  }

  arrivals
}

// The longest lag in samples of (position, end) that are a second apart.
fn lag_of(samples: [(Int, Int)]) -> Duration {
  views = List.filled_by(samples.size, i => {
    View { at: i * 1s, end: samples[i].1, position: samples[i].0, fair_position: 0 }
  })

  followed(views).real.longest
}

test "a quiet input doesn't lag, however long it goes unread" {
  expect lag_of([(5, 5), (5, 5), (5, 5), (5, 9), (9, 9)]) == 0s
}

test "an input that's read slowly lags" {
  expect lag_of([(0, 4), (1, 4), (2, 4), (3, 8), (4, 8)]) == 3s
}

fn searched_lag(views: [View], position: fn(View) -> Int) -> Duration {
  var lag = 0s
  for i, earlier in views {
    for later in views[i..] {
      if position(later) < earlier.end { lag = max(lag, later.at - earlier.at) }
    }
  }

  lag
}

type Few = Int where 0 <= it <= 3
data Step { pause: u32, written: Few, read: Few, fairly_read: Few }

test "both lags agree with a search of every pair of samples" (start: Few, steps: List<Step>) {
  unit = each(1, 100, 1 << 40)
  var last = View { at: 0s, end: start * unit, position: 0, fair_position: 0 }
  var views: List<View> = [last]
  for step in steps {
    last.at += Int(step.pause) * 1us + 1us
    last.end += step.written * unit
    last.position = min(last.position + step.read * unit, last.end)
    last.fair_position = min(last.fair_position + step.fairly_read * unit, last.end)
    views.push(last)
  }

  arrivals = followed(views)
  expect arrivals.real.longest == searched_lag(views, view => view.position)
  expect arrivals.fair.longest == searched_lag(views, view => view.fair_position)

  // Nothing is kept once both have read it all.
  views.push(View { ..last, at: last.at + 1s, position: last.end, fair_position: last.end })
  expect followed(views).packed.is_empty()
}

test "an arrival may come long after the last" {
  quiet = List.filled(each(62, 63, 64, 9000), (1, 2))
  expect lag_of([(0, 2)] + quiet + [(1, 3), (2, 3)] + quiet + [(2, 3), (2, 3)])
    == (quiet.size + 3) * 1s
}

test "an arrival of the same size as the last costs a byte, however uneven the samples are" (
  pauses: List<u32>,
) {
  var views: List<View> = [View { at: 0s, end: 0, position: 0, fair_position: 0 }]
  for i, pause in [1] + pauses {
    views.push(View { ..views[i], at: views[i].at + Int(pause) * 1us + 1us, end: 200 * (i + 1) })
  }

  expect followed(views).packed.size == pauses.size  // The oldest is unpacked.
}
