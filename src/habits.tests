fn input(descriptor: Int, unread: Int, read: Int, arrived: Int = 0) -> Activity {
  Activity { descriptor, unread, read, arrived }
}

fn ruled_out(interval: [Activity]) -> List<Habit> {
  Habit.all.filter(habit => not habit.explains(interval))
}

test "passing over a waiting input rules out the habits that favor it" {
  expect ruled_out([input(3, 10, 0), input(4, 10, 10)]) == [:first]
  expect ruled_out([input(3, 10, 10), input(4, 10, 0)]) == [:last]
  expect ruled_out([input(3, 10, 10), input(4, 11, 0)]) == [:last, :fullest]
}

test "bytes that arrived during an interval may have come before or after any read" {
  expect ruled_out([input(3, 0, 0, arrived: 99), input(4, 10, 5)]) == []
  expect ruled_out([input(3, 10, 10, arrived: 1), input(4, 11, 0)]) == [:last]
}

test "draining leaves at most one file unfinished, and stays with it" {
  expect Habit.drain.explains([input(3, 10, 10), input(4, 10, 5)])
  expect not Habit.drain.explains([input(3, 10, 5), input(4, 10, 5)])

  begun = Activity { ..input(3, 10, 0), was_unfinished: true }
  expect not Habit.drain.explains([begun, input(4, 10, 10)])
  expect Habit.drain.explains([Activity { ..begun, read: 5 }, input(4, 10, 0)])
  expect Habit.drain.explains([Activity { ..begun, read: 10 }, input(4, 10, 5)])
}

test "taking turns rules out a second read within another input's wait" {
  again = Activity { ..input(3, 10, 5), since_earlier_read: 2s }
  expect Habit.turns.explains([again, Activity { ..input(4, 10, 0), wait: 1s }])
  expect not Habit.turns.explains([again, Activity { ..input(4, 10, 0), wait: 2s }])
}

test "habits stay tied until an interval tells them apart" {
  var scores = Scores.new()
  scores.add([input(3, 10, 10), input(4, 10, 10)])
  expect scores.telling == 0 and scores.best() == Habit.all

  scores.add([input(3, 10, 10), input(4, 11, 0)])
  expect scores.best() == [:turns, :drain, :first]

  scores.add([input(3, 10, 5), input(4, 10, 5)])
  expect scores.best() == [:turns]
  expect scores.telling == 2 and scores.explained_by(:first) == 1
}
