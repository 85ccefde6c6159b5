fn queues_of(sizes: [Int]) -> List<Queue> {
  List.filled_by(sizes.size, at => Queue {
    place: Place { descriptor: 3 + 2 * at },
    unread: sizes[at],
  })
}

test "a turn that the budget cuts short goes on in the next interval" {
  var rotation = Rotation.new(), queues = queues_of([50, 50, 50])
  rotation.serve(edit queues, 14, turn: 10)
  expect queues == queues_of([40, 46, 50])
  rotation.serve(edit queues, 17, turn: 10)
  expect queues == queues_of([39, 40, 40])
}

test "the turn passes on when its input is closed" {
  var rotation = Rotation.new(), queues = queues_of([50, 50, 50])
  rotation.serve(edit queues, 14, turn: 10)
  _ = queues.remove(1)
  rotation.serve(edit queues, 11, turn: 10)
  expect queues.map(queue => queue.unread) == [39, 40]
}

test "the largest files can be shared out a byte at a time" {
  huge = Int.max_value()
  var rotation = Rotation.new(), queues = queues_of([huge, 7, huge, huge])
  rotation.serve(edit queues, i128(huge) * 3, turn: 1)
  expect queues == queues_of([2, 0, 2, 3])
}

type Amount = Int where 0 <= it <= 40
type SmallTurn = Int where 1 <= it <= 6
data Interval { arrivals: [Amount; 3], budget: Amount }

test "agrees with dealing out one byte at a time" (intervals: List<Interval>, turn: SmallTurn) {
  var rotation = Rotation.new(), queues = queues_of([0, 0, 0])
  var model = [0, 0, 0], at = 0, used = 0
  for interval in intervals {
    for i in 0..3 {
      queues[i].unread += interval.arrivals[i] / 2
      model[i] += interval.arrivals[i] / 2
    }

    for _ in 0..min(interval.budget, model.sum()) {
      while model[at] == 0 { at = (at + 1) % 3 }
      model[at] -= 1
      used += 1
      if used == turn or model[at] == 0 { (at, used) = ((at + 1) % 3, 0) }
    }

    rotation.serve(edit queues, interval.budget, turn)
    expect queues == queues_of(model)
  }
}

test "nobody is passed over" (intervals: List<Interval>, turn: SmallTurn) {
  var rotation = Rotation.new(), queues = queues_of([0, 0, 0])
  var went_to_others = [0, 0, 0]  // since each began to wait
  for interval in intervals {
    for i in 0..3 { queues[i].unread += interval.arrivals[i] }
    before = copy queues
    rotation.serve(edit queues, interval.budget, turn)
    for i in 0..3 {
      has_waited = 0 < before[i].unread == queues[i].unread
      went_to_others[i] = if has_waited { went_to_others[i] + interval.budget } else { 0 }
      expect went_to_others[i] <= 2 * turn
    }
  }
}
