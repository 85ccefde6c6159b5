import ./script { reading }

test "an interval says what was read and what arrived" {
  var history = History.new(3, 0s, reading(10, 30))
  expect history.advance(1s, reading(15, 37))
    == Activity { descriptor: 3, unread: 20, arrived: 7, read: 5 }
  expect history.advance(2s, reading(15, 37)) == Activity {
    descriptor: 3,
    unread: 22,
    arrived: 0,
    read: 0,
    wait: 1s,
    since_earlier_read: 2s,
    was_unfinished: true,
  }

  expect history.bytes_read() == 5
}

test "an input that may have been emptied isn't unfinished" {
  var history = History.new(3, 0s, reading(0, 10))
  _ = history.advance(1s, reading(10, 50))
  expect history.advance(2s, reading(10, 50))?.was_unfinished == false
}

test "a truncation, a rewind or another file ends the history" {
  var history = History.new(3, 0s, reading(10, 30))
  expect history.advance(1s, each(reading(10, 29), reading(9, 30), reading(10, 30, inode: 2)))
    is none
}

test "a collector that's left past the end has nothing to read until the file catches up" {
  var history = History.new(3, 0s, reading(100, 0))
  expect history.advance(1s, reading(100, 60))?.arrived == 0
  expect history.advance(2s, reading(100, 130))?.arrived == 30
  expect history.backlog.longest_wait == 0s
}
