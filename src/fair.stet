// Fair turns: go around the inputs in order of place, and read at most one turn from each.
import ./backlog { Bytes }
import ./places { Place }

pub type TurnSize = Int where 1 <= it

pub data Queue { place: Place, unread: Bytes }

// Whose turn it is. This carries over between intervals, or the first inputs would be favored.
pub type Rotation { current: Place? = none, left_in_turn: Bytes = 0 }

pub fn Rotation.new() -> Rotation { Rotation {} }

spec fn total(queues: [Queue]) -> Int { queues.sum(queue => queue.unread) }

pub spec fn is_in_order(queues: [Queue]) -> Bool {
  every i in 0..queues.size, j in 0..queues.size {
    if i < j { queues[i].place < queues[j].place }
  }
}

// Whether the rotation comes to `rival` before it comes to `waiting`.
spec fn Rotation.is_ahead(self, rival: Place, waiting: Place) -> Bool {
  (is_rival_due, is_waiting_due) = (not @has_had_turn(rival), not @has_had_turn(waiting))
  if is_rival_due == is_waiting_due { rival < waiting } else { is_rival_due }
}

// The most that `rival` may yet be read before `waiting` is, which is never more than a turn.
pub spec fn Rotation.lead(self, rival: Place, waiting: Place, turn: TurnSize) -> Int {
  claim 0 <= result <= turn

  if not @is_ahead(rival, waiting) { return 0 }
  if @current == rival and @left_in_turn > 0 { min(@left_in_turn, turn) } else { turn }
}

// While an input waits, whatever another gets comes out of that one's lead.
pub spec fn passes_nobody_over(
  start: Rotation,
  before: [Queue],
  end: Rotation,
  after: [Queue],
  turn: TurnSize,
) -> Bool {
  before.size == after.size and every waiting in 0..before.size, rival in 0..before.size {
    if 0 < after[waiting].unread == before[waiting].unread {
      before[rival].unread - after[rival].unread
        <= start.lead(before[rival].place, before[waiting].place, turn)
          - end.lead(before[rival].place, before[waiting].place, turn)
    }
  }
}

// Reads `budget` bytes from the queues.
pub fn Rotation.serve(edit self, edit queues: [Queue], budget: i128, turn: TurnSize) {
  require budget >= 0
  proved require is_in_order(queues)

  // It reads no more than the budget, and wastes none of it while there's something to read.
  claim total(queues) == max(total(old queues) - budget, 0)
  claim every i in 0..queues.size { queues[i].unread <= (old queues)[i].unread }
  claim every i in 0..queues.size { queues[i].place == (old queues)[i].place }

  // No input gets more than one turn within another's wait, however many calls that lasts.
  claim passes_nobody_over(old self, old queues, self, queues, turn)

  var left = min(budget, queues.sum(queue => i128(queue.unread)))
  var at = queues.count(queue => @has_had_turn(queue.place))
  proof served_come_first(self, queues)
  while left > 0 {
    // What's left to read will bring the total down to where it should end.
    invariant 0 <= left and total(queues) - left == max(total(old queues) - budget, 0)

    invariant if left > 0 {
      every i in 0..queues.size { @has_had_turn((old queues)[i].place) == (i < at) }
    }

    // Each turn goes to the input that's ahead of all the others, and uses up its lead.
    invariant passes_nobody_over(old self, old queues, self, queues, turn)

    if at == queues.size {
      at = 0
      @left_in_turn = 0
      left -= serve_whole_rounds(edit queues, left, turn)
    }

    edit queue = queues[at]
    is_resumed = @current == queue.place and @left_in_turn > 0
    allowed = if is_resumed { min(@left_in_turn, turn) } else { turn }
    read = Int(min(left, min(allowed, queue.unread)))
    queue.unread -= read
    left -= read

    @current = queue.place
    @left_in_turn = if queue.unread == 0 { 0 } else { allowed - read }
    at += 1
  }
}

fn Rotation.has_had_turn(self, place: Place) -> Bool {
  current = @current else return false
  place < current or (place == current and @left_in_turn == 0)
}

proof fn served_come_first(rotation: Rotation, queues: [Queue]) {
  require is_in_order(queues)
  claim every i in 0..queues.size {
    rotation.has_had_turn(queues[i].place)
      == (i < queues.count(queue => rotation.has_had_turn(queue.place)))
  }

  if queues.size > 0 { served_come_first(rotation, queues[..queues.size - 1]) }
}

// Takes at once as many rounds as the budget would cover if every turn were a full one, so that the
// work doesn't grow with the number of bytes. Returns what it read, which leaves some budget for an
// ordinary turn.
fn serve_whole_rounds(edit queues: [Queue], budget: i128, turn: TurnSize) -> i128 {
  require budget > 0
  proved require budget <= total(queues)
  claim 0 <= result < budget and total(queues) == total(old queues) - result
  claim every i in 0..queues.size { queues[i].unread <= (old queues)[i].unread }
  claim every i in 0..queues.size { queues[i].place == (old queues)[i].place }

  // It reads every input that has bytes, or none of them.
  claim queues == old queues or every i in 0..queues.size {
    (old queues)[i].unread == 0 or queues[i].unread < (old queues)[i].unread
  }

  waiting = queues.count(queue => queue.unread > 0)
  limit = Int((budget - 1) / waiting)
  share = limit - limit % turn
  var read: i128 = 0
  for at in 0..queues.size {
    invariant every i in 0..at {
      queues[i].place == (old queues)[i].place
        and queues[i].unread == max((old queues)[i].unread - share, 0)
    }

    invariant total(queues) == total(old queues) - read
    invariant 0 <= read <= share * (old queues)[..at].count(queue => queue.unread > 0)

    taken = min(share, queues[at].unread)
    queues[at].unread -= taken
    read += taken
  }

  read
}
