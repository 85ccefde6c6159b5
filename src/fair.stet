// Fair turns: go around the inputs in order of descriptor, and read at most one turn from each.
import ./backlog { Bytes }
import ./sample { Descriptor }

pub type TurnSize = Int where 1 <= it

pub data Queue { descriptor: Descriptor, unread: Bytes }

// Whose turn it is. This carries over between intervals, or the first inputs would be favored.
pub type Rotation { current: Descriptor? = none, left_in_turn: Bytes = 0 }

pub fn Rotation.new() -> Rotation { Rotation {} }

spec fn total(queues: [Queue]) -> Int { queues.sum(queue => queue.unread) }

// Reads `budget` bytes from the queues, which are in order of descriptor.
pub fn Rotation.serve(edit self, edit queues: [Queue], budget: i128, turn: TurnSize) {
  require budget >= 0

  // It reads no more than the budget, and wastes none of it while there's something to read.
  claim total(queues) == max(total(old queues) - budget, 0)
  claim every i in 0..queues.size { queues[i].unread <= (old queues)[i].unread }

  var left = min(budget, queues.sum(queue => i128(queue.unread)))
  var at = queues.count(queue => @has_had_turn(queue.descriptor))
  while left > 0 {
    if at == queues.size {
      at = 0
      @left_in_turn = 0
      left -= serve_whole_rounds(edit queues, left, turn)
    }

    edit queue = queues[at]
    is_resumed = @current == queue.descriptor and @left_in_turn > 0
    allowed = if is_resumed { min(@left_in_turn, turn) } else { turn }
    read = Int(min(left, min(allowed, queue.unread)))
    queue.unread -= read
    left -= read

    @current = queue.descriptor
    @left_in_turn = if queue.unread == 0 { 0 } else { allowed - read }
    at += 1
  }
}

fn Rotation.has_had_turn(self, descriptor: Descriptor) -> Bool {
  current = @current else return false
  descriptor < current or (descriptor == current and @left_in_turn == 0)
}

// Takes at once all the rounds in which every turn is a full one, so that the work doesn't grow
// with the number of bytes. Returns what it read, which leaves some budget for an ordinary turn.
fn serve_whole_rounds(edit queues: [Queue], budget: i128, turn: TurnSize) -> i128 {
  require budget > 0
  claim 0 <= result < budget and total(queues) == total(old queues) - result
  claim every i in 0..queues.size { queues[i].unread <= (old queues)[i].unread }

  waiting = queues.filter(queue => queue.unread > 0)
  shortest = waiting.min_by(queue => queue.unread) else return 0
  limit = Int(min((budget - 1) / waiting.size, shortest.unread))
  share = limit - limit % turn
  for at in 0..queues.size {
    invariant queues[at..] == (old queues)[at..]
    invariant total(queues)
      == total(old queues) - share * (old queues)[..at].count(queue => queue.unread > 0)

    if queues[at].unread > 0 { queues[at].unread -= share }
  }

  i128(share) * waiting.size
}
