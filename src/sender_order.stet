// The rule that a sender's postings of a queued signal arrive in the order in which it made them.
//
// A thread makes one call at a time, so a history already says in what order each sender posted
// and the receiver took deliveries. That settles which posting each delivery has to carry, without
// any search.
import ./calls { Call }
import ./signals { Queued, Thread }

// Maps the position of each queued delivery in one receiver's history to the position of the
// posting that was due: the oldest accepted one of that signal and sender that no earlier delivery
// used up. A delivery is left out if there's no such posting.
pub fn due_postings(history: [Call]) -> Map<Int, Int> {
  var waiting = Map<(Queued, Thread), Deque<Int>>()
  for position, call in history {
    if call.request is :post_queued(posting) and call.answer is :accepted {
      waiting.get_or_insert((posting.signal, posting.sender), Deque()).push_back(position)
    }
  }

  var due = Map<Int, Int>()
  for position, call in history {
    :delivered(:queued(posting)) = call.answer else continue
    edit line = waiting.get((posting.signal, posting.sender)) else continue
    if line.pop_front() is some(oldest) { due[position] = oldest }
  }

  due
}
