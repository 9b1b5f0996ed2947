// The rule that a sender's postings of a queued signal arrive in the order in which it made them.
//
// A thread makes one call at a time, so a history already says in what order each sender posted
// and the receiver took deliveries. That settles which posting each delivery has to carry, without
// any search.
part proofs/sender_order

import ./calls { Call }
import ./signals { Posting, Queued, Thread }

// One sender's postings of one signal.
pub type Line = (Queued, Thread)

pub spec fn line_of(posting: Posting) -> Line { (posting.signal, posting.sender) }

pub spec fn accepted_posting(call: Call) -> Posting? {
  if call.request is :post_queued(posting) and call.answer is :accepted { posting } else { none }
}

pub spec fn delivered_posting(call: Call) -> Posting? {
  if call.answer is :delivered(:queued(posting)) { posting } else { none }
}

// The line's postings that these calls had accepted, in order.
pub spec fn sent(calls: [Call], line: Line) -> [Posting] {
  last = calls.last() else return []
  earlier = sent(calls[..calls.size - 1], line)
  if accepted_posting(last) is some(one) and line_of(one) == line {
    earlier + [one]
  } else {
    earlier
  }
}

// The line's postings that these calls delivered, in order.
pub spec fn arrived(calls: [Call], line: Line) -> [Posting] {
  last = calls.last() else return []
  earlier = arrived(calls[..calls.size - 1], line)
  if delivered_posting(last) is some(one) and line_of(one) == line {
    earlier + [one]
  } else {
    earlier
  }
}

// Whether these are the positions of a line's nth accepted posting and its nth delivery.
pub spec fn is_due(history: [Call], source: Int, delivery: Int) -> Bool {
  0 <= source < history.size
    and 0 <= delivery < history.size
    and accepted_posting(history[source]) is some(posted)
    and delivered_posting(history[delivery]) is some(taken)
    and line_of(posted) == line_of(taken)
    and sent(history[..source], line_of(taken)).size
      == arrived(history[..delivery], line_of(taken)).size
}

pub spec fn lists_due(history: [Call], due: Map<Int, Int>) -> Bool {
  every delivery in 0..history.size {
    every source: Int {
      (due.get(delivery) == source) == is_due(history, source, delivery)
    }
  }
}

// Maps the position of each queued delivery in one receiver's history to the position of the
// posting that was due: the oldest accepted one of that signal and sender that no earlier delivery
// used up. A delivery is left out if there's no such posting.
pub fn due_postings(history: [Call]) -> Map<Int, Int> {
  claim lists_due(history, result)

  var waiting = Map<Line, Deque<Int>>()
  for position, call in history {
    invariant every line: Line {
      waiting_in(waiting, line) == sources(history, position, line)
    }

    if call.request is :post_queued(posting) and call.answer is :accepted {
      waiting.get_or_insert((posting.signal, posting.sender), Deque()).push_back(position)
    }
  }

  var due = Map<Int, Int>()
  for position, call in history {
    invariant every line: Line {
      waiting_in(waiting, line) == without_first(
        sources(history, history.size, line),
        arrived(history[..position], line).size,
      )
    }

    invariant every delivery: Int {
      due.get(delivery) == if delivery < position { nth_source(history, delivery) } else { none }
    }

    prove history[..position + 1][..position] == history[..position]
    :delivered(:queued(posting)) = call.answer else continue
    edit line = waiting.get((posting.signal, posting.sender)) else continue
    if line.pop_front() is some(oldest) { due[position] = oldest }
  }

  prove every delivery in 0..history.size {
    every source: Int {
      (due.get(delivery) == source) == is_due(history, source, delivery)
    }
  } by {
    nth_source_is_due(history, source, delivery)
  }

  due
}

// Whether the call is no queued delivery, or carries the posting that was due.
pub spec fn is_in_turn(history: [Call], position: Int) -> Bool {
  if not (0 <= position < history.size) { return false }
  taken = delivered_posting(history[position]) else return true
  any source in 0..history.size {
    is_due(history, source, position) and accepted_posting(history[source]) == taken
  }
}

// The spec's rule. If each delivery carries the posting that was due, then what arrives from a
// sender is what it posted, from the start: none is skipped, repeated, altered or overtaken.
pub proof fn arrives_in_order(history: [Call], line: Line) {
  require every position in 0..history.size { is_in_turn(history, position) }

  claim arrived(history, line).is_prefix_of(sent(history, line))

  arrives_in_order_up_to(history, history.size, line)
}
