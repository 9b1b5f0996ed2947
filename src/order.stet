// What it means for a sequential order to explain one receiver's history. It's only for claims.
//
// An order lists positions in the history.
import ./calls { Call }
import ./rules
import ./sender_order { Line, accepted_posting, arrived, delivered_posting, is_due, sent }
import ./signals { Ordinary }

pub spec fn calls_in(history: [Call], order: [Int]) -> [Call] {
  claim result.size <= order.size

  last = order.last() else return []
  earlier = calls_in(history, order[..order.size - 1])
  if 0 <= last < history.size { earlier + [history[last]] } else { earlier }
}

// The call isn't in the order yet, and every call that ended before it began is.
pub spec fn is_timely(history: [Call], order: [Int], position: Int) -> Bool {
  0 <= position < history.size
    and not order.has(position)
    and every other, call in history { call.ended >= history[position].began or order.has(other) }
}

// The rules allow the call's answer after this order. A queued delivery also has to carry the
// posting that's due, which has to be in the order already.
pub spec fn fits(cap: Size, history: [Call], order: [Int], position: Int) -> Bool {
  if not (0 <= position < history.size) { return false }
  if not rules.allows(cap, calls_in(history, order), history[position]) { return false }
  taken = delivered_posting(history[position]) else return true
  any source in 0..history.size {
    order.has(source)
      and is_due(history, source, position)
      and accepted_posting(history[source]) == taken
  }
}

// Each call in the order is timely and fits, though the order may not have all the calls yet.
pub spec fn is_lawful(cap: Size, history: [Call], order: [Int]) -> Bool {
  last = order.last() else return true
  earlier = order[..order.size - 1]
  is_lawful(cap, history, earlier)
    and is_timely(history, earlier, last)
    and fits(cap, history, earlier, last)
}

pub spec fn explains(cap: Size, history: [Call], order: [Int]) -> Bool {
  is_lawful(cap, history, order) and every position in 0..history.size { order.has(position) }
}

// The lemmas below say what can't have happened in a history that's explained. They don't restate
// the rules, so they'd catch a mistake in those.

pub proof fn never_over_cap(cap: Size, history: [Call], order: [Int]) {
  require is_lawful(cap, history, order)

  claim rules.queue_size(calls_in(history, order)) <= cap

  if order.size > 0 { never_over_cap(cap, history, order[..order.size - 1]) }
}

pub proof fn no_signal_is_made_up(cap: Size, history: [Call], order: [Int], signal: Ordinary) {
  require is_lawful(cap, history, order)

  spec calls = calls_in(history, order)
  spec owed = if rules.is_pending(calls, signal) { 1 } else { 0 }
  claim calls.count(call => call.answer == :delivered(:ordinary(signal))) + owed
    <= calls.count(call => call.request == :post(signal))

  if order.size > 0 {
    no_signal_is_made_up(cap, history, order[..order.size - 1], signal)
  }
}

pub proof fn no_sender_is_reordered(cap: Size, history: [Call], order: [Int], line: Line) {
  require explains(cap, history, order)

  claim arrived(history, line).is_prefix_of(sent(history, line))

  sender_order.arrives_in_order(history, line)
}
