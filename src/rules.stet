// The spec's rules in its own words: what a call may answer, given the calls that came before it
// on the same receiver. They're only for claims, and know nothing of how an Inbox keeps its state.
import ./calls { Call }
import ./signals { Signal, has }

// An ordinary signal is pending if it has been posted since it was last delivered, and a queued one
// if more postings of it were accepted than delivered.
pub spec fn is_pending(earlier: [Call], signal: Signal) -> Bool {
  if signal >= 32 { return waiting(earlier, signal) > 0 }
  last = earlier.last() else return false
  if last.request is :post(posted) and posted == signal { return true }
  not delivers(last, signal) and is_pending(earlier[..earlier.size - 1], signal)
}

// The latest block or unblock that names a signal decides.
pub spec fn is_blocked(earlier: [Call], signal: Signal) -> Bool {
  last = earlier.last() else return false
  match last.request {
    :block(mask) if has(mask, signal) => true
    :unblock(mask) if has(mask, signal) => false
    else => is_blocked(earlier[..earlier.size - 1], signal)
  }
}

pub spec fn waiting(earlier: [Call], signal: Signal) -> Int {
  earlier.count(call => accepts(call, signal)) - earlier.count(call => delivers(call, signal))
}

pub spec fn queue_size(earlier: [Call]) -> Int {
  earlier.count(call => call.answer is :accepted)
    - earlier.count(call => call.answer is :delivered(:queued(_)))
}

spec fn accepts(call: Call, signal: Signal) -> Bool {
  call.request is :post_queued(posting) and posting.signal == signal and call.answer is :accepted
}

spec fn delivers(call: Call, signal: Signal) -> Bool {
  match call.answer {
    :delivered(:ordinary(delivered)) => delivered == signal
    :delivered(:queued(posting)) => posting.signal == signal
    else => false
  }
}

pub spec fn is_ready(earlier: [Call], signal: Signal) -> Bool {
  is_pending(earlier, signal) and not is_blocked(earlier, signal)
}

spec fn is_lowest_ready(earlier: [Call], signal: Signal) -> Bool {
  is_ready(earlier, signal) and every lower in 1..signal { not is_ready(earlier, lower) }
}

// Which of a queued signal's postings a delivery has to carry is in sender_order.
pub spec fn allows(cap: Size, earlier: [Call], call: Call) -> Bool {
  match (call.request, call.answer) {
    (:post(_) | :block(_) | :unblock(_), :done) => true
    (:post_queued(_), :accepted) => queue_size(earlier) < cap
    (:post_queued(_), :full) => queue_size(earlier) >= cap
    (:deliver, :delivered(:ordinary(signal))) => is_lowest_ready(earlier, signal)
    (:deliver, :delivered(:queued(posting))) => is_lowest_ready(earlier, posting.signal)
    (:deliver, :nothing) => every signal in 1..64 { not is_ready(earlier, signal) }
    (:read_pending, :pending(mask)) => (mask & 1) == 0
      and every signal in 1..64 { has(mask, signal) == is_pending(earlier, signal) }
    else => false
  }
}
