// The spec's rules for one receiver, when its calls come one at a time. A module is judged by them.
//
// An Inbox counts queued postings and doesn't list them, so that the search can keep very many
// Inboxes whatever the cap is. Which posting a delivery has to carry is in sender_order.
must not panic

import ./calls { Call }
import ./rules
import ./signals { Mask, Ordinary, Queued, Signal, bit, has }

pub type Inbox {
  pub readonly cap: Size,
  pub readonly pending: Mask = 0,
  pub readonly blocked: Mask = 0,
  // How many postings of each queued signal are waiting, from signal 32 up.
  counts: [Size; 32] = [0; 32],
}
  claim @counts.sum() <= @cap
  claim (@pending & 1) == 0
  claim every signal in 32..64 { has(@pending, signal) == (@counts[signal - 32] > 0) }

// Whether this is the state that the rules give after these calls.
pub spec fn Inbox.is_after(self, earlier: [Call]) -> Bool {
  @counts.sum() == rules.queue_size(earlier)
    and (every signal in 32..64 { @counts[signal - 32] == rules.waiting(earlier, signal) })
    and (every signal in 1..64 { has(@pending, signal) == rules.is_pending(earlier, signal) })
    and (every signal in 1..64 { has(@blocked, signal) == rules.is_blocked(earlier, signal) })
}

pub fn Inbox.new(cap: Size) -> Inbox {
  claim result.cap == cap and result.pending == 0 and result.blocked == 0
  claim result.queue_size() == 0
  claim result.is_after([])

  Inbox { cap }
}

pub fn Inbox.queue_size(self) -> Int {
  claim result <= @cap

  @counts.sum()
}

pub fn Inbox.post(edit self, signal: Ordinary) {
  claim every other in 1..64 {
    has(@pending, other) == (other == signal or has(old @pending, other))
  }

  claim self == Inbox { ..old self, pending: @pending }

  // A second posting before the delivery leaves no trace.
  claim if has(old @pending, signal) { self == old self }

  @pending |= bit(signal)
}

// Returns false if the queue is full.
pub fn Inbox.post_queued(edit self, signal: Queued) -> Bool {
  claim result == ((old self).queue_size() < @cap)
  claim if not result { self == old self }
  claim if result {
    every other in 1..64 {
      has(@pending, other) == (other == signal or has(old @pending, other))
    }
  }

  claim every other in 32..64 {
    @counts[other - 32]
      == (old @counts)[other - 32] + if result and other == signal { 1 } else { 0 }
  }

  claim @queue_size() == (old self).queue_size() + if result { 1 } else { 0 }
  claim @cap == old @cap and @blocked == old @blocked

  if @queue_size() == @cap { return false }
  @counts[signal - 32] += 1
  @pending |= bit(signal)
  true
}

pub fn Inbox.block(edit self, mask: Mask) {
  claim every signal in 1..64 {
    has(@blocked, signal) == (has(old @blocked, signal) or has(mask, signal))
  }

  claim self == Inbox { ..old self, blocked: @blocked }

  @blocked |= mask
}

pub fn Inbox.unblock(edit self, mask: Mask) {
  claim every signal in 1..64 {
    has(@blocked, signal) == (has(old @blocked, signal) and not has(mask, signal))
  }

  claim self == Inbox { ..old self, blocked: @blocked }

  @blocked &= ~mask
}

spec fn Inbox.is_ready(self, signal: Signal) -> Bool {
  has(@pending, signal) and not has(@blocked, signal)
}

pub fn Inbox.deliver(edit self) -> Signal? {
  // It takes the lowest-numbered signal that's pending and unblocked, whenever there is one.
  claim if result is some(signal) { (old self).is_ready(signal) }
  claim every other in 1..64 {
    if (old self).is_ready(other) { result is some(signal) and signal <= other }
  }

  // It uses up an ordinary signal's bit or one queued posting, and nothing else is lost.
  claim every other in 1..32 {
    has(@pending, other) == (has(old @pending, other) and result != other)
  }

  claim every other in 32..64 {
    @counts[other - 32] == (old @counts)[other - 32] - if result == other { 1 } else { 0 }
  }

  claim @queue_size() == (old self).queue_size() - if result is some(32..=63) { 1 } else { 0 }
  claim @cap == old @cap and @blocked == old @blocked

  signal = try signals.lowest(@pending & ~@blocked)
  if signal >= 32 { @counts[signal - 32] -= 1 }
  if signal < 32 or @counts[signal - 32] == 0 { @pending &= ~bit(signal) }
  signal
}
