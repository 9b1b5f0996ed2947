// Modules that each make one mistake that students make. A good plan fails them all.
import ./kernel
import ./reference { Reference }
import ./signals { Delivery, Mask, Ordinary, Posting, Signal, Thread, bit }
import ./subsystem { Subsystem }

pub type Flaw =
  | unlocked_post     // sets an ordinary signal's bit without the lock
  | unlocked_deliver  // takes a delivery without the lock
  | early_cap_check   // looks for room before it takes the lock
  | wasted_slot       // refuses a posting while one slot is free
  | refusal_sets_bit  // marks a refused posting as pending
  | drops_fifth       // drops an ordinary posting while four others are pending
  | merges_equal      // accepts a posting that equals a waiting one, but doesn't keep it
  | clears_bit_early  // clears a queued signal's bit while more of it is waiting
  | highest_first     // delivers the highest-numbered signal
  | newest_first      // delivers the latest posting of a queued signal
  | payload_order     // takes a sender's payloads for sequence numbers, and delivers by those
  | ignores_blocked   // delivers signals that are blocked

pub data Flawed { flaw: Flaw }

pub Flawed is Subsystem {
  fn post(self, receiver: Thread, signal: Ordinary) {
    if @flaw is :unlocked_post { return set_bit(receiver, signal) }
    kernel.lock(receiver)
    is_dropped = @flaw is :drops_fifth and ordinary_pending(receiver) >= 4
    if not is_dropped { set_bit(receiver, signal) }
    kernel.unlock(receiver)
  }

  fn post_queued(self, receiver: Thread, posting: Posting) -> Bool {
    had_room = @flaw is :early_cap_check and @has_room(receiver)
    kernel.lock(receiver)
    is_accepted = had_room or @has_room(receiver)
    is_merged = @flaw is :merges_equal and kernel.queue(receiver).has(posting)
    if is_accepted and not is_merged { kernel.enqueue(receiver, posting) }
    if is_accepted or @flaw is :refusal_sets_bit { set_bit(receiver, posting.signal) }
    kernel.unlock(receiver)
    is_accepted
  }

  fn block(self, thread: Thread, mask: Mask) { Reference {}.block(thread, mask) }

  fn unblock(self, thread: Thread, mask: Mask) { Reference {}.unblock(thread, mask) }

  fn deliver(self, thread: Thread) -> Delivery? {
    if @flaw is :unlocked_deliver { return @take_next(thread) }
    kernel.lock(thread)
    delivery = @take_next(thread)
    kernel.unlock(thread)
    delivery
  }

  fn pending(self, thread: Thread) -> Mask { kernel.pending(thread) }
}

fn set_bit(thread: Thread, signal: Signal) {
  kernel.set_pending(thread, kernel.pending(thread) | bit(signal))
}

fn ordinary_pending(thread: Thread) -> Int { u32.wrap(kernel.pending(thread)).count_ones() }

fn Flawed.has_room(self, receiver: Thread) -> Bool {
  spare = if @flaw is :wasted_slot { 1 } else { 0 }
  kernel.queue_size(receiver) + spare < kernel.cap()
}

fn Flawed.take_next(self, thread: Thread) -> Delivery? {
  var ready = kernel.pending(thread)
  if @flaw is not :ignores_blocked { ready &= ~kernel.blocked(thread) }
  signal = try if @flaw is :highest_first {
    Signal.of(ready.bit_width() - 1)
  } else {
    signals.lowest(ready)
  }

  queue = kernel.queue(thread)
  if @flaw is :clears_bit_early or queue.count(posting => posting.signal == signal) <= 1 {
    kernel.set_pending(thread, kernel.pending(thread) & ~bit(signal))
  }

  if signal < 32 { return :ordinary(signal) }

  slot = if @flaw is :newest_first {
    queue.find_last_where(posting => posting.signal == signal)
  } else if @flaw is :payload_order {
    queue.find_where(posting => posting.signal == signal and not follows_another(queue, posting))
  } else {
    queue.find_where(posting => posting.signal == signal)
  }

  :queued(kernel.dequeue(thread, try slot))
}

// Compares payloads as sequence numbers that wrap.
fn follows_another(queue: [Posting], posting: Posting) -> Bool {
  queue.any(other => {
    other.signal == posting.signal
      and other.sender == posting.sender
      and 0 < posting.payload -% other.payload < 128
  })
}
