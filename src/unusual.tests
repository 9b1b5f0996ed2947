// A correct module that's as unlike the worked solution as the spec allows. The grader mustn't hold
// a student to that solution's choices.
import ./helpers { UpTo }
import ./kernel
import ./setup { Seed, Setup }
import ./signals { Delivery, Mask, Ordinary, Posting, Thread, bit }
import ./stress
import ./subsystem { Subsystem }
import ./verdict

// It has one lock for all threads, keeps no bits for queued signals, and serves the
// highest-numbered sender first.
data Unusual {}

Unusual is Subsystem {
  fn post(self, receiver: Thread, signal: Ordinary) {
    kernel.lock(0)
    kernel.set_pending(receiver, kernel.pending(receiver) | bit(signal))
    kernel.unlock(0)
  }

  fn post_queued(self, receiver: Thread, posting: Posting) -> Bool {
    kernel.lock(0)
    has_room = kernel.queue_size(receiver) < kernel.cap()
    if has_room { kernel.enqueue(receiver, posting) }
    kernel.unlock(0)
    has_room
  }

  fn block(self, thread: Thread, mask: Mask) {
    kernel.set_blocked(thread, kernel.blocked(thread) | mask)
  }

  fn unblock(self, thread: Thread, mask: Mask) {
    kernel.set_blocked(thread, kernel.blocked(thread) & ~mask)
  }

  fn deliver(self, thread: Thread) -> Delivery? {
    kernel.lock(0)
    delivery = take_next(thread)
    kernel.unlock(0)
    delivery
  }

  fn pending(self, thread: Thread) -> Mask {
    kernel.lock(0)
    mask = all_pending(thread)
    kernel.unlock(0)
    mask
  }
}

fn all_pending(thread: Thread) -> Mask {
  var mask = kernel.pending(thread)
  for posting in kernel.queue(thread) { mask |= bit(posting.signal) }
  mask
}

fn take_next(thread: Thread) -> Delivery? {
  signal = try signals.lowest(all_pending(thread) & ~kernel.blocked(thread))
  if signal < 32 {
    kernel.set_pending(thread, kernel.pending(thread) & ~bit(signal))
    return :ordinary(signal)
  }

  slot =
    try kernel.queue(thread).find_min_by(posting => (posting.signal != signal, -posting.sender))
  :queued(kernel.dequeue(thread, slot))
}

test "a correct module of another design passes" (threads: UpTo<12>, seed: Seed) {
  cap = each(0, 2, 100)
  run = stress.run(Unusual {}, Setup { threads, cap, calls: :drawn(20), seed })
  expect verdict.find_problem(cap, run) is none
}
