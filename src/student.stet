// The module under test. Replace this file with a student's.
//
// This one is a worked solution, which holds the receiver's lock wherever two threads could clash.
import ./kernel
import ./signals { Delivery, Mask, Ordinary, Posting, Signal, Thread, bit }
import ./subsystem { Subsystem }

pub data Student {}

pub Student is Subsystem {
  fn post(self, receiver: Thread, signal: Ordinary) {
    kernel.lock(receiver)
    kernel.set_pending(receiver, kernel.pending(receiver) | bit(signal))
    kernel.unlock(receiver)
  }

  fn post_queued(self, receiver: Thread, posting: Posting) -> Bool {
    kernel.lock(receiver)
    has_room = kernel.queue_size(receiver) < kernel.cap()
    if has_room {
      kernel.enqueue(receiver, posting)
      kernel.set_pending(receiver, kernel.pending(receiver) | bit(posting.signal))
    }

    kernel.unlock(receiver)
    has_room
  }

  // Only a thread itself uses its blocked mask, so that needs no lock.
  fn block(self, thread: Thread, mask: Mask) {
    kernel.set_blocked(thread, kernel.blocked(thread) | mask)
  }

  fn unblock(self, thread: Thread, mask: Mask) {
    kernel.set_blocked(thread, kernel.blocked(thread) & ~mask)
  }

  fn deliver(self, thread: Thread) -> Delivery? {
    kernel.lock(thread)
    ready = kernel.pending(thread) & ~kernel.blocked(thread)
    delivery = signals.lowest(ready).map(signal => take_signal(thread, signal))
    kernel.unlock(thread)
    delivery
  }

  fn pending(self, thread: Thread) -> Mask { kernel.pending(thread) }
}

// The caller holds the thread's lock, and the signal is pending.
fn take_signal(thread: Thread, signal: Signal) -> Delivery {
  queue = kernel.queue(thread)
  if queue.count(posting => posting.signal == signal) <= 1 {
    kernel.set_pending(thread, kernel.pending(thread) & ~bit(signal))
  }

  if signal < 32 { return :ordinary(signal) }

  oldest = queue.find_where(posting => posting.signal == signal)
    else panic("a queued signal is only pending while the queue has it")
  :queued(kernel.dequeue(thread, oldest))
}
