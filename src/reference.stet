// The course's own module. It does each call in one step, as a kernel would with interrupts off.
import ./memory { Memory }
import ./scheduler { preempt }
import ./signals { Delivery, Mask, Ordinary, Posting, Signal, Thread, bit }
import ./subsystem { Subsystem }

pub data Reference {}

pub Reference is Subsystem {
  fn post(self, receiver: Thread, signal: Ordinary) {
    preempt()
    atomic Memory {
      Memory.set_pending(receiver, Memory.pending(receiver) | bit(signal))
    }
  }

  fn post_queued(self, receiver: Thread, posting: Posting) -> Bool {
    preempt()
    atomic Memory {
      if Memory.queue_size(receiver) >= Memory.cap() { return false }
      Memory.enqueue(receiver, posting)
      Memory.set_pending(receiver, Memory.pending(receiver) | bit(posting.signal))
    }

    true
  }

  fn block(self, thread: Thread, mask: Mask) {
    preempt()
    atomic Memory { Memory.set_blocked(thread, Memory.blocked(thread) | mask) }
  }

  fn unblock(self, thread: Thread, mask: Mask) {
    preempt()
    atomic Memory { Memory.set_blocked(thread, Memory.blocked(thread) & ~mask) }
  }

  fn deliver(self, thread: Thread) -> Delivery? {
    preempt()
    atomic Memory {
      signal = try signals.lowest(Memory.pending(thread) & ~Memory.blocked(thread))
      delivery: Delivery = if signal < 32 {
        :ordinary(signal)
      } else {
        :queued(take_oldest(thread, signal))
      }

      if not Memory.queue(thread).any(posting => posting.signal == signal) {
        Memory.set_pending(thread, Memory.pending(thread) & ~bit(signal))
      }

      delivery
    }
  }

  fn pending(self, thread: Thread) -> Mask {
    preempt()
    Memory.pending(thread)
  }
}

fn take_oldest(thread: Thread, signal: Signal) -> Posting {
  slot = Memory.queue(thread).find_where(posting => posting.signal == signal)
    else panic("a queued signal is only pending while the queue has it")
  Memory.dequeue(thread, slot) else panic("the slot was just found")
}
