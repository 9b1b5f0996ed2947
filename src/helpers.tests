// What several modules' tests share.
import ./reference { Reference }
import ./scheduler { Halted }
import ./signals { Delivery, Mask, Ordinary, Posting, Thread }
import ./subsystem { Subsystem }

// A count for a test to draw.
pub type UpTo<most> = Int where 1 <= it <= most

// The calls in which a test's module may differ from the reference module.
pub trait Quirk {
  deliver(self, thread: Thread) -> Delivery? fails Halted { Reference {}.deliver(thread) }

  pending(self, thread: Thread) -> Mask fails Halted { Reference {}.pending(thread) }
}

// It's the reference module, but for its quirk.
pub data Quirky<Q: Quirk> { quirk: Q }

pub Quirky<Q: Quirk> is Subsystem {
  fn post(self, receiver: Thread, signal: Ordinary) { Reference {}.post(receiver, signal) }

  fn post_queued(self, receiver: Thread, posting: Posting) -> Bool {
    Reference {}.post_queued(receiver, posting)
  }

  fn block(self, thread: Thread, mask: Mask) { Reference {}.block(thread, mask) }

  fn unblock(self, thread: Thread, mask: Mask) { Reference {}.unblock(thread, mask) }

  fn deliver(self, thread: Thread) -> Delivery? { @quirk.deliver(thread) }

  fn pending(self, thread: Thread) -> Mask { @quirk.pending(thread) }
}

pub fn Quirky.new(take quirk: Q) -> Quirky<Q> { Quirky { quirk } }
