// Tests that a report names what ended the run, whatever a module's cleanups do afterward.
import sim
import ./kernel
import ./reference { Reference }
import ./signals { Delivery, Mask, Ordinary, Posting, Thread }
import ./stress { Setup }
import ./subsystem { Subsystem }

// Releases the lock when it's dropped, as a careful student would have it.
unique type Guard { thread: Thread } cleanup release(thread)

fn release(thread: Thread) {
  kernel.unlock(thread) catch _ {}
}

// It's the reference module, but it holds a lock as it delivers, and thread 1 panics there.
data Guarded {}

Guarded is Subsystem {
  fn post(self, receiver: Thread, signal: Ordinary) { Reference {}.post(receiver, signal) }

  fn post_queued(self, receiver: Thread, posting: Posting) -> Bool {
    Reference {}.post_queued(receiver, posting)
  }

  fn block(self, thread: Thread, mask: Mask) { Reference {}.block(thread, mask) }

  fn unblock(self, thread: Thread, mask: Mask) { Reference {}.unblock(thread, mask) }

  fn pending(self, thread: Thread) -> Mask { Reference {}.pending(thread) }

  fn deliver(self, thread: Thread) -> Delivery? {
    kernel.lock(thread)
    _guard = Guard { thread }
    if thread == 1 { panic("not written yet") }
    Reference {}.deliver(thread)
  }
}

test "the thread that panics is blamed, though its lock is released afterward" {
  sim.allow_panics(1)
  run = stress.run(Guarded {}, Setup { threads: 3, cap: 1, calls: 5, seed: each(0..10) })
  expect run.crash?.thread == 1
}
