// What a signal module has to provide.
import ./calls { Answer, Request }
import ./scheduler { Halted }
import ./signals { Delivery, Mask, Ordinary, Posting, Thread }

// Many threads call these at once. Any thread may post to a receiver, including the receiver. The
// other calls are only made by the thread that they name.
pub trait Subsystem {
  post(self, receiver: Thread, signal: Ordinary) fails Halted

  // Returns false if the receiver's queue is full.
  post_queued(self, receiver: Thread, posting: Posting) -> Bool fails Halted
  block(self, thread: Thread, mask: Mask) fails Halted
  unblock(self, thread: Thread, mask: Mask) fails Halted

  // Takes the lowest-numbered signal that's pending and unblocked. It doesn't wait for one.
  deliver(self, thread: Thread) -> Delivery? fails Halted

  // Returns the ordinary and queued signals that are pending, whether or not they're blocked.
  pending(self, thread: Thread) -> Mask fails Halted
}

pub fn perform(module: any Subsystem, receiver: Thread, request: Request) -> Answer {
  match request {
    :post(signal) => module.post(receiver, signal)
    :block(mask) => module.block(receiver, mask)
    :unblock(mask) => module.unblock(receiver, mask)
    :post_queued(posting) => return if module.post_queued(receiver, posting) {
      :accepted
    } else {
      :full
    }
    :deliver => return :delivered(module.deliver(receiver) else return :nothing)
    :read_pending => return :pending(module.pending(receiver))
  }

  :done
}
