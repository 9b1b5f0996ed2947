// The calls that threads make on a signal module, as a history records them.
import ./signals { Delivery, Mask, Ordinary, Posting, Thread, mask_text }

// Any thread may post to a receiver. Only the receiver itself makes the other requests.
pub type Request =
  | post(Ordinary)
  | post_queued(Posting)
  | block(Mask)
  | unblock(Mask)
  | deliver
  | read_pending

pub fn Request.is_posting(self) -> Bool { self is :post(_) | :post_queued(_) }

pub type Answer =
  | done                 // to post, block and unblock
  | accepted             // to post_queued
  | full                 // to post_queued
  | delivered(Delivery)  // to deliver
  | nothing              // to deliver
  | pending(Mask)        // to read_pending

// `began` and `ended` are readings of a clock that ticks at each, so no two in a run are equal.
pub data Call { caller: Thread, request: Request, answer: Answer, began: Int, ended: Int }
  where began < ended

pub table request_text(request: Request) -> Text {
  :post(signal)         => "post {signal}"
  :post_queued(posting) => "post {posting.signal} with payload {posting.payload}"
  :block(mask)          => "block {mask_text(mask)}"
  :unblock(mask)        => "unblock {mask_text(mask)}"
  :deliver              => "deliver"
  :read_pending         => "read pending"
}
