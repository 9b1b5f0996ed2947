// The kernel steps behind a failure: which of a run's steps its report lists.
import ./signals { Mask, Posting, Thread }

// What a step did, with the value that the module read or wrote.
pub type Access =
  | read_pending(Mask)
  | write_pending(Mask)
  | read_blocked(Mask)
  | write_blocked(Mask)
  | read_queue(postings: Size)
  | read_queue_size(postings: Size)
  | enqueue(Posting)
  | dequeue(Posting)
  | lock(waits: Bool)
  | unlock

// `began` and `caller` are those of the call that took the step. `on` is the thread that it names.
pub data Step { began: Int, caller: Thread, on: Thread, access: Access }

pub const most_listed = 200

// The last steps of a list that may be far too long to keep.
pub type Trail { pub readonly latest: List<Step> = [], pub readonly is_cut: Bool = false }

pub fn Trail.new() -> Trail { Trail {} }

pub fn Trail.add(edit self, step: Step) {
  if @latest.size == most_listed {
    _ = @latest.remove(0)
    @is_cut = true
  }

  @latest.push(step)
}
