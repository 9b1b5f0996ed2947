// The kernel steps behind a failure: which of a run's steps its report lists.
import ./cutoff { Cutoff }
import ./signals { Mask, Posting, Thread }

// What a step did, with the value that the module read or wrote.
pub type Access =
  | read_pending(Mask)
  | write_pending(Mask)
  | read_blocked(Mask)
  | write_blocked(Mask)
  | read_queue(postings: Size)
  | read_queue_size(postings: Size)
  | enqueue(Posting)
  | dequeue(Posting)
  | lock(waits: Bool)
  | unlock

// `began` and `caller` are those of the call that took the step. `on` is the thread that it names.
pub data Step { began: Int, caller: Thread, on: Thread, access: Access }

// What a run does with each step that it finishes.
pub type Watch = nothing | count | list(Wanted)

// Which of a run's steps are wanted.
pub data Wanted {
  // All the calls on this thread's signals are wanted.
  receiver: Thread?,
  // So are the calls that began at these ticks.
  others: Set<Int> = Set(),
  cutoff: Cutoff,
}

// Whether a step is wanted, given its call and the clock's latest tick.
pub fn Wanted.has(self, receiver: Thread, began: Int, now: Int) -> Bool {
  (@receiver == receiver or @others.has(began)) and not @cutoff.is_past_mark(now)
}

const most_listed = 200

// The last steps of a list that may be far too long to keep.
pub type Trail {
  pub readonly latest: List<Step> = [],
  pub readonly is_cut: Bool = false,
  added: ProofOnly<List<Step>> = proof_only([]),
}
  claim @latest == @added.last_items(200)
  claim @is_cut == (@added.size > 200)

pub fn Trail.new() -> Trail {
  claim result.added.is_empty()

  Trail {}
}

pub fn Trail.add(edit self, step: Step) {
  claim @added == old @added + [step]

  if @latest.size == most_listed {
    _ = @latest.remove(0)
    @is_cut = true
  }

  @latest.push(step)
  @added = proof_only(@added + [step])
}
