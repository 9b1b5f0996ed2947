// What a student's module may ask of the kernel.
//
// Each thread has a pending mask, a blocked mask, a queue and a lock, and the module keeps all its
// state there. Each function but `cap` is one step, and other threads may run before any step.
// Misuse halts the run, with a failure that the module only has to let pass.
import ./history { History }
import ./memory { Memory }
import ./scheduler { Turns }
import ./signals { Mask, Posting, Thread }
import ./steps { Access }

// How many postings each queue may hold.
pub fn cap() -> Size { Memory.cap() }

pub fn pending(thread: Thread) -> Mask {
  step(thread)
  mask = Memory.pending(thread)
  note(thread, :read_pending(mask))
  mask
}

pub fn set_pending(thread: Thread, mask: Mask) {
  step(thread)
  Memory.set_pending(thread, mask)
  note(thread, :write_pending(mask))
}

pub fn blocked(thread: Thread) -> Mask {
  step(thread)
  mask = Memory.blocked(thread)
  note(thread, :read_blocked(mask))
  mask
}

pub fn set_blocked(thread: Thread, mask: Mask) {
  step(thread)
  Memory.set_blocked(thread, mask)
  note(thread, :write_blocked(mask))
}

// Returns a copy of the thread's queue.
pub fn queue(thread: Thread) -> List<Posting> {
  step(thread)
  postings = Memory.queue(thread)
  note(thread, :read_queue(postings.size))
  postings
}

pub fn queue_size(thread: Thread) -> Size {
  step(thread)
  size = Memory.queue_size(thread)
  note(thread, :read_queue_size(size))
  size
}

// Adds the posting at the end. Going over the cap fails the module, even if only for a moment.
pub fn enqueue(thread: Thread, posting: Posting) {
  step(thread)
  if not Memory.has_room() { scheduler.halt(:flood) }
  Memory.enqueue(thread, posting)
  if Memory.queue_size(thread) > cap() { History.note_overflow(Turns.running(), thread) }
  note(thread, :enqueue(posting))
}

// Removes the posting in this slot, counting from 0, and moves the later ones up.
pub fn dequeue(thread: Thread, slot: Int) -> Posting {
  step(thread)
  posting = Memory.dequeue(thread, slot) else scheduler.halt(:no_such_slot(slot))
  note(thread, :dequeue(posting))
  posting
}

// Waits for the thread's lock. It isn't reentrant, and a call has to release it before it returns.
pub fn lock(thread: Thread) {
  step(thread)
  note(thread, :lock(waits: not Turns.is_open(:lock(thread))))
  scheduler.enter(:lock(thread))
}

pub fn unlock(thread: Thread) {
  step(thread)
  if not Turns.leave(:lock(thread)) { scheduler.halt(:not_holding_lock(thread)) }
  note(thread, :unlock)
}

fn step(thread: Thread) {
  if thread >= Memory.thread_count() { scheduler.halt(:no_such_thread(thread)) }
  scheduler.preempt(is_before_step: true)
}

// A run that's only repeated for its steps ends where src/cutoff.stet says.
fn note(thread: Thread, access: Access) {
  if not History.is_watching() { return }
  if History.note_step(Turns.running(), thread, access) { scheduler.cut_off() }
}
