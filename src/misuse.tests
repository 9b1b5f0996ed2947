// A module that misbehaves in a chosen way, for the tests of what the grader then reports.
import ./helpers { Quirk, Quirky }
import ./kernel
import ./patience { Patience }
import ./reference { Reference }
import ./setup { Setup }
import ./signals { Delivery, Mask, Posting, Thread }
import ./stress { Run }

pub type Misuse =
  | panics
  | computes_forever
  | allocates_forever
  | allocates_at_once
  | holds_frozen
  | enqueues_forever
  | spins
  | spins_past_its_halt
  | locks_twice
  | keeps_lock
  | unlocks_free_lock
  | hides_its_halt
  | reads_missing_thread
  | dequeues_missing_slot
  | overfills_briefly
  | delivers_forever

// A module makes its misuse as it takes a delivery.
pub Misuse is Quirk {
  fn deliver(self, thread: Thread) -> Delivery? {
    match self {
      :panics => panic("not written yet")
      :computes_forever => {
        var odd: u64 = 1
        while odd != 0 { odd = odd *% 3 +% 2 }
      }
      :allocates_forever => {
        var hoard = List<List<Mask>>()
        loop { hoard.push(List.filled(10_000, Mask(hoard.size))) }
      }
      :allocates_at_once => kernel.set_blocked(thread, List.filled(1 << 19, Mask(0))[thread])
      :holds_frozen => {
        hoard = List.filled_by(100, index => Frozen.of(List.filled(10_000, Mask(index))))
        kernel.set_blocked(thread, kernel.blocked(thread) | hoard[0][0])
      }
      :enqueues_forever => loop {
        kernel.enqueue(thread, Posting { signal: 32, sender: thread, payload: 0 })
      }
      :spins => loop { _ = kernel.pending(thread) }
      :spins_past_its_halt => loop {
        _ = kernel.pending(thread) catch _ {}
      }
      :locks_twice => for _ in 0..2 { kernel.lock(thread) }
      :keeps_lock => kernel.lock(thread)
      :unlocks_free_lock => kernel.unlock(thread)
      :hides_its_halt => {
        kernel.unlock(thread) catch _ {}
        return none
      }
      :reads_missing_thread => _ = kernel.pending(99)
      :dequeues_missing_slot => _ = kernel.dequeue(thread, -1)
      :overfills_briefly => {
        kernel.enqueue(thread, Posting { signal: 32, sender: thread, payload: 0 })
        _ = kernel.dequeue(thread, 0)
      }
      :delivers_forever => return :ordinary(1)
    }

    Reference {}.deliver(thread)
  }
}

pub const short_patience = Patience { preemptions: 100, cpu: 200ms, memory: 1 << 20, postings: 50 }

pub fn run_with(misuse: Misuse, setup: Setup) -> Run {
  stress.run(Quirky(misuse), setup, short_patience)
}
