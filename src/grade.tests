// Tests that an option which only adds to a report doesn't touch the runs that are graded.
import runtime
import ./flawed { Flaw, Flawed }
import ./helpers { UpTo }
import ./kernel
import ./plan
import ./signals { Delivery, Mask, Ordinary, Posting, Thread }

// Has the work that each call took, as a test counts it. That includes the kernel's and other
// threads' work during the call, just as the limits on CPU time do.
shared port Meter = Readings { add, all }

type Readings { work: List<Int> = [] }

fn Readings.add(edit self, work: Int) { @work.push(work) }

fn Readings.all(self) -> List<Int> { @work }

fn work_so_far() -> Int { runtime.read(:test_steps) else panic("this is a test") }

fn metered<R: Owned, E>(call: fn() -> R fails E) -> R {
  before = work_so_far()
  answer = call()
  Meter.add(work_so_far() - before)
  answer
}

// It first reads the blocked mask so many times in each ordinary posting.
data Metered { inner: Flawed, reads: Int }

Metered is Subsystem {
  fn post(self, receiver: Thread, signal: Ordinary) {
    metered(() => {
      for _ in 0..@reads { _ = kernel.blocked(receiver) }
      @inner.post(receiver, signal)
    })
  }

  fn post_queued(self, receiver: Thread, posting: Posting) -> Bool {
    metered(() => @inner.post_queued(receiver, posting))
  }

  fn block(self, thread: Thread, mask: Mask) { metered(() => @inner.block(thread, mask)) }

  fn unblock(self, thread: Thread, mask: Mask) { metered(() => @inner.unblock(thread, mask)) }

  fn deliver(self, thread: Thread) -> Delivery? { metered(() => @inner.deliver(thread)) }

  fn pending(self, thread: Thread) -> Mask { metered(() => @inner.pending(thread)) }
}

fn work_of_calls(module: Metered, text: Str, extras: Extras) -> (Grade, List<Int>) {
  with Meter = Readings {} {
    (grade(module, plan.parse(text, fresh_seed: 0), extras), Meter.all())
  }
}

test "a slow module passes with --steps, and is no nearer to a limit on time" {
  // Only a queued posting would show this flaw.
  module = Metered { inner: Flawed { flaw: :wasted_slot }, reads: 90 }
  text = "threads 10\ncaps 1\nseeds 1\n" + List.filled_by(10, t => "{t}: post 5 to {t}\n").join("")
  plain = work_of_calls(module, text, Extras {})
  expect plain.0 is :passed(_)
  expect work_of_calls(module, text, Extras { lists_steps: true }) == plain
}

test "--steps adds no work to any call that's graded, or that shrinking tries" (
  flaw: Flaw,
  threads: UpTo<3>,
  seed: u8,
  shrinks: Bool,
) {
  module = Metered { inner: Flawed { flaw }, reads: 1 }
  text = "threads {threads}\ncaps 1-2\ncalls 3\nseeds {seed}\n"
  (result, plain) = work_of_calls(module, text, Extras { shrinks })
  (_, listed) = work_of_calls(module, text, Extras { shrinks, lists_steps: true })
  expect not plain.is_empty() and plain.all(work => work > 0)

  // A failed run is repeated, but only once it has its report.
  expect if result is :passed(_) { listed.size == plain.size } else { listed.size >= plain.size }

  // Calls of ports get cheaper in a test once it has made some thousands, so later work may be
  // less.
  for index, work in plain { expect listed[index] <= work }
}
