// Tests that a report names what ended the run, whatever a module's cleanups do afterward.
import sim
import ./helpers { Quirk, Quirky }
import ./kernel
import ./misuse { Misuse }
import ./patience { Patience }
import ./reference { Reference }
import ./report
import ./setup { Seed, Setup }
import ./signals { Delivery, Posting, Thread }
import ./stress
import ./verdict

type Mistake = Misuse where it is :panics | :computes_forever | :locks_twice | :reads_missing_thread
type Cleanup = nothing | unlocks | locks | overfills | reads_missing_thread | panics

unique type Guard { thread: Thread, action: Cleanup } cleanup clean_up(thread, action)

fn clean_up(thread: Thread, action: Cleanup) {
  match action {
    :nothing => {}
    :unlocks => kernel.unlock(thread) catch _ {}
    :locks => kernel.lock(thread) catch _ {}
    :overfills => for _ in 0..20 {
      kernel.enqueue(thread, Posting { signal: 32, sender: thread, payload: 0 }) catch _ {}
    }
    :reads_missing_thread => _ = kernel.pending(77) catch _ {}
    :panics => panic("the cleanup's own")
  }
}

// It holds a lock as it delivers, and thread 1 may make a mistake there. A cleanup that does
// anything but unlock only runs in calls that don't return.
data Guarded { mistake: Mistake?, action: Cleanup }

Guarded is Quirk {
  fn deliver(self, thread: Thread) -> Delivery? {
    kernel.lock(thread)
    guard = Guard { thread, action: @action }
    if thread == 1 and @mistake is some(mistake) { return mistake.deliver(thread) }
    delivery = Reference {}.deliver(thread)
    if @action is :unlocks { return delivery }
    kernel.unlock(thread)
    guard.cancel_cleanup()
    delivery
  }
}

test "a correct module that releases its locks by a cleanup passes" (seed: Seed) {
  module = Quirky(Guarded { mistake: none, action: :unlocks })
  run = stress.run(module, Setup { threads: 3, cap: 1, calls: :drawn(20), seed })
  expect verdict.find_problem(1, run) is none
}

test "the thread that panics is blamed, though its lock is released afterward" {
  sim.allow_panics(1)
  module = Quirky(Guarded { mistake: :panics, action: :unlocks })
  run = stress.run(module, Setup { threads: 3, cap: 1, calls: :drawn(5), seed: each(0..10) })
  expect run.crash?.thread == 1
}

fn report_on(guarded: Guarded, seed: Seed) -> Text {
  setup = Setup { threads: 3, cap: 1, calls: :drawn(5), seed }
  run = stress.run(Quirky(guarded), setup, Patience { cpu: 50ms })
  problem = verdict.find_problem(setup.cap, run) else panic("thread 1 takes a delivery")
  report.failure(setup, run, problem).text()
}

test "cleanups make no difference to the report" (mistake: Mistake, action: Cleanup, seed: Seed) {
  sim.allow_panics(10)
  expect report_on(Guarded { mistake, action }, seed)
    == report_on(Guarded { mistake, action: :nothing }, seed)
}
