// Drives the simulated threads through a run's calls, on a freshly reset machine.
import ./calls { Answer, Request }
import ./containment { Cause, contain }
import ./cutoff { StepCounts }
import ./history { History }
import ./memory { Memory }
import ./patience { Patience }
import ./scheduler { Turns }
import ./setup { Setup }
import ./signals { Thread }
import ./steps { Watch }
import ./subsystem { Subsystem }
import ./workload { Action }

// Returns why the run crashed, if it did. What happened is left in `History`.
pub fn play(module: any Subsystem, setup: Setup, patience: Patience, watch: Watch) -> Cause? {
  (scripts, rng) = setup.prepare()
  Memory.reset(setup.threads, setup.cap, room: patience.postings + setup.call_count())
  History.reset(setup.threads, watch)
  Turns.reset(rng, patience.preemptions * setup.threads, is_timed: watch is not :list(_))

  contain(patience.cpu, patience.memory_limit(setup), () => run_scripts(module, scripts))
}

// Counts the steps of the latest run.
pub fn step_counts() -> StepCounts {
  StepCounts { begun: Turns.steps_begun(), finished: History.steps_finished() }
}

fn run_scripts(module: any Subsystem, scripts: [List<Action>]) {
  scheduler.run_threads(
    scripts.size,
    thread => for action in scripts[thread] {
      _ = call(module, thread, action.receiver, action.request)
    },
  )

  var postings = List.filled(scripts.size, 0)
  for script in scripts {
    for action in script {
      if action.request.is_posting() { postings[action.receiver] += 1 }
    }
  }

  scheduler.run_threads(scripts.size, thread => drain(module, thread, postings[thread]))
}

// Takes all that's left, so that a signal which was lost or made up shows in the history. A module
// that delivers more than was posted has shown that already, so this needn't wait for it to stop.
fn drain(module: any Subsystem, thread: Thread, postings: Int) {
  _ = call(module, thread, thread, :unblock(signals.every_signal))
  for _ in 0..=postings {
    if call(module, thread, thread, :deliver) is :nothing { break }
  }

  _ = call(module, thread, thread, :read_pending)
}

fn call(module: any Subsystem, caller: Thread, receiver: Thread, request: Request) -> Answer {
  scheduler.enter(:calls(receiver))
  History.begin(caller, receiver, request)
  answer = subsystem.perform(module, receiver, request)
  scheduler.fail_if_halted()  // The module may have caught the failure.
  if Turns.lock_held() is some(held) { scheduler.halt(:kept_lock(held)) }

  History.end(caller, answer)
  Turns.progress()
  if not Turns.leave(:calls(receiver)) { panic("the caller entered above") }
  scheduler.preempt()
  answer
}
