// Makes one run of a module, and returns what happened.
import ./capacity { TooLarge, TooManyThreads, has_room_for_calls, most_threads }
import ./containment { Cause, require_room }
import ./cutoff { StepCounts }
import ./driver { play, step_counts }
import ./history { History, Record }
import ./patience { Patience }
import ./scheduler { Turns }
import ./setup { Setup }
import ./signals { Thread }
import ./steps { Watch }
import ./subsystem { Subsystem }

pub data Crash { thread: Thread, cause: Cause }
pub data Run { record: Record, crash: Crash?, steps: StepCounts }

// Includes the calls that drained the threads, and those that never returned.
pub fn Run.calls_made(self) -> Int {
  @record.histories.sum(history => history.size) + @record.open.count(open => open is not none)
}

pub fn run(module: any Subsystem, setup: Setup, patience: Patience = Patience {}) -> Run {
  claim before play(_, started, _, _) { started.threads <= 100_000 }
  claim (fails TooManyThreads) == (setup.threads > 100_000)

  if setup.threads > most_threads { fail TooManyThreads { threads: setup.threads } }
  if not has_room_for_calls(setup) { fail TooLarge { setup } }
  first = run_once(module, setup, patience, :nothing)
  if not first.is_out_of_memory() { return first }

  require_room(patience.memory_limit(setup))

  // Memory is measured by sampling, so the second try may end in another way, and that one stands.
  // `StepCounts.last_step` says why this try is watched.
  run_once(module, setup, patience, :count)
}

fn Run.is_out_of_memory(self) -> Bool { @crash?.cause is some(:out_of_memory) }

fn run_once(module: any Subsystem, setup: Setup, patience: Patience, watch: Watch) -> Run {
  cause = play(module, setup, patience, watch)
  crash = cause.map(found => Crash { thread: Turns.running(), cause: found })
  Run { record: History.record(), crash, steps: step_counts() }
}
