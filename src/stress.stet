// Runs a module once, on a freshly reset machine, and records what happens.
import runtime
import tasks
import ./calls { Answer, Request }
import ./capacity { TooLarge, TooManyThreads, has_room_for_calls, most_threads }
import ./cutoff { StepCounts }
import ./history { History, Record }
import ./memory { Memory }
import ./patience { Patience }
import ./scheduler { Fault, Halt, Halted, Turns }
import ./setup { Setup }
import ./signals { Thread }
import ./steps { Trail, Wanted, Watch }
import ./subsystem { Subsystem }
import ./workload { Action }

// Why a run ended early.
pub type Cause = fault(Fault) | panic(tasks.StopDetails) | busy_loop | out_of_memory

pub data Crash { thread: Thread, cause: Cause }
pub data Run { record: Record, crash: Crash?, steps: StepCounts }

// Includes the calls that drained the threads, and those that never returned.
pub fn Run.calls_made(self) -> Int {
  @record.histories.sum(history => history.size) + @record.open.count(open => open is not none)
}

// The run was stopped for a reason that may not be the module's, such as the grader's own lack of
// memory.
pub data Interrupted { reason: tasks.StopReason }

pub fn run(module: any Subsystem, setup: Setup, patience: Patience = Patience {}) -> Run {
  claim before play(_, started, _, _) { started.threads <= 100_000 }
  claim (fails TooManyThreads) == (setup.threads > 100_000)

  if setup.threads > most_threads { fail TooManyThreads { threads: setup.threads } }
  if not has_room_for_calls(setup) { fail TooLarge { setup } }
  first = run_once(module, setup, patience, :nothing)
  if not first.is_out_of_memory() { return first }

  require_room(patience.memory_limit(setup))

  // Memory is measured by sampling, so the second try may end in another way, and that one stands.
  // `StepCounts.last_step` says why this try is watched.
  run_once(module, setup, patience, :count)
}

// A stop doesn't say whether the module's limit was reached or the process's. So the module is only
// blamed if the process has room for three times the limit, which a module may briefly hold.
fn require_room(limit: Size) {
  if runtime.reserve(3 * limit, is_lasting: false) is none { fail Interrupted { reason: :memory } }
}

fn Run.is_out_of_memory(self) -> Bool { @crash?.cause is some(:out_of_memory) }

// Runs a module's code that isn't in any call, under the same limits. Returns what stopped it.
pub fn try_alone(work: concurrent fn()) -> Cause? {
  patience = Patience {}
  limits = tasks.Limits { cpu: :per_slice(patience.cpu), memory: patience.memory }
  cause = contain(limits, () => work())
  if cause is some(:out_of_memory) { require_room(patience.memory) }
  cause
}

// Repeats a run of this setup to list some of its steps. Returns none if it's stopped too soon.
pub fn retrace(
  module: any Subsystem,
  setup: Setup,
  wanted: Wanted,
  patience: Patience = Patience {},
) -> Trail? {
  if wanted.cutoff.run.last_step() == 0 { return Trail.new() }

  // The cutoff is what ends the repeat, so its own limits are kept out of the way.
  generous = Patience { ..patience, cpu: patience.cpu * 4, memory: patience.memory * 2 }
  History.reset(0, :nothing)  // A repeat that can't even begin mustn't find an earlier trail.
  cause = tasks.isolated(() => play(module, setup, generous, :list(wanted))) catch _ { none }

  has_crashed = cause is some(:fault(_) | :panic(_))
  if not wanted.cutoff.is_covered_by(step_counts(), History.now(), has_crashed) { return none }
  History.trail()
}

fn run_once(module: any Subsystem, setup: Setup, patience: Patience, watch: Watch) -> Run {
  cause = play(module, setup, patience, watch)
  crash = cause.map(found => Crash { thread: Turns.running(), cause: found })
  Run { record: History.record(), crash, steps: step_counts() }
}

// Counts the steps of the latest run.
fn step_counts() -> StepCounts {
  StepCounts { begun: Turns.steps_begun(), finished: History.steps_finished() }
}

fn play(module: any Subsystem, setup: Setup, patience: Patience, watch: Watch) -> Cause? {
  (scripts, rng) = setup.prepare()
  Memory.reset(setup.threads, setup.cap, room: patience.postings + setup.call_count())
  History.reset(setup.threads, watch)
  Turns.reset(rng, patience.preemptions * setup.threads, is_timed: watch is not :list(_))

  limits = tasks.Limits { cpu: :per_slice(patience.cpu), memory: patience.memory_limit(setup) }
  contain(limits, () => run_scripts(module, scripts))
}

fn contain(limits: tasks.Limits, work: concurrent fn() fails Halted) -> Cause? {
  // `count_frozen: false` would double the speed, but let a module hoard `Frozen` values unchecked.
  tasks.isolated(limits, f: work) catch failure {
    return match failure {
      Halted(_) => cause_of(Turns.halted_by() else fail Interrupted { reason: :canceled })
      tasks.StopReport(report) => match report.reason {
        :panic => unless_halted(:panic(runtime.last_stop() else panic("the run was just stopped")))
        :cpu => unless_halted(:busy_loop)
        :memory => unless_halted(:out_of_memory)
        :canceled | :shutdown => fail Interrupted { reason: report.reason }
      }
    }
  }

  none
}

// A module that panics or runs away after its halt is reported for what halted it.
fn unless_halted(cause: Cause) -> Cause? {
  if Turns.halted_by() is some(halt) { cause_of(halt) } else { cause }
}

table cause_of(halt: Halt) -> Cause? {
  :fault(fault) => :fault(fault)
  :cut_off      => none
}

fn run_scripts(module: any Subsystem, scripts: [List<Action>]) {
  scheduler.run_threads(
    scripts.size,
    thread => for action in scripts[thread] {
      _ = call(module, thread, action.receiver, action.request)
    },
  )

  var postings = List.filled(scripts.size, 0)
  for script in scripts {
    for action in script {
      if action.request.is_posting() { postings[action.receiver] += 1 }
    }
  }

  scheduler.run_threads(scripts.size, thread => drain(module, thread, postings[thread]))
}

// Takes all that's left, so that a signal which was lost or made up shows in the history. A module
// that delivers more than was posted has shown that already, so this needn't wait for it to stop.
fn drain(module: any Subsystem, thread: Thread, postings: Int) {
  _ = call(module, thread, thread, :unblock(signals.every_signal))
  for _ in 0..=postings {
    if call(module, thread, thread, :deliver) is :nothing { break }
  }

  _ = call(module, thread, thread, :read_pending)
}

fn call(module: any Subsystem, caller: Thread, receiver: Thread, request: Request) -> Answer {
  scheduler.enter(:calls(receiver))
  History.begin(caller, receiver, request)
  answer = subsystem.perform(module, receiver, request)
  scheduler.fail_if_halted()  // The module may have caught the failure.
  if Turns.lock_held() is some(held) { scheduler.halt(:kept_lock(held)) }

  History.end(caller, answer)
  Turns.progress()
  if not Turns.leave(:calls(receiver)) { panic("the caller entered above") }
  scheduler.preempt()
  answer
}
