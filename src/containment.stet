// Runs a module's code so that nothing it does can take the grader down, and says what stopped it.
import runtime
import tasks
import ./patience { Patience }
import ./scheduler { Fault, Halt, Halted, Turns }

// Why a run ended early.
pub type Cause = fault(Fault) | panic(tasks.StopDetails) | busy_loop | out_of_memory

// The run was stopped for a reason that may not be the module's, such as the grader's own lack of
// memory.
pub data Interrupted { reason: tasks.StopReason }

// Returns none unless the work crashed.
pub fn contain(cpu: Duration, memory: Size, work: concurrent fn() fails Halted) -> Cause? {
  limits = tasks.Limits { cpu: :per_slice(cpu), memory }

  // `count_frozen: false` would double the speed, but let a module hoard `Frozen` values unchecked.
  tasks.isolated(limits, f: work) catch failure {
    return match failure {
      Halted(_) => cause_of(Turns.halted_by() else fail Interrupted { reason: :canceled })
      tasks.StopReport(report) => match report.reason {
        :panic => unless_halted(:panic(runtime.last_stop() else panic("the run was just stopped")))
        :cpu => unless_halted(:busy_loop)
        :memory => unless_halted(:out_of_memory)
        :canceled | :shutdown => fail Interrupted { reason: report.reason }
      }
    }
  }

  none
}

// A module that panics or runs away after its halt is reported for what halted it.
fn unless_halted(cause: Cause) -> Cause? {
  if Turns.halted_by() is some(halt) { cause_of(halt) } else { cause }
}

table cause_of(halt: Halt) -> Cause? {
  :fault(fault) => :fault(fault)
  :cut_off      => none
}

// A stop doesn't say whether the module's limit was reached or the process's. So the module is only
// blamed if the process has room for three times the limit, which a module may briefly hold.
pub fn require_room(limit: Size) {
  if runtime.reserve(3 * limit, is_lasting: false) is none { fail Interrupted { reason: :memory } }
}

// Runs a module's code that isn't in any call, under the same limits. Returns what stopped it.
pub fn try_alone(work: concurrent fn()) -> Cause? {
  patience = Patience {}
  cause = contain(patience.cpu, patience.memory, () => work())
  if cause is some(:out_of_memory) { require_room(patience.memory) }
  cause
}
