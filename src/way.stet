// The ways in which a run can fail. Shrinking keeps to the way that it started with.
import ./scheduler { Fault }
import ./verdict { Problem }

pub type Way =
  | unexplained
  | overflow
  | deadlock
  | panic(file: Text, line: Int)
  | no_such_thread
  | no_such_slot
  | not_holding_lock
  | kept_lock

// Returns none for a hang, a flood or eaten memory. Those runs are too costly to try many of.
pub fn of(problem: Problem) -> Way? {
  match problem {
    :unexplained(_, _) => :unexplained
    :overflow(_) => :overflow
    :crash(crash) => match crash.cause {
      :fault(fault) => of_fault(fault)
      :panic(stop) => :panic(stop.file, stop.line)
      :busy_loop | :out_of_memory => none
    }
  }
}

table of_fault(fault: Fault) -> Way? {
  :deadlock            => :deadlock
  :no_such_thread(_)   => :no_such_thread
  :no_such_slot(_)     => :no_such_slot
  :not_holding_lock(_) => :not_holding_lock
  :kept_lock(_)        => :kept_lock
  :livelock or :flood  => none
}
