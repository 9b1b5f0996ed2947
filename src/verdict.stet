// Decides what, if anything, was wrong with a run.
import ./history { Overflow }
import ./judge { Unexplained }
import ./signals { Thread }
import ./stress { Crash, Run }

pub type Problem =
  | crash(Crash)
  | unexplained(receiver: Thread, Unexplained)
  // Every answer is explained, but a queue was over its cap for a while.
  | overflow(Overflow)

// If several receivers' histories are unexplained, this returns the one that went wrong first.
pub fn find_problem(cap: Size, run: Run) -> Problem? {
  // A run passes exactly when there's nothing wrong with it.
  claim if succeeds {
    (result is none)
      == (run.crash is none
        and run.record.overflow is none
        and every history in run.record.histories { judge.find_unexplained(cap, history) is none })
  }

  // It only goes without a verdict if the judge gave up, and never if it crashed.
  claim if fails { run.crash is none and judge.find_unexplained failed }

  // A crash leaves calls without answers, and the others can't be judged without those.
  if run.crash is some(crash) { return :crash(crash) }

  histories = run.record.histories
  var found = List<(Thread, Unexplained)>()
  for receiver, history in histories {
    if judge.find_unexplained(cap, history) is some(one) { found.push((receiver, one)) }
  }

  first = found.min_by(((receiver, one)) => histories[receiver][one.position].ended)
  if first is some((receiver, one)) { return :unexplained(receiver, one) }
  :overflow(try run.record.overflow)
}
