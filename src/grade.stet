// Runs a module against a whole plan.
import tasks
import ./capacity { TooLarge, TooManyThreads }
import ./containment { Interrupted }
import ./judge { TooCostly }
import ./plan { Plan }
import ./retrace { retrace }
import ./shrink { Failure }
import ./stress
import ./subsystem { Subsystem }

pub type Grade = passed(Totals) | failed(report: Text)

// What a plan tried. If no posting was refused, it never tested the caps.
pub data Totals { runs: Int = 0, calls: Int = 0, refused: Int = 0 }

// What to do with a failure, beyond reporting it.
pub data Extras { shrinks: Bool = false, lists_steps: Bool = false }

// Stops at the first run that goes wrong.
pub fn grade(module: any Subsystem, plan: Plan, extras: Extras = Extras {}) -> Grade {
  // The process's limit on memory only binds work that's isolated.
  totals = tasks.isolated(() => grade_runs(module, plan)) catch e {
    match e {
      Failure(first) => return :failed(report_on(module, first, extras))
      tasks.StopReport(stop) => fail Interrupted { reason: stop.reason }
      Interrupted(stop) => fail stop
      TooLarge(run) => fail run
      TooManyThreads(run) => fail run
      TooCostly(history) => fail history
    }
  }

  :passed(totals)
}

fn report_on(module: any Subsystem, take first: Failure, extras: Extras) -> Text {
  (failure, last_line) = if extras.shrinks { shrink.shrink(module, first) } else { (first, "") }
  report = failure.report
  if not extras.lists_steps { return report.text() + last_line }
  report.text_with_steps(retrace(module, failure.setup, report.wanted)) + last_line
}

// This isn't told of the extras, so that they can't cost a module any of its time or memory.
fn grade_runs(module: any Subsystem, plan: Plan) -> Totals {
  var totals = Totals {}
  plan.each_setup(setup => {
    run = stress.run(module, setup)
    if Failure.of(setup, run) is some(failure) { fail failure }

    totals.runs += 1
    for history in run.record.histories {
      totals.calls += history.size
      totals.refused += history.count(call => call.answer is :full)
    }
  })

  totals
}

pub fn Totals.summary(self) -> Text {
  runs = @runs.with_noun("run", "runs")
  refused = @refused.with_noun("posting", "postings")
  "PASSED: {runs}, {@calls.with_noun("call", "calls")}, {refused} refused at a cap.\n"
}
