// Runs a module against a whole plan.
import tasks
import ./plan { Plan }
import ./report
import ./stress { Interrupted }
import ./subsystem { Subsystem }
import ./verdict

pub type Grade = passed(Totals) | failed(report: Text)

// What a plan tried. If no posting was refused, it never tested the caps.
pub data Totals { runs: Int = 0, calls: Int = 0, refused: Int = 0 }

data FailedRun { report: Text }

// Stops at the first run that goes wrong.
pub fn grade(module: any Subsystem, plan: Plan) -> Grade {
  // The process's limit on memory only binds work that's isolated.
  tasks.isolated(() => grade_runs(module, plan)) catch tasks.StopReport(stop) {
    fail Interrupted { reason: stop.reason }
  }
}

fn grade_runs(module: any Subsystem, plan: Plan) -> Grade {
  var totals = Totals {}
  plan.each_setup(setup => {
    run = stress.run(module, setup)
    if verdict.find_problem(setup.cap, run) is some(problem) {
      fail FailedRun { report: report.failure(setup, run.record, problem) }
    }

    totals.runs += 1
    for history in run.record.histories {
      totals.calls += history.size
      totals.refused += history.count(call => call.answer is :full)
    }
  }) catch FailedRun(failed) {
    return :failed(failed.report)
  }

  :passed(totals)
}

pub fn Totals.summary(self) -> Text {
  runs = @runs.with_noun("run", "runs")
  refused = @refused.with_noun("posting", "postings")
  "PASSED: {runs}, {@calls.with_noun("call", "calls")}, {refused} refused at a cap.\n"
}
