// sigstress PLAN [--reference | --flaw NAME] [--shrink] [--steps]
//
// Exits with 0 if the module passed, 1 if it failed, 2 if the command line or the plan is wrong,
// and 3 if the grader couldn't finish.
import cli
import io
import system
import ./capacity { TooLarge, TooManyThreads, most_threads }
import ./containment { Interrupted }
import ./flawed { Flaw, Flawed }
import ./grade { Extras, Grade, grade }
import ./history { History }
import ./judge { TooCostly }
import ./memory { Memory }
import ./plan { InvalidPlan, Plan }
import ./reference { Reference }
import ./scheduler { Turns }
import ./setup { Setup }
import ./student { Student }
import ./vetting

// Stresses the student's signal module, and prints the first history that no sequential order
// explains.
data Options {
  plan: cli.FileOrDash,  // the thread counts, caps and seeds to try, or - for standard input
  reference: Bool,       // grade the course's own module instead
  flaw: Flaw?,           // grade a sample module with this flaw instead
  shrink: Bool,          // cut the first failing run down to a scenario of a few calls
  steps: Bool,           // list the kernel steps of the calls that a failure's report shows
} where not reference or flaw is none, "choose --reference or --flaw, not both"

Options is cli.Cli { plan as "PLAN", flaw as "--flaw NAME" }

fn read_plan(file: cli.FileOrDash) -> Plan {
  bytes = io.reader_or_stdin(file.path()).read_all()
  text = bytes.utf8() else fail InvalidPlan { message: "it isn't UTF-8" }
  plan.parse(text, fresh_seed: u32(Random.below(1 << 32)))
}

// The `uses` list binds the student's module too, so it can't print, exit, or keep state of its own
// where the scheduler can't preempt it.
fn grade_chosen(options: Options, to_run: Plan) -> Grade uses tasks, History, Memory, Turns {
  extras = Extras { shrinks: options.shrink, lists_steps: options.steps }
  if options.flaw is some(flaw) { return grade(Flawed { flaw }, to_run, extras) }
  if options.reference { return grade(Reference {}, to_run, extras) }
  if vetting.find_defect() is some(defect) { return :failed(defect.report()) }
  grade(Student {}, to_run, extras)
}

// Prints the message on standard error, with any control characters escaped, and returns the code.
fn report_error(exit_code: u8, message: Str) -> u8 {
  io.report(exit_code, "sigstress: {system.unquoted_line(message)}")
}

fn size_text(setup: Setup) -> Text {
  calls = match setup.calls {
    :drawn(count) => "{count.with_noun("call", "calls")} each"
    :written(lines) => "{lines.size.with_noun("call", "calls")} in all"
  }

  "{setup.threads.with_noun("thread", "threads")} with {calls}"
}

fn main() -> u8 {
  options = cli.read<Options>("sigstress") catch e { return cli.report(e) }
  to_run = read_plan(options.plan) catch e {
    return match e {
      InvalidPlan(invalid) => report_error(2, "bad plan: {invalid.message}")
      io.Error(reason) => report_error(2, "{reason}")
    }
  }

  result = grade_chosen(options, to_run) catch e {
    reason = match e {
      Interrupted(stop) => "a run was stopped: {stop.reason}"
      TooLarge(run) => "there isn't the memory for {size_text(run.setup)}"
      TooManyThreads(run) => {
        (most, given) = (most_threads.with_commas(), run.threads.with_commas())
        "a run may have at most {most} threads, not {given}"
      }
      TooCostly(_) => "a history left over {judge.most_prefixes.with_commas()} orders in doubt"
    }

    return report_error(3, "no grade, since {reason}")
  }

  output = match result {
    :passed(totals) => totals.summary()
    :failed(report) => report
  }

  io.write_stdout(output) catch e { return report_error(3, "the output is incomplete: {e}") }

  if result is :passed(_) { 0 } else { 1 }
}
