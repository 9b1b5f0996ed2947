// Cuts a failing run down to a scenario that fails the same way.
import tasks
import ./cuts
import ./patience { Patience }
import ./report { Report }
import ./scenario { CallLine }
import ./setup { Setup }
import ./stress { Run }
import ./subsystem { Subsystem }
import ./verdict
import ./way { Way }

const last_seed = 100

// The calls that all the trials may make between them.
const most_calls = 5_000_000

// Roughly the calls that are spent on each width of cut. A cut that has to be refused costs a run
// on every seed, so where there are many cuts or they're long, each gets only the first few seeds.
const calls_per_width = 200_000

// A failed run. It has no way if it's one that's never shrunk.
pub data Failure { setup: Setup, way: Way?, report: Report }

// Returns none if the run passed.
pub fn Failure.of(setup: Setup, run: Run) -> Failure? {
  problem = try verdict.find_problem(setup.cap, run)
  Failure { setup, way: way.of(problem), report: report.failure(setup, run, problem) }
}

data StoppedEarly {}

// `smallest` is the latest failure that counted. Its report comes from a run of its own setup, just
// as the plan in that report would make it.
type Shrinker { smallest: Failure, calls_left: Int, patience: Patience }

// Returns the failure to report in place of `first`, and the line to end that report with.
pub fn shrink(
  module: any Subsystem,
  first: Failure,
  budget: Int = most_calls,
  patience: Patience = Patience {},
) -> (Failure, Text) {
  if first.way is none { return (first, "# Not shrunk.\n") }

  var shrinker = Shrinker { smallest: first, calls_left: budget, patience }
  var lines = first.setup.call_lines(), ending = ""
  cuts.shorten(edit lines, (rest, rivals) => shrinker.still_fails(module, rest, rivals)) catch _ {
    ending = ", and stopped early"
  }

  (before, after) = (first.setup.call_count(), lines.size)
  if after == before { return (first, "# Not shrunk.\n") }
  sizes = "{before.with_commas()} calls to {after.with_commas()}"
  (shrinker.smallest, "# Shrunk from {sizes}{ending}.\n")
}

// Seeds are always tried from 1 up, so the one that's kept is the lowest.
fn Shrinker.still_fails(edit self, module: any Subsystem, lines: [CallLine], rivals: Int?) -> Bool {
  var setup = Setup { ..@smallest.setup, calls: :written(copy lines) }
  for seed in 1..=seeds_to_try(setup, rivals) {
    if @calls_left <= 0 { fail StoppedEarly {} }
    setup.seed = seed
    (calls_made, result) = run_trial(module, setup, @patience)
    @calls_left -= calls_made

    failure = result else continue
    if failure.way is none { fail StoppedEarly {} }
    if failure.way == @smallest.way {
      @smallest = failure
      return true
    }
  }

  false
}

fn seeds_to_try(setup: Setup, rivals: Int?) -> Int {
  sharing = rivals else return last_seed

  // It takes three or more to drain a thread.
  calls_per_run = setup.call_count() + 3 * setup.threads
  (calls_per_width / sharing / calls_per_run).clamp(1, last_seed)
}

// Returns how many calls the run made, and how it failed. The module has its grade already, so a
// trial that the grader can't finish only ends the shrinking.
fn run_trial(module: any Subsystem, setup: Setup, patience: Patience) -> (Int, Failure?) {
  tasks.isolated(() => {
    run = stress.run(module, setup, patience)
    (run.calls_made(), Failure.of(setup, run))
  }) catch _ {
    fail StoppedEarly {}
  }
}
