import sim
import ./flawed { Flaw, Flawed }
import ./helpers { Quirk, Quirky }
import ./kernel
import ./misuse { Misuse, short_patience }
import ./plan
import ./reference { Reference }
import ./setup { Seed }
import ./signals { Delivery, Ordinary, Thread, has }

fn setup_in(text: Str) -> Setup {
  var all = List<Setup>()
  plan.parse(text, fresh_seed: 0).each_setup(setup => all.push(setup))
  [only] = all else panic("the plan should have one run")
  only
}

fn failure_of(module: any Subsystem, setup: Setup, patience: Patience = Patience {}) -> Failure? {
  Failure.of(setup, stress.run(module, setup, patience))
}

fn text_of(result: (Failure, Text)) -> Text { result.0.report.text() + result.1 }

fn setup_in_report(text: Str) -> Setup {
  setup_in(text.cut_text("This plan repeats the run:\n").1 else panic("it has no plan"))
}

fn first_failure(flaw: Flaw) -> Failure {
  for seed in 101..10_000 {
    setup = Setup { threads: 2, cap: 2, calls: :drawn(12), seed }
    if failure_of(Flawed { flaw }, setup) is some(failure) { return failure }
  }

  panic("the flaw wasn't found")
}

fn is_part_of(part: [CallLine], whole: [CallLine]) -> Bool {
  var matched = 0
  for line in whole {
    if part.get(matched) == line { matched += 1 }
  }

  matched == part.size
}

fn lowest_failing_seed(flaw: Flaw, setup: Setup) -> Int? {
  for seed in 1..=100 {
    run = stress.run(Flawed { flaw }, Setup { ..setup, seed })
    if verdict.find_problem(setup.cap, run) is some(:unexplained(_, _)) { return seed }
  }

  none
}

test "each flaw shrinks to a true report, on its lowest seed, with no call to spare" {
  set_time_limit(120s)
  flaw = each(Flaw.all)
  first = first_failure(flaw)
  text = text_of(shrink(Flawed { flaw }, first))
  setup = setup_in_report(text)
  lines = setup.call_lines()

  repeated = failure_of(Flawed { flaw }, setup) else panic("the shrunk plan passed")
  expect text == "{repeated.report.text()}# Shrunk from 24 calls to {lines.size}.\n"
  expect setup.threads == 2 and setup.cap == 2
  expect is_part_of(lines, first.setup.call_lines())
  expect lowest_failing_seed(flaw, setup) == setup.seed

  for gone in 0..lines.size {
    fewer = Setup { ..setup, calls: :written(lines[..gone] + lines[gone + 1..]) }
    expect lowest_failing_seed(flaw, fewer) is none
  }
}

// It's correct until it takes a delivery while signal 2 is pending. Then it misbehaves in one way
// if 3 is pending too, and perhaps in another if it isn't.
data Trapped { with_both: Misuse, with_one: Misuse? = none }

Trapped is Quirk {
  fn deliver(self, thread: Thread) -> Delivery? {
    mask = kernel.pending(thread)
    chosen: Misuse? = if has(mask, 3) { @with_both } else { @with_one }
    if has(mask, 2) and chosen is some(misuse) { return misuse.deliver(thread) }
    Reference {}.deliver(thread)
  }
}

// One thread posts these signals to itself.
fn posting(numbers: [Ordinary], seed: Seed) -> Setup {
  lines = numbers.map(signal => CallLine { caller: 0, receiver: 0, request: :post(signal) })
  Setup { threads: 1, cap: 0, calls: :written(lines), seed }
}

fn report_on(module: any Subsystem, setup: Setup) -> Text {
  (failure_of(module, setup, short_patience) else panic("the run passed")).report.text()
}

const six_calls = posting([2, 3, 4, 5, 6, 7], seed: 500)

fn shrunk(module: any Subsystem, budget: Int = most_calls) -> Text {
  first = failure_of(module, six_calls, short_patience) else panic("the run passed")
  text_of(shrink(module, first, budget, short_patience))
}

// There's one for each way.
const shrinkable: List<Misuse> = [
  :delivers_forever,
  :overfills_briefly,
  :locks_twice,
  :panics,
  :reads_missing_thread,
  :dequeues_missing_slot,
  :unlocks_free_lock,
  :keeps_lock,
]

const runaways: List<Misuse> = [:computes_forever, :spins, :allocates_forever, :enqueues_forever]

test "a smaller scenario only counts if it fails the same way" {
  set_time_limit(120s)
  sim.allow_panics(1000)
  with_both = each(shrinkable)
  module =
    Quirky(Trapped { with_both, with_one: each(shrinkable.filter(other => other != with_both)) })
  expect shrunk(module)
    == "{report_on(module, posting([2, 3], seed: 1))}# Shrunk from 6 calls to 2.\n"
}

test "one call is kept, even if the drain fails by itself" {
  module = Quirky(Misuse.keeps_lock)
  expect shrunk(module) == "{report_on(module, posting([2], seed: 1))}# Shrunk from 6 calls to 1.\n"
}

test "a hang, a flood or eaten memory is never shrunk" {
  sim.allow_panics(4)  // There's none to spare for a trial.
  module = Quirky(Trapped { with_both: each(runaways) })
  expect shrunk(module) == "{report_on(module, six_calls)}# Not shrunk.\n"
}

test "shrinking stops at the first trial that hangs, eats memory or floods the queues" {
  sim.allow_panics(2)  // A run that's out of memory is tried twice.
  module = Quirky(Trapped { with_both: :keeps_lock, with_one: each(runaways) })
  expect shrunk(module)
    == "{report_on(module, posting([2, 3, 4], seed: 1))}# Shrunk from 6 calls to 3, and stopped early.\n"
}

test "shrinking stops once its trials have made enough calls, counting those that end a run" {
  // The first trial posts three signals, unblocks, delivers four times and reads the mask. The
  // second, which has the same seed, is of one call.
  module = Quirky(Misuse.overfills_briefly)
  expect shrunk(module, budget: 9)
    == "{report_on(module, posting([2, 3, 4], seed: 1))}# Shrunk from 6 calls to 3, and stopped early.\n"
  expect shrunk(module, budget: 10)
    == "{report_on(module, posting([2], seed: 1))}# Shrunk from 6 calls to 1.\n"
}

test "a call that never returns is counted too" {
  // The first trial posts three signals, unblocks, and is stopped in a delivery.
  module = Quirky(Misuse.locks_twice)
  expect shrunk(module, budget: 5).ends_with("to 3, and stopped early.\n")
  expect shrunk(module, budget: 6).ends_with("to 1.\n")
}

test "a stop before anything was left out keeps the usual report" {
  module = Quirky(Trapped { with_both: :keeps_lock })
  expect shrunk(module, budget: 0) == "{report_on(module, six_calls)}# Not shrunk.\n"
}

test "a trial that's stopped from outside only ends the shrinking" {
  module = Quirky(Misuse.keeps_lock)
  first = failure_of(module, six_calls) else panic("the run passed")
  expected = report_on(module, posting([2, 3, 4], seed: 1))

  // This stops the second trial in the grader's own work, which is never tried again.
  simulate(replay: "task_panic(History.reset, 2)", () => {
    expect text_of(shrink(module, first))
      == "{expected}# Shrunk from 6 calls to 3, and stopped early.\n"
  })
}
