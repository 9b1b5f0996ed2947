import ./flawed { Flaw, Flawed }
import ./plan

fn setup_in(text: Str) -> Setup {
  var all = List<Setup>()
  plan.parse(text, fresh_seed: 0).each_setup(setup => all.push(setup))
  [only] = all else panic("the plan should have one run")
  only
}

fn failure_of(module: any Subsystem, setup: Setup, patience: Patience = Patience {}) -> Failure? {
  Failure.of(setup, stress.run(module, setup, patience))
}

fn setup_in_report(text: Str) -> Setup {
  setup_in(text.cut_text("This plan repeats the run:\n").1 else panic("it has no plan"))
}

fn first_failure(flaw: Flaw) -> Failure {
  for seed in 101..10_000 {
    setup = Setup { threads: 2, cap: 2, calls: :drawn(12), seed }
    if failure_of(Flawed { flaw }, setup) is some(failure) { return failure }
  }

  panic("the flaw wasn't found")
}

fn is_part_of(part: [CallLine], whole: [CallLine]) -> Bool {
  var matched = 0
  for line in whole {
    if part.get(matched) == line { matched += 1 }
  }

  matched == part.size
}

fn lowest_failing_seed(flaw: Flaw, setup: Setup) -> Int? {
  for seed in 1..=100 {
    run = stress.run(Flawed { flaw }, Setup { ..setup, seed })
    if verdict.find_problem(setup.cap, run) is some(:unexplained(_, _)) { return seed }
  }

  none
}

test "each flaw shrinks to a true report, on its lowest seed, with no call to spare" {
  set_time_limit(120s)
  flaw = each(Flaw.all)
  first = first_failure(flaw)
  text = shrink(Flawed { flaw }, first)
  setup = setup_in_report(text)
  lines = setup.call_lines()

  repeated = failure_of(Flawed { flaw }, setup) else panic("the shrunk plan passed")
  expect text == "{repeated.report}# Shrunk from 24 calls to {lines.size}.\n"
  expect setup.threads == 2 and setup.cap == 2
  expect is_part_of(lines, first.setup.call_lines())
  expect lowest_failing_seed(flaw, setup) == setup.seed

  for gone in 0..lines.size {
    fewer = Setup { ..setup, calls: :written(lines[..gone] + lines[gone + 1..]) }
    expect lowest_failing_seed(flaw, fewer) is none
  }
}
