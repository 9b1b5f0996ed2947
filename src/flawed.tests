import ./setup { Seed, Setup }
import ./stress
import ./verdict

test "each flaw soon gives a history that no order explains" {
  flaw = each(Flaw.all)
  for seed in 0..30 {
    run = stress.run(Flawed { flaw }, Setup { threads: 4, cap: 3, calls: :drawn(50), seed })
    problem = verdict.find_problem(3, run) else continue
    expect problem is :unexplained(_, _)
    return
  }

  panic("the flaw wasn't found")
}

test "a race needs more than one thread" (seed: Seed) {
  flaw = each(Flaw.unlocked_post, Flaw.unlocked_deliver, Flaw.early_cap_check)
  run = stress.run(Flawed { flaw }, Setup { threads: 1, cap: 2, calls: :drawn(50), seed })
  expect verdict.find_problem(2, run) is none
}
