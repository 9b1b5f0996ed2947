const after_five = Cutoff { run: StepCounts { begun: 5 } }

test "a repeat is cut off at the run's last step, or at the mark if that comes first" {
  expect not after_five.is_reached(4, now: 100)
  expect after_five.is_reached(5, now: 1)

  marked = Cutoff { ..after_five, mark: 8 }
  expect not marked.is_reached(4, now: 7)
  expect marked.is_reached(1, now: 8)
}

test "a step that a watched run never finished isn't waited for" {
  expect Cutoff { run: StepCounts { begun: 5, finished: 4 } }.is_reached(4, now: 1)
}

test "a repeat may only leave the last step unfinished, and only by crashing in it" {
  in_last = StepCounts { begun: 5, finished: 4 }
  expect after_five.is_covered_by(in_last, now: 1, has_crashed: true)
  expect not after_five.is_covered_by(in_last, now: 1, has_crashed: false)
  expect not after_five.is_covered_by(StepCounts { begun: 4, finished: 4 }, 1, has_crashed: true)
}

test "a repeat that never began to watch covers nothing" {
  expect not after_five.is_covered_by(StepCounts { begun: 5 }, now: 0, has_crashed: false)
}
