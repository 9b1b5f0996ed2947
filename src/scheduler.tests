import sim

shared port Trace = Visits { add, threads }

type Visits { taken: List<Thread> = [] }

fn Visits.add(edit self, thread: Thread) { @taken.push(thread) }

fn Visits.threads(self) -> List<Thread> { @taken }

fn seeded(seed: Int) -> Schedule { Schedule.new(random.new(seed), most_idle: 1000) }

// Returns the order in which three threads get past four preemptions each.
fn order_for(seed: Int) -> List<Thread> {
  with Turns = seeded(seed), Trace = Visits {} {
    run_threads(
      3,
      thread => for _ in 0..4 {
        preempt()
        Trace.add(thread)
      },
    )
    Trace.threads()
  }
}

test "every thread gets past all its preemptions" (seed: Int) {
  expect order_for(seed).sorted() == [0, 0, 0, 0, 1, 1, 1, 1, 2, 2, 2, 2]
}

test "seeds give different orders" {
  expect Set.of(List.filled_by(40, seed => order_for(seed))).size >= 25
}

test "a seed gives one order, however the runtime orders the tasks" {
  seed = each(0..3)
  expected = order_for(seed)
  simulate(() => { expect order_for(seed) == expected })
}

test "a gate lets in as many threads as it has room for, and no more" {
  gate = each(Gate.lock(0), Gate.calls(0))
  with Turns = seeded(each(0..5)), Trace = Visits {} {
    run_threads(20, thread => {
      enter(gate)
      Trace.add(thread)
      for _ in 0..40 { preempt() }
      Trace.add(thread)
      expect Turns.leave(gate)
    })

    var inside = Set<Thread>(), most = 0
    for thread in Trace.threads() {
      if not inside.add(thread) { inside.swap_remove(thread) }
      most = max(most, inside.size)
    }

    expect Trace.threads().size == 40
    expect most == room(gate)
  }
}

test "a thread can't leave a gate that it isn't inside" with Turns = seeded(0) {
  run_threads(2, thread => {
    if thread == 0 { enter(:lock(0)) } else { expect not Turns.leave(:lock(0)) }
    expect Turns.lock_held() == if thread == 0 { 0 } else { none }
  })
}

test "a thread can't release a lock twice, or one that another thread holds" {
  with Turns = seeded(each(0..5)) {
    run_threads(2, _ => {
      enter(:lock(0))
      preempt()
      expect Turns.leave(:lock(0))
      for _ in 0..5 {
        expect not Turns.leave(:lock(0))
        preempt()
      }
    })
  }
}

test "threads that can never go on are a deadlock" {
  with Turns = seeded(each(0..5)) {
    expect run_threads(3, _ => enter(:lock(0))) fails Halted { .. }
    expect Turns.halted_by() == :fault(:deadlock)
  }
}

test "threads that spin are a livelock" with Turns = seeded(0) {
  expect run_threads(3, _ => loop { preempt() }) fails Halted { .. }
  expect Turns.halted_by() == :fault(:livelock)
}

test "a thread that ignores a halt can't undo it" with Turns = seeded(0) {
  expect run_threads(3, _ => {
    halt(:no_such_slot(1)) catch _ {}
    halt(:no_such_slot(2)) catch _ {}
  }) fails Halted { .. }

  expect Turns.halted_by() == :fault(:no_such_slot(1))
}

test "a run that's cut off has no fault, even if a thread goes on to misuse the kernel"
    with Turns = seeded(0) {
  expect run_threads(3, _ => {
    cut_off() catch _ {}
    halt(:no_such_slot(1))
  }) fails Halted { .. }

  expect Turns.halted_by() == :cut_off
}
