import sim
import ./calls
import ./cutoff { StepCounts }
import ./history { Record }
import ./misuse { Misuse, run_with }
import ./reference { Reference }
import ./scheduler { Fault }
import ./setup { Count, Setup }

fn problem_with(misuse: Misuse, threads: Count) -> Problem? {
  find_problem(0, run_with(misuse, Setup { threads, cap: 0, calls: :drawn(5), seed: 1 }))
}

table fault_for(misuse: Misuse, thread: Thread) -> Fault? {
  :spins                                | _ => :livelock
  :enqueues_forever                     | _ => :flood
  :locks_twice                          | _ => :deadlock
  :keeps_lock                           | _ => :kept_lock(thread)
  :unlocks_free_lock or :hides_its_halt | _ => :not_holding_lock(thread)
  :reads_missing_thread                 | _ => :no_such_thread(99)
  :dequeues_missing_slot                | _ => :no_such_slot(-1)
  _                                     | _ => none
}

test "a module that hangs or misuses the kernel is stopped" {
  misuse = each(Misuse.all.filter(one => fault_for(one, 0) is not none))
  expect problem_with(misuse, threads: each(1, 3)) is some(:crash(crash))
    and crash.cause is :fault(fault)
    and fault == fault_for(misuse, crash.thread)
}

test "a panic, an endless loop or a hoard of memory ends only its own run" {
  sim.allow_panics(4)  // A run that's out of memory is tried twice.
  expect problem_with(:panics, threads: 3) is some(:crash(Crash { cause: :panic(details), .. }))
    and details.message == "not written yet"
  expect problem_with(:computes_forever, threads: 3)
    is some(:crash(Crash { cause: :busy_loop, .. }))
  expect problem_with(:allocates_forever, threads: 3)
    is some(:crash(Crash { cause: :out_of_memory, .. }))

  run = stress.run(Reference {}, Setup { threads: 3, cap: 1, calls: :drawn(5), seed: 1 })
  expect find_problem(1, run) is none
}

test "a queue that's over its cap for a moment fails the module" {
  expect problem_with(:overfills_briefly, threads: 3) is some(:overflow(overflow))
    and overflow.call.request is :deliver
}

test "a module that never runs out of deliveries doesn't hang the drain" {
  expect problem_with(:delivers_forever, threads: 3) is some(:unexplained(_, _))
}

// A history whose one call finds a signal that nobody posted.
fn wrong_at(thread: Thread, began: Int) -> List<calls.Call> {
  [
    calls.Call {
      caller: thread,
      request: :read_pending,
      answer: :pending(2),
      began,
      ended: began + 1,
    },
  ]
}

test "the receiver that went wrong first is the one that's reported" {
  histories: List<List<calls.Call>> = [
    wrong_at(0, began: 5),
    wrong_at(1, began: 1),
    wrong_at(2, began: 3),
  ]
  run = Run { record: Record { histories, open: [] }, crash: none, steps: StepCounts { begun: 0 } }
  expect find_problem(0, run) is some(:unexplained(1, _))
}
