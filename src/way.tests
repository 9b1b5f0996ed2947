import sim
import tasks
import ./containment { Cause }
import ./misuse { Misuse, run_with }
import ./setup { Setup }
import ./stress { Crash }

table expected_way(misuse: Misuse) -> Way? {
  :delivers_forever                     => :unexplained
  :overfills_briefly                    => :overflow
  :locks_twice                          => :deadlock
  :reads_missing_thread                 => :no_such_thread
  :dequeues_missing_slot                => :no_such_slot
  :unlocks_free_lock or :hides_its_halt => :not_holding_lock
  :keeps_lock                           => :kept_lock
  _                                     => none
}

test "each misuse has its own way, but a hang, a flood or eaten memory has none" {
  sim.allow_panics(2)  // A run that's out of memory is tried twice.
  misuse = each(Misuse.all.filter(one => one is not :panics))
  run = run_with(misuse, Setup { threads: 2, cap: 0, calls: :drawn(1), seed: 3 })
  expect verdict.find_problem(0, run) is some(problem) and of(problem) == expected_way(misuse)
}

fn of_crash(thread: Size, cause: Cause) -> Way? { of(:crash(Crash { thread, cause })) }

test "a misuse is the same whichever threads it names" {
  expect of_crash(0, :fault(:kept_lock(1))) == of_crash(2, :fault(:kept_lock(3)))
}

test "panics are the same exactly when they're at the same place" {
  stop = tasks.StopDetails { kind: "Panic", file: "a.stet", line: 7 }
  first = of_crash(0, :panic(stop))
  expect first is not none
  expect of_crash(1, :panic(tasks.StopDetails { ..stop, kind: "Index" })) == first
  expect of_crash(0, :panic(tasks.StopDetails { ..stop, line: 8 })) != first
  expect of_crash(0, :panic(tasks.StopDetails { ..stop, file: "b.stet" })) != first
}
