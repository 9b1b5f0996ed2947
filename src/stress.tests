import sim
import ./judge
import ./reference { Reference }
import ./signals { Mask }

type Few = Int where 1 <= it <= 12

test "the reference module's histories are all explained" (threads: Few, cap: u8, seed: Seed) {
  result = run(Reference {}, Setup { threads, cap, calls: 15, seed })
  expect result.crash is none
  expect result.record.open.all(open => open is none)
  for history in result.record.histories { expect judge.find_unexplained(cap, history) is none }
}

test "a run ends with every thread drained" (threads: Few, seed: Seed) {
  result = run(Reference {}, Setup { threads, cap: 100, calls: 10, seed })
  for history in result.record.histories {
    expect history.last_items(2).map(last => last.answer) == [:nothing, :pending(0)]
  }
}

test "a setup gives one history, however the runtime orders the tasks" {
  setup = Setup { threads: 3, cap: 2, calls: 4, seed: 7 }
  expected = run(Reference {}, setup).record
  expect run(Reference {}, Setup { ..setup, seed: 8 }).record != expected

  // A task_panic is a stop for memory, and no grader could tell two of them from a module's own.
  // The next test has them one at a time.
  simulate(except: [:task_panic], () => {
    result = run(Reference {}, setup)
    expect result.crash is none
    expect result.record == expected
  })
}

test "a run that's stopped once from outside gets no grade, and isn't blamed on the module" {
  setup = Setup { threads: 3, cap: 2, calls: 4, seed: 7 }
  operation = each("Turns.enter", "Turns.step", "Turns.finish", "History.begin", "History.end")
  simulate(replay: "task_panic({operation}, {each(1..=6)})", () => {
    expect run(Reference {}, setup) fails Interrupted { reason: :memory }
  })
}

test "calls on one receiver overlap, up to the limit" {
  var most = 0
  for seed in 0..5 {
    for history in run(
      Reference {},
      Setup { threads: 40, cap: 2, calls: 5, seed },
    ).record.histories {
      for one in history {
        most = max(most, history.count(other => other.began <= one.began < other.ended))
      }
    }
  }

  expect most == scheduler.max_overlap
}

// Returns whether some thread finds all these signals pending, in a run of many threads.
fn sees_pending(wanted: Mask, seed: Seed) -> Bool {
  result = run(Reference {}, Setup { threads: 64, cap: 1000, calls: 50, seed })
  result.record.histories.any(history => {
    history.any(one => one.answer is :pending(mask) and (mask & wanted) == wanted)
  })
}

test "some runs have every ordinary signal pending at once, and some every queued one" {
  expect any seed in 0..100 { sees_pending(0xffff_fffe, seed) }
  expect any seed in 0..100 { sees_pending(0xffff_ffff_0000_0000, seed) }
}
