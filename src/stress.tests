import sim
import ./calls { Request }
import ./helpers { UpTo }
import ./judge
import ./reference { Reference }
import ./scenario { CallLine }
import ./setup { Seed }
import ./signals { Mask }

test "the reference module's histories are all explained" (threads: UpTo<12>, cap: u8, seed: Seed) {
  result = run(Reference {}, Setup { threads, cap, calls: :drawn(15), seed })
  expect result.crash is none
  expect result.record.open.all(open => open is none)
  for history in result.record.histories { expect judge.find_unexplained(cap, history) is none }
}

test "a run ends with every thread drained" (threads: UpTo<12>, seed: Seed) {
  result = run(Reference {}, Setup { threads, cap: 100, calls: :drawn(10), seed })
  for history in result.record.histories {
    expect history.last_items(2).map(last => last.answer) == [:nothing, :pending(0)]
  }
}

fn expect_repeated(setup: Setup, expected: Run) {
  result = run(Reference {}, setup)
  expect result.crash is none
  expect result.record == expected.record
  expect result.steps.last_step() == expected.steps.last_step()
}

test "a setup gives one history, however the runtime orders the tasks" {
  setup = Setup { threads: 3, cap: 2, calls: :drawn(4), seed: 7 }
  expected = run(Reference {}, setup)
  expect run(Reference {}, Setup { ..setup, seed: 8 }).record != expected.record

  // A task_panic is a stop for memory, and no grader could tell two of them from a module's own.
  // The next test has them one at a time.
  simulate(except: [:task_panic], () => expect_repeated(setup, expected))
}

test "a run that's stopped once from outside is made again, and isn't blamed on the module" {
  setup = Setup { threads: 3, cap: 2, calls: :drawn(4), seed: 7 }
  operation = each("Turns.enter", "Turns.preempt", "Turns.finish", "History.begin", "History.end")
  expected = run(Reference {}, setup)
  simulate(replay: "task_panic({operation}, {each(1..=6)})", () => expect_repeated(setup, expected))
}

test "calls on one receiver overlap, up to the limit" {
  var most = 0
  for seed in 0..5 {
    for history in run(
      Reference {},
      Setup { threads: 40, cap: 2, calls: :drawn(5), seed },
    ).record.histories {
      for one in history {
        most = max(most, history.count(other => other.began <= one.began < other.ended))
      }
    }
  }

  expect most == scheduler.max_overlap
}

// Returns whether some thread finds all these signals pending, in a run of many threads.
fn sees_pending(wanted: Mask, seed: Seed) -> Bool {
  result = run(Reference {}, Setup { threads: 64, cap: 1000, calls: :drawn(50), seed })
  result.record.histories.any(history => {
    history.any(one => one.answer is :pending(mask) and (mask & wanted) == wanted)
  })
}

test "some runs have every ordinary signal pending at once, and some every queued one" {
  expect any seed in 0..100 { sees_pending(0xffff_fffe, seed) }
  expect any seed in 0..100 { sees_pending(0xffff_ffff_0000_0000, seed) }
}

test "each thread makes just its written calls, in order, and then those that drain it" (
  threads: UpTo<12>,
  values: List<(u8, u8, Request)>,
  seed: Seed,
) {
  lines = scenario.possible_calls(threads, values)
  result = run(Reference {}, Setup { threads, cap: 2, calls: :written(lines), seed })
  expect result.crash is none

  var made = List<(Int, CallLine)>()
  for receiver, history in result.record.histories {
    expect judge.find_unexplained(2, history) is none
    for one in history {
      made.push((one.began, CallLine { caller: one.caller, receiver, request: one.request }))
    }
  }

  in_order = made.sorted_by(pair => pair.0).map(pair => pair.1)
  for thread in 0..threads {
    written = lines.filter(line => line.caller == thread)
    own = in_order.filter(line => line.caller == thread)
    expect own[..written.size] == written

    ending = own[written.size..].map(line => line.request)
    expect ending
      == [Request.unblock(signals.every_signal)]
        + List.filled(max(ending.size - 2, 1), Request.deliver)
        + [Request.read_pending]
  }
}

test "seeds vary a scenario's schedule" {
  lines = List.filled_by(3, caller => CallLine { caller, receiver: 0, request: :post(5) })
  orders = List.filled_by(100, seed => {
    result = run(Reference {}, Setup { threads: 3, cap: 0, calls: :written(lines), seed })
    result.record.histories[0].first_items(3).map(one => one.caller)
  })

  expect Set.of(orders).size == 6
}
