// A slow, plain model of one receiver, written from the spec's words. It shares no code with the
// judge, and the tests here compare the two.
import concurrency_check
import random
import sim
import ./calls { Answer, Call, Request }
import ./flawed { Flaw, Flawed }
import ./judge
import ./memory { Memory }
import ./reference { Reference }
import ./scheduler { Turns }
import ./history { History }
import ./signals { Mask, Posting }
import ./stress { Setup }
import ./student { Student }
import ./subsystem { Subsystem }
import ./workload

data Model {
  cap: Int,
  ordinary: Set<Int> = Set(),
  blocked: Set<Int> = Set(),
  queue: List<Posting> = [],
}

const numbers = List.filled_by(63, index => index + 1)

fn members(mask: Mask) -> List<Int> { numbers.filter(number => (mask >> number) % 2 == 1) }

fn Model.pending(self) -> List<Int> {
  numbers.filter(number => @ordinary.has(number) or @queue.any(posting => posting.signal == number))
}

// Makes the request, and returns whether the spec allows this answer to it.
fn Model.allows(edit self, request: Request, answer: Answer) -> Bool {
  match (request, answer) {
    (:post(signal), :done) => _ = @ordinary.add(signal)
    (:post_queued(posting), :accepted) if @queue.size < @cap => @queue.push(posting)
    (:post_queued(_), :full) => return @queue.size == @cap
    (:block(mask), :done) => @blocked.extend(members(mask))
    (:unblock(mask), :done) => @blocked = @blocked.difference(Set.of(members(mask)))
    (:read_pending, :pending(mask)) => return mask % 2 == 0 and members(mask) == @pending()
    (:deliver, :nothing) => return @next() is none
    (:deliver, :delivered(:ordinary(signal))) if @next() == signal =>
      _ = @ordinary.swap_remove(signal)
    (:deliver, :delivered(:queued(posting))) if @next() == posting.signal => {
      oldest =
        @queue.find_where(one => one.signal == posting.signal and one.sender == posting.sender)
      return @queue.remove(oldest else return false) == posting
    }
    else => return false
  }

  true
}

fn Model.next(self) -> Int? { @pending().filter(number => not @blocked.has(number)).min() }

// Tries every order of the calls that are `left`. Returns the latest time such that some order has
// every call that ended before it, or none if an order has them all.
fn stuck_at(model: Model, left: [Call]) -> Int? {
  first_end = try left.map(call => call.ended).min()
  var latest = first_end
  for index, call in left {
    var next = copy model
    if call.began > first_end or not next.allows(call.request, call.answer) { continue }
    latest = max(latest, try stuck_at(next, left[..index] + left[index + 1..]))
  }

  latest
}

fn expect_agreement(cap: Size, history: [Call]) {
  judged = judge.find_unexplained(cap, history).map(found => history[found.position].ended)
  expect judged == stuck_at(Model { cap }, history)
}

type SmallCap = Int where 0 <= it <= 3

test "the judge blames the same call as trying every order does" (
  flaw: Flaw,
  cap: SmallCap,
  seed: stress.Seed,
) {
  run = stress.run(Flawed { flaw }, Setup { threads: 3, cap, calls: :drawn(6), seed })
  for history in run.record.histories { expect_agreement(cap, history) }
}

// Swapping two answers makes histories that are nearly right, and that no sample module gives.
test "they also agree when two answers are swapped" (cap: SmallCap, seed: stress.Seed) {
  var rng = random.new(seed)
  run = stress.run(Student {}, Setup { threads: 3, cap, calls: :drawn(6), seed })
  for history in run.record.histories {
    var changed = copy history
    (a, b) = (rng.below(history.size), rng.below(history.size))
    changed[a].answer = history[b].answer
    changed[b].answer = history[a].answer
    expect_agreement(cap, changed)
  }
}

// The judge skips orders that can't help, which matters most when many calls overlap.
test "they also agree on crowded histories, whether or not the cap is the right one" {
  (cap, judged_cap) = each((1, 1), (2, 2), (1, 2), (2, 1), (3, 2))
  for seed in 0..60 {
    run = stress.run(Student {}, Setup { threads: 5, cap, calls: :drawn(2), seed })
    for history in run.record.histories { expect_agreement(judged_cap, history) }
  }
}

// Has std record and check the calls, in place of the grader's own recorder and judge. Returns
// whether some call on thread 0 has no explanation.
fn has_violation(module: any Subsystem, cap: Size, seed: stress.Seed) -> Bool {
  var rng = random.new(seed)
  scripts = workload.scripts(edit rng, threads: 3, length: 12)
  Memory.reset(3, cap, room: 1000)
  History.reset(3, :nothing)
  Turns.reset(rng, patience: 1000, is_timed: true)

  with Recorded = RecordedCalls {} {
    scheduler.run_threads(
      3,
      thread => for action in scripts[thread] {
        if thread != 0 and not action.request.is_posting() { continue }
        Recorded.add(
          concurrency_check.call(
            action.request,
            concurrency_check.Timing { gaps: [1ms] },
            request => {
              subsystem.perform(module, 0, request) catch _ { panic("the run was halted") }
            },
          )
        )
      },
    )

    violation = concurrency_check.find_violation(
      Model { cap },
      concurrency_check.merge([Recorded.all()]),
      (model, call) => {
        model.allows(call.request, call.result else panic("no caller gives up"))
      },
    )
    violation is not none
  }
}

shared port Recorded = RecordedCalls { add, all }

type RecordedCalls { calls: List<concurrency_check.Call<Request, Answer>> = [] }

fn RecordedCalls.add(edit self, take call: concurrency_check.Call<Request, Answer>) {
  @calls.push(call)
}

fn RecordedCalls.all(self) -> List<concurrency_check.Call<Request, Answer>> { @calls }

test "std's checker finds an order for both correct modules" (cap: SmallCap, seed: stress.Seed) {
  expect not has_violation(Reference {}, cap, seed)
  expect not has_violation(Student {}, cap, seed)
}

test "std's checker finds no order for a module that races" {
  flaw = each(Flaw.unlocked_post, Flaw.unlocked_deliver)
  expect any seed in 0..200 { has_violation(Flawed { flaw }, 2, seed) }
}
