// A slow, plain model of one receiver, written from the spec's words. It shares no code with the
// judge, and the tests here compare the two.
import concurrency_check
import random
import sim
import tasks
import ./calls { Answer, Call, Request }
import ./flawed { Flaw, Flawed }
import ./helpers { UpTo }
import ./history { History }
import ./judge
import ./memory { Memory }
import ./reference { Reference }
import ./scheduler { Turns }
import ./setup { Seed, Setup }
import ./signals { Mask, Ordinary, Posting, bit }
import ./stress
import ./student { Student }
import ./subsystem { Subsystem }
import ./workload

data Model {
  cap: Int,
  ordinary: Set<Int> = Set(),
  blocked: Set<Int> = Set(),
  queue: List<Posting> = [],
}

const numbers = List.filled_by(63, index => index + 1)

fn members(mask: Mask) -> List<Int> { numbers.filter(number => (mask >> number) % 2 == 1) }

fn Model.pending(self) -> List<Int> {
  numbers.filter(number => @ordinary.has(number) or @queue.any(posting => posting.signal == number))
}

// Makes the request, and returns whether the spec allows this answer to it.
fn Model.allows(edit self, request: Request, answer: Answer) -> Bool {
  match (request, answer) {
    (:post(signal), :done) => _ = @ordinary.add(signal)
    (:post_queued(posting), :accepted) if @queue.size < @cap => @queue.push(posting)
    (:post_queued(_), :full) => return @queue.size == @cap
    (:block(mask), :done) => @blocked.extend(members(mask))
    (:unblock(mask), :done) => @blocked = @blocked.difference(Set.of(members(mask)))
    (:read_pending, :pending(mask)) => return mask % 2 == 0 and members(mask) == @pending()
    (:deliver, :nothing) => return @next() is none
    (:deliver, :delivered(:ordinary(signal))) if @next() == signal =>
      _ = @ordinary.swap_remove(signal)
    (:deliver, :delivered(:queued(posting))) if @next() == posting.signal => {
      oldest =
        @queue.find_where(one => one.signal == posting.signal and one.sender == posting.sender)
      return @queue.remove(oldest else return false) == posting
    }
    else => return false
  }

  true
}

fn Model.next(self) -> Int? { @pending().filter(number => not @blocked.has(number)).min() }

// Tries every order of the calls that are `left`. Returns the latest time such that some order has
// every call that ended before it, or none if an order has them all.
fn stuck_at(model: Model, left: [Call]) -> Int? {
  first_end = try left.map(call => call.ended).min()
  var latest = first_end
  for index, call in left {
    var next = copy model
    if call.began > first_end or not next.allows(call.request, call.answer) { continue }
    latest = max(latest, try stuck_at(next, left[..index] + left[index + 1..]))
  }

  latest
}

fn expect_agreement(cap: Size, history: [Call]) {
  judged = judge.find_unexplained(cap, history).map(found => history[found.position].ended)
  expect judged == stuck_at(Model { cap }, history)
}

type SmallCap = Int where 0 <= it <= 3

test "the judge blames the same call as trying every order does" (
  flaw: Flaw,
  cap: SmallCap,
  seed: Seed,
) {
  run = stress.run(Flawed { flaw }, Setup { threads: 3, cap, calls: :drawn(6), seed })
  for history in run.record.histories { expect_agreement(cap, history) }
}

// Swapping two answers makes histories that are nearly right, and that no sample module gives.
test "the judge and the model agree when two answers are swapped" (cap: SmallCap, seed: Seed) {
  var rng = random.new(seed)
  run = stress.run(Student {}, Setup { threads: 3, cap, calls: :drawn(6), seed })
  for history in run.record.histories {
    var changed = copy history
    (a, b) = (rng.below(history.size), rng.below(history.size))
    changed[a].answer = history[b].answer
    changed[b].answer = history[a].answer
    expect_agreement(cap, changed)
  }
}

// The judge skips orders that can't help, which matters most when many calls overlap.
test "the judge and the model agree on crowded histories, even under the wrong cap" {
  (cap, judged_cap) = each((1, 1), (2, 2), (1, 2), (2, 1), (3, 2))
  for seed in 0..60 {
    run = stress.run(Student {}, Setup { threads: 5, cap, calls: :drawn(2), seed })
    for history in run.record.histories { expect_agreement(judged_cap, history) }
  }
}

// Makes the request, and returns an answer that the spec allows.
fn Model.answer(edit self, request: Request) -> Answer {
  mask = @pending().sum(number => Mask(1) << number)
  var answers: List<Answer> = [:done, :accepted, :full, :nothing, :pending(mask)]
  if @next() is some(signal) and signal < 32 {
    answers.push(:delivered(:ordinary(Ordinary(signal))))
  }

  for posting in @queue { answers.push(:delivered(:queued(posting))) }
  for answer in answers {
    if @allows(request, answer) { return answer }
  }

  panic("every request has an answer")
}

// Draws a history that's explained, of thread 0's signals. Each thread makes its script's calls,
// and each call takes effect at some tick between its beginning and its end.
fn explained_history(edit rng: random.Rng, cap: Size, scripts: [List<Request>]) -> List<Call> {
  var turns = List<Size>()
  for thread, script in scripts { turns.append(List.filled(3 * script.size, thread)) }

  rng.shuffle(edit turns)

  // Sorting some stretches gives one thread many ticks in a row, so that others' calls are long.
  for _ in 0..turns.size / 4 {
    from = rng.below(turns.size)
    turns[from..min(from + rng.below(12), turns.size)].sort()
  }

  var taken = List.filled(scripts.size, 0), answers = List.filled(scripts.size, Answer.done)
  var began = List.filled(scripts.size, 0), model = Model { cap }, history = List<Call>()
  for tick, caller in turns {
    request = scripts[caller][taken[caller] / 3]
    match taken[caller] % 3 {
      0 => began[caller] = tick
      1 => answers[caller] = model.answer(request)
      else => history.push(Call {
        caller,
        request,
        answer: answers[caller],
        began: began[caller],
        ended: tick,
      })
    }

    taken[caller] += 1
  }

  history
}

// Thread 0 is the receiver, and the others only post.
fn drawn_request(edit rng: random.Rng, thread: Size, signal: Ordinary) -> Request {
  match rng.below(if thread == 0 { 16 } else { 6 }) {
    0 => :post_queued(Posting { signal: 40, sender: thread, payload: u8(rng.below(2)) })
    1..=6 => :post(signal)
    7 => :block(bit(signal))
    8 => :unblock(bit(signal))
    9 => :read_pending
    else => :deliver
  }
}

test "the judge and the model agree where postings may have merged and an answer may be wrong" (
  cap: SmallCap,
  seed: Seed,
) {
  var rng = random.new(seed)
  for _ in 0..10 {
    var scripts = List<List<Request>>()
    for thread, length in [7, 4, 2] {
      scripts.push(List.filled_by(length, _ => {
        signal = Ordinary(rng.between(1, 3))
        drawn_request(edit rng, thread, signal)
      }))
    }

    var history = explained_history(edit rng, cap, scripts)
    expect judge.find_unexplained(cap, history) is none

    edit changed = history[rng.below(history.size)]
    changed.answer = match changed.request {
      :deliver => if rng.below(4) == 0 {
        :nothing
      } else {
        :delivered(:ordinary(Ordinary(rng.between(1, 3))))
      }
      :read_pending => :pending(Mask(rng.below(8)) << 1)
      :post_queued(_) => if changed.answer is :full { :accepted } else { :full }
      else => :done
    }

    expect_agreement(cap, history)
  }
}

// An order that's wrongly skipped is seldom the only one, so this takes very many calls.
test "a long history that's explained is never blamed" (senders: UpTo<7>, seed: Seed) {
  var rng = random.new(seed), scripts = List<List<Request>>()
  highest = rng.between(2, 4)
  for thread in 0..=senders {
    scripts.push(List.filled_by(if thread == 0 { 1000 } else { 500 / senders }, _ => {
      signal = Ordinary(rng.between(1, highest))
      drawn_request(edit rng, thread, signal)
    }))
  }

  expect judge.find_unexplained(1, explained_history(edit rng, 1, scripts)) is none
}

// These are too long to try every order of. The signals come highest first or are blocked, so
// that it's only at the end that any call shows which postings merged.
test "a history of all the ordinary signals is judged rightly, in little memory" (
  senders: UpTo<7>,
  blocks: Bool,
  seed: Seed,
) {
  var rng = random.new(seed), scripts = List.filled(1 + senders, List<Request>())
  for round in 0..31 {
    signal = Ordinary(if blocks { 1 + round } else { 31 - round })
    scripts[0].extend([Request.post(signal), Request.deliver])
    if blocks { scripts[0].push(:block(bit(signal))) }
    for thread in 1..=senders {
      for _ in 0..2 {
        scripts[thread].push(drawn_request(edit rng, thread, signal))
      }
    }
  }

  scripts[0].push(:read_pending)
  history = explained_history(edit rng, 2, scripts)
  end = 3 * history.size

  // Nobody has posted signal 63.
  wrong = Call {
    caller: 0,
    request: :read_pending,
    answer: :pending(bit(63)),
    began: end,
    ended: end + 1,
  }

  blamed = tasks.isolated(limits: tasks.Limits { memory: 4 << 20 }, () => {
    (judge.find_unexplained(2, history), judge.find_unexplained(2, history + [wrong])?.position)
  })

  expect blamed.0 is none and blamed.1 == history.size
}

// Has std record and check the calls, in place of the grader's own recorder and judge. Returns
// whether some call on thread 0 has no explanation.
fn has_violation(module: any Subsystem, cap: Size, seed: Seed) -> Bool {
  var rng = random.new(seed)
  scripts = workload.scripts(edit rng, threads: 3, length: 12)
  Memory.reset(3, cap, room: 1000)
  History.reset(3, :nothing)
  Turns.reset(rng, most_idle: 1000, is_timed: true)

  with Recorded = RecordedCalls {} {
    scheduler.run_threads(
      3,
      thread => for action in scripts[thread] {
        if thread != 0 and not action.request.is_posting() { continue }
        Recorded.add(
          concurrency_check.call(
            action.request,
            concurrency_check.Timing { gaps: [1ms] },
            request => {
              subsystem.perform(module, 0, request) catch _ { panic("the run was halted") }
            },
          )
        )
      },
    )

    violation = concurrency_check.find_violation(
      Model { cap },
      concurrency_check.merge([Recorded.all()]),
      (model, call) => {
        model.allows(call.request, call.result else panic("no caller gives up"))
      },
    )
    violation is not none
  }
}

shared port Recorded = RecordedCalls { add, all }

type RecordedCalls { calls: List<concurrency_check.Call<Request, Answer>> = [] }

fn RecordedCalls.add(edit self, take call: concurrency_check.Call<Request, Answer>) {
  @calls.push(call)
}

fn RecordedCalls.all(self) -> List<concurrency_check.Call<Request, Answer>> { @calls }

test "std's checker finds an order for both correct modules" (cap: SmallCap, seed: Seed) {
  expect not has_violation(Reference {}, cap, seed)
  expect not has_violation(Student {}, cap, seed)
}

test "std's checker finds no order for a module that races" {
  flaw = each(Flaw.unlocked_post, Flaw.unlocked_deliver)
  expect any seed in 0..200 { has_violation(Flawed { flaw }, 2, seed) }
}
