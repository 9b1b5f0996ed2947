// Tests that repeating a run lists the steps that the module took the first time.
import sim
import ./cutoff { Cutoff, StepCounts }
import ./helpers { Quirky, UpTo }
import ./kernel
import ./misuse { Misuse, short_patience }
import ./report
import ./scenario { CallLine }
import ./scheduler { Turns }
import ./setup { Seed }
import ./signals { Delivery, Mask, Ordinary, Posting, Thread, bit }
import ./steps { Access, Step }
import ./stress
import ./student { Student }
import ./verdict

const one_delivery = Setup {
  threads: 1,
  cap: 0,
  calls: :written([CallLine { caller: 0, receiver: 0, request: :deliver }]),
  seed: 1,
}

const posting = Posting { signal: 32, sender: 0, payload: 0 }

table steps_before_crash(misuse: Misuse) -> List<Access> {
  :locks_twice                   => [:lock(waits: false), :lock(waits: true)]
  :keeps_lock                    => [:lock(waits: false)]
  :spins or :spins_past_its_halt => List.filled(100, Access.read_pending(0))
  :enqueues_forever              => List.filled(51, Access.enqueue(posting))
  else                           => []
}

test "a crashed run's steps leave out a misuse, and all that follows it" {
  sim.allow_panics(2)  // A run that's out of memory is tried twice, and a spin is repeated.
  misuse = each(Misuse.all.filter(one => one is not :overfills_briefly | :delivers_forever))
  run = stress.run(Quirky(misuse), one_delivery, short_patience)
  expect run.crash is not none

  wanted = Wanted { receiver: 0, cutoff: Cutoff { run: run.steps } }
  expect retrace(Quirky(misuse), one_delivery, wanted, short_patience) is some(trail)
    and trail.latest.map(step => step.access) == steps_before_crash(misuse)
}

// It fills the queue, and then keeps copies of it until one of those is too much.
data Copier {}

Copier is Subsystem {
  fn post(self, _receiver: Thread, _signal: Ordinary) {}

  fn post_queued(self, _receiver: Thread, _posting: Posting) -> Bool { false }

  fn block(self, _thread: Thread, _mask: Mask) {}

  fn unblock(self, _thread: Thread, _mask: Mask) {}

  fn pending(self, _thread: Thread) -> Mask { 0 }

  fn deliver(self, thread: Thread) -> Delivery? {
    var copies = List<List<Posting>>()
    copies.reserve(1000)
    for _ in 0..2000 { kernel.enqueue(thread, posting) }
    loop {
      copies.push(kernel.queue(thread))
      saw(thread, :read_queue(copies[0].size))
    }
  }
}

test "a step that a lack of memory cut short isn't counted" with Diary = Entries {} {
  sim.allow_panics(2)  // A run that's out of memory is tried twice.
  run = stress.run(Copier {}, one_delivery, Patience { memory: 1 << 20 })
  expect run.crash?.cause is some(:out_of_memory)
  expect run.steps.last_step() == 2000 + Diary.all().size / 2
}

// What a module itself saw of its steps, each with the calls that had returned by then.
shared port Diary = Entries { add, all }

data Entry { step: Step, returned: Int }

type Entries { seen: List<Entry> = [] }

fn Entries.add(edit self, entry: Entry) { @seen.push(entry) }

fn Entries.all(self) -> List<Entry> { @seen }

fn saw(on: Thread, access: Access) {
  (record, caller) = (History.record(), Turns.running())
  call = record.open[caller] else panic("a module only runs inside a call")
  returned = record.histories.sum(history => history.size)
  Diary.add(Entry { step: Step { began: call.began, caller, on, access }, returned })
}

// It takes every kind of step, mostly without a lock, and not only on its call's receiver. It
// may misuse the kernel, in the first reading of a mask after so many steps.
data Diarist { misuses_at: Int? = none }

Diarist is Subsystem {
  fn post(self, receiver: Thread, signal: Ordinary) {
    mask = @pending(receiver) ^ bit(signal)
    kernel.set_pending(receiver, mask)
    saw(receiver, :write_pending(mask))
  }

  fn post_queued(self, receiver: Thread, posted: Posting) -> Bool {
    saw(receiver, :read_queue_size(kernel.queue_size(receiver)))
    kernel.enqueue(0, posted)
    saw(0, :enqueue(posted))
    true
  }

  fn block(self, thread: Thread, mask: Mask) {
    kernel.set_blocked(thread, mask)
    saw(thread, :write_blocked(mask))
  }

  fn unblock(self, _thread: Thread, _mask: Mask) { saw(0, :read_blocked(kernel.blocked(0))) }

  fn deliver(self, _thread: Thread) -> Delivery? {
    kernel.lock(0)
    size = kernel.queue(0).size
    saw(0, :read_queue(size))
    if size > 0 { saw(0, :dequeue(kernel.dequeue(0, size / 2))) }
    kernel.unlock(0)
    saw(0, :unlock)
    none
  }

  fn pending(self, thread: Thread) -> Mask {
    if @misuses_at is some(count) and Turns.steps_begun() >= count { _ = kernel.pending(99) }
    mask = kernel.pending(thread)
    saw(thread, :read_pending(mask))
    mask
  }
}

// A run of this size takes fewer than 200 steps.
fn small(threads: UpTo<4>, seed: Seed) -> Setup {
  Setup { threads, cap: 2, calls: :drawn(8), seed }
}

fn every_step_of(run: stress.Run) -> Wanted {
  calls = run.record.histories.flat_map(history => history.map(call => call.began))
  Wanted { receiver: none, others: Set.of(calls), cutoff: Cutoff { run: run.steps } }
}

// A module can't see its own `lock` until it's granted.
fn without_locks(listed: [Step]) -> List<Step> {
  listed.filter(step => step.access is not :lock(_))
}

fn retraced(setup: Setup, wanted: Wanted) -> Trail {
  retrace(Diarist {}, setup, wanted) else panic("nothing stops the repeat")
}

test "the steps are what the module saw in the first run, in that order" (
  threads: UpTo<4>,
  seed: Seed,
) with Diary = Entries {} {
  run = stress.run(Diarist {}, small(threads, seed))
  seen = Diary.all()
  listed = retraced(small(threads, seed), every_step_of(run)).latest

  expect without_locks(listed) == seen.map(entry => entry.step)

  var asking = 0
  for step in listed {
    if step.access is :lock(waits) {
      expect waits == (asking > 0)
      asking += 1
    }

    if step.access is :unlock { asking -= 1 }
    expect asking >= 0
    expect run.record.histories.any(history => {
      history.any(call => call.began == step.began and call.caller == step.caller)
    })
  }

  expect asking == 0
}

test "a repeat ends at the first run's last step, wherever a limit on time put that" (
  threads: UpTo<4>,
  seed: Seed,
  stop: u8,
) with Diary = Entries {} {
  setup = small(threads, seed)
  whole = every_step_of(stress.run(Diarist {}, setup))
  begun = Int(stop) % whole.cutoff.run.begun
  expect retraced(setup, Wanted { ..whole, cutoff: Cutoff { run: StepCounts { begun } } }).latest
    == retraced(setup, whole).latest[..begun]
}

test "a repeat that's stopped from outside lists nothing" with Diary = Entries {} {
  setup = small(3, seed: 1)
  whole = every_step_of(stress.run(Diarist {}, setup))
  _ = retraced(setup, whole)
  simulate(replay: "task_panic(History.begin, {each(1, 10)})", () => {
    expect retrace(Diarist {}, setup, whole) is none
  })
}

// Reads a report as a student would. Returns when each call that it shows began, and when the
// marked one ended.
fn calls_shown(text: Str) -> (Set<Int>, Int?) {
  var shown = Set<Int>(), marked_end: Int? = none
  for line in text.lines() {
    match line.words().list() {
      [">", began, ended, ..] => {
        shown.add(number_in(began))
        marked_end = number_in(ended)
      }
      ["thread", _, "since", began, ..] => shown.add(number_in(began))
      [began, ..] if began.to_int() is some(tick) => shown.add(tick)
      else => {}
    }
  }

  (shown, marked_end)
}

fn number_in(word: Str) -> Int { word.trim_suffix(":").to_int() else panic("it isn't a tick") }

test "a report's steps are those of the calls that it shows, until the marked one ends" (
  threads: UpTo<4>,
  seed: Seed,
  misuses_at: u8?,
) with Diary = Entries {} {
  module = Diarist { misuses_at: misuses_at.map(count => Int(count)) }
  setup = Setup { threads: 2 * threads, cap: 2, calls: :drawn(15), seed }
  run = stress.run(module, setup)
  seen = Diary.all()
  problem = verdict.find_problem(setup.cap, run) else return
  found = report.failure(setup, run, problem)

  (shown, marked_end) = calls_shown(found.text())
  ends = run.record.histories.flat_map(history => history.map(call => call.ended)).sorted()
  returned_before_mark = marked_end.map(tick => ends.count(other => other < tick)) else ends.size
  expected = seen
    .filter(entry => shown.has(entry.step.began) and entry.returned <= returned_before_mark)
    .map(entry => entry.step)

  trail = retrace(module, setup, found.wanted) else panic("nothing stops the repeat")
  listed = without_locks(trail.latest)
  expect trail.latest.all(step => shown.has(step.began))
  expect listed == if trail.is_cut { expected.last_items(listed.size) } else { expected[..] }
  expect not trail.is_cut or trail.latest.size == 200
}

test "watching a run doesn't change it, and finds as many steps as the scheduler counted" (
  threads: UpTo<4>,
  seed: Seed,
) {
  run = stress.run(Student {}, small(threads, seed))
  endless = Wanted { receiver: none, cutoff: Cutoff { run: StepCounts { begun: 1 << 40 } } }
  _ = retrace(Student {}, small(threads, seed), endless)

  expect History.record() == run.record
  expect History.steps_finished() == run.steps.begun
}
