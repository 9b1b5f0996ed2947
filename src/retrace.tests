// Tests that repeating a run lists the steps that the module took the first time.
import sim
import ./kernel
import ./misuse { Misbehaving, Misuse, short_patience }
import ./scenario { CallLine }
import ./scheduler { Turns }
import ./signals { Delivery, Mask, Ordinary, Posting, Thread, bit }
import ./steps { Access, Trail, Wanted }
import ./stress { Setup }
import ./subsystem { Subsystem }

const one_delivery = Setup {
  threads: 1,
  cap: 0,
  calls: :written([CallLine { caller: 0, receiver: 0, request: :deliver }]),
  seed: 1,
}

const posting = Posting { signal: 32, sender: 0, payload: 0 }

table steps_before_crash(misuse: Misuse) -> List<Access> {
  :locks_twice                   => [:lock(waits: false), :lock(waits: true)]
  :keeps_lock                    => [:lock(waits: false)]
  :spins or :spins_past_its_halt => List.filled(100, Access.read_pending(0))
  :enqueues_forever              => List.filled(51, Access.enqueue(posting))
  else                           => []
}

test "a crashed run's steps leave out a misuse, and all that follows it" {
  sim.allow_panics(2)  // A run that's out of memory is tried twice, and a spin is repeated.
  misuse = each(Misuse.all.filter(one => one is not :overfills_briefly | :delivers_forever))
  run = stress.run(Misbehaving { misuse }, one_delivery, short_patience)
  expect run.crash is not none

  wanted = Wanted { receiver: 0, run_steps: run.record.steps }
  expect stress.retrace(Misbehaving { misuse }, one_delivery, wanted, short_patience) is some(trail)
    and trail.latest.map(step => step.access) == steps_before_crash(misuse)
}

// What a module itself saw of its steps: each one's thread, the thread that it named, and its
// value.
shared port Diary = Entries { add, all }

type Entries { seen: List<(Thread, Thread, Access)> = [] }

fn Entries.add(edit self, caller: Thread, on: Thread, access: Access) {
  @seen.push((caller, on, access))
}

fn Entries.all(self) -> List<(Thread, Thread, Access)> { @seen }

fn saw(on: Thread, access: Access) { Diary.add(Turns.running(), on, access) }

// It takes every kind of step, mostly without a lock, and not only on its call's receiver.
data Diarist {}

Diarist is Subsystem {
  fn post(self, receiver: Thread, signal: Ordinary) {
    mask = @pending(receiver) ^ bit(signal)
    kernel.set_pending(receiver, mask)
    saw(receiver, :write_pending(mask))
  }

  fn post_queued(self, receiver: Thread, posted: Posting) -> Bool {
    saw(receiver, :read_queue_size(kernel.queue_size(receiver)))
    kernel.enqueue(0, posted)
    saw(0, :enqueue(posted))
    true
  }

  fn block(self, thread: Thread, mask: Mask) {
    kernel.set_blocked(thread, mask)
    saw(thread, :write_blocked(mask))
  }

  fn unblock(self, _thread: Thread, _mask: Mask) { saw(0, :read_blocked(kernel.blocked(0))) }

  fn deliver(self, _thread: Thread) -> Delivery? {
    kernel.lock(0)
    size = kernel.queue(0).size
    saw(0, :read_queue(size))
    if size > 0 { saw(0, :dequeue(kernel.dequeue(0, size / 2))) }
    kernel.unlock(0)
    saw(0, :unlock)
    none
  }

  fn pending(self, thread: Thread) -> Mask {
    mask = kernel.pending(thread)
    saw(thread, :read_pending(mask))
    mask
  }
}

type Few = Int where 1 <= it <= 4

// A run of this size takes fewer than 200 steps.
fn small(threads: Few, seed: stress.Seed) -> Setup {
  Setup { threads, cap: 2, calls: :drawn(8), seed }
}

fn every_step_of(run: stress.Run) -> Wanted {
  calls = run.record.histories.flat_map(history => history.map(call => call.began))
  Wanted { receiver: none, others: Set.of(calls), run_steps: run.record.steps }
}

fn retraced(setup: Setup, wanted: Wanted) -> Trail {
  stress.retrace(Diarist {}, setup, wanted) else panic("nothing stops the repeat")
}

test "the steps are what the module saw in the first run, in that order" (
  threads: Few,
  seed: stress.Seed,
) with Diary = Entries {} {
  run = stress.run(Diarist {}, small(threads, seed))
  seen = Diary.all()
  listed = retraced(small(threads, seed), every_step_of(run)).latest

  // A module can't see its own `lock` until it's granted.
  expect listed
      .filter(step => step.access is not :lock(_))
      .map(step => (step.caller, step.on, step.access))
    == seen

  var asking = 0
  for step in listed {
    if step.access is :lock(waits) {
      expect waits == (asking > 0)
      asking += 1
    }

    if step.access is :unlock { asking -= 1 }
    expect asking >= 0
    expect run.record.histories.any(history => {
      history.any(call => call.began == step.began and call.caller == step.caller)
    })
  }

  expect asking == 0
}

test "a repeat ends at the first run's last step, wherever a limit on time put that" (
  threads: Few,
  seed: stress.Seed,
  stop: u8,
) with Diary = Entries {} {
  setup = small(threads, seed)
  whole = every_step_of(stress.run(Diarist {}, setup))
  run_steps = Int(stop) % whole.run_steps
  expect retraced(setup, Wanted { ..whole, run_steps }).latest
    == retraced(setup, whole).latest[..run_steps]
}

test "a repeat that's stopped from outside lists nothing" with Diary = Entries {} {
  setup = small(3, seed: 1)
  whole = every_step_of(stress.run(Diarist {}, setup))
  _ = retraced(setup, whole)
  simulate(replay: "task_panic(History.begin, {each(1, 10)})", () => {
    expect stress.retrace(Diarist {}, setup, whole) is none
  })
}
