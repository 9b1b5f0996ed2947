import sim
import ./helpers { UpTo }
import ./memory { Memory }
import ./patience { Patience }
import ./scheduler { Turns }
import ./setup { Seed, Setup }
import ./stress
import ./verdict

type SmallCap = Int where 0 <= it <= 5

test "the worked solution passes" (threads: UpTo<12>, cap: SmallCap, seed: Seed) {
  run = stress.run(Student {}, Setup { threads, cap, calls: :drawn(20), seed })
  expect verdict.find_problem(cap, run) is none
}

// The mask may lag behind the queue while a thread holds the lock, but the cap always holds.
fn queue_is_sound(thread: Thread) -> Bool {
  queue = Memory.queue(thread)
  if queue.size > Memory.cap() { return false }

  not Turns.is_open(:lock(thread)) or every signal in 32..64 {
    signals.has(Memory.pending(thread), signal) == queue.any(posting => posting.signal == signal)
  }
}

fn queues_are_sound() -> Bool {
  every thread in 0..Memory.thread_count() { queue_is_sound(thread) }
}

test "at every step, each queue is within its cap, and matches its mask unless it's locked" {
  setup = Setup { threads: 3, cap: each(1, 2), calls: :drawn(12), seed: each(0..8) }
  run = always(queues_are_sound, () => stress.run(Student {}, setup))
  expect run.crash is none
}

test "the worked solution needs no room in the queues beyond what was posted" (
  threads: UpTo<12>,
  seed: Seed,
) {
  setup = Setup { threads, cap: 1000, calls: :drawn(20), seed }
  expect stress.run(Student {}, setup, Patience { postings: 0 }).crash is none
}
