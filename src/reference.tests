import random
import sim
import ./calls { Request }
import ./memory { ControlBlocks }
import ./scheduler { Schedule, Turns }
import ./signals { has }

const threads = 4

// What the callers have seen of thread 0's signals: each is counted from the return of its posting
// to the return of its delivery.
shared port Seen = Undelivered { note, count }

type Undelivered { counts: [Int; 64] = [0; 64] }

fn Undelivered.count(self, signal: Signal) -> Int uses nothing { @counts[signal] }

fn Undelivered.note(edit self, request: Request, answer: calls.Answer) {
  match (request, answer) {
    (:post(signal), _) => @counts[signal] = 1
    (:post_queued(posting), :accepted) => @counts[posting.signal] += 1
    (_, :delivered(delivery)) => @counts[delivery.signal()] -= 1
    else => {}
  }
}

fn queue_is_sound() -> Bool {
  queue = Memory.queue(0)
  queue.size <= Memory.cap() and every signal in 32..64 {
    has(Memory.pending(0), signal) == queue.any(posting => posting.signal == signal)
  }
}

fn memory_matches_what_was_seen() -> Bool {
  every signal in 1..64 { has(Memory.pending(0), signal) == (Seen.count(signal) > 0) }
    and Memory.queue_size(0) == Seen.count(32) + Seen.count(63)
}

fn random_request(edit rng: random.Rng, thread: Thread) -> Request {
  if thread == 0 {
    mask = rng.next() & signals.every_signal
    return [Request.block(mask), :unblock(mask), :deliver, :deliver, :deliver][rng.below(5)]
  }

  match rng.below(4) {
    0 => :post(1)
    1 => :post(31)
    2 => :post_queued(Posting { signal: 32, sender: thread, payload: 0 })
    else => :post_queued(Posting { signal: 63, sender: thread, payload: 0 })
  }
}

test "at every step, the pending mask is exact and the queue is within its cap" {
  seed = each(0..4)
  with Memory = ControlBlocks.new(threads, cap: each(0, 1, 3), room: 1000),
      Turns = Schedule.new(random.new(seed), most_idle: 1000),
      Seen = Undelivered {} {
    simulate(() => always(queue_is_sound, () => scheduler.run_threads(threads, thread => {
      var rng = random.stream(seed, thread)
      for _ in 0..12 {
        request = random_request(edit rng, thread)
        Seen.note(request, subsystem.perform(Reference {}, 0, request))

        // No other thread runs between a call's step and here, so this sees every change.
        expect memory_matches_what_was_seen()
      }
    })))
  }
}
