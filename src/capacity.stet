// Which runs are too large for the grader itself, and so get no grade.
import runtime
import ./setup { Count, Setup }

// Starting the threads uses the module's CPU time, and millions would use all that it has.
pub const most_threads = 100_000

pub data TooManyThreads { threads: Count }

// The grader hasn't the memory for this run's calls.
pub data TooLarge { setup: Setup }

// A call takes more than this, so no run that would have fitted is refused.
const least_bytes_per_call = 200

pub fn has_room_for_calls(setup: Setup) -> Bool {
  least_calls = match setup.calls {
    :drawn(count) => setup.threads.checked_mul(count)
    // A thread that has none of its own still makes those that drain it.
    :written(lines) => setup.threads.checked_add(lines.size)
  }

  bytes = least_calls?.checked_mul(least_bytes_per_call) else return false
  runtime.reserve(Size.of(bytes) else return false, is_lasting: false) is not none
}
