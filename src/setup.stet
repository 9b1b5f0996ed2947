// Describes a run.
import random
import ./scenario { CallLine }
import ./workload { Action }

pub type Count = Size where it >= 1
pub type Seed = Int where it >= 0

// The calls that the threads make, before the last ones that drain them.
pub type Calls =
  | drawn(Count)             // Each thread makes this many, which the seed decides.
  | written(List<CallLine>)  // Each makes its own of these, in order. They name no missing thread.

// All that decides a run.
pub data Setup { threads: Count, cap: Size, calls: Calls, seed: Seed }

// Counts all threads' calls, but not those that drain them.
pub fn Setup.call_count(self) -> Size {
  match @calls {
    :drawn(count) => @threads * count
    :written(lines) => lines.size
  }
}

// Writes out the run's calls, thread by thread.
pub fn Setup.call_lines(self) -> List<CallLine> { scenario.lines_of(@prepare().0) }

// Returns each thread's calls, and the random numbers for their schedule.
pub fn Setup.prepare(self) -> (List<List<Action>>, random.Rng) {
  // The cap and the thread count are mixed in, so that one seed doesn't try one workload on all.
  var rng = random.stream(random.stream(@seed, @threads).next(), @cap)
  scripts = match @calls {
    :drawn(count) => workload.scripts(edit rng, @threads, count)
    :written(lines) => scenario.scripts(@threads, lines)
  }

  (scripts, rng)
}
