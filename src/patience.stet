// The limits that a module runs under.
import ./setup { Setup }

// When a module counts as running away. Each is far beyond what any working call needs.
pub data Patience {
  // For each thread, the preemptions that may pass without any call returning.
  preemptions: Size = 100_000,
  // The CPU time that a module may use between two preemptions.
  cpu: Duration = 2s,
  // The bytes that a module may hold, on top of what the run's size calls for.
  memory: Size = 64 << 20,
  // The postings that the queues may hold between them, on top of one for each call.
  postings: Size = 100_000,
}

// A thread's stack counts against the limit too, and so do copies of a queue, which grow with the
// number of calls.
pub fn Patience.memory_limit(self, setup: Setup) -> Size {
  @memory + setup.threads * (32 << 10) + setup.call_count() * (1 << 10)
}
