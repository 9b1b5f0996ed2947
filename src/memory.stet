// The simulated kernel's memory: a control block for each thread.
//
// Nothing here is a point of preemption, so modules reach it through src/kernel.stet. A panic in
// these methods would end the grader, so callers check a thread's number first.
import ./signals { Mask, Posting, Thread }

pub shared port Memory = ControlBlocks {
  reset,
  cap,
  thread_count,
  pending,
  set_pending,
  blocked,
  set_blocked,
  queue,
  queue_size,
  enqueue,
  dequeue,
}

default Memory = ControlBlocks.new(threads: 0, cap: 0)

data ControlBlock { pending: Mask = 0, blocked: Mask = 0, queue: List<Posting> = [] }

pub type ControlBlocks { queue_cap: Size, blocks: List<ControlBlock> }

pub fn ControlBlocks.new(threads: Size, cap: Size) -> ControlBlocks {
  ControlBlocks { queue_cap: cap, blocks: List.filled(threads, ControlBlock {}) }
}

fn ControlBlocks.reset(edit self, threads: Size, cap: Size) {
  self = ControlBlocks.new(threads, cap)
}

fn ControlBlocks.cap(self) -> Size uses nothing { @queue_cap }

fn ControlBlocks.thread_count(self) -> Size uses nothing { @blocks.size }

fn ControlBlocks.pending(self, thread: Thread) -> Mask uses nothing { @blocks[thread].pending }

fn ControlBlocks.set_pending(edit self, thread: Thread, mask: Mask) {
  @blocks[thread].pending = mask
}

fn ControlBlocks.blocked(self, thread: Thread) -> Mask uses nothing { @blocks[thread].blocked }

fn ControlBlocks.set_blocked(edit self, thread: Thread, mask: Mask) {
  @blocks[thread].blocked = mask
}

fn ControlBlocks.queue(self, thread: Thread) -> List<Posting> uses nothing { @blocks[thread].queue }

fn ControlBlocks.queue_size(self, thread: Thread) -> Size uses nothing {
  @blocks[thread].queue.size
}

// Keeping to the cap is the module's job, so this doesn't look at it.
fn ControlBlocks.enqueue(edit self, thread: Thread, posting: Posting) {
  @blocks[thread].queue.push(posting)
}

fn ControlBlocks.dequeue(edit self, thread: Thread, slot: Int) -> Posting? {
  edit queue = @blocks[thread].queue
  if 0 <= slot < queue.size { queue.remove(slot) } else { none }
}
