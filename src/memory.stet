// The simulated kernel's memory: a control block for each thread.
//
// Nothing here is a point of preemption, so modules reach it through src/kernel.stet. A panic in
// these methods would end the grader, so callers check a thread's number first.
import ./signals { Mask, Posting, Thread }

pub shared port Memory = ControlBlocks {
  reset,
  cap,
  thread_count,
  pending,
  set_pending,
  blocked,
  set_blocked,
  queue,
  queue_size,
  has_room,
  enqueue,
  dequeue,
}

default Memory = ControlBlocks.new(threads: 0, cap: 0, room: 0)

data ControlBlock { pending: Mask = 0, blocked: Mask = 0, queue: List<Posting> = [] }

// `room` is how many more postings fit, in all the queues together. The runtime's limit on a run's
// memory doesn't count them, since they're in a shared value.
pub type ControlBlocks { queue_cap: Size, room: Int, blocks: List<ControlBlock> }

pub fn ControlBlocks.new(threads: Size, cap: Size, room: Size) -> ControlBlocks {
  ControlBlocks { queue_cap: cap, room, blocks: List.filled(threads, ControlBlock {}) }
}

fn ControlBlocks.reset(edit self, threads: Size, cap: Size, room: Size) {
  self = ControlBlocks.new(threads, cap, room)
}

fn ControlBlocks.cap(self) -> Size uses nothing { @queue_cap }

fn ControlBlocks.thread_count(self) -> Size uses nothing { @blocks.size }

fn ControlBlocks.pending(self, thread: Thread) -> Mask uses nothing { @blocks[thread].pending }

fn ControlBlocks.set_pending(edit self, thread: Thread, mask: Mask) {
  @blocks[thread].pending = mask
}

fn ControlBlocks.blocked(self, thread: Thread) -> Mask uses nothing { @blocks[thread].blocked }

fn ControlBlocks.set_blocked(edit self, thread: Thread, mask: Mask) {
  @blocks[thread].blocked = mask
}

fn ControlBlocks.queue(self, thread: Thread) -> List<Posting> uses nothing { @blocks[thread].queue }

fn ControlBlocks.queue_size(self, thread: Thread) -> Size uses nothing {
  @blocks[thread].queue.size
}

fn ControlBlocks.has_room(self) -> Bool uses nothing { @room > 0 }

// Keeping to the cap is the module's job, so this doesn't look at it.
fn ControlBlocks.enqueue(edit self, thread: Thread, posting: Posting) {
  @blocks[thread].queue.push(posting)
  @room -= 1
}

fn ControlBlocks.dequeue(edit self, thread: Thread, slot: Int) -> Posting? {
  edit queue = @blocks[thread].queue
  if not (0 <= slot < queue.size) { return none }
  @room += 1
  queue.remove(slot)
}
