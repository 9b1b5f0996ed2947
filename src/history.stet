// Records the calls of a run as they begin and end, and any of their kernel steps that are wanted.
import ./calls { Answer, Call, Request }
import ./signals { Thread }
import ./steps { Access, Step, Trail, Watch }

pub shared port History = Recorder {
  reset,
  begin,
  end,
  note_overflow,
  is_watching,
  note_step,
  now,
  steps_finished,
  record,
  trail,
}

default History = Recorder.new(threads: 0)

// A call that's under way.
pub data OpenCall { caller: Thread, receiver: Thread, request: Request, began: Int }

// `call` took the queue of thread `queue` over its cap.
pub data Overflow { call: OpenCall, queue: Thread }

pub data Record {
  // Each receiver's calls, in the order in which they ended.
  histories: List<List<Call>>,
  // Each thread's call, if it's in one.
  open: List<OpenCall?>,
  // The first one, if there were any.
  overflow: Overflow? = none,
}

pub type Recorder {
  so_far: Record,
  clock: Int = 0,
  watch: Watch = :nothing,
  // The kernel steps that were finished while it was watching.
  finished: Int = 0,
  listed: Trail = Trail.new(),
}

fn Recorder.new(threads: Size) -> Recorder {
  Recorder {
    so_far: Record { histories: List.filled(threads, []), open: List.filled(threads, none) },
  }
}

fn Recorder.reset(edit self, threads: Size, take watch: Watch) {
  self = Recorder.new(threads)
  @watch = watch
}

fn Recorder.record(self) -> Record uses nothing { @so_far }

fn Recorder.begin(edit self, caller: Thread, receiver: Thread, request: Request) {
  @clock += 1
  @so_far.open[caller] = OpenCall { caller, receiver, request, began: @clock }
}

fn Recorder.end(edit self, caller: Thread, answer: Answer) {
  @clock += 1
  open = @so_far.open[caller].take() else panic("a call begins before it ends")
  call = Call { caller, request: open.request, answer, began: open.began, ended: @clock }
  @so_far.histories[open.receiver].push(call)
}

fn Recorder.note_overflow(edit self, caller: Thread, queue: Thread) {
  call = @so_far.open[caller] else panic("a module only runs inside a call")
  if @so_far.overflow is none { @so_far.overflow = Overflow { call, queue } }
}

fn Recorder.is_watching(self) -> Bool uses nothing { @watch is not :nothing }

// Notes a step that's finished. Returns true if steps are wanted, and their cutoff is reached.
fn Recorder.note_step(edit self, caller: Thread, on: Thread, access: Access) -> Bool {
  @finished += 1
  :list(wanted) = @watch else return false
  call = @so_far.open[caller] else panic("a module only runs inside a call")
  if wanted.has(call.receiver, call.began, now: @clock) {
    @listed.add(Step { began: call.began, caller, on, access })
  }

  wanted.cutoff.is_reached(@finished, now: @clock)
}

fn Recorder.now(self) -> Int uses nothing { @clock }

fn Recorder.steps_finished(self) -> Int? uses nothing {
  if @is_watching() { @finished } else { none }
}

fn Recorder.trail(self) -> Trail uses nothing { @listed }
