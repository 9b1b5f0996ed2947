// Runs simulated threads one at a time, in an order that a seed decides.
//
// Each thread is a task, but only the one whose turn it is ever gets past a wait. So the order in
// which the runtime wakes tasks has no effect, and a run can be repeated exactly.
//
// A preemption is a point where another thread may get a turn. There's one before each kernel step,
// and there are others, such as the one after each call. "Step" only ever means a kernel step.
import random
import runtime
import tasks
import ./signals { Thread }

// The judge's work doubles with each call that overlaps on one receiver, so further callers wait
// to begin. Any number of calls may be under way on different receivers.
pub const max_overlap = 8

// The CPU time that this many threads may use without any call returning. The limit on
// preemptions comes first unless they're far apart or the threads are many, and then it could take
// hours.
fn longest_stall(threads: Size) -> Duration { 5s + 1ms * threads }

// How many preemptions pass between readings of the CPU clock, each of which visits every thread.
fn preemptions_per_reading(threads: Size) -> Int { 4 + threads / 16 }

// Something that only so many threads may be inside at once. Each receiver has one of each.
pub type Gate = lock(Thread) | calls(Thread)

table room(gate: Gate) -> Int {
  :lock(_)  => 1
  :calls(_) => max_overlap
}

// What a module did that stops the run.
pub type Fault =
  | deadlock
  | livelock
  | flood
  | no_such_thread(Thread)
  | no_such_slot(Int)
  | not_holding_lock(Thread)
  | kept_lock(Thread)

// Why the threads were stopped. A run that's only repeated for its steps is cut off once it has
// taken them, and that's nobody's fault.
pub type Halt = fault(Fault) | cut_off

// The run has been stopped, and `Turns.halted_by` says why. The private field keeps a student's
// module from making one, which would look like a stop from outside and get no grade.
pub type Halted { seal: () = () }

pub shared port Turns = Schedule {
  reset,
  running,
  halted_by,
  steps_begun,
  is_open,
  start,
  preempt,
  enter,
  leave,
  lock_held,
  progress,
  finish,
  halt,
}

default Turns = Schedule.new(random.new(0), most_idle: 0)

data Crowd { inside: List<Thread> = [], waiting: List<Thread> = [] }

pub type Schedule {
  rng: random.Rng,
  longest_turn: Int,
  // How many preemptions may pass, on all threads together, without any call returning.
  most_idle: Int,
  // Whether those have a limit on their CPU time too.
  is_timed: Bool,
  // The preemptions since a call last returned.
  idle: Int = 0,
  // The CPU clock's first reading during those, in microseconds.
  idle_since: Int = 0,
  // The preemptions until the running thread's turn ends.
  turn_left: Int = 0,
  current: Thread = 0,
  ready: List<Thread> = [],
  // For each thread, whether the first thing that it does when it goes on is a kernel step.
  is_before_step: List<Bool> = [],
  // The kernel steps that threads were let go on to.
  begun: Int = 0,
  threads: Size = 0,
  unfinished: Int = 0,
  crowds: Map<Gate, Crowd> = Map(),
  locks_held: Map<Thread, List<Thread>> = Map(),
  first_halt: Halt? = none,
}

const turn_begun = tasks.Notify.new()

// Short turns find races between neighboring steps. Long ones find those that need a thread to
// stall while another makes several calls.
const turn_limits = [1, 2, 4, 16, 64]

pub fn Schedule.new(take rng: random.Rng, most_idle: Int, is_timed: Bool = true) -> Schedule {
  longest_turn = turn_limits[rng.below(turn_limits.size)]
  Schedule { rng, longest_turn, most_idle, is_timed }
}

// Marks the tasks that are simulated threads. After a panic or a limit has stopped those, the
// runtime runs a module's cleanups in another task, which mustn't change the run any more.
const thread_tag = 1

fn is_over() -> Bool {
  Turns.halted_by() is not none or runtime.source() != thread_tag
}

// Runs `work` on each thread, and returns once all have ended.
pub fn run_threads(count: Size, work: concurrent fn(Thread) fails Halted) {
  if count == 0 { return }
  Turns.start(count)
  tasks.each_index(count, thread => {
    wait_for_turn(thread)
    runtime.with_source(thread_tag, () => work(thread))
    Turns.finish()
  })
}

// Gives the other threads a chance to run. `is_before_step` says that a kernel step comes next.
pub fn preempt(is_before_step: Bool = false) {
  // A limit on CPU time has to be able to tell a long turn from a loop that's never preempted.
  // A halted run doesn't yield, so that the limit also stops a module that catches the halt and
  // loops.
  if is_over() or not tasks.yield_now() { fail Halted {} }
  thread = Turns.running()
  Turns.preempt(is_before_step)
  wait_for_turn(thread)
}

// Waits until the gate has room for the running thread.
pub fn enter(gate: Gate) {
  thread = Turns.running()
  Turns.enter(gate)
  wait_for_turn(thread)
}

pub fn halt(fault: Fault) -> never { halt_for(:fault(fault)) }

pub fn cut_off() -> never { halt_for(:cut_off) }

fn halt_for(reason: Halt) -> never {
  if not is_over() { Turns.halt(reason) }
  fail Halted {}
}

pub fn fail_if_halted() {
  if Turns.halted_by() is not none { fail Halted {} }
}

// The thread that halts the run fails, and that cancels the others' waits.
fn wait_for_turn(thread: Thread) {
  fail_if_halted()
  is_turn = turn_begun.derive(thread).wait_until(forever, () => Turns.running() == thread)
  if not is_turn { fail Halted {} }
}

fn Schedule.reset(edit self, take rng: random.Rng, most_idle: Int, is_timed: Bool) {
  self = Schedule.new(rng, most_idle, is_timed)
}

fn Schedule.running(self) -> Thread uses nothing { @current }

fn Schedule.halted_by(self) -> Halt? uses nothing { @first_halt }

fn Schedule.steps_begun(self) -> Int uses nothing { @begun }

fn Schedule.is_open(self, gate: Gate) -> Bool uses nothing {
  (@crowds.get(gate)?.inside.size else 0) < room(gate)
}

// Returns a receiver whose lock the running thread holds, if there's one.
fn Schedule.lock_held(self) -> Thread? uses nothing { copy (try @locks_held.get(@current)).first() }

fn Schedule.halt(edit self, reason: Halt) { @first_halt = @first_halt else reason }

fn Schedule.start(edit self, count: Size) {
  @ready = List.filled_by(count, thread => thread)
  @is_before_step = List.filled(count, false)
  @threads = count
  @unfinished = count
  @switch()
}

fn Schedule.preempt(edit self, is_before_step: Bool) {
  @idle += 1
  if @idle > @most_idle or (@is_timed and @has_stalled()) { @halt(:fault(:livelock)) }
  if @first_halt is not none { return }

  @is_before_step[@current] = is_before_step
  @turn_left -= 1
  if @turn_left > 0 { return @go_on() }
  @ready.push(@current)
  @switch()
}

fn Schedule.go_on(edit self) {
  if replace(edit @is_before_step[@current], false) { @begun += 1 }
}

fn Schedule.has_stalled(edit self) -> Bool {
  interval = preemptions_per_reading(@threads)
  if @idle % interval != 0 { return false }
  now = runtime.read(:cpu_micros) else return false  // A simulated test has no CPU clock.
  if @idle == interval { @idle_since = now }
  now - @idle_since > longest_stall(@threads).micros()
}

// Notes that a call has returned.
fn Schedule.progress(edit self) { @idle = 0 }

fn Schedule.enter(edit self, gate: Gate) {
  if @is_open(gate) { return @admit(gate, @current) }
  @crowds.get_or_insert(gate, Crowd {}).waiting.push(@current)
  @switch()
}

// Returns false if the running thread isn't inside the gate.
fn Schedule.leave(edit self, gate: Gate) -> Bool {
  edit crowd = @crowds.get(gate) else return false
  _ = crowd.inside.swap_remove(crowd.inside.find(@current) else return false)
  if gate is :lock(receiver) {
    @locks_held.get_or_insert(@current, []).retain(held => held != receiver)
  }

  if not crowd.waiting.is_empty() {
    next = crowd.waiting.swap_remove(@rng.below(crowd.waiting.size))
    @admit(gate, next)
    @ready.push(next)
  }

  true
}

fn Schedule.admit(edit self, gate: Gate, thread: Thread) {
  @crowds.get_or_insert(gate, Crowd {}).inside.push(thread)
  if gate is :lock(receiver) { @locks_held.get_or_insert(thread, []).push(receiver) }
}

fn Schedule.finish(edit self) fails Halted {
  @unfinished -= 1
  if @unfinished > 0 { @switch() }
  if @first_halt is not none { fail Halted {} }
}

// Begins the turn of a thread that's ready. After a halt the running thread stays, to be blamed.
fn Schedule.switch(edit self) {
  if @ready.is_empty() { @halt(:fault(:deadlock)) }
  if @first_halt is not none { return }

  @current = @ready.swap_remove(@rng.below(@ready.size))
  @turn_left = 1 + @rng.below(@longest_turn)
  @go_on()
  turn_begun.derive(@current).wake_all()
}
