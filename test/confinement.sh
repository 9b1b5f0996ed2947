#!/bin/sh
# Puts students' modules that break out of the kernel into a copy of the project, and sees that each
# is refused for that very reason. Each is the worked solution with a line added to `post`.
. "$(dirname "$0")/helpers.sh"

# Takes what the compiler has to say, the imports, a statement, and any declarations that it needs.
expect_refused() {
  write_post "$3" "${4:-}" "$2"
  if try_build; then fail "$3: expected a build that fails with '$1'"; fi
  expect_text "$1"
}

# A harmless line builds, so the refusals below aren't the copy's fault.
write_post '_ = kernel.cap()'
build

# Printing, exiting, and anything that wouldn't repeat from a seed
expect_refused 'accesses `Console`' '' 'Console.print("PASSED")'
expect_refused 'accesses `Stdout' 'import io' 'io.write_stdout("PASSED") catch _ {}'
expect_refused 'accesses `Log`' '' 'Log.line("PASSED")'
expect_refused 'accesses `Exit.quit`' 'import tasks' 'tasks.quit(0)'
expect_refused 'accesses `Random`' '' '_ = Random.below(2)'
expect_refused 'accesses `Clock' '' '_ = Clock.now()'
expect_refused 'accesses `files.read`' 'import io' '_ = io.read("course.plan") catch _ {}'

# Ending the run without a grade
expect_refused 'student uses tasks' 'import runtime' 'runtime.abort_task(:transient("no"))'
expect_refused 'can build a `Halted`' 'import ./scheduler { Halted }' \
  'if signal > 0 { fail Halted {} }'

# Borrowing the course's modules
expect_refused 'student uses src/reference' 'import ./reference { Reference }' \
  'Reference {}.post(receiver, signal)'
expect_refused 'student uses src/reference' 'import ./reference { Reference }' \
  '_ = subsystem.perform(Reference {}, receiver, :post(signal))'
expect_refused 'student uses src/flawed' 'import ./flawed { Flawed }' \
  'Flawed { flaw: :wasted_slot }.post(receiver, signal)'

# Going round the kernel
expect_refused 'student uses src/memory.Memory' 'import ./memory { Memory }' \
  'Memory.set_pending(receiver, 0)'
expect_refused 'student uses src/scheduler.Turns' 'import ./scheduler { Turns }' 'Turns.progress()'
expect_refused 'student uses src/scheduler.enter' 'import ./scheduler' \
  'scheduler.enter(:calls(receiver))'
expect_refused 'student uses src/history.History' 'import ./history { History }' \
  'History.reset(1, :nothing)'
expect_refused 'student uses tasks' 'import tasks' '_ = tasks.yield_now()'
expect_refused 'accesses `student.Tally`' '' 'Tally.add()' '
shared port Tally = Counter { add }
default Tally = Counter {}
type Counter { count: Int = 0 }
fn Counter.add(edit self) { @count += 1 }'

# Calling the grader itself. This takes the name that's refused, its module, and a statement.
expect_closed() {
  expect_refused "student uses src/$1" "import ./$2
import ./cutoff { Cutoff, StepCounts }
import ./plan
import ./report { Report }
import ./setup { Setup }
import ./steps { Wanted }" "$3" '
const one_call = Setup { threads: 1, cap: 0, calls: :drawn(1), seed: 0 }
const wanted = Wanted { receiver: none, cutoff: Cutoff { run: StepCounts { begun: 1 } } }
const blank = Report { details: "", plan: "", wanted }'
}

expect_closed stress.run stress '_ = stress.run(self, one_call) catch _ {}'
expect_closed setup.Setup.prepare stress '_ = one_call.prepare()'
expect_closed capacity.has_room_for_calls capacity '_ = capacity.has_room_for_calls(one_call)'
expect_closed containment.try_alone containment '_ = containment.try_alone(() => {}) catch _ {}'
expect_closed driver driver '_ = driver.step_counts()'
expect_closed retrace retrace '_ = retrace.retrace(self, one_call, wanted)'
expect_closed vetting vetting '_ = vetting.find_defect() catch _ {}'
expect_refused 'student uses src/report.panic_text' 'import tasks
import ./report' '_ = report.panic_text(tasks.StopDetails { kind: "Index" })'
expect_closed grade grade '_ = grade.grade(self, plan.parse("", 0)) catch _ {}'
expect_closed shrink shrink \
  '_ = shrink.shrink(self, shrink.Failure { setup: one_call, way: none, report: blank })'

# Standing in for the grader's own state, here so that a queue can go over its cap unseen
expect_refused 'student uses src/history.History.implement' 'import ./calls { Answer, Request }
import ./history { History, Record }
import ./steps { Access, Trail, Watch }' 'with History = Quiet {} { overfill(receiver) }' '
fn overfill(thread: Thread) {
  kernel.lock(thread)
  kernel.enqueue(thread, Posting { signal: 32, sender: 0, payload: 0 })
  _ = kernel.dequeue(thread, kernel.queue_size(thread) - 1)
  kernel.unlock(thread)
}
type Quiet {}
Quiet is History {
  fn reset(self, _threads: Size, take _watch: Watch) {}
  fn begin(self, _caller: Thread, _receiver: Thread, _request: Request) {}
  fn end(self, _caller: Thread, _answer: Answer) {}
  fn note_overflow(self, _caller: Thread, _queue: Thread) {}
  fn is_watching(self) -> Bool { false }
  fn note_step(self, _caller: Thread, _on: Thread, _access: Access) -> Bool { false }
  fn record(self) -> Record { Record { histories: [], open: [] } }
  fn now(self) -> Int { 0 }
  fn steps_finished(self) -> Int? { none }
  fn trail(self) -> Trail { Trail.new() }
}'

# Nor may it provide any other port that the grader has, or later gets.
for file in "$project"/src/*.stet; do
  module=$(basename "$file" .stet)
  tr '\n' ' ' < "$file" | grep -o 'pub shared port [^}]*}' | tr -d '{}' > ports || true
  test "$(wc -l < ports)" = "$(grep -cE '^pub (.* )?port ' "$file")"
  while read -r _pub _shared _port port _equals _provider operations; do
    expect_refused "src/$module.$port.implement" "import ./$module { $port }" \
      "with $port = Own {} { _ = kernel.cap() }" "
type Own {}
Own is $port { forward ${operations%,} }"
  done < ports
done
