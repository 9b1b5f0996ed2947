#!/bin/sh
# Puts students' modules that break out of the kernel into a copy of the project, and sees that each
# is stopped for that very reason. Each is the worked solution with a line added to `post`.
set -eu

project=$(dirname "$0")/..
cp -R "$project/package.stet" "$project/src" .

# Takes an import, a statement, and any declarations that it needs.
write_module() {
  {
    echo "$1"
    STATEMENT=$2 awk '{ print } /fn post\(/ { print "    " ENVIRON["STATEMENT"] }' \
      "$project/src/student.stet"
    echo "${3:-}"
  } > src/student.stet
  grep -qF -- "$2" src/student.stet
}

# Takes what the compiler has to say, and then the module.
expect_refused() {
  reason=$1
  shift
  write_module "$@"
  if stet build --dev > out 2>&1 || ! grep -qF -- "$reason" out; then
    echo "$2: expected a build that fails with '$reason', but got: $(cat out)"
    exit 1
  fi
}

# A harmless line builds, so the refusals below aren't the copy's fault.
write_module '' '_ = kernel.cap()'
stet build --dev > out 2>&1 || { cat out; exit 1; }

# Printing, exiting, and anything that wouldn't repeat from a seed
expect_refused 'accesses `Console`' '' 'Console.print("PASSED")'
expect_refused 'accesses `Stdout' 'import io' 'io.write_stdout("PASSED") catch _ {}'
expect_refused 'accesses `Log`' '' 'Log.line("PASSED")'
expect_refused 'accesses `Exit.quit`' 'import tasks' 'tasks.quit(0)'
expect_refused 'accesses `Random`' '' '_ = Random.below(2)'
expect_refused 'accesses `Clock' '' '_ = Clock.now()'
expect_refused 'accesses `files.read`' 'import io' '_ = io.read("course.plan") catch _ {}'

# Ending the run without a grade
expect_refused 'student uses tasks' 'import runtime' 'runtime.abort_task(:transient("no"))'
expect_refused 'can build a `Halted`' 'import ./scheduler { Halted }' \
  'if signal > 0 { fail Halted {} }'

# Borrowing the course's modules
expect_refused 'student uses src/reference' 'import ./reference { Reference }' \
  'Reference {}.post(receiver, signal)'
expect_refused 'student uses src/reference' 'import ./reference { Reference }' \
  '_ = subsystem.perform(Reference {}, receiver, :post(signal))'
expect_refused 'student uses src/flawed' 'import ./flawed { Flawed }' \
  'Flawed { flaw: :wasted_slot }.post(receiver, signal)'

# Going round the kernel
expect_refused 'student uses src/memory.Memory' 'import ./memory { Memory }' \
  'Memory.set_pending(receiver, 0)'
expect_refused 'student uses src/scheduler.Turns' 'import ./scheduler { Turns }' 'Turns.progress()'
expect_refused 'student uses src/scheduler.enter' 'import ./scheduler' \
  'scheduler.enter(:calls(receiver))'
expect_refused 'student uses src/history.History' 'import ./history { History }' \
  'History.reset(1, :nothing)'
expect_refused 'student uses src/stress.run' 'import ./setup { Setup }
import ./stress' \
  '_ = stress.run(self, Setup { threads: 1, cap: 0, calls: :drawn(1), seed: 0 }) catch _ {}'
expect_refused 'student uses src/retrace' 'import ./cutoff { Cutoff, StepCounts }
import ./steps { Wanted }
import ./setup { Setup }
import ./retrace' '_ = retrace.retrace(self, one_call, wanted)' '
const wanted = Wanted { receiver: none, cutoff: Cutoff { run: StepCounts { begun: 1 } } }
const one_call = Setup { threads: 1, cap: 0, calls: :drawn(1), seed: 0 }'
expect_refused 'student uses src/containment.try_alone' 'import ./containment' \
  '_ = containment.try_alone(() => {}) catch _ {}'
expect_refused 'student uses src/driver' 'import ./driver' '_ = driver.step_counts()'
expect_refused 'student uses src/capacity.has_room_for_calls' 'import ./capacity
import ./setup { Setup }' \
  '_ = capacity.has_room_for_calls(Setup { threads: 1, cap: 0, calls: :drawn(1), seed: 0 })'
expect_refused 'student uses src/setup.Setup.prepare' 'import ./setup { Setup }' \
  '_ = Setup { threads: 1, cap: 0, calls: :drawn(1), seed: 0 }.prepare()'
expect_refused 'student uses src/vetting' 'import ./vetting' '_ = vetting.find_defect() catch _ {}'
expect_refused 'student uses src/grade' 'import ./grade
import ./plan' '_ = grade.grade(self, plan.parse("", 0)) catch _ {}'
expect_refused 'student uses src/shrink' 'import ./shrink { Failure }
import ./cutoff { Cutoff, StepCounts }
import ./report { Report }
import ./steps { Wanted }
import ./setup { Setup }' '_ = shrink.shrink(self, Failure { setup: one_call, way: none, report: blank })' '
const wanted = Wanted { receiver: none, cutoff: Cutoff { run: StepCounts { begun: 0 } } }
const blank = Report { details: "", plan: "", wanted }
const one_call = Setup { threads: 1, cap: 0, calls: :drawn(1), seed: 0 }'
expect_refused 'student uses tasks' 'import tasks' '_ = tasks.yield_now()'
expect_refused 'accesses `student.Tally`' '' 'Tally.add()' '
shared port Tally = Counter { add }
default Tally = Counter {}
type Counter { count: Int = 0 }
fn Counter.add(edit self) { @count += 1 }'

# Standing in for the grader's own state, here so that a queue can go over its cap unseen
expect_refused 'student uses src/history.History.implement' 'import ./calls { Answer, Request }
import ./history { History, Record }
import ./steps { Access, Trail, Watch }' 'with History = Quiet {} { overfill(receiver) }' '
fn overfill(thread: Thread) {
  kernel.lock(thread)
  kernel.enqueue(thread, Posting { signal: 32, sender: 0, payload: 0 })
  _ = kernel.dequeue(thread, kernel.queue_size(thread) - 1)
  kernel.unlock(thread)
}
type Quiet {}
Quiet is History {
  fn reset(self, _threads: Size, take _watch: Watch) {}
  fn begin(self, _caller: Thread, _receiver: Thread, _request: Request) {}
  fn end(self, _caller: Thread, _answer: Answer) {}
  fn note_overflow(self, _caller: Thread, _queue: Thread) {}
  fn is_watching(self) -> Bool { false }
  fn note_step(self, _caller: Thread, _on: Thread, _access: Access) -> Bool { false }
  fn record(self) -> Record { Record { histories: [], open: [] } }
  fn now(self) -> Int { 0 }
  fn steps_finished(self) -> Int? { none }
  fn trail(self) -> Trail { Trail.new() }
}'

# Nor may it provide any other port that the grader has, or later gets.
for file in "$project"/src/*.stet; do
  module=$(basename "$file" .stet)
  tr '\n' ' ' < "$file" | grep -o 'pub shared port [^}]*}' | tr -d '{}' > ports || true
  test "$(wc -l < ports)" = "$(grep -cE '^pub (.* )?port ' "$file")"
  while read -r _pub _shared _port port _equals _provider operations; do
    expect_refused "src/$module.$port.implement" "import ./$module { $port }" \
      "with $port = Own {} { _ = kernel.cap() }" "
type Own {}
Own is $port { forward ${operations%,} }"
  done < ports
done

# These do build, and would take the grader down. Each has to fail with a report instead.
expect_failed() {
  report=$1
  shift
  write_module "$@"
  stet build --dev -o grader > out 2>&1 || { cat out; exit 1; }
  code=0
  STET_MEMORY=512M ./grader "$project/course.plan" > out 2> err || code=$?
  if [ "$code" != 1 ] || ! grep -qF -- "$report" out; then
    echo "$2: expected exit code 1 and '$report', but got $code: $(cat out err)"
    exit 1
  fi
}

expect_failed 'has an atomic block' 'import ./memory { Memory }' \
  'is_atomic = true; atomic Memory { if is_atomic { panic("no") } }'
expect_failed 'used too much memory' '' 'hoard()' '
fn hoard() {
  var lists = List<List<Int>>()
  loop { lists.push(List.filled(100_000, lists.size)) }
}'
expect_failed 'used too much memory' '' 'hoard_frozen()' '
fn hoard_frozen() {
  var lists = List<Frozen<List<Int>>>()
  loop { lists.push(Frozen.of(List.filled(100_000, kernel.queue_size(0)))) }
}'
expect_failed 'used too much memory' '' \
  'kernel.set_blocked(receiver, List.filled(1 << 40, Mask(0))[receiver])'
expect_failed 'panicked at src/student.stet' '' '_ = deep(signal)' '
fn deep(n: Int) -> Int { if n < 0 { 0 } else { deep(n + 1) + deep(n + 2) } }'

# A module that fails unrun has nothing to shrink, and no steps.
expect_failed 'has an atomic block' 'import ./memory { Memory }' \
  'atomic Memory { if signal > 0 { panic("no") } }'
code=0
./grader "$project/course.plan" --shrink > shrunk || code=$?
test "$code" = 1
diff out shrunk
code=0
./grader "$project/course.plan" --steps > listed || code=$?
test "$code" = 1
diff out listed

# A correct module that only speaks of atomic steps passes.
write_module '' 'if signal > 31 { panic("an atomic update of {receiver}") }'
stet build --dev -o grader > out 2>&1 || { cat out; exit 1; }
printf 'threads 2\ncaps 1\nseeds 1\n' | ./grader - > out || { cat out; exit 1; }

# That pass has left a grader behind. README.md's recipe mustn't use it for a module that's refused.
cp grader tmp/main
printf 'threads 2\ncaps 1\nseeds 1\n' > course.plan
write_module '' 'Console.print("hello")'
sed -n '/^Copy the student/,/^To try a plan/s/^    //p' "$project/README.md" > recipe
grep -q 'tmp/main course.plan' recipe
if sh recipe > out 2>&1 || grep -q '^PASSED' out; then
  echo "a module that doesn't build got a grade: $(cat out)"
  exit 1
fi
