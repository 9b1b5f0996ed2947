#!/bin/sh
# Lists the steps behind failures that take a real clock, a real stack or a real size.
. "$(dirname "$0")/helpers.sh"

# The signal that's posted chooses a mistake to make first.
write_post 'go_wrong(receiver, signal)' '
fn go_wrong(thread: Thread, signal: Ordinary) {
  match signal {
    1 => count_slowly(thread)
    2 => loop { _ = kernel.blocked(thread) }
    3 => {
      var odd = kernel.blocked(thread) | 1
      while odd != 0 { odd = odd *% 3 +% 2 }
    }
    4 => {
      var lists = List<List<Int>>()
      loop { lists.push(List.filled(100_000, kernel.queue_size(thread))) }
    }
    5 => _ = recurse(thread)
    6 => for _ in 0..50_000 { _ = kernel.blocked(thread) }
    7 => panic("seven")
    8 => for _ in 0..1000 { _ = kernel.blocked(thread) }
    else => {}
  }
}

fn count_slowly(thread: Thread) {
  loop {
    count = kernel.queue_size(thread)
    trace(count)
    var odd = u64(count) | 1
    for _ in 0..5_000_000 { odd = odd *% odd +% 2 }
    kernel.enqueue(thread, Posting { signal: 32, sender: thread, payload: u8.wrap(odd) })
  }
}

fn recurse(thread: Thread) -> Mask {
  if kernel.blocked(thread) != 0 { 0 } else { (recurse(thread) *% 3) ^ recurse(thread) }
}'
build

# Takes the paragraph's first line, and a command that grades the file `plan`. With --steps, it has
# to fail with that paragraph, and print nothing else that's new.
expect_steps() {
  heading=$1
  shift
  expect 1 '^FAILED' "$@" plan
  mv out plain
  expect 1 '^FAILED' "$@" plan --steps
  grep -qxF -- "$heading" out || fail "$*: expected '$heading', but got: $(head plan; tail out)"
  sed "/^$heading\$/,/^\$/d" out | diff plain -
}

# Only the clock stops this one, so no two runs of it take the same number of steps. It traces each
# count that it reads, and starts again from 0 as the run is repeated.
printf 'threads 1\ncaps 1000000\nseeds 1\n0: post 1 to 0\n' > plan
expect 1 '^FAILED: the threads keep taking steps' ./grader plan --steps
last_read=$(grep -oE 'count = [0-9]+' err | awk '$3 == 0 && NR > 1 { exit } { last = $3 } END { print last }')
test "$last_read" -gt 0
test "$(awk '/read queue size/ { last = $NF } END { print last }' out)" = "$last_read"

for mistake in '2 Their last 200 steps were:' '3 Their steps were:' '4 Their steps were:' \
  '7 They took no steps.'; do
  printf 'threads 2\ncaps 1\nseeds 1\n0: post %s to 1\n' "${mistake%% *}" > plan
  expect_steps "${mistake#* }" ./grader
done

# This many threads may take enough steps for one of them to run out of stack.
printf 'threads 200\ncaps 1\nseeds 1\n0: post 5 to 1\n' > plan
expect_steps 'Their last 200 steps were:' ./grader

# These calls take 2,000,000 steps, which wouldn't fit if they were all kept.
{ printf 'threads 1\ncaps 1\nseeds 1\n'; repeat 40 '0: post 6 to 0'; } > plan
expect 0 '^PASSED: 1 run' env STET_MEMORY=32M ./grader plan --steps
echo '0: post 7 to 0' >> plan
expect_steps 'Their last 200 steps were:' env STET_MEMORY=32M ./grader

# No call returns until nearly all of this run's 1,000,000 steps have been taken.
printf 'threads 1000\ncaps 1\nseeds 1\n' > plan
for thread in $(seq 0 999); do echo "$thread: post 8 to $thread"; done >> plan
expect 0 '^PASSED' ./grader plan
mv out plain
expect 0 '^PASSED' ./grader plan --steps
diff plain out

# The report shows some 10,000 calls, of a run of 50,000.
printf 'threads 1000\ncaps 5000\nseeds 1-4\n' > plan
expect_steps 'Their last 200 steps were:' "$PROGRAM" --flaw wasted-slot

# A shrunk report's plan repeats its steps too.
printf 'threads 4\ncaps 2\nseeds 1-100\n' > plan
expect_steps 'Their steps were:' "$PROGRAM" --flaw unlocked-post --shrink
mv out shrunk
plan_in shrunk | expect 1 '^FAILED' "$PROGRAM" - --flaw unlocked-post --steps
sed '$d' shrunk | diff - out
