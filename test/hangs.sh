#!/bin/sh
# Grades a module that never returns from a call but keeps calling the kernel, and sees that it's
# reported within a minute. It takes the built program, since a simulated test has no CPU clock.
. "$(dirname "$0")/helpers.sh"

# The plan's cap sets the work between its steps.
write_post 'spin(receiver)' '
fn spin(thread: Thread) {
  loop {
    var odd = kernel.pending(thread) | 1
    for _ in 0..kernel.cap() { odd = odd *% odd +% 2 }
    kernel.set_blocked(thread, odd)
  }
}'
build

# Neither the number of threads nor the pace of their steps may put the report off.
for threads_and_work in '1 0' '10000 0' '64 50000' '1 5000000' '3 100000000'; do
  echo "threads and work: $threads_and_work"
  printf 'threads %s\ncaps %s\nseeds 1\n' $threads_and_work > plan
  expect 1 '^FAILED: the threads keep taking steps' timeout 60 ./grader plan
done
