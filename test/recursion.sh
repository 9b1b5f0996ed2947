#!/bin/sh
# Grades a module that retries by endless recursion, so that it both hangs and eats memory. At about
# 27 threads it reaches both limits together, and which comes first changes from run to run.
. "$(dirname "$0")/helpers.sh"

write_post '_ = retry(receiver)' '
fn retry(t: Thread) -> Mask { if kernel.blocked(t) == 1 { 0 } else { (retry(t) *% 3) ^ retry(t) } }'

# A development build's stack frames are of another size.
build optimized

for threads in 26 27 28; do
  printf 'threads %s\ncaps 1\nseeds 1\n' "$threads" > plan
  for thread in $(seq 0 $((threads - 1))); do echo "$thread: post 5 to $thread"; done >> plan
  for option in '' --steps; do
    echo "$threads threads $option"
    expect 1 '^FAILED: the (module used too much|threads keep taking)' \
      env STET_MEMORY=16G ./grader plan $option
  done
done
