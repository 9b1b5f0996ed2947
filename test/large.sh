#!/bin/sh
# Runs the built program, $PROGRAM, on plans far larger than a course needs.
. "$(dirname "$0")/helpers.sh"

out_of_memory='no grade, since a run was stopped: the work ran out of memory'

printf 'threads 10000\ncaps 8\ncalls 20\nseeds 1\n' | expect 0 '^PASSED: 1 run' "$PROGRAM" -

# This takes a few seconds, unless each step's work grows with the number of threads.
printf 'threads 100000\ncaps 1\ncalls 1\nseeds 1\n' |
  expect 0 '^PASSED: 1 run' timeout 60 "$PROGRAM" -

# Starting this many would take longer than a module may compute, so it gets no grade.
printf 'threads 4000000\ncaps 1\ncalls 1\nseeds 1\n' | expect 3 '100,000' "$PROGRAM" - --reference

# One thread never has to switch, and a long run of it mustn't be taken for an endless loop.
printf 'threads 1\ncaps 1000000\ncalls 200000\nseeds 2-3\n' |
  expect 0 '^PASSED: 2 runs' "$PROGRAM" -

# This flaw shows only once 4,999 postings are waiting, so the judge has to rule out every order of
# a history of some 10,000 crowded calls.
printf 'threads 1000\ncaps 5000\nseeds 1-4\n' | expect 1 '^FAILED' "$PROGRAM" - --flaw wasted-slot
expect_text '4999 of 5000 queued'

# A correct module isn't blamed when it's the grader that has too little memory for the plan.
printf 'threads 100000\ncaps 1\ncalls 1\nseeds 1\n' |
  expect 3 "$out_of_memory" env STET_MEMORY=128M "$PROGRAM" -

# Nor does the grader go past its own limit, whether in making up a run's calls or in judging them.
printf 'threads 2\ncaps 1\ncalls 10000000\n' |
  expect 3 "no grade, since there isn't the memory for 2 threads with 10,000,000 calls each" \
    env STET_MEMORY=64M "$PROGRAM" -

# This run fits, and so does the search that rules out every order of it.
printf 'threads 16\ncaps 3000\ncalls 1500\nseeds 10\n' |
  expect 1 '^FAILED' env STET_MEMORY=48M "$PROGRAM" - --flaw wasted-slot
expect_text '2999 of 3000 queued'

# This one fits, and judging and describing it takes over 64 MB.
{
  printf 'threads 1\ncaps 1\nseeds 1\n'
  repeat 100000 '0: read pending'
  echo '0: post 40 with payload 1 to 0'
} | expect 3 "$out_of_memory" env STET_MEMORY=48M "$PROGRAM" - --flaw wasted-slot

# A run of 2^40 calls or more fits no machine, however they're divided among the threads.
for threads in $(seq 0 8 56); do
  for calls in $(seq 0 8 56); do
    [ $((threads + calls)) -ge 40 ] || continue
    reason="there isn't the memory for"
    [ $((1 << threads)) -le 100000 ] || reason='a run may have at most 100,000 threads'
    printf 'threads %s\ncaps 1\ncalls %s\n' $((1 << threads)) $((1 << calls)) |
      expect 3 "no grade, since $reason" env STET_MEMORY=1G "$PROGRAM" -
  done
done

# Threads count against the limit, and against memory, even if they have no calls of their own.
printf 'threads %s\ncaps 1\n0: deliver\n' $((1 << 40)) |
  expect 3 'at most 100,000 threads, not 1,099,511,627,776' env STET_MEMORY=1G "$PROGRAM" -
printf 'threads 100000\ncaps 1\n0: deliver\n' |
  expect 3 'the memory for 100,000 threads with 1 call in all' env STET_MEMORY=16M "$PROGRAM" -

{ printf 'threads 2\ncaps 0\nseeds 1\n'; repeat 200000 '1: post 5 to 0'; } |
  expect 0 '^PASSED: 1 run, 200,007 calls' "$PROGRAM" -
