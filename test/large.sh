#!/bin/sh
# Runs the built program, $PROGRAM, on plans far larger than a course needs.
set -e

printf 'threads 10000\ncaps 8\ncalls 20\nseeds 1\n' | "$PROGRAM" - > out
grep -q '^PASSED: 1 run' out

# This takes a few seconds, unless each step's work grows with the number of threads.
printf 'threads 100000\ncaps 1\ncalls 1\nseeds 1\n' | timeout 60 "$PROGRAM" - > out
grep -q '^PASSED: 1 run' out

# Starting this many would take longer than a module may compute, so it gets no grade.
code=0
printf 'threads 4000000\ncaps 1\ncalls 1\nseeds 1\n' | "$PROGRAM" - --reference > out 2> err || code=$?
test "$code" = 3 || { echo "4,000,000 threads: exit code $code: $(head -n 1 out)"; exit 1; }
test ! -s out
grep -q '100,000' err

# One thread never has to switch, and a long run of it mustn't be taken for an endless loop.
printf 'threads 1\ncaps 1000000\ncalls 200000\nseeds 2-3\n' | "$PROGRAM" - > out
grep -q '^PASSED: 2 runs' out

# This flaw shows only once 4,999 postings are waiting, so the judge has to rule out every order of
# a history of some 10,000 crowded calls.
code=0
printf 'threads 1000\ncaps 5000\nseeds 1-4\n' | "$PROGRAM" - --flaw wasted-slot > out || code=$?
test "$code" = 1
grep -q '4999 of 5000 queued' out

# A correct module isn't blamed when it's the grader that has too little memory for the plan.
code=0
printf 'threads 100000\ncaps 1\ncalls 1\nseeds 1\n' | STET_MEMORY=128M "$PROGRAM" - > out 2> err || code=$?
test "$code" = 3
test ! -s out
grep -q 'no grade, since a run was stopped: the work ran out of memory' err

# Nor does the grader go past its own limit, whether in making up a run's calls or in judging them.
code=0
printf 'threads 2\ncaps 1\ncalls 10000000\n' | STET_MEMORY=64M "$PROGRAM" - > out 2> err || code=$?
test "$code" = 3
grep -q "no grade, since there isn't the memory for 2 threads with 10,000,000 calls each" err

# This run fits, and so does the search that rules out every order of it.
code=0
printf 'threads 16\ncaps 3000\ncalls 1500\nseeds 10\n' |
  STET_MEMORY=48M "$PROGRAM" - --flaw wasted-slot > out || code=$?
test "$code" = 1
grep -q '2999 of 3000 queued' out

# This one fits, and judging and describing it takes over 64 MB.
code=0
{
  printf 'threads 1\ncaps 1\nseeds 1\n'
  yes '0: read pending' | head -n 100000
  echo '0: post 40 with payload 1 to 0'
} | STET_MEMORY=48M "$PROGRAM" - --flaw wasted-slot > out 2> err || code=$?
test "$code" = 3
grep -q 'no grade, since a run was stopped: the work ran out of memory' err

# A run of 2^40 calls or more fits no machine, however they're divided among the threads.
for threads in $(seq 0 8 56); do
  for calls in $(seq 0 8 56); do
    [ $((threads + calls)) -ge 40 ] || continue
    code=0
    printf 'threads %s\ncaps 1\ncalls %s\n' $((1 << threads)) $((1 << calls)) |
      STET_MEMORY=1G "$PROGRAM" - > out 2> err || code=$?
    test "$code" = 3
    test ! -s out
    if [ $((1 << threads)) -gt 100000 ]; then
      grep -q 'no grade, since a run may have at most 100,000 threads' err
    else
      grep -q "no grade, since there isn't the memory for" err
    fi
  done
done

# Threads count against the limit, and against memory, even if they have no calls of their own.
code=0
printf 'threads %s\ncaps 1\n0: deliver\n' $((1 << 40)) |
  STET_MEMORY=1G "$PROGRAM" - > out 2> err || code=$?
test "$code" = 3
grep -q 'at most 100,000 threads, not 1,099,511,627,776' err

code=0
printf 'threads 100000\ncaps 1\n0: deliver\n' | STET_MEMORY=16M "$PROGRAM" - > out 2> err || code=$?
test "$code" = 3
grep -q "the memory for 100,000 threads with 1 call in all" err

{ printf 'threads 2\ncaps 0\nseeds 1\n'; yes '1: post 5 to 0' | head -n 200000; } |
  "$PROGRAM" - > out
grep -q '^PASSED: 1 run, 200,007 calls' out
