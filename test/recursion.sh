#!/bin/sh
# Grades a module that retries by endless recursion, so that it both hangs and eats memory. At about
# 27 threads it reaches both limits together, and which comes first changes from run to run.
set -eu

project=$(dirname "$0")/..
cp -R "$project/package.stet" "$project/src" .

awk '{ print } /fn post\(/ { print "    _ = retry(receiver)" }' "$project/src/student.stet" \
  > src/student.stet
cat >> src/student.stet <<'END'

fn retry(t: Thread) -> Mask { if kernel.blocked(t) == 1 { 0 } else { (retry(t) *% 3) ^ retry(t) } }
END

# A development build's stack frames are of another size.
stet build -o grader > out 2>&1 || { cat out; exit 1; }

for threads in 26 27 28; do
  printf 'threads %s\ncaps 1\nseeds 1\n' "$threads" > plan
  for thread in $(seq 0 $((threads - 1))); do echo "$thread: post 5 to $thread"; done >> plan
  for option in '' --steps; do
    code=0
    STET_MEMORY=16G ./grader plan $option > out 2> err || code=$?
    if [ "$code" != 1 ] || ! grep -qE '^FAILED: the (module used too much|threads keep taking)' out; then
      echo "$threads threads $option: expected a report, but got $code: $(head -n 1 out; tail -n 1 err)"
      exit 1
    fi
  done
done
