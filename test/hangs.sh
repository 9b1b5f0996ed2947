#!/bin/sh
# Grades a module that never returns from a call but keeps calling the kernel, and sees that it's
# reported within a minute. It takes the built program, since a simulated test has no CPU clock.
set -eu

project=$(dirname "$0")/..
cp -R "$project/package.stet" "$project/src" .

# It's the worked solution, but `post` spins, and the plan's cap sets the work between its steps.
awk '{ print } /fn post\(/ { print "    spin(receiver)" }' "$project/src/student.stet" \
  > src/student.stet
cat >> src/student.stet <<'END'

fn spin(thread: Thread) {
  loop {
    var odd = kernel.pending(thread) | 1
    for _ in 0..kernel.cap() { odd = odd *% odd +% 2 }
    kernel.set_blocked(thread, odd)
  }
}
END
stet build --dev -o grader > out 2>&1 || { cat out; exit 1; }

# Takes a thread count, and the work between steps.
expect_reported() {
  code=0
  printf 'threads %s\ncaps %s\nseeds 1\n' "$1" "$2" | timeout 60 ./grader - > out 2> err || code=$?
  if [ "$code" != 1 ] || ! grep -qF 'FAILED: the threads keep taking steps' out; then
    echo "threads $1, work $2: expected a report of a hang, but got $code: $(head out err)"
    exit 1
  fi
}

# Neither the number of threads nor the pace of their steps may put the report off.
expect_reported 1 0
expect_reported 10000 0
expect_reported 64 50000
expect_reported 1 5000000
expect_reported 3 100000000
