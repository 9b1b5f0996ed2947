#!/bin/sh
# Grades a scenario that leaves the judge very many orders, in seconds and in little memory.
set -eu

# Takes the seeds. Each ordinary signal is posted twice, and may be delivered in between.
plan() {
  printf 'threads 2\ncaps 2\nseeds %s\n' "$1"
  for signal in $(seq 31 -1 1); do
    printf '1: post %s to 0\n1: post %s to 0\n0: deliver\n0: post 31 to 0\n' "$signal" "$signal"
  done
  printf '1: post 40 with payload 1 to 0\n1: post 40 with payload 2 to 0\n'
}

# Takes an exit code, what has to be printed, and a command that grades standard input.
expect_printed() {
  expected_code=$1
  text=$2
  shift 2
  code=0
  STET_MEMORY=200M timeout 30 "$@" > out 2>&1 || code=$?
  if [ "$code" != "$expected_code" ] || ! grep -qF -- "$text" out; then
    echo "$*: expected exit code $expected_code and '$text', but got $code: $(tail -n 5 out)"
    exit 1
  fi
}

for seed in $(seq 1 100); do
  plan "$seed" | expect_printed 1 "it should deliver the sender's oldest: 40 with payload 1" \
    "$PROGRAM" - --flaw newest-first
done

# The worked solution is still correct if its deliveries take one more step before they return.
project=$(dirname "$0")/..
cp -R "$project/package.stet" "$project/src" .
awk '{ print } /kernel.unlock\(thread\)/ { print "    _ = kernel.pending(thread)" }' \
  "$project/src/student.stet" > src/student.stet
stet build --dev -o grader > out 2>&1 || { cat out; exit 1; }
plan 1-100 | expect_printed 0 'PASSED: 100 runs' ./grader -

# No scenario is known to reach the judge's limit, so this lowers it to see what happens there.
sed 's/most_prefixes = 10_000/most_prefixes = 1/' "$project/src/judge.stet" > src/judge.stet
stet build --dev -o grader > out 2>&1 || { cat out; exit 1; }
plan 1 | expect_printed 3 'no grade, since a history left over 1 orders in doubt' ./grader -
