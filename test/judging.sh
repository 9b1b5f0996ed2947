#!/bin/sh
# Grades a scenario that leaves the judge very many orders, in seconds and in little memory.
. "$(dirname "$0")/helpers.sh"

# Takes the seeds. Each ordinary signal is posted twice, and may be delivered in between.
plan() {
  printf 'threads 2\ncaps 2\nseeds %s\n' "$1"
  for signal in $(seq 31 -1 1); do
    printf '1: post %s to 0\n1: post %s to 0\n0: deliver\n0: post 31 to 0\n' "$signal" "$signal"
  done
  printf '1: post 40 with payload 1 to 0\n1: post 40 with payload 2 to 0\n'
}

in_little_memory() { STET_MEMORY=200M timeout 30 "$@"; }

for seed in $(seq 1 100); do
  plan "$seed" | expect 1 '^FAILED' in_little_memory "$PROGRAM" - --flaw newest-first
  expect_text "it should deliver the sender's oldest: 40 with payload 1"
done

# The worked solution is still correct if its deliveries take one more step before they return.
write_module 'kernel.unlock(thread)' 'kernel.unlock(thread); _ = kernel.pending(thread)'
build
plan 1-100 | expect 0 '^PASSED: 100 runs' in_little_memory ./grader -

# No scenario is known to reach the judge's limit, so this lowers it to see what happens there.
replace src/judge.stet 'most_prefixes = 10_000' 'most_prefixes = 1'
build
plan 1 |
  expect 3 'no grade, since a history left over 1 orders in doubt' in_little_memory ./grader -
