#!/bin/sh
# Tests the output and exit codes of the built program, $PROGRAM. It runs in an empty folder.
set -e
set -u

# Runs a command, saves what it prints in the files out and err, and checks its exit code.
expect_exit() {
  expected_code=$1
  shift
  code=0
  "$@" > out 2> err || code=$?
  if [ "$code" != "$expected_code" ]; then
    echo "$*: expected exit code $expected_code, but got $code: $(cat err)"
    exit 1
  fi
}

expect_text() {
  grep -qF -- "$2" "$1" || { echo "expected '$2' in $1, but got: $(cat "$1")"; exit 1; }
}

printf 'threads 1 2 3 4 16\ncaps 0 1 2 8\nseeds 1-25\n' > plan
expect_exit 0 "$PROGRAM" plan
expect_text out 'PASSED: 500 runs'
expect_exit 0 "$PROGRAM" plan --reference
expect_text out 'PASSED: 500 runs'

# Each flaw is found, and the plan in its report repeats that report.
for flaw in unlocked-post unlocked-deliver early-cap-check wasted-slot refusal-sets-bit \
  drops-fifth merges-equal clears-bit-early highest-first newest-first payload-order ignores-blocked; do
  expect_exit 1 "$PROGRAM" plan --flaw "$flaw"
  expect_text out 'FAILED: no sequential order explains'
  mv out first
  tail -n 4 first | expect_exit 1 "$PROGRAM" - --flaw "$flaw"
  diff first out

  # It shrinks to a few calls, the same each time, and the shrunk report's plan repeats that one.
  expect_exit 1 "$PROGRAM" plan --flaw "$flaw" --shrink
  tail -n 1 out | grep -qE '^# Shrunk from [0-9]+ calls to [1-5]\.$'
  mv out shrunk
  expect_exit 1 "$PROGRAM" plan --flaw "$flaw" --shrink
  diff shrunk out
  sed '1,/^This plan repeats/d' shrunk | expect_exit 1 "$PROGRAM" - --flaw "$flaw"
  sed '$d' shrunk | diff - out
done

expect_exit 2 "$PROGRAM" missing
expect_text err 'no such file or folder'

expect_exit 0 "$PROGRAM" --help
expect_text out usage
