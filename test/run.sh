#!/bin/sh
# Tests the output and exit codes of the built program, $PROGRAM.
. "$(dirname "$0")/helpers.sh"

printf 'threads 1 2 3 4 16\ncaps 0 1 2 8\nseeds 1-25\n' > plan
expect 0 '^PASSED: 500 runs' "$PROGRAM" plan
expect 0 '^PASSED: 500 runs' "$PROGRAM" plan --reference

unexplained='^FAILED: no sequential order explains'

# Each flaw is found, and the plan in its report repeats that report.
for flaw in unlocked-post unlocked-deliver early-cap-check wasted-slot refusal-sets-bit \
  drops-fifth merges-equal clears-bit-early highest-first newest-first payload-order ignores-blocked; do
  expect 1 "$unexplained" "$PROGRAM" plan --flaw "$flaw"
  mv out first
  tail -n 4 first | expect 1 "$unexplained" "$PROGRAM" - --flaw "$flaw"
  diff first out

  # It shrinks to a few calls, the same each time, and the shrunk report's plan repeats that one.
  expect 1 "$unexplained" "$PROGRAM" plan --flaw "$flaw" --shrink
  tail -n 1 out | grep -qE '^# Shrunk from [0-9]+ calls to [1-5]\.$'
  mv out shrunk
  expect 1 "$unexplained" "$PROGRAM" plan --flaw "$flaw" --shrink
  diff shrunk out
  plan_in shrunk | expect 1 "$unexplained" "$PROGRAM" - --flaw "$flaw"
  sed '$d' shrunk | diff - out
done

expect 2 'no such file or folder' "$PROGRAM" missing
expect 0 '^usage' "$PROGRAM" --help
