#!/bin/sh
# Shrinks failures at their real size, and up to the limits on a shrinking's calls and memory.
. "$(dirname "$0")/helpers.sh"

# Takes the last line that's expected, and a command that grades standard input. The report has to
# be the one that its own plan gives.
expect_shrunk() {
  last_line=$1
  shift
  expect 1 '^FAILED' "$@" --shrink
  [ "$(tail -n 1 out)" = "$last_line" ] || fail "$*: expected '$last_line', but got: $(tail out)"

  mv out shrunk
  plan_in shrunk | expect 1 '^FAILED' "$@"
  sed '$d' shrunk | diff - out
}

printf 'threads 64\ncaps 2\nseeds 1-100\n' |
  expect_shrunk '# Shrunk from 3,200 calls to 2.' "$PROGRAM" - --flaw unlocked-post

# All 200 postings are needed, and showing that on every seed would take some 8,000,000 calls.
{
  printf 'threads 1\ncaps 200\nseeds 1\n'
  repeat 200 '0: post 40 with payload 1 to 0'
  repeat 200 '0: read pending'
} | expect_shrunk '# Shrunk from 400 calls to 200, and stopped early.' \
  "$PROGRAM" - --flaw wasted-slot

# The rest is for the worked solution, with a panic on a posting of signal 1.
write_post 'if signal == 1 { panic("one") }'
build

printf 'threads 64\ncaps 2\nseeds 1-100\n' |
  expect_shrunk '# Shrunk from 3,200 calls to 1.' ./grader -

# This run fits in memory since it ends at once. A trial without the panic doesn't, and the grade
# has to stand.
{
  printf 'threads 2\ncaps 0\nseeds 1\n'
  repeat 140000 '0: post 5 to 0'
  echo '1: post 1 to 1'
} | expect_shrunk '# Not shrunk.' env STET_MEMORY=56M ./grader -
