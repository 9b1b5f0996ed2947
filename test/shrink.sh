#!/bin/sh
# Shrinks failures at their real size, and up to the limits on a shrinking's calls and memory.
set -eu

# Takes the last line that's expected, and a command that grades standard input. The report has to
# be the one that its own plan gives.
expect_shrunk() {
  last_line=$1
  shift
  code=0
  "$@" --shrink > shrunk 2> err || code=$?
  if [ "$code" != 1 ] || ! tail -n 1 shrunk | grep -qx -- "$last_line"; then
    echo "$*: expected exit code 1 and '$last_line', but got $code: $(tail shrunk err)"
    exit 1
  fi

  sed '1,/^This plan repeats/d' shrunk | "$@" > repeated 2> err || true
  sed '$d' shrunk | diff - repeated
}

printf 'threads 64\ncaps 2\nseeds 1-100\n' |
  expect_shrunk '# Shrunk from 3,200 calls to 2\.' "$PROGRAM" - --flaw unlocked-post

# Takes a count and a line.
repeat() { yes "$2" | head -n "$1"; }

# All 200 postings are needed, and showing that on every seed would take some 8,000,000 calls.
{
  printf 'threads 1\ncaps 200\nseeds 1\n'
  repeat 200 '0: post 40 with payload 1 to 0'
  repeat 200 '0: read pending'
} | expect_shrunk '# Shrunk from 400 calls to 200, and stopped early\.' \
  "$PROGRAM" - --flaw wasted-slot

# The rest is for the worked solution, with a panic on a posting of signal 1.
project=$(dirname "$0")/..
cp -R "$project/package.stet" "$project/src" .
awk '{ print } /fn post\(/ { print "    if signal == 1 { panic(\"one\") }" }' \
  "$project/src/student.stet" > src/student.stet
stet build --dev -o grader > out 2>&1 || { cat out; exit 1; }

printf 'threads 64\ncaps 2\nseeds 1-100\n' |
  expect_shrunk '# Shrunk from 3,200 calls to 1\.' ./grader -

# This run fits in memory since it ends at once. A trial without the panic doesn't, and the grade
# has to stand.
{
  printf 'threads 2\ncaps 0\nseeds 1\n'
  repeat 140000 '0: post 5 to 0'
  echo '1: post 1 to 1'
} | expect_shrunk '# Not shrunk\.' env STET_MEMORY=56M ./grader -
