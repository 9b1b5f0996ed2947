#!/bin/sh
# Grades modules whose record has a check on its fields, which runs outside their six calls.
set -eu

project=$(dirname "$0")/..
cp -R "$project/package.stet" "$project/src" .
printf 'threads 2\ncaps 1\nseeds 1-3\n' > plan

# Takes the body of the check. The rest is the worked solution.
build_with_check() {
  sed 's/^pub data Student {}/pub data Student { order: List<Int> = [1, 2, 3] } where is_sound(order)/' \
    "$project/src/student.stet" > src/student.stet
  printf '\nfn is_sound(xs: [Int]) -> Bool {\n%s\n}\n' "$1" >> src/student.stet
  stet build --dev -o grader > out 2>&1 || { cat out; exit 1; }
}

# Takes an exit code, a pattern for the first line of what's printed, and a command.
expect_graded() {
  expected_code=$1
  pattern=$2
  shift 2
  code=0
  STET_MEMORY=${memory:-512M} timeout 30 "$@" > out 2> err || code=$?
  if [ "$code" != "$expected_code" ] || ! { cat out; tail -n 1 err; } | head -n 1 | grep -q "$pattern"; then
    echo "$*: expected exit code $expected_code and '$pattern', but got $code: $(head out err)"
    exit 1
  fi
}

build_with_check '  xs.is_sorted()'
expect_graded 0 '^PASSED: 3 runs' ./grader plan

build_with_check '  not xs.is_sorted()'
expect_graded 1 "^FAILED: the check on the module's fields was false" ./grader plan

# A `where` that fails inside the check is a panic of the module's own, with its place.
build_with_check '  Ordinary(xs[0] + 50) > 0'
expect_graded 1 '^FAILED: .* panicked at src/student.stet:[0-9]*: Where' ./grader plan

build_with_check '  for i in 0..xs.size { if xs[i] > xs[i + 1] { return false } }
  true'
expect_graded 1 '^FAILED: .* panicked at src/student.stet:[0-9]*: Index' ./grader plan

# There's nothing to shrink and no steps, and the course's own module is still graded.
mv out plain
expect_graded 1 '^FAILED' ./grader plan --shrink --steps
diff plain out
expect_graded 0 '^PASSED: 3 runs' ./grader plan --reference

build_with_check '  var odd = u64(xs[0])
  while odd != 0 { odd = odd *% 3 +% 2 }
  true'
expect_graded 1 '^FAILED: .* kept computing' ./grader plan

build_with_check '  lists = List.filled_by(1000, index => List.filled(100_000, index))
  lists[xs[0]][xs[1]] == 1'
expect_graded 1 '^FAILED: .* used too much memory' ./grader plan

# It isn't blamed if the grader has less room than a module is allowed.
memory=32M
expect_graded 3 'no grade, since a run was stopped: the work ran out of memory' ./grader plan
