#!/bin/sh
# Grades modules that build, and whose calls would take the grader down. Each has to fail with a
# report instead.
. "$(dirname "$0")/helpers.sh"

grade() { STET_MEMORY=512M ./grader "$project/course.plan" "$@"; }

# Takes a pattern for the report's first line, and then what `write_post` takes.
expect_reported() {
  report=$1
  shift
  write_post "$@"
  build
  expect 1 "^FAILED: .*$report" grade
}

expect_reported 'used too much memory' 'hoard()' '
fn hoard() {
  var lists = List<List<Int>>()
  loop { lists.push(List.filled(100_000, lists.size)) }
}'
expect_reported 'used too much memory' 'hoard_frozen()' '
fn hoard_frozen() {
  var lists = List<Frozen<List<Int>>>()
  loop { lists.push(Frozen.of(List.filled(100_000, kernel.queue_size(0)))) }
}'
expect_reported 'used too much memory' \
  'kernel.set_blocked(receiver, List.filled(1 << 40, Mask(0))[receiver])'
expect_reported 'panicked at src/student\.stet' '_ = deep(signal)' '
fn deep(n: Int) -> Int { if n < 0 { 0 } else { deep(n + 1) + deep(n + 2) } }'

for block in 'is_atomic = true; atomic Memory { if is_atomic { panic("no") } }' \
  'atomic Memory { if signal > 0 { panic("no") } }'; do
  expect_reported 'has an atomic block' "$block" '' 'import ./memory { Memory }'

  # A module that fails unrun has nothing to shrink, and no steps.
  mv out plain
  for option in --shrink --steps; do
    expect 1 '^FAILED' grade "$option"
    diff plain out
  done
done

# A correct module that only speaks of atomic steps passes.
write_post 'if signal > 31 { panic("an atomic update of {receiver}") }'
build
printf 'threads 2\ncaps 1\nseeds 1\n' | expect 0 '^PASSED' ./grader -
