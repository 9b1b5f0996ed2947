# What the scripts in this folder share. Each starts in an empty folder, with the built program in
# $PROGRAM. This file has no #! line, so it isn't run as a test.
set -eu

project=$(dirname "$0")/..

fail() {
  echo "$*"
  exit 1
}

# Takes an exit code, an extended pattern for the headline, and a command. Leaves what the command
# printed in the files out and err.
#
# A grade's headline is its first line. Without a grade, nothing may be on standard output, and the
# headline is the last line of standard error, which comes after any call stacks.
expect() {
  expected_code=$1
  pattern=$2
  shift 2
  code=0
  "$@" > out 2> err || code=$?
  [ "$code" = "$expected_code" ] ||
    fail "$*: expected exit code $expected_code, but got $code: $(head out; tail err)"

  if [ "$code" -le 1 ]; then
    head -n 1 out > headline
  else
    [ ! -s out ] || fail "$*: expected no output, but got: $(head out)"
    tail -n 1 err > headline
  fi
  grep -qE -- "$pattern" headline || fail "$*: expected '$pattern', but got: $(cat headline)"
}

# Takes a text that has to be somewhere in the file out.
expect_text() {
  grep -qF -- "$1" out || fail "expected '$1', but got: $(tail -n 20 out)"
}

# Takes a count and a line, and prints the line that many times.
repeat() { yes "$2" | head -n "$1"; }

# Takes a file with a report, and prints the plan at its end.
plan_in() { sed '1,/^This plan repeats/d' "$1"; }

# Takes a file, a text that has to be in it, and what to put in that text's place.
replace() {
  grep -qF -- "$2" "$1" || fail "$1 doesn't have '$2'"
  OLD=$2 NEW=$3 awk '{
    at = index($0, ENVIRON["OLD"])
    print at ? substr($0, 1, at - 1) ENVIRON["NEW"] substr($0, at + length(ENVIRON["OLD"])) : $0
  }' "$1" > replaced
  mv replaced "$1"
}

# Puts a changed worked solution in a copy of the project, in this folder. Takes a text of the
# solution, what to put in its place, and any declarations and imports that this needs.
write_module() {
  [ -d src ] || cp -R "$project/package.stet" "$project/src" .
  printf '%s\n' "${4:-}" "$(cat "$project/src/student.stet")" "${3:-}" > src/student.stet
  replace src/student.stet "$1" "$2"
}

# Likewise, but it takes a statement to begin `post` with, and then any declarations and imports.
write_post() {
  opening='fn post(self, receiver: Thread, signal: Ordinary) {'
  write_module "$opening" "$opening
    $1" "${2:-}" "${3:-}"
}

# Builds the copy as ./grader, and leaves what the compiler printed in the file out. The build is a
# development one unless this is given `optimized`.
try_build() {
  if [ "${1:-}" = optimized ]; then mode=; else mode=--dev; fi
  stet build $mode -o grader > out 2>&1 < /dev/null
}

build() { try_build "$@" || fail "$(cat out)"; }
