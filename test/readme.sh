#!/bin/sh
# Follows README.md's recipe for grading a module.
. "$(dirname "$0")/helpers.sh"

sed -n '/^Copy the student/,/^To try a plan/s/^    //p' "$project/README.md" > recipe
grep -q 'tmp/main course.plan' recipe
printf 'threads 2\ncaps 1\nseeds 1\n' > course.plan

write_post '_ = kernel.cap()'
expect 0 '' sh recipe
expect_text 'PASSED: 1 run'

# That pass has left a grader behind. The recipe mustn't use it for a module that's refused.
test -x tmp/main
write_post 'Console.print("hello")'
if sh recipe > out 2>&1 || grep -q '^PASSED' out; then
  fail "a module that doesn't build got a grade: $(cat out)"
fi
