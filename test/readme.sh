#!/bin/sh
# Follows README.md's recipe for grading a module, and runs its examples.
. "$(dirname "$0")/helpers.sh"

# An example is an indented block that begins with $. Its command goes on while a line ends with |.
awk '
  /^    \$ / { count += 1; to = "command"; sub(/\$ /, ""); blanks = "" }
  /^[^ ]/ { to = "" }
  to && /^$/ { blanks = blanks "\n"; next }
  to {
    print blanks substr($0, 5) > (to count)
    blanks = ""
    if ($0 !~ /\|$/) to = "shown"
  }
' "$project/README.md"

mkdir tmp
cp "$PROGRAM" tmp/main
cp "$project/course.plan" .
test -f command1
for command in command*; do
  sh "$command" | diff "shown${command#command}" -
done

rm tmp/main
sed -n '/^Copy the student/,/^Keep the/s/^    //p' "$project/README.md" > recipe
grep -q 'tmp/main course.plan' recipe
printf 'threads 2\ncaps 1\nseeds 1\n' > course.plan

write_post '_ = kernel.cap()'
expect 0 '' sh recipe
expect_text 'PASSED: 1 run'

# That pass has left a grader behind. The recipe mustn't use it for a module that's refused.
test -x tmp/main
write_post 'Console.print("hello")'
if sh recipe > out 2>&1 || grep -q '^PASSED' out; then
  fail "a module that doesn't build got a grade: $(cat out)"
fi
