#!/bin/sh
# Sees that the course's plan passes the worked solution, $PROGRAM, and fails a copy of it whose
# queues never hold more than 16 postings.
set -eu

project=$(dirname "$0")/..
"$PROGRAM" "$project/course.plan" > out
grep -q '^PASSED: 3,000 runs' out

cp -R "$project/package.stet" "$project/src" .
sed 's/< kernel.cap()/< min(kernel.cap(), 16)/' "$project/src/student.stet" > src/student.stet
stet build --dev -o grader > out 2>&1 || { cat out; exit 1; }

code=0
./grader "$project/course.plan" > out || code=$?
test "$code" = 1
grep -q '16 of 100 queued' out
