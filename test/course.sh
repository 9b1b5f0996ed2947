#!/bin/sh
# Sees that the course's plan passes the worked solution, $PROGRAM, and fails a copy of it whose
# queues never hold more than 16 postings.
. "$(dirname "$0")/helpers.sh"

expect 0 '^PASSED: 3,000 runs' "$PROGRAM" "$project/course.plan"

write_module '< kernel.cap()' '< min(kernel.cap(), 16)'
build
expect 1 '^FAILED' ./grader "$project/course.plan"
expect_text '16 of 100 queued'
