# Notes

## Open questions about the spec
- **What is "the student's module"?** The spec gives no language or interface. Here it's one Stet
  file, src/student.stet, which is built into the grader and keeps its state in the simulated
  kernel's memory. That lets the grader preempt it at every access, and repeat a run exactly.
- **A sender posts queued signal 40 and then 35. Which arrives first?** "Lowest number first" says
  35, and "each sender's order" says 40. Here 35 does, as in POSIX: a sender's order holds among its
  postings of the same number.
- **Two senders post the same queued number. Which arrives first?** The spec orders only each
  sender's own postings, so either may, even if one posting returned before the other began.
- **Does unblocking itself deliver?** Here it only changes the mask. The thread takes deliveries by
  a call of their own, and the next one has to be the lowest number that's then unblocked.
- **Does the pending bit have to be exact inside a call?** Here a module is judged by its answers,
  including the mask that it reports, so it may keep its bits as it likes. Only the cap is checked
  in the kernel's memory itself. Checking the mask there too would fail designs that now pass.
- **Should a slow module fail?** The spec gives no time limit. Here one passes as long as its calls
  keep returning, even at a second each, which would take weeks on course.plan.
- **Which caps should the course try?** course.plan stops at 8, so a module that never queues more
  than 8 postings passes it. A larger cap in the plan would catch that.

## Rules that must always hold
1. A correct module is never failed, and a history that no sequential order explains is never
   passed.
2. An ordinary signal is pending exactly when it has been posted and not yet delivered, so two
   postings before a delivery are delivered once.
3. A receiver's queue never holds more than its cap. A posting beyond the cap fails back to its
   sender and changes nothing, and no other posting fails.
4. A delivery takes the lowest-numbered signal that's pending and unblocked.
5. A sender's postings of a queued signal each arrive once, with their payloads, in the order in
   which it posted them.
6. The same thread count, cap, number of calls and seed give the same history, so a student can
   repeat a failure.
7. A module that crashes, hangs or eats memory gets a report. It doesn't take the grader with it.

## Other rules
- The cap counts a receiver's queued postings of all numbers together, and no ordinary signal.
- A queued signal's bit is in the pending mask while the queue holds a posting of it.
- Every signal can be blocked, and a blocked signal can still be posted. A thread starts with none
  pending and none blocked, and may post to itself.
- A module counts as hung once it uses 2 s of CPU time between two kernel calls, or once no call
  has returned for 100,000 steps for each thread, or for 5 s of CPU time and 1 ms for each thread.
- A module fails if it holds more than 64 MB, plus 32 KB for each thread and 1 KB for each call in
  the run. If the grader itself hasn't room for three times that, it can't tell whose fault a lack
  of memory is, and gives no grade.
- It also fails once the queues, between them, hold 100,000 more postings than the run has calls.
- A module that has an `atomic` block fails without being run, since nothing could stop a panic or
  a loop inside one.
- Of a run's problems, a crash or a hang is reported first, then the unexplained history that went
  wrong earliest, and then a queue that went over its cap.
- A crash's report names what first ended the run. After that, every kernel call fails, even one
  from a module's cleanup.
- A printed history is one receiver's. Its times are ticks of a clock that all receivers share, so
  they have gaps.
- A panic, an endless loop or a lack of memory also prints its call stack on standard error.
- A payload is one byte.
