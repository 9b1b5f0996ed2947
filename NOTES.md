# Notes

## Open questions about the spec
None.

## Rules that must always hold
1. A correct module is never failed, and a history that no sequential order explains is never
   passed. A history that's too costly to judge gets no grade, never a guess.
2. An ordinary signal is pending exactly when it has been posted and not yet delivered, so two
   postings before a delivery are delivered once.
3. A receiver's queue never holds more than its cap. A posting beyond the cap fails back to its
   sender and changes nothing, and no other posting fails.
4. A delivery takes the lowest-numbered signal that's pending and unblocked.
5. A sender's postings of a queued signal each arrive once, with their payloads, in the order in
   which it posted them.
6. A module that crashes, hangs or eats memory gets a report, wherever in its code that happens,
   unless it doesn't build. It doesn't take the grader with it.
7. The same thread count, cap, seed and calls, whether drawn or written, give the same history, so a
   student can repeat a failure. The plan in an earlier version's report still repeats its run and
   that report. Only the order that it picks to reach its marked call may differ, if there are
   several.
8. `--shrink` and `--steps` never change a grade or an exit code.
9. Shrinking only leaves calls out, and keeps at least one. The thread count, the cap and each
   thread's order stay. The same plan and seeds always shrink to the same report, and that report is
   true: its plan, run without `--shrink`, prints it again but for the last line.
10. `--steps` only adds its paragraph to the report of a failed run, and brings no module nearer to
    any limit. The list is true: each value is what the module really read or wrote in the reported
    run, in that order, even if a limit on time ended the run.
11. Only a limit on time or memory may make a result vary, and only in these ways:
    - A module that's right at a limit on CPU time may fall on either side of it. So may one that's
      right at the limit on memory, which is measured by sampling. A run that goes over that limit
      is made once more, and the second try is the one that's judged.
    - A module that both hangs and eats memory may be reported for either, and on any thread, but
      always fails.
    - A trial that doesn't fit in the machine, or is on the edge of a limit on CPU time, stops
      shrinking early. So another machine may shrink further.
    - If the machine stops the repeat that lists a run's steps, the grade stands, and the paragraph
      is `Their steps can't be shown, since the grader couldn't repeat the run.`

## Other rules

### Signals
- A sender's order holds among its postings of the same number. If it posts 40 and then 35, 35
  arrives first, as in POSIX.
- If two senders post the same queued number, either may arrive first, even if one posting returned
  before the other began.
- Unblocking only changes the mask. A thread takes deliveries by a call of their own.
- The cap counts a receiver's queued postings of all numbers together, and no ordinary signal.
- Every signal can be blocked, and a blocked signal can still be posted. A thread starts with none
  pending and none blocked, and may post to itself.
- A module is judged by its answers, so it may keep its pending bits as it likes inside a call. Only
  the cap is checked in the kernel's memory itself.

### A module's limits
- A module counts as hung once it uses 2 s of CPU time between two kernel calls, or once no call
  has returned for 100,000 steps for each thread, or for 5 s of CPU time and 1 ms for each thread.
- A module fails if it holds more than 64 MB, plus 32 KB for each thread and 1 KB for each call in
  the run. If the grader itself hasn't room for three times that, it can't tell whose fault a lack
  of memory is, and gives no grade.
- A module fails once the queues, between them, hold 100,000 more postings than the run has calls.
- The `where` on a module's record is tried before any run, with 2 s of CPU time and 64 MB.

### Plans
- The course's plan tries a cap of 100, to catch a module whose queues only hold a few postings.
- A plan's line is a call if it begins with a number and a colon. Spaces around the colon and
  between a mask's signals don't matter, but a range can't have any, so `{32 - 40}` is refused. A
  mask may repeat a signal, but a range can't run backward.
- A scenario with a `calls` line is refused with that line's number.

### Reports
- Of a run's problems, a crash or a hang is reported first, then the unexplained history that went
  wrong earliest, and then a queue that went over its cap.
- A crash's report names what first ended the run. After that, every kernel call fails, even one
  from a module's cleanup.
- Running out of stack is reported as a panic, `Depth`, sometimes with no line.
- A module that fails without being run gets a report of one line, which `--shrink` and `--steps`
  don't change.
- A printed history is one receiver's. Its times are ticks of a clock that all receivers share, so
  they have gaps.
- A panic, an endless loop or a lack of memory also prints its call stack on standard error.

### Shrinking and steps
- Two panics fail the same way if they're at the same line of the same file. Two misuses of the
  kernel do if they're of the same kind, whichever threads or slots they name. A run fails in just
  one way, which is the one that its report gives.
- A call that never returned counts among the calls that shrinking's trials have made.
- An `enqueue` that takes a queue over its cap is listed among the steps, and so is a `lock` that
  ends in a deadlock or is never released. The `enqueue` that's refused as a flood isn't, and nor is
  any kernel call after the run has ended.
- With `--steps`, a module's `trace` also prints while the reported run is repeated. That repeat
  ends with a kernel call that fails, so a module that then panics or loops prints another call
  stack. So may one that ran out of stack.
