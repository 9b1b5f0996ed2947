# sigstress

This program grades the signal modules that students write for a teaching operating system. It runs
many simulated threads that post signals to one another, block and unblock them, and take
deliveries, under a schedule that changes from run to run. A module passes if its answers could have
come from making the same calls one at a time. Otherwise the grader prints the first history of
calls that no such order explains. SPEC.md has the rules for signals, and NOTES.md says how they're
read where they leave room.

## Grading a module

Copy the student's module over src/student.stet. Then build the grader, and run it on the course's
plan, which lists the runs to make:

    stet build && tmp/main course.plan

Keep the `&&`, since a build that fails leaves the previous student's grader in tmp/main.

The project comes with a worked solution in src/student.stet, so you can try this as it is. After
several seconds, it prints a pass:

    $ tmp/main course.plan
    PASSED: 3,000 runs, 2,449,915 calls, 365,546 postings refused at a cap.

To see a failure, grade one of the sample modules that have a known flaw. This example gives a small
plan of its own on standard input:

    $ printf 'threads 2\ncaps 1\ncalls 2\nseeds 1-5000\n' | tmp/main - --flaw early-cap-check
    FAILED: no sequential order explains these calls on thread 0's signals.

       began  ended  thread  call                      answer
    >  1      5      0       post 32 with payload 238  accepted
       2      3      1       post 32 with payload 57   accepted
       4      8      1       post 32 with payload 72   full

    No order gets past the call that's marked with >. One order reaches it with
    {32} pending, {} blocked and 1 of 1 queued,
    and then the answer should be: full.

    This plan repeats the run:
    threads 2
    caps 1
    calls 2
    seeds 22

Here the module accepted two postings for a queue that has room for one. The student can repeat the
failure with the plan at the end of the report. A module also fails if it panics, deadlocks, hangs,
eats memory, misuses a lock, or takes a queue over its cap even for a moment.

| Exit code | What it means |
|-|-|
| 0 | The module passed. |
| 1 | The module failed. |
| 2 | The plan or the command line is wrong. |
| 3 | The grader couldn't finish or couldn't print, so there's no grade. |
| 102 | Memory ran out where the grader couldn't stop, so there's no grade. |

| Option | What it does |
|-|-|
| `--shrink` | It cuts a failing run down to a few calls. |
| `--steps` | It adds the module's reads, writes and locks to a failure's report. |
| `--reference` | It grades the course's own module in place of the student's. |
| `--flaw NAME` | It grades a sample module with that flaw. `--help` lists the names. |

A module that's merely slow doesn't fail, and nothing limits a plan's total time, so grade a batch
under `timeout`.

## What's proved, and what's only tested

The judge is the part that searches for an order that explains a history. The rules that it judges
by are proved, and so is each step of its search. The search as a whole is only tested, and so is
the running of the threads. So it isn't proved that a wrong history always fails, or that a correct
module always passes. Nothing is proved of any module, even the course's own.

A pass covers the schedules that were tried, and no others. Any number of threads may be in calls at
once, but at most 8 on one receiver, since the search doubles with each. So a mistake that needs
nine callers on one receiver is never found.

### What's proved

These proofs say nothing of a judge that panics or never finishes.

- **The judge's rules are the spec's** (src/inbox.stet). Posting an ordinary signal sets its pending
  bit, a second posting changes nothing, and only its delivery clears it. The queue never holds more
  than its cap. A queued posting is refused exactly when the queue is full, and then changes
  nothing. A queued signal is pending exactly while a posting of it is waiting. A delivery takes the
  lowest signal that's pending and unblocked whenever there is one, and uses up nothing else.
- **The judge holds each sender to its order** (src/sender_order.stet). One sender's accepted
  postings of one queued signal have to arrive in the order posted, with their payloads.
- **Each step of the search is lawful** (src/judge.stet). A call is only tried next in an order once
  every call that ended before it began is in the order. It's then allowed exactly when the spec's
  rules (src/rules.stet) and its sender's order allow its answer. An order only counts as complete
  once it has every call.
- **A complete order rules out these harms** (src/order.stet). No queue is over its cap, and no
  ordinary signal is delivered more often than it was posted. No sender's posting of a signal
  arrives twice, altered, or ahead of an earlier one of that signal.
- **A run passes exactly when nothing was found wrong** (src/verdict.stet). That means that no crash
  and no queue over its cap was recorded, and that the search objected to no receiver's history. A
  run only has no verdict if the search gave up, and never if it crashed.
- **A run is refused for its threads exactly when it has more than 100,000** (src/stress.stet), and
  then it isn't started. The exit code and the message are only tested.
- **Shrinking's search only leaves calls out** (src/cuts.stet). It keeps the others in order, and
  keeps at least one. That the printed scenario has just those calls is only tested.
- **The list for `--steps` keeps exactly the last 200 steps that it's given** (src/steps.stet), or
  all if there are fewer. It keeps them in order, and knows whether there were more.

### What's only tested

- The search as a whole finds a complete order exactly when there is one, and blames the right call.
  That includes its rules for skipping an order (src/skips.stet). It's compared with a plain model
  that tries every order, and is tried on long drawn histories whose verdicts are known.
- Postings of all 31 ordinary signals that may have merged are judged in little memory, and a
  history that's too costly gets no grade (test/judging.sh).
- A run's record has what the module really did, including any crash or queue over its cap. Every
  run of a plan is judged, and its verdict is the one that's printed.
- The course's module and the worked solution pass on generated runs, by the grader and by an
  independent checker. Their caps and queued pending bits are checked at every simulated step, and
  the course's module's ordinary bits after every call. A correct module of another design passes
  too.
- Runs include equal postings, payloads in no order, and every ordinary or every queued signal
  pending at once. Each sample flaw is found, and a run repeats exactly from its plan.
- A scenario's lines read back as they're printed, wrong ones are refused, and each thread makes
  just its own calls, in order.
- A shrunk report comes from the first failing run's calls, fails the same way on its lowest seed,
  repeats exactly from its plan, and has no call to spare unless it stopped early. Each reason to
  stop early is tried, and leaves the grade as it was.
- The steps that are listed are those of the report's calls, and match what the module itself saw in
  the reported run. They end with that run even if the clock stopped it (test/steps.sh), and the
  rest of the report is as it is without `--steps`. No call that's graded takes more work with it.
- A module that crashes, hangs, eats memory or floods the queues is reported, and its cleanups don't
  change the report. So is one that both hangs and eats memory (test/recursion.sh).
- A module that prints, exits, borrows the course's module, goes round the kernel or provides one of
  the grader's ports doesn't build (test/confinement.sh). One that panics, loops or eats memory
  outside its six calls is reported or doesn't build (test/outside.sh).
- An `atomic` block is found in a module's source exactly when it has one. The libraries that it
  imports aren't searched.
- A run that doesn't fit in memory gets no grade.
- The examples on this page print what they show (test/readme.sh).

On each run, the grader also checks the cap at every `enqueue`, the use of locks, and the limits on
a module's steps, time and memory. To run the proofs and the tests, use `stet prove --thorough` and
`stet test --thorough --scripts`.

## Writing a module

A module is one Stet file, with a record `Student` that has the six calls in src/subsystem.stet. It
keeps its state in the kernel (src/kernel.stet), which has a pending mask, a blocked mask, a queue
and a lock for each thread, and may switch threads before every access.

A module that prints, exits or shares state of its own doesn't build, though the debug print `trace`
works, on standard error. One with an `atomic` block fails without being run, since nothing could
stop a panic or a loop inside it. So does one whose record has a `where` that's false, panics, loops
or eats memory.

A module can `embed` the project's files, the course's module among them, and spell them out in its
`--steps` report. Keep that in mind if students see their reports but not the grader's source.

## Writing a plan

A plan has up to four settings:

    threads 2 4 16   # thread counts
    caps 0-2 8       # caps on each receiver's queue
    seeds 1-100      # without this line, 100 new seeds are drawn each time
    calls 50         # calls by each thread in a run; 50 if it's left out

Every combination is run in the order written, with seeds changing fastest and threads slowest. A
run ends with each thread unblocking everything and taking what's left. If a pass says that no
postings were refused, the plan never reached its caps.

A plan may write out its calls in place of a `calls` line, each after the thread that makes it:

    0: post 5 to 1
    0: post 40 with payload 7 to 1   # signals 32 to 63 need a payload, from 0 to 255
    1: block {5 32-40}
    1: unblock {}
    1: deliver
    1: read pending

Such a plan is a scenario. Call lines may stand anywhere, and may only name threads that exist at
every thread count. Each thread makes just its own calls, in the order written, and may have none.
Seeds vary only the schedule, and runs end and are judged as usual.

## Shrinking a failure

With `--shrink`, the first failing run is cut down to a scenario, which is reported in its place:

    $ printf 'threads 64\ncaps 2\nseeds 1-100\n' |
        tmp/main - --flaw unlocked-post --shrink | tail -n 7
    This plan repeats the run:
    threads 64
    caps 2
    seeds 11
    0: post 34 with payload 57 to 15
    2: post 4 to 15
    # Shrunk from 3,200 calls to 2.

Shrinking only leaves calls out, and keeps at least one. A smaller scenario counts if it fails the
same way on some seed from 1 to 100, and the report is for the lowest such seed. The ways are an
unexplained history, a queue over its cap, a deadlock, a panic at a given line, and each misuse of
the kernel.

Shrinking ends when no single call can be left out, which usually takes seconds. It stops early once
its trial runs have made 5,000,000 calls, which takes about half a minute, or at the first that
hangs, eats memory, floods the queues or gets no grade. The last line then ends like
`to 9, and stopped early.` If nothing was left out, even after an early stop, the usual report ends
with `# Not shrunk.` A first failure that's a hang, a flood or eaten memory is never shrunk. Trials
may print call stacks on standard error. The grade and the exit code never change.

## Listing a failure's steps

A step is one access to the kernel. With `--steps`, a failure's report also shows where its calls'
steps crossed. Here two threads read the same empty mask, and the second write loses the first:

    $ printf 'threads 2\ncaps 0\nseeds 3\n0: post 28 to 1\n1: post 31 to 1\n' |
        tmp/main - --flaw unlocked-post --steps | grep -A 5 'Their steps'
    Their steps were:
      began  thread  step           on  value
      2      1       read pending   1   {}
      1      0       read pending   1   {}
      1      0       write pending  1   {28}
      2      1       write pending  1   {31}

These are the steps of the calls that the report shows, returned or not, in the order taken. They
stop where the marked call ends, or with the run if none is marked. Of more than 200, only the last
200 are shown. `began` and `thread` are the call's, and `on` is the thread that the step names.

The value is the mask or the posting, or for `read queue` and `read queue size` the number of
postings. A `lock` is listed once, when it's asked for, with `waits` if it's held. A step that
misuses the kernel isn't listed. Nor is reading the cap, or the sample flaws' blocking and
unblocking, which bypass the kernel.

With `--shrink`, the steps are those of the run that's reported. The runs that are graded are the
same with and without `--steps`. It only repeats the reported one afterward, so a hang takes over
twice as long to report.

## Runs that get no grade

Three kinds of run get no grade, and the grader then exits with 3. The plan's earlier runs are still
made, and a failure among them is reported as usual.

- A run of more than 100,000 threads isn't started.
- A run has to fit in the machine, and in STET_MEMORY if that's set. Its whole history is kept in
  memory, at up to 700 bytes a call. STET_MEMORY doesn't limit the reading of a plan.
- A history is too costly to judge if it leaves over 10,000 orders in doubt at once. A posting that
  overlaps its signal's delivery may have merged or not, and any number of those cost little. But
  the doubts about two signals can be tied, as when one posting overlaps the deliveries of both.
  Each such pair doubles the orders until a call shows those signals, so 14 pairs reach the limit,
  or fewer among many overlapping calls. No plan is known to do that.
