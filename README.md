# sigstress

Grades a student's signal module. Many simulated threads post signals to one another, block and
unblock them, and take deliveries, under a schedule that changes with each seed. The grader prints
the first history that no sequential order of the calls can explain.

## Running it

Copy the student's module over src/student.stet, which comes as a worked solution. Then:

    stet build && tmp/main course.plan

Keep the `&&`, since a build that fails leaves the previous student's grader in tmp/main.

To try a plan on the course's own module, or on one with a known flaw (`--help` lists them):

    tmp/main course.plan --reference
    tmp/main course.plan --flaw early-cap-check

It exits with 0 if the module passed, 1 if it failed, 2 for a wrong plan or command line, and 3 if
it couldn't finish or print (or 102, if memory ran out where it couldn't stop). A pass is one line,
which counts the postings that were refused: if none were, the plan never reached its caps. A
failure looks like this:

    $ printf 'threads 2\ncaps 1\ncalls 2\nseeds 1-5000\n' | tmp/main - --flaw early-cap-check
    FAILED: no sequential order explains these calls on thread 0's signals.

       began  ended  thread  call                      answer
    >  1      5      0       post 32 with payload 238  accepted
       2      3      1       post 32 with payload 57   accepted
       4      8      1       post 32 with payload 72   full

    No order gets past the call that's marked with >. One order reaches it with
    {32} pending, {} blocked and 1 of 1 queued,
    and then the answer should be: full.

    This plan repeats the run:
    threads 2
    caps 1
    calls 2
    seeds 22

A module also fails if it panics, deadlocks, hangs, eats memory, misuses a lock, or takes a queue
over its cap even for a moment. One that's merely slow doesn't, and nothing limits a plan's total
time, so grade a batch under `timeout`.

## Plans

    threads 2 4 16   # thread counts
    caps 0-2 8       # caps on each receiver's queue
    seeds 1-100      # without this line, 100 new seeds are drawn each time
    calls 50         # calls by each thread in a run; 50 if it's left out

Every combination is run in the order written, with seeds changing fastest and threads slowest. A
run ends with each thread unblocking everything and taking what's left. course.plan's 3,000 runs
take about 9 seconds. A run's whole history is kept in memory, at up to 700 bytes a call.

Three kinds of run get no grade, and exit with 3. The plan's earlier runs are still made, and a
failure among them is reported as usual.

- A run of more than 100,000 threads, which isn't started.
- A run that doesn't fit in the machine, or in STET_MEMORY if that's set. STET_MEMORY doesn't limit
  the reading of a plan.
- A run whose history is too costly to judge, which is one that leaves over 10,000 orders in doubt
  at once. A posting that overlaps its signal's delivery may have merged or not, and any number of
  those cost little. But the doubts about two signals can be tied, as when one posting overlaps the
  deliveries of both. Each such pair doubles the orders until a call shows those signals, so 14
  pairs reach the limit, or fewer among many overlapping calls. No plan is known to do that.

### Scenarios

A plan may write out its calls in place of a `calls` line, each after the thread that makes it:

    0: post 5 to 1
    0: post 40 with payload 7 to 1   # signals 32 to 63 need a payload, from 0 to 255
    1: block {5 32-40}
    1: unblock {}
    1: deliver
    1: read pending

Such a plan is a scenario. Call lines may stand anywhere, and may only name threads that exist at
every thread count. Each thread makes just its own calls, in the order written, and may have none.
Seeds vary only the schedule, and runs end and are judged as usual.

## Shrinking

With `--shrink`, the first failing run is cut down to a scenario, which is reported in its place:

    $ printf 'threads 64\ncaps 2\nseeds 1-100\n' | tmp/main - --flaw unlocked-post --shrink
    …
    This plan repeats the run:
    threads 64
    caps 2
    seeds 11
    0: post 34 with payload 57 to 15
    2: post 4 to 15
    # Shrunk from 3,200 calls to 2.

It only leaves calls out, and keeps at least one. A smaller scenario counts if it fails the same way
on some seed from 1 to 100, and the report is for the lowest such seed. The ways are an unexplained
history, a queue over its cap, a deadlock, a panic at a given line, and each misuse of the kernel.

Shrinking ends when no single call can be left out, which usually takes seconds. It stops early once
its trial runs have made 5,000,000 calls, which takes about half a minute, or at the first that
hangs, eats memory, floods the queues or gets no grade. The last line then ends like
`to 9, and stopped early.` If nothing was left out, the usual report ends with `# Not shrunk.` A
first failure that's a hang, a flood or eaten memory is never shrunk. Trials may print call stacks
on standard error. The grade and the exit code never change.

## Steps

With `--steps`, a failure's report also shows where its calls' accesses crossed:

    $ printf 'threads 2\ncaps 0\nseeds 3\n0: post 28 to 1\n1: post 31 to 1\n' |
        tmp/main - --flaw unlocked-post --steps
    …
    Their steps were:
      began  thread  step           on  value
      2      1       read pending   1   {}
      1      0       read pending   1   {}
      1      0       write pending  1   {28}
      2      1       write pending  1   {31}
    …

These are the kernel steps of the calls that the report shows, returned or not, in the order taken.
They stop where the marked call ends, or with the run if none is marked. Of more than 200, only the
last 200 are shown. `began` and `thread` are the call's, and `on` is the thread that the step names.

The value is the mask or the posting, or for `read queue` and `read queue size` the number of
postings. A `lock` is listed once, when it's asked for, with `waits` if it's held. A step that
misuses the kernel isn't listed. Nor is reading the cap, or the sample flaws' blocking and
unblocking, which bypass the kernel.

With `--shrink`, the steps are those of the run that's reported. The runs that are graded are the
same with and without `--steps`. It only repeats the reported one afterward, so a hang takes over
twice as long to report.

## Writing a module

A module is a record `Student` with the six calls in src/subsystem.stet. It keeps its state in the
kernel (src/kernel.stet), which has a pending mask, a blocked mask, a queue and a lock for each
thread, and may switch threads before every access. A module that prints, exits or shares state of
its own doesn't build, though the debug print `trace` works, on standard error. One with an `atomic`
block fails without being run. So does one whose record has a `where` that's false, panics, loops or
eats memory. NOTES.md says how the spec is read where it leaves room.

A module can `embed` the project's files, the course's module among them, and spell them out in its
`--steps` report.

## What's proved, and what's tested

The judge decides whether a history is explained, by searching for a sequential order of its calls.
These are **proved** of the judge. Nothing is proved of any module, even the course's own.

- **The rules that it judges by** (src/inbox.stet). Posting an ordinary signal sets its pending bit,
  a second posting changes nothing, and only its delivery clears it. The queue never holds more than
  its cap. A queued posting is refused exactly when the queue is full, and then changes nothing. A
  queued signal is pending exactly while a posting of it is waiting. A delivery takes the lowest
  signal that's pending and unblocked whenever there is one, and uses up nothing else.
- **Each sender's order** (src/sender_order.stet). One sender's accepted postings of one queued
  signal have to arrive in the order posted, with their payloads.
- **Each step of the search** (src/judge.stet). A call is only tried next in an order once every
  call that ended before it began is in the order. It's then added exactly when the spec's rules
  (src/rules.stet) and its sender's order allow its answer. An order only counts as complete once it
  has every call.
- **What a complete order can't have** (src/order.stet): a queue over its cap, an ordinary signal
  that's delivered more often than it was posted, or a sender's posting of a signal that arrives
  twice, altered, or ahead of an earlier one of that signal.
- **The verdict** (src/verdict.stet). A run passes exactly when no crash and no queue over its cap
  was recorded, and the search objected to no receiver's history. It only has no verdict if the
  search gave up, and never if it crashed.

One thing is **proved** of a run (src/stress.stet): it's refused for its threads exactly when it has
more than 100,000, and then isn't started. The exit code and the message are only tested.

One thing is **proved** of shrinking: its search (src/cuts.stet) only leaves calls out of the list
that it's given, keeps the others in order, and keeps at least one. That the printed scenario is
that list is only tested.

One thing is **proved** of `--steps`: its list (src/steps.stet) holds exactly the last 200 steps that
it was given, or all if there were fewer, in order, and knows whether there were more.

The proofs stop there, and say nothing of a judge that panics or never finishes. So it isn't proved
that a wrong history always fails, or that a correct module always passes. The rest is only
**tested**:

- That the search as a whole finds a complete order exactly when there is one, and which call it
  blames. That includes its choice of the orders to skip (src/skips.stet). It's compared with a
  plain model that tries every order, and on long drawn histories whose verdicts are known.
- That postings of all 31 ordinary signals which may have merged are judged in little memory, and
  that a history which is too costly gets no grade (test/judging.sh).
- That a run's record has what the module really did, including any crash or queue over its cap.
  That every run of a plan is judged, and that its verdict is the one that's printed.
- The reference module and the worked solution pass on generated runs, by the grader and by an
  independent checker. Their caps and queued pending bits are checked at every simulated step, and
  the reference's ordinary bits after every call. A correct module of another design passes too.
- Runs include equal postings, payloads in no order, and every ordinary or every queued signal
  pending at once. Each sample flaw is found, and a run repeats exactly from its plan.
- A scenario's lines read back as they're printed, wrong ones are refused, and each thread makes
  just its own calls, in order.
- A shrunk report comes from the first failing run's calls, fails the same way on its lowest seed,
  repeats exactly from its plan, and has no call to spare unless it stopped early. Each reason to
  stop early is tried, and leaves the grade as it was.
- The steps that are listed are those of the report's calls, and match what the module itself saw in
  the reported run. They end with that run even if the clock stopped it (test/steps.sh), and the
  rest of the report is as it is without `--steps`. No call that's graded takes more work with it.
- A module that crashes, hangs, eats memory or floods the queues is reported, and its cleanups don't
  change the report (test/crashes.sh). One that prints, exits, borrows the course's module, goes round the kernel or
  provides one of the grader's ports doesn't build (test/confinement.sh).
- One that panics, loops or eats memory outside its six calls is reported or doesn't build
  (test/outside.sh). One that both hangs and eats memory is reported (test/recursion.sh).
- An `atomic` block is found in a module's source exactly when it has one. The libraries that it
  imports aren't searched.
- A run that doesn't fit in memory gets no grade.

These are **checked at run time**, on each run: the cap at every `enqueue`, the use of locks, and the
limits on a module's steps, time and memory.

A pass covers the schedules that were tried, and no others. Any number of threads may be in calls at
once, but at most 8 on one receiver, since the search doubles with each. So a mistake that needs nine
callers on one receiver is never found.
