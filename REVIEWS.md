# Reviews

Bugs 1, 2, 6 and 7 are fixed, and bug 3 is now allowed by rule 14 in NOTES.md. Bugs 4 and 5 and the
gaps for the owner are open.

## 2027-01-07, at 5b74ff8

### What I tried
- The given examples, the ticket's cases and course.plan, which all behave as they should.
- 2,000 random plans, drawn and written, each on the reference, the worked solution and a sample
  flaw. For the 815 that failed, a checker of my own found no wrong verdict or marked call, and the
  listed steps read back what they wrote. Each report repeated from its plan, `--steps` only added
  its paragraph, and no shrunk scenario had a call to spare.
- Modules that panic, loop or hoard inside their own shared or locked types, in parallel loops, by
  recursion, or with copies of a queue. Also a panic's message that imitates a pass, and modules that
  read the CPU clock or use `shared_state`, which don't build.
- Plans with a BOM, CR LF, tabs and the largest numbers, up to 6,000,000 threads, a report piped back
  in, a full disk, SIGTERM and SIGINT, and 41 settings of STET_MEMORY with each option.

### Bugs
Modules A and B are the worked solution with `_ = retry(receiver)` as the first line of `post`, and
one of these. Each stands for a student who retries by recursion.

    // A
    fn retry(t: Thread) -> Mask { if kernel.blocked(t) == 1 { 0 } else { (retry(t) *% 3) ^ retry(t) } }
    // B
    fn retry(t: Thread) -> Int { if kernel.pending(t) != 0 { 0 } else { retry(t) + 1 } }

All were built with `stet build`, and run with 22 GB free and no STET_MEMORY. The sizes in 1 to 3 may
differ on a faster or slower machine. course.plan itself fails A and B properly, at one thread.

**1. A module that hangs and eats memory can get no grade.** Grade A on this plan:

    { printf 'threads 27\ncaps 1\nseeds 1\n'; for i in $(seq 0 26); do echo "$i: post 5 to $i"; done; } |
      tmp/main -

It should fail with a report and exit with 1, by rule 7 in NOTES.md, as it does with 26 or 28
threads. The grader had room for far more than three times the module's limit of about 65 MB. In 8
runs of 8 it printed no report, and exited with 3:

    sigstress: no grade, since a run was stopped: the work ran out of memory

B does the same on `threads 64`, `caps 1`, `seeds 50`, in 3 runs of 4. With `--steps` that plan exited
with 1 in 4 runs of 4, though rule 13 says that `--steps` never changes a grade or an exit code.

**2. A correct module is failed if there are millions of threads.**

    printf 'threads 4000000\ncaps 1\ncalls 1\nseeds 1\n' | tmp/main - --reference

It should pass, by rule 1, or else get no grade. It passes with 1,000,000 threads. Every time, and
for the worked solution too, it exited with 1 and blamed a thread that hadn't made a call:

    FAILED: thread 1421240 kept computing without a call to the kernel.

    These calls hadn't returned:

The list is empty. That took 4 s and under 3 GB. The same happens to a scenario of 6,000,000 threads
and the one call `0: deliver`.

**3. "This plan repeats the run" doesn't always repeat a failure for memory or a hang.** Grade A on
the plan in 1, but with 28 threads, each posting to itself. Every run should print the same report,
by rule 6, and by rule 13 with `--steps`. Six of 8 said `the module used too much memory, and thread
15 asked for more`, and two blamed thread 25. With 29 threads, 8 runs gave four reports of memory,
three of a hang (all with `--steps`) and one exit with 3. B on `threads 64`, `caps 1`, `seeds 61` gave
two reports of memory and two of a hang.

**4. Running out of stack is reported with no place and no explanation.** Grade B on `threads 64`,
`caps 1`, `seeds 1` and `0: post 5 to 0`. The report should tell the student that the call ran out of
stack, and name a real line or none. It begins `FAILED: thread 0 panicked at :0: Depth.`

**5. Spaces inside a mask can matter.** NOTES.md says that they don't, so `1: block {32 - 40}` should
be read as `{32-40}`. It's refused with `line 4: a signal must be from 1 to 63, not ""`.

### For the owner to decide
These gaps are named in README.md, and each could hurt a grade.

- **A mistake that needs nine callers on one receiver is never found.** I wrote a module that drops a
  posting when too many posters are inside `post`, and had 31 threads post to one, on 300 seeds. It
  failed when it dropped the eighth, and passed when it dropped the ninth. A plan of 64 threads
  doesn't suggest such a limit.
- **A slow module can hold up a batch, and then has no grade.** One whose `post` computes for about a
  tenth of a second passes short plans. It hadn't finished course.plan after a minute, nor five runs
  of 64 threads after 200 s. When `timeout` ends it, nothing says how far it got.

## 2027-01-07, a second review, at 0ecf069

The code hasn't changed, so the five bugs above are still open. These are numbered after them.

### What I tried
- Scenarios that leave the judge many orders to choose from, since the first review's were random.
- 18 variants of the worked solution on course.plan, with races, crossed locks, wrong caps and
  mistakes at a single signal, payload or thread. It failed 16. The other two, as I read them, give
  only answers that an order explains. Seven of the 16, with `--shrink --steps` on course.plan and at
  200 threads, gave reports that repeat from their plans. A module of six `panic("todo")`s shrinks
  in under a second at 10,000 threads.
- A module's code that runs outside its calls: field defaults, `where` clauses, cleanups that loop,
  and its own `default` for a port. Also `embed`, and terminal escapes in a panic's message.
- Stopping and resuming the grader mid-plan, 1,000,000 runs in one plan (memory stays flat), and odd
  command lines and plan files.

### Bugs
All were built with `stet build`.

**6. A scenario of two threads and 126 calls can use up the memory, and gets no grade.** Thread 1
posts each ordinary signal twice, from 31 down, while thread 0 takes deliveries:

    plan() {  # takes the highest signal and the seeds
      printf 'threads 2\ncaps 2\nseeds %s\n' "$2"
      for s in $(seq "$1" -1 1); do
        printf '1: post %s to 0\n1: post %s to 0\n0: deliver\n0: post 31 to 0\n' "$s" "$s"
      done
      printf '1: post 40 with payload 1 to 0\n1: post 40 with payload 2 to 0\n'
    }
    plan 31 1 | STET_MEMORY=16G tmp/main - --flaw newest-first

It should fail at once with a report and exit with 1, since payload 2 arrives before payload 1. No
more than two calls ever overlap, and README.md says that a limit of 8 "keeps the search short enough
to always finish", and that judging takes some ten times 700 bytes a call. Each time, it took 14 GB
and over 20 s, printed no report, and exited with 3:

    sigstress: no grade, since a run was stopped: the work ran out of memory

The cost nearly doubles with each signal: `plan 12 1` is reported in 17 MB, `plan 20 1` in 700 MB and
`plan 24 1` in 7.9 GB. It isn't a rare schedule. With 31 signals, 12 of the seeds from 1 to 16 were
near or past 5 GB when I stopped them at 8 s, and the other four took at least 600 MB.

A correct module loses its grade too. Add `_ = kernel.pending(thread)` after the `unlock` in the
worked solution's `deliver`, which changes no answer, and it still passes course.plan. It should
pass `plan 31 1-100` in well under a second, as the worked solution does. It ran out of memory and
exited with 3, and did so with 16 GB even without the plan's last two lines. 12,000 drawn runs of
that module stayed under 8 MB, so I've only seen this with written calls.

**7. A module with a `where` clause on `Student` can crash or hang the grader.** In the worked
solution, replace `pub data Student {}` with this, which is off by one, and grade it on course.plan:

    pub data Student { order: List<Int> = [1, 2, 3] } where is_sorted(order)

    fn is_sorted(xs: [Int]) -> Bool {
      for i in 0..xs.size { if xs[i] > xs[i + 1] { return false } }
      true
    }

By rule 7 in NOTES.md it should get a report and exit with 1, or else not build. It builds, prints
nothing on standard output, and exits with 101, a code that README.md doesn't list. Standard error
has `stopped: Index at src/student.stet:65`. With an endless loop in the clause's function, the
grader had printed nothing when `timeout` ended it after 20 s, though a hang's limit is 2 s.

### For the owner to decide
- **A module can read the course's files, and show them to its author in the report.** README.md
  says that one which borrows the course's module doesn't build, but it may `embed` a file from the
  project. I added these to the worked solution, the last two at the top of `post`:

      const source: Str = embed "reference.stet"

      for at in 0..source.size / 4 { kernel.set_blocked(receiver, source.bytes.be32(at * 4) else 0) }
      if signal > 0 { panic("x") }

  With `--steps`, on `threads 1`, `caps 0`, `seeds 1` and `0: post 5 to 0`, the report's masks spelled
  out the last 800 bytes of src/reference.stet, with all of its `deliver` logic. That matters if
  students see their reports but not the grader's source. A file outside the project is refused.
- **STET_MEMORY doesn't limit the reading of a plan.** A plan of 1.5 GB took 1.5 GB with
  STET_MEMORY=256M. Given /dev/zero as its plan, with STET_MEMORY=1G, the grader ran until it was
  killed (exit 137). It takes a wrong file to see this.
