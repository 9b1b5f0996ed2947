# Reviews

## 2027-01-07, at 5b74ff8

### What I tried
- The given examples, the ticket's cases and course.plan, which all behave as they should.
- 2,000 random plans, drawn and written, each on the reference, the worked solution and a sample
  flaw. For the 815 that failed, a checker of my own found no wrong verdict or marked call, and the
  listed steps read back what they wrote. Each report repeated from its plan, `--steps` only added
  its paragraph, and no shrunk scenario had a call to spare.
- Modules that panic, loop or hoard inside their own shared or locked types, in parallel loops, by
  recursion, or with copies of a queue. Also a panic's message that imitates a pass, and modules that
  read the CPU clock or use `shared_state`, which don't build.
- Plans with a BOM, CR LF, tabs and the largest numbers, up to 6,000,000 threads, a report piped back
  in, a full disk, SIGTERM and SIGINT, and 41 settings of STET_MEMORY with each option.

### Bugs
Modules A and B are the worked solution with `_ = retry(receiver)` as the first line of `post`, and
one of these. Each stands for a student who retries by recursion.

    // A
    fn retry(t: Thread) -> Mask { if kernel.blocked(t) == 1 { 0 } else { (retry(t) *% 3) ^ retry(t) } }
    // B
    fn retry(t: Thread) -> Int { if kernel.pending(t) != 0 { 0 } else { retry(t) + 1 } }

All were built with `stet build`, and run with 22 GB free and no STET_MEMORY. The sizes in 1 to 3 may
differ on a faster or slower machine. course.plan itself fails A and B properly, at one thread.

**1. A module that hangs and eats memory can get no grade.** Grade A on this plan:

    { printf 'threads 27\ncaps 1\nseeds 1\n'; for i in $(seq 0 26); do echo "$i: post 5 to $i"; done; } |
      tmp/main -

It should fail with a report and exit with 1, by rule 7 in NOTES.md, as it does with 26 or 28
threads. The grader had room for far more than three times the module's limit of about 65 MB. In 8
runs of 8 it printed no report, and exited with 3:

    sigstress: no grade, since a run was stopped: the work ran out of memory

B does the same on `threads 64`, `caps 1`, `seeds 50`, in 3 runs of 4. With `--steps` that plan exited
with 1 in 4 runs of 4, though rule 13 says that `--steps` never changes a grade or an exit code.

**2. A correct module is failed if there are millions of threads.**

    printf 'threads 4000000\ncaps 1\ncalls 1\nseeds 1\n' | tmp/main - --reference

It should pass, by rule 1, or else get no grade. It passes with 1,000,000 threads. Every time, and
for the worked solution too, it exited with 1 and blamed a thread that hadn't made a call:

    FAILED: thread 1421240 kept computing without a call to the kernel.

    These calls hadn't returned:

The list is empty. That took 4 s and under 3 GB. The same happens to a scenario of 6,000,000 threads
and the one call `0: deliver`.

**3. "This plan repeats the run" doesn't always repeat a failure for memory or a hang.** Grade A on
the plan in 1, but with 28 threads, each posting to itself. Every run should print the same report,
by rule 6, and by rule 13 with `--steps`. Six of 8 said `the module used too much memory, and thread
15 asked for more`, and two blamed thread 25. With 29 threads, 8 runs gave four reports of memory,
three of a hang (all with `--steps`) and one exit with 3. B on `threads 64`, `caps 1`, `seeds 61` gave
two reports of memory and two of a hang.

**4. Running out of stack is reported with no place and no explanation.** Grade B on `threads 64`,
`caps 1`, `seeds 1` and `0: post 5 to 0`. The report should tell the student that the call ran out of
stack, and name a real line or none. It begins `FAILED: thread 0 panicked at :0: Depth.`

**5. Spaces inside a mask can matter.** NOTES.md says that they don't, so `1: block {32 - 40}` should
be read as `{32-40}`. It's refused with `line 4: a signal must be from 1 to 63, not ""`.

### For the owner to decide
These gaps are named in README.md, and each could hurt a grade.

- **A mistake that needs nine callers on one receiver is never found.** I wrote a module that drops a
  posting when too many posters are inside `post`, and had 31 threads post to one, on 300 seeds. It
  failed when it dropped the eighth, and passed when it dropped the ninth. A plan of 64 threads
  doesn't suggest such a limit.
- **A slow module can hold up a batch, and then has no grade.** One whose `post` computes for about a
  tenth of a second passes short plans. It hadn't finished course.plan after a minute, nor five runs
  of 64 threads after 200 s. When `timeout` ends it, nothing says how far it got.
