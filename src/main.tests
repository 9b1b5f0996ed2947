// These tests run the real main on a simulated machine.
import server/scenarios { CommandResult, run_command, start_command }

const small_plan = "threads 1 3\ncaps 0 2\ncalls 20\nseeds 1-5\n"

fn with_tool(scene: fn()) {
  scenarios.run(main, autostart: false, files: [("plan", small_plan)], scene)
}

fn refused(message: Str) -> CommandResult {
  CommandResult { exit_code: 2, stderr: "sigstress: {message}\n" }
}

test "a correct module passes every run of the plan" with scenarios {
  with_tool(() => {
    result = run_command(each("plan", "plan --reference", "-"), input: small_plan)
    expect result.exit_code == 0 and result.stderr == ""
    expect result.stdout.starts_with("PASSED: 20 runs, ")
  })
}

// A report from an earlier version has to repeat, so a seed's calls and schedule mustn't change.
test "a plan without call lines prints what it always has" with scenarios {
  with_tool(() => {
    expect run_command("plan").stdout
      == "PASSED: 20 runs, 958 calls, 119 postings refused at a cap.\n"
    expect run_command(
      "- --flaw early-cap-check",
      input: "threads 2\ncaps 1\ncalls 2\nseeds 1-5000",
    ).stdout == """
      FAILED: no sequential order explains these calls on thread 0's signals.

         began  ended  thread  call                      answer
      >  1      5      0       post 32 with payload 238  accepted
         2      3      1       post 32 with payload 57   accepted
         4      8      1       post 32 with payload 72   full

      No order gets past the call that's marked with >. One order reaches it with
      \{32} pending, \{} blocked and 1 of 1 queued,
      and then the answer should be: full.

      This plan repeats the run:
      threads 2
      caps 1
      calls 2
      seeds 22

      """
  })
}

test "the plan at the end of a report repeats that report" with scenarios {
  with_tool(() => {
    first = run_command("- --flaw unlocked-post", input: "threads 3\ncaps 2\nseeds 1-50")
    expect first.exit_code == 1 and first.stderr == ""
    expect first.stdout.starts_with("FAILED: no sequential order explains")

    repeat = first.stdout.cut_text("This plan repeats the run:\n").1 else panic("it has no plan")
    expect run_command("- --flaw unlocked-post", input: repeat) == first
  })
}

test "the first run that fails is the one that's printed" with scenarios {
  with_tool(() => {
    // No slot can be wasted while the cap is 0.
    result = run_command("- --flaw wasted-slot", input: "threads 2 3\ncaps 0 1 2\nseeds 4-9")
    expect result.stdout.ends_with("threads 2\ncaps 1\ncalls 50\nseeds 4\n")
  })
}

test "without seeds, the schedules differ from one command to the next" with scenarios {
  with_tool(() => {
    first = run_command("- --flaw wasted-slot", input: "threads 2\ncaps 1")
    second = run_command("- --flaw wasted-slot", input: "threads 2\ncaps 1")
    expect first.exit_code == 1 and second.exit_code == 1
    expect first.stdout != second.stdout
  })
}

test "a wrong plan or command line gets no grade" with scenarios {
  with_tool(() => {
    expect run_command("missing") == refused("\"missing\": no such file or folder")
    expect run_command("-", input: "threads 2") == refused("bad plan: it needs a caps line")
    scenarios.write_file("binary", [0xff])
    expect run_command("binary") == refused("bad plan: it isn't UTF-8")
    for arguments in ["", "plan --flaw none", "plan --reference --flaw wasted-slot"] {
      result = run_command(arguments)
      expect result.exit_code == 2 and result.stdout == ""
    }
  })
}

test "a report that can't be printed isn't a pass" with scenarios {
  with_tool(() => {
    process = start_command("plan")
    process.close_output()
    expect process.wait_for_exit(1h) == 3
  })
}

test "a scenario is run and counted like any plan" with scenarios {
  with_tool(() => {
    input = """
      threads 1
      caps 0-2
      seeds 1-2
      0: post 5 to 0
      0: post 5 to 0   # merges
      0: post 40 with payload 7 to 0
      0: post 40 with payload 8 to 0
      0: deliver
      """
    stdout = "PASSED: 6 runs, 54 calls, 6 postings refused at a cap.\n"
    expect run_command("-", input: input) == CommandResult { exit_code: 0, stdout }
  })
}

test "a scenario's report ends with its calls" with scenarios {
  with_tool(() => {
    input = """
      threads 2 3
      1: block \{40 3-4}
      caps 2
      1: post 3 to 1
      1: deliver
      1: read pending
      seeds 9-12
      """
    stdout = """
      FAILED: no sequential order explains these calls on thread 1's signals.

         began  ended  thread  call            answer
         1      2      1       block \{3 4 40}  done
         3      4      1       post 3          done
      >  5      6      1       deliver         3

      No order gets past the call that's marked with >. One order reaches it with
      \{3} pending, \{3 4 40} blocked and 0 of 2 queued,
      and then the answer should be: nothing.

      This plan repeats the run:
      threads 2
      caps 2
      seeds 9
      1: block \{3 4 40}
      1: post 3 to 1
      1: deliver
      1: read pending

      """
    expect run_command("- --flaw ignores-blocked", input: input)
      == CommandResult { exit_code: 1, stdout }
  })
}

test "a wrong call is refused with its line's number" with scenarios {
  with_tool(() => {
    expect run_command("-", input: "threads 2\ncaps 1\n0: post 31 to 1\n0: post 32 to 1\n")
      == refused("bad plan: line 4: signal 32 is queued, so it needs a payload")
    expect run_command("-", input: "caps 1\n0: post 5 to 2\nthreads 4 2\n")
      == refused("bad plan: line 2: thread 2 doesn't exist in a run of 2 threads")
  })
}

test "a written race is found, and the plan in its report repeats that report" with scenarios {
  with_tool(() => {
    race = "2: post 32 with payload 2 to 0\n1: post 32 with payload 1 to 0\n"
    first = run_command("- --flaw early-cap-check", input: "{race}threads 3\ncaps 1\nseeds 1-100")
    expect first.exit_code == 1
    expect first.stdout.ends_with(
      "1: post 32 with payload 1 to 0\n2: post 32 with payload 2 to 0\n"
    )

    repeat = first.stdout.cut_text("This plan repeats the run:\n").1 else panic("it has no plan")
    expect run_command("- --flaw early-cap-check", input: repeat) == first
  })
}

test "a pass isn't changed by --shrink" with scenarios {
  with_tool(() => {
    input = """
      # Two senders race for the last slot.
      1: post 32 with payload 1 to 0
      2: post 32 with payload 2 to 0
      threads 3
      caps 1
      seeds 1-100
      """
    stdout = "PASSED: 100 runs, 1,200 calls, 100 postings refused at a cap.\n"
    expect run_command("- --shrink", input: input) == CommandResult { exit_code: 0, stdout }
  })
}

test "a scenario is shrunk, and reported on its lowest seed" with scenarios {
  with_tool(() => {
    input = """
      threads 1
      caps 1
      seeds 7
      0: post 3 to 0
      0: read pending
      0: block \{9}
      0: post 5 to 0
      0: deliver
      """
    stdout = """
      FAILED: no sequential order explains these calls on thread 0's signals.

         began  ended  thread  call            answer
         1      2      0       post 3          done
         3      4      0       post 5          done
         5      6      0       unblock \{1-63}  done
      >  7      8      0       deliver         5

      No order gets past the call that's marked with >. One order reaches it with
      \{3 5} pending, \{} blocked and 0 of 1 queued,
      and then it should deliver signal 3.

      This plan repeats the run:
      threads 1
      caps 1
      seeds 1
      0: post 3 to 0
      0: post 5 to 0
      # Shrunk from 5 calls to 2.

      """
    expect run_command("- --flaw highest-first --shrink", input: input)
      == CommandResult { exit_code: 1, stdout }
  })
}

test "a drawn run is shrunk to a scenario" with scenarios {
  with_tool(() => {
    input = """
      threads 1
      caps 1
      calls 6
      seeds 12
      """
    stdout = """
      FAILED: no sequential order explains these calls on thread 0's signals.

         began  ended  thread  call                     answer
      >  1      2      0       post 36 with payload 18  full

      No order gets past the call that's marked with >. One order reaches it with
      \{} pending, \{} blocked and 0 of 1 queued,
      and then the answer should be: accepted.

      This plan repeats the run:
      threads 1
      caps 1
      seeds 1
      0: post 36 with payload 18 to 0
      # Shrunk from 6 calls to 1.

      """
    expect run_command("- --flaw wasted-slot --shrink", input: input)
      == CommandResult { exit_code: 1, stdout }
  })
}

test "a run that needs all its calls keeps its report" with scenarios {
  with_tool(() => {
    input = """
      threads 1
      caps 2
      seeds 500
      0: post 63 with payload 255 to 0
      0: post 63 with payload 0 to 0
      """
    stdout = """
      FAILED: no sequential order explains these calls on thread 0's signals.

         began  ended  thread  call                      answer
         1      2      0       post 63 with payload 255  accepted
         3      4      0       post 63 with payload 0    accepted
         5      6      0       unblock \{1-63}            done
      >  7      8      0       deliver                   63 with payload 0 from thread 0

      No order gets past the call that's marked with >. One order reaches it with
      \{63} pending, \{} blocked and 2 of 2 queued,
      and then it should deliver the sender's oldest: 63 with payload 255 from thread 0.

      This plan repeats the run:
      threads 1
      caps 2
      seeds 500
      0: post 63 with payload 255 to 0
      0: post 63 with payload 0 to 0
      # Not shrunk.

      """
    expect run_command("- --flaw newest-first --shrink", input: input)
      == CommandResult { exit_code: 1, stdout }
  })
}

test "--steps shows where two calls' accesses crossed" with scenarios {
  with_tool(() => {
    input = """
      threads 2
      caps 0
      seeds 3
      0: post 28 to 1
      1: post 31 to 1
      """
    stdout = """
      FAILED: no sequential order explains these calls on thread 1's signals.

         began  ended  thread  call            answer
         1      3      0       post 28         done
         2      4      1       post 31         done
         8      9      1       unblock \{1-63}  done
      >  10     14     1       deliver         31

      No order gets past the call that's marked with >. One order reaches it with
      \{28 31} pending, \{} blocked and 0 of 0 queued,
      and then it should deliver signal 28.

      Their steps were:
        began  thread  step           on  value
        2      1       read pending   1   \{}
        1      0       read pending   1   \{}
        1      0       write pending  1   \{28}
        2      1       write pending  1   \{31}
        10     1       lock           1
        10     1       read pending   1   \{31}
        10     1       read blocked   1   \{}
        10     1       read queue     1   0
        10     1       read pending   1   \{31}
        10     1       write pending  1   \{}
        10     1       unlock         1

      This plan repeats the run:
      threads 2
      caps 0
      seeds 3
      0: post 28 to 1
      1: post 31 to 1

      """
    expect run_command("- --flaw unlocked-post --steps", input: input)
      == CommandResult { exit_code: 1, stdout }
  })
}

test "a lock is listed once, when it's asked for" with scenarios {
  with_tool(() => {
    input = """
      threads 2
      caps 1
      seeds 1-100
      0: post 40 with payload 1 to 0
      1: post 40 with payload 2 to 0
      """
    stdout = """
      FAILED: no sequential order explains these calls on thread 0's signals.

         began  ended  thread  call                    answer
         1      3      1       post 40 with payload 2  accepted
      >  2      4      0       post 40 with payload 1  accepted

      No order gets past the call that's marked with >. One order reaches it with
      \{40} pending, \{} blocked and 1 of 1 queued,
      and then the answer should be: full.

      Their steps were:
        began  thread  step             on  value
        2      0       read queue size  0   0
        1      1       read queue size  0   0
        1      1       lock             0
        2      0       lock             0   waits
        1      1       enqueue          0   40 with payload 2 from thread 1
        1      1       read pending     0   \{}
        1      1       write pending    0   \{40}
        1      1       unlock           0
        2      0       enqueue          0   40 with payload 1 from thread 0
        2      0       read pending     0   \{40}
        2      0       write pending    0   \{40}
        2      0       unlock           0

      This plan repeats the run:
      threads 2
      caps 1
      seeds 1
      0: post 40 with payload 1 to 0
      1: post 40 with payload 2 to 0

      """
    expect run_command("- --flaw early-cap-check --steps", input: input)
      == CommandResult { exit_code: 1, stdout }
  })
}

test "the steps stop where the marked call ends" with scenarios {
  with_tool(() => {
    input = """
      threads 1
      caps 2
      seeds 1
      0: post 40 with payload 7 to 0
      0: post 40 with payload 9 to 0
      0: deliver
      0: post 5 to 0
      """
    stdout = """
      FAILED: no sequential order explains these calls on thread 0's signals.

         began  ended  thread  call                    answer
         1      2      0       post 40 with payload 7  accepted
         3      4      0       post 40 with payload 9  accepted
      >  5      6      0       deliver                 40 with payload 9 from thread 0

      No order gets past the call that's marked with >. One order reaches it with
      \{40} pending, \{} blocked and 2 of 2 queued,
      and then it should deliver the sender's oldest: 40 with payload 7 from thread 0.

      Their steps were:
        began  thread  step             on  value
        1      0       lock             0
        1      0       read queue size  0   0
        1      0       enqueue          0   40 with payload 7 from thread 0
        1      0       read pending     0   \{}
        1      0       write pending    0   \{40}
        1      0       unlock           0
        3      0       lock             0
        3      0       read queue size  0   1
        3      0       enqueue          0   40 with payload 9 from thread 0
        3      0       read pending     0   \{40}
        3      0       write pending    0   \{40}
        3      0       unlock           0
        5      0       lock             0
        5      0       read pending     0   \{40}
        5      0       read blocked     0   \{}
        5      0       read queue       0   2
        5      0       dequeue          0   40 with payload 9 from thread 0
        5      0       unlock           0

      This plan repeats the run:
      threads 1
      caps 2
      seeds 1
      0: post 40 with payload 7 to 0
      0: post 40 with payload 9 to 0
      0: deliver
      0: post 5 to 0

      """
    expect run_command("- --flaw newest-first --steps", input: input)
      == CommandResult { exit_code: 1, stdout }
  })
}

test "the steps leave out other receivers' calls, and a flaw's blocking" with scenarios {
  with_tool(() => {
    input = """
      threads 2
      caps 1
      seeds 1
      0: post 9 to 1
      0: block \{5}
      0: post 5 to 0
      0: post 33 with payload 1 to 1
      0: read pending
      0: deliver
      """
    stdout = """
      FAILED: no sequential order explains these calls on thread 0's signals.

         began  ended  thread  call          answer
         3      4      0       block \{5}     done
         5      6      0       post 5        done
         9      10     0       read pending  \{5}
      >  11     12     0       deliver       5

      No order gets past the call that's marked with >. One order reaches it with
      \{5} pending, \{5} blocked and 0 of 1 queued,
      and then the answer should be: nothing.

      Their steps were:
        began  thread  step           on  value
        5      0       lock           0
        5      0       read pending   0   \{}
        5      0       write pending  0   \{5}
        5      0       unlock         0
        9      0       read pending   0   \{5}
        11     0       lock           0
        11     0       read pending   0   \{5}
        11     0       read queue     0   0
        11     0       read pending   0   \{5}
        11     0       write pending  0   \{}
        11     0       unlock         0

      This plan repeats the run:
      threads 2
      caps 1
      seeds 1
      0: post 9 to 1
      0: block \{5}
      0: post 5 to 0
      0: post 33 with payload 1 to 1
      0: read pending
      0: deliver

      """
    expect run_command("- --flaw ignores-blocked --steps", input: input)
      == CommandResult { exit_code: 1, stdout }
  })
}

test "a shrunk report has the steps of the shrunk run" with scenarios {
  with_tool(() => {
    input = """
      threads 1
      caps 1
      seeds 7
      0: post 5 to 0
      0: deliver
      0: post 32 with payload 0 to 0
      0: read pending
      """
    stdout = """
      FAILED: no sequential order explains these calls on thread 0's signals.

         began  ended  thread  call                    answer
      >  1      2      0       post 32 with payload 0  full

      No order gets past the call that's marked with >. One order reaches it with
      \{} pending, \{} blocked and 0 of 1 queued,
      and then the answer should be: accepted.

      Their steps were:
        began  thread  step             on  value
        1      0       lock             0
        1      0       read queue size  0   0
        1      0       unlock           0

      This plan repeats the run:
      threads 1
      caps 1
      seeds 1
      0: post 32 with payload 0 to 0
      # Shrunk from 4 calls to 1.

      """
    expect run_command("- --flaw wasted-slot --shrink --steps", input: input)
      == CommandResult { exit_code: 1, stdout }
  })
}

test "only the last 200 steps are shown" with scenarios {
  with_tool(() => {
    input = "threads 1\ncaps 1\nseeds 1\n"
      + "0: read pending\n".repeat(2)
      + "0: post 5 to 0\n".repeat(49)
      + "0: post 32 with payload 0 to 0\n"

    var call_rows = "", step_rows = ""
    for began in 5..=101 by 2 {
      (start, end) = ("{began}".pad_end(5), "{began + 1}".pad_end(5))
      call_rows.add("   {start}  {end}  0       post 5                  done\n")
      step_rows.add("""
          {start}  0       lock             0
          {start}  0       read pending     0   {if began == 5 { "\{}" } else { "\{5}" }}
          {start}  0       write pending    0   \{5}
          {start}  0       unlock           0

        """)
    }

    stdout = """
      FAILED: no sequential order explains these calls on thread 0's signals.

         began  ended  thread  call                    answer
         1      2      0       read pending            \{}
         3      4      0       read pending            \{}
      {call_rows}>  103    104    0       post 32 with payload 0  full

      No order gets past the call that's marked with >. One order reaches it with
      \{5} pending, \{} blocked and 0 of 1 queued,
      and then the answer should be: accepted.

      Their last 200 steps were:
        began  thread  step             on  value
        3      0       read pending     0   \{}
      {step_rows}  103    0       lock             0
        103    0       read queue size  0   0
        103    0       unlock           0

      This plan repeats the run:
      {input}
      """
    expect run_command("- --flaw wasted-slot --steps", input: input)
      == CommandResult { exit_code: 1, stdout }
  })
}

test "a pass isn't changed by --steps" with scenarios {
  with_tool(() => {
    input = """
      threads 1
      caps 1
      seeds 1-3
      0: post 40 with payload 1 to 0
      0: post 40 with payload 2 to 0
      """
    stdout = "PASSED: 3 runs, 18 calls, 3 postings refused at a cap.\n"
    expect run_command("- --reference --steps", input: input)
      == CommandResult { exit_code: 0, stdout }
  })
}
