// Tests the command with --steps.
import server/scenarios { CommandResult, run_command }
import ../main { with_tool }

test "a pass isn't changed by --steps" with scenarios {
  with_tool(() => {
    input = """
      threads 1
      caps 1
      seeds 1-3
      0: post 40 with payload 1 to 0
      0: post 40 with payload 2 to 0
      """
    stdout = "PASSED: 3 runs, 18 calls, 3 postings refused at a cap.\n"
    expect run_command("- --reference --steps", input: input)
      == CommandResult { exit_code: 0, stdout }
  })
}

test "--steps shows where two calls' accesses crossed" with scenarios {
  with_tool(() => {
    input = """
      threads 2
      caps 0
      seeds 3
      0: post 28 to 1
      1: post 31 to 1
      """
    stdout = """
      FAILED: no sequential order explains these calls on thread 1's signals.

         began  ended  thread  call            answer
         1      3      0       post 28         done
         2      4      1       post 31         done
         8      9      1       unblock \{1-63}  done
      >  10     14     1       deliver         31

      No order gets past the call that's marked with >. One order reaches it with
      \{28 31} pending, \{} blocked and 0 of 0 queued,
      and then it should deliver signal 28.

      Their steps were:
        began  thread  step           on  value
        2      1       read pending   1   \{}
        1      0       read pending   1   \{}
        1      0       write pending  1   \{28}
        2      1       write pending  1   \{31}
        10     1       lock           1
        10     1       read pending   1   \{31}
        10     1       read blocked   1   \{}
        10     1       read queue     1   0
        10     1       read pending   1   \{31}
        10     1       write pending  1   \{}
        10     1       unlock         1

      This plan repeats the run:
      threads 2
      caps 0
      seeds 3
      0: post 28 to 1
      1: post 31 to 1

      """
    expect run_command("- --flaw unlocked-post --steps", input: input)
      == CommandResult { exit_code: 1, stdout }
  })
}

test "the steps show a delivery that took no lock crossing a posting" with scenarios {
  with_tool(() => {
    input = """
      threads 2
      caps 0
      seeds 1-100
      0: post 5 to 0
      0: deliver
      1: post 9 to 0
      """
    stdout = """
      FAILED: no sequential order explains these calls on thread 0's signals.

         began  ended  thread  call            answer
         1      3      0       post 5          done
         2      6      1       post 9          done
         4      5      0       deliver         5
         8      9      0       unblock \{1-63}  done
      >  11     12     0       deliver         5

      No order gets past the call that's marked with >. One order reaches it with
      \{9} pending, \{} blocked and 0 of 0 queued,
      and then it should deliver signal 9.

      Their steps were:
        began  thread  step           on  value
        1      0       lock           0
        1      0       read pending   0   \{}
        1      0       write pending  0   \{5}
        2      1       lock           0   waits
        1      0       unlock         0
        4      0       read pending   0   \{5}
        4      0       read blocked   0   \{}
        4      0       read queue     0   0
        2      1       read pending   0   \{5}
        4      0       read pending   0   \{5}
        4      0       write pending  0   \{}
        2      1       write pending  0   \{5 9}
        2      1       unlock         0
        11     0       read pending   0   \{5 9}
        11     0       read blocked   0   \{}
        11     0       read queue     0   0
        11     0       read pending   0   \{5 9}
        11     0       write pending  0   \{9}

      This plan repeats the run:
      threads 2
      caps 0
      seeds 7
      0: post 5 to 0
      0: deliver
      1: post 9 to 0

      """
    expect run_command("- --flaw unlocked-deliver --steps", input: input)
      == CommandResult { exit_code: 1, stdout }
  })
}

test "the steps show a refused posting that set its bit" with scenarios {
  with_tool(() => {
    input = """
      threads 1
      caps 0
      seeds 1
      0: post 40 with payload 1 to 0
      0: read pending
      """
    stdout = """
      FAILED: no sequential order explains these calls on thread 0's signals.

         began  ended  thread  call                    answer
         1      2      0       post 40 with payload 1  full
      >  3      4      0       read pending            \{40}

      No order gets past the call that's marked with >. One order reaches it with
      \{} pending, \{} blocked and 0 of 0 queued,
      and then the answer should be: \{}.

      Their steps were:
        began  thread  step             on  value
        1      0       lock             0
        1      0       read queue size  0   0
        1      0       read pending     0   \{}
        1      0       write pending    0   \{40}
        1      0       unlock           0
        3      0       read pending     0   \{40}

      This plan repeats the run:
      threads 1
      caps 0
      seeds 1
      0: post 40 with payload 1 to 0
      0: read pending

      """
    expect run_command("- --flaw refusal-sets-bit --steps", input: input)
      == CommandResult { exit_code: 1, stdout }
  })
}

test "a lock is listed once among the steps, when it's asked for" with scenarios {
  with_tool(() => {
    input = """
      threads 2
      caps 1
      seeds 1-100
      0: post 40 with payload 1 to 0
      1: post 40 with payload 2 to 0
      """
    stdout = """
      FAILED: no sequential order explains these calls on thread 0's signals.

         began  ended  thread  call                    answer
         1      3      1       post 40 with payload 2  accepted
      >  2      4      0       post 40 with payload 1  accepted

      No order gets past the call that's marked with >. One order reaches it with
      \{40} pending, \{} blocked and 1 of 1 queued,
      and then the answer should be: full.

      Their steps were:
        began  thread  step             on  value
        2      0       read queue size  0   0
        1      1       read queue size  0   0
        1      1       lock             0
        2      0       lock             0   waits
        1      1       enqueue          0   40 with payload 2 from thread 1
        1      1       read pending     0   \{}
        1      1       write pending    0   \{40}
        1      1       unlock           0
        2      0       enqueue          0   40 with payload 1 from thread 0
        2      0       read pending     0   \{40}
        2      0       write pending    0   \{40}
        2      0       unlock           0

      This plan repeats the run:
      threads 2
      caps 1
      seeds 1
      0: post 40 with payload 1 to 0
      1: post 40 with payload 2 to 0

      """
    expect run_command("- --flaw early-cap-check --steps", input: input)
      == CommandResult { exit_code: 1, stdout }
  })
}

test "the steps stop where the marked call ends" with scenarios {
  with_tool(() => {
    input = """
      threads 1
      caps 2
      seeds 1
      0: post 40 with payload 7 to 0
      0: post 40 with payload 9 to 0
      0: deliver
      0: post 5 to 0
      """
    stdout = """
      FAILED: no sequential order explains these calls on thread 0's signals.

         began  ended  thread  call                    answer
         1      2      0       post 40 with payload 7  accepted
         3      4      0       post 40 with payload 9  accepted
      >  5      6      0       deliver                 40 with payload 9 from thread 0

      No order gets past the call that's marked with >. One order reaches it with
      \{40} pending, \{} blocked and 2 of 2 queued,
      and then it should deliver the sender's oldest: 40 with payload 7 from thread 0.

      Their steps were:
        began  thread  step             on  value
        1      0       lock             0
        1      0       read queue size  0   0
        1      0       enqueue          0   40 with payload 7 from thread 0
        1      0       read pending     0   \{}
        1      0       write pending    0   \{40}
        1      0       unlock           0
        3      0       lock             0
        3      0       read queue size  0   1
        3      0       enqueue          0   40 with payload 9 from thread 0
        3      0       read pending     0   \{40}
        3      0       write pending    0   \{40}
        3      0       unlock           0
        5      0       lock             0
        5      0       read pending     0   \{40}
        5      0       read blocked     0   \{}
        5      0       read queue       0   2
        5      0       dequeue          0   40 with payload 9 from thread 0
        5      0       unlock           0

      This plan repeats the run:
      threads 1
      caps 2
      seeds 1
      0: post 40 with payload 7 to 0
      0: post 40 with payload 9 to 0
      0: deliver
      0: post 5 to 0

      """
    expect run_command("- --flaw newest-first --steps", input: input)
      == CommandResult { exit_code: 1, stdout }
  })
}

test "the steps leave out other receivers' calls, and a flaw's blocking" with scenarios {
  with_tool(() => {
    input = """
      threads 2
      caps 1
      seeds 1
      0: post 9 to 1
      0: block \{5}
      0: post 5 to 0
      0: post 33 with payload 1 to 1
      0: read pending
      0: deliver
      """
    stdout = """
      FAILED: no sequential order explains these calls on thread 0's signals.

         began  ended  thread  call          answer
         3      4      0       block \{5}     done
         5      6      0       post 5        done
         9      10     0       read pending  \{5}
      >  11     12     0       deliver       5

      No order gets past the call that's marked with >. One order reaches it with
      \{5} pending, \{5} blocked and 0 of 1 queued,
      and then the answer should be: nothing.

      Their steps were:
        began  thread  step           on  value
        5      0       lock           0
        5      0       read pending   0   \{}
        5      0       write pending  0   \{5}
        5      0       unlock         0
        9      0       read pending   0   \{5}
        11     0       lock           0
        11     0       read pending   0   \{5}
        11     0       read queue     0   0
        11     0       read pending   0   \{5}
        11     0       write pending  0   \{}
        11     0       unlock         0

      This plan repeats the run:
      threads 2
      caps 1
      seeds 1
      0: post 9 to 1
      0: block \{5}
      0: post 5 to 0
      0: post 33 with payload 1 to 1
      0: read pending
      0: deliver

      """
    expect run_command("- --flaw ignores-blocked --steps", input: input)
      == CommandResult { exit_code: 1, stdout }
  })
}

test "a shrunk report has the steps of the shrunk run" with scenarios {
  with_tool(() => {
    input = """
      threads 1
      caps 1
      seeds 7
      0: post 5 to 0
      0: deliver
      0: post 32 with payload 0 to 0
      0: read pending
      """
    stdout = """
      FAILED: no sequential order explains these calls on thread 0's signals.

         began  ended  thread  call                    answer
      >  1      2      0       post 32 with payload 0  full

      No order gets past the call that's marked with >. One order reaches it with
      \{} pending, \{} blocked and 0 of 1 queued,
      and then the answer should be: accepted.

      Their steps were:
        began  thread  step             on  value
        1      0       lock             0
        1      0       read queue size  0   0
        1      0       unlock           0

      This plan repeats the run:
      threads 1
      caps 1
      seeds 1
      0: post 32 with payload 0 to 0
      # Shrunk from 4 calls to 1.

      """
    expect run_command("- --flaw wasted-slot --shrink --steps", input: input)
      == CommandResult { exit_code: 1, stdout }
  })
}

test "only the last 200 steps are shown" with scenarios {
  with_tool(() => {
    input = "threads 1\ncaps 1\nseeds 1\n"
      + "0: read pending\n".repeat(2)
      + "0: post 5 to 0\n".repeat(49)
      + "0: post 32 with payload 0 to 0\n"

    var call_rows = "", step_rows = ""
    for began in 5..=101 by 2 {
      (start, end) = ("{began}".pad_end(5), "{began + 1}".pad_end(5))
      call_rows.add("   {start}  {end}  0       post 5                  done\n")
      step_rows.add("""
          {start}  0       lock             0
          {start}  0       read pending     0   {if began == 5 { "\{}" } else { "\{5}" }}
          {start}  0       write pending    0   \{5}
          {start}  0       unlock           0

        """)
    }

    stdout = """
      FAILED: no sequential order explains these calls on thread 0's signals.

         began  ended  thread  call                    answer
         1      2      0       read pending            \{}
         3      4      0       read pending            \{}
      {call_rows}>  103    104    0       post 32 with payload 0  full

      No order gets past the call that's marked with >. One order reaches it with
      \{5} pending, \{} blocked and 0 of 1 queued,
      and then the answer should be: accepted.

      Their last 200 steps were:
        began  thread  step             on  value
        3      0       read pending     0   \{}
      {step_rows}  103    0       lock             0
        103    0       read queue size  0   0
        103    0       unlock           0

      This plan repeats the run:
      {input}
      """
    expect run_command("- --flaw wasted-slot --steps", input: input)
      == CommandResult { exit_code: 1, stdout }
  })
}
