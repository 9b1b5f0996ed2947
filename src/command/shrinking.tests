// Tests the command with --shrink.
import server/scenarios { CommandResult, run_command }
import ../main { with_tool }

test "a pass isn't changed by --shrink" with scenarios {
  with_tool(() => {
    input = """
      # Two senders race for the last slot.
      1: post 32 with payload 1 to 0
      2: post 32 with payload 2 to 0
      threads 3
      caps 1
      seeds 1-100
      """
    stdout = "PASSED: 100 runs, 1,200 calls, 100 postings refused at a cap.\n"
    expect run_command("- --shrink", input: input) == CommandResult { exit_code: 0, stdout }
  })
}

test "a scenario is shrunk, and reported on its lowest seed" with scenarios {
  with_tool(() => {
    input = """
      threads 1
      caps 1
      seeds 7
      0: post 3 to 0
      0: read pending
      0: block \{9}
      0: post 5 to 0
      0: deliver
      """
    stdout = """
      FAILED: no sequential order explains these calls on thread 0's signals.

         began  ended  thread  call            answer
         1      2      0       post 3          done
         3      4      0       post 5          done
         5      6      0       unblock \{1-63}  done
      >  7      8      0       deliver         5

      No order gets past the call that's marked with >. One order reaches it with
      \{3 5} pending, \{} blocked and 0 of 1 queued,
      and then it should deliver signal 3.

      This plan repeats the run:
      threads 1
      caps 1
      seeds 1
      0: post 3 to 0
      0: post 5 to 0
      # Shrunk from 5 calls to 2.

      """
    expect run_command("- --flaw highest-first --shrink", input: input)
      == CommandResult { exit_code: 1, stdout }
  })
}

test "a drawn run is shrunk to a scenario" with scenarios {
  with_tool(() => {
    input = """
      threads 1
      caps 1
      calls 6
      seeds 12
      """
    stdout = """
      FAILED: no sequential order explains these calls on thread 0's signals.

         began  ended  thread  call                     answer
      >  1      2      0       post 36 with payload 18  full

      No order gets past the call that's marked with >. One order reaches it with
      \{} pending, \{} blocked and 0 of 1 queued,
      and then the answer should be: accepted.

      This plan repeats the run:
      threads 1
      caps 1
      seeds 1
      0: post 36 with payload 18 to 0
      # Shrunk from 6 calls to 1.

      """
    expect run_command("- --flaw wasted-slot --shrink", input: input)
      == CommandResult { exit_code: 1, stdout }
  })
}

test "shrinking keeps all five postings that a flaw needs" with scenarios {
  with_tool(() => {
    input = """
      threads 1
      caps 0
      seeds 9
      0: post 1 to 0
      0: read pending
      0: post 2 to 0
      0: post 3 to 0
      0: block \{9}
      0: post 4 to 0
      0: post 5 to 0
      """
    stdout = """
      FAILED: no sequential order explains these calls on thread 0's signals.

         began  ended  thread  call            answer
         1      2      0       post 1          done
         3      4      0       post 2          done
         5      6      0       post 3          done
         7      8      0       post 4          done
         9      10     0       post 5          done
         11     12     0       unblock \{1-63}  done
         13     14     0       deliver         1
         15     16     0       deliver         2
         17     18     0       deliver         3
         19     20     0       deliver         4
      >  21     22     0       deliver         nothing

      No order gets past the call that's marked with >. One order reaches it with
      \{5} pending, \{} blocked and 0 of 0 queued,
      and then it should deliver signal 5.

      This plan repeats the run:
      threads 1
      caps 0
      seeds 1
      0: post 1 to 0
      0: post 2 to 0
      0: post 3 to 0
      0: post 4 to 0
      0: post 5 to 0
      # Shrunk from 7 calls to 5.

      """
    expect run_command("- --flaw drops-fifth --shrink", input: input)
      == CommandResult { exit_code: 1, stdout }
  })
}

test "a run that needs all its calls keeps its report, and isn't shrunk" with scenarios {
  with_tool(() => {
    input = """
      threads 1
      caps 2
      seeds 500
      0: post 63 with payload 255 to 0
      0: post 63 with payload 0 to 0
      """
    stdout = """
      FAILED: no sequential order explains these calls on thread 0's signals.

         began  ended  thread  call                      answer
         1      2      0       post 63 with payload 255  accepted
         3      4      0       post 63 with payload 0    accepted
         5      6      0       unblock \{1-63}            done
      >  7      8      0       deliver                   63 with payload 0 from thread 0

      No order gets past the call that's marked with >. One order reaches it with
      \{63} pending, \{} blocked and 2 of 2 queued,
      and then it should deliver the sender's oldest: 63 with payload 255 from thread 0.

      This plan repeats the run:
      threads 1
      caps 2
      seeds 500
      0: post 63 with payload 255 to 0
      0: post 63 with payload 0 to 0
      # Not shrunk.

      """
    expect run_command("- --flaw newest-first --shrink", input: input)
      == CommandResult { exit_code: 1, stdout }
  })
}
