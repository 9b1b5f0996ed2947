// Tests the command on scenarios, which are plans that write out their calls.
import server/scenarios { CommandResult, run_command }
import ../main { with_tool }

test "a scenario is run and counted like any plan" with scenarios {
  with_tool(() => {
    input = """
      threads 1
      caps 0-2
      seeds 1-2
      0: post 5 to 0
      0: post 5 to 0   # merges
      0: post 40 with payload 7 to 0
      0: post 40 with payload 8 to 0
      0: deliver
      """
    stdout = "PASSED: 6 runs, 54 calls, 6 postings refused at a cap.\n"
    expect run_command("-", input: input) == CommandResult { exit_code: 0, stdout }
  })
}

test "a scenario may have CR LF, spare spaces and a repeated signal" with scenarios {
  with_tool(() => {
    input = "threads 2\r\ncaps 1\r\nseeds 1-3\r\n0 : block \{ 40 40 35-36 }\r\n"
      + "0:post 40 with payload 0 to 0\r\n0: post 35 with payload 255 to 0\r\n"
      + "0: post 5 to 0\r\n0: deliver\r\n0: deliver\r\n"
    stdout = "PASSED: 3 runs, 39 calls, 3 postings refused at a cap.\n"
    expect run_command("-", input: input) == CommandResult { exit_code: 0, stdout }
  })
}

test "a scenario's report ends with its calls" with scenarios {
  with_tool(() => {
    input = """
      threads 2 3
      1: block \{40 3-4}
      caps 2
      1: post 3 to 1
      1: deliver
      1: read pending
      seeds 9-12
      """
    stdout = """
      FAILED: no sequential order explains these calls on thread 1's signals.

         began  ended  thread  call            answer
         1      2      1       block \{3 4 40}  done
         3      4      1       post 3          done
      >  5      6      1       deliver         3

      No order gets past the call that's marked with >. One order reaches it with
      \{3} pending, \{3 4 40} blocked and 0 of 2 queued,
      and then the answer should be: nothing.

      This plan repeats the run:
      threads 2
      caps 2
      seeds 9
      1: block \{3 4 40}
      1: post 3 to 1
      1: deliver
      1: read pending

      """
    expect run_command("- --flaw ignores-blocked", input: input)
      == CommandResult { exit_code: 1, stdout }
  })
}

test "a written race is found, and the plan in its report repeats that report" with scenarios {
  with_tool(() => {
    race = "2: post 32 with payload 2 to 0\n1: post 32 with payload 1 to 0\n"
    first = run_command("- --flaw early-cap-check", input: "{race}threads 3\ncaps 1\nseeds 1-100")
    expect first.exit_code == 1
    expect first.stdout.ends_with(
      "1: post 32 with payload 1 to 0\n2: post 32 with payload 2 to 0\n"
    )

    repeat = first.stdout.cut_text("This plan repeats the run:\n").1 else panic("it has no plan")
    expect run_command("- --flaw early-cap-check", input: repeat) == first
  })
}
