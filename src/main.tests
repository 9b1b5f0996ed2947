// These tests run the real main on a simulated machine.
import server/scenarios { CommandResult, run_command, start_command }

const small_plan = "threads 1 3\ncaps 0 2\ncalls 20\nseeds 1-5\n"

fn with_tool(scene: fn()) {
  scenarios.run(main, autostart: false, files: [("plan", small_plan)], scene)
}

fn refused(message: Str) -> CommandResult {
  CommandResult { exit_code: 2, stderr: "sigstress: {message}\n" }
}

test "a correct module passes every run of the plan" with scenarios {
  with_tool(() => {
    result = run_command(each("plan", "plan --reference", "-"), input: small_plan)
    expect result.exit_code == 0 and result.stderr == ""
    expect result.stdout.starts_with("PASSED: 20 runs, ")
  })
}

// A report from an earlier version has to repeat, so a seed's calls and schedule mustn't change.
test "a plan without call lines prints what it always has" with scenarios {
  with_tool(() => {
    expect run_command("plan").stdout
      == "PASSED: 20 runs, 958 calls, 119 postings refused at a cap.\n"
    expect run_command(
      "- --flaw early-cap-check",
      input: "threads 2\ncaps 1\ncalls 2\nseeds 1-5000",
    ).stdout == """
      FAILED: no sequential order explains these calls on thread 0's signals.

         began  ended  thread  call                      answer
      >  1      5      0       post 32 with payload 238  accepted
         2      3      1       post 32 with payload 57   accepted
         4      8      1       post 32 with payload 72   full

      No order gets past the call that's marked with >. One order reaches it with
      \{32} pending, \{} blocked and 1 of 1 queued,
      and then the answer should be: full.

      This plan repeats the run:
      threads 2
      caps 1
      calls 2
      seeds 22

      """
  })
}

test "the plan at the end of a report repeats that report" with scenarios {
  with_tool(() => {
    first = run_command("- --flaw unlocked-post", input: "threads 3\ncaps 2\nseeds 1-50")
    expect first.exit_code == 1 and first.stderr == ""
    expect first.stdout.starts_with("FAILED: no sequential order explains")

    repeat = first.stdout.cut_text("This plan repeats the run:\n").1 else panic("it has no plan")
    expect run_command("- --flaw unlocked-post", input: repeat) == first
  })
}

test "the first run that fails is the one that's printed" with scenarios {
  with_tool(() => {
    // No slot can be wasted while the cap is 0.
    result = run_command("- --flaw wasted-slot", input: "threads 2 3\ncaps 0 1 2\nseeds 4-9")
    expect result.stdout.ends_with("threads 2\ncaps 1\ncalls 50\nseeds 4\n")
  })
}

test "without seeds, the schedules differ from one command to the next" with scenarios {
  with_tool(() => {
    first = run_command("- --flaw wasted-slot", input: "threads 2\ncaps 1")
    second = run_command("- --flaw wasted-slot", input: "threads 2\ncaps 1")
    expect first.exit_code == 1 and second.exit_code == 1
    expect first.stdout != second.stdout
  })
}

test "a wrong plan or command line gets no grade" with scenarios {
  with_tool(() => {
    expect run_command("missing") == refused("\"missing\": no such file or folder")
    expect run_command("-", input: "threads 2") == refused("bad plan: it needs a caps line")
    scenarios.write_file("binary", [0xff])
    expect run_command("binary") == refused("bad plan: it isn't UTF-8")
    for arguments in ["", "plan --flaw none", "plan --reference --flaw wasted-slot"] {
      result = run_command(arguments)
      expect result.exit_code == 2 and result.stdout == ""
    }
  })
}

test "a report that can't be printed isn't a pass" with scenarios {
  with_tool(() => {
    process = start_command("plan")
    process.close_output()
    expect process.wait_for_exit(1h) == 3
  })
}

test "a scenario is run and counted like any plan" with scenarios {
  with_tool(() => {
    input = """
      threads 1
      caps 0-2
      seeds 1-2
      0: post 5 to 0
      0: post 5 to 0   # merges
      0: post 40 with payload 7 to 0
      0: post 40 with payload 8 to 0
      0: deliver
      """
    stdout = "PASSED: 6 runs, 54 calls, 6 postings refused at a cap.\n"
    expect run_command("-", input: input) == CommandResult { exit_code: 0, stdout }
  })
}

test "a scenario's report ends with its calls" with scenarios {
  with_tool(() => {
    input = """
      threads 2 3
      1: block \{40 3-4}
      caps 2
      1: post 3 to 1
      1: deliver
      1: read pending
      seeds 9-12
      """
    stdout = """
      FAILED: no sequential order explains these calls on thread 1's signals.

         began  ended  thread  call            answer
         1      2      1       block \{3 4 40}  done
         3      4      1       post 3          done
      >  5      6      1       deliver         3

      No order gets past the call that's marked with >. One order reaches it with
      \{3} pending, \{3 4 40} blocked and 0 of 2 queued,
      and then the answer should be: nothing.

      This plan repeats the run:
      threads 2
      caps 2
      seeds 9
      1: block \{3 4 40}
      1: post 3 to 1
      1: deliver
      1: read pending

      """
    expect run_command("- --flaw ignores-blocked", input: input)
      == CommandResult { exit_code: 1, stdout }
  })
}

test "a wrong call is refused with its line's number" with scenarios {
  with_tool(() => {
    expect run_command("-", input: "threads 2\ncaps 1\n0: post 31 to 1\n0: post 32 to 1\n")
      == refused("bad plan: line 4: signal 32 is queued, so it needs a payload")
    expect run_command("-", input: "caps 1\n0: post 5 to 2\nthreads 4 2\n")
      == refused("bad plan: line 2: thread 2 doesn't exist in a run of 2 threads")
  })
}

test "a written race is found, and the plan in its report repeats that report" with scenarios {
  with_tool(() => {
    race = "2: post 32 with payload 2 to 0\n1: post 32 with payload 1 to 0\n"
    first = run_command("- --flaw early-cap-check", input: "{race}threads 3\ncaps 1\nseeds 1-100")
    expect first.exit_code == 1
    expect first.stdout.ends_with(
      "1: post 32 with payload 1 to 0\n2: post 32 with payload 2 to 0\n"
    )

    repeat = first.stdout.cut_text("This plan repeats the run:\n").1 else panic("it has no plan")
    expect run_command("- --flaw early-cap-check", input: repeat) == first
  })
}

test "a pass isn't changed by --shrink" with scenarios {
  with_tool(() => {
    input = """
      # Two senders race for the last slot.
      1: post 32 with payload 1 to 0
      2: post 32 with payload 2 to 0
      threads 3
      caps 1
      seeds 1-100
      """
    stdout = "PASSED: 100 runs, 1,200 calls, 100 postings refused at a cap.\n"
    expect run_command("- --shrink", input: input) == CommandResult { exit_code: 0, stdout }
  })
}

test "a scenario is shrunk, and reported on its lowest seed" with scenarios {
  with_tool(() => {
    input = """
      threads 1
      caps 1
      seeds 7
      0: post 3 to 0
      0: read pending
      0: block \{9}
      0: post 5 to 0
      0: deliver
      """
    stdout = """
      FAILED: no sequential order explains these calls on thread 0's signals.

         began  ended  thread  call            answer
         1      2      0       post 3          done
         3      4      0       post 5          done
         5      6      0       unblock \{1-63}  done
      >  7      8      0       deliver         5

      No order gets past the call that's marked with >. One order reaches it with
      \{3 5} pending, \{} blocked and 0 of 1 queued,
      and then it should deliver signal 3.

      This plan repeats the run:
      threads 1
      caps 1
      seeds 1
      0: post 3 to 0
      0: post 5 to 0
      # Shrunk from 5 calls to 2.

      """
    expect run_command("- --flaw highest-first --shrink", input: input)
      == CommandResult { exit_code: 1, stdout }
  })
}

test "a drawn run is shrunk to a scenario" with scenarios {
  with_tool(() => {
    input = """
      threads 1
      caps 1
      calls 6
      seeds 12
      """
    stdout = """
      FAILED: no sequential order explains these calls on thread 0's signals.

         began  ended  thread  call                     answer
      >  1      2      0       post 36 with payload 18  full

      No order gets past the call that's marked with >. One order reaches it with
      \{} pending, \{} blocked and 0 of 1 queued,
      and then the answer should be: accepted.

      This plan repeats the run:
      threads 1
      caps 1
      seeds 1
      0: post 36 with payload 18 to 0
      # Shrunk from 6 calls to 1.

      """
    expect run_command("- --flaw wasted-slot --shrink", input: input)
      == CommandResult { exit_code: 1, stdout }
  })
}

test "a run that needs all its calls keeps its report" with scenarios {
  with_tool(() => {
    input = """
      threads 1
      caps 2
      seeds 500
      0: post 63 with payload 255 to 0
      0: post 63 with payload 0 to 0
      """
    stdout = """
      FAILED: no sequential order explains these calls on thread 0's signals.

         began  ended  thread  call                      answer
         1      2      0       post 63 with payload 255  accepted
         3      4      0       post 63 with payload 0    accepted
         5      6      0       unblock \{1-63}            done
      >  7      8      0       deliver                   63 with payload 0 from thread 0

      No order gets past the call that's marked with >. One order reaches it with
      \{63} pending, \{} blocked and 2 of 2 queued,
      and then it should deliver the sender's oldest: 63 with payload 255 from thread 0.

      This plan repeats the run:
      threads 1
      caps 2
      seeds 500
      0: post 63 with payload 255 to 0
      0: post 63 with payload 0 to 0
      # Not shrunk.

      """
    expect run_command("- --flaw newest-first --shrink", input: input)
      == CommandResult { exit_code: 1, stdout }
  })
}
