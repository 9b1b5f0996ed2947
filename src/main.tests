// These tests run the real main on a simulated machine. Those in src/command/ do too, and each
// file there has one subject.
import server/scenarios { CommandResult, run_command }

const small_plan = "threads 1 3\ncaps 0 2\ncalls 20\nseeds 1-5\n"

pub fn with_tool(scene: fn()) {
  scenarios.run(main, autostart: false, files: [("plan", small_plan)], scene)
}

test "a correct module passes every run of the plan" with scenarios {
  with_tool(() => {
    result = run_command(each("plan", "plan --reference", "-"), input: small_plan)
    expect result.exit_code == 0 and result.stderr == ""
    expect result.stdout.starts_with("PASSED: 20 runs, ")
  })
}

// A report from an earlier version has to repeat, so a seed's calls and schedule mustn't change.
test "a drawn run's calls and schedule stay the same from one version to the next" with scenarios {
  with_tool(() => {
    expect run_command("plan").stdout
      == "PASSED: 20 runs, 958 calls, 119 postings refused at a cap.\n"
    expect run_command(
      "- --flaw early-cap-check",
      input: "threads 2\ncaps 1\ncalls 2\nseeds 1-5000",
    ).stdout == """
      FAILED: no sequential order explains these calls on thread 0's signals.

         began  ended  thread  call                      answer
      >  1      5      0       post 32 with payload 238  accepted
         2      3      1       post 32 with payload 57   accepted
         4      8      1       post 32 with payload 72   full

      No order gets past the call that's marked with >. One order reaches it with
      \{32} pending, \{} blocked and 1 of 1 queued,
      and then the answer should be: full.

      This plan repeats the run:
      threads 2
      caps 1
      calls 2
      seeds 22

      """
  })
}

test "the plan at the end of a report repeats that report" with scenarios {
  with_tool(() => {
    first = run_command("- --flaw unlocked-post", input: "threads 3\ncaps 2\nseeds 1-50")
    expect first.exit_code == 1 and first.stderr == ""
    expect first.stdout.starts_with("FAILED: no sequential order explains")

    repeat = first.stdout.cut_text("This plan repeats the run:\n").1 else panic("it has no plan")
    expect run_command("- --flaw unlocked-post", input: repeat) == first
  })
}

test "the first run that fails is the one that's printed" with scenarios {
  with_tool(() => {
    // No slot can be wasted while the cap is 0.
    result = run_command("- --flaw wasted-slot", input: "threads 2 3\ncaps 0 1 2\nseeds 4-9")
    expect result.stdout.ends_with("threads 2\ncaps 1\ncalls 50\nseeds 4\n")
  })
}

test "without seeds, the schedules differ from one command to the next" with scenarios {
  with_tool(() => {
    first = run_command("- --flaw wasted-slot", input: "threads 2\ncaps 1")
    second = run_command("- --flaw wasted-slot", input: "threads 2\ncaps 1")
    expect first.exit_code == 1 and second.exit_code == 1
    expect first.stdout != second.stdout
  })
}

test "a posting that's stranded in the queue shows as its thread is drained" with scenarios {
  with_tool(() => {
    input = """
      threads 1
      caps 2
      seeds 4
      0: post 40 with payload 1 to 0
      0: post 40 with payload 2 to 0
      """
    stdout = """
      FAILED: no sequential order explains these calls on thread 0's signals.

         began  ended  thread  call                    answer
         1      2      0       post 40 with payload 1  accepted
         3      4      0       post 40 with payload 2  accepted
         5      6      0       unblock \{1-63}          done
         7      8      0       deliver                 40 with payload 1 from thread 0
      >  9      10     0       deliver                 nothing

      No order gets past the call that's marked with >. One order reaches it with
      \{40} pending, \{} blocked and 1 of 2 queued,
      and then it should deliver signal 40.

      This plan repeats the run:
      threads 1
      caps 2
      seeds 4
      0: post 40 with payload 1 to 0
      0: post 40 with payload 2 to 0

      """
    expect run_command("- --flaw clears-bit-early", input: input)
      == CommandResult { exit_code: 1, stdout }
  })
}
