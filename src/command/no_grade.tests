// Tests the command where it gives no grade.
import server/scenarios { CommandResult, run_command, start_command }
import ../main { with_tool }

fn refused(message: Str) -> CommandResult {
  CommandResult { exit_code: 2, stderr: "sigstress: {message}\n" }
}

test "a wrong plan or command line gets no grade" with scenarios {
  with_tool(() => {
    expect run_command("missing") == refused("\"missing\": no such file or folder")
    expect run_command("-", input: "threads 2") == refused("bad plan: it needs a caps line")
    scenarios.write_file("binary", [0xff])
    expect run_command("binary") == refused("bad plan: it isn't UTF-8")
    for arguments in ["", "plan --flaw none", "plan --reference --flaw wasted-slot"] {
      result = run_command(arguments)
      expect result.exit_code == 2 and result.stdout == ""
    }
  })
}

test "a wrong call is refused with its line's number" with scenarios {
  with_tool(() => {
    expect run_command("-", input: "threads 2\ncaps 1\n0: post 31 to 1\n0: post 32 to 1\n")
      == refused("bad plan: line 4: signal 32 is queued, so it needs a payload")
    expect run_command("-", input: "caps 1\n0: post 5 to 2\nthreads 4 2\n")
      == refused("bad plan: line 2: thread 2 doesn't exist in a run of 2 threads")
  })
}

test "a range that has spaces or runs backward is refused" with scenarios {
  with_tool(() => {
    expect run_command("-", input: "threads 2\ncaps 1\nseeds 1\n1: block \{32 - 40}\n")
      == refused(`bad plan: line 4: a signal must be from 1 to 63, not ""`)
    expect run_command("-", input: "threads 2\ncaps 1\nseeds 9-3\n")
      == refused("bad plan: line 3: the range 9-3 runs backward")
  })
}

test "a run of too many threads gets no grade" with scenarios {
  with_tool(() => {
    stderr = "sigstress: no grade, since a run may have at most 100,000 threads, not 100,001\n"
    expect run_command("-", input: "threads 2 100001\ncaps 1\nseeds 1\n0: deliver\n")
      == CommandResult { exit_code: 3, stderr }
  })
}

test "a failure before a run of too many threads is reported as usual" with scenarios {
  with_tool(() => {
    input = "threads 1 100001\ncaps 1\nseeds 1\n0: post 40 with payload 1 to 0\n"
    stdout = """
      FAILED: no sequential order explains these calls on thread 0's signals.

         began  ended  thread  call                    answer
      >  1      2      0       post 40 with payload 1  full

      No order gets past the call that's marked with >. One order reaches it with
      \{} pending, \{} blocked and 0 of 1 queued,
      and then the answer should be: accepted.

      This plan repeats the run:
      threads 1
      caps 1
      seeds 1
      0: post 40 with payload 1 to 0

      """
    expect run_command("- --flaw wasted-slot", input: input)
      == CommandResult { exit_code: 1, stdout }
  })
}

test "a run of more calls than any machine holds gets no grade" with scenarios {
  with_tool(() => {
    input = "threads 2\ncaps 1\ncalls 1000000000000000\nseeds 1\n"
    reason = "there isn't the memory for 2 threads with 1,000,000,000,000,000 calls each"
    expect run_command("- --reference", input: input)
      == CommandResult { exit_code: 3, stderr: "sigstress: no grade, since {reason}\n" }
  })
}

test "a report that can't be printed isn't a pass" with scenarios {
  with_tool(() => {
    process = start_command("plan")
    process.close_output()
    expect process.wait_for_exit(1h) == 3
  })
}
