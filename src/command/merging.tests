// Tests the command on long scenarios that leave the judge very many orders.
import server/scenarios { CommandResult, run_command }
import ../main { with_tool }

// Each has a report as far as the plan at its end.
const one_sender_report: Str = embed "one_sender_report.txt"
const two_senders_report: Str = embed "two_senders_report.txt"

// Takes a signal's calls, and repeats them for each ordinary signal from 31 down.
fn for_falling_signals(lines: fn(Int) -> Text) -> Text {
  List.filled_by(31, index => lines(31 - index)).join("")
}

// A posting that overlaps its signal's delivery may have merged or not, and only the drain tells.
fn merging_race(seeds: Str) -> Text {
  "threads 2\ncaps 2\nseeds {seeds}\n"
    + for_falling_signals(s => "1: post {s} to 0\n".repeat(2) + "0: deliver\n0: post 31 to 0\n")
    + two_payloads
}

const two_payloads = "1: post 40 with payload 1 to 0\n1: post 40 with payload 2 to 0\n"

test "a failure is reported after one sender's many postings that may have merged" with scenarios {
  with_tool(() => {
    stdout = "{one_sender_report}threads 2\ncaps 2\nseeds 1\n"
      + "0: deliver\n0: post 31 to 0\n".repeat(31)
      + for_falling_signals(s => "1: post {s} to 0\n".repeat(2))
      + two_payloads
    expect run_command("- --flaw newest-first", input: merging_race("1"))
      == CommandResult { exit_code: 1, stdout }
  })
}

test "a failure is reported after two senders' many postings that may have merged" with scenarios {
  with_tool(() => {
    machine = "threads 3\ncaps 2\nseeds 10\n"
    equal = "2: post 63 with payload 9 to 0\n".repeat(2)
    input =
      machine + for_falling_signals(s => "1: post {s} to 0\n2: post {s} to 0\n0: deliver\n") + equal
    stdout = two_senders_report
      + machine
      + "0: deliver\n".repeat(31)
      + for_falling_signals(s => "1: post {s} to 0\n")
      + for_falling_signals(s => "2: post {s} to 0\n")
      + equal
    expect run_command("- --flaw merges-equal", input: input)
      == CommandResult { exit_code: 1, stdout }
  })
}

test "a failure after many postings that may have merged is shrunk" with scenarios {
  with_tool(() => {
    stdout = """
      FAILED: no sequential order explains these calls on thread 0's signals.

         began  ended  thread  call                    answer
         1      2      1       post 40 with payload 1  accepted
         3      4      1       post 40 with payload 2  accepted
         6      9      0       unblock \{1-63}          done
      >  10     13     0       deliver                 40 with payload 2 from thread 1

      No order gets past the call that's marked with >. One order reaches it with
      \{40} pending, \{} blocked and 2 of 2 queued,
      and then it should deliver the sender's oldest: 40 with payload 1 from thread 1.

      This plan repeats the run:
      threads 2
      caps 2
      seeds 1
      1: post 40 with payload 1 to 0
      1: post 40 with payload 2 to 0
      # Shrunk from 126 calls to 2.

      """
    expect run_command("- --flaw newest-first --shrink", input: merging_race("1"))
      == CommandResult { exit_code: 1, stdout }
  })
}

test "the worked solution passes many postings that may have merged" with scenarios {
  with_tool(() => {
    stdout = "PASSED: 100 runs, 14,856 calls, 0 postings refused at a cap.\n"
    expect run_command("-", input: merging_race("1-100")) == CommandResult { exit_code: 0, stdout }
  })
}
