// These tests run the real main on a simulated machine.
import server/scenarios { CommandResult, run_command, start_command }

const small_plan = "threads 1 3\ncaps 0 2\ncalls 20\nseeds 1-5\n"

fn with_tool(scene: fn()) {
  scenarios.run(main, autostart: false, files: [("plan", small_plan)], scene)
}

fn refused(message: Str) -> CommandResult {
  CommandResult { exit_code: 2, stderr: "sigstress: {message}\n" }
}

test "a correct module passes every run of the plan" with scenarios {
  with_tool(() => {
    result = run_command(each("plan", "plan --reference", "-"), input: small_plan)
    expect result.exit_code == 0 and result.stderr == ""
    expect result.stdout.starts_with("PASSED: 20 runs, ")
  })
}

// A report from an earlier version has to repeat, so a seed's calls and schedule mustn't change.
test "a plan without call lines prints what it always has" with scenarios {
  with_tool(() => {
    expect run_command("plan").stdout
      == "PASSED: 20 runs, 958 calls, 119 postings refused at a cap.\n"
    expect run_command(
      "- --flaw early-cap-check",
      input: "threads 2\ncaps 1\ncalls 2\nseeds 1-5000",
    ).stdout == """
      FAILED: no sequential order explains these calls on thread 0's signals.

         began  ended  thread  call                      answer
      >  1      5      0       post 32 with payload 238  accepted
         2      3      1       post 32 with payload 57   accepted
         4      8      1       post 32 with payload 72   full

      No order gets past the call that's marked with >. One order reaches it with
      \{32} pending, \{} blocked and 1 of 1 queued,
      and then the answer should be: full.

      This plan repeats the run:
      threads 2
      caps 1
      calls 2
      seeds 22

      """
  })
}

test "the plan at the end of a report repeats that report" with scenarios {
  with_tool(() => {
    first = run_command("- --flaw unlocked-post", input: "threads 3\ncaps 2\nseeds 1-50")
    expect first.exit_code == 1 and first.stderr == ""
    expect first.stdout.starts_with("FAILED: no sequential order explains")

    repeat = first.stdout.cut_text("This plan repeats the run:\n").1 else panic("it has no plan")
    expect run_command("- --flaw unlocked-post", input: repeat) == first
  })
}

test "the first run that fails is the one that's printed" with scenarios {
  with_tool(() => {
    // No slot can be wasted while the cap is 0.
    result = run_command("- --flaw wasted-slot", input: "threads 2 3\ncaps 0 1 2\nseeds 4-9")
    expect result.stdout.ends_with("threads 2\ncaps 1\ncalls 50\nseeds 4\n")
  })
}

test "without seeds, the schedules differ from one command to the next" with scenarios {
  with_tool(() => {
    first = run_command("- --flaw wasted-slot", input: "threads 2\ncaps 1")
    second = run_command("- --flaw wasted-slot", input: "threads 2\ncaps 1")
    expect first.exit_code == 1 and second.exit_code == 1
    expect first.stdout != second.stdout
  })
}

test "a wrong plan or command line gets no grade" with scenarios {
  with_tool(() => {
    expect run_command("missing") == refused("\"missing\": no such file or folder")
    expect run_command("-", input: "threads 2") == refused("bad plan: it needs a caps line")
    scenarios.write_file("binary", [0xff])
    expect run_command("binary") == refused("bad plan: it isn't UTF-8")
    for arguments in ["", "plan --flaw none", "plan --reference --flaw wasted-slot"] {
      result = run_command(arguments)
      expect result.exit_code == 2 and result.stdout == ""
    }
  })
}

test "a report that can't be printed isn't a pass" with scenarios {
  with_tool(() => {
    process = start_command("plan")
    process.close_output()
    expect process.wait_for_exit(1h) == 3
  })
}

test "a scenario is run and counted like any plan" with scenarios {
  with_tool(() => {
    input = """
      threads 1
      caps 0-2
      seeds 1-2
      0: post 5 to 0
      0: post 5 to 0   # merges
      0: post 40 with payload 7 to 0
      0: post 40 with payload 8 to 0
      0: deliver
      """
    stdout = "PASSED: 6 runs, 54 calls, 6 postings refused at a cap.\n"
    expect run_command("-", input: input) == CommandResult { exit_code: 0, stdout }
  })
}

test "a scenario's report ends with its calls" with scenarios {
  with_tool(() => {
    input = """
      threads 2 3
      1: block \{40 3-4}
      caps 2
      1: post 3 to 1
      1: deliver
      1: read pending
      seeds 9-12
      """
    stdout = """
      FAILED: no sequential order explains these calls on thread 1's signals.

         began  ended  thread  call            answer
         1      2      1       block \{3 4 40}  done
         3      4      1       post 3          done
      >  5      6      1       deliver         3

      No order gets past the call that's marked with >. One order reaches it with
      \{3} pending, \{3 4 40} blocked and 0 of 2 queued,
      and then the answer should be: nothing.

      This plan repeats the run:
      threads 2
      caps 2
      seeds 9
      1: block \{3 4 40}
      1: post 3 to 1
      1: deliver
      1: read pending

      """
    expect run_command("- --flaw ignores-blocked", input: input)
      == CommandResult { exit_code: 1, stdout }
  })
}

test "a wrong call is refused with its line's number" with scenarios {
  with_tool(() => {
    expect run_command("-", input: "threads 2\ncaps 1\n0: post 31 to 1\n0: post 32 to 1\n")
      == refused("bad plan: line 4: signal 32 is queued, so it needs a payload")
    expect run_command("-", input: "caps 1\n0: post 5 to 2\nthreads 4 2\n")
      == refused("bad plan: line 2: thread 2 doesn't exist in a run of 2 threads")
  })
}

test "a written race is found, and the plan in its report repeats that report" with scenarios {
  with_tool(() => {
    race = "2: post 32 with payload 2 to 0\n1: post 32 with payload 1 to 0\n"
    first = run_command("- --flaw early-cap-check", input: "{race}threads 3\ncaps 1\nseeds 1-100")
    expect first.exit_code == 1
    expect first.stdout.ends_with(
      "1: post 32 with payload 1 to 0\n2: post 32 with payload 2 to 0\n"
    )

    repeat = first.stdout.cut_text("This plan repeats the run:\n").1 else panic("it has no plan")
    expect run_command("- --flaw early-cap-check", input: repeat) == first
  })
}

test "a pass isn't changed by --shrink" with scenarios {
  with_tool(() => {
    input = """
      # Two senders race for the last slot.
      1: post 32 with payload 1 to 0
      2: post 32 with payload 2 to 0
      threads 3
      caps 1
      seeds 1-100
      """
    stdout = "PASSED: 100 runs, 1,200 calls, 100 postings refused at a cap.\n"
    expect run_command("- --shrink", input: input) == CommandResult { exit_code: 0, stdout }
  })
}

test "a scenario is shrunk, and reported on its lowest seed" with scenarios {
  with_tool(() => {
    input = """
      threads 1
      caps 1
      seeds 7
      0: post 3 to 0
      0: read pending
      0: block \{9}
      0: post 5 to 0
      0: deliver
      """
    stdout = """
      FAILED: no sequential order explains these calls on thread 0's signals.

         began  ended  thread  call            answer
         1      2      0       post 3          done
         3      4      0       post 5          done
         5      6      0       unblock \{1-63}  done
      >  7      8      0       deliver         5

      No order gets past the call that's marked with >. One order reaches it with
      \{3 5} pending, \{} blocked and 0 of 1 queued,
      and then it should deliver signal 3.

      This plan repeats the run:
      threads 1
      caps 1
      seeds 1
      0: post 3 to 0
      0: post 5 to 0
      # Shrunk from 5 calls to 2.

      """
    expect run_command("- --flaw highest-first --shrink", input: input)
      == CommandResult { exit_code: 1, stdout }
  })
}

test "a drawn run is shrunk to a scenario" with scenarios {
  with_tool(() => {
    input = """
      threads 1
      caps 1
      calls 6
      seeds 12
      """
    stdout = """
      FAILED: no sequential order explains these calls on thread 0's signals.

         began  ended  thread  call                     answer
      >  1      2      0       post 36 with payload 18  full

      No order gets past the call that's marked with >. One order reaches it with
      \{} pending, \{} blocked and 0 of 1 queued,
      and then the answer should be: accepted.

      This plan repeats the run:
      threads 1
      caps 1
      seeds 1
      0: post 36 with payload 18 to 0
      # Shrunk from 6 calls to 1.

      """
    expect run_command("- --flaw wasted-slot --shrink", input: input)
      == CommandResult { exit_code: 1, stdout }
  })
}

test "a run that needs all its calls keeps its report" with scenarios {
  with_tool(() => {
    input = """
      threads 1
      caps 2
      seeds 500
      0: post 63 with payload 255 to 0
      0: post 63 with payload 0 to 0
      """
    stdout = """
      FAILED: no sequential order explains these calls on thread 0's signals.

         began  ended  thread  call                      answer
         1      2      0       post 63 with payload 255  accepted
         3      4      0       post 63 with payload 0    accepted
         5      6      0       unblock \{1-63}            done
      >  7      8      0       deliver                   63 with payload 0 from thread 0

      No order gets past the call that's marked with >. One order reaches it with
      \{63} pending, \{} blocked and 2 of 2 queued,
      and then it should deliver the sender's oldest: 63 with payload 255 from thread 0.

      This plan repeats the run:
      threads 1
      caps 2
      seeds 500
      0: post 63 with payload 255 to 0
      0: post 63 with payload 0 to 0
      # Not shrunk.

      """
    expect run_command("- --flaw newest-first --shrink", input: input)
      == CommandResult { exit_code: 1, stdout }
  })
}

test "--steps shows where two calls' accesses crossed" with scenarios {
  with_tool(() => {
    input = """
      threads 2
      caps 0
      seeds 3
      0: post 28 to 1
      1: post 31 to 1
      """
    stdout = """
      FAILED: no sequential order explains these calls on thread 1's signals.

         began  ended  thread  call            answer
         1      3      0       post 28         done
         2      4      1       post 31         done
         8      9      1       unblock \{1-63}  done
      >  10     14     1       deliver         31

      No order gets past the call that's marked with >. One order reaches it with
      \{28 31} pending, \{} blocked and 0 of 0 queued,
      and then it should deliver signal 28.

      Their steps were:
        began  thread  step           on  value
        2      1       read pending   1   \{}
        1      0       read pending   1   \{}
        1      0       write pending  1   \{28}
        2      1       write pending  1   \{31}
        10     1       lock           1
        10     1       read pending   1   \{31}
        10     1       read blocked   1   \{}
        10     1       read queue     1   0
        10     1       read pending   1   \{31}
        10     1       write pending  1   \{}
        10     1       unlock         1

      This plan repeats the run:
      threads 2
      caps 0
      seeds 3
      0: post 28 to 1
      1: post 31 to 1

      """
    expect run_command("- --flaw unlocked-post --steps", input: input)
      == CommandResult { exit_code: 1, stdout }
  })
}

test "a lock is listed once, when it's asked for" with scenarios {
  with_tool(() => {
    input = """
      threads 2
      caps 1
      seeds 1-100
      0: post 40 with payload 1 to 0
      1: post 40 with payload 2 to 0
      """
    stdout = """
      FAILED: no sequential order explains these calls on thread 0's signals.

         began  ended  thread  call                    answer
         1      3      1       post 40 with payload 2  accepted
      >  2      4      0       post 40 with payload 1  accepted

      No order gets past the call that's marked with >. One order reaches it with
      \{40} pending, \{} blocked and 1 of 1 queued,
      and then the answer should be: full.

      Their steps were:
        began  thread  step             on  value
        2      0       read queue size  0   0
        1      1       read queue size  0   0
        1      1       lock             0
        2      0       lock             0   waits
        1      1       enqueue          0   40 with payload 2 from thread 1
        1      1       read pending     0   \{}
        1      1       write pending    0   \{40}
        1      1       unlock           0
        2      0       enqueue          0   40 with payload 1 from thread 0
        2      0       read pending     0   \{40}
        2      0       write pending    0   \{40}
        2      0       unlock           0

      This plan repeats the run:
      threads 2
      caps 1
      seeds 1
      0: post 40 with payload 1 to 0
      1: post 40 with payload 2 to 0

      """
    expect run_command("- --flaw early-cap-check --steps", input: input)
      == CommandResult { exit_code: 1, stdout }
  })
}

test "the steps stop where the marked call ends" with scenarios {
  with_tool(() => {
    input = """
      threads 1
      caps 2
      seeds 1
      0: post 40 with payload 7 to 0
      0: post 40 with payload 9 to 0
      0: deliver
      0: post 5 to 0
      """
    stdout = """
      FAILED: no sequential order explains these calls on thread 0's signals.

         began  ended  thread  call                    answer
         1      2      0       post 40 with payload 7  accepted
         3      4      0       post 40 with payload 9  accepted
      >  5      6      0       deliver                 40 with payload 9 from thread 0

      No order gets past the call that's marked with >. One order reaches it with
      \{40} pending, \{} blocked and 2 of 2 queued,
      and then it should deliver the sender's oldest: 40 with payload 7 from thread 0.

      Their steps were:
        began  thread  step             on  value
        1      0       lock             0
        1      0       read queue size  0   0
        1      0       enqueue          0   40 with payload 7 from thread 0
        1      0       read pending     0   \{}
        1      0       write pending    0   \{40}
        1      0       unlock           0
        3      0       lock             0
        3      0       read queue size  0   1
        3      0       enqueue          0   40 with payload 9 from thread 0
        3      0       read pending     0   \{40}
        3      0       write pending    0   \{40}
        3      0       unlock           0
        5      0       lock             0
        5      0       read pending     0   \{40}
        5      0       read blocked     0   \{}
        5      0       read queue       0   2
        5      0       dequeue          0   40 with payload 9 from thread 0
        5      0       unlock           0

      This plan repeats the run:
      threads 1
      caps 2
      seeds 1
      0: post 40 with payload 7 to 0
      0: post 40 with payload 9 to 0
      0: deliver
      0: post 5 to 0

      """
    expect run_command("- --flaw newest-first --steps", input: input)
      == CommandResult { exit_code: 1, stdout }
  })
}

test "the steps leave out other receivers' calls, and a flaw's blocking" with scenarios {
  with_tool(() => {
    input = """
      threads 2
      caps 1
      seeds 1
      0: post 9 to 1
      0: block \{5}
      0: post 5 to 0
      0: post 33 with payload 1 to 1
      0: read pending
      0: deliver
      """
    stdout = """
      FAILED: no sequential order explains these calls on thread 0's signals.

         began  ended  thread  call          answer
         3      4      0       block \{5}     done
         5      6      0       post 5        done
         9      10     0       read pending  \{5}
      >  11     12     0       deliver       5

      No order gets past the call that's marked with >. One order reaches it with
      \{5} pending, \{5} blocked and 0 of 1 queued,
      and then the answer should be: nothing.

      Their steps were:
        began  thread  step           on  value
        5      0       lock           0
        5      0       read pending   0   \{}
        5      0       write pending  0   \{5}
        5      0       unlock         0
        9      0       read pending   0   \{5}
        11     0       lock           0
        11     0       read pending   0   \{5}
        11     0       read queue     0   0
        11     0       read pending   0   \{5}
        11     0       write pending  0   \{}
        11     0       unlock         0

      This plan repeats the run:
      threads 2
      caps 1
      seeds 1
      0: post 9 to 1
      0: block \{5}
      0: post 5 to 0
      0: post 33 with payload 1 to 1
      0: read pending
      0: deliver

      """
    expect run_command("- --flaw ignores-blocked --steps", input: input)
      == CommandResult { exit_code: 1, stdout }
  })
}

test "a shrunk report has the steps of the shrunk run" with scenarios {
  with_tool(() => {
    input = """
      threads 1
      caps 1
      seeds 7
      0: post 5 to 0
      0: deliver
      0: post 32 with payload 0 to 0
      0: read pending
      """
    stdout = """
      FAILED: no sequential order explains these calls on thread 0's signals.

         began  ended  thread  call                    answer
      >  1      2      0       post 32 with payload 0  full

      No order gets past the call that's marked with >. One order reaches it with
      \{} pending, \{} blocked and 0 of 1 queued,
      and then the answer should be: accepted.

      Their steps were:
        began  thread  step             on  value
        1      0       lock             0
        1      0       read queue size  0   0
        1      0       unlock           0

      This plan repeats the run:
      threads 1
      caps 1
      seeds 1
      0: post 32 with payload 0 to 0
      # Shrunk from 4 calls to 1.

      """
    expect run_command("- --flaw wasted-slot --shrink --steps", input: input)
      == CommandResult { exit_code: 1, stdout }
  })
}

test "only the last 200 steps are shown" with scenarios {
  with_tool(() => {
    input = "threads 1\ncaps 1\nseeds 1\n"
      + "0: read pending\n".repeat(2)
      + "0: post 5 to 0\n".repeat(49)
      + "0: post 32 with payload 0 to 0\n"

    var call_rows = "", step_rows = ""
    for began in 5..=101 by 2 {
      (start, end) = ("{began}".pad_end(5), "{began + 1}".pad_end(5))
      call_rows.add("   {start}  {end}  0       post 5                  done\n")
      step_rows.add("""
          {start}  0       lock             0
          {start}  0       read pending     0   {if began == 5 { "\{}" } else { "\{5}" }}
          {start}  0       write pending    0   \{5}
          {start}  0       unlock           0

        """)
    }

    stdout = """
      FAILED: no sequential order explains these calls on thread 0's signals.

         began  ended  thread  call                    answer
         1      2      0       read pending            \{}
         3      4      0       read pending            \{}
      {call_rows}>  103    104    0       post 32 with payload 0  full

      No order gets past the call that's marked with >. One order reaches it with
      \{5} pending, \{} blocked and 0 of 1 queued,
      and then the answer should be: accepted.

      Their last 200 steps were:
        began  thread  step             on  value
        3      0       read pending     0   \{}
      {step_rows}  103    0       lock             0
        103    0       read queue size  0   0
        103    0       unlock           0

      This plan repeats the run:
      {input}
      """
    expect run_command("- --flaw wasted-slot --steps", input: input)
      == CommandResult { exit_code: 1, stdout }
  })
}

test "a pass isn't changed by --steps" with scenarios {
  with_tool(() => {
    input = """
      threads 1
      caps 1
      seeds 1-3
      0: post 40 with payload 1 to 0
      0: post 40 with payload 2 to 0
      """
    stdout = "PASSED: 3 runs, 18 calls, 3 postings refused at a cap.\n"
    expect run_command("- --reference --steps", input: input)
      == CommandResult { exit_code: 0, stdout }
  })
}

// Takes a signal's calls, and repeats them for each ordinary signal from 31 down.
fn for_falling_signals(lines: fn(Int) -> Text) -> Text {
  List.filled_by(31, index => lines(31 - index)).join("")
}

// A posting that overlaps its signal's delivery may have merged or not, and only the drain tells.
fn merging_race(seeds: Str) -> Text {
  "threads 2\ncaps 2\nseeds {seeds}\n"
    + for_falling_signals(s => "1: post {s} to 0\n".repeat(2) + "0: deliver\n0: post 31 to 0\n")
    + two_payloads
}

const two_payloads = "1: post 40 with payload 1 to 0\n1: post 40 with payload 2 to 0\n"

test "a failure is reported after many postings that may have merged" with scenarios {
  with_tool(() => {
    details = """
      FAILED: no sequential order explains these calls on thread 0's signals.

         began  ended  thread  call                    answer
         1      3      1       post 31                 done
         2      5      0       deliver                 31
         4      7      1       post 31                 done
         6      9      0       post 31                 done
         8      11     1       post 30                 done
         10     13     0       deliver                 30
         12     15     1       post 30                 done
         14     17     0       post 31                 done
         16     18     1       post 29                 done
         19     21     0       deliver                 29
         20     22     1       post 29                 done
         23     27     0       post 31                 done
         24     25     1       post 28                 done
         26     29     1       post 28                 done
         28     31     0       deliver                 28
         30     33     1       post 27                 done
         32     34     0       post 31                 done
         35     37     1       post 27                 done
         36     39     0       deliver                 27
         38     41     1       post 26                 done
         40     43     0       post 31                 done
         42     45     1       post 26                 done
         44     47     0       deliver                 26
         46     49     1       post 25                 done
         48     51     0       post 31                 done
         50     53     1       post 25                 done
         52     55     0       deliver                 25
         54     57     1       post 24                 done
         56     59     0       post 31                 done
         58     61     1       post 24                 done
         60     63     0       deliver                 24
         62     65     1       post 23                 done
         64     67     0       post 31                 done
         66     69     1       post 23                 done
         68     71     0       deliver                 23
         70     73     1       post 22                 done
         72     75     0       post 31                 done
         74     77     1       post 22                 done
         76     79     0       deliver                 22
         78     81     1       post 21                 done
         80     83     0       post 31                 done
         82     84     1       post 21                 done
         85     87     1       post 20                 done
         86     89     0       deliver                 20
         88     91     1       post 20                 done
         90     92     0       post 31                 done
         93     95     0       deliver                 20
         94     97     1       post 19                 done
         96     99     0       post 31                 done
         98     101    1       post 19                 done
         100    103    0       deliver                 19
         102    105    1       post 18                 done
         104    107    0       post 31                 done
         106    109    1       post 18                 done
         108    111    0       deliver                 18
         110    113    1       post 17                 done
         112    114    0       post 31                 done
         115    117    0       deliver                 17
         116    119    1       post 17                 done
         118    121    0       post 31                 done
         120    123    1       post 16                 done
         122    125    0       deliver                 16
         124    127    1       post 16                 done
         126    129    0       post 31                 done
         128    131    1       post 15                 done
         130    133    0       deliver                 15
         132    135    1       post 15                 done
         134    137    0       post 31                 done
         136    139    1       post 14                 done
         138    141    0       deliver                 14
         140    143    1       post 14                 done
         142    144    0       post 31                 done
         145    147    0       deliver                 14
         146    149    1       post 13                 done
         148    151    0       post 31                 done
         150    153    1       post 13                 done
         152    155    0       deliver                 13
         154    157    1       post 12                 done
         156    159    0       post 31                 done
         158    161    1       post 12                 done
         160    163    0       deliver                 12
         162    164    1       post 11                 done
         165    169    1       post 11                 done
         166    167    0       post 31                 done
         168    171    0       deliver                 11
         170    173    1       post 10                 done
         172    175    0       post 31                 done
         174    177    1       post 10                 done
         176    179    0       deliver                 10
         178    181    1       post 9                  done
         180    183    0       post 31                 done
         182    185    1       post 9                  done
         184    187    0       deliver                 9
         186    189    1       post 8                  done
         188    191    0       post 31                 done
         190    193    1       post 8                  done
         192    195    0       deliver                 8
         194    197    1       post 7                  done
         196    199    0       post 31                 done
         198    201    1       post 7                  done
         200    203    0       deliver                 7
         202    205    1       post 6                  done
         204    207    0       post 31                 done
         206    209    1       post 6                  done
         208    211    0       deliver                 6
         210    213    1       post 5                  done
         212    215    0       post 31                 done
         214    217    1       post 5                  done
         216    219    0       deliver                 5
         218    221    1       post 4                  done
         220    223    0       post 31                 done
         222    225    1       post 4                  done
         224    227    0       deliver                 4
         226    229    1       post 3                  done
         228    231    0       post 31                 done
         230    233    1       post 3                  done
         232    235    0       deliver                 3
         234    237    1       post 2                  done
         236    239    0       post 31                 done
         238    241    1       post 2                  done
         240    243    0       deliver                 2
         242    245    1       post 1                  done
         244    247    0       post 31                 done
         246    248    1       post 1                  done
         249    250    1       post 40 with payload 1  accepted
         251    252    1       post 40 with payload 2  accepted
         254    255    0       unblock \{1-63}          done
         258    262    0       deliver                 1
         263    264    0       deliver                 15
         265    266    0       deliver                 16
         267    268    0       deliver                 17
         269    270    0       deliver                 21
         271    272    0       deliver                 29
         273    274    0       deliver                 30
         275    276    0       deliver                 31
      >  277    278    0       deliver                 40 with payload 2 from thread 1

      No order gets past the call that's marked with >. One order reaches it with
      \{40} pending, \{} blocked and 2 of 2 queued,
      and then it should deliver the sender's oldest: 40 with payload 1 from thread 1.

      This plan repeats the run:

      """
    stdout = "{details}threads 2\ncaps 2\nseeds 1\n"
      + "0: deliver\n0: post 31 to 0\n".repeat(31)
      + for_falling_signals(s => "1: post {s} to 0\n".repeat(2))
      + two_payloads
    expect run_command("- --flaw newest-first", input: merging_race("1"))
      == CommandResult { exit_code: 1, stdout }
  })
}

test "so is one after two senders' postings that may have merged" with scenarios {
  with_tool(() => {
    machine = "threads 3\ncaps 2\nseeds 10\n"
    equal = "2: post 63 with payload 9 to 0\n".repeat(2)
    input =
      machine + for_falling_signals(s => "1: post {s} to 0\n2: post {s} to 0\n0: deliver\n") + equal
    details = """
      FAILED: no sequential order explains these calls on thread 0's signals.

         began  ended  thread  call                    answer
         1      3      2       post 31                 done
         2      6      0       deliver                 31
         4      9      1       post 31                 done
         5      8      2       post 30                 done
         7      12     0       deliver                 30
         10     22     2       post 29                 done
         11     14     1       post 30                 done
         13     16     0       deliver                 30
         15     18     1       post 29                 done
         17     20     0       deliver                 29
         19     24     1       post 28                 done
         21     28     0       deliver                 28
         23     26     2       post 28                 done
         25     34     1       post 27                 done
         27     30     2       post 27                 done
         29     32     0       deliver                 27
         31     37     2       post 26                 done
         33     36     0       deliver                 27
         35     40     1       post 26                 done
         38     46     0       deliver                 25
         39     42     2       post 25                 done
         41     44     1       post 25                 done
         43     48     2       post 24                 done
         45     52     1       post 24                 done
         47     50     0       deliver                 24
         49     58     2       post 23                 done
         51     54     0       deliver                 24
         53     56     1       post 23                 done
         55     60     0       deliver                 23
         57     64     1       post 22                 done
         59     62     2       post 22                 done
         61     70     0       deliver                 21
         63     66     2       post 21                 done
         65     68     1       post 21                 done
         67     71     2       post 20                 done
         69     74     1       post 20                 done
         72     76     0       deliver                 20
         73     78     2       post 19                 done
         75     80     1       post 19                 done
         77     82     0       deliver                 19
         79     84     2       post 18                 done
         81     86     1       post 18                 done
         83     88     0       deliver                 18
         85     94     2       post 17                 done
         87     90     1       post 17                 done
         89     92     0       deliver                 17
         91     98     1       post 16                 done
         93     96     0       deliver                 17
         95     100    2       post 16                 done
         97     104    0       deliver                 15
         99     102    1       post 15                 done
         101    106    2       post 15                 done
         103    108    1       post 14                 done
         105    110    0       deliver                 14
         107    114    2       post 14                 done
         109    112    1       post 13                 done
         111    118    0       deliver                 12
         113    116    1       post 12                 done
         115    120    2       post 13                 done
         117    128    1       post 11                 done
         119    122    0       deliver                 13
         121    124    2       post 12                 done
         123    126    0       deliver                 12
         125    132    2       post 11                 done
         127    130    0       deliver                 11
         129    138    1       post 10                 done
         131    134    0       deliver                 11
         133    136    2       post 10                 done
         135    140    0       deliver                 10
         137    142    2       post 9                  done
         139    144    1       post 9                  done
         141    146    0       deliver                 9
         143    150    2       post 8                  done
         145    148    1       post 8                  done
         147    154    0       deliver                 7
         149    152    1       post 7                  done
         151    156    2       post 7                  done
         153    160    1       post 6                  done
         155    158    0       deliver                 7
         157    164    2       post 6                  done
         159    162    0       deliver                 6
         161    166    1       post 5                  done
         163    168    0       deliver                 5
         165    170    2       post 5                  done
         167    172    1       post 4                  done
         169    174    0       deliver                 4
         171    177    2       post 4                  done
         173    175    1       post 3                  done
         176    179    1       post 2                  done
         178    181    2       post 3                  done
         180    183    1       post 1                  done
         182    184    2       post 2                  done
         185    186    2       post 1                  done
         187    188    2       post 63 with payload 9  accepted
         189    190    2       post 63 with payload 9  accepted
         191    196    0       unblock \{1-63}          done
         202    206    0       deliver                 1
         207    208    0       deliver                 2
         209    210    0       deliver                 3
         211    212    0       deliver                 4
         213    214    0       deliver                 5
         215    216    0       deliver                 6
         217    218    0       deliver                 8
         219    220    0       deliver                 14
         221    222    0       deliver                 15
         223    224    0       deliver                 16
         225    226    0       deliver                 22
         227    228    0       deliver                 26
         229    230    0       deliver                 29
         231    232    0       deliver                 31
         233    234    0       deliver                 63 with payload 9 from thread 2
      >  235    236    0       deliver                 nothing

      No order gets past the call that's marked with >. One order reaches it with
      \{63} pending, \{} blocked and 1 of 2 queued,
      and then it should deliver signal 63.

      This plan repeats the run:

      """
    stdout = details
      + machine
      + "0: deliver\n".repeat(31)
      + for_falling_signals(s => "1: post {s} to 0\n")
      + for_falling_signals(s => "2: post {s} to 0\n")
      + equal
    expect run_command("- --flaw merges-equal", input: input)
      == CommandResult { exit_code: 1, stdout }
  })
}

test "such a failure is shrunk" with scenarios {
  with_tool(() => {
    stdout = """
      FAILED: no sequential order explains these calls on thread 0's signals.

         began  ended  thread  call                    answer
         1      2      1       post 40 with payload 1  accepted
         3      4      1       post 40 with payload 2  accepted
         6      9      0       unblock \{1-63}          done
      >  10     13     0       deliver                 40 with payload 2 from thread 1

      No order gets past the call that's marked with >. One order reaches it with
      \{40} pending, \{} blocked and 2 of 2 queued,
      and then it should deliver the sender's oldest: 40 with payload 1 from thread 1.

      This plan repeats the run:
      threads 2
      caps 2
      seeds 1
      1: post 40 with payload 1 to 0
      1: post 40 with payload 2 to 0
      # Shrunk from 126 calls to 2.

      """
    expect run_command("- --flaw newest-first --shrink", input: merging_race("1"))
      == CommandResult { exit_code: 1, stdout }
  })
}

test "the worked solution passes the same calls" with scenarios {
  with_tool(() => {
    stdout = "PASSED: 100 runs, 14,856 calls, 0 postings refused at a cap.\n"
    expect run_command("-", input: merging_race("1-100")) == CommandResult { exit_code: 0, stdout }
  })
}

test "a run of too many threads gets no grade" with scenarios {
  with_tool(() => {
    stderr = "sigstress: no grade, since a run may have at most 100,000 threads, not 100,001\n"
    expect run_command("-", input: "threads 2 100001\ncaps 1\nseeds 1\n0: deliver\n")
      == CommandResult { exit_code: 3, stderr }
  })
}

test "a failure before such a run is reported as usual" with scenarios {
  with_tool(() => {
    input = "threads 1 100001\ncaps 1\nseeds 1\n0: post 40 with payload 1 to 0\n"
    stdout = """
      FAILED: no sequential order explains these calls on thread 0's signals.

         began  ended  thread  call                    answer
      >  1      2      0       post 40 with payload 1  full

      No order gets past the call that's marked with >. One order reaches it with
      \{} pending, \{} blocked and 0 of 1 queued,
      and then the answer should be: accepted.

      This plan repeats the run:
      threads 1
      caps 1
      seeds 1
      0: post 40 with payload 1 to 0

      """
    expect run_command("- --flaw wasted-slot", input: input)
      == CommandResult { exit_code: 1, stdout }
  })
}

test "a scenario may have CR LF, spare spaces and a repeated signal" with scenarios {
  with_tool(() => {
    input = "threads 2\r\ncaps 1\r\nseeds 1-3\r\n0 : block \{ 40 40 35-36 }\r\n"
      + "0:post 40 with payload 0 to 0\r\n0: post 35 with payload 255 to 0\r\n"
      + "0: post 5 to 0\r\n0: deliver\r\n0: deliver\r\n"
    stdout = "PASSED: 3 runs, 39 calls, 3 postings refused at a cap.\n"
    expect run_command("-", input: input) == CommandResult { exit_code: 0, stdout }
  })
}

test "a range that has spaces or runs backward is refused" with scenarios {
  with_tool(() => {
    expect run_command("-", input: "threads 2\ncaps 1\nseeds 1\n1: block \{32 - 40}\n")
      == refused(`bad plan: line 4: a signal must be from 1 to 63, not ""`)
    expect run_command("-", input: "threads 2\ncaps 1\nseeds 9-3\n")
      == refused("bad plan: line 3: the range 9-3 runs backward")
  })
}

test "a run of more calls than any machine holds gets no grade" with scenarios {
  with_tool(() => {
    input = "threads 2\ncaps 1\ncalls 1000000000000000\nseeds 1\n"
    reason = "there isn't the memory for 2 threads with 1,000,000,000,000,000 calls each"
    expect run_command("- --reference", input: input)
      == CommandResult { exit_code: 3, stderr: "sigstress: no grade, since {reason}\n" }
  })
}

test "the steps show a refused posting that set its bit" with scenarios {
  with_tool(() => {
    input = """
      threads 1
      caps 0
      seeds 1
      0: post 40 with payload 1 to 0
      0: read pending
      """
    stdout = """
      FAILED: no sequential order explains these calls on thread 0's signals.

         began  ended  thread  call                    answer
         1      2      0       post 40 with payload 1  full
      >  3      4      0       read pending            \{40}

      No order gets past the call that's marked with >. One order reaches it with
      \{} pending, \{} blocked and 0 of 0 queued,
      and then the answer should be: \{}.

      Their steps were:
        began  thread  step             on  value
        1      0       lock             0
        1      0       read queue size  0   0
        1      0       read pending     0   \{}
        1      0       write pending    0   \{40}
        1      0       unlock           0
        3      0       read pending     0   \{40}

      This plan repeats the run:
      threads 1
      caps 0
      seeds 1
      0: post 40 with payload 1 to 0
      0: read pending

      """
    expect run_command("- --flaw refusal-sets-bit --steps", input: input)
      == CommandResult { exit_code: 1, stdout }
  })
}

test "a posting that's stranded in the queue shows as its thread is drained" with scenarios {
  with_tool(() => {
    input = """
      threads 1
      caps 2
      seeds 4
      0: post 40 with payload 1 to 0
      0: post 40 with payload 2 to 0
      """
    stdout = """
      FAILED: no sequential order explains these calls on thread 0's signals.

         began  ended  thread  call                    answer
         1      2      0       post 40 with payload 1  accepted
         3      4      0       post 40 with payload 2  accepted
         5      6      0       unblock \{1-63}          done
         7      8      0       deliver                 40 with payload 1 from thread 0
      >  9      10     0       deliver                 nothing

      No order gets past the call that's marked with >. One order reaches it with
      \{40} pending, \{} blocked and 1 of 2 queued,
      and then it should deliver signal 40.

      This plan repeats the run:
      threads 1
      caps 2
      seeds 4
      0: post 40 with payload 1 to 0
      0: post 40 with payload 2 to 0

      """
    expect run_command("- --flaw clears-bit-early", input: input)
      == CommandResult { exit_code: 1, stdout }
  })
}

test "shrinking keeps all five postings that a flaw needs" with scenarios {
  with_tool(() => {
    input = """
      threads 1
      caps 0
      seeds 9
      0: post 1 to 0
      0: read pending
      0: post 2 to 0
      0: post 3 to 0
      0: block \{9}
      0: post 4 to 0
      0: post 5 to 0
      """
    stdout = """
      FAILED: no sequential order explains these calls on thread 0's signals.

         began  ended  thread  call            answer
         1      2      0       post 1          done
         3      4      0       post 2          done
         5      6      0       post 3          done
         7      8      0       post 4          done
         9      10     0       post 5          done
         11     12     0       unblock \{1-63}  done
         13     14     0       deliver         1
         15     16     0       deliver         2
         17     18     0       deliver         3
         19     20     0       deliver         4
      >  21     22     0       deliver         nothing

      No order gets past the call that's marked with >. One order reaches it with
      \{5} pending, \{} blocked and 0 of 0 queued,
      and then it should deliver signal 5.

      This plan repeats the run:
      threads 1
      caps 0
      seeds 1
      0: post 1 to 0
      0: post 2 to 0
      0: post 3 to 0
      0: post 4 to 0
      0: post 5 to 0
      # Shrunk from 7 calls to 5.

      """
    expect run_command("- --flaw drops-fifth --shrink", input: input)
      == CommandResult { exit_code: 1, stdout }
  })
}

test "the steps show a delivery that took no lock crossing a posting" with scenarios {
  with_tool(() => {
    input = """
      threads 2
      caps 0
      seeds 1-100
      0: post 5 to 0
      0: deliver
      1: post 9 to 0
      """
    stdout = """
      FAILED: no sequential order explains these calls on thread 0's signals.

         began  ended  thread  call            answer
         1      3      0       post 5          done
         2      6      1       post 9          done
         4      5      0       deliver         5
         8      9      0       unblock \{1-63}  done
      >  11     12     0       deliver         5

      No order gets past the call that's marked with >. One order reaches it with
      \{9} pending, \{} blocked and 0 of 0 queued,
      and then it should deliver signal 9.

      Their steps were:
        began  thread  step           on  value
        1      0       lock           0
        1      0       read pending   0   \{}
        1      0       write pending  0   \{5}
        2      1       lock           0   waits
        1      0       unlock         0
        4      0       read pending   0   \{5}
        4      0       read blocked   0   \{}
        4      0       read queue     0   0
        2      1       read pending   0   \{5}
        4      0       read pending   0   \{5}
        4      0       write pending  0   \{}
        2      1       write pending  0   \{5 9}
        2      1       unlock         0
        11     0       read pending   0   \{5 9}
        11     0       read blocked   0   \{}
        11     0       read queue     0   0
        11     0       read pending   0   \{5 9}
        11     0       write pending  0   \{9}

      This plan repeats the run:
      threads 2
      caps 0
      seeds 7
      0: post 5 to 0
      0: deliver
      1: post 9 to 0

      """
    expect run_command("- --flaw unlocked-deliver --steps", input: input)
      == CommandResult { exit_code: 1, stdout }
  })
}
