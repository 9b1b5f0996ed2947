import sim
import ./cutoff { StepCounts }
import ./helpers { Quirky }
import ./misuse { Misuse, run_with, short_patience }
import ./retrace { retrace }
import ./signals { bit }
import ./steps { Step }

const one_call = Setup { threads: 1, cap: 0, calls: :drawn(1), seed: 3 }
const nine_steps = StepCounts { begun: 9 }

fn run_of(histories: [List<Call>], open: [OpenCall?], crash: Crash?) -> Run {
  Run { record: Record { histories: copy histories, open: copy open }, crash, steps: nine_steps }
}

fn report_on(run: Run) -> Text {
  failure(one_call, run, verdict.find_problem(one_call.cap, run) else panic("the run passed"))
    .text()
}

test "a report shows the calls up to the blamed one, with those that overlap it" {
  history: List<Call> = [
    Call { caller: 1, request: :post(9), answer: :done, began: 2, ended: 3 },
    Call { caller: 2, request: :post(5), answer: :done, began: 1, ended: 4 },
    Call { caller: 0, request: :deliver, answer: :delivered(:ordinary(9)), began: 5, ended: 7 },
    Call { caller: 1, request: :post(2), answer: :done, began: 6, ended: 8 },
    Call { caller: 0, request: :block(bit(5)), answer: :done, began: 9, ended: 10 },
  ]
  expect report_on(run_of([history], open: [], crash: none)) == """
    FAILED: no sequential order explains these calls on thread 0's signals.

       began  ended  thread  call     answer
       1      4      2       post 5   done
       2      3      1       post 9   done
    >  5      7      0       deliver  9
       6      8      1       post 2   done

    No order gets past the call that's marked with >. One order reaches it with
    \{5 9} pending, \{} blocked and 0 of 0 queued,
    and then it should deliver signal 5.

    This plan repeats the run:
    threads 1
    caps 0
    calls 1
    seeds 3

    """
}

test "a delivery that's out of turn is told which posting was due" {
  (first, second) =
    (Posting { signal: 40, sender: 1, payload: 7 }, Posting { signal: 40, sender: 1, payload: 8 })
  (delivered, objection) = each(
    (second, "it should deliver the sender's oldest: 40 with payload 7 from thread 1"),
    (Posting { ..first, sender: 2 }, "the queue has no posting of that signal from that sender"),
  )
  history: List<Call> = [
    Call { caller: 1, request: :post_queued(first), answer: :accepted, began: 1, ended: 2 },
    Call { caller: 1, request: :post_queued(second), answer: :accepted, began: 3, ended: 4 },
    Call {
      caller: 0,
      request: :deliver,
      answer: :delivered(:queued(delivered)),
      began: 5,
      ended: 6,
    },
  ]
  found = judge.find_unexplained(2, history) else panic("the history passed")
  expect describe_unexplained(0, history, found)
    .ends_with("2 of 2 queued,\nand then {objection}.\n")
}

test "a crash's report shows the calls under way, and those that led up to it" {
  posted = Call { caller: 0, request: :post(9), answer: :done, began: 1, ended: 2 }
  open: List<OpenCall?> = [
    OpenCall { caller: 0, receiver: 1, request: :post(5), began: 4 },
    OpenCall { caller: 1, receiver: 1, request: :deliver, began: 3 },
    none,
  ]
  crash = Crash { thread: each(0, 2), cause: :fault(:deadlock) }
  expect report_on(run_of([[], [posted], []], open, crash)).starts_with("""
    FAILED: the threads are deadlocked.

    These calls hadn't returned:
      thread 1, since 3: deliver
      thread 0, since 4: post 5, to thread 1

    These calls on thread 1's signals had returned:
      began  ended  thread  call    answer
      1      2      0       post 9  done

    This plan repeats the run:
    """)
}

table headline(misuse: Misuse) -> Str {
  :panics                => "thread 0 panicked at "
  :computes_forever      => "thread 0 kept computing without a call to the kernel.\n"
  :allocates_forever     => "the module used too much memory, and thread 0 asked for more.\n"
  :allocates_at_once     => "the module used too much memory, and thread 0 asked for more.\n"
  :holds_frozen          => "the module used too much memory, and thread 0 asked for more.\n"
  :enqueues_forever      => "the queues hold far more postings than were ever posted.\n"
  :spins                 => "the threads keep taking steps, but no call returns.\n"
  :spins_past_its_halt   => "the threads keep taking steps, but no call returns.\n"
  :locks_twice           => "the threads are deadlocked.\n"
  :keeps_lock            => "thread 0 returned while holding thread 0's lock.\n"
  :unlocks_free_lock     => "thread 0 released thread 0's lock without holding it.\n"
  :hides_its_halt        => "thread 0 released thread 0's lock without holding it.\n"
  :reads_missing_thread  => "thread 0 named thread 99, which doesn't exist.\n"
  :dequeues_missing_slot => "thread 0 dequeued from slot -1, which has no posting.\n"
  :overfills_briefly     => "thread 0's queue went over its cap, during the call that's marked"
  :delivers_forever      => "no sequential order explains these calls on thread 0's signals.\n"
}

test "each kind of misuse is named, along with the call that it was in" {
  sim.allow_panics(2)  // A run that's out of memory is tried twice.
  misuse = each(Misuse.all)
  text = report_on(run_with(misuse, one_call))
  expect text.starts_with("FAILED: {headline(misuse)}")
  expect text.lines().any(line => {
    line.contains("deliver") and (line.starts_with(">") or line.starts_with("  thread 0, since"))
  })

  expect text.ends_with("\n\nThis plan repeats the run:\n{plan.text_for(one_call)}")
}

test "a crash's steps are those of the calls under way, and of those that led up to it" {
  open: List<OpenCall?> = [
    OpenCall { caller: 0, receiver: 2, request: :post(5), began: 4 },
    OpenCall { caller: 1, receiver: 1, request: :deliver, began: 3 },
    none,
  ]
  (thread, receiver) = each((0, 2), (1, 1), (2, 1))
  crash = Crash { thread, cause: :fault(:deadlock) }
  expect failure(one_call, run_of([[], [], []], open, crash), :crash(crash)).wanted
    == Wanted { receiver, others: Set.of([3, 4]), cutoff: Cutoff { run: nine_steps } }
}

fn steps_paragraph(misuse: Misuse) -> Text {
  run = stress.run(Quirky(misuse), one_call, short_patience)
  report = failure(one_call, run, verdict.find_problem(0, run) else panic("the run passed"))
  trail = retrace(Quirky(misuse), one_call, report.wanted, short_patience)

  (before, some(after)) = report.text().cut_text("This plan") else panic("it has no plan")
  report.text_with_steps(trail).strip_prefix(before)?.strip_suffix("\nThis plan{after}")
    else panic("the steps should only add a paragraph")
}

test "a deadlock's steps end with the lock that it waits for" {
  expect steps_paragraph(:locks_twice) == """
    Their steps were:
      began  thread  step  on  value
      1      0       lock  0
      1      0       lock  0   waits

    """
}

test "the step that takes a queue over its cap is listed" {
  expect steps_paragraph(:overfills_briefly) == """
    Their steps were:
      began  thread  step     on  value
      1      0       enqueue  0   32 with payload 0 from thread 0
      1      0       dequeue  0   32 with payload 0 from thread 0

    """
}

test "a report says if its calls took no steps" {
  sim.allow_panics(1)
  expect steps_paragraph(each(:panics, :unlocks_free_lock, :delivers_forever))
    == "They took no steps.\n"
}

test "a report says if its calls' steps couldn't be had" {
  expect describe_steps(none)
    == "Their steps can't be shown, since the grader couldn't repeat the run.\n"
}

test "the blocked mask's steps show the mask" {
  var trail = Trail.new()
  trail.add(Step { began: 1, caller: 2, on: 3, access: :read_blocked(bit(5)) })
  trail.add(Step { began: 1, caller: 2, on: 3, access: :write_blocked(bit(5) | bit(40)) })
  expect describe_steps(trail) == """
    Their steps were:
      began  thread  step           on  value
      1      2       read blocked   3   \{5}
      1      2       write blocked  3   \{5 40}

    """
}
