// Tells a student what went wrong in a run, and how to repeat it.
import tasks
import unicode
import ./calls { Answer, Call, request_text }
import ./cutoff { Cutoff }
import ./history { OpenCall, Overflow, Record }
import ./judge { Objection, Unexplained }
import ./plan
import ./scheduler { Fault }
import ./setup { Setup }
import ./signals { Posting, Thread, mask_text }
import ./steps { Access, Trail, Wanted }
import ./stress { Crash, Run }
import ./verdict { Problem }

// `wanted` picks out the steps of the calls that `details` shows.
pub data Report { details: Text, plan: Text, wanted: Wanted }

pub fn Report.text(self) -> Text { "FAILED: {@details}\n{@ending()}" }

// `trail` is none if the steps couldn't be had.
pub fn Report.text_with_steps(self, trail: Trail?) -> Text {
  "FAILED: {@details}\n{describe_steps(trail)}\n{@ending()}"
}

fn Report.ending(self) -> Text { "This plan repeats the run:\n{@plan}" }

pub fn failure(setup: Setup, run: Run, problem: Problem) -> Report {
  record = run.record
  details = match problem {
    :unexplained(receiver, found) =>
      describe_unexplained(receiver, record.histories[receiver], found)
    :overflow(overflow) => describe_overflow(record, overflow)
    :crash(crash) => describe_crash(record, crash)
  }

  Report { details, plan: plan.text_for(setup), wanted: steps_behind(run, problem) }
}

fn steps_behind(run: Run, problem: Problem) -> Wanted {
  record = run.record
  match problem {
    :unexplained(receiver, found) => {
      marked = record.histories[receiver][found.position]
      Wanted { receiver, cutoff: Cutoff { run: run.steps, mark: marked.ended } }
    }
    :overflow(overflow) => Wanted {
      receiver: overflow.call.receiver,
      cutoff: Cutoff { run: run.steps, mark: overflowing_call(record, overflow).ended },
    }
    :crash(crash) => Wanted {
      receiver: suspect(record, crash)?.receiver,
      others: Set.of(open_calls(record).map(call => call.began)),
      cutoff: Cutoff { run: run.steps },
    }
  }
}

fn describe_unexplained(receiver: Thread, history: [Call], found: Unexplained) -> Text {
  (blamed, inbox) = (history[found.position], found.inbox)
  """
    no sequential order explains these calls on thread {receiver}'s signals.

    {table_up_to(history, blamed)}
    No order gets past the call that's marked with >. One order reaches it with
    {mask_text(inbox.pending)} pending, {mask_text(inbox.blocked)} blocked and {inbox.queue_size()} of {inbox.cap} queued,
    and then {objection_text(found.objection)}.

    """
}

fn describe_overflow(record: Record, overflow: Overflow) -> Text {
  history = record.histories[overflow.call.receiver]
  blamed = overflowing_call(record, overflow)
  """
    thread {overflow.queue}'s queue went over its cap, during the call that's marked with >.

    {table_up_to(history, blamed)}
    """
}

fn overflowing_call(record: Record, overflow: Overflow) -> Call {
  record.histories[overflow.call.receiver].first_where(call => call.began == overflow.call.began)
    else panic("every call ends unless the run crashed")
}

fn describe_crash(record: Record, crash: Crash) -> Text {
  var text = match crash.cause {
    :fault(fault) => fault_text(fault, crash.thread)
    :busy_loop => "thread {crash.thread} kept computing without a call to the kernel"
    :out_of_memory => "the module used too much memory, and thread {crash.thread} asked for more"
    :panic(stop) => "thread {crash.thread} {panic_text(stop)}"
  }

  text.add(".\n\nThese calls hadn't returned:\n")
  for call in open_calls(record) { text.add("  {open_call_text(call)}\n") }

  receiver = suspect(record, crash)?.receiver else return text
  history = record.histories[receiver]
  if not history.is_empty() {
    text.add("\nThese calls on thread {receiver}'s signals had returned:\n{table_of(history)}")
  }

  text
}

pub fn panic_text(stop: tasks.StopDetails) -> Text {
  reason = if stop.message.is_empty() { stop.kind } else { stop.message }
  "panicked at {stop.file}:{stop.line}: {reason}"
}

fn open_calls(record: Record) -> List<OpenCall> {
  record.open.filter_map(call => call).sorted_by(call => call.began)
}

// A deadlock may only show as some other thread ends, and that thread isn't in a call.
fn suspect(record: Record, crash: Crash) -> OpenCall? {
  record.open[crash.thread] else open_calls(record).first()
}

table fault_text(fault: Fault, thread: Thread) -> Text {
  :deadlock                | _ => "the threads are deadlocked"
  :livelock                | _ => "the threads keep taking steps, but no call returns"
  :flood                   | _ => "the queues hold far more postings than were ever posted"
  :no_such_thread(other)   | _ => "thread {thread} named thread {other}, which doesn't exist"
  :no_such_slot(slot)      | _ => "thread {thread} dequeued from slot {slot}, which has no posting"
  :not_holding_lock(other) | _ => "thread {thread} released thread {other}'s lock without holding it"
  :kept_lock(other)        | _ => "thread {thread} returned while holding thread {other}'s lock"
}

fn open_call_text(call: OpenCall) -> Text {
  target = if call.request.is_posting() { ", to thread {call.receiver}" } else { "" }
  "thread {call.caller}, since {call.began}: {request_text(call.request)}{target}"
}

// Lists the calls that began before the blamed one ended, since no later one can bear on it.
fn table_up_to(history: [Call], blamed: Call) -> Text {
  table_of(history.filter(call => call.began < blamed.ended), marked: blamed)
}

fn table_of(history: [Call], marked: Call? = none) -> Text {
  var rows: List<List<Text>> = [["", "began", "ended", "thread", "call", "answer"]]
  for call in history.sorted_by(call => call.began) {
    rows.push([
      if marked == call { ">" } else { "" },
      "{call.began}",
      "{call.ended}",
      "{call.caller}",
      request_text(call.request),
      answer_text(call.answer),
    ])
  }

  unicode.format_table(rows, alignments: [])
}

fn describe_steps(found: Trail?) -> Text {
  trail =
    found else return "Their steps can't be shown, since the grader couldn't repeat the run.\n"
  if trail.latest.is_empty() { return "They took no steps.\n" }

  var rows: List<List<Text>> = [["", "began", "thread", "step", "on", "value"]]
  for step in trail.latest {
    (name, value) = access_text(step.access)
    rows.push(["", "{step.began}", "{step.caller}", name, "{step.on}", value])
  }

  which = if trail.is_cut { "last {trail.latest.size} steps" } else { "steps" }
  "Their {which} were:\n{unicode.format_table(rows, alignments: [])}"
}

table access_text(access: Access) -> (Text, Text) {
  :read_pending(mask)        => ("read pending", mask_text(mask))
  :write_pending(mask)       => ("write pending", mask_text(mask))
  :read_blocked(mask)        => ("read blocked", mask_text(mask))
  :write_blocked(mask)       => ("write blocked", mask_text(mask))
  :read_queue(postings)      => ("read queue", "{postings}")
  :read_queue_size(postings) => ("read queue size", "{postings}")
  :enqueue(posting)          => ("enqueue", posting_text(posting))
  :dequeue(posting)          => ("dequeue", posting_text(posting))
  :lock(waits)               => ("lock", if waits { "waits" } else { "" })
  :unlock                    => ("unlock", "")
}

table answer_text(answer: Answer) -> Text {
  :done                         => "done"
  :accepted                     => "accepted"
  :full                         => "full"
  :delivered(:ordinary(signal)) => "{signal}"
  :delivered(:queued(posting))  => posting_text(posting)
  :nothing                      => "nothing"
  :pending(mask)                => mask_text(mask)
}

table objection_text(objection: Objection) -> Text {
  :expected(answer)          => "the answer should be: {answer_text(answer)}"
  :expected_signal(signal)   => "it should deliver signal {signal}"
  :expected_posting(posting) => "it should deliver the sender's oldest: {posting_text(posting)}"
  :not_posted                => "the queue has no posting of that signal from that sender"
}

fn posting_text(posting: Posting) -> Text {
  "{posting.signal} with payload {posting.payload} from thread {posting.sender}"
}
