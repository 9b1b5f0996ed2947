// The lines of a plan that write out its calls, such as "0: post 5 to 1".
import ./calls { Request, request_text }
import ./numbers { InvalidLine }
import ./signals { Mask, Posting, Signal, Thread }
import ./workload { Action }

pub data CallLine { caller: Thread, receiver: Thread, request: Request }

const forms =
  "post S to T, post S with payload P to T, block \{…}, unblock \{…}, deliver or read pending"

// Returns none unless the line begins with a number and a colon.
pub fn parse_call(line: Str) -> CallLine? {
  (before, after) = line.cut(':')
  call = try after
  if not numbers.is_digits(before.trim()) { return none }

  caller = parse_thread(before.trim())
  (receiver, request): (Thread, Request) = match call.words().list() {
    ["post", signal, "to", to] => (parse_thread(to), parse_ordinary(signal))
    ["post", signal, "with", "payload", payload, "to", to] =>
      (parse_thread(to), parse_queued(caller, signal, payload))
    ["block", ..] => (caller, :block(parse_mask(call.trim().trim_prefix("block"))))
    ["unblock", ..] => (caller, :unblock(parse_mask(call.trim().trim_prefix("unblock"))))
    ["deliver"] => (caller, :deliver)
    ["read", "pending"] => (caller, :read_pending)
    else => fail InvalidLine { message: "expected {forms}, but got \"{call.trim()}\"" }
  }

  CallLine { caller, receiver, request }
}

fn parse_ordinary(word: Str) -> Request {
  signal = parse_signal(word)
  if signal >= 32 {
    fail InvalidLine { message: "signal {signal} is queued, so it needs a payload" }
  }

  :post(signal)
}

fn parse_queued(sender: Thread, word: Str, payload: Str) -> Request {
  signal = parse_signal(word)
  if signal < 32 {
    fail InvalidLine { message: "signal {signal} is ordinary, so it has no payload" }
  }

  :post_queued(Posting { signal, sender, payload: u8(parse_operand("a payload", payload, 0, 255)) })
}

fn parse_mask(text: Str) -> Mask {
  inside = text.trim().strip_prefix("\{")?.strip_suffix("}") else fail InvalidLine {
    message: "expected a mask such as \{5 32-40}, but got \"{text.trim()}\"",
  }

  var mask: Mask = 0
  for word in inside.words() {
    (low, high) = numbers.parse_range(word, parse_signal)
    for signal in low..=high { mask |= signals.bit(signal) }
  }

  mask
}

fn parse_signal(word: Str) -> Signal { parse_operand("a signal", word, 1, 63) }

fn parse_thread(word: Str) -> Thread { parse_operand("a thread", word, 0, Size.largest()) }

// Reads one of a call's numbers. `name` is what a message calls it.
fn parse_operand(name: Str, word: Str, least: Int, most: Int) -> Int {
  numbers.parse_between(word, least, most)
    else fail InvalidLine { message: "{name} must be from {least} to {most}, not \"{word}\"" }
}

pub fn CallLine.text(self) -> Text {
  target = if @request.is_posting() { " to {@receiver}" } else { "" }
  "{@caller}: {request_text(@request)}{target}"
}

// Returns each thread's own calls, in the order written.
pub fn scripts(threads: Size, lines: [CallLine]) -> List<List<Action>> {
  var all = List.filled(threads, List<Action>())
  for line in lines {
    all[line.caller].push(Action { receiver: line.receiver, request: line.request })
  }

  all
}

pub fn lines_of(all: [List<Action>]) -> List<CallLine> {
  var lines = List<CallLine>()
  for caller, script in all {
    for action in script {
      lines.push(CallLine { caller, receiver: action.receiver, request: action.request })
    }
  }

  lines
}
