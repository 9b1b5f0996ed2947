import ./signals { bit }

fn request_in(line: Str) -> Request? { parse_call(line)?.request }

fn refusal(line: Str) -> Text {
  _ = parse_call(line) catch e { return e.message }
  "accepted"
}

expect parse_call("0: post 5 to 1") == CallLine { caller: 0, receiver: 1, request: :post(5) }

expect parse_call("2: post 40 with payload 7 to 1") == CallLine {
  caller: 2,
  receiver: 1,
  request: :post_queued(Posting { signal: 40, sender: 2, payload: 7 }),
}

expect parse_call("3: deliver") == CallLine { caller: 3, receiver: 3, request: :deliver }
expect request_in(" 1:\tread   pending ") == :read_pending
expect request_in("1: block \{5 32-34}") == :block(bit(5) | bit(32) | bit(33) | bit(34))
expect request_in("1: block \{ 9 9 }") == :block(bit(9))
expect request_in("1: unblock \{}") == :unblock(0)
expect request_in("1: unblock \{1-63}") == :unblock(signals.every_signal)

test "lines that aren't calls are left to the plan" {
  expect parse_call(each("", "threads 2", "threads: 2", "0 deliver", ": deliver", "-1: deliver"))
    is none
}

test "a call of another form is refused" {
  call = each(
    "",
    "post 5",
    "post 5 to",
    "post 5 to 1 2",
    "post 40 with 7 to 1",
    "post 40 to 1 with payload 7",
    "deliver 5",
    "deliver to 0",
    "Deliver",
    "read",
    "1: deliver",
  )
  expect refusal("0: {call}").starts_with("expected post S to T, ")
}

test "a mask needs its braces" {
  mask = each("", "5", "\{5", "5}", "\{5} to 1")
  expect refusal("0: {each("block", "unblock")} {mask}")
    == "expected a mask such as \{5 32-40}, but got \"{mask}\""
}

test "a signal is a number from 1 to 63" {
  word = each("0", "64", "+5", "5,6", "x", "99999999999999999999")
  call = each(
    "post {word} to 0",
    "post {word} with payload 1 to 0",
    "block \{1 {word}}",
    "block \{1-{word}}",
  )
  expect refusal("0: {call}") == "a signal must be from 1 to 63, not \"{word}\""
}

expect refusal("0: block \{9-3}") == "the range 9-3 runs backward"
expect refusal("0: block \{9-}") == `a signal must be from 1 to 63, not ""`
expect refusal("0: post 32 to 0") == "signal 32 is queued, so it needs a payload"
expect refusal("0: post 31 with payload 0 to 0") == "signal 31 is ordinary, so it has no payload"
expect refusal("0: post 32 with payload 256 to 0") == `a payload must be from 0 to 255, not "256"`
expect refusal("0: post 32 with payload -1 to 0") == `a payload must be from 0 to 255, not "-1"`
expect refusal("0: post 5 to -1").starts_with("a thread must be from 0 to ")
expect refusal("99999999999999999999: deliver").starts_with("a thread must be from 0 to ")

// Makes a call that a thread could make, from any values.
pub fn possible_call(caller: Thread, other: Thread, request: Request) -> CallLine {
  CallLine {
    caller,
    receiver: if request.is_posting() { other } else { caller },
    request: match request {
      :post_queued(posting) => :post_queued(Posting { ..posting, sender: caller })
      :block(mask) => :block(mask & signals.every_signal)
      :unblock(mask) => :unblock(mask & signals.every_signal)
      else => request
    },
  }
}

test "a call reads back as it was written" (caller: Thread, other: Thread, request: Request) {
  line = possible_call(caller, other, request)
  expect parse_call(line.text()) == line
}

// Makes at least one call, among this many threads.
pub fn possible_calls(threads: Size, values: [(u8, u8, Request)]) -> List<CallLine> {
  if values.is_empty() { return [possible_call(0, 0, :deliver)] }
  values.map(((caller, other, request)) => {
    possible_call(Int(caller) % threads, Int(other) % threads, request)
  })
}
