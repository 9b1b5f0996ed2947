// Reads a plan: the thread counts, caps and seeds to try, and any calls that it writes out.
import ./numbers { InvalidLine }
import ./scenario { CallLine }
import ./setup { Calls, Setup }

const default_calls = 50

// How many seeds are tried if the plan names none.
const fresh_seed_count = 100

// The numbers from `low` to `high`, including both. They aren't listed, since they may be very
// many.
pub data Span { low: Int, high: Int } where 0 <= low <= high

pub data Plan { threads: List<Span>, caps: List<Span>, seeds: List<Span>, calls: Calls }

table Key | least: Int | most: Int {
  threads | 1          | Size.largest()
  caps    | 0          | Size.largest()
  seeds   | 0          | Int.max_value()
  calls   | 1          | Size.largest()
}

pub data InvalidPlan { message: Text }

// A plan without seeds gets a span of them that begins at `fresh_seed`.
pub fn parse(text: Str, fresh_seed: u32) -> Plan {
  var given = Map<Key, List<Span>>(), written = List<(Int, CallLine)>(), calls_line: Int? = none
  for index, line in text.lines() {
    (number, content) = (index + 1, line.cut('#').0)
    call = scenario.parse_call(content) catch e { fail invalid_line(number, e.message) }
    if call is some(one) {
      written.push((number, one))
      continue
    }

    add_setting(content, edit given) catch e { fail invalid_line(number, e.message) }
    if calls_line is none and given.has(:calls) { calls_line = number }
  }

  if calls_line is some(number) and not written.is_empty() {
    fail invalid_line(number, "a plan that writes out its calls can't have a calls line")
  }

  threads = given.swap_remove(:threads) else fail InvalidPlan { message: "it needs a threads line" }
  check_threads_exist(threads, written)

  count = if given.get(:calls) is some([only]) { only.low } else { default_calls }
  fresh = Span { low: fresh_seed, high: Int(fresh_seed) + fresh_seed_count - 1 }
  Plan {
    threads,
    caps: given.get(:caps) else fail InvalidPlan { message: "it needs a caps line" },
    seeds: given.swap_remove(:seeds) else [fresh],
    calls: if written.is_empty() { :drawn(count) } else { :written(written.map(pair => pair.1)) },
  }
}

fn invalid_line(number: Int, message: Str) -> InvalidPlan {
  InvalidPlan { message: "line {number}: {message}" }
}

// `written` has each call with its line's number.
fn check_threads_exist(threads: [Span], written: [(Int, CallLine)]) {
  fewest = threads.map(span => span.low).min() else panic("a threads line has a number")
  for (number, call) in written {
    highest = max(call.caller, call.receiver)
    if highest >= fewest {
      count = fewest.with_noun("thread", "threads")
      fail invalid_line(number, "thread {highest} doesn't exist in a run of {count}")
    }
  }
}

// Reads a line such as "caps 0-2 8", or a blank one.
fn add_setting(line: Str, edit given: Map<Key, List<Span>>) {
  words = line.words().list()
  name = words.first() else return
  key = Key.from_name(name)
    else fail InvalidLine { message: "expected threads, caps, seeds or calls, but got \"{name}\"" }
  if given.has(key) {
    fail InvalidLine { message: "there's already a {name} line" }
  }

  spans = words[1..].map(word => parse_span(key, word))
  if spans.is_empty() { fail InvalidLine { message: "{name} needs a number" } }
  if key is :calls and (spans.size > 1 or spans[0].low != spans[0].high) {
    fail InvalidLine { message: "calls takes just one number" }
  }

  given[key] = spans
}

fn parse_span(key: Key, word: Str) -> Span {
  (low, high) = numbers.parse_range(word, end => {
    numbers.parse_between(end, key.least, key.most) else fail wrong_end(key, word, end)
  })

  Span { low, high }
}

// Says why `end`, which is the word or one end of its range, isn't a value for the key.
fn wrong_end(key: Key, word: Str, end: Str) -> InvalidLine {
  message = if numbers.is_digits(end) {
    "{key.name} must be from {key.least} to {key.most}, not {end}"
  } else {
    "expected a number or a range such as 1-8, but got \"{word}\""
  }

  InvalidLine { message }
}

// Passes on every combination in the order written, with seeds changing fastest and threads
// slowest.
pub fn Plan.each_setup<E>(self, visit: fn(Setup) fails E) {
  each_number(@threads, threads => each_number(@caps, cap => each_number(@seeds, seed => {
    visit(Setup { threads, cap, calls: @calls, seed })
  })))
}

fn each_number<E>(spans: [Span], visit: fn(Int) fails E) {
  for span in spans {
    for number in span.low..=span.high { visit(number) }
  }
}

// Returns a plan that has only this run.
pub fn text_for(setup: Setup) -> Text {
  machine = "threads {setup.threads}\ncaps {setup.cap}\n"
  match setup.calls {
    :drawn(count) => "{machine}calls {count}\nseeds {setup.seed}\n"
    :written(lines) => {
      texts = lines.sorted_by(line => line.caller).map(line => "{line.text()}\n")
      "{machine}seeds {setup.seed}\n{texts.join("")}"
    }
  }
}
