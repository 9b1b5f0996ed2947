import ./calls { Request }
import ./setup { Count, Seed }

fn setups(text: Str) -> List<Setup> {
  var all = List<Setup>()
  parse(text, fresh_seed: 500).each_setup(setup => all.push(setup))
  all
}

fn refusal(text: Str) -> Text {
  _ = parse(text, fresh_seed: 0) catch e { return e.message }
  "accepted"
}

test "a plan is every combination, in the order written" {
  all = setups("# a comment\r\n\nseeds 7-8\n  threads\t4 2  # two counts\ncaps 0 3\n")
  expect all.map(setup => (setup.threads, setup.cap, setup.seed))
    == [(4, 0, 7), (4, 0, 8), (4, 3, 7), (4, 3, 8), (2, 0, 7), (2, 0, 8), (2, 3, 7), (2, 3, 8)]
  expect all.all(setup => setup.calls == :drawn(50))
}

test "a plan without seeds gets 100 fresh ones" {
  expect setups("threads 2\ncaps 1").map(setup => setup.seed) == List.filled_by(100, n => 500 + n)
}

test "a range may end at the largest seed" {
  expect setups("threads 1\ncaps 0\nseeds 9223372036854775806-9223372036854775807").size == 2
}

test "the plan that's printed for a run gives just that run" (
  threads: Count,
  cap: Size,
  count: Count,
  seed: Seed,
) {
  setup = Setup { threads, cap, calls: :drawn(count), seed }
  expect setups(text_for(setup)) == [setup]
}

test "call lines may stand anywhere, and every combination runs them" {
  all = setups(
    "1: deliver # first\r\nthreads 3 2\n  0: post 5 to 1\ncaps 1\nseeds 7-8 # 0: deliver\n1: read pending"
  )
  expect all.map(setup => (setup.threads, setup.seed)) == [(3, 7), (3, 8), (2, 7), (2, 8)]
  for setup in all {
    expect setup.calls is :written(lines)
      and lines.map(line => line.text()) == ["1: deliver", "0: post 5 to 1", "1: read pending"]
  }
}

test "the plan that's printed for a scenario gives each thread the same calls" (
  highest: u8,
  cap: Size,
  values: List<(u8, u8, Request)>,
  seed: Seed,
) {
  threads = Int(highest) + 1
  lines = scenario.possible_calls(threads, values)
  by_thread = List.filled_by(threads, thread => lines.filter(line => line.caller == thread))
  setup = Setup { threads, cap, calls: :written(lines), seed }
  expect setups(text_for(setup))
    == [Setup { ..setup, calls: :written(by_thread.flat_map(own => own)) }]
}

test "a call's threads have to exist at every thread count" {
  threads = each("2", "4 2", "2-9", "5 2-3 7")
  call = each("2: deliver", "2: post 5 to 0", "0: post 5 to 2", "0: post 32 with payload 0 to 2")
  expect refusal("1: post 5 to 1\n{call}\ncaps 1\nthreads {threads}")
    == "line 2: thread 2 doesn't exist in a run of 2 threads"
}

test "a scenario can't have a calls line, before its calls or after" {
  expect refusal(
    each("caps 1\ncalls 50\nthreads 1\n0: deliver", "0: deliver\ncalls 1\ncaps 1\nthreads 1")
  ) == "line 2: a plan that writes out its calls can't have a calls line"
}

expect refusal("\n\n0: post 64 to 0") == `line 3: a signal must be from 1 to 63, not "64"`
expect refusal("0 deliver") == `line 1: expected threads, caps, seeds or calls, but got "0"`
expect refusal("0: deliver") == "it needs a threads line"
expect refusal("") == "it needs a threads line"
expect refusal("threads 2") == "it needs a caps line"
expect refusal("\ncap 2") == `line 2: expected threads, caps, seeds or calls, but got "cap"`
expect refusal("caps 1\ncaps 2") == "line 2: there's already a caps line"
expect refusal("seeds # none") == "line 1: seeds needs a number"
expect refusal("calls 1 2") == "line 1: calls takes just one number"
expect refusal("calls 1-2") == "line 1: calls takes just one number"
expect refusal("seeds 9-3") == "line 1: the range 9-3 runs backward"
expect refusal("caps -1") == `line 1: expected a number or a range such as 1-8, but got "-1"`
expect refusal("caps 1-2-3") == `line 1: expected a number or a range such as 1-8, but got "1-2-3"`
expect refusal("threads 0-4").starts_with("line 1: threads must be from 1 to ")

expect refusal("seeds 9223372036854775808")
  == "line 1: seeds must be from 0 to 9223372036854775807, not 9223372036854775808"

test "a damaged plan is read or refused, and never panics" (position: u8, new_byte: u8?) {
  text = each(
    "threads 1-2 4 # x\ncaps 0\ncalls 9\nseeds 10-20\n",
    "threads 2\ncaps 0\n0: post 40 with payload 7 to 1\n1: block \{5 32-40}\n1: post 5 to 0\n",
  )
  var bytes = copy text.bytes
  index = Int(position) % bytes.size
  if new_byte is some(byte) { bytes[index] = byte } else { bytes.truncate(index) }
  _ = refusal(bytes.utf8_lossy())
}
