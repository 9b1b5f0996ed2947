import ./helpers { UpTo }

test "scripts only make calls that the module interface allows" (
  seed: Int,
  threads: UpTo<6>,
  length: u8,
) {
  var rng = random.new(seed)
  all = scripts(edit rng, threads, length)
  expect all.size == threads
  for thread, script in all {
    expect script.size == length
    for action in script {
      expect action.receiver < threads
      expect action.request.is_posting() or action.receiver == thread
      if action.request is :post_queued(posting) { expect posting.sender == thread }
      if action.request is :block(mask) | :unblock(mask) { expect (mask & 1) == 0 }
    }
  }
}

test "a few hundred runs post every signal, and to every thread" {
  var posted: Mask = 0, receivers = Set<Thread>()
  for seed in 0..300 {
    var rng = random.new(seed)
    for action in scripts(edit rng, 4, 20).flat_map(script => script) {
      if action.request is :post(signal) { posted |= signals.bit(signal) }
      if action.request is :post_queued(posting) { posted |= signals.bit(posting.signal) }
      if action.request.is_posting() { receivers.add(action.receiver) }
    }
  }

  expect posted == signals.every_signal
  expect receivers.size == 4
}

test "some senders post the same signal and payload to one receiver many times over" {
  var most = 0
  for seed in 0..100 {
    var rng = random.new(seed)
    queued = scripts(edit rng, 1, 50)[0].filter(action => action.request is :post_queued(_))
    for action in queued { most = max(most, queued.count(other => other == action)) }
  }

  expect most >= 8
}

test "a sender's payloads go up and down by all sorts of amounts, and so don't give their order" {
  var sixteenths = Set<u8>()
  for seed in 0..100 {
    var rng = random.new(seed)
    payloads = scripts(edit rng, 1, 50)[0].filter_map(action => {
      if action.request is :post_queued(posting) { posting.payload } else { none }
    })

    for i in 1..payloads.size { sixteenths.add((payloads[i] -% payloads[i - 1]) / 16) }
  }

  expect sixteenths.size == 16
}

test "no payload comes again before all the others have" {
  var seen = Set<u8>(), payload: u8 = 0
  while seen.add(payload) { payload = next_payload(payload) }
  expect seen.size == 256
}
