test "an ordinary signal that's posted twice is delivered once" {
  var inbox = Inbox.new(0)
  inbox.post(31)
  inbox.post(31)
  expect inbox.pending == bit(31)
  expect inbox.deliver() == 31
  expect inbox.deliver() is none
  expect inbox.pending == 0
}

test "queued signals of all numbers share the cap, and a delivery makes room" {
  var inbox = Inbox.new(2)
  expect inbox.post_queued(63)
  expect inbox.post_queued(63)
  expect not inbox.post_queued(32)
  expect inbox.pending == bit(63)

  expect inbox.deliver() == 63
  expect inbox.pending == bit(63)
  expect inbox.post_queued(32)
  expect inbox.deliver() == 32
  expect inbox.deliver() == 63
  expect inbox == Inbox.new(2)
}

test "a cap of 0 refuses every queued signal" {
  var inbox = Inbox.new(0)
  expect not inbox.post_queued(40)
  expect inbox == Inbox.new(0)
}

test "blocked signals wait, and come lowest first once they're unblocked" {
  var inbox = Inbox.new(1)
  inbox.block(signals.every_signal)
  expect inbox.post_queued(32)
  inbox.post(9)
  inbox.post(1)
  expect inbox.deliver() is none

  inbox.unblock(bit(9) | bit(32))
  expect inbox.deliver() == 9
  inbox.unblock(bit(1))
  expect inbox.deliver() == 1
  expect inbox.deliver() == 32
}
