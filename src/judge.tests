import ./calls { Request }
import ./signals { Ordinary, Queued, Thread, bit }

// Thread 0 is the receiver.
fn own(began: Int, ended: Int, request: Request, answer: Answer) -> Call {
  Call { caller: 0, request, answer, began, ended }
}

fn posts(began: Int, ended: Int, sender: Thread, signal: Ordinary) -> Call {
  Call { caller: sender, request: :post(signal), answer: :done, began, ended }
}

fn queues(began: Int, ended: Int, posting: Posting, answer: Answer = :accepted) -> Call {
  Call { caller: posting.sender, request: :post_queued(posting), answer, began, ended }
}

fn gets(began: Int, ended: Int, signal: Ordinary) -> Call {
  own(began, ended, :deliver, :delivered(:ordinary(signal)))
}

fn gets_queued(began: Int, ended: Int, posting: Posting) -> Call {
  own(began, ended, :deliver, :delivered(:queued(posting)))
}

fn from(sender: Thread, signal: Queued, payload: u8) -> Posting {
  Posting { signal, sender, payload }
}

fn blame(cap: Size, history: [Call]) -> (Int, Objection)? {
  found = try find_unexplained(cap, history)
  (found.position, found.objection)
}

expect blame(0, []) is none

test "two postings before a delivery merge, but one that overlaps it may come on either side" {
  expect blame(0, [posts(1, 2, 1, 5), posts(3, 4, 2, 5), gets(5, 6, 5), gets(7, 8, 5)])
    == (3, :expected(:nothing))

  overlapping: List<Call> = [posts(1, 2, 1, 5), posts(3, 5, 2, 5), gets(4, 6, 5)]
  expect blame(0, overlapping + [gets(7, 8, 5)]) is none
  expect blame(0, overlapping + [own(7, 8, :deliver, :nothing)]) is none
}

test "a delivery doesn't show whether a blocked signal's postings merged" {
  hidden: List<Call> = [
    posts(1, 2, 1, 5),
    posts(3, 5, 2, 5),
    gets(4, 6, 5),
    own(7, 8, :block(bit(5)), :done),
    own(9, 10, :deliver, :nothing),
  ]
  expect blame(0, hidden + [own(11, 12, :read_pending, :pending(each(0, bit(5))))]) is none
}

test "a posting that has returned is in the pending mask, and nothing else is" {
  expect blame(0, [posts(1, 2, 1, 5), own(3, 4, :read_pending, :pending(0))])
    == (1, :expected(:pending(bit(5))))
  expect blame(0, [own(1, 2, :read_pending, :pending(1))]) == (0, :expected(:pending(0)))
}

test "a delivery may return before its posting does, but not before that begins" {
  expect blame(1, [gets_queued(2, 3, from(1, 40, 7)), queues(1, 4, from(1, 40, 7))]) is none
  expect blame(2, [
    queues(1, 2, from(2, 40, 7)),
    gets_queued(3, 4, from(1, 40, 7)),
    queues(5, 6, from(1, 40, 7)),
  ]) == (1, :not_posted)
}

test "exactly one of two racing postings gets the last slot" {
  (a, b) = (from(1, 40, 0), from(2, 41, 0))
  expect blame(1, [queues(1, 3, a), queues(2, 4, b, :full)]) is none
  expect blame(1, [queues(1, 3, a, :full), queues(2, 4, b)]) is none
  expect blame(1, [queues(1, 3, a), queues(2, 4, b)]) == (1, :expected(:full))
  expect blame(1, [queues(1, 3, a, :full), queues(2, 4, b, :full)]) == (0, :expected(:accepted))
}

test "a refused posting can't be delivered" {
  (kept, refused) = (from(1, 40, 0), from(2, 40, 0))
  expect blame(1, [queues(1, 2, kept), queues(3, 4, refused, :full), gets_queued(5, 6, refused)])
    == (2, :not_posted)
}

test "a delivery takes the lowest signal that isn't blocked" {
  both: List<Call> = [posts(1, 2, 1, 9), posts(3, 4, 1, 5)]
  expect blame(0, both + [gets(5, 6, 9)]) == (2, :expected_signal(5))

  blocked = both + [own(5, 6, :block(bit(5)), :done)]
  expect blame(0, blocked + [gets(7, 8, 9)]) is none
  expect blame(0, blocked + [gets(7, 8, 5)]) == (3, :expected_signal(9))
  expect blame(0, blocked + [own(7, 8, :unblock(bit(5)), :done), gets(9, 10, 5)]) is none
}

// Judges a history in which `second` is posted after thread 1's signal 40, and delivered before it.
fn overtakes(second: Posting) -> (Int, Objection)? {
  blame(2, [queues(1, 2, from(1, 40, 0)), queues(3, 4, second), gets_queued(5, 6, second)])
}

test "order is kept for one sender and one number, and not across either" {
  expect overtakes(from(1, 40, 1)) == (2, :expected_posting(from(1, 40, 0)))
  expect overtakes(from(2, 40, 1)) is none
  expect overtakes(from(1, 35, 1)) is none
}

test "a posting arrives once, even while another sender's is waiting" {
  twice = from(1, 40, 0)
  expect blame(2, [
    queues(1, 2, twice),
    queues(3, 4, from(2, 40, 0)),
    gets_queued(5, 6, twice),
    gets_queued(7, 8, twice),
  ]) == (3, :not_posted)
}

test "equal postings don't merge" {
  same = from(1, 40, 0)
  one_taken: List<Call> = [queues(1, 2, same), queues(3, 4, same), gets_queued(5, 6, same)]
  expect blame(2, one_taken + [gets_queued(7, 8, same)]) is none
  expect blame(2, one_taken + [own(7, 8, :deliver, :nothing)]) == (3, :expected_signal(40))
}

// Each pair of signals is posted again during its deliveries, in such a way that if the lower one
// stays pending, so does the higher. Returns the history and the mask of the lower ones.
fn tangled(pairs: Int) -> (List<Call>, u64) {
  var history = List<Call>(), lower: u64 = 0
  for pair in 0..pairs {
    (at, low, high) = (12 * pair, Ordinary(30 - 2 * pair), Ordinary(31 - 2 * pair))
    history.extend([
      posts(at + 1, at + 2, 1, high),
      posts(at + 3, at + 4, 1, low),
      gets(at + 6, at + 7, low),
      posts(at + 5, at + 9, 1, low),
      posts(at + 10, at + 11, 1, high),
      gets(at + 8, at + 12, high),
    ])
    lower |= bit(low)
  }

  (history, lower)
}

test "a history that leaves too many orders in doubt is neither passed nor blamed" {
  (pairs, lower) = tangled(6)
  history = pairs + [own(200, 201, :read_pending, :pending(lower))]
  expect find_unexplained(0, history)?.position == pairs.size
  expect find_unexplained(0, history, most: 50) fails TooCostly {}
}

test "tangled signals leave no doubt once they're posted again" {
  var (history, lower) = tangled(15)
  for signal in 2..32 by 2 { history.push(posts(200 + signal, 201 + signal, 1, signal)) }
  history.push(own(300, 301, :read_pending, :pending(lower)))
  expect find_unexplained(0, history, most: 50) is none
}
