// Decides whether some sequential order explains one receiver's history.
//
// An order may put a call anywhere between its beginning and its end. Receivers share no state, so
// a run is explained exactly when each receiver's history is.
//
// The search doesn't try every order. All its rules for skipping one are in src/skips.stet.
part skips

import ./calls { Answer, Call }
import ./inbox { Inbox }
import ./order { calls_in, explains, fits, is_lawful, is_timely }
import ./rules
import ./sender_order
import ./signals { Mask, Posting, Signal, bit, every_signal, has }

// Why a call can't come next in an order.
pub type Objection =
  | expected(Answer)
  | expected_signal(Signal)    // It had to deliver this signal.
  | expected_posting(Posting)  // It had to deliver this, the sender's oldest.
  | not_posted                 // It delivered a posting that wasn't in the queue.

// `position` is that of the first call, by their ends, that no order gets past. `inbox` and
// `objection` are from one of the orders that get as far as that call.
pub data Unexplained { position: Int, inbox: Inbox, objection: Objection }

// The history left too many orders in doubt at once, so nothing is known of it.
pub data TooCostly {}

// Comparing this many prefixes takes about a second.
//
// Overlapping calls can't reach it alone. At most 8 are under way on a receiver (`max_overlap` in
// src/scheduler.stet), so beside the first call that a prefix lacks there are 7 that it may have or
// not. That's 2^7, or 128, prefixes of one length. Only doubts about merged postings add more.
pub const most_prefixes = 10_000

// The start of an order. It has every call before position `next`, and the later ones in `ahead`,
// which is sorted.
type Prefix { next: Int, ahead: List<Int>, inbox: Inbox }
  claim @next >= 0
  claim every i, later in @ahead {
    later > @next and every j in 0..i { @ahead[j] < later }
  }

fn Prefix.has(self, position: Int) -> Bool { position < @next or @ahead.has(position) }

// The claims on `new`, `extend` and `is_complete` make an induction: a search that begins with the
// first, steps by the second and stops at the third has found an order that explains the history.
fn Prefix.new(cap: Size) -> Prefix {
  claim result.inbox.cap == cap
  claim every history: [Call] { result.stands_for(history, []) }

  Prefix { next: 0, ahead: [], inbox: Inbox.new(cap) }
}

// A Prefix doesn't keep its order, since the search treats all that come to the same thing as one.
spec fn Prefix.stands_for(self, history: [Call], order: [Int]) -> Bool {
  is_lawful(@inbox.cap, history, order)
    and @inbox.is_after(calls_in(history, order))
    and every position in 0..history.size { @has(position) == order.has(position) }
}

// The call isn't in the prefix yet, and every call that ended before it began is.
spec fn Prefix.may_try(self, history: [Call], position: Int) -> Bool {
  0 <= position < history.size
    and not @has(position)
    and every other, call in history { call.ended >= history[position].began or @has(other) }
}

fn Prefix.is_complete(self, history: [Call]) -> Bool {
  claim every order: [Int] {
    if result and @stands_for(history, order) { explains(@inbox.cap, history, order) }
  }

  @next == history.size
}

// All the prefixes grow by a call at a time, so that those with the same calls meet, and only the
// best of them go on. It fails if more than `most` have to.
pub fn find_unexplained(cap: Size, history: [Call], most: Int = most_prefixes) -> Unexplained? {
  require is_in_end_order(history)

  due = sender_order.due_postings(history)
  open = open_calls(history)
  outlooks = outlooks_from_each(history)
  var prefixes: List<Prefix> = [Prefix.new(cap)], blame = Blame {}

  while not prefixes.is_empty() {
    var longer = List<Prefix>()
    for prefix in prefixes {
      if prefix.is_complete(history) { return none }
      for extended in take prefix.extensions(history, due, open[prefix.next], edit blame) {
        keep_best(edit longer, extended, history, outlooks)
        if longer.size > most { fail TooCostly {} }
      }
    }

    prefixes = longer
  }

  blame.furthest else panic("the longest order ends at a call that doesn't fit")
}

fn is_in_end_order(history: [Call]) -> Bool {
  every i in 1..history.size { history[i - 1].ended < history[i].ended }
}

// The latest call that any prefix has been stuck at, as the first such prefix found it.
type Blame { furthest: Unexplained? = none }

// A prefix is only stuck at the first call that it lacks, since any other could still come later.
fn Blame.note(edit self, prefix: Prefix, position: Int, objection: Objection) {
  if position == prefix.next and position > (@furthest?.position else -1) {
    @furthest = Unexplained { position, inbox: prefix.inbox, objection }
  }
}

// Returns the prefixes of one more call that are worth going on with. `open` has the calls that
// were under way as the first call that this one lacks ended.
fn Prefix.extensions(
  self,
  history: [Call],
  due: Map<Int, Int>,
  open: [Int],
  edit blame: Blame,
) -> List<Prefix> {
  proved require is_in_end_order(history) and @next < history.size
  proved require sender_order.lists_due(history, due)
  proved require every position in open { has_begun_by(history, position, @next) }

  var extensions = List<Prefix>()
  for position in @candidates(history, open) {
    extended = @extend(history, due, position) catch objection {
      blame.note(self, position, objection)
      continue
    }

    if may_as_well_come_now(history[position]) { return [extended] }
    extensions.push(extended)
  }

  extensions
}

// Whether the call at `position` had begun when the one at `ending` ended.
spec fn has_begun_by(history: [Call], position: Int, ending: Int) -> Bool {
  0 <= position < history.size
    and 0 <= ending < history.size
    and history[position].began <= history[ending].ended
}

// For each call, lists the calls that were under way as it ended, starting with itself. Only those
// can come next in an order that has all the earlier calls and lacks that one.
fn open_calls(history: [Call]) -> List<List<Int>> {
  claim result.size == history.size
  claim every earlier, listed in result {
    every position in listed { has_begun_by(history, position, earlier) }
  }

  var open = List.filled(history.size, List<Int>())
  for position, call in history {
    for earlier in reverse 0..=position {
      if history[earlier].ended < call.began { break }
      open[earlier].push(position)
    }
  }

  open
}

// Returns the calls in `open` that are worth trying next.
fn Prefix.candidates(self, history: [Call], open: [Int]) -> List<Int> {
  proved require is_in_end_order(history) and @next < history.size
  proved require every position in open { has_begun_by(history, position, @next) }

  claim every position in result { @may_try(history, position) }

  left = open.filter(position => not @has(position))
  if are_interchangeable(history, left) { return [@next] }
  left.filter(position => position == @next or not may_as_well_wait(history, position, left))
}

// Puts the call at `position` next, or fails if the rules would then give another answer.
fn Prefix.extend(self, history: [Call], due: Map<Int, Int>, position: Int) -> Prefix {
  proved require sender_order.lists_due(history, due)
  proved require @may_try(history, position)

  claim if succeeds { result.inbox.cap == @inbox.cap }
  claim every order: [Int] {
    if @stands_for(history, order) { succeeds == fits(@inbox.cap, history, order, position) }
  }

  claim every order: [Int] {
    if @stands_for(history, order) and succeeds { result.stands_for(history, order + [position]) }
  }

  call = history[position]
  prove every order: [Int] {
    calls_in(history, order + [position]) == calls_in(history, order) + [call]
  }

  prove every order: [Int] {
    if @stands_for(history, order) { is_timely(history, order, position) }
  }

  var longer = self
  apply(edit longer.inbox, call)

  if call.answer is :delivered(:queued(delivered)) {
    source = due.get(position) else fail Objection.not_posted
    if not @has(source) { fail Objection.not_posted }
    :post_queued(oldest) = history[source].request else panic("only postings are due")
    if delivered != oldest { fail Objection.expected_posting(oldest) }
  }

  longer.add(position)
  longer
}

fn Prefix.add(edit self, position: Int) {
  proved require not @has(position)

  claim every other: Int { @has(other) == ((old self).has(other) or other == position) }
  claim @inbox == old @inbox

  @ahead.insert(@ahead.partition_point(other => other < position), position)
  while @ahead.first() == @next {
    invariant every other: Int {
      (other < @next or @ahead.has(other)) == ((old self).has(other) or other == position)
    }

    invariant every i, later in @ahead {
      later >= @next and every j in 0..i { @ahead[j] < later }
    }

    _ = @ahead.remove(0)
    @next += 1
  }
}

// Makes the call on the inbox, and fails unless that gives the call's own answer.
fn apply(edit inbox: Inbox, call: Call) {
  claim inbox.cap == old inbox.cap

  // It takes exactly the answers that the rules allow, and keeps the inbox in step with them.
  claim every earlier: [Call] {
    if (old inbox).is_after(earlier) { succeeds == rules.allows(inbox.cap, earlier, call) }
  }

  claim every earlier: [Call] {
    if (old inbox).is_after(earlier) and succeeds { inbox.is_after(earlier + [call]) }
  }

  var answer = Answer.done
  match call.request {
    :post(signal) => inbox.post(signal)
    :post_queued(posting) => answer = if inbox.post_queued(posting.signal) {
      :accepted
    } else {
      :full
    }
    :block(mask) => inbox.block(mask)
    :unblock(mask) => inbox.unblock(mask)
    :read_pending => answer = :pending(inbox.pending)
    :deliver => {
      if inbox.deliver() is some(signal) {
        if call.answer is :delivered(delivery) and delivery.signal() == signal { return }
        fail Objection.expected_signal(signal)
      }

      answer = :nothing
    }
  }

  if call.answer != answer { fail Objection.expected(answer) }
}
