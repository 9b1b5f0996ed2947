// The judge's four rules for skipping an order, each with why it's safe.
//
// A rule is safe if, for each order that it skips, one that's still tried gets at least as far.
// That isn't proved. src/model.tests compares the judge with a model that skips nothing.
//
// Below, `left` has the positions of the calls that could come next in a prefix: the first one that
// it lacks, and the others that it lacks and that were under way as that one ended.
part of judge

// Rule 1. If the calls that are left are all postings that succeeded, only the one that ends first
// is tried.
//
// It's safe because no other call can come before that one, and such postings can swap places. In
// any order they need the same room in the queue, and leave the same inbox.
fn are_interchangeable(history: [Call], left: [Int]) -> Bool {
  left.all(position => {
    history[position].request.is_posting() and history[position].answer is not :full
  })
}

// Rule 2. An ordinary posting isn't tried until it's the first call that a prefix lacks, unless a
// call that's left finds its signal pending.
//
// It's safe because the posting only sets a bit. A call that doesn't find that bit set neither
// needs it nor clears it, so the posting can as well come after that call.
fn may_as_well_wait(history: [Call], position: Int, left: [Int]) -> Bool {
  :post(signal) = history[position].request else return false
  not left.any(other => has(found_pending(history[other]), signal))
}

// Rule 3. If a call that changes nothing fits, no other call is tried in its place.
//
// It's safe because moving such a call forward, from later in an order, changes no other answer.
fn may_as_well_come_now(call: Call) -> Bool { call.answer is :full | :nothing | :pending(_) }

// Rule 4. Of the prefixes that have the same calls, one is dropped if another is as good. Of two
// that are equally good, the first is kept.
//
// A posting that overlaps its signal's delivery may have merged or not, so orders of the same calls
// can leave different ordinary signals pending. They differ in nothing else. It's safe to choose
// because a bit makes no difference until the next call that sees it, and that call's answer says
// what the bit has to be. The rest of this file works that out.
fn keep_best(edit kept: List<Prefix>, take new: Prefix, history: [Call], outlooks: [Outlook]) {
  rest = new.outlook(history, outlooks)
  if kept.any(rival => rival.is_as_good_as(new, rest)) { return }
  kept.retain(rival => not new.is_as_good_as(rival, rest))
  kept.push(new)
}

fn Prefix.is_as_good_as(self, other: Prefix, rest: Outlook) -> Bool {
  @next == other.next and rest.favors(@inbox.pending, other.inbox.pending) and @ahead == other.ahead
}

// What the rest of a history asks of the pending mask.
data Outlook {
  // The signals that the next call to see them finds pending.
  wanted: Mask = 0,
  // The signals that no call sees again, or only after another posting.
  moot: Mask = every_signal,
}

// Whether the rest of the history gets at least as far from the mask `pending` as from `other`.
fn Outlook.favors(self, pending: Mask, other: Mask) -> Bool {
  wrong = (pending ^ @wanted) & ~@moot
  (wrong & (pending ^ other)) == 0
}

// Returns the outlook on the calls that aren't in the prefix.
fn Prefix.outlook(self, history: [Call], outlooks: [Outlook]) -> Outlook {
  own = @ahead.last_where(position => not history[position].request.is_posting())
  var rest = outlooks[if own is some(position) { position + 1 } else { @next }]
  for position in @ahead {
    // This posting has been used, so it can't be counted on to set its bit later.
    if history[position].request is :post(signal) { rest.moot &= ~bit(signal) }
  }

  rest
}

// Returns the outlook on the calls from each position on, and last the one on no calls.
fn outlooks_from_each(history: [Call]) -> List<Outlook> {
  require own_calls_take_turns(history)

  seen = signals_seen(history)
  var all = List.filled(history.size + 1, Outlook {}), outlook = Outlook {}, next_own: Int? = none
  for position, call in reverse history {
    if call.request is :post(signal) {
      // A posting can come too late for a call that it overlaps.
      may_be_late =
        next_own is some(own) and history[own].began < call.ended and has(seen[own], signal)
      if not may_be_late { outlook.moot |= bit(signal) }
    } else if not call.request.is_posting() {
      outlook.wanted = (outlook.wanted & ~seen[position]) | found_pending(call)
      outlook.moot &= ~seen[position]
      next_own = position
    }

    all[position] = outlook
  }

  all
}

// All but postings are the receiver's own calls, which it makes one at a time.
fn own_calls_take_turns(history: [Call]) -> Bool {
  own = history.filter(call => not call.request.is_posting())
  every i in 1..own.size { own[i - 1].ended < own[i].began }
}

// For each call, returns the signals that its answer shows to be pending or not.
fn signals_seen(history: [Call]) -> List<Mask> {
  var blocked: Mask = 0
  history.map(call => {
    if call.request is :block(mask) { blocked |= mask }
    if call.request is :unblock(mask) { blocked &= ~mask }
    match call.answer {
      :pending(_) => every_signal
      :nothing => ~blocked
      :delivered(delivery) => bit(delivery.signal()) | ((bit(delivery.signal()) - 1) & ~blocked)
      :done | :accepted | :full => 0
    }
  })
}

// Returns the signals that the call's answer shows to be pending.
fn found_pending(call: Call) -> Mask {
  match call.answer {
    :pending(mask) => mask
    :delivered(delivery) => bit(delivery.signal())
    :done | :accepted | :full | :nothing => 0
  }
}
