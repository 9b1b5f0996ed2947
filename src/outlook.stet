// What the rest of a history asks of the pending mask.
//
// A posting that overlaps its signal's delivery may have merged or not, so orders of the same calls
// can leave different signals pending. A bit makes no difference until the next call that sees it,
// and that call's answer says what the bit has to be. So the judge can choose without trying both.
import ./calls { Call }
import ./signals { Mask, bit, every_signal, has }

pub data Outlook {
  // The signals that the next call to see them finds pending.
  wanted: Mask = 0,
  // The signals that no call sees again, or only after another posting.
  moot: Mask = every_signal,
}

// Whether the rest of the history gets at least as far from the mask `pending` as from `other`.
pub fn Outlook.favors(self, pending: Mask, other: Mask) -> Bool {
  wrong = (pending ^ @wanted) & ~@moot
  (wrong & (pending ^ other)) == 0
}

// Returns the outlook on the calls from each position on, and last the one on no calls.
pub fn from_each(history: [Call]) -> List<Outlook> {
  require own_calls_take_turns(history)

  seen = signals_seen(history)
  var all = List.filled(history.size + 1, Outlook {}), outlook = Outlook {}, next_own: Int? = none
  for position, call in reverse history {
    if call.request is :post(signal) {
      // A posting can come too late for a call that it overlaps.
      may_be_late =
        next_own is some(own) and history[own].began < call.ended and has(seen[own], signal)
      if not may_be_late { outlook.moot |= bit(signal) }
    } else if not call.request.is_posting() {
      outlook.wanted = (outlook.wanted & ~seen[position]) | found_pending(call)
      outlook.moot &= ~seen[position]
      next_own = position
    }

    all[position] = outlook
  }

  all
}

// All but postings are the receiver's own calls, which it makes one at a time.
fn own_calls_take_turns(history: [Call]) -> Bool {
  own = history.filter(call => not call.request.is_posting())
  every i in 1..own.size { own[i - 1].ended < own[i].began }
}

// For each call, returns the signals that its answer shows to be pending or not.
fn signals_seen(history: [Call]) -> List<Mask> {
  var blocked: Mask = 0
  history.map(call => {
    if call.request is :block(mask) { blocked |= mask }
    if call.request is :unblock(mask) { blocked &= ~mask }
    match call.answer {
      :pending(_) => every_signal
      :nothing => ~blocked
      :delivered(delivery) => bit(delivery.signal()) | ((bit(delivery.signal()) - 1) & ~blocked)
      :done | :accepted | :full => 0
    }
  })
}

// Returns the signals that the call's answer shows to be pending.
pub fn found_pending(call: Call) -> Mask {
  match call.answer {
    :pending(mask) => mask
    :delivered(delivery) => bit(delivery.signal())
    :done | :accepted | :full | :nothing => 0
  }
}
