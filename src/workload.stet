// Makes up the calls that each thread makes in one run.
//
// Races need threads to meet, so a run usually posts only a few signals, and to few receivers.
// Which ones, and how often each kind of call comes, differ from run to run.
import random { Rng }
import ./calls { Request }
import ./signals { Mask, Ordinary, Posting, Queued, Signal, Thread }

pub data Action { receiver: Thread, request: Request }

table Kind     | most_weight: Int {
  post         | 6
  post_queued  | 8
  deliver      | 16
  block        | 2
  unblock      | 3
  read_pending | 3
}

// What all the threads of a run have in common. `kinds` repeats each kind by its weight.
data Style {
  receivers: List<Thread>,
  ordinary: List<Ordinary>,
  queued: List<Queued>,
  kinds: List<Kind>,
  // Whether a sender mostly repeats its last payload, so that a queue holds equal postings.
  repeats_payloads: Bool,
}

// Returns a script of `length` actions for each thread.
pub fn scripts(edit rng: Rng, threads: Size, length: Size) -> List<List<Action>> {
  require threads >= 1

  style = Style.new(edit rng, threads)
  List.filled_by(threads, thread => style.script(edit rng, thread, length))
}

fn Style.new(edit rng: Rng, threads: Size) -> Style {
  receiver_count = if rng.below(4) == 0 { rng.between(1, threads) } else { rng.between(1, 2) }
  Style {
    receivers: rng.sample(List.filled_by(threads, thread => thread), receiver_count),
    ordinary: some_signals(edit rng, 1, 31).map(number => Ordinary(number)),
    queued: some_signals(edit rng, 32, 63).map(number => Queued(number)),
    kinds: Kind.all.flat_map(kind => List.filled(rng.between(1, kind.most_weight), kind)),
    repeats_payloads: rng.below(4) == 0,
  }
}

// Usually picks up to three numbers from `low` to `high`. But some mistakes only show once many
// different signals are pending, so at times it picks any number of them, or all.
fn some_signals(edit rng: Rng, low: Signal, high: Signal) -> List<Int> {
  if rng.below(5) != 0 {
    return List.filled_by(rng.between(1, 3), _ => number_between(edit rng, low, high))
  }

  all = List.filled_by(high - low + 1, index => low + index)
  rng.sample(all, if rng.below(2) == 0 { all.size } else { rng.between(1, all.size) })
}

// Favors the two ends, where a module's shifts and comparisons are likeliest to be wrong.
fn number_between(edit rng: Rng, low: Signal, high: Signal) -> Int {
  match rng.below(6) {
    0 => low
    1 => high
    else => rng.between(low, high)
  }
}

fn pick<T: Copy>(edit rng: Rng, items: [T]) -> T { items[rng.below(items.size)] }

fn Style.script(self, edit rng: Rng, thread: Thread, length: Size) -> List<Action> {
  var script = List<Action>()

  var payload = u8(rng.below(256))
  for _ in 0..length {
    // An unblock is often followed by a delivery, to see that the lowest signal comes first.
    has_unblocked = script.last()?.request is some(:unblock(_))
    kind = if has_unblocked and rng.below(2) == 0 { Kind.deliver } else { pick(edit rng, @kinds) }

    request: Request = match kind {
      :post => :post(pick(edit rng, @ordinary))
      :post_queued => {
        if not @repeats_payloads or rng.below(8) == 0 { payload = next_payload(payload) }
        :post_queued(Posting { signal: pick(edit rng, @queued), sender: thread, payload })
      }
      :deliver => :deliver
      :block => :block(@mask(edit rng))
      :unblock => :unblock(@mask(edit rng))
      :read_pending => :read_pending
    }

    receiver = if request.is_posting() { pick(edit rng, @receivers) } else { thread }
    script.push(Action { receiver, request })
  }

  script
}

// Goes through all 256 bytes before it repeats one, so that a sender's postings can usually be told
// apart. It jumps about, so that a module can't get their order from their payloads.
fn next_payload(payload: u8) -> u8 { payload *% 37 +% 11 }

fn Style.mask(self, edit rng: Rng) -> Mask {
  if rng.below(6) == 0 { return signals.every_signal }

  var mask: Mask = 0
  for signal in @ordinary {
    if rng.below(2) == 0 { mask |= signals.bit(signal) }
  }

  for signal in @queued {
    if rng.below(2) == 0 { mask |= signals.bit(signal) }
  }

  mask
}
