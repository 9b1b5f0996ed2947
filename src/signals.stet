// Signals, masks of them, and what a thread can be handed.

pub type Signal = Int where 1 <= it <= 63
pub type Ordinary = Int where 1 <= it <= 31
pub type Queued = Int where 32 <= it <= 63

// Threads are numbered from 0.
pub type Thread = Size

// Bit n stands for signal n. Bit 0 stands for nothing.
pub type Mask = u64

pub const every_signal: Mask = ~u64(1)

pub data Posting { signal: Queued, sender: Thread, payload: u8 }
pub type Delivery = ordinary(Ordinary) | queued(Posting)

pub fn Delivery.signal(self) -> Signal {
  match self {
    :ordinary(signal) => signal
    :queued(posting) => posting.signal
  }
}

pub fn bit(signal: Signal) -> Mask { u64(1) << signal }

pub fn has(mask: Mask, signal: Signal) -> Bool { (mask & bit(signal)) != 0 }

// Returns the lowest-numbered signal in the mask.
pub fn lowest(mask: Mask) -> Signal? {
  claim if result is some(signal) { has(mask, signal) }
  claim every other in 1..64 {
    if has(mask, other) { result is some(signal) and signal <= other }
  }

  Signal.of((mask & every_signal).trailing_zeros())
}

expect lowest(0) is none
expect lowest(1) is none
expect lowest(bit(63)) == 63
expect lowest(bit(40) | bit(31) | bit(32)) == 31
expect lowest(every_signal) == 1

// Shows bit 0 too, in case a module sets it.
pub fn mask_text(mask: Mask) -> Text {
  if mask == every_signal { return "\{1-63}" }
  var numbers = List<Text>()
  for number in 0..64 {
    if ((mask >> number) & 1) == 1 { numbers.push("{number}") }
  }

  "\{{numbers.join(" ")}}"
}
