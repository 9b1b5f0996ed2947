// Tests the limit on a module's memory, with a module that's correct but for what it holds.
import sim
import ./containment { Cause }
import ./helpers { Quirk, Quirky, UpTo }
import ./kernel
import ./misuse { Misuse, short_patience }
import ./patience { Patience }
import ./reference { Reference }
import ./setup { Seed, Setup }
import ./signals { Delivery, Mask, Thread }
import ./stress
import ./verdict

type Store = list | text | boxed | map | deque | frozen | frozen_text

type Piece =
  | list(List<u8>)
  | text(Text)
  | boxed(Box<List<u8>>)
  | map(Map<Int, List<u8>>)
  | deque(Deque<List<u8>>)
  | frozen(Frozen<List<u8>>)
  | frozen_text(Frozen<Text>)

fn Piece.new(store: Store, size: Size) -> Piece {
  bytes = List.filled(size, u8(1))
  match store {
    :list => :list(bytes)
    :text => :text("a".repeat(size))
    :boxed => :boxed(Box.of(bytes))
    :map => :map(Map.of_pairs([(0, bytes)]))
    :deque => {
      var deque = Deque<List<u8>>()
      deque.push_back(bytes)
      :deque(deque)
    }
    :frozen => :frozen(Frozen.of(bytes))
    :frozen_text => :frozen_text(Frozen.of("a".repeat(size)))
  }
}

// It holds its pieces while it reads the pending mask, and then frees them.
data Hoarding { store: Store, pieces: Size, piece_size: Size }

Hoarding is Quirk {
  fn pending(self, thread: Thread) -> Mask {
    hoard = List.filled_by(@pieces, _ => Piece.new(@store, @piece_size))
    mask = kernel.pending(thread)
    if hoard.size != @pieces { panic("the hoard is still held") }
    mask
  }
}

const limit = 1 << 20

fn cause_of_crash(store: Store, pieces: UpTo<200>, bytes: Size) -> Cause? {
  module = Quirky(Hoarding { store, pieces, piece_size: bytes / pieces })
  setup = Setup { threads: 1, cap: 0, calls: :drawn(1), seed: 0 }
  stress.run(module, setup, Patience { memory: limit }).crash?.cause
}

// The runtime's limit is loose, by up to three times.
test "a module is held to its limit, however it stores its bytes" (
  store: Store,
  pieces: UpTo<200>,
) {
  sim.allow_panics(2)  // A run that's out of memory is tried twice.
  expect cause_of_crash(store, pieces, limit / 4) is none
  expect cause_of_crash(store, pieces, limit * 4) is some(:out_of_memory)
}

shared port Appetite = Hunger { eats }

type Hunger { is_fed: Bool = false }

fn Hunger.eats(edit self) -> Bool { not replace(edit @is_fed, true) }

// It runs out of memory in the first delivery that it ever takes, and from then on makes another
// mistake or none. So it's like a module that's stopped for memory in one try and not in the next.
data Fickle { later: Misuse? }

Fickle is Quirk {
  fn deliver(self, thread: Thread) -> Delivery? {
    chosen: Misuse? = if Appetite.eats() { :allocates_forever } else { @later }
    if chosen is some(misuse) { return misuse.deliver(thread) }
    Reference {}.deliver(thread)
  }
}

test "a run that the grader has room for gets a verdict, however its second try ends" (
  later: Misuse?,
  threads: UpTo<3>,
  seed: Seed,
) with Appetite = Hunger {} {
  sim.allow_panics(4)
  setup = Setup { threads, cap: 0, calls: :drawn(3), seed }
  problem = verdict.find_problem(0, stress.run(Quirky(Fickle { later }), setup, short_patience))
  expect (problem is none) == (later is none)

  // It's the verdict on a module that only makes the later mistake.
  expect problem
    == verdict.find_problem(0, stress.run(Quirky(Fickle { later }), setup, short_patience))
}
