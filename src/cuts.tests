import random
import ./helpers { UpTo }

fn numbers(count: Size) -> List<Int> { List.filled_by(count, number => number) }

test "just the items that matter are kept" (count: u8, picks: List<u8>) {
  var items = numbers(Int(count) + 1)
  needed = items.filter(item => item == count or picks.any(pick => pick == item))
  shorten(edit items, (rest, _) => needed.all(item => rest.has(item)))
  expect items == needed
}

test "one item is kept, even if none is needed" {
  var items = numbers(each(1..10))
  shorten(edit items, (_, _) => true)
  expect items.size == 1
}

test "a few items among thousands are found in few trials" {
  var items = numbers(3200), trials = 0
  shorten(edit items, (rest, _) => {
    trials += 1
    [7, 1600, 3000].all(item => rest.has(item))
  })

  expect items == [7, 1600, 3000]
  expect trials < 100
}

// Like a race, this comes and goes with no pattern, and a hurried look may miss it.
fn fails_erratically(items: [Int], seed: Int, rivals: Int?) -> Bool {
  var rng = random.stream(seed, items.sum(item => 1 << item))
  rng.below(if rivals is none { 3 } else { 12 }) == 0
}

test "shortening ends on the last list that failed, from which no single item can be left out" (
  count: UpTo<30>,
  seed: Int,
) {
  var items = numbers(count), last_failed = numbers(count)
  shorten(edit items, (rest, rivals) => {
    expect not rest.is_empty() and rest.size < last_failed.size
    expect rest == last_failed.filter(item => rest.has(item))
    has_failed = fails_erratically(rest, seed, rivals)
    if has_failed { last_failed = copy rest }
    has_failed
  })

  expect items == last_failed
  if items.size == 1 { return }
  for gone in items {
    expect not fails_erratically(items.filter(item => item != gone), seed, none)
  }
}
