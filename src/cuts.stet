// Chooses which calls to try leaving out of a failing run. It knows nothing of how a trial is run.

// Whether `part` is `whole` with some items left out, and the rest in their order.
pub spec fn is_part_of<T: Exact>(part: [T], whole: [T]) -> Bool {
  wanted = part.last() else return true
  last = whole.last() else return false
  earlier = whole[..whole.size - 1]
  is_part_of(part, earlier)
    or (identical(wanted, last) and is_part_of(part[..part.size - 1], earlier))
}

proof fn cut_is_still_part<T: Exact>(part: [T], whole: [T], start: Int, end: Int) {
  require is_part_of(part, whole) and 0 <= start <= end <= part.size

  claim is_part_of(part[..start] + part[end..], whole)

  if start == end or whole.size == 0 { return }
  (earlier, shorter) = (whole[..whole.size - 1], part[..part.size - 1])
  if is_part_of(part, earlier) {
    cut_is_still_part(part, earlier, start, end)
  } else if end == part.size {
    cut_is_still_part(shorter, earlier, start, end - 1)
  } else {
    cut_is_still_part(shorter, earlier, start, end)
  }
}

// Leaves items out for as long as `still_fails` says that the rest fail, and keeps at least one.
//
// `still_fails` is also told how many cuts are being tried side by side, so that it can share its
// effort among them and give up on one early. If that's none, it has to do all it can, since these
// are the trials which show that no single item can be left out.
pub fn shorten<T: Copy, E>(edit items: List<T>, still_fails: fn([T], Int?) -> Bool fails E) {
  claim is_part_of(items, old items)
  claim items.is_empty() == (old items).is_empty()

  loop {
    size_before = items.size
    var width = items.size
    while width > 1 {
      width = min(width, items.size).ceil_div(2)
      rivals = items.size.ceil_div(width)
      sweep(edit items, width, rest => still_fails(rest, rivals))
    }

    if items.size == size_before { break }
  }

  loop {
    size_before = items.size
    sweep(edit items, 1, rest => still_fails(rest, none))
    if items.size == size_before { break }
  }
}

// Tries leaving out each stretch of this width. The last comes first, since a call that's made
// after the failure can't have caused it.
fn sweep<T: Copy, E>(edit items: List<T>, width: Size, still_fails: fn([T]) -> Bool fails E) {
  require width >= 1

  claim every whole: [T] {
    if is_part_of(old items, whole) { is_part_of(items, whole) }
  }

  claim items.is_empty() == (old items).is_empty()

  var end = items.size
  while end > 0 {
    start = max(end - width, 0)
    rest = items[..start] + items[end..]
    prove every whole: [T] {
      if is_part_of(items, whole) { is_part_of(rest, whole) }
    } by {
      cut_is_still_part(items, whole, start, end)
    }

    if not rest.is_empty() and still_fails(rest) { items = rest }
    end = start
  }
}
