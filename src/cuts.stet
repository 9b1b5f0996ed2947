// Chooses which calls to try leaving out of a failing run. It knows nothing of how a trial is run.

// Leaves items out for as long as `still_fails` says that the rest fail, and keeps at least one.
//
// `still_fails` is also told how many cuts are being tried side by side, so that it can share its
// effort among them and give up on one early. If that's none, it has to do all it can, since these
// are the trials which show that no single item can be left out.
pub fn shorten<T: Copy, E>(edit items: List<T>, still_fails: fn([T], Int?) -> Bool fails E) {
  loop {
    size_before = items.size
    var width = items.size
    while width > 1 {
      width = min(width, items.size).ceil_div(2)
      rivals = items.size.ceil_div(width)
      sweep(edit items, width, rest => still_fails(rest, rivals))
    }

    if items.size == size_before { break }
  }

  loop {
    size_before = items.size
    sweep(edit items, 1, rest => still_fails(rest, none))
    if items.size == size_before { break }
  }
}

// Tries leaving out each stretch of this width. The last comes first, since a call that's made
// after the failure can't have caused it.
fn sweep<T: Copy, E>(edit items: List<T>, width: Size, still_fails: fn([T]) -> Bool fails E) {
  require width >= 1

  var end = items.size
  while end > 0 {
    start = max(end - width, 0)
    rest = items[..start] + items[end..]
    if not rest.is_empty() and still_fails(rest) { items = rest }
    end = start
  }
}
