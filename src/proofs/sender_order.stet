// The steps of sender_order's proofs.
part of sender_order

// The positions of the line's accepted postings, among the first `count` calls.
spec fn sources(history: [Call], count: Int, line: Line) -> [Int] {
  if count <= 0 or count > history.size { return [] }
  earlier = sources(history, count - 1, line)
  is_source = accepted_posting(history[count - 1]) is some(one) and line_of(one) == line
  if is_source { earlier + [count - 1] } else { earlier }
}

spec fn is_source(history: [Call], source: Int, line: Line) -> Bool {
  0 <= source < history.size
    and accepted_posting(history[source]) is some(one)
    and line_of(one) == line
}

proof fn sources_are_in_order(history: [Call], count: Int, line: Line) {
  require 0 <= count <= history.size
  claim sources(history, count, line).size == sent(history[..count], line).size
  claim every n, source in sources(history, count, line) {
    source < count and is_source(history, source, line) and sent(history[..source], line).size == n
  }

  claim every source in 0..count {
    if is_source(history, source, line) {
      sent(history[..source], line).size < sources(history, count, line).size
        and sources(history, count, line)[sent(history[..source], line).size] == source
    }
  }

  if count > 0 { sources_are_in_order(history, count - 1, line) }
}

spec fn waiting_in(waiting: Map<Line, Deque<Int>>, line: Line) -> [Int] {
  if waiting.get(line) is some(positions) { positions.items() } else { [] }
}

spec fn without_first(positions: [Int], count: Int) -> [Int] {
  if 0 <= count < positions.size { positions[count..] } else { [] }
}

spec fn nth_source(history: [Call], delivery: Int) -> Int? {
  if not (0 <= delivery < history.size) { return none }
  line = line_of(try delivered_posting(history[delivery]))
  all = sources(history, history.size, line)
  n = arrived(history[..delivery], line).size
  if n < all.size { all[n] } else { none }
}

proof fn nth_source_is_due(history: [Call], source: Int, delivery: Int) {
  claim (nth_source(history, delivery) == source) == is_due(history, source, delivery)

  if 0 <= delivery < history.size and delivered_posting(history[delivery]) is some(taken) {
    sources_are_in_order(history, history.size, line_of(taken))
  }
}

proof fn sent_only_grows(history: [Call], count: Int, line: Line) {
  require 0 <= count <= history.size

  claim sent(history[..count], line).is_prefix_of(sent(history, line))

  if count < history.size { sent_only_grows(history[..history.size - 1], count, line) }
}

proof fn arrives_in_order_up_to(history: [Call], count: Int, line: Line) {
  require 0 <= count <= history.size
  require every position in 0..history.size { is_in_turn(history, position) }

  claim arrived(history[..count], line).is_prefix_of(sent(history, line))

  if count == 0 { return }
  arrives_in_order_up_to(history, count - 1, line)
  if delivered_posting(history[count - 1]) is some(taken) and line_of(taken) == line {
    spec n = arrived(history[..count - 1], line).size
    prove every source in 0..history.size {
      if is_due(history, source, count - 1) and accepted_posting(history[source]) == taken {
        n < sent(history, line).size and sent(history, line)[n] == taken
      }
    } by {
      sent_only_grows(history, source + 1, line)
    }
  }
}
