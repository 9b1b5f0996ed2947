test "a number is only digits, and may be at either of its bounds" {
  expect parse_between("3", 3, 7) == 3
  expect parse_between("007", 3, 7) == 7
  expect parse_between(each("2", "8", "", "+5", " 5", "5x", "99999999999999999999"), 3, 7) is none
}

fn range_in(word: Str) -> (Int, Int) {
  parse_range(word, end => parse_between(end, 0, 9) else fail InvalidLine { message: end })
}

expect range_in("4") == (4, 4)
expect range_in("4-4") == (4, 4)
expect range_in("1-8") == (1, 8)
expect range_in("8-1") fails InvalidLine { message: "the range 8-1 runs backward" }

// Where both ends are wrong, it's the first that's named.
expect range_in("x-y") fails InvalidLine { message: "x" }
