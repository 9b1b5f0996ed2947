// Reads the numbers and ranges in a plan's lines, whether those are settings or calls.

// What's wrong with a line. The plan adds the line's number.
pub data InvalidLine { message: Text }

pub fn is_digits(word: Str) -> Bool {
  not word.is_empty() and word.bytes.all(byte => byte.is_digit())
}

// Returns none unless the word is just the digits of a number from `least` to `most`.
pub fn parse_between(word: Str, least: Int, most: Int) -> Int? {
  if is_digits(word) and word.to_int() is some(number) and least <= number <= most { return number }
  none
}

// Returns both ends of a range such as 1-8. A single number is both ends of its own range.
pub fn parse_range<N: Ordered + Plain>(
  word: Str,
  parse_end: fn(Str) -> N fails InvalidLine,
) -> (N, N) {
  (first, last) = word.cut('-')
  (low, high) = (parse_end(first), parse_end(last else first))
  if low > high {
    fail InvalidLine { message: "the range {word} runs backward" }
  }

  (low, high)
}
