// Finds `atomic` blocks in a student's module.
//
// The runtime can't stop one halfway, so a panic inside it would end the grader, and an endless
// loop would hang it. No line of package.stet can rule them out, so this reads the module's source,
// by the rules in `stet doc 1.2 5.1`. A module has no use for one, since it couldn't call the
// kernel from there.
import scan { Scanner }

const student_source: Str = embed "student.stet"

pub const student_has_atomic_block: Bool = has_atomic_block(student_source)

const word_bytes = ascii_set_where(c => c is 'a'..='z' | 'A'..='Z' | '0'..='9' | '_')

fn has_atomic_block(source: Str) -> Bool {
  var scanner = scan.new(source, scan.Comments { line: "//" }), tokens = List<Text>()
  read_code(edit scanner, edit tokens)
  any at, token in tokens { token == "atomic" and is_port_and_block(tokens[at + 1..]) }
}

// The word may also declare a case or an operation, and then something else follows it.
fn is_port_and_block(tokens: [Text]) -> Bool {
  [first, ..] = tokens else return false
  after_port = tokens[1..].first_where(token => not token.starts_with(".")) else return false
  word_bytes.has(first[0]) and (after_port == "\{" or after_port == "[")
}

// Reads to the end of the source, or of the interpolation that the scanner is in.
fn read_code(edit scanner: Scanner, edit tokens: List<Text>) {
  var depth = 0
  while scanner.skip_to_token() is not none {
    start = scanner.offset()
    match scanner.next() else panic("a token begins here") {
      '"' => read_string(edit scanner, edit tokens)
      '`' => skip_raw_string(edit scanner)
      '\'' => {
        _ = scanner.eat("\\")
        _ = scanner.next()
        _ = scanner.eat_until('\'')
        _ = scanner.next()
      }
      '{' => depth += 1
      '}' if depth == 0 => return
      '}' => depth -= 1
      // A member, a tag or a label is one token with its mark, so that it can't pass for a keyword.
      '.' => if not scanner.eat(".") { _ = scanner.eat_word(word_bytes) }
      '@' | ':' => scanner.skip_while(word_bytes)
      'a'..='z' | 'A'..='Z' | '0'..='9' | '_' => {
        scanner.skip_while(word_bytes)
        _ = scanner.eat(":")
      }
      else => {}
    }

    tokens.push(scanner.text_since(start))
  }
}

// Reads the rest of a string after its first quote, and adds the tokens of its interpolations.
fn read_string(edit scanner: Scanner, edit tokens: List<Text>) {
  has_lines = scanner.eat("\"\"")
  while scanner.next() is some(char) {
    match char {
      '\\' => _ = scanner.next()
      '{' => read_code(edit scanner, edit tokens)
      '"' if not has_lines => return
      '\n' if eat_after_indent(edit scanner, "\"\"\"") => return
      else => {}
    }
  }
}

// Skips the rest of a raw string after its first backtick.
fn skip_raw_string(edit scanner: Scanner) {
  more_backticks = scanner.eat_while("`").size
  has_lines = scanner.peek_byte() is some('\r' | '\n')
  while scanner.next() is some(char) {
    if has_lines and char == '\n' and eat_after_indent(edit scanner, "`") { return }
    if not has_lines and char == '`' and scanner.eat_while("`").size == more_backticks { return }
  }
}

fn eat_after_indent(edit scanner: Scanner, closing: Str) -> Bool {
  scanner.skip_while(" ")
  scanner.eat(closing)
}
