test has_atomic_block {
  "x = 1\n  atomic Memory \{\n  }"          => true
  `x = (atomic memory.Memory[0] { 1 })`     => true
  `is_atomic = true; atomic Memory { }`     => true
  `_ = "//"; atomic Memory { }`             => true
  "atomic\n  Memory \{ }"                   => true
  `// This has to be atomic { somehow }`    => false
  `if is_atomic { panic("not atomic") }`    => false
  `x = y else panic("an atomic update")`    => false
  `panic("an atomic update of {receiver}")` => false
  `if x { panic("not atomic yet") } else {` => false
}

// Statements that may be mistaken for an atomic block, or that may hide one which comes after them.
table Decoy     | source: Str {
  name          | `is_atomic = not_atomic `
  message       | `panic("an atomic Update {thread}")`
  slashes       | `url = "//"`
  quote         | `text = "\" atomic Memory \{ \\"`
  nested        | `text = "{if x { "atomic Memory \{" } else { "\}" }} atomic Memory {x}"`
  quote_char    | `c = ['"', '\'', '\\', '{']`
  backtick_char | ``c = '`'``
  raw           | ``text = `" atomic Memory { \` ``
  longer_raw    | "text = ``a ` atomic Memory \{ ``` \" b``"
  lines         | "text = \"\"\"\n  a \" \"\"\" // atomic Memory \{x}\n  \"\"\""
  raw_lines     | "text = `\n  a ` \" atomic Memory \{\n  `"
  comment       | "x = 1  // it's \" ` atomic Memory \{\n"
  field         | "x = mode.atomic\nPosting \{ signal }"
  own_field     | "x = @atomic\nPosting \{ signal }"
  tag           | "x = :atomic\nPosting \{ signal }"
  label         | `x = Mode { atomic: Posting { signal } }`
  case          | "type Mode = locked | atomic\nStudent is Subsystem \{}"
}

table Block    | source: Str {
  plain        | `atomic Memory { f() }`
  keyed        | `atomic Memory[0] { f() }`
  qualified    | `atomic memory.Memory { f() }`
  split        | "atomic  // why\n  memory\n  .Memory \{ f() }"
  after_label  | `x = Posting { signal:atomic Memory { 32 } }`
  after_range  | `x = 0..atomic Memory { 1 }`
  interpolated | `x = "a {atomic Memory { 1 }} b"`
  in_lines     | "x = \"\"\"\n  a \{atomic Memory \{ 1 }} b\n  \"\"\""
}

test "a block is found exactly when there is one, whatever is around it" (
  before: List<Decoy>,
  block: Block?,
  after: List<Decoy>,
) {
  var statements = before.map(decoy => decoy.source)
  if block is some(one) { statements.push(one.source) }
  statements.append(after.map(decoy => decoy.source))
  source = statements.join(each("; ", "\n")).replace("\n", each("\n", "\r\n"))
  expect has_atomic_block(source) == (block is not none)
}
