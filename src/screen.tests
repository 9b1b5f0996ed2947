test has_atomic_block {
  "x = 1\n  atomic Memory \{\n  }"          => true
  `x = (atomic memory.Memory[0] { 1 })`     => true
  `is_atomic = true; atomic Memory { }`     => true
  `_ = "//"; atomic Memory { }`             => true
  "atomic\n  Memory \{ }"                   => true
  `// This has to be atomic { somehow }`    => false
  `if is_atomic { panic("not atomic") }`    => false
  `x = y else panic("an atomic update")`    => false
  `panic("an atomic update of {receiver}")` => false
  `if x { panic("not atomic yet") } else {` => false
}
