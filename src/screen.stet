// Finds `atomic` blocks in a student's module.
//
// The runtime can't stop one halfway, so a panic inside it would end the grader, and an endless
// loop would hang it. No line of package.stet can rule them out, so this reads the module's source.
// A module has no use for one, since it couldn't call the kernel from there.

const student_source: Str = embed "student.stet"

pub const student_has_atomic_block: Bool = has_atomic_block(student_source)

const name_bytes = ascii_set_where(c => c is 'a'..='z' | 'A'..='Z' | '0'..='9' | '_')

fn has_atomic_block(source: Str) -> Bool {
  source.lines().any(line => {
    code = line.cut_text("//").0
    (before, some(after)) = code.cut_text("atomic ") else return false
    is_keyword = not (before.bytes.last() is some(byte) and name_bytes.has(byte))
    is_keyword and after.has('{')
  })
}
