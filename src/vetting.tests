// test/ has the scripts that build modules with these defects.
import tasks

test "the worked solution has no defect" { expect find_defect() is none }

test "each defect's report is one line" {
  stop = tasks.StopDetails { kind: "Index", file: "src/student.stet", line: 7 }
  (defect, trouble) = each<(Defect, Str)>(
    (:false_check, "was false"),
    (:crashed_check(:panic(stop)), "panicked at src/student.stet:7: Index"),
    (:crashed_check(:busy_loop), "kept computing"),
    (:crashed_check(:out_of_memory), "used too much memory"),
  )
  expect defect.report()
    == "FAILED: the check on the module's fields {trouble}, so the module wasn't run.\n"
  expect Defect.atomic_block.report()
    == "FAILED: the module has an atomic block, so it wasn't run. Use kernel.lock.\n"
}
