// Decides whether the student's module fails without being run, and words that report.
import ./containment { Cause, try_alone }
import ./report { panic_text }
import ./screen
import ./student { Student }

// The check is the `where` on the module's record, which runs whenever that's built.
pub type Defect = atomic_block | false_check | crashed_check(Cause)

// If this returns none, it's safe to build a Student outside the limits. A record can't always be
// copied out of them. But a check can't use ports, so one that gets through once always does.
pub fn find_defect() -> Defect? {
  if screen.student_has_atomic_block { return :atomic_block }
  cause = try try_alone(() => _ = Student {})

  // A record can't be tested without being built, and a false check stops at the line above. Only
  // its place tells that from a `where` that failed within the check's own code.
  is_false = cause is :panic(stop) and stop.kind == "Where" and stop.file == this_file
  if is_false { :false_check } else { :crashed_check(cause) }
}

const this_file = "src/vetting.stet"

// The whole report on the module.
pub fn Defect.report(self) -> Text {
  trouble = match self {
    :atomic_block =>
      return "FAILED: the module has an atomic block, so it wasn't run. Use kernel.lock.\n"
    :false_check => "was false"
    :crashed_check(:panic(stop)) => panic_text(stop)
    :crashed_check(:busy_loop) => "kept computing"
    :crashed_check(:out_of_memory) => "used too much memory"
    :crashed_check(:fault(_)) => panic("a check on fields can't call the kernel")
  }

  "FAILED: the check on the module's fields {trouble}, so the module wasn't run.\n"
}
