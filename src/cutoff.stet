// Where a report's list of steps ends, and why.
//
// The steps are listed by repeating the failed run. The list ends where the report's marked call
// does, or with the run if no call is marked. A setup always gives the same steps, but a limit on
// time doesn't always strike at the same one. So the repeat isn't left to end by itself, and is cut
// off once it has taken as many steps as the run did.

// How many kernel steps a run took. The two counts differ if it ended in the middle of one.
pub data StepCounts {
  // The steps that the scheduler let a thread go on to.
  begun: Int,
  // The steps that the kernel carried out, if the run was watched. Watching slows a run by a sixth
  // or more, so a first try isn't.
  finished: Int? = none,
}

// The number of the last step that may be listed.
//
// A step that was begun and never finished has no value to list. If a crash cut it short, the
// repeat crashes there too. But a lack of memory may not come again, so the second try of such a
// run is watched.
pub fn StepCounts.last_step(self) -> Int { @finished else @begun }

// `mark` is the tick at which the report's marked call ended, if it has one.
pub data Cutoff { run: StepCounts, mark: Int? = none }

// `now` is the clock's latest tick. No step is listed once this is true.
pub fn Cutoff.is_past_mark(self, now: Int) -> Bool { @mark is some(tick) and now >= tick }

// Whether a repeat that has finished this many steps needs to take no more.
pub fn Cutoff.is_reached(self, finished: Int, now: Int) -> Bool {
  finished >= @run.last_step() or @is_past_mark(now)
}

// Whether a repeat that has ended got far enough for its list to be whole.
pub fn Cutoff.is_covered_by(self, repeat: StepCounts, now: Int, has_crashed: Bool) -> Bool {
  // The repeat was stopped before it began to watch.
  finished = repeat.finished else return false

  // A module that misuses the kernel or runs out of stack crashes inside its last step.
  @is_reached(finished, now) or (has_crashed and repeat.begun == @run.last_step())
}
