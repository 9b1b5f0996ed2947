// Repeats a run to list some of its steps. src/cutoff.stet says where the list ends.
import tasks
import ./driver { play, step_counts }
import ./history { History }
import ./patience { Patience }
import ./setup { Setup }
import ./steps { Trail, Wanted }
import ./subsystem { Subsystem }

// Returns none if the repeat is stopped too soon.
pub fn retrace(
  module: any Subsystem,
  setup: Setup,
  wanted: Wanted,
  patience: Patience = Patience {},
) -> Trail? {
  if wanted.cutoff.run.last_step() == 0 { return Trail.new() }

  // The cutoff is what ends the repeat, so its own limits are kept out of the way.
  generous = Patience { ..patience, cpu: patience.cpu * 4, memory: patience.memory * 2 }
  History.reset(0, :nothing)  // A repeat that can't even begin mustn't find an earlier trail.
  cause = tasks.isolated(() => play(module, setup, generous, :list(wanted))) catch _ { none }

  has_crashed = cause is some(:fault(_) | :panic(_))
  if not wanted.cutoff.is_covered_by(step_counts(), History.now(), has_crashed) { return none }
  History.trail()
}
