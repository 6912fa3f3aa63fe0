// Rules about several calls, written as an app would make them.
import ./space { Target, Volume }

// A plan that's carried out at once is never refused, and frees what it promised.
pub fn keeps_a_fresh_promise(edit volume: Volume, targets: [Target]) -> Bool {
  claim result

  plan = volume.plan_cleanup(targets) catch _ { return true }
  free_before = volume.free_blocks()
  _ = volume.clean_up(plan) catch _ { return false }
  volume.free_blocks() - free_before == plan.frees
}
