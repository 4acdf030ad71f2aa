import sim
import tasks

with Quotas = Ledger()

test "a planner's places are given back when a panic ends their connection" {
  sim.allow_panics(1)
  expect tasks.isolated(() => {
    holds = List.filled_by(8, _ => Hold("ann"))
    expect Hold("ann") fails Rejection { code: :full, .. }
    if holds.size == 8 { panic("a bug") }
  }) fails tasks.StopReport { reason: :panic, .. }

  expect List.filled_by(8, _ => Hold("ann")).size == 8
}
