import sim
import tasks

with CursorLedger = Ledger()

test "a planner's places are given back when a panic ends their connection" {
  sim.allow_panics(1)
  expect tasks.isolated(() => {
    holds = List.filled_by(8, _ => Hold("ann"))
    expect Hold("ann") fails Rejection { code: :full, .. }
    if holds.size == 8 { panic("a bug") }
  }) fails tasks.StopReport { reason: :panic, .. }

  expect List.filled_by(8, _ => Hold("ann")).size == 8
}

// Returns how a comparison ends, if its work takes this long and can't be interrupted.
fn ending(hold: Hold, duration: Duration, is_refused: Bool) -> Text {
  hold.unless_canceled<Text>(
    () => {
      _ = tasks.uncanceled(1m, () => tasks.sleep(duration))
      if is_refused { fail Rejection(:missing, "") }
      "answered"
    },
    () => {},
  ) catch rejection {
    rejection.code.name
  }
}

test "a comparison says that it was canceled just if a CANCEL counted it, however its work ends" {
  (is_refused, own_ending) = each((false, "answered"), (true, "missing"))
  duration = each(0ms, 1s, 2s)
  hold = Hold("ann")
  (ended, counts) = simulate(
    only: [],
    () => tasks.all(
      () => ending(hold, duration, is_refused),
      () => tasks.map_index(2, _ => {
        _ = tasks.sleep(1s)
        CursorLedger.cancel("ann")
      }),
    ),
  )

  expect (ended, counts.sum()) == (own_ending, 0) or (ended, counts.sum()) == ("canceled", 1)
  if duration == 0ms { expect ended == own_ending }
  if duration == 2s { expect ended == "canceled" }
}

test "a canceled comparison gives up its place at once, and can't free another as it ends" {
  stopped = List.filled_by(8, _ => Hold("ann"))
  expect CursorLedger.cancel("ann") == 8

  later = List.filled_by(8, _ => Hold("ann"))
  for hold in take stopped { expect ending(hold, 0s, false) == "canceled" }
  expect Hold("ann") fails Rejection { code: :full, .. }
  for hold in later { expect ending(hold, 0s, false) == "answered" }
}
