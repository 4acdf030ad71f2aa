import tasks
import ./cursor_ledger { Ledger }

// Waits for a turn, and then takes this long over an empty comparison.
fn compare_slowly(planner: Str, duration: Duration) -> Text {
  study = Study { first: 0, last: 0, step: 1, budget: 0, rides: 0 }
  _ = in_turn(planner, share => {
    _ = tasks.sleep(duration)
    empty = study.timetable([])
    Comparison(study, Networks { version: 0, baseline: empty, scenario: empty }, share)
  }) catch rejection {
    return rejection.code.name
  }

  "done"
}

test "a comparison waits 10 minutes for its planner's turn, or for one of the server's four" {
  planners = each<List<Text>>(["ann", "ann"], ["ann", "bob", "cy", "di", "ed"])
  (duration, last) = each((9m + 59s, "done"), (10m + 1s, "busy"))
  replies = tasks.map(planners, planner => compare_slowly(planner, duration))
  expect replies == List<Text>.filled(planners.size - 1, "done") + [last]
}

test "a cancel ends the wait for either kind of turn, and frees the turns that were held"
    with CursorLedger = Ledger() {
  planners: List<Text> = ["ann", "ann", "bob", "cy", "di", "ed", "ed", "flo"]
  began = Clock.monotonic()
  (endings, _) = tasks.all(
    () => tasks.map_index(planners.size, i => {
      _ = tasks.sleep(1s * i)
      ending = Hold(planners[i])
          .unless_canceled(() => compare_slowly(planners[i], 5m), () => {}) catch rejection {
        rejection.code.name
      }

      "{ending} after {(Clock.monotonic() - began).seconds() / 60}m"
    }),
    () => for planner in ["ed", "ann"] {
      _ = tasks.sleep(1m)
      expect CursorLedger.cancel(planner) == 2
    },
  )

  // Ed never had a turn, and flo gets ann's.
  expect endings
    == List<Text>.filled(2, "canceled after 2m")
      + List<Text>.filled(3, "done after 5m")
      + List<Text>.filled(2, "canceled after 1m")
      + ["done after 7m"]
}
