import tasks

// Waits for a turn, and then takes this long over an empty comparison.
fn compare_slowly(planner: Str, duration: Duration) -> Text {
  study = Study { first: 0, last: 0, step: 1, budget: 0, rides: 0 }
  _ = in_turn(planner, () => {
    _ = tasks.sleep(duration)
    Comparison(study, Networks {
      version: 0,
      baseline: study.timetable([]),
      scenario: study.timetable([]),
    })
  }) catch rejection {
    return rejection.code.name
  }

  "done"
}

test "a comparison waits 10 minutes for its planner's turn, or for one of the server's four" {
  planners = each<List<Text>>(["ann", "ann"], ["ann", "bob", "cy", "di", "ed"])
  (duration, last) = each((9m + 59s, "done"), (10m + 1s, "busy"))
  replies = tasks.map(planners, planner => compare_slowly(planner, duration))
  expect replies == List<Text>.filled(planners.size - 1, "done") + [last]
}
