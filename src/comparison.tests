import ./model

test "a comparison that runs out of time is refused, and has no partial answer" {
  study = Study { first: 0, last: 0, step: 1, budget: 0, rides: 0 }
  timetable = study.timetable(model.items_of("NEIGHBORHOOD a 1 1\nNEIGHBORHOOD b 1 1"))
  networks = Networks { version: 0, baseline: timetable, scenario: timetable }
  expect tasks.limit_waits(1s, () => Comparison(study, networks, Share(4))) succeeds
  expect tasks.limit_waits(0s, () => Comparison(study, networks, Share(4))) fails Rejection {
    code: :busy,
    ..,
  }
}
