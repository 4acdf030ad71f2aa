import random
import ./model

fn study_of(text: Str) -> Study { parse_study(text.words().list()) }

fn total_of(items: [Item], study: Study, name: Str) -> Int {
  timetable = study.timetable(items)
  origin = timetable.find(name) else panic("there's no {name}")
  subtotal(timetable, study, origin, 0, study.departure_count())
}

fn random_study(edit rng: random.Rng) -> Study {
  first = rng.below(10)
  last = first + rng.below(12)
  (step, budget, rides) = (2 + rng.below(4), rng.below(30), rng.below(4))
  Study { first, last, step, budget, rides, walking: model.random_walking(edit rng) }
}

test "jobs count once, however many routes reach them, and a neighborhood has its own" {
  items = model.items_of("""
    NEIGHBORHOOD home 10 1
    NEIGHBORHOOD work 0 100
    STOP a 0
    STOP b 0
    STOP c 0
    WALK home a 0
    WALK home work 1800
    WALK b work 60
    WALK c work 60
    WALK work home 1
    TRIP 1 x a@08:00 b@08:20
    TRIP 2 x a@08:00 c@08:10 b@08:15
    """)
  study = study_of("FROM 08:00 TO 08:00 EVERY 60 WITHIN 3600 RIDES 3")
  expect total_of(items, study, "home") == 101
}

test "a study that makes no sense, or is too large, is refused" {
  expect study_of("FROM 07:00 TO 09:59:59 EVERY 60 WITHIN 0 RIDES 0").departure_count() == 180
  expect study_of("FROM 07:00 TO 10:00 EVERY 60 WITHIN 0 RIDES 0") fails Rejection {
    code: :full,
    ..,
  }

  expect study_of(
    each(
      "FROM 08:00 TO 07:00 EVERY 60 WITHIN 60 RIDES 1",
      "FROM 08:00 TO 08:00 EVERY 0 WITHIN 60 RIDES 1",
      "FROM 47:00 TO 47:59 EVERY 60 WITHIN 60 RIDES 1",
      "FROM 08:00 TO 08:00 EVERY 60 WITHIN 60",
    )
  ) fails Rejection { code: :bad, .. }
}

test "a mean is rounded to two decimals, and the smallest loss still shows" {
  three = study_of("FROM 08:00 TO 08:02 EVERY 60 WITHIN 0 RIDES 0")
  expect [0, 1, 2, -200].map(n => three.mean_text(n)) == ["0.00", "0.33", "0.67", "-66.67"]
  expect Study { ..three, last: three.first + 60 * (max_departures - 1) }.mean_text(-1) == "-0.01"
}

test "access is what the model finds" (seed: u32) {
  var rng = random.new(seed)
  items = model.random_network(edit rng)
  study = random_study(edit rng)
  for name in model.neighborhoods {
    var expected = 0, start: Int = study.first
    while start <= study.last {
      found = model.positions(items, name, start, start + study.budget, study.rides, study.walking)
      expected += model.jobs_reached(items, found)
      start += study.step
    }

    expect total_of(items, study, name) == expected
  }
}

test "allowing more walking never reduces access, and from WITHIN on it's as with no limit" (
  seed: u32,
) {
  var rng = random.new(seed)
  items = model.random_network(edit rng)
  study = random_study(edit rng)
  name = model.neighborhoods[rng.below(4)]
  totals =
    List.filled_by(study.budget + 3, walking => total_of(items, Study { ..study, walking }, name))
  unlimited = total_of(items, Study { ..study, walking: no_walking_limit }, name)
  expect totals.is_sorted() and totals[study.budget..].all(jobs => jobs == unlimited)
}

test "adding trips one at a time never reduces anyone's access" (seed: u32) {
  var rng = random.new(seed)
  var items = model.random_network(edit rng)
  study = random_study(edit rng)
  for n in 0..8 {
    before = model.neighborhoods.map(name => total_of(items, study, name))
    items.insert(rng.below(items.size + 1), model.random_trip(edit rng, "added{n}"))
    for i, name in model.neighborhoods { expect total_of(items, study, name) >= before[i] }
  }
}
