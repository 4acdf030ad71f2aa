import random
import ./model
import ./words

// Returns the earliest arrival at z, for someone who leaves a at 08:00 and has an hour.
fn arrival(lines: Str, max_rides: Size = 4, max_walking: Seconds = 3600) -> Text {
  query = Query { origin: 0, start: 8 * 3600, deadline: 9 * 3600, max_rides, max_walking }
  timetable =
    Timetable(model.items_of("STOP a 600\nSTOP z 0\n{lines}"), query.start, query.deadline)
  reach = run(timetable, query)
  if reach.has(1) { words.time_text(reach.arrivals[1]) } else { "never" }
}

test "the first vehicle needs no transfer time, and arriving at the deadline counts" {
  expect arrival("TRIP 1 x a@08:00 z@09:00") == "09:00"
  expect arrival("TRIP 1 x a@07:59:59 z@08:10") == "never"
  expect arrival("TRIP 1 x a@08:00 z@09:00:01") == "never"
}

test "an express overtakes the local that left before it" {
  expect arrival("TRIP 1 local a@08:00 z@08:40\nTRIP 1 express a@08:10 z@08:20") == "08:20"
}

test "a transfer takes the stop's time and another ride, but staying aboard takes neither" {
  trips = "TRIP 1 x a@08:00 b@08:10 z@08:50\nTRIP 2 x b@08:12 z@08:20"
  expect arrival("STOP b 120\n{trips}") == "08:20"
  expect arrival("STOP b 121\n{trips}") == "08:50"
  expect arrival("STOP b 0\n{trips}", max_rides: 1) == "08:50"
}

test "a ride that gets to a stop sooner doesn't spoil what someone on foot could board there" {
  on_foot = "STOP b 300\nWALK a b 300\nTRIP 1 x b@08:05 z@08:20"
  expect arrival("{on_foot}\nTRIP 2 x a@08:00 b@08:04", max_rides: each(1, 2)) == "08:20"
}

test "a later arrival that has walked less is kept, at a stop and on a vehicle" {
  // Walking to b is quicker than riding there, but it leaves too little for the walk from c.
  to_b = "STOP b 0\nSTOP c 0\nWALK a b 300\nTRIP 1 x a@08:00 b@08:10\nWALK c z 200"
  at_a_stop = "{to_b}\nTRIP 2 early b@08:05 c@08:15\nTRIP 2 late b@08:10 c@08:20"
  expect [500, 499, 200, 199].map(limit => arrival(at_a_stop, max_walking: limit))
    == ["08:18:20", "08:23:20", "08:23:20", "never"]

  on_a_vehicle = "{to_b}\nTRIP 2 only b@08:10 c@08:20"
  expect arrival(on_a_vehicle, max_walking: 499) == "08:23:20"
  expect arrival(on_a_vehicle, max_rides: 1, max_walking: 499) == "never"
}

test "a journey that only walks has the same limit, and a link of no length is free" {
  expect arrival("STOP b 0\nWALK a b 60\nWALK b z 60", max_walking: 120) == "08:02"
  expect arrival("STOP b 0\nWALK a b 60\nWALK b z 60", max_walking: 119) == "never"
  expect arrival("WALK a z 0\nWALK z a 0", max_walking: 0) == "08:00"
  expect arrival("WALK a z 3600", max_walking: 3599) == "never"
}

test "the search finds the model's earliest arrival at every place" (seed: u32) {
  var rng = random.new(seed)
  items = model.random_network(edit rng)
  for origin in 0..10 {
    query = model.random_query(edit rng, origin)
    timetable = Timetable(items, query.start, query.deadline)
    reach = run(timetable, query)
    name = timetable.places[origin].name
    found =
      model.positions(items, name, query.start, query.deadline, query.max_rides, query.max_walking)
    for number, place in timetable.places {
      expect reach.arrivals[number] == (model.earliest(found, place.name) else query.deadline + 1)
    }
  }
}
