import random
import ./model
import ./search { Query }

const town = """
  NEIGHBORHOOD home 1 0
  NEIGHBORHOOD work 0 1
  STOP a 60
  STOP b 60
  STOP c 120
  STOP d 0
  WALK home a 240
  WALK b c 30
  WALK d work 60
  TRIP 1 x a@08:10 b@08:20-08:21
  TRIP 2 y c@08:24-08:25 d@08:40
  """

const commute = """
  WALK 08:00 08:04 home a
  WAIT 08:04 08:10 a
  RIDE 08:10 08:20 a b 1 x
  WALK 08:20 08:20:30 b c
  TRANSFER 08:20:30 08:22:30 c
  WAIT 08:22:30 08:25 c
  RIDE 08:25 08:40 c d 2 y
  WALK 08:40 08:41 d work
  """

fn Journey.lines(self, timetable: Timetable) -> List<Text> {
  @steps(timetable).map(step => step.line())
}

test "a journey states each walk, wait, transfer and ride" {
  query = Query { origin: 0, start: 8 * 3600, deadline: 9 * 3600, max_rides: 2, max_walking: 330 }
  timetable = Timetable(model.items_of(town), query.start, query.deadline)
  expect search.run(timetable, query).journey_to(1)?.lines(timetable).join("\n") == commute
}

test "the model refuses a journey with a line missing, or on a network that's a little different" {
  lines = commute.lines().map(line => "{line}")
  expect model.follow(model.items_of(town), "home", 8 * 3600, lines)?.place == "work"

  for gap in 0..lines.size - 1 {
    rest = lines[..gap] + lines[gap + 1..]
    expect model.follow(model.items_of(town), "home", 8 * 3600, rest) is none
  }

  for (from, to) in [
    ("c 120", "c 121"),
    ("b c 30", "b c 31"),
    ("d@08:40", "d@08:41"),
    ("1 x", "1 z"),
  ] {
    expect model.follow(model.items_of(town.replace(from, to)), "home", 8 * 3600, lines) is none
  }
}

test "every place that's reached has a journey that can be made as it's stated" (seed: u32) {
  var rng = random.new(seed)
  items = model.random_network(edit rng)
  for origin in 0..10 {
    query = model.random_query(edit rng, origin)
    timetable = Timetable(items, query.start, query.deadline)
    reach = search.run(timetable, query)
    for number, place in timetable.places {
      found = reach.journey_to(number)
      expect (found is not none) == reach.has(number)
      lines = found?.lines(timetable) else continue
      expect model.follow(items, timetable.places[origin].name, query.start, lines) is some(end)
        and end.place == place.name
        and end.time == reach.arrivals[number]
        and end.rides <= query.max_rides
        and end.walked <= query.max_walking
    }
  }
}
