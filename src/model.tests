// Random networks and queries, and a slow, plain model of travel on them. The model is written from
// README.md's rules. It reads only the items, and calls nothing of the server's but its parsers.
import random
import ./network { Call, Item, Place, Trip, Walk }
import ./search { Query }
import ./words

pub const stops: List<Text> = ["s0", "s1", "s2", "s3", "s4", "s5"]
pub const neighborhoods: List<Text> = ["n0", "n1", "n2", "n3"]

pub fn items_of(lines: Str) -> List<Item> {
  lines.lines().map(line => network.parse_item(line.words().list()))
}

// Times are a few seconds apart, so ties, near misses, loops and overtaking are all common.
pub fn random_network(edit rng: random.Rng) -> List<Item> {
  var items = List<Item>()
  for name in stops {
    items.push(:place(Place { name, kind: :stop(rng.below(4)) }))
  }

  for name in neighborhoods {
    items.push(:place(Place { name, kind: :neighborhood(rng.below(100), rng.below(100)) }))
  }

  for from in stops + neighborhoods {
    for to in stops + neighborhoods {
      if from != to and rng.below(6) == 0 {
        items.push(:walk(Walk { from, to, seconds: rng.below(10) }))
      }
    }
  }

  for n in 0..rng.below(16) { items.push(random_trip(edit rng, "t{n}")) }
  items
}

pub fn random_trip(edit rng: random.Rng, name: Str) -> Item {
  var calls = List<Call>(), time = rng.below(25)
  for _ in 0..2 + rng.below(4) {
    arrives = time + rng.below(4)
    time = arrives + rng.below(2)
    calls.push(Call { stop: stops[rng.below(stops.size)], arrives, departs: time })
  }

  :trip(Trip { line: "line", name, calls })
}

// Returns a limit on walking that's a few links long, or no limit.
pub fn random_walking(edit rng: random.Rng) -> network.Seconds {
  if rng.below(3) == 0 { 86_400 } else { rng.below(20) }
}

pub fn random_query(edit rng: random.Rng, origin: Size) -> Query {
  start = rng.below(15)
  (deadline, max_rides) = (start + rng.below(30), rng.below(5))
  Query { origin, start, deadline, max_rides, max_walking: random_walking(edit rng) }
}

// Returns every place, time, number of rides and total of walking at which a traveler can be. None
// is left out for being later than another, or for walking further.
pub fn positions(
  items: [Item],
  origin: Str,
  start: Int,
  deadline: Int,
  max_rides: Int,
  max_walking: Int,
) -> List<Position> {
  var found: List<Position> = [Position { place: origin, time: start, rides: 0, walked: 0 }]
  var done = 0
  var seen = Set.of(found)
  while done < found.size {
    for next in moves(items, found[done]) {
      if next.time > deadline or next.rides > max_rides or next.walked > max_walking { continue }
      if seen.add(next) { found.push(next) }
    }

    done += 1
  }

  found
}

pub data Position { place: Text, time: Int, rides: Int, walked: Int }

fn moves(items: [Item], from: Position) -> List<Position> {
  var found = List<Position>()
  ready = from.time + (if from.rides > 0 { transfer_time(items, from.place) } else { 0 })
  for item in items {
    if item is :walk(walk) and walk.from == from.place {
      found.push(Position {
        place: walk.to,
        time: from.time + walk.seconds,
        rides: from.rides,
        walked: from.walked + walk.seconds,
      })
    }

    :trip(trip) = item else continue
    for i, on in trip.calls {
      if on.stop != from.place or on.departs < ready { continue }
      for off in trip.calls[i + 1..] {
        found.push(Position { ..from, place: off.stop, time: off.arrives, rides: from.rides + 1 })
      }
    }
  }

  found
}

fn transfer_time(items: [Item], stop: Str) -> Int {
  for item in items {
    if item is :place(Place { name, kind: :stop(seconds) }) and name == stop { return seconds }
  }

  0
}

pub fn earliest(found: [Position], place: Str) -> Int? {
  found.filter(position => position.place == place).map(position => position.time).min()
}

// Follows a journey's lines as a traveler would. Returns where that ends, or none if a line can't
// be done as it's stated.
pub fn follow(items: [Item], origin: Str, start: Int, lines: [Text]) -> Position? {
  var at = Position { place: origin, time: start, rides: 0, walked: 0 }, may_board = true
  for line in lines {
    parts = line.words().list()
    starts = words.time(parts[1]) catch _ { return none }
    ends = words.time(parts[2]) catch _ { return none }
    if starts != at.time or parts[3] != at.place { return none }

    match parts {
      ["WAIT", _, _, _] if starts < ends => {}
      ["TRANSFER", _, _, _] if ends - starts == transfer_time(items, at.place) => may_board = true
      ["WALK", _, _, from, to] if has_walk(items, from, to, ends - starts) => {
        at.place = to
        at.walked += ends - starts
        may_board = at.rides == 0
      }
      ["RIDE", _, _, from, to, line_name, name] if may_board => {
        :trip(trip) = try items.first_where(
          it => it is :trip(t) and t.line == line_name and t.name == name
        ) else return none
        on = try trip.calls.find_where(call => call.stop == from and call.departs == starts)
        if not trip.calls[on + 1..].any(call => call.stop == to and call.arrives == ends) {
          return none
        }

        at.place = to
        at.rides += 1
        may_board = false
      }
      else => return none
    }

    at.time = ends
  }

  at
}

fn has_walk(items: [Item], from: Str, to: Str, seconds: Int) -> Bool {
  items.any(
    it => it is :walk(walk) and walk.from == from and walk.to == to and walk.seconds == seconds
  )
}

pub fn jobs_reached(items: [Item], found: [Position]) -> Int {
  visited = Set.of(found.map(position => position.place))
  items.sum(item => match item {
    :place(Place { name, kind: :neighborhood(_, jobs) }) if visited.has(name) => jobs
    else => 0
  })
}
