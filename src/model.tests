// Random networks, and a slow, plain model of travel on them. The model is written from README.md's
// rules. It reads only the items, and calls nothing that the server does.
import random
import ./network { Call, Item, Place, Trip, Walk }

pub const stops: List<Text> = ["s0", "s1", "s2", "s3", "s4", "s5"]
pub const neighborhoods: List<Text> = ["n0", "n1", "n2", "n3"]

pub fn items_of(lines: Str) -> List<Item> {
  lines.lines().map(line => network.parse_item(line.words().list()))
}

// Times are a few seconds apart, so ties, near misses, loops and overtaking are all common.
pub fn random_network(edit rng: random.Rng) -> List<Item> {
  var items = List<Item>()
  for name in stops {
    items.push(:place(Place { name, kind: :stop(rng.below(4)) }))
  }

  for name in neighborhoods {
    items.push(:place(Place { name, kind: :neighborhood(rng.below(100), rng.below(100)) }))
  }

  for from in stops + neighborhoods {
    for to in stops + neighborhoods {
      if from != to and rng.below(6) == 0 {
        items.push(:walk(Walk { from, to, seconds: rng.below(10) }))
      }
    }
  }

  for n in 0..rng.below(16) { items.push(random_trip(edit rng, "t{n}")) }
  items
}

pub fn random_trip(edit rng: random.Rng, name: Str) -> Item {
  var calls = List<Call>(), time = rng.below(25)
  for _ in 0..2 + rng.below(4) {
    arrives = time + rng.below(4)
    time = arrives + rng.below(2)
    calls.push(Call { stop: stops[rng.below(stops.size)], arrives, departs: time })
  }

  :trip(Trip { line: "line", name, calls })
}

// Returns every place, time and number of rides at which a traveler can be. None is left out for
// being later than another.
pub fn positions(
  items: [Item],
  origin: Str,
  start: Int,
  deadline: Int,
  max_rides: Int,
) -> List<Position> {
  var found: List<Position> = [Position { place: origin, time: start, rides: 0 }], done = 0
  var seen = Set.of(found)
  while done < found.size {
    for next in moves(items, found[done]) {
      if next.time <= deadline and next.rides <= max_rides and seen.add(next) { found.push(next) }
    }

    done += 1
  }

  found
}

pub data Position { place: Text, time: Int, rides: Int }

fn moves(items: [Item], from: Position) -> List<Position> {
  var found = List<Position>()
  ready = from.time + (if from.rides > 0 { transfer_time(items, from.place) } else { 0 })
  for item in items {
    if item is :walk(walk) and walk.from == from.place {
      found.push(Position { place: walk.to, time: from.time + walk.seconds, rides: from.rides })
    }

    :trip(trip) = item else continue
    for i, on in trip.calls {
      if on.stop != from.place or on.departs < ready { continue }
      for off in trip.calls[i + 1..] {
        found.push(Position { place: off.stop, time: off.arrives, rides: from.rides + 1 })
      }
    }
  }

  found
}

fn transfer_time(items: [Item], stop: Str) -> Int {
  for item in items {
    if item is :place(Place { name, kind: :stop(seconds) }) and name == stop { return seconds }
  }

  0
}

pub fn earliest(found: [Position], place: Str) -> Int? {
  found.filter(position => position.place == place).map(position => position.time).min()
}
