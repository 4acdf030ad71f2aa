// The edits that a planner can make to a scenario.
import ./network { Call, Item, Key, Trip }
import ./rejection { Rejection }
import ./words { Name, Time }

// The items whose keys begin in a certain way, such as all trips, one line's trips or one trip.
pub type Selection =
  | everything
  | of_kind(kind: Text)
  | under(kind: Text, first: Name)
  | one(kind: Text, first: Name, second: Name)

pub spec fn Selection.covers(self, key: Key) -> Bool {
  match self {
    :everything => true
    :of_kind(kind) => key.0 == kind
    :under(kind, first) => key.0 == kind and key.1 == first
    :one(kind, first, second) => key.0 == kind and key.1 == first and key.2 == second
  }
}

// A trip that's repeated every `headway` seconds, for as long as it starts by `last_start`.
pub data Service { first: Trip, headway: Int, last_start: Time } where headway > 0

pub type Edit =
  | put(Item)  // Adds the item, or replaces the one that has its key.
  | put_service(Service)
  | remove(Selection)
  | revert(Selection)  // Goes back to what the baseline has.

pub fn parse(line: [Str]) -> Edit {
  match line {
    ["REMOVE", _, ..] => :remove(parse_selection(line[1..]))
    ["REVERT", _, ..] => :revert(parse_selection(line[1..]))
    ["SERVICE", line_name, name, "EVERY", headway, "UNTIL", last_start, ..] => {
      first = network.parse_trip(line_name, name, line[7..])
      service = Service {
        first,
        headway: words.number(headway, "a headway", 1, network.max_seconds),
        last_start: words.time(last_start),
      }

      if service.last_start < first.calls[0].departs {
        fail Rejection(:bad, "a service can't end before it starts")
      }

      :put_service(service)
    }
    ["SERVICE", ..] => {
      fail Rejection(
        :bad,
        "write SERVICE line name EVERY seconds UNTIL time stop@time stop@time ...",
      )
    }
    else => :put(network.parse_item(line))
  }
}

pub fn parse_selection(line: [Str]) -> Selection {
  match line {
    [] => :everything
    ["PLACE" | "TRIP" | "WALK"] => :of_kind(line[0])
    ["PLACE" | "TRIP" | "WALK", first] => :under(line[0], words.name(first))
    ["TRIP" | "WALK", first, second] => :one(line[0], words.name(first), words.name(second))
    else => fail Rejection(:bad, "select PLACE [name], TRIP [line [name]] or WALK [from [to]]")
  }
}

// Passes on each of the service's trips, named for when it starts, as in east-06:10. They're made
// one at a time, since a short line can ask for more of them than a planner may have.
pub fn Service.for_each_trip(self, use_trip: fn(Item) fails Rejection) {
  first_start = @first.calls[0].departs
  var start: Int = first_start
  while start <= @last_start {
    delay = start - first_start
    calls = @first.calls.map(call => {
      Call { ..call, arrives: later(call.arrives, delay), departs: later(call.departs, delay) }
    })

    name = words.name("{@first.name}-{words.time_text(start)}")
    use_trip(:trip(Trip { line: @first.line, name, calls }))
    start += @headway
  }
}

fn later(at: Time, delay: Int) -> Time {
  Time.of(at + delay) else fail Rejection(:bad, "a service's trips have to end before 48:00")
}
