// The edits that a planner can make to a scenario.
import ./lines { LineEdit }
import ./network { Call, Item, Key, Trip }
import ./rejection { Rejection }
import ./words { Name, Time }

// The items whose keys begin in a certain way, such as all trips, one line's trips or one trip.
pub type Selection =
  | everything
  | of_kind(kind: Text)
  | under(kind: Text, first: Text)
  | one(kind: Text, first: Name, second: Name)

// A trip that's repeated every `headway` seconds, for as long as it starts by `last_start`.
pub data Service { first: Trip, headway: Int, last_start: Time } where headway > 0

pub type Edit =
  | put(Item)  // Adds the item, or replaces the one that has its key.
  | put_service(Service)
  | line(LineEdit)
  | remove(Selection)
  | revert(Selection)  // Goes back to what the baseline has.

pub fn parse(line: [Str]) -> Edit {
  match line {
    ["REMOVE", _, ..] => :remove(parse_selection(line[1..]))
    ["REVERT", _, ..] => :revert(parse_selection(line[1..]))
    ["LINE", ..] => :line(lines.parse(line[1..]))
    ["SERVICE", line_name, name, "EVERY", headway, "UNTIL", last_start, ..] => {
      first = network.parse_trip(line_name, name, line[7..])
      service = Service {
        first,
        headway: words.number(headway, "a headway", 1, network.max_seconds),
        last_start: words.time(last_start),
      }

      if service.last_start < first.calls[0].departs {
        fail Rejection(:bad, "a service can't end before it starts")
      }

      :put_service(service)
    }
    ["SERVICE", ..] => {
      fail Rejection(
        :bad,
        "write SERVICE line name EVERY seconds UNTIL time stop@time stop@time ...",
      )
    }
    else => :put(network.parse_item(line))
  }
}

pub fn parse_selection(line: [Str]) -> Selection {
  match line {
    [] => :everything
    ["PLACE" | "TRIP" | "WALK"] => :of_kind(line[0])
    ["PLACE" | "TRIP" | "WALK", first] => :under(line[0], words.name(first))
    ["TRIP" | "WALK", first, second] => :one(line[0], words.name(first), words.name(second))
    else => fail Rejection(:bad, "select PLACE [name], TRIP [line [name]] or WALK [from [to]]")
  }
}

// A selection's keys are next to each other in order, from this one on.
pub fn Selection.first_key(self) -> Key {
  match self {
    :everything => ("", "", "")
    :of_kind(kind) => (kind, "", "")
    :under(kind, first) => (kind, first, "")
    :one(kind, first, second) => (kind, first, second)
  }
}

pub fn Selection.has(self, key: Key) -> Bool {
  claim result == @covers(key)

  match self {
    :everything => true
    :of_kind(kind) => key.0 == kind
    :under(kind, first) => key.0 == kind and key.1 == first
    :one(kind, first, second) => key.0 == kind and key.1 == first and key.2 == second
  }
}

pub fn Service.trip_count(self) -> Size {
  claim result == @count()
  claim every number: Size { (number < result) == (@start(number) <= @last_start) }

  first_start = @first.calls[0].departs
  if @last_start < first_start { 0 } else { (@last_start - first_start) / @headway + 1 }
}

// Returns one of the service's trips, named for when it starts, as in east-06:10. They're made one
// at a time, since a short line can ask for more of them than a planner may have.
pub fn Service.trip(self, number: Size) -> Trip {
  claim if succeeds { @is_trip(number, result) }

  delay = number * @headway
  calls = @first.calls.map(call => {
    Call { ..call, arrives: later(call.arrives, delay), departs: later(call.departs, delay) }
  })

  name = words.name("{@first.name}-{words.time_text(calls[0].departs)}")
  trip = Trip { line: @first.line, name, calls }
  trip.check_listing()
  trip
}

fn later(at: Time, delay: Int) -> Time {
  Time.of(at + delay) else fail Rejection(:bad, "a service's trips have to end before 48:00")
}

// ## What an edit means
// The state's methods are proved against these, and never run them.

pub spec fn Selection.covers(self, key: Key) -> Bool {
  match self {
    :everything => true
    :of_kind(kind) => key.0 == kind
    :under(kind, first) => key.0 == kind and key.1 == first
    :one(kind, first, second) => key.0 == kind and key.1 == first and key.2 == second
  }
}

// What a LINE edit does depends on the trips that it finds, so here it touches its whole line.
pub spec fn Edit.touches(self, key: Key) -> Bool {
  match self {
    :put(item) => key == item.key()
    :put_service(service) => any number in 0..service.count() { service.is_key(number, key) }
    :line(line_edit) => key.0 == "TRIP" and key.1 == line_edit.line
    :remove(selection) | :revert(selection) => selection.covers(key)
  }
}

// Whether the edit retimes or cancels this line as a whole, and not one trip by its name.
pub spec fn Edit.covers_line(self, line: Text) -> Bool {
  match self {
    :put_service(service) => service.first.line == line
    :line(line_edit) => line_edit.line == line
    :put(_) | :revert(_) | :remove(:one(_, _, _)) => false
    :remove(selection) => selection.covers(("TRIP", line, ""))
  }
}

// Whether `after` is what the edit leaves of an item that it touches.
pub spec fn Edit.leaves(self, in_baseline: Item?, after: Item?) -> Bool {
  match self {
    :put(item) => after == item
    :put_service(service) => {
      after is some(:trip(trip))
        and any number in 0..service.count() { service.is_trip(number, trip) }
    }
    :line(_) => true
    :remove(_) => after is none
    :revert(_) => after == in_baseline
  }
}

pub spec fn Service.start(self, number: Int) -> Int { @first.calls[0].departs + number * @headway }

pub spec fn Service.count(self) -> Int {
  if @last_start < @start(0) { 0 } else { (@last_start - @start(0)) / @headway + 1 }
}

pub spec fn Service.is_key(self, number: Int, key: Key) -> Bool {
  key.0 == "TRIP"
    and key.1 == @first.line
    and key.2.bytes == @first.name.bytes + ['-'] + words.clock(@start(number))
}

pub spec fn Service.is_trip(self, number: Int, trip: Trip) -> Bool {
  @is_key(number, ("TRIP", trip.line, trip.name))
    and trip.calls.size == @first.calls.size
    and every i, call in @first.calls {
      trip.calls[i].stop == call.stop
        and trip.calls[i].arrives == call.arrives + number * @headway
        and trip.calls[i].departs == call.departs + number * @headway
    }
}
