// The items that a network is made of: places, walking links and trips. They refer to each other by
// name. Each is written as one line, which is the same going in and coming out.
import ./rejection { Rejection }
import ./words { Name, Time, time_text }

pub const max_seconds = 24 * 3600
const max_count = 1_000_000_000

// The largest network that can be compared or committed.
const max_places = 100_000
const max_items = 500_000
const max_calls = 2_000_000

pub type Seconds = Int where 0 <= it <= max_seconds
pub type Count = Int where 0 <= it <= max_count

// Someone who has already ridden has to be at a stop `transfer` seconds before they board there.
pub type PlaceKind = stop(transfer: Seconds) | neighborhood(residents: Count, jobs: Count)

pub data Place { name: Name, kind: PlaceKind }

// A link goes one way.
pub data Walk { from: Name, to: Name, seconds: Seconds }

pub data Call { stop: Name, arrives: Time, departs: Time }

// One run of one vehicle.
pub data Trip { line: Name, name: Name, calls: List<Call> }
  where calls.size >= 2 and is_in_time_order(calls)

fn is_in_time_order(calls: [Call]) -> Bool {
  claim if result {
    every i in 0..calls.size {
      calls[i].arrives <= calls[i].departs
        and every j in i + 1..calls.size { calls[i].departs <= calls[j].arrives }
    }
  }

  var latest = 0
  for call in calls {
    if not latest <= call.arrives <= call.departs { return false }
    latest = call.departs
  }

  true
}

pub type Item = place(Place) | walk(Walk) | trip(Trip)

// What identifies an item: its kind and one or two names. Places sort first, so that a network's
// listing can be loaded again in the same order.
pub type Key = (Text, Text, Text)

pub fn place_key(name: Str) -> Key { ("PLACE", name, "") }
pub fn trip_key(line: Str, name: Str) -> Key { ("TRIP", line, name) }

pub fn Item.key(self) -> Key {
  match self {
    :place(place) => place_key(place.name)
    :walk(walk) => ("WALK", walk.from, walk.to)
    :trip(trip) => trip_key(trip.line, trip.name)
  }
}

// The state's claims go by `key`, so this says what it has to tell apart.
pub proof fn only_namesakes_share_a_key(a: Item, b: Item) {
  claim (a.key() == b.key()) == match (a, b) {
    (:place(x), :place(y)) => x.name == y.name
    (:walk(x), :walk(y)) => x.from == y.from and x.to == y.to
    (:trip(x), :trip(y)) => x.line == y.line and x.name == y.name
    else => false
  }
}

pub fn key_text(key: Key) -> Text { "{key.0} {key.1} {key.2}".trim_end() }

pub fn Item.call_count(self) -> Size {
  if self is :trip(trip) { trip.calls.size } else { 0 }
}

// Fails unless a walk's ends are places, and a trip's calls are at stops.
pub fn Item.check_places(self, kind_of: fn(Str) -> PlaceKind?) {
  match self {
    :place(_) => {}
    :walk(walk) => for name in [walk.from, walk.to] {
      if kind_of(name) is none {
        fail Rejection(:missing, "{key_text(@key())} needs a place {name}")
      }
    }
    :trip(trip) => for call in trip.calls {
      if kind_of(call.stop) is not some(:stop(_)) {
        fail Rejection(:missing, "{key_text(@key())} needs a stop {call.stop}")
      }
    }
  }
}

// Fails unless these items are a whole network. Each was checked when it was added, but a place
// that it names may have been removed since.
pub fn check_whole(items: [Item]) {
  claim if succeeds { is_whole(items) }
  claim if items.all_distinct(item => item.key()) { succeeds == can_be_used(items) }

  var kinds = Map<Text, PlaceKind>()
  for at, item in items {
    invariant every name, kind in kinds {
      any it in items[..at] {
        it is :place(place) and place.name == name and place.kind == kind
      }
    }

    invariant if items.all_distinct(it => it.key()) {
      kinds.size == items[..at].count(it => it is :place(_)) and every it in items[..at] {
        it is not :place(place) or kinds.get(place.name) == place.kind
      }
    }

    if item is :place(place) { kinds[place.name] = place.kind }
  }

  calls = items.sum(item => item.call_count())
  if kinds.size > max_places or items.size > max_items or calls > max_calls {
    limits = "{max_places} places, {max_items} items and {max_calls} calls"
    fail Rejection(:full, "a network may have {limits}")
  }

  for item in items { item.check_places(name => kinds.get(name)) }
}

pub spec fn has_place(items: [Item], name: Name) -> Bool {
  any item in items { item is :place(place) and place.name == name }
}

pub spec fn has_stop(items: [Item], name: Name) -> Bool {
  any item in items {
    item is :place(place) and place.name == name and place.kind is :stop(_)
  }
}

pub spec fn is_whole(items: [Item]) -> Bool {
  every item in items {
    match item {
      :place(_) => true
      :walk(walk) => has_place(items, walk.from) and has_place(items, walk.to)
      :trip(trip) => every call in trip.calls { has_stop(items, call.stop) }
    }
  }
}

// The limits are README.md's, so that a slip in the constants can't change this too.
pub spec fn can_be_used(items: [Item]) -> Bool {
  is_whole(items)
    and items.count(item => item is :place(_)) <= 100_000
    and items.size <= 500_000
    and items.sum(item => item.call_count()) <= 2_000_000
}

// ## As text

pub fn parse_item(line: [Str]) -> Item {
  match line {
    ["STOP", name, transfer] => {
      kind = PlaceKind.stop(words.number(transfer, "a transfer time", 0, max_seconds))
      :place(Place { name: words.name(name), kind })
    }
    ["NEIGHBORHOOD", name, residents, jobs] => {
      kind = PlaceKind.neighborhood(
        words.number(residents, "residents", 0, max_count),
        words.number(jobs, "jobs", 0, max_count),
      )
      :place(Place { name: words.name(name), kind })
    }
    ["WALK", from, to, time] => {
      if from == to { fail Rejection(:bad, "a walk has to lead somewhere else") }
      seconds = words.number(time, "a walking time", 0, max_seconds)
      :walk(Walk { from: words.name(from), to: words.name(to), seconds })
    }
    ["TRIP", line_name, name, ..] => :trip(parse_trip(line_name, name, line[3..]))
    ["STOP", ..] => fail Rejection(:bad, "write STOP name transfer-seconds")
    ["NEIGHBORHOOD", ..] => fail Rejection(:bad, "write NEIGHBORHOOD name residents jobs")
    ["WALK", ..] => fail Rejection(:bad, "write WALK from to seconds")
    ["TRIP", ..] => fail Rejection(:bad, "write TRIP line name stop@time stop@time ...")
    else => fail Rejection(:bad, "that isn't an edit")
  }
}

pub fn parse_trip(line: Str, name: Str, call_words: [Str]) -> Trip {
  calls = call_words.map(word => parse_call(word))
  if calls.size < 2 { fail Rejection(:bad, "a trip needs two calls or more") }
  if not is_in_time_order(calls) { fail Rejection(:bad, "a trip can't go back in time") }
  Trip { line: words.name(line), name: words.name(name), calls }
}

fn parse_call(word: Str) -> Call {
  (stop, some(times)) =
    word.cut('@') else fail Rejection(:bad, "a call is stop@time or stop@arrival-departure")
  (arrives, departs) = times.cut('-')
  Call {
    stop: words.name(stop),
    arrives: words.time(arrives),
    departs: words.time(departs else arrives),
  }
}

pub fn Item.line(self) -> Text {
  match self {
    :place(Place { name, kind: :stop(transfer) }) => "STOP {name} {transfer}"
    :place(Place { name, kind: :neighborhood(residents, jobs) }) => {
      "NEIGHBORHOOD {name} {residents} {jobs}"
    }
    :walk(walk) => "WALK {walk.from} {walk.to} {walk.seconds}"
    :trip(trip) => trip.listing()
  }
}

fn Trip.listing(self) -> Text {
  var text = "TRIP {@line} {@name}"
  for call in @calls {
    text.add(" {call.stop}@{time_text(call.arrives)}")
    if call.departs != call.arrives { text.add("-{time_text(call.departs)}") }
  }

  text
}

// A trip that the server makes has to load again from a listing. Even one that's only moved may
// not, since its times may gain seconds.
pub fn Trip.check_listing(self) {
  if @listing().size > words.max_line_size {
    fail Rejection(:full, "TRIP {@line} {@name} would be too long for a line")
  }
}
