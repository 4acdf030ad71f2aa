// A plain model of what a well-formed LINE or SERVICE edit does to a line's trips. It's written
// from README.md, and calls nothing of the server's.

pub data Refusal { code: Text }

data Call { stop: Text, arrives: Int, departs: Int }

// A picked trip, whose stretch is from call `from` to call `to`.
data Picked { name: Text, calls: List<Call>, from: Size, to: Size }

fn Picked.departs(self) -> Int { @calls[@from].departs }

// Returns each trip that the edit writes, by name, or none for one that goes. The edit and the
// line's trips are given as their words.
pub fn written(words: [Text], trips: [List<Text>], stops: [Text]) -> Map<Text, Text?> {
  has_hours = words[4] == "BETWEEN"
  action = words[if has_hours { 7 } else { 4 }..]
  picked = trips.filter_map(trip => pick(trip, words[2], words[3])).filter(trip => {
    not has_hours or seconds(words[5]) <= trip.departs() <= seconds(words[6])
  })

  numbers = action[1..].filter_map(word => word.to_int())
  added = action[1..].filter(word => word.to_int() is none)
  if picked.is_empty() or added.any(stop => not stops.has(stop)) {
    fail Refusal { code: "missing" }
  }

  if action[0] == "EVERY" {
    return with_headway(words, picked, numbers[0], trips.map(trip => copy trip[2]))
  }

  var results = Map<Text, Text?>()
  for trip in picked {
    results[trip.name] = trip_text(words[1], trip.name, altered(trip, action[0], numbers, added))
  }

  results
}

// Returns each trip that a SERVICE writes.
pub fn service_trips(words: [Text]) -> List<Text> {
  calls = calls_of(words[7..])
  var trips = List<Text>()
  for time in calls[0].departs..seconds(words[6]) + 1 {
    delay = time - calls[0].departs
    if words[4].to_int() is some(headway) and delay % headway == 0 {
      trips.push(trip_text(words[1], "{words[2]}-{clock(time)}", moved(calls, delay)))
    }
  }

  trips
}

fn calls_of(words: [Text]) -> List<Call> {
  words.map(word => {
    parts = word.replace("@", "-").split('-').map(part => "{part}")
    Call { stop: parts[0], arrives: seconds(parts[1]), departs: seconds(parts[parts.size - 1]) }
  })
}

fn pick(trip: [Text], from_stop: Str, to_stop: Str) -> Picked? {
  calls = calls_of(trip[3..])
  from = try calls.find_where(call => call.stop == from_stop)
  for to in from + 1..calls.size {
    if calls[to].stop == to_stop { return Picked { name: trip[2], calls, from, to } }
  }

  none
}

fn altered(trip: Picked, action: Str, numbers: [Int], added: [Text]) -> List<Call> {
  Picked { calls, from, to, .. } = trip
  match action {
    "VIA" => {
      inside = new_calls(added, i => calls[from].departs + numbers[..i + 1].sum())
      calls[..from + 1]
        + inside
        + moved(calls[to..], calls[from].departs + numbers.sum() - calls[to].arrives)
    }
    "FINISH" => calls[..to + 1] + new_calls(added, i => calls[to].departs + numbers[..i + 1].sum())
    "START" => new_calls(added, i => calls[from].arrives - numbers[i..].sum()) + calls[from..]
    "SCALE" => {
      var scaled = copy calls
      for at in from + 1..=to {
        running = calls[at].arrives - calls[at - 1].departs
        hundredths = running * numbers[0]
        rounded = hundredths / 100 + (if hundredths % 100 >= 50 { 1 } else { 0 })
        scaled = scaled[..at] + moved(scaled[at..], rounded - running)
      }

      scaled
    }
    else => moved(calls, numbers[0])
  }
}

fn new_calls(stops: [Text], time_of: fn(Int) -> Int) -> List<Call> {
  List.filled_by(stops.size, i => Call { stop: stops[i], arrives: time_of(i), departs: time_of(i) })
}

fn moved(calls: [Call], delay: Int) -> List<Call> {
  calls.map(call => Call { ..call, arrives: call.arrives + delay, departs: call.departs + delay })
}

fn with_headway(words: [Text], picked: [Picked], headway: Int, names: [Text]) -> Map<Text, Text?> {
  departures = picked.map(trip => trip.departs()).sorted()
  latest = departures[departures.size - 1]
  var times: List<Int> = [latest]
  for time in departures[0]..latest by headway { times.push(time) }

  going = picked.filter(trip => not times.has(trip.departs())).map(trip => trip.name)
  var results = Map<Text, Text?>()
  for name in going { results[name] = none }
  for time in times.filter(it => not departures.has(it)) {
    earlier = picked
      .filter(trip => trip.departs() < time)
      .sorted_by(trip => (-trip.departs(), trip.name[..]))
    name = "{words[2]}-{words[3]}-{clock(time)}"
    if names.has(name) and not going.has(name) { fail Refusal { code: "exists" } }
    results[name] = trip_text(words[1], name, moved(earlier[0].calls, time - earlier[0].departs()))
  }

  results
}

fn trip_text(line: Str, name: Str, calls: [Call]) -> Text {
  if calls.any(call => call.arrives < 0 or call.departs >= 48 * 3600) {
    fail Refusal { code: "bad" }
  }

  texts = calls.map(call => {
    "{call.stop}@{clock(call.arrives)}{if call.departs == call.arrives { "" } else { "-{clock(call.departs)}" }}"
  })

  "TRIP {line} {name} {texts.join(" ")}"
}

fn seconds(time: Str) -> Int {
  parts = "{time}:00".split(':').map(part => part.to_int() else panic("a time has numbers"))
  parts[0] * 3600 + parts[1] * 60 + parts[2]
}

fn clock(at: Int) -> Text {
  [at / 3600, at / 60 % 60, at % 60].map(part => part.zero_pad(2)).join(":").trim_suffix(":00")
}
