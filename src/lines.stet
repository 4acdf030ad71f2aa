// The LINE edit, which changes many of a line's trips at once.
import ./network { Call, max_seconds, Trip }
import ./rejection { Rejection }
import ./words { Name, Time }

const max_percent = 1_000

pub type Percent = Int where 1 <= it <= max_percent
pub type Headway = Int where 1 <= it <= max_seconds

// A call that's timed from the one before it, so that it moves when an earlier one does.
pub data Hop { running: Size, stop: Name, dwell: Size = 0 }

// What's done to each picked trip. `onward` is the running time to the call after those added.
pub type Alteration =
  | via(added: List<Hop>, onward: Size)
  | finish(added: List<Hop>)
  | start(added: List<Hop>, onward: Size)
  | scale(Percent)
  | shift(seconds: Int)

pub type Action = alter(Alteration) | set_headway(Headway)

// It picks the trips whose stretch departs from `earliest` to `latest`.
pub data LineEdit { line: Name, from: Name, to: Name, earliest: Time, latest: Time, action: Action }

// The trips that an edit writes, by name. One that it removes is none.
pub type Rewrites = Map<Text, Trip?>

pub fn LineEdit.added_stops(self) -> List<Name> {
  :alter(alteration) = @action else return []
  match alteration {
    :via(added, _) | :finish(added) | :start(added, _) => added.map(hop => hop.stop)
    :scale(_) | :shift(_) => []
  }
}

// `trips` is all of the line's. Returns none as soon as it has made more than `max_calls` calls,
// since a short edit can ask for more than fit in memory.
pub fn LineEdit.rewrites(self, trips: [Trip], max_calls: Int) -> Rewrites? {
  claim if succeeds and result is some(rewrites) { are_named(@line, rewrites) }

  // It alters or removes only the trips that it picks.
  claim if succeeds and result is some(rewrites) and trips.all_distinct(trip => trip.name) {
    every trip in trips { not rewrites.has(trip.name) or @picked_at(trip) is not none }
  }

  // A headway that divides every gap only adds trips.
  claim if succeeds and result is some(rewrites) and @divides_gaps(trips) {
    every trip in trips { not rewrites.has(trip.name) }
  }

  picks = @picks(trips)
  if picks.is_empty() {
    fail Rejection(:missing, "line {@line} has no such trip from {@from} to {@to}")
  }

  match @action {
    :alter(alteration) => alteration.rewrites(trips, picks, max_calls)
    :set_headway(headway) => @headway_rewrites(trips, picks, headway, max_calls)
  }
}

// Returns how many calls a line has once it's rewritten.
pub fn calls_after(trips: [Trip], rewrites: Rewrites) -> Size {
  var calls = trips.sum(trip => if rewrites.has(trip.name) { 0 } else { trip.calls.size })
  for _, trip in rewrites { calls += trip?.calls.size else 0 }

  calls
}

// ## Picking trips

// The positions of a trip's first call at `from`, and its next at `to`.
data Stretch { first: Size, last: Size }

data Pick { index: Size, stretch: Stretch, departs: Time }

fn LineEdit.picks(self, trips: [Trip]) -> List<Pick> {
  claim @are_picks(trips, result)
  claim every index, trip in trips {
    @picked_at(trip) is none or any pick in result { pick.index == index }
  }

  var picks = List<Pick>()
  for index, trip in trips {
    if trip.line != @line { continue }
    stretch = @stretch(trip.calls) else continue
    departs = trip.calls[stretch.first].departs
    if @earliest <= departs <= @latest { picks.push(Pick { index, stretch, departs }) }
  }

  picks
}

fn LineEdit.stretch(self, calls: [Call]) -> Stretch? {
  first = try calls.find_where(call => call.stop == @from)
  between = try calls[first + 1..].find_where(call => call.stop == @to)
  Stretch { first, last: first + 1 + between }
}

// ## Altering a trip

fn Alteration.rewrites(self, trips: [Trip], picks: [Pick], max_calls: Int) -> Rewrites? {
  proved require every pick in picks { pick.index < trips.size }
  claim if succeeds and result is some(rewrites) {
    every name, written in rewrites {
      written is some(trip) and trip.name == name and any pick in picks {
        trips[pick.index].name == name and trips[pick.index].line == trip.line
      }
    }
  }

  var rewrites = Rewrites(), calls = 0
  for pick in picks {
    trip = @apply(trips[pick.index], pick.stretch)
    calls += trip.calls.size
    if calls > max_calls { return none }
    rewrites[trip.name] = trip
  }

  rewrites
}

fn Alteration.apply(self, trip: Trip, stretch: Stretch) -> Trip {
  claim if succeeds { result.line == trip.line and result.name == trip.name }

  Stretch { first, last } = stretch
  var start: Int = trip.calls[0].arrives, hops = hops_of(trip.calls)
  match self {
    :via(added, onward) => {
      hops[last].running = onward
      hops = hops[..first + 1] + added + hops[last..]
    }
    :finish(added) => hops = hops[..last + 1] + added
    :start(added, onward) => {
      start = trip.calls[first].arrives - onward - added.sum(hop => hop.running + hop.dwell)
      hops[first].running = onward
      hops = added + hops[first..]
    }
    :scale(percent) => for edit hop in hops[first + 1..last + 1] {
      hop.running = (hop.running * percent + 50) / 100
    }
    :shift(seconds) => start += seconds
  }

  make_trip(trip.line, trip.name, start, hops)
}

// ## Setting a headway

fn LineEdit.headway_rewrites(
  self,
  trips: [Trip],
  take picks: List<Pick>,
  headway: Headway,
  max_calls: Int,
) -> Rewrites? {
  proved require @are_picks(trips, picks)
  proved require @action == :set_headway(headway)
  claim if succeeds and result is some(rewrites) { @is_safe_headway(trips, rewrites) }

  picks.sort_by(pick => (pick.departs, trips[pick.index].name[..]))
  (first, last) = (picks[0].departs, picks[picks.size - 1].departs)

  var rewrites = Rewrites()
  for pick in picks {
    invariant every name, written in rewrites { written is none and @may_remove(trips, name) }

    stays = (pick.departs - first) % headway == 0 or pick.departs == last
    if not stays {
      prove not @divides_gap(trips[picks[0].index], trips[pick.index])
      rewrites[trips[pick.index].name] = none
    }
  }

  var staying = Set<Text>()
  for trip in trips {
    if not rewrites.has(trip.name) { staying.add(trip.name) }
  }

  prove every trip in trips { staying.has(trip.name) or @may_remove(trips, trip.name) }

  // Of the trips that leave together, the first by name fills the times up to the next departure.
  picks.dedup_by(pick => pick.departs)
  var calls = 0
  for at in 1..picks.size {
    invariant @is_safe_headway(trips, rewrites)

    Pick { index, departs, .. } = picks[at - 1]
    original = trips[index]
    next_time = first + (departs + 1 - first).round_up(headway)
    for time in next_time..picks[at].departs by headway {
      invariant @is_safe_headway(trips, rewrites)

      name = words.name("{@from}-{@to}-{words.time_text(time)}")
      if staying.has(name) {
        fail Rejection(:exists, "line {@line} already has a trip {name}")
      }

      start = original.calls[0].arrives + time - departs
      trip = make_trip(@line, name, start, hops_of(original.calls))
      calls += trip.calls.size
      if calls > max_calls { return none }
      rewrites[trip.name] = trip
    }
  }

  rewrites
}

// ## Timing a trip

fn make_trip(line: Name, name: Name, start: Int, take hops: List<Hop>) -> Trip {
  claim if succeeds { result.line == line and result.name == name }

  trip = Trip { line, name, calls: calls_of(start, hops) }
  trip.check_listing()
  trip
}

fn hops_of(calls: [Call]) -> List<Hop> {
  List.filled_by(calls.size, at => Hop {
    running: if at == 0 { 0 } else { calls[at].arrives - calls[at - 1].departs },
    stop: calls[at].stop,
    dwell: calls[at].departs - calls[at].arrives,
  })
}

fn calls_of(start: Int, take hops: List<Hop>) -> List<Call> {
  // A trip never goes back in time.
  claim if succeeds { goes_forward(result) }

  var calls = List<Call>(), now = start
  for hop in take hops {
    invariant goes_forward(calls) and every call in calls { call.departs <= now }

    arrives = checked_time(now + hop.running)
    departs = checked_time(arrives + hop.dwell)
    calls.push(Call { stop: hop.stop, arrives, departs })
    now = departs
  }

  calls
}

fn checked_time(at: Int) -> Time {
  Time.of(at) else fail Rejection(:bad, "a trip's times have to be from 00:00 to 47:59:59")
}

// ## As text

// Reads the words after LINE.
pub fn parse(arguments: [Str]) -> LineEdit {
  [line, from, to, _, ..] =
    arguments else fail Rejection(:bad, "write LINE line from to [BETWEEN time time] action")
  (earliest, latest, action_at) = match arguments[3..] {
    ["BETWEEN", low, high, ..] => (words.time(low), words.time(high), 6)
    else => (0, words.last_time, 3)
  }

  if latest < earliest { fail Rejection(:bad, "BETWEEN can't end before it starts") }
  LineEdit {
    line: words.name(line),
    from: words.name(from),
    to: words.name(to),
    earliest,
    latest,
    action: parse_action(arguments[action_at..]),
  }
}

fn parse_action(action: [Str]) -> Action {
  ["EVERY", seconds] = action else return :alter(parse_alteration(action))
  :set_headway(words.number(seconds, "a headway", 1, max_seconds))
}

fn parse_alteration(action: [Str]) -> Alteration {
  match action {
    ["VIA", .., onward] if action.size % 2 == 0 => {
      :via(parse_hops(action[1..action.size - 1]), running_time(onward))
    }
    ["FINISH", ..] if action.size % 2 == 1 => :finish(parse_hops(action[1..]))
    ["START"] => :start([], 0)
    ["START", stop, .., onward] if action.size % 2 == 1 => {
      origin = Hop { running: 0, stop: words.name(stop) }
      :start([origin] + parse_hops(action[2..action.size - 1]), running_time(onward))
    }
    ["SCALE", percent] => :scale(words.number(percent, "a percentage", 1, max_percent))
    ["SHIFT", seconds] => :shift(words.number(seconds, "a shift", -max_seconds, max_seconds))
    [word, ..] if usage(word) is some(form) => fail Rejection(:bad, "write {form}")
    else => fail Rejection(:bad, "a LINE's action is VIA, FINISH, START, SCALE, SHIFT or EVERY")
  }
}

// Reads pairs of a running time and a stop.
fn parse_hops(pairs: [Str]) -> List<Hop> {
  pairs.chunks(2).map(pair => Hop { running: running_time(pair[0]), stop: words.name(pair[1]) })
}

fn running_time(word: Str) -> Size { words.number(word, "a running time", 0, max_seconds) }

table usage(word: Str) -> Str? {
  "BETWEEN" => "BETWEEN time time, once"
  "VIA"     => "VIA seconds [stop seconds]..."
  "FINISH"  => "FINISH [seconds stop]..."
  "START"   => "START [stop seconds]..."
  "SCALE"   => "SCALE percent"
  "SHIFT"   => "SHIFT seconds"
  "EVERY"   => "EVERY seconds"
  else      => none
}

// ## What an edit picks
// The code is proved against these, and never runs them.

// When a trip's stretch departs, or none if the trip isn't picked.
pub spec fn LineEdit.picked_at(self, trip: Trip) -> Int? {
  first = try trip.calls.find_where(call => call.stop == @from)
  goes_on = any later in first + 1..trip.calls.size { trip.calls[later].stop == @to }
  departs = trip.calls[first].departs
  if trip.line == @line and goes_on and @earliest <= departs <= @latest { departs } else { none }
}

// Whether this is a headway that divides the gap between two trips, if it picks them both.
pub spec fn LineEdit.divides_gap(self, a: Trip, b: Trip) -> Bool {
  @action is :set_headway(headway) and match (@picked_at(a), @picked_at(b)) {
    (some(earlier), some(later)) => later <= earlier or (later - earlier) % headway == 0
    else => true
  }
}

pub spec fn LineEdit.divides_gaps(self, trips: [Trip]) -> Bool {
  every a in trips {
    every b in trips { @divides_gap(a, b) }
  }
}

pub spec fn are_named(line: Name, rewrites: Rewrites) -> Bool {
  every name, written in rewrites {
    if written is some(trip) { trip.line == line and trip.name == name }
  }
}

spec fn LineEdit.is_safe_headway(self, trips: [Trip], rewrites: Rewrites) -> Bool {
  are_named(@line, rewrites)
    and every trip in trips { not rewrites.has(trip.name) or @may_remove(trips, trip.name) }
}

spec fn LineEdit.may_remove(self, trips: [Trip], name: Text) -> Bool {
  not @divides_gaps(trips)
    and any trip in trips { trip.name == name and @picked_at(trip) is not none }
}

spec fn LineEdit.are_picks(self, trips: [Trip], picks: [Pick]) -> Bool {
  every pick in picks {
    pick.index < trips.size and @picked_at(trips[pick.index]) == pick.departs
  }
}

spec fn goes_forward(calls: [Call]) -> Bool {
  every at, call in calls {
    call.arrives <= call.departs and (at == 0 or calls[at - 1].departs <= call.arrives)
  }
}
