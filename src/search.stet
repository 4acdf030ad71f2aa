// Finds the earliest arrival at every place, in rounds. Round 0 only walks. Each later round boards
// one more vehicle, at the places that the round before reached sooner than ever, and then walks
// on.
//
// It follows single trips and doesn't group them into routes, so an express may overtake a local.
// It's still quick, because over all the rounds each departure is looked at once at most, and each
// stretch of a trip is ridden once at most.
//
// With a limit on walking, a later arrival that has walked less may get further. So what the search
// has done is kept in fronts, and "sooner" and "once" go for each amount of walking.
part proofs/search

import ./fronts { Fronts }
import ./journey {
  can_be_made, can_reach, can_take, end_place, end_time, Journey, Leg, Means, Outing, ready_time,
  ride_count, Route, seconds_on_foot, walking_time,
}
import ./network { Seconds }
import ./timetable { Departure, is_departure, later_halts_are_later, Timetable }
import ./words { Time }

pub data Query { origin: Size, start: Time, deadline: Time, max_rides: Size, max_walking: Seconds }
  where start <= deadline

pub spec fn Query.outing(self) -> Outing {
  Outing {
    origin: @origin,
    start: @start,
    deadline: @deadline,
    max_rides: @max_rides,
    max_walking: @max_walking,
  }
}

// Returns how much of the walking that's been done by `time` still matters. None does if there's
// too little time left to go over the limit. So with no limit it's always 0, and the fronts stay
// flat.
fn Query.counted(self, walked: Seconds, time: Int) -> Seconds {
  if @deadline - time <= @max_walking - walked { 0 } else { walked }
}

// Whether these legs are a journey to `place` that can be made, and that's within the query's
// limits.
pub spec fn is_journey_to(timetable: Timetable, query: Query, place: Int, legs: [Leg]) -> Bool {
  can_be_made(timetable, query.origin, query.start, legs)
    and end_place(query.origin, legs) == place
    and end_time(query.start, legs) <= query.deadline
    and ride_count(legs) <= query.max_rides
    and walking_time(legs) <= query.max_walking
}

// An arrival at a place that was the earliest yet for its walking, as `Query.counted` gives that. A
// label is never changed, so a later round can't alter the journey that leads to it.
data Label { place: Size, time: Time, walked: Seconds, rides: Size, step: Step }

// How a label was reached from the label `previous`.
type Step = start | walk(previous: Size) | ride(previous: Size, run: Size, departs: Time)

// ## The result

// `arrivals` has a time for each place, which is just past the deadline if it can't be reached.
pub type Reach {
  pub readonly timetable: read Timetable,
  pub readonly query: Query,
  pub readonly arrivals: List<Size>,
  best: List<Size>,  // the label of each place that's reached
  labels: List<Label>,
}
  claim @arrivals.size == @timetable.places.size
  claim are_linked(@timetable, @query, @labels)
  claim are_labeled(@query, @arrivals, @best, @labels)

  // **Nothing is missed.** No journey within the limits arrives anywhere sooner.
  claim is_earliest(@timetable, @query, @arrivals)

pub spec fn is_earliest(timetable: Timetable, query: Query, arrivals: [Size]) -> Bool {
  every place in 0..arrivals.size {
    every route: Route {
      legs = route.legs
      if is_journey_to(timetable, query, place, legs) {
        arrivals[place] <= end_time(query.start, legs)
      }
    }
  }
}

pub fn Reach.has(self, place: Size) -> Bool {
  claim result == can_reach(@timetable, @query.outing(), place)

  is_reached = @arrivals[place] <= @query.deadline
  if is_reached {
    proof label_is_reachable(@timetable, @query, @labels, @best[place])
  }

  is_reached
}

pub fn Reach.journey_to(self, place: Size) -> Journey? {
  claim (result is not none) == @has(place)

  // **Journeys.** Every journey that's reported can be made, and it arrives when the search said.
  claim if result is some(found) {
    found.origin == @query.origin
      and found.start == @query.start
      and is_journey_to(@timetable, @query, place, found.legs)
      and end_time(found.start, found.legs) == @arrivals[place]
  }

  if not @has(place) { return none }

  var id = @best[place], legs = List<Leg>()
  proof path_can_be_made(@timetable, @query, @labels, id)
  loop {
    invariant path(@timetable, @labels, @best[place])
      == path(@timetable, @labels, id) + legs.reversed()

    to = @labels[id]
    (previous, starts, means) = match to.step {
      :start => break
      :walk(from) => (from, @labels[from].time, Means.foot)
      :ride(from, run_number, departs) => {
        ridden = @timetable.runs[run_number]
        (from, departs, Means.vehicle(ridden.line, ridden.name))
      }
    }

    legs.push(Leg { from: @labels[previous].place, to: to.place, starts, ends: to.time, means })
    id = previous
  }

  Journey { origin: @query.origin, start: @query.start, legs: legs.reversed() }
}

// ## Searching

pub fn run(timetable: Timetable, query: Query) -> Reach {
  require query.origin < timetable.places.size

  claim identical(result.timetable, timetable) and result.query == query

  too_late = query.deadline + 1
  var search = Search {
    timetable,
    query,
    best: List.filled(timetable.places.size, 0),
    reached_at: Fronts(List.filled(timetable.places.size, too_late)),
    ready_at: Fronts(List.filled(timetable.places.size, too_late)),
    boarded_at: Fronts(timetable.runs.map(each => each.halts.size)),
  }

  search.arrive(Label { place: query.origin, time: query.start, walked: 0, rides: 0, step: :start })
  var frontier = search.walk_on()
  while search.round < query.max_rides {
    // Every place that's reached has been walked from, and every journey of fewer rides than this
    // round's has had its chance to board.
    invariant search.is_walked_out(frontier)
      and are_ready(timetable, query, search.ready_at, search.round)

    spec before = search
    search.board_all(frontier)
    frontier = search.walk_on()
    proof round_gets_ready(before, search.ready_at)
  }

  spec at_last = search
  Search { reached_at, best, labels, .. } = take search
  arrivals = reached_at.into_values(query.max_walking)
  proof last_round_is_earliest(at_last, arrivals)
  Reach { timetable, query, arrivals, best, labels }
}

// Nearly all of a comparison's time goes here. That's why the methods are inline, and why a walk or
// a ride first tries `reached_at.unwalked`, which is quicker than `at` and rules most arrivals out.
type Search {
  timetable: read Timetable,
  query: Query,
  round: Size = 0,
  reached_at: Fronts,  // the earliest time yet at each place
  best: List<Size>,    // the label for the earliest of a place's times
  ready_at: Fronts,    // at each place, the departures from this time on have been boarded
  boarded_at: Fronts,  // the first halt of each run at which it has been boarded
  labels: List<Label> = [],
  to_walk: Heap<Waiting> = Heap(),  // the labels whose links haven't been walked
}
  claim @reached_at.unwalked.size == @timetable.places.size and @round <= @query.max_rides
  claim are_linked(@timetable, @query, @labels)
  claim have_best_labels(@query, @reached_at, @best, @labels)
  claim are_boarded(@timetable, @query, @ready_at, @boarded_at)
  claim are_ridden(@timetable, @boarded_at, @reached_at)
  claim every label in @labels { label.rides <= @round }
  claim every waiting in @to_walk.items() { waiting.id < @labels.size }

data Waiting { time: Time, id: Size }

fn is_sooner(a: Waiting, b: Waiting) -> Bool { a.time < b.time }

inline fn Search.arrive(edit self, label: Label) {
  proved require label.place < @best.size
    and not @reached_at.has(label.place, label.walked, label.time)
  proved require label.rides <= @round and follows(@timetable, @query, @labels, @labels.size, label)
  claim @advances(old self) and @keeps_pending(old self)
  claim @reached_at.has(label.place, label.walked, label.time)

  if label.time < @reached_at.at(label.place, @query.max_walking) {
    @best[label.place] = @labels.size
  }

  @reached_at.lower(label.place, label.walked, label.time)
  @to_walk.push(Waiting { time: label.time, id: @labels.size }, is_sooner)
  @labels.push(label)
}

// Walks from this round's arrivals, earliest first. Returns the labels that are worth boarding
// from.
inline fn Search.walk_on(edit self) -> List<Size> {
  proved require @is_tidy([])
  claim @advances(old self)
  claim every id in result { id < @labels.size }
  claim @is_walked_out(result)

  var frontier = List<Size>()
  loop {
    invariant @is_tidy(frontier)

    next = @to_walk.pop(is_sooner) else break
    label = @labels[next.id]
    if @reached_at.beats(label.place, label.walked, label.time) { continue }

    frontier.push(next.id)
    @walk_from(next.id)
  }

  frontier
}

inline fn Search.walk_from(edit self, id: Size) {
  proved require id < @labels.size
  claim @advances(old self) and @keeps_pending(old self)
  claim @is_walked(@labels[id].place, @labels[id].walked, @labels[id].time)

  from = @labels[id]
  timetable = @timetable
  for link in timetable.links[from.place] {
    time = from.time + link.seconds
    if time >= @reached_at.unwalked[link.to] or from.walked + link.seconds > @query.max_walking {
      continue
    }

    walked = @query.counted(from.walked + link.seconds, time)
    if time < @reached_at.at(link.to, walked) {
      @arrive(Label { place: link.to, time, walked, rides: from.rides, step: :walk(id) })
    }
  }
}

// Begins the next round.
inline fn Search.board_all(edit self, frontier: [Size]) {
  proved require @round < @query.max_rides and every id in frontier { id < @labels.size }
  proved require @is_walked_out(frontier)
  claim identical(@timetable, old @timetable) and @query == old @query and @round == old @round + 1
  claim @reached_at.has_all(old @reached_at) and @ready_at.has_all(old @ready_at)
  claim (old self).is_ready_in(@ready_at)
  claim @is_tidy([])

  @round += 1
  spec at_first = self
  for at, id in frontier {
    invariant @advances(at_first) and @keeps_pending(at_first)
    invariant every i in 0..at {
      has_boarded(@timetable, @ready_at, at_first.labels[frontier[i]])
    }

    @board(id)
  }
}

// Rides each departure that this label is in time for, unless one with no more walking was.
inline fn Search.board(edit self, id: Size) {
  proved require id < @labels.size and @labels[id].rides < @round
  claim @advances(old self) and @keeps_pending(old self)
  claim has_boarded(@timetable, @ready_at, @labels[id])

  from = @labels[id]
  timetable = @timetable
  ready = from.time + (if from.rides > 0 { timetable.transfer_time(from.place) } else { 0 })
  ready_before = @ready_at.at(from.place, from.walked)
  if ready >= ready_before { return }

  departures = timetable.departures[from.place]
  first = departures.partition_point(departure => departure.time < ready)
  for at in first..departures.size {
    invariant every i in first..at {
      @boarded_at.has(departures[i].run, from.walked, departures[i].halt)
    }

    departure = departures[at]
    if departure.time >= ready_before { break }
    @ride(id, departure)
  }

  @ready_at.lower(from.place, from.walked, ready)
}

// Rides as far as the halt where the run was boarded before with no more walking, since the rest
// has been ridden.
inline fn Search.ride(edit self, id: Size, departure: Departure) {
  proved require id < @labels.size and @labels[id].rides < @round
  proved require can_catch(@timetable, @labels[id], departure)
  claim @advances(old self) and @keeps_pending(old self)
  claim @boarded_at.has(departure.run, @labels[id].walked, departure.halt)

  from = @labels[id]
  boarded_before = @boarded_at.at(departure.run, from.walked)
  if departure.halt >= boarded_before { return }

  rides = from.rides + 1
  step = Step.ride(id, departure.run, departure.time)
  timetable = @timetable
  halts = timetable.runs[departure.run].halts
  for at in departure.halt + 1..min(boarded_before + 1, halts.size) {
    invariant every i in departure.halt + 1..at {
      @reached_at.has(halts[i].place, from.walked, halts[i].arrives)
    }

    halt = halts[at]
    if halt.arrives > @query.deadline { break }
    if halt.arrives >= @reached_at.unwalked[halt.place] { continue }

    walked = @query.counted(from.walked, halt.arrives)
    if halt.arrives < @reached_at.at(halt.place, walked) {
      @arrive(Label { place: halt.place, time: halt.arrives, walked, rides, step })
    }
  }

  prove every i in departure.halt + 1..halts.size {
    @reached_at.has(halts[i].place, from.walked, halts[i].arrives)
  }

  @boarded_at.lower(departure.run, from.walked, departure.halt)
}
