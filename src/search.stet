// Finds the earliest arrival at every place, in rounds. Round 0 only walks. Each later round boards
// one more vehicle, at the places that the round before reached sooner than ever, and then walks
// on.
//
// It follows single trips and doesn't group them into routes, so an express may overtake a local.
// It's still quick, because over all the rounds each departure is looked at once at most, and each
// stretch of a trip is ridden once at most.
part proofs/search

import ./journey {
  can_be_made, can_reach, can_take, end_place, end_time, Journey, Leg, Means, ready_time,
  ride_count, Route,
}
import ./timetable { Departure, is_departure, later_halts_are_later, Timetable }
import ./words { Time }

pub data Query { origin: Size, start: Time, deadline: Time, max_rides: Size }
  where start <= deadline

// Whether these legs are a journey to `place` that can be made, and that's within the query's
// limits.
pub spec fn is_journey_to(timetable: Timetable, query: Query, place: Int, legs: [Leg]) -> Bool {
  can_be_made(timetable, query.origin, query.start, legs)
    and end_place(query.origin, legs) == place
    and end_time(query.start, legs) <= query.deadline
    and ride_count(legs) <= query.max_rides
}

// An arrival at a place that was the earliest yet when it was found. A label is never changed, so a
// later round can't alter the journey that leads to it.
data Label { place: Size, time: Time, rides: Size, step: Step }

// How a label was reached from the label `previous`.
type Step = start | walk(previous: Size) | ride(previous: Size, run: Size, departs: Time)

// ## The result

// `arrivals` has a time for each place, which is just past the deadline if it can't be reached.
pub type Reach {
  pub readonly timetable: read Timetable,
  pub readonly query: Query,
  pub readonly arrivals: List<Int>,
  best: List<Size>,  // the label of each place that's reached
  labels: List<Label>,
}
  claim @arrivals.size == @timetable.places.size
  claim are_linked(@timetable, @query, @labels)
  claim are_labeled(@query, @arrivals, @best, @labels)

  // **Nothing is missed.** No journey within the limits arrives anywhere sooner.
  claim is_earliest(@timetable, @query, @arrivals)

pub spec fn is_earliest(timetable: Timetable, query: Query, arrivals: [Int]) -> Bool {
  every place in 0..arrivals.size {
    every route: Route {
      legs = route.legs
      if is_journey_to(timetable, query, place, legs) {
        arrivals[place] <= end_time(query.start, legs)
      }
    }
  }
}

pub fn Reach.has(self, place: Size) -> Bool {
  claim result
    == can_reach(@timetable, @query.origin, @query.start, @query.deadline, @query.max_rides, place)

  is_reached = @arrivals[place] <= @query.deadline
  if is_reached {
    proof label_is_reachable(@timetable, @query, @labels, @best[place])
  }

  is_reached
}

pub fn Reach.journey_to(self, place: Size) -> Journey? {
  claim (result is not none) == @has(place)

  // **Journeys.** Every journey that's reported can be made, and it arrives when the search said.
  claim if result is some(found) {
    found.origin == @query.origin
      and found.start == @query.start
      and is_journey_to(@timetable, @query, place, found.legs)
      and end_time(found.start, found.legs) == @arrivals[place]
  }

  if not @has(place) { return none }

  var id = @best[place], legs = List<Leg>()
  proof path_can_be_made(@timetable, @query, @labels, id)
  loop {
    invariant path(@timetable, @labels, @best[place])
      == path(@timetable, @labels, id) + legs.reversed()

    to = @labels[id]
    (previous, starts, means) = match to.step {
      :start => break
      :walk(from) => (from, @labels[from].time, Means.foot)
      :ride(from, run_number, departs) => {
        ridden = @timetable.runs[run_number]
        (from, departs, Means.vehicle(ridden.line, ridden.name))
      }
    }

    legs.push(Leg { from: @labels[previous].place, to: to.place, starts, ends: to.time, means })
    id = previous
  }

  Journey { origin: @query.origin, start: @query.start, legs: legs.reversed() }
}

// ## Searching

pub fn run(timetable: Timetable, query: Query) -> Reach {
  require query.origin < timetable.places.size

  claim identical(result.timetable, timetable) and result.query == query

  too_late = query.deadline + 1
  var search = Search {
    timetable,
    query,
    arrivals: List.filled(timetable.places.size, too_late),
    best: List.filled(timetable.places.size, 0),
    ready_at: List.filled(timetable.places.size, too_late),
    boarded_at: timetable.runs.map(each => each.halts.size),
  }

  search.arrive(Label { place: query.origin, time: query.start, rides: 0, step: :start })
  var frontier = search.walk_on()
  while search.round < query.max_rides {
    // Every place that's reached has been walked from, and every journey of fewer rides than this
    // round's has had its chance to board.
    invariant search.is_walked_out(frontier)
      and are_ready(timetable, query, search.ready_at, search.round)

    spec before = search
    search.board_all(frontier)
    frontier = search.walk_on()
    proof round_gets_ready(before, search.ready_at)
  }

  proof last_round_is_earliest(search)

  Search { arrivals, best, labels, .. } = take search
  Reach { timetable, query, arrivals, best, labels }
}

type Search {
  timetable: read Timetable,
  query: Query,
  round: Size = 0,
  arrivals: List<Int>,     // the earliest time yet at each place
  best: List<Size>,        // the label for that time
  ready_at: List<Int>,     // at each place, the departures from this time on have been boarded
  boarded_at: List<Size>,  // the first halt of each run at which it has been boarded
  labels: List<Label> = [],
  to_walk: Heap<Waiting> = Heap(),  // the arrivals whose links haven't been walked
}
  claim @arrivals.size == @timetable.places.size and @round <= @query.max_rides
  claim are_linked(@timetable, @query, @labels)
  claim are_labeled(@query, @arrivals, @best, @labels)
  claim are_boarded(@timetable, @query, @ready_at, @boarded_at)
  claim are_ridden(@timetable, @boarded_at, @arrivals)
  claim every label in @labels { label.rides <= @round }
  claim every waiting in @to_walk.items() { waiting.time <= @query.deadline }

data Waiting { time: Time, place: Size }

fn is_sooner(a: Waiting, b: Waiting) -> Bool { a.time < b.time }

fn Search.arrive(edit self, label: Label) {
  proved require label.place < @arrivals.size and label.time < @arrivals[label.place]
  proved require label.rides <= @round and follows(@timetable, @query, @labels, @labels.size, label)
  claim @advances(old self) and @keeps_pending(old self)
  claim @arrivals[label.place] == label.time

  @arrivals[label.place] = label.time
  @best[label.place] = @labels.size
  @labels.push(label)
  @to_walk.push(Waiting { time: label.time, place: label.place }, is_sooner)
}

// Walks from this round's arrivals, earliest first. Returns the places that the round improved.
fn Search.walk_on(edit self) -> List<Size> {
  proved require @is_tidy([])
  claim @advances(old self)
  claim every place in result { @has(place) }
  claim @is_walked_out(result)

  var frontier = List<Size>()
  loop {
    invariant @is_tidy(frontier)

    next = @to_walk.pop(is_sooner) else break
    if next.time != @arrivals[next.place] { continue }  // It has been beaten since.

    frontier.push(next.place)
    @walk_from(next.place)
  }

  frontier
}

fn Search.walk_from(edit self, place: Size) {
  proved require @has(place)
  claim @advances(old self) and @keeps_pending(old self)
  claim @is_walked(place, old @arrivals[place])

  id = @best[place]
  from = @labels[id]
  timetable = @timetable
  for link in timetable.links[place] {
    time = from.time + link.seconds
    if time < @arrivals[link.to] {
      @arrive(Label { place: link.to, time, rides: from.rides, step: :walk(id) })
    }
  }
}

// Begins the next round.
fn Search.board_all(edit self, frontier: [Size]) {
  proved require @round < @query.max_rides and every place in frontier { @has(place) }
  proved require @is_walked_out(frontier)
  claim identical(@timetable, old @timetable) and @query == old @query and @round == old @round + 1
  claim is_lower(@arrivals, old @arrivals) and is_lower(@ready_at, old @ready_at)
  claim (old self).is_ready_in(@ready_at)
  claim @is_tidy([])

  // The labels are picked first, since a ride in this round mustn't lead to another.
  ids = frontier.map(place => @best[place])
  @round += 1
  spec at_first = self
  for at, id in ids {
    invariant @advances(at_first) and @keeps_pending(at_first)
    invariant every i in 0..at { (old self).is_ready(frontier[i], @ready_at) }

    @board(id)
  }
}

// Rides each departure that this label is in time for, and that no earlier round was.
fn Search.board(edit self, id: Size) {
  proved require id < @labels.size and @labels[id].rides < @round
  claim @advances(old self) and @keeps_pending(old self)
  claim @ready_at[@labels[id].place]
    <= ready_time(@timetable, @labels[id].place, @labels[id].time, @labels[id].rides)

  from = @labels[id]
  timetable = @timetable
  ready = from.time + (if from.rides > 0 { timetable.transfer_time(from.place) } else { 0 })
  ready_before = @ready_at[from.place]
  if ready >= ready_before { return }

  departures = timetable.departures[from.place]
  first = departures.partition_point(departure => departure.time < ready)
  for at in first..departures.size {
    invariant every i in first..at { @boarded_at[departures[i].run] <= departures[i].halt }

    departure = departures[at]
    if departure.time >= ready_before { break }
    @ride(id, departure)
  }

  @ready_at[from.place] = ready
}

// Rides as far as the halt where the run was boarded before, since the rest has been ridden.
fn Search.ride(edit self, id: Size, departure: Departure) {
  proved require id < @labels.size and @labels[id].rides < @round
  proved require can_catch(@timetable, @labels[id], departure)
  claim @advances(old self) and @keeps_pending(old self)
  claim @boarded_at[departure.run] <= departure.halt

  boarded_before = @boarded_at[departure.run]
  if departure.halt >= boarded_before { return }

  rides = @labels[id].rides + 1
  step = Step.ride(id, departure.run, departure.time)
  timetable = @timetable
  halts = timetable.runs[departure.run].halts
  for at in departure.halt + 1..min(boarded_before + 1, halts.size) {
    halt = halts[at]
    if halt.arrives < @arrivals[halt.place] {
      @arrive(Label { place: halt.place, time: halt.arrives, rides, step })
    }
  }

  @boarded_at[departure.run] = departure.halt
}
