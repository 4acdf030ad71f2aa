// Why the search is right. Nothing here is built into the program.
part of search

// ## Every label stands for a journey

// Returns the leg that leads to a label, given the labels before it.
spec fn leg_to(timetable: Timetable, labels: [Label], count: Int, to: Label) -> (Size, Leg)? {
  match to.step {
    :walk(id) if id < count <= labels.size => {
      (
        id,
        Leg {
          from: labels[id].place,
          to: to.place,
          starts: labels[id].time,
          ends: to.time,
          means: :foot,
        },
      )
    }
    :ride(id, run_number, starts)
        if id < count <= labels.size and run_number < timetable.runs.size => {
      means = Means.vehicle(timetable.runs[run_number].line, timetable.runs[run_number].name)
      (id, Leg { from: labels[id].place, to: to.place, starts, ends: to.time, means })
    }
    else => none
  }
}

// Whether a label is the start, or can be reached in one leg from one of the first `count` labels.
spec fn follows(
  timetable: Timetable,
  query: Query,
  labels: [Label],
  count: Int,
  to: Label,
) -> Bool {
  if to.rides > query.max_rides { return false }
  if to.step is :start {
    return to.place == query.origin and to.time == query.start and to.rides == 0
  }

  (id, leg) = leg_to(timetable, labels, count, to) else return false
  can_take(timetable, labels[id].time, labels[id].rides, leg)
    and to.rides == labels[id].rides + (if leg.means is :foot { 0 } else { 1 })
}

spec fn are_linked(timetable: Timetable, query: Query, labels: [Label]) -> Bool {
  every id in 0..labels.size { follows(timetable, query, labels, id, labels[id]) }
}

// Whether each place is either just too late, or has a label for its arrival.
spec fn are_labeled(query: Query, arrivals: [Int], best: [Size], labels: [Label]) -> Bool {
  best.size == arrivals.size and every place in 0..arrivals.size {
    if arrivals[place] <= query.deadline {
      best[place] < labels.size
        and labels[best[place]].place == place
        and labels[best[place]].time == arrivals[place]
    } else {
      arrivals[place] == query.deadline + 1
    }
  }
}

spec fn can_catch(timetable: Timetable, from: Label, departure: Departure) -> Bool {
  is_departure(timetable.runs, from.place, departure)
    and ready_time(timetable, from.place, from.time, from.rides) <= departure.time
}

spec fn path(timetable: Timetable, labels: [Label], id: Size) -> [Leg] {
  decreases id
  claim result.size <= id

  if id >= labels.size { return [] }
  (previous, leg) = leg_to(timetable, labels, id, labels[id]) else return []
  path(timetable, labels, previous) + [leg]
}

proof fn path_can_be_made(timetable: Timetable, query: Query, labels: [Label], id: Size) {
  require are_linked(timetable, query, labels), id < labels.size
  decreases id

  spec legs = path(timetable, labels, id)
  claim can_be_made(timetable, query.origin, query.start, legs)
  claim end_place(query.origin, legs) == labels[id].place
  claim end_time(query.start, legs) == labels[id].time
  claim ride_count(legs) == labels[id].rides

  if leg_to(timetable, labels, id, labels[id]) is some((previous, _)) {
    path_can_be_made(timetable, query, labels, previous)
  }
}

proof fn label_is_reachable(timetable: Timetable, query: Query, labels: List<Label>, id: Size) {
  require are_linked(timetable, query, labels), id < labels.size, labels[id].time <= query.deadline

  claim can_reach(
    timetable,
    query.origin,
    query.start,
    query.deadline,
    query.max_rides,
    labels[id].place,
  )

  path_can_be_made(timetable, query, labels, id)

  // The label's own path is the journey.
  route = Route { legs: path(timetable, labels, id) }
  prove is_journey_to(timetable, query, labels[id].place, route.legs)
}

// ## What each step of a search keeps true

spec fn Search.has(self, place: Int) -> Bool {
  0 <= place < @arrivals.size and @arrivals[place] <= @query.deadline
}

spec fn is_lower(times: [Int], before: [Int]) -> Bool {
  times.size == before.size and every i in 0..times.size { times[i] <= before[i] }
}

// Whether this is the same round of the same search, with nothing that it had found undone.
spec fn Search.advances(self, before: Search) -> Bool {
  identical(@timetable, before.timetable)
    and @query == before.query
    and @round == before.round
    and before.labels.size <= @labels.size
    and (every id in 0..before.labels.size { @labels[id] == before.labels[id] })
    and is_lower(@arrivals, before.arrivals)
    and is_lower(@ready_at, before.ready_at)
    and @boarded_at.size == before.boarded_at.size
    and every i in 0..@boarded_at.size { @boarded_at[i] <= before.boarded_at[i] }
}

// Whether a place's earliest arrival is still waiting to be walked from.
spec fn Search.is_pending(self, place: Int) -> Bool {
  @has(place) and any waiting in @to_walk.items() {
    waiting.place == place and waiting.time == @arrivals[place]
  }
}

spec fn Search.keeps_pending(self, before: Search) -> Bool {
  @arrivals.size == before.arrivals.size and every place in 0..@arrivals.size {
    if before.is_pending(place) or @arrivals[place] < before.arrivals[place] { @is_pending(place) }
  }
}

// Whether no link gets anywhere sooner for someone who is at `place` at `time`.
spec fn Search.is_walked(self, place: Int, time: Int) -> Bool {
  0 <= place < @timetable.links.size and every link in @timetable.links[place] {
    link.to < @arrivals.size and @arrivals[link.to] <= time + link.seconds
  }
}

// Whether `ready_at` covers all the departures that a place's arrival is in time for.
spec fn Search.is_ready(self, place: Int, ready_at: [Int]) -> Bool {
  0 <= place < ready_at.size
    and place < @arrivals.size
    and ready_at[place] <= ready_time(@timetable, place, @arrivals[place], @round)
}

spec fn Search.is_ready_in(self, ready_at: [Int]) -> Bool {
  every place in 0..@arrivals.size {
    if @has(place) { @is_ready(place, ready_at) }
  }
}

// Whether a place has been walked from, and has either been boarded at or is about to be.
spec fn Search.is_done(self, place: Int, frontier: [Size]) -> Bool {
  @has(place)
    and @is_walked(place, @arrivals[place])
    and (@is_ready(place, @ready_at) or any it in frontier { it == place })
}

spec fn Search.is_tidy(self, frontier: [Size]) -> Bool {
  every place in 0..@arrivals.size {
    if @has(place) { @is_pending(place) or @is_done(place, frontier) }
  }
}

spec fn Search.is_walked_out(self, frontier: [Size]) -> Bool {
  every place in 0..@arrivals.size {
    if @has(place) { @is_done(place, frontier) }
  }
}

// Whether each departure from its place's `ready_at` to the deadline has been boarded, there or
// before.
spec fn are_boarded(
  timetable: Timetable,
  query: Query,
  ready_at: [Int],
  boarded_at: [Size],
) -> Bool {
  ready_at.size == timetable.departures.size and every place in 0..ready_at.size {
    every departure in timetable.departures[place] {
      if ready_at[place] <= departure.time <= query.deadline {
        departure.run < boarded_at.size and boarded_at[departure.run] <= departure.halt
      }
    }
  }
}

// Whether no run gets anywhere sooner after the halt where it was boarded.
spec fn are_ridden(timetable: Timetable, boarded_at: [Size], arrivals: [Int]) -> Bool {
  boarded_at.size == timetable.runs.size and every number in 0..boarded_at.size {
    every i, halt in timetable.runs[number].halts {
      if i > boarded_at[number] {
        halt.place < arrivals.size and arrivals[halt.place] <= halt.arrives
      }
    }
  }
}

// ## No journey is missed

spec fn is_in_time(timetable: Timetable, query: Query, legs: [Leg]) -> Bool {
  can_be_made(timetable, query.origin, query.start, legs)
    and end_time(query.start, legs) <= query.deadline
}

spec fn is_ready_after(timetable: Timetable, query: Query, ready_at: [Int], legs: [Leg]) -> Bool {
  place = end_place(query.origin, legs)
  0 <= place < ready_at.size
    and ready_at[place]
      <= ready_time(timetable, place, end_time(query.start, legs), ride_count(legs))
}

// Whether `ready_at` covers every departure that a journey of fewer than `round` rides could go on
// by.
spec fn are_ready(timetable: Timetable, query: Query, ready_at: [Int], round: Int) -> Bool {
  every route: Route {
    legs = route.legs
    if is_in_time(timetable, query, legs) and ride_count(legs) < round {
      is_ready_after(timetable, query, ready_at, legs)
    }
  }
}

spec fn Search.has_ended_round(self) -> Bool {
  @query.origin < @arrivals.size
    and @arrivals[@query.origin] <= @query.start
    and are_ready(@timetable, @query, @ready_at, @round)
    and every place in 0..@arrivals.size {
      if @has(place) { @is_walked(place, @arrivals[place]) }
    }
}

proof fn ride_is_no_sooner(search: Search, number: Size, leg: Leg) {
  require number < search.timetable.runs.size
    and journey.is_on_run(search.timetable.runs[number], leg)

  claim leg.starts <= leg.ends and leg.to < search.arrivals.size and leg.from < search.ready_at.size
  claim if search.ready_at[leg.from] <= leg.starts <= search.query.deadline {
    search.arrivals[leg.to] <= leg.ends
  }
}

// After a round, no journey of that many rides arrives sooner. This goes by the journey's last leg.
proof fn journey_is_no_sooner(search: Search, legs: [Leg]) {
  require search.has_ended_round()
  require is_in_time(search.timetable, search.query, legs) and ride_count(legs) <= search.round
  decreases legs.size

  spec place = end_place(search.query.origin, legs)
  claim 0 <= place < search.arrivals.size
    and search.arrivals[place] <= end_time(search.query.start, legs)

  leg = legs.last() else return
  earlier = legs[..legs.size - 1]
  if leg.means is :foot {
    journey_is_no_sooner(search, earlier)
  } else if search.timetable.runs.find_where(each => journey.is_on_run(each, leg)) is some(number) {
    ride_is_no_sooner(search, number, leg)
  }
}

proof fn round_gets_ready(search: Search, ready_at: [Int]) {
  require search.has_ended_round()
    and search.is_ready_in(ready_at)
    and is_lower(ready_at, search.ready_at)

  claim are_ready(search.timetable, search.query, ready_at, search.round + 1)

  prove every route: Route {
    legs = route.legs
    if is_in_time(search.timetable, search.query, legs) and ride_count(legs) <= search.round {
      is_ready_after(search.timetable, search.query, ready_at, legs)
    }
  } by {
    journey_is_no_sooner(search, route.legs)
  }
}

proof fn last_round_is_earliest(search: Search) {
  require search.has_ended_round() and search.round == search.query.max_rides

  claim is_earliest(search.timetable, search.query, search.arrivals)

  prove every route: Route {
    legs = route.legs
    if is_in_time(search.timetable, search.query, legs) and ride_count(legs) <= search.round {
      place = end_place(search.query.origin, legs)
      0 <= place < search.arrivals.size
        and search.arrivals[place] <= end_time(search.query.start, legs)
    }
  } by {
    journey_is_no_sooner(search, route.legs)
  }
}
