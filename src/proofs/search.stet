// Why the search is right. Nothing here is built into the program.
part of search

// ## Every label stands for a journey

// Returns the leg that leads to a label, given the labels before it.
spec fn leg_to(timetable: Timetable, labels: [Label], count: Int, to: Label) -> (Size, Leg)? {
  match to.step {
    :walk(id) if id < count <= labels.size => {
      (
        id,
        Leg {
          from: labels[id].place,
          to: to.place,
          starts: labels[id].time,
          ends: to.time,
          means: :foot,
        },
      )
    }
    :ride(id, run_number, starts)
        if id < count <= labels.size and run_number < timetable.runs.size => {
      means = Means.vehicle(timetable.runs[run_number].line, timetable.runs[run_number].name)
      (id, Leg { from: labels[id].place, to: to.place, starts, ends: to.time, means })
    }
    else => none
  }
}

// Whether a label is the start, or can be reached in one leg from one of the first `count` labels.
spec fn follows(
  timetable: Timetable,
  query: Query,
  labels: [Label],
  count: Int,
  to: Label,
) -> Bool {
  if to.rides > query.max_rides or to.walked > query.max_walking { return false }
  if to.step is :start {
    return to.place == query.origin and to.time == query.start and to.rides == 0 and to.walked == 0
  }

  (id, leg) = leg_to(timetable, labels, count, to) else return false
  walked = labels[id].walked + seconds_on_foot(leg)
  can_take(timetable, labels[id].time, labels[id].rides, leg)
    and to.walked
      == (if walked + query.deadline - to.time <= query.max_walking { 0 } else { walked })
    and to.rides == labels[id].rides + (if leg.means is :foot { 0 } else { 1 })
}

spec fn are_linked(timetable: Timetable, query: Query, labels: [Label]) -> Bool {
  every id in 0..labels.size { follows(timetable, query, labels, id, labels[id]) }
}

// Whether each place is either just too late, or has a label for its arrival.
spec fn are_labeled(query: Query, arrivals: [Size], best: [Size], labels: [Label]) -> Bool {
  best.size == arrivals.size and every place in 0..arrivals.size {
    if arrivals[place] <= query.deadline {
      best[place] < labels.size
        and labels[best[place]].place == place
        and labels[best[place]].time == arrivals[place]
    } else {
      arrivals[place] == query.deadline + 1
    }
  }
}

spec fn can_catch(timetable: Timetable, from: Label, departure: Departure) -> Bool {
  is_departure(timetable.runs, from.place, departure)
    and ready_time(timetable, from.place, from.time, from.rides) <= departure.time
}

spec fn path(timetable: Timetable, labels: [Label], id: Size) -> [Leg] {
  decreases id
  claim result.size <= id

  if id >= labels.size { return [] }
  (previous, leg) = leg_to(timetable, labels, id, labels[id]) else return []
  path(timetable, labels, previous) + [leg]
}

proof fn path_can_be_made(timetable: Timetable, query: Query, labels: [Label], id: Size) {
  require are_linked(timetable, query, labels), id < labels.size
  decreases id

  spec legs = path(timetable, labels, id)
  claim can_be_made(timetable, query.origin, query.start, legs)
  claim end_place(query.origin, legs) == labels[id].place
  claim end_time(query.start, legs) == labels[id].time
  claim ride_count(legs) == labels[id].rides

  // Walking is only left out of a label once the rest of the time could be spent on foot.
  claim walking_time(legs) == labels[id].walked
    or (labels[id].walked == 0
      and walking_time(legs) + query.deadline - labels[id].time <= query.max_walking)

  if leg_to(timetable, labels, id, labels[id]) is some((previous, leg)) {
    journey.leg_takes_time(timetable, labels[previous].time, labels[previous].rides, leg)
    path_can_be_made(timetable, query, labels, previous)
  }
}

proof fn label_is_reachable(timetable: Timetable, query: Query, labels: List<Label>, id: Size) {
  require are_linked(timetable, query, labels), id < labels.size, labels[id].time <= query.deadline

  claim can_reach(timetable, query.outing(), labels[id].place)

  path_can_be_made(timetable, query, labels, id)

  // The label's own path is the journey.
  route = Route { legs: path(timetable, labels, id) }
  prove is_journey_to(timetable, query, labels[id].place, route.legs)
}

// ## What each step of a search keeps true

// Whether this is the same round of the same search, with nothing that it had found undone.
spec fn Search.advances(self, before: Search) -> Bool {
  identical(@timetable, before.timetable)
    and @query == before.query
    and @round == before.round
    and before.labels.size <= @labels.size
    and (every id in 0..before.labels.size { @labels[id] == before.labels[id] })
    and @reached_at.has_all(before.reached_at)
    and @ready_at.has_all(before.ready_at)
    and @boarded_at.has_all(before.boarded_at)
}

// Whether this arrival has been found in time, and nothing beats it.
spec fn Search.is_best(self, place: Int, walked: Int, time: Int) -> Bool {
  time <= @query.deadline
    and @reached_at.has(place, walked, time)
    and not @reached_at.has(place, walked, time - 1)
    and not @reached_at.has(place, walked - 1, time)
}

spec fn Search.is_label(self, id: Size, place: Int, walked: Int, time: Int) -> Bool {
  id < @labels.size
    and @labels[id].place == place
    and @labels[id].walked == walked
    and @labels[id].time == time
}

// Whether an arrival is still waiting to be walked from.
spec fn Search.is_pending(self, place: Int, walked: Int, time: Int) -> Bool {
  any waiting in @to_walk.items() { @is_label(waiting.id, place, walked, time) }
}

spec fn Search.keeps_pending(self, before: Search) -> Bool {
  every place: Int, walked: Int, time: Int {
    if @is_best(place, walked, time)
        and (before.is_pending(place, walked, time) or not before.is_best(place, walked, time)) {
      @is_pending(place, walked, time)
    }
  }
}

// Whether no link gets anywhere sooner, within the limit on walking, from this arrival.
spec fn Search.is_walked(self, place: Int, walked: Int, time: Int) -> Bool {
  0 <= place < @timetable.links.size and every link in @timetable.links[place] {
    if walked + link.seconds <= @query.max_walking {
      @reached_at.has(link.to, walked + link.seconds, time + link.seconds)
    }
  }
}

// Whether `ready_at` covers all the departures that a label is in time for.
spec fn has_boarded(timetable: Timetable, ready_at: Fronts, label: Label) -> Bool {
  ready_at.has(
    label.place,
    label.walked,
    ready_time(timetable, label.place, label.time, label.rides),
  )
}

// The same for an arrival in this round.
spec fn Search.is_ready(self, place: Int, walked: Int, time: Int, ready_at: Fronts) -> Bool {
  ready_at.has(place, walked, ready_time(@timetable, place, time, @round))
}

spec fn Search.is_ready_in(self, ready_at: Fronts) -> Bool {
  every place: Int, walked: Int, time: Int {
    if @is_best(place, walked, time) { @is_ready(place, walked, time, ready_at) }
  }
}

// Whether an arrival has been walked from, and has either been boarded from or is about to be.
spec fn Search.is_done(self, place: Int, walked: Int, time: Int, frontier: [Size]) -> Bool {
  @is_walked(place, walked, time)
    and (@is_ready(place, walked, time, @ready_at)
      or any id in frontier { @is_label(id, place, walked, time) })
}

spec fn Search.is_tidy(self, frontier: [Size]) -> Bool {
  every place: Int, walked: Int, time: Int {
    if @is_best(place, walked, time) {
      @is_pending(place, walked, time) or @is_done(place, walked, time, frontier)
    }
  }
}

spec fn Search.is_walked_out(self, frontier: [Size]) -> Bool {
  every place: Int, walked: Int, time: Int {
    if @is_best(place, walked, time) { @is_done(place, walked, time, frontier) }
  }
}

// Whether each place's earliest time is either just too late, or has its label in `best`.
spec fn have_best_labels(query: Query, reached_at: Fronts, best: [Size], labels: [Label]) -> Bool {
  best.size == reached_at.unwalked.size and every place in 0..best.size {
    reached_at.has(place, 0, query.deadline + 1)
      and (not reached_at.has(place, query.max_walking, query.deadline)
        or (best[place] < labels.size
          and labels[best[place]].place == place
          and reached_at.has(place, query.max_walking, labels[best[place]].time)
          and not reached_at.has(place, query.max_walking, labels[best[place]].time - 1)))
  }
}

// Whether each departure from its place's `ready_at` to the deadline has been boarded, there or
// before, with no more walking.
spec fn are_boarded(
  timetable: Timetable,
  query: Query,
  ready_at: Fronts,
  boarded_at: Fronts,
) -> Bool {
  ready_at.unwalked.size == timetable.departures.size
    and every place in 0..timetable.departures.size {
      every departure in timetable.departures[place] {
        every walked: Int {
          if ready_at.has(place, walked, departure.time) and departure.time <= query.deadline {
            boarded_at.has(departure.run, walked, departure.halt)
          }
        }
      }
    }
}

// Whether no run gets anywhere sooner after the halt where it was boarded.
spec fn are_ridden(timetable: Timetable, boarded_at: Fronts, reached_at: Fronts) -> Bool {
  boarded_at.unwalked.size == timetable.runs.size and every number in 0..timetable.runs.size {
    every i, halt in timetable.runs[number].halts {
      every walked: Int {
        if boarded_at.has(number, walked, i - 1) {
          reached_at.has(halt.place, walked, halt.arrives)
        }
      }
    }
  }
}

// ## No journey is missed

// Whether a journey keeps to the limits on time and walking.
spec fn is_in_time(timetable: Timetable, query: Query, legs: [Leg]) -> Bool {
  can_be_made(timetable, query.origin, query.start, legs)
    and end_time(query.start, legs) <= query.deadline
    and walking_time(legs) <= query.max_walking
}

spec fn is_ready_after(timetable: Timetable, query: Query, ready_at: Fronts, legs: [Leg]) -> Bool {
  place = end_place(query.origin, legs)
  ready_at.has(
    place,
    walking_time(legs),
    ready_time(timetable, place, end_time(query.start, legs), ride_count(legs)),
  )
}

// Whether `ready_at` covers every departure that a journey of fewer than `round` rides could go on
// by.
spec fn are_ready(timetable: Timetable, query: Query, ready_at: Fronts, round: Int) -> Bool {
  every route: Route {
    legs = route.legs
    if is_in_time(timetable, query, legs) and ride_count(legs) < round {
      is_ready_after(timetable, query, ready_at, legs)
    }
  }
}

spec fn Search.has_ended_round(self) -> Bool {
  @reached_at.has(@query.origin, 0, @query.start)
    and are_ready(@timetable, @query, @ready_at, @round)
    and every place: Int, walked: Int, time: Int {
      if @is_best(place, walked, time) { @is_walked(place, walked, time) }
    }
}

// What holds of the best arrivals carries over to those that they beat.
proof fn some_best_is_as_good(search: Search, place: Int, walked: Int, time: Int) {
  require search.reached_at.has(place, walked, time) and time <= search.query.deadline
  decreases walked + time

  claim any less: Int, sooner: Int {
    less <= walked and sooner <= time and search.is_best(place, less, sooner)
  }

  if search.reached_at.has(place, walked, time - 1) {
    some_best_is_as_good(search, place, walked, time - 1)
  } else if search.reached_at.has(place, walked - 1, time) {
    some_best_is_as_good(search, place, walked - 1, time)
  }
}

proof fn ride_is_no_sooner(search: Search, number: Size, leg: Leg, walked: Int) {
  require number < search.timetable.runs.size
    and journey.is_on_run(search.timetable.runs[number], leg)

  claim leg.starts <= leg.ends
  claim if search.ready_at.has(leg.from, walked, leg.starts)
      and leg.starts <= search.query.deadline {
    search.reached_at.has(leg.to, walked, leg.ends)
  }
}

// After a round, no journey of that many rides arrives sooner. This goes by the journey's last leg.
proof fn journey_is_no_sooner(search: Search, legs: [Leg]) {
  require search.has_ended_round()
  require is_in_time(search.timetable, search.query, legs) and ride_count(legs) <= search.round
  decreases legs.size

  spec place = end_place(search.query.origin, legs)
  claim search.reached_at.has(place, walking_time(legs), end_time(search.query.start, legs))

  leg = legs.last() else return
  earlier = legs[..legs.size - 1]
  if leg.means is :foot {
    journey_is_no_sooner(search, earlier)
    some_best_is_as_good(search, leg.from, walking_time(earlier), leg.starts)
  } else if search.timetable.runs.find_where(each => journey.is_on_run(each, leg)) is some(number) {
    ride_is_no_sooner(search, number, leg, walking_time(legs))
  }
}

proof fn round_gets_ready(search: Search, ready_at: Fronts) {
  require search.has_ended_round()
    and search.is_ready_in(ready_at)
    and ready_at.has_all(search.ready_at)

  claim are_ready(search.timetable, search.query, ready_at, search.round + 1)

  prove every route: Route {
    legs = route.legs
    if is_in_time(search.timetable, search.query, legs) and ride_count(legs) <= search.round {
      is_ready_after(search.timetable, search.query, ready_at, legs)
    }
  } by {
    journey_is_no_sooner(search, route.legs)
    some_best_is_as_good(
      search,
      end_place(search.query.origin, route.legs),
      walking_time(route.legs),
      end_time(search.query.start, route.legs),
    )
  }
}

proof fn last_round_is_earliest(search: Search, arrivals: [Size]) {
  require search.has_ended_round() and search.round == search.query.max_rides
  require arrivals.size == search.best.size and every place in 0..arrivals.size {
    not search.reached_at.has(place, search.query.max_walking, arrivals[place] - 1)
  }

  claim is_earliest(search.timetable, search.query, arrivals)

  prove every route: Route {
    legs = route.legs
    if is_in_time(search.timetable, search.query, legs) and ride_count(legs) <= search.round {
      place = end_place(search.query.origin, legs)
      0 <= place < arrivals.size and arrivals[place] <= end_time(search.query.start, legs)
    }
  } by {
    journey_is_no_sooner(search, route.legs)
  }
}
