// Why the search is right. Nothing here is built into the program.
part of search

// ## Every label stands for a journey

// Returns the leg that leads to a label, given the labels before it.
spec fn leg_to(timetable: Timetable, labels: [Label], count: Int, to: Label) -> (Size, Leg)? {
  match to.step {
    :walk(id) if id < count <= labels.size => {
      (
        id,
        Leg {
          from: labels[id].place,
          to: to.place,
          starts: labels[id].time,
          ends: to.time,
          means: :foot,
        },
      )
    }
    :ride(id, run_number, starts)
        if id < count <= labels.size and run_number < timetable.runs.size => {
      means = Means.vehicle(timetable.runs[run_number].line, timetable.runs[run_number].name)
      (id, Leg { from: labels[id].place, to: to.place, starts, ends: to.time, means })
    }
    else => none
  }
}

// Whether a label is the start, or can be reached in one leg from one of the first `count` labels.
spec fn follows(
  timetable: Timetable,
  query: Query,
  labels: [Label],
  count: Int,
  to: Label,
) -> Bool {
  if to.rides > query.max_rides { return false }
  if to.step is :start {
    return to.place == query.origin and to.time == query.start and to.rides == 0
  }

  (id, leg) = leg_to(timetable, labels, count, to) else return false
  can_take(timetable, labels[id].time, labels[id].rides, leg)
    and to.rides == labels[id].rides + (if leg.means is :foot { 0 } else { 1 })
}

spec fn are_linked(timetable: Timetable, query: Query, labels: [Label]) -> Bool {
  every id in 0..labels.size { follows(timetable, query, labels, id, labels[id]) }
}

// Whether each place is either just too late, or has a label for its arrival.
spec fn are_labeled(query: Query, arrivals: [Int], best: [Size], labels: [Label]) -> Bool {
  best.size == arrivals.size and every place in 0..arrivals.size {
    if arrivals[place] <= query.deadline {
      best[place] < labels.size
        and labels[best[place]].place == place
        and labels[best[place]].time == arrivals[place]
    } else {
      arrivals[place] == query.deadline + 1
    }
  }
}

spec fn can_catch(timetable: Timetable, from: Label, departure: Departure) -> Bool {
  is_departure(timetable.runs, from.place, departure)
    and ready_time(timetable, from.place, from.time, from.rides) <= departure.time
}

spec fn path(timetable: Timetable, labels: [Label], id: Size) -> [Leg] {
  decreases id

  if id >= labels.size { return [] }
  (previous, leg) = leg_to(timetable, labels, id, labels[id]) else return []
  path(timetable, labels, previous) + [leg]
}

proof fn path_can_be_made(timetable: Timetable, query: Query, labels: [Label], id: Size) {
  require are_linked(timetable, query, labels), id < labels.size
  decreases id

  spec legs = path(timetable, labels, id)
  claim can_be_made(timetable, query.origin, query.start, legs)
  claim end_place(query.origin, legs) == labels[id].place
  claim end_time(query.start, legs) == labels[id].time
  claim ride_count(legs) == labels[id].rides

  if leg_to(timetable, labels, id, labels[id]) is some((previous, _)) {
    path_can_be_made(timetable, query, labels, previous)
  }
}

spec fn Search.has(self, place: Int) -> Bool {
  0 <= place < @arrivals.size and @arrivals[place] <= @query.deadline
}

// Whether this is the same round of the same search, with nothing that it had found undone.
spec fn Search.advances(self, before: Search) -> Bool {
  identical(@timetable, before.timetable)
    and @query == before.query
    and @round == before.round
    and before.labels.size <= @labels.size
    and (every id in 0..before.labels.size { @labels[id] == before.labels[id] })
    and @arrivals.size == before.arrivals.size
    and every place in 0..@arrivals.size { @arrivals[place] <= before.arrivals[place] }
}
