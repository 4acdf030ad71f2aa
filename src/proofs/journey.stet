// Why a journey on a timetable is one on the items that it was made from. Nothing here is built
// into the program.
part of journey

pub spec fn name_of(timetable: Timetable, place: Int) -> Name {
  if 0 <= place < timetable.places.size { timetable.places[place].name } else { "nowhere" }
}

// Returns the steps for someone who got to where a leg begins at `time`, after that many rides.
spec fn steps_for(timetable: Timetable, time: Time, rides: Int, leg: Leg) -> [Step] {
  (from, to) = (name_of(timetable, leg.from), name_of(timetable, leg.to))
  :vehicle(line, trip) =
    leg.means else return [Step { starts: leg.starts, ends: leg.ends, from, action: :walk(to) }]
  ready: Time = ready_time(timetable, leg.from, time, rides).clamp(0, words.last_time)
  transfer: [Step] = if rides > 0 {
    [Step { starts: time, ends: ready, from, action: :transfer }]
  } else {
    []
  }

  wait: [Step] = if ready < leg.starts {
    [Step { starts: ready, ends: leg.starts, from, action: :wait }]
  } else {
    []
  }

  transfer
    + wait
    + [Step { starts: leg.starts, ends: leg.ends, from, action: :ride(to, line, trip) }]
}

pub spec fn steps_of(timetable: Timetable, start: Time, legs: [Leg]) -> [Step] {
  decreases legs.size

  leg = legs.last() else return []
  earlier = legs[..legs.size - 1]
  steps_of(timetable, start, earlier)
    + steps_for(timetable, earlier.last()?.ends else start, ride_count(earlier), leg)
}

proof fn ride_is_on_trip(
  timetable: Timetable,
  items: [Item],
  first: Int,
  last: Int,
  leg: Leg,
  step: Step,
) {
  require timetable.is_of(items, first, last) and any run in timetable.runs { is_on_run(run, leg) }
  require leg.means is :vehicle(line, trip)
    and step == Step {
      starts: leg.starts,
      ends: leg.ends,
      from: name_of(timetable, leg.from),
      action: :ride(name_of(timetable, leg.to), line, trip),
    }

  claim travel.has_ride(items, step) and leg.starts <= leg.ends
  claim leg.from < timetable.places.size
    and leg.to < timetable.places.size
    and timetable.places[leg.from].kind is :stop(_)

  prove network.has_stop(items, step.from)
  prove any place in timetable.places { place.name == step.from and place.kind is :stop(_) }
}

pub spec fn traveler_after(timetable: Timetable, origin: Int, start: Int, legs: [Leg]) -> Traveler {
  Traveler {
    place: name_of(timetable, end_place(origin, legs)),
    time: end_time(start, legs),
    rides: ride_count(legs),
    may_board: ride_count(legs) == 0,
  }
}

proof fn one_more_step(items: [Item], origin: Name, start: Int, steps: [Step], step: Step) {
  claim if follow(items, origin, start, steps) is some(before) {
    follow(items, origin, start, steps + [step]) == take_step(items, before, step)
  }
}

proof fn leg_can_be_followed(
  timetable: Timetable,
  items: [Item],
  first: Int,
  last: Int,
  origin: Name,
  start: Int,
  steps: [Step],
  time: Time,
  rides: Int,
  leg: Leg,
) {
  require timetable.is_of(items, first, last)
    and can_take(timetable, time, rides, leg)
    and rides >= 0
  require follow(items, origin, start, steps)
    == Traveler { place: name_of(timetable, leg.from), time, rides, may_board: rides == 0 }

  spec rides_after = rides + (if leg.means is :foot { 0 } else { 1 })
  claim follow(items, origin, start, steps + steps_for(timetable, time, rides, leg)) == Traveler {
    place: name_of(timetable, leg.to),
    time: leg.ends,
    rides: rides_after,
    may_board: rides_after == 0,
  }

  added = steps_for(timetable, time, rides, leg)
  if leg.means is not :foot {
    ride_is_on_trip(timetable, items, first, last, leg, added[added.size - 1])
  }

  one_more_step(items, origin, start, steps, added[0])
  if added.size > 1 {
    one_more_step(items, origin, start, steps + [added[0]], added[1])
  }

  if added.size > 2 {
    one_more_step(items, origin, start, steps + [added[0]] + [added[1]], added[2])
  }
}

pub proof fn steps_can_be_followed(
  timetable: Timetable,
  items: [Item],
  first: Int,
  last: Int,
  origin: Int,
  start: Time,
  legs: [Leg],
) {
  require timetable.is_of(items, first, last) and can_be_made(timetable, origin, start, legs)
  decreases legs.size

  claim follow(items, name_of(timetable, origin), start, steps_of(timetable, start, legs))
    == traveler_after(timetable, origin, start, legs)

  leg = legs.last() else return
  earlier = legs[..legs.size - 1]
  steps_can_be_followed(timetable, items, first, last, origin, start, earlier)
  leg_can_be_followed(
    timetable,
    items,
    first,
    last,
    name_of(timetable, origin),
    start,
    steps_of(timetable, start, earlier),
    earlier.last()?.ends else start,
    ride_count(earlier),
    leg,
  )
}
