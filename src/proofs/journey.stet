// Why a timetable has the same journeys as the items that it was made from. Nothing here is built
// into the program.
part of journey

pub spec fn name_of(timetable: Timetable, place: Int) -> Name {
  if 0 <= place < timetable.places.size { timetable.places[place].name } else { "nowhere" }
}

// ## A timetable's journey can be followed on the items

// Returns the steps for someone who got to where a leg begins at `time`, after that many rides.
spec fn steps_for(timetable: Timetable, time: Time, rides: Int, leg: Leg) -> [Step] {
  (from, to) = (name_of(timetable, leg.from), name_of(timetable, leg.to))
  :vehicle(line, trip) =
    leg.means else return [Step { starts: leg.starts, ends: leg.ends, from, action: :walk(to) }]
  ready: Time = ready_time(timetable, leg.from, time, rides).clamp(0, words.last_time)
  transfer: [Step] = if rides > 0 {
    [Step { starts: time, ends: ready, from, action: :transfer }]
  } else {
    []
  }

  wait: [Step] = if ready < leg.starts {
    [Step { starts: ready, ends: leg.starts, from, action: :wait }]
  } else {
    []
  }

  transfer
    + wait
    + [Step { starts: leg.starts, ends: leg.ends, from, action: :ride(to, line, trip) }]
}

pub spec fn steps_of(timetable: Timetable, start: Time, legs: [Leg]) -> [Step] {
  decreases legs.size

  leg = legs.last() else return []
  earlier = legs[..legs.size - 1]
  steps_of(timetable, start, earlier)
    + steps_for(timetable, earlier.last()?.ends else start, ride_count(earlier), leg)
}

proof fn ride_is_on_trip(
  timetable: Timetable,
  items: [Item],
  first: Int,
  last: Int,
  leg: Leg,
  step: Step,
) {
  require timetable.is_of(items, first, last) and any run in timetable.runs { is_on_run(run, leg) }
  require leg.means is :vehicle(line, trip)
    and step == Step {
      starts: leg.starts,
      ends: leg.ends,
      from: name_of(timetable, leg.from),
      action: :ride(name_of(timetable, leg.to), line, trip),
    }

  claim travel.has_ride(items, step) and leg.starts <= leg.ends
  claim leg.from < timetable.places.size
    and leg.to < timetable.places.size
    and timetable.places[leg.from].kind is :stop(_)

  prove network.has_stop(items, step.from)
  prove any place in timetable.places { place.name == step.from and place.kind is :stop(_) }
}

pub spec fn traveler_after(timetable: Timetable, origin: Int, start: Int, legs: [Leg]) -> Traveler {
  Traveler {
    place: name_of(timetable, end_place(origin, legs)),
    time: end_time(start, legs),
    rides: ride_count(legs),
    walked: walking_time(legs),
    may_board: ride_count(legs) == 0,
  }
}

proof fn one_more_step(items: [Item], origin: Name, start: Int, steps: [Step], step: Step) {
  claim if follow(items, origin, start, steps) is some(before) {
    follow(items, origin, start, steps + [step]) == take_step(items, before, step)
  }
}

proof fn leg_can_be_followed(
  timetable: Timetable,
  items: [Item],
  first: Int,
  last: Int,
  origin: Name,
  start: Int,
  steps: [Step],
  time: Time,
  rides: Int,
  walked: Int,
  leg: Leg,
) {
  require timetable.is_of(items, first, last)
    and can_take(timetable, time, rides, leg)
    and rides >= 0
  require follow(items, origin, start, steps)
    == Traveler { place: name_of(timetable, leg.from), time, rides, walked, may_board: rides == 0 }

  spec rides_after = rides + (if leg.means is :foot { 0 } else { 1 })
  claim follow(items, origin, start, steps + steps_for(timetable, time, rides, leg)) == Traveler {
    place: name_of(timetable, leg.to),
    time: leg.ends,
    rides: rides_after,
    walked: walked + seconds_on_foot(leg),
    may_board: rides_after == 0,
  }

  added = steps_for(timetable, time, rides, leg)
  if leg.means is not :foot {
    ride_is_on_trip(timetable, items, first, last, leg, added[added.size - 1])
  }

  one_more_step(items, origin, start, steps, added[0])
  if added.size > 1 {
    one_more_step(items, origin, start, steps + [added[0]], added[1])
  }

  if added.size > 2 {
    one_more_step(items, origin, start, steps + [added[0]] + [added[1]], added[2])
  }
}

pub proof fn steps_can_be_followed(
  timetable: Timetable,
  items: [Item],
  first: Int,
  last: Int,
  origin: Int,
  start: Time,
  legs: [Leg],
) {
  require timetable.is_of(items, first, last) and can_be_made(timetable, origin, start, legs)
  decreases legs.size

  claim follow(items, name_of(timetable, origin), start, steps_of(timetable, start, legs))
    == traveler_after(timetable, origin, start, legs)

  leg = legs.last() else return
  earlier = legs[..legs.size - 1]
  steps_can_be_followed(timetable, items, first, last, origin, start, earlier)
  leg_can_be_followed(
    timetable,
    items,
    first,
    last,
    name_of(timetable, origin),
    start,
    steps_of(timetable, start, earlier),
    earlier.last()?.ends else start,
    ride_count(earlier),
    walking_time(earlier),
    leg,
  )
}

// ## The timetable leaves no journey out

spec fn number_of(timetable: Timetable, name: Name) -> Size {
  timetable.places.find_where(place => place.name == name) else 0
}

// Returns the leg for a walk or a ride, for someone who is ready for it at `time`. A walk starts at
// once, so the legs may be ahead of the steps.
spec fn leg_for(timetable: Timetable, time: Time, step: Step) -> Leg? {
  from = number_of(timetable, step.from)
  match step.action {
    :walk(to) => {
      ends: Time = (time + step.ends - step.starts).clamp(0, words.last_time)
      Leg { from, to: number_of(timetable, to), starts: time, ends, means: :foot }
    }
    :ride(to, line, trip) => {
      Leg {
        from,
        to: number_of(timetable, to),
        starts: step.starts,
        ends: step.ends,
        means: :vehicle(line, trip),
      }
    }
    :transfer | :wait => none
  }
}

spec fn with_step(timetable: Timetable, start: Time, legs: [Leg], step: Step) -> [Leg] {
  if leg_for(timetable, legs.last()?.ends else start, step) is some(leg) {
    legs + [leg]
  } else {
    legs
  }
}

spec fn legs_of(timetable: Timetable, start: Time, steps: [Step]) -> [Leg] {
  decreases steps.size

  step = steps.last() else return []
  with_step(timetable, start, legs_of(timetable, start, steps[..steps.size - 1]), step)
}

// Whether these legs can be made, and leave someone as well placed as this traveler.
spec fn keeps_up(
  timetable: Timetable,
  origin: Int,
  start: Int,
  legs: [Leg],
  traveler: Traveler,
) -> Bool {
  (place, time) = (end_place(origin, legs), end_time(start, legs))
  can_be_made(timetable, origin, start, legs)
    and is_named(timetable.places, place, traveler.place)
    and ride_count(legs) == traveler.rides
    and walking_time(legs) == traveler.walked
    and start <= time <= traveler.time
    and (not traveler.may_board
      or ready_time(timetable, place, time, traveler.rides) <= traveler.time)
}

proof fn ride_is_on_run(
  timetable: Timetable,
  items: [Item],
  first: Int,
  last: Int,
  time: Time,
  step: Step,
) {
  require timetable.is_of(items, first, last) and travel.has_ride(items, step)
  require first <= step.starts and step.ends <= last

  claim leg_for(timetable, time, step) is some(leg)
    and any run in timetable.runs { is_on_run(run, leg) }
  claim step.action is :ride(to, _, _) and is_named(timetable.places, number_of(timetable, to), to)

  leg = leg_for(timetable, time, step) else return
  some(:trip(trip)) =
    items.first_where(item => item is :trip(it) and travel.is_on_trip(it, step)) else return

  // The ride is inside the window, so its trip wasn't left out.
  prove is_under_way(trip, first, last)
  run = timetable.runs.first_where(it => is_run_of(timetable.places, it, trip)) else return
  prove is_on_run(run, leg)
}

proof fn leg_keeps_up(
  timetable: Timetable,
  items: [Item],
  first: Int,
  last: Int,
  origin: Int,
  start: Time,
  legs: [Leg],
  before: Traveler,
  step: Step,
) {
  require timetable.is_of(items, first, last) and first <= start and step.ends <= last
  require keeps_up(timetable, origin, start, legs, before)

  claim if take_step(items, before, step) is some(after) {
    keeps_up(timetable, origin, start, with_step(timetable, start, legs, step), after)
  }

  if take_step(items, before, step) is none { return }
  prove number_of(timetable, step.from) == end_place(origin, legs)
  if step.action is :ride(_, _, _) {
    ride_is_on_run(timetable, items, first, last, legs.last()?.ends else start, step)
  }
}

proof fn legs_keep_up(
  timetable: Timetable,
  items: [Item],
  first: Int,
  last: Int,
  origin: Size,
  start: Time,
  steps: [Step],
) {
  require timetable.is_of(items, first, last) and origin < timetable.places.size and first <= start
  decreases steps.size

  claim if follow(items, name_of(timetable, origin), start, steps) is some(end)
      and end.time <= last {
    keeps_up(timetable, origin, start, legs_of(timetable, start, steps), end)
  }

  step = steps.last() else return
  earlier = steps[..steps.size - 1]
  legs_keep_up(timetable, items, first, last, origin, start, earlier)
  before = follow(items, name_of(timetable, origin), start, earlier) else return
  if before.time <= step.ends <= last {
    leg_keeps_up(
      timetable,
      items,
      first,
      last,
      origin,
      start,
      legs_of(timetable, start, earlier),
      before,
      step,
    )
  }
}

// **Within its window, a timetable reaches just the places that its items do.**
pub proof fn reaches_the_same(
  timetable: Timetable,
  items: [Item],
  first: Int,
  last: Int,
  outing: Outing,
  place: Size,
) {
  require timetable.is_of(items, first, last) and first <= outing.start and outing.deadline <= last
  require 0 <= outing.start <= words.last_time
  require 0 <= outing.origin < timetable.places.size and place < timetable.places.size

  spec errand = Errand {
    from: name_of(timetable, outing.origin),
    to: name_of(timetable, place),
    start: outing.start,
    deadline: outing.deadline,
    max_rides: outing.max_rides,
    max_walking: outing.max_walking,
  }

  claim can_reach(timetable, outing, place) == can_be_done(items, errand)

  Outing { origin, start, deadline, max_rides, max_walking } = outing
  prove every plan: Plan {
    if does_errand(items, errand, plan.steps) { can_reach(timetable, outing, place) }
  } by {
    legs_keep_up(timetable, items, first, last, origin, start, plan.steps)

    // The plan's walks and rides are the journey.
    route = Route { legs: legs_of(timetable, start, plan.steps) }
    prove can_be_made(timetable, origin, start, route.legs)
      and end_place(origin, route.legs) == place
  }

  prove every route: Route {
    if can_be_made(timetable, origin, start, route.legs)
        and end_place(origin, route.legs) == place
        and end_time(start, route.legs) <= deadline
        and ride_count(route.legs) <= max_rides
        and walking_time(route.legs) <= max_walking {
      can_be_done(items, errand)
    }
  } by {
    steps_can_be_followed(timetable, items, first, last, origin, start, route.legs)

    // The steps that a planner would be shown are the plan.
    plan = Plan { steps: steps_of(timetable, start, route.legs) }
    prove does_errand(items, errand, plan.steps)
  }
}
