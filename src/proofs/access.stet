// What access means, and what follows from that. Nothing here is built into the program.
part of access

// ## What a study asks for

pub spec fn Study.exact_departure_count(self) -> Int { (@last - @first) / @step + 1 }

pub spec fn Study.has_timetable(self, items: [Item], timetable: Timetable) -> Bool {
  timetable.is_of(items, @first, @last + @budget)
}

pub spec fn Study.outing(self, origin: Int, start: Int) -> Outing {
  Outing { origin, start, deadline: start + @budget, max_rides: @rides, max_walking: @walking }
}

pub spec fn Study.errand(self, from: Name, to: Name, start: Int) -> Errand {
  Errand { from, to, start, deadline: start + @budget, max_rides: @rides, max_walking: @walking }
}

// ## What access means
// These say it in terms of the rules of travel, with no search.

pub spec fn jobs_of(timetable: Timetable, place: Int) -> Int {
  if 0 <= place < timetable.places.size and timetable.places[place].kind is :neighborhood(_, jobs) {
    jobs
  } else {
    0
  }
}

pub spec fn counted_jobs(timetable: Timetable, outing: Outing, place: Int) -> Int {
  if can_reach(timetable, outing, place) { jobs_of(timetable, place) } else { 0 }
}

pub spec fn jobs_within(timetable: Timetable, outing: Outing) -> Int {
  range_list(0, timetable.places.size).sum(place => counted_jobs(timetable, outing, place))
}

// Returns the total over a study's first `count` departure times.
pub spec fn exact_total(timetable: Timetable, study: Study, origin: Int, count: Int) -> Int {
  if count <= 0 { return 0 }
  start = study.first + (count - 1) * study.step
  exact_total(timetable, study, origin, count - 1)
    + jobs_within(timetable, study.outing(origin, start))
}

// The same in terms of a network's items, with no timetable either. Each neighborhood is one term
// of the sum, and counts if there are steps that lead to it.
pub spec fn access_of(items: [Item], study: Study, from: Name, count: Int) -> Int {
  if count <= 0 { return 0 }
  start = study.first + (count - 1) * study.step
  access_of(items, study, from, count - 1)
    + places_in(items).sum(place => jobs_counted(items, study, from, start, place))
}

pub spec fn jobs_counted(items: [Item], study: Study, from: Name, start: Int, to: Place) -> Int {
  if to.kind is :neighborhood(_, jobs) and can_be_done(items, study.errand(from, to.name, start)) {
    jobs
  } else {
    0
  }
}

// ## The timetable's access is the network's

// **Jobs count once,** in the network that the planner wrote.
pub proof fn total_is_the_networks(
  timetable: Timetable,
  items: [Item],
  study: Study,
  origin: Size,
  count: Int,
) {
  require study.has_timetable(items, timetable) and origin < timetable.places.size
  require count <= study.exact_departure_count()
  decreases count

  claim exact_total(timetable, study, origin, count)
    == access_of(items, study, timetable.places[origin].name, count)

  if count <= 0 { return }
  total_is_the_networks(timetable, items, study, origin, count - 1)
  jobs_are_the_networks(timetable, items, study, origin, study.first + (count - 1) * study.step)
}

proof fn jobs_are_the_networks(
  timetable: Timetable,
  items: [Item],
  study: Study,
  origin: Size,
  start: Time,
) {
  require study.has_timetable(items, timetable) and origin < timetable.places.size
  require study.first <= start <= study.last

  spec from = timetable.places[origin].name
  claim jobs_within(timetable, study.outing(origin, start))
    == timetable.places.sum(place => jobs_counted(items, study, from, start, place))

  prove every place in 0..timetable.places.size {
    counted_jobs(timetable, study.outing(origin, start), place)
      == jobs_counted(items, study, from, start, timetable.places[place])
  } by {
    journey.reaches_the_same(
      timetable,
      items,
      study.first,
      study.last + study.budget,
      study.outing(origin, start),
      place,
    )
  }
}

// ## A long limit on walking

// **A limit on walking** that's at least the time allowed gives the same access as no limit, over
// the whole study or any part of it.
pub proof fn a_long_limit_is_no_limit(
  timetable: Timetable,
  study: Study,
  origin: Size,
  first: Size,
  end: Size,
) {
  require study.walking >= study.budget, first <= end

  spec unlimited = Study { ..study, walking: no_walking_limit }
  claim if subtotal(timetable, study, origin, first, end) returns jobs {
    if subtotal(timetable, unlimited, origin, first, end) returns all_jobs { jobs == all_jobs }
  }

  // A subtotal is the difference between these two totals.
  totals_agree(timetable, study, origin, first)
  totals_agree(timetable, study, origin, end)
}

proof fn totals_agree(timetable: Timetable, study: Study, origin: Int, count: Int) {
  require study.walking >= study.budget
  decreases count

  claim exact_total(timetable, study, origin, count)
    == exact_total(timetable, Study { ..study, walking: no_walking_limit }, origin, count)

  if count <= 0 { return }
  totals_agree(timetable, study, origin, count - 1)
  start = study.first + (count - 1) * study.step
  jobs_agree(timetable, study.outing(origin, start), no_walking_limit)
}

// The two limits may be of any size, so `no_walking_limit` does leave no journey out.
proof fn jobs_agree(timetable: Timetable, outing: Outing, other_limit: Int) {
  require min(outing.max_walking, other_limit) >= outing.deadline - outing.start

  claim jobs_within(timetable, outing)
    == jobs_within(timetable, Outing { ..outing, max_walking: other_limit })

  Outing { origin, start, .. } = outing
  prove every route: Route {
    legs = route.legs
    if can_be_made(timetable, origin, start, legs) {
      journey.walking_time(legs) <= journey.end_time(start, legs) - start
    }
  } by {
    journey.walking_takes_time(timetable, origin, start, route.legs)
  }
}

// ## Adding trips

// **Adding trips.** Nobody's access is reduced, over any study or any part of one.
pub proof fn more_trips_never_hurt(
  before: Timetable,
  after: Timetable,
  study: Study,
  origin: Size,
  first: Size,
  end: Size,
) {
  require only_adds_runs(before, after), origin < before.places.size, first <= end

  claim if subtotal(before, study, origin, first, end) returns jobs_before {
    if subtotal(after, study, origin, first, end) returns jobs_after { jobs_before <= jobs_after }
  }

  total_never_falls(before, after, study, origin, first, end)
}

pub proof fn total_never_falls(
  before: Timetable,
  after: Timetable,
  study: Study,
  origin: Int,
  first: Int,
  end: Int,
) {
  require only_adds_runs(before, after), first <= end
  decreases end - first

  claim exact_total(before, study, origin, end) - exact_total(before, study, origin, first)
    <= exact_total(after, study, origin, end) - exact_total(after, study, origin, first)

  if end == first { return }
  total_never_falls(before, after, study, origin, first, end - 1)
  jobs_never_fall(before, after, study.outing(origin, study.first + (end - 1) * study.step))
}

proof fn jobs_never_fall(before: Timetable, after: Timetable, outing: Outing) {
  require only_adds_runs(before, after)

  claim jobs_within(before, outing) <= jobs_within(after, outing)

  Outing { origin, start, .. } = outing
  prove every route: Route {
    legs = route.legs
    if can_be_made(before, origin, start, legs) { can_be_made(after, origin, start, legs) }
  } by {
    journey.can_still_be_made(before, after, origin, start, route.legs)
  }
}
