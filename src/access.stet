// Measures access, which is how many jobs a neighborhood's residents can reach.
import ./journey { can_be_made, can_reach, only_adds_runs, Route }
import ./network { Count, Item, Place, Seconds }
import ./rejection { Rejection }
import ./search { Query, Reach }
import ./timetable { places_in, Timetable }
import ./travel { can_be_done, Errand }
import ./words { Name, Time }

const max_departures = 180
const max_rides = 20
const no_walking_limit = network.max_seconds  // No journey may take longer.

const study_form = "FROM time TO time EVERY seconds WITHIN seconds RIDES n [WALKING seconds]"

// The journeys that count. They leave at `first`, and again every `step` seconds as far as `last`.
// They take `budget` seconds at most, board `rides` vehicles at most, and walk for `walking`
// seconds at most.
pub data Study {
  first: Time,
  last: Time,
  step: Seconds,
  budget: Seconds,
  rides: Size,
  walking: Seconds = no_walking_limit,
} where first <= last and step > 0 and last + budget <= words.last_time

pub fn parse_study(line: [Str]) -> Study {
  ["FROM", from, "TO", to, "EVERY", every_word, "WITHIN", within, "RIDES", ride_word, ..] =
    line else fail Rejection(:bad, "a study is {study_form}")
  walking = match line[10..] {
    [] => no_walking_limit
    ["WALKING", seconds] => words.number(seconds, "WALKING", 0, network.max_seconds)
    else => fail Rejection(:bad, "a study is {study_form}")
  }

  first = words.time(from)
  last = words.time(to)
  step = words.number(every_word, "EVERY", 1, network.max_seconds)
  budget = words.number(within, "WITHIN", 0, network.max_seconds)
  rides = words.number(ride_word, "RIDES", 0, max_rides)
  if last < first { fail Rejection(:bad, "TO can't be before FROM") }
  if last + budget > words.last_time { fail Rejection(:bad, "journeys have to end before 48:00") }

  study = Study { first, last, step, budget, rides, walking }
  if study.departure_count() > max_departures {
    fail Rejection(:full, "a study may have {max_departures} departure times")
  }

  study
}

pub fn Study.departure_count(self) -> Size { (@last - @first) / @step + 1 }

pub fn Study.start(self, number: Size) -> Time { @first + number * @step }

pub fn Study.query(self, origin: Size, start: Time) -> Query {
  Query { origin, start, deadline: start + @budget, max_rides: @rides, max_walking: @walking }
}

// Returns a timetable of all that the study's journeys could use.
pub fn Study.timetable(self, items: [Item]) -> Timetable {
  claim if succeeds and items.all_distinct(item => item.key()) { @has_timetable(items, result) }

  Timetable(items, @first, @last + @budget)
}

pub spec fn Study.has_timetable(self, items: [Item], timetable: Timetable) -> Bool {
  timetable.is_of(items, @first, @last + @budget)
}

pub spec fn Study.errand(self, from: Name, to: Name, start: Int) -> Errand {
  Errand { from, to, start, deadline: start + @budget, max_rides: @rides, max_walking: @walking }
}

pub fn jobs_at(timetable: Timetable, place: Size) -> Count {
  if timetable.places[place].kind is :neighborhood(_, jobs) { jobs } else { 0 }
}

// This goes through the places and not the arrivals, so a place that many routes reach counts once.
fn jobs_reached(reach: Reach) -> Int {
  spec query = reach.query
  claim result == jobs_within(
    reach.timetable, query.origin, query.start, query.deadline, query.max_rides, query.max_walking,
  )

  // Nobody reaches more jobs than the region has.
  claim 0
    <= result
    <= range_list(0, reach.timetable.places.size).sum(place => jobs_of(reach.timetable, place))

  var jobs = 0
  for place in 0..reach.timetable.places.size {
    if reach.has(place) { jobs += jobs_at(reach.timetable, place) }
  }

  jobs
}

// Adds up the jobs that are reached at each departure time. Planners are shown the mean, but the
// total is exact, so it's what is compared.
pub fn total(timetable: Timetable, study: Study, origin: Size) -> Int {
  // **Jobs count once.** At each departure time, a place's jobs count if any journey reaches it.
  claim result == exact_total(timetable, study, origin, (study.last - study.first) / study.step + 1)

  subtotal(timetable, study, origin, 0, study.departure_count())
}

// The same for the departure times that are numbered from `first`, and before `end`.
pub fn subtotal(timetable: Timetable, study: Study, origin: Size, first: Size, end: Size) -> Int {
  require first <= end
  claim result
    == exact_total(timetable, study, origin, end) - exact_total(timetable, study, origin, first)

  var jobs = 0
  for number in first..end {
    jobs += jobs_reached(search.run(timetable, study.query(origin, study.start(number))))
  }

  jobs
}

// Writes a total as a mean with two decimals. No study has enough departures to round one job to 0.
pub fn Study.mean_text(self, jobs: Int) -> Text {
  count = @departure_count()
  hundredths = (200 * jobs.abs() + count) / (2 * count)
  "{if jobs < 0 { "-" } else { "" }}{hundredths / 100}.{(hundredths % 100).zero_pad(2)}"
}

// ## What access means
// These say it in terms of the rules of travel, with no search.

pub spec fn jobs_of(timetable: Timetable, place: Int) -> Int {
  if 0 <= place < timetable.places.size and timetable.places[place].kind is :neighborhood(_, jobs) {
    jobs
  } else {
    0
  }
}

pub spec fn counted_jobs(
  timetable: Timetable,
  origin: Int,
  start: Int,
  deadline: Int,
  rides: Int,
  walking: Int,
  place: Int,
) -> Int {
  if can_reach(timetable, origin, start, deadline, rides, walking, place) {
    jobs_of(timetable, place)
  } else {
    0
  }
}

pub spec fn jobs_within(
  timetable: Timetable,
  origin: Int,
  start: Int,
  deadline: Int,
  rides: Int,
  walking: Int,
) -> Int {
  range_list(0, timetable.places.size)
    .sum(place => counted_jobs(timetable, origin, start, deadline, rides, walking, place))
}

// Returns the total over a study's first `count` departure times.
pub spec fn exact_total(timetable: Timetable, study: Study, origin: Int, count: Int) -> Int {
  if count <= 0 { return 0 }
  start = study.first + (count - 1) * study.step
  exact_total(timetable, study, origin, count - 1)
    + jobs_within(timetable, origin, start, start + study.budget, study.rides, study.walking)
}

// The same in terms of a network's items, with no timetable either. Each neighborhood is one term
// of the sum, and counts if there are steps that lead to it.
pub spec fn access_of(items: [Item], study: Study, from: Name, count: Int) -> Int {
  if count <= 0 { return 0 }
  start = study.first + (count - 1) * study.step
  access_of(items, study, from, count - 1)
    + places_in(items).sum(place => jobs_counted(items, study, from, start, place))
}

pub spec fn jobs_counted(items: [Item], study: Study, from: Name, start: Int, to: Place) -> Int {
  if to.kind is :neighborhood(_, jobs) and can_be_done(items, study.errand(from, to.name, start)) {
    jobs
  } else {
    0
  }
}

// **Jobs count once,** in the network that the planner wrote.
pub proof fn total_is_the_networks(
  timetable: Timetable,
  items: [Item],
  study: Study,
  origin: Size,
  count: Int,
) {
  require study.has_timetable(items, timetable) and origin < timetable.places.size
  require count <= (study.last - study.first) / study.step + 1
  decreases count

  claim exact_total(timetable, study, origin, count)
    == access_of(items, study, timetable.places[origin].name, count)

  if count <= 0 { return }
  total_is_the_networks(timetable, items, study, origin, count - 1)
  jobs_are_the_networks(timetable, items, study, origin, study.first + (count - 1) * study.step)
}

proof fn jobs_are_the_networks(
  timetable: Timetable,
  items: [Item],
  study: Study,
  origin: Size,
  start: Time,
) {
  require study.has_timetable(items, timetable) and origin < timetable.places.size
  require study.first <= start <= study.last

  spec from = timetable.places[origin].name
  claim jobs_within(timetable, origin, start, start + study.budget, study.rides, study.walking)
    == timetable.places.sum(place => jobs_counted(items, study, from, start, place))

  prove every place in 0..timetable.places.size {
    counted_jobs(timetable, origin, start, start + study.budget, study.rides, study.walking, place)
      == jobs_counted(items, study, from, start, timetable.places[place])
  } by {
    journey.reaches_the_same(
      timetable,
      items,
      study.first,
      study.last + study.budget,
      origin,
      start,
      start + study.budget,
      study.rides,
      study.walking,
      place,
    )
  }
}

// **A limit on walking** that's at least the time allowed gives the same access as no limit.
pub proof fn a_long_limit_is_no_limit(timetable: Timetable, study: Study, origin: Size) {
  require study.walking >= study.budget

  spec unlimited = Study { ..study, walking: no_walking_limit }
  claim if total(timetable, study, origin) returns jobs {
    if total(timetable, unlimited, origin) returns all_jobs { jobs == all_jobs }
  }

  totals_agree(timetable, study, origin, (study.last - study.first) / study.step + 1)
}

proof fn totals_agree(timetable: Timetable, study: Study, origin: Int, count: Int) {
  require study.walking >= study.budget
  decreases count

  claim exact_total(timetable, study, origin, count)
    == exact_total(timetable, Study { ..study, walking: no_walking_limit }, origin, count)

  if count <= 0 { return }
  totals_agree(timetable, study, origin, count - 1)
  start = study.first + (count - 1) * study.step
  jobs_agree(
    timetable,
    origin,
    start,
    start + study.budget,
    study.rides,
    study.walking,
    no_walking_limit,
  )
}

// The two limits may be of any size, so `no_walking_limit` does leave no journey out.
proof fn jobs_agree(
  timetable: Timetable,
  origin: Int,
  start: Int,
  deadline: Int,
  rides: Int,
  one_limit: Int,
  other_limit: Int,
) {
  require one_limit >= deadline - start, other_limit >= deadline - start

  claim jobs_within(timetable, origin, start, deadline, rides, one_limit)
    == jobs_within(timetable, origin, start, deadline, rides, other_limit)

  prove every route: Route {
    legs = route.legs
    if can_be_made(timetable, origin, start, legs) {
      journey.walking_time(legs) <= journey.end_time(start, legs) - start
    }
  } by {
    journey.walking_takes_time(timetable, origin, start, route.legs)
  }
}

// **Adding trips.** Nobody's access is reduced, whatever the study.
pub proof fn more_trips_never_hurt(
  before: Timetable,
  after: Timetable,
  study: Study,
  origin: Size,
) {
  require only_adds_runs(before, after), origin < before.places.size

  claim if total(before, study, origin) returns jobs_before {
    if total(after, study, origin) returns jobs_after { jobs_before <= jobs_after }
  }

  total_never_falls(before, after, study, origin, (study.last - study.first) / study.step + 1)
}

pub proof fn total_never_falls(
  before: Timetable,
  after: Timetable,
  study: Study,
  origin: Int,
  count: Int,
) {
  require only_adds_runs(before, after)
  decreases count

  claim exact_total(before, study, origin, count) <= exact_total(after, study, origin, count)

  if count <= 0 { return }
  total_never_falls(before, after, study, origin, count - 1)
  start = study.first + (count - 1) * study.step
  jobs_never_fall(before, after, origin, start, start + study.budget, study.rides, study.walking)
}

proof fn jobs_never_fall(
  before: Timetable,
  after: Timetable,
  origin: Int,
  start: Int,
  deadline: Int,
  rides: Int,
  walking: Int,
) {
  require only_adds_runs(before, after)

  claim jobs_within(before, origin, start, deadline, rides, walking)
    <= jobs_within(after, origin, start, deadline, rides, walking)

  prove every route: Route {
    legs = route.legs
    if can_be_made(before, origin, start, legs) { can_be_made(after, origin, start, legs) }
  } by {
    journey.can_still_be_made(before, after, origin, start, route.legs)
  }
}
