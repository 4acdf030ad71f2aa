// Measures access, which is how many jobs a neighborhood's residents can reach.
part proofs/access

import ./journey { can_be_made, can_reach, only_adds_runs, Outing, Route }
import ./network { Count, Item, Place, Seconds }
import ./rejection { Rejection }
import ./search { Query, Reach }
import ./timetable { places_in, Timetable }
import ./travel { can_be_done, Errand }
import ./words { Name, Time }

const max_departures = 180
const max_rides = 20
const no_walking_limit = network.max_seconds  // No journey may take longer.

const study_form = "FROM time TO time EVERY seconds WITHIN seconds RIDES n [WALKING seconds]"

// The journeys that count. They leave at `first`, and again every `step` seconds as far as `last`.
// They take `budget` seconds at most, board `rides` vehicles at most, and walk for `walking`
// seconds at most.
pub data Study {
  first: Time,
  last: Time,
  step: Seconds,
  budget: Seconds,
  rides: Size,
  walking: Seconds = no_walking_limit,
} where first <= last and step > 0 and last + budget <= words.last_time

pub fn parse_study(line: [Str]) -> Study {
  ["FROM", from, "TO", to, "EVERY", every_word, "WITHIN", within, "RIDES", ride_word, ..] =
    line else fail Rejection(:bad, "a study is {study_form}")
  walking = match line[10..] {
    [] => no_walking_limit
    ["WALKING", seconds] => words.number(seconds, "WALKING", 0, network.max_seconds)
    else => fail Rejection(:bad, "a study is {study_form}")
  }

  first = words.time(from)
  last = words.time(to)
  step = words.number(every_word, "EVERY", 1, network.max_seconds)
  budget = words.number(within, "WITHIN", 0, network.max_seconds)
  rides = words.number(ride_word, "RIDES", 0, max_rides)
  if last < first { fail Rejection(:bad, "TO can't be before FROM") }
  if last + budget > words.last_time { fail Rejection(:bad, "journeys have to end before 48:00") }

  study = Study { first, last, step, budget, rides, walking }
  if study.departure_count() > max_departures {
    fail Rejection(:full, "a study may have {max_departures} departure times")
  }

  study
}

pub fn Study.departure_count(self) -> Size {
  claim result == @exact_departure_count()

  (@last - @first) / @step + 1
}

pub fn Study.start(self, number: Size) -> Time { @first + number * @step }

pub fn Study.query(self, origin: Size, start: Time) -> Query {
  Query { origin, start, deadline: start + @budget, max_rides: @rides, max_walking: @walking }
}

// Returns a timetable of all that the study's journeys could use.
pub fn Study.timetable(self, items: [Item]) -> Timetable {
  claim if succeeds and items.all_distinct(item => item.key()) { @has_timetable(items, result) }

  Timetable(items, @first, @last + @budget)
}

pub fn jobs_at(timetable: Timetable, place: Size) -> Count {
  if timetable.places[place].kind is :neighborhood(_, jobs) { jobs } else { 0 }
}

// This goes through the places and not the arrivals, so a place that many routes reach counts once.
fn jobs_reached(reach: Reach) -> Int {
  claim result == jobs_within(reach.timetable, reach.query.outing())

  // Nobody reaches more jobs than the region has.
  claim 0
    <= result
    <= range_list(0, reach.timetable.places.size).sum(place => jobs_of(reach.timetable, place))

  var jobs = 0
  for place in 0..reach.timetable.places.size {
    if reach.has(place) { jobs += jobs_at(reach.timetable, place) }
  }

  jobs
}

// Adds up the jobs that are reached at the departure times numbered from `first`, and before `end`.
// A comparison adds these up over the whole study. Planners are shown the mean, but the total is
// exact, so it's what is compared.
pub fn subtotal(timetable: Timetable, study: Study, origin: Size, first: Size, end: Size) -> Int {
  require first <= end

  // **Jobs count once.** At each departure time, a place's jobs count if any journey reaches it.
  claim result
    == exact_total(timetable, study, origin, end) - exact_total(timetable, study, origin, first)

  var jobs = 0
  for number in first..end {
    jobs += jobs_reached(search.run(timetable, study.query(origin, study.start(number))))
  }

  jobs
}

// Writes a total as a mean with two decimals. No study has enough departures to round one job to 0.
pub fn Study.mean_text(self, jobs: Int) -> Text {
  count = @departure_count()
  hundredths = (200 * jobs.abs() + count) / (2 * count)
  "{if jobs < 0 { "-" } else { "" }}{hundredths / 100}.{(hundredths % 100).zero_pad(2)}"
}
