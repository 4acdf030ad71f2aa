// Measures access, which is how many jobs a neighborhood's residents can reach.
import ./network { Count, Item, Seconds }
import ./rejection { Rejection }
import ./search { Query, Reach }
import ./timetable { Timetable }
import ./words { Time }

const max_departures = 180
const max_rides = 20

// The journeys that count. They leave at `first`, and again every `step` seconds as far as `last`.
// They take `budget` seconds at most, and board `rides` vehicles at most.
pub data Study { first: Time, last: Time, step: Seconds, budget: Seconds, rides: Size }
  where first <= last and step > 0 and last + budget <= words.last_time

pub fn parse_study(line: [Str]) -> Study {
  ["FROM", from, "TO", to, "EVERY", every_word, "WITHIN", within, "RIDES", ride_word] = line
    else fail Rejection(:bad, "a study is FROM time TO time EVERY seconds WITHIN seconds RIDES n")
  first = words.time(from)
  last = words.time(to)
  step = words.number(every_word, "EVERY", 1, network.max_seconds)
  budget = words.number(within, "WITHIN", 0, network.max_seconds)
  rides = words.number(ride_word, "RIDES", 0, max_rides)
  if last < first { fail Rejection(:bad, "TO can't be before FROM") }
  if last + budget > words.last_time { fail Rejection(:bad, "journeys have to end before 48:00") }

  study = Study { first, last, step, budget, rides }
  if study.departure_count() > max_departures {
    fail Rejection(:full, "a study may have {max_departures} departure times")
  }

  study
}

pub fn Study.departure_count(self) -> Size { (@last - @first) / @step + 1 }

pub fn Study.start(self, number: Size) -> Time { @first + number * @step }

pub fn Study.query(self, origin: Size, start: Time) -> Query {
  Query { origin, start, deadline: start + @budget, max_rides: @rides }
}

// Returns a timetable of all that the study's journeys could use.
pub fn Study.timetable(self, items: [Item]) -> Timetable {
  Timetable(items, @first, @last + @budget)
}

pub fn jobs_at(timetable: Timetable, place: Size) -> Count {
  if timetable.places[place].kind is :neighborhood(_, jobs) { jobs } else { 0 }
}

// This goes through the places and not the arrivals, so a place that many routes reach counts once.
pub fn jobs_reached(timetable: Timetable, reach: Reach) -> Int {
  var jobs = 0
  for place in 0..timetable.places.size {
    if reach.has(place) { jobs += jobs_at(timetable, place) }
  }

  jobs
}

// Adds up the jobs that are reached at each departure time. Planners are shown the mean, but the
// total is exact, so it's what is compared.
pub fn total(timetable: Timetable, study: Study, origin: Size) -> Int {
  var jobs = 0
  for number in 0..study.departure_count() {
    jobs += jobs_reached(timetable, search.run(timetable, study.query(origin, study.start(number))))
  }

  jobs
}

// Writes a total as a mean with two decimals. No study has enough departures to round one job to 0.
pub fn Study.mean_text(self, jobs: Int) -> Text {
  count = @departure_count()
  hundredths = (200 * jobs.abs() + count) / (2 * count)
  "{if jobs < 0 { "-" } else { "" }}{hundredths / 100}.{(hundredths % 100).zero_pad(2)}"
}
