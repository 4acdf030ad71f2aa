// Picks the journeys that show why a neighborhood's access changed.
import ./access { Study }
import ./comparison { Networks }
import ./journey { Journey }
import ./network { Count }
import ./rejection { Rejection }
import ./search { Reach }
import ./timetable { Timetable }
import ./words { Name, Time, time_text }

// What the scenario does to a destination, at one departure time.
type Outcome = gained | lost | kept

data Example { jobs: Count, journey: Journey, destination: Name }

// For each outcome, shows the journey to the destination with the most jobs. Ties go to the
// earliest departure, and then by name. A lost journey is the baseline's, and the others are the
// scenario's.
pub fn for_neighborhood(networks: Networks, study: Study, name: Str) -> List<Text> {
  before_origin = networks.baseline.find_neighborhood(name)
  after_origin = networks.scenario.find_neighborhood(name)
  if before_origin is none and after_origin is none {
    fail Rejection(:missing, "there's no neighborhood {name}")
  }

  var best = Map<Outcome, Example>()
  for number in 0..study.departure_count() {
    start = study.start(number)
    before = before_origin.map(origin => search.run(networks.baseline, study.query(origin, start)))
    after = after_origin.map(origin => search.run(networks.scenario, study.query(origin, start)))
    reached_before = destinations(networks.baseline, before)
    reached_after = destinations(networks.scenario, after)
    if before is some(reach) {
      lost = reached_before.filter((to, _) => not reached_after.has(to))
      consider(edit best, :lost, networks.baseline, reach, lost.values())
    }

    if after is some(reach) {
      gained = reached_after.filter((to, _) => not reached_before.has(to))
      kept = reached_after.filter((to, _) => reached_before.has(to))
      consider(edit best, :gained, networks.scenario, reach, gained.values())
      consider(edit best, :kept, networks.scenario, reach, kept.values())
    }
  }

  var lines = List<Text>()
  for outcome in Outcome.all {
    example = best.get(outcome) else continue
    lines.push("{outcome.name.upper_ascii()} {example.destination} jobs={example.jobs}")
    lines.append(
      example.journey.lines(if outcome is :lost { networks.baseline } else { networks.scenario })
    )
  }

  lines
}

// Returns the other neighborhoods with jobs that were reached. They go by name, since the two
// networks number their places differently.
fn destinations(timetable: Timetable, searched: Reach?) -> Map<Name, Size> {
  var found = Map<Name, Size>()
  reach = searched else return found
  for number, place in timetable.places {
    if number != reach.query.origin
        and reach.has(number)
        and access.jobs_at(timetable, number) > 0 {
      found[place.name] = number
    }
  }

  found
}

fn consider(
  edit best: Map<Outcome, Example>,
  outcome: Outcome,
  timetable: Timetable,
  reach: Reach,
  places: [Size],
) {
  place =
    places.min_by(it => (-access.jobs_at(timetable, it), timetable.places[it].name[..])) else return
  jobs = access.jobs_at(timetable, place)
  if best.get(outcome) is some(earlier) and earlier.jobs >= jobs { return }

  journey = reach.journey_to(place) else panic("a place that's reached has a journey")
  best[outcome] = Example { jobs, journey, destination: timetable.places[place].name }
}

// Shows a journey between any two places that arrives as early as any can.
pub fn between(timetable: Timetable, study: Study, from: Str, to: Str, start: Time) -> List<Text> {
  // The timetable has only the trips that the study could use.
  if not study.first <= start <= study.last {
    fail Rejection(:bad, "leave from {time_text(study.first)} to {time_text(study.last)}")
  }

  origin = timetable.find(from) else fail Rejection(:missing, "there's no place {from}")
  destination = timetable.find(to) else fail Rejection(:missing, "there's no place {to}")
  journey = search.run(timetable, study.query(origin, start)).journey_to(destination)
    else fail Rejection(:unreachable, "no journey is within the study's limits")
  journey.lines(timetable)
}
