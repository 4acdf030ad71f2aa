// Picks the journeys that show why a neighborhood's access changed.
import ./access { Study }
import ./comparison { Networks }
import ./journey { name_of }
import ./network { Count, Item }
import ./rejection { Rejection }
import ./search { Reach }
import ./timetable { is_named, Timetable }
import ./travel { can_be_done, does_errand, Step, time_on_foot }
import ./words { Name, Time, time_text }

// What the scenario does to a destination, at one departure time.
type Outcome = gained | lost | kept

data Example { jobs: Count, destination: Name, start: Time, steps: List<Step> }

// Whether these steps can be followed as they're stated, within the study's limits, in the network
// that the timetable was made from.
pub spec fn is_true_journey(
  timetable: Timetable,
  study: Study,
  from: Name,
  to: Name,
  start: Int,
  steps: [Step],
) -> Bool {
  every items: List<Item> {
    if study.has_timetable(items, timetable) {
      does_errand(items, study.errand(from, to, start), steps)
    }
  }
}

pub fn for_neighborhood(networks: Networks, study: Study, name: Name) -> List<Text> {
  best = pick(networks, study, name)
  var lines = List<Text>()
  for outcome in Outcome.all {
    example = best.get(outcome) else continue
    lines.push("{outcome.name.upper_ascii()} {example.destination} jobs={example.jobs}")
    for step in example.steps { lines.push(step.line()) }
  }

  lines
}

// A lost journey is the baseline's, and the others are the scenario's.
spec fn are_true(
  networks: Networks,
  study: Study,
  from: Name,
  best: Map<Outcome, Example>,
) -> Bool {
  every outcome, example in best {
    timetable = if outcome is :lost { networks.baseline } else { networks.scenario }
    is_true_journey(timetable, study, from, example.destination, example.start, example.steps)
  }
}

// **Outcomes.** A lost journey has no match in the scenario, a gained one has none in the baseline,
// and a kept one has.
spec fn are_rightly_named(
  networks: Networks,
  study: Study,
  from: Name,
  best: Map<Outcome, Example>,
) -> Bool {
  every outcome, example in best {
    other = if outcome is :lost { networks.scenario } else { networks.baseline }
    if other.places.all_distinct(place => place.name) {
      connects(other, study, from, example.destination, example.start) == (outcome is :kept)
    }
  }
}

// Whether both names are neighborhoods, and a journey leads from one to the other.
spec fn connects(timetable: Timetable, study: Study, from: Name, to: Name, start: Int) -> Bool {
  any origin in 0..timetable.places.size {
    is_neighborhood(timetable, origin, from) and any place in 0..timetable.places.size {
      is_neighborhood(timetable, place, to)
        and journey.can_reach(timetable, study.outing(origin, start), place)
    }
  }
}

// Whether `found` has a destination just when a journey leads there.
spec fn is_found_rightly(
  timetable: Timetable,
  study: Study,
  from: Name,
  start: Int,
  found: Map<Name, Size>,
  to: Name,
) -> Bool {
  not timetable.places.all_distinct(place => place.name)
    or found.has(to) == connects(timetable, study, from, to, start)
}

spec fn is_neighborhood(timetable: Timetable, place: Int, name: Name) -> Bool {
  is_named(timetable.places, place, name) and timetable.places[place].kind is :neighborhood(_, _)
}

// For each outcome, finds the journey to the destination with the most jobs. Ties go to the
// earliest departure, and then by name.
fn pick(networks: Networks, study: Study, name: Name) -> Map<Outcome, Example> {
  claim if succeeds { are_true(networks, study, name, result) }
  claim if succeeds { are_rightly_named(networks, study, name, result) }

  // **Walking.** No example walks for longer in all than the planner allowed.
  claim if succeeds {
    every _, example in result { time_on_foot(example.steps) <= study.walking }
  }

  before_origin = networks.baseline.find_neighborhood(name)
  after_origin = networks.scenario.find_neighborhood(name)
  if before_origin is none and after_origin is none {
    fail Rejection(:missing, "there's no neighborhood {name}")
  }

  var best = Map<Outcome, Example>()
  for number in 0..study.departure_count() {
    invariant are_true(networks, study, name, best)
    invariant are_rightly_named(networks, study, name, best)
    invariant every _, example in best { time_on_foot(example.steps) <= study.walking }

    start = study.start(number)
    before = before_origin.map(origin => search.run(networks.baseline, study.query(origin, start)))
    after = after_origin.map(origin => search.run(networks.scenario, study.query(origin, start)))
    reached_before = destinations(networks.baseline, before)
    reached_after = destinations(networks.scenario, after)
    prove every to: Name {
      is_found_rightly(networks.baseline, study, name, start, reached_before, to)
    }

    prove every to: Name {
      is_found_rightly(networks.scenario, study, name, start, reached_after, to)
    }

    if before is some(reach) {
      lost = reached_before.filter((to, _) => not reached_after.has(to))
      consider(edit best, :lost, study, reach, lost.values())
      prove are_rightly_named(networks, study, name, best)
    }

    if after is some(reach) {
      gained = reached_after.filter((to, _) => not reached_before.has(to))
      kept = reached_after.filter((to, _) => reached_before.has(to))
      consider(edit best, :gained, study, reach, gained.values())
      prove are_rightly_named(networks, study, name, best)
      consider(edit best, :kept, study, reach, kept.values())
    }
  }

  best
}

// Returns the neighborhoods that were reached. They go by name, since the two networks number their
// places differently.
fn destinations(timetable: Timetable, searched: Reach?) -> Map<Name, Size> {
  claim every name, number in result {
    is_neighborhood(timetable, number, name) and searched is some(reach) and reach.has(number)
  }

  claim every number, place in timetable.places {
    if place.kind is :neighborhood(_, _) and searched is some(reach) and reach.has(number) {
      result.has(place.name)
    }
  }

  var found = Map<Name, Size>()
  reach = searched else return found
  for number, place in timetable.places {
    if place.kind is :neighborhood(_, _) and reach.has(number) { found[place.name] = number }
  }

  found
}

fn consider(
  edit best: Map<Outcome, Example>,
  outcome: Outcome,
  study: Study,
  reach: Reach,
  places: [Size],
) {
  proved require is_for(study, reach)
  claim every key, example in best {
    (old best).get(key) == example
      or (key == outcome
        and example.start == reach.query.start
        and time_on_foot(example.steps) <= study.walking
        and (any place in places { name_of(reach.timetable, place) == example.destination })
        and is_true_journey(
          reach.timetable,
          study,
          name_of(reach.timetable, reach.query.origin),
          example.destination,
          example.start,
          example.steps,
        ))
  }

  timetable = reach.timetable
  workplaces = places.filter(it => it != reach.query.origin and access.jobs_at(timetable, it) > 0)
  place = workplaces.min_by(it => (-access.jobs_at(timetable, it), timetable.places[it].name[..]))
    else return
  jobs = access.jobs_at(timetable, place)
  if best.get(outcome) is some(earlier) and earlier.jobs >= jobs { return }

  steps = steps_to(study, reach, place) else panic("a place that's reached has a journey")
  best[outcome] = Example {
    jobs,
    destination: timetable.places[place].name,
    start: reach.query.start,
    steps,
  }
}

spec fn is_for(study: Study, reach: Reach) -> Bool {
  reach.query.deadline == reach.query.start + study.budget
    and reach.query.max_rides == study.rides
    and reach.query.max_walking == study.walking
}

fn steps_to(study: Study, reach: Reach, place: Size) -> List<Step>? {
  proved require is_for(study, reach)
  spec timetable = reach.timetable
  spec query = reach.query
  claim (result is not none) == reach.has(place)
  claim if result is some(steps) { time_on_foot(steps) <= study.walking }
  claim if result is some(steps) {
    is_true_journey(
      timetable,
      study,
      name_of(timetable, query.origin),
      name_of(timetable, place),
      query.start,
      steps,
    )
  }

  found = try reach.journey_to(place)
  steps = found.steps(reach.timetable)
  prove every items: List<Item> {
    if study.has_timetable(items, timetable) {
      travel.follow(items, name_of(timetable, query.origin), query.start, steps)
        == journey.traveler_after(timetable, query.origin, query.start, found.legs)
    }
  } by {
    journey.steps_can_be_followed(
      timetable,
      items,
      study.first,
      study.last + study.budget,
      query.origin,
      query.start,
      found.legs,
    )
  }

  steps
}

// Shows a journey between any two places that arrives as early as any can.
pub fn between(
  timetable: Timetable,
  study: Study,
  from: Name,
  to: Name,
  start: Time,
) -> List<Step> {
  claim if succeeds { is_true_journey(timetable, study, from, to, start, result) }
  claim if succeeds { time_on_foot(result) <= study.walking }

  // Nobody is told that there's no journey when the network has one.
  claim if fails Rejection(rejection) and rejection.code is :unreachable {
    every items: List<Item> {
      if study.has_timetable(items, timetable) {
        not can_be_done(items, study.errand(from, to, start))
      }
    }
  }

  // The timetable has only the trips that the study could use.
  if not study.first <= start <= study.last {
    fail Rejection(:bad, "leave from {time_text(study.first)} to {time_text(study.last)}")
  }

  origin = timetable.find(from) else fail Rejection(:missing, "there's no place {from}")
  destination = timetable.find(to) else fail Rejection(:missing, "there's no place {to}")
  prove every items: List<Item> {
    if study.has_timetable(items, timetable) {
      journey.can_reach(timetable, study.outing(origin, start), destination)
        == can_be_done(items, study.errand(from, to, start))
    }
  } by {
    journey.reaches_the_same(
      timetable,
      items,
      study.first,
      study.last + study.budget,
      study.outing(origin, start),
      destination,
    )
  }

  steps_to(study, search.run(timetable, study.query(origin, start)), destination)
    else fail Rejection(:unreachable, "no journey is within the study's limits")
}
