import random
import ./model
import ./network { Item, Place }

fn reaches(items: [Item], study: Study, from: Str, to: Str, start: Int) -> Bool {
  if jobs_in(items, from) is none or jobs_in(items, to) is none { return false }

  found = model.positions(items, from, start, start + study.budget, study.rides, study.walking)
  model.earliest(found, to) is not none
}

fn jobs_in(items: [Item], neighborhood: Str) -> Int? {
  for item in items {
    if item is :place(Place { name, kind: :neighborhood(_, jobs) }) and name == neighborhood {
      return jobs
    }
  }

  none
}

// Gives some neighborhoods another count of jobs, which is often 0, and makes a few of them stops.
fn redevelop(edit rng: random.Rng, items: [Item]) -> List<Item> {
  items.map(item => match item {
    :place(Place { name, kind: :neighborhood(residents, _) }) if rng.below(3) == 0 => {
      jobs = rng.below(2) * rng.below(100)
      :place(Place {
        name,
        kind: if rng.below(4) == 0 { :stop(0) } else { :neighborhood(residents, jobs) },
      })
    }
    else => item
  })
}

// Returns the heading and the departure time that the model would pick.
fn expected(
  before: [Item],
  after: [Item],
  study: Study,
  from: Str,
  outcome: Outcome,
) -> (Text, Int)? {
  var best: (Text, Int)? = none, most_jobs = 0
  for start in [0, 5, 10] {
    for name in model.neighborhoods {
      jobs = jobs_in(if outcome is :lost { before } else { after }, name) else continue
      if name == from or jobs <= most_jobs { continue }

      found = (reaches(before, study, from, name, start), reaches(after, study, from, name, start))
      if found == (outcome is not :gained, outcome is not :lost) {
        best = ("{outcome.name.upper_ascii()} {name} jobs={jobs}", start)
        most_jobs = jobs
      }
    }
  }

  best
}

test "each example is the largest of its kind, and can be made in its own network" (seed: u32) {
  var rng = random.new(seed)
  region = model.random_network(edit rng)
  before = redevelop(edit rng, region)
  after = redevelop(edit rng, region).filter(item => item is :place(_) or rng.below(4) > 0)
    + List.filled_by(4, n => model.random_trip(edit rng, "added{n}"))
  study = Study {
    first: 0,
    last: 10,
    step: 5,
    budget: 20,
    rides: 3,
    walking: model.random_walking(edit rng),
  }

  // Reversing one network gives its places different numbers.
  networks = Networks {
    version: 0,
    baseline: study.timetable(before.reversed()),
    scenario: study.timetable(after),
  }

  for from in model.neighborhoods {
    if jobs_in(before, from) is none and jobs_in(after, from) is none {
      expect for_neighborhood(networks, study, from) fails Rejection { code: :missing, .. }
      continue
    }

    var lines = for_neighborhood(networks, study, from)
    for outcome in Outcome.all {
      (heading, start) = expected(before, after, study, from, outcome) else continue
      expect lines.remove(0) == heading

      step_count = lines.find_where(line => line.contains("jobs=")) else lines.size
      end = model.follow(
        if outcome is :lost { before } else { after },
        from,
        start,
        lines[..step_count],
      )
      expect end is some(at)
        and heading.contains(" {at.place} ")
        and at.time <= start + study.budget
        and at.rides <= study.rides
        and at.walked <= study.walking
      lines.remove_range(0, step_count)
    }

    expect lines.is_empty()
  }
}
