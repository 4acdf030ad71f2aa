import random
import ./model
import ./network { Item }

fn reaches(items: [Item], study: Study, from: Str, to: Str, start: Int) -> Bool {
  found = model.positions(items, from, start, start + study.budget, study.rides)
  model.earliest(found, to) is not none
}

// Returns the heading and the departure time that the model would pick.
fn expected(
  before: [Item],
  after: [Item],
  study: Study,
  from: Str,
  outcome: Outcome,
) -> (Text, Int)? {
  var best: (Text, Int)? = none, most_jobs = 0
  for start in [0, 5, 10] {
    for item in after {
      :place(network.Place { name, kind: :neighborhood(_, jobs) }) = item else continue
      if name == from or jobs <= most_jobs { continue }

      found = (reaches(before, study, from, name, start), reaches(after, study, from, name, start))
      if found == (outcome is not :gained, outcome is not :lost) {
        best = ("{outcome.name.upper_ascii()} {name} jobs={jobs}", start)
        most_jobs = jobs
      }
    }
  }

  best
}

test "each example is the largest of its kind, and can be made in its own network" (seed: u32) {
  var rng = random.new(seed)
  before = model.random_network(edit rng)
  after = before.filter(item => item is :place(_) or rng.below(4) > 0)
    + List.filled_by(4, n => model.random_trip(edit rng, "added{n}"))
  study = Study { first: 0, last: 10, step: 5, budget: 20, rides: 3 }

  // Reversing one network gives its places different numbers.
  networks = Networks {
    version: 0,
    baseline: study.timetable(before.reversed()),
    scenario: study.timetable(after),
  }

  for from in model.neighborhoods {
    var lines = for_neighborhood(networks, study, from)
    for outcome in Outcome.all {
      (heading, start) = expected(before, after, study, from, outcome) else continue
      expect lines.remove(0) == heading

      step_count = lines.find_where(line => line.contains("jobs=")) else lines.size
      end = model.follow(
        if outcome is :lost { before } else { after },
        from,
        start,
        lines[..step_count],
      )
      expect end is some(at)
        and heading.contains(" {at.place} ")
        and at.time <= start + study.budget
        and at.rides <= study.rides
      lines.remove_range(0, step_count)
    }

    expect lines.is_empty()
  }
}
