// Runs a comparison's searches, which give each neighborhood a score in each network. They run in
// batches on the comparison's share of the cores, within its limits on time and memory.
import ./access { Study }
import ./memory
import ./network { Count }
import ./rejection { Rejection }
import ./shares { Share }
import ./timetable { Timetable }
import ./words { Name }

const time_limit = 10m

// `jobs` is the total over a study's departure times.
pub data Score { name: Name, residents: Count, jobs: Size }

// Returns the baseline's scores, and then the scenario's. The two share one time limit.
pub fn of_both(
  baseline: Timetable,
  scenario: Timetable,
  study: Study,
  share: Share,
) -> (List<Score>, List<Score>) {
  claim if succeeds {
    are_scores(baseline, study, result.0) and are_scores(scenario, study, result.1)
  }

  share.limit_time(time_limit, () => {
    (of_network(baseline, study, share), of_network(scenario, study, share))
  })
}

fn of_network(timetable: Timetable, study: Study, share: Share) -> List<Score> {
  claim if succeeds { are_scores(timetable, study, result) }

  var origins = List<(Size, Count)>()
  for number, place in timetable.places {
    invariant every (origin, count) in origins {
      origin < number and timetable.places[origin].kind is :neighborhood(it, _) and it == count
    }

    invariant every i in 0..number {
      timetable.places[i].kind is :stop(_) or any it in origins { it.0 == i }
    }

    if place.kind is :neighborhood(residents, _) { origins.push((number, residents)) }
  }

  with Pacing = Pace {} {
    share.map(origins, ((origin, residents)) => {
      jobs = total_in_batches(timetable, study, origin, share)
      Score { name: timetable.places[origin].name, residents, jobs }
    })
  }
}

// ## Batches

fn total_in_batches(timetable: Timetable, study: Study, origin: Size, share: Share) -> Int {
  claim if succeeds {
    result == access.exact_total(timetable, study, origin, study.exact_departure_count())
  }

  count = study.departure_count()
  var total = 0, done: Size = 0
  while done < count {
    invariant done <= count and total == access.exact_total(timetable, study, origin, done)

    (first, end) = (done, min(done + Pacing.next_size(), count))
    began = Clock.monotonic()
    jobs = share.on_a_core(() => {
      memory.compute(searches: 1, () => access.subtotal(timetable, study, origin, first, end))
    })

    total += jobs
      else fail Rejection(:busy, "the comparison couldn't be finished within {time_limit}")
    done = end
    Pacing.record(end - first, Clock.monotonic() - began)
  }

  total
}

// Each batch of searches is sized by the pace of the last. It's short enough that little is lost if
// it has to give up its core, and long enough to be worth handing to a helper thread.
const batch_time = 50ms

shared port Pacing = Pace { next_size, record }

type Pace { batch_size: Size = 1 }

fn Pace.next_size(self) -> Size { @batch_size }

fn Pace.record(edit self, searches: Size, took: Duration) {
  @batch_size = 1 + searches * batch_time.micros() / (1 + took.micros())
}

// ## What scores mean

pub spec fn are_scores(timetable: Timetable, study: Study, found: [Score]) -> Bool {
  (every score in found {
    any number in 0..timetable.places.size { is_score(timetable, study, number, score) }
  })
    and every place in timetable.places {
      place.kind is :stop(_) or any score in found { score.name == place.name }
    }
}

spec fn is_score(timetable: Timetable, study: Study, number: Int, score: Score) -> Bool {
  0 <= number < timetable.places.size
    and timetable.places[number].name == score.name
    and timetable.places[number].kind is :neighborhood(residents, _)
    and score.residents == residents
    and score.jobs == access.exact_total(timetable, study, number, study.exact_departure_count())
}
