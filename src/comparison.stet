// Compares a scenario with the baseline, as they both were at one moment.
import cores
import tasks
import ./access { Study }
import ./cursor { Cursor, Order, Row }
import ./network { Count }
import ./rejection { Rejection }
import ./timetable { Timetable }
import ./words { Name }

const time_limit = 10m

pub data Networks { version: Size, baseline: Timetable, scenario: Timetable }

pub type Comparison { pub readonly study: Study, pub readonly networks: Networks, cursor: Cursor }

// A neighborhood that's in only one of the networks has no access in the other.
pub fn Comparison.new(study: Study, take networks: Networks) -> Comparison {
  var rows = Map<Name, Row>()
  tasks.limit_waits(time_limit, () => {
    for score in scores(networks.baseline, study) {
      rows[score.name] = Row {
        name: score.name,
        residents: score.residents,
        before: score.jobs,
        after: 0,
      }
    }

    for score in scores(networks.scenario, study) {
      before = rows.get(score.name)?.before else 0
      rows[score.name] = Row {
        name: score.name,
        residents: score.residents,
        before,
        after: score.jobs,
      }
    }
  })

  Comparison { study, networks, cursor: Cursor(rows.values(), :gains) }
}

data Score { name: Name, residents: Count, jobs: Size }

// Each neighborhood is searched from on a helper thread, so that other connections are still
// served.
fn scores(timetable: Timetable, study: Study) -> List<Score> {
  var origins = List<(Size, Count)>()
  for number, place in timetable.places {
    if place.kind is :neighborhood(residents, _) { origins.push((number, residents)) }
  }

  tasks.map(origins, max_tasks: cores.count(), ((origin, residents)) => {
    jobs = cores.compute(() => access.total(timetable, study, origin))
      else fail Rejection(:busy, "the comparison couldn't be finished within {time_limit}")
    Score { name: timetable.places[origin].name, residents, jobs }
  })
}

pub fn Comparison.summary(self) -> Text {
  gaining = @cursor.rows.filter(row => row.change() > 0)
  losing = @cursor.rows.filter(row => row.change() < 0)
  [
    "baseline={@networks.version} departures={@study.departure_count()}",
    "neighborhoods={@cursor.rows.size} gaining={gaining.size} losing={losing.size}",
    "residents_gaining={gaining.sum(row => row.residents)}",
    "residents_losing={losing.sum(row => row.residents)}",
  ].join(" ")
}

pub fn Comparison.next_page(edit self, count: Size) -> List<Text> {
  first_rank = @cursor.position + 1
  var lines = List<Text>()
  for offset, row in @cursor.next(count) {
    jobs = "before={@study.mean_text(row.before)} after={@study.mean_text(row.after)}"
    change = @study.mean_text(row.change())
    lines.push("{first_rank + offset} {row.name} residents={row.residents} {jobs} change={change}")
  }

  lines
}

pub fn Comparison.rewind(edit self, order: Order) { @cursor = Cursor(@cursor.rows, order) }
