// Compares a scenario with the baseline, as they both were at one moment, and pairs
// their scores into the rows that a planner reads.
part proofs/adding_trips

import ./access { Study }
import ./cursor { Cursor, Order, Row }
import ./edits { Edit }
import ./journey { only_adds_runs }
import ./network { Item, Key, Place, Trip }
import ./scores { are_scores, Score }
import ./shares { Share }
import ./state { ScenarioId, State }
import ./timetable { is_run_of, is_under_way, places_in, Run, Timetable }
import ./words { Name }

pub data Networks { version: Size, baseline: Timetable, scenario: Timetable }

pub fn Networks.new(state: State, id: ScenarioId, study: Study) -> Networks {
  claim if succeeds and state.is_valid() {
    result.version == state.version
      and study.has_timetable(state.baseline_items(:everything), result.baseline)
      and study.has_timetable(state.scenario_items(id, :everything), result.scenario)
  }

  Networks {
    version: state.version,
    scenario: study.timetable(state.scenario_items(id, :everything)),
    baseline: study.timetable(state.baseline_items(:everything)),
  }
}

pub type Comparison { pub readonly study: Study, pub readonly networks: Networks, cursor: Cursor }

pub fn Comparison.new(study: Study, take networks: Networks, share: Share) -> Comparison {
  claim if succeeds {
    result.study == study and identical(result.networks, old networks)
  }

  claim if succeeds { result.has_true_rows() and result.is_rewound(:gains) }

  (before, after) = scores.of_both(networks.baseline, networks.scenario, study, share)

  Comparison { study, networks, cursor: Cursor(paired(before, after), :gains) }
}

spec fn Comparison.is_rewound(self, order: Order) -> Bool {
  @cursor.position == 0 and @cursor.is_ranked(order)
}

// **Rows.** Each neighborhood of either network has one row, with its own residents and access.
pub spec fn Comparison.has_true_rows(self) -> Bool {
  any before: List<Score> {
    any after: List<Score> {
      are_scores(@networks.baseline, @study, before)
        and are_scores(@networks.scenario, @study, after)
        and are_paired(before, after, @cursor.rows)
    }
  }
}

// A neighborhood that's in only one of the networks has no access in the other.
fn paired(before: [Score], after: [Score]) -> List<Row> {
  claim are_paired(before, after, result)

  var rows = Map<Name, Row>()
  for done, Score { name, residents, jobs } in before {
    invariant (every key, row in rows { row.name == key })
      and are_paired(before[..done], [], rows.values())

    rows[name] = Row { name, residents, before: jobs, after: 0 }
  }

  for done, Score { name, residents, jobs } in after {
    invariant (every key, row in rows { row.name == key })
      and are_paired(before, after[..done], rows.values())

    rows[name] = Row { name, residents, before: rows.get(name)?.before else 0, after: jobs }
  }

  rows.values()
}

spec fn score_of(found: [Score], name: Name) -> Score? {
  found.last_where(score => score.name == name)
}

spec fn are_paired(before: [Score], after: [Score], rows: [Row]) -> Bool {
  rows.all_distinct(row => row.name)
    and (every score in before + after {
      any row in rows { row.name == score.name }
    })
    and every row in rows {
      (was, now) = (score_of(before, row.name), score_of(after, row.name))
      row.residents == (now else was)?.residents
        and row.before == (was?.jobs else 0)
        and row.after == (now?.jobs else 0)
    }
}

pub fn Comparison.summary(self) -> Text {
  gaining = @cursor.rows.filter(row => row.change() > 0)
  losing = @cursor.rows.filter(row => row.change() < 0)
  [
    "baseline={@networks.version} departures={@study.departure_count()}",
    "neighborhoods={@cursor.rows.size} gaining={gaining.size} losing={losing.size}",
    "residents_gaining={gaining.sum(row => row.residents)}",
    "residents_losing={losing.sum(row => row.residents)}",
  ].join(" ")
}

pub fn Comparison.next_page(edit self, count: Size) -> List<Text> {
  claim @cursor.rows == old @cursor.rows
  claim @cursor.position == min(old @cursor.position + count, @cursor.rows.size)
  claim result.size == @cursor.position - old @cursor.position

  first_rank = @cursor.position + 1
  var lines = List<Text>()
  for offset, row in @cursor.next(count) {
    jobs = "before={@study.mean_text(row.before)} after={@study.mean_text(row.after)}"
    change = @study.mean_text(row.change())
    lines.push("{first_rank + offset} {row.name} residents={row.residents} {jobs} change={change}")
  }

  lines
}

pub fn Comparison.rewind(edit self, order: Order) {
  claim is_permutation(@cursor.rows, old @cursor.rows) and @is_rewound(order)

  @cursor = Cursor(@cursor.rows, order)
}
