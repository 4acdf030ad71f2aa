// Proves that nothing a planner reads depends on another planner's scenarios. Nothing calls this
// code, so add a function here for each new way of reading the state.
part of state

// Whether two states differ in nothing but other planners' scenarios.
pub spec fn look_alike(a: State, b: State, planner: Text) -> Bool {
  a.version == b.version
    and identical(a.baseline, b.baseline)
    and (every key: ScenarioKey {
      key.0 != planner or identical(a.scenarios.row(key), b.scenarios.row(key))
    })
    and (every id: ScenarioId, line: Text {
      id.planner != planner
        or (a.watch_at(id, line) == b.watch_at(id, line)
          and a.is_line_overtaken(id, line) == b.is_line_overtaken(id, line))
    })
    and every key: ChangeKey {
      key.0 != planner
        or (identical(a.changes.row(key), b.changes.row(key))
          and (a.changes.row(key) is none
            or a.removals.row(item_key(key)) == b.removals.row(item_key(key))))
    }
}

type Response<T> = replied(T) | refused(Rejection)

fn response<T>(read: fn() -> T fails Rejection) -> Response<T> {
  :replied(read() catch rejection { return :refused(rejection) })
}

pub fn scenario_list_is_private(a: State, b: State, planner: Text) -> Bool fails nothing {
  proved require look_alike(a, b, planner)
  claim result

  (in_a, in_b) = (a.scenarios_of(planner), b.scenarios_of(planner))
  proof same_members_sorted(in_a, in_b, (x, y) => x.name < y.name)
  in_a == in_b
}

pub fn change_count_is_private(a: State, b: State, id: ScenarioId) -> Bool fails nothing {
  proved require look_alike(a, b, id.planner)
  claim result

  (in_a, in_b) = (a.changes.keys_in(:under(id.key())), b.changes.keys_in(:under(id.key())))
  prove every key: ChangeKey {
    in_a.has(key) == (is_of(id, key.0, key.1) and a.changes.row(key) is not none)
  }

  prove every key: ChangeKey {
    in_b.has(key) == (is_of(id, key.0, key.1) and b.changes.row(key) is not none)
  }

  proof same_members_sorted(in_a, in_b, (x, y) => x < y)
  a.change_count(id) == b.change_count(id)
}

pub fn changes_are_private(a: State, b: State, id: ScenarioId) -> Bool fails nothing {
  proved require look_alike(a, b, id.planner)
  claim result

  seen = (response(() => a.changed_items(id)), response(() => b.changed_items(id)))
  if seen is (:replied(in_a), :replied(in_b)) {
    proof same_members_sorted(in_a, in_b, (x, y) => x.0 < y.0)
  }

  seen.0 == seen.1
}

pub fn conflicts_are_private(a: State, b: State, id: ScenarioId) -> Bool fails nothing {
  proved require look_alike(a, b, id.planner)
  claim result

  seen = (response(() => a.conflicts(id)), response(() => b.conflicts(id)))
  if seen is (:replied(in_a), :replied(in_b)) {
    proof same_members_sorted(in_a, in_b, (x, y) => x < y)
  }

  seen.0 == seen.1
}

pub fn line_conflicts_are_private(a: State, b: State, id: ScenarioId) -> Bool fails nothing {
  proved require look_alike(a, b, id.planner)
  claim result

  (in_a, in_b) = (a.line_conflicts(id), b.line_conflicts(id))
  proof same_members_sorted(in_a, in_b, (x, y) => x < y)
  in_a == in_b
}

// LIST shows these items, and a comparison is worked out from them.
pub fn network_is_private(a: State, b: State, id: ScenarioId, selection: Selection) -> Bool
    fails nothing {
  proved require look_alike(a, b, id.planner) and a.is_valid() and b.is_valid()
  claim result

  seen = (
    response(() => a.scenario_items(id, selection)),
    response(() => b.scenario_items(id, selection)),
  )
  if seen is (:replied(in_a), :replied(in_b)) {
    proof same_members_sorted(in_a, in_b, (x, y) => a.lists_before(id, x.key(), y.key()))
  }

  seen.0 == seen.1
}

pub fn baseline_is_private(
  a: State,
  b: State,
  planner: Text,
  selection: Selection,
  kind: Str,
) -> Bool fails nothing {
  proved require look_alike(a, b, planner)
  claim result

  a.baseline_items(selection) == b.baseline_items(selection)
    and a.baseline_count(kind) == b.baseline_count(kind)
}

// Whatever another planner creates, edits or drops, the state looks the same afterwards.
pub proof fn others_work_is_unseen(before: State, after: State, id: ScenarioId, planner: Text) {
  require after.only_changed(before, id), id.planner != planner
  claim look_alike(before, after, planner)
}
