// The terms in which the state's claims are made. Nothing here is built into the program.
part of state

// ## Networks

spec fn State.change_at(self, id: ScenarioId, key: Key) -> Change? {
  @changes.row((id.planner, id.name, key.0, key.1, key.2))
}

pub spec fn State.in_baseline(self, key: Key) -> Item? { @baseline.row(key)?.item }

// A scenario's network is the baseline with its changes on top.
pub spec fn State.in_scenario(self, id: ScenarioId, key: Key) -> Item? {
  if @change_at(id, key) is some(change) { change.item } else { @in_baseline(key) }
}

// Whether every item is stored under its own key, and no row names a commit that's still to come.
// `State.rules` proves that every write keeps this true.
pub spec fn State.is_valid(self) -> Bool {
  (every key: Key {
    if @baseline.row(key) is some(row) { row.item.key() == key and row.version <= @version }
  })
    and (every key: Key {
      if @removals.row(key) is some(version) { version <= @version }
    })
    and every key: ChangeKey {
      if @changes.row(key) is some(change) {
        (change.item is not some(item) or item.key() == (key.2, key.3, key.4))
          and (change.replaces else 0) <= @version
      }
    }
}

pub proof fn new_state_is_valid() { claim State {}.is_valid() }

// Whether a walk is still to give each of its plan's rows, once.
spec fn is_whole_walk<K: store.SavedKey, V: Copy + Owned>(walk: store.Iter<K, V>) -> Bool {
  not walk.has_started
    and walk.plan.is_exact
    and not walk.plan.is_reversed
    and not walk.plan.is_limited
    and identical(walk.rows_left(), walk.plan.rows)
}
