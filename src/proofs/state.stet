// The terms in which the state's claims are made. Nothing here is built into the program.
part of state

// ## Networks

pub spec fn State.changes_item(self, id: ScenarioId, key: Key) -> Bool {
  @change_at(id, key) is not none
}

spec fn State.change_at(self, id: ScenarioId, key: Key) -> Change? {
  @changes.row((id.planner, id.name, key.0, key.1, key.2))
}

pub spec fn State.in_baseline(self, key: Key) -> Item? { @baseline.row(key)?.item }

// A scenario's network is the baseline with its changes on top.
pub spec fn State.in_scenario(self, id: ScenarioId, key: Key) -> Item? {
  if @change_at(id, key) is some(change) { change.item } else { @in_baseline(key) }
}

pub spec fn State.has_scenario(self, id: ScenarioId) -> Bool {
  @scenarios.row((id.planner, id.name)) is not none
}

// A scenario's items come in order of their keys, with those that it changes last.
pub spec fn State.lists_before(self, id: ScenarioId, a: Key, b: Key) -> Bool {
  if @changes_item(id, a) == @changes_item(id, b) { a < b } else { @changes_item(id, b) }
}

// Whether every item is stored under its own key, and no row names a commit that's still to come.
// `State.rules` proves that every write keeps this true.
pub spec fn State.is_valid(self) -> Bool {
  (every key: Key {
    if @baseline.row(key) is some(row) { row.item.key() == key and row.version <= @version }
  })
    and (every key: Key {
      if @removals.row(key) is some(version) { version <= @version }
    })
    and every key: ChangeKey {
      if @changes.row(key) is some(change) {
        (change.item is not some(item) or item.key() == (key.2, key.3, key.4))
          and (change.replaces else 0) <= @version
      }
    }
}

pub proof fn new_state_is_valid() { claim State {}.is_valid() }

// ## Edits

// The version of the commit that last wrote or removed an item.
spec fn State.committed_at(self, key: Key) -> Size? {
  if @baseline.row(key) is some(row) { row.version } else { @removals.row(key) }
}

// Whether someone has committed an item since this scenario changed it.
pub spec fn State.is_overtaken(self, id: ScenarioId, key: Key) -> Bool {
  @change_at(id, key) is some(change) and change.replaces != @committed_at(key)
}

// Whether a scenario has an item as an edit leaves it. That settles any conflict, and isn't kept as
// a change if the baseline has the same.
pub spec fn State.is_left_by(self, id: ScenarioId, key: Key, last: Edit) -> Bool {
  last.leaves(@in_baseline(key), @in_scenario(id, key)) and @is_fresh(id, key)
}

spec fn State.is_fresh(self, id: ScenarioId, key: Key) -> Bool {
  not @is_overtaken(id, key)
    and (@change_at(id, key) is not some(change) or change.item != @in_baseline(key))
}

pub spec fn State.keeps_change(self, before: State, id: ScenarioId, key: Key) -> Bool {
  identical(@change_at(id, key), before.change_at(id, key))
}

// Returns the last of the first `count` edits that touches an item.
pub spec fn last_edit(edit_list: [Edit], count: Int, key: Key) -> Edit? {
  decreases count

  if not 0 < count <= edit_list.size { return none }
  if edit_list[count - 1].touches(key) {
    edit_list[count - 1]
  } else {
    last_edit(edit_list, count - 1, key)
  }
}

// ## Drafts
// These say of a draft what those above say of the scenario once it's saved.

spec fn Draft.change_at(self, state: State, key: Key) -> Change? {
  if @changes.get(key) is some(change) { change } else { state.change_at(@id, key) }
}

spec fn Draft.item_at(self, state: State, key: Key) -> Item? {
  if @change_at(state, key) is some(change) { change.item } else { state.in_baseline(key) }
}

spec fn Draft.is_left_by(self, state: State, key: Key, last: Edit) -> Bool {
  last.leaves(state.in_baseline(key), @item_at(state, key)) and @is_fresh(state, key)
}

spec fn Draft.is_fresh(self, state: State, key: Key) -> Bool {
  @change_at(state, key) is not some(change)
    or (change.replaces == state.committed_at(key) and change.item != state.in_baseline(key))
}

spec fn Draft.keeps(self, before: Draft, key: Key) -> Bool {
  identical(@changes.get(key), before.changes.get(key))
}

spec fn State.can_hold(self, key: Key, change: Change) -> Bool {
  (change.item is not some(item) or item.key() == key) and change.replaces == @committed_at(key)
}

spec fn Draft.is_sound(self, state: State) -> Bool {
  every key: Key {
    if @changes.get(key) is some(some(change)) { state.can_hold(key, change) }
  }
}

// Whether this is the same scenario's draft, and is still sound and rightly counted.
spec fn Draft.follows(self, before: Draft, state: State) -> Bool {
  @id == before.id
    and (not before.is_sound(state) or @is_sound(state))
    and @usage.calls - @calls_added(state) == before.usage.calls - before.calls_added(state)
    and @usage.changes - @changes_added(state) == before.usage.changes - before.changes_added(state)
}

// ## Commits

pub spec fn State.is_in_conflict(self, id: ScenarioId, key: Key) -> Bool {
  @is_overtaken(id, key) and @in_scenario(id, key) != @in_baseline(key)
}

// Whether a commit of `id` has written an item if `is_done`, and has otherwise left it alone.
spec fn State.has_written(self, before: State, id: ScenarioId, key: Key, is_done: Bool) -> Bool {
  if is_done {
    @in_baseline(key) == before.in_scenario(id, key)
      and (@baseline.row(key) is not some(row) or row.version == @version)
  } else {
    identical(@baseline.row(key), before.baseline.row(key))
  }
}

// ## Quotas

spec fn calls_in(change: Change) -> Int {
  if change.item is some(:trip(trip)) { trip.calls.size } else { 0 }
}

pub spec fn State.calls_charged(self, id: ScenarioId) -> Int {
  @scenarios.row((id.planner, id.name))?.calls else 0
}

// Whether a count of calls has gone up or down by just as many as the changes hold.
pub spec fn State.has_added_calls(self, before: State, calls: Int) -> Bool {
  @changes.sum_change(before.changes, calls_in) == calls
}

spec fn calls_of(change: Change?) -> Int {
  if change is some(it) { calls_in(it) } else { 0 }
}

spec fn count_of(change: Change?) -> Int {
  if change is none { 0 } else { 1 }
}

spec fn Draft.calls_added(self, state: State) -> Int {
  calls_added_by(@changes.entries(), state, @id)
}

spec fn calls_added_by(entries: [sorted.Entry<Key, Change?>], state: State, id: ScenarioId) -> Int {
  entries.sum(entry => calls_of(entry.value) - calls_of(state.change_at(id, entry.key)))
}

spec fn Draft.changes_added(self, state: State) -> Int {
  @changes.entries().sum(entry => count_of(entry.value) - count_of(state.change_at(@id, entry.key)))
}

// ## Walks

// Whether a walk is still to give each of its plan's rows, once.
spec fn is_whole_walk<K: store.SavedKey, V: Copy + Owned>(walk: store.Iter<K, V>) -> Bool {
  not walk.has_started
    and walk.plan.is_exact
    and not walk.plan.is_reversed
    and not walk.plan.is_limited
    and identical(walk.rows_left(), walk.plan.rows)
}
