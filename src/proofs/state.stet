// The terms in which the state's claims are made. Nothing here is built into the program.
part of state

// ## Networks

pub spec fn State.changes_item(self, id: ScenarioId, key: Key) -> Bool {
  @change_at(id, key) is not none
}

spec fn State.change_at(self, id: ScenarioId, key: Key) -> Change? {
  @changes.row((id.planner, id.name, key.0, key.1, key.2))
}

pub spec fn State.in_baseline(self, key: Key) -> Item? { @baseline.row(key)?.item }

// A scenario's network is the baseline with its changes on top.
pub spec fn State.in_scenario(self, id: ScenarioId, key: Key) -> Item? {
  if @change_at(id, key) is some(change) { change.item } else { @in_baseline(key) }
}

pub spec fn State.has_scenario(self, id: ScenarioId) -> Bool {
  @scenarios.row((id.planner, id.name)) is not none
}

// A scenario's items come in order of their keys, with those that it changes last.
pub spec fn State.lists_before(self, id: ScenarioId, a: Key, b: Key) -> Bool {
  if @changes_item(id, a) == @changes_item(id, b) { a < b } else { @changes_item(id, b) }
}

// Whether every item is stored under its own key, and no row names a commit that's still to come.
// `State.rules` proves that every write keeps this true.
pub spec fn State.is_valid(self) -> Bool {
  (every key: Key {
    if @baseline.row(key) is some(row) { row.item.key() == key and row.version <= @version }
  })
    and (every key: Key {
      if @removals.row(key) is some(version) { version <= @version }
    })
    and (every line: Text {
      if @line_commits.row(line) is some(version) { version <= @version }
    })
    and (every key: WatchKey {
      if @watches.row(key) is some(:since(version)) { version <= @version }
    })
    and every key: ChangeKey {
      if @changes.row(key) is some(change) {
        (change.item is not some(item) or item.key() == (key.2, key.3, key.4))
          and (change.replaces else 0) <= @version
      }
    }
}

pub proof fn new_state_is_valid() { claim State {}.is_valid() }

// ## Edits

// The version of the commit that last wrote or removed an item.
spec fn State.committed_at(self, key: Key) -> Size? {
  if @baseline.row(key) is some(row) { row.version } else { @removals.row(key) }
}

// Whether someone has committed an item since this scenario changed it.
pub spec fn State.is_overtaken(self, id: ScenarioId, key: Key) -> Bool {
  @change_at(id, key) is some(change) and change.replaces != @committed_at(key)
}

// Whether a scenario has an item as an edit leaves it. That settles any conflict, and isn't kept as
// a change if the baseline has the same. A LINE edit has `is_rewritten_by` instead.
pub spec fn State.is_left_by(self, id: ScenarioId, key: Key, last: Edit) -> Bool {
  last.leaves(@in_baseline(key), @in_scenario(id, key)) and (last is :line(_) or @is_fresh(id, key))
}

spec fn State.is_fresh(self, id: ScenarioId, key: Key) -> Bool {
  not @is_overtaken(id, key)
    and (@change_at(id, key) is not some(change) or change.item != @in_baseline(key))
}

pub spec fn State.keeps_change(self, before: State, id: ScenarioId, key: Key) -> Bool {
  identical(@change_at(id, key), before.change_at(id, key))
}

// Returns the last of the first `count` edits that touches an item.
pub spec fn last_edit(edit_list: [Edit], count: Int, key: Key) -> Edit? {
  decreases count

  if not 0 < count <= edit_list.size { return none }
  if edit_list[count - 1].touches(key) {
    edit_list[count - 1]
  } else {
    last_edit(edit_list, count - 1, key)
  }
}

// ## Drafts
// These say of a draft what those above say of the scenario once it's saved.

spec fn Draft.change_at(self, state: State, key: Key) -> Change? {
  if @changes.get(key) is some(change) { change } else { state.change_at(@id, key) }
}

spec fn Draft.item_at(self, state: State, key: Key) -> Item? {
  if @change_at(state, key) is some(change) { change.item } else { state.in_baseline(key) }
}

spec fn Draft.is_left_by(self, state: State, key: Key, last: Edit) -> Bool {
  last.leaves(state.in_baseline(key), @item_at(state, key))
    and (last is :line(_) or @is_fresh(state, key))
}

spec fn Draft.is_fresh(self, state: State, key: Key) -> Bool {
  @change_at(state, key) is not some(change)
    or (change.replaces == state.committed_at(key) and change.item != state.in_baseline(key))
}

spec fn Draft.keeps(self, before: Draft, key: Key) -> Bool {
  identical(@changes.get(key), before.changes.get(key))
}

spec fn State.can_hold(self, id: ScenarioId, key: Key, change: Change) -> Bool {
  (change.item is not some(item) or item.key() == key)
    and (change.replaces == @committed_at(key)
      or (@change_at(id, key) is some(saved) and change.replaces == saved.replaces))
}

spec fn Draft.is_sound(self, state: State) -> Bool {
  every key: Key {
    if @changes.get(key) is some(some(change)) { state.can_hold(@id, key, change) }
  }
}

// Whether this is the same scenario's draft, and is still sound and rightly counted.
spec fn Draft.follows(self, before: Draft, state: State) -> Bool {
  @id == before.id
    and (not before.is_sound(state) or @is_sound(state))
    and @held.calls - @calls_added(state) == before.held.calls - before.calls_added(state)
    and @held.changes - @changes_added(state) == before.held.changes - before.changes_added(state)
}

// ## LINE edits

// Whether a LINE edit has left alone each item that it doesn't pick, or every item if its headway
// divides every gap, and has settled no conflict of a change that it keeps.
pub spec fn State.is_rewritten_by(self, before: State, id: ScenarioId, made: LineEdit) -> Bool {
  every key: Key {
    (if before.in_scenario(id, key) is some(item) {
      @keeps_change(before, id, key)
        or (picks(made, item) and not before.has_gaps_divided(id, made))
    }) and if @changes_item(id, key) { @is_overtaken(id, key) == before.is_overtaken(id, key) }
  }
}

spec fn picks(made: LineEdit, item: Item) -> Bool {
  item is :trip(trip) and made.picked_at(trip) is not none
}

// Whether an edit's headway divides every gap between the trips that it picks.
pub spec fn State.has_gaps_divided(self, id: ScenarioId, made: LineEdit) -> Bool {
  every a: Key {
    every b: Key { divides_gap(made, @in_scenario(id, a), @in_scenario(id, b)) }
  }
}

spec fn divides_gap(made: LineEdit, a: Item?, b: Item?) -> Bool {
  if a is some(:trip(one)) and b is some(:trip(other)) {
    made.divides_gap(one, other)
  } else {
    true
  }
}

spec fn Draft.is_rewritten_by(self, before: Draft, state: State, made: LineEdit) -> Bool {
  every key: Key {
    (if before.item_at(state, key) is some(item) {
      @keeps(before, key) or (picks(made, item) and not before.has_gaps_divided(state, made))
    }) and @keeps_conflict(before, state, key)
  }
}

spec fn Draft.has_gaps_divided(self, state: State, made: LineEdit) -> Bool {
  every a: Key {
    every b: Key { divides_gap(made, @item_at(state, a), @item_at(state, b)) }
  }
}

spec fn Draft.keeps_conflict(self, before: Draft, state: State, key: Key) -> Bool {
  @change_at(state, key) is not some(change)
    or change.replaces
      == if before.change_at(state, key) is some(earlier) {
        earlier.replaces
      } else {
        state.committed_at(key)
      }
}

// Whether a line's `items` have one as the draft does if `is_done`, and otherwise lack it.
spec fn Draft.has_read(
  self,
  state: State,
  items: Map<Text, Item?>,
  key: Key,
  is_done: Bool,
) -> Bool {
  if items.get(key.2) is some(item) {
    is_done and item == @item_at(state, key)
  } else {
    not is_done
  }
}

spec fn are_under_their_names(items: Map<Text, Item?>) -> Bool {
  every name: Text {
    items.get(name) is not some(some(:trip(trip))) or trip.name == name
  }
}

spec fn has_trip(items: Map<Text, Item?>, trip: Trip) -> Bool {
  items.get(trip.name) is some(some(:trip(it))) and it == trip
}

spec fn are_trips_of(items: Map<Text, Item?>, trips: [Trip]) -> Bool {
  trips.all_distinct(trip => trip.name)
    and every trip: Trip { trips.has(trip) == has_trip(items, trip) }
}

// Carries what `LineEdit.rewrites` claims of a line's trips over to the draft's items.
proof fn only_picked_items_are_rewritten(
  draft: Draft,
  state: State,
  made: LineEdit,
  items: Map<Text, Item?>,
  trips: [Trip],
  rewrites: Rewrites,
) {
  require every key: Key {
    if is_on(made.line, key) { draft.item_at(state, key) == (items.get(key.2) else none) }
  }

  require if are_under_their_names(items) { are_trips_of(items, trips) }
  require if trips.all_distinct(trip => trip.name) {
    every trip in trips {
      not rewrites.has(trip.name)
        or (made.picked_at(trip) is not none and not made.divides_gaps(trips))
    }
  }

  claim if state.is_valid() and draft.is_sound(state) {
    every key: Key {
      if is_on(made.line, key) and rewrites.has(key.2) and draft.item_at(state, key) is some(item) {
        picks(made, item) and not draft.has_gaps_divided(state, made)
      }
    }
  }

  if state.is_valid() and draft.is_sound(state) {
    prove every name: Text {
      draft.item_at(state, ("TRIP", made.line, name)) == (items.get(name) else none)
    }

    prove every key: Key {
      draft.item_at(state, key) is not some(item) or item.key() == key
    }

    prove are_under_their_names(items)
    prove if draft.has_gaps_divided(state, made) { made.divides_gaps(trips) }
  }
}

// ## Watches

pub spec fn is_on(line: Text, key: Key) -> Bool { key.0 == "TRIP" and key.1 == line }

spec fn State.watch_at(self, id: ScenarioId, line: Text) -> Watch? {
  @watches.row((id.planner, id.name, line))
}

pub spec fn State.is_watched(self, id: ScenarioId, line: Text) -> Bool {
  @watch_at(id, line) is not none
}

pub spec fn State.is_line_overtaken(self, id: ScenarioId, line: Text) -> Bool {
  watch = @watch_at(id, line) else return false
  watch is :overtaken
    or (@line_commits.row(line) is some(version)
      and (watch is not :since(began) or began < version))
}

pub spec fn State.changes_line(self, id: ScenarioId, line: Text) -> Bool {
  any key: Key { is_on(line, key) and @changes_item(id, key) }
}

pub spec fn State.is_line_in_conflict(self, id: ScenarioId, line: Text) -> Bool {
  @is_line_overtaken(id, line) and any key: Key {
    is_on(line, key) and @in_scenario(id, key) != @in_baseline(key)
  }
}

// Whether an edit has begun, kept or ended a line's watch as it should.
pub spec fn State.has_followed(
  self,
  before: State,
  id: ScenarioId,
  made: Edit,
  line: Text,
) -> Bool {
  is_next_watch(
    before.watch_at(id, line),
    @watch_at(id, line),
    @version,
    made.covers_line(line),
    before.changes_line(id, line),
    @changes_line(id, line),
  )
}

spec fn is_next_watch(
  before: Watch?,
  after: Watch?,
  version: Size,
  begins: Bool,
  had_changes: Bool,
  has_changes: Bool,
) -> Bool {
  if not has_changes {
    after is none or (not had_changes and after == before)
  } else if before is none and begins {
    after == some(Watch.since(version))
  } else {
    after == before
  }
}

spec fn Draft.changes_line(self, state: State, line: Text) -> Bool {
  any key: Key { is_on(line, key) and @change_at(state, key) is not none }
}

spec fn WatchDraft.watch_at(self, state: State, line: Text) -> Watch? {
  if @watches.get(line) is some(watch) { watch } else { state.watch_at(@id, line) }
}

// Whether each list in `maybe_changed` has all of its line's changes, and nothing of another line.
spec fn WatchDraft.has_lists_for(self, state: State, draft: Draft) -> Bool {
  every line: Text {
    if @maybe_changed.get(line) is some(keys) { draft.is_listed(state, line, keys) }
  }
}

// Whether a line's list, if it has one, has gained just those of these keys that are on the line.
spec fn WatchDraft.has_extended(self, before: WatchDraft, line: Text, keys: [Key]) -> Bool {
  list = @maybe_changed.get(line) else return true
  before.maybe_changed.get(line) is some(was) and every key: Key {
    list.has(key) == (was.has(key) or (is_on(line, key) and keys.has(key)))
  }
}

spec fn Draft.is_listed(self, state: State, line: Text, keys: [Key]) -> Bool {
  (every key in keys { is_on(line, key) }) and every key: Key {
    if is_on(line, key) and @change_at(state, key) is not none { keys.has(key) }
  }
}

// ## Commits

pub spec fn State.is_in_conflict(self, id: ScenarioId, key: Key) -> Bool {
  @is_overtaken(id, key) and @in_scenario(id, key) != @in_baseline(key)
}

// Whether a commit of `id` has written an item if `is_done`, and has otherwise left it alone.
spec fn State.has_written(self, before: State, id: ScenarioId, key: Key, is_done: Bool) -> Bool {
  if is_done {
    @in_baseline(key) == before.in_scenario(id, key)
      and (@baseline.row(key) is not some(row) or row.version == @version)
  } else {
    identical(@baseline.row(key), before.baseline.row(key))
  }
}

// ## Quotas

spec fn calls_in(change: Change) -> Int {
  if change.item is some(:trip(trip)) { trip.calls.size } else { 0 }
}

pub spec fn State.calls_charged(self, id: ScenarioId) -> Int {
  @scenarios.row((id.planner, id.name))?.calls else 0
}

// Whether a count of calls has gone up or down by just as many as the changes hold.
pub spec fn State.has_added_calls(self, before: State, calls: Int) -> Bool {
  @changes.sum_change(before.changes, calls_in) == calls
}

spec fn calls_of(change: Change?) -> Int {
  if change is some(it) { calls_in(it) } else { 0 }
}

spec fn count_of(change: Change?) -> Int {
  if change is none { 0 } else { 1 }
}

spec fn Draft.calls_added(self, state: State) -> Int {
  calls_added_by(@changes.entries(), state, @id)
}

spec fn calls_added_by(entries: [sorted.Entry<Key, Change?>], state: State, id: ScenarioId) -> Int {
  entries.sum(entry => calls_of(entry.value) - calls_of(state.change_at(id, entry.key)))
}

spec fn Draft.changes_added(self, state: State) -> Int {
  @changes.entries().sum(entry => count_of(entry.value) - count_of(state.change_at(@id, entry.key)))
}

// ## Walks

// Whether a walk is still to give each of its plan's rows, once.
spec fn is_whole_walk<K: store.SavedKey, V: Copy + Owned>(walk: store.Iter<K, V>) -> Bool {
  not walk.has_started
    and walk.plan.is_exact
    and not walk.plan.is_reversed
    and not walk.plan.is_limited
    and identical(walk.rows_left(), walk.plan.rows)
}
