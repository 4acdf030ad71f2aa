// A draft lies on top of a scenario's saved changes, as those lie on top of the baseline.
part of state

// What a draft has for an item that it has touched. It's none if the item follows the baseline.
type Entry = Change?

// What a list of edits has done so far. It's saved at the end, with one write for each item, since
// the store is very slow to remove many rows that the same change has put.
type Draft {
  id: ScenarioId,
  held: Holdings,
  changes: sorted.SortedMap<Key, Entry> = sorted.SortedMap.new(),
  touched: Size = 0,  // An item counts each time that an edit touches it.
  calls_written: Size = 0,
}
  claim @changes.is_valid()

// ## Reading

// Calls `f` on the scenario's change to an item, if it has one. That doesn't copy a long trip.
inline fn Draft.read_change<R: Owned>(self, state: State, key: Key, f: fn(Change) -> R) -> R? {
  @read_entry_or_saved(state, key, @changes.get(key), f)
}

// The same, for a caller that has already looked for the item's entry in the draft.
inline fn Draft.read_entry_or_saved<R: Owned>(
  self,
  state: State,
  key: Key,
  entry: read Entry?,
  f: fn(Change) -> R,
) -> R? {
  match entry {
    some(some(change)) => some(f(change))
    some(none) => none
    none => state.changes.read(@id.change_key(key), saved => f(saved))
  }
}

fn Draft.is_changed(self, state: State, key: Key) -> Bool {
  claim result == (@change_at(state, key) is not none)

  @read_change(state, key, _ => true) else false
}

fn Draft.changes_any(self, state: State, keys: [Key]) -> Bool {
  keys.any(key => @is_changed(state, key))
}

// Returns the selected items that the scenario changed before, or that the draft has touched.
fn Draft.edited_keys(self, state: State, selection: Selection) -> List<Key> {
  claim every key: Key {
    result.has(key)
      == (selection.covers(key) and (@changes.has(key) or state.changes_item(@id, key)))
  }

  var keys = state.changed_keys(@id, selection).filter(key => not @changes.has(key))
  touched = @changes.iter().at_least(selection.first_key())
  proof touched.is_ascending_when_valid()
  prove every key: Key { not selection.covers(key) or selection.first_key() <= key }
  for entry in touched {
    invariant sorted.is_ascending(_rest.entries())
    invariant every it in _rest.entries() {
      selection.first_key() <= it.key and @changes.has(it.key)
    }

    invariant every key: Key {
      is_left = any it in _rest.entries() { it.key == key }
      keys.has(key)
        == (selection.covers(key)
          and not is_left
          and (@changes.has(key) or state.changes_item(@id, key)))
    }

    if not selection.has(entry.key) { break }
    keys.push(entry.key)
  }

  keys
}

fn Draft.check_places(self, state: State, item: Item) {
  item.check_places(name => @place_kind(state, name))
}

fn Draft.place_kind(self, state: State, name: Str) -> PlaceKind? {
  key = network.place_key(name)
  item = @read_change(state, key, change => change.item) else state.baseline.get(key)?.item
  :place(place) = try item else return none
  place.kind
}

// Whether the baseline has an item just like this, or lacks it if it's none.
fn State.is_published(self, key: Key, item: Item?) -> Bool {
  // `read` doesn't copy the baseline's trip, which may be long.
  @baseline.read(key, published => item == published.item) else (item is none)
}

// ## Writing
// A write that's "within limits" counts toward the list's work, and checks the planner's quotas.
// One that's "unchecked" leaves both to its caller.

// The planner has stated this item afresh, which settles any conflict that it had.
fn Draft.write_within_limits_and_settle(edit self, state: State, key: Key, take item: Item?) {
  proved require item is not some(new) or new.key() == key
  claim if succeeds { @follows(old self, state) }
  claim if succeeds { @item_at(state, key) == old item and @is_fresh(state, key) }
  claim every other: Key { other == key or @keeps(old self, other) }

  @calls_written += item?.call_count() else 0
  is_same = state.is_published(key, item)
  @write_within_limits(
    state,
    key,
    if is_same { none } else { Change { item, replaces: state.last_commit(key) } },
  )
}

fn Draft.write_within_limits(edit self, state: State, key: Key, take change: Change?) {
  proved require change is not some(new) or state.can_hold(@id, key, new)
  claim if succeeds {
    @follows(old self, state) and identical(@changes.get(key), some(old change))
  }

  claim every other: Key { other == key or @keeps(old self, other) }

  @count_work(1, 0)
  @write_unchecked(state, key, change)
  @check_quotas()
}

// This is for an item that was worked out from the scenario's own, so it settles nothing.
fn Draft.write_unchecked_keeping_conflict(edit self, state: State, key: Key, take item: Item?) {
  proved require item is not some(new) or new.key() == key
  claim @follows(old self, state)
  claim @item_at(state, key) == old item and @keeps_conflict(old self, state, key)
  claim every other: Key { other == key or @keeps(old self, other) }

  replaces = @read_change(state, key, earlier => earlier.replaces) else state.last_commit(key)
  is_same = state.is_published(key, item)
  @write_unchecked(state, key, if is_same { none } else { Change { item, replaces } })
}

// Every write ends here, which keeps `held` up to date.
fn Draft.write_unchecked(edit self, state: State, key: Key, take change: Change?) {
  proved require if @is_sound(state) and change is some(new) { state.can_hold(@id, key, new) }
  claim @follows(old self, state) and identical(@changes.get(key), some(old change))
  claim every other: Key { other == key or @keeps(old self, other) }

  if change is some(new) {
    @held.changes += 1
    @held.calls += new.call_count()
  }

  replaced = @changes.put(key, change)
  if @read_entry_or_saved(state, key, replaced, earlier => earlier.call_count()) is some(calls) {
    @held.changes -= 1
    @held.calls -= calls
  }
}

// ## Saving

fn State.save(edit self, draft: Draft) {
  proved require draft.is_sound(self)
  claim @only_changed(old self, draft.id) and identical(@scenarios, old @scenarios)
  claim identical(@watches, old @watches)
  claim every key: Key {
    identical(@change_at(draft.id, key), draft.change_at(old self, key))
  }

  claim @has_added_calls(old self, draft.calls_added(old self))

  for entry in draft.changes.iter() {
    invariant every key: Key {
      is_left = any it in _rest.entries() { it.key == key }
      identical(
        @change_at(draft.id, key),
        if is_left { (old self).change_at(draft.id, key) } else { draft.change_at(old self, key) },
      )
    }

    invariant if (old self).is_valid() { @is_valid() }
    invariant _rest.entries().all_distinct(it => it.key)
    invariant every it in _rest.entries() { identical(draft.changes.get(it.key), some(it.value)) }
    invariant @has_added_calls(
      old self,
      draft.calls_added(old self) - calls_added_by(_rest.entries(), old self, draft.id),
    )

    match entry.value {
      some(change) => @changes.put(draft.id.change_key(entry.key), change)
      none => @changes.remove(draft.id.change_key(entry.key))
    }
  }
}
