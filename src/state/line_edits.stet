// Makes a LINE edit in a draft. It reads the line's trips, has src/lines.stet work out the new
// ones, and writes those back.
part of state

fn Draft.rewrite_line(edit self, state: State, line_edit: LineEdit) -> List<Key> {
  claim if succeeds { @follows(old self, state) }
  claim if succeeds {
    every key: Key {
      (result.has(key) and is_on(line_edit.line, key)) or @keeps(old self, key)
    }
  }

  claim if succeeds and state.is_valid() and (old self).is_sound(state) {
    @is_rewritten_by(old self, state, line_edit)
  }

  line = line_edit.line
  for stop in line_edit.added_stops() {
    if @place_kind(state, stop) is not some(:stop(_)) {
      fail Rejection(:missing, "LINE {line} needs a stop {stop}")
    }
  }

  items = @items_on(state, line)
  names = items.keys()
  spec found = items
  trips = trips_in(items)
  var rewrites =
    line_edit.rewrites(trips, max_calls_written - @calls_written) else fail too_much_work()
  proof only_picked_items_are_rewritten(self, state, line_edit, found, trips, rewrites)

  // It has read the whole line, however few trips it picks and however short it leaves them.
  calls = max(trips.sum(trip => trip.calls.size), lines.calls_after(trips, rewrites))
  @count_work(names.count(name => not rewrites.has(name)) + rewrites.size, calls)

  var keys = List<Key>()
  spec all = rewrites
  for name, edit trip in rewrites {
    invariant @follows(old self, state) and every it: Key {
      @keeps_conflict(old self, state, it)
        and (@keeps(old self, it)
          or (keys.has(it) and is_on(line, it) and all.has(it.2) and not _rest.has(it.2)))
    }

    key = network.trip_key(line, name)
    @write_unchecked_keeping_conflict(
      state,
      key,
      if trip.take() is some(it) { :trip(it) } else { none },
    )
    keys.push(key)
  }

  // This comes last, since a later trip may make room for an earlier one.
  @check_quotas()
  keys
}

// Returns a line's trips by name, with none for those that are removed. Reading each layer in order
// is much faster than looking for each trip in all three.
fn Draft.items_on(self, state: State, line: Text) -> Map<Text, Item?> {
  claim every key: Key {
    if is_on(line, key) { @item_at(state, key) == (result.get(key.2) else none) }
  }

  selection = Selection.under("TRIP", line)
  var items = Map<Text, Item?>()
  touched = @changes.iter().at_least(selection.first_key())
  proof touched.is_ascending_when_valid()
  for entry in touched {
    invariant sorted.is_ascending(_rest.entries())
    invariant every it in _rest.entries() {
      selection.first_key() <= it.key and identical(@changes.get(it.key), some(it.value))
    }

    invariant every key: Key {
      is_left = any it in _rest.entries() { it.key == key }
      if is_on(line, key) {
        @has_read(state, items, key, @changes.has(key) and not is_left)
      }
    }

    if not selection.has(entry.key) { break }
    items[entry.key.2] = if entry.value is some(change) {
      change.item
    } else {
      state.baseline.get(entry.key)?.item
    }
  }

  for row in state.changes_in(@id, selection) {
    invariant every key: Key {
      is_done = state.changes_item(@id, key) and not _rest.rows_left().has(@id.change_key(key))
      if is_on(line, key) { @has_read(state, items, key, @changes.has(key) or is_done) }
    }

    name = row.key().4
    if not items.has(name) { items[name] = row.value().item }
  }

  for row in state.published_in(selection) {
    invariant every key: Key {
      is_edited = @changes.has(key) or state.changes_item(@id, key)
      is_done = state.in_baseline(key) is not none and not _rest.rows_left().has(key)
      if is_on(line, key) { @has_read(state, items, key, is_edited or is_done) }
    }

    name = row.key().2
    if not items.has(name) { items[name] = row.value().item }
  }

  items
}

fn trips_in(take items: Map<Text, Item?>) -> List<Trip> {
  claim if are_under_their_names(old items) { are_trips_of(old items, result) }

  var trips = List<Trip>()
  for _, edit item in items {
    invariant if are_under_their_names(old items) {
      trips.all_distinct(trip => trip.name) and every trip: Trip {
        trips.has(trip) == (has_trip(old items, trip) and not _rest.has(trip.name))
      }
    }

    if item.take() is some(:trip(trip)) { trips.push(trip) }
  }

  trips
}
