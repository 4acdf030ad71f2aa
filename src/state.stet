// What's saved: the baseline, and each planner's scenarios. A scenario holds only its changes, and
// its network is the baseline with those laid on top.
//
// The tables are private to this module, and every key of a scenario begins with its planner's
// name, so a request can only reach the scenarios of the planner who made it.
//
// The methods that edit are run on a draft, which is discarded if they fail.
part watches, proofs/privacy, proofs/state

import sorted
import server/saved_state
import server/store
import ./edits { Edit, Selection }
import ./lines { LineEdit, Rewrites }
import ./network { Item, Key, PlaceKind, Trip }
import ./rejection { Rejection }
import ./words { Name }

// A planner's quotas, for all of their scenarios together.
const max_scenarios = 100
const max_changes = 1_000_000
const max_calls = 4_000_000

// Nobody else can write during a list of edits, and a short one can touch every item many times
// over. These leave room to remove the largest scenario's items and load the largest network.
const max_touched = 2_000_000
const max_calls_written = 8_000_000

pub data ScenarioId { planner: Text, name: Name }

type ScenarioKey = (Text, Name)
type ChangeKey = (Text, Name, Text, Text, Text)

fn ScenarioId.key(self) -> ScenarioKey { (@planner, @name) }
fn ScenarioId.change_key(self, key: Key) -> ChangeKey { (@planner, @name, key.0, key.1, key.2) }
fn item_key(key: ChangeKey) -> Key { (key.2, key.3, key.4) }

// The version is that of the commit which last wrote the item.
data Published { item: Item, version: Size }

data Scenario { calls: Size = 0 }  // how many calls the trips in its changes have

// `item` is none if the scenario removes it. `replaces` is what `last_commit` gave for the item
// when the change was made.
data Change { item: Item?, replaces: Size? }

pub type State {
  pub readonly version: Size = 0,  // how many commits there have been
  baseline: store.Table<Key, Published> = store.Table(),
  scenarios: store.Table<ScenarioKey, Scenario> = store.Table(),
  changes: store.Table<ChangeKey, Change> = store.Table(),
  watches: store.Table<WatchKey, Watch> = store.Table(),

  // The commit that last removed each item. Without it, an item that was added and then removed
  // would look as if nobody had touched it.
  removals: store.Table<Key, Size> = store.Table(),

  // The last commit that had any trip of each line.
  line_commits: store.Table<Text, Size> = store.Table(),
}

pub State is store.Tables

pub const database = saved_state.Database<State>.new()

pub State is saved_state.Stored {
  // This runs after every change, and nothing is saved if a rule is broken.
  fn rules(before: State, after: State, edit tx: saved_state.Tx) {
    is_commit = after.version == before.version + 1
    tx.guard_rule(
      "the version goes up by one at most",
      is_commit or after.version == before.version,
    )

    is_stamped = after.baseline.all_changes(before.baseline, (key, _, row) => {
      is_commit
        and (row is not some(new) or (new.version == after.version and new.item.key() == key))
    })

    tx.guard_rule("only a commit changes the baseline, and it stamps what it writes", is_stamped)

    is_recorded = after.removals.all_changes(before.removals, (_, _, row) => {
      is_commit and (row is not some(version) or version == after.version)
    })

    tx.guard_rule("only a commit records a removal", is_recorded)

    if not tx.skips_proof {
      proved require if before.is_valid() { after.is_valid() }
    }
  }
}

// ## Scenarios

fn State.scenario(self, id: ScenarioId) -> Scenario {
  @scenarios.get(id.key()) else fail no_such_scenario(id)
}

fn no_such_scenario(id: ScenarioId) -> Rejection {
  Rejection(:missing, "you have no scenario {id.name}")
}

pub fn State.scenarios_of(self, planner: Str) -> List<ScenarioId> {
  claim result.strictly_sorted((a, b) => a.name < b.name)
  claim every id: ScenarioId {
    result.has(id) == (id.planner == planner and @has_scenario(id))
  }

  @scenarios.all().under(planner).keys().map(key => ScenarioId { planner, name: key.1 })
}

pub fn State.change_count(self, id: ScenarioId) -> Int { @changes.count_under(id.key()) }

// **Privacy.** Whether the baseline, and every scenario but this one, are just as they were.
pub spec fn State.only_changed(self, before: State, id: ScenarioId) -> Bool {
  @version == before.version
    and identical(@baseline, before.baseline)
    and identical(@removals, before.removals)
    and identical(@line_commits, before.line_commits)
    and @kept_others(before, id)
    and every key: WatchKey {
      is_of(id, key.0, key.1) or @watches.row(key) == before.watches.row(key)
    }
}

pub spec fn State.kept_others(self, before: State, id: ScenarioId) -> Bool {
  (every key: ScenarioKey {
    is_of(id, key.0, key.1) or identical(@scenarios.row(key), before.scenarios.row(key))
  })
    and every key: ChangeKey {
      is_of(id, key.0, key.1) or identical(@changes.row(key), before.changes.row(key))
    }
}

spec fn is_of(id: ScenarioId, planner: Text, name: Name) -> Bool {
  id.planner == planner and id.name == name
}

pub fn State.create(edit self, id: ScenarioId) {
  claim @only_changed(old self, id)
  claim if (old self).is_valid() { @is_valid() }
  claim if succeeds { @has_scenario(id) and not (old self).has_scenario(id) }
  claim identical(@changes, old @changes)

  if @scenarios.has(id.key()) {
    fail Rejection(:exists, "you already have a scenario {id.name}")
  }

  if @scenarios.count_under(id.planner) >= max_scenarios {
    fail Rejection(:full, "a planner may have {max_scenarios} scenarios")
  }

  @scenarios.insert(id.key(), Scenario {})
}

pub fn State.drop(edit self, id: ScenarioId) {
  claim @only_changed(old self, id)
  claim if (old self).is_valid() { @is_valid() }
  claim succeeds == (old self).has_scenario(id)
  claim if succeeds {
    not @has_scenario(id) and every key: Key { not @changes_item(id, key) }
  }

  claim if succeeds {
    every line: Text { not @is_watched(id, line) }
  }

  _ = @scenario(id)
  for key in @changed_keys(id, :everything) { @changes.remove(id.change_key(key)) }
  for line in @watched_lines(id) { @watches.remove(id.watch_key(line)) }
  @scenarios.remove(id.key())
}

// ## Reading a network

pub fn State.baseline_count(self, kind: Str) -> Int { @baseline.count_under(kind) }

pub fn State.baseline_items(self, selection: Selection) -> List<Item> {
  claim if @is_valid() {
    result.all_distinct(item => item.key()) and every item: Item {
      result.has(item) == (selection.covers(item.key()) and @in_baseline(item.key()) == item)
    }
  }

  claim if @is_valid() { result.strictly_sorted((a, b) => a.key() < b.key()) }

  var items = List<Item>()
  for row in @published_in(selection) {
    invariant if @is_valid() {
      items.strictly_sorted((a, b) => a.key() < b.key()) and every item in items {
        every left: Key {
          if _rest.rows_left().has(left) { item.key() < left }
        }
      }
    }

    invariant if @is_valid() {
      items.all_distinct(item => item.key()) and every item: Item {
        items.has(item)
          == (selection.covers(item.key())
            and @in_baseline(item.key()) == item
            and not _rest.rows_left().has(item.key()))
      }
    }

    items.push(row.value().item)
  }

  items
}

pub fn State.scenario_items(self, id: ScenarioId, selection: Selection) -> List<Item> {
  claim succeeds == @has_scenario(id)
  claim if fails Rejection(rejection) { rejection == no_such_scenario(id) }

  // **A scenario's network** is the baseline with its changes on top, and has each item once.
  claim if succeeds and @is_valid() {
    result.all_distinct(item => item.key()) and every item: Item {
      result.has(item) == (selection.covers(item.key()) and @in_scenario(id, item.key()) == item)
    }
  }

  claim if succeeds and @is_valid() {
    result.strictly_sorted((a, b) => @lists_before(id, a.key(), b.key()))
  }

  _ = @scenario(id)
  var items = List<Item>()
  for row in @published_in(selection) {
    invariant if @is_valid() {
      items.strictly_sorted((a, b) => @lists_before(id, a.key(), b.key())) and every item in items {
        every left: Key {
          if _rest.rows_left().has(left) { item.key() < left }
        }
      }
    }

    invariant if @is_valid() {
      items.all_distinct(item => item.key()) and every item: Item {
        key = item.key()
        items.has(item)
          == (selection.covers(key)
            and @in_scenario(id, key) == item
            and @change_at(id, key) is none
            and not _rest.rows_left().has(key))
      }
    }

    if not @changes.has(id.change_key(row.key())) { items.push(row.value().item) }
  }

  for row in @changes_in(id, selection) {
    invariant if @is_valid() {
      items.strictly_sorted((a, b) => @lists_before(id, a.key(), b.key())) and every item in items {
        every left: ChangeKey {
          if _rest.rows_left().has(left) {
            not @changes_item(id, item.key()) or id.change_key(item.key()) < left
          }
        }
      }
    }

    invariant if @is_valid() {
      items.all_distinct(item => item.key()) and every item: Item {
        key = item.key()
        items.has(item)
          == (selection.covers(key)
            and @in_scenario(id, key) == item
            and not _rest.rows_left().has(id.change_key(key)))
      }
    }

    if row.value().item is some(item) { items.push(item) }
  }

  items
}

// Returns each item that the scenario changes, which is none if it's removed.
pub fn State.changed_items(self, id: ScenarioId) -> List<(Key, Item?)> {
  claim succeeds == @has_scenario(id)
  claim if succeeds {
    result.strictly_sorted((a, b) => a.0 < b.0) and every change: (Key, Item?) {
      result.has(change) == (@changes_item(id, change.0) and @in_scenario(id, change.0) == change.1)
    }
  }

  _ = @scenario(id)
  var changed = List<(Key, Item?)>()
  for row in @changes_in(id, :everything) {
    invariant changed.strictly_sorted((a, b) => a.0 < b.0)
    invariant every it in changed {
      every left: ChangeKey {
        if _rest.rows_left().has(left) { id.change_key(it.0) < left }
      }
    }

    invariant every change: (Key, Item?) {
      changed.has(change)
        == (@changes_item(id, change.0)
          and @in_scenario(id, change.0) == change.1
          and not _rest.rows_left().has(id.change_key(change.0)))
    }

    changed.push((item_key(row.key()), row.value().item))
  }

  changed
}

fn State.changed_keys(self, id: ScenarioId, selection: Selection) -> List<Key> {
  claim result.strictly_sorted((a, b) => a < b)
  claim every key: Key {
    result.has(key) == (selection.covers(key) and @change_at(id, key) is not none)
  }

  @changes_in(id, selection).keys().map(key => item_key(key))
}

fn State.published_in(self, selection: Selection) -> store.Iter<Key, Published> {
  claim is_whole_walk(result) and every key: Key {
    identical(
      result.plan.rows.get(key),
      if selection.covers(key) { @baseline.row(key) } else { none },
    )
  }

  match selection {
    :everything => @baseline.all()
    :of_kind(kind) => @baseline.all().under(kind)
    :under(kind, first) => @baseline.all().under((kind, first))
    :one(kind, first, second) => @baseline.all().under((kind, first, second))
  }
}

fn State.changes_in(self, id: ScenarioId, selection: Selection) -> store.Iter<ChangeKey, Change> {
  claim is_whole_walk(result) and every key: ChangeKey {
    is_wanted = is_of(id, key.0, key.1) and selection.covers((key.2, key.3, key.4))
    identical(result.plan.rows.get(key), if is_wanted { @changes.row(key) } else { none })
  }

  ScenarioId { planner, name } = id
  match selection {
    :everything => @changes.all().under((planner, name))
    :of_kind(kind) => @changes.all().under((planner, name, kind))
    :under(kind, first) => @changes.all().under((planner, name, kind, first))
    :one(kind, first, second) => @changes.all().under((planner, name, kind, first, second))
  }
}

// ## Editing a scenario

// Where a list of edits went wrong.
pub data BadEdit { index: Size, rejection: Rejection }

pub fn State.apply_all(edit self, id: ScenarioId, edit_list: [Edit]) {
  claim @only_changed(old self, id)
  claim if (old self).is_valid() { @is_valid() }
  claim if fails { identical(self, old self) }

  // **Edits.** Each item ends up as the last edit that touches it leaves it. The rest aren't
  // changed.
  claim if succeeds {
    every key: Key {
      match last_edit(edit_list, edit_list.size, key) {
        some(last) => @is_left_by(id, key, last)
        none => @keeps_change(old self, id, key)
      }
    }
  }

  // **LINE edits and watches.** These depend on what each edit finds, so they're claimed of a
  // single one. `Draft.apply` and `WatchDraft.follow` claim the same of each edit in a list.
  claim if succeeds and (old self).is_valid() and edit_list is [:line(made)] {
    @is_rewritten_by(old self, id, made)
  }

  claim if succeeds and edit_list is [made] {
    every line: Text { @has_followed(old self, id, made, line) }
  }

  // **Quotas.** A scenario is charged for the calls that it gains, and gets back those that it
  // loses.
  claim if succeeds {
    @has_added_calls(old self, @calls_charged(id) - (old self).calls_charged(id))
  }

  scenario = @scenario(id)
  before = Usage {
    changes: @changes.count_under(id.planner),
    calls: @scenarios.all().under(id.planner).values().sum(each => each.calls),
  }

  var draft = Draft { id, usage: before }, watching = WatchDraft { id }
  spec empty = draft
  for index, next in edit_list {
    // This is what `save` needs.
    invariant draft.id == id and draft.is_sound(self)
    invariant draft.usage.calls == before.calls + draft.calls_added(self)
    invariant every key: Key {
      match last_edit(edit_list, index, key) {
        some(last) => draft.is_left_by(self, key, last)
        none => not draft.changes.has(key)
      }
    }

    invariant watching.id == id and watching.has_lists_for(self, draft)
    invariant every line: Text {
      watch = watching.watch_at(self, line)
      watch is none or watch == @watch_at(id, line) or watch == some(Watch.since(@version))
    }

    invariant if index == 0 { identical(draft, empty) and watching.watches.is_empty() }
    invariant if index == 1 and @is_valid() and edit_list[0] is :line(made) {
      draft.is_rewritten_by(empty, self, made)
    }

    invariant if index == 1 {
      every line: Text {
        is_next_watch(
          @watch_at(id, line),
          watching.watch_at(self, line),
          @version,
          edit_list[0].covers_line(line),
          @changes_line(id, line),
          draft.changes_line(self, line),
        )
      }
    }

    spec earlier = draft
    keys = draft.apply(self, next) catch rejection { fail BadEdit { index, rejection } }
    watching.follow(self, draft, next, keys, proof_only(earlier))
  }

  @save(draft)
  @save_watches(watching)

  // `save` speaks of items' keys, and `is_valid` of the table's.
  prove every key: ChangeKey {
    if is_of(id, key.0, key.1) {
      identical(@change_at(id, item_key(key)), draft.change_at(old self, item_key(key)))
    }
  }

  @scenarios.put(id.key(), Scenario { calls: scenario.calls + draft.usage.calls - before.calls })
}

// What all of a planner's scenarios hold. It's kept up to date during a list of edits, since
// counting the rows again for each one is slow.
data Usage { changes: Size, calls: Size }

// What a list of edits has done so far. It's saved at the end, with one write for each item, since
// the store is very slow to remove many rows that the same change has put.
type Draft {
  id: ScenarioId,
  usage: Usage,
  changes: sorted.SortedMap<Key, Change?> = sorted.SortedMap.new(),  // none follows the baseline
  touched: Size = 0,  // An item counts each time that an edit touches it.
  calls_written: Size = 0,
}
  claim @changes.is_valid()

fn State.save(edit self, draft: Draft) {
  proved require draft.is_sound(self)
  claim @only_changed(old self, draft.id) and identical(@scenarios, old @scenarios)
  claim identical(@watches, old @watches)
  claim every key: Key {
    identical(@change_at(draft.id, key), draft.change_at(old self, key))
  }

  claim @has_added_calls(old self, draft.calls_added(old self))

  for entry in draft.changes.iter() {
    invariant every key: Key {
      is_left = any it in _rest.entries() { it.key == key }
      identical(
        @change_at(draft.id, key),
        if is_left { (old self).change_at(draft.id, key) } else { draft.change_at(old self, key) },
      )
    }

    invariant if (old self).is_valid() { @is_valid() }
    invariant _rest.entries().all_distinct(it => it.key)
    invariant every it in _rest.entries() { identical(draft.changes.get(it.key), some(it.value)) }
    invariant @has_added_calls(
      old self,
      draft.calls_added(old self) - calls_added_by(_rest.entries(), old self, draft.id),
    )

    match entry.value {
      some(change) => @changes.put(draft.id.change_key(entry.key), change)
      none => @changes.remove(draft.id.change_key(entry.key))
    }
  }
}

// Returns the keys of the items that it has written.
fn Draft.apply(edit self, state: State, next: Edit) -> List<Key> {
  claim if succeeds { @follows(old self, state) }
  claim if succeeds {
    every key: Key {
      if next.touches(key) { @is_left_by(state, key, next) } else { @keeps(old self, key) }
    }
  }

  claim if succeeds {
    every key: Key { result.has(key) or @keeps(old self, key) }
  }

  claim if succeeds and next is :remove(_) {
    (every key in result { next.touches(key) }) and every key: Key {
      if next.touches(key) { result.has(key) or @change_at(state, key) is none }
    }
  }

  claim if succeeds and next is :line(made) and state.is_valid() and (old self).is_sound(state) {
    @is_rewritten_by(old self, state, made)
  }

  match next {
    :put(item) => {
      @check_places(state, item)
      @set(state, item.key(), item)
      [item.key()]
    }
    :put_service(service) => {
      @check_places(state, :trip(service.first))
      var keys = List<Key>()
      for number in 0..service.trip_count() {
        invariant @follows(old self, state) and every key: Key {
          if any done in 0..number { service.is_key(done, key) } {
            @is_left_by(state, key, next)
          } else {
            @keeps(old self, key)
          }
        }

        item = Item.trip(service.trip(number))
        keys.push(item.key())
        @set(state, item.key(), item)
      }

      keys
    }
    :line(line_edit) => @rewrite_line(state, line_edit)
    :remove(selection) => {
      // This includes what's removed already, since removing it again settles a conflict.
      published = state.published_in(selection).keys()
      added = @edited_keys(state, selection).filter(key => not state.baseline.has(key))
      if published.is_empty() and not @changes_any(state, added) {
        fail Rejection(:missing, "there's nothing like that to remove")
      }

      keys = published + added
      for done, key in keys {
        invariant @follows(old self, state) and every it: Key {
          if keys[..done].has(it) { @is_left_by(state, it, next) } else { @keeps(old self, it) }
        }

        @set(state, key, none)
      }

      keys
    }
    :revert(selection) => {
      keys = @edited_keys(state, selection)
      if not @changes_any(state, keys) {
        fail Rejection(:missing, "there's no such change to revert")
      }

      for done, key in keys {
        invariant @follows(old self, state) and every it: Key {
          if keys[..done].has(it) { @change_at(state, it) is none } else { @keeps(old self, it) }
        }

        @put(state, key, none)
      }

      keys
    }
  }
}

fn Draft.rewrite_line(edit self, state: State, line_edit: LineEdit) -> List<Key> {
  claim if succeeds { @follows(old self, state) }
  claim if succeeds {
    every key: Key {
      (result.has(key) and is_on(line_edit.line, key)) or @keeps(old self, key)
    }
  }

  claim if succeeds and state.is_valid() and (old self).is_sound(state) {
    @is_rewritten_by(old self, state, line_edit)
  }

  line = line_edit.line
  for stop in line_edit.added_stops() {
    if @place_kind(state, stop) is not some(:stop(_)) {
      fail Rejection(:missing, "LINE {line} needs a stop {stop}")
    }
  }

  items = @items_on(state, line)
  names = items.keys()
  spec found = items
  trips = trips_in(items)
  var rewrites =
    line_edit.rewrites(trips, max_calls_written - @calls_written) else fail too_much_work()
  proof only_picked_items_are_rewritten(self, state, line_edit, found, trips, rewrites)

  // It has read the whole line, however few trips it picks and however short it leaves them.
  calls = max(trips.sum(trip => trip.calls.size), lines.calls_after(trips, rewrites))
  @count_work(names.count(name => not rewrites.has(name)) + rewrites.size, calls)

  var keys = List<Key>()
  spec all = rewrites
  for name, edit trip in rewrites {
    invariant @follows(old self, state) and every it: Key {
      @keeps_conflict(old self, state, it)
        and (@keeps(old self, it)
          or (keys.has(it) and is_on(line, it) and all.has(it.2) and not _rest.has(it.2)))
    }

    key = network.trip_key(line, name)
    @rewrite(state, key, if trip.take() is some(it) { :trip(it) } else { none })
    keys.push(key)
  }

  // This comes last, since a later trip may make room for an earlier one.
  @check_quotas()
  keys
}

// Returns a line's trips by name, with none for those that are removed. Reading each layer in order
// is much faster than looking for each trip in all three.
fn Draft.items_on(self, state: State, line: Text) -> Map<Text, Item?> {
  claim every key: Key {
    if is_on(line, key) { @item_at(state, key) == (result.get(key.2) else none) }
  }

  selection = Selection.under("TRIP", line)
  var items = Map<Text, Item?>()
  touched = @changes.iter().at_least(selection.first_key())
  proof touched.is_ascending_when_valid()
  for entry in touched {
    invariant sorted.is_ascending(_rest.entries())
    invariant every it in _rest.entries() {
      selection.first_key() <= it.key and identical(@changes.get(it.key), some(it.value))
    }

    invariant every key: Key {
      is_left = any it in _rest.entries() { it.key == key }
      if is_on(line, key) {
        @has_read(state, items, key, @changes.has(key) and not is_left)
      }
    }

    if not selection.has(entry.key) { break }
    items[entry.key.2] = if entry.value is some(change) {
      change.item
    } else {
      state.baseline.get(entry.key)?.item
    }
  }

  for row in state.changes_in(@id, selection) {
    invariant every key: Key {
      is_done = state.changes_item(@id, key) and not _rest.rows_left().has(@id.change_key(key))
      if is_on(line, key) { @has_read(state, items, key, @changes.has(key) or is_done) }
    }

    name = row.key().4
    if not items.has(name) { items[name] = row.value().item }
  }

  for row in state.published_in(selection) {
    invariant every key: Key {
      is_edited = @changes.has(key) or state.changes_item(@id, key)
      is_done = state.in_baseline(key) is not none and not _rest.rows_left().has(key)
      if is_on(line, key) { @has_read(state, items, key, is_edited or is_done) }
    }

    name = row.key().2
    if not items.has(name) { items[name] = row.value().item }
  }

  items
}

fn trips_in(take items: Map<Text, Item?>) -> List<Trip> {
  claim if are_under_their_names(old items) { are_trips_of(old items, result) }

  var trips = List<Trip>()
  for _, edit item in items {
    invariant if are_under_their_names(old items) {
      trips.all_distinct(trip => trip.name) and every trip: Trip {
        trips.has(trip) == (has_trip(old items, trip) and not _rest.has(trip.name))
      }
    }

    if item.take() is some(:trip(trip)) { trips.push(trip) }
  }

  trips
}

// This builds on the scenario's own item, so unlike `set`, it doesn't settle a conflict.
fn Draft.rewrite(edit self, state: State, key: Key, take item: Item?) {
  proved require item is not some(new) or new.key() == key
  claim @follows(old self, state)
  claim @item_at(state, key) == old item and @keeps_conflict(old self, state, key)
  claim every other: Key { other == key or @keeps(old self, other) }

  replaces = match @changes.get(key) {
    some(some(earlier)) => earlier.replaces
    some(none) => state.last_commit(key)
    none =>
      state.changes.read(@id.change_key(key), saved => saved.replaces) else state.last_commit(key)
  }

  @record(state, key, if state.is_published(key, item) { none } else { Change { item, replaces } })
}

fn Draft.change(self, state: State, key: Key) -> Change? {
  claim identical(result, @change_at(state, key))

  if @changes.get(key) is some(change) { change } else { state.changes.get(@id.change_key(key)) }
}

fn Draft.is_changed(self, state: State, key: Key) -> Bool {
  if @changes.get(key) is some(change) {
    change is not none
  } else {
    state.changes.has(@id.change_key(key))
  }
}

fn Draft.changes_any(self, state: State, keys: [Key]) -> Bool {
  keys.any(key => @is_changed(state, key))
}

// Returns the selected items that the scenario changed before, or that the draft has touched.
fn Draft.edited_keys(self, state: State, selection: Selection) -> List<Key> {
  claim every key: Key {
    result.has(key)
      == (selection.covers(key) and (@changes.has(key) or state.changes_item(@id, key)))
  }

  var keys = state.changed_keys(@id, selection).filter(key => not @changes.has(key))
  touched = @changes.iter().at_least(selection.first_key())
  proof touched.is_ascending_when_valid()
  prove every key: Key { not selection.covers(key) or selection.first_key() <= key }
  for entry in touched {
    invariant sorted.is_ascending(_rest.entries())
    invariant every it in _rest.entries() {
      selection.first_key() <= it.key and @changes.has(it.key)
    }

    invariant every key: Key {
      is_left = any it in _rest.entries() { it.key == key }
      keys.has(key)
        == (selection.covers(key)
          and not is_left
          and (@changes.has(key) or state.changes_item(@id, key)))
    }

    if not selection.has(entry.key) { break }
    keys.push(entry.key)
  }

  keys
}

fn Draft.check_places(self, state: State, item: Item) {
  item.check_places(name => @place_kind(state, name))
}

fn Draft.place_kind(self, state: State, name: Str) -> PlaceKind? {
  key = network.place_key(name)
  item = if @change(state, key) is some(change) {
    change.item
  } else {
    state.baseline.get(key)?.item
  }

  :place(place) = try item else return none
  place.kind
}

fn Draft.set(edit self, state: State, key: Key, take item: Item?) {
  proved require item is not some(new) or new.key() == key
  claim if succeeds { @follows(old self, state) }
  claim if succeeds { @item_at(state, key) == old item and @is_fresh(state, key) }
  claim every other: Key { other == key or @keeps(old self, other) }

  @calls_written += item?.call_count() else 0
  is_same = state.is_published(key, item)
  @put(state, key, if is_same { none } else { Change { item, replaces: state.last_commit(key) } })
}

// Whether the baseline has an item just like this, or lacks it if it's none.
fn State.is_published(self, key: Key, item: Item?) -> Bool {
  // `read` doesn't copy the baseline's trip, which may be long.
  @baseline.read(key, published => item == published.item) else (item is none)
}

fn Draft.put(edit self, state: State, key: Key, take change: Change?) {
  proved require change is not some(new) or state.can_hold(@id, key, new)
  claim if succeeds {
    @follows(old self, state) and identical(@changes.get(key), some(old change))
  }

  claim every other: Key { other == key or @keeps(old self, other) }

  @count_work(1, 0)
  @record(state, key, change)
  @check_quotas()
}

// The caller has to count the work and check the quotas.
fn Draft.record(edit self, state: State, key: Key, take change: Change?) {
  proved require if @is_sound(state) and change is some(new) { state.can_hold(@id, key, new) }
  claim @follows(old self, state) and identical(@changes.get(key), some(old change))
  claim every other: Key { other == key or @keeps(old self, other) }

  if change is some(new) {
    @usage.changes += 1
    @usage.calls += new.item?.call_count() else 0
  }

  replaced = @changes.put(key, change) else state.changes.get(@id.change_key(key))
  if replaced is some(earlier) {
    @usage.changes -= 1
    @usage.calls -= earlier.item?.call_count() else 0
  }
}

fn Draft.check_quotas(self) {
  if @usage.changes > max_changes or @usage.calls > max_calls {
    fail Rejection(:full, "your scenarios may hold {max_changes} changes and {max_calls} calls")
  }
}

fn Draft.count_work(edit self, items: Size, calls: Size) {
  @touched += items
  @calls_written += calls
  if @touched > max_touched or @calls_written > max_calls_written { fail too_much_work() }
}

fn too_much_work() -> Rejection {
  Rejection(:full, "a LOAD may touch {max_touched} items and write {max_calls_written} calls")
}

// ## Committing

// Returns the keys of the items that were committed after this scenario changed them.
pub fn State.conflicts(self, id: ScenarioId) -> List<Key> {
  claim succeeds == @has_scenario(id)
  claim if succeeds { result.strictly_sorted((a, b) => a < b) }
  claim if succeeds {
    every key: Key { result.has(key) == @is_in_conflict(id, key) }
  }

  _ = @scenario(id)
  var keys = List<Key>()
  for row in @changes_in(id, :everything) {
    invariant every it in keys {
      every left: ChangeKey {
        if _rest.rows_left().has(left) { id.change_key(it) < left }
      }
    }

    invariant every it: Key {
      keys.has(it) == (@is_in_conflict(id, it) and not _rest.rows_left().has(id.change_key(it)))
    }

    key = item_key(row.key())
    if @is_conflict(key, row.value()) { keys.push(key) }
  }

  keys
}

fn State.is_conflict(self, key: Key, change: Change) -> Bool {
  change.replaces != @last_commit(key) and change.item != @baseline.get(key)?.item
}

// Returns the version of the commit that last wrote or removed an item.
fn State.last_commit(self, key: Key) -> Size? {
  claim result == @committed_at(key)

  @baseline.read(key, published => published.version) else @removals.get(key)
}

// Makes the scenario's network the baseline, and drops the scenario. `seen_version` is the baseline
// that the planner means to replace.
pub fn State.commit(edit self, id: ScenarioId, seen_version: Int) {
  claim @kept_others(old self, id)
  claim if (old self).is_valid() { @is_valid() }

  // Nobody replaces a baseline other than the one that they name.
  claim if succeeds {
    old @version == seen_version and @version == seen_version + 1
  }

  // **Commits.** The scenario's network becomes the baseline, and the scenario is gone.
  claim if succeeds {
    every key: Key { @in_baseline(key) == (old self).in_scenario(id, key) }
  }

  claim if succeeds {
    not @has_scenario(id) and every key: Key { not @changes_item(id, key) }
  }

  // **Nobody's commit is undone unnoticed.** An item that was committed after this scenario changed
  // it stays as it is. Another scenario's change is overtaken if this commit has its item, and
  // stays so.
  claim if succeeds {
    every key: Key {
      if (old self).is_overtaken(id, key) { @in_baseline(key) == (old self).in_baseline(key) }
    }
  }

  claim if succeeds and (old self).is_valid() {
    every other: ScenarioId {
      every key: Key {
        if @changes_item(other, key) {
          @is_overtaken(other, key)
            == ((old self).is_overtaken(other, key) or (old self).changes_item(id, key))
        }
      }
    }
  }

  // **A watched line isn't mixed with a later commit.** A commit overtakes every watch on the
  // lines that it has, and nothing is committed on a line whose watch is overtaken.
  claim if succeeds {
    every key: Key {
      if key.0 == "TRIP" and (old self).is_line_overtaken(id, key.1) {
        @in_baseline(key) == (old self).in_baseline(key)
      }
    }
  }

  claim if succeeds {
    every other: ScenarioId {
      every line: Text {
        @is_watched(other, line) == (other != id and (old self).is_watched(other, line))
          and if @is_watched(other, line) and (old self).is_valid() {
            @is_line_overtaken(other, line)
              == ((old self).is_line_overtaken(other, line) or (old self).changes_line(id, line))
          }
      }
    }
  }

  // It's refused just when it's missing, stale, in conflict or not a whole network, and then
  // changes nothing.
  claim if succeeds { (old self).has_scenario(id) }
  claim if (old self).scenario_items(id, :everything) returns items {
    if (old self).is_valid() {
      succeeds
        == (seen_version == old @version
          and network.can_be_used(items)
          and (every line: Text { not (old self).is_line_in_conflict(id, line) })
          and every key: Key { not (old self).is_in_conflict(id, key) })
    }
  }

  claim if fails { identical(self, old self) }

  _ = @scenario(id)
  if seen_version != @version { fail Rejection(:stale, "the baseline is now {@version}") }
  if @line_conflicts(id).first() is some(line) {
    fail Rejection(:conflict, "LINE {line} was committed after you changed it")
  }

  if @conflicts(id).first() is some(key) {
    fail Rejection(:conflict, "{network.key_text(key)} was committed after you changed it")
  }

  network.check_whole(@scenario_items(id, :everything))

  @version += 1
  changed = @changes_in(id, :everything).to_list()
  var removed = List<Key>()
  for done, (key, change) in changed {
    invariant if (old self).is_valid() { @is_valid() }
    invariant every it: Key {
      is_done = any i in 0..done { changed[i].0 == id.change_key(it) }
      @has_written(old self, id, it, is_done)
        and removed.has(it) == (is_done and @in_baseline(it) is none)
    }

    match change.item {
      some(item) => @baseline.put(item_key(key), Published { item, version: @version })
      none => {
        @baseline.remove(item_key(key))
        removed.push(item_key(key))
      }
    }
  }

  committed_lines = @changed_lines(id)
  @drop(id)
  @record_removals(removed)
  @record_line_commits(committed_lines)
}

// A removal only matters to the scenarios that have changed its item, so the others needn't be
// kept. Waiting until they're the majority spreads the cost of reading every change over many
// removals.
fn State.record_removals(edit self, removed: [Key]) {
  claim identical(self, State { ..old self, removals: @removals })
  claim every key: Key {
    @removals.row(key) is not some(version)
      or version == @version
      or version == (old @removals).row(key)
  }

  claim every key: ChangeKey {
    if @changes.row(key) is not none {
      @removals.row(item_key(key))
        == if removed.has(item_key(key)) {
          some(@version)
        } else {
          (old @removals).row(item_key(key))
        }
    }
  }

  if @removals.size() + removed.size <= 2 * @changes.size() {
    for key in removed { @removals.put(key, @version) }
    return
  }

  var changed = Set<Key>()
  for row in @changes.all() {
    invariant every key: ChangeKey {
      @changes.row(key) is none or _rest.rows_left().has(key) or changed.has(item_key(key))
    }

    changed.add(item_key(row.key()))
  }

  for key in @removals.all().keys() {
    if not changed.has(key) { @removals.remove(key) }
  }

  // These go in last, since the store is slow to remove many rows that the same change has put.
  for key in removed {
    if changed.has(key) { @removals.put(key, @version) }
  }
}
