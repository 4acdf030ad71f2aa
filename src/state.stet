// What's saved: the baseline, and each planner's scenarios. A scenario holds only its changes, and
// its network is the baseline with those laid on top.
//
// The tables are private to this module, and every key of a scenario begins with its planner's
// name, so a request can only reach the scenarios of the planner who made it.
//
// This file has the tables and their rules, and src/state/ has a part for each job that's done on
// them. If a method that edits fails, the store discards all that it has written.
part state/listings, state/editing, state/drafts, state/line_edits, state/quotas
part state/watches, state/commits
part proofs/privacy, proofs/state

import sorted
import server/saved_state
import server/store
import ./edits { Edit, Selection }
import ./lines { LineEdit, Rewrites }
import ./network { Item, Key, PlaceKind, Trip }
import ./rejection { Rejection }
import ./words { Name }

pub data ScenarioId { planner: Text, name: Name }

type ScenarioKey = (Text, Name)
type ChangeKey = (Text, Name, Text, Text, Text)

fn ScenarioId.key(self) -> ScenarioKey { (@planner, @name) }
fn ScenarioId.change_key(self, key: Key) -> ChangeKey { (@planner, @name, key.0, key.1, key.2) }
fn item_key(key: ChangeKey) -> Key { (key.2, key.3, key.4) }

// The version is that of the commit which last wrote the item.
data Published { item: Item, version: Size }

data Scenario { calls: Size = 0 }  // how many calls the trips in its changes have

// `item` is none if the scenario removes it. `replaces` is what `last_commit` gave for the item
// when the change was made.
data Change { item: Item?, replaces: Size? }

pub type State {
  pub readonly version: Size = 0,  // how many commits there have been
  baseline: store.Table<Key, Published> = store.Table(),
  scenarios: store.Table<ScenarioKey, Scenario> = store.Table(),
  changes: store.Table<ChangeKey, Change> = store.Table(),
  watches: store.Table<WatchKey, Watch> = store.Table(),

  // The commit that last removed each item. Without it, an item that was added and then removed
  // would look as if nobody had touched it.
  removals: store.Table<Key, Size> = store.Table(),

  // The last commit that had any trip of each line.
  line_commits: store.Table<Text, Size> = store.Table(),
}

pub State is store.Tables

pub const database = saved_state.Database<State>.new()

pub State is saved_state.Stored {
  // This runs after every change, and nothing is saved if a rule is broken.
  fn rules(before: State, after: State, edit tx: saved_state.Tx) {
    is_commit = after.version == before.version + 1
    tx.guard_rule(
      "the version goes up by one at most",
      is_commit or after.version == before.version,
    )

    is_stamped = after.baseline.all_changes(before.baseline, (key, _, row) => {
      is_commit
        and (row is not some(new) or (new.version == after.version and new.item.key() == key))
    })

    tx.guard_rule("only a commit changes the baseline, and it stamps what it writes", is_stamped)

    is_recorded = after.removals.all_changes(before.removals, (_, _, row) => {
      is_commit and (row is not some(version) or version == after.version)
    })

    tx.guard_rule("only a commit records a removal", is_recorded)

    if not tx.skips_proof {
      proved require if before.is_valid() { after.is_valid() }
    }
  }
}

// ## Scenarios

fn State.scenario(self, id: ScenarioId) -> Scenario {
  @scenarios.get(id.key()) else fail no_such_scenario(id)
}

fn no_such_scenario(id: ScenarioId) -> Rejection {
  Rejection(:missing, "you have no scenario {id.name}")
}

pub fn State.scenarios_of(self, planner: Str) -> List<ScenarioId> {
  claim result.strictly_sorted((a, b) => a.name < b.name)
  claim every id: ScenarioId {
    result.has(id) == (id.planner == planner and @has_scenario(id))
  }

  @scenarios.all().under(planner).keys().map(key => ScenarioId { planner, name: key.1 })
}

pub fn State.change_count(self, id: ScenarioId) -> Int { @changes.count_under(id.key()) }

// **Privacy.** Whether the baseline, and every scenario but this one, are just as they were.
pub spec fn State.only_changed(self, before: State, id: ScenarioId) -> Bool {
  @version == before.version
    and identical(@baseline, before.baseline)
    and identical(@removals, before.removals)
    and identical(@line_commits, before.line_commits)
    and @kept_others(before, id)
    and every key: WatchKey {
      is_of(id, key.0, key.1) or @watches.row(key) == before.watches.row(key)
    }
}

pub spec fn State.kept_others(self, before: State, id: ScenarioId) -> Bool {
  (every key: ScenarioKey {
    is_of(id, key.0, key.1) or identical(@scenarios.row(key), before.scenarios.row(key))
  })
    and every key: ChangeKey {
      is_of(id, key.0, key.1) or identical(@changes.row(key), before.changes.row(key))
    }
}

spec fn is_of(id: ScenarioId, planner: Text, name: Name) -> Bool {
  id.planner == planner and id.name == name
}

pub fn State.create(edit self, id: ScenarioId) {
  claim @only_changed(old self, id)
  claim if (old self).is_valid() { @is_valid() }
  claim if succeeds { @has_scenario(id) and not (old self).has_scenario(id) }
  claim identical(@changes, old @changes)

  if @scenarios.has(id.key()) {
    fail Rejection(:exists, "you already have a scenario {id.name}")
  }

  if @scenarios.count_under(id.planner) >= max_scenarios {
    fail Rejection(:full, "a planner may have {max_scenarios} scenarios")
  }

  @scenarios.insert(id.key(), Scenario {})
}

pub fn State.drop(edit self, id: ScenarioId) {
  claim @only_changed(old self, id)
  claim if (old self).is_valid() { @is_valid() }
  claim succeeds == (old self).has_scenario(id)
  claim if succeeds {
    not @has_scenario(id) and every key: Key { not @changes_item(id, key) }
  }

  claim if succeeds {
    every line: Text { not @is_watched(id, line) }
  }

  _ = @scenario(id)
  for key in @changed_keys(id, :everything) { @changes.remove(id.change_key(key)) }
  for line in @watched_lines(id) { @watches.remove(id.watch_key(line)) }
  @scenarios.remove(id.key())
}
