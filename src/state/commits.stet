// Finds a scenario's conflicts, and makes its network the baseline.
part of state

// Returns the keys of the items that were committed after this scenario changed them.
pub fn State.conflicts(self, id: ScenarioId) -> List<Key> {
  claim succeeds == @has_scenario(id)
  claim if succeeds { result.strictly_sorted((a, b) => a < b) }
  claim if succeeds {
    every key: Key { result.has(key) == @is_in_conflict(id, key) }
  }

  _ = @scenario(id)
  var keys = List<Key>()
  for row in @changes_in(id, :everything) {
    invariant every it in keys {
      every left: ChangeKey {
        if _rest.rows_left().has(left) { id.change_key(it) < left }
      }
    }

    invariant every it: Key {
      keys.has(it) == (@is_in_conflict(id, it) and not _rest.rows_left().has(id.change_key(it)))
    }

    key = item_key(row.key())
    if @is_conflict(key, row.value()) { keys.push(key) }
  }

  keys
}

fn State.is_conflict(self, key: Key, change: Change) -> Bool {
  change.replaces != @last_commit(key) and change.item != @baseline.get(key)?.item
}

// Returns the version of the commit that last wrote or removed an item.
fn State.last_commit(self, key: Key) -> Size? {
  claim result == @committed_at(key)

  @baseline.read(key, published => published.version) else @removals.get(key)
}

// Makes the scenario's network the baseline, and drops the scenario. `seen_version` is the baseline
// that the planner means to replace.
pub fn State.commit(edit self, id: ScenarioId, seen_version: Int) {
  claim @kept_others(old self, id)
  claim if (old self).is_valid() { @is_valid() }

  // Nobody replaces a baseline other than the one that they name.
  claim if succeeds {
    old @version == seen_version and @version == seen_version + 1
  }

  // **Commits.** The scenario's network becomes the baseline, and the scenario is gone.
  claim if succeeds {
    every key: Key { @in_baseline(key) == (old self).in_scenario(id, key) }
  }

  claim if succeeds {
    not @has_scenario(id) and every key: Key { not @changes_item(id, key) }
  }

  // **Nobody's commit is undone unnoticed.** An item that was committed after this scenario changed
  // it stays as it is. Another scenario's change is overtaken if this commit has its item, and
  // stays so.
  claim if succeeds {
    every key: Key {
      if (old self).is_overtaken(id, key) { @in_baseline(key) == (old self).in_baseline(key) }
    }
  }

  claim if succeeds and (old self).is_valid() {
    every other: ScenarioId {
      every key: Key {
        if @changes_item(other, key) {
          @is_overtaken(other, key)
            == ((old self).is_overtaken(other, key) or (old self).changes_item(id, key))
        }
      }
    }
  }

  // **A watched line isn't mixed with a later commit.** A commit overtakes every watch on the
  // lines that it has, and nothing is committed on a line whose watch is overtaken.
  claim if succeeds {
    every key: Key {
      if key.0 == "TRIP" and (old self).is_line_overtaken(id, key.1) {
        @in_baseline(key) == (old self).in_baseline(key)
      }
    }
  }

  claim if succeeds {
    every other: ScenarioId {
      every line: Text {
        @is_watched(other, line) == (other != id and (old self).is_watched(other, line))
          and if @is_watched(other, line) and (old self).is_valid() {
            @is_line_overtaken(other, line)
              == ((old self).is_line_overtaken(other, line) or (old self).changes_line(id, line))
          }
      }
    }
  }

  // It's refused just when it's missing, stale, in conflict or not a whole network, and then
  // changes nothing.
  claim if succeeds { (old self).has_scenario(id) }
  claim if (old self).scenario_items(id, :everything) returns items {
    if (old self).is_valid() {
      succeeds
        == (seen_version == old @version
          and network.can_be_used(items)
          and (every line: Text { not (old self).is_line_in_conflict(id, line) })
          and every key: Key { not (old self).is_in_conflict(id, key) })
    }
  }

  claim if fails { identical(self, old self) }

  _ = @scenario(id)
  if seen_version != @version { fail Rejection(:stale, "the baseline is now {@version}") }
  if @line_conflicts(id).first() is some(line) {
    fail Rejection(:conflict, "LINE {line} was committed after you changed it")
  }

  if @conflicts(id).first() is some(key) {
    fail Rejection(:conflict, "{network.key_text(key)} was committed after you changed it")
  }

  network.check_whole(@scenario_items(id, :everything))

  @version += 1
  changed = @changes_in(id, :everything).to_list()
  var removed = List<Key>()
  for done, (key, change) in changed {
    invariant if (old self).is_valid() { @is_valid() }
    invariant every it: Key {
      is_done = any i in 0..done { changed[i].0 == id.change_key(it) }
      @has_written(old self, id, it, is_done)
        and removed.has(it) == (is_done and @in_baseline(it) is none)
    }

    match change.item {
      some(item) => @baseline.put(item_key(key), Published { item, version: @version })
      none => {
        @baseline.remove(item_key(key))
        removed.push(item_key(key))
      }
    }
  }

  committed_lines = lines_of(@changed_keys(id, :of_kind("TRIP")))
  @drop(id)
  record_commit(edit @removals, removed, @version, @changes, key => item_key(key))

  // This overtakes every watch on these lines without writing any, since there may be millions.
  record_commit(edit @line_commits, committed_lines, @version, @watches, key => key.2)
}

// Records `version` as the last commit of each of these keys.
//
// A record only matters while a row of `dependents` refers to it, as a change does to its item and
// a watch to its line, so the others needn't be kept. Waiting until they're the majority spreads
// the cost of reading every dependent over many records.
fn record_commit<K: store.SavedKey, D: store.SavedKey, V: Copy + Owned>(
  edit records: store.Table<K, Size>,
  keys: [K],
  version: Size,
  dependents: store.Table<D, V>,
  refers_to: pure fn(D) -> K,
) {
  claim every key: K {
    records.row(key) is not some(found) or found == version or found == (old records).row(key)
  }

  claim every dependent: D {
    key = refers_to(dependent)
    if dependents.row(dependent) is not none {
      records.row(key) == if keys.has(key) { some(version) } else { (old records).row(key) }
    }
  }

  if records.size() + keys.size <= 2 * dependents.size() {
    for key in keys { records.put(key, version) }
    return
  }

  var needed = Set<K>()
  for row in dependents.all() {
    invariant every it: D {
      dependents.row(it) is none or _rest.rows_left().has(it) or needed.has(refers_to(it))
    }

    needed.add(refers_to(row.key()))
  }

  for key in records.all().keys() {
    if not needed.has(key) { records.remove(key) }
  }

  // These go in last, since the store is slow to remove many rows that the same change has put.
  for key in keys {
    if needed.has(key) { records.put(key, version) }
  }
}
