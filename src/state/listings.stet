// Lists the baseline's items, and a scenario's items and changes.
part of state

pub fn State.baseline_count(self, kind: Str) -> Int { @baseline.count_under(kind) }

pub fn State.baseline_items(self, selection: Selection) -> List<Item> {
  claim if @is_valid() {
    result.all_distinct(item => item.key()) and every item: Item {
      result.has(item) == (selection.covers(item.key()) and @in_baseline(item.key()) == item)
    }
  }

  claim if @is_valid() { result.strictly_sorted((a, b) => a.key() < b.key()) }

  var items = List<Item>()
  for row in @published_in(selection) {
    invariant if @is_valid() {
      items.strictly_sorted((a, b) => a.key() < b.key()) and every item in items {
        every left: Key {
          if _rest.rows_left().has(left) { item.key() < left }
        }
      }
    }

    invariant if @is_valid() {
      items.all_distinct(item => item.key()) and every item: Item {
        items.has(item)
          == (selection.covers(item.key())
            and @in_baseline(item.key()) == item
            and not _rest.rows_left().has(item.key()))
      }
    }

    items.push(row.value().item)
  }

  items
}

pub fn State.scenario_items(self, id: ScenarioId, selection: Selection) -> List<Item> {
  claim succeeds == @has_scenario(id)
  claim if fails Rejection(rejection) { rejection == no_such_scenario(id) }

  // **A scenario's network** is the baseline with its changes on top, and has each item once.
  claim if succeeds and @is_valid() {
    result.all_distinct(item => item.key()) and every item: Item {
      result.has(item) == (selection.covers(item.key()) and @in_scenario(id, item.key()) == item)
    }
  }

  claim if succeeds and @is_valid() {
    result.strictly_sorted((a, b) => @lists_before(id, a.key(), b.key()))
  }

  _ = @scenario(id)
  var items = List<Item>()
  for row in @published_in(selection) {
    invariant if @is_valid() {
      items.strictly_sorted((a, b) => @lists_before(id, a.key(), b.key())) and every item in items {
        every left: Key {
          if _rest.rows_left().has(left) { item.key() < left }
        }
      }
    }

    invariant if @is_valid() {
      items.all_distinct(item => item.key()) and every item: Item {
        key = item.key()
        items.has(item)
          == (selection.covers(key)
            and @in_scenario(id, key) == item
            and @change_at(id, key) is none
            and not _rest.rows_left().has(key))
      }
    }

    if not @changes.has(id.change_key(row.key())) { items.push(row.value().item) }
  }

  for row in @changes_in(id, selection) {
    invariant if @is_valid() {
      items.strictly_sorted((a, b) => @lists_before(id, a.key(), b.key())) and every item in items {
        every left: ChangeKey {
          if _rest.rows_left().has(left) {
            not @changes_item(id, item.key()) or id.change_key(item.key()) < left
          }
        }
      }
    }

    invariant if @is_valid() {
      items.all_distinct(item => item.key()) and every item: Item {
        key = item.key()
        items.has(item)
          == (selection.covers(key)
            and @in_scenario(id, key) == item
            and not _rest.rows_left().has(id.change_key(key)))
      }
    }

    if row.value().item is some(item) { items.push(item) }
  }

  items
}

// Returns each item that the scenario changes, which is none if it's removed.
pub fn State.changed_items(self, id: ScenarioId) -> List<(Key, Item?)> {
  claim succeeds == @has_scenario(id)
  claim if succeeds {
    result.strictly_sorted((a, b) => a.0 < b.0) and every change: (Key, Item?) {
      result.has(change) == (@changes_item(id, change.0) and @in_scenario(id, change.0) == change.1)
    }
  }

  _ = @scenario(id)
  var changed = List<(Key, Item?)>()
  for row in @changes_in(id, :everything) {
    invariant changed.strictly_sorted((a, b) => a.0 < b.0)
    invariant every it in changed {
      every left: ChangeKey {
        if _rest.rows_left().has(left) { id.change_key(it.0) < left }
      }
    }

    invariant every change: (Key, Item?) {
      changed.has(change)
        == (@changes_item(id, change.0)
          and @in_scenario(id, change.0) == change.1
          and not _rest.rows_left().has(id.change_key(change.0)))
    }

    changed.push((item_key(row.key()), row.value().item))
  }

  changed
}

fn State.changed_keys(self, id: ScenarioId, selection: Selection) -> List<Key> {
  claim result.strictly_sorted((a, b) => a < b)
  claim every key: Key {
    result.has(key) == (selection.covers(key) and @change_at(id, key) is not none)
  }

  @changes_in(id, selection).keys().map(key => item_key(key))
}

fn State.published_in(self, selection: Selection) -> store.Iter<Key, Published> {
  claim is_whole_walk(result) and every key: Key {
    identical(
      result.plan.rows.get(key),
      if selection.covers(key) { @baseline.row(key) } else { none },
    )
  }

  match selection {
    :everything => @baseline.all()
    :of_kind(kind) => @baseline.all().under(kind)
    :under(kind, first) => @baseline.all().under((kind, first))
    :one(kind, first, second) => @baseline.all().under((kind, first, second))
  }
}

fn State.changes_in(self, id: ScenarioId, selection: Selection) -> store.Iter<ChangeKey, Change> {
  claim is_whole_walk(result) and every key: ChangeKey {
    is_wanted = is_of(id, key.0, key.1) and selection.covers((key.2, key.3, key.4))
    identical(result.plan.rows.get(key), if is_wanted { @changes.row(key) } else { none })
  }

  ScenarioId { planner, name } = id
  match selection {
    :everything => @changes.all().under((planner, name))
    :of_kind(kind) => @changes.all().under((planner, name, kind))
    :under(kind, first) => @changes.all().under((planner, name, kind, first))
    :one(kind, first, second) => @changes.all().under((planner, name, kind, first, second))
  }
}
