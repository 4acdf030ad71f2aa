// Carries out an EDIT or a LOAD. Each edit is made in a draft, which is saved if they all succeed.
part of state

// Where a list of edits went wrong.
pub data BadEdit { index: Size, rejection: Rejection }

pub fn State.apply_all(edit self, id: ScenarioId, edit_list: [Edit]) {
  claim @only_changed(old self, id)
  claim if (old self).is_valid() { @is_valid() }
  claim if fails { identical(self, old self) }

  // **Edits.** Each item ends up as the last edit that touches it leaves it. The rest aren't
  // changed.
  claim if succeeds {
    every key: Key {
      match last_edit(edit_list, edit_list.size, key) {
        some(last) => @is_left_by(id, key, last)
        none => @keeps_change(old self, id, key)
      }
    }
  }

  // **LINE edits and watches.** These depend on what each edit finds, so they're claimed of a
  // single one. `Draft.apply` and `WatchDraft.follow` claim the same of each edit in a list.
  claim if succeeds and (old self).is_valid() and edit_list is [:line(made)] {
    @is_rewritten_by(old self, id, made)
  }

  claim if succeeds and edit_list is [made] {
    every line: Text { @has_followed(old self, id, made, line) }
  }

  // **Quotas.** A scenario is charged for the calls that it gains, and gets back those that it
  // loses.
  claim if succeeds {
    @has_added_calls(old self, @calls_charged(id) - (old self).calls_charged(id))
  }

  scenario = @scenario(id)
  before = Holdings {
    changes: @changes.count_under(id.planner),
    calls: @scenarios.all().under(id.planner).values().sum(each => each.calls),
  }

  var draft = Draft { id, held: before }, watching = WatchDraft { id }
  spec empty = draft
  for index, next in edit_list {
    // This is what `save` needs.
    invariant draft.id == id and draft.is_sound(self)
    invariant draft.held.calls == before.calls + draft.calls_added(self)
    invariant every key: Key {
      match last_edit(edit_list, index, key) {
        some(last) => draft.is_left_by(self, key, last)
        none => not draft.changes.has(key)
      }
    }

    invariant watching.id == id and watching.has_lists_for(self, draft)
    invariant every line: Text {
      watch = watching.watch_at(self, line)
      watch is none or watch == @watch_at(id, line) or watch == some(Watch.since(@version))
    }

    invariant if index == 0 { identical(draft, empty) and watching.watches.is_empty() }
    invariant if index == 1 and @is_valid() and edit_list[0] is :line(made) {
      draft.is_rewritten_by(empty, self, made)
    }

    invariant if index == 1 {
      every line: Text {
        is_next_watch(
          @watch_at(id, line),
          watching.watch_at(self, line),
          @version,
          edit_list[0].covers_line(line),
          @changes_line(id, line),
          draft.changes_line(self, line),
        )
      }
    }

    spec earlier = draft
    keys = draft.apply(self, next) catch rejection { fail BadEdit { index, rejection } }
    watching.follow(self, draft, next, keys, proof_only(earlier))
  }

  @save(draft)
  @save_watches(watching)

  // `save` speaks of items' keys, and `is_valid` of the table's.
  prove every key: ChangeKey {
    if is_of(id, key.0, key.1) {
      identical(@change_at(id, item_key(key)), draft.change_at(old self, item_key(key)))
    }
  }

  @scenarios.put(id.key(), Scenario { calls: scenario.calls + draft.held.calls - before.calls })
}

// Returns the keys of the items that it has written.
fn Draft.apply(edit self, state: State, next: Edit) -> List<Key> {
  claim if succeeds { @follows(old self, state) }
  claim if succeeds {
    every key: Key {
      if next.touches(key) { @is_left_by(state, key, next) } else { @keeps(old self, key) }
    }
  }

  claim if succeeds {
    every key: Key { result.has(key) or @keeps(old self, key) }
  }

  claim if succeeds and next is :remove(_) {
    (every key in result { next.touches(key) }) and every key: Key {
      if next.touches(key) { result.has(key) or @change_at(state, key) is none }
    }
  }

  claim if succeeds and next is :line(made) and state.is_valid() and (old self).is_sound(state) {
    @is_rewritten_by(old self, state, made)
  }

  match next {
    :put(item) => {
      @check_places(state, item)
      @write_within_limits_and_settle(state, item.key(), item)
      [item.key()]
    }
    :put_service(service) => {
      @check_places(state, :trip(service.first))
      var keys = List<Key>()
      for number in 0..service.trip_count() {
        invariant @follows(old self, state) and every key: Key {
          if any done in 0..number { service.is_key(done, key) } {
            @is_left_by(state, key, next)
          } else {
            @keeps(old self, key)
          }
        }

        item = Item.trip(service.trip(number))
        keys.push(item.key())
        @write_within_limits_and_settle(state, item.key(), item)
      }

      keys
    }
    :line(line_edit) => @rewrite_line(state, line_edit)
    :remove(selection) => {
      // This includes what's removed already, since removing it again settles a conflict.
      published = state.published_in(selection).keys()
      added = @edited_keys(state, selection).filter(key => not state.baseline.has(key))
      if published.is_empty() and not @changes_any(state, added) {
        fail Rejection(:missing, "there's nothing like that to remove")
      }

      keys = published + added
      for done, key in keys {
        invariant @follows(old self, state) and every it: Key {
          if keys[..done].has(it) { @is_left_by(state, it, next) } else { @keeps(old self, it) }
        }

        @write_within_limits_and_settle(state, key, none)
      }

      keys
    }
    :revert(selection) => {
      keys = @edited_keys(state, selection)
      if not @changes_any(state, keys) {
        fail Rejection(:missing, "there's no such change to revert")
      }

      for done, key in keys {
        invariant @follows(old self, state) and every it: Key {
          if keys[..done].has(it) { @change_at(state, it) is none } else { @keeps(old self, it) }
        }

        @write_within_limits(state, key, none)
      }

      keys
    }
  }
}
