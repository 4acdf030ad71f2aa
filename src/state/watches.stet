// Two planners' timetables for a line can clash with no changed trip in common. So a scenario
// watches a line from its first edit of that whole line, until an edit leaves no changes on it.
part of state

// A watch has the baseline's version when it began, and is overtaken by a later commit on its line.
// Only older builds saved the other two cases. Those watches began before all of `line_commits`.
type Watch = current | overtaken | since(version: Size)

type WatchKey = (Text, Name, Text)

fn ScenarioId.watch_key(self, line: Text) -> WatchKey { (@planner, @name, line) }

fn State.watched_lines(self, id: ScenarioId) -> List<Text> {
  claim result.strictly_sorted((a, b) => a < b)
  claim every line: Text { result.has(line) == @is_watched(id, line) }

  @watches.all().under(id.key()).keys().map(key => key.2)
}

// Returns the overtaken lines on which the scenario's trips aren't just the baseline's.
pub fn State.line_conflicts(self, id: ScenarioId) -> List<Text> {
  claim result.strictly_sorted((a, b) => a < b)
  claim every line: Text { result.has(line) == @is_line_in_conflict(id, line) }

  @watched_lines(id).filter(line => @has_later_commit(id, line) and @differs_on(id, line))
}

fn State.has_later_commit(self, id: ScenarioId, line: Text) -> Bool {
  claim result == @is_line_overtaken(id, line)

  match @watches.get(id.watch_key(line)) else return false {
    :since(began) => @line_commits.get(line) is some(version) and version > began
    :current => @line_commits.has(line)
    :overtaken => true
  }
}

fn State.differs_on(self, id: ScenarioId, line: Text) -> Bool {
  claim result == any key: Key {
    is_on(line, key) and @in_scenario(id, key) != @in_baseline(key)
  }

  for row in @changes_in(id, :under("TRIP", line)) {
    if not @is_published(item_key(row.key()), row.value().item) { return true }
  }

  false
}

// ## During a list of edits

// What the edits have done to their scenario's watches so far.
type WatchDraft {
  id: ScenarioId,
  watches: Map<Text, Watch?> = Map(),  // A watch that has ended is none.

  // For some lines, a list that has each trip that's changed, and perhaps some that no longer are.
  // Without it, a LOAD that reverts a line's trips one by one would read the whole line each time.
  maybe_changed: Map<Text, List<Key>> = Map(),
}

fn WatchDraft.is_watching(self, state: State, line: Text) -> Bool {
  if @watches.get(line) is some(watch) {
    watch is not none
  } else {
    state.watches.has(@id.watch_key(line))
  }
}

// Begins and ends watches after an edit, which has written the items `keys` of the draft.
fn WatchDraft.follow(
  edit self,
  state: State,
  draft: Draft,
  made: Edit,
  keys: [Key],
  before: ProofOnly<Draft>,
) {
  proved require @has_lists_for(state, before) and draft.id == before.id
  proved require every key: Key { keys.has(key) or draft.keeps(before, key) }
  proved require every key: Key {
    if made is :remove(_) and made.touches(key) {
      keys.has(key) or draft.change_at(state, key) is none
    }
  }

  proved require every key in keys { made is not :remove(_) or made.touches(key) }
  claim @id == old @id and @has_lists_for(state, draft)
  claim every line: Text {
    is_next_watch(
      (old self).watch_at(state, line),
      @watch_at(state, line),
      state.version,
      made.covers_line(line),
      before.changes_line(state, line),
      draft.changes_line(state, line),
    )
  }

  edited = lines_of(keys)
  @extend_lists(keys)
  @end_watches(state, draft, edited)
  match made {
    :line(line_edit) => @begin_watches(state, draft, [line_edit.line])
    :put_service(service) => @begin_watches(state, draft, [service.first.line])
    :put(_) | :revert(_) | :remove(:one(_, _, _)) => {}
    :remove(_) => @begin_watches(state, draft, edited)
  }
}

// Returns the lines of the trips among these keys.
fn lines_of(keys: [Key]) -> List<Text> {
  claim every line: Text {
    result.has(line) == any key in keys { is_on(line, key) }
  }

  var found = Set<Text>()
  for done, key in keys {
    invariant every it in keys[..done] { it.0 != "TRIP" or found.has(it.1) }
    invariant every line in found {
      any it in keys { is_on(line, it) }
    }

    if key.0 == "TRIP" { found.add(key.1) }
  }

  found.into_list()
}

// Adds the trips that an edit has written to their lines' lists.
fn WatchDraft.extend_lists(edit self, keys: [Key]) {
  claim @id == old @id and identical(@watches, old @watches)
  claim every line: Text { @has_extended(old self, line, keys) }

  for done, key in keys {
    invariant every line: Text { @has_extended(old self, line, keys[..done]) }

    if key.0 != "TRIP" { continue }
    if edit @maybe_changed.get(key.1) is some(list) { list.push(key) }
  }
}

// Ends the watch on each of these lines that has no changes left.
fn WatchDraft.end_watches(edit self, state: State, draft: Draft, edited: [Text]) {
  proved require @has_lists_for(state, draft)
  claim @id == old @id and @has_lists_for(state, draft)
  claim every line: Text {
    ends = edited.has(line) and not draft.changes_line(state, line)
    @watch_at(state, line) == if ends { none } else { (old self).watch_at(state, line) }
  }

  for done, line in edited {
    invariant every it: Text {
      ends = edited[..done].has(it) and not draft.changes_line(state, it)
      @watch_at(state, it) == if ends { none } else { (old self).watch_at(state, it) }
    }

    if @is_watching(state, line) and not @has_changes_on(state, draft, line) {
      @watches[line] = none
    }
  }
}

// Begins a watch on each of these lines that has changes, and isn't watched already.
fn WatchDraft.begin_watches(edit self, state: State, draft: Draft, covered: [Text]) {
  proved require @has_lists_for(state, draft)
  claim @id == old @id and @has_lists_for(state, draft)
  claim every line: Text {
    was = (old self).watch_at(state, line)
    begins = was is none and covered.has(line) and draft.changes_line(state, line)
    @watch_at(state, line) == if begins { some(Watch.since(state.version)) } else { was }
  }

  for done, line in covered {
    invariant @id == old @id and @has_lists_for(state, draft)
    invariant every it: Text {
      was = (old self).watch_at(state, it)
      begins = was is none and covered[..done].has(it) and draft.changes_line(state, it)
      @watch_at(state, it) == if begins { some(Watch.since(state.version)) } else { was }
    }

    if not @is_watching(state, line) and @has_changes_on(state, draft, line) {
      @watches[line] = :since(state.version)
    }
  }
}

fn WatchDraft.has_changes_on(edit self, state: State, draft: Draft, line: Text) -> Bool {
  proved require @has_lists_for(state, draft)
  claim result == draft.changes_line(state, line)
  claim @id == old @id and identical(@watches, old @watches) and @has_lists_for(state, draft)

  if not @maybe_changed.has(line) {
    @maybe_changed[line] = draft.edited_keys(state, :under("TRIP", line))
  }

  edit keys = @maybe_changed[line]
  while keys.last() is some(key) {
    invariant draft.is_listed(state, line, keys)

    if draft.is_changed(state, key) { return true }
    _ = keys.pop()
  }

  false
}

fn State.save_watches(edit self, draft: WatchDraft) {
  claim identical(self, State { ..old self, watches: @watches })
  claim every key: WatchKey {
    @watches.row(key)
      == if is_of(draft.id, key.0, key.1) {
        draft.watch_at(old self, key.2)
      } else {
        (old @watches).row(key)
      }
  }

  for line, watch in draft.watches {
    invariant every key: WatchKey {
      is_done = is_of(draft.id, key.0, key.1) and not _rest.has(key.2)
      @watches.row(key)
        == if is_done { draft.watch_at(old self, key.2) } else { (old @watches).row(key) }
    }

    match watch {
      some(kept) => @watches.put(draft.id.watch_key(line), kept)
      none => @watches.remove(draft.id.watch_key(line))
    }
  }
}
