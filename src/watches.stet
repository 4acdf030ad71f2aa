// Two planners' LINE edits can clash with no changed trip in common. So a scenario watches a line
// from its first LINE edit there, until an edit leaves it with no changes on that line.
part of state

// A watch is overtaken once someone commits a trip of its line.
type Watch = current | overtaken

type WatchKey = (Text, Name, Text)

fn ScenarioId.watch_key(self, line: Text) -> WatchKey { (@planner, @name, line) }

fn State.watched_lines(self, id: ScenarioId) -> List<Text> {
  @watches.all().under(id.key()).keys().map(key => key.2)
}

// Returns the overtaken lines on which the scenario's trips aren't just the baseline's.
pub fn State.line_conflicts(self, id: ScenarioId) -> List<Text> {
  @watched_lines(id).filter(line => {
    @watches.get(id.watch_key(line)) is some(:overtaken) and @differs_on(id, line)
  })
}

fn State.differs_on(self, id: ScenarioId, line: Text) -> Bool {
  for row in @changes_in(id, :under("TRIP", line)) {
    if not @is_published(item_key(row.key()), row.value().item) { return true }
  }

  false
}

// Tells every scenario that watches one of the lines that `id` is committing.
fn State.overtake_watches(edit self, id: ScenarioId) {
  for key in @watches.all().keys() {
    if @watches.get(key) is some(:current) and @has_changes_on(id, key.2) {
      @watches.put(key, :overtaken)
    }
  }
}

fn State.has_changes_on(self, id: ScenarioId, line: Text) -> Bool {
  for _ in @changes_in(id, :under("TRIP", line)) { return true }

  false
}

// ## During a list of edits

// What the edits have done to their scenario's watches so far.
type WatchDraft {
  id: ScenarioId,
  watches: Map<Text, Watch?> = Map(),  // none has ended

  // For some lines, a list that has each trip that's changed, and perhaps some that no longer are.
  // Without it, a LOAD that reverts a line's trips one by one would read the whole line each time.
  maybe_changed: Map<Text, List<Key>> = Map(),
}

fn WatchDraft.is_watching(self, state: State, line: Text) -> Bool {
  if @watches.get(line) is some(watch) {
    watch is not none
  } else {
    state.watches.has(@id.watch_key(line))
  }
}

// Begins and ends watches after an edit, which has written the items `keys` of the draft.
fn WatchDraft.follow(edit self, state: State, draft: Draft, made: Edit, keys: [Key]) {
  var edited = Set<Text>()
  for key in keys {
    if key.0 != "TRIP" { continue }

    edited.add(key.1)
    if edit @maybe_changed.get(key.1) is some(list) { list.push(key) }
  }

  for line in edited {
    if @is_watching(state, line) and not @has_changes_on(state, draft, line) {
      @watches[line] = none
    }
  }

  if made is :line(LineEdit { line, .. }) {
    if not @is_watching(state, line) and @has_changes_on(state, draft, line) {
      @watches[line] = :current
    }
  }
}

fn WatchDraft.has_changes_on(edit self, state: State, draft: Draft, line: Text) -> Bool {
  if not @maybe_changed.has(line) {
    @maybe_changed[line] = draft.edited_keys(state, :under("TRIP", line))
  }

  edit keys = @maybe_changed[line]
  while keys.last() is some(key) {
    if draft.is_changed(state, key) { return true }
    _ = keys.pop()
  }

  false
}

fn State.save_watches(edit self, draft: WatchDraft) {
  for line, watch in draft.watches {
    match watch {
      some(kept) => @watches.put(draft.id.watch_key(line), kept)
      none => @watches.remove(draft.id.watch_key(line))
    }
  }
}
