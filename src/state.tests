const ann = ScenarioId { planner: "ann", name: "plan" }
const bob = ScenarioId { planner: "bob", name: "plan" }

fn State.load(edit self, id: ScenarioId, lines: Str) {
  @apply_all(id, lines.lines().map(line => edits.parse(line.words().list())))
}

// Has bob commit these edits.
fn State.publish(edit self, lines: Str) {
  @create(bob)
  @load(bob, lines)
  @commit(bob, @version)
}

test "removals don't pile up, but those that a scenario has to be told of are kept" {
  var state = State {}
  state.create(ann)
  state.load(ann, "STOP s0 60")
  for n in 0..20 {
    state.publish("STOP s{n} 0")
    state.publish("REMOVE PLACE s{n}")
    expect state.removals.size() <= 2
    expect state.conflicts(ann) == [network.place_key("s0")]
  }

  state.drop(ann)
  state.publish("STOP last 0")
  expect state.removals.size() == 0
}

fn trip_on(line: Str, name: Str) -> Text { "TRIP {line} {name} a@08:00 a@08:05" }

// Returns a state in which ann has canceled line 1.
fn with_canceled_line() -> State {
  var state = State {}
  state.publish("STOP a 0\n{trip_on("1", "x")}")
  state.create(ann)
  state.load(ann, "REMOVE TRIP 1")
  state
}

test "lines' commits don't pile up, but those that a scenario has to be told of are kept" {
  var state = with_canceled_line()
  for line in 1..20 {
    state.publish(trip_on("{line}", "y"))
    expect state.line_commits.size() <= 2
    expect state.line_conflicts(ann) == ["1"]
  }

  state.drop(ann)
  state.publish("STOP last 0")
  expect state.line_commits.size() == 0
}

test "a scenario that an older build saved has just the watches that it had" {
  var state = with_canceled_line()
  saved = each<Watch?>(none, :current, :overtaken)
  state.watches.remove(ann.watch_key("1"))
  if saved is some(watch) { state.watches.put(ann.watch_key("1"), watch) }

  state.publish(trip_on("2", "y"))
  expect state.line_conflicts(ann).has("1") == (saved is some(:overtaken))
  state.publish(trip_on("1", "y"))
  expect state.line_conflicts(ann).has("1") == (saved is not none)
}

// ## The rules on every write
// These break each rule on purpose, which no request does.

fn is_allowed(write: fn(edit State)) -> Bool {
  var before = State {}
  before.publish("STOP a 0")
  var after = copy before, tx = saved_state.fake_tx("", Moment.epoch())
  tx.skip_proof()
  write(edit after)
  saved_state.run_rules(before, after, edit tx)
  tx.broken_rule is none
}

test "only a commit changes the baseline or records a removal, under its own version" {
  item = network.parse_item(["STOP", "a", "60"])
  (step, stamp) = each((0, 1), (0, 2), (1, 1), (1, 2), (2, 3))
  is_commit = step == 1 and stamp == 2
  expect is_commit == is_allowed(state => {
    state.version += step
    state.baseline.put(item.key(), Published { item, version: stamp })
  })

  expect is_commit == is_allowed(state => {
    state.version += step
    state.removals.put(item.key(), stamp)
  })

  expect not is_allowed(state => state.baseline.remove(item.key()))
}

// ## Quotas

const three_calls = "TRIP 1 x a@08:00 b@08:05 a@08:10"

// Returns a state in which ann has this trip, and room for no more calls.
fn with_full_quota() -> State {
  var state = State {}
  state.publish("STOP a 0\nSTOP b 0")
  state.scenarios.put(("ann", "large"), Scenario { calls: 4_000_000 - 3 })
  state.create(ann)
  state.load(ann, three_calls)
  state
}

test "a planner's quota of calls covers all of their scenarios, and nobody else's" {
  var state = with_full_quota()
  state.publish("TRIP 2 x a@08:00 b@08:05")
  expect state.load(ann, "TRIP 3 x a@08:00 b@08:05") fails BadEdit {
    rejection: Rejection { code: :full, .. },
    ..,
  }
}

test "a trip's calls are given back however it leaves a scenario" {
  var state = with_full_quota()
  match each("remove", "revert", "drop", "commit") {
    "remove" => state.load(ann, "REMOVE TRIP 1 x")
    "revert" => state.load(ann, "REVERT TRIP")
    "drop" => state.drop(ann)
    else => state.commit(ann, 1)
  }

  other = ScenarioId { planner: "ann", name: "other" }
  state.create(other)
  expect state.load(other, three_calls.replace("1 x", "2 x")) succeeds
}

test "a trip that's replaced counts once" {
  var state = with_full_quota()
  expect state.load(ann, "{three_calls}:01\n{three_calls}:02") succeeds
  expect state.load(ann, "{three_calls} b@08:15") fails BadEdit { .. }
}

test "a LINE edit has to fit the quota once it's whole, and not after each trip" {
  var state = with_full_quota()
  state.scenarios.put(("ann", "large"), Scenario { calls: 4_000_000 - 6 })
  state.load(ann, "TRIP 1 x a@08:00 b@08:05\nTRIP 1 y a@09:00 a@09:01 a@09:02 b@09:05")
  expect state.load(ann, "LINE 1 a b VIA 60 a 60") succeeds
  expect state.load(ann, "LINE 1 a b BETWEEN 08:00 08:00 FINISH 60 a") fails BadEdit {
    rejection: Rejection { code: :full, .. },
    ..,
  }
}

test "toward a LOAD's limits, a LINE edit counts as rewriting the whole line" {
  var state = State {}
  state.publish("""
    STOP a 0
    STOP b 0
    {three_calls}
    TRIP 1 y a@08:30 b@08:35
    TRIP 1 z b@09:00 a@09:05
    TRIP 12 x a@08:00 b@08:05
    """)
  (action, touched, calls) = each(
    ("BETWEEN 08:30 08:30 SHIFT 0", 3, 7),
    ("FINISH", 3, 7),
    ("VIA 60 a 60", 3, 9),
    ("EVERY 600", 5, 13),
  )
  var draft = Draft { id: ann, held: Holdings { changes: 0, calls: 0 } }
  _ = draft.apply(state, edits.parse("LINE 1 a b {action}".words().list()))
  expect (draft.touched, draft.calls_written) == (touched, calls)
}
