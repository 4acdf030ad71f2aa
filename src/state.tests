const ann = ScenarioId { planner: "ann", name: "plan" }
const bob = ScenarioId { planner: "bob", name: "plan" }

fn State.load(edit self, id: ScenarioId, lines: Str) {
  @apply_all(id, lines.lines().map(line => edits.parse(line.words().list())))
}

// Has bob commit these edits.
fn State.publish(edit self, lines: Str) {
  @create(bob)
  @load(bob, lines)
  @commit(bob, @version)
}

test "removals don't pile up, but those that a scenario has to be told of are kept" {
  var state = State {}
  state.create(ann)
  state.load(ann, "STOP s0 60")
  for n in 0..20 {
    state.publish("STOP s{n} 0")
    state.publish("REMOVE PLACE s{n}")
    expect state.removals.size() <= 2
    expect state.conflicts(ann) == [network.place_key("s0")]
  }

  state.drop(ann)
  state.publish("STOP last 0")
  expect state.removals.size() == 0
}
