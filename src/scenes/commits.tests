// Tests commits and items' conflicts, with races and failures among them.
import random
import tasks
import server/scenarios
import /src/state_model { Model }
import ./helpers {
  draft, edit_all, expect_as_model, publish, restart_after_power_loss, send, sign_in, with_server,
}
import ./random_requests

with scenarios

test "a scenario doesn't touch the baseline until it's committed" {
  with_server(() => {
    publish("STOP a 0\nSTOP b 0\nWALK a b 5\nWALK b a 5")
    draft("ann", "plan", "REMOVE WALK a\nSTOP b 9\nSTOP a 0\nTRIP 1 x a@08:00 b@08:05")
    expect send("ann", "CHANGES plan")
      == "ROWS 3\nSTOP b 9\nTRIP 1 x a@08:00 b@08:05\nREMOVE WALK a b"
    expect send("bob", "LIST baseline") == "ROWS 4\nSTOP a 0\nSTOP b 0\nWALK a b 5\nWALK b a 5"
    expect send("bob", "COMMIT plan 1") == "ERR missing you have no scenario plan"

    planned = send("ann", "LIST plan")
    expect planned == "ROWS 4\nSTOP a 0\nSTOP b 9\nTRIP 1 x a@08:00 b@08:05\nWALK b a 5"
    expect send("ann", "COMMIT plan 1\nSCENARIOS") == "OK baseline=2\nROWS 0"
    expect send("bob", "LIST baseline") == planned
    expect send("bob", "STATUS") == "OK baseline=2 places=2 trips=1 walks=1"
  })
}

test "naming one trip or link of the baseline leaves the others that begin the same way" {
  with_server(() => {
    trips = ["1 x", "1 xy", "1 y", "12 x"].map(it => "TRIP {it} a@08:00 b@08:05")
    publish("STOP a 0\nSTOP b 0\nSTOP c 0\nWALK a b 5\nWALK a c 5\n{trips.join("\n")}")
    expect send("bob", "LIST baseline TRIP 1 x") == "ROWS 1\n{trips[0]}"

    draft("ann", "plan", "REMOVE TRIP 1 x\nREMOVE WALK a b")
    expect send("ann", "CHANGES plan") == "ROWS 2\nREMOVE TRIP 1 x\nREMOVE WALK a b"
    expect send("ann", "LIST plan TRIP") == "ROWS 3\n{trips[1..].join("\n")}"
    expect send("ann", "LIST plan WALK") == "ROWS 1\nWALK a c 5"
    expect send("ann", "EDIT plan REMOVE TRIP 1 z").starts_with("ERR missing")
  })
}

test "a commit doesn't undo another planner's, unless the edit is made again" {
  with_server(() => {
    publish("STOP a 0\nSTOP b 0\nSTOP c 0\nSTOP d 0")
    draft("ann", "plan", "STOP a 1\nREMOVE PLACE b\nSTOP c 3\nSTOP d 1\nSTOP e 1\nSTOP f 1")
    draft("bob", "plan", "STOP a 2\nSTOP b 2\nSTOP c 3\nREMOVE PLACE d\nSTOP e 2\nSTOP g 2")
    expect send("bob", "COMMIT plan 1") == "OK baseline=2"

    expect send("ann", "COMMIT plan 1") == "ERR stale the baseline is now 2"
    expect send("ann", "COMMIT plan 2") == "ERR conflict PLACE a was committed after you changed it"
    expect send("ann", "CONFLICTS plan") == "ROWS 4\nPLACE a\nPLACE b\nPLACE d\nPLACE e"

    edit_all("ann", "plan", ["STOP a 1", "REMOVE PLACE b", "REVERT PLACE d", "REVERT PLACE e"])
    expect send("ann", "COMMIT plan 2") == "OK baseline=3"
    expect send("ann", "LIST baseline")
      == "ROWS 5\nSTOP a 1\nSTOP c 3\nSTOP e 2\nSTOP f 1\nSTOP g 2"
  })
}

test "an item that's committed and then removed stays in conflict, even after a power failure" {
  with_server(() => {
    publish("STOP n 0\nSTOP s 0")
    draft("ann", "plan", "WALK n s 60")
    draft("bob", "add", "WALK n s 90")
    expect send("bob", "COMMIT add 1") == "OK baseline=2"
    expect send("ann", "CONFLICTS plan") == "ROWS 1\nWALK n s"

    draft("bob", "cut", "REMOVE WALK n s")
    expect send("bob", "COMMIT cut 2") == "OK baseline=3"
    restart_after_power_loss()
    expect send("ann", "CONFLICTS plan") == "ROWS 1\nWALK n s"
    expect send("ann", "COMMIT plan 3")
      == "ERR conflict WALK n s was committed after you changed it"

    edit_all("ann", "plan", ["WALK n s 60"])
    expect send("ann", "COMMIT plan 3") == "OK baseline=4"
    expect send("ann", "LIST baseline WALK") == "ROWS 1\nWALK n s 60"
  })
}

test "a commit can't leave a trip without its stop, whoever removed it" {
  with_server(() => {
    publish("STOP a 0\nSTOP b 0")
    draft("ann", "plan", "TRIP 1 x a@08:00 b@08:05")
    draft("bob", "plan", each("REMOVE PLACE b", "NEIGHBORHOOD b 1 1"))
    (first, second) = each(("ann", "bob"), ("bob", "ann"))
    expect send(first, "COMMIT plan 1") == "OK baseline=2"
    expect send(second, "COMMIT plan 2") == "ERR missing TRIP 1 x needs a stop b"
  })
}

test "when two planners commit at once, one succeeds and the other keeps their scenario" {
  with_server(() => {
    planners = ["ann", "bob"]
    for planner in planners { draft(planner, "plan", "STOP {planner} 0") }
    replies = simulate(only: [], () => tasks.map(planners, it => send(it, "COMMIT plan 0")))
    expect replies.sorted() == ["ERR stale the baseline is now 1", "OK baseline=1"]

    winner = if replies[0].starts_with("OK") { 0 } else { 1 }
    expect send("ann", "LIST baseline") == "ROWS 1\nSTOP {planners[winner]} 0"
    expect send(planners[1 - winner], "LIST plan") == "ROWS 2\nSTOP ann 0\nSTOP bob 0"
  })
}

// This runs many times, with a crash, a power loss or a bad disk at each write and sync in turn.
test "whatever fails, a commit happens whole or not at all, and a confirmed one is kept" {
  with_server(() => {
    publish("STOP a 0\nSTOP b 0")
    draft("ann", "plan", "REMOVE PLACE a\nSTOP c 0")
    reply = simulate(() => send("ann", "COMMIT plan 1"))

    sign_in("later", "ann")
    seen = send("later", "LIST baseline\nSCENARIOS")
    was_saved = seen == "ROWS 2\nSTOP b 0\nSTOP c 0\nROWS 0"
    was_dropped = seen == "ROWS 2\nSTOP a 0\nSTOP b 0\nROWS 1\nplan changes=2"
    if reply.starts_with("OK") {
      expect was_saved
    } else if reply.starts_with("ERR busy") {
      expect was_dropped
    } else {
      expect was_saved or was_dropped
    }
  })
}

test "planners who edit and commit in any order get the model's replies" (seed: u32) {
  with_server(() => {
    var rng = random.new(seed), model = Model()
    expect_as_model(edit model, "ann", [
      "CREATE p",
      "LOAD p\nSTOP a 0\nSTOP ab 0\nEND",
      "COMMIT p 0",
    ])
    for _ in 0..150 {
      planner = ["ann", "bob"][rng.below(2)]
      scenario = random_requests.scenario_names[rng.below(2)]
      var requests = List.filled_by(2, _ => random_requests.private_write(edit rng, scenario))

      // Bob commits more often, so that ann's changes wait through several of his commits.
      if rng.below(if planner == "bob" { 2 } else { 8 }) == 0 {
        requests.push("COMMIT {scenario} {model.version() + rng.below(8) / 7}")
      }

      expect_as_model(edit model, planner, requests + random_requests.reads(edit rng, scenario))
      if rng.below(30) == 0 { restart_after_power_loss() }
    }
  })
}
