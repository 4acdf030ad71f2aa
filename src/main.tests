// These tests run the real main on a simulated network, disk and clock.
import random
import tasks
import server/scenarios { checkpoint, close, power_loss, send_sigterm, start, wait, write_bytes }
import ./planning { Model }
import ./scenes/helpers {
  bob_commits, draft, edit_all, expect_as_model, load, publish, restart_after_power_loss, send,
  sign_in, with_baseline, with_server,
}

with scenarios

// ## Connections

test "nothing runs without a planner's token" {
  with_server(() => {
    first_line = each("SCENARIOS", "LOGIN", "LOGIN token-of-planner-eve")
    reply = write_bytes("eve", "{first_line}\nCREATE plan\n", 1s)
    expect reply.bytes().starts_with("ERR denied") and reply.bytes().utf8_lossy().count("\n") == 1
    expect reply.is_closed()
  })
}

test "a malformed request is explained, and a line that isn't a command ends the connection" {
  with_server(() => {
    expect send("ann", "CREATE") == "ERR bad write CREATE scenario"

    reply = write_bytes("ann", "HELLO\nCREATE plan\n", 1s)
    expect reply.bytes() == "ERR unknown that isn't a command\n"
    expect reply.is_closed()
  })
}

test "a line that's too long ends the connection" {
  with_server(() => {
    expect send("ann", "CREATE {"a".repeat(66_000)}") == "ERR full that line is too long"
  })
}

fn is_closed(connection: Str) -> Bool { write_bytes(connection, "", 100ms).is_closed() }

test "a connection may be silent for 30 seconds before LOGIN, and for 30 minutes after it" {
  with_server(() => {
    expect not is_closed("eve")
    wait(29s)
    expect not is_closed("eve")
    wait(2s)
    expect is_closed("eve")

    expect send("ann", "SCENARIOS") == "ROWS 0"
    wait(29m + 55s, jumps: 5)
    expect not is_closed("ann")
    wait(10s)
    expect is_closed("ann")
  })
}

test "a request has 2 minutes to arrive, even if the client is never silent for long" {
  with_server(() => {
    expect send("ann", "CREATE plan\n\nLOAD plan") == "OK created"
    for _ in 0..5 { expect not write_bytes("ann", "STOP a 0\n", 23s).is_closed() }

    expect write_bytes("ann", "STOP a 0\n", 10s).is_closed()
  })
}

test "a shutdown doesn't wait for an idle client" {
  with_server(() => {
    since = checkpoint()
    send_sigterm()
    expect since.exit_codes() == [0]
    expect checkpoint().at - since.at < 1000
  })
}

// ## Scenarios

test "each planner has their own scenarios, which survive a power failure" {
  with_server(() => {
    expect send("ann", "CREATE plan") == "OK created"
    expect send("bob", "SCENARIOS") == "ROWS 0"
    expect send("bob", "DROP plan") == "ERR missing you have no scenario plan"
    expect send("bob", "CREATE plan\nDROP plan") == "OK created\nOK dropped"

    restart_after_power_loss()
    expect send("ann", "SCENARIOS") == "ROWS 1\nplan changes=0"
  })
}

test "when two connections create the same scenario at once, one succeeds" {
  with_server(() => {
    sign_in("ann-2", "ann")
    replies = simulate(only: [], () => tasks.map(["ann", "ann-2"], it => send(it, "CREATE plan")))
    expect replies.sorted() == ["ERR exists you already have a scenario plan", "OK created"]
  })
}

// ## Edits

test "a scenario's items are added, replaced, selected and removed" {
  with_server(() => {
    expect send("ann", "CREATE plan") == "OK created"
    edit_all("ann", "plan", ["STOP b 0", "STOP a 0", "WALK a b 90", "STOP a 60"])
    for trip in ["1 x", "1 y", "12 x"] { edit_all("ann", "plan", ["TRIP {trip} a@08:00 b@08:05"]) }

    expect send("ann", "LIST plan PLACE") == "ROWS 2\nSTOP a 60\nSTOP b 0"
    expect send("ann", "LIST plan TRIP 1 y") == "ROWS 1\nTRIP 1 y a@08:00 b@08:05"
    expect send("ann", "EDIT plan REMOVE TRIP 1") == "OK changes=4"
    expect send("ann", "EDIT plan REVERT WALK a b") == "OK changes=3"
    expect send("ann", "CHANGES plan") == "ROWS 3\nSTOP a 60\nSTOP b 0\nTRIP 12 x a@08:00 b@08:05"
    expect send("ann", "LIST baseline") == "ROWS 0"

    expect send("ann", "DROP plan\nCREATE plan\nLIST plan") == "OK dropped\nOK created\nROWS 0"
  })
}

test "an edit that names something that isn't there is refused" {
  with_server(() => {
    expect send("ann", "CREATE plan") == "OK created"
    edit_all("ann", "plan", ["STOP a 0", "NEIGHBORHOOD n 1 1"])
    expect send("ann", "EDIT plan WALK a b 5") == "ERR missing WALK a b needs a place b"
    expect send("ann", "EDIT plan TRIP 1 x a@08:00 n@08:05")
      == "ERR missing TRIP 1 x needs a stop n"
    expect send("ann", "EDIT plan REMOVE TRIP 1").starts_with("ERR missing")
    expect send("ann", "EDIT plan REVERT PLACE b").starts_with("ERR missing")
    expect send("ann", "EDIT baseline STOP a 0") == "ERR bad the baseline isn't a scenario"
    expect send("ann", "SCENARIOS") == "ROWS 1\nplan changes=2"
  })
}

test "another planner can't read or edit a scenario, even with one of the same name" {
  with_server(() => {
    expect send("ann", "CREATE plan\nEDIT plan STOP a 0") == "OK created\nOK changes=1"
    for request in ["LIST plan", "CHANGES plan", "EDIT plan REMOVE PLACE a"] {
      expect send("bob", request) == "ERR missing you have no scenario plan"
    }

    expect send("bob", "CREATE plan\nLIST plan\nDROP plan") == "OK created\nROWS 0\nOK dropped"
    expect send("ann", "LIST plan") == "ROWS 1\nSTOP a 0"
  })
}

// ## Loading

test "a LOAD applies its edits in order, and a SERVICE makes a trip for each headway" {
  with_server(() => {
    expect send("ann", "CREATE plan") == "OK created"
    lines = """
      # The east line
      STOP a 0
      STOP b 0

      SERVICE 1 east EVERY 600 UNTIL 06:20 a@05:59-06:00 b@06:04
      REMOVE TRIP 1 east-06:10
      """
    expect load("ann", "plan", lines) == "OK changes=4"
    expect send("ann", "LIST plan TRIP") == """
      ROWS 2
      TRIP 1 east-06:00 a@05:59-06:00 b@06:04
      TRIP 1 east-06:20 a@06:19-06:20 b@06:24
      """
  })
}

test "a LOAD with a bad line names it and changes nothing, and the connection goes on" {
  with_server(() => {
    expect send("ann", "CREATE plan") == "OK created"
    for (line, reply) in [
      ("DROP plan", "ERR bad line 3: that isn't an edit"),
      ("WALK a b 1", "ERR missing line 3: WALK a b needs a place b"),
      (
        "SERVICE 1 x EVERY 9 UNTIL 09:00 a@08:00 b@08:05",
        "ERR missing line 3: TRIP 1 x needs a stop",
      ),
      ("SERVICE 1 x EVERY 0 UNTIL 09:00 a@08:00 a@08:05", "ERR bad line 3: a headway must be"),
      ("SERVICE 1 x EVERY 60 UNTIL 07:59 a@08:00 a@08:05", "ERR bad line 3: a service can't end"),
      ("SERVICE 1 x EVERY 60 UNTIL 47:55 a@47:50 a@47:55", "ERR bad line 3: a service's trips"),
    ] {
      expect load("ann", "plan", "STOP a 0\n\n{line}\nSTOP c 0").starts_with(reply)
      expect send("ann", "SCENARIOS") == "ROWS 1\nplan changes=0"
    }

    expect load("ann", "plan", "STOP a 0{"\n".repeat(50_000)}").starts_with("ERR full a LOAD may")
    expect load("ann", "plan", "STOP a 0{"\n".repeat(49_999)}") == "OK changes=1"
  })
}

test "a SERVICE can't make a trip whose line is too long to load again" {
  with_server(() => {
    draft("ann", "plan", "STOP a 0")
    calls = " a@08:00".repeat(8_000)
    expect send("ann", "EDIT plan SERVICE 1 x EVERY 30 UNTIL 08:01{calls}")
      == "ERR full TRIP 1 x-08:00:30 would be too long for a line"
    expect send("ann", "EDIT plan SERVICE 1 x EVERY 60 UNTIL 08:01{calls}") == "OK changes=3"
  })
}

test "a LOAD with a bad first line gets one reply, and none of its lines is run as a command" {
  with_server(() => {
    expect send("ann", "CREATE plan") == "OK created"
    (name, reply) = each(
      ("baseline", "ERR bad the baseline isn't a scenario"),
      ("my plan", "ERR bad write LOAD scenario, then edits, then END"),
    )
    expect load("ann", name, "DROP plan\nSTOP a 0") == reply
    expect send("ann", "SCENARIOS") == "ROWS 1\nplan changes=0"
  })
}

test "a LOAD that's cut off before END changes nothing" {
  with_server(() => {
    sign_in("cut", "ann")
    expect send("cut", "CREATE plan\nLOAD plan\nSTOP a 0") == "OK created"
    close("cut")
    expect send("ann", "LIST plan") == "ROWS 0"
  })
}

// ## Commits

test "a scenario doesn't touch the baseline until it's committed" {
  with_server(() => {
    publish("STOP a 0\nSTOP b 0\nWALK a b 5\nWALK b a 5")
    draft("ann", "plan", "REMOVE WALK a\nSTOP b 9\nSTOP a 0\nTRIP 1 x a@08:00 b@08:05")
    expect send("ann", "CHANGES plan")
      == "ROWS 3\nSTOP b 9\nTRIP 1 x a@08:00 b@08:05\nREMOVE WALK a b"
    expect send("bob", "LIST baseline") == "ROWS 4\nSTOP a 0\nSTOP b 0\nWALK a b 5\nWALK b a 5"
    expect send("bob", "COMMIT plan 1") == "ERR missing you have no scenario plan"

    planned = send("ann", "LIST plan")
    expect planned == "ROWS 4\nSTOP a 0\nSTOP b 9\nTRIP 1 x a@08:00 b@08:05\nWALK b a 5"
    expect send("ann", "COMMIT plan 1\nSCENARIOS") == "OK baseline=2\nROWS 0"
    expect send("bob", "LIST baseline") == planned
    expect send("bob", "STATUS") == "OK baseline=2 places=2 trips=1 walks=1"
  })
}

test "naming one trip or link of the baseline leaves the others that begin the same way" {
  with_server(() => {
    trips = ["1 x", "1 xy", "1 y", "12 x"].map(it => "TRIP {it} a@08:00 b@08:05")
    publish("STOP a 0\nSTOP b 0\nSTOP c 0\nWALK a b 5\nWALK a c 5\n{trips.join("\n")}")
    expect send("bob", "LIST baseline TRIP 1 x") == "ROWS 1\n{trips[0]}"

    draft("ann", "plan", "REMOVE TRIP 1 x\nREMOVE WALK a b")
    expect send("ann", "CHANGES plan") == "ROWS 2\nREMOVE TRIP 1 x\nREMOVE WALK a b"
    expect send("ann", "LIST plan TRIP") == "ROWS 3\n{trips[1..].join("\n")}"
    expect send("ann", "LIST plan WALK") == "ROWS 1\nWALK a c 5"
    expect send("ann", "EDIT plan REMOVE TRIP 1 z").starts_with("ERR missing")
  })
}

test "a commit doesn't undo another planner's, unless the edit is made again" {
  with_server(() => {
    publish("STOP a 0\nSTOP b 0\nSTOP c 0\nSTOP d 0")
    draft("ann", "plan", "STOP a 1\nREMOVE PLACE b\nSTOP c 3\nSTOP d 1\nSTOP e 1\nSTOP f 1")
    draft("bob", "plan", "STOP a 2\nSTOP b 2\nSTOP c 3\nREMOVE PLACE d\nSTOP e 2\nSTOP g 2")
    expect send("bob", "COMMIT plan 1") == "OK baseline=2"

    expect send("ann", "COMMIT plan 1") == "ERR stale the baseline is now 2"
    expect send("ann", "COMMIT plan 2") == "ERR conflict PLACE a was committed after you changed it"
    expect send("ann", "CONFLICTS plan") == "ROWS 4\nPLACE a\nPLACE b\nPLACE d\nPLACE e"

    edit_all("ann", "plan", ["STOP a 1", "REMOVE PLACE b", "REVERT PLACE d", "REVERT PLACE e"])
    expect send("ann", "COMMIT plan 2") == "OK baseline=3"
    expect send("ann", "LIST baseline")
      == "ROWS 5\nSTOP a 1\nSTOP c 3\nSTOP e 2\nSTOP f 1\nSTOP g 2"
  })
}

test "an item that's committed and then removed stays in conflict, even after a power failure" {
  with_server(() => {
    publish("STOP n 0\nSTOP s 0")
    draft("ann", "plan", "WALK n s 60")
    draft("bob", "add", "WALK n s 90")
    expect send("bob", "COMMIT add 1") == "OK baseline=2"
    expect send("ann", "CONFLICTS plan") == "ROWS 1\nWALK n s"

    draft("bob", "cut", "REMOVE WALK n s")
    expect send("bob", "COMMIT cut 2") == "OK baseline=3"
    restart_after_power_loss()
    expect send("ann", "CONFLICTS plan") == "ROWS 1\nWALK n s"
    expect send("ann", "COMMIT plan 3")
      == "ERR conflict WALK n s was committed after you changed it"

    edit_all("ann", "plan", ["WALK n s 60"])
    expect send("ann", "COMMIT plan 3") == "OK baseline=4"
    expect send("ann", "LIST baseline WALK") == "ROWS 1\nWALK n s 60"
  })
}

test "a commit can't leave a trip without its stop, whoever removed it" {
  with_server(() => {
    publish("STOP a 0\nSTOP b 0")
    draft("ann", "plan", "TRIP 1 x a@08:00 b@08:05")
    draft("bob", "plan", each("REMOVE PLACE b", "NEIGHBORHOOD b 1 1"))
    (first, second) = each(("ann", "bob"), ("bob", "ann"))
    expect send(first, "COMMIT plan 1") == "OK baseline=2"
    expect send(second, "COMMIT plan 2") == "ERR missing TRIP 1 x needs a stop b"
  })
}

test "when two planners commit at once, one succeeds and the other keeps their scenario" {
  with_server(() => {
    planners = ["ann", "bob"]
    for planner in planners { draft(planner, "plan", "STOP {planner} 0") }
    replies = simulate(only: [], () => tasks.map(planners, it => send(it, "COMMIT plan 0")))
    expect replies.sorted() == ["ERR stale the baseline is now 1", "OK baseline=1"]

    winner = if replies[0].starts_with("OK") { 0 } else { 1 }
    expect send("ann", "LIST baseline") == "ROWS 1\nSTOP {planners[winner]} 0"
    expect send(planners[1 - winner], "LIST plan") == "ROWS 2\nSTOP ann 0\nSTOP bob 0"
  })
}

// This runs many times, with a crash, a power loss or a bad disk at each write and sync in turn.
test "whatever fails, a commit happens whole or not at all, and a confirmed one is kept" {
  with_server(() => {
    publish("STOP a 0\nSTOP b 0")
    draft("ann", "plan", "REMOVE PLACE a\nSTOP c 0")
    reply = simulate(() => send("ann", "COMMIT plan 1"))

    sign_in("later", "ann")
    seen = send("later", "LIST baseline\nSCENARIOS")
    was_saved = seen == "ROWS 2\nSTOP b 0\nSTOP c 0\nROWS 0"
    was_dropped = seen == "ROWS 2\nSTOP a 0\nSTOP b 0\nROWS 1\nplan changes=2"
    if reply.starts_with("OK") {
      expect was_saved
    } else if reply.starts_with("ERR busy") {
      expect was_dropped
    } else {
      expect was_saved or was_dropped
    }
  })
}

test "planners who edit and commit in any order get the model's replies" (seed: u32) {
  with_server(() => {
    var rng = random.new(seed), model = Model()
    expect_as_model(edit model, "ann", [
      "CREATE p",
      "LOAD p\nSTOP a 0\nSTOP ab 0\nEND",
      "COMMIT p 0",
    ])
    for _ in 0..150 {
      planner = ["ann", "bob"][rng.below(2)]
      scenario = planning.scenario_names[rng.below(2)]
      var requests = List.filled_by(2, _ => planning.random_private_write(edit rng, scenario))

      // Bob commits more often, so that ann's changes wait through several of his commits.
      if rng.below(if planner == "bob" { 2 } else { 8 }) == 0 {
        requests.push("COMMIT {scenario} {model.version() + rng.below(8) / 7}")
      }

      expect_as_model(edit model, planner, requests + planning.reads(edit rng, scenario))
      if rng.below(30) == 0 { restart_after_power_loss() }
    }
  })
}

// ## Editing a line

const line_town = """
  STOP a 60
  STOP b 60
  STOP c 60
  STOP d 60
  STOP e 60
  STOP x 60
  NEIGHBORHOOD north 2000 0
  NEIGHBORHOOD south 3000 0
  NEIGHBORHOOD center 100 9000
  WALK north b 60
  WALK south x 60
  WALK d center 60
  TRIP 1 o1 a@07:00 b@07:05-07:06 c@07:10-07:11 d@07:20
  TRIP 1 o2 a@07:30 b@07:37 c@07:45 d@07:55
  TRIP 1 i1 d@08:00 c@08:09-08:10 b@08:15 a@08:20
  """

test "VIA reroutes the trips that go one way along a stretch" {
  with_baseline(line_town, () => {
    expect send("ann", "EDIT p LINE 1 a c VIA 360 x 420") == "OK changes=2"
    expect send("ann", "COMPARE p FROM 07:00 TO 07:00 EVERY 60 WITHIN 1800 RIDES 1")
      == "OK cursor=1 baseline=1 departures=1 neighborhoods=3 gaining=1 losing=1 "
        + "residents_gaining=3000 residents_losing=2000"

    edit_all("ann", "p", ["LINE 1 c a VIA 480"])
    expect send("ann", "CHANGES p") == """
      ROWS 3
      TRIP 1 i1 d@08:00 c@08:09-08:10 a@08:18
      TRIP 1 o1 a@07:00 x@07:06 c@07:13-07:14 d@07:23
      TRIP 1 o2 a@07:30 x@07:36 c@07:43 d@07:53
      """
  })
}

test "FINISH and START extend a line, and cut it back" {
  with_baseline(line_town, () => {
    edit_all("ann", "p", ["LINE 1 a d FINISH 300 e", "LINE 1 d a START e 240"])
    expect send("ann", "CHANGES p") == """
      ROWS 3
      TRIP 1 i1 e@07:56 d@08:00 c@08:09-08:10 b@08:15 a@08:20
      TRIP 1 o1 a@07:00 b@07:05-07:06 c@07:10-07:11 d@07:20 e@07:25
      TRIP 1 o2 a@07:30 b@07:37 c@07:45 d@07:55 e@08:00
      """

    edit_all("ann", "p", ["LINE 1 a c FINISH", "LINE 1 c a START"])
    expect send("ann", "CHANGES p") == """
      ROWS 3
      TRIP 1 i1 c@08:09-08:10 b@08:15 a@08:20
      TRIP 1 o1 a@07:00 b@07:05-07:06 c@07:10-07:11
      TRIP 1 o2 a@07:30 b@07:37 c@07:45
      """
  })
}

test "SCALE retimes a trip's first stretch, and SHIFT moves the whole trip" {
  with_baseline(line_town, () => {
    expect send("ann", "EDIT p LINE 1 b d BETWEEN 07:06 07:36 SCALE 50") == "OK changes=1"
    expect send("ann", "EDIT p LINE 1 d a SHIFT -90") == "OK changes=2"
    expect send("ann", "LIST p TRIP 1 i1")
      == "ROWS 1\nTRIP 1 i1 d@07:58:30 c@08:07:30-08:08:30 b@08:13:30 a@08:18:30"
    expect send("ann", "EDIT p LINE 1 d a SHIFT 90") == "OK changes=1"

    edit_all("ann", "p", [
      "TRIP 2 r a@09:00 b@09:00:05 a@09:00:10 b@09:01 a@09:02",
      "LINE 2 a a SCALE 50",
    ])
    expect send("ann", "CHANGES p") == """
      ROWS 2
      TRIP 1 o1 a@07:00 b@07:05-07:06 c@07:08-07:09 d@07:13:30
      TRIP 2 r a@09:00 b@09:00:03 a@09:00:06 b@09:00:56 a@09:01:56
      """
  })
}

const ten_past = "TRIP 1 a-d-07:10 a@07:10 b@07:15-07:16 c@07:20-07:21 d@07:30"
const twenty_past = "TRIP 1 a-d-07:20 a@07:20 b@07:25-07:26 c@07:30-07:31 d@07:40"

test "EVERY sets a headway, but keeps the latest trip and overwrites no other" {
  with_baseline(line_town, () => {
    edit_all("ann", "p", ["LINE 1 a d EVERY 600"])
    expect send("ann", "CHANGES p") == "ROWS 2\n{ten_past}\n{twenty_past}"
    edit_all("ann", "p", ["LINE 1 a d EVERY 1200"])
    expect send("ann", "CHANGES p") == "ROWS 1\n{twenty_past}"

    edit_all("ann", "p", ["REVERT TRIP 1", "TRIP 1 a-d-07:10 d@09:00 a@09:20"])
    expect send("ann", "EDIT p LINE 1 a d EVERY 600")
      == "ERR exists line 1 already has a trip a-d-07:10"
  })
}

test "a LINE edit that's refused changes nothing" {
  with_baseline(line_town, () => {
    for (line, reply) in [
      ("9 a d SHIFT 60", "missing line 9 has no such trip from a to d"),
      ("1 a x SHIFT 60", "missing line 1 has no such trip from a to x"),
      ("1 a a SHIFT 60", "missing line 1 has no such trip from a to a"),
      ("1 a d BETWEEN 07:00:01 07:29:59 SHIFT 60", "missing line 1 has no such trip from a to d"),
      ("1 a c VIA 60 north 60", "missing LINE 1 needs a stop north"),
      ("1 a c FINISH 60 x 60 y", "missing LINE 1 needs a stop y"),
      ("1 a c START y 60 x 60", "missing LINE 1 needs a stop y"),
      ("1 a c VIA 60 x", "bad write VIA seconds [stop seconds]..."),
      ("1 a d EVERY 0", "bad a headway must be a whole number from 1 to 86400"),
      ("1 a d BETWEEN 08:00 07:00 SHIFT 60", "bad BETWEEN can't end before it starts"),
      ("1 a d SHIFT -25201", "bad a trip's times have to be from 00:00 to 47:59:59"),
    ] {
      expect send("ann", "EDIT p LINE {line}\nCHANGES p") == "ERR {reply}\nROWS 0"
    }
  })
}

test "a LINE edit in a LOAD sees the stops and trips that the earlier edits leave" {
  with_baseline(line_town, () => {
    earlier = "STOP y 0\nLINE 1 a c VIA 60 y 60"
    expect load("ann", "p", "{earlier}\nLINE 1 a b SHIFT 60")
      == "ERR missing line 3: line 1 has no such trip from a to b"
    expect send("ann", "CHANGES p") == "ROWS 0"
    expect load("ann", "p", "{earlier}\nLINE 1 a y SHIFT 60") == "OK changes=3"
  })
}

test "only the stops that a LINE edit adds have to exist" {
  with_baseline(line_town, () => {
    edit_all("ann", "p", ["REMOVE PLACE b", "LINE 1 b c VIA 60 x 60", "LINE 1 d b SHIFT 60"])
    expect send("ann", "EDIT p LINE 1 a c VIA 60 b 60") == "ERR missing LINE 1 needs a stop b"
  })
}

const readme: [u8] = embed "../README.md"
const line_sample: [u8] = embed "../sample/line.txt"

test "README.md's reroute runs as it's shown" {
  with_server(() => {
    requests = line_sample.trim_end().utf8_lossy()
    for text in [requests, send("sample", requests)] {
      expect readme.contains("\n\n    {text.replace("\n", "\n    ")}\n\n")
    }
  })
}

// ## Watched lines

test "two headways on one line conflict, even after a power failure, until it's edited afresh" {
  with_baseline(line_town, () => {
    edit_all("ann", "p", ["LINE 1 a d EVERY 600"])
    bob_commits(["LINE 1 a d EVERY 900"])
    restart_after_power_loss()
    expect send("ann", "CONFLICTS p") == "ROWS 1\nLINE 1"
    expect send("ann", "COMMIT p 2") == "ERR conflict LINE 1 was committed after you changed it"

    edit_all("ann", "p", ["LINE 1 d a SHIFT 60"])
    expect send("ann", "CONFLICTS p") == "ROWS 1\nLINE 1"

    expect load("ann", "p", "REVERT TRIP 1\nLINE 1 a d EVERY 600") == "OK changes=3"
    expect send("ann", "CHANGES p") == "ROWS 3\n{ten_past}\nREMOVE TRIP 1 a-d-07:15\n{twenty_past}"
    expect send("ann", "COMMIT p 2") == "OK baseline=3"
  })
}

test "a LINE edit doesn't settle a trip, and writing the trip again doesn't settle its line" {
  with_baseline(line_town, () => {
    edit_all("ann", "p", ["LINE 1 d a SHIFT 60"])
    bob_commits(["TRIP 1 i1 d@08:30 a@08:50"])
    expect send("ann", "EDIT p LINE 1 d a SHIFT 60") == "OK changes=1"
    trip = "TRIP 1 i1 d@08:02 c@08:11-08:12 b@08:17 a@08:22"
    expect send("ann", "CHANGES p") == "ROWS 1\n{trip}"
    expect send("ann", "CONFLICTS p") == "ROWS 2\nLINE 1\nTRIP 1 i1"
    expect send("ann", "EDIT p {trip}\nCONFLICTS p") == "OK changes=1\nROWS 1\nLINE 1"
  })
}

test "two planners who make the very same LINE edit aren't in conflict" {
  with_baseline(line_town, () => {
    edit_all("ann", "p", ["LINE 1 a c VIA 360 x 420"])
    bob_commits(["LINE 1 a c VIA 360 x 420"])
    expect send("ann", "CONFLICTS p\nCOMMIT p 2") == "ROWS 0\nOK baseline=3"
  })
}

test "a watch ends just when a whole edit leaves no changes on its line, in a LOAD or not" {
  with_baseline(line_town, () => {
    (lines, conflicts) = each(
      ("LINE 1 a d SHIFT 0", "ROWS 0"),
      ("LINE 1 a d EVERY 1800", "ROWS 0"),
      ("LINE 1 a d SHIFT 60\nLINE 1 a d SHIFT -60", "ROWS 0"),
      ("LINE 1 a d SHIFT 60\nREVERT TRIP 1 o1\nREVERT TRIP 1 o2", "ROWS 0"),
      ("LINE 1 a d EVERY 900\nREMOVE TRIP 1 a-d-07:15", "ROWS 0"),
      ("LINE 1 d a SHIFT 60\nTRIP 1 i1 d@08:00 c@08:09-08:10 b@08:15 a@08:20", "ROWS 0"),
      ("REMOVE TRIP 1 i1\nLINE 1 a d EVERY 1800", "ROWS 1\nLINE 1"),
      ("LINE 1 a d BETWEEN 07:00 07:00 SHIFT 60\nLINE 1 a d SHIFT -60", "ROWS 1\nLINE 1"),
      (
        "LINE 1 a d SHIFT 60\nREVERT TRIP 1 o1\nREMOVE TRIP 1 i1\nREVERT TRIP 1 o2",
        "ROWS 1\nLINE 1",
      ),
    )
    all = "{lines}\nTRIP 1 ann a@10:00 b@10:05"
    if each(true, false) {
      expect load("ann", "p", all).starts_with("OK changes=")
    } else {
      edit_all("ann", "p", all.lines())
    }

    bob_commits(["TRIP 1 bob a@11:00 b@11:05"])
    expect send("ann", "CONFLICTS p") == conflicts
  })
}

test "when two planners commit headways at once, the loser can't just try again" {
  with_baseline(line_town, () => {
    planners = ["ann", "bob"]
    edit_all("ann", "p", ["LINE 1 a d EVERY 600"])
    edit_all("bob", "p", ["LINE 1 a d EVERY 900"])
    replies =
      simulate(only: [], () => tasks.map(planners, it => send(it, "COMMIT p 1\nCOMMIT p 2")))
    expect replies.sorted() == [
      "ERR stale the baseline is now 2\nERR conflict LINE 1 was committed after you changed it",
      "OK baseline=2\nERR missing you have no scenario p",
    ]
  })
}

fn service_7(headway: Int) -> Text { "SERVICE 7 in EVERY {headway} UNTIL 08:00 a@07:00 b@07:10" }

const half_hourly = "STOP a 60\nSTOP b 60\n{service_7(1800)}"

test "a line that's retimed by REMOVE and SERVICE conflicts with a later commit until it's reverted" {
  with_baseline(half_hourly, () => {
    retime = "REMOVE TRIP 7\n{service_7(1200)}"
    refusal = "ROWS 1\nLINE 7\nERR conflict LINE 7 was committed after you changed it"
    expect load("ann", "p", retime) == "OK changes=3"
    bob_commits(["LINE 7 a b EVERY 900"])
    expect send("ann", "CONFLICTS p\nCOMMIT p 2") == refusal

    restart_after_power_loss()
    expect send("ann", "CONFLICTS p\nCOMMIT p 2") == refusal
    expect load("ann", "p", retime) == "OK changes=5"
    expect send("ann", "CONFLICTS p\nCOMMIT p 2") == refusal

    expect load("ann", "p", "REVERT TRIP 7\n{retime}") == "OK changes=5"
    expect send("ann", "COMMIT p 2") == "OK baseline=3"
    expect send("bob", "LIST baseline TRIP") == """
      ROWS 4
      TRIP 7 in-07:00 a@07:00 b@07:10
      TRIP 7 in-07:20 a@07:20 b@07:30
      TRIP 7 in-07:40 a@07:40 b@07:50
      TRIP 7 in-08:00 a@08:00 b@08:10
      """
  })
}

test "canceling a line or giving it a SERVICE begins a watch" {
  with_baseline(half_hourly, () => {
    edit_all("ann", "p", [each<Text>("REMOVE TRIP 7", "REMOVE TRIP", service_7(900))])
    bob_commits(["LINE 7 a b EVERY 900"])
    expect send("ann", "CONFLICTS p") == "ROWS 1\nLINE 7"
  })
}

test "an edit of one trip begins no watch, and nor does a SERVICE that leaves no changes" {
  with_baseline(half_hourly, () => {
    only = each<Text>("TRIP 7 late a@09:00 b@09:10", "REMOVE TRIP 7 in-07:30", service_7(1800))
    edit_all("ann", "p", [only])
    bob_commits(["LINE 7 a b EVERY 900"])
    expect send("ann", "CONFLICTS p\nCOMMIT p 2") == "ROWS 0\nOK baseline=3"
  })
}

test "two planners who cancel the same line aren't in conflict" {
  with_baseline(half_hourly, () => {
    edit_all("ann", "p", ["REMOVE TRIP 7"])
    bob_commits(["REMOVE TRIP 7"])
    expect send("ann", "CONFLICTS p\nCOMMIT p 2") == "ROWS 0\nOK baseline=3"
  })
}

test "planners who edit the same lines and commit in any order get the model's replies" (
  seed: u32,
) {
  with_server(() => {
    var rng = random.new(seed), model = Model()
    expect_as_model(edit model, "ann", [
      "CREATE p",
      "LOAD p\nSTOP a 0\nSTOP ab 0\nSTOP b 0\n{planning.line_trips.join("\n")}\nEND",
      "COMMIT p 0",
    ])
    for _ in 0..100 {
      planner = ["ann", "bob"][rng.below(2)]
      var requests: List<Text> = [
        "CREATE p",
        planning.random_line_write(edit rng, "p"),
        "CHANGES p",
        "CONFLICTS p",
      ]
      match rng.below(16) {
        0 => requests.push("DROP p")
        1..=4 => requests += ["COMMIT p {model.version()}", "LIST baseline"]
        else => {}
      }

      expect_as_model(edit model, planner, requests)
      if rng.below(30) == 0 { restart_after_power_loss() }
    }
  })
}

// This knows nothing of watches, so it can't share a mistake with their rules.
test "a commit leaves a line that's retimed or canceled as its planner had it, or else alone" (
  seed: u32,
) {
  with_server(() => {
    var rng = random.new(seed), version = 0
    for _ in 0..30 {
      draft("ann", "p", "STOP a 0\nSTOP ab 0\nSTOP b 0\n{planning.line_trips.join("\n")}")
      expect send("ann", "COMMIT p {version}\nCREATE p") == "OK baseline={version + 1}\nOK created"

      (line, made) = planning.random_whole_line_edit(edit rng)
      _ = send("ann", planning.random_line_write(edit rng, "p"))
      is_changed = send("ann", "EDIT p {made}").starts_with("OK")
        and send("ann", "CHANGES p").contains("TRIP {line} ")
      planned = send("ann", "LIST p TRIP {line}")

      other = planning.random_line_write(edit rng, "p")
      expect send("bob", "CREATE p\n{other}\nCOMMIT p {version + 1}").contains("OK baseline=")
      version += 2
      if rng.below(10) == 0 { restart_after_power_loss() }

      published = send("bob", "LIST baseline TRIP {line}")
      reply = send("ann", "COMMIT p {version}")
      if reply.starts_with("OK") {
        version += 1
        if is_changed {
          expect [planned, published].has(send("bob", "LIST baseline TRIP {line}"))
        }
      } else {
        expect reply.starts_with("ERR conflict") and send("ann", "DROP p") == "OK dropped"
      }
    }
  })
}

// ## Comparisons

// Line 1 takes north to the center. South has no service.
const town = """
  NEIGHBORHOOD center 100 9000
  NEIGHBORHOOD north 2000 10
  NEIGHBORHOOD south 3000 20
  NEIGHBORHOOD farm 5 1
  STOP n 60
  STOP s 60
  STOP c 60
  WALK north n 120
  WALK south s 300
  WALK c center 60
  SERVICE 1 in EVERY 600 UNTIL 09:00 n@07:05 c@07:25
  """

const reroute = "REMOVE TRIP 1\nSERVICE 1 in EVERY 1200 UNTIL 09:00 s@07:05 c@07:25"
const study = "FROM 07:00 TO 07:20 EVERY 600 WITHIN 1800 RIDES 2"

const center_row = "center residents=100 before=9000.00 after=9000.00 change=0.00"
const farm_row = "farm residents=5 before=1.00 after=1.00 change=0.00"
const north_row = "north residents=2000 before=9010.00 after=10.00 change=-9000.00"
const south_row = "south residents=3000 before=20.00 after=6020.00 change=6000.00"

// Runs a scene in which ann has rerouted line 1 in p, and is also signed in on "a" to "d".
fn with_reroute(scene: fn()) {
  with_baseline(town, () => {
    expect load("ann", "p", reroute).starts_with("OK changes=")
    for connection in ["a", "b", "c", "d"] { sign_in(connection, "ann") }
    scene()
  })
}

// Opens cursor 1 on the connection "ann".
fn compare_reroute() {
  expect send("ann", "COMPARE p {study}")
    == "OK cursor=1 baseline=1 departures=3 neighborhoods=4 gaining=1 losing=1 "
      + "residents_gaining=3000 residents_losing=2000"
}

test "a cursor pages through who gains or loses most" {
  with_reroute(() => {
    compare_reroute()
    expect send("ann", "NEXT 1 1") == "ROWS 1\n1 {south_row}"
    expect send("ann", "NEXT 1 9") == "ROWS 3\n2 {center_row}\n3 {farm_row}\n4 {north_row}"
    expect send("ann", "NEXT 1 9") == "ROWS 0"
    expect send("ann", "REWIND 1 losses") == "OK rewound"
    expect send("ann", "NEXT 1 2") == "ROWS 2\n1 {north_row}\n2 {center_row}"
  })
}

test "a cursor isn't moved by edits and commits that happen while it's read" {
  with_reroute(() => {
    compare_reroute()
    edit_all("bob", "p", ["REMOVE TRIP", "NEIGHBORHOOD farm 5 77777"])
    sign_in("ann-2", "ann")
    (pages, _, _) = simulate(
      only: [],
      () => tasks.all(
        () => List.filled_by(2, _ => send("ann", "NEXT 1 2")),
        () => { expect send("bob", "COMMIT p 1") == "OK baseline=2" },
        () => { expect send("ann-2", "DROP p") == "OK dropped" },
      ),
    )
    expect pages == ["ROWS 2\n1 {south_row}\n2 {center_row}", "ROWS 2\n3 {farm_row}\n4 {north_row}"]
  })
}

test "a comparison that races with a commit sees all of it or none" {
  with_reroute(() => {
    compare_reroute()
    edit_all("bob", "p", ["NEIGHBORHOOD center 100 0"])
    (reply, _) = simulate(
      only: [],
      () => tasks.all(() => send("ann", "COMPARE p {study}"), () => send("bob", "COMMIT p 1")),
    )
    expect reply.contains("baseline=1 departures=3 neighborhoods=4 gaining=1 losing=1")
      or reply.contains("baseline=2 departures=3 neighborhoods=4 gaining=0 losing=0")
  })
}

test "comparisons that are asked for at once each get their own answer" {
  with_reroute(() => {
    compare_reroute()
    edit_all("bob", "p", ["REMOVE TRIP"])
    for i in 0..6 {
      sign_in("client-{i}", if i % 2 == 0 { "ann" } else { "bob" })
    }

    replies =
      simulate(only: [], () => tasks.map_index(6, i => send("client-{i}", "COMPARE p {study}")))
    for i, reply in replies { expect reply.contains(" gaining={1 - i % 2} losing=1 ") }
  })
}

test "a neighborhood that's added or removed has no access where it's missing" {
  with_reroute(() => {
    compare_reroute()
    edit_all("bob", "p", ["REMOVE PLACE farm", "NEIGHBORHOOD isle 7 3"])
    expect send("bob", "COMPARE p {study}").ends_with("residents_gaining=7 residents_losing=5")
    page = send("bob", "NEXT 1 9").lines().map(line => "{line}")
    expect page[1] == "1 isle residents=7 before=0.00 after=3.00 change=3.00"
    expect page[5] == "5 farm residents=5 before=1.00 after=0.00 change=-1.00"
  })
}

test "a row and the summary have the scenario's count of residents" {
  with_reroute(() => {
    compare_reroute()
    edit_all("ann", "p", ["NEIGHBORHOOD south 4500 20", "NEIGHBORHOOD north 0 10"])
    expect send("ann", "COMPARE p {study}")
      .ends_with("gaining=1 losing=1 residents_gaining=4500 residents_losing=0")
    expect send("ann", "NEXT 2 1") == "ROWS 1\n1 {south_row.replace("=3000", "=4500")}"
  })
}

test "cursors are private and limited, and a broken network can't be compared" {
  with_reroute(() => {
    compare_reroute()
    expect send("bob", "NEXT 1 1") == "ERR missing this connection has no cursor 1"
    expect send("bob", "DROP p") == "OK dropped"
    expect send("bob", "COMPARE p {study}") == "ERR missing you have no scenario p"

    for n in 2..=4 {
      expect send("ann", "COMPARE p {study}").starts_with("OK cursor={n} ")
    }

    expect send("ann", "COMPARE p {study}").starts_with("ERR full")
    expect send("ann", "CLOSE 1\nCLOSE 1")
      == "OK closed\nERR missing this connection has no cursor 1"

    edit_all("ann", "p", ["REMOVE PLACE north"])
    expect send("ann", "COMPARE p {study}") == "ERR missing WALK north n needs a place north"
  })
}

// ## A planner's cursors

const short = "COMPARE p {study}"
const too_many = "ERR full a planner may have 8 cursors, counting unfinished comparisons"

fn expect_cursors(connection: Str, numbers: [Int]) {
  for number in numbers {
    expect send(connection, short).starts_with("OK cursor={number} ")
  }
}

test "a planner has 8 cursors, and gets one back by closing it or hanging up" {
  with_reroute(() => {
    for connection in ["a", "b"] { expect_cursors(connection, [1, 2, 3, 4]) }
    expect send("c", short) == too_many
    expect send("a", short) == too_many
    expect_cursors("bob", [1])

    expect send("a", "CLOSE 2") == "OK closed"
    expect send("c", "COMPARE nosuch {study}") == "ERR missing you have no scenario nosuch"
    expect send("b", short) == "ERR full a connection may have 4 cursors, so close one"
    expect_cursors("c", [1])
    expect send("a", short) == too_many

    close("b")
    wait(100ms)
    expect_cursors("a", [5])
    expect send("a", "NEXT 1 1") == "ROWS 1\n1 {south_row}"
  })
}

test "cursors stop counting however the server ends their connection" {
  with_reroute(() => {
    for connection in ["a", "b"] { expect_cursors(connection, [1, 2, 3, 4]) }
    (last_words, silence) =
      each<(Text, Duration)>(("HELLO\n", 0s), ("a".repeat(66_000), 0s), ("LOAD p\n", 3m), ("", 16m))
    wait(15m, jumps: 2)
    expect send("a", "CLOSE 9").starts_with("ERR missing")
    for connection in ["c", "d"] { expect send(connection, short) == too_many }

    _ = write_bytes("b", last_words, 1s)
    wait(silence, jumps: 2)
    expect_cursors("c", [1, 2, 3, 4])
    expect send("d", short) == too_many
  })
}

test "of twelve comparisons that a planner asks for at once, eight get a cursor" {
  with_reroute(() => {
    for i in 0..12 { sign_in("client-{i}", "ann") }
    replies = simulate(only: [], () => tasks.map_index(12, i => send("client-{i}", short)))
    expect replies.count(reply => reply.starts_with("OK cursor=1 ")) == 8
    expect replies.count(reply => reply == too_many) == 4
  })
}

// The model is just the numbers of each connection's cursors, and the last number that it used.
test "planners who compare, close, cancel and hang up in any order are refused just at a limit" (
  seed: u32,
) {
  with_reroute(() => {
    connections: List<Text> = ["a", "b", "c", "d", "bob"]
    var rng = random.new(seed), open = List.filled(5, List<Int>()), last = List.filled(5, 0)
    for _ in 0..80 {
      at = rng.below(5)
      connection = connections[at]
      held = if connection == "bob" { open[at].size } else { open[..4].sum(it => it.size) }
      match rng.below(12) {
        0 => {
          close(connection)
          sign_in(connection, if connection == "bob" { "bob" } else { "ann" })
          open[at].clear()
          last[at] = 0
        }
        1 => { expect send(connection, "CANCEL") == "OK canceled=0" }
        2 | 3 => {
          number = 1 + rng.below(last[at] + 1)
          expect (send(connection, "CLOSE {number}") == "OK closed") == open[at].has(number)
          open[at].retain(it => it != number)
        }
        else => {
          scenario = if rng.below(4) == 0 { "nosuch" } else { "p" }
          reply = send(connection, "COMPARE {scenario} {study}")
          if held == 8 {
            expect reply == too_many
          } else if open[at].size == 4 {
            expect reply.starts_with("ERR full a connection may have 4 ")
          } else if scenario == "nosuch" {
            expect reply.starts_with("ERR missing")
          } else {
            last[at] += 1
            open[at].push(last[at])
            expect reply.starts_with("OK cursor={last[at]} ")
          }
        }
      }
    }
  })
}

// ## Canceling
// Work takes no time here, so session.tests and test/cancel.py have the long comparisons.

test "CANCEL takes no arguments, and stops nothing but comparisons" {
  with_reroute(() => {
    expect send("a", "CANCEL") == "OK canceled=0"
    expect send("a", "CANCEL 1") == "ERR bad write CANCEL"
    expect_cursors("a", [1])
    expect send("b", "LOAD p\nSTOP x 0").is_empty()
    expect send("a", "CANCEL") == "OK canceled=0"
    expect send("a", "NEXT 1 10")
      == "ROWS 4\n1 {south_row}\n2 {center_row}\n3 {farm_row}\n4 {north_row}"
    expect send("b", "END").starts_with("OK changes=")
  })
}

test "when comparisons race with CANCELs, each is answered or else counted once" {
  with_reroute(() => {
    requests: List<(Text, Text)> = [
      ("a", short),
      ("b", "COMPARE nosuch {study}"),
      ("bob", short),
      ("c", "CANCEL"),
      ("d", "CANCEL"),
    ]
    replies = simulate(only: [], () => tasks.map(requests, it => send(it.0, it.1)))
    stopped = "ERR canceled you canceled this comparison"
    has_cursor = replies[0].starts_with("OK cursor=1 ")
    expect has_cursor or replies[0] == stopped
    expect replies[1] == "ERR missing you have no scenario nosuch" or replies[1] == stopped
    expect replies[2].starts_with("OK cursor=1 ")
    expect replies[3..].sum(
      reply => reply.trim_prefix("OK canceled=").to_int() else panic("{reply}")
    ) == replies.count(reply => reply == stopped)

    // No cursor, number or place is left behind.
    expect send("a", "NEXT 1 1").starts_with(if has_cursor { "ROWS 1" } else { "ERR missing" })
    expect_cursors("a", if has_cursor { [2, 3, 4][..] } else { [1, 2, 3, 4][..] })
    expect_cursors("b", [1, 2, 3, 4])
    expect send("c", short) == too_many
  })
}

// ## Journeys

const from_south = """
  WALK 07:00 07:05 south s
  RIDE 07:05 07:25 s c 1 in-07:05
  WALK 07:25 07:26 c center
  """

const from_north = """
  WALK 07:00 07:02 north n
  WAIT 07:02 07:05 n
  RIDE 07:05 07:25 n c 1 in-07:05
  WALK 07:25 07:26 c center
  """

test "a cursor shows a journey that's gained or lost, even after the baseline has moved on" {
  with_reroute(() => {
    compare_reroute()
    bob_commits(["REMOVE TRIP"])

    expect send("ann", "EXAMPLES 1 south") == "ROWS 4\nGAINED center jobs=9000\n{from_south}"
    expect send("ann", "EXAMPLES 1 north") == "ROWS 5\nLOST center jobs=9000\n{from_north}"
    expect send("ann", "EXAMPLES 1 farm") == "ROWS 0"
    expect send("ann", "EXAMPLES 1 n") == "ERR missing there's no neighborhood n"
  })
}

test "a destination whose jobs go to or from zero isn't shown as lost or gained" {
  with_server(() => {
    publish("""
      NEIGHBORHOOD home 1 1
      NEIGHBORHOOD mill 0 900
      NEIGHBORHOOD site 0 0
      NEIGHBORHOOD shop 0 5
      WALK home mill 60
      WALK home site 60
      WALK home shop 60
      """)
    draft("ann", "p", "NEIGHBORHOOD mill 0 0\nNEIGHBORHOOD site 0 70\nREMOVE WALK home shop")
    expect send("ann", "COMPARE p {study}").starts_with("OK cursor=1 ")
    expect send("ann", "EXAMPLES 1 home") == """
      ROWS 4
      LOST shop jobs=5
      WALK 07:00 07:01 home shop
      KEPT site jobs=70
      WALK 07:00 07:01 home site
      """
  })
}

test "a cursor finds a journey between two places in either network" {
  with_reroute(() => {
    compare_reroute()
    expect send("ann", "JOURNEY 1 baseline north center 07:00") == "ROWS 4\n{from_north}"
    expect send("ann", "JOURNEY 1 scenario south center 07:00") == "ROWS 3\n{from_south}"
    expect send("ann", "JOURNEY 1 scenario south south 07:00") == "ROWS 0"
    expect send("ann", "JOURNEY 1 scenario south center 07:00:01").starts_with("ERR unreachable")
    expect send("ann", "JOURNEY 1 scenario south center 07:21")
      == "ERR bad leave from 07:00 to 07:20"
    expect send("ann", "JOURNEY 1 scenario south moon 07:00") == "ERR missing there's no place moon"
  })
}

// ## A limit on walking

// From home, the center takes 420 seconds of walking, the shops 540 and the port 660.
const walking_town = """
  STOP a 60
  STOP b 60
  STOP c 60
  STOP d 60
  NEIGHBORHOOD home 2000 10
  NEIGHBORHOOD shops 500 300
  NEIGHBORHOOD center 100 9000
  NEIGHBORHOOD port 0 4000
  WALK home a 240
  WALK a shops 300
  WALK b center 180
  WALK b c 120
  WALK d port 300
  TRIP 1 t1 a@07:10 b@07:20
  TRIP 2 t2 c@07:25 d@07:35
  """

const at_seven = "COMPARE p FROM 07:00 TO 07:00 EVERY 60"
const for_an_hour = "{at_seven} WITHIN 3600 RIDES 2"

test "all of a journey's walks count toward WALKING, and WITHIN and RIDES still apply" {
  with_baseline(walking_town, () => {
    for i, (limits, jobs) in [
      ("WITHIN 3600 RIDES 2 WALKING 86400", 13_310),
      ("WITHIN 3600 RIDES 2 WALKING 660", 13_310),
      ("WITHIN 3600 RIDES 2 WALKING 659", 9_310),
      ("WITHIN 3600 RIDES 2 WALKING 540", 9_310),
      ("WITHIN 3600 RIDES 2 WALKING 539", 9_010),
      ("WITHIN 3600 RIDES 2 WALKING 420", 9_010),
      ("WITHIN 3600 RIDES 2 WALKING 419", 10),
      ("WITHIN 3600 RIDES 2 WALKING 0", 10),
      ("WITHIN 3600 RIDES 1 WALKING 660", 9_310),
      ("WITHIN 2399 RIDES 2 WALKING 660", 9_310),
      ("WITHIN 2400 RIDES 2 WALKING 660", 13_310),
    ] {
      expect send("ann", "{at_seven} {limits}").starts_with("OK cursor={i + 1} ")
      expect send("ann", "NEXT {i + 1} 4")
        .contains(" home residents=2000 before={jobs}.00 after={jobs}.00 ")
      expect send("ann", "CLOSE {i + 1}") == "OK closed"
    }
  })
}

test "a longer walk loses the destination that it puts over the limit" {
  with_baseline(walking_town, () => {
    edit_all("ann", "p", ["WALK home a 300"])
    expect send("ann", "{for_an_hour} WALKING 660")
      == "OK cursor=1 baseline=1 departures=1 neighborhoods=4 gaining=0 losing=1 "
        + "residents_gaining=0 residents_losing=2000"
    expect send("ann", "NEXT 1 4")
      .ends_with("\n4 home residents=2000 before=13310.00 after=9310.00 change=-4000.00")
    expect send("ann", "EXAMPLES 1 home") == """
      ROWS 14
      LOST port jobs=4000
      WALK 07:00 07:04 home a
      WAIT 07:04 07:10 a
      RIDE 07:10 07:20 a b 1 t1
      WALK 07:20 07:22 b c
      TRANSFER 07:22 07:23 c
      WAIT 07:23 07:25 c
      RIDE 07:25 07:35 c d 2 t2
      WALK 07:35 07:40 d port
      KEPT center jobs=9000
      WALK 07:00 07:05 home a
      WAIT 07:05 07:10 a
      RIDE 07:10 07:20 a b 1 t1
      WALK 07:20 07:23 b center
      """
  })
}

test "each cursor keeps its own limit, and JOURNEY counts walking from where it begins" {
  with_baseline(walking_town, () => {
    edit_all("ann", "p", ["WALK home a 300"])
    expect send("ann", "{for_an_hour} WALKING 660").starts_with("OK cursor=1 ")
    expect send("ann", for_an_hour)
      .starts_with("OK cursor=2 baseline=1 departures=1 neighborhoods=4 gaining=0 losing=0 ")
    expect send("ann", "JOURNEY 1 scenario home port 07:00").starts_with("ERR unreachable ")
    for from in ["2 scenario home", "1 baseline home", "1 scenario a"] {
      expect send("ann", "JOURNEY {from} port 07:00").ends_with("\nWALK 07:35 07:40 d port")
    }
  })
}

test "a trip that saves a walk gains a destination" {
  with_baseline(walking_town, () => {
    edit_all("ann", "p", ["TRIP 3 t3 a@07:10 d@07:30"])
    expect send("ann", "{for_an_hour} WALKING 600").starts_with("OK cursor=1 ")
    expect send("ann", "NEXT 1 1")
      == "ROWS 1\n1 home residents=2000 before=9310.00 after=13310.00 change=4000.00"
    expect send("ann", "EXAMPLES 1 home").lines()[1..6].join("\n") == """
      GAINED port jobs=4000
      WALK 07:00 07:04 home a
      WAIT 07:04 07:10 a
      RIDE 07:10 07:30 a d 3 t3
      WALK 07:30 07:35 d port
      """
  })
}

test "JOURNEY shows a later journey if the earliest walks too far" {
  with_baseline(walking_town, () => {
    edit_all("ann", "p", ["TRIP 3 t3 a@07:10 d@07:50"])
    for i, (limit, last_step) in [
      (660, "WALK 07:35 07:40 d port"),
      (659, "WALK 07:50 07:55 d port"),
    ] {
      expect send("ann", "{for_an_hour} WALKING {limit}").starts_with("OK cursor={i + 1} ")
      expect send("ann", "JOURNEY {i + 1} scenario home port 07:00").ends_with(last_step)
    }
  })
}

test "a WALKING that's malformed or out of place opens no cursor, and the connection goes on" {
  with_baseline(walking_town, () => {
    for rest in ["", "-1", "86401", "10:00", "600 WALKING 600", "600 600"] {
      expect send("ann", "{for_an_hour} WALKING {rest}").starts_with("ERR bad ")
    }

    expect send("ann", "{at_seven} WITHIN 3600 WALKING 600 RIDES 2").starts_with("ERR bad ")
    expect send("ann", "{for_an_hour} WALKING 600").starts_with("OK cursor=1 ")
  })
}

// ## Privacy

// Returns all that bob is sent as he makes the requests that `seed` picks. Between them, ann makes
// those that `secret` picks, if there is one. Her scenarios have the same names as his.
fn replies_to_bob(seed: u32, secret: u32?) -> List<Text> {
  var replies = List<Text>()
  with_server(() => {
    var rng = random.new(seed), secret_rng = random.new(secret else 0)
    publish("STOP a 0\nSTOP ab 0\nNEIGHBORHOOD n 1 1\nNEIGHBORHOOD m 1 1\nWALK n a 0\nWALK ab m 0")
    for _ in 0..40 {
      scenario = planning.scenario_names[rng.below(2)]
      if secret is not none {
        writes = List.filled_by(3, _ => planning.random_private_write(edit secret_rng, scenario))
        _ = send("ann", writes.join("\n"))
        _ = send("ann", "COMPARE {scenario} {study}\nCANCEL")
      }

      var requests = List.filled_by(2, _ => planning.random_private_write(edit rng, scenario))
      version =
        replies.count(reply => reply.starts_with("OK baseline=") and not reply.contains("places"))
      if rng.below(3) == 0 { requests.push("COMMIT {scenario} {version + 1}") }

      cursor = 1 + replies.count(reply => reply.starts_with("OK cursor="))
      requests += planning.reads(edit rng, scenario)
      requests += ["COMPARE {scenario} {study}", "NEXT {cursor} 9", "EXAMPLES {cursor} n"]
      requests += [
        "JOURNEY {cursor} scenario n m 07:00",
        "REWIND {cursor} losses",
        "CANCEL",
        "CLOSE {cursor}",
      ]
      for request in requests { replies.push(send("bob", request)) }
    }
  })

  replies
}

test "nothing that bob is sent depends on ann's scenarios" (seed: u32, secret: u32) {
  alone = replies_to_bob(seed, none)
  expect replies_to_bob(seed, secret) == alone
}
