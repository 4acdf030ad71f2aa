// Tests making scenarios, and changing them by EDIT and LOAD.
import tasks
import server/scenarios { close }
import ./helpers { draft, edit_all, load, restart_after_power_loss, send, sign_in, with_server }

with scenarios

// ## Scenarios

test "each planner has their own scenarios, which survive a power failure" {
  with_server(() => {
    expect send("ann", "CREATE plan") == "OK created"
    expect send("bob", "SCENARIOS") == "ROWS 0"
    expect send("bob", "DROP plan") == "ERR missing you have no scenario plan"
    expect send("bob", "CREATE plan\nDROP plan") == "OK created\nOK dropped"

    restart_after_power_loss()
    expect send("ann", "SCENARIOS") == "ROWS 1\nplan changes=0"
  })
}

test "when two connections create the same scenario at once, one succeeds" {
  with_server(() => {
    sign_in("ann-2", "ann")
    replies = simulate(only: [], () => tasks.map(["ann", "ann-2"], it => send(it, "CREATE plan")))
    expect replies.sorted() == ["ERR exists you already have a scenario plan", "OK created"]
  })
}

// ## Edits

test "a scenario's items are added, replaced, selected and removed" {
  with_server(() => {
    expect send("ann", "CREATE plan") == "OK created"
    edit_all("ann", "plan", ["STOP b 0", "STOP a 0", "WALK a b 90", "STOP a 60"])
    for trip in ["1 x", "1 y", "12 x"] { edit_all("ann", "plan", ["TRIP {trip} a@08:00 b@08:05"]) }

    expect send("ann", "LIST plan PLACE") == "ROWS 2\nSTOP a 60\nSTOP b 0"
    expect send("ann", "LIST plan TRIP 1 y") == "ROWS 1\nTRIP 1 y a@08:00 b@08:05"
    expect send("ann", "EDIT plan REMOVE TRIP 1") == "OK changes=4"
    expect send("ann", "EDIT plan REVERT WALK a b") == "OK changes=3"
    expect send("ann", "CHANGES plan") == "ROWS 3\nSTOP a 60\nSTOP b 0\nTRIP 12 x a@08:00 b@08:05"
    expect send("ann", "LIST baseline") == "ROWS 0"

    expect send("ann", "DROP plan\nCREATE plan\nLIST plan") == "OK dropped\nOK created\nROWS 0"
  })
}

test "an edit that names something that isn't there is refused" {
  with_server(() => {
    expect send("ann", "CREATE plan") == "OK created"
    edit_all("ann", "plan", ["STOP a 0", "NEIGHBORHOOD n 1 1"])
    expect send("ann", "EDIT plan WALK a b 5") == "ERR missing WALK a b needs a place b"
    expect send("ann", "EDIT plan TRIP 1 x a@08:00 n@08:05")
      == "ERR missing TRIP 1 x needs a stop n"
    expect send("ann", "EDIT plan REMOVE TRIP 1").starts_with("ERR missing")
    expect send("ann", "EDIT plan REVERT PLACE b").starts_with("ERR missing")
    expect send("ann", "EDIT baseline STOP a 0") == "ERR bad the baseline isn't a scenario"
    expect send("ann", "SCENARIOS") == "ROWS 1\nplan changes=2"
  })
}

test "another planner can't read or edit a scenario, even with one of the same name" {
  with_server(() => {
    expect send("ann", "CREATE plan\nEDIT plan STOP a 0") == "OK created\nOK changes=1"
    for request in ["LIST plan", "CHANGES plan", "EDIT plan REMOVE PLACE a"] {
      expect send("bob", request) == "ERR missing you have no scenario plan"
    }

    expect send("bob", "CREATE plan\nLIST plan\nDROP plan") == "OK created\nROWS 0\nOK dropped"
    expect send("ann", "LIST plan") == "ROWS 1\nSTOP a 0"
  })
}

// ## Loading

test "a LOAD applies its edits in order, and a SERVICE makes a trip for each headway" {
  with_server(() => {
    expect send("ann", "CREATE plan") == "OK created"
    lines = """
      # The east line
      STOP a 0
      STOP b 0

      SERVICE 1 east EVERY 600 UNTIL 06:20 a@05:59-06:00 b@06:04
      REMOVE TRIP 1 east-06:10
      """
    expect load("ann", "plan", lines) == "OK changes=4"
    expect send("ann", "LIST plan TRIP") == """
      ROWS 2
      TRIP 1 east-06:00 a@05:59-06:00 b@06:04
      TRIP 1 east-06:20 a@06:19-06:20 b@06:24
      """
  })
}

test "a LOAD with a bad line names it and changes nothing, and the connection goes on" {
  with_server(() => {
    expect send("ann", "CREATE plan") == "OK created"
    for (line, reply) in [
      ("DROP plan", "ERR bad line 3: that isn't an edit"),
      ("WALK a b 1", "ERR missing line 3: WALK a b needs a place b"),
      (
        "SERVICE 1 x EVERY 9 UNTIL 09:00 a@08:00 b@08:05",
        "ERR missing line 3: TRIP 1 x needs a stop",
      ),
      ("SERVICE 1 x EVERY 0 UNTIL 09:00 a@08:00 a@08:05", "ERR bad line 3: a headway must be"),
      ("SERVICE 1 x EVERY 60 UNTIL 07:59 a@08:00 a@08:05", "ERR bad line 3: a service can't end"),
      ("SERVICE 1 x EVERY 60 UNTIL 47:55 a@47:50 a@47:55", "ERR bad line 3: a service's trips"),
    ] {
      expect load("ann", "plan", "STOP a 0\n\n{line}\nSTOP c 0").starts_with(reply)
      expect send("ann", "SCENARIOS") == "ROWS 1\nplan changes=0"
    }

    expect load("ann", "plan", "STOP a 0{"\n".repeat(50_000)}").starts_with("ERR full a LOAD may")
    expect load("ann", "plan", "STOP a 0{"\n".repeat(49_999)}") == "OK changes=1"
  })
}

test "a SERVICE can't make a trip whose line is too long to load again" {
  with_server(() => {
    draft("ann", "plan", "STOP a 0")
    calls = " a@08:00".repeat(8_000)
    expect send("ann", "EDIT plan SERVICE 1 x EVERY 30 UNTIL 08:01{calls}")
      == "ERR full TRIP 1 x-08:00:30 would be too long for a line"
    expect send("ann", "EDIT plan SERVICE 1 x EVERY 60 UNTIL 08:01{calls}") == "OK changes=3"
  })
}

test "a LOAD with a bad first line gets one reply, and none of its lines is run as a command" {
  with_server(() => {
    expect send("ann", "CREATE plan") == "OK created"
    (name, reply) = each(
      ("baseline", "ERR bad the baseline isn't a scenario"),
      ("my plan", "ERR bad write LOAD scenario, then edits, then END"),
    )
    expect load("ann", name, "DROP plan\nSTOP a 0") == reply
    expect send("ann", "SCENARIOS") == "ROWS 1\nplan changes=0"
  })
}

test "a LOAD that's cut off before END changes nothing" {
  with_server(() => {
    sign_in("cut", "ann")
    expect send("cut", "CREATE plan\nLOAD plan\nSTOP a 0") == "OK created"
    close("cut")
    expect send("ann", "LIST plan") == "ROWS 0"
  })
}
