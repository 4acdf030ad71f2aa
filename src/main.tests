// These tests run the real main on a simulated network, disk and clock.
import tasks
import server/scenarios { checkpoint, power_loss, send_sigterm, start, write_bytes }

with scenarios

const settings: List<Text> = [
  "--listen",
  "127.0.0.1:8090",
  "TOKENS=ann:token-of-planner-ann,bob:token-of-planner-bob",
]

// Starts the server, and signs in the connections "ann" and "bob".
fn with_server(scene: fn()) {
  scenarios.run(main, settings: settings.map(setting => setting[..]), () => {
    for planner in ["ann", "bob"] { sign_in(planner, planner) }
    scene()
  })
}

fn sign_in(connection: Str, planner: Str) {
  expect send(connection, "LOGIN token-of-planner-{planner}") == "OK planner={planner}"
}

// Sends lines on the named connection, which stays open. The reply is empty if there wasn't one.
fn send(connection: Str, request: Str) -> Text {
  write_bytes(connection, "{request}\n", 10s).bytes().utf8_lossy().trim_end()
}

// ## Connections

test "nothing runs without a planner's token" {
  with_server(() => {
    first_line = each("SCENARIOS", "LOGIN", "LOGIN token-of-planner-eve")
    reply = write_bytes("eve", "{first_line}\nCREATE plan\n", 1s)
    expect reply.bytes().starts_with("ERR denied") and reply.bytes().utf8_lossy().count("\n") == 1
    expect reply.is_closed()
  })
}

test "a malformed request is explained, and a line that isn't a command ends the connection" {
  with_server(() => {
    expect send("ann", "CREATE") == "ERR bad write CREATE scenario"

    reply = write_bytes("ann", "HELLO\nCREATE plan\n", 1s)
    expect reply.bytes() == "ERR unknown that isn't a command\n"
    expect reply.is_closed()
  })
}

test "a line that's too long ends the connection" {
  with_server(() => {
    expect send("ann", "CREATE {"a".repeat(66_000)}") == "ERR full that line is too long"
  })
}

test "a shutdown doesn't wait for an idle client" {
  with_server(() => {
    since = checkpoint()
    send_sigterm()
    expect since.exit_codes() == [0]
    expect checkpoint().at - since.at < 1000
  })
}

// ## Scenarios

test "each planner has their own scenarios, which survive a power failure" {
  with_server(() => {
    expect send("ann", "CREATE plan") == "OK created"
    expect send("bob", "SCENARIOS") == "ROWS 0"
    expect send("bob", "DROP plan") == "ERR missing you have no scenario plan"
    expect send("bob", "CREATE plan\nDROP plan") == "OK created\nOK dropped"

    power_loss()
    start([])
    sign_in("later", "ann")
    expect send("later", "SCENARIOS") == "ROWS 1\nplan"
  })
}

test "when two connections create the same scenario at once, one succeeds" {
  with_server(() => {
    sign_in("ann-2", "ann")
    replies = simulate(only: [], () => tasks.map(["ann", "ann-2"], it => send(it, "CREATE plan")))
    expect replies.sorted() == ["ERR exists you already have a scenario plan", "OK created"]
  })
}
