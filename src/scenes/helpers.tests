// What the tests of the whole server share. Each runs the real main on a simulated network, disk
// and clock, where work takes no time.
import server/scenarios { close, power_loss, start, write_bytes }
import /src/main as program
import /src/state_model { Model }

// ## The server

const settings: List<Text> = [
  "--listen",
  "127.0.0.1:8090",
  "TOKENS=ann:token-of-planner-ann,bob:token-of-planner-bob",
]

// Starts the server, and signs in the connections "ann" and "bob".
pub fn with_server(scene: fn()) {
  scenarios.run(program.main, settings: settings.map(setting => setting[..]), () => {
    for planner in ["ann", "bob"] { sign_in(planner, planner) }
    scene()
  })
}

// Runs a scene in which these edits are baseline 1, and ann and bob each have an empty scenario p.
pub fn with_baseline(lines: Str, scene: fn()) {
  with_server(() => {
    publish(lines)
    for planner in ["ann", "bob"] { expect send(planner, "CREATE p") == "OK created" }
    scene()
  })
}

// Ann and bob sign in again afterward.
pub fn restart_after_power_loss() {
  power_loss()
  start([])
  for planner in ["ann", "bob"] {
    close(planner)
    sign_in(planner, planner)
  }
}

// ## Requests

pub fn sign_in(connection: Str, planner: Str) {
  expect send(connection, "LOGIN token-of-planner-{planner}") == "OK planner={planner}"
}

// Sends lines on the named connection, which stays open. The reply is empty if there wasn't one.
pub fn send(connection: Str, request: Str) -> Text {
  write_bytes(connection, "{request}\n", 10s).bytes().utf8_lossy().trim_end()
}

pub fn edit_all(connection: Str, scenario: Str, lines: [Str]) {
  for line in lines {
    expect send(connection, "EDIT {scenario} {line}").starts_with("OK changes=")
  }
}

pub fn load(connection: Str, scenario: Str, lines: Str) -> Text {
  send(connection, "LOAD {scenario}\n{lines}\nEND")
}

// Makes a scenario of these edits.
pub fn draft(connection: Str, scenario: Str, lines: Str) {
  expect send(connection, "CREATE {scenario}") == "OK created"
  expect load(connection, scenario, lines).starts_with("OK changes=")
}

// Commits these edits as baseline 1.
pub fn publish(lines: Str) {
  draft("ann", "first", lines)
  expect send("ann", "COMMIT first 0") == "OK baseline=1"
}

// Has bob commit these edits as baseline 2.
pub fn bob_commits(lines: [Str]) {
  edit_all("bob", "p", lines)
  expect send("bob", "COMMIT p 1") == "OK baseline=2"
}

// Sends the requests together, and expects the model's reply to each.
pub fn expect_as_model(edit model: Model, planner: Str, requests: [Text]) {
  replies = send(planner, requests.join("\n")).lines().map(line => {
    if line.words().list() is ["ERR", code, ..] { "ERR {code}" } else { "{line}" }
  })

  expect replies.join("\n") == requests.map(request => model.answer(planner, request)).join("\n")
}
