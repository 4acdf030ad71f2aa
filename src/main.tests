// Tests connections to the whole server, and stopping it. src/scenes/ has the tests of its
// requests.
import server/scenarios { checkpoint, send_sigterm, wait, write_bytes }
import ./scenes/helpers { send, with_server }

with scenarios

test "nothing runs without a planner's token" {
  with_server(() => {
    first_line = each("SCENARIOS", "LOGIN", "LOGIN token-of-planner-eve")
    reply = write_bytes("eve", "{first_line}\nCREATE plan\n", 1s)
    expect reply.bytes().starts_with("ERR denied") and reply.bytes().utf8_lossy().count("\n") == 1
    expect reply.is_closed()
  })
}

test "a malformed request is explained, and a line that isn't a command ends the connection" {
  with_server(() => {
    expect send("ann", "CREATE") == "ERR bad write CREATE scenario"

    reply = write_bytes("ann", "HELLO\nCREATE plan\n", 1s)
    expect reply.bytes() == "ERR unknown that isn't a command\n"
    expect reply.is_closed()
  })
}

test "a line that's too long ends the connection" {
  with_server(() => {
    expect send("ann", "CREATE {"a".repeat(66_000)}") == "ERR full that line is too long"
  })
}

fn is_closed(connection: Str) -> Bool { write_bytes(connection, "", 100ms).is_closed() }

test "a connection may be silent for 30 seconds before LOGIN, and for 30 minutes after it" {
  with_server(() => {
    expect not is_closed("eve")
    wait(29s)
    expect not is_closed("eve")
    wait(2s)
    expect is_closed("eve")

    expect send("ann", "SCENARIOS") == "ROWS 0"
    wait(29m + 55s, jumps: 5)
    expect not is_closed("ann")
    wait(10s)
    expect is_closed("ann")
  })
}

test "a request has 2 minutes to arrive, even if the client is never silent for long" {
  with_server(() => {
    expect send("ann", "CREATE plan\n\nLOAD plan") == "OK created"
    for _ in 0..5 { expect not write_bytes("ann", "STOP a 0\n", 23s).is_closed() }

    expect write_bytes("ann", "STOP a 0\n", 10s).is_closed()
  })
}

test "a shutdown doesn't wait for an idle client" {
  with_server(() => {
    since = checkpoint()
    send_sigterm()
    expect since.exit_codes() == [0]
    expect checkpoint().at - since.at < 1000
  })
}
