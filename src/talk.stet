// Handles one connection: it signs the planner in, and then reads requests and sends replies.
import error
import net
import tasks
import server/auth_throttle
import server/config
import server/listener
import ./protocol
import ./rejection { Rejection }
import ./session { Reply, Session }
import ./words { max_line_size }

const max_login_size = 1_024
const signed_in_idle_timeout = 30m
const max_read_ahead = 64_000  // The listener leaves input unread beyond about this much.
const never_woken = tasks.Notify.new()

pub const options: listener.Options = listener.Options {
  idle_timeout: 30s,
  request_read_timeout: 2m,
  shutdown_timeout: 10s,
  files_per_connection: 0,
  limits: tasks.Limits { cpu: :per_slice(30s) },  // The largest commit takes several seconds.
}

pub fn handle_connection(edit connection: listener.Connection, tokens: config.Tokens) {
  connection.mark_idle()
  planner = sign_in(edit connection, tokens) catch e {
    match e {
      Rejection(rejection) => return send_rejection(edit connection, rejection)
      listener.EndReason(reason) => fail reason
    }
  }

  connection.send("OK planner={planner}\n")
  connection.idle_timeout = signed_in_idle_timeout
  var session = Session(planner), input = Input.open
  loop {
    connection.mark_idle()  // A shutdown doesn't wait for a connection that is between requests.
    line = read_line(edit connection)
    if line.is_blank() { continue }

    connection.flush()  // This request may take a while, and earlier replies shouldn't wait for it.

    reply = session.run(
      protocol.parse(line, () => read_line(edit connection)),
      () => has_hung_up(edit connection, edit input),
    ) catch e {
      match e {
        listener.EndReason(reason) => fail reason
        Rejection(rejection) => {
          send_rejection(edit connection, rejection)

          // The client may be out of step, so its later lines mustn't run as commands.
          if rejection.code is :unknown { return }
        }
        error.Error(failure) => {
          Log.line("can't save a change: {failure}")
          connection.send(
            if failure.had_no_effect() {
              "ERR busy nothing was saved\n"
            } else {
              "ERR unsure the change may have been saved\n"
            }
          )
        }
      }

      continue
    }

    send_reply(edit connection, reply)
  }
}

fn read_line(edit connection: listener.Connection) -> Text {
  connection.read_line(max_line_size).utf8_lossy()
}

// What's known of the client's sending side, since the listener reports a close only once. It's
// `closed` only if all that the client sent has been buffered.
type Input = open | closed | reset

// Returns whether the client can make no more requests, without waiting. One that has closed its
// sending side may still be reading, so the requests that it sent first have to be answered.
fn has_hung_up(edit connection: listener.Connection, edit input: Input) -> Bool {
  if input is :open {
    // The comparison may end during this check, and that mustn't be taken for a broken connection.
    seen = tasks.uncanceled(
      forever,
      () => connection.wait_for(never_woken, 0s, () => false),
    ) catch reason {
      if reason is :aborted { input = :reset }
      return input is :reset
    }

    if seen is :peer_closed and connection.buffered_size() < max_read_ahead { input = :closed }
  }

  input is :reset or (input is :closed and not connection.buffered().trim_start().has('\n'))
}

// Reads the first line, and returns the name of the planner whose token it holds.
fn sign_in(edit connection: listener.Connection, tokens: config.Tokens) -> Text {
  line = connection.read_line(max_login_size).utf8_lossy()
  ["LOGIN", token] = line.words().list() else fail Rejection(:denied, "begin with LOGIN token")
  match auth_throttle.verify_token_text(connection.socket, token, tokens) {
    :valid(planner) => planner
    :invalid => fail Rejection(:denied, "that token is wrong")
    :try_later => fail Rejection(:busy, "there have been too many wrong tokens")
  }
}

fn send_reply(edit connection: listener.Connection, reply: Reply) {
  match reply {
    :ok(text) => connection.send("OK {text}\n")
    :rows(rows) => {
      connection.send("ROWS {rows.size}\n")
      for row in rows { connection.send("{row}\n") }
    }
  }
}

fn send_rejection(edit connection: listener.Connection, rejection: Rejection) {
  connection.send("ERR {rejection.code.name} {rejection.detail}\n")
}

pub fn send_goodbye(socket: net.Conn, reason: listener.EndReason) {
  match reason {
    :full => _ = Net.write(socket, "ERR busy the server is full\n")
    :too_long => _ = Net.write(socket, "ERR full that line is too long\n")
    :draining | :idle | :stopped(_) | :closed | :aborted => {}
  }
}
