// Tests the limits on a planner's cursors, and canceling comparisons.
import random
import tasks
import server/scenarios { close, wait, write_bytes }
import ./helpers { send, sign_in }
import ./towns { center_row, farm_row, north_row, south_row, study, with_reroute }

with scenarios

// ## A planner's cursors

const short = "COMPARE p {study}"
const too_many = "ERR full a planner may have 8 cursors, counting unfinished comparisons"

fn expect_cursors(connection: Str, numbers: [Int]) {
  for number in numbers {
    expect send(connection, short).starts_with("OK cursor={number} ")
  }
}

test "a planner has 8 cursors, and gets one back by closing it or hanging up" {
  with_reroute(() => {
    for connection in ["a", "b"] { expect_cursors(connection, [1, 2, 3, 4]) }
    expect send("c", short) == too_many
    expect send("a", short) == too_many
    expect_cursors("bob", [1])

    expect send("a", "CLOSE 2") == "OK closed"
    expect send("c", "COMPARE nosuch {study}") == "ERR missing you have no scenario nosuch"
    expect send("b", short) == "ERR full a connection may have 4 cursors, so close one"
    expect_cursors("c", [1])
    expect send("a", short) == too_many

    close("b")
    wait(100ms)
    expect_cursors("a", [5])
    expect send("a", "NEXT 1 1") == "ROWS 1\n1 {south_row}"
  })
}

test "cursors stop counting however the server ends their connection" {
  with_reroute(() => {
    for connection in ["a", "b"] { expect_cursors(connection, [1, 2, 3, 4]) }
    (last_words, silence) =
      each<(Text, Duration)>(("HELLO\n", 0s), ("a".repeat(66_000), 0s), ("LOAD p\n", 3m), ("", 16m))
    wait(15m, jumps: 2)
    expect send("a", "CLOSE 9").starts_with("ERR missing")
    for connection in ["c", "d"] { expect send(connection, short) == too_many }

    _ = write_bytes("b", last_words, 1s)
    wait(silence, jumps: 2)
    expect_cursors("c", [1, 2, 3, 4])
    expect send("d", short) == too_many
  })
}

test "of twelve comparisons that a planner asks for at once, eight get a cursor" {
  with_reroute(() => {
    for i in 0..12 { sign_in("client-{i}", "ann") }
    replies = simulate(only: [], () => tasks.map_index(12, i => send("client-{i}", short)))
    expect replies.count(reply => reply.starts_with("OK cursor=1 ")) == 8
    expect replies.count(reply => reply == too_many) == 4
  })
}

// The model is just the numbers of each connection's cursors, and the last number that it used.
test "planners who compare, close, cancel and hang up in any order are refused just at a limit" (
  seed: u32,
) {
  with_reroute(() => {
    connections: List<Text> = ["a", "b", "c", "d", "bob"]
    var rng = random.new(seed), open = List.filled(5, List<Int>()), last = List.filled(5, 0)
    for _ in 0..80 {
      at = rng.below(5)
      connection = connections[at]
      held = if connection == "bob" { open[at].size } else { open[..4].sum(it => it.size) }
      match rng.below(12) {
        0 => {
          close(connection)
          sign_in(connection, if connection == "bob" { "bob" } else { "ann" })
          open[at].clear()
          last[at] = 0
        }
        1 => { expect send(connection, "CANCEL") == "OK canceled=0" }
        2 | 3 => {
          number = 1 + rng.below(last[at] + 1)
          expect (send(connection, "CLOSE {number}") == "OK closed") == open[at].has(number)
          open[at].retain(it => it != number)
        }
        else => {
          scenario = if rng.below(4) == 0 { "nosuch" } else { "p" }
          reply = send(connection, "COMPARE {scenario} {study}")
          if held == 8 {
            expect reply == too_many
          } else if open[at].size == 4 {
            expect reply.starts_with("ERR full a connection may have 4 ")
          } else if scenario == "nosuch" {
            expect reply.starts_with("ERR missing")
          } else {
            last[at] += 1
            open[at].push(last[at])
            expect reply.starts_with("OK cursor={last[at]} ")
          }
        }
      }
    }
  })
}

// ## Canceling
// Work takes no time here, so src/session.tests and test/cancel.py have the long comparisons.

test "CANCEL takes no arguments, and stops nothing but comparisons" {
  with_reroute(() => {
    expect send("a", "CANCEL") == "OK canceled=0"
    expect send("a", "CANCEL 1") == "ERR bad write CANCEL"
    expect_cursors("a", [1])
    expect send("b", "LOAD p\nSTOP x 0").is_empty()
    expect send("a", "CANCEL") == "OK canceled=0"
    expect send("a", "NEXT 1 10")
      == "ROWS 4\n1 {south_row}\n2 {center_row}\n3 {farm_row}\n4 {north_row}"
    expect send("b", "END").starts_with("OK changes=")
  })
}

test "when comparisons race with CANCELs, each is answered or else counted once" {
  with_reroute(() => {
    requests: List<(Text, Text)> = [
      ("a", short),
      ("b", "COMPARE nosuch {study}"),
      ("bob", short),
      ("c", "CANCEL"),
      ("d", "CANCEL"),
    ]
    replies = simulate(only: [], () => tasks.map(requests, it => send(it.0, it.1)))
    stopped = "ERR canceled you canceled this comparison"
    has_cursor = replies[0].starts_with("OK cursor=1 ")
    expect has_cursor or replies[0] == stopped
    expect replies[1] == "ERR missing you have no scenario nosuch" or replies[1] == stopped
    expect replies[2].starts_with("OK cursor=1 ")
    expect replies[3..].sum(
      reply => reply.trim_prefix("OK canceled=").to_int() else panic("{reply}")
    ) == replies.count(reply => reply == stopped)

    // No cursor, number or place is left behind.
    expect send("a", "NEXT 1 1").starts_with(if has_cursor { "ROWS 1" } else { "ERR missing" })
    expect_cursors("a", if has_cursor { [2, 3, 4][..] } else { [1, 2, 3, 4][..] })
    expect_cursors("b", [1, 2, 3, 4])
    expect send("c", short) == too_many
  })
}
