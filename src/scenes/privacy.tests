// Tests that one planner learns nothing of another's scenarios.
import random
import server/scenarios
import ./helpers { publish, send, with_server }
import ./random_requests
import ./towns { study }

with scenarios

// Returns all that bob is sent as he makes the requests that `seed` picks. Between them, ann makes
// those that `secret` picks, if there is one. Her scenarios have the same names as his.
fn replies_to_bob(seed: u32, secret: u32?) -> List<Text> {
  var replies = List<Text>()
  with_server(() => {
    var rng = random.new(seed), secret_rng = random.new(secret else 0)
    publish("STOP a 0\nSTOP ab 0\nNEIGHBORHOOD n 1 1\nNEIGHBORHOOD m 1 1\nWALK n a 0\nWALK ab m 0")
    for _ in 0..40 {
      scenario = random_requests.scenario_names[rng.below(2)]
      if secret is not none {
        writes = List.filled_by(3, _ => random_requests.private_write(edit secret_rng, scenario))
        _ = send("ann", writes.join("\n"))
        _ = send("ann", "COMPARE {scenario} {study}\nCANCEL")
      }

      var requests = List.filled_by(2, _ => random_requests.private_write(edit rng, scenario))
      version =
        replies.count(reply => reply.starts_with("OK baseline=") and not reply.contains("places"))
      if rng.below(3) == 0 { requests.push("COMMIT {scenario} {version + 1}") }

      cursor = 1 + replies.count(reply => reply.starts_with("OK cursor="))
      requests += random_requests.reads(edit rng, scenario)
      requests += ["COMPARE {scenario} {study}", "NEXT {cursor} 9", "EXAMPLES {cursor} n"]
      requests += [
        "JOURNEY {cursor} scenario n m 07:00",
        "REWIND {cursor} losses",
        "CANCEL",
        "CLOSE {cursor}",
      ]
      for request in requests { replies.push(send("bob", request)) }
    }
  })

  replies
}

test "nothing that bob is sent depends on ann's scenarios" (seed: u32, secret: u32) {
  alone = replies_to_bob(seed, none)
  expect replies_to_bob(seed, secret) == alone
}
