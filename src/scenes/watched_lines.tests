// Tests the conflicts between planners who edit the same line.
import random
import tasks
import server/scenarios
import /src/state_model { Model }
import ./helpers {
  bob_commits, draft, edit_all, expect_as_model, load, restart_after_power_loss, send,
  with_baseline, with_server,
}
import ./random_requests
import ./towns { line_town, ten_past, twenty_past }

with scenarios

test "two headways on one line conflict, even after a power failure, until it's edited afresh" {
  with_baseline(line_town, () => {
    edit_all("ann", "p", ["LINE 1 a d EVERY 600"])
    bob_commits(["LINE 1 a d EVERY 900"])
    restart_after_power_loss()
    expect send("ann", "CONFLICTS p") == "ROWS 1\nLINE 1"
    expect send("ann", "COMMIT p 2") == "ERR conflict LINE 1 was committed after you changed it"

    edit_all("ann", "p", ["LINE 1 d a SHIFT 60"])
    expect send("ann", "CONFLICTS p") == "ROWS 1\nLINE 1"

    expect load("ann", "p", "REVERT TRIP 1\nLINE 1 a d EVERY 600") == "OK changes=3"
    expect send("ann", "CHANGES p") == "ROWS 3\n{ten_past}\nREMOVE TRIP 1 a-d-07:15\n{twenty_past}"
    expect send("ann", "COMMIT p 2") == "OK baseline=3"
  })
}

test "a LINE edit doesn't settle a trip, and writing the trip again doesn't settle its line" {
  with_baseline(line_town, () => {
    edit_all("ann", "p", ["LINE 1 d a SHIFT 60"])
    bob_commits(["TRIP 1 i1 d@08:30 a@08:50"])
    expect send("ann", "EDIT p LINE 1 d a SHIFT 60") == "OK changes=1"
    trip = "TRIP 1 i1 d@08:02 c@08:11-08:12 b@08:17 a@08:22"
    expect send("ann", "CHANGES p") == "ROWS 1\n{trip}"
    expect send("ann", "CONFLICTS p") == "ROWS 2\nLINE 1\nTRIP 1 i1"
    expect send("ann", "EDIT p {trip}\nCONFLICTS p") == "OK changes=1\nROWS 1\nLINE 1"
  })
}

test "two planners who make the very same LINE edit aren't in conflict" {
  with_baseline(line_town, () => {
    edit_all("ann", "p", ["LINE 1 a c VIA 360 x 420"])
    bob_commits(["LINE 1 a c VIA 360 x 420"])
    expect send("ann", "CONFLICTS p\nCOMMIT p 2") == "ROWS 0\nOK baseline=3"
  })
}

test "a watch ends just when a whole edit leaves no changes on its line, in a LOAD or not" {
  with_baseline(line_town, () => {
    (lines, conflicts) = each(
      ("LINE 1 a d SHIFT 0", "ROWS 0"),
      ("LINE 1 a d EVERY 1800", "ROWS 0"),
      ("LINE 1 a d SHIFT 60\nLINE 1 a d SHIFT -60", "ROWS 0"),
      ("LINE 1 a d SHIFT 60\nREVERT TRIP 1 o1\nREVERT TRIP 1 o2", "ROWS 0"),
      ("LINE 1 a d EVERY 900\nREMOVE TRIP 1 a-d-07:15", "ROWS 0"),
      ("LINE 1 d a SHIFT 60\nTRIP 1 i1 d@08:00 c@08:09-08:10 b@08:15 a@08:20", "ROWS 0"),
      ("REMOVE TRIP 1 i1\nLINE 1 a d EVERY 1800", "ROWS 1\nLINE 1"),
      ("LINE 1 a d BETWEEN 07:00 07:00 SHIFT 60\nLINE 1 a d SHIFT -60", "ROWS 1\nLINE 1"),
      (
        "LINE 1 a d SHIFT 60\nREVERT TRIP 1 o1\nREMOVE TRIP 1 i1\nREVERT TRIP 1 o2",
        "ROWS 1\nLINE 1",
      ),
    )
    all = "{lines}\nTRIP 1 ann a@10:00 b@10:05"
    if each(true, false) {
      expect load("ann", "p", all).starts_with("OK changes=")
    } else {
      edit_all("ann", "p", all.lines())
    }

    bob_commits(["TRIP 1 bob a@11:00 b@11:05"])
    expect send("ann", "CONFLICTS p") == conflicts
  })
}

test "when two planners commit headways at once, the loser can't just try again" {
  with_baseline(line_town, () => {
    planners = ["ann", "bob"]
    edit_all("ann", "p", ["LINE 1 a d EVERY 600"])
    edit_all("bob", "p", ["LINE 1 a d EVERY 900"])
    replies =
      simulate(only: [], () => tasks.map(planners, it => send(it, "COMMIT p 1\nCOMMIT p 2")))
    expect replies.sorted() == [
      "ERR stale the baseline is now 2\nERR conflict LINE 1 was committed after you changed it",
      "OK baseline=2\nERR missing you have no scenario p",
    ]
  })
}

fn service_7(headway: Int) -> Text { "SERVICE 7 in EVERY {headway} UNTIL 08:00 a@07:00 b@07:10" }

const half_hourly = "STOP a 60\nSTOP b 60\n{service_7(1800)}"

test "a line that's retimed by REMOVE and SERVICE conflicts with a later commit until it's reverted" {
  with_baseline(half_hourly, () => {
    retime = "REMOVE TRIP 7\n{service_7(1200)}"
    refusal = "ROWS 1\nLINE 7\nERR conflict LINE 7 was committed after you changed it"
    expect load("ann", "p", retime) == "OK changes=3"
    bob_commits(["LINE 7 a b EVERY 900"])
    expect send("ann", "CONFLICTS p\nCOMMIT p 2") == refusal

    restart_after_power_loss()
    expect send("ann", "CONFLICTS p\nCOMMIT p 2") == refusal
    expect load("ann", "p", retime) == "OK changes=5"
    expect send("ann", "CONFLICTS p\nCOMMIT p 2") == refusal

    expect load("ann", "p", "REVERT TRIP 7\n{retime}") == "OK changes=5"
    expect send("ann", "COMMIT p 2") == "OK baseline=3"
    expect send("bob", "LIST baseline TRIP") == """
      ROWS 4
      TRIP 7 in-07:00 a@07:00 b@07:10
      TRIP 7 in-07:20 a@07:20 b@07:30
      TRIP 7 in-07:40 a@07:40 b@07:50
      TRIP 7 in-08:00 a@08:00 b@08:10
      """
  })
}

test "canceling a line or giving it a SERVICE begins a watch" {
  with_baseline(half_hourly, () => {
    edit_all("ann", "p", [each<Text>("REMOVE TRIP 7", "REMOVE TRIP", service_7(900))])
    bob_commits(["LINE 7 a b EVERY 900"])
    expect send("ann", "CONFLICTS p") == "ROWS 1\nLINE 7"
  })
}

test "an edit of one trip begins no watch, and nor does a SERVICE that leaves no changes" {
  with_baseline(half_hourly, () => {
    only = each<Text>("TRIP 7 late a@09:00 b@09:10", "REMOVE TRIP 7 in-07:30", service_7(1800))
    edit_all("ann", "p", [only])
    bob_commits(["LINE 7 a b EVERY 900"])
    expect send("ann", "CONFLICTS p\nCOMMIT p 2") == "ROWS 0\nOK baseline=3"
  })
}

test "two planners who cancel the same line aren't in conflict" {
  with_baseline(half_hourly, () => {
    edit_all("ann", "p", ["REMOVE TRIP 7"])
    bob_commits(["REMOVE TRIP 7"])
    expect send("ann", "CONFLICTS p\nCOMMIT p 2") == "ROWS 0\nOK baseline=3"
  })
}

test "planners who edit the same lines and commit in any order get the model's replies" (
  seed: u32,
) {
  with_server(() => {
    var rng = random.new(seed), model = Model()
    expect_as_model(edit model, "ann", [
      "CREATE p",
      "LOAD p\nSTOP a 0\nSTOP ab 0\nSTOP b 0\n{random_requests.line_trips.join("\n")}\nEND",
      "COMMIT p 0",
    ])
    for _ in 0..100 {
      planner = ["ann", "bob"][rng.below(2)]
      var requests: List<Text> = [
        "CREATE p",
        random_requests.line_write(edit rng, "p"),
        "CHANGES p",
        "CONFLICTS p",
      ]
      match rng.below(16) {
        0 => requests.push("DROP p")
        1..=4 => requests += ["COMMIT p {model.version()}", "LIST baseline"]
        else => {}
      }

      expect_as_model(edit model, planner, requests)
      if rng.below(30) == 0 { restart_after_power_loss() }
    }
  })
}

// This knows nothing of watches, so it can't share a mistake with their rules.
test "a commit leaves a line that's retimed or canceled as its planner had it, or else alone" (
  seed: u32,
) {
  with_server(() => {
    var rng = random.new(seed), version = 0
    for _ in 0..30 {
      draft("ann", "p", "STOP a 0\nSTOP ab 0\nSTOP b 0\n{random_requests.line_trips.join("\n")}")
      expect send("ann", "COMMIT p {version}\nCREATE p") == "OK baseline={version + 1}\nOK created"

      (line, made) = random_requests.whole_line_edit(edit rng)
      _ = send("ann", random_requests.line_write(edit rng, "p"))
      is_changed = send("ann", "EDIT p {made}").starts_with("OK")
        and send("ann", "CHANGES p").contains("TRIP {line} ")
      planned = send("ann", "LIST p TRIP {line}")

      other = random_requests.line_write(edit rng, "p")
      expect send("bob", "CREATE p\n{other}\nCOMMIT p {version + 1}").contains("OK baseline=")
      version += 2
      if rng.below(10) == 0 { restart_after_power_loss() }

      published = send("bob", "LIST baseline TRIP {line}")
      reply = send("ann", "COMMIT p {version}")
      if reply.starts_with("OK") {
        version += 1
        if is_changed {
          expect [planned, published].has(send("bob", "LIST baseline TRIP {line}"))
        }
      } else {
        expect reply.starts_with("ERR conflict") and send("ann", "DROP p") == "OK dropped"
      }
    }
  })
}
