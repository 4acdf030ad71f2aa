// Answers that may surprise a planner, but that the owner has confirmed.
import server/scenarios
import ./helpers { bob_commits, edit_all, send, with_baseline }

with scenarios

const one_trip = """
  STOP a 60
  STOP b 60
  NEIGHBORHOOD home 1 0
  NEIGHBORHOOD work 0 1
  WALK home a 0
  WALK b work 0
  TRIP 7 t a@07:00 b@07:10
  """

const morning = "FROM 07:00 TO 07:20 EVERY 600 WITHIN 600 RIDES 1"

// Has ann commit after bob, with no conflict, and returns the baseline's trips.
fn trips_after_commit() -> Text {
  expect send("ann", "CONFLICTS p\nCOMMIT p 2") == "ROWS 0\nOK baseline=3"
  send("ann", "LIST baseline TRIP")
}

fn compare(study: Str) {
  expect send("ann", "COMPARE p {study}").starts_with("OK cursor=1 ")
}

test "a canceled line keeps running if a later commit replaces all of its trips" {
  with_baseline(one_trip, () => {
    edit_all("ann", "p", ["REMOVE TRIP 7"])
    bob_commits(["REMOVE TRIP 7", "TRIP 7 u a@07:05 b@07:15"])
    expect trips_after_commit() == "ROWS 1\nTRIP 7 u a@07:05 b@07:15"
  })
}

test "a bare REMOVE TRIP doesn't watch a line that's first committed after it" {
  with_baseline(one_trip, () => {
    edit_all("ann", "p", ["REMOVE TRIP"])
    bob_commits(["TRIP 8 u a@07:05 b@07:15"])
    expect trips_after_commit() == "ROWS 1\nTRIP 8 u a@07:05 b@07:15"
  })
}

test "a LINE edit that matches the baseline ends a conflict, and the next doesn't bring it back" {
  with_baseline(one_trip, () => {
    edit_all("ann", "p", ["TRIP 7 t a@07:01 b@07:11"])
    bob_commits(["TRIP 7 t a@07:02 b@07:12"])
    edit_all("ann", "p", ["LINE 7 a b SHIFT 60", "LINE 7 a b SHIFT 60"])
    expect trips_after_commit() == "ROWS 1\nTRIP 7 t a@07:03 b@07:13"
  })
}

test "a scenario that's in conflict can be compared, and its own edit wins" {
  with_baseline(one_trip, () => {
    edit_all("ann", "p", ["NEIGHBORHOOD work 0 9"])
    bob_commits(["NEIGHBORHOOD work 0 3"])
    expect send("ann", "CONFLICTS p") == "ROWS 1\nPLACE work"
    compare(morning)
    expect send("ann", "NEXT 1 1")
      == "ROWS 1\n1 work residents=0 before=3.00 after=9.00 change=6.00"
  })
}

test "each mean is rounded by itself, and a destination may be both gained and kept" {
  with_baseline(one_trip, () => {
    edit_all("ann", "p", ["TRIP 7 u a@07:10 b@07:20"])
    compare(morning)
    expect send("ann", "NEXT 1 1")
      == "ROWS 1\n1 home residents=1 before=0.33 after=0.67 change=0.33"
    expect send("ann", "EXAMPLES 1 home") == """
      ROWS 8
      GAINED work jobs=1
      WALK 07:10 07:10 home a
      RIDE 07:10 07:20 a b 7 u
      WALK 07:20 07:20 b work
      KEPT work jobs=1
      WALK 07:00 07:00 home a
      RIDE 07:00 07:10 a b 7 t
      WALK 07:10 07:10 b work
      """
  })
}

test "a journey's times go on past midnight" {
  with_baseline(one_trip, () => {
    edit_all("ann", "p", ["TRIP 7 owl a@23:55 b@24:10"])
    compare("FROM 23:50 TO 23:50 EVERY 60 WITHIN 1200 RIDES 1")
    expect send("ann", "JOURNEY 1 scenario a b 23:50")
      == "ROWS 2\nWAIT 23:50 23:55 a\nRIDE 23:55 24:10 a b 7 owl"
  })
}
