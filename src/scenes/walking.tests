// Tests comparisons that have a limit on walking.
import server/scenarios
import ./helpers { edit_all, send, with_baseline }

with scenarios

// From home, the center takes 420 seconds of walking, the shops 540 and the port 660.
const walking_town = """
  STOP a 60
  STOP b 60
  STOP c 60
  STOP d 60
  NEIGHBORHOOD home 2000 10
  NEIGHBORHOOD shops 500 300
  NEIGHBORHOOD center 100 9000
  NEIGHBORHOOD port 0 4000
  WALK home a 240
  WALK a shops 300
  WALK b center 180
  WALK b c 120
  WALK d port 300
  TRIP 1 t1 a@07:10 b@07:20
  TRIP 2 t2 c@07:25 d@07:35
  """

const at_seven = "COMPARE p FROM 07:00 TO 07:00 EVERY 60"
const for_an_hour = "{at_seven} WITHIN 3600 RIDES 2"

test "all of a journey's walks count toward WALKING, and WITHIN and RIDES still apply" {
  with_baseline(walking_town, () => {
    for i, (limits, jobs) in [
      ("WITHIN 3600 RIDES 2 WALKING 86400", 13_310),
      ("WITHIN 3600 RIDES 2 WALKING 660", 13_310),
      ("WITHIN 3600 RIDES 2 WALKING 659", 9_310),
      ("WITHIN 3600 RIDES 2 WALKING 540", 9_310),
      ("WITHIN 3600 RIDES 2 WALKING 539", 9_010),
      ("WITHIN 3600 RIDES 2 WALKING 420", 9_010),
      ("WITHIN 3600 RIDES 2 WALKING 419", 10),
      ("WITHIN 3600 RIDES 2 WALKING 0", 10),
      ("WITHIN 3600 RIDES 1 WALKING 660", 9_310),
      ("WITHIN 2399 RIDES 2 WALKING 660", 9_310),
      ("WITHIN 2400 RIDES 2 WALKING 660", 13_310),
    ] {
      expect send("ann", "{at_seven} {limits}").starts_with("OK cursor={i + 1} ")
      expect send("ann", "NEXT {i + 1} 4")
        .contains(" home residents=2000 before={jobs}.00 after={jobs}.00 ")
      expect send("ann", "CLOSE {i + 1}") == "OK closed"
    }
  })
}

test "a longer walk loses the destination that it puts over the limit" {
  with_baseline(walking_town, () => {
    edit_all("ann", "p", ["WALK home a 300"])
    expect send("ann", "{for_an_hour} WALKING 660")
      == "OK cursor=1 baseline=1 departures=1 neighborhoods=4 gaining=0 losing=1 "
        + "residents_gaining=0 residents_losing=2000"
    expect send("ann", "NEXT 1 4")
      .ends_with("\n4 home residents=2000 before=13310.00 after=9310.00 change=-4000.00")
    expect send("ann", "EXAMPLES 1 home") == """
      ROWS 14
      LOST port jobs=4000
      WALK 07:00 07:04 home a
      WAIT 07:04 07:10 a
      RIDE 07:10 07:20 a b 1 t1
      WALK 07:20 07:22 b c
      TRANSFER 07:22 07:23 c
      WAIT 07:23 07:25 c
      RIDE 07:25 07:35 c d 2 t2
      WALK 07:35 07:40 d port
      KEPT center jobs=9000
      WALK 07:00 07:05 home a
      WAIT 07:05 07:10 a
      RIDE 07:10 07:20 a b 1 t1
      WALK 07:20 07:23 b center
      """
  })
}

test "each cursor keeps its own limit, and JOURNEY counts walking from where it begins" {
  with_baseline(walking_town, () => {
    edit_all("ann", "p", ["WALK home a 300"])
    expect send("ann", "{for_an_hour} WALKING 660").starts_with("OK cursor=1 ")
    expect send("ann", for_an_hour)
      .starts_with("OK cursor=2 baseline=1 departures=1 neighborhoods=4 gaining=0 losing=0 ")
    expect send("ann", "JOURNEY 1 scenario home port 07:00").starts_with("ERR unreachable ")
    for from in ["2 scenario home", "1 baseline home", "1 scenario a"] {
      expect send("ann", "JOURNEY {from} port 07:00").ends_with("\nWALK 07:35 07:40 d port")
    }
  })
}

test "a trip that saves a walk gains a destination" {
  with_baseline(walking_town, () => {
    edit_all("ann", "p", ["TRIP 3 t3 a@07:10 d@07:30"])
    expect send("ann", "{for_an_hour} WALKING 600").starts_with("OK cursor=1 ")
    expect send("ann", "NEXT 1 1")
      == "ROWS 1\n1 home residents=2000 before=9310.00 after=13310.00 change=4000.00"
    expect send("ann", "EXAMPLES 1 home").lines()[1..6].join("\n") == """
      GAINED port jobs=4000
      WALK 07:00 07:04 home a
      WAIT 07:04 07:10 a
      RIDE 07:10 07:30 a d 3 t3
      WALK 07:30 07:35 d port
      """
  })
}

test "JOURNEY shows a later journey if the earliest walks too far" {
  with_baseline(walking_town, () => {
    edit_all("ann", "p", ["TRIP 3 t3 a@07:10 d@07:50"])
    for i, (limit, last_step) in [
      (660, "WALK 07:35 07:40 d port"),
      (659, "WALK 07:50 07:55 d port"),
    ] {
      expect send("ann", "{for_an_hour} WALKING {limit}").starts_with("OK cursor={i + 1} ")
      expect send("ann", "JOURNEY {i + 1} scenario home port 07:00").ends_with(last_step)
    }
  })
}

test "a WALKING that's malformed or out of place opens no cursor, and the connection goes on" {
  with_baseline(walking_town, () => {
    for rest in ["", "-1", "86401", "10:00", "600 WALKING 600", "600 600"] {
      expect send("ann", "{for_an_hour} WALKING {rest}").starts_with("ERR bad ")
    }

    expect send("ann", "{at_seven} WITHIN 3600 WALKING 600 RIDES 2").starts_with("ERR bad ")
    expect send("ann", "{for_an_hour} WALKING 600").starts_with("OK cursor=1 ")
  })
}
