// The networks that more than one file of tests uses.
import ./helpers { load, send, sign_in, with_baseline }

// ## For editing a line

pub const line_town = """
  STOP a 60
  STOP b 60
  STOP c 60
  STOP d 60
  STOP e 60
  STOP x 60
  NEIGHBORHOOD north 2000 0
  NEIGHBORHOOD south 3000 0
  NEIGHBORHOOD center 100 9000
  WALK north b 60
  WALK south x 60
  WALK d center 60
  TRIP 1 o1 a@07:00 b@07:05-07:06 c@07:10-07:11 d@07:20
  TRIP 1 o2 a@07:30 b@07:37 c@07:45 d@07:55
  TRIP 1 i1 d@08:00 c@08:09-08:10 b@08:15 a@08:20
  """

// The trips that a headway of 10 minutes adds to line 1.
pub const ten_past = "TRIP 1 a-d-07:10 a@07:10 b@07:15-07:16 c@07:20-07:21 d@07:30"
pub const twenty_past = "TRIP 1 a-d-07:20 a@07:20 b@07:25-07:26 c@07:30-07:31 d@07:40"

// ## For comparing

// Line 1 takes north to the center. South has no service.
const town = """
  NEIGHBORHOOD center 100 9000
  NEIGHBORHOOD north 2000 10
  NEIGHBORHOOD south 3000 20
  NEIGHBORHOOD farm 5 1
  STOP n 60
  STOP s 60
  STOP c 60
  WALK north n 120
  WALK south s 300
  WALK c center 60
  SERVICE 1 in EVERY 600 UNTIL 09:00 n@07:05 c@07:25
  """

const reroute = "REMOVE TRIP 1\nSERVICE 1 in EVERY 1200 UNTIL 09:00 s@07:05 c@07:25"
pub const study = "FROM 07:00 TO 07:20 EVERY 600 WITHIN 1800 RIDES 2"

pub const center_row = "center residents=100 before=9000.00 after=9000.00 change=0.00"
pub const farm_row = "farm residents=5 before=1.00 after=1.00 change=0.00"
pub const north_row = "north residents=2000 before=9010.00 after=10.00 change=-9000.00"
pub const south_row = "south residents=3000 before=20.00 after=6020.00 change=6000.00"

// Runs a scene in which ann has rerouted line 1 in p, and is also signed in on "a" to "d".
pub fn with_reroute(scene: fn()) {
  with_baseline(town, () => {
    expect load("ann", "p", reroute).starts_with("OK changes=")
    for connection in ["a", "b", "c", "d"] { sign_in(connection, "ann") }
    scene()
  })
}

// Opens cursor 1 on the connection "ann".
pub fn compare_reroute() {
  expect send("ann", "COMPARE p {study}")
    == "OK cursor=1 baseline=1 departures=3 neighborhoods=4 gaining=1 losing=1 "
      + "residents_gaining=3000 residents_losing=2000"
}
