// Tests what each LINE edit does, and when it is refused.
import server/scenarios
import ./helpers { edit_all, load, send, with_baseline }
import ./towns { line_town, ten_past, twenty_past }

with scenarios

test "VIA reroutes the trips that go one way along a stretch" {
  with_baseline(line_town, () => {
    expect send("ann", "EDIT p LINE 1 a c VIA 360 x 420") == "OK changes=2"
    expect send("ann", "COMPARE p FROM 07:00 TO 07:00 EVERY 60 WITHIN 1800 RIDES 1")
      == "OK cursor=1 baseline=1 departures=1 neighborhoods=3 gaining=1 losing=1 "
        + "residents_gaining=3000 residents_losing=2000"

    edit_all("ann", "p", ["LINE 1 c a VIA 480"])
    expect send("ann", "CHANGES p") == """
      ROWS 3
      TRIP 1 i1 d@08:00 c@08:09-08:10 a@08:18
      TRIP 1 o1 a@07:00 x@07:06 c@07:13-07:14 d@07:23
      TRIP 1 o2 a@07:30 x@07:36 c@07:43 d@07:53
      """
  })
}

test "FINISH and START extend a line, and cut it back" {
  with_baseline(line_town, () => {
    edit_all("ann", "p", ["LINE 1 a d FINISH 300 e", "LINE 1 d a START e 240"])
    expect send("ann", "CHANGES p") == """
      ROWS 3
      TRIP 1 i1 e@07:56 d@08:00 c@08:09-08:10 b@08:15 a@08:20
      TRIP 1 o1 a@07:00 b@07:05-07:06 c@07:10-07:11 d@07:20 e@07:25
      TRIP 1 o2 a@07:30 b@07:37 c@07:45 d@07:55 e@08:00
      """

    edit_all("ann", "p", ["LINE 1 a c FINISH", "LINE 1 c a START"])
    expect send("ann", "CHANGES p") == """
      ROWS 3
      TRIP 1 i1 c@08:09-08:10 b@08:15 a@08:20
      TRIP 1 o1 a@07:00 b@07:05-07:06 c@07:10-07:11
      TRIP 1 o2 a@07:30 b@07:37 c@07:45
      """
  })
}

test "SCALE retimes a trip's first stretch, and SHIFT moves the whole trip" {
  with_baseline(line_town, () => {
    expect send("ann", "EDIT p LINE 1 b d BETWEEN 07:06 07:36 SCALE 50") == "OK changes=1"
    expect send("ann", "EDIT p LINE 1 d a SHIFT -90") == "OK changes=2"
    expect send("ann", "LIST p TRIP 1 i1")
      == "ROWS 1\nTRIP 1 i1 d@07:58:30 c@08:07:30-08:08:30 b@08:13:30 a@08:18:30"
    expect send("ann", "EDIT p LINE 1 d a SHIFT 90") == "OK changes=1"

    edit_all("ann", "p", [
      "TRIP 2 r a@09:00 b@09:00:05 a@09:00:10 b@09:01 a@09:02",
      "LINE 2 a a SCALE 50",
    ])
    expect send("ann", "CHANGES p") == """
      ROWS 2
      TRIP 1 o1 a@07:00 b@07:05-07:06 c@07:08-07:09 d@07:13:30
      TRIP 2 r a@09:00 b@09:00:03 a@09:00:06 b@09:00:56 a@09:01:56
      """
  })
}

test "EVERY sets a headway, but keeps the latest trip and overwrites no other" {
  with_baseline(line_town, () => {
    edit_all("ann", "p", ["LINE 1 a d EVERY 600"])
    expect send("ann", "CHANGES p") == "ROWS 2\n{ten_past}\n{twenty_past}"
    edit_all("ann", "p", ["LINE 1 a d EVERY 1200"])
    expect send("ann", "CHANGES p") == "ROWS 1\n{twenty_past}"

    edit_all("ann", "p", ["REVERT TRIP 1", "TRIP 1 a-d-07:10 d@09:00 a@09:20"])
    expect send("ann", "EDIT p LINE 1 a d EVERY 600")
      == "ERR exists line 1 already has a trip a-d-07:10"
  })
}

test "a LINE edit that's refused changes nothing" {
  with_baseline(line_town, () => {
    for (line, reply) in [
      ("9 a d SHIFT 60", "missing line 9 has no such trip from a to d"),
      ("1 a x SHIFT 60", "missing line 1 has no such trip from a to x"),
      ("1 a a SHIFT 60", "missing line 1 has no such trip from a to a"),
      ("1 a d BETWEEN 07:00:01 07:29:59 SHIFT 60", "missing line 1 has no such trip from a to d"),
      ("1 a c VIA 60 north 60", "missing LINE 1 needs a stop north"),
      ("1 a c FINISH 60 x 60 y", "missing LINE 1 needs a stop y"),
      ("1 a c START y 60 x 60", "missing LINE 1 needs a stop y"),
      ("1 a c VIA 60 x", "bad write VIA seconds [stop seconds]..."),
      ("1 a d EVERY 0", "bad a headway must be a whole number from 1 to 86400"),
      ("1 a d BETWEEN 08:00 07:00 SHIFT 60", "bad BETWEEN can't end before it starts"),
      ("1 a d SHIFT -25201", "bad a trip's times have to be from 00:00 to 47:59:59"),
    ] {
      expect send("ann", "EDIT p LINE {line}\nCHANGES p") == "ERR {reply}\nROWS 0"
    }
  })
}

test "a LINE edit in a LOAD sees the stops and trips that the earlier edits leave" {
  with_baseline(line_town, () => {
    earlier = "STOP y 0\nLINE 1 a c VIA 60 y 60"
    expect load("ann", "p", "{earlier}\nLINE 1 a b SHIFT 60")
      == "ERR missing line 3: line 1 has no such trip from a to b"
    expect send("ann", "CHANGES p") == "ROWS 0"
    expect load("ann", "p", "{earlier}\nLINE 1 a y SHIFT 60") == "OK changes=3"
  })
}

test "only the stops that a LINE edit adds have to exist" {
  with_baseline(line_town, () => {
    edit_all("ann", "p", ["REMOVE PLACE b", "LINE 1 b c VIA 60 x 60", "LINE 1 d b SHIFT 60"])
    expect send("ann", "EDIT p LINE 1 a c VIA 60 b 60") == "ERR missing LINE 1 needs a stop b"
  })
}
