// Tests a comparison's summary, its rows and the journeys that it shows.
import tasks
import server/scenarios
import ./helpers { bob_commits, draft, edit_all, publish, send, sign_in, with_server }
import ./towns { center_row, compare_reroute, farm_row, north_row, south_row, study, with_reroute }

with scenarios

// ## Comparisons

test "a cursor pages through who gains or loses most" {
  with_reroute(() => {
    compare_reroute()
    expect send("ann", "NEXT 1 1") == "ROWS 1\n1 {south_row}"
    expect send("ann", "NEXT 1 9") == "ROWS 3\n2 {center_row}\n3 {farm_row}\n4 {north_row}"
    expect send("ann", "NEXT 1 9") == "ROWS 0"
    expect send("ann", "REWIND 1 losses") == "OK rewound"
    expect send("ann", "NEXT 1 2") == "ROWS 2\n1 {north_row}\n2 {center_row}"
  })
}

test "a cursor isn't moved by edits and commits that happen while it's read" {
  with_reroute(() => {
    compare_reroute()
    edit_all("bob", "p", ["REMOVE TRIP", "NEIGHBORHOOD farm 5 77777"])
    sign_in("ann-2", "ann")
    (pages, _, _) = simulate(
      only: [],
      () => tasks.all(
        () => List.filled_by(2, _ => send("ann", "NEXT 1 2")),
        () => { expect send("bob", "COMMIT p 1") == "OK baseline=2" },
        () => { expect send("ann-2", "DROP p") == "OK dropped" },
      ),
    )
    expect pages == ["ROWS 2\n1 {south_row}\n2 {center_row}", "ROWS 2\n3 {farm_row}\n4 {north_row}"]
  })
}

test "a comparison that races with a commit sees all of it or none" {
  with_reroute(() => {
    compare_reroute()
    edit_all("bob", "p", ["NEIGHBORHOOD center 100 0"])
    (reply, _) = simulate(
      only: [],
      () => tasks.all(() => send("ann", "COMPARE p {study}"), () => send("bob", "COMMIT p 1")),
    )
    expect reply.contains("baseline=1 departures=3 neighborhoods=4 gaining=1 losing=1")
      or reply.contains("baseline=2 departures=3 neighborhoods=4 gaining=0 losing=0")
  })
}

test "comparisons that are asked for at once each get their own answer" {
  with_reroute(() => {
    compare_reroute()
    edit_all("bob", "p", ["REMOVE TRIP"])
    for i in 0..6 {
      sign_in("client-{i}", if i % 2 == 0 { "ann" } else { "bob" })
    }

    replies =
      simulate(only: [], () => tasks.map_index(6, i => send("client-{i}", "COMPARE p {study}")))
    for i, reply in replies { expect reply.contains(" gaining={1 - i % 2} losing=1 ") }
  })
}

test "a neighborhood that's added or removed has no access where it's missing" {
  with_reroute(() => {
    compare_reroute()
    edit_all("bob", "p", ["REMOVE PLACE farm", "NEIGHBORHOOD isle 7 3"])
    expect send("bob", "COMPARE p {study}").ends_with("residents_gaining=7 residents_losing=5")
    page = send("bob", "NEXT 1 9").lines().map(line => "{line}")
    expect page[1] == "1 isle residents=7 before=0.00 after=3.00 change=3.00"
    expect page[5] == "5 farm residents=5 before=1.00 after=0.00 change=-1.00"
  })
}

test "a row and the summary have the scenario's count of residents" {
  with_reroute(() => {
    compare_reroute()
    edit_all("ann", "p", ["NEIGHBORHOOD south 4500 20", "NEIGHBORHOOD north 0 10"])
    expect send("ann", "COMPARE p {study}")
      .ends_with("gaining=1 losing=1 residents_gaining=4500 residents_losing=0")
    expect send("ann", "NEXT 2 1") == "ROWS 1\n1 {south_row.replace("=3000", "=4500")}"
  })
}

test "cursors are private and limited, and a broken network can't be compared" {
  with_reroute(() => {
    compare_reroute()
    expect send("bob", "NEXT 1 1") == "ERR missing this connection has no cursor 1"
    expect send("bob", "DROP p") == "OK dropped"
    expect send("bob", "COMPARE p {study}") == "ERR missing you have no scenario p"

    for n in 2..=4 {
      expect send("ann", "COMPARE p {study}").starts_with("OK cursor={n} ")
    }

    expect send("ann", "COMPARE p {study}").starts_with("ERR full")
    expect send("ann", "CLOSE 1\nCLOSE 1")
      == "OK closed\nERR missing this connection has no cursor 1"

    edit_all("ann", "p", ["REMOVE PLACE north"])
    expect send("ann", "COMPARE p {study}") == "ERR missing WALK north n needs a place north"
  })
}

// ## Journeys

const from_south = """
  WALK 07:00 07:05 south s
  RIDE 07:05 07:25 s c 1 in-07:05
  WALK 07:25 07:26 c center
  """

const from_north = """
  WALK 07:00 07:02 north n
  WAIT 07:02 07:05 n
  RIDE 07:05 07:25 n c 1 in-07:05
  WALK 07:25 07:26 c center
  """

test "a cursor shows a journey that's gained or lost, even after the baseline has moved on" {
  with_reroute(() => {
    compare_reroute()
    bob_commits(["REMOVE TRIP"])

    expect send("ann", "EXAMPLES 1 south") == "ROWS 4\nGAINED center jobs=9000\n{from_south}"
    expect send("ann", "EXAMPLES 1 north") == "ROWS 5\nLOST center jobs=9000\n{from_north}"
    expect send("ann", "EXAMPLES 1 farm") == "ROWS 0"
    expect send("ann", "EXAMPLES 1 n") == "ERR missing there's no neighborhood n"
  })
}

test "a destination whose jobs go to or from zero isn't shown as lost or gained" {
  with_server(() => {
    publish("""
      NEIGHBORHOOD home 1 1
      NEIGHBORHOOD mill 0 900
      NEIGHBORHOOD site 0 0
      NEIGHBORHOOD shop 0 5
      WALK home mill 60
      WALK home site 60
      WALK home shop 60
      """)
    draft("ann", "p", "NEIGHBORHOOD mill 0 0\nNEIGHBORHOOD site 0 70\nREMOVE WALK home shop")
    expect send("ann", "COMPARE p {study}").starts_with("OK cursor=1 ")
    expect send("ann", "EXAMPLES 1 home") == """
      ROWS 4
      LOST shop jobs=5
      WALK 07:00 07:01 home shop
      KEPT site jobs=70
      WALK 07:00 07:01 home site
      """
  })
}

test "a cursor finds a journey between two places in either network" {
  with_reroute(() => {
    compare_reroute()
    expect send("ann", "JOURNEY 1 baseline north center 07:00") == "ROWS 4\n{from_north}"
    expect send("ann", "JOURNEY 1 scenario south center 07:00") == "ROWS 3\n{from_south}"
    expect send("ann", "JOURNEY 1 scenario south south 07:00") == "ROWS 0"
    expect send("ann", "JOURNEY 1 scenario south center 07:00:01").starts_with("ERR unreachable")
    expect send("ann", "JOURNEY 1 scenario south center 07:21")
      == "ERR bad leave from 07:00 to 07:20"
    expect send("ann", "JOURNEY 1 scenario south moon 07:00") == "ERR missing there's no place moon"
  })
}
