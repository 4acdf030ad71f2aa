import ./network { Item }

// Returns what an edit of line 1 writes. Each trip is given as its name and its calls.
fn rewritten(arguments: Str, trips: [Str]) -> List<Text> {
  parsed = trips.map(trip => {
    parts = trip.words().list()
    network.parse_trip("1", parts[0], parts[1..])
  })

  rewrites = parse("1 {arguments}".words().list()).rewrites(parsed, 10_000)
    else panic("these edits are small")
  rewrites.keys().sorted().map(name => {
    trip = rewrites[name] else return "{name} goes"
    "{Item.trip(trip).line().trim_prefix("TRIP 1 ")}"
  })
}

test "a LINE edit of the wrong form is refused" {
  arguments = each(
    "",
    "1 a b",
    "1 a@ b SHIFT 1",
    "1 a b TURN 1",
    "1 a b BETWEEN 07:00",
    "1 a b BETWEEN 07:00 08:00",
    "1 a b BETWEEN 07:00 48:00 SHIFT 1",
    "1 a b SHIFT",
    "1 a b SHIFT 1 1",
    "1 a b SHIFT 86401",
    "1 a b SHIFT -86401",
    "1 a b SCALE 0",
    "1 a b SCALE 1001",
    "1 a b VIA",
    "1 a b VIA -1",
    "1 a b VIA 86401",
    "1 a b VIA x 60",
    "1 a b FINISH 60",
    "1 a b FINISH x 60",
    "1 a b START x",
    "1 a b START 60 x",
    "1 a b START x 60 y",
  )
  expect parse(arguments.words().list()) fails Rejection { code: :bad, .. }
}

test "a trip can be moved to either end of the day, and no further" {
  early = ["t a@23:59:59-24:01 b@24:02"]
  expect rewritten("a b SHIFT -86399", early) == ["t a@00:00-00:01:01 b@00:02:01"]
  expect rewritten("a b SHIFT -86400", early) fails Rejection { code: :bad, .. }

  late = ["t a@23:58 b@23:59-24:00"]
  expect rewritten("a b SHIFT 86399", late) == ["t a@47:57:59 b@47:58:59-47:59:59"]
  expect rewritten("a b SHIFT 86400", late) fails Rejection { code: :bad, .. }
}

test "added calls have their own running times and no dwell, and the others keep theirs" {
  trips = ["t a@07:00 b@07:10-07:11 c@07:20-07:22 d@07:30"]
  expect rewritten("b c VIA 60 x 0 y 180", trips)
    == ["t a@07:00 b@07:10-07:11 x@07:12 y@07:12 c@07:15-07:17 d@07:25"]
  expect rewritten("b c FINISH 60 x 86400 y", trips)
    == ["t a@07:00 b@07:10-07:11 c@07:20-07:22 x@07:23 y@31:23"]
  expect rewritten("b c START x 60 y 120", trips)
    == ["t x@07:07 y@07:08 b@07:10-07:11 c@07:20-07:22 d@07:30"]
  expect rewritten("b c START x 25801", trips) fails Rejection { code: :bad, .. }
}

test "each running time is scaled by itself, to the nearest second with halves up" {
  trips = ["t a@07:00 b@07:00:49 c@07:01:39 d@07:02:29"]
  expect rewritten("a d SCALE 1", trips) == ["t a@07:00 b@07:00 c@07:00:01 d@07:00:02"]
  expect rewritten("b c SCALE 1000", trips) == ["t a@07:00 b@07:00:49 c@07:09:09 d@07:09:59"]
}

test "a LINE edit can't make a trip whose line is too long to load again" {
  trip = "t{" a@08:00".repeat(8_000)}"
  expect rewritten("a a SHIFT 60", [trip]) succeeds
  expect rewritten("a a SHIFT 30", [trip]) fails Rejection { code: :full, .. }
}

// ## Headways

test "an empty time gets a copy of the latest trip before it, even one that goes" {
  trips = [
    "last a@07:25 b@07:26",
    "z a@07:04 b@07:06",
    "y x@07:01 a@07:03-07:04 b@07:07",
    "first a@07:00 b@07:01",
    "twin a@07:00 b@07:09",
  ]
  expect rewritten("a b EVERY 630", trips) == [
    "a-b-07:10:30 x@07:07:30 a@07:09:30-07:10:30 b@07:13:30",
    "a-b-07:21 x@07:18 a@07:20-07:21 b@07:24",
    "y goes",
    "z goes",
  ]
  expect rewritten("a b BETWEEN 07:04 07:04 EVERY 1", trips).is_empty()
}

test "a copy may take the name of a trip that goes, but not of a picked one that stays" {
  trips = ["first a@07:00 b@07:01", "last a@07:20 b@07:21"]
  expect rewritten("a b EVERY 600", trips + ["a-b-07:10 a@07:11 b@07:19"])
    == ["a-b-07:10 a@07:10 b@07:11"]
  expect rewritten("a b EVERY 600", trips + ["a-b-07:10 a@07:20 b@07:29"]) fails Rejection {
    code: :exists,
    ..,
  }
}

test "a copy is refused if it would end too late, or its name would be too long" {
  expect rewritten("a b EVERY 60", [
    "slow a@47:00 b@47:59",
    "fast a@47:02 b@47:03",
  ]) fails Rejection { code: :bad, .. }

  stop = "s".repeat(56)
  trips = ["first a@07:00 {stop}@07:01", "last a@07:02 {stop}@07:03"]
  expect rewritten("a {stop} EVERY 60", trips.map(it => it[..])) succeeds
  expect rewritten("a {stop} EVERY 30", trips.map(it => it[..])) fails Rejection { code: :bad, .. }
}
