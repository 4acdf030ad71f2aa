fn parse(line: Str) -> Item { parse_item(line.words().list()) }

test "an item is listed as it was written" {
  line = each(
    "STOP main 120",
    "NEIGHBORHOOD docks 0 1000000000",
    "WALK docks main 0",
    "TRIP 12 owl a@23:58 b@24:03:30-24:05 a@24:05",
  )
  expect parse(line).line() == line
}

test "a malformed item is refused" {
  line = each(
    "",
    "STOP main",
    "STOP main -1",
    "NEIGHBORHOOD docks 1 1000000001",
    "WALK docks docks 5",
    "WALK docks main 86401",
    "TRIP 12",
    "TRIP 12 owl a@08:00",
    "TRIP 12 owl a@08:00 b",
    "TRIP 12 owl a@08:00 @08:01",
    "TRIP 12 owl a@08:00-08:02 b@08:01",
    "TRIP 12 owl a@08:00 b@08:02-08:01",
  )
  expect parse(line) fails Rejection { code: :bad, .. }
}

test "a stop and a neighborhood can't share a name, but trips of different lines can" {
  expect parse("STOP a 0").key() == parse("NEIGHBORHOOD a 1 1").key()
  expect parse("TRIP 1 t a@08:00 b@08:01").key() != parse("TRIP 2 t a@08:00 b@08:01").key()
}
