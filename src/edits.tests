import random

const longest_line = 65_536  // from README.md

test "the trips of a long SERVICE can be loaded again, and are refused only if they can't" (
  seed: u32,
) {
  var rng = random.new(seed)
  stop = "s".repeat(1 + rng.below(64))
  (headway, second) = if rng.below(2) == 0 { (30, "08:00:30") } else { (60, "08:01") }

  // The second trip's line is within a few calls of the limit.
  count = longest_line / " {stop}@{second}".size - 3 + rng.below(4)
  name = "x".repeat(1 + rng.below(50))
  written = "SERVICE 1 {name} EVERY {headway} UNTIL 09:00{" {stop}@08:00".repeat(count)}"
  listed = "TRIP 1 {name}-{second}{" {stop}@{second}".repeat(count)}"

  :put_service(service) = parse(written.words().list()) else panic("it's a SERVICE")
  if listed.size > longest_line {
    expect service.trip(1) fails Rejection { code: :full, .. }
  } else {
    item = Item.trip(service.trip(1))
    expect item.line() == listed and parse(listed.words().list()) == :put(item)
  }
}
