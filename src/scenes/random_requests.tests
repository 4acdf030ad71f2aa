// Makes random requests. There are few names, so that planners often change the same item, and some
// begin with others.
import random

pub const scenario_names: List<Text> = ["p", "p2"]

fn pick(edit rng: random.Rng, choices: [Str]) -> Text { choices[rng.below(choices.size)] }

fn random_item(edit rng: random.Rng) -> Text {
  place = pick(edit rng, ["a", "ab", "b"])
  trip = pick(edit rng, ["1 x", "1 xy", "12 x"])
  match rng.below(8) {
    0 => "NEIGHBORHOOD b 1 {rng.below(2)}"
    1 | 2 => "STOP {place} {rng.below(2)}"
    3 | 4 | 5 => "WALK {pick(edit rng, ["a ab", "a b", "ab a"])} {rng.below(2)}"
    else => "TRIP {trip} a@08:00 {pick(edit rng, ["ab", "b"])}@08:05"
  }
}

fn random_selection(edit rng: random.Rng) -> Text {
  pick(edit rng, [
    "PLACE b", "WALK", "WALK a", "WALK a ab", "WALK a b", "TRIP", "TRIP 1", "TRIP 1 x",
  ])
}

// Returns an edit of a line whose trips are every few minutes, so that headways make few of them.
fn random_line_edit(edit rng: random.Rng) -> Text {
  stretch = pick(edit rng, ["1 a b", "1 a b", "1 a ab", "1 ab b", "1 b a", "1 a a", "12 a b"])
  hours = pick(edit rng, ["", "", "", " BETWEEN 08:00 08:05", " BETWEEN 08:01 08:20"])
  action = pick(edit rng, [
    "VIA 300", "VIA 60 ab 121", "FINISH", "FINISH 60 a 0 b", "START", "START b 60 ab 30",
    "SCALE 50", "SCALE 200", "SHIFT 60", "SHIFT -60", "SHIFT 0", "EVERY 300", "EVERY 450",
    "EVERY 3600",
  ])

  "LINE {stretch}{hours} {action}"
}

// Some of its trips are those of `line_trips`, or have the names that a headway gives its copies.
fn random_service(edit rng: random.Rng) -> Text {
  name = pick(edit rng, ["1 in", "1 in", "1 a-b", "12 in"])
  headway = pick(edit rng, ["300", "600"])
  "SERVICE {name} EVERY {headway} UNTIL {pick(edit rng, ["08:00", "08:10"])} a@08:00 b@08:05"
}

// Returns a line, and an edit that retimes or cancels it.
pub fn whole_line_edit(edit rng: random.Rng) -> (Text, Text) {
  line = pick(edit rng, ["1", "12"])
  made = match rng.below(4) {
    0 => return (line, "REMOVE TRIP")
    1 => return (line, "REMOVE TRIP {line}")
    2 => random_service(edit rng)
    else => random_line_edit(edit rng)
  }

  (made.words().list()[1], made)
}

pub const line_trips: List<Text> = [
  "TRIP 1 x a@08:00 b@08:05",
  "TRIP 1 xy a@07:59-08:00 ab@08:02-08:03 b@08:06 a@08:09 b@08:12",
  "TRIP 1 y a@08:15 ab@08:17 b@08:20",
  "TRIP 1 a-b-08:10 b@08:01 a@08:07 b@08:11",
  "TRIP 12 x a@08:00 b@08:05",
  "TRIP 12 in-08:00 a@08:00 b@08:05",
]

// Returns a request that edits those trips' lines, and nothing else.
pub fn line_write(edit rng: random.Rng, scenario: Str) -> Text {
  lines = List.filled_by([1, 1, 2, 4][rng.below(4)], _ => {
    selection = pick(edit rng, ["TRIP", "TRIP 1", "TRIP 1 x", "TRIP 1 xy", "TRIP 1 y", "TRIP 12"])
    match rng.below(14) {
      0 => "REMOVE {selection}"
      1 | 2 => "REVERT {selection}"
      3..=5 => copy line_trips[rng.below(line_trips.size)]
      6 | 7 => random_service(edit rng)
      else => random_line_edit(edit rng)
    }
  })

  if lines is [only] {
    "EDIT {scenario} {only}"
  } else {
    "LOAD {scenario}\n{lines.join("\n")}\nEND"
  }
}

fn random_edit(edit rng: random.Rng) -> Text {
  match rng.below(8) {
    0 => "REVERT {random_selection(edit rng)}"
    1 | 2 => "REMOVE {random_selection(edit rng)}"
    else => random_item(edit rng)
  }
}

// Returns a request that may change the scenario, but not the baseline.
pub fn private_write(edit rng: random.Rng, scenario: Str) -> Text {
  match rng.below(24) {
    0 => "DROP {scenario}"
    1..=5 => "CREATE {scenario}"
    6..=8 => "LOAD {scenario}\n{random_edit(edit rng)}\n{random_edit(edit rng)}\nEND"
    9 | 10 => {
      lines = List.filled_by(3 + rng.below(4), _ => random_edit(edit rng))
      "LOAD {scenario}\n{lines.join("\n")}\nEND"
    }
    11..=14 => line_write(edit rng, scenario)
    else => "EDIT {scenario} {random_edit(edit rng)}"
  }
}

pub fn reads(edit rng: random.Rng, scenario: Str) -> List<Text> {
  selection = random_selection(edit rng)
  ["STATUS", "SCENARIOS", "LIST baseline", "LIST baseline {selection}"] + [
    "LIST {scenario}",
    "LIST {scenario} {selection}",
    "CHANGES {scenario}",
    "CONFLICTS {scenario}",
  ]
}
