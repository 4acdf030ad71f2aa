// Random requests, and a plain model of scenarios and commits that answers them. The model is
// written from README.md and NOTES.md. It works on lines of text, keeps every commit, and calls
// nothing of the server's.
import random
import ./line_model { Refusal }

type Key = List<Text>

// `line` is none if the item is removed. `made_after` is how many commits there had been.
data Change { line: Text?, made_after: Size }

type Changes = Map<Key, Change>

// Each watched line has how many commits there had been when its watch began.
data Scenario { changes: Changes = Map(), watches: Map<Text, Size> = Map() }

pub type Model {
  baseline: Map<Key, Text> = Map(),
  commits: List<List<Key>> = [],  // the items that each one wrote or removed
  scenarios: Map<(Text, Text), Scenario> = Map(),
}

pub fn Model.new() -> Model { Model {} }

pub fn Model.version(self) -> Size { @commits.size }

// Returns the server's reply, but without the explanation if it's a refusal.
pub fn Model.answer(edit self, planner: Str, request: Str) -> Text {
  lines = request.lines()
  @run(planner, words_of(lines[0]), lines[1..]) catch refusal { "ERR {refusal.code}" }
}

fn Model.run(edit self, planner: Str, request: [Text], more_lines: [Str]) -> Text {
  match request {
    ["STATUS"] => {
      counts = ["PLACE", "TRIP", "WALK"].map(kind => @baseline.count((key, _) => key[0] == kind))
      return "OK baseline={@version()} places={counts[0]} trips={counts[1]} walks={counts[2]}"
    }
    ["SCENARIOS"] => {
      own = @scenarios.keys().filter(id => id.0 == planner).sorted()
      return rows(own.map(id => "{id.1} changes={@scenarios[id].changes.size}"))
    }
    ["LIST", "baseline", ..] => return listing(@baseline, request[2..])
    else => {}
  }

  id: (Text, Text) = (planner, request[1])
  if request[0] == "CREATE" {
    if @scenarios.has(id) { fail Refusal { code: "exists" } }
    @scenarios[id] = Scenario {}
    return "OK created"
  }

  var scenario = copy (@scenarios.get(id) else fail Refusal { code: "missing" })
  changes = scenario.changes
  match request[0] {
    "DROP" => {
      @scenarios.swap_remove(id)
      "OK dropped"
    }
    "LIST" => listing(@network(changes), request[2..])
    "CHANGES" => {
      rows(changes.keys().sorted().map(key => changes[key].line else "REMOVE {key.join(" ")}"))
    }
    "CONFLICTS" => rows(@conflicts(scenario).map(key => key.join(" ")))
    "COMMIT" => {
      if request[2] != "{@version()}" { fail Refusal { code: "stale" } }
      if not @conflicts(scenario).is_empty() { fail Refusal { code: "conflict" } }
      network = @network(changes)
      for _, line in network { check_places(network, words_of(line)) }

      @baseline = network
      @commits.push(changes.keys())
      @scenarios.swap_remove(id)
      "OK baseline={@version()}"
    }
    else => {
      if request[0] == "EDIT" { @make_edit(edit scenario, request[2..]) }
      for line in more_lines.filter(it => it != "END") { @make_edit(edit scenario, words_of(line)) }
      @scenarios[id] = scenario
      "OK changes={scenario.changes.size}"
    }
  }
}

fn Model.network(self, changes: Changes) -> Map<Key, Text> {
  var network = copy @baseline
  for key, change in changes {
    if change.line is some(line) { network[key] = line } else { network.swap_remove(key) }
  }

  network
}

fn Model.conflicts(self, scenario: Scenario) -> List<Key> {
  Scenario { changes, watches } = scenario
  var lines = List<Key>()
  for line in watches.keys().sorted() {
    trips: Key = ["TRIP", line]
    was_committed = @commits[watches[line]..].any(keys => not selected(keys, trips).is_empty())
    if was_committed and listing(@network(changes), trips) != listing(@baseline, trips) {
      lines.push(["LINE", line])
    }
  }

  lines + changes.keys().sorted().filter(key => {
    @commits[changes[key].made_after..].any(keys => keys.has(key))
      and changes[key].line != @baseline.get(key)
  })
}

fn Model.make_edit(self, edit scenario: Scenario, words: [Text]) {
  @apply(edit scenario.changes, words)
  changed = scenario.changes.keys()
  covered: List<Text> = match words {
    ["LINE" | "SERVICE", line, ..] | ["REMOVE", "TRIP", line] => [line]
    ["REMOVE", "TRIP"] => selected(changed, ["TRIP"]).map(key => copy key[1])
    else => []
  }

  for line in covered {
    if not scenario.watches.has(line) { scenario.watches[line] = @version() }
  }

  scenario.watches.retain((line, _) => not selected(changed, ["TRIP", line]).is_empty())
}

fn Model.apply(self, edit changes: Changes, words: [Text]) {
  if words[0] == "REMOVE" {
    keys = selected(@baseline.keys() + changes.keys(), words[1..])
    if keys.is_empty() { fail Refusal { code: "missing" } }
    for key in keys { @set(edit changes, key, none) }
  } else if words[0] == "REVERT" {
    keys = selected(changes.keys(), words[1..])
    if keys.is_empty() { fail Refusal { code: "missing" } }
    for key in keys { changes.swap_remove(key) }
  } else if words[0] == "SERVICE" {
    for trip in line_model.service_trips(words) { @apply(edit changes, words_of(trip)) }
  } else if words[0] == "LINE" {
    network = @network(changes)
    trips = selected(network.keys(), ["TRIP", words[1]]).map(key => words_of(network[key]))
    stops = network.values().filter(it => it.starts_with("STOP")).map(it => copy words_of(it)[1])
    for name, line in line_model.written(words, trips, stops) {
      key: Key = ["TRIP", words[1], name]
      made_after = changes.get(key)?.made_after else @version()
      @set(edit changes, key, line)
      if edit changes.get(key) is some(change) { change.made_after = made_after }
    }
  } else {
    check_places(@network(changes), words)
    key: Key = if words[0] is "WALK" | "TRIP" { copy words[..3] } else { ["PLACE", words[1]] }
    @set(edit changes, key, words.join(" "))
  }
}

fn Model.set(self, edit changes: Changes, key: Key, line: Text?) {
  changes[key] = Change { line, made_after: @version() }
  if line == @baseline.get(key) { changes.swap_remove(key) }
}

fn check_places(network: Map<Key, Text>, item: [Text]) {
  has_places = match item[0] {
    "WALK" => item[1..3].all(name => network.has(["PLACE", name]))
    "TRIP" =>
      item[3..].all(call => network.get(["PLACE", call.cut('@').0])?.starts_with("STOP") == true)
    else => true
  }

  if not has_places { fail Refusal { code: "missing" } }
}

fn selected(keys: [Key], selection: [Text]) -> List<Key> {
  keys.filter(key => key.first_items(selection.size) == selection).sorted()
}

fn listing(network: Map<Key, Text>, selection: [Text]) -> Text {
  rows(selected(network.keys(), selection).map(key => copy network[key]))
}

fn rows(lines: [Text]) -> Text { "ROWS {lines.size}\n{lines.join("\n")}".trim_end() }

fn words_of(line: Str) -> List<Text> { line.words().map(word => "{word}") }

// ## Random requests
// There are few names, so that planners often change the same item, and some begin with others.

pub const scenario_names: List<Text> = ["p", "p2"]

fn pick(edit rng: random.Rng, choices: [Str]) -> Text { choices[rng.below(choices.size)] }

fn random_item(edit rng: random.Rng) -> Text {
  place = pick(edit rng, ["a", "ab", "b"])
  trip = pick(edit rng, ["1 x", "1 xy", "12 x"])
  match rng.below(8) {
    0 => "NEIGHBORHOOD b 1 {rng.below(2)}"
    1 | 2 => "STOP {place} {rng.below(2)}"
    3 | 4 | 5 => "WALK {pick(edit rng, ["a ab", "a b", "ab a"])} {rng.below(2)}"
    else => "TRIP {trip} a@08:00 {pick(edit rng, ["ab", "b"])}@08:05"
  }
}

pub fn random_selection(edit rng: random.Rng) -> Text {
  pick(edit rng, [
    "PLACE b", "WALK", "WALK a", "WALK a ab", "WALK a b", "TRIP", "TRIP 1", "TRIP 1 x",
  ])
}

// Returns an edit of a line whose trips are every few minutes, so that headways make few of them.
fn random_line_edit(edit rng: random.Rng) -> Text {
  stretch = pick(edit rng, ["1 a b", "1 a b", "1 a ab", "1 ab b", "1 b a", "1 a a", "12 a b"])
  hours = pick(edit rng, ["", "", "", " BETWEEN 08:00 08:05", " BETWEEN 08:01 08:20"])
  action = pick(edit rng, [
    "VIA 300", "VIA 60 ab 121", "FINISH", "FINISH 60 a 0 b", "START", "START b 60 ab 30",
    "SCALE 50", "SCALE 200", "SHIFT 60", "SHIFT -60", "SHIFT 0", "EVERY 300", "EVERY 450",
    "EVERY 3600",
  ])

  "LINE {stretch}{hours} {action}"
}

// Some of its trips are those of `line_trips`, or have the names that a headway gives its copies.
fn random_service(edit rng: random.Rng) -> Text {
  name = pick(edit rng, ["1 in", "1 in", "1 a-b", "12 in"])
  headway = pick(edit rng, ["300", "600"])
  "SERVICE {name} EVERY {headway} UNTIL {pick(edit rng, ["08:00", "08:10"])} a@08:00 b@08:05"
}

// Returns a line, and an edit that retimes or cancels it.
pub fn random_whole_line_edit(edit rng: random.Rng) -> (Text, Text) {
  line = pick(edit rng, ["1", "12"])
  made = match rng.below(4) {
    0 => return (line, "REMOVE TRIP")
    1 => return (line, "REMOVE TRIP {line}")
    2 => random_service(edit rng)
    else => random_line_edit(edit rng)
  }

  (words_of(made)[1], made)
}

pub const line_trips: List<Text> = [
  "TRIP 1 x a@08:00 b@08:05",
  "TRIP 1 xy a@07:59-08:00 ab@08:02-08:03 b@08:06 a@08:09 b@08:12",
  "TRIP 1 y a@08:15 ab@08:17 b@08:20",
  "TRIP 1 a-b-08:10 b@08:01 a@08:07 b@08:11",
  "TRIP 12 x a@08:00 b@08:05",
  "TRIP 12 in-08:00 a@08:00 b@08:05",
]

// Returns a request that edits those trips' lines, and nothing else.
pub fn random_line_write(edit rng: random.Rng, scenario: Str) -> Text {
  lines = List.filled_by([1, 1, 2, 4][rng.below(4)], _ => {
    selection = pick(edit rng, ["TRIP", "TRIP 1", "TRIP 1 x", "TRIP 1 xy", "TRIP 1 y", "TRIP 12"])
    match rng.below(14) {
      0 => "REMOVE {selection}"
      1 | 2 => "REVERT {selection}"
      3..=5 => copy line_trips[rng.below(line_trips.size)]
      6 | 7 => random_service(edit rng)
      else => random_line_edit(edit rng)
    }
  })

  if lines is [only] {
    "EDIT {scenario} {only}"
  } else {
    "LOAD {scenario}\n{lines.join("\n")}\nEND"
  }
}

fn random_edit(edit rng: random.Rng) -> Text {
  match rng.below(8) {
    0 => "REVERT {random_selection(edit rng)}"
    1 | 2 => "REMOVE {random_selection(edit rng)}"
    else => random_item(edit rng)
  }
}

// Returns a request that may change the scenario, but not the baseline.
pub fn random_private_write(edit rng: random.Rng, scenario: Str) -> Text {
  match rng.below(24) {
    0 => "DROP {scenario}"
    1..=5 => "CREATE {scenario}"
    6..=8 => "LOAD {scenario}\n{random_edit(edit rng)}\n{random_edit(edit rng)}\nEND"
    9 | 10 => {
      lines = List.filled_by(3 + rng.below(4), _ => random_edit(edit rng))
      "LOAD {scenario}\n{lines.join("\n")}\nEND"
    }
    11..=14 => random_line_write(edit rng, scenario)
    else => "EDIT {scenario} {random_edit(edit rng)}"
  }
}

pub fn reads(edit rng: random.Rng, scenario: Str) -> List<Text> {
  selection = random_selection(edit rng)
  ["STATUS", "SCENARIOS", "LIST baseline", "LIST baseline {selection}"] + [
    "LIST {scenario}",
    "LIST {scenario} {selection}",
    "CHANGES {scenario}",
    "CONFLICTS {scenario}",
  ]
}
