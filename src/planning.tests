// Random requests, and a plain model of scenarios and commits that answers them. The model is
// written from README.md and NOTES.md. It works on lines of text, keeps every commit, and calls
// nothing of the server's.
import random

type Key = List<Text>

// `line` is none if the item is removed. `made_after` is how many commits there had been.
data Change { line: Text?, made_after: Size }

type Changes = Map<Key, Change>

data Refusal { code: Text }

pub type Model {
  baseline: Map<Key, Text> = Map(),
  commits: List<List<Key>> = [],  // the items that each one wrote or removed
  scenarios: Map<(Text, Text), Changes> = Map(),
}

pub fn Model.new() -> Model { Model {} }

pub fn Model.version(self) -> Size { @commits.size }

// Returns the server's reply, but without the explanation if it's a refusal.
pub fn Model.answer(edit self, planner: Str, request: Str) -> Text {
  lines = request.lines()
  @run(planner, words_of(lines[0]), lines[1..]) catch refusal { "ERR {refusal.code}" }
}

fn Model.run(edit self, planner: Str, request: [Text], more_lines: [Str]) -> Text {
  match request {
    ["STATUS"] => {
      counts = ["PLACE", "TRIP", "WALK"].map(kind => @baseline.count((key, _) => key[0] == kind))
      return "OK baseline={@version()} places={counts[0]} trips={counts[1]} walks={counts[2]}"
    }
    ["SCENARIOS"] => {
      own = @scenarios.keys().filter(id => id.0 == planner).sorted()
      return rows(own.map(id => "{id.1} changes={@scenarios[id].size}"))
    }
    ["LIST", "baseline", ..] => return listing(@baseline, request[2..])
    else => {}
  }

  id: (Text, Text) = (planner, request[1])
  if request[0] == "CREATE" {
    if @scenarios.has(id) { fail Refusal { code: "exists" } }
    @scenarios[id] = Map()
    return "OK created"
  }

  var changes = copy (@scenarios.get(id) else fail Refusal { code: "missing" })
  match request[0] {
    "DROP" => {
      @scenarios.swap_remove(id)
      "OK dropped"
    }
    "LIST" => listing(@network(changes), request[2..])
    "CHANGES" => {
      rows(changes.keys().sorted().map(key => changes[key].line else "REMOVE {key.join(" ")}"))
    }
    "CONFLICTS" => rows(@conflicts(changes).map(key => key.join(" ")))
    "COMMIT" => {
      if request[2] != "{@version()}" { fail Refusal { code: "stale" } }
      if not @conflicts(changes).is_empty() { fail Refusal { code: "conflict" } }
      network = @network(changes)
      for _, line in network { check_places(network, words_of(line)) }

      @baseline = network
      @commits.push(changes.keys())
      @scenarios.swap_remove(id)
      "OK baseline={@version()}"
    }
    else => {
      if request[0] == "EDIT" { @apply(edit changes, request[2..]) }
      for line in more_lines.filter(it => it != "END") { @apply(edit changes, words_of(line)) }
      @scenarios[id] = changes
      "OK changes={changes.size}"
    }
  }
}

fn Model.network(self, changes: Changes) -> Map<Key, Text> {
  var network = copy @baseline
  for key, change in changes {
    if change.line is some(line) { network[key] = line } else { network.swap_remove(key) }
  }

  network
}

fn Model.conflicts(self, changes: Changes) -> List<Key> {
  changes.keys().sorted().filter(key => {
    @commits[changes[key].made_after..].any(keys => keys.has(key))
      and changes[key].line != @baseline.get(key)
  })
}

fn Model.apply(self, edit changes: Changes, words: [Text]) {
  if words[0] == "REMOVE" {
    keys = selected(@baseline.keys() + changes.keys(), words[1..])
    if keys.is_empty() { fail Refusal { code: "missing" } }
    for key in keys { @set(edit changes, key, none) }
  } else if words[0] == "REVERT" {
    keys = selected(changes.keys(), words[1..])
    if keys.is_empty() { fail Refusal { code: "missing" } }
    for key in keys { changes.swap_remove(key) }
  } else {
    check_places(@network(changes), words)
    key: Key = if words[0] is "WALK" | "TRIP" { copy words[..3] } else { ["PLACE", words[1]] }
    @set(edit changes, key, words.join(" "))
  }
}

fn Model.set(self, edit changes: Changes, key: Key, line: Text?) {
  changes[key] = Change { line, made_after: @version() }
  if line == @baseline.get(key) { changes.swap_remove(key) }
}

fn check_places(network: Map<Key, Text>, item: [Text]) {
  has_places = match item[0] {
    "WALK" => item[1..3].all(name => network.has(["PLACE", name]))
    "TRIP" =>
      item[3..].all(call => network.get(["PLACE", call.cut('@').0])?.starts_with("STOP") == true)
    else => true
  }

  if not has_places { fail Refusal { code: "missing" } }
}

fn selected(keys: [Key], selection: [Text]) -> List<Key> {
  keys.filter(key => key.first_items(selection.size) == selection).sorted()
}

fn listing(network: Map<Key, Text>, selection: [Text]) -> Text {
  rows(selected(network.keys(), selection).map(key => copy network[key]))
}

fn rows(lines: [Text]) -> Text { "ROWS {lines.size}\n{lines.join("\n")}".trim_end() }

fn words_of(line: Str) -> List<Text> { line.words().map(word => "{word}") }

// ## Random requests
// There are few names, so that planners often change the same item, and some begin with others.

pub const scenario_names: List<Text> = ["p", "p2"]

fn pick(edit rng: random.Rng, choices: [Str]) -> Text { choices[rng.below(choices.size)] }

fn random_item(edit rng: random.Rng) -> Text {
  place = pick(edit rng, ["a", "ab", "b"])
  trip = pick(edit rng, ["1 x", "1 xy", "12 x"])
  match rng.below(8) {
    0 => "NEIGHBORHOOD b 1 {rng.below(2)}"
    1 | 2 => "STOP {place} {rng.below(2)}"
    3 | 4 | 5 => "WALK {pick(edit rng, ["a ab", "a b", "ab a"])} {rng.below(2)}"
    else => "TRIP {trip} a@08:00 {pick(edit rng, ["ab", "b"])}@08:05"
  }
}

pub fn random_selection(edit rng: random.Rng) -> Text {
  pick(edit rng, [
    "PLACE b", "WALK", "WALK a", "WALK a ab", "WALK a b", "TRIP", "TRIP 1", "TRIP 1 x",
  ])
}

fn random_edit(edit rng: random.Rng) -> Text {
  match rng.below(8) {
    0 => "REVERT {random_selection(edit rng)}"
    1 | 2 => "REMOVE {random_selection(edit rng)}"
    else => random_item(edit rng)
  }
}

// Returns a request that may change the scenario, but not the baseline.
pub fn random_private_write(edit rng: random.Rng, scenario: Str) -> Text {
  match rng.below(20) {
    0 => "DROP {scenario}"
    1..=5 => "CREATE {scenario}"
    6..=8 => "LOAD {scenario}\n{random_edit(edit rng)}\n{random_edit(edit rng)}\nEND"
    9 | 10 => {
      lines = List.filled_by(3 + rng.below(4), _ => random_edit(edit rng))
      "LOAD {scenario}\n{lines.join("\n")}\nEND"
    }
    else => "EDIT {scenario} {random_edit(edit rng)}"
  }
}

pub fn reads(edit rng: random.Rng, scenario: Str) -> List<Text> {
  selection = random_selection(edit rng)
  ["STATUS", "SCENARIOS", "LIST baseline", "LIST baseline {selection}"] + [
    "LIST {scenario}",
    "LIST {scenario} {selection}",
    "CHANGES {scenario}",
    "CONFLICTS {scenario}",
  ]
}
