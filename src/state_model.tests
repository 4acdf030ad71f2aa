// A plain model of scenarios and commits, which is written from README.md and NOTES.md. It works on
// lines of text, keeps every commit, and calls nothing of the server's.
import ./line_model { Refusal }

type Key = List<Text>

// `line` is none if the item is removed. `made_after` is how many commits there had been.
data Change { line: Text?, made_after: Size }

type Changes = Map<Key, Change>

// Each watched line has how many commits there had been when its watch began.
data Scenario { changes: Changes = Map(), watches: Map<Text, Size> = Map() }

pub type Model {
  baseline: Map<Key, Text> = Map(),
  commits: List<List<Key>> = [],  // the items that each one wrote or removed
  scenarios: Map<(Text, Text), Scenario> = Map(),
}

pub fn Model.new() -> Model { Model {} }

pub fn Model.version(self) -> Size { @commits.size }

// Returns the server's reply, but without the explanation if it's a refusal.
pub fn Model.answer(edit self, planner: Str, request: Str) -> Text {
  lines = request.lines()
  @run(planner, words_of(lines[0]), lines[1..]) catch refusal { "ERR {refusal.code}" }
}

fn Model.run(edit self, planner: Str, request: [Text], more_lines: [Str]) -> Text {
  match request {
    ["STATUS"] => {
      counts = ["PLACE", "TRIP", "WALK"].map(kind => @baseline.count((key, _) => key[0] == kind))
      return "OK baseline={@version()} places={counts[0]} trips={counts[1]} walks={counts[2]}"
    }
    ["SCENARIOS"] => {
      own = @scenarios.keys().filter(id => id.0 == planner).sorted()
      return rows(own.map(id => "{id.1} changes={@scenarios[id].changes.size}"))
    }
    ["LIST", "baseline", ..] => return listing(@baseline, request[2..])
    else => {}
  }

  id: (Text, Text) = (planner, request[1])
  if request[0] == "CREATE" {
    if @scenarios.has(id) { fail Refusal { code: "exists" } }
    @scenarios[id] = Scenario {}
    return "OK created"
  }

  var scenario = copy (@scenarios.get(id) else fail Refusal { code: "missing" })
  changes = scenario.changes
  match request[0] {
    "DROP" => {
      @scenarios.swap_remove(id)
      "OK dropped"
    }
    "LIST" => listing(@network(changes), request[2..])
    "CHANGES" => {
      rows(changes.keys().sorted().map(key => changes[key].line else "REMOVE {key.join(" ")}"))
    }
    "CONFLICTS" => rows(@conflicts(scenario).map(key => key.join(" ")))
    "COMMIT" => {
      if request[2] != "{@version()}" { fail Refusal { code: "stale" } }
      if not @conflicts(scenario).is_empty() { fail Refusal { code: "conflict" } }
      network = @network(changes)
      for _, line in network { check_places(network, words_of(line)) }

      @baseline = network
      @commits.push(changes.keys())
      @scenarios.swap_remove(id)
      "OK baseline={@version()}"
    }
    else => {
      if request[0] == "EDIT" { @make_edit(edit scenario, request[2..]) }
      for line in more_lines.filter(it => it != "END") { @make_edit(edit scenario, words_of(line)) }
      @scenarios[id] = scenario
      "OK changes={scenario.changes.size}"
    }
  }
}

fn Model.network(self, changes: Changes) -> Map<Key, Text> {
  var network = copy @baseline
  for key, change in changes {
    if change.line is some(line) { network[key] = line } else { network.swap_remove(key) }
  }

  network
}

fn Model.conflicts(self, scenario: Scenario) -> List<Key> {
  Scenario { changes, watches } = scenario
  var lines = List<Key>()
  for line in watches.keys().sorted() {
    trips: Key = ["TRIP", line]
    was_committed = @commits[watches[line]..].any(keys => not selected(keys, trips).is_empty())
    if was_committed and listing(@network(changes), trips) != listing(@baseline, trips) {
      lines.push(["LINE", line])
    }
  }

  lines + changes.keys().sorted().filter(key => {
    @commits[changes[key].made_after..].any(keys => keys.has(key))
      and changes[key].line != @baseline.get(key)
  })
}

fn Model.make_edit(self, edit scenario: Scenario, words: [Text]) {
  @apply(edit scenario.changes, words)
  changed = scenario.changes.keys()
  covered: List<Text> = match words {
    ["LINE" | "SERVICE", line, ..] | ["REMOVE", "TRIP", line] => [line]
    ["REMOVE", "TRIP"] => selected(changed, ["TRIP"]).map(key => copy key[1])
    else => []
  }

  for line in covered {
    if not scenario.watches.has(line) { scenario.watches[line] = @version() }
  }

  scenario.watches.retain((line, _) => not selected(changed, ["TRIP", line]).is_empty())
}

fn Model.apply(self, edit changes: Changes, words: [Text]) {
  if words[0] == "REMOVE" {
    keys = selected(@baseline.keys() + changes.keys(), words[1..])
    if keys.is_empty() { fail Refusal { code: "missing" } }
    for key in keys { @set(edit changes, key, none) }
  } else if words[0] == "REVERT" {
    keys = selected(changes.keys(), words[1..])
    if keys.is_empty() { fail Refusal { code: "missing" } }
    for key in keys { changes.swap_remove(key) }
  } else if words[0] == "SERVICE" {
    for trip in line_model.service_trips(words) { @apply(edit changes, words_of(trip)) }
  } else if words[0] == "LINE" {
    network = @network(changes)
    trips = selected(network.keys(), ["TRIP", words[1]]).map(key => words_of(network[key]))
    stops = network.values().filter(it => it.starts_with("STOP")).map(it => copy words_of(it)[1])
    for name, line in line_model.written(words, trips, stops) {
      key: Key = ["TRIP", words[1], name]
      made_after = changes.get(key)?.made_after else @version()
      @set(edit changes, key, line)
      if edit changes.get(key) is some(change) { change.made_after = made_after }
    }
  } else {
    check_places(@network(changes), words)
    key: Key = if words[0] is "WALK" | "TRIP" { copy words[..3] } else { ["PLACE", words[1]] }
    @set(edit changes, key, words.join(" "))
  }
}

fn Model.set(self, edit changes: Changes, key: Key, line: Text?) {
  changes[key] = Change { line, made_after: @version() }
  if line == @baseline.get(key) { changes.swap_remove(key) }
}

fn check_places(network: Map<Key, Text>, item: [Text]) {
  has_places = match item[0] {
    "WALK" => item[1..3].all(name => network.has(["PLACE", name]))
    "TRIP" =>
      item[3..].all(call => network.get(["PLACE", call.cut('@').0])?.starts_with("STOP") == true)
    else => true
  }

  if not has_places { fail Refusal { code: "missing" } }
}

fn selected(keys: [Key], selection: [Text]) -> List<Key> {
  keys.filter(key => key.first_items(selection.size) == selection).sorted()
}

fn listing(network: Map<Key, Text>, selection: [Text]) -> Text {
  rows(selected(network.keys(), selection).map(key => copy network[key]))
}

fn rows(lines: [Text]) -> Text { "ROWS {lines.size}\n{lines.join("\n")}".trim_end() }

fn words_of(line: Str) -> List<Text> { line.words().map(word => "{word}") }
