// Parses a line into a request.
import ./rejection { Rejection }
import ./words { Name }

pub type Request = create(scenario: Name) | drop(scenario: Name) | scenarios

pub fn parse(line: Str) -> Request {
  match line.words().list() {
    ["CREATE", scenario] => :create(words.name(scenario))
    ["DROP", scenario] => :drop(words.name(scenario))
    ["SCENARIOS"] => :scenarios
    [command, ..] if usage(command) is some(text) => fail Rejection(:bad, "write {text}")
    else => fail Rejection(:unknown, "that isn't a command")
  }
}

table usage(command: Str) -> Str? {
  "CREATE"    => "CREATE scenario"
  "DROP"      => "DROP scenario"
  "SCENARIOS" => "SCENARIOS"
  else        => none
}
