// Parses a line into a request.
import ./edits { Edit, Selection }
import ./rejection { Rejection }
import ./words { Name }

pub type Source = baseline | scenario(Name)

pub type Request =
  | create(scenario: Name)
  | drop(scenario: Name)
  | scenarios
  | edit_one(scenario: Name, Edit)
  | changes(scenario: Name)
  | list(Source, Selection)

pub fn parse(text: Str) -> Request {
  line = text.words().list()
  match line {
    ["CREATE", name] => :create(scenario(name))
    ["DROP", name] => :drop(scenario(name))
    ["SCENARIOS"] => :scenarios
    ["EDIT", name, _, ..] => :edit_one(scenario(name), edits.parse(line[2..]))
    ["CHANGES", name] => :changes(scenario(name))
    ["LIST", "baseline", ..] => :list(:baseline, edits.parse_selection(line[2..]))
    ["LIST", name, ..] => :list(:scenario(scenario(name)), edits.parse_selection(line[2..]))
    [command, ..] if usage(command) is some(form) => fail Rejection(:bad, "write {form}")
    else => fail Rejection(:unknown, "that isn't a command")
  }
}

table usage(command: Str) -> Str? {
  "CREATE"    => "CREATE scenario"
  "DROP"      => "DROP scenario"
  "SCENARIOS" => "SCENARIOS"
  "EDIT"      => "EDIT scenario edit"
  "CHANGES"   => "CHANGES scenario"
  "LIST"      => "LIST baseline|scenario [selection]"
  else        => none
}

fn scenario(word: Str) -> Name {
  if word == "baseline" { fail Rejection(:bad, "the baseline isn't a scenario") }
  words.name(word)
}
