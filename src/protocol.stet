// Parses requests.
import ./access { Study }
import ./cursor { Order }
import ./edits { Edit, Selection }
import ./rejection { Rejection }
import ./words { Name, Time }

const max_page_size = 100_000
const max_load_lines = 50_000
const max_load_bytes = 16 << 20

// A LOAD's edits, and the line after LOAD that each was on.
pub data ParsedLoad { edits: List<Edit> = [], line_numbers: List<Size> = [] }

pub type Source = baseline | scenario(Name)

pub type Side = baseline | scenario

pub type Request =
  | create(scenario: Name)
  | drop(scenario: Name)
  | scenarios
  | edit_one(scenario: Name, Edit)
  | load(scenario: Name, ParsedLoad)
  | changes(scenario: Name)
  | conflicts(scenario: Name)
  | commit(scenario: Name, seen_version: Int)
  | status
  | list(Source, Selection)
  | compare(scenario: Name, Study)
  | cancel
  | next(cursor: Size, count: Size)
  | rewind(cursor: Size, Order)
  | examples(cursor: Size, neighborhood: Name)
  | journey(cursor: Size, Side, from: Name, to: Name, start: Time)
  | close(cursor: Size)

// A LOAD goes on for more lines, which it gets from `next_line`.
pub fn parse<E>(text: Str, next_line: fn() -> Text fails E) -> Request {
  line = text.words().list()
  match line {
    ["CREATE", name] => :create(scenario(name))
    ["DROP", name] => :drop(scenario(name))
    ["SCENARIOS"] => :scenarios
    ["EDIT", name, _, ..] => :edit_one(scenario(name), edits.parse(line[2..]))
    ["LOAD", ..] => parse_load(line, read_body(next_line))
    ["CHANGES", name] => :changes(scenario(name))
    ["CONFLICTS", name] => :conflicts(scenario(name))
    ["COMMIT", name, version] => {
      :commit(scenario(name), words.number(version, "a version", 0, Int.max_value()))
    }
    ["STATUS"] => :status
    ["LIST", "baseline", ..] => :list(:baseline, edits.parse_selection(line[2..]))
    ["LIST", name, ..] => :list(:scenario(scenario(name)), edits.parse_selection(line[2..]))
    ["COMPARE", name, ..] => :compare(scenario(name), access.parse_study(line[2..]))
    ["CANCEL"] => :cancel
    ["NEXT", id, count] => :next(cursor_id(id), words.number(count, "a count", 1, max_page_size))
    ["REWIND", id, word] if Order.from_name(word) is some(order) => :rewind(cursor_id(id), order)
    ["EXAMPLES", id, name] => :examples(cursor_id(id), words.name(name))
    ["JOURNEY", id, word, from, to, start] if Side.from_name(word) is some(side) => {
      :journey(cursor_id(id), side, words.name(from), words.name(to), words.time(start))
    }
    ["CLOSE", id] => :close(cursor_id(id))
    [command, ..] if usage(command) is some(form) => fail Rejection(:bad, "write {form}")
    else => fail Rejection(:unknown, "that isn't a command")
  }
}

table usage(command: Str) -> Str? {
  "CREATE"    => "CREATE scenario"
  "DROP"      => "DROP scenario"
  "SCENARIOS" => "SCENARIOS"
  "EDIT"      => "EDIT scenario edit"
  "CHANGES"   => "CHANGES scenario"
  "CONFLICTS" => "CONFLICTS scenario"
  "COMMIT"    => "COMMIT scenario baseline-version"
  "STATUS"    => "STATUS"
  "LIST"      => "LIST baseline|scenario [selection]"
  "COMPARE"   => "COMPARE scenario FROM time TO time EVERY seconds WITHIN seconds RIDES n [WALKING seconds]"
  "CANCEL"    => "CANCEL"
  "NEXT"      => "NEXT cursor count"
  "REWIND"    => "REWIND cursor gains|losses"
  "EXAMPLES"  => "EXAMPLES cursor neighborhood"
  "JOURNEY"   => "JOURNEY cursor baseline|scenario from to time"
  "CLOSE"     => "CLOSE cursor"
  else        => none
}

fn scenario(word: Str) -> Name {
  if word == "baseline" { fail Rejection(:bad, "the baseline isn't a scenario") }
  words.name(word)
}

fn cursor_id(word: Str) -> Size { words.number(word, "a cursor", 1, Size.largest()) }

// Returns the lines before END. It reads that far before anything is refused, so that none of them
// is taken for a command.
fn read_body<E>(next_line: fn() -> Text fails E) -> List<Text> {
  var lines = List<Text>(), bytes = 0, is_too_large = false
  loop {
    text = next_line()
    if text.words().list() is ["END"] { break }
    if is_too_large { continue }

    bytes += text.size
    lines.push(text)
    is_too_large = lines.size > max_load_lines or bytes > max_load_bytes
  }

  if is_too_large {
    fail Rejection(:full, "a LOAD may have {max_load_lines} lines and {max_load_bytes} bytes")
  }

  lines
}

fn parse_load(first_line: [Str], body: [Text]) -> Request {
  [_, word] = first_line else fail Rejection(:bad, "write LOAD scenario, then edits, then END")
  name = scenario(word)
  var parsed = ParsedLoad {}
  for index, text in body {
    line = text.words().list()
    if line.is_empty() or line[0].starts_with("#") { continue }

    parsed.edits.push(edits.parse(line) catch rejection { fail rejection.at_line(index + 1) })
    parsed.line_numbers.push(index + 1)
  }

  :load(name, parsed)
}
