// Parses requests.
import ./access { Study }
import ./cursor { Order }
import ./edits { Edit, Selection }
import ./rejection { Rejection }
import ./words { Name, Time }

const max_page_size = 100_000
const max_load_lines = 50_000
const max_load_bytes = 16 << 20

// A LOAD's edits, and the line after LOAD that each was on.
pub data Batch { edits: List<Edit> = [], line_numbers: List<Size> = [] }

pub type Source = baseline | scenario(Name)

pub type Side = baseline | scenario

pub type Request =
  | create(scenario: Name)
  | drop(scenario: Name)
  | scenarios
  | edit_one(scenario: Name, Edit)
  | load(scenario: Name, Batch)
  | changes(scenario: Name)
  | conflicts(scenario: Name)
  | commit(scenario: Name, seen_version: Int)
  | status
  | list(Source, Selection)
  | compare(scenario: Name, Study)
  | next(cursor: Size, count: Size)
  | rewind(cursor: Size, Order)
  | examples(cursor: Size, neighborhood: Name)
  | journey(cursor: Size, Side, from: Name, to: Name, start: Time)
  | close(cursor: Size)

// A LOAD goes on for more lines, which it gets from `next_line`.
pub fn parse<E>(text: Str, next_line: fn() -> Text fails E) -> Request {
  line = text.words().list()
  match line {
    ["CREATE", name] => :create(scenario(name))
    ["DROP", name] => :drop(scenario(name))
    ["SCENARIOS"] => :scenarios
    ["EDIT", name, _, ..] => :edit_one(scenario(name), edits.parse(line[2..]))
    ["LOAD", name] => :load(scenario(name), read_batch(next_line))
    ["CHANGES", name] => :changes(scenario(name))
    ["CONFLICTS", name] => :conflicts(scenario(name))
    ["COMMIT", name, version] => {
      :commit(scenario(name), words.number(version, "a version", 0, Int.max_value()))
    }
    ["STATUS"] => :status
    ["LIST", "baseline", ..] => :list(:baseline, edits.parse_selection(line[2..]))
    ["LIST", name, ..] => :list(:scenario(scenario(name)), edits.parse_selection(line[2..]))
    ["COMPARE", name, ..] => :compare(scenario(name), access.parse_study(line[2..]))
    ["NEXT", id, count] => :next(cursor_id(id), words.number(count, "a count", 1, max_page_size))
    ["REWIND", id, word] if Order.from_name(word) is some(order) => :rewind(cursor_id(id), order)
    ["EXAMPLES", id, name] => :examples(cursor_id(id), words.name(name))
    ["JOURNEY", id, word, from, to, start] if Side.from_name(word) is some(side) => {
      :journey(cursor_id(id), side, words.name(from), words.name(to), words.time(start))
    }
    ["CLOSE", id] => :close(cursor_id(id))
    [command, ..] if usage(command) is some(form) => fail Rejection(:bad, "write {form}")
    else => fail Rejection(:unknown, "that isn't a command")
  }
}

table usage(command: Str) -> Str? {
  "CREATE"    => "CREATE scenario"
  "DROP"      => "DROP scenario"
  "SCENARIOS" => "SCENARIOS"
  "EDIT"      => "EDIT scenario edit"
  "LOAD"      => "LOAD scenario, then edits, then END"
  "CHANGES"   => "CHANGES scenario"
  "CONFLICTS" => "CONFLICTS scenario"
  "COMMIT"    => "COMMIT scenario baseline-version"
  "STATUS"    => "STATUS"
  "LIST"      => "LIST baseline|scenario [selection]"
  "COMPARE"   => "COMPARE scenario FROM time TO time EVERY seconds WITHIN seconds RIDES n"
  "NEXT"      => "NEXT cursor count"
  "REWIND"    => "REWIND cursor gains|losses"
  "EXAMPLES"  => "EXAMPLES cursor neighborhood"
  "JOURNEY"   => "JOURNEY cursor baseline|scenario from to time"
  "CLOSE"     => "CLOSE cursor"
  else        => none
}

fn scenario(word: Str) -> Name {
  if word == "baseline" { fail Rejection(:bad, "the baseline isn't a scenario") }
  words.name(word)
}

fn cursor_id(word: Str) -> Size { words.number(word, "a cursor", 1, Size.largest()) }

// Reads up to END even after a bad line, so that the rest aren't taken for commands.
fn read_batch<E>(next_line: fn() -> Text fails E) -> Batch {
  var batch = Batch {}, line_number = 0, bytes = 0, problem: Rejection? = none
  loop {
    text = next_line()
    line = text.words().list()
    if line is ["END"] { break }
    if problem is not none { continue }

    line_number += 1
    bytes += text.size
    if line_number > max_load_lines or bytes > max_load_bytes {
      problem =
        Rejection(:full, "a LOAD may have {max_load_lines} lines and {max_load_bytes} bytes")
    } else if line is [first, ..] and not first.starts_with("#") {
      next = edits.parse(line) catch rejection {
        problem = rejection.at_line(line_number)
        continue
      }

      batch.edits.push(next)
      batch.line_numbers.push(line_number)
    }
  }

  if problem is some(rejection) { fail rejection }
  batch
}
