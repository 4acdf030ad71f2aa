// The edits that a planner can make to a scenario.
import ./network { Item }
import ./rejection { Rejection }
import ./words { Name }

// The items whose keys begin in a certain way, such as all trips, one line's trips or one trip.
pub type Selection =
  | everything
  | of_kind(kind: Text)
  | under(kind: Text, first: Name)
  | one(kind: Text, first: Name, second: Name)

pub type Edit =
  | put(Item)  // Adds the item, or replaces the one that has its key.
  | remove(Selection)
  | revert(Selection)  // Goes back to what the baseline has.

pub fn parse(line: [Str]) -> Edit {
  match line {
    ["REMOVE", _, ..] => :remove(parse_selection(line[1..]))
    ["REVERT", _, ..] => :revert(parse_selection(line[1..]))
    else => :put(network.parse_item(line))
  }
}

pub fn parse_selection(line: [Str]) -> Selection {
  match line {
    [] => :everything
    ["PLACE" | "TRIP" | "WALK"] => :of_kind(line[0])
    ["PLACE" | "TRIP" | "WALK", first] => :under(line[0], words.name(first))
    ["TRIP" | "WALK", first, second] => :one(line[0], words.name(first), words.name(second))
    else => fail Rejection(:bad, "select PLACE [name], TRIP [line [name]] or WALK [from [to]]")
  }
}
