// How much a planner's scenarios may hold, and how much work one list of edits may do.
part of state

// A planner's quotas, for all of their scenarios together.
const max_scenarios = 100
const max_changes = 1_000_000
const max_calls = 4_000_000

// Nobody else can write during a list of edits, and a short one can touch every item many times
// over. These leave room to remove the largest scenario's items and load the largest network.
const max_touched = 2_000_000
const max_calls_written = 8_000_000

// What all of a planner's scenarios hold. It's kept up to date during a list of edits, since
// counting the rows again for each one is slow.
data Holdings { changes: Size, calls: Size }

fn Change.call_count(self) -> Size { @item?.call_count() else 0 }

fn Draft.check_quotas(self) {
  if @held.changes > max_changes or @held.calls > max_calls {
    fail Rejection(:full, "your scenarios may hold {max_changes} changes and {max_calls} calls")
  }
}

fn Draft.count_work(edit self, items: Size, calls: Size) {
  @touched += items
  @calls_written += calls
  if @touched > max_touched or @calls_written > max_calls_written { fail too_much_work() }
}

fn too_much_work() -> Rejection {
  Rejection(:full, "a LOAD may touch {max_touched} items and write {max_calls_written} calls")
}
