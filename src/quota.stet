// Counts each planner's cursors over all of their connections. A comparison counts from when it's
// asked for, so that it always has room for its cursor.
must only panic explicitly  // A panic while the ledger is being changed would end the server.

import ./rejection { Rejection }

const max_per_planner = 8

pub shared port Quotas = Ledger { reserve, release }

// One of a planner's places, which is given back when this is dropped, even by a panic or a limit.
pub unique type Hold { planner: Text, id: Size } cleanup Quotas.release(planner, id)

pub fn Hold.new(planner: Str) -> Hold {
  id = Quotas.reserve(planner) else {
    limit = "a planner may have {max_per_planner} cursors, counting unfinished comparisons"
    fail Rejection(:full, limit)
  }

  Hold { planner, id }
}

// ## The ledger

// Ids aren't used again, so releasing one twice can't free another's place.
type Account { last_id: Size = 0, held: Set<Size> = Set() }

pub type Ledger { accounts: Map<Text, Account> = Map() }

pub fn Ledger.new() -> Ledger { Ledger {} }

fn Ledger.reserve(edit self, planner: Str) -> Size? {
  edit account = @accounts.get_or_insert(planner, Account {})
  if account.held.size >= max_per_planner { return none }

  account.last_id += 1
  account.held.add(account.last_id)
  account.last_id
}

fn Ledger.release(edit self, planner: Str, id: Size) {
  edit account = @accounts.get(planner) else return
  account.held.swap_remove(id)
}
