// Counts each planner's cursors over all of their connections, and lets them cancel comparisons. A
// comparison counts from when it's asked for, so that it always has room for its cursor.
must only panic explicitly  // A panic while the ledger is being changed would end the server.

import tasks
import ./rejection { Rejection }

const max_per_planner = 8
const check_interval = 250ms
const canceled = tasks.Notify.new()

pub shared port Quotas = Ledger { reserve, is_comparing, finish, cancel, release }

// One of a planner's places, which is given back when this is dropped, even by a panic or a limit.
pub unique type Hold { planner: Text, id: Size } cleanup Quotas.release(planner, id)

pub fn Hold.new(planner: Str) -> Hold {
  id = Quotas.reserve(planner) else {
    limit = "a planner may have {max_per_planner} cursors, counting unfinished comparisons"
    fail Rejection(:full, limit)
  }

  Hold { planner, id }
}

type Outcome<T> = answered(T) | refused(Rejection)

// Runs the comparison that this place is for, and stops it if its planner cancels. Until it ends,
// `meanwhile` is called a few times a second.
pub fn Hold.unless_canceled<T: Owned>(
  self,
  compare: concurrent fn() -> T fails Rejection,
  meanwhile: fn(),
) -> T {
  (_, outcome) = tasks.race(
    () => while not canceled.wait_until(
      check_interval,
      () => not Quotas.is_comparing(@planner, @id),
    ) {
      if tasks.is_canceled() { break }
      meanwhile()
    },
    () => Outcome.answered(compare() catch rejection { return Outcome<T>.refused(rejection) }),
  )

  // The ledger decides who won. A CANCEL may have counted this after its work had already ended.
  if not Quotas.finish(@planner, @id) { fail Rejection(:canceled, "you canceled this comparison") }

  match take outcome {
    :answered(answer) => answer
    :refused(rejection) => fail rejection
  }
}

// ## The ledger

// Ids aren't used again, so releasing one twice, or after a cancel, can't free another's place.
type Account { last_id: Size = 0, comparing: Set<Size> = Set(), finished: Set<Size> = Set() }

pub type Ledger { accounts: Map<Text, Account> = Map() }

pub fn Ledger.new() -> Ledger { Ledger {} }

fn Ledger.reserve(edit self, planner: Str) -> Size? {
  edit account = @accounts.get_or_insert(planner, Account {})
  if account.comparing.size + account.finished.size >= max_per_planner { return none }

  account.last_id += 1
  account.comparing.add(account.last_id)
  account.last_id
}

fn Ledger.is_comparing(self, planner: Str, id: Size) -> Bool {
  @accounts.get(planner) is some(account) and account.comparing.has(id)
}

// Returns false if the comparison was canceled first.
fn Ledger.finish(edit self, planner: Str, id: Size) -> Bool {
  edit account = @accounts.get(planner) else return false
  if not account.comparing.has(id) { return false }

  account.comparing.swap_remove(id)
  account.finished.add(id)
  true
}

// Stops the planner's comparisons, which stop counting at once. Returns how many there were.
fn Ledger.cancel(edit self, planner: Str) -> Size {
  edit account = @accounts.get(planner) else return 0
  count = account.comparing.size
  account.comparing.clear()
  canceled.wake_all()
  count
}

fn Ledger.release(edit self, planner: Str, id: Size) {
  edit account = @accounts.get(planner) else return
  account.comparing.swap_remove(id)
  account.finished.swap_remove(id)
}
