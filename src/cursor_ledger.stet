// Counts each planner's cursors over all of their connections, and lets them cancel comparisons. A
// comparison counts from when it's asked for, so that it always has room for its cursor.
must only panic explicitly  // A panic while the ledger is being changed would end the server.

import tasks
import ./rejection { Rejection }

const max_per_planner = 8
const check_interval = 250ms
const canceled = tasks.Notify.new()

pub shared port CursorLedger = Ledger { reserve, is_comparing, finish, cancel, release }

// One of a planner's places, which is given back when this is dropped, even by a panic or a limit.
pub unique type Hold { planner: Text, id: Size } cleanup CursorLedger.release(planner, id)

pub fn Hold.new(planner: Str) -> Hold {
  id = CursorLedger.reserve(planner) else {
    limit = "a planner may have {max_per_planner} cursors, counting unfinished comparisons"
    fail Rejection(:full, limit)
  }

  Hold { planner, id }
}

type Ending<T> = answered(T) | refused(Rejection)

// Runs the comparison that this place is for, and stops it if its planner cancels. Until it ends,
// `meanwhile` is called a few times a second.
pub fn Hold.unless_canceled<T: Owned>(
  self,
  compare: concurrent fn() -> T fails Rejection,
  meanwhile: fn(),
) -> T {
  // **One ending.** There's an answer only if no CANCEL counted the comparison, and one that did
  // count it is always reported.
  claim CursorLedger.finish.calls.size == 1
  claim if succeeds { CursorLedger.finish(@planner, @id) returned true }
  claim if CursorLedger.finish returned false { fails Rejection { code: :canceled, .. } }

  (_, ending) = tasks.race(
    () => @wait_for_cancel(meanwhile),
    () => Ending.answered(compare() catch rejection { return Ending<T>.refused(rejection) }),
  )

  // The ledger decides who won. A CANCEL may have counted this after its work had already ended.
  if not CursorLedger.finish(@planner, @id) {
    fail Rejection(:canceled, "you canceled this comparison")
  }

  match take ending {
    :answered(answer) => answer
    :refused(rejection) => fail rejection
  }
}

// Also returns when the task is canceled, as it is once the comparison has ended.
fn Hold.wait_for_cancel(self, meanwhile: fn()) {
  while not canceled.wait_until(
    check_interval,
    () => not CursorLedger.is_comparing(@planner, @id),
  ) {
    if tasks.is_canceled() { return }
    meanwhile()
  }
}

// ## The ledger

// Ids aren't used again, so releasing one twice, or after a cancel, can't free another's place.
type Account { last_id: Size = 0, comparing: Set<Size> = Set(), finished: Set<Size> = Set() }
  // **The limit.** It's README.md's number, so that a slip in the constant can't change this too.
  claim @comparing.size + @finished.size <= 8
  claim every id in @comparing { id <= @last_id and not @finished.has(id) }
  claim every id in @finished { id <= @last_id }

pub type Ledger { accounts: Map<Text, Account> = Map() }
  claim every method {
    every planner: Text { @of(planner).last_id >= (old self).of(planner).last_id }
  }

pub fn Ledger.new() -> Ledger { Ledger {} }

spec fn Ledger.of(self, planner: Str) -> Account { @accounts.get(planner) else Account {} }

// **Privacy.** Each method's answer is also claimed in terms of this one planner's account.
spec fn Ledger.kept_others(self, before: Ledger, planner: Str) -> Bool {
  every other: Text { other == planner or identical(@of(other), before.of(other)) }
}

fn Ledger.reserve(edit self, planner: Str) -> Size? {
  spec was = (old self).of(planner)
  claim @kept_others(old self, planner) and @of(planner).finished == was.finished
  claim (result is none) == (was.comparing.size + was.finished.size == 8)
  claim if result is some(id) { id == was.last_id + 1 }
  claim every it: Size {
    @of(planner).comparing.has(it) == (was.comparing.has(it) or result == it)
  }

  edit account = @accounts.get_or_insert(planner, Account {})
  if account.comparing.size + account.finished.size >= max_per_planner { return none }

  account.last_id += 1
  account.comparing.add(account.last_id)
  account.last_id
}

fn Ledger.is_comparing(self, planner: Str, id: Size) -> Bool {
  claim result == @of(planner).comparing.has(id)

  @accounts.get(planner) is some(account) and account.comparing.has(id)
}

// Returns false if the comparison was canceled first.
fn Ledger.finish(edit self, planner: Str, id: Size) -> Bool {
  spec was = (old self).of(planner)
  claim @kept_others(old self, planner) and result == was.comparing.has(id)
  claim every it: Size {
    @of(planner).comparing.has(it) == (was.comparing.has(it) and it != id)
      and @of(planner).finished.has(it) == (was.finished.has(it) or (result and it == id))
  }

  edit account = @accounts.get(planner) else return false
  if not account.comparing.has(id) { return false }

  account.comparing.swap_remove(id)
  account.finished.add(id)
  true
}

// Stops the planner's comparisons, which stop counting at once. Returns how many there were.
fn Ledger.cancel(edit self, planner: Str) -> Size {
  spec was = (old self).of(planner)
  claim @kept_others(old self, planner) and result == was.comparing.size
  claim @of(planner).comparing.is_empty() and @of(planner).finished == was.finished

  edit account = @accounts.get(planner) else return 0
  count = account.comparing.size
  account.comparing.clear()
  canceled.wake_all()
  count
}

fn Ledger.release(edit self, planner: Str, id: Size) {
  spec was = (old self).of(planner)
  claim @kept_others(old self, planner)
  claim every it: Size {
    @of(planner).comparing.has(it) == (was.comparing.has(it) and it != id)
      and @of(planner).finished.has(it) == (was.finished.has(it) and it != id)
  }

  edit account = @accounts.get(planner) else return
  account.comparing.swap_remove(id)
  account.finished.swap_remove(id)
}
