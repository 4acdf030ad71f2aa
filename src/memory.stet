// Limits the memory of each search, and of those that run together. Once the server's memory is
// three quarters full, the runtime ends whole connections.
import cores
import runtime
import tasks
import server/slots
import ./rejection { Rejection }

const max_bytes = 1 << 30  // Filling much more would take minutes, only to be refused.

type TooLarge {}

// Runs work on a helper thread, with room for it to hold this many searches at once. Returns none
// if the task is canceled.
pub fn compute<T: Copy + Owned>(searches: Size, work: pure fn() -> T fails Rejection) -> T? {
  all = runtime.read(:memory_limit) else Size.max_items()
  per_search = min(all / 6, max_bytes)
  limit = searches * per_search
  too_large = Rejection(:full, "a search may take {per_search >> 20} MB of memory")

  // There may not be room for every core to reach the limit. Then each gets part of what there is,
  // and work that outgrows its part begins again in room that's kept for one at a time.
  spare = all / 10 * 7 - (runtime.read(:memory) else 0) - per_search
  part = max(spare / max(cores.count(), 4), all / 128)
  within(min(part, limit), work) catch TooLarge(_) {
    if part >= limit { fail too_large }
    try slots.run_when_free("large searches", () => 1, forever, () => {
      within(limit, work) catch TooLarge(_) { fail too_large }
    })
  }
}

fn within<T: Copy + Owned>(bytes: Int, work: pure fn() -> T fails Rejection) -> T? {
  limits = tasks.Limits { memory: bytes }
  tasks.isolated(limits, f: () => cores.compute(work)) catch tasks.StopReport(report) {
    match report.reason {
      :memory => fail TooLarge {}
      :canceled | :shutdown => none
      :panic | :cpu => panic("a search was stopped")
    }
  }
}
