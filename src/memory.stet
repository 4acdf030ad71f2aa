// Limits the memory of each search, and of those that run together. Once the server's memory is
// three quarters full, the runtime ends whole connections.
import cores
import runtime
import tasks
import server/slots
import ./rejection { Rejection }

// One search may take a sixth of the server's memory, up to `max_bytes`. Filling much more would
// take minutes, only to be refused.
const largest_search_divisor = 6
const max_bytes = 1 << 30

// Searches may fill the server this far, which is a little short of where connections are ended.
const usable_tenths = 7

// What's spare is split into a part for each core, but no fewer than this. JOURNEY and EXAMPLES
// don't wait for a share of the cores, so even a small machine is asked for several searches at
// once.
const min_parts = 4

// Even when nothing is spare, a part is this fraction of the memory, so that small searches needn't
// wait behind large ones.
const smallest_part_divisor = 128

type TooLarge {}

// Runs work on a helper thread, with room for it to hold this many searches at once. Returns none
// if the task is canceled.
pub fn compute<T: Copy + Owned>(searches: Size, work: pure fn() -> T fails Rejection) -> T? {
  all = runtime.read(:memory_limit) else Size.max_items()
  per_search = min(all / largest_search_divisor, max_bytes)
  limit = searches * per_search
  too_large = Rejection(:full, "a search may take {per_search >> 20} MB of memory")

  // There may not be room for every core to reach the limit. Then each gets part of what there is,
  // and work that outgrows its part begins again in room that's kept for one at a time.
  part = part_size(all, reserved: per_search)
  within(min(part, limit), work) catch TooLarge(_) {
    if part >= limit { fail too_large }
    try slots.run_when_free("large searches", () => 1, forever, () => {
      within(limit, work) catch TooLarge(_) { fail too_large }
    })
  }
}

// Returns the memory that work may use without waiting, while `reserved` bytes are kept for a large
// search.
fn part_size(all: Int, reserved: Int) -> Int {
  in_use = runtime.read(:memory) else 0
  spare = all / 10 * usable_tenths - in_use - reserved
  max(spare / max(cores.count(), min_parts), all / smallest_part_divisor)
}

fn within<T: Copy + Owned>(bytes: Int, work: pure fn() -> T fails Rejection) -> T? {
  limits = tasks.Limits { memory: bytes }
  tasks.isolated(limits, f: () => cores.compute(work)) catch tasks.StopReport(report) {
    match report.reason {
      :memory => fail TooLarge {}
      :canceled | :shutdown => none
      :panic | :cpu => panic("a search was stopped")
    }
  }
}
