// Limits a search's memory. Once the server's is three quarters full, the runtime ends whole
// connections. It holds other jobs back from when it's half full, so a sixth more still fits.
import cores
import runtime
import tasks
import ./rejection { Rejection }

const max_bytes = 1 << 30  // Filling much more would take minutes, only to be refused.

fn per_search() -> Int {
  if runtime.read(:memory_limit) is some(all) { min(all / 6, max_bytes) } else { max_bytes }
}

// Runs work on a helper thread, with room for it to hold this many searches at once. Returns none
// if the task is canceled.
pub fn compute<T: Copy + Owned>(searches: Size, work: pure fn() -> T fails Rejection) -> T? {
  limits = tasks.Limits { memory: searches * per_search() }
  tasks.isolated(limits, f: () => cores.compute(work)) catch tasks.StopReport(report) {
    match report.reason {
      :memory => fail Rejection(:full, "a search may take {per_search() >> 20} MB of memory")
      :canceled | :shutdown => none
      :panic | :cpu => panic("a search was stopped")
    }
  }
}
