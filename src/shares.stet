// Shares the cores equally among the comparisons that are running. The runtime's own queue goes by
// jobs, so there a comparison's share would depend on how long its jobs are.
must only panic explicitly  // A panic while the machine is being changed would end the server.

import tasks
import ./rejection { Rejection }

const check_interval = 100ms  // how often a job checks whether it has to give up its core
const changed = tasks.Notify.new()

pub shared port Shares = Machine {
  join,
  expect_items,
  end_item,
  try_start,
  gives_way,
  finish,
  leave,
  time_used,
  refund,
}

default Shares = Machine {}

pub type CoreCount = Size where it >= 1

// A running comparison's part of the machine. Others leave its cores free for it until this is
// dropped, so don't wait for anything else while you hold one.
pub unique type Share { id: Size, core_count: CoreCount } cleanup end_share(id)

fn end_share(id: Size) { Shares.leave(id, Clock.monotonic()) }

pub fn Share.new(core_count: CoreCount) -> Share {
  Share { id: Shares.join(Clock.monotonic()), core_count }
}

// Cancels `work` once it has used this much time. While n comparisons are running, each second
// counts as 1/n of one.
pub inline fn Share.limit_time<T>(self, limit: Duration, work: fn() -> T fails Rejection) -> T {
  end = @time_used() + limit
  tasks.cancel_when(work, () => {
    while @time_used() < end and tasks.sleep(max(end - @time_used(), check_interval)) is :woke {}
  })
}

fn Share.time_used(self) -> Duration {
  Shares.time_used(@id, Clock.monotonic()) else panic("a share is there until it's dropped")
}

// Calls `f` for as many items at once as there are cores. The machine is told how many are left,
// or it would give a core away between one item and the next.
pub inline fn Share.map<X: Any, T>(
  self,
  items: [X],
  f: concurrent fn(X) -> T fails Rejection,
) -> List<T> {
  Shares.expect_items(@id, items.size)
  tasks.map(items, max_tasks: @core_count, item => {
    result = f(item)
    Shares.end_item(@id)
    result
  })
}

// Runs a job once there's a core for it. It may take minutes and can't be paused, so if it has to
// give way, it's canceled and run again later. Both this and `work` return none if they're
// canceled.
pub fn Share.on_a_core<T: Owned>(self, work: fn() -> T? fails Rejection) -> T? {
  while changed.wait_for_item(() => Shares.try_start(@id, @core_count, Clock.monotonic()))
      is :ok(job) {
    began = Clock.monotonic()
    result = tasks.cancel_when(work, () => {
      while tasks.sleep(check_interval) is :woke
        and not Shares.gives_way(@id, job.id, @core_count) {}
    })

    if result is not none { return result }

    // Otherwise short comparisons could use up this one's time, by stopping its jobs again and
    // again.
    Shares.refund(@id, (Clock.monotonic() - began) / @core_count)
  }

  none
}

// ## The machine

// It has a core until it's dropped.
unique type Job { share: Size, id: Size } cleanup end_job(share, id)

fn end_job(share: Size, id: Size) { Shares.finish(share, id, Clock.monotonic()) }

// What one running comparison has, and still wants.
type Standing {
  items_left: Size = 0,
  jobs: List<Size> = [],  // in the order that they got their cores
  lead: Duration = 0s,    // how much longer it has had cores than the comparison that has had least
  time: Duration = 0s,    // what counts toward its limit
}

fn Standing.wants_a_core(self) -> Bool { @jobs.is_empty() or @jobs.size < @items_left }

// A core goes to the comparison that has the fewest, and then to the one that has had least time.
fn Standing.goes_before(self, other: Standing) -> Bool {
  @wants_a_core() and (@jobs.size, @lead) < (other.jobs.size, other.lead)
}

pub type Machine {
  shares: Map<Size, Standing> = Map(),
  last_id: Size = 0,
  charged_at: MonotonicTime? = none,
}

fn Machine.join(edit self, now: MonotonicTime) -> Size {
  @charge(now)
  @last_id += 1
  @shares[@last_id] = Standing {}
  @last_id
}

fn Machine.expect_items(edit self, share: Size, count: Size) {
  if edit @shares.get(share) is some(standing) { standing.items_left = count }
}

fn Machine.end_item(edit self, share: Size) {
  if edit @shares.get(share) is some(standing) and standing.items_left > 0 {
    standing.items_left -= 1
  }

  changed.wake_all()
}

fn Machine.is_full(self, core_count: Size) -> Bool {
  var free = core_count
  for _, standing in @shares {
    if standing.jobs.size >= free { return true }
    free -= standing.jobs.size
  }

  false
}

fn Machine.try_start(edit self, share: Size, core_count: Size, now: MonotonicTime) -> Job? {
  asking = try @shares.get(share)
  if @is_full(core_count) or @shares.any((_, other) => other.goes_before(asking)) { return none }

  @charge(now)
  @last_id += 1
  id = @last_id
  if edit @shares.get(share) is some(standing) { standing.jobs.push(id) }
  changed.wake_all()
  Job { share, id }
}

// It's the latest job that gives way, so the least work is lost and the earliest always finishes.
fn Machine.gives_way(self, share: Size, id: Size, core_count: Size) -> Bool {
  standing = @shares.get(share) else return false
  standing.jobs.last() == id
    and @is_full(core_count)
    and @shares.any((_, other) => other.wants_a_core() and other.jobs.size + 1 < standing.jobs.size)
}

fn Machine.finish(edit self, share: Size, id: Size, now: MonotonicTime) {
  @charge(now)
  if edit @shares.get(share) is some(standing) { standing.jobs.retain(it => it != id) }
  changed.wake_all()
}

fn Machine.leave(edit self, share: Size, now: MonotonicTime) {
  @charge(now)
  @shares.swap_remove(share)
  changed.wake_all()
}

fn Machine.time_used(edit self, share: Size, now: MonotonicTime) -> Duration? {
  @charge(now)
  @shares.get(share)?.time
}

fn Machine.refund(edit self, share: Size, lost: Duration) {
  if edit @shares.get(share) is some(standing) { standing.time -= lost }
}

// Accounts for the time since the last change.
fn Machine.charge(edit self, now: MonotonicTime) {
  elapsed = now - (@charged_at else now)
  @charged_at = now
  running = @shares.size
  if running == 0 { return }

  var least: Duration = forever
  for _, edit standing in @shares {
    standing.lead += elapsed * standing.jobs.size
    standing.time += elapsed / running
    least = min(least, standing.lead)
  }

  for _, edit standing in @shares { standing.lead -= least }
}
