import random

fn sleep_on_a_core(share: Share, length: Duration) -> Duration? {
  share.on_a_core(() => if tasks.sleep(length) is :woke { some(length) } else { none })
}

// Has more jobs than can be done within `span`, and returns the length of all those that are.
fn work(share: Share, length: Duration, span: Duration) -> Duration {
  jobs = List.filled(share.core_count * (span.ms() / length.ms() + 1), length)
  done = tasks.limit_waits(span, () => share.map(jobs, job => {
    if tasks.is_canceled() { none } else { sleep_on_a_core(share, job) }
  }))

  length * done.count(job => job is not none)
}

test "comparisons get equal time and leave no core idle, however long their jobs are" (seed: u32) {
  var rng = random.new(seed)
  core_count = [1, 2, 3, 4, 7][rng.below(5)]
  lengths = List.filled_by(1 + rng.below(4), _ => [90ms, 130ms, 700ms, 2s][rng.below(4)])
  times = tasks.map(lengths, length => work(Share(core_count), length, 1m))

  // It may be off by one of the longest jobs on each core.
  fair = 1m * core_count / lengths.size
  for time in times {
    expect fair - 2s * core_count <= time <= fair + 2s * core_count
  }

  expect times.sum(time => time.ms()) <= (1m * core_count).ms()
}

test "a comparison soon gets its cores, even if others have long jobs on all four" {
  (others, cores_due) = each((1, 2), (2, 1), (3, 1))
  (short, long) = tasks.all(
    () => {
      _ = tasks.sleep(1s)
      work(Share(4), 50ms, 2s)
    },
    () => tasks.map_index(others, _ => work(Share(4), 1m, 61s)),
  )
  expect short >= 1.7s * cores_due
  expect long.all(time => time >= 1m * cores_due)
}

test "a comparison that can use just one core keeps it, and leaves the rest to the others" {
  (lone, wide) = (Share(4), Share(4))
  (count, time) = tasks.all(
    () => tasks.limit_waits(10s, () => {
      var finished = 0
      while sleep_on_a_core(lone, 30ms) is not none { finished += 1 }
      finished
    }),
    () => work(wide, 900ms, 10s),
  )
  expect count >= 320 and time == 900ms * 33
}

test "work that fits its limit alone still does, however often others interrupt it" (seed: u32) {
  var rng = random.new(seed)
  length = [3s, 9s][rng.below(2)]
  others = List.filled_by(1 + rng.below(3), _ => (1s * rng.below(8), 300ms * (1 + rng.below(20))))
  done = tasks.cancel_when(
    () => {
      share = Share(4)
      jobs = List.filled(4 * 54 / length.seconds(), length)
      share.limit_time(1m, () => share.map(jobs, job => sleep_on_a_core(share, job)))
    },
    () => tasks.each_index(others.size, i => {
      (pause, span) = others[i]
      while tasks.sleep(pause) is :woke { _ = work(Share(4), 250ms, span) }
    }),
  )
  expect done.all(job => job is not none)
}
