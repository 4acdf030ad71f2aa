import random
import ./model

const instant = Study { first: 0, last: 0, step: 1, budget: 0, rides: 0 }

fn two_neighborhoods() -> Networks {
  timetable = instant.timetable(model.items_of("NEIGHBORHOOD a 1 1\nNEIGHBORHOOD b 1 1"))
  Networks { version: 0, baseline: timetable, scenario: timetable }
}

test "a comparison that runs out of time is refused, and has no partial answer" {
  networks = two_neighborhoods()
  expect tasks.limit_waits(1s, () => Comparison(instant, networks, Share(4))) succeeds
  expect tasks.limit_waits(0s, () => Comparison(instant, networks, Share(4))) fails Rejection {
    code: :busy,
    ..,
  }
}

// Returns whether a comparison is answered if it takes this long. Work takes no time here, so its
// only core is kept from it meanwhile.
fn is_answered(length: Duration) -> Bool {
  share = Share(1)
  (answered, _) = tasks.all(
    () => {
      _ = Comparison(instant, two_neighborhoods(), share) catch rejection {
        expect rejection.code is :busy
        return false
      }

      true
    },
    () => share.on_a_core(() => some(tasks.sleep(length))),
  )
  answered
}

// Has another comparison running for a while.
fn run_other(starts: Duration, length: Duration) {
  _ = tasks.sleep(starts)
  _share = Share(1)
  _ = tasks.sleep(length)
}

test "four studies that would take 270 seconds alone have time to finish together" {
  (answered, _) =
    tasks.all(() => is_answered(270s * 4), () => tasks.each_index(3, _ => run_other(1ms, 270s * 4)))
  expect answered
}

test "while n comparisons run, a second counts as 1/n of one toward the 10 minutes" (seed: u32) {
  var rng = random.new(seed)
  others = List.filled_by(rng.below(4), _ => (1 + rng.below(700), 1 + rng.below(2_500)))
  var seconds = 0, twelfths = 0
  while twelfths < 600 * 12 {
    twelfths += 12 / (1 + others.count(((starts, length)) => starts <= seconds < starts + length))
    seconds += 1
  }

  (margin, is_in_time) = each((-2, true), (2, false))
  (answered, _) = tasks.all(
    () => is_answered(1s * (seconds + margin)),
    () => tasks.each_index(others.size, i => run_other(1s * others[i].0, 1s * others[i].1)),
  )
  expect answered == is_in_time
}
