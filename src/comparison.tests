import random
import tasks
import ./model
import ./rejection { Rejection }

const instant = Study { first: 0, last: 0, step: 1, budget: 0, rides: 0 }

fn two_neighborhoods() -> Networks {
  timetable = instant.timetable(model.items_of("NEIGHBORHOOD a 1 1\nNEIGHBORHOOD b 1 1"))
  Networks { version: 0, baseline: timetable, scenario: timetable }
}

test "a comparison that runs out of time is refused, and has no partial answer" {
  networks = two_neighborhoods()
  expect tasks.limit_waits(1s, () => Comparison(instant, networks, Share(4))) succeeds
  expect tasks.limit_waits(0s, () => Comparison(instant, networks, Share(4))) fails Rejection {
    code: :busy,
    ..,
  }
}

// Returns whether a comparison is answered if it takes this many seconds. Work takes no time here,
// so its only core is kept from it meanwhile. Until then, `others` each run from a start for a
// length.
fn is_answered(seconds: Int, others: [(Int, Int)]) -> Bool {
  share = Share(1)
  (answered, _, _) = tasks.all(
    () => {
      _ = Comparison(instant, two_neighborhoods(), share) catch rejection {
        expect rejection.code is :busy
        return false
      }

      true
    },
    () => share.on_a_core(() => some(tasks.sleep(1s * seconds))),
    () => tasks.limit_waits(1s * seconds, () => tasks.each_index(others.size, i => {
      _ = tasks.sleep(1s * others[i].0)
      _other = Share(1)
      _ = tasks.sleep(1s * others[i].1)
    })),
  )
  answered
}

test "four studies that would take 270 seconds alone have time to finish together" {
  expect is_answered(270 * 4, List.filled(3, (1, 270 * 4)))
}

test "while n comparisons run, a second counts as 1/n of one toward the 10 minutes" (seed: u32) {
  var rng = random.new(seed)
  others = List.filled_by(rng.below(4), _ => (1 + rng.below(700), 1 + rng.below(2_500)))
  var seconds = 0, twelfths = 0
  while twelfths < 600 * 12 {
    twelfths += 12 / (1 + others.count(((starts, length)) => starts <= seconds < starts + length))
    seconds += 1
  }

  expect is_answered(seconds - 2, others) and not is_answered(seconds + 2, others)
}
