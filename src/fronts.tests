import random

test "walking further never gives a higher value, and other fronts are left alone" {
  var fronts = Fronts([100, 100])
  for (walked, value) in [(30, 70), (10, 90), (20, 80), (15, 75)] { fronts.lower(1, walked, value) }

  expect [0, 9, 10, 15, 20, 30, 86_400].map(it => fronts.at(1, it))
    == [100, 100, 90, 75, 75, 70, 70]
  expect fronts.at(0, 30) == 100

  fronts.lower(1, 0, 72)
  expect [0, 15, 30].map(it => fronts.at(1, it)) == [72, 72, 70]
}

test "a front gives the lowest of all the values that walk no further" (seed: u32) {
  var rng = random.new(seed)
  var fronts = Fronts([30, 30, 30]), plain = List.filled(3, List.filled(12, Size(30)))
  for _ in 0..40 {
    (index, walked, value) = (rng.below(3), rng.below(12), rng.below(30))
    if value < fronts.at(index, walked) { fronts.lower(index, walked, value) }

    for edit lowest in plain[index][walked..] { lowest = min(lowest, value) }
    expect List.filled_by(3, i => List.filled_by(12, w => fronts.at(i, w))) == plain
  }
}
