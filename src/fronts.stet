// Walking further may get someone to a place sooner, so with a limit on walking no one time there
// is the best. A front has the lowest value that's been found for each amount of walking.
import ./network { Seconds }

data Point { walked: Seconds, value: Size }

// A front for each index. A search with no limit on walking only uses `unwalked`, so the lists of
// points aren't made until they're needed.
pub type Fronts { pub readonly unwalked: List<Size>, points: List<List<Point>> = [] }
  claim every front in @points { is_front(front) }
  claim @points.size <= @unwalked.size

// Each point walks further than those before it, and gets a lower value for that.
spec fn is_front(points: [Point]) -> Bool {
  every i in 0..points.size {
    points[i].walked > 0 and every j in i + 1..points.size {
      points[i].walked < points[j].walked and points[i].value > points[j].value
    }
  }
}

// Whether a value this low has been found with no more walking than this.
pub spec fn Fronts.has(self, index: Int, walked: Int, value: Int) -> Bool {
  0 <= index < @unwalked.size
    and walked >= 0
    and (@unwalked[index] <= value
      or (index < @points.size and has_point(@points[index], walked, value)))
}

pub spec fn Fronts.has_all(self, other: Fronts) -> Bool {
  @unwalked.size == other.unwalked.size and every index: Int, walked: Int, value: Int {
    if other.has(index, walked, value) { @has(index, walked, value) }
  }
}

spec fn has_point(front: [Point], walked: Int, value: Int) -> Bool {
  any point in front { point.walked <= walked and point.value <= value }
}

pub fn Fronts.new(take values: List<Size>) -> Fronts {
  claim result.unwalked == old values
  claim every index: Int, walked: Int, value: Int {
    result.has(index, walked, value)
      == (0 <= index < result.unwalked.size and walked >= 0 and result.unwalked[index] <= value)
  }

  Fronts { unwalked: values }
}

// Returns the lowest value that takes `walked` seconds of walking at most.
pub inline fn Fronts.at(self, index: Size, walked: Seconds) -> Size {
  claim every value: Int { @has(index, walked, value) == (result <= value) }

  if walked == 0 or index >= @points.size { return @unwalked[index] }
  lowest(@points[index], walked, @unwalked[index])
}

fn lowest(front: [Point], walked: Seconds, unwalked: Size) -> Size {
  count = front.partition_point(point => point.walked <= walked)
  if count == 0 { unwalked } else { min(unwalked, front[count - 1].value) }
}

// Returns what `at` would for each index.
pub fn Fronts.into_values(take self, walked: Seconds) -> List<Size> {
  claim result.size == old @unwalked.size
  claim every index in 0..result.size {
    every value: Int {
      (old self).has(index, walked, value) == (result[index] <= value)
    }
  }

  Fronts { unwalked, points } = take self
  var values = unwalked
  for index, front in points { values[index] = lowest(front, walked, values[index]) }
  values
}

// Whether a value has been bettered, by a lower one or by the same with less walking.
pub inline fn Fronts.beats(self, index: Size, walked: Seconds, value: Size) -> Bool {
  claim result == (@has(index, walked, value - 1) or @has(index, walked - 1, value))

  @at(index, walked) < value or (walked > 0 and @at(index, walked - 1) <= value)
}

// Records a value that's lower than any yet for this much walking.
pub inline fn Fronts.lower(edit self, index: Size, walked: Seconds, value: Size) {
  proved require index < @unwalked.size and not @has(index, walked, value)
  claim @unwalked.size == old @unwalked.size
  claim every i: Int, w: Int, v: Int {
    @has(i, w, v) == ((old self).has(i, w, v) or (i == index and walked <= w and value <= v))
  }

  if walked == 0 {
    @unwalked[index] = value
  } else {
    @points.grow_to(@unwalked.size, [])
    add(edit @points[index], Point { walked, value })
  }
}

// Puts a point in place of those that it beats.
fn add(edit front: List<Point>, point: Point) {
  proved require is_front(front)
    and point.walked > 0
    and not has_point(front, point.walked, point.value)
  claim is_front(front)
  claim every w: Int, v: Int {
    has_point(front, w, v)
      == (has_point(old front, w, v) or (point.walked <= w and point.value <= v))
  }

  first = front.partition_point(it => it.walked < point.walked)
  end = front.partition_point(it => it.value >= point.value)
  front.remove_range(first, end)
  front.insert(first, point)
}
