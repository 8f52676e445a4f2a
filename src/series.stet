// The values that the statistics work on. A series is a list of points in order of day, with at
// most one for each day.

pub data Point { day: Int, bytes: F64 }

pub fn Point.raised(self, bytes: F64) -> Point { Point { day: @day, bytes: @bytes + bytes } }

pub fn Point.at_most(self, bytes: F64) -> Point {
  if @bytes <= bytes { self } else { Point { day: @day, bytes } }
}

// In bytes a day.
pub fn slope(from: Point, to: Point) -> F64 { (to.bytes - from.bytes) / F64(to.day - from.day) }

pub fn highest(points: [Point]) -> F64 {
  points.max_by(point => point.bytes)?.bytes else panic("there are no points")
}

pub fn lowest(points: [Point]) -> F64 {
  points.min_by(point => point.bytes)?.bytes else panic("there are no points")
}

// The highest usage within half a `period` of the day on which a peak was `due`, allowing for a
// trend of `rate`.
pub fn peak_around(points: [Point], due: Int, period: Int, rate: F64 = 0.0) -> Point {
  var around = points.filter(point => -period < 2 * (point.day - due) <= period)
  for edit point in around { point.bytes += rate * F64(due - point.day) }
  Point { day: due, bytes: highest(around) }
}

// A change of under a thousandth of the usage is never taken for a jump, a cycle or a trend.
pub fn negligible_change(points: [Point]) -> F64 { max(highest(points), -lowest(points)) / 1000.0 }

// The size of the noise. Steady climbs and rare falls don't add to it.
pub fn roughness(points: [Point]) -> F64 {
  changes = map_pairs(points, (a, b) => b.bytes - a.bytes)
  median(map_pairs(changes, (a, b) => (b - a).abs()))
}

// The mean size of `noise`, which is what a fit has left unexplained.
pub fn scatter(noise: [Point]) -> F64 { noise.sum(point => point.bytes.abs()) / F64(noise.size) }

// Whether usage ever falls by a tenth of `swing`. If it rises on a schedule and never falls, that's
// growth, and not a cycle.
pub fn falls(points: [Point], swing: F64) -> Bool {
  var highest_yet = -F64.infinity()
  for point in points {
    highest_yet = max(highest_yet, point.bytes)
    if highest_yet - point.bytes > swing / 10.0 { return true }
  }

  false
}

// Whether all points that are whole periods apart are within `tolerance` of each other. A point
// with no such partner shows nothing, so half have to have one, and so does one of the highest
// three.
pub fn repeats(points: [Point], period: Int, tolerance: F64) -> Bool {
  top = points.max_by(point => point.bytes) else return false
  at_top = points.filter(point => (point.day - top.day) % period == 0)
  if top.bytes - lowest(at_top) > tolerance { return false }

  phases = points.group_by(point => point.day.floor_mod(period))
  2 * phases.size <= points.size
    and points
      .sorted_by(point => point.bytes)
      .last_items(3)
      .any(high => points.count(point => (point.day - high.day) % period == 0) >= 2)
    and phases.all((_, alike) => highest(alike) - lowest(alike) <= tolerance)
}

// Of two middle values, this picks the one nearer to zero. Their mean would be half an outlier when
// there are only two values.
pub fn median(take values: List<F64>) -> F64 {
  require values.size > 0

  values.sort_by(value => value)
  (low, high) = (values[(values.size - 1) / 2], values[values.size / 2])
  if low.abs() <= high.abs() { low } else { high }
}

expect median([9.0, 1.0, 2.0]) == 2.0
expect median([-500.0, 1.0]) == 1.0

pub fn rounded(value: F64) -> Int {
  value.round().to_int() else panic("an estimate is out of range")
}

// Applies `f` to each item and the one after it.
pub fn map_pairs<T, R: Owned>(items: [T], f: fn(T, T) -> R) -> List<R> {
  var results = List<R>()
  for i in 1..items.size { results.push(f(items[i - 1], items[i])) }
  results
}
