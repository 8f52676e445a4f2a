// Judges usage that climbs steadily and has fallen just twice. Readings can't tell two purges from
// a cycle's first cleanups, so it waits to see whether a third fall comes when it's due.
import ./jumps { Jump, Separated }
import ./outliers
import ./series { Point }
import ./trend

const fewest_days_apart = 7
const days_of_grace = 4

// The falls have `level` peaks that usage hasn't passed, or else have turned out to be `one_time`.
pub type Verdict = level(Point, Point) | one_time(Separated)

// Returns none for any other usage, and while it's too soon to tell.
pub fn judge(finished: [Point], newest: Point) -> Verdict? {
  points = outliers.smooth(finished)
  purged = try jumps.separate_two_falls(points)
  (first, second) = (purged.jumps[0], purged.jumps[1])
  if second.by_day - first.after_day <= fewest_days_apart { return none }
  if finished.count(point => not points.has(point)) > outliers.most_strays { return none }

  // Without the growth, missing days don't add to the noise.
  rate = series.median(series.map_pairs(purged.points, series.slope))
  noise = series.roughness(purged.points.map(point => point.raised(-rate * F64(point.day))))
  if not is_steady(purged.points, first, second, noise) { return none }

  (one, other) = (peak_before(first, points), peak_before(second, points))
  band = max(-first.bytes, -second.bytes) / 10.0
  if (one.bytes - other.bytes).abs() <= band {
    since = points.filter(point => point.day >= second.by_day)
    beyond = max(series.highest(since), newest.bytes) - max(one.bytes, other.bytes)
    if beyond <= min(3.0 * noise, band / 2.0) { return :level(one, other) }

    // Waiting for just half of `band` leaves room for noise.
    if beyond <= band / 2.0 { return none }
  }

  // Until its day is finished, a low reading shows neither that the third has come nor that it
  // hasn't.
  last = points[points.size - 1]
  expected = last.bytes + rate * F64(newest.day - last.day)
  today = if newest.bytes >= expected - band { newest.day } else { last.day + 1 }
  if today < third_due(first, second, points) + days_of_grace { return none }
  :one_time(purged)
}

// Whether usage keeps to a line before, between and after the falls. Its rate may change at each.
fn is_steady(points: [Point], first: Jump, second: Jump, noise: F64) -> Bool {
  smaller = min(-first.bytes, -second.bytes)
  tolerance = (5.0 * noise).clamp(smaller / 10.0, smaller / 4.0)
  points
    .chunks_by(point => (point.day >= first.by_day, point.day >= second.by_day))
    .all(stretch => {
      line = trend.fit(stretch)
      stretch.all(point => (point.bytes - line.bytes_on(point.day)).abs() <= tolerance)
    })
}

fn peak_before(fall: Jump, points: [Point]) -> Point {
  points.first_where(point => point.day == fall.after_day) else panic("a fall starts at a point")
}

// If days are missing around the falls, this is the latest that it can be.
fn third_due(first: Jump, second: Jump, points: [Point]) -> Int {
  seen = points.first_where(point => point.day > second.after_day)?.day
    else panic("a fall ends at a point")
  seen + (seen - first.after_day - 1)
}
