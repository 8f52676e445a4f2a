// Judges usage that climbs steadily and has fallen twice or more. Readings can't tell purges from a
// cycle's cleanups, so it waits to see whether the next fall comes when it's due.
import ./jumps { Jump, Separated }
import ./outliers
import ./series { Point }
import ./stopped_cleanup
import ./trend

const fewest_days_apart = 7

// Counted from the day that the next fall was due until today.
const days_until_overdue = 4

// The last few falls have `level` peaks that usage hasn't passed, or else the falls are `over`.
pub type Verdict = level(List<Point>) | over(Separated)

// Returns none for any other usage, and while it's too soon to tell.
pub fn judge(finished: [Point], newest: Point) -> Verdict? {
  smoothed = outliers.smooth(finished)
  if smoothed.has_too_many_strays() { return none }

  points = smoothed.points
  purged = try jumps.separate_falls(points)
  falls = purged.jumps
  spans = series.map_pairs(falls, (a, b) => b.by_day - a.after_day)
  if spans.all(days => days <= fewest_days_apart) { return none }

  // Earlier peaks may be from before a purge that moved the whole cycle.
  latest = falls.last_items(3)
  band = -latest.sorted_by(fall => fall.bytes)[0].bytes / 10.0

  // Until its day is finished, a low reading shows neither that the next has come nor that it
  // hasn't.
  rate = series.median(series.map_pairs(purged.points, series.slope))
  last = points[points.size - 1]
  expected = last.bytes + rate * F64(newest.day - last.day)
  today = if newest.bytes >= expected - band { newest.day } else { last.day + 1 }
  is_overdue = today >= next_due(falls, points) + days_until_overdue

  // Three peaks have a trend of their own while the falls go on, and a short cycle that has stopped
  // has its own rule.
  if falls.size > 2 {
    if not is_overdue or stopped_cleanup.may_have_run(finished) { return none }
    if stopped_cleanup.find_overflow(finished) is not none { return none }
  }

  // Without the growth, missing days don't add to the noise.
  noise = series.roughness(purged.points.map(point => point.raised(-rate * F64(point.day))))
  if not is_steady(purged, noise) { return none }

  peaks = latest.map(fall => peak_before(fall, points))
  since = points.filter(point => point.day >= falls[falls.size - 1].by_day)
  if series.highest(peaks) - series.lowest(peaks) <= band {
    beyond = max(series.highest(since), newest.bytes) - series.highest(peaks)
    if beyond <= min(3.0 * noise, band / 2.0) { return :level(peaks) }

    // Waiting for just half of `band` leaves room for noise.
    if beyond <= band / 2.0 { return none }
  }

  if not is_overdue { return none }
  :over(if were_cleanups(falls) { Separated { points: since } } else { purged })
}

// Whether usage keeps to a line before, between and after the falls. Its rate may change at each.
fn is_steady(purged: Separated, noise: F64) -> Bool {
  second_largest = -purged.jumps.sorted_by(fall => fall.bytes)[1].bytes
  tolerance = (5.0 * noise).clamp(second_largest / 10.0, second_largest / 4.0)
  purged.points
    .chunks_by(point => purged.jumps.count(fall => point.day >= fall.by_day))
    .all(stretch => {
      line = trend.fit(stretch)
      stretch.all(point => (point.bytes - line.bytes_on(point.day)).abs() <= tolerance)
    })
}

fn peak_before(fall: Jump, points: [Point]) -> Point {
  points.first_where(point => point.day == fall.after_day) else panic("a fall starts at a point")
}

// If days are missing around the falls, these three give the most that the readings allow.
fn began_by(fall: Jump, points: [Point]) -> Int {
  points.first_where(point => point.day > fall.after_day)?.day else panic("a fall ends at a point")
}

fn longest_wait(falls: [Jump], points: [Point]) -> Int {
  series.map_pairs(falls, (a, b) => began_by(b, points) - a.after_day - 1).max()
    else panic("there are two falls")
}

fn next_due(falls: [Jump], points: [Point]) -> Int {
  began_by(falls[falls.size - 1], points) + longest_wait(falls, points)
}

// Three or more falls weren't one-time if their waits may have differed no more than months do.
fn were_cleanups(falls: [Jump]) -> Bool {
  at_least = series.map_pairs(falls, (a, b) => b.after_day + 1 - a.by_day)
  at_most = series.map_pairs(falls, (a, b) => b.by_day - a.after_day - 1)
  falls.size > 2 and at_least.all(long => at_most.all(short => long - short <= 3))
}
