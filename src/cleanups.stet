// Finds a cycle from its cleanups, which are falls of about one size with a refill between them.
// This needs no schedule, so it finds monthly and irregular cycles, which src/rhythm.stet doesn't.
import ./series { Point }

// `peaks` has the peak before each cleanup, and `period` is the median of the days between them.
pub data Pattern { peaks: List<Point>, period: Int, swing: F64 }

// A cycle that has `ended` leaves the points since its last cleanup.
pub type Found = ongoing(Pattern) | ended(List<Point>)

// `inner_swing` is given when the points are themselves the peaks of a shorter cycle.
pub fn find(points: [Point], inner_swing: F64? = none) -> Found? {
  require points.size > 0

  smallest = max((inner_swing else 0.0) / 10.0, series.negligible_change(points))
  candidates = List
    .filled_by(points.size, at => summit_at(points, at))
    .filter(summit => summit.prominence > smallest)
  if candidates.size < 2 { return none }

  // The second largest fall sets the scale, since the largest may never be repeated.
  threshold = candidates.sorted_by(summit => -summit.prominence)[1].prominence / 2.0
  summits = candidates.filter(summit => summit.prominence >= threshold)
  swing = series.median(summits.map(summit => summit.prominence))
  cleaned_at = summits.map(summit => summit.cleaned_at(points, threshold))
  gaps = series.map_pairs(cleaned_at, (a, b) => points[b].day - points[a].day).sorted()
  period = gaps[(gaps.size - 1) / 2]
  if inner_swing is none
      and swing <= 4.0 * series.roughness(points)
      and not is_regular(gaps, period) {
    return none
  }

  // Small deletions from a disk that grows far more between them aren't a cycle.
  refill = series.median(
    series.map_pairs(summits, (a, b) => points[b.at].bytes - series.lowest(points[a.at..b.at]))
  )
  if refill > 3.0 * swing { return none }

  // If the climb to the first summit wasn't seen, the real peak may have come before it.
  peaks =
    summits[if summits[0].climb < threshold { 1 } else { 0 }..].map(summit => points[summit.at])

  // The cycle is over once two cleanups have been missed, which is counted in points because a
  // silent agent may not have seen them. It's over sooner if usage has climbed past its peaks, and
  // either a cleanup is late or the climb is twice the usual.
  since = points[cleaned_at[cleaned_at.size - 1]..]
  missed_two =
    series.map_pairs(cleaned_at, (a, b) => b - a).all(count => since.size > 2 * count + 1)
  is_past_peaks = series.highest(since) > series.highest(peaks.last_items(3)) + swing / 10.0
  is_late = since[since.size - 1].day - since[0].day > gaps[gaps.size - 1]
  is_running_away = series.highest(since) - series.lowest(since) > 2.0 * refill
  if missed_two or (is_past_peaks and (is_late or is_running_away)) { return :ended(since) }
  :ongoing(Pattern { peaks, period, swing })
}

// A point, with how far usage climbed to it since it was last higher. Its `prominence` is the
// lesser of that and how far usage then fell before it was as high again.
data Summit { at: Int, climb: F64, prominence: F64 }

fn summit_at(points: [Point], at: Int) -> Summit {
  height = points[at].bytes
  after = points[at + 1..]
  lower_after = after.find_where(point => point.bytes >= height) else after.size
  fall = height - series.lowest(points[at..at + 1 + lower_after])

  // With nothing higher before it, the climb may have begun before the history did.
  higher_at = points[..at].find_last_where(point => point.bytes > height)
  climb = height - series.lowest(points[(higher_at else 0)..at + 1])
  Summit { at, climb, prominence: if higher_at is none { fall } else { min(climb, fall) } }
}

fn Summit.cleaned_at(self, points: [Point], threshold: F64) -> Int {
  height = points[@at].bytes
  @at
    + (points[@at..].find_where(point => height - point.bytes >= threshold)
      else panic("usage falls by a summit's prominence"))
}

fn is_regular(gaps: [Int], period: Int) -> Bool {
  gaps.size >= 3 and 4 * gaps.count(gap => (gap - period).abs() <= period / 7) >= 3 * gaps.size
}
