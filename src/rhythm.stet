// Finds a cycle that keeps to a short, fixed schedule, such as a weekly cleanup, whatever its
// shape. Knowing the shape lets a jump be measured even on the day of a cleanup, or across missing
// days.
import ./outliers
import ./series { Point }

const longest_period = 14

// `heights` has an item for each day of the period, and says how much higher usage usually is then
// than on the others. `steepest_fall` is the most that it usually falls in one day, and `drift` is
// how much it gains each day besides.
pub type Rhythm { heights: List<F64>, steepest_fall: F64, pub readonly drift: F64 }

pub fn Rhythm.period(self) -> Int { @heights.size }

pub fn Rhythm.swing(self) -> F64 { @heights[@peak_phase()] - @heights[@trough_phase()] }

fn Rhythm.peak_phase(self) -> Int {
  @heights.find_max_by(height => height) else panic("a period has days")
}

fn Rhythm.trough_phase(self) -> Int {
  @heights.find_min_by(height => height) else panic("a period has days")
}

fn Rhythm.height_on(self, day: Int) -> F64 { @heights[day.floor_mod(@period())] }

pub fn Rhythm.remove_from(self, points: [Point]) -> List<Point> {
  points.map(point => Point { ..point, bytes: point.bytes - @height_on(point.day) })
}

pub fn Rhythm.add_to(self, points: [Point]) -> List<Point> {
  points.map(point => Point { ..point, bytes: point.bytes + @height_on(point.day) })
}

// The highest usage around each day on which a peak was due. A cycle is left out if that day has no
// readings, since the days around it would understate the peak. The trend is fitted afterward, so
// unlike a fitted cycle's peaks, these don't allow for it.
pub fn Rhythm.peaks(self, points: [Point]) -> List<Point> {
  (period, phase) = (@period(), @peak_phase())
  points
    .filter(point => point.day.floor_mod(period) == phase)
    .map(due => series.peak_around(points, due.day, period))
}

// Where usage would be on `day`, if it kept to the rhythm after `from`.
pub fn Rhythm.project(self, from: Point, day: Int) -> Point {
  gain = @height_on(day) - @height_on(from.day) + @drift * F64(day - from.day)
  Point { day, bytes: from.bytes + gain }
}

// How much usage usually changes from the day before.
pub fn Rhythm.change_on(self, day: Int) -> F64 { @height_on(day) - @height_on(day - 1) + @drift }

pub fn Rhythm.is_cleanup(self, change: F64) -> Bool { -change > @steepest_fall / 2.0 }

// A cleanup also takes away what was added on its own day, which the days beside it suggest.
pub fn Rhythm.freed_on(self, day: Int) -> F64 {
  if not @is_cleanup(@change_on(day)) { return 0.0 }
  max(min(@change_on(day - 1), @change_on(day + 1)), 0.0) - @change_on(day)
}

// The rhythm that's left if the cleanups stop.
pub fn Rhythm.without_cleanups(self) -> Rhythm {
  of_changes(List.filled_by(@period(), day => @change_on(day) + @freed_on(day)))
}

// Whether the last four weeks have kept to it, apart from a few days. They have to show two of its
// cleanups, and none that was missed, or a fortnightly one could pass for weekly.
pub fn Rhythm.was_kept(self, points: [Point]) -> Bool {
  if @swing() <= @steepest_fall / 2.0 { return false }  // Usage only fell, and never refilled.

  changes = daily_changes(points.last_items(28 + 1))
  strays = changes.count((day, change) => (change - @change_on(day)).abs() > @steepest_fall / 4.0)
  due = changes.filter((day, _) => @is_cleanup(@change_on(day)))
  strays <= outliers.most_strays and due.size >= 2 and due.all((_, change) => @is_cleanup(change))
}

pub fn find(points: [Point]) -> Rhythm? {
  changes = daily_changes(points)
  with_period(try find_period(changes), changes, points)
}

// Two spikes can make a multiple of the period fit best, so it's looked for again without them.
pub fn find_despite_spikes(points: [Point]) -> Rhythm? {
  rough = try find(points)
  spikes = spike_days(points, rough)
  if spikes.is_empty() { return rough }
  find(points.filter(point => not spikes.has(point.day))) else rough
}

// The days of the spikes that keep no schedule. In a short cycle, they stand out only from its
// rhythm. There's no limit to how many, since they aren't a test of whether a cycle fits.
pub fn spike_days(points: [Point], schedule: Rhythm?) -> List<Int> {
  rest = schedule?.remove_from(points) else copy points
  outliers.smooth(rest, (schedule?.swing() else 0.0) / 2.0).spikes().map(spike => spike.day)
}

// Tries only the period of a week, so it needs less history than `find` does.
pub fn weekly(points: [Point]) -> Rhythm? {
  rhythm = try with_period(7, daily_changes(points), points)
  if rhythm.was_kept(points) { rhythm } else { none }
}

// Going by each day's change, and not its level, keeps a trend or a jump from hiding the period.
fn daily_changes(points: [Point]) -> Map<Int, F64> {
  var changes = Map<Int, F64>()
  for i in 1..points.size {
    if points[i].day == points[i - 1].day + 1 {
      changes[points[i].day] = points[i].bytes - points[i - 1].bytes
    }
  }

  changes
}

fn with_period(period: Size, changes: Map<Int, F64>, points: [Point]) -> Rhythm? {
  var by_phase = List.filled(period, List<F64>())
  for day, change in changes { by_phase[day.floor_mod(period)].push(change) }
  if by_phase.any(seen => seen.is_empty()) { return none }

  rhythm = of_changes(by_phase.map(seen => series.median(seen)))

  // Usage that rises on a schedule and never falls is growth, and not a cycle.
  falls = rhythm.steepest_fall > rhythm.swing() / 10.0
  if falls and rhythm.swing() > series.negligible_change(points) { rhythm } else { none }
}

// `usual` has the change on each day of the period.
fn of_changes(usual: [F64]) -> Rhythm {
  drift = usual.sum() / F64(usual.size)
  Rhythm {
    heights: List.filled_by(usual.size, phase => usual[..phase + 1].sum(change => change - drift)),
    steepest_fall: -(usual.min_by(change => change) else panic("a period has days")),
    drift,
  }
}

// Returns the period at which the changes match far better than they do from one day to the next.
fn find_period(changes: Map<Int, F64>) -> Int? {
  baseline = try mismatch(changes, 1)
  var candidates = List<(Int, F64)>()
  for period in 2..=longest_period {
    if mismatch(changes, period) is some(score) { candidates.push((period, score)) }
  }

  // A short history matches by chance more easily.
  (_, best) = try candidates.min_by(((_, score)) => score)
  if best * (if changes.size >= 28 { 3.0 } else { 6.0 }) >= baseline { return none }

  // Multiples of the period match too, so take the shortest that's about as good as the best.
  good_enough = max(1.5 * best, best + (baseline - best) / 10.0)
  (period, _) = try candidates.first_where(((_, score)) => score <= good_enough)
  period
}

// The mean difference between changes that are `lag` days apart, leaving out the few largest, which
// a jump may have caused. It's none if there are too few to compare.
fn mismatch(changes: Map<Int, F64>, lag: Int) -> F64? {
  differences = changes.filter_map((day, change) => (change - try changes.get(day - lag)).abs())
  if differences.size < max(5, lag * 3 / 4) { return none }
  kept = differences.size - min(4, differences.size / 6)
  differences.sorted_by(difference => difference)[..kept].sum() / F64(kept)
}
