// Finds a cycle that keeps to a short, fixed schedule, such as a weekly cleanup, whatever its
// shape. Knowing the shape lets a jump be measured even on the day of a cleanup, or across missing
// days.
import ./jumps
import ./series { Point }

const longest_period = 14

// `heights` has an item for each day of the period, and says how much higher usage usually is then
// than on the others. `steepest_fall` is the most that it usually falls in one day, and `drift` is
// how much it gains each day besides.
pub type Rhythm { heights: List<F64>, steepest_fall: F64, drift: F64 }

pub fn Rhythm.period(self) -> Int { @heights.size }

pub fn Rhythm.swing(self) -> F64 { @heights[@peak_phase()] - @heights[@trough_phase()] }

fn Rhythm.peak_phase(self) -> Int {
  @heights.find_max_by(height => height) else panic("a period has days")
}

fn Rhythm.trough_phase(self) -> Int {
  @heights.find_min_by(height => height) else panic("a period has days")
}

fn Rhythm.height_on(self, day: Int) -> F64 { @heights[day.floor_mod(@period())] }

pub fn Rhythm.remove_from(self, points: [Point]) -> List<Point> {
  points.map(point => Point { ..point, bytes: point.bytes - @height_on(point.day) })
}

pub fn Rhythm.add_to(self, points: [Point]) -> List<Point> {
  points.map(point => Point { ..point, bytes: point.bytes + @height_on(point.day) })
}

// The highest usage around each day on which a peak was due. A cycle is left out if that day has no
// readings, since the days around it would understate the peak.
pub fn Rhythm.peaks(self, points: [Point]) -> List<Point> {
  (period, phase) = (@period(), @peak_phase())
  points.filter(point => point.day.floor_mod(period) == phase).map(due => {
    around = points.filter(point => -period < 2 * (point.day - due.day) <= period)
    Point { day: due.day, bytes: series.highest(around) }
  })
}

// If the cleanup has stopped running, returns the points since it last ran.
pub fn Rhythm.points_since_end(self, points: [Point]) -> List<Point>? {
  cleaned = series.map_pairs(points, (a, b) => @was_cleaned_between(a, b))
  since = points[(cleaned.find_last_where(was_cleaned => was_cleaned) else -1) + 1..]

  // A cleanup may be two days late. A jump on its day can hide it, so then wait for the next one.
  grace = if jumps.separate(since).jumps.is_empty() { 2 } else { @period() + 2 }
  if since[since.size - 1].day - since[0].day >= @period() + grace { copy since } else { none }
}

// A cleanup that was due while the agent was silent has run, unless most of what it usually frees
// is still in use.
fn Rhythm.was_cleaned_between(self, from: Point, to: Point) -> Bool {
  if from.bytes - to.bytes > @steepest_fall / 2.0 { return true }
  if to.day == from.day + 1 { return false }

  usual = List.filled_by(
    to.day - from.day,
    i => @height_on(from.day + i + 1) - @height_on(from.day + i) + @drift,
  )
  freed = -usual.filter(change => -change > @steepest_fall / 2.0).sum()
  freed > 0.0 and to.bytes - from.bytes - usual.sum() < 0.75 * freed
}

pub fn find(points: [Point]) -> Rhythm? {
  // Going by each day's change, and not its level, keeps a trend or a jump from hiding the period.
  var changes = Map<Int, F64>()
  for i in 1..points.size {
    if points[i].day == points[i - 1].day + 1 {
      changes[points[i].day] = points[i].bytes - points[i - 1].bytes
    }
  }

  period = try find_period(changes)
  var by_phase = List.filled(period, List<F64>())
  for day, change in changes { by_phase[day.floor_mod(period)].push(change) }
  if by_phase.any(seen => seen.is_empty()) { return none }

  usual = by_phase.map(seen => series.median(seen))
  drift = usual.sum() / F64(period)
  rhythm = Rhythm {
    heights: List.filled_by(period, phase => usual[..phase + 1].sum(change => change - drift)),
    steepest_fall: -(usual.min_by(change => change) else panic("a period has days")),
    drift,
  }

  // Usage that rises on a schedule and never falls is growth, and not a cycle.
  falls = rhythm.steepest_fall > rhythm.swing() / 10.0
  if falls and rhythm.swing() > series.negligible_change(points) { rhythm } else { none }
}

// Returns the period at which the changes match far better than they do from one day to the next.
fn find_period(changes: Map<Int, F64>) -> Int? {
  baseline = try mismatch(changes, 1)
  var candidates = List<(Int, F64)>()
  for period in 2..=longest_period {
    if mismatch(changes, period) is some(score) { candidates.push((period, score)) }
  }

  // A short history matches by chance more easily.
  (_, best) = try candidates.min_by(((_, score)) => score)
  if best * (if changes.size >= 28 { 3.0 } else { 6.0 }) >= baseline { return none }

  // Multiples of the period match too, so take the shortest that's about as good as the best.
  good_enough = max(1.5 * best, best + (baseline - best) / 10.0)
  (period, _) = try candidates.first_where(((_, score)) => score <= good_enough)
  period
}

// The mean difference between changes that are `lag` days apart, leaving out the few largest, which
// a jump may have caused. It's none if there are too few to compare.
fn mismatch(changes: Map<Int, F64>, lag: Int) -> F64? {
  differences = changes.filter_map((day, change) => (change - try changes.get(day - lag)).abs())
  if differences.size < max(5, lag * 3 / 4) { return none }
  kept = differences.size - min(4, differences.size / 6)
  differences.sorted_by(difference => difference)[..kept].sum() / F64(kept)
}
