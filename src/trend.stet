// Fits a line to peaks by the Theil-Sen method. Its slope is the median of the slopes between all
// pairs of peaks, so a few wild ones don't move it.
import sorted
import ./series { Point }

// Rates are in bytes a day. `slowest` and `fastest` are the ends of the rate's confidence interval,
// and `scatter` is the peaks' mean distance from the line.
pub data Line {
  first_day: Int,
  end: Point,
  peak_count: Int,
  rate: F64,
  slowest: F64,
  fastest: F64,
  scatter: F64,
}

pub fn Line.bytes_on(self, day: Int) -> F64 { @end.bytes + @rate * F64(day - @end.day) }

pub fn Line.climb(self) -> F64 { @rate * F64(@end.day - @first_day) }

// With thousands of disks, the usual two standard deviations would raise false alarms every day.
const standard_deviations = 3.0

pub fn fit(peaks: [Point]) -> Line {
  require peaks.size > 0

  var slopes = all_slopes(peaks)
  if slopes.is_empty() { slopes.push(0.0) }  // The line through one peak is level.

  // Sen's interval leaves out this many slopes at each end.
  n = F64(peaks.size)
  kept = standard_deviations * (n * (n - 1.0) * (2.0 * n + 5.0) / 18.0).sqrt()
  left_out = max((F64(slopes.size) - kept) / 2.0, 0.0).to_int() else panic("a count is finite")

  rate = nth_least(edit slopes, (slopes.size - 1) / 2)
  last_day = peaks[peaks.size - 1].day
  levels = peaks.map(peak => peak.bytes + rate * F64(last_day - peak.day))
  level = series.median(levels)
  Line {
    first_day: peaks[0].day,
    end: Point { day: last_day, bytes: level },
    peak_count: peaks.size,
    rate,
    slowest: nth_least(edit slopes, left_out),
    fastest: nth_least(edit slopes, slopes.size - 1 - left_out),
    scatter: levels.sum(other => (other - level).abs()) / n,
  }
}

pub fn all_slopes(points: [Point]) -> List<F64> {
  var slopes = List<F64>()
  for i, from in points {
    for to in points[i + 1..] { slopes.push(series.slope(from, to)) }
  }

  slopes
}

fn nth_least(edit values: List<F64>, n: Int) -> F64 {
  sorted.select_nth(edit values, n, (a, b) => a < b)
  values[n]
}

// How many times the scatter of all its days a cycle has to climb.
const clear_climb = 10.0

// The median of the rates of a cycle's phases, if it takes the cycle well beyond its noise.
pub fn clear_rate(rates: [F64], noise: [Point]) -> F64? {
  rate = series.median(rates)
  climb = rate * F64(noise[noise.size - 1].day - noise[0].day)
  if climb > clear_climb * series.scatter(noise) { rate } else { none }
}

// What else is known of the peaks, which decides how far a line through them can be trusted.
pub data Context {
  swing: F64? = none,           // How far usage falls between the peaks, if they're a cycle's.
  jump_days: List<Int> = [],    // When the jumps that were taken out happened.
  longest_pause: Int = 0,       // The most days between two rises, if usage grows in bursts.
  new_climb_size: Int? = none,  // How many of the last peaks climb as they never did before.
  cycle_rate: F64? = none,      // How fast their whole cycle climbs, if it clearly does.
  cycle_scatter: F64 = 0.0,     // Its days' mean distance from the fit, if that's known.
}

// How many times its scatter a line has to climb. A few peaks easily line up by chance.
table needed_climb(peak_count: Int) -> F64 {
  3      => 1000.0
  4      => 100.0
  5      => 30.0
  6      => 15.0
  7      => 10.0
  8..=15 => 7.0
  else   => 4.0
}

// Returns whether the peaks clearly change at some other rate than `rate`.
pub fn Line.rules_out(self, rate: F64, context: Context) -> Bool {
  climb = (@rate - rate).abs() * F64(@end.day - @first_day)
  if @slowest <= rate <= @fastest or climb <= series.negligible_change([@end]) { return false }

  // However well a few peaks line up, they haven't climbed until they've left the noise behind.
  if rate == 0.0 and climb <= clear_climb * context.cycle_scatter { return false }

  // Peaks that keep up with the rest of their cycle haven't lined up by chance.
  if context.cycle_rate is some(cycle_rate) and rate <= 0.0 and @rate > cycle_rate / 2.0 {
    return true
  }

  // Taking out a jump puts a peak on the line, so that peak is no evidence for it. It also leaves
  // a step as large as the noise, which the climb has to exceed too.
  jump_count = context.jump_days.count(day => @first_day < day <= @end.day)
  witnesses = @peak_count - jump_count
  if witnesses < 2 { return false }
  if witnesses == 2 { return context.swing is some(swing) and climb > swing / 4.0 }
  if context.swing is some(swing) and climb > swing / 10.0 { return true }
  climb > @scatter * (needed_climb(witnesses) + 4.0 * F64(jump_count).sqrt())
}

// Returns the line that the peaks follow now. That's the one through all of them, unless the recent
// ones rule it out, as when growth has begun or ended.
pub fn current_line(peaks: [Point], context: Context) -> Line {
  require peaks.size > 0

  fewest = if context.swing is none { 10 } else { 4 }
  var sizes = List<Int>(), size = peaks.size
  while size > fewest {
    size = max(size / 2, fewest)
    sizes.push(size)
  }

  if context.new_climb_size is some(count) { sizes.push(count) }

  var line = fit(peaks)
  for count in sizes {
    var recent = fit(peaks.last_items(count))
    recent.scatter = max(recent.scatter, series.roughness(peaks) / 2.0)  // It may be calm by luck.
    may_be_a_pause =
      recent.rate < line.rate and recent.end.day - recent.first_day <= 2 * context.longest_pause
    if recent.rules_out(line.rate, context) and not may_be_a_pause { line = recent }
  }

  line
}
