// Recognizes a regular cycle of up to a month, by fitting a line to each of its days. It may have
// been shifted up or down by one jump, or else just be climbing.
import ./jumps { Jump }
import ./outliers
import ./periods { Guess, Period }
import ./series { Point }
import ./trend

// `days` and `peaks` are as if the jump had happened before they began. `rate` is how fast the
// cycle as a whole climbs, and is none unless it clearly does.
pub data Found {
  period: Int,
  swing: F64,
  jump: Jump?,
  days: List<Point>,
  peaks: List<Point>,
  rate: F64?,
}

// Returns none unless the cycle, a steady trend and one jump explain the whole series. Looking for
// the cycle first, as src/cleanups.stet does, takes a purge for a cleanup, so here they're fitted
// together.
pub fn find_shifted(points: [Point]) -> Found? {
  for guess in periods.likely(points) {
    if confirm(points, guess) is some(found) { return found }
  }

  none
}

fn confirm(points: [Point], guess: Guess) -> Found? {
  bytes = try measure_jump(points, guess.period, points[guess.jump_at].day)
  joined = points[..guess.jump_at].map(point => point.raised(bytes)) + points[guess.jump_at..]
  model = try fit(guess.period, joined)
  if not model.is_cycle(points) or bytes.abs() < model.swing / 4.0 { return none }

  rest = points.map(point => point.raised(-model.bytes_on(point.day)))
  (jump, noise) = try as_one_jump(rest, bytes, model.swing / 10.0)
  if not guess.period.fits_on_each_side(points, jump.after_day, jump.by_day) { return none }
  model.found(jump, noise)
}

// Returns none unless a cycle of fixed length, whose peaks clearly climb, explains every day
// without a jump.
pub fn find_climbing(points: [Point]) -> Found? {
  model = try fit(try periods.without_jump(points), points)
  noise = points.map(point => point.raised(-model.bytes_on(point.day)))

  // A day that stands out from the noise may be the start of another trend.
  usual_noise = max(10.0 * series.scatter(noise), series.negligible_change(points))
  tolerance = min(usual_noise, model.swing / 20.0)
  if noise.any(point => point.bytes.abs() > tolerance) { return none }

  peak_rate = model.lines.get(model.peak_phase)?.rate else panic("the peak is one of the phases")
  is_climbing = trend.clear_rate([peak_rate], noise) is not none
  if is_climbing and model.is_cycle(points) { model.found(none, noise) } else { none }
}

fn Model.found(self, jump: Jump?, noise: [Point]) -> Found {
  days = noise.map(point => point.raised(@bytes_on(point.day)))
  Found {
    period: @period.days(),
    swing: @swing,
    jump,
    days,
    peaks: @peaks(days),
    rate: trend.clear_rate(@lines.map((_, line) => line.rate), noise),
  }
}

// Each day of the cycle measures the jump for itself, and the median of those is returned.
fn measure_jump(points: [Point], period: Period, by_day: Int) -> F64? {
  sizes = points.group_by(point => period.phase(point.day)).filter_map((_, alike) => {
    at = alike.partition_point(point => point.day < by_day)
    step_between(alike[..at], alike[at..])
  })

  if sizes.is_empty() { none } else { series.median(sizes) }
}

// The height between two parallel lines, one through each list.
fn step_between(before: [Point], after: [Point]) -> F64? {
  slopes = trend.all_slopes(before) + trend.all_slopes(after)
  if before.is_empty() or after.is_empty() or slopes.is_empty() { return none }
  rate = series.median(slopes)
  series.median(after.map(point => point.bytes - rate * F64(point.day - after[0].day)))
    - series.median(before.map(point => point.bytes - rate * F64(point.day - after[0].day)))
}

// If `rest` only steps from `-bytes` to zero, give or take `tolerance` and a few strays, returns
// that jump and the noise that's left without it.
fn as_one_jump(rest: [Point], bytes: F64, tolerance: F64) -> (Jump, List<Point>)? {
  require bytes.abs() > 2.0 * tolerance  // So no point could be on either side.

  smoothed = outliers.smooth(rest, tolerance)
  if smoothed.has_too_many_strays() { return none }

  points = smoothed.points
  after = (try points.find_where(point => (point.bytes + bytes).abs() > tolerance)) - 1
  by = (try points.find_last_where(point => point.bytes.abs() > tolerance)) + 1
  jump = Jump { after_day: try points.get(after)?.day, by_day: try points.get(by)?.day, bytes }
  noise = points[..after + 1].map(point => point.raised(bytes))
    + points[after + 1..by].map(point => Point { ..point, bytes: 0.0 })
    + points[by..]

  options = jumps.Options { smallest: tolerance }
  if by - after > options.most_steps or not jumps.separate(noise, options).jumps.is_empty() {
    return none
  }

  (jump, noise)
}

// Each phase of the cycle has its own line, since peaks may climb while troughs stay level.
data Model { period: Period, lines: Map<Int, trend.Line>, peak_phase: Int, swing: F64 }

fn fit(period: Period, days: [Point]) -> Model? {
  var lines = Map<Int, trend.Line>()
  for phase, alike in days.group_by(point => period.phase(point.day)) {
    if alike.size < 2 { return none }
    lines[phase] = trend.fit(alike)
  }

  heights = lines.map((phase, line) => (phase, line.bytes_on(days[days.size / 2].day)))
  (peak_phase, highest) = try heights.max_by(((_, height)) => height)
  (_, lowest) = try heights.min_by(((_, height)) => height)
  Model { period, lines, peak_phase, swing: highest - lowest }
}

fn Model.line_for(self, day: Int) -> trend.Line {
  @lines.get(@period.phase(day)) else panic("each day that was fitted has a line")
}

fn Model.bytes_on(self, day: Int) -> F64 { @line_for(day).bytes_on(day) }

fn Model.is_cycle(self, points: [Point]) -> Bool {
  @swing > series.negligible_change(points)
    and series.falls(points.map(point => Point { ..point, bytes: @bytes_on(point.day) }), @swing)
}

// The highest usage around each day on which a peak was due, allowing for its line's trend.
fn Model.peaks(self, days: [Point]) -> List<Point> {
  days
    .filter(point => @period.phase(point.day) == @peak_phase)
    .map(due => series.peak_around(days, due.day, @period.fewest_days(), @line_for(due.day).rate))
}
