// Recognizes a cycle that follows the calendar and has had no jump. A short month can leave less
// time to fill, so its peak is raised to where it would have been in a 31-day month.
import ./jumps
import ./months { Course, Schedule }
import ./outliers
import ./series { Point }
import ./trend

pub const period = 30

// `days` are without strays, and `scatter` is their mean distance from the fit. `rate` is how fast
// the cycle as a whole climbs, and is none unless it clearly does.
pub data Found { swing: F64, days: List<Point>, peaks: List<Point>, rate: F64?, scatter: F64 }

// Returns none unless the cycle and a steady trend explain the whole series. It takes four cycles
// to tell a trend from the months' lengths, and five monthly peaks span that many. With two or
// three, only a level cycle is recognized.
pub fn find(points: [Point]) -> Found? {
  require points.size > 0

  cycles = (points[points.size - 1].day - points[0].day) / period
  if cycles < 2 { return none }
  course: Course = if cycles < 4 { :level } else { :straight }
  outliers.search_past_strays(points, days => explain(days, course))
}

fn explain(points: [Point], course: Course) -> Found? {
  for schedule in months.likely(points, course) {
    model = fit(schedule, course, points) else continue
    if confirm(points, model) is some(found) { return found }
  }

  none
}

fn confirm(points: [Point], model: Model) -> Found? {
  fitted = points.filter_map(point => Point { ..point, bytes: try model.bytes_on(point.day) })
  if fitted.size < points.size or not series.falls(fitted, model.sure_swing) { return none }

  // Allow for noise, and for growth that comes a month at a time, which February puts out of line
  // by up to three days' worth.
  rates = model.lines.map((_, line) => line.rate)
  tolerance = max(5.0 * series.roughness(points), 3.0 * series.median(rates))
    .clamp(model.sure_swing / 50.0, model.sure_swing / 10.0)
  rest = List.filled_by(points.size, i => points[i].raised(-fitted[i].bytes))
  noise = try as_noise(rest, model.schedule, tolerance)

  peaks = model.peaks(noise)
  if peaks.is_empty() { return none }
  Found {
    swing: model.swing(),
    days: List.filled_by(points.size, i => fitted[i].raised(noise[i].bytes)),
    peaks,
    rate: trend.clear_rate(rates, noise),
    scatter: series.scatter(noise),
  }
}

// If `rest` is only noise within `tolerance` and a few strays, returns it without the strays.
fn as_noise(rest: [Point], schedule: Schedule, tolerance: F64) -> List<Point>? {
  smoothed = outliers.smooth(rest, tolerance)
  noise = smoothed.points
  if smoothed.has_too_many_strays() or noise.any(point => point.bytes.abs() > tolerance) {
    return none
  }

  if not jumps.separate(noise, jumps.Options { smallest: tolerance }).jumps.is_empty() {
    return none
  }

  // Some phases are seen in only a few months. Unless a phase's usual days outnumber its strays two
  // to one, its line may follow the strays.
  for stray in smoothed.strays {
    alike = rest.count(point => schedule.is_same_phase(point.day, stray.day))
    strays = smoothed.strays.count(other => schedule.is_same_phase(other.day, stray.day))
    if 3 * strays > alike { return none }
  }

  noise
}

// Each phase has its own line, since peaks may climb while troughs stay level. `sure_swing` leaves
// out the phases that were seldom seen, where one stray would pass for a cycle.
data Model { schedule: Schedule, middle_day: Int, lines: Map<Int, Line>, sure_swing: F64 }

// `bytes` is its height on the model's middle day.
data Line { bytes: F64, rate: F64 }

fn Line.after(self, days: Int) -> F64 { @bytes + @rate * F64(days) }

fn Line.toward(self, other: Line, share: F64) -> Line {
  Line {
    bytes: @bytes + share * (other.bytes - @bytes),
    rate: @rate + share * (other.rate - @rate),
  }
}

fn mean(lines: [Line]) -> Line {
  count = F64(lines.size)
  Line { bytes: lines.sum(line => line.bytes) / count, rate: lines.sum(line => line.rate) / count }
}

fn fit(take schedule: Schedule, course: Course, points: [Point]) -> Model? {
  middle_day = points[points.size / 2].day
  by_phase = schedule.by_phase(points)
  var lines = Map<Int, Line>()
  for phase, alike in by_phase {
    if course is :level and alike.size >= 2 {
      lines[phase] = Line { bytes: series.median(alike.map(point => point.bytes)), rate: 0.0 }
    } else if alike.size >= 4 {
      line = trend.fit(alike)
      lines[phase] = Line { bytes: line.bytes_on(middle_day), rate: line.rate }
    }
  }

  sure = lines.values()
  (bottom, top) = (try sure.min_by(line => line.bytes), try sure.max_by(line => line.bytes))
  sure_swing = top.bytes - bottom.bytes
  if sure_swing <= series.negligible_change(points) { return none }

  // A phase that only long months have is seen too seldom for a slope of its own. It keeps its
  // place between the lower half of the cycle and the upper, or beyond them.
  halfway = bottom.bytes + sure_swing / 2.0
  low = mean(sure.filter(line => line.bytes < halfway))
  high = mean(sure.filter(line => line.bytes >= halfway))
  for phase, alike in by_phase {
    if lines.has(phase) { continue }
    shares = alike.filter_map(point => {
      (from, to) = (low.after(point.day - middle_day), high.after(point.day - middle_day))
      if to - from > sure_swing / 100.0 { (point.bytes - from) / (to - from) } else { none }
    })

    if not shares.is_empty() { lines[phase] = low.toward(high, series.median(shares)) }
  }

  Model { schedule, middle_day, lines, sure_swing }
}

fn Model.line_for(self, day: Int) -> Line? {
  phase = try @schedule.phase(day)
  before = try @lines.get(series.rounded(phase.floor()))
  before.toward(try @lines.get(series.rounded(phase.ceil())), phase - phase.floor())
}

fn Model.bytes_on(self, day: Int) -> F64? { (try @line_for(day)).after(day - @middle_day) }

fn Model.swing(self) -> F64 {
  heights = @lines.map((_, line) => Point { day: @middle_day, bytes: line.bytes })
  series.highest(heights) - series.lowest(heights)
}

// Each month's peak, if that day has readings. A month that has lost the highest phase peaks up to
// three days from where it would have been. These are raised to a 31-day month's, so unlike
// `series.peak_around`'s they come from the model.
fn Model.peaks(self, noise: [Point]) -> List<Point> {
  (peak_phase, top) = @lines.map((phase, line) => (phase, line)).max_by(((_, line)) => line.bytes)
    else panic("there are lines")
  @schedule.months.filter_map(month => {
    due = month.first_day + series.rounded(@schedule.age(month, peak_phase))
    around = List.filled_by(7, i => due - 3 + i).filter_map(day => (day, try @line_for(day)?.bytes))
    (day, _) = try around.max_by(((_, height)) => height)
    off_line = try noise.first_where(point => point.day == day)?.bytes
    Point { day, bytes: (top.after(day - @middle_day) + off_line).round() }
  })
}
