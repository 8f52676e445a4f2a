// Rule 3's vetoes. Each shows that growth or a jump that was found is only a level cycle.
// src/analysis.stet says which explanations each one overrules.
part of analysis

// The peaks haven't grown by `climb` if usage has twice come back to within a tenth of `climb` of
// its highest. Coming near it after a purge shows no such thing, since the peaks had to grow to get
// there.
fn near_returns(days: [Peak], climb: F64, known_jumps: [Jump]) -> List<level_peaks.Return>? {
  near = level_peaks.find_returns(days, series.rounded(climb / 10.0))
  if near.size < 2 { return none }

  (first_day, last_day) = (near[0].from.day, near[near.size - 1].to.day)
  between = known_jumps.filter(jump => first_day < jump.by_day and jump.after_day < last_day)
  purged = -between.sum(jump => jump.bytes)
  if purged > climb / 10.0 { none } else { near }
}

// When a threshold sets a cleanup off, its peaks differ by when they happen to be read. So peaks
// are level if all are within a fiftieth of the swing, unless the last third of them are all above
// the first third, and `climb` is about as small as that rise.
fn wavering_returns(days: [Peak], swing: F64, climb: F64) -> List<level_peaks.Return> {
  band = swing / 50.0
  returns = level_peaks.find_returns(days, series.rounded(band))
  if returns.size < 4 { return [] }

  // A long wait for one of them may be growth after a purge.
  waits = returns.map(back => back.to.day - back.from.day).sorted()
  if waits[waits.size - 1] > 3 * waits[waits.size / 2] { return [] }

  heights = series.map_pairs(returns, (back, next) => {
    series.highest(days.filter(peak => back.to.day <= peak.day < next.to.day).map(as_point))
  })

  third = heights.size / 3
  has_risen = heights.last_items(third).all(late => heights[..third].all(early => late > early))
  if has_risen and climb <= 2.0 * band { [] } else { returns }
}

fn returning_cycle(points: [Point], returns: [level_peaks.Return]) -> Analysis {
  latest = returns[returns.size - 1]
  peaks = [as_point(returns[0].from)] + returns.map(each_return => as_point(each_return.to))
  level_cycle(points, latest.to.day - latest.from.day, peaks)
}

fn level_cycle(points: [Point], period: Int, peaks: [Point]) -> Analysis {
  top = series.highest(points)
  Analysis {
    level: Point { day: points[points.size - 1].day, bytes: top },
    growth: none,
    cycle: Cycle { period, swing: top - series.lowest(points) },
    jumps: [],
    peaks,
  }
}

// A peak that wasn't seen can pass for a purge, and the next one for growth. This finds a period,
// seen three times, in which no day has ever moved by a quarter of what that growth would add, or
// by a hundredth of the swing.
fn period_without_growth(points: [Point], rate: F64, fitted: [Point]) -> Int? {
  days_grown = fitted[fitted.size - 1].day - fitted[0].day
  swing = series.highest(points) - series.lowest(points)
  for period in 2..=(points[points.size - 1].day - points[0].day + 1) / 3 {
    tolerance = (rate * F64(min(period, days_grown)) / 4.0).clamp(swing / 100.0, swing / 10.0)
    if series.repeats(points, period, tolerance) {
      // Growth that's smaller still is real if it stands clear of the noise.
      return if shifted_cycle.find_climbing(points) is none { period } else { none }
    }
  }

  none
}

// How far two cycles may differ, and still show that none of these jumps happened. It's well under
// the steepest day's change too, or any smooth series would seem to repeat from day to day.
fn noise_beside(suspects: [Jump], days: [Peak]) -> Size {
  smallest = suspects.map(jump => series.rounded(jump.bytes).abs()).min() else return 0
  steepest = series.map_pairs(days, (a, b) => (b.bytes - a.bytes).abs()).max() else return 0
  min(smallest, steepest) / 4
}

// Days that are missing show nothing, so each suspect's own days have to have been seen in another
// cycle as well.
fn period_despite_gaps(days: [Peak], tolerance: Size, suspects: [Jump]) -> Int? {
  span = days[days.size - 1].day - days[0].day + 1
  if span == days.size { return none }

  widest = try suspects.map(jump => jump.by_day - jump.after_day).max()
  usage = Map.of(days, peak => (Int(peak.day), peak.bytes))
  for period in widest + 1..=span / 2 {
    repeats = days.all(
      peak => (peak.bytes - (usage.get(peak.day - period) else return true)).abs() <= tolerance
    )
    if repeats and suspects.all(jump => is_seen_again(jump, usage, period)) { return period }
  }

  none
}

fn is_seen_again(jump: Jump, usage: Map<Int, ByteCount>, period: Int) -> Bool {
  [-2 * period, -period, period, 2 * period].any(
    offset => usage.has(jump.after_day + offset) and usage.has(jump.by_day + offset)
  )
}

fn repeating_cycle(days: [Peak], period: Int, top: ByteCount) -> Analysis {
  points = days.map(as_point)
  (first_day, today) = (days[0].day, days[days.size - 1].day)
  end = first_day + (today - first_day) / period * period
  finished = points.filter(point => point.day < end)
  Analysis {
    level: Point { day: today, bytes: F64(top) },
    growth: none,
    cycle: Cycle { period, swing: F64(top) - series.lowest(points) },
    jumps: [],
    peaks: finished
      .group_by(point => (point.day - first_day) / period)
      .map((_, cycle) => cycle.max_by(point => point.bytes) else panic("a group has days")),
  }
}

// A cycle that's early or late makes a usual move on an unusual day, which is no jump either. And
// peaks that aren't growing can be above `top` only by a jump that's too recent to have shown in
// them.
fn without_false_rises(found: Analysis, days: [Peak], top: ByteCount) -> Analysis {
  period = found.cycle?.period else 1
  one_time =
    found.jumps.filter(jump => found.cycle is none or not is_usual_move(jump, days, period))
  recent = one_time.filter(jump => found.peaks.all(peak => peak.day < jump.by_day))
  rise = recent.sum(jump => jump.bytes)
  ceiling = if recent.is_empty() { F64(top) } else { F64(top) + max(rise, 0.0) }
  Analysis {
    ..found,
    level: found.level.at_most(ceiling),
    jumps: one_time,
    peaks: found.peaks.map(peak => peak.at_most(ceiling)),
  }
}

// Whether usage has taken the same course before, through the jump and the cycle after it.
fn is_usual_move(jump: Jump, days: [Peak], period: Int) -> Bool {
  course = days.filter(peak => jump.after_day <= peak.day <= jump.by_day + period)
  size = series.rounded(jump.bytes).abs()
  earlier = days.filter(peak => peak.day <= jump.after_day)
  sets_record = course.any(peak => earlier.all(before => peak.bytes > before.bytes + size / 20))
  if sets_record { return false }

  usage = Map.of(earlier, peak => (Int(peak.day), peak.bytes))
  earlier.any(start => course.all(peak => {
    before = usage.get(start.day + peak.day - jump.after_day) else return false
    (peak.bytes - before).abs() <= size / 4
  }))
}
