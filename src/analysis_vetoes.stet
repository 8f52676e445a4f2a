// Rule 3's vetoes. Each shows that growth or a jump that was found is only a level cycle.
// src/analysis.stet says which explanations each one overrules.
part of analysis

// Growth that may be a level cycle's. `climb` is how far it has taken the peaks, and `days` are the
// finished ones without their spikes, since a spike is no peak for usage to come back to.
data ApparentGrowth { climb: F64, swing: F64?, jumps: List<Jump>, days: List<Peak> }

fn ApparentGrowth.of(found: Analysis, seen: Observed) -> ApparentGrowth? {
  rate = try found.growth?.rate
  spikes = rhythm.spike_days(seen.ordinary, rhythm.find(seen.ordinary))
  ApparentGrowth {
    climb: rate * F64(seen.newest.day - found.peaks[0].day),
    swing: found.cycle?.swing,
    jumps: found.jumps,
    days: seen.finished.filter(peak => not spikes.has(peak.day)),
  }
}

// The peaks haven't grown if usage has twice come back to within a tenth of the climb of its
// highest. Coming near it after a purge shows no such thing, since the peaks had to grow to get
// there.
fn near_returns(seen: Observed, growth: ApparentGrowth) -> Analysis? {
  near = level_peaks.find_returns(growth.days, series.rounded(growth.climb / 10.0))
  if near.size < 2 { return none }

  (first_day, last_day) = (near[0].from.day, near[near.size - 1].to.day)
  between = growth.jumps.filter(jump => first_day < jump.by_day and jump.after_day < last_day)
  purged = -between.sum(jump => jump.bytes)
  if purged > growth.climb / 10.0 { none } else { returning_cycle(seen, near) }
}

// The last few falls have level peaks, which usage hasn't passed.
fn level_between_falls(seen: Observed, falls: purges.Verdict?) -> Analysis? {
  some(:level(peaks)) = falls else return none
  level_cycle(seen, peaks[peaks.size - 1].day - peaks[peaks.size - 2].day, peaks)
}

// When a threshold sets a cleanup off, its peaks differ by when they happen to be read. So peaks
// are level if all are within a fiftieth of the swing, unless the last third of them are all above
// the first third, and the climb is about as small as that rise.
fn wavering_returns(seen: Observed, growth: ApparentGrowth) -> Analysis? {
  (days, band) = (growth.days[..], (try growth.swing) / 50.0)
  returns = level_peaks.find_returns(days, series.rounded(band))
  if returns.size < 4 { return none }

  // A long wait for one of them may be growth after a purge.
  waits = returns.map(back => back.to.day - back.from.day).sorted()
  if waits[waits.size - 1] > 3 * waits[waits.size / 2] { return none }

  heights = series.map_pairs(returns, (back, next) => {
    series.highest(days.filter(peak => back.to.day <= peak.day < next.to.day).map(as_point))
  })

  third = heights.size / 3
  has_risen = heights.last_items(third).all(late => heights[..third].all(early => late > early))
  if has_risen and growth.climb <= 2.0 * band { none } else { returning_cycle(seen, returns) }
}

fn returning_cycle(seen: Observed, returns: [level_peaks.Return]) -> Analysis {
  latest = returns[returns.size - 1]
  peaks = [as_point(returns[0].from)] + returns.map(each_return => as_point(each_return.to))
  level_cycle(seen, latest.to.day - latest.from.day, peaks)
}

fn level_cycle(seen: Observed, period: Int, peaks: [Point]) -> Analysis {
  Analysis {
    level: Point { day: seen.newest.day, bytes: F64(seen.top) },
    growth: none,
    cycle: Cycle { period, swing: F64(seen.top) - series.lowest(seen.every_day) },
    jumps: [],
    peaks,
  }
}

// A peak that wasn't seen can pass for a purge, and the next one for growth. This finds a period,
// seen three times, in which no day has ever moved by a quarter of what that growth would add, or
// by a hundredth of the swing.
fn period_without_growth(points: [Point], rate: F64, fitted: [Point]) -> Int? {
  days_grown = fitted[fitted.size - 1].day - fitted[0].day
  swing = series.highest(points) - series.lowest(points)
  for period in 2..=(points[points.size - 1].day - points[0].day + 1) / 3 {
    tolerance = (rate * F64(min(period, days_grown)) / 4.0).clamp(swing / 100.0, swing / 10.0)
    if series.repeats(points, period, tolerance) {
      // Growth that's smaller still is real if it stands clear of the noise.
      return if regular_cycle.find_climbing(points) is none { period } else { none }
    }
  }

  none
}

// A cycle's own steep days can pass for a jump, which would lift its peaks to a height that they
// have never had. But nothing was one-time if it also happened a cycle earlier or later.
fn period_without_jumps(days: [Peak], suspects: [Jump]) -> Int? {
  tolerance = noise_beside(suspects, days)
  if level_peaks.find_period(days.map(peak => peak.bytes), tolerance) is some(count) {
    return days[count].day - days[0].day
  }

  period_despite_gaps(days, tolerance, suspects)
}

// How far two cycles may differ, and still show that none of these jumps happened. It's well under
// the steepest day's change too, or any smooth series would seem to repeat from day to day.
fn noise_beside(suspects: [Jump], days: [Peak]) -> Size {
  smallest = suspects.map(jump => series.rounded(jump.bytes).abs()).min() else return 0
  steepest = series.map_pairs(days, (a, b) => (b.bytes - a.bytes).abs()).max() else return 0
  min(smallest, steepest) / 4
}

// Days that are missing show nothing, so each suspect's own days have to have been seen in another
// cycle as well.
fn period_despite_gaps(days: [Peak], tolerance: Size, suspects: [Jump]) -> Int? {
  span = days[days.size - 1].day - days[0].day + 1
  if span == days.size { return none }

  widest = try suspects.map(jump => jump.by_day - jump.after_day).max()
  usage = Map.of(days, peak => (Int(peak.day), peak.bytes))
  for period in widest + 1..=span / 2 {
    repeats = days.all(
      peak => (peak.bytes - (usage.get(peak.day - period) else return true)).abs() <= tolerance
    )
    if repeats and suspects.all(jump => is_seen_again(jump, usage, period)) { return period }
  }

  none
}

fn is_seen_again(jump: Jump, usage: Map<Int, ByteCount>, period: Int) -> Bool {
  [-2 * period, -period, period, 2 * period].any(
    offset => usage.has(jump.after_day + offset) and usage.has(jump.by_day + offset)
  )
}

fn repeating_cycle(seen: Observed, period: Int) -> Analysis {
  first_day = seen.finished[0].day
  end = first_day + (seen.newest.day - first_day) / period * period
  peaks = seen.every_day
    .filter(point => point.day < end)
    .group_by(point => (point.day - first_day) / period)
    .map((_, cycle) => cycle.max_by(point => point.bytes) else panic("a group has days"))
  level_cycle(seen, period, peaks)
}

// A cycle that's early or late makes a usual move on an unusual day, which is no jump either. And
// peaks that aren't growing can be higher than usage has been only by a jump that's too recent to
// have shown in them.
fn without_false_rises(found: Analysis, seen: Observed) -> Analysis {
  (period, top) = (found.cycle?.period else 1, F64(seen.top))
  one_time = found.jumps.filter(
    jump => found.cycle is none or not is_usual_move(jump, seen.finished, period)
  )
  recent = one_time.filter(jump => found.peaks.all(peak => peak.day < jump.by_day))
  rise = recent.sum(jump => jump.bytes)
  ceiling = if recent.is_empty() { top } else { top + max(rise, 0.0) }
  Analysis {
    ..found,
    level: found.level.at_most(ceiling),
    jumps: one_time,
    peaks: found.peaks.map(peak => peak.at_most(ceiling)),
  }
}

// Whether usage has taken the same course before, through the jump and the cycle after it.
fn is_usual_move(jump: Jump, days: [Peak], period: Int) -> Bool {
  course = days.filter(peak => jump.after_day <= peak.day <= jump.by_day + period)
  size = series.rounded(jump.bytes).abs()
  earlier = days.filter(peak => peak.day <= jump.after_day)
  sets_record = course.any(peak => earlier.all(before => peak.bytes > before.bytes + size / 20))
  if sets_record { return false }

  usage = Map.of(earlier, peak => (Int(peak.day), peak.bytes))
  earlier.any(start => course.all(peak => {
    before = usage.get(start.day + peak.day - jump.after_day) else return false
    (peak.bytes - before).abs() <= size / 4
  }))
}
