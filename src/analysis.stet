// Explains a history of daily peaks as one-time jumps, a cycle and a trend. Capacity plays no part.
import ./cleanups
import ./history { ByteCount, Peak }
import ./jumps { Jump }
import ./level_peaks
import ./monthly_cycle
import ./outliers
import ./purges
import ./quiet_weeks
import ./rhythm
import ./series { Point }
import ./shifted_cycle
import ./stopped_cleanup
import ./trend
import ./uneven_cycle

pub data Cycle { period: Int, swing: F64 }

// In bytes a day.
pub data Growth { rate: F64, slowest: F64, fastest: F64 }

pub data Analysis {
  // How high the peaks reach as of the newest day, even if usage is in a trough then.
  level: Point,
  growth: Growth?,
  cycle: Cycle?,
  jumps: List<Jump>,
  // What the trend was fitted to. The jumps are counted as if they had happened before the first.
  peaks: List<Point>,
}

// Two weeks show a weekly cycle's second cleanup. Until then its climb would look like growth.
const days_to_learn = 14
const fewest_days = 5

// Returns none if there's too little history.
pub fn analyze(daily_peaks: [Peak]) -> Analysis? {
  // Rule 3.
  claim if result?.growth is not none {
    not level_peaks.has_level_cycle(daily_peaks[..daily_peaks.size - 1])
  }

  // A history that repeats exactly has no growth, no jump, and no higher peaks than it has had.
  claim if result is some(found) and level_peaks.has_repeated(daily_peaks[..daily_peaks.size - 1]) {
    found.growth is none
      and found.jumps.is_empty()
      and any peak in daily_peaks { found.level.bytes <= F64(peak.bytes) }
  }

  // Peaks that aren't growing are put no higher than usage has been, unless a jump that's listed
  // has come since the last of them.
  claim if result is some(found) and found.growth is none {
    (any peak in daily_peaks { found.level.bytes <= F64(peak.bytes) }) or any jump in found.jumps {
      every peak in found.peaks { peak.day < jump.by_day }
    }
  }

  claim if result is some(found) { found.level.day == daily_peaks[daily_peaks.size - 1].day }

  if daily_peaks.size <= fewest_days { return none }

  // The newest day may not have reached its peak, so all it can do is raise the level.
  finished = daily_peaks[..daily_peaks.size - 1]
  if finished[finished.size - 1].day - finished[0].day < days_to_learn { return none }

  proof level_peaks.repeating_is_level(finished)
  ordinary = quiet_weeks.leave_out(finished.map(as_point))
  found = explain(daily_peaks, ordinary)
  top = daily_peaks.max_by(peak => peak.bytes)?.bytes else panic("there are peaks")
  if found.growth is some(growth) {
    period = period_without_growth(ordinary, growth.rate, found.peaks) else return found
    return repeating_cycle(daily_peaks, period, top)
  }

  // A cycle's own steep days can pass for a jump, which would lift its peaks to a height that they
  // have never had. But nothing was one-time if it also happened a cycle earlier or later.
  if found.jumps.is_empty() and found.level.bytes <= F64(top) { return found }
  tolerance = noise_beside(found.jumps, finished)
  by_count =
    level_peaks.find_period(finished, tolerance).map(count => finished[count].day - finished[0].day)
  period = (by_count else period_despite_gaps(finished, tolerance, found.jumps))
    else return without_false_rises(found, finished, top)
  repeating_cycle(daily_peaks, period, top)
}

// A cycle that's early or late makes a usual move on an unusual day, which is no jump either. And
// peaks that aren't growing can be above `top` only by a jump that's too recent to have shown in
// them.
fn without_false_rises(found: Analysis, days: [Peak], top: ByteCount) -> Analysis {
  period = found.cycle?.period else 1
  one_time =
    found.jumps.filter(jump => found.cycle is none or not is_usual_move(jump, days, period))
  recent = one_time.filter(jump => found.peaks.all(peak => peak.day < jump.by_day))
  rise = recent.sum(jump => jump.bytes)
  ceiling = if recent.is_empty() { F64(top) } else { F64(top) + max(rise, 0.0) }
  Analysis {
    ..found,
    level: found.level.at_most(ceiling),
    jumps: one_time,
    peaks: found.peaks.map(peak => peak.at_most(ceiling)),
  }
}

// Whether usage has taken the same course before, through the jump and the cycle after it.
fn is_usual_move(jump: Jump, days: [Peak], period: Int) -> Bool {
  course = days.filter(peak => jump.after_day <= peak.day <= jump.by_day + period)
  size = series.rounded(jump.bytes).abs()
  earlier = days.filter(peak => peak.day <= jump.after_day)
  sets_record = course.any(peak => earlier.all(before => peak.bytes > before.bytes + size / 20))
  if sets_record { return false }

  usage = Map.of(earlier, peak => (Int(peak.day), peak.bytes))
  earlier.any(start => course.all(peak => {
    before = usage.get(start.day + peak.day - jump.after_day) else return false
    (peak.bytes - before).abs() <= size / 4
  }))
}

// `ordinary` has the finished days, apart from those of a quiet week.
fn explain(daily_peaks: [Peak], ordinary: [Point]) -> Analysis {
  require daily_peaks.size > fewest_days
  claim result.level.day == daily_peaks[daily_peaks.size - 1].day
  claim if result.growth is not none {
    not level_peaks.has_level_cycle(daily_peaks[..daily_peaks.size - 1])
  }

  points = daily_peaks.map(as_point)
  (finished, newest) = (daily_peaks[..points.size - 1], points[points.size - 1])

  // Purges, a stopped cleanup and a fitted cycle each explain why usage may be near an old
  // peak, so their growth stands unless it has come back to exactly its highest level.
  has_returned = not level_peaks.find_returns(finished, 0).is_empty()
  falls = purges.judge(ordinary, newest)
  if falls is some(:over(separated)) and not has_returned {
    context = trend.Context { jump_days: separated.jumps.map(jump => jump.by_day) }
    purged = fit_trend(without_cycle(separated), context, ordinary, newest)
    if purged.growth is not none { return purged }
  }

  may_be_level = has_returned or falls is some(:level(_))
  if not may_be_level and stopped_cleanup.find_overflow(ordinary) is some(overflow) {
    parts = Parts { ..without_rhythm(overflow.points), cycle_rate: overflow.usual_rate }
    overflowing = estimate(parts, ordinary, newest)
    if overflowing.growth is not none { return overflowing }
  }

  if fit_cycle(ordinary) is some(parts) {
    fitted = estimate(parts, ordinary, newest)

    // Such a fit may show that the peaks differ only by a jump or by the months' lengths.
    if fitted.growth is none and not parts.has_level_peaks() {
      return allow_for_uneven_peaks(fitted, daily_peaks)
    }

    if fitted.growth is none or not has_returned { return fitted }
  }

  allow_for_uneven_peaks(explain_by_parts(daily_peaks, ordinary, falls), daily_peaks)
}

// For usage that no one fit explains. Its growth stands unless its peaks look level.
fn explain_by_parts(daily_peaks: [Peak], ordinary: [Point], falls: purges.Verdict?) -> Analysis {
  require daily_peaks.size > fewest_days
  claim result.level.day == daily_peaks[daily_peaks.size - 1].day
  claim if result.growth is not none {
    not level_peaks.has_level_cycle(daily_peaks[..daily_peaks.size - 1])
  }

  points = daily_peaks.map(as_point)
  (finished, newest) = (daily_peaks[..points.size - 1], points[points.size - 1])
  has_quiet_week = ordinary.size < finished.size
  estimated = estimate(take_apart(ordinary, has_quiet_week), ordinary, newest)
  growth = estimated.growth else return estimated
  climb = growth.rate * F64(newest.day - estimated.peaks[0].day)

  // A spike is no peak for usage to come back to.
  spikes = spike_days(ordinary, rhythm.find(ordinary))
  usual = finished.filter(peak => not spikes.has(peak.day))
  returns = near_returns(usual, climb, estimated.jumps) else level_peaks.find_returns(finished, 0)
  if not returns.is_empty() { return returning_cycle(points, returns) }
  if falls is some(:level(peaks)) {
    return level_cycle(points, peaks[peaks.size - 1].day - peaks[peaks.size - 2].day, peaks)
  }

  swing = estimated.cycle?.swing else return estimated
  wavering = wavering_returns(usual, swing, climb)
  if wavering.is_empty() { estimated } else { returning_cycle(points, wavering) }
}

// Uneven peaks can pass for level ones, for jumps or for a longer cycle. Troughs that climb
// steadily overrule all of those.
fn allow_for_uneven_peaks(found: Analysis, daily_peaks: [Peak]) -> Analysis {
  finished = daily_peaks[..daily_peaks.size - 1]
  if found.is_plain_growth() or not level_peaks.find_returns(finished, 0).is_empty() {
    return found
  }

  (points, newest) = (finished.map(as_point), as_point(daily_peaks[finished.size]))
  uneven = uneven_cycle.find(points) else return found

  // The troughs say nothing of a jump that has come since the last of them.
  recent = found.jumps.filter(jump => jump.after_day >= uneven.last_trough_day)
  if found.growth is some(growth) {
    agrees = found.cycle?.period == uneven.period
      and recent.size == found.jumps.size
      and growth.rate >= uneven.line.rate
    if agrees or not uneven.only_uneven { return found }
  }

  cycle = Cycle { period: uneven.period, swing: uneven.swing }
  parts = Parts { days: uneven.days, jumps: recent, cycle, peaks: uneven.peaks }
  line = trend.Line { ..uneven.line, end: uneven.line.end.raised(recent.sum(jump => jump.bytes)) }
  along(line, line.rate, parts, points, newest)
}

// It has no jump, and no cycle or else even peaks, so there's nothing for its troughs to settle.
fn Analysis.is_plain_growth(self) -> Bool {
  if @growth is none or not @jumps.is_empty() { return false }
  swing = @cycle?.swing else return true
  @peaks.size > 4 and trend.fit(@peaks).scatter <= swing / 200.0
}

fn as_point(peak: Peak) -> Point { Point { day: peak.day, bytes: F64(peak.bytes) } }

// The days of the spikes that keep no schedule. In a short cycle, they stand out only from its
// rhythm.
fn spike_days(points: [Point], schedule: rhythm.Rhythm?) -> List<Int> {
  rest = schedule?.remove_from(points) else copy points
  smoothed = outliers.smooth(rest, (schedule?.swing() else 0.0) / 2.0)
  List
    .filled_by(rest.size, i => rest[i].raised(-smoothed[i].bytes))
    .filter(excess => excess.bytes > 0.0)
    .map(excess => excess.day)
}

// Two spikes can make a multiple of the period fit best, so it's looked for again without them.
fn find_rhythm(points: [Point]) -> rhythm.Rhythm? {
  rough = try rhythm.find(points)
  spikes = spike_days(points, rough)
  if spikes.is_empty() { return rough }
  rhythm.find(points.filter(point => not spikes.has(point.day))) else rough
}

// The peaks haven't grown by `climb` if usage has twice come back to within a tenth of `climb` of
// its highest. Coming near it after a purge shows no such thing, since the peaks had to grow to get
// there.
fn near_returns(days: [Peak], climb: F64, known_jumps: [Jump]) -> List<level_peaks.Return>? {
  near = level_peaks.find_returns(days, series.rounded(climb / 10.0))
  if near.size < 2 { return none }

  (first_day, last_day) = (near[0].from.day, near[near.size - 1].to.day)
  between = known_jumps.filter(jump => first_day < jump.by_day and jump.after_day < last_day)
  purged = -between.sum(jump => jump.bytes)
  if purged > climb / 10.0 { none } else { near }
}

// When a threshold sets a cleanup off, its peaks differ by when they happen to be read. So peaks
// are level if all are within a fiftieth of the swing, unless the last third of them are all above
// the first third, and `climb` is about as small as that rise.
fn wavering_returns(days: [Peak], swing: F64, climb: F64) -> List<level_peaks.Return> {
  band = swing / 50.0
  returns = level_peaks.find_returns(days, series.rounded(band))
  if returns.size < 4 { return [] }

  // A long wait for one of them may be growth after a purge.
  waits = returns.map(back => back.to.day - back.from.day).sorted()
  if waits[waits.size - 1] > 3 * waits[waits.size / 2] { return [] }

  heights = series.map_pairs(returns, (back, next) => {
    series.highest(days.filter(peak => back.to.day <= peak.day < next.to.day).map(as_point))
  })

  third = heights.size / 3
  has_risen = heights.last_items(third).all(late => heights[..third].all(early => late > early))
  if has_risen and climb <= 2.0 * band { [] } else { returns }
}

fn returning_cycle(points: [Point], returns: [level_peaks.Return]) -> Analysis {
  latest = returns[returns.size - 1]
  peaks = [as_point(returns[0].from)] + returns.map(each_return => as_point(each_return.to))
  level_cycle(points, latest.to.day - latest.from.day, peaks)
}

fn level_cycle(points: [Point], period: Int, peaks: [Point]) -> Analysis {
  top = series.highest(points)
  Analysis {
    level: Point { day: points[points.size - 1].day, bytes: top },
    growth: none,
    cycle: Cycle { period, swing: top - series.lowest(points) },
    jumps: [],
    peaks,
  }
}

// A peak that wasn't seen can pass for a purge, and the next one for growth. This finds a period,
// seen three times, in which no day has ever moved by a quarter of what that growth would add, or
// by a hundredth of the swing.
fn period_without_growth(points: [Point], rate: F64, fitted: [Point]) -> Int? {
  days_grown = fitted[fitted.size - 1].day - fitted[0].day
  swing = series.highest(points) - series.lowest(points)
  for period in 2..=(points[points.size - 1].day - points[0].day + 1) / 3 {
    tolerance = (rate * F64(min(period, days_grown)) / 4.0).clamp(swing / 100.0, swing / 10.0)
    if series.repeats(points, period, tolerance) {
      // Growth that's smaller still is real if it stands clear of the noise.
      return if shifted_cycle.find_climbing(points) is none { period } else { none }
    }
  }

  none
}

// How far two cycles may differ, and still show that none of these jumps happened. It's well under
// the steepest day's change too, or any smooth series would seem to repeat from day to day.
fn noise_beside(suspects: [Jump], days: [Peak]) -> Size {
  smallest = suspects.map(jump => series.rounded(jump.bytes).abs()).min() else return 0
  steepest = series.map_pairs(days, (a, b) => (b.bytes - a.bytes).abs()).max() else return 0
  min(smallest, steepest) / 4
}

// Days that are missing show nothing, so each suspect's own days have to have been seen in another
// cycle as well.
fn period_despite_gaps(days: [Peak], tolerance: Size, suspects: [Jump]) -> Int? {
  span = days[days.size - 1].day - days[0].day + 1
  if span == days.size { return none }

  widest = try suspects.map(jump => jump.by_day - jump.after_day).max()
  usage = Map.of(days, peak => (Int(peak.day), peak.bytes))
  for period in widest + 1..=span / 2 {
    repeats = days.all(
      peak => (peak.bytes - (usage.get(peak.day - period) else return true)).abs() <= tolerance
    )
    if repeats and suspects.all(jump => is_seen_again(jump, usage, period)) { return period }
  }

  none
}

fn is_seen_again(jump: Jump, usage: Map<Int, ByteCount>, period: Int) -> Bool {
  [-2 * period, -period, period, 2 * period].any(
    offset => usage.has(jump.after_day + offset) and usage.has(jump.by_day + offset)
  )
}

fn repeating_cycle(days: [Peak], period: Int, top: ByteCount) -> Analysis {
  points = days.map(as_point)
  (first_day, today) = (days[0].day, days[days.size - 1].day)
  end = first_day + (today - first_day) / period * period
  finished = points.filter(point => point.day < end)
  Analysis {
    level: Point { day: today, bytes: F64(top) },
    growth: none,
    cycle: Cycle { period, swing: F64(top) - series.lowest(points) },
    jumps: [],
    peaks: finished
      .group_by(point => (point.day - first_day) / period)
      .map((_, cycle) => cycle.max_by(point => point.bytes) else panic("a group has days")),
  }
}

fn estimate(take parts: Parts, finished: [Point], newest: Point) -> Analysis {
  parts.follow_cleanups()

  // A jump that looked like one of the cycle's own moves shows up as a step between its peaks.
  swing = parts.cycle?.swing
  smallest = (swing else 0.0) / 10.0
  among_peaks = jumps.separate(
    parts.peaks,
    if swing is none { jumps.Options {} } else { jumps.Options { smallest, most_steps: 1 } },
  )

  context = trend.Context {
    swing,
    jump_days: (parts.jumps + among_peaks.jumps).map(jump => jump.by_day),
    longest_pause: among_peaks.longest_pause,
    surge_size: among_peaks.surge_size,
    cycle_rate: parts.cycle_rate,
    cycle_scatter: parts.cycle_scatter,
  }

  parts.jumps = jumps.combine(parts.jumps, among_peaks.jumps, smallest)
  parts.peaks = among_peaks.points
  fit_trend(parts, context, finished, newest)
}

fn fit_trend(parts: Parts, context: trend.Context, finished: [Point], newest: Point) -> Analysis {
  line = trend.current_line(parts.peaks, context)
  rate = if line.rules_out(0.0, context) { line.rate } else { 0.0 }
  along(line, rate, parts, finished, newest)
}

fn along(line: trend.Line, rate: F64, parts: Parts, finished: [Point], newest: Point) -> Analysis {
  // The level is never put below what usage has reached in the last cycle.
  cycle_start = finished[finished.size - 1].day - (parts.cycle?.period else 1)
  reached = max(newest.bytes, series.highest(parts.days.filter(point => point.day > cycle_start)))
  fitted = line.end.bytes + rate * F64(newest.day - line.end.day)
  Analysis {
    level: Point { day: newest.day, bytes: max(fitted, reached) },
    growth: if rate > 0.0 {
      Growth { rate, slowest: line.slowest, fastest: line.fastest }
    } else {
      none
    },
    cycle: parts.cycle,
    jumps: parts.jumps,
    peaks: parts.peaks.last_items(line.peak_count),
  }
}

// `days` is the series without its `jumps`. If there's no cycle, every day is one of the `peaks`.
data Parts {
  days: List<Point>,
  jumps: List<Jump>,
  cycle: Cycle?,
  peaks: List<Point>,
  cycle_rate: F64? = none,
  cycle_scatter: F64 = 0.0,
}

fn Parts.has_level_peaks(self) -> Bool {
  @cycle is some(cycle) and uneven_cycle.are_level(@peaks, cycle.swing)
}

fn fit_cycle(points: [Point]) -> Parts? {
  if shifted_cycle.find(points) is some(shifted) { return parts_of(shifted) }

  monthly = try monthly_cycle.find(points)
  Parts {
    days: monthly.days,
    jumps: [],
    cycle: Cycle { period: monthly_cycle.period, swing: monthly.swing },
    peaks: monthly.peaks,
    cycle_rate: monthly.rate,
    cycle_scatter: monthly.scatter,
  }
}

fn parts_of(regular: shifted_cycle.Found) -> Parts {
  Parts {
    days: regular.days,
    jumps: if regular.jump is some(jump) { [jump] } else { [] },
    cycle: Cycle { period: regular.period, swing: regular.swing },
    peaks: regular.peaks,
    cycle_rate: regular.rate,
  }
}

// Two rises of one size may belong to a cycle, so they stay until cycles have been looked for.
const among_days = jumps.Options { recurring_rises: 2 }

fn without_rhythm(points: [Point]) -> Parts {
  without_cycle(jumps.separate(outliers.smooth(points), among_days))
}

fn without_cycle(separated: jumps.Separated) -> Parts {
  Parts { days: separated.points, jumps: separated.jumps, cycle: none, peaks: separated.points }
}

fn take_apart(points: [Point], has_quiet_week: Bool) -> Parts {
  if shifted_cycle.find_climbing(points) is some(climbing) { return parts_of(climbing) }

  // A quiet week shows that there's a weekly rhythm, but may leave too few days to find it in.
  schedule = (find_rhythm(points) else if has_quiet_week { rhythm.weekly(points) } else { none })
    else return without_rhythm(points)
  if stopped_cleanup.points_since(schedule, points) is some(since) { return without_rhythm(since) }

  cycle = Cycle { period: schedule.period(), swing: schedule.swing() }
  rest = jumps.separate(
    outliers.smooth(schedule.remove_from(points), cycle.swing / 2.0),
    jumps.Options { ..among_days, smallest: cycle.swing / 10.0 },
  )

  days = schedule.add_to(rest.points)
  Parts { days, jumps: rest.jumps, cycle, peaks: schedule.peaks(days) }
}

// Narrows the peaks to those of the longest cycle, since weekly peaks may themselves rise and fall
// each month. Every round leaves fewer of them.
fn Parts.follow_cleanups(edit self) {
  loop {
    inner_swing = @cycle?.swing
    found = cleanups.find(@peaks, inner_swing) else return
    match found {
      :ended(since) => @peaks = since
      :ongoing(pattern) => {
        @peaks = pattern.peaks
        @cycle = Cycle { period: pattern.period, swing: max(pattern.swing, inner_swing else 0.0) }
      }
    }
  }
}
