// Explains a history of daily peaks as one-time jumps, a cycle and a trend. Capacity plays no part.
part analysis_explanations, analysis_trend, analysis_vetoes

import ./cleanups
import ./history { ByteCount, Peak }
import ./jumps { Jump }
import ./level_peaks
import ./monthly_cycle
import ./outliers
import ./purges
import ./quiet_weeks
import ./rhythm
import ./series { Point }
import ./shifted_cycle
import ./stopped_cleanup
import ./trend
import ./uneven_cycle

pub data Cycle { period: Int, swing: F64 }

// In bytes a day.
pub data Growth { rate: F64, slowest: F64, fastest: F64 }

pub data Analysis {
  // How high the peaks reach as of the newest day, even if usage is in a trough then.
  level: Point,
  growth: Growth?,
  cycle: Cycle?,
  jumps: List<Jump>,
  // What the trend was fitted to. The jumps are counted as if they had happened before the first.
  peaks: List<Point>,
}

// Two weeks show a weekly cycle's second cleanup. Until then its climb would look like growth.
const days_to_learn = 14
const fewest_days = 5

// Returns none if there's too little history.
pub fn analyze(daily_peaks: [Peak]) -> Analysis? {
  // Rule 3.
  claim if result?.growth is not none {
    not level_peaks.has_level_cycle(daily_peaks[..daily_peaks.size - 1])
  }

  // A history that repeats exactly has no growth, no jump, and no higher peaks than it has had.
  claim if result is some(found) and level_peaks.has_repeated(daily_peaks[..daily_peaks.size - 1]) {
    found.growth is none
      and found.jumps.is_empty()
      and any peak in daily_peaks { found.level.bytes <= F64(peak.bytes) }
  }

  // Peaks that aren't growing are put no higher than usage has been, unless a jump that's listed
  // has come since the last of them.
  claim if result is some(found) and found.growth is none {
    (any peak in daily_peaks { found.level.bytes <= F64(peak.bytes) }) or any jump in found.jumps {
      every peak in found.peaks { peak.day < jump.by_day }
    }
  }

  claim if result is some(found) { found.level.day == daily_peaks[daily_peaks.size - 1].day }

  if daily_peaks.size <= fewest_days { return none }

  // The newest day may not have reached its peak, so all it can do is raise the level.
  finished = daily_peaks[..daily_peaks.size - 1]
  if finished[finished.size - 1].day - finished[0].day < days_to_learn { return none }

  proof level_peaks.repeating_is_level(finished)
  ordinary = quiet_weeks.leave_out(finished.map(as_point))
  found = explain(daily_peaks, ordinary)
  top = daily_peaks.max_by(peak => peak.bytes)?.bytes else panic("there are peaks")
  if found.growth is some(growth) {
    period = period_without_growth(ordinary, growth.rate, found.peaks) else return found
    return repeating_cycle(daily_peaks, period, top)
  }

  // A cycle's own steep days can pass for a jump, which would lift its peaks to a height that they
  // have never had. But nothing was one-time if it also happened a cycle earlier or later.
  if found.jumps.is_empty() and found.level.bytes <= F64(top) { return found }
  tolerance = noise_beside(found.jumps, finished)
  by_count =
    level_peaks.find_period(finished, tolerance).map(count => finished[count].day - finished[0].day)
  period = (by_count else period_despite_gaps(finished, tolerance, found.jumps))
    else return without_false_rises(found, finished, top)
  repeating_cycle(daily_peaks, period, top)
}

// `ordinary` has the finished days, apart from those of a quiet week.
fn explain(daily_peaks: [Peak], ordinary: [Point]) -> Analysis {
  require daily_peaks.size > fewest_days
  claim result.level.day == daily_peaks[daily_peaks.size - 1].day
  claim if result.growth is not none {
    not level_peaks.has_level_cycle(daily_peaks[..daily_peaks.size - 1])
  }

  points = daily_peaks.map(as_point)
  (finished, newest) = (daily_peaks[..points.size - 1], points[points.size - 1])

  // Purges, a stopped cleanup and a fitted cycle each explain why usage may be near an old
  // peak, so their growth stands unless it has come back to exactly its highest level.
  has_returned = not level_peaks.find_returns(finished, 0).is_empty()
  falls = purges.judge(ordinary, newest)
  if falls is some(:over(separated)) and not has_returned {
    context = trend.Context { jump_days: separated.jumps.map(jump => jump.by_day) }
    purged = fit_trend(without_cycle(separated), context, ordinary, newest)
    if purged.growth is not none { return purged }
  }

  may_be_level = has_returned or falls is some(:level(_))
  if not may_be_level and stopped_cleanup.find_overflow(ordinary) is some(overflow) {
    parts = Parts { ..without_rhythm(overflow.points), cycle_rate: overflow.usual_rate }
    overflowing = estimate(parts, ordinary, newest)
    if overflowing.growth is not none { return overflowing }
  }

  if fit_cycle(ordinary) is some(parts) {
    fitted = estimate(parts, ordinary, newest)

    // Such a fit may show that the peaks differ only by a jump or by the months' lengths.
    if fitted.growth is none and not parts.has_level_peaks() {
      return allow_for_uneven_peaks(fitted, daily_peaks)
    }

    if fitted.growth is none or not has_returned { return fitted }
  }

  allow_for_uneven_peaks(explain_by_parts(daily_peaks, ordinary, falls), daily_peaks)
}

// For usage that no one fit explains. Its growth stands unless its peaks look level.
fn explain_by_parts(daily_peaks: [Peak], ordinary: [Point], falls: purges.Verdict?) -> Analysis {
  require daily_peaks.size > fewest_days
  claim result.level.day == daily_peaks[daily_peaks.size - 1].day
  claim if result.growth is not none {
    not level_peaks.has_level_cycle(daily_peaks[..daily_peaks.size - 1])
  }

  points = daily_peaks.map(as_point)
  (finished, newest) = (daily_peaks[..points.size - 1], points[points.size - 1])
  has_quiet_week = ordinary.size < finished.size
  estimated = estimate(take_apart(ordinary, has_quiet_week), ordinary, newest)
  growth = estimated.growth else return estimated
  climb = growth.rate * F64(newest.day - estimated.peaks[0].day)

  // A spike is no peak for usage to come back to.
  spikes = rhythm.spike_days(ordinary, rhythm.find(ordinary))
  usual = finished.filter(peak => not spikes.has(peak.day))
  returns = near_returns(usual, climb, estimated.jumps) else level_peaks.find_returns(finished, 0)
  if not returns.is_empty() { return returning_cycle(points, returns) }
  if falls is some(:level(peaks)) {
    return level_cycle(points, peaks[peaks.size - 1].day - peaks[peaks.size - 2].day, peaks)
  }

  swing = estimated.cycle?.swing else return estimated
  wavering = wavering_returns(usual, swing, climb)
  if wavering.is_empty() { estimated } else { returning_cycle(points, wavering) }
}

// Uneven peaks can pass for level ones, for jumps or for a longer cycle. Troughs that climb
// steadily overrule all of those.
fn allow_for_uneven_peaks(found: Analysis, daily_peaks: [Peak]) -> Analysis {
  finished = daily_peaks[..daily_peaks.size - 1]
  if found.is_plain_growth() or not level_peaks.find_returns(finished, 0).is_empty() {
    return found
  }

  (points, newest) = (finished.map(as_point), as_point(daily_peaks[finished.size]))
  uneven = uneven_cycle.find(points) else return found

  // The troughs say nothing of a jump that has come since the last of them.
  recent = found.jumps.filter(jump => jump.after_day >= uneven.last_trough_day)
  if found.growth is some(growth) {
    agrees = found.cycle?.period == uneven.period
      and recent.size == found.jumps.size
      and growth.rate >= uneven.line.rate
    if agrees or not uneven.only_uneven { return found }
  }

  cycle = Cycle { period: uneven.period, swing: uneven.swing }
  parts = Parts { days: uneven.days, jumps: recent, cycle, peaks: uneven.peaks }
  line = trend.Line { ..uneven.line, end: uneven.line.end.raised(recent.sum(jump => jump.bytes)) }
  along(line, line.rate, parts, points, newest)
}

// It has no jump, and no cycle or else even peaks, so there's nothing for its troughs to settle.
fn Analysis.is_plain_growth(self) -> Bool {
  if @growth is none or not @jumps.is_empty() { return false }
  swing = @cycle?.swing else return true
  @peaks.size > 4 and trend.fit(@peaks).scatter <= swing / 200.0
}

fn as_point(peak: Peak) -> Point { Point { day: peak.day, bytes: F64(peak.bytes) } }
