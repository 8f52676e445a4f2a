// Explains a history of daily peaks as one-time jumps, a cycle and a trend. Capacity plays no part.
// This file has the order in which the explanations are tried, and what overrules each.
part analysis_explanations, analysis_trend, analysis_vetoes

import ./cleanups
import ./history { ByteCount, Peak }
import ./jumps { Jump }
import ./level_peaks
import ./monthly_cycle
import ./outliers
import ./purges
import ./quiet_weeks
import ./regular_cycle
import ./rhythm
import ./series { Point }
import ./stopped_cleanup
import ./trend
import ./uneven_cycle

pub data Cycle { period: Int, swing: F64 }

// In bytes a day.
pub data Growth { rate: F64, slowest: F64, fastest: F64 }

pub data Analysis {
  // How high the peaks reach as of the newest day, even if usage is in a trough then.
  level: Point,
  growth: Growth?,
  cycle: Cycle?,
  jumps: List<Jump>,
  // What the trend was fitted to. The jumps are counted as if they had happened before the first.
  peaks: List<Point>,
}

// A history with its newest day set apart. That day may not have reached its peak, so all it can do
// is raise the level.
data Observed {
  finished: List<Peak>,
  newest: Point,
  ordinary: List<Point>,  // The finished days, apart from those of a quiet week.
  every_day: List<Point>,
  top: ByteCount,  // The most that has been in use on any day.
}

// Two weeks show a weekly cycle's second cleanup. Until then its climb would look like growth.
const days_to_learn = 14
const fewest_days = 5

fn observe(daily_peaks: [Peak]) -> Observed? {
  if daily_peaks.size <= fewest_days { return none }
  finished = daily_peaks[..daily_peaks.size - 1]
  if finished[finished.size - 1].day - finished[0].day < days_to_learn { return none }
  Observed {
    finished,
    newest: as_point(daily_peaks[finished.size]),
    ordinary: quiet_weeks.leave_out(finished.map(as_point)),
    every_day: daily_peaks.map(as_point),
    top: daily_peaks.max_by(peak => peak.bytes)?.bytes else panic("there are peaks"),
  }
}

fn as_point(peak: Peak) -> Point { Point { day: peak.day, bytes: F64(peak.bytes) } }

// Returns none if there's too little history.
pub fn analyze(daily_peaks: [Peak]) -> Analysis? {
  // Rule 3.
  claim if result?.growth is not none {
    not level_peaks.has_level_cycle(daily_peaks[..daily_peaks.size - 1])
  }

  // A history that repeats exactly has no growth, no jump, and no higher peaks than it has had.
  claim if result is some(found) and level_peaks.has_repeated(daily_peaks[..daily_peaks.size - 1]) {
    found.growth is none
      and found.jumps.is_empty()
      and any peak in daily_peaks { found.level.bytes <= F64(peak.bytes) }
  }

  // Peaks that aren't growing are put no higher than usage has been, unless a jump that's listed
  // has come since the last of them.
  claim if result is some(found) and found.growth is none {
    (any peak in daily_peaks { found.level.bytes <= F64(peak.bytes) }) or any jump in found.jumps {
      every peak in found.peaks { peak.day < jump.by_day }
    }
  }

  claim if result is some(found) { found.level.day == daily_peaks[daily_peaks.size - 1].day }

  seen = try observe(daily_peaks)

  // Rule 3 comes first. Usage that has come back to exactly its highest level isn't growing.
  proof level_peaks.repeating_is_level(seen.finished)
  returns = level_peaks.find_returns(seen.finished, 0)
  found = if returns.is_empty() { explain(seen) } else { explain_as_level(seen, returns) }

  // It also has the last word, whatever was found. A history that repeats isn't growth.
  if found.growth is some(growth) {
    period = period_without_growth(seen.ordinary, growth.rate, found.peaks) else return found
    return repeating_cycle(seen, period)
  }

  // Nor has it had a jump, or peaks that are higher than usage has been.
  if found.jumps.is_empty() and found.level.bytes <= F64(seen.top) { return found }
  period =
    period_without_jumps(seen.finished, found.jumps) else return without_false_rises(found, seen)
  repeating_cycle(seen, period)
}

// Takes the first explanation that stands. The first three each say why usage may be near an old
// peak, so coming near one doesn't overrule their growth, as it does the fourth's.
fn explain(seen: Observed) -> Analysis {
  claim result.level.day == seen.newest.day

  // 1. Growth between purges, once the next is overdue.
  falls = purges.judge(seen.ordinary, seen.newest)
  if falls is some(:over(purged)) and growth_between_purges(seen, purged) is some(found) {
    return found
  }

  // 2. Growth since a cleanup stopped, unless the last falls have level peaks.
  if falls is not some(:level(_)) and growth_since_cleanup(seen) is some(found) { return found }

  // 3. One regular cycle that fits every day. If its peaks aren't growing, but aren't plainly level
  // either, rising troughs overrule it.
  if fit_cycle(seen.ordinary) is some(parts) {
    fitted = estimate(parts, seen)
    if fitted.growth is not none or parts.has_level_peaks() { return fitted }
    return growth_of_uneven_peaks(seen, fitted) else fitted
  }

  // 4. Any cycle, jumps and trend, found one after another. Three vetoes overrule its growth, and
  // rising troughs overrule either outcome.
  pieced = estimate(take_apart(seen), seen)
  found = if ApparentGrowth.of(pieced, seen) is some(growth) {
    near_returns(seen, growth)
      else level_between_falls(seen, falls)
      else wavering_returns(seen, growth)
      else pieced
  } else {
    pieced
  }

  growth_of_uneven_peaks(seen, found) else found
}

// The same for usage that has made these `returns` to exactly its highest level. Only explanations
// 3 and 4 can stand, and only if they find no growth.
fn explain_as_level(seen: Observed, returns: [level_peaks.Return]) -> Analysis {
  claim result.level.day == seen.newest.day
  claim result.growth is none

  if fit_cycle(seen.ordinary) is some(parts) {
    fitted = estimate(parts, seen)
    if fitted.growth is none { return fitted }
  }

  // Near returns may show more of the cycle's peaks than the exact ones do.
  pieced = estimate(take_apart(seen), seen)
  growth = ApparentGrowth.of(pieced, seen) else return pieced
  near_returns(seen, growth) else returning_cycle(seen, returns)
}
