// A plain test for a cycle with level peaks, on usage as it was measured. It has the last word on
// growth, so that rule 3 doesn't depend on the statistics.
import ./history { ByteCount, Peak }

spec fn is_highest(days: [Peak], at: Int) -> Bool {
  0 <= at < days.size and every day in days { day.bytes <= days[at].bytes }
}

// Usage is at its highest at positions `a` and `b`, and lower in between. And the cycle accounts
// for the whole history: neither end of it goes more than twice as long without such a peak.
spec fn is_level_cycle(days: [Peak], a: Int, b: Int) -> Bool {
  a + 1 < b
    and is_highest(days, a)
    and is_highest(days, b)
    and (every i in a + 1..b { days[i].bytes < days[a].bytes })
    and (any i in 0..days.size { i <= 2 * (b - a) and days[i].bytes == days[a].bytes })
    and (any i in 0..days.size {
      days.size - 1 - i <= 2 * (b - a) and days[i].bytes == days[a].bytes
    })
}

pub spec fn has_level_cycle(days: [Peak]) -> Bool {
  any a in 0..days.size {
    any b in 0..days.size { is_level_cycle(days, a, b) }
  }
}

pub data Return { from: Peak, to: Peak }

// Finds the times that usage fell and came back to within `tolerance` bytes of its highest, as long
// as it has been doing so from the start of the history to its end.
pub fn find_returns(days: [Peak], tolerance: Int) -> List<Return> {
  claim if tolerance == 0 and has_level_cycle(days) { result.size > 0 }

  highest = days.max_by(day => day.bytes) else return []
  level = highest.bytes - tolerance
  first_top = days.find_where(day => day.bytes >= level) else return []
  last_top = days.find_last_where(day => day.bytes >= level) else return []
  longest_end = max(first_top, days.size - 1 - last_top)
  var returns = List<Return>(), previous_top = first_top
  for at in first_top + 1..days.size {
    invariant 0 <= previous_top < at and days[previous_top].bytes >= level
    invariant every a in 0..at {
      every b in 0..at {
        if tolerance == 0 and is_level_cycle(days, a, b) { returns.size > 0 }
      }
    }

    if days[at].bytes < level { continue }
    if at - previous_top > 1 and longest_end <= 2 * (at - previous_top) {
      returns.push(Return { from: days[previous_top], to: days[at] })
    }

    previous_top = at
  }

  returns
}

// Usage rises and falls, and does the same every `period` days, which has been seen twice.
spec fn repeats(days: [Peak], period: Int) -> Bool {
  0 < period
    and 2 * period <= days.size
    and (any day in days { day.bytes != days[0].bytes })
    and (every i in period..days.size { days[i].bytes == days[i - period].bytes })
}

pub spec fn has_repeated(days: [Peak]) -> Bool {
  any period in 1..days.size { repeats(days, period) }
}

// The fewest steps after which usage has always come back to within `tolerance` bytes of where it
// was, if `usage` holds two such periods. Its steps may be days or hours.
pub fn find_period(usage: [ByteCount], tolerance: Size) -> Int? {
  claim every steps in 1..usage.size / 2 + 1 {
    if every i in steps..usage.size { usage[i] == usage[i - steps] } { result is not none }
  }

  for period in 1..usage.size / 2 + 1 {
    if every i in period..usage.size { (usage[i] - usage[i - period]).abs() <= tolerance } {
      return period
    }
  }

  none
}

// Whatever its shape, and wherever in it the history starts, such a cycle has level peaks.
pub proof fn repeating_is_level(days: [Peak]) {
  require days.size <= Size.max_items()
  claim if has_repeated(days) { has_level_cycle(days) }

  prove every period in 1..days.size {
    if repeats(days, period) { has_level_cycle(days) }
  } by {
    if repeats(days, period) { is_level_at_period(days, period) }
  }
}

proof fn is_level_at_period(days: [Peak], period: Int) {
  require days.size <= Size.max_items(), repeats(days, period)
  claim has_level_cycle(days)

  highest = days.max_by(day => day.bytes) else return
  top = highest.bytes
  head = days.find_where(day => day.bytes == top) else return
  last_top = days.find_last_where(day => day.bytes == top) else return
  tail = days.size - 1 - last_top
  low = days.find_where(day => day.bytes != top) else return

  // The longer of the stretches before the first peak and after the last is repeated between two.
  dip = if tail > head { days.size - 1 - period } else if head > 0 { period } else { low }
  a = days[..dip].find_last_where(day => day.bytes == top) else return
  until_next = days[dip..].find_where(day => day.bytes == top) else return
  prove is_level_cycle(days, a, dip + until_next)
}
