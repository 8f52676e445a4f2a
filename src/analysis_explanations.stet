// The ways to explain a history. src/analysis.stet has the order in which they're tried.
part of analysis

fn growth_between_purges(seen: Observed, purged: jumps.Separated) -> Analysis? {
  context = trend.Context { jump_days: purged.jumps.map(jump => jump.by_day) }
  found = fit_trend(without_cycle(purged), context, seen)
  if found.growth is none { none } else { found }
}

fn growth_since_cleanup(seen: Observed) -> Analysis? {
  overflow = try stopped_cleanup.find_overflow(seen.ordinary)
  parts = Parts { ..without_rhythm(overflow.points), cycle_rate: overflow.usual_rate }
  found = estimate(parts, seen)
  if found.growth is none { none } else { found }
}

// Such a fit may show that the peaks differ only by a jump or by the months' lengths.
fn fit_cycle(points: [Point]) -> Parts? {
  if regular_cycle.find_shifted(points) is some(shifted) { return parts_of(shifted) }

  monthly = try monthly_cycle.find(points)
  Parts {
    days: monthly.days,
    jumps: [],
    cycle: Cycle { period: monthly_cycle.period, swing: monthly.swing },
    peaks: monthly.peaks,
    cycle_rate: monthly.rate,
    cycle_scatter: monthly.scatter,
  }
}

fn parts_of(regular: regular_cycle.Found) -> Parts {
  Parts {
    days: regular.days,
    jumps: if regular.jump is some(jump) { [jump] } else { [] },
    cycle: Cycle { period: regular.period, swing: regular.swing },
    peaks: regular.peaks,
    cycle_rate: regular.rate,
  }
}

// Two rises of one size may belong to a cycle, so they stay until cycles have been looked for.
const among_days = jumps.Options { recurring_rises: 2 }

fn without_rhythm(points: [Point]) -> Parts {
  without_cycle(jumps.separate(outliers.smooth(points).points, among_days))
}

fn without_cycle(separated: jumps.Separated) -> Parts {
  Parts { days: separated.points, jumps: separated.jumps, cycle: none, peaks: separated.points }
}

// For usage that no fit with a jump or by the calendar explains.
fn take_apart(seen: Observed) -> Parts {
  points = seen.ordinary
  if regular_cycle.find_climbing(points) is some(climbing) { return parts_of(climbing) }

  // A quiet week shows that there's a weekly rhythm, but may leave too few days to find it in.
  has_quiet_week = points.size < seen.finished.size
  schedule = (rhythm.find_despite_spikes(points)
      else if has_quiet_week { rhythm.weekly(points) } else { none })
    else return without_rhythm(points)
  if stopped_cleanup.points_since(schedule, points) is some(since) { return without_rhythm(since) }

  cycle = Cycle { period: schedule.period(), swing: schedule.swing() }
  rest = jumps.separate(
    outliers.smooth(schedule.remove_from(points), cycle.swing / 2.0).points,
    jumps.Options { ..among_days, smallest: cycle.swing / 10.0 },
  )

  days = schedule.add_to(rest.points)
  Parts { days, jumps: rest.jumps, cycle, peaks: schedule.peaks(days) }
}

// Uneven peaks can pass for level ones, for jumps or for a longer cycle. Troughs that climb
// steadily overrule all of those. Returns none if they leave what was `found` as it is.
fn growth_of_uneven_peaks(seen: Observed, found: Analysis) -> Analysis? {
  if found.is_plain_growth() { return none }
  points = seen.finished.map(as_point)
  uneven = try uneven_cycle.find(points)

  // The troughs say nothing of a jump that has come since the last of them.
  recent = found.jumps.filter(jump => jump.after_day >= uneven.last_trough_day)
  if found.growth is some(growth) {
    agrees = found.cycle?.period == uneven.period
      and recent.size == found.jumps.size
      and growth.rate >= uneven.line.rate
    if agrees or not uneven.only_uneven { return none }
  }

  cycle = Cycle { period: uneven.period, swing: uneven.swing }
  parts = Parts { days: uneven.days, jumps: recent, cycle, peaks: uneven.peaks }
  line = trend.Line { ..uneven.line, end: uneven.line.end.raised(recent.sum(jump => jump.bytes)) }
  along(line, line.rate, parts, points, seen.newest)
}

// It has no jump, and no cycle or else even peaks, so there's nothing for its troughs to settle.
fn Analysis.is_plain_growth(self) -> Bool {
  if @growth is none or not @jumps.is_empty() { return false }
  swing = @cycle?.swing else return true
  @peaks.size > 4 and trend.fit(@peaks).scatter <= swing / 200.0
}
