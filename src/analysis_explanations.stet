// The ways to explain a history. src/analysis.stet has the order in which they're tried.
part of analysis

fn fit_cycle(points: [Point]) -> Parts? {
  if shifted_cycle.find(points) is some(shifted) { return parts_of(shifted) }

  monthly = try monthly_cycle.find(points)
  Parts {
    days: monthly.days,
    jumps: [],
    cycle: Cycle { period: monthly_cycle.period, swing: monthly.swing },
    peaks: monthly.peaks,
    cycle_rate: monthly.rate,
    cycle_scatter: monthly.scatter,
  }
}

fn parts_of(regular: shifted_cycle.Found) -> Parts {
  Parts {
    days: regular.days,
    jumps: if regular.jump is some(jump) { [jump] } else { [] },
    cycle: Cycle { period: regular.period, swing: regular.swing },
    peaks: regular.peaks,
    cycle_rate: regular.rate,
  }
}

// Two rises of one size may belong to a cycle, so they stay until cycles have been looked for.
const among_days = jumps.Options { recurring_rises: 2 }

fn without_rhythm(points: [Point]) -> Parts {
  without_cycle(jumps.separate(outliers.smooth(points), among_days))
}

fn without_cycle(separated: jumps.Separated) -> Parts {
  Parts { days: separated.points, jumps: separated.jumps, cycle: none, peaks: separated.points }
}

fn take_apart(points: [Point], has_quiet_week: Bool) -> Parts {
  if shifted_cycle.find_climbing(points) is some(climbing) { return parts_of(climbing) }

  // A quiet week shows that there's a weekly rhythm, but may leave too few days to find it in.
  schedule = (rhythm.find_despite_spikes(points)
      else if has_quiet_week { rhythm.weekly(points) } else { none })
    else return without_rhythm(points)
  if stopped_cleanup.points_since(schedule, points) is some(since) { return without_rhythm(since) }

  cycle = Cycle { period: schedule.period(), swing: schedule.swing() }
  rest = jumps.separate(
    outliers.smooth(schedule.remove_from(points), cycle.swing / 2.0),
    jumps.Options { ..among_days, smallest: cycle.swing / 10.0 },
  )

  days = schedule.add_to(rest.points)
  Parts { days, jumps: rest.jumps, cycle, peaks: schedule.peaks(days) }
}
