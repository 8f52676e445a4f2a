// The last step of every explanation, which fits a trend to the peaks that it has picked out.
part of analysis

// `days` is the series without its `jumps`. If there's no cycle, every day is one of the `peaks`.
data Parts {
  days: List<Point>,
  jumps: List<Jump>,
  cycle: Cycle?,
  peaks: List<Point>,
  cycle_rate: F64? = none,
  cycle_scatter: F64 = 0.0,
}

fn Parts.has_level_peaks(self) -> Bool {
  @cycle is some(cycle) and uneven_cycle.are_level(@peaks, cycle.swing)
}

fn estimate(take parts: Parts, seen: Observed) -> Analysis {
  parts.follow_cleanups()

  // A jump that looked like one of the cycle's own moves shows up as a step between its peaks.
  swing = parts.cycle?.swing
  smallest = (swing else 0.0) / 10.0
  among_peaks = jumps.separate(
    parts.peaks,
    if swing is none { jumps.Options {} } else { jumps.Options { smallest, most_steps: 1 } },
  )

  context = trend.Context {
    swing,
    jump_days: (parts.jumps + among_peaks.jumps).map(jump => jump.by_day),
    longest_pause: among_peaks.longest_pause,
    new_climb_size: among_peaks.new_climb_size,
    cycle_rate: parts.cycle_rate,
    cycle_scatter: parts.cycle_scatter,
  }

  parts.jumps = jumps.combine(parts.jumps, among_peaks.jumps, smallest)
  parts.peaks = among_peaks.points
  fit_trend(parts, context, seen)
}

fn fit_trend(parts: Parts, context: trend.Context, seen: Observed) -> Analysis {
  line = trend.current_line(parts.peaks, context)
  rate = if line.rules_out(0.0, context) { line.rate } else { 0.0 }
  along(line, rate, parts, seen.ordinary, seen.newest)
}

fn along(line: trend.Line, rate: F64, parts: Parts, finished: [Point], newest: Point) -> Analysis {
  // The level is never put below what usage has reached in the last cycle.
  cycle_start = finished[finished.size - 1].day - (parts.cycle?.period else 1)
  reached = max(newest.bytes, series.highest(parts.days.filter(point => point.day > cycle_start)))
  fitted = line.end.bytes + rate * F64(newest.day - line.end.day)
  Analysis {
    level: Point { day: newest.day, bytes: max(fitted, reached) },
    growth: if rate > 0.0 {
      Growth { rate, slowest: line.slowest, fastest: line.fastest }
    } else {
      none
    },
    cycle: parts.cycle,
    jumps: parts.jumps,
    peaks: parts.peaks.last_items(line.peak_count),
  }
}

// Narrows the peaks to those of the longest cycle, since weekly peaks may themselves rise and fall
// each month. Every round leaves fewer of them.
fn Parts.follow_cleanups(edit self) {
  loop {
    inner_swing = @cycle?.swing
    found = cleanups.find(@peaks, inner_swing) else return
    match found {
      :ended(since) => @peaks = since
      :ongoing(pattern) => {
        @peaks = pattern.peaks
        @cycle = Cycle { period: pattern.period, swing: max(pattern.swing, inner_swing else 0.0) }
      }
    }
  }
}
