// What a volume's or a pool's own history says, with the evidence for it.
import json { Json }
import time { Date, DayNumber }
import ./analysis { Analysis }
import ./history { History, Reading, Resize }
import ./level_peaks
import ./outlook { Outlook }
import ./series { rounded }
import ./surge { Surge }

// Some file systems report a slightly different capacity every day.
const resizes_shown = 10

pub type Status = unmeasured | learning | steady | cycling | growing | surging | full
pub Status is Json

pub data Growth { bytes_per_day: F64, slowest: F64, fastest: F64 }
pub data Cycle { period_days: Int, swing_bytes: Int }
pub data Jump { after: Date, by: Date, bytes: Int }

pub data Evidence {
  days_observed: Int = 0,
  peak_bytes: Int? = none,
  growth: Growth? = none,
  cycle: Cycle? = none,
  jumps: List<Jump> = [],
  resizes: List<Resize> = [],
}

pub Evidence is Json { writes_null = true }

// `outlook` and `evidence` are the trend's alone, and past forecasts are taken from them.
pub data Forecast {
  status: Status = :unmeasured,
  newest: Reading? = none,
  outlook: Outlook = Outlook {},
  evidence: Evidence = Evidence {},
  surge: Surge? = none,
}

pub spec fn Forecast.is_due_at_once(self) -> Bool {
  @newest is some(reading) and @outlook.likely == history.day_of(reading.at)
}

// The days that are shown.
pub fn Forecast.outlook_at(self, now: Moment) -> Outlook {
  @trend_at(now).limited_by(@surge_outlook())
}

// A surge may stop, so it has no say in the latest day.
fn Forecast.surge_outlook(self) -> Outlook {
  day: Int? = @surge.map(found => history.day_of(found.full_at))
  Outlook { earliest: day, likely: day }
}

// A reading from a fast clock may be dated tomorrow, but what's due at once is due today.
fn Forecast.trend_at(self, now: Moment) -> Outlook {
  newest = @newest else return @outlook
  if @outlook.likely != history.day_of(newest.at) { return @outlook }
  today = history.day_of(now)
  @outlook.limited_by(Outlook { earliest: today, likely: today, latest: today })
}

pub spec fn is_level_below_capacity(past: History) -> Bool {
  past.days.last()?.last is some(newest)
    and newest.used_bytes < newest.capacity_bytes
    and (every day in past.days { day.peak < newest.capacity_bytes })
    and level_peaks.has_repeated(past.peaks()[..past.days.size - 1])
}

spec fn is_full_now(past: History) -> Bool {
  past.days.last()?.last is some(newest) and newest.has_under_a_thousandth_free()
}

pub fn make(past: History) -> Forecast {
  // Rule 9, whatever came before the newest reading.
  claim (result.status is :full) == is_full_now(past)
  claim if is_full_now(past) { result.is_due_at_once() }

  // Rule 3, as it's reported.
  claim if result.status is :growing or result.evidence.growth is not none {
    analysis.analyze(past.peaks())?.growth is not none
  }

  // A cycle that repeats, and stays below the capacity that the storage has now, gives no cause for
  // alarm, except while it's full.
  claim if is_level_below_capacity(past) {
    (result.outlook == Outlook {} or is_full_now(past))
      and result.status is not :growing
      and result.evidence.growth is none
      and result.evidence.jumps.is_empty()
  }

  // Nor does it surge, until usage passes its peaks.
  claim if surge.is_within_level_peaks(past) { result.surge is none }

  claim result.surge == surge.find(past)
  claim (result.status is :surging) == (result.surge is not none)

  // Rule 1. Of the capacities, only the newest has a part in the forecast.
  claim result.evidence.days_observed == past.days.size
  claim if past.days.is_empty() { identical(result, Forecast {}) }
  claim if past.days.last()?.last is some(reading) {
    result.newest == reading
      and result.outlook == outlook.project(analysis.analyze(past.peaks()), reading)
      and identical(
        Evidence { ..result.evidence, days_observed: 0, resizes: [] },
        evidence_of(analysis.analyze(past.peaks())),
      )
  }

  newest = past.days.last()?.last else return Forecast {}
  found = analysis.analyze(past.peaks())
  found_surge = surge.find(past)
  Forecast {
    status: if found_surge is none { status_of(found, newest) } else { :surging },
    newest,
    outlook: outlook.project(found, newest),
    evidence: Evidence {
      ..evidence_of(found),
      days_observed: past.days.size,
      resizes: past.resizes().last_items(resizes_shown),
    },
    surge: found_surge,
  }
}

// Rule 1. Two histories of the same usage have the same evidence, apart from their resizes,
// whatever their capacities were. And the one that has more room now is due no sooner.
pub fn enlarging_is_never_a_drop(small: History, large: History) -> ProofOnly<Bool> {
  claim result

  if small.peaks() != large.peaks() { return proof_only(true) }
  (before, after) = (make(small), make(large))
  spec found = analysis.analyze(small.peaks())
  if before.newest is some(was) and after.newest is some(now) {
    prove if outlook.is_enlarged(was, now) { before.outlook.is_no_later_than(after.outlook) } by {
      outlook.more_room_is_never_sooner(found, was, now)
    }
  }

  proof_only(
    identical(
      Evidence { ..before.evidence, resizes: [] },
      Evidence { ..after.evidence, resizes: [] },
    )
      and if before.newest is some(was)
          and after.newest is some(now)
          and outlook.is_enlarged(was, now) {
            before.outlook.is_no_later_than(after.outlook)
          } else {
            true
          }
  )
}

// Rule 1. Nor does a surge bring it forward, if their hours' usage is the same too.
pub fn enlarging_never_hastens_a_surge(small: History, large: History) -> ProofOnly<Bool> {
  claim result

  if surge.usage_of(small) != surge.usage_of(large) { return proof_only(true) }
  (before, after) = (make(small), make(large))
  (was, now) =
    (before.newest else return proof_only(true), after.newest else return proof_only(true))
  later = after.surge else return proof_only(true)
  prove if outlook.is_enlarged(was, now) and not was.is_full() {
    surge.is_no_later(before.surge, after.surge)
  } by {
    surge.more_room_is_never_sooner(small, large)
  }

  proof history.later_is_no_earlier_day(now.at, later.full_at)
  if before.surge is some(sooner) {
    proof history.later_is_no_earlier_day(sooner.full_at, later.full_at)
  }

  due = before.outlook.limited_by(before.surge_outlook())
  proof_only(not outlook.is_enlarged(was, now) or due.is_no_later_than(after.surge_outlook()))
}

fn evidence_of(found: Analysis?) -> Evidence {
  seen = found else return Evidence {}
  Evidence {
    peak_bytes: rounded(seen.level.bytes),
    growth: seen.growth.map(growth => Growth {
      bytes_per_day: growth.rate,
      slowest: growth.slowest,
      fastest: growth.fastest,
    }),
    cycle: seen.cycle.map(cycle => Cycle {
      period_days: cycle.period,
      swing_bytes: rounded(cycle.swing),
    }),
    jumps: seen.jumps.map(jump => Jump {
      after: date_of(jump.after_day),
      by: date_of(jump.by_day),
      bytes: rounded(jump.bytes),
    }),
  }
}

fn status_of(found: Analysis?, newest: Reading) -> Status {
  if newest.is_full() { return :full }
  seen = found else return :learning
  if seen.growth is not none {
    :growing
  } else if seen.cycle is not none {
    :cycling
  } else {
    :steady
  }
}

pub fn date_of(day: Int) -> Date {
  claim result.day_number() == day

  Date.from_day_number(DayNumber.of(day) else panic("a day is at most ten years after a reading"))
}
