// This folder's tests give made-up disks to `forecast.make`, a subject to a file. These helpers
// make a disk's forecast, and compare it with what really happened.
import ../forecast { Forecast, Status }
import ../history { History }
import ../outlook { Outlook }
import ../samples { gb, history_of, reading_on }

// A reading at each midnight. `used` is given each day's own number, so that it can follow the
// calendar, and returns none for a day that has no reading.
pub fn daily_history(today: Int, capacity: Int, used: fn(Int) -> Int?, from: Int = 0) -> History {
  days = List.filled_by(today - from + 1, i => from + i)
  history_of(days.filter_map(day => reading_on(day, try used(day), capacity)))
}

pub fn forecast_of(today: Int, capacity: Int, used: fn(Int) -> Int?, from: Int = 0) -> Forecast {
  forecast.make(daily_history(today, capacity, used, from))
}

pub fn forecast_in_gb(today: Int, capacity: Int, used: fn(Int) -> Int) -> Forecast {
  forecast_of(today, capacity * gb, day => used(day) * gb)
}

// Usage moved by `bytes`, for good, on `day`.
pub data Step { day: Int, bytes: Int }

// What really happened to a disk, in bytes and days. It has no cycle if it has no `period`.
pub data Truth { period: Int? = none, rate: Int, jumps: List<Step> = [], days_remaining: Int? }

pub fn expect_truth(made: Forecast, truth: Truth) {
  expect is_within_a_tenth(made.evidence.growth?.bytes_per_day else 0.0, truth.rate)
  expect made.evidence.cycle?.period_days == truth.period

  expect made.evidence.jumps.size == truth.jumps.size
  for i, jump in made.evidence.jumps {
    expect is_within_a_tenth(F64(jump.bytes), truth.jumps[i].bytes)
    expect jump.after.day_number() < truth.jumps[i].day <= jump.by.day_number()
  }

  if was_read_full(made) { return expect_full(made) }
  expect made.status == if truth.rate > 0 { Status.growing } else { Status.cycling }
  if truth.days_remaining is some(days) {
    expect_due_in(made, days)
  } else {
    expect has_no_day(made)
  }
}

pub fn is_within_a_tenth(found: F64, real: Int) -> Bool {
  (found - F64(real)).abs() <= F64(real.abs()) / 10.0
}

pub fn expect_due_in(made: Forecast, days: Int) {
  today = history.day_of(made.newest?.at else panic("there are no readings"))
  expect made.outlook.likely is some(due) and (due - today - days).abs() <= max(days / 10, 3)
}

pub fn has_no_day(made: Forecast) -> Bool { made.outlook == Outlook {} and made.surge is none }

pub fn was_read_full(made: Forecast) -> Bool {
  made.newest is some(newest) and 1000 * newest.used_bytes > 999 * newest.capacity_bytes
}

pub fn expect_full(made: Forecast) {
  expect made.status is :full
    and made.newest is some(newest)
    and made.outlook.likely == history.day_of(newest.at)
}
