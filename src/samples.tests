// Made-up series, which several modules' tests share.
import time { Date }
import ./history { Reading }
import ./series { Point }

pub fn daily(count: Size, bytes: fn(Int) -> Int) -> List<Point> {
  List.filled_by(count, day => Point { day, bytes: F64(bytes(day)) })
}

// `bytes` from `start` on, and 0 before it.
pub fn step_at(day: Int, start: Int, bytes: Int) -> Int {
  if day >= start { bytes } else { 0 }
}

// Climbs from 0 to `height`, and is emptied every `period` days.
pub fn sawtooth(day: Int, period: Int, height: Int) -> Int { day % period * height / (period - 1) }

pub fn day_on(date: Str) -> Int { Date.parse(date)?.day_number() else panic("not a date") }

fn is_day_of_month(day: Int, wanted: Int) -> Bool {
  date = Date.from_day_number(day)
  date.day == min(wanted, time.days_in_month(date.year, date.month))
}

// The days since a cleanup that runs on that day of each month, or on the last day of a short one.
pub fn days_since_cleanup(day: Int, cleaned_on: Int) -> Int {
  var days = 0
  while not is_day_of_month(day - days, cleaned_on) { days += 1 }
  days
}

pub fn reading_on(day: Int, used_bytes: Int, capacity_bytes: Int) -> Reading {
  Reading { at: Moment.epoch() + 24h * day, used_bytes, capacity_bytes }
}
