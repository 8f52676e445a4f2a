// Made-up series and readings, which several modules' tests share. Day 0 is 1 January 1970.
import time { Date }
import ./history { History, Reading }
import ./series { Point }

pub const gb = 1_000_000_000

pub fn daily(count: Size, bytes: fn(Int) -> Int) -> List<Point> {
  List.filled_by(count, day => Point { day, bytes: F64(bytes(day)) })
}

// `bytes` from `start` on, and 0 before it.
pub fn step_at(day: Int, start: Int, bytes: Int) -> Int {
  if day >= start { bytes } else { 0 }
}

// Climbs from 0 to `height`, and is emptied every `period` days.
pub fn sawtooth(day: Int, period: Int, height: Int) -> Int { day % period * height / (period - 1) }

// In GB. It's level through day 60, and would fill 1,000 GB on day 66.
pub fn runaway(day: Int) -> Int { 400 + 100 * max(day - 60, 0) }

pub fn day_on(date: Str) -> Int { Date.parse(date)?.day_number() else panic("not a date") }

fn is_day_of_month(day: Int, wanted: Int) -> Bool {
  date = Date.from_day_number(day)
  date.day == min(wanted, time.days_in_month(date.year, date.month))
}

// The days since a cleanup that runs on that day of each month, or on the last day of a short one.
pub fn days_since_cleanup(day: Int, cleaned_on: Int) -> Int {
  var days = 0
  while not is_day_of_month(day - days, cleaned_on) { days += 1 }
  days
}

pub fn reading_on(day: Int, used_bytes: Int, capacity_bytes: Int) -> Reading {
  Reading { at: Moment.epoch() + 24h * day, used_bytes, capacity_bytes }
}

pub fn reading_in_gb(at: Moment, used: Int, capacity: Int = 1000) -> Reading {
  Reading { at, used_bytes: used * gb, capacity_bytes: capacity * gb }
}

// A reading in GB at each midnight from day 0, which begins at `start`, through `today`.
pub fn at_midnights(
  today: Int,
  used: fn(Int) -> Int,
  start: Moment = Moment.epoch(),
) -> List<Reading> {
  List.filled_by(today + 1, day => reading_in_gb(start + 24h * day, used(day)))
}

pub fn history_of(readings: [Reading]) -> History {
  var past = History()
  for reading in readings { past.record(reading) }
  past
}
