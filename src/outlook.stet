// When storage will fill: by its own trend, or sooner because its pool does.
import ./analysis { Analysis }
import ./history { Reading }
import ./series { Point }

// Nothing is said of days that are more than ten years away.
const horizon_days = 3650

// The days on which it may fill. None means that it isn't expected to.
pub data Outlook { earliest: Int? = none, likely: Int? = none, latest: Int? = none }

pub fn project(found: Analysis?, newest: Reading) -> Outlook {
  // What's full is due at once, however little is known about it.
  claim if newest.has_under_a_thousandth_free() { result.likely == history.day_of(newest.at) }

  capacity = F64(newest.capacity_bytes)
  if newest.is_full() or (found is some(seen) and seen.level.bytes >= capacity) {
    day = history.day_of(newest.at)
    return Outlook { earliest: day, likely: day, latest: day }
  }

  level = found?.level else return Outlook {}
  growth = found?.growth else return Outlook {}
  Outlook {
    earliest: day_full(level, growth.fastest, capacity),
    likely: day_full(level, growth.rate, capacity),
    latest: day_full(level, growth.slowest, capacity),
  }
}

pub spec fn is_enlarged(was: Reading, now: Reading) -> Bool {
  now.at == was.at and now.used_bytes == was.used_bytes and now.capacity_bytes >= was.capacity_bytes
}

// Rule 1, for any analysis.
pub proof fn more_room_is_never_sooner(found: Analysis?, was: Reading, now: Reading) {
  require is_enlarged(was, now)
  require if found is some(seen) { seen.level.day == history.day_of(was.at) }
  claim project(found, was).is_no_later_than(project(found, now))

  seen = found else return
  growth = seen.growth else return
  (small, large) = (F64(was.capacity_bytes), F64(now.capacity_bytes))

  // Each of the three days has a rate of its own.
  fills_no_sooner(seen.level.bytes, growth.fastest, small, large)
  fills_no_sooner(seen.level.bytes, growth.rate, small, large)
  fills_no_sooner(seen.level.bytes, growth.slowest, small, large)
}

// Rounding never reverses the order of two floats.
proof fn fills_no_sooner(level: F64, rate: F64, small: F64, large: F64) {
  require 1.0 <= small <= large <= 1e16
  claim is_no_later(days_to_fill(level, rate, small), days_to_fill(level, rate, large))

  if rate > 0.0 and ((large - level) / rate).ceil() <= 3650.0 {
    prove small - level <= large - level
    prove (small - level) / rate <= (large - level) / rate
    prove ((small - level) / rate).ceil() <= ((large - level) / rate).ceil()
  }
}

fn day_full(level: Point, rate: F64, capacity: F64) -> Int? {
  level.day + try days_to_fill(level.bytes, rate, capacity)
}

fn days_to_fill(level: F64, rate: F64, capacity: F64) -> Int? {
  days = ((capacity - level) / rate).ceil()
  if rate > 0.0 and days <= F64(horizon_days) { days.to_int_clamped(0, horizon_days) } else { none }
}

// Returns whether `day` comes before `other`, where none is never.
pub fn is_sooner(day: Int?, other: Int?) -> Bool {
  known = day else return false
  known < (other else return true)
}

pub spec fn is_no_later(day: Int?, other: Int?) -> Bool {
  if other is some(limit) { day is some(known) and known <= limit } else { true }
}

pub spec fn Outlook.is_no_later_than(self, other: Outlook) -> Bool {
  is_no_later(@earliest, other.earliest)
    and is_no_later(@likely, other.likely)
    and is_no_later(@latest, other.latest)
}

// A volume can't be written once either it or its pool is full.
pub fn Outlook.limited_by(self, pool: Outlook) -> Outlook {
  // Rule 2, and a roomy pool never hides that the volume itself is filling.
  claim result.is_no_later_than(pool) and result.is_no_later_than(self)
  claim result.likely == @likely or result.likely == pool.likely

  Outlook {
    earliest: sooner(@earliest, pool.earliest),
    likely: sooner(@likely, pool.likely),
    latest: sooner(@latest, pool.latest),
  }
}

fn sooner(day: Int?, other: Int?) -> Int? {
  if is_sooner(other, day) { other } else { day }
}
