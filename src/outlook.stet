// When storage will fill: by its own trend, or sooner because its pool does.
import ./analysis { Analysis }
import ./history { Reading }
import ./series { Point }

// Nothing is said of days that are more than ten years away.
const horizon_days = 3650.0

// The days on which it may fill. None means that it isn't expected to.
pub data Outlook { earliest: Int? = none, likely: Int? = none, latest: Int? = none }

pub fn project(found: Analysis?, newest: Reading) -> Outlook {
  // What's full is due at once, however little is known about it.
  claim if newest.used_bytes >= newest.capacity_bytes { result.likely == history.day_of(newest.at) }

  capacity = F64(newest.capacity_bytes)
  if newest.is_full() or (found is some(seen) and seen.level.bytes >= capacity) {
    day = history.day_of(newest.at)
    return Outlook { earliest: day, likely: day, latest: day }
  }

  level = found?.level else return Outlook {}
  growth = found?.growth else return Outlook {}
  Outlook {
    earliest: day_full(level, growth.fastest, capacity),
    likely: day_full(level, growth.rate, capacity),
    latest: day_full(level, growth.slowest, capacity),
  }
}

fn day_full(level: Point, rate: F64, capacity: F64) -> Int? {
  days = ((capacity - level.bytes) / rate).ceil()
  if days <= horizon_days { level.day + series.rounded(days) } else { none }
}

// Returns whether `day` comes before `other`, where none is never.
pub fn is_sooner(day: Int?, other: Int?) -> Bool {
  known = day else return false
  known < (other else return true)
}

pub spec fn is_no_later(day: Int?, other: Int?) -> Bool {
  if other is some(limit) { day is some(known) and known <= limit } else { true }
}

pub spec fn Outlook.is_no_later_than(self, other: Outlook) -> Bool {
  is_no_later(@earliest, other.earliest)
    and is_no_later(@likely, other.likely)
    and is_no_later(@latest, other.latest)
}

// A volume can't be written once either it or its pool is full.
pub fn Outlook.limited_by(self, pool: Outlook) -> Outlook {
  // Rule 2, and a roomy pool never hides that the volume itself is filling.
  claim result.is_no_later_than(pool) and result.is_no_later_than(self)
  claim result.likely == @likely or result.likely == pool.likely

  Outlook {
    earliest: sooner(@earliest, pool.earliest),
    likely: sooner(@likely, pool.likely),
    latest: sooner(@latest, pool.latest),
  }
}

fn sooner(day: Int?, other: Int?) -> Int? {
  if is_sooner(other, day) { other } else { day }
}
