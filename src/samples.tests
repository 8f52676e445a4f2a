// Made-up series, which several modules' tests share.
import ./history { Reading }
import ./series { Point }

pub fn daily(count: Size, bytes: fn(Int) -> Int) -> List<Point> {
  List.filled_by(count, day => Point { day, bytes: F64(bytes(day)) })
}

// `bytes` from `start` on, and 0 before it.
pub fn step_at(day: Int, start: Int, bytes: Int) -> Int {
  if day >= start { bytes } else { 0 }
}

// Climbs from 0 to `height`, and is emptied every `period` days.
pub fn sawtooth(day: Int, period: Int, height: Int) -> Int { day % period * height / (period - 1) }

pub fn reading_on(day: Int, used_bytes: Int, capacity_bytes: Int) -> Reading {
  Reading { at: Moment.epoch() + 24h * day, used_bytes, capacity_bytes }
}
