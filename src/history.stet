// What's kept of a volume's or a pool's readings: a summary of each UTC day, for 26 weeks.
import json { Json }
import time { Date, DayNumber }

pub const days_kept = 182

// The limit is the largest number that every JSON reader keeps exact, which is about 9 PB.
pub type ByteCount = Int where 0 <= it < 1 << 53
pub type Capacity = Int where 1 <= it < 1 << 53

pub data Reading { at: Moment, used_bytes: ByteCount, capacity_bytes: Capacity }
pub Reading is Json

// More than the capacity can be in use, as under a soft quota.
pub fn Reading.is_full(self) -> Bool { @used_bytes >= @capacity_bytes }

pub data Day { number: DayNumber, peak: ByteCount, was_full: Bool, last: Reading }

// The days are in order. One that had no readings is left out.
pub data History { days: List<Day> = [] }

pub fn day_of(moment: Moment) -> DayNumber { time.date(moment).day_number() }

// Readings may come in any order, and more than once. Returns false if this one is too much older
// than the newest to be kept.
pub fn History.record(edit self, reading: Reading) -> Bool {
  number = day_of(reading.at)
  if @days.last() is some(newest) and number <= newest.number - days_kept { return false }

  at = @days.find_where(day => day.number >= number) else @days.size
  if at < @days.size and @days[at].number == number {
    @days[at].add(reading)
  } else {
    @days.insert(at, Day {
      number,
      peak: reading.used_bytes,
      was_full: reading.is_full(),
      last: reading,
    })

    @days.remove_range(0, @days.count(day => day.number <= number - days_kept))
  }

  true
}

fn Day.add(edit self, reading: Reading) {
  claim @peak == max(old @peak, reading.used_bytes)

  @peak = max(@peak, reading.used_bytes)
  @was_full = @was_full or reading.is_full()
  if reading.at > @last.at { @last = reading }
}

pub data Peak { day: DayNumber, bytes: ByteCount }

// The most that was in use on each day. This is all that the analysis is given, so a change of
// capacity can't look like a change in usage.
pub fn History.peaks(self) -> List<Peak> {
  @days.map(day => Peak { day: day.number, bytes: day.peak })
}

pub data Resize { on: Date, from_bytes: Capacity, to_bytes: Capacity }
pub Resize is Json

// The days that ended with another capacity than the day before.
pub fn History.resizes(self) -> List<Resize> {
  var found = List<Resize>()
  for i in 1..@days.size {
    (from_bytes, to_bytes) = (@days[i - 1].last.capacity_bytes, @days[i].last.capacity_bytes)
    if from_bytes != to_bytes {
      found.push(Resize { on: Date.from_day_number(@days[i].number), from_bytes, to_bytes })
    }
  }

  found
}

// Rule 1. Whatever capacity a reading reports, the usage that's on record afterward is the same.
pub fn capacity_leaves_usage_alone(history: History, reading: Reading, other: Capacity) -> Bool {
  claim result

  var as_reported = copy history, resized = copy history
  _ = as_reported.record(reading)
  _ = resized.record(Reading { ..reading, capacity_bytes: other })
  as_reported.peaks() == resized.peaks()
}
