// What's kept of a volume's or a pool's readings: a summary of each UTC day, for 26 weeks, and
// the last reading of each hour, for two days.
part history_older_data

import json { Json }
import time { Date, DayNumber }
import server/store

pub const days_kept = 182
const hours_kept = 48

// The limit is the largest number that every JSON reader keeps exact, which is about 9 PB.
pub type ByteCount = Int where 0 <= it < 1 << 53
pub type Capacity = Int where 1 <= it < 1 << 53

pub data Reading { at: Moment, used_bytes: ByteCount, capacity_bytes: Capacity }
pub Reading is Json

// What full means, in the owner's words.
pub spec fn Reading.has_under_a_thousandth_free(self) -> Bool {
  1000 * @used_bytes > 999 * @capacity_bytes
}

// A file system may stall just short of its capacity, or go over it, as under a soft quota.
pub fn Reading.is_full(self) -> Bool { 1000 * (@capacity_bytes - @used_bytes) < @capacity_bytes }

// Of two readings with one time, the one with less room counts as the later.
fn Reading.supersedes(self, other: Reading) -> Bool {
  if @at != other.at { return @at > other.at }
  (room, other_room) = (@capacity_bytes - @used_bytes, other.capacity_bytes - other.used_bytes)
  room < other_room or (room == other_room and @used_bytes > other.used_bytes)
}

// It's from the same hour as `other`, and isn't the earlier of the two.
fn Reading.stands_for(self, other: Reading) -> Bool {
  hour_of(@at) == hour_of(other.at) and not other.supersedes(self)
}

// `lowest` tells a correction from a withdrawn reading. src/history_older_data.stet explains the
// private fields, and has the ways to ask whether the day was full.
pub type Day {
  pub number: DayNumber,
  pub peak: ByteCount,
  was_full: Bool,
  pub last: Reading,
  pub lowest: ByteCount = 0,
  notes_nearly_full: Bool = false,
}

pub Day is store.Row
pub Day is Equal

// What was kept of a day when it was withdrawn. Hours were being kept from `first_hour` on.
pub data Withdrawal { day: Day, hours: List<Reading>, first_hour: Int }

// Whether the reading may have been one of those withdrawn, since it adds nothing to what was kept.
fn Withdrawal.covers(self, reading: Reading) -> Bool {
  if day_of(@day.last.at) != day_of(reading.at) { return false }
  var with_it = copy @day
  with_it.add(reading)
  with_it == @day
    and (hour_of(reading.at) < @first_hour
      or @day.last.stands_for(reading)
      or @hours.any(kept => kept.stands_for(reading)))
}

// The days are in order. One that had no readings is left out. `hours` has the last reading of each
// recent hour, in order, apart from those that are their day's last. `withdrawals` only serve to
// recognize a withdrawn reading that's sent again.
pub type History {
  pub readonly days: List<Day> = [],
  hours: List<Reading> = [],
  pub readonly withdrawals: List<Withdrawal> = [],
}
  claim every i in 1..@days.size { @days[i - 1].number < @days[i].number }
  claim every day in @days {
    day.number == day_of(day.last.at) and day.last.used_bytes <= day.peak
  }

pub History is store.Row
pub History is Equal

pub fn History.new() -> History { History {} }

pub fn day_of(moment: Moment) -> DayNumber { time.date(moment).day_number() }

pub proof fn later_is_no_earlier_day(one: Moment, other: Moment) {
  claim if one <= other { day_of(one) <= day_of(other) }
}

fn hour_of(moment: Moment) -> Int { moment.seconds().floor_div(3600) }

// A date stops at the ends of the years 0 to 9999.
spec fn day_of_hour(hour: Int) -> Int { hour.floor_div(24).clamp(-719_528, 2_932_896) }

proof fn an_hour_is_in_one_day() {
  claim every one: Reading {
    every other: Reading {
      if one.stands_for(other) { day_of(one.at) == day_of(other.at) }
    }
  }

  prove every reading: Reading { day_of(reading.at) == day_of_hour(hour_of(reading.at)) }
}

// The reading counts toward its day, unless it's 182 days older than the newest, and toward its
// hour, if that's one of the last 48.
pub spec fn History.has_kept(self, reading: Reading) -> Bool {
  @is_too_old(reading)
    or (@has_day_of(reading) and @has_hour_of(reading) and not @has_withdrawn(reading))
}

// The same, or else it's taken for a withdrawn one. Either way, sending it adds nothing.
pub spec fn History.has_kept_or_withdrawn(self, reading: Reading) -> Bool {
  (@has_day_of(reading) and @has_hour_of(reading)) or @has_withdrawn(reading)
}

pub fn History.has_withdrawn(self, reading: Reading) -> Bool {
  @withdrawals.any(withdrawal => withdrawal.covers(reading))
}

spec fn History.has_hour_of(self, reading: Reading) -> Bool {
  @is_too_old(reading)
    or not @is_recent(reading.at)
    or (any day in @days {
      day.number == day_of(reading.at) and day.last.stands_for(reading)
    })
    or any kept in @hours { kept.stands_for(reading) }
}

spec fn History.has_day_of(self, reading: Reading) -> Bool {
  (@days.last() is some(newest) and newest.number - day_of(reading.at) >= 182)
    or any day in @days { day.includes(reading) }
}

spec fn Day.includes(self, reading: Reading) -> Bool {
  @number == day_of(reading.at)
    and @lowest <= reading.used_bytes <= @peak
    and @last.at >= reading.at
    and not reading.supersedes(@last)
    and @has_mark_for(reading)
}

pub fn History.is_too_old(self, reading: Reading) -> Bool {
  @days.last() is some(newest) and day_of(reading.at) <= newest.number - days_kept
}

// Whether `moment` is in the 48 hours up to and including the newest reading's, or is later.
pub fn History.is_recent(self, moment: Moment) -> Bool {
  newest = @days.last() else return true
  hour_of(moment) > hour_of(newest.last.at) - hours_kept
}

// Readings may come in any order, and more than once.
pub fn History.record(edit self, reading: Reading) {
  // Rule 6. It's kept, no other is lost, and sending it again changes nothing.
  claim @has_kept_or_withdrawn(reading)
  claim every other: Reading {
    if (old self).has_kept_or_withdrawn(other) { @has_kept_or_withdrawn(other) }
  }

  claim if (old self).has_kept_or_withdrawn(reading) { identical(self, old self) }

  // Rule 12.
  claim @withdraws_no_more_than(old self)

  // Only a newer reading makes others too old.
  claim if not (old self).has_withdrawn(reading) {
    @days.last()?.number
      == max(day_of(reading.at), (old @days).last()?.number else day_of(reading.at))
  }

  // Rule 1. What it does to the usage on record doesn't depend on any capacity.
  claim if not (old self).has_withdrawn(reading) {
    @peaks() == with_usage((old self).peaks(), day_of(reading.at), reading.used_bytes)
  }

  proof days_are_in_order(self)
  if @is_too_old(reading) or @has_withdrawn(reading) { return }

  rival = @days.last_where(day => day.number == day_of(reading.at))?.last
  is_newest = reading.at > (@days.last()?.last.at else reading.at)
  @record_day(reading)
  if is_newest {
    @hours = @hours.filter(kept => @is_recent(kept.at))
    @withdrawals = @withdrawals.filter(withdrawal => not @is_too_old(withdrawal.day.last))
  }

  // Whichever of the two isn't the day's last may still be its own hour's.
  other = rival else return
  if hour_of(other.at) == hour_of(reading.at) { return }
  @record_hour(if reading.at < other.at { reading } else { other })
}

spec fn History.has_last(self, reading: Reading) -> Bool {
  any day in @days { day.last == reading }
}

fn History.record_hour(edit self, reading: Reading) {
  claim identical(@days, old @days)
  claim not @is_recent(reading.at) or any kept in @hours { kept.stands_for(reading) }
  claim every other: Reading {
    if any kept in old @hours { kept.stands_for(other) } {
      any kept in @hours { kept.stands_for(other) }
    }
  }

  claim if not @is_recent(reading.at) or any kept in old @hours { kept.stands_for(reading) } {
    identical(self, old self)
  }

  if not @is_recent(reading.at) or @hours.any(kept => kept.stands_for(reading)) { return }
  @hours.retain(kept => not reading.stands_for(kept))
  @hours.insert(@hours.count(kept => kept.at < reading.at), reading)
}

fn History.record_day(edit self, reading: Reading) {
  require not @is_too_old(reading)
  claim identical(@hours, old @hours)
  claim @has_day_of(reading)
  claim every other: Reading {
    if (old self).has_day_of(other) { @has_day_of(other) }
  }

  claim if (old self).has_day_of(reading) { identical(self, old self) }
  claim @days.last()?.number
    == max(day_of(reading.at), (old @days).last()?.number else day_of(reading.at))
  claim @days.last()?.last.at == max(reading.at, (old @days).last()?.last.at else reading.at)
  claim @peaks() == with_usage((old self).peaks(), day_of(reading.at), reading.used_bytes)

  // Each day's last reading stays, unless this one takes its place or the day is dropped.
  claim every was in old @days {
    if was.number == day_of(reading.at) and reading.supersedes(was.last) {
      @has_last(reading)
    } else {
      @has_last(was.last) or @is_too_old(was.last)
    }
  }

  claim @has_last(reading) or any was in old @days { was.number == day_of(reading.at) }

  proof days_are_in_order(self)
  number = day_of(reading.at)
  at = @days.find_where(day => day.number >= number) else @days.size
  if at < @days.size and @days[at].number == number {
    @days[at].add(reading)
    prove @days[at].includes(reading)
    prove every other: Reading {
      every i in 0..@days.size {
        if (old @days)[i].includes(other) { @days[i].includes(other) }
      }
    }
  } else {
    @days.insert(at, Day {
      number,
      peak: reading.used_bytes,
      was_full: reading.is_full(),
      last: reading,
      lowest: reading.used_bytes,
      notes_nearly_full: true,
    })

    first_kept =
      @days.find_where(day => day.number > number - days_kept) else panic("this day is kept")

    spec was = (old self).peaks()
    spec all = was[..at] + [Peak { day: number, bytes: reading.used_bytes }] + was[at..]
    prove (was.find_where(peak => peak.day >= number) else was.size) == at
    prove all.size == @days.size
    prove with_usage(was, number, reading.used_bytes) == all[first_kept..]

    @days.remove_range(0, first_kept)

    // The new day is still there, and so is each old one that's recent enough.
    prove @days[at - first_kept].includes(reading)
    prove @days[@days.size - 1].number >= number
    prove every i, day in old @days {
      day.number <= number - days_kept
        or (first_kept <= (if i < at { i } else { i + 1 })
          and @days[(if i < at { i } else { i + 1 }) - first_kept] == day)
    }
  }
}

// Returns whether they changed anything.
pub fn History.record_all(edit self, readings: [Reading]) -> Bool {
  claim every reading in readings { @has_kept_or_withdrawn(reading) }
  claim every other: Reading {
    if (old self).has_kept_or_withdrawn(other) { @has_kept_or_withdrawn(other) }
  }

  claim every other: Reading {
    if (old self).has_kept(other) { @has_kept(other) }
  }

  claim result == not every reading in readings { (old self).has_kept_or_withdrawn(reading) }
  claim result or identical(self, old self)
  claim @withdraws_no_more_than(old self)

  before = copy self
  for reading in readings { @record(reading) }

  self != before
}

pub type CantWithdraw = no_such_day | newest_day

// That day has readings, and so does a later one.
pub spec fn History.has_finished(self, number: DayNumber) -> Bool {
  (any day in @days { day.number == number }) and any day in @days { day.number > number }
}

// It has none of that day's readings, and has every other day's just as `earlier` does.
pub spec fn History.lacks_only(self, number: DayNumber, earlier: History) -> Bool {
  (every day: Day {
    @days.has(day) == (earlier.days.has(day) and day.number != number)
  }) and @hours == earlier.hours.filter(kept => day_of(kept.at) != number)
}

// Takes out all of a finished day's readings.
pub fn History.withdraw(edit self, number: DayNumber) {
  claim succeeds == (old self).has_finished(number)
  claim if fails { identical(self, old self) }

  // Rule 12.
  claim if succeeds { @lacks_only(number, old self) }

  // Rule 6. A repeat is still a repeat, and a reading that would have been new still is.
  claim every reading: Reading {
    @has_kept_or_withdrawn(reading) == (old self).has_kept_or_withdrawn(reading)
  }

  proof days_are_in_order(self)
  at = @days.find_where(day => day.number == number) else fail CantWithdraw.no_such_day
  if at == @days.size - 1 { fail CantWithdraw.newest_day }

  first_hour = hour_of(@days[@days.size - 1].last.at) - hours_kept + 1
  hours = @hours.filter(kept => day_of(kept.at) == number)
  @withdrawals.push(Withdrawal { day: @days.remove(at), hours, first_hour })
  @hours.retain(kept => day_of(kept.at) != number)

  // The withdrawal answers for that day's readings, and the rest are as they were.
  spec added = @withdrawals[@withdrawals.size - 1]
  prove @days.last() == (old @days).last()
  prove every day in @days { day.number != number }
  prove every reading: Reading {
    @has_withdrawn(reading) == ((old self).has_withdrawn(reading) or added.covers(reading))
  }

  proof an_hour_is_in_one_day()
  prove every reading: Reading {
    if day_of(reading.at) != number { @has_day_of(reading) == (old self).has_day_of(reading) }
  }

  prove every reading: Reading {
    if day_of(reading.at) != number { @has_hour_of(reading) == (old self).has_hour_of(reading) }
  }

  prove every reading: Reading {
    if day_of(reading.at) == number and not @is_too_old(reading) {
      added.covers(reading) == ((old self).has_day_of(reading) and (old self).has_hour_of(reading))
    }
  }
}

pub fn History.withdraws_no_more_than(self, earlier: History) -> Bool {
  @withdrawals.all(withdrawal => earlier.withdrawals.has(withdrawal))
}

// The last reading of each day and of each recent hour, oldest first.
pub fn History.readings(self) -> List<Reading> {
  claim every reading in result { @has_last(reading) or @hours.has(reading) }
  claim every day in @days { result.has(day.last) }

  (@days.map(day => day.last) + @hours).sorted_by(reading => reading.at)
}

proof fn days_are_in_order(history: History) {
  claim every j in 0..history.days.size {
    every i in 0..j { history.days[i].number < history.days[j].number }
  }
}

fn Day.add(edit self, reading: Reading) {
  claim @peak == max(old @peak, reading.used_bytes)

  @peak = max(@peak, reading.used_bytes)
  @lowest = min(@lowest, reading.used_bytes)
  @was_full = @was_full or @is_marked_full_by(reading)
  if reading.supersedes(@last) { @last = reading }
}

pub data Peak { day: DayNumber, bytes: ByteCount }

// The most that was in use on each day. This is all that the analysis is given, so a change of
// capacity can't look like a change in usage.
pub fn History.peaks(self) -> List<Peak> {
  claim result.size == @days.size
  claim every i, day in @days { result[i].day == day.number and result[i].bytes == day.peak }

  @days.map(day => Peak { day: day.number, bytes: day.peak })
}

// What a reading does to the peaks, in terms that leave capacity out.
spec fn with_usage(peaks: [Peak], day: DayNumber, bytes: ByteCount) -> [Peak] {
  if peaks.last() is some(newest) and newest.day - day >= 182 { return peaks }
  at = peaks.find_where(peak => peak.day >= day) else peaks.size
  if at < peaks.size and peaks[at].day == day {
    return peaks.with_item_at(at, Peak { day, bytes: max(peaks[at].bytes, bytes) })
  }

  all = peaks[..at] + [Peak { day, bytes }] + peaks[at..]
  all[(all.find_where(peak => day - peak.day < 182) else 0)..]
}

pub data Resize { on: Date, from_bytes: Capacity, to_bytes: Capacity }
pub Resize is Json

// The days that ended with another capacity than the day before.
pub fn History.resizes(self) -> List<Resize> {
  var found = List<Resize>()
  for i in 1..@days.size {
    (from_bytes, to_bytes) = (@days[i - 1].last.capacity_bytes, @days[i].last.capacity_bytes)
    if from_bytes != to_bytes {
      found.push(Resize { on: Date.from_day_number(@days[i].number), from_bytes, to_bytes })
    }
  }

  found
}

// Rule 1. Two disks with the same usage on record still have after another reading, whatever
// capacities they have reported, now or before, unless it was withdrawn from just one of them.
pub fn capacity_leaves_usage_alone(
  take one: History,
  take other: History,
  reading: Reading,
  other_capacity: Capacity,
) -> Bool {
  claim result

  if one.peaks() != other.peaks() { return true }
  resized = Reading { ..reading, capacity_bytes: other_capacity }
  if one.has_withdrawn(reading) != other.has_withdrawn(resized) { return true }

  one.record(reading)
  other.record(resized)
  one.peaks() == other.peaks()
}

// Which of two readings arrives first makes no difference to their day.
pub fn order_leaves_day_alone(day: Day, one: Reading, other: Reading) -> Bool {
  claim result

  var forward = copy day, backward = copy day
  forward.add(one)
  forward.add(other)
  backward.add(other)
  backward.add(one)
  forward == backward
}
