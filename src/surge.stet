// Whether usage is rising so much faster than usual that storage will soon fill. The trend takes
// days to notice that, since it has to tell growth from jumps and cycles.
part surge_resizes

import json { Json }
import ./history { ByteCount, History, Peak, Reading }
import ./level_peaks
import ./outlook

// `since` is the time of the earliest of the three readings that gave its pace.
pub data Surge { bytes_per_day: Int, since: Moment, full_at: Moment }
pub Surge is Json

// The least time between a pace's readings, and how soon that pace has to use the remaining room.
table Scale | step: Duration | horizon: Duration {
  hours     | 50m            | 24h
  days      | 23h            | 14 * 24h
}

// The usual pace is taken from the peaks of this many days ago.
const usual_from = 49
const usual_until = 14

// A surge has to pass the peaks of this many days before it began.
const peaks_to_pass = 35

// A rise over a time. It's kept as a fraction, so that paces compare exactly.
data Pace { bytes: Int, micros: Int } where -(1 << 53) < bytes < 1 << 53 and 1 <= micros <= 1 << 60

const standstill = Pace { bytes: 0, micros: 1 }

fn Pace.new(bytes: Int, time: Duration) -> Pace { Pace { bytes, micros: time.micros() } }

fn Pace.exceeds(self, other: Pace, times: u8 = 1) -> Bool {
  i128(@bytes) * other.micros > i128(other.bytes) * @micros * times
}

fn Pace.fills_within(self, reading: Reading, time: Duration) -> Bool {
  not Pace(room_of(reading), time).exceeds(self)
}

fn slower(one: Pace, other: Pace) -> Pace {
  if one.exceeds(other) { other } else { one }
}

pub data Sample { at: Moment, used_bytes: ByteCount }

// All that a surge is judged by, apart from the present capacity. `hours` has what was in use at
// each recent hour's sample.
pub data Usage { samples: List<Sample>, hours: List<ByteCount>, days: List<Peak> }

pub fn usage_of(past: History) -> Usage {
  samples = past.readings().map(sample_of)
  Usage {
    samples,
    hours: samples.filter(sample => past.is_recent(sample.at)).map(sample => sample.used_bytes),
    days: past.peaks(),
  }
}

fn sample_of(reading: Reading) -> Sample {
  Sample { at: reading.at, used_bytes: reading.used_bytes }
}

// The pace of the last two steps, which began at `since`.
data Climb { pace: Pace, since: Moment }

// The finished days' peaks have repeated exactly, and the newest reading hasn't passed them.
pub spec fn is_within_level_peaks(past: History) -> Bool {
  newest = past.days.last()?.last else return false
  finished = past.peaks()[..past.days.size - 1]
  level_peaks.has_repeated(finished) and any peak in finished { peak.bytes >= newest.used_bytes }
}

spec fn has_risen_twice(samples: [Sample], since: Moment, newest: Reading) -> Bool {
  any first in samples {
    any second in samples {
      since == first.at
        and first.at < second.at < newest.at
        and first.used_bytes < second.used_bytes < newest.used_bytes
    }
  }
}

pub fn find(past: History) -> Surge? {
  // Rule 11. Usage has risen twice, so one rise is never enough.
  claim if result is some(found) {
    past.days.last()?.last is some(last)
      and has_risen_twice(usage_of(past).samples, found.since, last)
  }

  claim if is_within_level_peaks(past) { result is none }

  // It warns of what hasn't happened yet, and will soon.
  claim if result is some(found) {
    past.days.last()?.last is some(last)
      and not last.has_under_a_thousandth_free()
      and last.at <= found.full_at <= last.at + 14 * 24h + 1s
  }

  judge(usage_of(past), try past.days.last()?.last)
}

fn judge(usage: Usage, newest: Reading) -> Surge? {
  if newest.is_full() { return none }
  climb = try faster(alarming_climb(usage, newest, :hours), alarming_climb(usage, newest, :days))

  // Rule 3. On a disk's first day, only its hours can show that it has a cycle.
  if is_within_repeating_peaks(usage.days, newest.used_bytes)
      or is_within_exact_cycle(usage.hours, newest.used_bytes) {
    return none
  }

  surge_of(climb, newest)
}

fn is_within_repeating_peaks(days: [Peak], used_bytes: ByteCount) -> Bool {
  spec finished = days[..days.size - 1]
  claim if level_peaks.has_repeated(finished)
      and any peak in finished { peak.bytes >= used_bytes } {
    result
  }

  is_within_exact_cycle(days.map(peak => peak.bytes), used_bytes)
}

// The last of `usage` is from the newest reading's day or hour, which isn't finished.
fn is_within_exact_cycle(usage: [ByteCount], used_bytes: ByteCount) -> Bool {
  finished = usage[..usage.size - 1]
  finished.any(bytes => bytes >= used_bytes) and level_peaks.find_period(finished, 0) is not none
}

// Whether `earlier` has a level cycle that reaches `used_bytes`, and whose last peak may not be
// among the 35 days' that a surge has to pass. A short cycle that was seen to miss its peak is
// over.
fn is_within_unseen_cycle(earlier: [Peak], used_bytes: ByteCount, has_missing_days: Bool) -> Bool {
  heights = earlier.map(peak => peak.bytes)
  (top, bottom) = (heights.max() else return false, heights.min() else return false)
  used_bytes <= top
    and level_peaks.find_returns(earlier, (top - bottom) / 20)
      .any(back => has_missing_days or back.to.day - back.from.day > peaks_to_pass)
}

fn faster(first: Climb?, second: Climb?) -> Climb? {
  one = first else return second
  if second is some(other) and other.pace.exceeds(one.pace) { other } else { one }
}

fn alarming_climb(usage: Usage, newest: Reading, scale: Scale) -> Climb? {
  claim if result is some(climb) {
    has_risen_twice(usage.samples, climb.since, newest)
      and climb.pace.fills_within(newest, 14 * 24h)
  }

  middle = try step_back(usage.samples, newest.at, scale.step)
  earliest = try step_back(usage.samples, middle.at, scale.step)
  pace = slower(pace_between(earliest, middle), pace_between(middle, sample_of(newest)))
  if not pace.fills_within(newest, scale.horizon) { return none }
  if not pace.exceeds(usual_pace(usage.days, history.day_of(newest.at)), times: 2) { return none }

  first_day = history.day_of(earliest.at)
  earlier = usage.days.filter(peak => peak.day < first_day)
  to_pass = earlier.filter(peak => peak.day >= first_day - peaks_to_pass)
  if not to_pass.all(peak => is_well_past(newest, peak.bytes)) { return none }
  if is_within_unseen_cycle(earlier, newest.used_bytes, to_pass.size < peaks_to_pass) {
    return none
  }

  Climb { pace, since: earliest.at }
}

fn step_back(samples: [Sample], from: Moment, step: Duration) -> Sample? {
  samples.last_where(sample => from - sample.at >= step)
}

fn pace_between(from: Sample, to: Sample) -> Pace {
  Pace(to.used_bytes - from.used_bytes, to.at - from.at)
}

fn room_of(reading: Reading) -> Int { reading.capacity_bytes - reading.used_bytes }

// The fastest that the daily peaks rose twice in a row, before any surge that's still going on.
fn usual_pace(peaks: [Peak], today: Int) -> Pace {
  claim result.bytes >= 0

  earlier = peaks.filter(peak => today - usual_from <= peak.day <= today - usual_until)
  var fastest = standstill
  for i in 2..earlier.size {
    pace =
      slower(daily_pace(earlier[i - 2], earlier[i - 1]), daily_pace(earlier[i - 1], earlier[i]))
    if pace.exceeds(fastest) { fastest = pace }
  }

  fastest
}

fn daily_pace(from: Peak, to: Peak) -> Pace {
  Pace(to.bytes - from.bytes, 24h * (to.day - from.day))
}

// By a twentieth of the capacity, or half the room that the peak would leave.
fn is_well_past(newest: Reading, peak: ByteCount) -> Bool {
  lead = newest.used_bytes - peak
  lead > 0 and (20 * lead >= newest.capacity_bytes or 2 * lead >= newest.capacity_bytes - peak)
}

fn time_to_fill(pace: Pace, newest: Reading) -> Duration {
  micros = room_of(newest).mul_div(pace.micros, pace.bytes, :ceiling)
  1us * (micros else panic("it fills within 14 days"))
}

fn full_at(pace: Pace, newest: Reading) -> Moment {
  (newest.at + time_to_fill(pace, newest)).round_up(1s)
}

fn surge_of(climb: Climb, newest: Reading) -> Surge {
  require not newest.is_full(), climb.pace.fills_within(newest, 14 * 24h)
  claim result.since == climb.since
  claim result.full_at == full_at(climb.pace, newest)
  claim newest.at <= result.full_at <= newest.at + 14 * 24h + 1s

  Pace { bytes, micros } = climb.pace
  Surge {
    bytes_per_day: bytes.mul_div(24h.micros(), micros, :floor) else panic("a step is 50 minutes"),
    since: climb.since,
    full_at: full_at(climb.pace, newest),
  }
}
