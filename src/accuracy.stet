// Keeps a forecast from each week, and judges it by the readings that came afterward.
import json { Json }
import time { Date }
import server/store
import ./forecast { date_of, Forecast }
import ./history { Capacity, Day, History }

const days_between_records = 7

// A forecast of no day, or of one that's further off than this, is an all-clear. That's right if
// the storage stays short of full for four weeks.
const longest_warning = 90
const all_clear_days = 28

// `expected_peak` is the most that should be in use by the day `peak_by`. `counts_own_day` is
// true if the storage is known not to have been full yet that day, so that any filling came later.
pub data Prediction {
  made_on: Int,
  full_on: Int?,
  period: Int,
  capacity: Capacity,
  expected_peak: F64,
  peak_by: Int,
  counts_own_day: Bool = false,
}

pub type TrackRecord { pub readonly predictions: List<Prediction> = [] }
pub TrackRecord is store.Row

pub fn TrackRecord.new() -> TrackRecord { TrackRecord {} }

// Keeps this forecast if the last one is a week old, and drops those older than `past`, which it
// was made from.
pub fn TrackRecord.note(edit self, made: Forecast, past: History) {
  // Rule 7. Each is kept as it was until it's too old, and a new one is dated by its newest
  // reading.
  spec today = made.newest.map(reading => history.day_of(reading.at))
  claim every kept in @predictions {
    (old @predictions).any(was => identical(was, kept)) or kept.made_on == today
  }

  claim every was in old @predictions {
    @predictions.any(kept => identical(was, kept))
      or (today is some(day) and day - was.made_on >= 182)
  }

  // None outlasts the readings that judge it.
  claim if today is some(day) {
    every kept in @predictions { day - kept.made_on < 182 }
  }

  // One is added whenever there's something to predict and the last is a week old.
  claim if predict(made, past) is some(due)
      and every was in old @predictions { due.made_on - was.made_on >= 7 } {
    identical(@predictions.last(), some(due))
  }

  newest = made.newest else return
  @predictions.retain(kept => kept.made_on > history.day_of(newest.at) - history.days_kept)

  prediction = predict(made, past) else return
  if @predictions.last() is some(last)
      and prediction.made_on < last.made_on + days_between_records {
    return
  }

  @predictions.push(prediction)
}

// There's nothing to predict while it's still learning, or of what's already full.
fn predict(made: Forecast, past: History) -> Prediction? {
  claim (result is not none)
    == (made.evidence.peak_bytes is not none
      and made.newest is some(reading)
      and not reading.has_under_a_thousandth_free())
  claim if result is some(kept) { kept.full_on == made.outlook.likely }

  (newest, peak) = (try made.newest, try made.evidence.peak_bytes)
  if newest.is_full() { return none }

  made_on = history.day_of(newest.at)
  period = made.evidence.cycle?.period_days else 1
  days_ahead = max(14, period)
  Prediction {
    made_on,
    full_on: made.outlook.likely,
    period,
    capacity: newest.capacity_bytes,
    expected_peak: F64(peak) + (made.evidence.growth?.bytes_per_day else 0.0) * F64(days_ahead),
    peak_by: made_on + days_ahead,
    counts_own_day: past.days.last()?.has_filled() == false,
  }
}

pub type Verdict = pending | right | filled_sooner | false_alarm | resized | unobserved

pub data Judged {
  made_on: Date,
  predicted_full_on: Date?,
  filled_on: Date?,
  verdict: Verdict,
  // The predicted peak less the real one, as a percentage of capacity.
  peak_error_percent: F64?,
}

pub Judged is Json { writes_null = true }

pub fn TrackRecord.judge(self, past: History) -> List<Judged> {
  // Rule 7. Each is judged, with the dates that it had.
  claim result.size == @predictions.size
  claim every i, kept in @predictions {
    result[i].made_on.day_number() == kept.made_on
      and result[i].predicted_full_on?.day_number() == kept.full_on
  }

  @predictions.map(prediction => {
    since = past.days[past.days.count(day => not prediction.is_judged_by(day))..]
    Judged {
      made_on: date_of(prediction.made_on),
      predicted_full_on: prediction.full_on.map(date_of),
      filled_on: since.first_where(day => day.has_filled()).map(day => date_of(day.number)),
      verdict: prediction.verdict(since),
      peak_error_percent: prediction.peak_error_percent(since),
    }
  })
}

// Its own day counts only if it became full afterward. `has_filled` can't tell, since an older
// release made forecasts of what was already nearly full.
fn Prediction.is_judged_by(self, day: Day) -> Bool {
  day.number > @made_on or (day.number == @made_on and @counts_own_day and day.is_marked_full())
}

fn Prediction.verdict(self, since: [Day]) -> Verdict {
  // Storage is said not to have filled only if it wasn't seen full in time, and was seen in the
  // last week of that time.
  spec last_day = @right_days()?.1 else @made_on + 28
  claim if result is :false_alarm or (result is :right and @right_days() is none) {
    any at, day in since {
      last_day - 7 < day.number <= last_day
        and (every i in 0..=at { not since[i].has_filled() })
        and at + 1 < since.size
        and since[at + 1].number > last_day
    }
  }

  // It's said to have filled only if it came within 1% of the capacity that the forecast was for.
  claim if result is :filled_sooner or (result is :right and @right_days() is not none) {
    any day in since { day.has_filled() and 100 * day.peak >= 99 * @capacity }
  }

  right_days = @right_days()
  deadline = right_days?.1 else @made_on + all_clear_days
  drift = @capacity / 100  // Some file systems' capacity changes a little from day to day.
  for at, day in since {
    if day.number > deadline {
      if not is_watched_until(since[..at], deadline) { return :unobserved }
      return if right_days is none { :right } else { :false_alarm }
    }

    if day.has_filled() {
      if day.peak < @capacity - drift { return :resized }
      return if right_days is some((first, _)) and day.number >= first {
        :right
      } else {
        :filled_sooner
      }
    }

    if (day.last.capacity_bytes - @capacity).abs() > drift { return :resized }
  }

  :pending
}

// Whether `days`, which end by `deadline`, reach into its last week.
fn is_watched_until(days: [Day], deadline: Int) -> Bool {
  days.last() is some(last) and deadline - last.number < 7
}

// For a warning, the first and last days on which filling bears it out. It may be off by a quarter
// of its notice, by one cycle or by three days.
fn Prediction.right_days(self) -> (Int, Int)? {
  day = try @full_on
  notice = day - @made_on
  slack = max(notice / 4, max(@period, 3))
  if notice <= longest_warning { (day - slack, day + slack) } else { none }
}

fn Prediction.peak_error_percent(self, since: [Day]) -> F64? {
  if (try since.last()).number <= @peak_by { return none }
  in_time = since[..since.count(day => day.number <= @peak_by)]
  if not is_watched_until(in_time, @peak_by) { return none }
  highest = in_time.max_by(day => day.peak) else panic("a day was watched")

  // A disk that has filled can't show how much more would have been written.
  expected = min(@expected_peak, F64(max(highest.peak, highest.last.capacity_bytes)))
  to_hundredths(100.0 * (expected - F64(highest.peak)) / F64(@capacity))
}

fn to_hundredths(value: F64) -> F64 { (value * 100.0).round() / 100.0 }

pub data Accuracy {
  right: Int = 0,
  filled_sooner: Int = 0,
  false_alarms: Int = 0,
  mean_peak_error_percent: F64? = none,
}

pub Accuracy is Json { writes_null = true }

pub fn summarize(judged: [Judged]) -> Accuracy {
  errors = judged.filter_map(one => one.peak_error_percent)
  Accuracy {
    right: judged.count(one => one.verdict is :right),
    filled_sooner: judged.count(one => one.verdict is :filled_sooner),
    false_alarms: judged.count(one => one.verdict is :false_alarm),
    mean_peak_error_percent: if errors.is_empty() {
      none
    } else {
      to_hundredths(errors.sum(percent => percent.abs()) / F64(errors.size))
    },
  }
}
