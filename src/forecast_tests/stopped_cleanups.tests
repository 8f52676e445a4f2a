// Cleanups that stop, and those that only seem to.
import random
import ../forecast { make }
import ../history
import ../level_peaks
import ../samples { gb, step_at }
import ./helpers {
  daily_history, expect_truth, forecast_in_gb, forecast_of, has_no_day, Step, Truth,
}
import ./shapes { draw }

test "one missing day doesn't hide that a weekly cleanup has stopped" {
  forecast = forecast_of(106, 2750 * gb, day => {
    if day == 104 { return none }
    (500 + 50 * if day < 91 { day % 7 } else { day - 91 }) * gb
  })

  expect forecast.status is :growing and forecast.outlook.likely == 136
}

test "an agent's silence neither hides that a cleanup has stopped, nor fakes it" {
  set_time_limit(120s)
  var rng = random.new(u64(each(0..300)))
  (period, daily) = (rng.between(5, 14), rng.between(10, 50) * gb)
  last_cleanup = period * rng.between(6, 10)
  today = last_cleanup + period + draw(edit rng, 10, 25)
  silent_days = rng.between(1, 4)
  silent_from = draw(edit rng, last_cleanup - period, today - 1 - silent_days)
  has_stopped = each(true, false)

  capacity = 500 * gb + daily * (today + 30 - last_cleanup)
  forecast = forecast_of(today, capacity, day => {
    if silent_from <= day < silent_from + silent_days { return none }
    500 * gb
      + daily * if has_stopped and day > last_cleanup { day - last_cleanup } else { day % period }
  })

  expect forecast.outlook.likely == if has_stopped { some(today + 30) } else { none }
}

// Fills by 50 GB a day, and has its last weekly cleanup on day 56.
fn stopped_on_day_56(day: Int) -> Int {
  (500 + 50 * if day < 56 { day % 7 } else { day - 56 }) * gb
}

test "a stopped cleanup is noticed on time, though the last one ran in a silence" {
  today = each(67..=73)
  forecast = forecast_of(today, 1400 * gb, day => {
    if 55 <= day <= 60 { none } else { stopped_on_day_56(day) }
  })

  expect_truth(forecast, Truth { rate: 50 * gb, days_remaining: 74 - today })
}

test "a cleanup that stopped in a long silence is noticed on the fifth day of readings" {
  today = each(69..=75)
  forecast = forecast_of(today, 1500 * gb, day => {
    if 52 <= day <= 64 { none } else { stopped_on_day_56(day) }
  })

  expect_truth(forecast, Truth { rate: 50 * gb, days_remaining: 76 - today })
}

test "a stopped cleanup is noticed on time, though usage is near its peaks before an old purge" {
  today = each(67..=76)
  forecast =
    forecast_of(today, 1300 * gb, day => { stopped_on_day_56(day) - step_at(day, 25, 203 * gb) })

  expect_truth(forecast, Truth { rate: 50 * gb, days_remaining: 77 - today })
}

test "cleanups that ran in a long silence count as run" {
  forecast = forecast_of(each(65..=84), 850 * gb, day => {
    if 52 <= day <= 64 { none } else { (500 + 50 * (day % 7)) * gb }
  })

  expect_truth(forecast, Truth { period: 7, rate: 0, days_remaining: none })
}

// A disk that fills by `daily`, and is cleaned each week until `last_cleanup`.
data Weekly { daily: Int, last_cleanup: Int, purge: Step }

fn Weekly.used_on(self, day: Int) -> Int {
  since = day - @last_cleanup
  1500 * gb
    + @daily * (if since < 0 { since.floor_mod(7) } else { since })
    + step_at(day, @purge.day, @purge.bytes)
}

test "a stopped weekly cleanup is growth once it's overdue, whatever silence or purge came before" {
  set_time_limit(120s)
  (noise, was_purged) = (each(0, gb), each(false, true))
  var rng = random.new(u64(each(0..750)))
  (daily, last_cleanup) = (rng.between(10 * gb, 60 * gb), draw(edit rng, 28, 90))
  purge = Step {
    day: rng.between(3, last_cleanup - 14),
    bytes: if was_purged { -rng.between(daily, 20 * daily) } else { 0 },
  }

  disk = Weekly { daily, last_cleanup, purge }
  silent_days = draw(edit rng, 0, [14, 30][rng.below(2)])
  silent_from = rng.between(max(last_cleanup - 7 - silent_days, 22), last_cleanup + 14)
  fifth_day_after = silent_from + silent_days + 4
  today = max(last_cleanup + 7 + 4, fifth_day_after) + draw(edit rng, 0, 40)
  days_remaining = rng.between(1, 60)
  capacity = disk.used_on(today + days_remaining)
  past = daily_history(today, capacity, day => {
    if 0 <= day - silent_from < silent_days { return none }
    disk.used_on(day) + rng.between(-noise, noise)
  })

  // Rule 3 comes first if few readings have followed exactly level peaks, and none is higher.
  forecast = make(past)
  if not level_peaks.find_returns(past.peaks()[..past.days.size - 1], 0).is_empty() {
    expect was_purged and noise == 0 and forecast.evidence.growth is none
    return
  }

  // The purge may be listed, but nothing else.
  jumps = forecast.evidence.jumps.first_items(1).map(_ => purge)
  expect_truth(forecast, Truth { rate: daily, jumps, days_remaining })
}

test "a weekly cleanup that goes on running is never growth, however long its agent was silent" {
  set_time_limit(120s)
  noise = each(0, gb)
  var rng = random.new(u64(each(0..500)))
  disk = Weekly {
    daily: rng.between(10 * gb, 60 * gb),
    last_cleanup: history.days_kept + rng.below(7),
    purge: Step { day: 0, bytes: 0 },
  }

  (silent_from, silent_days) = (rng.between(22, 90), draw(edit rng, 1, 30))
  today = silent_from + silent_days + rng.between(0, 20)
  forecast = forecast_of(today, 1510 * gb + 6 * disk.daily, day => {
    if 0 <= day - silent_from < silent_days {
      none
    } else {
      disk.used_on(day) + rng.between(-noise, noise)
    }
  })

  expect forecast.status is :cycling and has_no_day(forecast)
  expect forecast.evidence.jumps.is_empty()
}

test "a disk that's idle at weekends is warned when its cleanup stops in a silence" {
  (today, noise) = (each(69..=90), each(0, gb / 10))
  forecast = forecast_of(today, 2600 * gb, day => {
    if 52 <= day <= 64 { return none }
    (500 + 70 * min(day % 7, 5) + 350 * max(day / 7 - 8, 0)) * gb + noise * (day * day % 11)
  })

  expect_truth(forecast, Truth { rate: 50 * gb, days_remaining: 96 - today })
}

test "a fortnightly cleanup isn't a weekly one that has stopped" {
  forecast = forecast_of(each(44..100), 800 * gb, day => {
    if 35 <= day <= 37 {
      none
    } else {
      (500 + 20 * ((day + 13) % 14)) * gb + day * day % 11 * gb / 10
    }
  })

  expect forecast.status is :cycling and has_no_day(forecast)
}

test "an addition that hides a cleanup isn't growth once usage is back at its level peaks" {
  (size, today) = (each(305, 325, 375, 395), each(77..=90))
  forecast = forecast_of(today, 850 * gb, day => {
    (500 + 50 * (day % 7) - step_at(day, 61, size) + step_at(day, 70, size)) * gb
      + day * day % 11 * gb / 10
  })

  expect forecast.evidence.growth is none and has_no_day(forecast)
}

test "a monthly cleanup that stops is growth from four days after it was due, with no jump" {
  today = each(124..=150)
  forecast = forecast_in_gb(today, 1500, day => 500 + 10 * day - 250 * min(day / 30, 3))
  expect_truth(forecast, Truth { rate: 10 * gb, days_remaining: 175 - today })
}
