// Cycles that follow the calendar, whose months differ in length.
import random
import ../forecast { Forecast }
import ../history
import ../samples { day_on, days_since_cleanup, gb, step_at }
import ../series { rounded }
import ./helpers { expect_truth, forecast_of, has_no_day, Step, Truth }
import ./shapes { draw, MonthlyShape }

// A disk that starts from 500 GB, fills by 10 GB a day, and is cleaned on a day of each month.
data Cleaned { first_day: Int, cleaned_on: Int, rate: Int }

fn Cleaned.used_on(self, day: Int) -> Int {
  (500 + 10 * days_since_cleanup(day, @cleaned_on)) * gb + @rate * (day - @first_day)
}

fn Cleaned.forecast(self, today: Int, capacity_in_gb: Int) -> Forecast {
  forecast_of(today, capacity_in_gb * gb, day => @used_on(day), from: @first_day)
}

test "a growing disk that's cleaned on the 1st is warned on every day, with no jump" {
  (rate, capacity) = each((gb, 1010), (gb / 2, 905))
  today = each(day_on("2026-06-02")..=day_on("2026-07-30"))
  forecast =
    Cleaned { first_day: day_on("2026-01-01"), cleaned_on: 1, rate }.forecast(today, capacity)
  expect_truth(forecast, Truth { period: 30, rate, days_remaining: day_on("2026-07-30") - today })
}

test "a growing disk that's cleaned on the 15th is warned on every day" {
  today = each(day_on("2026-04-16")..=day_on("2026-06-13"))
  days_remaining = max(day_on("2026-06-08") - today, 0)
  forecast =
    Cleaned { first_day: day_on("2025-11-20"), cleaned_on: 15, rate: gb }.forecast(today, 1000)
  expect_truth(forecast, Truth { period: 30, rate: gb, days_remaining })
}

test "a growing disk that's cleaned on the 1st, and was purged once, is warned on every day" {
  disk = Cleaned { first_day: day_on("2026-01-01"), cleaned_on: 1, rate: gb }
  (jump_day, jump) = (day_on("2026-03-20"), -200 * gb)
  today = each(day_on("2026-06-02")..=day_on("2026-07-30"))
  days_remaining = day_on("2026-07-30") - today
  forecast = forecast_of(
    today,
    810 * gb,
    day => disk.used_on(day) + step_at(day, jump_day, jump),
    from: disk.first_day,
  )
  expect_truth(forecast, Truth {
    period: 30,
    rate: gb,
    jumps: [Step { day: jump_day, bytes: jump }],
    days_remaining,
  })
}

test "peaks that differ only by the months' lengths are level" {
  forecast = Cleaned { first_day: day_on("2026-02-01"), cleaned_on: 1, rate: 0 }.forecast(
    each(day_on("2026-07-02")..=day_on("2026-08-31")),
    810,
  )
  expect_truth(forecast, Truth { period: 30, rate: 0, days_remaining: none })
}

// Draws a cycle that follows the calendar, with five finished peaks and no jump.
fn expect_truth_about_monthly_disk(
  seed: Int,
  shape: MonthlyShape,
  is_growing: Bool,
  is_noisy: Bool,
) {
  var rng = random.new(u64(seed))
  cleaned_on = if rng.chance(0.25) { rng.between(28, 31) } else { rng.between(1, 31) }
  (swing, random_heights) = (rng.between(200 * gb, 500 * gb), List.filled_by(31, _ => rng.float()))

  // Seven months, from any in the four years of a leap year's round.
  some_day = day_on("2025-01-01") + rng.below(1461)
  start = some_day - days_since_cleanup(some_day, cleaned_on)
  var heights = List<F64>(), peak_days = List<Int>()
  for _ in 0..7 {
    length = 31 - days_since_cleanup(start + heights.size + 31, cleaned_on)
    month = List.filled_by(length, age => shape.height(age, length, random_heights))
    peak_days.push(start + heights.size + (month.find_max_by(it => it) else panic("no days")))
    heights.extend(month)
  }

  first_day = draw(edit rng, peak_days[0] + 1, peak_days[1])
  today =
    draw(edit rng, peak_days[5] + 1, min(first_day + history.days_kept, start + heights.size) - 1)

  // The troughs may climb or stay level, whatever the peaks do.
  some_rate = if is_growing { draw(edit rng, gb / 10, 5 * gb) } else { rng.between(gb / 10, gb) }
  rate = if is_growing { some_rate } else { 0 }
  trough_rate = if rng.chance(0.75) { rate } else { some_rate - rate }
  noise = if not is_noisy { 0 } else if is_growing { rate } else { gb }
  days_remaining = rng.between(3, 200)
  capacity = 1000 * gb
    + swing
    + rate * (today - first_day)
    + some_rate * days_remaining
    + (if is_growing { 0 } else { 5 * gb })
  used = List.filled_by(today - first_day + 1, d => {
    (trough, peak) = (trough_rate * d, swing + rate * d)
    1000 * gb
      + trough
      + rounded(heights[first_day + d - start] * F64(peak - trough))
      + rng.between(-noise, noise)
  })

  forecast = forecast_of(today, capacity, day => used[day - first_day], from: first_day)
  expect_truth(forecast, Truth {
    period: 30,
    rate,
    days_remaining: if is_growing { days_remaining } else { none },
  })
}

test "the months' lengths neither hide growth nor fake it, in any cycle that follows them" {
  set_time_limit(120s)
  (shape, is_growing, is_noisy) = (each(MonthlyShape.all), each(true, false), each(false, true))
  expect_truth_about_monthly_disk(100 * Int(shape) + each(0..100), shape, is_growing, is_noisy)
}

test "five peaks are enough, on whichever day and in whichever months a disk is cleaned" {
  set_time_limit(120s)
  (cleaned_on, rate) = (each(1..=31), each(gb, 0))
  some_day = day_on("2027-01-01") + 30 * each(0..25)
  first_day = some_day - days_since_cleanup(some_day, cleaned_on) - 1
  today = first_day + 130 - days_since_cleanup(first_day + 130, cleaned_on)
  days_remaining: Int? = if rate > 0 { 200 - (today - first_day) } else { none }
  forecast = Cleaned { first_day, cleaned_on, rate }.forecast(today, 1000)
  expect_truth(forecast, Truth { period: 30, rate, days_remaining })
}

test "four peaks that rise only because their months get longer aren't growth" {
  forecast = Cleaned { first_day: day_on("2025-12-03"), cleaned_on: 30, rate: 0 }.forecast(
    day_on("2026-03-31"),
    810,
  )
  expect forecast.status is :cycling and has_no_day(forecast)
}

test "a level cycle that follows the calendar isn't growth, from its third month on" {
  set_time_limit(120s)
  (shape, noise) = (each(MonthlyShape.all), each(0, gb))
  var rng = random.new(u64(200 * Int(shape) + each(0..200)))
  (cleaned_on, random_heights) = (draw(edit rng, 1, 30), List.filled_by(31, _ => rng.float()))
  first_day = day_on("2025-01-01") + rng.below(1461)

  // The first day of the third month is always finished by the 64th reading.
  used = List.filled_by(draw(edit rng, 64, 121), d => {
    age = days_since_cleanup(first_day + d, cleaned_on)
    length = 31 - days_since_cleanup(first_day + d - age + 31, cleaned_on)
    rounded(F64(300 * gb) * shape.height(age, length, random_heights)) + rng.between(-noise, noise)
  })

  forecast = forecast_of(
    first_day + used.size - 1,
    810 * gb,
    day => 500 * gb + used[day - first_day],
    from: first_day,
  )
  expect forecast.evidence.growth is none and has_no_day(forecast)
}

// In GB. It's level until the last week before its cleanup, on the 8th.
fn steep_last_week(day: Int) -> Int { 500 + 50 * max(0, days_since_cleanup(day, 8) - 24) }

test "a level cycle's steep last week isn't a jump, even if its months have been of one length" {
  (today, noise) = (each(day_on("2026-02-11")..=day_on("2026-06-30")), each(0, gb))
  forecast = forecast_of(
    today,
    900 * gb,
    day => steep_last_week(day) * gb + noise * (day * day % 7) / 6,
    from: day_on("2025-12-10"),
  )

  expect forecast.status is :cycling and has_no_day(forecast)
  expect forecast.evidence.jumps.is_empty()
  expect forecast.evidence.cycle?.period_days is some(30 | 31)
  expect forecast.evidence.peak_bytes is some(peak) and 800 * gb <= peak <= 800 * gb + noise
}

test "a real jump before a level cycle's steep last week is due before usage passes the old peaks" {
  (jump_day, today) = (day_on("2026-02-20"), each(day_on("2026-02-21")..=day_on("2026-03-04")))
  forecast = forecast_of(
    today,
    900 * gb,
    day => (steep_last_week(day) + step_at(day, jump_day, 120)) * gb,
    from: day_on("2025-12-10"),
  )

  expect forecast.evidence.jumps.map(jump => jump.bytes) == [120 * gb]
  expect forecast.outlook.likely == today
}

test "a missing day neither makes a level cycle's steep last week a jump, nor hides a real one" {
  (first_day, jump_day) = (day_on("2025-12-10"), day_on("2026-02-20"))
  (today, jump) = each((day_on("2026-03-07"), 0), (day_on("2026-03-01"), 120))
  missing = each(first_day + 1..jump_day - 1)

  forecast = forecast_of(today, 900 * gb, day => {
    if day == missing { return none }
    (steep_last_week(day) + step_at(day, jump_day, jump)) * gb
  }, from: first_day)

  if jump == 0 {
    expect forecast.evidence.jumps.is_empty() and has_no_day(forecast)
    expect forecast.evidence.peak_bytes == 800 * gb
  } else {
    // Without the day of the last peak, the highest that was seen is the day before.
    last_peak = if missing == day_on("2026-02-07") { 750 } else { 800 }
    expect forecast.evidence.jumps.map(found => found.bytes) == [jump * gb]
    expect forecast.evidence.peak_bytes == (last_peak + jump) * gb
  }
}
