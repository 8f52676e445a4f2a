// Cycles with level peaks, which rule 3 says are never growth.
import random
import ../forecast { Forecast, make }
import ../history { History, Reading }
import ../outlook
import ../samples { gb }
import ../series { rounded }
import ./helpers { expect_full, forecast_in_gb, forecast_of, has_no_day, was_read_full }
import ./shapes { draw, Shape }

test "a cycle that repeats exactly gets no jump, and no day except while it's full" {
  set_time_limit(120s)
  shape = each(Shape.all)
  var rng = random.new(u64(200 * Int(shape) + each(0..200)))

  // Usage rests at its lowest for part of each cycle.
  heights = shape.heights(rng.between(2, 30), edit rng) + List.filled(draw(edit rng, 0, 30), 0.0)
  (period, phase) = (heights.size, rng.below(heights.size))

  // Its peaks leave one byte, or just a thousandth.
  capacity = each(800 * gb + 1, (800_000 * gb).ceil_div(999))
  today = rng.between(max(2 * period, 15), history.days_kept - 1)
  forecast = forecast_of(today, capacity, day => {
    500 * gb + rounded(F64(300 * gb) * heights[(day + phase) % period])
  })

  expect forecast.evidence.jumps.is_empty() and forecast.evidence.growth is none
  if was_read_full(forecast) { expect_full(forecast) } else { expect has_no_day(forecast) }
}

test "a level cycle that refills a day early isn't due" {
  used = [7, 7, 7, 7, 7, 6, 2].flat_map(days => List.filled_by(days, age => 800 - 60 * min(age, 5)))
  forecast = forecast_in_gb(used.size - 1, 830, day => used[day])
  expect has_no_day(forecast) and forecast.evidence.jumps.is_empty()
}

test "a new disk that has settled into a level cycle isn't due" {
  forecast = forecast_in_gb(33, 830, day => if day < 11 {
    500 * day / 11
  } else {
    500 + (day - 11) % 7 * 50
  })

  expect has_no_day(forecast) and forecast.evidence.peak_bytes == 800 * gb
}

test "a level cycle gets no day, however early or late each turn of it begins" {
  set_time_limit(120s)
  (shape, noise) = (each(Shape.all), each(0, gb))
  var rng = random.new(u64(100 * Int(shape) + each(0..100)))
  turn = shape.heights(rng.between(4, 20), edit rng)
  var heights = List<F64>()
  while heights.size < history.days_kept {
    heights.extend(List.filled(rng.between(1, turn.size / 2), 0.0) + turn)
  }

  today = rng.between(6 * turn.size - 1, history.days_kept - 1)
  forecast = forecast_of(today, 810 * gb, day => {
    500 * gb + rounded(F64(300 * gb) * heights[day]) - rng.between(0, noise)
  })

  expect has_no_day(forecast)
}

// A disk that's read every hour, and has 300 GB deleted as soon as it's seen to reach 800 GB.
fn forecast_at_threshold(days: Int, start: Int, hourly: Int) -> Forecast {
  var past = History(), used_bytes = start
  for hour in 0..24 * days {
    used_bytes += hourly
    past.record(Reading { at: Moment.epoch() + 1h * hour, used_bytes, capacity_bytes: 850 * gb })
    if used_bytes >= 800 * gb { used_bytes -= 300 * gb }
  }

  make(past)
}

test "a disk that's cleaned whenever it reaches a threshold isn't growing" {
  forecast = forecast_at_threshold(156, 668_276_025_320, 3_784_660_327)
  expect forecast.status is :cycling and has_no_day(forecast)
}

// Now and then each peak really is read a little higher than the last, for months on end.
test "disks that are cleaned at a threshold get no warning, and are seldom taken for growth" {
  set_time_limit(120s)
  var rng = random.new(0)
  forecasts = List.filled_by(1000, _ => {
    days = rng.between(60, history.days_kept)
    forecast =
      forecast_at_threshold(days, rng.between(500 * gb, 800 * gb), rng.between(gb / 2, 4 * gb))
    expect not outlook.is_sooner(forecast.outlook.likely, days + 90) and forecast.surge is none
    forecast
  })

  expect forecasts.count(forecast => forecast.status is :growing) <= 10
}

test "a level cycle's unseen peak isn't a purge that growth has made up for" {
  forecast = forecast_of(67, 815 * gb, day => {
    if 31 <= day <= 33 { return none }
    (500 + 60 * max((day + 10) % 21 - 15, 0)) * gb + day * day % 11 * gb / 10
  })

  expect forecast.status is :cycling and has_no_day(forecast)
}

test "a noisy level cycle that's been seen three times isn't growth, whenever its agent was silent" {
  set_time_limit(120s)
  (shape, is_off_at_weekends) = (each(Shape.all), each(false, true))
  var rng = random.new(u64(200 * Int(shape) + each(0..200)))
  period = rng.between(8, 31)
  (heights, phase) = (shape.heights(period, edit rng), rng.below(period))
  today = rng.between(3 * period + 3, 5 * period)
  (silent_from, silent_days) = (rng.between(period, 2 * period), rng.between(1, period / 2))

  forecast = forecast_of(today, 900 * gb, day => {
    is_silent = if is_off_at_weekends { day % 7 >= 5 } else { 0 <= day - silent_from < silent_days }
    if is_silent { return none }
    500 * gb + rounded(F64(300 * gb) * heights[(day + phase) % period]) + rng.between(-gb, gb)
  })

  expect forecast.evidence.growth is none
}
