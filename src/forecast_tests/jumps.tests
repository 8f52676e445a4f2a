// A cycle that has had one jump, up or down.
import random
import ../forecast { Jump, date_of }
import ../history
import ../samples { gb, sawtooth, step_at }
import ../series { rounded }
import ./helpers { expect_truth, forecast_in_gb, forecast_of, Step, Truth }
import ./shapes { draw, Shape }

test "a jump that lifts a cycle's peaks past capacity is due before the next peak comes" {
  jumped = forecast_of(30, 1000, day => 500 + sawtooth(day, 7, 300) + step_at(day, 29, 250))
  expect jumped.status is :cycling and jumped.evidence.peak_bytes == 1050
  expect jumped.evidence.jumps == [Jump { after: date_of(28), by: date_of(29), bytes: 250 }]
  expect jumped.outlook.likely == 30
}

test "a purge doesn't hide monthly peaks' growth, on any day until the disk is full" {
  today = each(151..=204)
  forecast =
    forecast_in_gb(today, 1500, day => 500 + 5 * day + 10 * (day % 30) - step_at(day, 105, 270))

  expect_truth(forecast, Truth {
    period: 30,
    rate: 5 * gb,
    jumps: [Step { day: 105, bytes: -270 * gb }],
    days_remaining: max(196 - today, 0),
  })
}

test "weekly peaks that climb back past where they were before a purge aren't level" {
  (today, days_remaining) = each((129, 24), (119, 34))
  forecast =
    forecast_in_gb(today, 900, day => 500 + 2 * day + 50 * (day % 7) - step_at(day, 22, 205))

  expect_truth(forecast, Truth {
    period: 7,
    rate: 2 * gb,
    jumps: [Step { day: 22, bytes: -205 * gb }],
    days_remaining,
  })
}

test "a purge just before a cleanup isn't taken for that cleanup" {
  forecast =
    forecast_in_gb(181, 1150, day => 500 + 2 * day + 15 * (day % 21) - step_at(day, 144, 201))

  expect_truth(forecast, Truth {
    period: 21,
    rate: 2 * gb,
    jumps: [Step { day: 144, bytes: -201 * gb }],
    days_remaining: 95,
  })
}

test "an addition just after a cleanup is listed as an addition" {
  forecast =
    forecast_in_gb(181, 2036, day => 500 + 5 * day + 10 * (day % 30) + step_at(day, 122, 251))

  expect_truth(forecast, Truth {
    period: 30,
    rate: 5 * gb,
    jumps: [Step { day: 122, bytes: 251 * gb }],
    days_remaining: 18,
  })
}

test "level monthly peaks with a jump either way aren't growth" {
  jump = each(-270, 270)
  forecast = forecast_in_gb(181, 1500, day => 500 + 10 * (day % 30) + step_at(day, 105, jump))
  expect_truth(forecast, Truth {
    period: 30,
    rate: 0,
    jumps: [Step { day: 105, bytes: jump * gb }],
    days_remaining: none,
  })
}

// Draws a regular cycle that has five finished peaks, with two on each side of one jump of at least
// a third of its swing.
fn expect_truth_about_drawn_disk(seed: Int, shape: Shape, is_growing: Bool, is_noisy: Bool) {
  var rng = random.new(u64(seed))
  (period, swing) = (rng.between(2, 31), rng.between(200 * gb, 500 * gb))
  (heights, first_peak) = (shape.heights(period, edit rng), draw(edit rng, 0, period - 1))
  today = draw(edit rng, max(first_peak + 4 * period + 1, 15), history.days_kept - 1)
  last_peak = first_peak + (today - 1 - first_peak) / period * period
  jump_day = draw(edit rng, first_peak + period + 1, last_peak - period)

  // The troughs may climb or stay level, whatever the peaks do.
  some_rate = rng.between(gb / 2, if is_growing { 5 * gb } else { gb })
  rate = if is_growing { some_rate } else { 0 }
  trough_rate = if rng.chance(0.75) { rate } else { some_rate - rate }
  mean_swing = swing + (rate - trough_rate) * today / 2
  size = if rng.chance(0.2) { mean_swing } else { draw(edit rng, mean_swing / 3, 3 * mean_swing) }
  jump = if rng.chance(0.5) { size } else { -size }

  // Noise is slight if it's small beside the swing, and beside the growth that has to be measured.
  noise = if not is_noisy { 0 } else if is_growing { rate * min(period, 20) / 20 } else { gb }
  days_remaining = rng.between(3, 200)
  capacity = 3000 * gb + swing + jump + rate * today + some_rate * days_remaining
  used = List.filled_by(today + 1, day => {
    (trough, peak) = (trough_rate * day, swing + rate * day)
    height = heights[(day - first_peak - 1).floor_mod(period)]
    3000 * gb
      + trough
      + rounded(height * F64(peak - trough))
      + step_at(day, jump_day, jump)
      + rng.between(-noise, noise)
  })

  forecast = forecast_of(used.size - 1, capacity, day => used[day])
  expect_truth(forecast, Truth {
    period,
    rate,
    jumps: [Step { day: jump_day, bytes: jump }],
    days_remaining: if is_growing { days_remaining } else { none },
  })
}

test "one jump in any regular cycle is measured, and neither hides growth nor fakes it" {
  set_time_limit(120s)
  (shape, is_growing, is_noisy) = (each(Shape.all), each(true, false), each(false, true))
  expect_truth_about_drawn_disk(100 * Int(shape) + each(0..100), shape, is_growing, is_noisy)
}
