// Regular cycles whose peaks climb steadily.
import random
import ../history
import ../samples { gb }
import ../series { rounded }
import ./helpers { expect_truth, forecast_in_gb, forecast_of, Truth }
import ./shapes { draw, Shape }

test "a three-week cycle with several humps is warned as its peaks climb" {
  heights = [
    300, 20, 250, 90, 280, 0, 170, 260, 40, 220, 130, 290, 60, 200, 10, 240, 110, 270, 30, 150, 80,
  ]
  forecast = forecast_in_gb(120, 1100, day => 500 + 2 * day + heights[day % 21])
  expect_truth(forecast, Truth { period: 21, rate: 2 * gb, days_remaining: 30 })
}

test "one unseen peak doesn't hide that the others are climbing" {
  missing = 16 * each(1..=8) - 1
  forecast = forecast_of(138, 1136 * gb, day => {
    if day == missing { none } else { (500 + 2 * day + 60 * max(day % 16 - 10, 0)) * gb }
  })

  expect_truth(forecast, Truth { period: 16, rate: 2 * gb, days_remaining: 30 })
}

test "any regular cycle's growth is measured from five peaks, even if some days are missing" {
  set_time_limit(120s)
  (shape, is_noisy, has_gaps) = (each(Shape.all), each(false, true), each(false, true))
  var rng = random.new(u64(50 * Int(shape) + each(0..50)))
  (period, swing) = (rng.between(2, 31), rng.between(200 * gb, 500 * gb))
  (heights, phase) = (shape.heights(period, edit rng), rng.below(period))
  today = draw(edit rng, max(5 * period, 16), history.days_kept - 1)
  (rate, days_remaining) = (rng.between(gb / 2, 5 * gb), rng.between(3, 200))
  noise = if is_noisy { rate * min(period, 20) / 20 } else { 0 }
  missing = List.filled_by(if has_gaps { today / 20 } else { 0 }, _ => rng.between(1, today - 2))

  forecast = forecast_of(today, 500 * gb + swing + rate * (today + days_remaining), day => {
    if missing.has(day) { return none }
    height = rounded(F64(swing) * heights[(day + phase) % period])
    500 * gb + rate * day + height + rng.between(-noise, noise)
  })

  expect_truth(forecast, Truth { period, rate, days_remaining })
}
