// Weekly cycles with a week, such as a holiday, that climbs less than usual.
import random
import ../history
import ../samples { gb, step_at }
import ../series { rounded }
import ./helpers { expect_truth, forecast_in_gb, forecast_of, is_within_a_tenth, Truth }
import ./shapes { draw, Shape }

// Fills by 50 GB a day and is cleaned each week, but stays at its trough on days 35 to 41.
fn quiet_in_week_five(day: Int) -> Int {
  if day / 7 == 5 { 500 } else { 500 + 50 * (day % 7) }
}

test "a quiet week isn't a purge and an addition" {
  forecast = forecast_in_gb(each(49..=100), 850, quiet_in_week_five)
  expect_truth(forecast, Truth { period: 7, rate: 0, days_remaining: none })
}

test "a quiet week doesn't cost a growing disk its day" {
  today = each(49..=99)
  forecast = forecast_in_gb(today, 1000, day => quiet_in_week_five(day) + 2 * day)
  expect_truth(forecast, Truth { period: 7, rate: 2 * gb, days_remaining: 100 - today })
}

test "a quiet week may start on any day of the week" {
  (start, today) = (each(35..42), each(56..70))
  forecast = forecast_in_gb(
    today,
    1000,
    day => 500 + 2 * day + if 0 <= day - start < 7 { 0 } else { 50 * (day % 7) },
  )
  expect_truth(forecast, Truth { period: 7, rate: 2 * gb, days_remaining: 100 - today })
}

test "two quiet weeks are holidays, but one in every four is a longer cycle" {
  (quiet, period) = each((Set.of([5, 11]), 7), (Set.of([3, 7, 11, 15]), 28))
  forecast = forecast_in_gb(
    126,
    1100,
    day => 500 + 2 * day + if quiet.has(day / 7) { 0 } else { 50 * (day % 7) },
  )
  expect_truth(forecast, Truth { period, rate: 2 * gb, days_remaining: 24 })
}

// A weekly disk whose peaks climb by `rate`, and whose odd week starts at a trough on `odd_from`.
data OddWeek { heights: List<F64>, swing: Int, rate: Int, trough_rate: Int, odd_from: Int }

fn draw_odd_week(edit rng: random.Rng, shape: Shape, is_growing: Bool) -> OddWeek {
  heights = shape.heights(7, edit rng)
  trough = heights.find_min_by(height => height) else panic("a week has days")
  rate = if is_growing { rng.between(gb / 2, 5 * gb) } else { 0 }
  OddWeek {
    heights: heights[trough..] + heights[..trough],
    swing: rng.between(100 * gb, 500 * gb),
    rate,
    trough_rate: if rng.chance(0.75) { rate } else { 0 },
    odd_from: draw(edit rng, 21, 100),
  }
}

// In the odd week, usage climbs by only `share` of what it usually does.
fn OddWeek.used_on(self, day: Int, share: F64) -> Int {
  (trough, peak) = (@trough_rate * day, @swing + @rate * day)
  height = @heights[(day - @odd_from).floor_mod(7)]
    * if 0 <= day - @odd_from < 7 { share } else { 1.0 }
  1000 * gb + trough + rounded(height * F64(peak - trough))
}

test "one quiet week changes nothing, from the next peak until it's too old to be kept" {
  set_time_limit(120s)
  (shape, is_growing, is_noisy) = (each(Shape.all), each(true, false), each(false, true))
  var rng = random.new(u64(100 * Int(shape) + each(0..100)))
  disk = draw_odd_week(edit rng, shape, is_growing)
  share = if rng.chance(0.5) { 0.0 } else { 0.95 * rng.float() }
  noise = if not is_noisy { 0 } else if is_growing { disk.rate / 4 } else { gb / 2 }

  last_peak = disk.heights.find_last_where(height => height == 1.0) else panic("a week has a peak")
  first_day = disk.odd_from + 7 + last_peak + 1
  aging_out = disk.odd_from + history.days_kept - rng.between(-7, 21)
  today = [first_day, rng.between(first_day, aging_out), aging_out][rng.below(3)]
  days_remaining = rng.between(3, 200)
  capacity = 1000 * gb
    + disk.swing
    + if is_growing { disk.rate * (today + days_remaining) } else { gb }
  forecast =
    forecast_of(today, capacity, day => { disk.used_on(day, share) + rng.between(-noise, noise) })

  expect_truth(forecast, Truth {
    period: 7,
    rate: disk.rate,
    days_remaining: if is_growing { days_remaining } else { none },
  })
}

test "a purge and a later addition that move the troughs are jumps, and not a quiet week" {
  set_time_limit(120s)
  is_growing = each(true, false)
  var rng = random.new(u64(each(0..300)))
  drawn = draw_odd_week(edit rng, :fill, is_growing)
  disk = OddWeek { ..drawn, trough_rate: drawn.rate }
  (purged_on, added_on) = (disk.odd_from - rng.between(0, 2), disk.odd_from + rng.between(4, 14))
  size = rng.between(disk.swing / 2, 2 * disk.swing)
  forecast = forecast_of(added_on + rng.between(20, 59), 9000 * gb, day => {
    disk.used_on(day, 1.0) - step_at(day, purged_on, size) + step_at(day, added_on, size)
  })

  [purge, addition] = forecast.evidence.jumps else panic("there aren't two jumps")
  expect is_within_a_tenth(F64(purge.bytes), -size) and is_within_a_tenth(F64(addition.bytes), size)
}
