// Growing disks with old spikes that keep no schedule.
import random
import ../forecast { Forecast }
import ../history
import ../samples { gb, sawtooth }
import ./helpers { expect_due_in, expect_truth, forecast_in_gb, forecast_of, Truth }
import ./shapes { draw }

test "two old spikes don't take a disk's warning away as its usage nears them" {
  today = each(55..=139)
  forecast = forecast_in_gb(today, 1000, day => match day {
    30 => 992
    50 => 972
    else => 300 + 5 * day
  })

  expect_truth(forecast, Truth { rate: 5 * gb, days_remaining: 140 - today })
}

// Draws a disk that's within a month of full, with up to four old spikes to over 95%. A `period` of
// 1 is no cycle.
fn draw_spiked_disk(edit rng: random.Rng, period: Int, spikes: Int) -> (Forecast, Truth) {
  (rate, noise) = (rng.between(gb, 3 * gb), [0, gb / 4][rng.below(2)])
  (today, days_remaining) = (rng.between(152, history.days_kept - 1), draw(edit rng, 2, 30))
  swing = rng.between(100 * gb, 250 * gb)
  var used = List.filled_by(today + 1, day => {
    below_peak = if period == 1 { 0 } else { swing - sawtooth(day, period, swing) }
    1000 * gb - rate * (today + days_remaining - day) - below_peak + rng.between(-noise, noise)
  })

  // No two are a month apart, and no three are evenly spaced.
  first = rng.between(4, 30)
  for offset in [0, 12, 52, 71][..spikes] {
    top = rng.between(950 * gb, 999 * gb)
    for age in 0..rng.between(1, 3) { used[first + offset + age] = top }
  }

  (forecast_of(used.size - 1, 1000 * gb, day => used[day]), Truth { rate, days_remaining })
}

test "spikes that keep no schedule change nothing, however near steady growth comes to them" {
  set_time_limit(120s)
  var rng = random.new(u64(each(0..200)))
  (forecast, truth) = draw_spiked_disk(edit rng, 1, spikes: each(1..=4))
  expect_truth(forecast, truth)
}

test "one or two spikes that keep no schedule don't cost a growing cycle its period or its day" {
  set_time_limit(120s)
  period = each(7, 30)
  var rng = random.new(u64(each(0..200)))
  (forecast, truth) = draw_spiked_disk(edit rng, period, spikes: each(1, 2))
  expect forecast.status is :growing and forecast.evidence.cycle?.period_days == period
  expect_due_in(forecast, truth.days_remaining else panic("it grows"))
}
