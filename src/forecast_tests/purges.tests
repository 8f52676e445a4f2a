// Steady growth that has been purged two or more times.
import random
import ../history
import ../samples { gb, step_at }
import ./helpers { expect_truth, forecast_in_gb, forecast_of, has_no_day, Step, Truth }
import ./shapes { draw }

test "a disk that was purged twice is warned from four days after a third purge was due" {
  today = each(97..=120)
  forecast = forecast_in_gb(today, 1000, day => {
    800 + 5 * day - step_at(day, 39, 203) - step_at(day, 66, 198)
  })

  expect_truth(forecast, Truth {
    rate: 5 * gb,
    jumps: [Step { day: 39, bytes: -203 * gb }, Step { day: 66, bytes: -198 * gb }],
    days_remaining: 121 - today,
  })
}

test "a disk that was purged three times is warned from four days after a fourth purge was due" {
  today = each(138..=159)
  forecast = forecast_in_gb(today, 1000, day => {
    800 + 5 * day - step_at(day, 39, 203) - step_at(day, 66, 198) - step_at(day, 100, 197)
  })

  expect_truth(forecast, Truth {
    rate: 5 * gb,
    jumps: [
      Step { day: 39, bytes: -203 * gb },
      Step { day: 66, bytes: -198 * gb },
      Step { day: 100, bytes: -197 * gb },
    ],
    days_remaining: 160 - today,
  })
}

test "two level peaks are a cycle while usage is no higher, though a third fall is overdue" {
  forecast = forecast_in_gb(each(50..=86), 800, day => match day {
    0..=27 => 500 + 10 * day
    28..=47 => 580 + 10 * (day - 28)
    else => 580 + 5 * (day - 48)
  })

  expect_truth(forecast, Truth { period: 20, rate: 0, days_remaining: none })
}

test "three level peaks are a cycle while usage is no higher, though a fourth fall is overdue" {
  forecast = forecast_in_gb(each(138..=149), 1000, day => match day {
    0..=38 => 710 + 5 * day
    39..=65 => 770 + 5 * (day - 39)
    66..=99 => 735 + 5 * (day - 66)
    else => 655 + 5 * (day - 100)
  })

  expect forecast.status is :cycling and has_no_day(forecast)
}

test "a third cleanup that was due in a silence isn't overdue, even if the peaks weren't level" {
  today = each(60..=80)
  forecast = forecast_of(today, 2000 * gb, day => {
    if 50 <= day < today { none } else { (500 + 3 * day + 15 * (day % 20)) * gb }
  })

  expect forecast.evidence.cycle?.period_days == 20 and forecast.evidence.jumps.is_empty()
}

test "a level week that's seldom read isn't a climb with two purges" {
  silent = [3, 4, 9, 13, 14, 15, 16, 18, 19, 20, 21, 22, 23]
  forecast = forecast_of(26, 1550 * gb, day => {
    if silent.has(day) { return none }
    (1000 + 100 * min((day + 2) % 7, 5)) * gb - day % 5 * gb / 2
  })

  expect forecast.evidence.growth is none and has_no_day(forecast)
}

// A disk that grows steadily from `start`, apart from its `purges`.
data Purged { start: Int, rate: Int, purges: List<Step>, noise: Int, has_gaps: Bool }

fn Purged.used_on(self, day: Int) -> Int {
  @start + @rate * day + @purges.sum(purge => step_at(day, purge.day, purge.bytes))
}

fn Purged.overdue_from(self) -> Int {
  waits = List.filled_by(@purges.size - 1, i => @purges[i + 1].day - @purges[i].day)
  @purges[@purges.size - 1].day + (waits.max() else panic("there are two purges")) + 4
}

// Checks its forecast on `today` by README.md's rule for two or more purges.
fn Purged.expect_rule(self, today: Int, edit rng: random.Rng) {
  days_remaining = rng.between(3, 200)
  forecast = forecast_of(today, @used_on(today + days_remaining), day => {
    shows_a_purge = @purges.any(purge => purge.day - 1 <= day <= purge.day)
    if @has_gaps and day < today and not shows_a_purge and rng.chance(0.1) { return none }
    @used_on(day) + rng.between(-@noise, @noise)
  })

  // Within `doubt` of a limit, the noise or a day's growth decides which side a disk is on.
  latest = @purges.last_items(3)
  peaks = latest.map(purge => @used_on(purge.day - 1)).sorted()
  (band, doubt) = (-latest.map(purge => purge.bytes).sorted()[0] / 10, 3 * @noise + @rate / 10)
  highest = peaks[peaks.size - 1]
  (apart, beyond) = (highest - peaks[0], @used_on(today) - highest)
  if apart < band - doubt and beyond <= 0 {
    expect forecast.evidence.growth is none
  } else if today >= @overdue_from() and max(apart, beyond) > band + doubt {
    // Three or more that kept a schedule were cleanups, and needn't be listed. Nothing else may be.
    listed = forecast.evidence.jumps.map(jump => jump.by.day_number())
    jumps = @purges.filter(purge => @purges.size == 2 or listed.has(purge.day))
    expect_truth(forecast, Truth { rate: @rate, jumps, days_remaining })
  }
}

test "two purges hide growth only while a third isn't overdue, or their level peaks aren't passed" {
  set_time_limit(120s)
  (noise, has_gaps) = (each(0, gb / 4), each(false, true))
  var rng = random.new(u64(each(0..600)))
  (rate, first_day, wait) = (rng.between(gb, 7 * gb), draw(edit rng, 2, 50), draw(edit rng, 7, 60))

  // A purge that frees about what has grown since the last makes the peaks level.
  refill = max(rate * wait + rng.between(-20 * gb, 20 * gb), 20 * gb)
  first = Step { day: first_day, bytes: -[refill, rng.between(20 * gb, 500 * gb)][rng.below(2)] }
  second = Step {
    day: first_day + wait,
    bytes: [first.bytes, -rng.between(20 * gb, 500 * gb)][rng.below(2)],
  }

  disk = Purged { start: 2000 * gb, rate, purges: [first, second], noise, has_gaps }
  (overdue_from, last_day) = (disk.overdue_from(), history.days_kept - 1)
  today = [
    overdue_from,
    rng.between(overdue_from, last_day),
    rng.between(second.day + 1, last_day),
  ][rng.below(3)]

  disk.expect_rule(today, edit rng)
}

test "three to six purges hide growth only while the next isn't overdue, or their peaks are level" {
  set_time_limit(120s)
  (noise, has_gaps) = (each(0, gb / 4), each(false, true))
  var rng = random.new(u64(each(0..600)))
  (rate, count, aims_at_level) = (rng.between(gb, 7 * gb), rng.between(3, 6), rng.chance(0.3))
  waits = List.filled_by(count - 1, _ => draw(edit rng, 7, 150 / count))
  first_day = draw(edit rng, 2, 25)
  purges = List.filled_by(count, i => {
    refill = waits.get(i).map(wait => max(rate * wait + rng.between(-5 * gb, 5 * gb), 40 * gb))
    freed = (if aims_at_level { refill } else { none }) else rng.between(60 * gb, 380 * gb)
    Step { day: first_day + waits[..i].sum(), bytes: -freed }
  })

  disk = Purged { start: 3000 * gb, rate, purges, noise, has_gaps }
  disk.expect_rule(draw(edit rng, disk.overdue_from(), history.days_kept - 1), edit rng)
}
