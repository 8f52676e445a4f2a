import random
import ./forecast_tests/helpers {
  expect_due_in, expect_truth, forecast_in_gb, forecast_of, has_no_day, is_within_a_tenth, Truth,
}
import ./forecast_tests/shapes { draw, MonthlyShape, Shape }
import ./samples { days_since_cleanup, gb, history_of, reading_on, sawtooth, step_at }
import ./series { Point }
import ./trend

test "each kind of history gets its status" {
  expect make(History()).status is :unmeasured
  expect forecast_of(8, 1000, _ => 500).status is :learning
  expect forecast_of(0, 1000, _ => 1000).status is :full
  expect forecast_of(29, 1000, _ => 500).status is :steady
  expect forecast_of(29, 1000, day => 500 - day).status is :steady
  expect forecast_of(29, 1000, day => 500 + day).status is :growing
  expect forecast_of(29, 1000, day => 690 + sawtooth(day, 7, 300)).status is :cycling
}

test "enlarging a growing disk moves its day, and adds only a resize to the evidence" {
  small = forecast_of(30, 1000, day => 500 + 10 * day)
  sent = List.filled_by(31, day => reading_on(day, 500 + 10 * day, 1000 + step_at(day, 20, 1000)))
  enlarged = make(history_of(sent))
  resize = Resize { on: date_of(20), from_bytes: 1000, to_bytes: 2000 }
  expect enlarged.evidence == Evidence { ..small.evidence, resizes: [resize] }
  expect small.outlook.likely == 50 and enlarged.outlook.likely == 150
}

test "a capacity that changes every day shows only its last ten resizes" {
  sent = List.filled_by(60, day => reading_on(day, 500, 1000 + day))
  resizes = make(history_of(sent)).evidence.resizes
  expect resizes.size == 10 and resizes[9].to_bytes == 1059
}

// Fills by 50 GB a day and is cleaned each week, but stays at its trough on days 35 to 41.
fn quiet_in_week_five(day: Int) -> Int {
  if day / 7 == 5 { 500 } else { 500 + 50 * (day % 7) }
}

test "a quiet week isn't a purge and an addition" {
  forecast = forecast_in_gb(each(49..=100), 850, quiet_in_week_five)
  expect_truth(forecast, Truth { period: 7, rate: 0, days_remaining: none })
}

test "a quiet week doesn't cost a growing disk its day" {
  today = each(49..=99)
  forecast = forecast_in_gb(today, 1000, day => quiet_in_week_five(day) + 2 * day)
  expect_truth(forecast, Truth { period: 7, rate: 2 * gb, days_remaining: 100 - today })
}

// A weekly disk whose peaks climb by `rate`, and whose odd week starts at a trough on `odd_from`.
data OddWeek { heights: List<F64>, swing: Int, rate: Int, trough_rate: Int, odd_from: Int }

fn draw_odd_week(edit rng: random.Rng, shape: Shape, is_growing: Bool) -> OddWeek {
  heights = shape.heights(7, edit rng)
  trough = heights.find_min_by(height => height) else panic("a week has days")
  rate = if is_growing { rng.between(gb / 2, 5 * gb) } else { 0 }
  OddWeek {
    heights: heights[trough..] + heights[..trough],
    swing: rng.between(100 * gb, 500 * gb),
    rate,
    trough_rate: if rng.chance(0.75) { rate } else { 0 },
    odd_from: draw(edit rng, 21, 100),
  }
}

// In the odd week, usage climbs by only `share` of what it usually does.
fn OddWeek.used_on(self, day: Int, share: F64) -> Int {
  (trough, peak) = (@trough_rate * day, @swing + @rate * day)
  height = @heights[(day - @odd_from).floor_mod(7)]
    * if 0 <= day - @odd_from < 7 { share } else { 1.0 }
  1000 * gb + trough + rounded(height * F64(peak - trough))
}

test "one quiet week changes nothing, from the next peak until it's too old to be kept" {
  set_time_limit(120s)
  (shape, is_growing, is_noisy) = (each(Shape.all), each(true, false), each(false, true))
  var rng = random.new(u64(100 * Int(shape) + each(0..100)))
  disk = draw_odd_week(edit rng, shape, is_growing)
  share = if rng.chance(0.5) { 0.0 } else { 0.95 * rng.float() }
  noise = if not is_noisy { 0 } else if is_growing { disk.rate / 4 } else { gb / 2 }

  last_peak = disk.heights.find_last_where(height => height == 1.0) else panic("a week has a peak")
  first_day = disk.odd_from + 7 + last_peak + 1
  aging_out = disk.odd_from + history.days_kept - rng.between(-7, 21)
  today = [first_day, rng.between(first_day, aging_out), aging_out][rng.below(3)]
  days_remaining = rng.between(3, 200)
  capacity = 1000 * gb
    + disk.swing
    + if is_growing { disk.rate * (today + days_remaining) } else { gb }
  forecast =
    forecast_of(today, capacity, day => { disk.used_on(day, share) + rng.between(-noise, noise) })

  expect_truth(forecast, Truth {
    period: 7,
    rate: disk.rate,
    days_remaining: if is_growing { days_remaining } else { none },
  })
}

test "a purge and a later addition that move the troughs too are still jumps" {
  set_time_limit(120s)
  is_growing = each(true, false)
  var rng = random.new(u64(each(0..300)))
  drawn = draw_odd_week(edit rng, :fill, is_growing)
  disk = OddWeek { ..drawn, trough_rate: drawn.rate }
  (purged_on, added_on) = (disk.odd_from - rng.between(0, 2), disk.odd_from + rng.between(4, 14))
  size = rng.between(disk.swing / 2, 2 * disk.swing)
  forecast = forecast_of(added_on + rng.between(20, 59), 9000 * gb, day => {
    disk.used_on(day, 1.0) - step_at(day, purged_on, size) + step_at(day, added_on, size)
  })

  [purge, addition] = forecast.evidence.jumps else panic("there aren't two jumps")
  expect is_within_a_tenth(F64(purge.bytes), -size) and is_within_a_tenth(F64(addition.bytes), size)
}

test "a holiday may start on any day of the week" {
  (start, today) = (each(35..42), each(56..70))
  forecast = forecast_in_gb(
    today,
    1000,
    day => 500 + 2 * day + if 0 <= day - start < 7 { 0 } else { 50 * (day % 7) },
  )
  expect_truth(forecast, Truth { period: 7, rate: 2 * gb, days_remaining: 100 - today })
}

test "two quiet weeks are holidays, but one in every four is a longer cycle" {
  (quiet, period) = each((Set.of([5, 11]), 7), (Set.of([3, 7, 11, 15]), 28))
  forecast = forecast_in_gb(
    126,
    1100,
    day => 500 + 2 * day + if quiet.has(day / 7) { 0 } else { 50 * (day % 7) },
  )
  expect_truth(forecast, Truth { period, rate: 2 * gb, days_remaining: 24 })
}

test "a jump, steady growth and a level week are no surge" {
  for today in 60..=63 {
    jumped = forecast_in_gb(today, 1000, day => 400 + day + step_at(day, 60, 400))
    expect jumped.status is :growing and jumped.surge is none and jumped.outlook.likely == 200
  }

  for today in 21..=34 {
    growing = forecast_in_gb(today, 1000, day => 300 + 20 * day)
    expect growing.status is :growing and growing.surge is none and growing.outlook.likely == 35
  }

  for today in 7..=84 {
    weekly = forecast_in_gb(today, 850, day => 500 + 50 * (day % 7))
    expect has_no_day(weekly)
  }
}

test "a surge brings the likely and earliest days forward, but never back, and leaves the latest" {
  (surge_day, earliest, likely) = each((62, 62, 62), (66, 65, 66), (75, 65, 70))
  since = Moment.epoch() + 24h * 58
  forecast = Forecast {
    newest: reading_on(60, 500, 1000),
    outlook: Outlook { earliest: 65, likely: 70, latest: 80 },
    surge: Surge { bytes_per_day: 1, since, full_at: Moment.epoch() + 24h * surge_day + 23h },
  }

  expect forecast.outlook_at(since + 48h) == Outlook { earliest, likely, latest: 80 }
}

test "a surge that fills a disk today gives it no latest day" {
  forecast = forecast_in_gb(62, 1000, day => 400 + 250 * max(day - 60, 0))
  expect forecast.outlook_at(Moment.epoch() + 24h * 62) == Outlook { earliest: 62, likely: 62 }
}

// Climbs for 30 days at a time, and by a different amount each time.
fn uneven_climb(day: Int) -> Int { [10, 12, 9, 10, 9, 10, 10][day / 30] * (day % 30) }

test "uneven monthly peaks that gain 300 GB are growing, on any day until the disk is full" {
  today = each(182..=208)
  forecast = forecast_in_gb(today, 1000, day => 300 + 2 * day + uneven_climb(day))
  expect forecast.status is :growing and forecast.evidence.cycle?.period_days == 30
  expect is_within_a_tenth(forecast.evidence.growth?.bytes_per_day else 0.0, 2 * gb)
  expect forecast.outlook.likely is some(195..=215) and forecast.evidence.jumps.is_empty()
}

test "uneven peaks over level troughs aren't growth, and nor are level peaks over rising ones" {
  for forecast in [
    forecast_in_gb(185, 1000, day => 300 + uneven_climb(day)),
    forecast_in_gb(185, 1000, day => 900 - (20 - 2 * (day / 30)) * (29 - day % 30)),
  ] {
    expect forecast.status is :cycling and has_no_day(forecast)
  }
}

// One turn of a cycle, with how high usage is on each of its days, from 0 to about 1.
data Turn { first_day: Int, heights: List<F64> }

fn Turn.peak_day(self) -> Int {
  highest = @heights.max_by(it => it)
  @first_day + (@heights.find_last_where(it => it == highest) else panic("a turn has days"))
}

// These two give a year of turns, from the one that has `first_day`.
fn fixed_turns(shape: Shape, period: Int, first_day: Int, edit rng: random.Rng) -> List<Turn> {
  (heights, start) = (shape.heights(period, edit rng), first_day - rng.below(period))
  trough = heights.find_min_by(height => height) else panic("a turn has days")
  from_trough = heights[trough..] + heights[..trough]
  List.filled_by(365 / period, i => Turn { first_day: start + i * period, heights: from_trough })
}

fn monthly_turns(shape: MonthlyShape, first_day: Int, edit rng: random.Rng) -> List<Turn> {
  // No other hump is so high that growth would make it the month's peak.
  random_heights = [0.0] + List.filled_by(30, _ => rng.float() / 2.0)
  cleaned_on = rng.between(1, 31)
  var turns = List<Turn>(), start = first_day - days_since_cleanup(first_day, cleaned_on)
  for _ in 0..12 {
    length = 31 - days_since_cleanup(start + 31, cleaned_on)
    heights = List.filled_by(length, age => shape.height(age, length, random_heights))
    turns.push(Turn { first_day: start, heights })
    start += length
  }

  turns
}

// Has each turn climb from 0, by up to `spread` more or less than usual.
fn unevenly(turns: [Turn], spread: F64, edit rng: random.Rng) -> List<Turn> {
  turns.map(turn => {
    lowest = turn.heights.min_by(it => it) else panic("a turn has days")
    scale = 1.0 + spread * (2.0 * rng.float() - 1.0)
    Turn { ..turn, heights: turn.heights.map(it => scale * (it - lowest)) }
  })
}

fn height_on(day: Int, turns: [Turn]) -> F64 {
  turn = turns.last_where(it => it.first_day <= day) else panic("the turns cover every day")
  turn.heights[day - turn.first_day]
}

// Draws a disk with steady troughs, and five peaks that usage has fallen from. Those may gain more
// than the troughs do, or less.
fn expect_uneven_growth(even: [Turn], first_day: Int, edit rng: random.Rng) {
  turns = unevenly(even, F64(draw(edit rng, 5, 30)) / 100.0, edit rng)
  peak_days = turns.map(turn => turn.peak_day()).filter(day => day >= first_day)
  today = draw(edit rng, max(peak_days[4] + 2, first_day + 15), first_day + history.days_kept - 1)
  (swing, rate) = (rng.between(200 * gb, 400 * gb), rng.between(gb / 2, 5 * gb))
  widening = if rng.chance(0.5) { 0 } else { rng.between(-gb / 2, gb / 2) }
  noise = if rng.chance(0.5) { 0 } else { rate * min(turns[0].heights.size, 20) / 20 }
  used = List.filled_by(today - first_day + 1, d => {
    height = height_on(first_day + d, turns) * F64(swing + widening * d)
    300 * gb + rate * d + rounded(height) + rng.between(-noise, noise)
  })

  // Near half the troughs' rate, noise decides which side of the rule a disk is on.
  peaks = peak_days
    .filter(day => day < today)
    .map(day => Point { day, bytes: F64(used[day - first_day]) })
  if trend.fit(peaks).rate < 0.55 * F64(rate) { return }

  has_gaps = rng.chance(0.5)
  forecast = forecast_of(today, 900 * gb + rate * used.size, day => {
    is_extreme = peak_days.has(day) or (day >= first_day and height_on(day, turns) == 0.0)
    may_be_missing = has_gaps and first_day + 14 < day < today and not is_extreme
    if may_be_missing and rng.chance(0.05) { none } else { used.get(day - first_day) }
  })

  expect forecast.status is :growing and forecast.outlook.likely is not none
}

test "any fixed cycle is growing if its troughs climb and its uneven peaks keep half their pace" {
  set_time_limit(120s)
  shape = each(Shape.all)
  var rng = random.new(u64(300 * Int(shape) + each(0..300)))
  period = [7, 30, rng.between(2, 31)][rng.below(3)]
  turns = fixed_turns(shape, period, 0, edit rng)
  expect_uneven_growth(turns, 0, edit rng)
}

test "so is a cycle with uneven peaks that follows the calendar" {
  set_time_limit(120s)
  shape = each(MonthlyShape.all)
  var rng = random.new(u64(100 * Int(shape) + each(0..100)))
  first_day = rng.below(1461)
  turns = monthly_turns(shape, first_day, edit rng)
  expect_uneven_growth(turns, first_day, edit rng)
}

// Of 500 disks whose peaks differ only by chance, how many are given a day.
fn false_days(period: Int, trough_rate: Int, noise: Int) -> Int {
  var rng = random.new(0)
  forecasts = List.filled_by(500, _ => {
    even = fixed_turns(:fill, period, 0, edit rng)
    (turns, swing) = (unevenly(even, 0.2, edit rng), F64(rng.between(200 * gb, 400 * gb)))
    used = List.filled_by(rng.between(151, history.days_kept), day => {
      // The troughs rise from far enough below that they never catch up with the peaks.
      lift = F64(trough_rate * (day - history.days_kept)) * (1.0 - height_on(day, even))
      300 * gb + rounded(swing * height_on(day, turns) + lift) + rng.between(-noise, noise)
    })

    forecast_of(used.size - 1, 1000 * gb, day => used[day])
  })

  forecasts.count(forecast => not has_no_day(forecast))
}

// README.md gives these limits.
test "uneven peaks that are level are seldom given a day" {
  set_time_limit(120s)
  (period, trough_rate, most) = each((30, 0, 29), (7, 0, 18), (30, gb, 38), (7, gb, 16))
  expect false_days(period, trough_rate, noise: each(0, gb)) <= most
}

test "peaks that have stopped at a quota aren't growth, though their troughs go on climbing" {
  forecast = forecast_of(each(165..=181), 800 * gb, day => {
    (trough, peak) = (300 + day, 600 + min(day, 125))
    (trough + sawtooth(day, 7, peak - trough)) * gb + day * day % 101 * gb / 100
  })

  expect forecast.status is :cycling and has_no_day(forecast)
}

test "a jump since an uneven cycle's last trough still lifts its peaks" {
  forecast = forecast_in_gb(129, 1050, day => {
    300 + 2 * day + (46 + day / 7 * 5 % 9) * (day % 7) + step_at(day, 128, 250)
  })

  expect forecast.evidence.jumps.last()?.by == date_of(128) and forecast.outlook.likely == 129
}

test "two old spikes don't take a disk's warning away as its usage nears them" {
  today = each(55..=139)
  forecast = forecast_in_gb(today, 1000, day => match day {
    30 => 992
    50 => 972
    else => 300 + 5 * day
  })

  expect_truth(forecast, Truth { rate: 5 * gb, days_remaining: 140 - today })
}

// Draws a disk that's within a month of full, with up to four old spikes to over 95%. A `period` of
// 1 is no cycle.
fn draw_spiked_disk(edit rng: random.Rng, period: Int, spikes: Int) -> (Forecast, Truth) {
  (rate, noise) = (rng.between(gb, 3 * gb), [0, gb / 4][rng.below(2)])
  (today, days_remaining) = (rng.between(152, history.days_kept - 1), draw(edit rng, 2, 30))
  swing = rng.between(100 * gb, 250 * gb)
  var used = List.filled_by(today + 1, day => {
    below_peak = if period == 1 { 0 } else { swing - sawtooth(day, period, swing) }
    1000 * gb - rate * (today + days_remaining - day) - below_peak + rng.between(-noise, noise)
  })

  // No two are a month apart, and no three are evenly spaced.
  first = rng.between(4, 30)
  for offset in [0, 12, 52, 71][..spikes] {
    top = rng.between(950 * gb, 999 * gb)
    for age in 0..rng.between(1, 3) { used[first + offset + age] = top }
  }

  (forecast_of(used.size - 1, 1000 * gb, day => used[day]), Truth { rate, days_remaining })
}

test "spikes that keep no schedule change nothing, however near steady growth comes to them" {
  set_time_limit(120s)
  var rng = random.new(u64(each(0..200)))
  (forecast, truth) = draw_spiked_disk(edit rng, 1, spikes: each(1..=4))
  expect_truth(forecast, truth)
}

test "nor do two such spikes cost a growing cycle its period or its day" {
  set_time_limit(120s)
  period = each(7, 30)
  var rng = random.new(u64(each(0..200)))
  (forecast, truth) = draw_spiked_disk(edit rng, period, spikes: each(1, 2))
  expect forecast.status is :growing and forecast.evidence.cycle?.period_days == period
  expect_due_in(forecast, truth.days_remaining else panic("it grows"))
}

test "an uneven week that grows beneath a longer cycle's level peaks isn't growth" {
  period = each(14, 21, 28, 30, 35)
  forecast = forecast_of(each(169..=181), 1000 * gb, day => {
    week = 200 + day + (18 + day / 7 * 3 % 5) * (day % 7)
    if day % period == 10 { 950 * gb + day * day % 1009 * gb / 1000 } else { week * gb }
  })

  expect forecast.status is :cycling and has_no_day(forecast)
}
