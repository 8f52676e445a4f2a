// Cycles that climb by a different amount in each turn.
import random
import ../forecast { date_of }
import ../history
import ../samples { days_since_cleanup, gb, sawtooth, step_at }
import ../series { Point, rounded }
import ../trend
import ./helpers { forecast_in_gb, forecast_of, has_no_day, is_within_a_tenth }
import ./shapes { draw, MonthlyShape, Shape }

// Climbs for 30 days at a time, and by a different amount each time.
fn uneven_climb(day: Int) -> Int { [10, 12, 9, 10, 9, 10, 10][day / 30] * (day % 30) }

test "uneven monthly peaks that gain 300 GB are growing, on any day until the disk is full" {
  today = each(182..=208)
  forecast = forecast_in_gb(today, 1000, day => 300 + 2 * day + uneven_climb(day))
  expect forecast.status is :growing and forecast.evidence.cycle?.period_days == 30
  expect is_within_a_tenth(forecast.evidence.growth?.bytes_per_day else 0.0, 2 * gb)
  expect forecast.outlook.likely is some(195..=215) and forecast.evidence.jumps.is_empty()
}

test "uneven peaks over level troughs aren't growth, and nor are level peaks over rising ones" {
  for forecast in [
    forecast_in_gb(185, 1000, day => 300 + uneven_climb(day)),
    forecast_in_gb(185, 1000, day => 900 - (20 - 2 * (day / 30)) * (29 - day % 30)),
  ] {
    expect forecast.status is :cycling and has_no_day(forecast)
  }
}

// One turn of a cycle, with how high usage is on each of its days, from 0 to about 1.
data Turn { first_day: Int, heights: List<F64> }

fn Turn.peak_day(self) -> Int {
  highest = @heights.max_by(it => it)
  @first_day + (@heights.find_last_where(it => it == highest) else panic("a turn has days"))
}

// These two give a year of turns, from the one that has `first_day`.
fn fixed_turns(shape: Shape, period: Int, first_day: Int, edit rng: random.Rng) -> List<Turn> {
  (heights, start) = (shape.heights(period, edit rng), first_day - rng.below(period))
  trough = heights.find_min_by(height => height) else panic("a turn has days")
  from_trough = heights[trough..] + heights[..trough]
  List.filled_by(365 / period, i => Turn { first_day: start + i * period, heights: from_trough })
}

fn monthly_turns(shape: MonthlyShape, first_day: Int, edit rng: random.Rng) -> List<Turn> {
  // No other hump is so high that growth would make it the month's peak.
  random_heights = [0.0] + List.filled_by(30, _ => rng.float() / 2.0)
  cleaned_on = rng.between(1, 31)
  var turns = List<Turn>(), start = first_day - days_since_cleanup(first_day, cleaned_on)
  for _ in 0..12 {
    length = 31 - days_since_cleanup(start + 31, cleaned_on)
    heights = List.filled_by(length, age => shape.height(age, length, random_heights))
    turns.push(Turn { first_day: start, heights })
    start += length
  }

  turns
}

// Has each turn climb from 0, by up to `spread` more or less than usual.
fn unevenly(turns: [Turn], spread: F64, edit rng: random.Rng) -> List<Turn> {
  turns.map(turn => {
    lowest = turn.heights.min_by(it => it) else panic("a turn has days")
    scale = 1.0 + spread * (2.0 * rng.float() - 1.0)
    Turn { ..turn, heights: turn.heights.map(it => scale * (it - lowest)) }
  })
}

fn height_on(day: Int, turns: [Turn]) -> F64 {
  turn = turns.last_where(it => it.first_day <= day) else panic("the turns cover every day")
  turn.heights[day - turn.first_day]
}

// Draws a disk with steady troughs, and five peaks that usage has fallen from. Those may gain more
// than the troughs do, or less.
fn expect_uneven_growth(even: [Turn], first_day: Int, edit rng: random.Rng) {
  turns = unevenly(even, F64(draw(edit rng, 5, 30)) / 100.0, edit rng)
  peak_days = turns.map(turn => turn.peak_day()).filter(day => day >= first_day)
  today = draw(edit rng, max(peak_days[4] + 2, first_day + 15), first_day + history.days_kept - 1)
  (swing, rate) = (rng.between(200 * gb, 400 * gb), rng.between(gb / 2, 5 * gb))
  widening = if rng.chance(0.5) { 0 } else { rng.between(-gb / 2, gb / 2) }
  noise = if rng.chance(0.5) { 0 } else { rate * min(turns[0].heights.size, 20) / 20 }
  used = List.filled_by(today - first_day + 1, d => {
    height = height_on(first_day + d, turns) * F64(swing + widening * d)
    300 * gb + rate * d + rounded(height) + rng.between(-noise, noise)
  })

  // Near half the troughs' rate, noise decides which side of the rule a disk is on.
  peaks = peak_days
    .filter(day => day < today)
    .map(day => Point { day, bytes: F64(used[day - first_day]) })
  if trend.fit(peaks).rate < 0.55 * F64(rate) { return }

  has_gaps = rng.chance(0.5)
  forecast = forecast_of(today, 900 * gb + rate * used.size, day => {
    is_extreme = peak_days.has(day) or (day >= first_day and height_on(day, turns) == 0.0)
    may_be_missing = has_gaps and first_day + 14 < day < today and not is_extreme
    if may_be_missing and rng.chance(0.05) { none } else { used.get(day - first_day) }
  })

  expect forecast.status is :growing and forecast.outlook.likely is not none
}

test "any fixed cycle is growing if its troughs climb and its uneven peaks keep half their pace" {
  set_time_limit(120s)
  shape = each(Shape.all)
  var rng = random.new(u64(300 * Int(shape) + each(0..300)))
  period = [7, 30, rng.between(2, 31)][rng.below(3)]
  turns = fixed_turns(shape, period, 0, edit rng)
  expect_uneven_growth(turns, 0, edit rng)
}

test "a calendar cycle is growing if its troughs climb and its uneven peaks keep half their pace" {
  set_time_limit(120s)
  shape = each(MonthlyShape.all)
  var rng = random.new(u64(100 * Int(shape) + each(0..100)))
  first_day = rng.below(1461)
  turns = monthly_turns(shape, first_day, edit rng)
  expect_uneven_growth(turns, first_day, edit rng)
}

// Of 500 disks whose peaks differ only by chance, how many are given a day.
fn false_days(period: Int, trough_rate: Int, noise: Int) -> Int {
  var rng = random.new(0)
  forecasts = List.filled_by(500, _ => {
    even = fixed_turns(:fill, period, 0, edit rng)
    (turns, swing) = (unevenly(even, 0.2, edit rng), F64(rng.between(200 * gb, 400 * gb)))
    used = List.filled_by(rng.between(151, history.days_kept), day => {
      // The troughs rise from far enough below that they never catch up with the peaks.
      lift = F64(trough_rate * (day - history.days_kept)) * (1.0 - height_on(day, even))
      300 * gb + rounded(swing * height_on(day, turns) + lift) + rng.between(-noise, noise)
    })

    forecast_of(used.size - 1, 1000 * gb, day => used[day])
  })

  forecasts.count(forecast => not has_no_day(forecast))
}

// README.md gives these limits.
test "uneven peaks that are level are seldom given a day" {
  set_time_limit(120s)
  (period, trough_rate, most) = each((30, 0, 29), (7, 0, 18), (30, gb, 38), (7, gb, 16))
  expect false_days(period, trough_rate, noise: each(0, gb)) <= most
}

test "peaks that have stopped at a quota aren't growth, though their troughs go on climbing" {
  forecast = forecast_of(each(165..=181), 800 * gb, day => {
    (trough, peak) = (300 + day, 600 + min(day, 125))
    (trough + sawtooth(day, 7, peak - trough)) * gb + day * day % 101 * gb / 100
  })

  expect forecast.status is :cycling and has_no_day(forecast)
}

test "a jump since an uneven cycle's last trough still lifts its peaks" {
  forecast = forecast_in_gb(129, 1050, day => {
    300 + 2 * day + (46 + day / 7 * 5 % 9) * (day % 7) + step_at(day, 128, 250)
  })

  expect forecast.evidence.jumps.last()?.by == date_of(128) and forecast.outlook.likely == 129
}

test "an uneven week that grows beneath a longer cycle's level peaks isn't growth" {
  period = each(14, 21, 28, 30, 35)
  forecast = forecast_of(each(169..=181), 1000 * gb, day => {
    week = 200 + day + (18 + day / 7 * 3 % 5) * (day % 7)
    if day % period == 10 { 950 * gb + day * day % 1009 * gb / 1000 } else { week * gb }
  })

  expect forecast.status is :cycling and has_no_day(forecast)
}
