import ./samples { reading_on, step_at }

// Takes a reading on each of `days`, and judges the forecasts that were made on the way. The first
// is made on day 15.
fn live_through(days: [Int], used: fn(Int) -> Int, capacity: fn(Int) -> Int) -> List<Judged> {
  var past = History(), track = TrackRecord()
  for day in days {
    past.record(reading_on(day, min(used(day), capacity(day)), capacity(day)))
    track.note(forecast.make(past), past)
  }

  track.judge(past)
}

fn first_days(count: Size) -> List<Int> { List.filled_by(count, day => day) }

test "warnings that come true are right" {
  judged = live_through(first_days(70), day => 500 + 10 * day, _ => 1000)
  expect judged.map(one => one.made_on) == [15, 22, 29, 36, 43].map(date_of)
  expect judged.all(one => one.predicted_full_on == date_of(50) and one.filled_on == date_of(50))
  expect summarize(judged) == Accuracy { right: 5, mean_peak_error_percent: 0.0 }
}

test "a warning is a false alarm once its day is well past" {
  // Day 50 was 35 days off, so it has until day 58.
  (count, verdict) = each((59, Verdict.pending), (60, Verdict.false_alarm))
  first = live_through(first_days(count), day => 500 + 10 * min(day, 15), _ => 1000)[0]
  expect first.verdict == verdict and first.peak_error_percent == 14.0
}

test "an all-clear is wrong if the disk fills within four weeks" {
  judged = live_through(first_days(51), day => 500 + step_at(day, 50, 500), _ => 1000)
  expect judged.map(one => one.verdict).first_items(2) == [Verdict.right, Verdict.filled_sooner]
  expect summarize(judged).filled_sooner == 4
}

test "a warning that gave far too long is wrong" {
  (filled, verdict) = each((41, Verdict.filled_sooner), (42, Verdict.right))
  judged =
    live_through(first_days(45), day => 500 + 10 * day + step_at(day, filled, 500), _ => 1000)
  expect judged[0].verdict == verdict
}

test "a warning isn't blamed for a resize, or for an agent's silence" {
  enlarged =
    live_through(first_days(70), day => 500 + 10 * day, day => 1000 + step_at(day, 45, 4000))
  expect enlarged[0].verdict is :resized and summarize(enlarged).false_alarms == 0
  expect live_through(first_days(16) + [90], day => 500 + 10 * day, _ => 1000)[0].verdict
    is :unobserved
}

test "half a year of forecasts is kept" {
  expect live_through(first_days(300), _ => 500, _ => 1000).size == 26
}

test "a missed warning doesn't become right once the day that it filled is forgotten" {
  days = first_days(each(190..205)).filter(day => not 22 <= day <= 26)
  judged = live_through(days, day => if day == 16 { 1000 } else { 500 }, _ => 1000)
  expect judged[0].made_on != date_of(15) or judged[0].verdict is :filled_sooner
}

test "a disk that stays full keeps no forecast for longer than the readings that judge it" {
  expect live_through(first_days(300), day => 500 + step_at(day, 100, 500), _ => 1000).is_empty()
}

test "a forecast isn't judged on one reading and then months of silence" {
  rate = each(10, 0)
  first = live_through(
    first_days(17) + [90],
    day => 500 + rate * day + step_at(day, 30, 500),
    _ => 1000,
  )[0]
  expect first.verdict is :unobserved and first.peak_error_percent is none
}

test "a forecast isn't blamed for a disk that's shrunk until it's full" {
  first = live_through(first_days(21), _ => 500, day => 1000 - step_at(day, 20, 600))[0]
  expect first.verdict is :resized
}

// A steady disk is also read at `hour` on `full_on`, and is then full. Its usual reading is at
// noon.
fn first_verdict_if_full_at(full_on: Int, hour: Int) -> Judged {
  var past = History(), track = TrackRecord()
  for now in 0..50 * 24 {
    is_full = now == 24 * full_on + hour
    if not is_full and now % 24 != 12 { continue }
    used_bytes = if is_full { 1000 } else { 500 }
    past.record(history.Reading { at: Moment.epoch() + 1h * now, used_bytes, capacity_bytes: 1000 })
    track.note(forecast.make(past), past)
  }

  track.judge(past)[0]
}

test "an all-clear is wrong if the disk fills that very evening" {
  expect first_verdict_if_full_at(15, 20).verdict is :filled_sooner
}

test "a forecast is judged by whatever filling comes after it, and by none that came before" {
  (day, hour) = (each(14..50), each(0, 11, 13, 23))
  first = first_verdict_if_full_at(day, hour)
  expect first.made_on == date_of(15)
  expect first.filled_on == if (day, hour) > (15, 12) { some(date_of(day)) } else { none }
}

test "a past forecast is the trend's, though the disk was surging when it was made" {
  judged = live_through(first_days(68), day => 400 + 100 * max(day - 62, 0), _ => 1000)
  expect judged.last()?.made_on == date_of(64) and judged.last()?.predicted_full_on is none
}

test "stalling with under a thousandth free is judged as filling is" {
  rate = each(0, 10_000)
  [filled, stalled] = [1_000_000, 999_001].map(most => {
    judged = live_through(
      first_days(90),
      day => min(500_000 + rate * day + step_at(day, 50, 500_000), most),
      _ => 1_000_000,
    )
    judged.map(one => (one.made_on, one.filled_on, one.verdict))
  }) else panic("there are two")

  expect stalled == filled
}
