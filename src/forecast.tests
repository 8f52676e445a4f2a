// What the statuses, resizes and surges do to a forecast. Each kind of disk is in forecast_tests/.
import ./forecast_tests/helpers { forecast_in_gb, forecast_of, has_no_day }
import ./samples { history_of, reading_on, sawtooth, step_at }

test "each kind of history gets its status" {
  expect make(History()).status is :unmeasured
  expect forecast_of(8, 1000, _ => 500).status is :learning
  expect forecast_of(0, 1000, _ => 1000).status is :full
  expect forecast_of(29, 1000, _ => 500).status is :steady
  expect forecast_of(29, 1000, day => 500 - day).status is :steady
  expect forecast_of(29, 1000, day => 500 + day).status is :growing
  expect forecast_of(29, 1000, day => 690 + sawtooth(day, 7, 300)).status is :cycling
}

test "enlarging a growing disk moves its day, and adds only a resize to the evidence" {
  small = forecast_of(30, 1000, day => 500 + 10 * day)
  sent = List.filled_by(31, day => reading_on(day, 500 + 10 * day, 1000 + step_at(day, 20, 1000)))
  enlarged = make(history_of(sent))
  resize = Resize { on: date_of(20), from_bytes: 1000, to_bytes: 2000 }
  expect enlarged.evidence == Evidence { ..small.evidence, resizes: [resize] }
  expect small.outlook.likely == 50 and enlarged.outlook.likely == 150
}

test "a capacity that changes every day shows only its last ten resizes" {
  sent = List.filled_by(60, day => reading_on(day, 500, 1000 + day))
  resizes = make(history_of(sent)).evidence.resizes
  expect resizes.size == 10 and resizes[9].to_bytes == 1059
}

test "a jump, steady growth and a level week are no surge" {
  for today in 60..=63 {
    jumped = forecast_in_gb(today, 1000, day => 400 + day + step_at(day, 60, 400))
    expect jumped.status is :growing and jumped.surge is none and jumped.outlook.likely == 200
  }

  for today in 21..=34 {
    growing = forecast_in_gb(today, 1000, day => 300 + 20 * day)
    expect growing.status is :growing and growing.surge is none and growing.outlook.likely == 35
  }

  for today in 7..=84 {
    weekly = forecast_in_gb(today, 850, day => 500 + 50 * (day % 7))
    expect has_no_day(weekly)
  }
}

test "a surge brings the likely and earliest days forward, but never back, and leaves the latest" {
  (surge_day, earliest, likely) = each((62, 62, 62), (66, 65, 66), (75, 65, 70))
  since = Moment.epoch() + 24h * 58
  forecast = Forecast {
    newest: reading_on(60, 500, 1000),
    outlook: Outlook { earliest: 65, likely: 70, latest: 80 },
    surge: Surge { bytes_per_day: 1, since, full_at: Moment.epoch() + 24h * surge_day + 23h },
  }

  expect forecast.outlook_at(since + 48h) == Outlook { earliest, likely, latest: 80 }
}

test "a surge that fills a disk today gives it no latest day" {
  forecast = forecast_in_gb(62, 1000, day => 400 + 250 * max(day - 60, 0))
  expect forecast.outlook_at(Moment.epoch() + 24h * 62) == Outlook { earliest: 62, likely: 62 }
}
