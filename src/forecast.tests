import ./samples { reading_on, sawtooth, step_at }

fn forecast_of(days: Int, used: fn(Int) -> Int, capacity: fn(Int) -> Int) -> Forecast {
  var past = History {}
  for day in 0..days { _ = past.record(reading_on(day, used(day), capacity(day))) }
  make(past)
}

test "each kind of history gets its status" {
  expect forecast_of(0, _ => 500, _ => 1000).status is :unmeasured
  expect forecast_of(9, _ => 500, _ => 1000).status is :learning
  expect forecast_of(1, _ => 1000, _ => 1000).status is :full
  expect forecast_of(30, _ => 500, _ => 1000).status is :steady
  expect forecast_of(30, day => 500 - day, _ => 1000).status is :steady
  expect forecast_of(30, day => 500 + day, _ => 1000).status is :growing
  expect forecast_of(30, day => 690 + sawtooth(day, 7, 300), _ => 1000).status is :cycling
}

test "enlarging a growing disk moves its day, and adds only a resize to the evidence" {
  small = forecast_of(31, day => 500 + 10 * day, _ => 1000)
  enlarged = forecast_of(31, day => 500 + 10 * day, day => 1000 + step_at(day, 20, 1000))
  resize = Resize { on: date_of(20), from_bytes: 1000, to_bytes: 2000 }
  expect enlarged.evidence == Evidence { ..small.evidence, resizes: [resize] }
  expect small.outlook.likely == 50 and enlarged.outlook.likely == 150
}

test "a jump that lifts a cycle's peaks past capacity is due before the next peak comes" {
  jumped = forecast_of(31, day => 500 + sawtooth(day, 7, 300) + step_at(day, 29, 250), _ => 1000)
  expect jumped.status is :cycling and jumped.evidence.peak_bytes == 1050
  expect jumped.evidence.jumps == [Jump { after: date_of(28), by: date_of(29), bytes: 250 }]
  expect jumped.outlook.likely == 30
}

test "a capacity that changes every day shows only its last ten resizes" {
  resizes = forecast_of(60, _ => 500, day => 1000 + day).evidence.resizes
  expect resizes.size == 10 and resizes[9].to_bytes == 1059
}

const gb = 1_000_000_000

fn forecast_in_gb(today: Int, capacity: Int, used: fn(Int) -> Int) -> Forecast {
  forecast_of(today + 1, day => used(day) * gb, _ => capacity * gb)
}

// What really happened to a cycle that had one jump, in bytes and days.
data Truth { period: Int, rate: Int, jump_day: Int, jump: Int, days_remaining: Int? }

fn is_within_a_tenth(found: F64, real: Int) -> Bool {
  (found - F64(real)).abs() <= F64(real.abs()) / 10.0
}

fn Forecast.expect_to_tell(self, truth: Truth) {
  expect @status == if truth.rate > 0 { Status.growing } else { Status.cycling }
  expect is_within_a_tenth(@evidence.growth?.bytes_per_day else 0.0, truth.rate)
  expect @evidence.cycle?.period_days == truth.period

  expect @evidence.jumps.size == 1
  jump = @evidence.jumps[0]
  expect is_within_a_tenth(F64(jump.bytes), truth.jump)
  expect jump.after.day_number() < truth.jump_day <= jump.by.day_number()

  today = history.day_of(@newest?.at else panic("there are no readings"))
  if truth.days_remaining is some(days) {
    expect @outlook.likely is some(due) and (due - today - days).abs() <= max(days / 10, 3)
  } else {
    expect @outlook == Outlook {}
  }
}

test "a purge doesn't hide monthly peaks' growth, on any day until the disk is full" {
  today = each(151..=204)
  forecast_in_gb(today, 1500, day => 500 + 5 * day + 10 * (day % 30) - step_at(day, 105, 270))
    .expect_to_tell(Truth {
      period: 30,
      rate: 5 * gb,
      jump_day: 105,
      jump: -270 * gb,
      days_remaining: max(196 - today, 0),
    })
}

test "weekly peaks that climb back past where they were before a purge aren't level" {
  (today, days_remaining) = each((129, 24), (119, 34))
  forecast_in_gb(today, 900, day => 500 + 2 * day + 50 * (day % 7) - step_at(day, 22, 205))
    .expect_to_tell(Truth {
      period: 7,
      rate: 2 * gb,
      jump_day: 22,
      jump: -205 * gb,
      days_remaining,
    })
}

test "a purge just before a cleanup isn't taken for that cleanup" {
  forecast_in_gb(181, 1150, day => 500 + 2 * day + 15 * (day % 21) - step_at(day, 144, 201))
    .expect_to_tell(Truth {
      period: 21,
      rate: 2 * gb,
      jump_day: 144,
      jump: -201 * gb,
      days_remaining: 95,
    })
}

test "an addition just after a cleanup is listed as an addition" {
  forecast_in_gb(181, 2036, day => 500 + 5 * day + 10 * (day % 30) + step_at(day, 122, 251))
    .expect_to_tell(Truth {
      period: 30,
      rate: 5 * gb,
      jump_day: 122,
      jump: 251 * gb,
      days_remaining: 18,
    })
}

test "level monthly peaks with a jump either way aren't growth" {
  jump = each(-270, 270)
  forecast_in_gb(181, 1500, day => 500 + 10 * (day % 30) + step_at(day, 105, jump))
    .expect_to_tell(Truth {
      period: 30,
      rate: 0,
      jump_day: 105,
      jump: jump * gb,
      days_remaining: none,
    })
}
