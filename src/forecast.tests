import ./samples { reading_on, sawtooth, step_at }

fn forecast_of(days: Int, used: fn(Int) -> Int, capacity: fn(Int) -> Int) -> Forecast {
  var past = History {}
  for day in 0..days { _ = past.record(reading_on(day, used(day), capacity(day))) }
  make(past)
}

test "each kind of history gets its status" {
  expect forecast_of(0, _ => 500, _ => 1000).status is :unmeasured
  expect forecast_of(9, _ => 500, _ => 1000).status is :learning
  expect forecast_of(1, _ => 1000, _ => 1000).status is :full
  expect forecast_of(30, _ => 500, _ => 1000).status is :steady
  expect forecast_of(30, day => 500 - day, _ => 1000).status is :steady
  expect forecast_of(30, day => 500 + day, _ => 1000).status is :growing
  expect forecast_of(30, day => 690 + sawtooth(day, 7, 300), _ => 1000).status is :cycling
}

test "enlarging a growing disk moves its day, and adds only a resize to the evidence" {
  small = forecast_of(31, day => 500 + 10 * day, _ => 1000)
  enlarged = forecast_of(31, day => 500 + 10 * day, day => 1000 + step_at(day, 20, 1000))
  resize = Resize { on: date_of(20), from_bytes: 1000, to_bytes: 2000 }
  expect enlarged.evidence == Evidence { ..small.evidence, resizes: [resize] }
  expect small.outlook.likely == 50 and enlarged.outlook.likely == 150
}

test "a jump that lifts a cycle's peaks past capacity is due before the next peak comes" {
  jumped = forecast_of(31, day => 500 + sawtooth(day, 7, 300) + step_at(day, 29, 250), _ => 1000)
  expect jumped.status is :cycling and jumped.evidence.peak_bytes == 1050
  expect jumped.evidence.jumps == [Jump { after: date_of(28), by: date_of(29), bytes: 250 }]
  expect jumped.outlook.likely == 30
}

test "a capacity that changes every day shows only its last ten resizes" {
  resizes = forecast_of(60, _ => 500, day => 1000 + day).evidence.resizes
  expect resizes.size == 10 and resizes[9].to_bytes == 1059
}
