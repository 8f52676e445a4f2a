fn reading(hour: Int, used_bytes: ByteCount, capacity_bytes: Capacity = 100) -> Reading {
  Reading { at: Moment.epoch() + 1h * hour, used_bytes, capacity_bytes }
}

fn history_of(readings: [Reading]) -> History {
  var history = History {}
  for each_reading in readings { history.record(each_reading) }
  history
}

test "a day runs from midnight to midnight, UTC" {
  day = each(-1, 0, 20_000)
  midnight = Moment.epoch() + 24h * day
  expect day_of(midnight) == day and day_of(midnight - 1ms) == day - 1
}

test "a day keeps its peak, its last reading and whether it was ever full" {
  history = history_of([reading(23, 10), reading(12, 100), reading(24, 20), reading(0, 30)])
  expect history.days == [
    Day { number: 0, peak: 100, was_full: true, last: reading(23, 10) },
    Day { number: 1, peak: 20, was_full: false, last: reading(24, 20) },
  ]
}

test "a resize is listed, and isn't a change in usage" {
  history = history_of([reading(0, 90), reading(24, 90, 400), reading(48, 90, 400)])
  expect history.peaks().all(peak => peak.bytes == 90)
  expect history.resizes()
    == [Resize { on: Date.from_day_number(1), from_bytes: 100, to_bytes: 400 }]
}

test "only the newest 182 days are kept" {
  var history = history_of(List.filled_by(200, day => reading(24 * day, 1)))
  expect history.days.size == 182 and history.days[0].number == 18
  expect history.is_too_old(reading(24 * 17, 1)) and not history.is_too_old(reading(24 * 18, 1))
  for day in [17, 18] { history.record(reading(24 * day, 2)) }
  expect history.days.size == 182 and history.days[0].peak == 2
}

test "neither the order of readings nor repeating them matters" (hours: List<u8>) {
  spacing = each(1, 20)
  readings =
    hours.map(hour => reading(Int(hour) * spacing, Int(hour) * 37 % 120, 90 + Int(hour) % 3))
  history = history_of(readings)
  expect history == history_of(readings.reversed())
  expect history == history_of(readings + readings)
  expect history.days.map(day => day.number).is_sorted()
}

test "of two readings with one time, the one with less room is the last" {
  (roomy, full) = (each(reading(0, 50), reading(0, 100, 200)), reading(0, 100))
  expect history_of([roomy, full]).days[0].last == full
  expect history_of([full, roomy]).days[0].last == full
}
