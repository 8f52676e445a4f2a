import ./samples { history_of }

fn reading(hour: Int, used_bytes: ByteCount, capacity_bytes: Capacity = 100) -> Reading {
  Reading { at: Moment.epoch() + 1h * hour, used_bytes, capacity_bytes }
}

test "a day runs from midnight to midnight, UTC" {
  day = each(-1, 0, 20_000)
  midnight = Moment.epoch() + 24h * day
  expect day_of(midnight) == day and day_of(midnight - 1ms) == day - 1
}

test "a day keeps its range of usage, its last reading and whether it was ever full" {
  history = history_of([reading(23, 10), reading(12, 100), reading(24, 20), reading(0, 30)])
  expect history.days
    == [
      Day { number: 0, peak: 100, was_full: true, last: reading(23, 10), lowest: 10 },
      Day { number: 1, peak: 20, was_full: false, last: reading(24, 20), lowest: 20 },
    ].map(day => Day { ..day, notes_nearly_full: true })
}

test "a resize is listed, and isn't a change in usage" {
  history = history_of([reading(0, 90), reading(24, 90, 400), reading(48, 90, 400)])
  expect history.peaks().all(peak => peak.bytes == 90)
  expect history.resizes()
    == [Resize { on: Date.from_day_number(1), from_bytes: 100, to_bytes: 400 }]
}

test "only the newest 182 days are kept" {
  var history = history_of(List.filled_by(200, day => reading(24 * day, 1)))
  expect history.days.size == 182 and history.days[0].number == 18
  expect history.is_too_old(reading(24 * 17, 1)) and not history.is_too_old(reading(24 * 18, 1))
  for day in [17, 18] { history.record(reading(24 * day, 2)) }
  expect history.days.size == 182 and history.days[0].peak == 2
}

test "neither the order of readings nor repeating them matters" (hours: List<u8>) {
  spacing = each(1, 20)
  readings =
    hours.map(hour => reading(Int(hour) * spacing, Int(hour) * 37 % 120, 90 + Int(hour) % 3))
  history = history_of(readings)
  expect history == history_of(readings.reversed())
  expect history == history_of(readings + readings)
  expect history.days.map(day => day.number).is_sorted()
}

test "of two readings with one time, the one with less room is the last" {
  (roomy, full) = (each(reading(0, 50), reading(0, 100, 200)), reading(0, 100))
  expect history_of([roomy, full]).days[0].last == full
  expect history_of([full, roomy]).days[0].last == full
}

fn at_minute(minute: Int, used_bytes: ByteCount = 1) -> Reading {
  Reading { ..reading(0, used_bytes), at: Moment.epoch() + 1m * minute }
}

test "each hour's last reading is kept for 48 hours, and after that only each day's" {
  start = each(0, -100 * 24 * 60)
  history = history_of(List.filled_by(2 * 80 + 1, i => at_minute(start + 30 * i)))
  minutes = [23 * 60 + 30] + List.filled_by(47, i => (33 + i) * 60 + 30) + [80 * 60]
  expect history.readings() == minutes.map(minute => at_minute(start + minute))
}

test "the readings that are kept are the last of their hour or day" (drawn: List<(u8, u8)>) {
  spacing = each(1, 7, 25)
  sent = drawn.map(((time, used)) => at_minute(Int(time) * spacing, Int(used) % 3))
  in_order = sent.sorted_by(it => (it.at, it.used_bytes))
  var kept = List<Reading>()
  for i, it in in_order {
    hour = it.at.round_down(1h)
    is_recent = in_order[in_order.size - 1].at < hour + 48h
    end = if is_recent { hour + 1h } else { it.at.round_down(24h) + 24h }
    if in_order[i + 1..].all(later => later.at >= end) { kept.push(it) }
  }

  history = history_of(sent)
  expect history.readings() == kept
  expect history == history_of(in_order) and history == history_of(sent.reversed() + sent)
}

test "a late reading that changes only its hour is a change, the first time" {
  var history = history_of([reading(9, 40), reading(11, 50)])
  expect history.record_all([reading(10, 45)]) and not history.record_all([reading(10, 45)])
}

test "a history that was saved without hours keeps its newest reading when the next comes" {
  var history = History { days: history_of([reading(23, 1), reading(33, 2), reading(34, 3)]).days }
  expect not history.record_all([reading(34, 3)])
  history.record(reading(35, 4))
  expect history.readings() == [reading(23, 1), reading(34, 3), reading(35, 4)]
}

test "only a finished day that has readings can be withdrawn" {
  var history = History {}
  expect history.withdraw(0) fails :no_such_day
  history = history_of([reading(0, 1), reading(48, 2)])
  expect history.withdraw(each(-1, 1, 3)) fails :no_such_day
  expect history.withdraw(2) fails :newest_day

  history.record(reading(72, 3))
  history.withdraw(2)
  expect history.withdraw(2) fails :no_such_day
  expect history.readings() == [reading(0, 1), reading(72, 3)]
}

// Readings from days 0 to 3, some of which are full.
fn drawn_readings(drawn: [(u8, u8)]) -> List<Reading> {
  drawn.map(((time, used)) => at_minute(20 * Int(time), Int(used) / 2))
}

test "withdrawing a day leaves what the other days' readings would" (drawn: List<(u8, u8)>) {
  day = each(0, 1, 2)
  sent = drawn_readings(drawn) + [reading(24 * day, 50), reading(72, 50)]
  var history = history_of(sent)
  history.withdraw(day)

  without = history_of(sent.filter(it => day_of(it.at) != day))
  expect history.days == without.days and history.readings() == without.readings()
}

test "sending readings again doesn't undo a withdrawal, however much later" (
  drawn: List<(u8, u8)>,
) {
  day = each(0, 1, 2)
  sent = drawn_readings(drawn) + [reading(24 * day, 50), reading(72, 50)]
  var history = history_of(sent)
  history.withdraw(day)
  expect not history.record_all(sent)

  for later in [day, 4, day + 181, day + 182] {
    expect history.record_all([reading(24 * later + 12, 200)])
    expect not history.record_all(sent.reversed())
  }

  expect history.withdrawals.is_empty()
}

test "a withdrawn day starts afresh from a reading that can't have been one of its own" {
  var history = history_of([reading(3, 40), reading(6, 90), reading(9, 50), reading(24, 50)])
  history.withdraw(0)
  new = each(
    reading(12, 40),
    reading(6, 91),
    reading(6, 39),
    reading(6, 90, 90),
    reading(9, 50, 80),
    reading(4, 40),
    at_minute(3 * 60 + 30, 40),
  )

  history.record(new)
  fresh = history_of([new, reading(24, 50)])
  expect history.days == fresh.days and history.readings() == fresh.readings()
}

test "a day that's withdrawn twice keeps out the readings of both times" {
  (first, second) = (reading(0, 99), reading(12, 40))
  var history = history_of([first, reading(240, 50)])
  history.withdraw(0)
  history.record(second)
  history.withdraw(0)
  expect not history.record_all([first, second]) and history.days.size == 1
}

test "a day's one false reading can be put right at the same time, once it's withdrawn" {
  wrong = each(reading(0, 99), reading(0, 100), reading(0, 1), reading(0, 40, 900))
  var history = history_of([wrong, reading(240, 50)])
  history.withdraw(0)
  _ = history.record_all([wrong, reading(0, 40), wrong])
  expect history.days == history_of([reading(0, 40), reading(240, 50)]).days
}

test "a day that was saved without its lowest usage knows its repeats, withdrawn or not" {
  sent = [reading(3, 10), reading(6, 99), reading(9, 50), reading(240, 50)]
  var history = History { days: history_of(sent).days.map(day => Day { ..day, lowest: 0 }) }
  expect not history.record_all(sent)
  history.withdraw(0)
  expect not history.record_all(sent)
}

test "a day has filled if any of its readings had under a thousandth free" {
  (used, capacity_after) = (each(9990, 9991), each(5000, 9991, 10_000, 20_000))
  history = history_of([reading(3, used, 10_000), reading(9, 10, capacity_after)])
  expect history.days[0].has_filled() == (used == 9991)
}

// As a release saved them that took only a reading with no room at all for full.
fn saved_as_not_full(readings: [Reading]) -> History {
  days = history_of(readings).days
  History { days: days.map(day => Day { ..day, was_full: false, notes_nearly_full: false }) }
}

test "a day that was saved as not full has filled if its peak or its last reading shows that" {
  (last, has_filled) = each(
    (reading(9, 10, 10_000), true),
    (reading(9, 4999, 5000), true),
    (reading(9, 10, 5000), false),
    (reading(9, 10, 20_000), false),
  )

  expect saved_as_not_full([reading(3, 9999, 10_000), last]).days[0].has_filled() == has_filled
}

test "a nearly full day that was saved as not full knows its repeats, withdrawn or not" {
  sent = [reading(3, 9999, 10_000), reading(9, 9999, each(10_000, 20_000)), reading(240, 50)]
  var history = saved_as_not_full(sent)
  expect not history.record_all(sent)
  history.withdraw(0)
  expect not history.record_all(sent)
}
