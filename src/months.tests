import random
import ./samples { daily, days_since_cleanup, sawtooth }

fn best(bytes: fn(Int) -> Int) -> Schedule {
  likely(daily(181, bytes), :straight).first() else panic("no schedule")
}

test "the day of the month is found, though the peaks climb and the troughs don't" {
  cleaned_on = each(1..=31)
  schedule = best(day => 500 + (100 + day) * days_since_cleanup(day, cleaned_on))
  for day in 0..181 {
    expect schedule.phase(day) == F64(days_since_cleanup(day, cleaned_on))
  }
}

// The series begins on 1 January 1970.
test "a short month may lose its last days or its first, or be squeezed" {
  (february_1, february_28) = (31, 58)
  starts = [0, 31, 59, 90, 120, 151, 181]
  (shortening, first, last) = each(
    (Shortening.loses_end, 0.0, 27.0),
    (Shortening.loses_start, 3.0, 30.0),
    (Shortening.squeezed, 0.0, 30.0),
  )

  schedule = best(day => {
    month = starts.count(start => start <= day) - 1
    (age, length) = (day - starts[month], starts[month + 1] - starts[month])
    match shortening {
      :loses_end => 1000 * age
      :loses_start => 1000 * (length - age)
      :squeezed => 30_000 * age / (length - 1)
    }
  })

  expect schedule.months[1] == Month { first_day: february_1, length: 28 }
  expect schedule.phase(february_1) == first and schedule.phase(february_28) == last
}

test "a phase has a point from each month that has it, unless that day is missing" {
  points = daily(181, day => 10 * days_since_cleanup(day, 1)).filter(point => point.day != 90)
  by_phase = likely(points, :straight)[0].by_phase(points)
  expect by_phase[0].map(point => point.day) == [0, 31, 59, 120, 151]
  expect by_phase[30] == [30, 89, 150].map(day => Point { day, bytes: 300.0 })
}

test "a cycle with a fixed period doesn't follow the calendar" {
  period = each(2..=35)
  expect likely(daily(each(121, 181), day => 500 + day + sawtooth(day, period, 300)), :straight)
    .is_empty()
  expect likely(daily(each(61, 120), day => 500 + sawtooth(day, period, 300)), :level).is_empty()
}

test "noise and steady growth don't follow the calendar" {
  var rng = random.new(u64(each(0..50)))
  (noise, rate) = (each(1, 100), each(0, 5))
  expect likely(daily(181, day => 1000 + rate * day + rng.below(noise)), each(Course.all))
    .is_empty()
}
