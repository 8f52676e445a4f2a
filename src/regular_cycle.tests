import random
import ./samples { daily, days_since_cleanup, step_at }

fn purged(day: Int) -> Int { 500 + 5 * day + 10 * (day % 30) - step_at(day, 105, 270) }

fn found_in(points: [Point]) -> Found { find_shifted(points) else panic("no shifted cycle") }

test "a stray day or missing days don't hide the jump" {
  odd_day = each(40, 89, 150)
  points = if each(true, false) {
    daily(181, day => if day == odd_day { 0 } else { purged(day) })
  } else {
    daily(181, purged).filter(point => (point.day - odd_day).abs() > 3)
  }

  found = found_in(points)
  expect found.jump == Jump { after_day: 104, by_day: 105, bytes: -270.0 }
  expect found.period == 30 and trend.fit(found.peaks).rate == 5.0
}

test "a purge may take three days, but not four" {
  days = each(3, 4)
  found = find_shifted(daily(181, day => 900 + 10 * (day % 30) - 90 * (day - 104).clamp(0, days)))
  expect found?.jump
    == if days == 3 { some(Jump { after_day: 104, by_day: 107, bytes: -270.0 }) } else { none }
}

test "a cycle may follow the calendar's months" {
  (cleaned_on, jump_day, bytes) = (each(1, 15, 31), each(75..106), each(-270, 120))
  found = found_in(daily(181, day => {
    500 + 5 * day + 10 * days_since_cleanup(day, cleaned_on) + step_at(day, jump_day, bytes)
  }))

  expect found.jump == Jump { after_day: jump_day - 1, by_day: jump_day, bytes: F64(bytes) }
  expect found.period == 30 and trend.fit(found.peaks).rate == 5.0
}

test "a shifted cycle takes four turns to find, with a whole one on each side of the jump" {
  points = daily(220, purged)
  expect find_shifted(points[29..150]) is not none and find_shifted(points[30..150]) is none
  expect find_shifted(points[..136]) is not none and find_shifted(points[..135]) is none
  expect find_shifted(points[74..]) is not none and find_shifted(points[75..]) is none
}

test "a history with no jump, two jumps or no cleanup isn't a shifted cycle" {
  second = each(-200, 40, 270)
  expect find_shifted(daily(181, day => purged(day) + step_at(day, 50, second))) is none
  expect find_shifted(daily(181, day => 500 + 5 * day + 10 * (day % 30))) is none
  expect find_shifted(daily(181, day => 500 + 5 * day - step_at(day, 105, 270))) is none
  expect find_shifted(daily(181, day => 500 + day / 7 * 70 - step_at(day, 105, 270))) is none
}

test "a cleanup that stops running isn't a jump, and ends a cycle that had one" {
  earlier_jump = each(0, -200, 200)
  points = daily(
    56 + each(8..40),
    day => 500 + step_at(day, 25, earlier_jump) + 50 * if day < 56 { day % 7 } else { day - 56 },
  )
  expect find_shifted(points) is none
}

test "noise with a jump isn't a shifted cycle" {
  var rng = random.new(u64(each(0..200)))
  days = rng.between(15, 181)
  expect find_shifted(daily(days, day => 1000 + rng.below(100) + step_at(day, days / 2, 500)))
    is none
}
