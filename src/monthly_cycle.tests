import random
import ./samples { daily, days_since_cleanup, step_at }

// The series begins on 1 January 1970.
fn cleaned(day: Int) -> Int { 500 + day + 10 * days_since_cleanup(day, 1) }

fn found_in(points: [Point]) -> Found { find(points) else panic("no monthly cycle") }

fn peaks_on(days: [Int]) -> List<Point> { days.map(day => Point { day, bytes: F64(800 + day) }) }

test "a short month's peak is raised to where a 31-day month's would have been" {
  found = found_in(daily(170, cleaned))
  expect found.peaks == peaks_on([30, 58, 89, 119, 150])
  expect found.swing.round() == 300.0 and found.rate == 1.0
}

test "a peak is left out if its day is missing" {
  found = found_in(daily(181, cleaned).filter(point => (point.day - 89).abs() > 3))
  expect found.peaks == peaks_on([30, 58, 119, 150, 180])
}

test "a stray day or a late cleanup doesn't move the peaks" {
  (odd_day, bytes) = each((40, 0), (89, 0), (89, 1500), (100, 1500), (90, 900))
  found = found_in(daily(181, day => if day == odd_day { bytes } else { cleaned(day) }))
  expect found.peaks == peaks_on([30, 58, 89, 119, 150, 180])
}

test "the growth may come a month at a time" {
  found = found_in(daily(181, day => {
    age = days_since_cleanup(day, 1)
    500 + 10 * age + 150 * ((day - age + 15) / 30)
  }))

  expect (trend.fit(found.peaks).rate - 5.0).abs() < 0.1
}

test "a calendar cycle takes four months to fit a trend, and two to fit level peaks" {
  expect find(daily(121, cleaned)) is not none and find(daily(120, cleaned)) is none
  level = daily(61, day => cleaned(day) - day)
  expect find(level) is not none and find(level[..60]) is none
}

test "a jump on any day isn't explained away" {
  (jump_day, bytes) = (each(2..180), each(-270, -20, 20, 270))
  expect find(daily(181, day => cleaned(day) + step_at(day, jump_day, bytes))) is none
}

test "growth that has begun or ended, or a cleanup that has stopped, isn't a steady trend" {
  expect find(daily(181, day => cleaned(day) - min(day, 90))) is none
  expect find(daily(181, day => cleaned(day) - max(day, 90))) is none
  expect find(daily(each(152..181), day => cleaned(day) + step_at(day, 151, 310))) is none
}

test "monthly additions that are never removed aren't a cycle" {
  expect find(daily(181, day => 500 + 2 * (day - days_since_cleanup(day, 1)))) is none
}

test "one stray day on a quiet disk isn't a cycle" {
  var rng = random.new(u64(each(0..200)))
  (days, bytes) = (rng.between(61, 181), each(0, 5000))
  odd_day = rng.below(days)
  expect find(daily(days, day => if day == odd_day { bytes } else { 1000 + rng.below(5) })) is none
}
