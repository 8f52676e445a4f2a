import random
import ./samples { daily, sawtooth, step_at }

test "the period is found despite growth and a jump" {
  period = each(2..=14)
  points = daily(70, day => 1000 + 2 * day + sawtooth(day, period, 300) + step_at(day, 31, 5000))
  expect find(points)?.period() == period
}

test "a week with two humps has one peak, which is left out if its day is missing" {
  week = [0, 250, 40, 100, 300, 20, 10]
  points = daily(35, day => 1000 + week[day % 7]).filter(point => point.day != 18)
  rhythm = find(points) else panic("no rhythm")
  expect rhythm.swing() == 300.0
  expect rhythm.peaks(points) == [4, 11, 25, 32].map(day => Point { day, bytes: 1300.0 })

  rest = rhythm.remove_from(points)
  expect series.highest(rest) == series.lowest(rest) and rhythm.add_to(rest) == points
}

test "steady growth and weekly additions have no rhythm" {
  expect find(daily(60, day => 1000 + 5 * day)) is none
  expect find(daily(60, day => 1000 + day / 7 * 50)) is none
}

test "noise has no rhythm" {
  var rng = random.new(u64(each(0..50)))
  expect find(daily(60, _ => 1000 + rng.below(100))) is none
}
