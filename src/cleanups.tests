import random
import ./samples { daily, sawtooth, step_at }

fn ongoing(points: [Point]) -> Pattern {
  some(:ongoing(found)) = find(points) else panic("no cycle is going on")
  found
}

test "cleanups at uneven times are a cycle" {
  cleaned = [0, 20, 51, 75, 110]
  found = ongoing(
    daily(120, day => 1000 + 10 * (day - (cleaned.last_where(start => start <= day) else 0)))
  )
  expect found.peaks.map(peak => peak.day) == [19, 50, 74, 109]
  expect found.period == 31
}

test "a history that begins partway down a fall doesn't begin with a peak" {
  found = ongoing(daily(80, day => 1290 - sawtooth(day + 5, 30, 290)))
  expect found.peaks == [25, 55].map(day => Point { day, bytes: 1290.0 })
}

test "a cycle ends when its cleanup fails to run" {
  points = daily(96, day => 1000 + if day < 60 { sawtooth(day, 30, 290) } else { 10 * (day - 60) })
  expect find(points[..90]) is some(:ongoing(_))
  expect find(points) is some(:ended(since)) and since[0].day == 60
}

test "small deletions from a growing disk aren't a cycle" {
  expect find(daily(150, day => 1000 + 5 * day - step_at(day, 60, 30) - step_at(day, 120, 30)))
    is none
}

test "noise isn't a cycle" {
  var rng = random.new(u64(each(0..50)))
  expect find(daily(120, _ => 1000 + rng.below(100))) is none
}
