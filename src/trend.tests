import random
import ./samples { daily }

test "a few wild peaks don't move the line" {
  line = fit(daily(30, day => if day % 9 == 2 { 9000 } else { 100 + 5 * day }))
  expect line.rate == 5.0 and line.end == Point { day: 29, bytes: 245.0 }
}

test "noise isn't a trend, and doesn't hide one" {
  var rng = random.new(u64(each(0..50)))
  noise = List.filled_by(60, _ => rng.below(20))
  expect not fit(daily(60, day => 1000 + noise[day])).rules_out(0.0, Context {})

  line = fit(daily(60, day => 1000 + day + noise[day]))
  expect line.rules_out(0.0, Context {})
  expect 0.5 < line.slowest < line.rate < line.fastest < 1.5
}

test "the line follows growth that has lately begun or ended" {
  expect current_line(daily(180, day => 100 + 5 * max(day - 165, 0)), Context {}).rate == 5.0
  expect current_line(daily(180, day => 100 + 5 * min(day, 165)), Context {}).rate == 0.0
}

test "a pause between bursts isn't the end of growth" {
  line = current_line(daily(180, day => 100 + day / 30 * 60), Context { longest_pause: 30 })
  expect 1.8 < line.rate < 2.2
}

test "one peak has no trend" {
  expect not current_line(daily(1, _ => 7), Context {}).rules_out(0.0, Context {})
}
