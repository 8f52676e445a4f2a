import ./samples { daily, step_at }

test "a jump either way is taken out, and the growth around it is kept" {
  size = each(400, -400)
  separated = separate(daily(30, day => 1000 + 5 * day + step_at(day, 12, size)))
  expect separated.jumps == [Jump { after_day: 11, by_day: 12, bytes: F64(size) }]
  expect separated.points == daily(30, day => 1000 + 5 * day + size)
}

test "a copy that takes three days is one jump, and a fourth day makes it a new climb" {
  copied = separate(daily(30, day => 1000 + 100 * max(day - 26, 0)))
  expect copied.jumps == [Jump { after_day: 26, by_day: 29, bytes: 300.0 }]

  climbing = separate(daily(31, day => 1000 + 100 * max(day - 26, 0)))
  expect climbing.jumps.is_empty() and climbing.new_climb_size == 5
}

test "rises that keep coming aren't one-time" {
  separated = separate(daily(100, day => 1000 + day / 30 * 60))
  expect separated.jumps.is_empty() and separated.longest_pause == 30
}

test "growth while the agent was silent isn't a jump" {
  points = daily(60, day => 1000 + 5 * day).filter(point => not (20 <= point.day < 45))
  expect separate(points).jumps.is_empty()
}

test "a jump among the peaks corrects or cancels one among the days" {
  narrow = Jump { after_day: 8, by_day: 9, bytes: 100.0 }
  wide = Jump { after_day: 6, by_day: 13, bytes: 50.0 }
  expect combine([narrow], [wide], 10.0) == [Jump { ..wide, bytes: 150.0 }]
  expect combine([narrow], [Jump { ..wide, bytes: -98.0 }], 10.0).is_empty()
}

test "the series still ends where it really does" (values: List<u16>) {
  points = daily(values.size, day => values[day])
  expect separate(points).points.last() == points.last()
}
