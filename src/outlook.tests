import ./analysis { Growth }

fn on_day_100(used_bytes: history.ByteCount, capacity_bytes: history.Capacity) -> Reading {
  Reading { at: Moment.epoch() + 24h * 100, used_bytes, capacity_bytes }
}

fn peaks_at(bytes: F64, growth: Growth?) -> Analysis {
  Analysis { level: Point { day: 100, bytes }, growth, cycle: none, jumps: [], peaks: [] }
}

const ten_a_day = Growth { rate: 10.0, slowest: 5.0, fastest: 30.0 }

test "storage fills when its peaks reach its capacity, whatever is in use now" {
  expect project(peaks_at(800.0, ten_a_day), on_day_100(300, 1000))
    == Outlook { earliest: 107, likely: 120, latest: 140 }
}

test "level peaks never fill it, unless they already do" {
  expect project(peaks_at(999.0, none), on_day_100(300, 1000)) == Outlook {}
  expect project(peaks_at(1000.0, none), on_day_100(300, 1000)).likely == 100
}

test "a day that's over ten years away isn't given" {
  expect project(peaks_at(0.0, ten_a_day), on_day_100(0, 36_500)).likely == 3750
  expect project(peaks_at(0.0, ten_a_day), on_day_100(0, 36_501)).likely is none
}

test "enlarging a disk never brings its day nearer" (used: u16, capacity: u16, added: u16) {
  found = peaks_at(F64(used), ten_a_day)
  before = project(found, on_day_100(used, Int(capacity) + 1))
  after = project(found, on_day_100(used, Int(capacity) + 1 + added))
  expect not is_sooner(after.likely, before.likely)
}

test "each of a volume's days is the sooner of its own and its pool's" {
  own = Outlook { earliest: 5, likely: 30 }
  pool = Outlook { earliest: 10, likely: 20, latest: 40 }
  expect own.limited_by(pool) == Outlook { earliest: 5, likely: 20, latest: 40 }
}
