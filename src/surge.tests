import random
import ./samples { at_midnights, gb, history_of, reading_in_gb, reading_on, runaway, step_at }

fn on_day(day: Int, time: Duration = 0s) -> Moment { Moment.epoch() + 24h * day + time }

fn surge_in(readings: [Reading]) -> Surge? { find(history_of(readings)) }

fn hourly(last_hour: Int, used: fn(Int) -> Int) -> List<Reading> {
  List.filled_by(last_hour + 1, hour => reading_in_gb(on_day(0, 1h * hour), used(hour)))
}

test "a runaway surges from its second rise until the disk is full" {
  expect surge_in(at_midnights(each(61, 66), runaway)) is none
  today = each(62..=65)
  expect surge_in(at_midnights(today, runaway))
    == Surge { bytes_per_day: 100 * gb, since: on_day(today - 2), full_at: on_day(66) }
}

test "a runaway that has under a thousandth free is full, and no longer surging" {
  (used_bytes, is_surge) = each((999 * gb, true), (999 * gb + 1, false))
  sent = at_midnights(65, runaway) + [reading_on(66, used_bytes, 1000 * gb)]
  expect (surge_in(sent) is not none) == is_surge
}

test "one rise is no surge, however large it is and whenever it's read" {
  (spacing, after) = (each(1m, 49m, 50m, 1h, 23h, 24h, 20 * 24h), each(0, 1, 2, 25, 60))
  sent = List.filled_by(101 + after, i => {
    reading_in_gb(on_day(0, spacing * i), 400 + step_at(i, 100, 599))
  })

  expect surge_in(sent) is none
}

test "a step is at least 50 minutes, and the pace is the slower of two" {
  first = reading_in_gb(on_day(0, 9h + 20m), 400)
  last = reading_in_gb(on_day(0, 11h), 700)
  expect surge_in([first, reading_in_gb(on_day(0, 10h + 10m), 500), last])
    == Surge { bytes_per_day: 2880 * gb, since: first.at, full_at: on_day(0, 13h + 30m) }
  expect surge_in([first, reading_in_gb(on_day(0, 10h + 10m + each(-1us, 1us)), 500), last]) is none
}

test "the room has to run out within a day, or 14 days at the second pace" {
  expect surge_in(hourly(2, hour => 740 + 10 * hour))?.full_at == on_day(1, 2h)
  expect surge_in(hourly(2, hour => 739 + 10 * hour)) is none
  expect surge_in(at_midnights(2, day => 840 + 10 * day))?.full_at == on_day(16)
  expect surge_in(at_midnights(2, day => 839 + 10 * day)) is none
}

test "a pace has to be over twice the fastest of 14 to 49 days ago" {
  // The earlier climb's three peaks end on `climb_end`.
  (climb_end, rate, is_surge) =
    each((48, 50, false), (48, 49, true), (49, 50, true), (15, 50, false), (14, 50, true))
  sent = at_midnights(62, day => runaway(day) - rate * (climb_end - day).clamp(0, 2))
  expect (surge_in(sent) is not none) == is_surge
}

test "a usual pace is spread over the days that are missing" {
  weekly = at_midnights(56, day => 10 * day).filter(it => history.day_of(it.at) % 7 == 0)
  (rate, is_surge) = each((20, false), (21, true))
  sent = weekly + [1, 2, 3].map(days => reading_in_gb(on_day(56 + days), 700 + rate * days))
  expect (surge_in(sent) is not none) == is_surge
}

test "usage has to be well past the peaks of the 35 days before the pace began" {
  (today, peak_day, peak, is_surge) =
    each((62, 25, 551, false), (62, 25, 550, true), (62, 24, 999, true), (62, 59, 551, false))
  sent = at_midnights(today, day => if day == peak_day { peak } else { runaway(day) })
  expect (surge_in(sent) is not none) == is_surge
}

test "near the top, half the room that a peak left is enough" {
  (used, is_surge) = each((979, false), (980, true))
  sent = at_midnights(42, day => if day == 30 { 960 } else { used - 100 * min(42 - day, 2) })
  expect (surge_in(sent) is not none) == is_surge
}

test "of two paces the faster is taken, or the first if they tie" {
  (last_rate, since) = each((11, on_day(2, 4h)), (10, on_day(2, 4h)), (9, on_day(0, 8h)))
  sent = hourly(54, hour => 260 + 10 * min(hour, 52) + last_rate * max(hour - 52, 0))
  expect surge_in(sent)?.since == since
}

test "the largest sizes give an exact answer" {
  largest = (1 << 53) - 1
  sent = [0, 1, 2].map(i => Reading {
    at: on_day(0, 30m + 50m * i),
    used_bytes: (largest - largest.ceil_div(1000)) / 2 * i,
    capacity_bytes: largest,
  })

  expect surge_in(sent) == Surge {
    bytes_per_day: 129_573_965_599_002_000,
    since: on_day(0, 30m),
    full_at: on_day(0, 2h + 10m + 7s),
  }
}

// Rests at 400 GB, and climbs to 800 GB in the last four days of each cycle.
fn late_climb(day: Int, period: Int) -> Int { 400 + 100 * max(day % period - (period - 5), 0) }

// Posts the readings one at a time, and returns the times of those after which there's a surge.
fn surge_times(readings: [Reading]) -> List<Moment> {
  var past = History()
  readings.filter_map(reading => {
    past.record(reading)
    find(past).map(_ => reading.at)
  })
}

test "a level cycle of up to 90 days that has repeated is no surge, even with noise or gaps" {
  set_time_limit(120s)
  (period, noise, misses_days) = (each(5..=90), each(0, 5 * gb), each(false, true))
  var rng = random.new(u64(period))
  start = rng.below(period)

  // Its peaks are never missed, since it takes two of them to show that they're level.
  sent = at_midnights(4 * period, day => late_climb(start + day, period))
    .filter(it => not misses_days or it.used_bytes == 800 * gb or rng.below(10) > 0)
    .map(it => Reading { ..it, used_bytes: it.used_bytes + rng.between(-noise, noise) })

  // Noise may take a peak past those that are still kept.
  for at in surge_times(sent).filter(at => at >= on_day(2 * period)) {
    kept = sent.filter(it => at - 182 * 24h < it.at <= at)
    expect kept.max_by(it => it.used_bytes)?.at == at
    expect noise > 0
  }
}

test "a long cycle surges until it has repeated, and then only once its peaks are passed" {
  sent = at_midnights(180, day => if day == 180 { 900 } else { late_climb(day, 60) })
  expect surge_times(sent) == [57, 58, 59, 117, 118, 119, 180].map(day => on_day(day))

  higher = Reading { at: on_day(179), used_bytes: 800 * gb + 1, capacity_bytes: 1000 * gb }
  expect surge_in(sent[..179] + [higher])?.bytes_per_day == 100 * gb
}

test "a long cycle is no surge, though its turns begin early or late" {
  turns = each([60, 52, 65], [50, 70, 55], [61, 59, 62])
  used = turns.flat_map(days => List.filled_by(days, day => late_climb(day, days)))
  times = surge_times(at_midnights(used.size - 1, day => used[day]))
  expect times.all(at => at < on_day(turns[0] + turns[1]))
}

test "a short cycle is no surge after a silence that hid its peaks" {
  (period, silent_days) = (each(7, 30), each(1..=80))
  sent = at_midnights(180, day => late_climb(day, period))
    .filter(it => not (on_day(85) <= it.at < on_day(85 + silent_days)))
  expect surge_times(sent).all(at => at < on_day(2 * period))
}

test "a short cycle that was seen to stop doesn't hold a surge back" {
  sent = at_midnights(142, day => if day < 90 { late_climb(day, 30) } else { runaway(day - 80) })
  expect surge_in(sent)?.since == on_day(140)
}

test "one old runaway doesn't hold back the next, on any day as it nears the same height" {
  sent = at_midnights(115, day => 400 + 30 * if day <= 15 { day } else { max(day - 100, 0) })

  // Day 106 is the first that leaves only 14 days' room.
  expect surge_times(sent).last_items(10) == List.filled_by(10, i => on_day(106 + i))
}

test "a cycle of a few hours that has repeated is no surge, even on a disk's first day" {
  period = each(5..=23)
  sent = hourly(120, hour => late_climb(hour, period))
  expect surge_times(sent).all(at => at < on_day(0, 2h * period))
}

test "a daily cycle is no surge once two days have shown its peaks, whatever its shape" {
  var rng = random.new(u64(each(0..200)))
  heights = List.filled_by(24, _ => rng.between(400, 990))
  times = surge_times(hourly(120, hour => heights[hour % 24]))
  expect times.all(at => at < on_day(2))
}

// The rule in the owner's words, apart from level cycles, worked out from every reading that was
// sent. Their times are whole minutes and all differ. A rate is some bytes and the minutes that
// they took.
fn plain_surge(sent: [Reading]) -> Surge? {
  newest = try sent.max_by(it => it.at)
  (used, capacity) = (newest.used_bytes, newest.capacity_bytes)
  kept = last_of_each(sent, 24h)
    + last_of_each(sent, 1h).filter(it => it.at >= newest.at.round_down(1h) - 47h)
  peaks = sent
    .group_by(it => it.at.round_down(24h))
    .map((midnight, day) => (midnight, day.map(it => it.used_bytes).max() else 0))
    .sorted()

  usual_peaks = peaks.filter(peak => 14 <= (newest.at.round_down(24h) - peak.0) / 24h <= 49)
  var usual: List<(Int, Int)> = [(0, 1)], best: (Int, Int, Moment)? = none
  for i in 2..usual_peaks.size { usual.push(slower_step(usual_peaks[i - 2..=i])) }

  for (step, minutes_allowed) in [(50m, 24 * 60), (23h, 14 * 24 * 60)] {
    second = kept.filter(it => it.at <= newest.at - step).max_by(it => it.at) else continue
    first = kept.filter(it => it.at <= second.at - step).max_by(it => it.at) else continue
    (bytes, minutes) = slower_step([first, second, newest].map(it => (it.at, it.used_bytes)))
    to_pass = peaks.filter(peak => 1 <= (first.at.round_down(24h) - peak.0) / 24h <= 35)
    qualifies = 1000 * (capacity - used) >= capacity
      and bytes * minutes_allowed >= (capacity - used) * minutes
      and usual.all(rate => bytes * rate.1 > 2 * rate.0 * minutes)
      and to_pass.all(((_, peak)) => {
        used > peak and 20 * (used - peak) >= min(capacity, 10 * (capacity - peak))
      })

    if qualifies and (best.map(other => bytes * other.1 > other.0 * minutes) else true) {
      best = (bytes, minutes, first.at)
    }
  }

  (bytes, minutes, since) = try best
  Surge {
    bytes_per_day: bytes * 24 * 60 / minutes,
    since,
    full_at: newest.at + 1s * ((capacity - used) * minutes * 60).ceil_div(bytes),
  }
}

fn last_of_each(sent: [Reading], span: Duration) -> List<Reading> {
  sent.group_by(it => it.at.round_down(span)).filter_map((_, group) => group.max_by(it => it.at))
}

fn slower_step(three: [(Moment, Int)]) -> (Int, Int) {
  [a, b] = [1, 2].map(i => (three[i].1 - three[i - 1].1, (three[i].0 - three[i - 1].0) / 1m))
    else panic("there are two steps")
  if a.0 * b.1 <= b.0 * a.1 { a } else { b }
}

// A disk that wanders for up to 70 days, and then is read more often while it may climb.
fn draw_readings(edit rng: random.Rng) -> List<Reading> {
  var at = on_day(rng.between(-50, 50)), used = 500 * gb, usage = List<(Moment, Int)>()
  (wander, climb) = (rng.between(1, 20 * gb), rng.between(1, 50 * gb))
  longest_wait = [20, 70, 200, 2000][rng.below(4)]
  for _ in 0..rng.between(0, 70) {
    at += 1m * rng.between(1, 2 * 24 * 60)
    used = max(used + rng.between(-wander, wander), 0)
    usage.push((at, used))
  }

  for _ in 0..rng.between(1, 60) {
    at += 1m * rng.between(1, longest_wait)
    used = max(used + rng.between(-climb / 5, climb), 0)
    usage.push((at, used))
  }

  capacity_bytes = used + rng.between(1, 400 * gb)
  usage.map(((taken, used_bytes)) => Reading { at: taken, used_bytes, capacity_bytes })
}

test "a surge is what a plain model says, in whatever order the readings come" {
  set_time_limit(120s)
  var rng = random.new(0), surges = 0
  for _ in 0..4000 {
    var sent = draw_readings(edit rng)
    expected = plain_surge(sent)
    expect surge_in(sent) == expected
    rng.shuffle(edit sent)
    expect surge_in(sent + sent.first_items(20)) == expected
    if expected is not none { surges += 1 }
  }

  expect 1000 <= surges <= 3000
}
