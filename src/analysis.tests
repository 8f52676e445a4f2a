import math { tau }
import random
import ./samples { gb, sawtooth, step_at }

fn peaks_of(count: Size, gigabytes: fn(Int) -> Int) -> List<Peak> {
  List.filled_by(count, day => Peak { day, bytes: gigabytes(day) * gb })
}

fn analyzed(count: Size, gigabytes: fn(Int) -> Int) -> Analysis {
  analyze(peaks_of(count, gigabytes)) else panic("too little history")
}

fn whole_gb(bytes: F64) -> F64 { (bytes / F64(gb)).round() }

fn Analysis.gb_per_day(self) -> F64 { whole_gb(@growth?.rate else 0.0) }

test "nothing is said until two weeks are finished" {
  expect analyze(peaks_of(15, day => 100 + day)) is none
  expect analyzed(16, day => 100 + day).gb_per_day() == 1.0
}

test "a weekly cycle's level is that of its peaks, even in a trough" {
  found = analyzed(each(16..60), day => 500 + sawtooth(day, 7, 300))
  expect found.growth is none and found.jumps.is_empty()
  expect found.cycle?.period == 7 and whole_gb(found.level.bytes) == 800.0
}

test "a jump on any day of a weekly cycle is measured, and doesn't change the trend" {
  (start, size, rate) = (each(21..28), each(100, 300, -300), each(0, 2))
  found = analyzed(50, day => 500 + rate * day + sawtooth(day, 7, 300) + step_at(day, start, size))
  expect found.jumps.map(jump => (jump.by_day, whole_gb(jump.bytes))) == [(start, F64(size))]
  expect found.gb_per_day() == F64(rate) and found.cycle?.period == 7
  expect whole_gb(found.level.bytes) == F64(800 + rate * 49 + size)
}

test "weekly peaks that rise and fall each month are judged by the highest" {
  rate = each(0, 2)
  found = analyzed(
    each(112..140),
    day => 500 + rate * day + sawtooth(day, 7, 180) + sawtooth(day, 28, 135),
  )
  expect found.cycle?.period == 28 and found.gb_per_day() == F64(rate)
}

test "a weekly cleanup that stops running becomes growth" {
  (weeks, days_since) = (each(3, 8, 20), each(11..40))
  found = analyzed(
    7 * weeks + days_since,
    day => 500 + 50 * if day < 7 * weeks { day % 7 } else { day - 7 * weeks },
  )
  expect found.gb_per_day() == 50.0
}

test "a quiet disk that starts to run away is caught after four days" {
  expect analyzed(each(155..182), day => 500 + 20 * max(day - 149, 0)).gb_per_day() == 20.0
}

test "additions that are never removed are growth, but two jumps aren't" {
  expect analyzed(120, day => 500 + day / 7 * 70).gb_per_day() == 10.0
  expect analyzed(150, day => 500 + day / 30 * 60).gb_per_day() == 2.0

  found = analyzed(120, day => 500 + step_at(day, 30, 100) + step_at(day, 80, 100))
  expect found.growth is none and found.jumps.size == 2
}

test "a low reading early in the newest day changes nothing" {
  found = analyzed(30, day => if day == 29 { 100 } else { 800 })
  expect found.jumps.is_empty() and whole_gb(found.level.bytes) == 800.0
}

test "a cycle of any shape is never growth" (shape: List<u8>, extra_days: u8) {
  set_time_limit(120s)
  if shape.is_empty() { return }
  found = analyzed(max(2 * shape.size + 1, 16) + extra_days % 100, day => shape[day % shape.size])
  expect found.growth is none
}

test "a monthly cycle is known from its second peak, before the second cleanup" {
  found = analyzed(61, day => 500 + sawtooth(day, 30, 290))
  expect found.growth is none and found.jumps.is_empty()
  expect found.cycle?.period == 30 and whole_gb(found.level.bytes) == 790.0
}

test "growth after one purge is still growth as it passes the old peak" {
  found = analyzed(each(70..130), day => 100 + 5 * day - step_at(day, 60, 202))
  expect found.gb_per_day() == 5.0
}

test "weekly peaks that grow after a purge are still growth as they pass the old peak" {
  purged_on = each(10, 22)
  found = analyzed(
    each(90..150),
    day => 500 + 2 * day + sawtooth(day, 7, 300) - step_at(day, purged_on, 205),
  )
  expect found.gb_per_day() == 2.0 and found.cycle?.period == 7
}

test "stray days neither hide growth nor fake it" {
  (rate, swing) = (each(0, 2), each(0, 300))
  (first, second) = each((-500, -500), (300, 500), (500, 300))
  found = analyzed(90, day => {
    stray = if day == 20 { first } else if 63 <= day <= 64 { second } else { 0 }
    500 + rate * day + sawtooth(day, 7, swing) + stray
  })

  expect found.gb_per_day() == F64(rate) and found.jumps.is_empty()
  expect whole_gb(found.level.bytes) == F64(500 + rate * 89 + swing)
}

test "spikes that keep a schedule are peaks, and not strays" {
  (period, days) = each((30, 70), (21, 70), (45, 150))
  found = analyzed(days, day => 500 + day + if day % period == 10 { 100 } else { 0 })
  expect found.cycle?.period == period and whole_gb(found.level.bytes) == F64(599 + days)
}

test "any history can be analyzed" (steps: List<(u8, history.ByteCount)>, copies: u8) {
  // Repeated steps never grow by themselves.
  is_climbing = each(false, true)
  var peaks = List<Peak>(), day = 0
  for _ in 0..=copies % 8 {
    for (gap, drawn) in steps {
      bytes = if is_climbing { drawn % 1000 + 100 * day } else { drawn }
      if day < history.days_kept { peaks.push(Peak { day, bytes }) }
      day += 1 + max(Int(gap) - 200, 0)
    }
  }

  found = analyze(peaks) else return
  expect series.rounded(found.level.bytes) >= peaks[peaks.size - 1].bytes
  if found.growth is some(growth) { expect 0.0 < growth.slowest <= growth.rate <= growth.fastest }
}

table Workload       | period: Int {
  flat               | 7
  weekly_fill        | 7
  weekly_drain       | 7
  weekly_spike       | 7
  weekly_wave        | 7
  alternate_weeks    | 14
  monthly_fill       | 30
  monthly_spike      | 30
  monthly_wave       | 30
  weekly_and_monthly | 28
}

fn Workload.gigabytes(self, day: Int) -> F64 {
  match self {
    :flat => 0.0
    :weekly_fill | :monthly_fill => F64(sawtooth(day, @period, 300))
    :weekly_drain => F64(300 - sawtooth(day, 7, 300))
    :weekly_spike | :monthly_spike => if day % @period == 0 { 300.0 } else { 0.0 }
    :weekly_wave | :monthly_wave => 150.0 * (tau * F64(day) / F64(@period)).sin()
    :alternate_weeks => if day % 14 < 7 { 300.0 } else { 0.0 }
    :weekly_and_monthly => F64(sawtooth(day, 7, 200) + sawtooth(day, 28, 150))
  }
}

type Trouble = only_noise | missing_days | a_jump

// A disk of about 1 TB, with at least `cycles` cycles of history and up to 3 GB of noise.
fn noisy_disk(
  seed: Int,
  workload: Workload,
  cycles: Int,
  gb_per_day: Int,
  trouble: Trouble,
) -> List<Peak> {
  var rng = random.new(u64(seed))
  (count, phase) = (rng.between(cycles * workload.period, 182), rng.below(workload.period))
  (noise, jump_day) = (3.0 * rng.float(), rng.below(count))
  jump = if trouble is :a_jump { rng.between(80, 600) * (2 * rng.below(2) - 1) } else { 0 }
  var peaks = List<Peak>()
  for day in 0..count {
    if trouble is :missing_days and rng.chance(0.1) { continue }
    base = 1000 + gb_per_day * day + step_at(day, jump_day, jump)
    bytes = (F64(base) + workload.gigabytes(day + phase) + noise * rng.normal()) * F64(gb)
    peaks.push(Peak { day, bytes: bytes.to_int() else panic("not finite") })
  }

  peaks
}

fn false_alarms(disks: Size, workload: Workload, trouble: Trouble) -> Int {
  List
    .filled_by(disks, seed => analyze(noisy_disk(seed, workload, 3, 0, trouble))?.growth)
    .count(growth => growth is not none)
}

fn wrong_rates(disks: Size, workload: Workload, trouble: Trouble) -> Int {
  List
    .filled_by(disks, seed => analyze(noisy_disk(seed, workload, 5, 2, trouble))?.gb_per_day())
    .count(rate => rate != 2.0)
}

// Noise can look like anything now and then, so these two bound how often the analysis is wrong.
test "noisy level peaks are seldom taken for growth" {
  set_time_limit(120s)
  (trouble, per_thousand) =
    each((Trouble.only_noise, 1), (Trouble.missing_days, 10), (Trouble.a_jump, 10))
  expect Workload.all.sum(workload => false_alarms(100, workload, trouble)) <= per_thousand
}

test "growth under noisy peaks is seldom missed or mismeasured" {
  set_time_limit(120s)
  (trouble, per_thousand) =
    each((Trouble.only_noise, 0), (Trouble.missing_days, 20), (Trouble.a_jump, 30))
  expect Workload.all.sum(workload => wrong_rates(100, workload, trouble)) <= per_thousand
}
