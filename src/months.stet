// Finds how a cycle follows the calendar: the day of the month on which it starts, and what it does
// when a month is short. A phase is a day of the cycle as it runs in a 31-day month, from 0 to 30.
import ./periods { Period }
import ./series { Point }

const longest = 31

// In a short month a cycle loses its last days, loses its first days, or runs a little faster.
type Shortening = loses_end | loses_start | squeezed

// One turn of the cycle.
pub data Month { first_day: Int, length: Int }

// The `months` cover a series from its first day to its last.
pub type Schedule { pub readonly months: List<Month>, shortening: Shortening }

// What usage at each phase may do from month to month.
pub type Course = level | straight

// Several schedules can fit about as well, and differ only on days that were seldom seen.
const most_likely = 3

// Returns the schedules that are worth checking, the best first. Each fits clearly better than any
// fixed period of about a month.
pub fn likely(points: [Point], course: Course) -> List<Schedule> {
  require points.size > 0

  usage = Usage.of(points)
  if not usage.seems_monthly(points) { return [] }

  var fixed_misfit = F64.infinity()
  for days in 28..=35 {
    fixed = Schedule { months: months_of(points, :fixed(days)), shortening: :loses_end }
    fixed_misfit = min(fixed_misfit, fixed.misfit(usage, course))
  }

  var better = List<(Schedule, F64)>()
  for shortening in Shortening.all {
    for start in 1..=longest {
      schedule = Schedule { months: months_of(points, :monthly(start)), shortening }
      misfit = schedule.misfit(usage, course)
      if misfit < 0.75 * fixed_misfit { better.push((schedule, misfit)) }
    }
  }

  better.sort_by(((_, misfit)) => misfit)
  better.first_items(most_likely).map(((schedule, _)) => schedule)
}

fn months_of(points: [Point], period: Period) -> List<Month> {
  var months = List<Month>(), first_day = points[0].day - period.phase(points[0].day)
  while first_day <= points[points.size - 1].day {
    in_next = first_day + period.days() + 1
    length = in_next - period.phase(in_next) - first_day
    months.push(Month { first_day, length })
    first_day += length
  }

  months
}

// How many days into `month` the phase comes. If the month has lost it, that's outside the month.
pub fn Schedule.age(self, month: Month, phase: Int) -> F64 {
  match @shortening {
    :loses_end => F64(phase)
    :loses_start => F64(phase + month.length - longest)
    :squeezed => F64(phase * (month.length - 1)) / F64(longest - 1)
  }
}

// A day of a squeezed month may be between two phases.
pub fn Schedule.phase(self, day: Int) -> F64? {
  month = try @months.first_where(month => 0 <= day - month.first_day < month.length)
  age = day - month.first_day
  match @shortening {
    :loses_end => F64(age)
    :loses_start => F64(age + longest - month.length)
    :squeezed => F64(age * (longest - 1)) / F64(month.length - 1)
  }
}

pub fn Schedule.is_same_phase(self, day: Int, other_day: Int) -> Bool {
  @phase(day).map(series.rounded) == @phase(other_day).map(series.rounded)
}

// For each phase, the usage then in each month that has it.
pub fn Schedule.by_phase(self, points: [Point]) -> List<List<Point>> {
  require points.size > 0

  usage = Usage.of(points)
  List.filled_by(longest, phase => @months.filter_map(month => @sample(usage, month, phase)))
}

fn Schedule.sample(self, usage: Usage, month: Month, phase: Int) -> Point? {
  age = @age(month, phase)
  if not 0.0 <= age <= F64(month.length - 1) { return none }

  (day, part) = (month.first_day + series.rounded(age.floor()), age - age.floor())
  bytes = try usage.on(day)
  next = if part > 0.0 { try usage.on(day + 1) } else { bytes }
  Point { day, bytes: bytes + part * (next - bytes) }
}

// How far usage at a phase is, on average, from the course that the months around it give.
fn Schedule.misfit(self, usage: Usage, course: Course) -> F64 {
  var total = 0.0, count = 0, alike = List<Point>()
  for phase in 0..longest {
    alike.clear()
    for month in @months {
      if @sample(usage, month, phase) is some(point) { alike.push(point) }
    }

    for i in (if course is :level { 1 } else { 2 })..alike.size {
      (before, point) = (alike[i - 1], alike[i])
      rate = if course is :level { 0.0 } else { series.slope(alike[i - 2], point) }
      total += (point.bytes - before.bytes - rate * F64(point.day - before.day)).abs()
      count += 1
    }
  }

  if count == 0 { F64.infinity() } else { total / F64(count) }
}

// A series that's quick to look up by day.
data Usage { first_day: Int, bytes: List<F64?> }

fn Usage.of(points: [Point]) -> Usage {
  first_day = points[0].day
  var bytes: List<F64?> = List.filled(points[points.size - 1].day - first_day + 1, none)
  for point in points { bytes[point.day - first_day] = point.bytes }
  Usage { first_day, bytes }
}

fn Usage.on(self, day: Int) -> F64? { try @bytes.get(day - @first_day) }

// Spares most disks the search. Noise, a trend or a weekly cycle resembles itself as much after
// three weeks as after a month.
fn Usage.seems_monthly(self, points: [Point]) -> Bool {
  changes = points.filter_map(point => point.bytes - try @on(point.day - 30))
  if changes.is_empty() { return false }

  rate = changes.sum() / F64(30 * changes.size)
  var after_a_month = 0.0, after_three_weeks = 0.0
  for point in points {
    if @nearest(point, 28, rate) is some(month) and @nearest(point, 18, rate) is some(weeks) {
      after_a_month += month
      after_three_weeks += weeks
    }
  }

  after_a_month < 0.8 * after_three_weeks
}

// How near usage came to `point` from `days` to `days + 3` days before it, allowing for `rate`.
fn Usage.nearest(self, point: Point, days: Int, rate: F64) -> F64? {
  var least = F64.infinity()
  for ago in days..=days + 3 {
    least = min(least, (point.bytes - rate * F64(ago) - try @on(point.day - ago)).abs())
  }

  least
}
