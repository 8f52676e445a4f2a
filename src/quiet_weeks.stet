// Finds the weeks, such as holidays, in which a weekly cycle climbed less than usual. Unlike a
// purge and an addition, they leave its troughs where they were.
import ./history
import ./series { Point }

// Returns the series without their low days, as if the agent had been silent then.
pub fn leave_out(points: [Point]) -> List<Point> {
  require points.size > 0

  var spells = find(points)

  // Three that keep a schedule belong to a longer cycle.
  waits = series.map_pairs(spells, (a, b) => b[0] - a[0]).sorted()
  if waits.size >= 2 and waits[waits.size - 1] - waits[0] <= 7 { return copy points }

  // Once the weeks before one are too old to be kept, it's judged by those after it.
  if points[points.size - 1].day - points[0].day >= history.days_kept - 7 {
    backward = points.first_items(7 * 7).reversed().map(point => Point { ..point, day: -point.day })
    spells.append(find(backward, may_be_cut_off: true).map(days => days.map(day => -day)))
  }

  points.filter(point => not spells.any(days => days.has(point.day)))
}

// Of the 14 comparisons that three ordinary weeks allow, some may be lost to missing days.
const fewest_comparisons = 7

// The low days of each quiet week that came after three ordinary ones.
fn find(points: [Point], may_be_cut_off: Bool = false) -> List<List<Int>> {
  gains = weekly_gains(points)
  var rates = Map<Int, F64>(), spells = List<List<Int>>()
  for phase, alike in gains.group_by(gain => phase_of(gain.day)) {
    rates[phase] = series.median(alike.map(gain => gain.bytes)) / 7.0
  }

  surprises = gains.map(
    gain => gain.raised(-7.0 * (rates.get(phase_of(gain.day)) else panic("each gain has a rate")))
  )
  negligible = series.negligible_change(points)
  for i, surprise in surprises {
    start = surprise.day
    if -surprise.bytes <= negligible or spells.any(days => start <= days[days.size - 1]) {
      continue
    }

    earlier = last_fortnight(surprises[..i], start).map(other => other.bytes.abs())
    if earlier.size < fewest_comparisons { continue }
    noise = max(4.0 * series.median(earlier), negligible)
    if -surprise.bytes <= noise { continue }

    at = points.partition_point(point => point.day < start)
    before = last_fortnight(points[..at], start)
    week = usual_week(before, start, rates)
    worst = earlier.max_by(size => size) else panic("there are comparisons")
    if max(noise, worst) >= week.slack() or not series.falls(before, week.swing()) { continue }

    smallest = max(2.5 * max(noise, worst), week.slack() / 5.0)
    if week.low_days(points[at..], noise, smallest, may_be_cut_off) is some(days) {
      spells.push(days)
    }
  }

  spells
}

fn phase_of(day: Int) -> Int { day.floor_mod(7) }

fn last_fortnight(points: [Point], today: Int) -> [Point] {
  points[points.partition_point(point => point.day < today - 14)..]
}

// How much each point has gained in a week, going by the same weekday one or two weeks before.
fn weekly_gains(points: [Point]) -> List<Point> {
  var gains = List<Point>()
  var latest: [Point?; 7] = [none; 7]
  for point in points {
    before = replace(edit latest[phase_of(point.day)], point) else continue
    if point.day - before.day > 14 { continue }
    gains.push(Point { day: point.day, bytes: 7.0 * series.slope(before, point) })
  }

  gains
}

// What's expected on one day of the week: `bytes` as of the week's `start`, and then `rate` a day.
data Weekday { phase: Int, bytes: F64, rate: F64 }
data Week { start: Int, weekdays: List<Weekday> }

fn usual_week(before: [Point], start: Int, rates: Map<Int, F64>) -> Week {
  weekdays = before.group_by(point => phase_of(point.day)).filter_map((phase, alike) => {
    (latest, rate) = (alike[alike.size - 1], try rates.get(phase))
    Weekday { phase, bytes: latest.bytes + rate * F64(start - latest.day), rate }
  })

  Week { start, weekdays }
}

fn Week.trough(self) -> Weekday {
  @weekdays.min_by(weekday => weekday.bytes) else panic("a week has days")
}

fn Week.peak(self) -> Weekday {
  @weekdays.max_by(weekday => weekday.bytes) else panic("a week has days")
}

fn Week.swing(self) -> F64 { @peak().bytes - @trough().bytes }

// A day is in line if it's off by less than the smallest jump.
fn Week.slack(self) -> F64 { @swing() / 10.0 }

// Returns none unless a peak is low by over `smallest`, the troughs stay put, and a later peak is
// back in line. A holiday that starts in mid-cycle lowers two peaks, so the third may be the one.
fn Week.low_days(
  self,
  points: [Point],
  noise: F64,
  smallest: F64,
  may_be_cut_off: Bool,
) -> List<Int>? {
  (trough, peak, slack) = (@trough(), @peak(), @slack())
  var low = List<Int>(), deepest = 0.0
  var peak_shortfall: F64? = none
  for point in points {
    age = point.day - @start
    if age >= 3 * 7 { return none }
    weekday = @weekdays.first_where(usual => usual.phase == phase_of(point.day)) else continue
    shortfall = weekday.bytes + weekday.rate * F64(age) - point.bytes

    // A disk that's idle doesn't grow, so only its trough's own day has to keep up with the trend.
    floor = trough.bytes + min(trough.rate, 0.0) * F64(age) - slack
    has_moved = point.bytes < floor or (weekday.phase == trough.phase and shortfall > slack)
    if has_moved or -shortfall > slack { return none }

    if weekday.bytes >= peak.bytes - slack {
      // If the peak wasn't seen, the other days speak for it.
      missed_by = peak_shortfall else deepest
      if age >= 7 and shortfall <= min(missed_by / 2.0, slack) {
        return if missed_by > smallest { low } else { none }
      }

      peak_shortfall = max(peak_shortfall else 0.0, shortfall)
    }

    deepest = max(deepest, shortfall)
    if age == 0 or shortfall > noise { low.push(point.day) }
  }

  if may_be_cut_off and deepest > smallest { low } else { none }
}
