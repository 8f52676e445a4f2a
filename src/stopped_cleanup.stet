// Tells when a cleanup that kept to a schedule has stopped running, even if its agent was silent.
import ./jumps
import ./rhythm { Rhythm }
import ./series { Point }
import ./trend

// A cleanup may run this many days off its schedule. README.md's four days are these, one for the
// daily peaks to show a cleanup that ran during the day, and one for that peak's day to finish.
const days_of_leeway = 2

// With the newest day, that's five days of readings.
const fewest_days_after_silence = 4

// If the cleanup has stopped running, returns the points since it last ran.
pub fn points_since(schedule: Rhythm, points: [Point]) -> List<Point>? {
  last = cleanups(schedule, points).last() else Cleanup { trough: points[0], seen_at: 0 }
  since = points[last.seen_at..]
  may_be_hidden = not jumps.separate(since).jumps.is_empty()
  if last.is_overdue(schedule, since, may_be_hidden) { copy since } else { none }
}

// Usage has climbed along `points`, past the peaks of a cycle that used to fill at `usual_rate`.
pub data Overflow { points: List<Point>, usual_rate: F64 }

// Returns none unless a cleanup has stopped, and usage has climbed further than it used to.
pub fn find_overflow(points: [Point]) -> Overflow? { overflow(try last_schedule(points), points) }

// Whether a cleanup that seems to have been missed may have run behind a jump.
pub fn may_have_run(points: [Point]) -> Bool {
  schedule = last_schedule(points) else return false
  last = cleanups(schedule, points).last() else return false
  has_jump_near(
    last.trough.day + schedule.period(),
    points[last.seen_at..],
    series.roughness(points),
  )
}

// The rhythm that usage kept until its last large fall, if that was a week ago or more.
fn last_schedule(points: [Point]) -> Rhythm? {
  // A long climb would outnumber the days of the cycle, so stop a week after the last large fall.
  falls = series.map_pairs(points, (a, b) => a.bytes - b.bytes)
  second_largest = try falls.sorted_by(fall => -fall).get(1)
  last_fall = try falls.find_last_where(fall => fall > second_largest / 2.0)
  cycling = points.filter(point => point.day <= points[last_fall].day + 7)
  if cycling.size == points.size { return none }

  schedule = try (rhythm.weekly(cycling) else rhythm.find(cycling))
  if schedule.was_kept(cycling) { schedule } else { none }
}

fn overflow(schedule: Rhythm, points: [Point]) -> Overflow? {
  (ran, filling) = (cleanups(schedule, points), schedule.without_cleanups())
  if ran.size < 2 { return none }
  last = ran[ran.size - 1]
  since = points[last.seen_at..]

  // Each climb is measured from its own trough, so an earlier purge makes no difference.
  climbs = series.map_pairs(ran.last_items(4), (a, b) => a.climb(points[a.seen_at..b.seen_at]))
  if last.climb(since) <= 1.1 * max(series.median(climbs), schedule.swing()) { return none }

  // The trough that it left in a silence steadies the rate of the few readings after it, as long as
  // nothing else happened there.
  is_in_line = last.trough.day < since[0].day
    and (series.slope(last.trough, since[0]) - filling.drift).abs() <= filling.drift / 2.0
  climb = evened(if is_in_line { [last.trough] + since } else { since }, filling)

  due = last.trough.day + schedule.period()
  may_be_hidden = has_jump_near(due, climb, series.roughness(points))
  if not last.is_overdue(schedule, since, may_be_hidden) { return none }
  Overflow { points: climb, usual_rate: filling.drift }
}

// An addition that's about as large as the cleanup that it hides leaves only a small kink, so less
// counts as a jump on the very day.
fn has_jump_near(due: Int, climb: [Point], noise: F64) -> Bool {
  found = jumps.separate(climb).jumps
  if found.any(
    jump => jump.after_day < due + days_of_leeway and due - days_of_leeway <= jump.by_day
  ) {
    return true
  }

  before = climb.last_where(point => point.day < due) else return false
  on_the_day = climb.first_where(point => point.day == due) else return false
  rate = series.median(series.map_pairs(climb, series.slope))
  (series.slope(before, on_the_day) - rate).abs() > max(rate / 4.0, 8.0 * noise)
}

// Takes out the slow and fast days of `filling`, such as weekends, if the climb has them too. It
// still ends where it really does.
fn evened(climb: [Point], filling: Rhythm) -> List<Point> {
  even = filling.remove_from(climb)
  if trend.fit(even).scatter >= trend.fit(climb).scatter / 2.0 { return copy climb }
  offset = climb[climb.size - 1].bytes - even[even.size - 1].bytes
  even.map(point => point.raised(offset))
}

// `trough` is where it left usage, which is an estimate if it ran in a silence. `seen_at` is the
// position of the first point to show it.
data Cleanup { trough: Point, seen_at: Int }

fn Cleanup.climb(self, since: [Point]) -> F64 { series.highest(since) - @trough.bytes }

// The next cleanup may be two days late. If a jump may have hidden it, wait for the one after.
fn Cleanup.is_overdue(self, schedule: Rhythm, since: [Point], may_be_hidden: Bool) -> Bool {
  due = @trough.day + schedule.period() * if may_be_hidden { 2 } else { 1 }
  since[since.size - 1].day >= due + days_of_leeway
    and (@trough.day == since[0].day or since.size >= fewest_days_after_silence)
}

// The cleanups that have run. Of those in one silence, only the last is listed.
fn cleanups(schedule: Rhythm, points: [Point]) -> List<Cleanup> {
  var ran = List<Cleanup>()
  for seen_at in 1..points.size {
    (from, to) = (points[seen_at - 1], points[seen_at])
    if last_unseen_cleanup(schedule, from, to) is some(day) {
      trough = if day == to.day { to } else { schedule.project(from, day).at_most(to.bytes) }
      ran.push(Cleanup { trough, seen_at })
    } else if schedule.is_cleanup(to.bytes - from.bytes) {
      ran.push(Cleanup { trough: to, seen_at })
    }
  }

  ran
}

// The day of the last cleanup that ran while the agent was silent. The last that was due was missed
// if three quarters of its usual fall is still in use, and so on back with what's left.
fn last_unseen_cleanup(schedule: Rhythm, from: Point, to: Point) -> Int? {
  if to.day == from.day + 1 { return none }

  var excess = to.bytes - schedule.project(from, to.day).bytes
  for day in reverse from.day + 1..to.day + 1 {
    if not schedule.is_cleanup(schedule.change_on(day)) { continue }
    if excess < 0.75 * -schedule.change_on(day) { return day }
    excess -= schedule.freed_on(day)
  }

  none
}
