// Finds the period of a regular cycle, by pairing each day with the same day of the cycle before.
// At the right period a pair differs by steady growth, plus any jump that it spans, whatever the
// cycle's shape and whichever day the jump fell on.
import time { Date }
import ./series { Point }

const longest_period = 31
const shortest_month = 28

// A `monthly` cycle starts on that day of each month, or on the last day of one that's too short.
pub type Period = fixed(Int) | monthly(Int)

pub fn Period.days(self) -> Int {
  if self is :fixed(days) { days } else { 30 }
}

pub fn Period.fewest_days(self) -> Int {
  if self is :fixed(days) { days } else { shortest_month }
}

// How many days into its cycle `day` is.
pub fn Period.phase(self, day: Int) -> Int {
  match self {
    :fixed(days) => day.floor_mod(days)
    :monthly(start) => days_since(start, Date.from_day_number(day))
  }
}

fn days_since(day_of_month: Int, date: Date) -> Int {
  start = min(day_of_month, time.days_in_month(date.year, date.month))
  if date.day >= start { return date.day - start }
  month_before = if date.month == 1 { 12 } else { date.month - 1 }
  date.day + max(time.days_in_month(date.year, month_before) - day_of_month, 0)
}

// These two say how much history it takes to tell a jump from the cycle and its trend. Five peaks,
// with two on each side of the jump, are always enough.
fn Period.is_seen_enough(self, points: [Point]) -> Bool {
  points[points.size - 1].day - points[0].day >= 4 * @days()
}

pub fn Period.fits_on_each_side(self, points: [Point], after_day: Int, by_day: Int) -> Bool {
  min(after_day - points[0].day, points[points.size - 1].day - by_day) >= @fewest_days()
}

// A rough account of a series, as a cycle with a jump just before the point at `jump_at`. `misfit`
// is the mean difference within a pair that this leaves unexplained.
pub data Guess { period: Period, jump_at: Int, jump_bytes: F64, misfit: F64 }

// Returns the guesses that are worth checking, in the order to check them.
pub fn likely(points: [Point]) -> List<Guess> {
  require points.size > 0

  var guesses = List<Guess>(), worst_misfit = 0.0
  for days in 1..=longest_period {
    guess = best_guess(points, :fixed(days)) else continue

    // There's no need to go on if a period fits well without a jump.
    if max(guess.misfit, guess.jump_bytes.abs()) < worst_misfit / 10.0 { return [] }
    worst_misfit = max(worst_misfit, guess.misfit)
    guesses.push(guess)
  }

  // Days that are close together are alike in any cycle, so pass over the periods up to where the
  // misfit first falls.
  first_fall = series.map_pairs(guesses, (a, b) => b.misfit < a.misfit).find(true) else return []
  best = guesses[first_fall..].min_by(guess => guess.misfit) else panic("there are guesses")

  // A multiple of the period fits too, and may fit best by chance.
  good_enough = max(2.0 * best.misfit, worst_misfit / 10.0)
  var candidates = best.period.divisors()
    .filter_map(period => pair_up(points, period).guess_at(best.jump_at))
    .filter(guess => guess.misfit <= good_enough)
  if best_monthly_guess(points) is some(monthly) and monthly.misfit < best.misfit {
    candidates.push(monthly)
  }

  candidates.push(best)

  // Most disks have no cycle, or no jump.
  candidates.filter(
    guess => guess.misfit <= worst_misfit / 2.0 and guess.jump_bytes.abs() >= worst_misfit / 5.0
  )
}

// The shortest fixed period at which steady growth explains the pairs far better than at others.
pub fn without_jump(points: [Point]) -> Period? {
  require points.size > 0

  misfits = misfits_of(points, seen_enough(points, days => :fixed(days)))
  (_, best) = try misfits.min_by(((_, misfit)) => misfit)
  (_, worst) = try misfits.max_by(((_, misfit)) => misfit)
  if best >= worst / 3.0 { return none }
  misfits.first_where(((_, misfit)) => misfit <= max(2.0 * best, worst / 100.0))?.0
}

// The periods that are worth checking for a cycle whose turns differ in height, in the order to
// check them. It pairs each day's change, since a day's level may be most like the day before's.
pub fn roughly(points: [Point]) -> List<Period> {
  changes = series.map_pairs(points, (a, b) => Point { day: b.day, bytes: series.slope(a, b) })
  misfits = misfits_of(changes, seen_enough(points, days => :fixed(days)))

  // A smooth cycle's changes are alike from day to day too.
  first_fall = series.map_pairs(misfits, (a, b) => b.1 < a.1).find(true) else return []
  (best, _) = misfits[first_fall..].min_by(((_, misfit)) => misfit) else panic("there are misfits")
  (_, worst) = misfits.max_by(((_, misfit)) => misfit) else panic("there are misfits")
  good_enough = 0.7 * worst

  // Trying three starts of the month spares most disks the rest.
  var rivals: List<Period> = [best]
  if misfits_of(changes, [:monthly(1), :monthly(11), :monthly(21)]).any(it => it.1 < good_enough) {
    rivals.append(seen_enough(points, start => :monthly(start)))
  }

  // A multiple of the period may fit best by chance, and so may a month with the wrong start.
  closest = misfits_of(changes, rivals).sorted_by(((_, misfit)) => misfit)
  (misfits_of(changes, best.divisors()) + closest.first_items(3))
    .filter(((_, misfit)) => misfit < good_enough)
    .map(((period, _)) => period)
}

// Of the periods that `numbered` gives for 1 to 31, those that the history is long enough for.
fn seen_enough(points: [Point], numbered: fn(Int) -> Period) -> List<Period> {
  List
    .filled_by(longest_period, i => numbered(i + 1))
    .filter(period => period.is_seen_enough(points))
}

fn misfits_of(points: [Point], candidates: [Period]) -> List<(Period, F64)> {
  candidates.filter_map(period => (period, try pair_up(points, period).misfit()))
}

fn best_monthly_guess(points: [Point]) -> Guess? {
  // Whichever day a month starts on, nearly the same days are paired, so any one shows a jump.
  var best = try best_guess(points, :monthly(1))
  if best.jump_bytes.abs() <= max(best.misfit, series.negligible_change(points)) { return none }
  for start in 2..=31 {
    guess = best_guess(points, :monthly(start)) else continue
    if guess.misfit < best.misfit { best = guess }
  }

  best
}

fn Period.divisors(self) -> List<Period> {
  var divisors = List<Period>()
  for days in 2..@days() {
    if @days() % days == 0 { divisors.push(:fixed(days)) }
  }

  divisors
}

// The positions of two points of one phase, and how far apart they are.
data Pair { from: Int, to: Int, days: F64, bytes: F64 }

fn Pair.spans(self, at: Int) -> Bool { @from < at <= @to }

fn Pair.excess(self, rate: F64) -> F64 { @bytes - rate * @days }

// `days` and `bytes` are the totals of the pairs'.
data Pairing { period: Period, pairs: List<Pair> = [], days: F64 = 0.0, bytes: F64 = 0.0 }

fn pair_up(points: [Point], period: Period) -> Pairing {
  var pairing = Pairing { period }
  var latest: [Int?; longest_period] = [none; longest_period]
  pairing.pairs.reserve(points.size)
  for to, point in points {
    from = replace(edit latest[period.phase(point.day)], to) else continue
    (days, bytes) = (F64(point.day - points[from].day), point.bytes - points[from].bytes)
    pairing.pairs.push(Pair { from, to, days, bytes })
    pairing.days += days
    pairing.bytes += bytes
  }

  pairing
}

// The mean difference within a pair that steady growth leaves unexplained.
fn Pairing.misfit(self) -> F64? {
  if @pairs.is_empty() { return none }
  @pairs.sum(pair => pair.excess(@bytes / @days).abs()) / F64(@pairs.size)
}

// Puts the jump where it would explain the most, by least squares.
fn best_guess(points: [Point], period: Period) -> Guess? {
  if not period.is_seen_enough(points) { return none }
  pairing = pair_up(points, period)
  if pairing.pairs.is_empty() { return none }
  rate = pairing.bytes / pairing.days

  // How the count and the total excess of the pairs that span a position change after each point.
  var count_changes = List.filled(points.size, 0), excess_changes = List.filled(points.size, 0.0)
  for pair in pairing.pairs {
    count_changes[pair.from] += 1
    count_changes[pair.to] -= 1
    excess_changes[pair.from] += pair.excess(rate)
    excess_changes[pair.to] -= pair.excess(rate)
  }

  var count = 0, excess = 0.0, most_explained = 0.0
  var likeliest: Int? = none
  for at in 1..points.size {
    count += count_changes[at - 1]
    excess += excess_changes[at - 1]
    if count == 0 { continue }
    explained = excess * excess / F64(count)
    if explained >= most_explained
        and period.fits_on_each_side(points, points[at - 1].day, points[at].day) {
      most_explained = explained
      likeliest = at
    }
  }

  pairing.guess_at(try likeliest)
}

fn Pairing.guess_at(self, jump_at: Int) -> Guess? {
  across = @pairs.filter(pair => pair.spans(jump_at))
  if across.is_empty() or across.size == @pairs.size { return none }

  // The other pairs give the rate.
  rate = (@bytes - across.sum(pair => pair.bytes)) / (@days - across.sum(pair => pair.days))
  jump_bytes = across.sum(pair => pair.excess(rate)) / F64(across.size)
  unexplained = @pairs.sum(
    pair => (pair.excess(rate) - if pair.spans(jump_at) { jump_bytes } else { 0.0 }).abs()
  )
  Guess { period: @period, jump_at, jump_bytes, misfit: unexplained / F64(@pairs.size) }
}
