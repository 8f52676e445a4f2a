// Recognizes growth in a regular cycle of up to a month that climbs by a different amount in each
// turn. A few uneven peaks could have risen by chance, so the troughs have to bear them out.
import ./jumps
import ./outliers
import ./periods { Period }
import ./series { Point }
import ./trend

const fewest_peaks = 5

// `days` are without strays, and `line` is the peaks' trend. They're `only_uneven` if they scatter
// about it by more than the daily noise, and none is far from it.
pub data Found {
  period: Int,
  swing: F64,
  days: List<Point>,
  peaks: List<Point>,
  line: trend.Line,
  last_trough_day: Int,
  only_uneven: Bool,
}

// Returns none unless the troughs climb steadily, and the peaks' trend is at least half as fast.
pub fn find(points: [Point]) -> Found? { outliers.search_past_strays(points, search) }

fn search(points: [Point]) -> Found? {
  // Most disks' troughs plainly haven't climbed.
  (early, late) = (points[..points.size / 2], points[points.size / 2..])
  if series.lowest(late) - series.lowest(early) <= series.negligible_change(points) / 4.0 {
    return none
  }

  for period in periods.roughly(points) {
    troughs = find_troughs(points, period) else continue
    if confirm(points, troughs) is some(found) { return found }
  }

  none
}

fn confirm(points: [Point], troughs: Troughs) -> Found? {
  heights = points.map(point => point.raised(-troughs.line.bytes_on(point.day)))
  usual = usual_heights(heights, troughs.period)
  swing = series.highest(usual)
  if swing <= series.negligible_change(points) or not series.falls(points, swing) { return none }
  if not troughs.climb_steadily(swing) { return none }

  rest = List.filled_by(points.size, i => heights[i].raised(-usual[i].bytes))
  if series.scatter(rest) > swing / 4.0 { return none }
  days = without_spikes(points, rest, swing)
  peaks = troughs.finished_peaks(days, swing)
  if peaks.size < fewest_peaks { return none }

  var line = trend.fit(peaks)
  least_rate = troughs.line.rate / 2.0
  if line.rate < least_rate or are_level(peaks, swing) { return none }

  // By themselves, such peaks can't rule out any slower rate, or even a fall.
  line.slowest = max(line.slowest, least_rate)

  // Peaks that tower over the rest are a longer cycle's, and may be level.
  off_line = peaks.map(peak => peak.bytes - line.bytes_on(peak.day))
  if off_line.count(bytes => bytes > swing) > 2 { return none }

  unevenness = series.median(series.map_pairs(off_line, (a, b) => (b - a).abs()))
  Found {
    period: troughs.period.days(),
    swing,
    days,
    peaks,
    line,
    last_trough_day: troughs.line.end.day,
    only_uneven: unevenness > max(2.0 * series.roughness(rest), swing / 100.0)
      and off_line.all(bytes => bytes.abs() <= swing / 2.0),
  }
}

// For each day, the median of those of its phase.
fn usual_heights(heights: [Point], period: Period) -> List<Point> {
  heights
    .group_by(point => period.phase(point.day))
    .values()
    .flat_map(alike => {
      bytes = series.median(alike.map(point => point.bytes))
      alike.map(point => Point { ..point, bytes })
    })
    .sorted_by(point => point.day)
}

// `rest` is how far each point is from what's usual. Uneven turns fit only roughly, so many strays
// don't rule the cycle out, as they do a closer fit: it has only drifted. Dips stay, since they
// can't pass for peaks.
fn without_spikes(points: [Point], rest: [Point], swing: F64) -> List<Point> {
  smoothed = outliers.smooth(rest, swing)
  if smoothed.has_too_many_strays() { return copy points }
  spikes = smoothed.spikes()
  points.map(point => {
    spike = spikes.first_where(stray => stray.day == point.day) else return point
    point.raised(-spike.bytes)
  })
}

// Rule 3. Peaks at a threshold drift by up to a fiftieth of the swing. And those that have stopped
// at a quota are level, however they climbed before.
pub fn are_level(peaks: [Point], swing: F64) -> Bool {
  (line, band, recent) = (trend.fit(peaks), swing / 50.0, peaks.last_items(fewest_peaks))
  expected = line.end.bytes - line.bytes_on(recent[0].day)
  line.climb() <= band
    or series.highest(recent) - series.lowest(recent) <= min(expected / 4.0, band)
}

// The usage at one `phase` of each turn.
data Troughs { period: Period, phase: Int, points: List<Point>, line: trend.Line }

// Picks the day of the cycle on which usage is surest to be low.
fn find_troughs(points: [Point], period: Period) -> Troughs? {
  middle_day = points[points.size / 2].day
  points
    .group_by(point => period.phase(point.day))
    .filter((phase, alike) => phase < period.fewest_days() and alike.size >= fewest_peaks - 1)
    .map((phase, alike) => Troughs { period, phase, points: alike, line: trend.fit(alike) })
    .min_by(troughs => troughs.line.bytes_on(middle_day) + troughs.line.scatter)
}

// They keep to one rising line, with no jump, and haven't stopped.
fn Troughs.climb_steadily(self, swing: F64) -> Bool {
  context = trend.Context { swing }
  (climb, troughs) = (@line.climb(), outliers.smooth(@points).points)
  climb > 0.0
    and @line.rules_out(0.0, context)
    and troughs.all(trough => (trough.bytes - @line.bytes_on(trough.day)).abs() <= climb / 8.0)
    and jumps.separate(troughs, jumps.Options { smallest: swing / 10.0 }).jumps.is_empty()
    and trend.current_line(troughs, context).rate >= @line.rate / 2.0
}

// From one trough up to the next. `peak` is the highest of the `days_seen`.
data Turn { first_day: Int, length: Int, days_seen: Int, peak: Point }

fn Troughs.turns(self, days: [Point]) -> List<Turn> {
  var starts = List<Int>()
  for day in days[0].day - @period.days()..=days[days.size - 1].day + @period.days() + 1 {
    if @period.phase(day) == @phase { starts.push(day) }
  }

  series.map_pairs(starts, (a, b) => (a, b - a)).filter_map(((first_day, length)) => {
    seen = days.filter(point => 0 <= point.day - first_day < length)
    Turn { first_day, length, days_seen: seen.size, peak: try seen.max_by(point => point.bytes) }
  })
}

// Leaves out a turn whose peak was due before the first day or after the last, or was lost in a
// silence.
fn Troughs.finished_peaks(self, days: [Point], swing: F64) -> List<Point> {
  turns = @turns(days)
  typical = turns.sorted_by(turn => turn.peak.day - turn.first_day)[turns.size / 2]
  peak_phase = @period.phase(typical.peak.day)
  turns.filter_map(turn => {
    due = try List
      .filled_by(turn.length, age => turn.first_day + age)
      .min_by(day => (@period.phase(day) - peak_phase).abs())
    is_low = turn.peak.bytes - @line.bytes_on(turn.peak.day) < swing / 2.0
    is_lost = is_low and turn.days_seen < turn.length
    if days[0].day <= due <= days[days.size - 1].day and not is_lost { turn.peak } else { none }
  })
}
