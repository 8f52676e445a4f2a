// Smooths over stray days, such as a temporary copy or an agent that reported zero. Two of them
// would otherwise look like a cycle, whose few peaks would hide the trend.
import ./series { Point }

// Usage may be away for this many days and still be a stray.
const reach = 3

// With more days than this out of place, a cycle that was fitted may be the wrong one.
pub const most_strays = 3

// A point that's `height` above the median of those around it, or below if that's negative.
data Blip { at: Int, day: Int, height: F64 }

// The `strays` are the points that were moved, each with how far it was above its new place.
pub data Smoothed { points: List<Point>, strays: List<Point> = [] }

pub fn Smoothed.has_too_many_strays(self) -> Bool { @strays.size > most_strays }

// The strays that were too high, and not too low.
pub fn Smoothed.spikes(self) -> List<Point> { @strays.filter(stray => stray.bytes > 0.0) }

// Puts each stray on the line between its neighbors. A stray is further than `smallest` from them.
pub fn smooth(points: [Point], smallest: F64 = 0.0) -> Smoothed {
  var smoothed = Smoothed { points }
  if points.size < 3 { return smoothed }

  usual_step = series.median(series.map_pairs(points, (a, b) => (b.bytes - a.bytes).abs()))
  threshold = max(8.0 * usual_step, max(smallest, series.negligible_change(points)))
  blips = List
    .filled_by(points.size, at => blip_at(points, at))
    .filter(blip => blip.height.abs() > threshold)
  spikes = blips.filter(blip => blip.height > 0.0)
  ordinary = points.filter(point => not blips.any(blip => blip.day == point.day))
  for blip in blips {
    if blip.height > 0.0 and blip.is_scheduled(spikes) { continue }
    next = ordinary.find_where(point => point.day > blip.day) else panic("neither end is a blip")
    (before, after) = (ordinary[next - 1], ordinary[next])

    // If usage didn't come back to where it was, this is a jump next to a cleanup.
    if (after.bytes - before.bytes).abs() > blip.height.abs() / 4.0 { continue }
    on_line = before.bytes + series.slope(before, after) * F64(blip.day - before.day)
    stray = points[blip.at].raised(-on_line)
    if stray.bytes != 0.0 { smoothed.strays.push(stray) }
    smoothed.points[blip.at].bytes = on_line
  }

  smoothed
}

// Strays can hide a cycle, so if `search` finds nothing, it's tried again without them. Smoothing
// comes second because it can erase a cycle of spikes or dips.
pub fn search_past_strays<T: Owned>(points: [Point], search: fn([Point]) -> T?) -> T? {
  if search(points) is some(found) { return found }
  smoothed = smooth(points)
  if smoothed.strays.is_empty() { none } else { search(smoothed.points) }
}

fn blip_at(points: [Point], at: Int) -> Blip {
  each_side = min(reach, min(at, points.size - 1 - at))
  around = points[at - each_side..at + each_side + 1].map(point => point.bytes)
  Blip { at, day: points[at].day, height: points[at].bytes - series.median(around) }
}

// A spike is a cycle's peak if a similar one is a month away, or it's one of three that are evenly
// spaced.
fn Blip.is_scheduled(self, spikes: [Blip]) -> Bool {
  offsets = spikes
    .filter(other => 0.8 <= other.height / @height <= 1.25 and (other.day - @day).abs() > 2 * reach)
    .map(other => other.day - @day)
  offsets.any(offset => {
    slack = min(offset.abs() / 7, 3)
    28 <= offset.abs() <= 31
      or offsets.any(
        third => (third - 2 * offset).abs() <= slack or (third + offset).abs() <= slack
      )
  })
}
