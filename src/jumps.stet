// Separates one-time jumps, such as a migration or a purge, from the changes that keep happening.
import ./series { Point }

// Usage moved by `bytes` between the points of `after_day` and `by_day`.
pub data Jump { after_day: Int, by_day: Int, bytes: F64 }

pub data Options {
  smallest: F64 = 0.0,       // A jump is larger than this.
  most_steps: Int = 3,       // A move that goes on for more steps than this is a change of trend.
  recurring_rises: Int = 3,  // This many rises of about one size aren't one-time. Two falls aren't.
}

pub data Separated {
  // The series as if every jump had happened before it began, so it ends where it really does.
  points: List<Point>,
  jumps: List<Jump> = [],
  // These two are for `trend.Context`.
  longest_pause: Int = 0,
  new_climb_size: Int? = none,
}

pub fn separate(points: [Point], options: Options = Options {}) -> Separated {
  var separated = Separated { points }
  if points.size < 3 { return separated }

  steps = steps_of(points, max(options.smallest, series.negligible_change(points)))
  moves = moves_of(steps)
  var rise_days = List<Int>()
  for move in moves {
    if not move.stands_out { continue }
    is_rise = move.excess > 0.0
    alike = moves.count(other => 0.5 <= other.excess / move.excess <= 2.0)
    if alike >= (if is_rise { options.recurring_rises } else { 2 }) {
      if is_rise { rise_days.push(points[move.to].day) }
    } else if move.to - move.from <= options.most_steps {
      separated.take_out(move, steps)
    } else if is_rise and move.to == points.size - 1 {
      separated.new_climb_size = points.size - move.from
    }
  }

  separated.longest_pause = series.map_pairs(rise_days, (a, b) => b - a).max() else 0
  separated
}

// If usage has fallen twice or more, takes the falls out, even if they're alike. One that's slight
// beside the two largest doesn't count.
pub fn separate_falls(points: [Point]) -> Separated? {
  require points.size > 1

  steps = steps_of(points, series.negligible_change(points))
  falls = moves_of(steps).filter(move => move.stands_out and move.excess < 0.0)
  second_largest = try falls.sorted_by(fall => fall.excess).get(1)?.excess
  large = falls.filter(fall => fall.excess < second_largest / 10.0)
  if large.any(fall => fall.to - fall.from > Options {}.most_steps) { return none }

  var separated = Separated { points }
  for fall in large { separated.take_out(fall, steps) }
  separated
}

fn Separated.take_out(edit self, move: Move, steps: [Move]) {
  (after_day, by_day) = (@points[move.from].day, @points[move.to].day)
  @jumps.push(Jump { after_day, by_day, bytes: move.excess })
  for step in move.from..move.to {
    for earlier in 0..=step { @points[earlier].bytes += steps[step].excess }
  }
}

// The change between two positions in the series. `excess` is the part of it that the usual rate
// doesn't account for. A step is a move from one point to the next.
data Move { from: Int, to: Int, excess: F64, stands_out: Bool }

// How many times the median step's excess a step needs to stand out.
const outlier_factor = 8.0

fn steps_of(points: [Point], smallest: F64) -> List<Move> {
  rates = series.map_pairs(points, series.slope)
  usual = series.median(rates)
  noise = series.median(rates.map(rate => (rate - usual).abs()))
  List.filled_by(rates.size, i => {
    days = F64(points[i + 1].day - points[i].day)
    excess = (rates[i] - usual) * days
    ordinary = max(outlier_factor * noise, usual.abs()) * days
    Move { from: i, to: i + 1, excess, stands_out: excess.abs() > max(smallest, ordinary) }
  })
}

// Joins neighboring steps that stand out in the same direction, since a large copy takes days.
fn moves_of(steps: [Move]) -> List<Move> {
  var moves = List<Move>()
  for step in steps {
    if moves.last() is some(last)
        and last.stands_out
        and step.stands_out
        and last.excess * step.excess > 0.0 {
      moves[moves.size - 1] = Move { ..last, to: step.to, excess: last.excess + step.excess }
    } else {
      moves.push(step)
    }
  }

  moves
}

// Combines the jumps that were found among the days with those then found among a cycle's peaks.
// One of the latter corrects the former that it spans, and may cancel them.
pub fn combine(among_days: [Jump], among_peaks: [Jump], smallest: F64) -> List<Jump> {
  var combined = among_days.filter(jump => not among_peaks.any(wide => wide.spans(jump)))
  for wide in among_peaks {
    bytes = wide.bytes + among_days.filter(jump => wide.spans(jump)).sum(jump => jump.bytes)
    if bytes.abs() > smallest { combined.push(Jump { ..wide, bytes }) }
  }

  combined.sorted_by(jump => jump.by_day)
}

fn Jump.spans(self, other: Jump) -> Bool {
  @after_day <= other.after_day and other.by_day <= @by_day
}
