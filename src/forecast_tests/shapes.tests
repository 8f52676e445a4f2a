// The shapes of cycle that this folder's tests draw their disks from.
import math { tau }
import random

pub type Shape = fill | drain | spike | dip | wave | plateau | ragged

// How high usage is on each day of the cycle, from 0 to 1. The last day is a peak.
pub fn Shape.heights(self, period: Size, edit rng: random.Rng) -> List<F64> {
  List.filled_by(period, phase => {
    done = F64(phase) / F64(period - 1)
    match self {
      _ if phase == period - 1 => 1.0
      :fill => done
      :drain => F64(period - 2 - phase) / F64(period - 1)
      :spike => 0.0
      :dip => if phase == 0 { 0.0 } else { 1.0 }
      :wave => (1.0 + (tau * F64(phase + 1) / F64(period)).cos()) / 2.0
      :plateau => done.round()
      :ragged => if phase == 0 { 0.0 } else { rng.float() }
    }
  })
}

// Half of the draws are at one end or the other, where mistakes are likeliest.
pub fn draw(edit rng: random.Rng, low: Int, high: Int) -> Int {
  [low, high, rng.between(low, high), rng.between(low, high)][rng.below(4)]
}

pub type MonthlyShape =
  | fill
  | late_fill
  | drain
  | spike
  | dip
  | wave
  | plateau
  | ragged
  | drain_to_the_end
  | closing_days
  | fill_to_a_quota

// How high usage is `age` days into a month of `length` days, from 0 to 1. It reaches 1 in a
// 31-day month. `random_heights` has one for each day.
pub fn MonthlyShape.height(self, age: Int, length: Int, random_heights: [F64]) -> F64 {
  done = F64(age) / 30.0
  match self {
    :fill => done
    :late_fill => max(3.0 * done - 2.0, 0.0)
    :drain => 1.0 - done
    :spike => if age == 0 { 1.0 } else { 0.0 }
    :dip => if age == 0 { 0.0 } else { 1.0 }
    :wave => (1.0 - (tau * done).cos()) / 2.0
    :plateau => done.round()
    :ragged => if age == 9 { 1.0 } else { random_heights[age] }
    :drain_to_the_end => F64(length - 1 - age) / 30.0
    :closing_days => if age >= length - 3 { 1.0 } else { 0.0 }
    :fill_to_a_quota => F64(age) / F64(length - 1)
  }
}
