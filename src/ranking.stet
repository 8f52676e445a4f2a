// The order of the list of forecasts.
import ./outlook
import ./state { Kind }

// `is_full` and `surge_full_at` cover its pool as well.
pub data Entry {
  id: Text,
  kind: Kind,
  days_remaining: Int?,
  is_full: Bool,
  surge_full_at: Moment?,
  thousandths_used: Int,
}

// What's full comes first, then surges by when they'll fill, and then the rest.
fn Entry.urgency(self) -> (Int, Int) {
  if @is_full { return (0, 0) }
  if @surge_full_at is some(full_at) { (1, full_at.micros()) } else { (2, 0) }
}

// The soonest come first, and among equals, the most urgent and then the fullest.
pub fn rank(entries: [Entry]) -> List<Entry> {
  // Rule 5.
  claim is_permutation(result, entries)
  claim every later in 0..result.size {
    every i in 0..later {
      outlook.is_no_later(result[i].days_remaining, result[later].days_remaining)
    }
  }

  entries.sorted_by(
    entry => (
      entry.days_remaining is none,
      entry.days_remaining else 0,
      entry.urgency(),
      -entry.thousandths_used,
    )
  )
}
