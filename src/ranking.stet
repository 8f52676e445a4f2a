// The order of the list of forecasts.
import ./outlook
import ./state { Kind }

pub data Entry { id: Text, kind: Kind, days_remaining: Int?, thousandths_used: Int }

// The soonest come first, and among equals, the fullest.
pub fn rank(entries: [Entry]) -> List<Entry> {
  // Rule 5.
  claim is_permutation(result, entries)
  claim every later in 0..result.size {
    every i in 0..later {
      outlook.is_no_later(result[i].days_remaining, result[later].days_remaining)
    }
  }

  entries.sorted_by(
    entry => (entry.days_remaining is none, entry.days_remaining else 0, -entry.thousandths_used)
  )
}
