// The order of the list of forecasts.
import ./outlook
import ./state { Kind }

pub data Entry { id: Text, kind: Kind, days_remaining: Int?, thousandths_used: Int }

// The soonest come first, and among equals, the fullest.
pub fn rank(entries: [Entry]) -> List<Entry> {
  // Rule 5.
  claim is_permutation(result, entries)
  claim every i in 1..result.size {
    outlook.is_no_later(result[i - 1].days_remaining, result[i].days_remaining)
  }

  entries.sorted_by(
    entry => (entry.days_remaining is none, entry.days_remaining else 0, -entry.thousandths_used)
  )
}
