// What older releases saved still opens as it is, and what they didn't keep takes its default:
//
// - Before surges, a history had no `hours`. It has just each day's last reading until more come.
// - Before withdrawals, a day had no `lowest`. It's 0, so any reading up to the peak is in range.
// - Before rule 9, full meant no room at all. A day that began then has `notes_nearly_full` false,
//   and goes on marking `was_full` by that test. By today's, a reading that's sent again could
//   change the day, or undo its withdrawal.
//
// So `was_full` is private. Ask `has_filled`, unless the mark itself is what matters.
part of history

// Whether any of its readings was full by today's test, as far as what's kept can show.
pub fn Day.has_filled(self) -> Bool {
  if @was_full or @notes_nearly_full { return @was_full }

  // A peak that's over the last capacity was read before a resize.
  at_peak = Reading { ..@last, used_bytes: @peak }
  @last.is_full() or (at_peak.is_full() and @peak < @last.capacity_bytes)
}

// Whether any of its readings was full by the test of the release that began the day. That's also
// the test by which that release chose whether to keep a forecast.
pub fn Day.is_marked_full(self) -> Bool { @was_full }

fn Day.is_marked_full_by(self, reading: Reading) -> Bool {
  if @notes_nearly_full { reading.is_full() } else { reading.used_bytes >= reading.capacity_bytes }
}

// For claims, the day's mark already says all that this reading would.
spec fn Day.has_mark_for(self, reading: Reading) -> Bool {
  (@was_full or reading.used_bytes < reading.capacity_bytes)
    and (@was_full or not @notes_nearly_full or not reading.has_under_a_thousandth_free())
}
