# Notes

## Rules that must always hold
Comments in the code cite these by number. README.md and the other rules below say which cycles,
jumps and falls they cover, and README.md's limits name the ones that they don't.

1. Enlarging a disk never appears as a drop in bytes used.
2. A volume's forecast is never later than that of the pool it depends on.
3. A repeating cycle with level peaks below capacity is never reported as growth, or given a day of
   its own, except while it's full or by a surge that has passed those peaks.
4. Customers see only their own equipment, and an agent reports only for its own customer.
5. Whatever will likely fill first is at the top of the list.
6. Every reading that's counted as `accepted` counts toward its day, while that day is kept, unless
   staff withdraw it afterwards. Sending it again changes nothing, even then.
7. A past forecast is judged as it was made, and is never rewritten with hindsight, even if it was
   made from a day that's since been withdrawn.
8. None of these hides growth, except that rule 3 comes first if usage has come back to exactly its
   highest level:
   - In a cycle of up to a month that has five finished peaks: one jump with two peaks on each side,
     the months' unequal lengths, or uneven peaks that keep half the pace of troughs that climb
     steadily.
   - Purges of a disk that has no cycle, once the next is four days overdue, unless their peaks are
     level and usage hasn't passed them.
   - A silence, once five days of readings have followed it and a weekly cleanup is four days
     overdue.
   - Finished spikes that keep no schedule, by passing for level peaks as usage comes near them.
9. Storage whose newest reading has less than a thousandth of its capacity free has 0 days
   remaining, and surging storage is never due later than its surge's day. The same goes for each
   volume in it.
10. A volume's pool exists, is a pool and is the same customer's. No pool is in a pool.
11. One rise between two readings of otherwise level usage is never a surge, and the order in which
    readings arrive never changes one.
12. Only staff can withdraw a day. That changes no other day's readings, no other equipment's and no
    volume's pool, and a refused request changes nothing.

## Other rules
Readings
- A volume or a pool is known by its customer, kind and exact name, so put the host in the name.
- A pool is measured by an agent, and never summed from its volumes. Until then it has no forecast.
- Days are UTC. Each keeps its peak and its last reading, for the 182 days up to the newest reading.
  An older reading is `too_old`, even if the newest comes after it in its list.
- Readings may come in any order. Of two with one time, the one with less room counts as the later.
- A repeat is counted in the reply as `accepted` again, unless it's now withdrawn or too old.
- A report is saved whole or not at all. It's refused if a reading is over an hour in the future.
- A report can have 250 volumes and pools, in 1 MiB. A customer can have 20,000, and 1,000 keys. A
  size is under 2^53 bytes, and a name takes 1 to 255 bytes.
- Of a volume's entries that have a `pool`, the one with the newest reading decides, or the first to
  arrive if they tie. Leaving it out keeps the pool, and null leaves it. An entry that's too late to
  decide adds no pool either.
- A pool can't be retired before its volumes. Retired equipment starts afresh if it's reported
  again.
- An agent's key works until it's revoked, even if the technician who made it has left.

Data that older releases saved
- A history from before hours were kept can surge from its next reading. One that's sent again fills
  in its hour, as a late one does, which is the one exception to rule 6. Such a reading counts as
  new after a withdrawal too, if its hour was then among the last 48.
- A day from before withdrawals has 0 for its lowest usage.
- A day from before the rule of a thousandth has filled if a reading had no room at all, if its last
  reading is full, or if its peak is under a thousandth short of its last capacity. In telling a
  withdrawn reading's repeat, full means no room at all for such a day.
- A volume that was saved without the time of its pool's entry counts as placed at its newest
  reading.

Forecasts
- A trend needs five finished days that span two weeks. The newest day counts as unfinished, so it
  can raise the peak level, but a purge lowers it only after a whole day at the new level.
- Storage is due when its peaks reach its capacity, so a cycle's day can be up to a cycle early.
  It's due at once if its peaks already reach that high, even in a trough.
- No day is given that's over ten years away. Shrinking usage is `steady`. What has no day, as while
  it's learning, ranks below all that have one.
- The evidence lists the last ten resizes, each found by comparing two days' last readings.

Jumps and spikes
- A jump takes up to three days. A longer climb is growth, and so are three rises of about one size.
- A jump isn't fitted with its cycle if there are under four cycles of history, under a whole one on
  each side, a second jump, or over three days that are out of line by more than a tenth of the
  swing, a quiet week's aside. A move is then a jump only if it stands out from the others, so a
  purge can hide a monthly disk's growth for about a month, and an addition can pass for growth.
- If the peaks aren't growing, no jump is listed where the whole history has repeated, twice or
  more, to within a quarter of that jump and of its steepest day. If days are missing, the jump's
  own days have to have been seen in another cycle too.
- In a cycle that isn't growing, a move that usage has made before isn't a jump, unless it sets a
  record. So an addition that looks like an early refill is warned of only once they differ.
- Peaks that climb back to near where they were before a listed purge are growing, and not level.
- A spike or a dip of up to three days is usually ignored once it's over, and README.md's limits say
  when it isn't. Spikes of about one size count as a cycle if they keep a schedule: two a month
  apart, or three evenly spaced. Dips that keep one count too, once the cycle has had a jump or its
  peaks are uneven.

Cycles that follow the calendar
- In a short month, one may lose its last days, lose its first days or run a little faster. A
  cleanup on the 29th, 30th or 31st is expected on the last day of a month that has no such day.
- The cycle and a steady trend have to explain all but three stray days, each to within a fiftieth
  of the swing, or up to a tenth if usage is noisy or grows fast. A jump of about that size counts
  as noise. A cleanup that stops, a change of trend or a large weekly cycle on top rules the fit
  out, and a stray can.
- Without that fit, peaks are judged as they were measured, so a short month can hide growth or pass
  for a jump. But from the third month on, usage that repeats from month to month is level. A cycle
  whose months have all been of one length is taken for a fixed one.
- If it peaks highest in 31-day months, it can be due in a month that's too short to fill it. If it
  has had no jump, `fitted_peaks` shows a short month's peak as high as a 31-day month's.

Uneven peaks
- Troughs climb steadily if four or more clearly rise with no jump, each within an eighth of their
  whole climb of one line, and the latest haven't slowed to half their pace. The slowest rate is
  then at least half the troughs'. The cycle may have any shape, and may follow the calendar.
- Peaks over rising troughs are still level if their trend has gained at most a fiftieth of the
  swing, or the last five have stopped within that much of each other. Three that stand a whole
  swing above the others' trend are a longer cycle's, and the disk is judged by those.

Purges and stopped cleanups
- Purges' peaks are level if they're within a tenth of the largest of their falls, and the disk may
  stay a cycle until usage passes them by that tenth.
- If days are missing around purges, the next is due on the latest day that the readings allow. A
  fall doesn't count as one if it's under about a tenth of the second largest.
- For three or more falls, the rule for a cleanup that stops comes first. Those whose waits differed
  by at most three days were such a cleanup too. The evidence starts from a cleanup's last run.
- The last cleanup that was due in a silence was missed if three quarters of the daily peaks' usual
  fall is still in use. Those that ran unseen count as run.
- An old purge makes no difference to a stopped cleanup. One since the last cleanup, or in the
  silence, can pass for a cleanup, and a jump within two days of when one was due may have hidden
  it. Either can put the warning off by a week.

Quiet weeks
- One may start on any day, and lower two peaks. The troughs and the next peak are in line if
  they're within a tenth of the swing. A purge and a later addition that move the troughs too are
  still jumps.
- Three or more whose waits differ by at most a week are a longer cycle, and aren't left out.
- Once the weeks before a quiet one are too old to be kept, the three after it stand in for them.

Surges
- A level cycle holds one back if its finished days or hours have repeated exactly through two whole
  cycles, even on a disk's first day. So does a noisy or irregular cycle of over 35 days, or a
  shorter one with days missing from the last 35, once two of its peaks have been within a twentieth
  of the swing of its highest. Neither end of the history may go more than twice their spacing
  without such a peak. Usage may pass the peaks, and surge, on its newest day.
- If days are missing, the usual pace's three peaks in a row are three that were seen, and each step
  is spread over the days between them.
- The two paces are compared exactly, before `full_at` is rounded.
- An empty `surging=` is refused, like any other value but `true` and `false`.

Accuracy
- One forecast a week is kept, as it stood after one of a report's entries. A history that's posted
  as a single entry therefore has no accuracy yet. A volume is judged on its own forecast, and a
  pool on the pool's.
- A warning of up to 90 days is right if the storage fills within a quarter of that notice, a cycle
  or three days of the day, whichever is most. Any other is right if it doesn't fill in four weeks.
- A forecast isn't counted if a resize of over 1% came first, or if its time ran out with no reading
  in the last week. It's dropped once it's 182 days older than the newest reading.
- Filling later on the day of a forecast counts, unless the storage had already been full that day.
- The predicted peak is compared with the real one over the next two weeks, or a longer cycle.
