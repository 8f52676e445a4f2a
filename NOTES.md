# Notes

## Rules that must always hold
Comments in the code cite these by number. README.md says which cycles, jumps and falls they cover.

1. Enlarging a disk never appears as a drop in bytes used.
2. A volume's forecast is never later than that of the pool it depends on.
3. A repeating cycle with level peaks below capacity is never reported as growth, or given a day of
   its own, except while it's full or by a surge that has passed those peaks.
4. Customers see only their own equipment, and an agent reports only for its own customer.
5. Whatever will likely fill first is at the top of the list.
6. Every reading that's counted as `accepted` counts toward its day, while that day is kept, unless
   staff withdraw it afterwards. Sending it again changes nothing, even then.
7. A past forecast is judged as it was made, and is never rewritten with hindsight, even if it was
   made from a day that's since been withdrawn.
8. None of these hides growth, except that rule 3 comes first if usage has come back to exactly its
   highest level:
   - In a cycle of up to a month that has five finished peaks: one jump with two peaks on each side,
     the months' unequal lengths, or uneven peaks that keep half the pace of troughs that climb
     steadily.
   - Purges of a disk that has no cycle, once the next is four days overdue, unless their peaks are
     level and usage hasn't passed them.
   - A silence, once five days of readings have followed it and a weekly cleanup is four days
     overdue.
   - Finished spikes that keep no schedule, by passing for level peaks as usage comes near them.
9. Storage whose newest reading has less than a thousandth of its capacity free has 0 days
   remaining, and surging storage is never due later than its surge's day. The same goes for each
   volume in it.
10. A volume's pool exists, is a pool and is the same customer's.
11. One rise between two readings of otherwise level usage is never a surge, and the order in which
    readings arrive never changes one.
12. Only staff can withdraw a day. That changes no other day's readings, no other equipment's and no
    volume's pool, and a refused request changes nothing.

## Other rules
Readings
- A volume or a pool is known by its customer, kind and exact name, so put the host in the name.
- Customers never share a pool. Two customers' pools with the same name are two pools.
- A pool is measured by an agent, and never summed from its volumes. Until then it has no forecast.
- Days are UTC. Each keeps its peak and its last reading, for the 182 days up to the newest reading.
  An older reading is counted in the reply as `too_old`, even if the newest comes after it in its
  list.
- Each UTC hour keeps its last reading, for the 48 hours up to and including the newest reading's.
- Data that was saved before hours were kept has only each day's last reading, and can surge from
  its next one. Another of its readings that's sent again fills in its hour, as a late one does.
  That's the one exception to rule 6, since the two can't be told apart. Such a reading counts as
  new after a withdrawal too, if its hour was then among the last 48.
- A day that was first saved before rule 9 counts as full if a reading had no room at all, if its
  last reading is full, or if its peak is under a thousandth short of its last capacity.
- Readings may come in any order. Of two with one time, the one with less room counts as the later.
- A repeat is counted in the reply as `accepted` again, unless it's now withdrawn or too old.
- A withdrawal whose `on` isn't a date gets 400, even if its equipment is unknown too.
- A report is saved whole or not at all. It's refused if a reading is over an hour in the future.
- A report can have 250 volumes and pools, in 1 MiB. A customer can have 20,000, and 1,000 keys. A
  size is under 2^53 bytes, and a name is up to 255 bytes.
- Of a volume's entries that have a `pool`, the one with the newest reading decides, or the first to
  arrive if they tie. Leaving it out keeps the pool, and null leaves it. Pools aren't in pools.
- An entry that's too late to decide its volume's pool adds no pool either.
- A volume that was saved without the time of that entry counts as placed at its newest reading.
- A pool can't be retired before its volumes. Retired equipment starts afresh if it's reported
  again.
- An agent's key works until it's revoked, even if the technician who made it has left.

Forecasts
- A trend needs five finished days that span two weeks. The newest day counts as unfinished, so it
  can raise the peak level, but a purge lowers it only after a whole day at the new level.
- A disk that's still learning gets no day unless it's full or surging. So it ranks below one that's
  due in ten years.
- Storage is due when its peaks reach its capacity, so a cycle's day can be up to a cycle early.
  It's due at once if it's full or its peaks already reach that high, even in a trough.
- No day is given that's over ten years away. Shrinking usage is `steady`.
- Among equal days remaining, whatever is full or in a full pool comes first. Surges follow, by the
  sooner `full_at` of their own and their pool's, and then the rest. Other ties go fullest first.
- A jump takes up to three days. A longer climb is growth, and so are three rises of about one size.
- In a cycle that isn't growing, a move that usage has made before isn't a jump, unless it sets a
  record. So an addition that looks like an early refill is warned of only once they differ.
- A cycle that follows the calendar's months is given a period of 30 days. If it peaks highest in
  31-day months, its trend goes through those peaks, so it can be due in a month that's too short
  to fill it.
- A cleanup on the 29th, 30th or 31st is expected on the last day of a month that has no such day.
- If such a cycle has had no jump, `fitted_peaks` shows a short month's peak as high as it would
  have been in a 31-day month.
- Peaks that climb back to near where they were before a known purge are growing, and not level.
- A spike or a dip of up to three days is usually ignored once it's over, and README.md's limits say
  when it isn't. Spikes of about one size count as a cycle if they keep a schedule: two a month
  apart, or three evenly spaced. Dips that keep one count too, once the cycle has had a jump or its
  peaks are uneven.
- If days are missing around purges, the next is due on the latest day that the readings allow. A
  fall doesn't count as one if it's under about a tenth of the second largest.
- A cleanup on any fixed schedule of up to two weeks is judged to have stopped as a weekly one is.
  The evidence then starts from its last run. What it frees is the usual fall in the daily peaks.
- A quiet week's days are left out of the trend, as a silence's are. It may start on any day, and
  lower two peaks. The troughs and the next peak are in line if they're within a tenth of the swing.
- Each quiet week that follows three ordinary ones is left out, unless there are three or more, and
  the waits between them differ by at most a week. Those are a longer cycle.
- Once the weeks before a quiet one are too old to be kept, the three after it stand in for them.
- A silent agent's days remaining go on counting down, to 0.
- The evidence lists the last ten resizes, each found by comparing two days' last readings.

Surges
- A surge outranks every status but `full`, even where a rule promises `growing`. The evidence, the
  latest day, past forecasts and accuracy are the trend's alone.
- If days are missing, the usual pace's three peaks in a row are three that were seen, and each step
  is spread over the days between them.
- The two paces are compared exactly, before `full_at` is rounded.
- A cycle of up to 35 days holds a surge back as a longer one does, if missing days may have hidden
  its last peak. So does one of a few hours that has repeated exactly, even on a disk's first day.
- An empty `surging=` is refused, like any other value but `true` and `false`.

Accuracy
- One forecast a week is kept, as it stood after one of a report's entries. A history that's posted
  as a single entry therefore has no accuracy yet. A volume is judged on its own forecast, and a
  pool on the pool's.
- A warning of up to 90 days is right if the storage fills within a quarter of that notice, a cycle
  or three days of the day, whichever is most. Any other is right if it doesn't fill in four weeks.
- A forecast isn't counted if a resize of over 1% came first, or if its time ran out with no reading
  in the last week. It's dropped once it's 182 days older than the newest reading.
- Filling later on the day of a forecast counts, unless the storage had already been full that day.
- The predicted peak is compared with the real one over the next two weeks, or a longer cycle.
