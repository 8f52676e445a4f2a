# Reviews

## 2027-01-08, at 16cbb27

Five bugs, all in the trend. In the first three, a disk fills while it's shown with no day.

### What was tried

Everything went through the built server. About 60 made-up disks were followed day by day, which
found the bugs. Nothing was wrong in these:

- Strangers, another customer's user and key, a removed user and a revoked key.
- Repeated reports, eight callers reporting or withdrawing at once, and restarts after a kill. A
  journal that's cut short opens with what's left, and logs that.
- Odd names, dates, sizes and filters. 342,000 drawn histories gave no panic and no refusal.
- 300 drawn disks with two days withdrawn and every reading sent again. After a restart, each
  matched a twin that never had those days.
- 8,000 noisy level cycles of 3 to 90 days. One was called growth, which README.md allows.
- A report for 250 disks with full histories, which took at most 0.31 s.

### Bugs, worst first

Sizes are in GB, and the capacity is 1,000. There's one reading a day, at midnight UTC. d counts the
days since the first, and t is today's d. Each bug shows whether the history comes in one report or
a day at a time.

1. **Two old spikes take away a growing disk's warning for its last two weeks.**
   - Input: used is 300 + 5d, but 992 on day 30 and 972 on day 50. It's full on day 140.
   - Right: `growing`, with 140 − t days remaining. NOTES.md says that a spike is ignored once it's
     over, and these two keep no schedule and aren't of one height.
   - Seen: it's right through t = 126, with 14 days. From 127 to 139 it's `cycling`, with a period
     of 75 or 76 and null days, even with 995 in use. Slight noise makes no difference, and a
     growing weekly cycle does the same. Of 1,000 drawn disks within a week of full, with two old
     spikes to between 950 and 999, 432 had no day.
2. **A growing cycle of two or three months loses its warning on the climb that fills it.**
   - Input: used is 300 + 4 × (d mod 90) + d. Its peaks are 745, 835 and 925, and it's full on day
     356.
   - Right: `growing` at 1 GB a day, and due by day 344, as it says at t = 324. Every later reading
     keeps to the same pattern, and no stated limit covers this.
   - Seen: `cycling` with null days from t = 325 to 355, even with 995 in use. Likewise,
     400 + 5 × (d mod 60) + d goes from 0 days at t = 335 to null from 336 to 349, and is full on
     day 350.
3. **A third purge hides steady growth until the disk is full.**
   - Input: used is 800 + 5d, less 203 from day 39, another 198 from day 66 and another 197 from day
     100. It's full on day 160.
   - Right: `growing`, with 160 − t days remaining, at least from about t = 139. By then a fourth
     fall is overdue by either spacing, and usage has passed the last peak. The peaks, of 990, 922
     and 894, were never level.
   - Seen: `cycling`, with a period of 27, null days and a jump of −46 that never happened, from
     t = 101 to 159. That's after 59 days of unbroken climbing, with 997 in use.
4. **Moving a weekly cleanup to another weekday throws a growing disk's day about for weeks.**
   - Input: used is 400 + 2d + 50 × (d mod 7) through day 58, and 400 + 2d + 50 × ((d − 59) mod 7)
     from then on.
   - Right: about 150 − t days remaining, and no jump. Every whole week's peak is on 700 + 2d.
   - Seen: 0 days at t = 64 to 66, 71 to 73 and 78 to 80, and 123 to 158 days in between. At t = 64
     it lists jumps of −150 and +350, and puts the peaks at 1,028, though usage has never passed
     810. False jumps are still listed at t = 156.
5. **Two small dips or spikes on a growing disk are listed as two additions.**
   - Input: used is 300 + 5d, but 33 less on each of days 100 and 120. It's the same with 33 more.
   - Right: 140 − t days remaining, and no jump, since NOTES.md says that these are ignored.
   - Seen: two jumps of +33, and peaks that are 66 too high. There are 5 days remaining at t = 122,
     for 18, and 0 from t = 127, for 13.

### Known gaps, for the owner to decide

README.md or NOTES.md names each of these, and each could hurt a user.

- **A true reading for a withdrawn day can be acknowledged and dropped.** Five days ago, a disk read
  400 at 00:00, a false 990 at 06:00 and 410 at 23:00. Withdraw that day, and send a new 405 for
  12:00. The reply has `accepted` 1, but the day stays out of `days`. The ticket's case 2 fails in
  the same way if day 50 also had a reading of 400 at 23:00.
- **A withdrawn reading still spoils the accuracy.** A disk that's level at 400 read a false 990 on
  the day of a kept forecast. After the withdrawal, its mean peak error is 59%.
- **Two spikes of exactly one height pass for a level cycle.** Used is 300 + 5d, but 990 on days 20
  and 60. It has no day from t = 62 until it's full on day 140. And a disk of 300 + 2d that was full
  on those two days shows 0 days from t = 62 to 141, while it's under 60% used.
- **Two purges hide a weekly cycle's growth.** Used is 720 + 30 × (d mod 7) + 2d, less 103 from day
  40 and another 98 from day 75. It has a period of 35 and no day from t = 77 to 139, and is full on
  day 153.
- **A weekly cycle on top of a monthly one can be called growth.** Used is 300, plus 30 for each day
  since Friday, plus 7 times the day of the month, from 2026-09-01 to 2027-01-08. It can never pass
  697, but with a capacity of 750 it's `growing`, with 65 days remaining. Of 1,000 such disks with
  over four months of history, 36 were given a day.
- **A new disk that fills steadily gets little warning.** Used is 860 + 10d, so it's full on day 14.
  It's `surging` at t = 2, but `learning`, with null days, from t = 3 to 10.

## 2027-01-08, a second review, at 5fc8eee

Six more bugs. In the first three, a disk fills while it's shown with no day. The code hasn't
changed since the review above, so its bugs still stand.

### What was tried

Everything went through the built server. About 90 more made-up disks were followed day by day, with
uneven peaks, scheduled spikes, sparse readings, resizes and time spent full. Nothing was wrong in
these:

- Disks that grow in weekly or monthly steps, on weekdays only, exponentially or under a nightly
  backup, and ones read every second, third or seventh day. Each was warned of before it filled.
- 20,000 volumes and pools with full histories. They took 33 s to post and 254 MB of memory. All 40
  pages were in order, with no repeats, and were the same after a kill and a 4 s restart.
- Data saved by builds of c722db3 and 756a06b. It opened, and after one more reading each disk's
  `own` matched a fresh server's.
- Names that are taken, another session after a password change, the admin removing itself, and
  revoking a key under the wrong customer.
- The verdicts on steady, cycling, purged and enlarged disks that were reported a day at a time.

### Bugs, worst first

Sizes, times, d and t are as in the review above. The first three show whether the history comes in
one report or a day at a time.

1. **A growing cycle gets no day if its peaks are a little uneven.**
   - Input: used is 300 + 2d + r × (d mod 30), where r is 10, 12, 9, 10, 9, 10 and 10 in successive
     months. Its peaks are 648, 766, 739, 828, 859 and 948, and it's full on day 209.
   - Right: `growing` at about 2 GB a day, and due near day 205, as it is when r is always 10. The
     peaks have gained 300, and every trough is 60 above the last. SPEC.md asks for a robust trend,
     and README.md excuses only slow growth in a noisy cycle.
   - Seen: `cycling`, with no growth and null days, from t = 91 to 208, even with 996 in use.
   - It's common. Drawn disks grew by 1 to 2.5 GB a day for at least 150 days, under a sawtooth of
     200 to 400, and were a week from full. Of 1,000 monthly ones, 520 had no day when each month's
     climb varied by up to 20%, 91 at 10%, and none when it didn't vary. Of 1,000 weekly ones at
     20%, 224 had no day.
2. **A monthly spike that keeps growing is ignored altogether.**
   - Input: used is 300, but 450, 495, 554, 630, 728 and 857 on days 15, 45, 75, 105, 135 and 165.
     That's a monthly job that needs 30% more each time. Its next run, on day 195, fills the disk.
   - Right: `growing`, with a period of 30 and a day. The spikes keep an exact schedule, and
     README.md says that growth that speeds up shows in about four peaks.
   - Seen: null days from t = 100 to 194. From t = 167 it's `steady`, with no cycle and peaks of
     300. Slight noise makes no difference. A weekly spike that grows likewise has no day either,
     even after it has reached 989.
3. **Steady growth beneath a level monthly peak is missed, even after it passes that peak.**
   - Input: used is 300 + 4d, but 950 on days 10, 40, 70, 100, 130 and 160, as when a monthly job
     takes scratch space up to 95%. It's full on day 175.
   - Right: `growing`, with 175 − t days remaining, at least from a few days after t = 163, when it
     passes 950. With a weekly job, it does say 6 days at t = 169.
   - Seen: `cycling` with null days from t = 41 to 174. By then it has set a record on 12 days in a
     row, and has 996 in use. Slight noise makes no difference.
4. **Three equal hourly readings after a silence wipe out a surge.**
   - Input: a pool reads 400 through day 60, 500 on day 61 and 600 on day 62. After a silent
     weekend, it reads 900 at 00:00, 01:00 and 02:00 on day 65.
   - Right: `surging`, with 1 day remaining. The second pace is 97 GB a day, and meets all three of
     README.md's conditions. Flat hours aren't a cycle, and usage is at a record.
   - Seen: it's `surging` at 00:00 and 01:00. At 02:00 it's `steady`, and it and its volume have
     null days. If each hour adds a single byte, it stays `surging`.
5. **Ten days spent full put a disk's later forecasts late, and then early.**
   - Input: used is 500 + 5d until it's full on day 100, and stays at 1,000 through day 109. After a
     purge, it's 800 + 5(d − 110), so it's full again on day 150.
   - Right: 150 − t days remaining, and peaks equal to what's in use, since there's no cycle.
   - Seen: 60 days at t = 115, for 35. Then 0 days from t = 141, for 9, with the peaks put at 1,000
     while 955 is in use. That's after a month of perfectly steady growth.
6. **A history that's posted all at once can earn a record of right forecasts.**
   - Input: used is 300 + 5d through day 100. Send it in one report of 101 entries, oldest first,
     each with the same name and one reading.
   - Right: one past forecast and no accuracy, as when it's one entry. NOTES.md says that a forecast
     is kept "as it stood after a report", and that such a history "has no accuracy yet".
   - Seen: 13 past forecasts, with `right` 5 and a mean peak error of 0. Nobody could have seen the
     first 12.

### Known gaps, for the owner to decide

Each of these follows from a rule or a limit in README.md or NOTES.md, and could hurt a user.

- **A disk that stalls just short of its capacity drops to the bottom of the list.** Used is
  300 + 5d until day 140, when it sticks with 4,096 bytes free, as a real file system may. From
  t = 147 it's `steady` with null days, below a disk that's due in eight years. By t = 170, 14 of
  its forecasts count as false alarms.
- **A capacity that shrinks toward the usage gives no warning, and no miss is counted.** Used is
  300, and the capacity is 1,000 − 5d, as for a dataset whose neighbors fill a pool that isn't
  measured. It's `steady` with null days at t = 139, and full on day 140. All 18 forecasts are
  `resized`, so `filled_sooner` is 0.
- **A quarterly spike isn't learned, since the 182 days that are kept hold only two.** Used is
  200 + d, and 500 more on days 15, 106, 197, 288 and 379. The fourth reaches 988. On the day before
  the fifth fills the disk, it has 422 days remaining, and a jump of −500 is listed.
- **Two four-day dropouts are taken for a cycle, as two purges are.** Used is 300 + 5d, but 20 on
  days 40 to 43 and 100 to 103. Though usage goes straight back to its line, it has no day from
  t = 101 until it's full on day 140.
- **A monthly disk that's purged and shrunk tops the list for a month.** Used is
  1,400 + 10 × (d mod 30) of 2,000, and from day 120 it's 400 + 10 × (d mod 30) of 1,000. The purge
  is listed at t = 121. But from t = 123 to 149 it's gone, and the disk has peaks of 1,690 and 0
  days remaining, while it's under 70% used.
- **An upgrade leaves the old release's forecast until the next reading.** The two purges of the
  ticket in 0d6558c, saved at t = 115 by c722db3, still show `cycling` and null days on this build.
  The same readings under a new name have 6 days. So a silent agent's disk never gets the mend.
