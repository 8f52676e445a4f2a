# Reviews

## 2027-01-08, at 16cbb27

Five bugs, all in the trend. In the first three, a disk fills while it's shown with no day.

### What was tried

Everything went through the built server. About 60 made-up disks were followed day by day, which
found the bugs. Nothing was wrong in these:

- Strangers, another customer's user and key, a removed user and a revoked key.
- Repeated reports, eight callers reporting or withdrawing at once, and restarts after a kill. A
  journal that's cut short opens with what's left, and logs that.
- Odd names, dates, sizes and filters. 342,000 drawn histories gave no panic and no refusal.
- 300 drawn disks with two days withdrawn and every reading sent again. After a restart, each
  matched a twin that never had those days.
- 8,000 noisy level cycles of 3 to 90 days. One was called growth, which README.md allows.
- A report for 250 disks with full histories, which took at most 0.31 s.

### Bugs, worst first

Sizes are in GB, and the capacity is 1,000. There's one reading a day, at midnight UTC. d counts the
days since the first, and t is today's d. Each bug shows whether the history comes in one report or
a day at a time.

1. **Two old spikes take away a growing disk's warning for its last two weeks.**
   - Input: used is 300 + 5d, but 992 on day 30 and 972 on day 50. It's full on day 140.
   - Right: `growing`, with 140 − t days remaining. NOTES.md says that a spike is ignored once it's
     over, and these two keep no schedule and aren't of one height.
   - Seen: it's right through t = 126, with 14 days. From 127 to 139 it's `cycling`, with a period
     of 75 or 76 and null days, even with 995 in use. Slight noise makes no difference, and a
     growing weekly cycle does the same. Of 1,000 drawn disks within a week of full, with two old
     spikes to between 950 and 999, 432 had no day.
2. **A growing cycle of two or three months loses its warning on the climb that fills it.**
   - Input: used is 300 + 4 × (d mod 90) + d. Its peaks are 745, 835 and 925, and it's full on day
     356.
   - Right: `growing` at 1 GB a day, and due by day 344, as it says at t = 324. Every later reading
     keeps to the same pattern, and no stated limit covers this.
   - Seen: `cycling` with null days from t = 325 to 355, even with 995 in use. Likewise,
     400 + 5 × (d mod 60) + d goes from 0 days at t = 335 to null from 336 to 349, and is full on
     day 350.
3. **A third purge hides steady growth until the disk is full.**
   - Input: used is 800 + 5d, less 203 from day 39, another 198 from day 66 and another 197 from day
     100. It's full on day 160.
   - Right: `growing`, with 160 − t days remaining, at least from about t = 139. By then a fourth
     fall is overdue by either spacing, and usage has passed the last peak. The peaks, of 990, 922
     and 894, were never level.
   - Seen: `cycling`, with a period of 27, null days and a jump of −46 that never happened, from
     t = 101 to 159. That's after 59 days of unbroken climbing, with 997 in use.
4. **Moving a weekly cleanup to another weekday throws a growing disk's day about for weeks.**
   - Input: used is 400 + 2d + 50 × (d mod 7) through day 58, and 400 + 2d + 50 × ((d − 59) mod 7)
     from then on.
   - Right: about 150 − t days remaining, and no jump. Every whole week's peak is on 700 + 2d.
   - Seen: 0 days at t = 64 to 66, 71 to 73 and 78 to 80, and 123 to 158 days in between. At t = 64
     it lists jumps of −150 and +350, and puts the peaks at 1,028, though usage has never passed
     810. False jumps are still listed at t = 156.
5. **Two small dips or spikes on a growing disk are listed as two additions.**
   - Input: used is 300 + 5d, but 33 less on each of days 100 and 120. It's the same with 33 more.
   - Right: 140 − t days remaining, and no jump, since NOTES.md says that these are ignored.
   - Seen: two jumps of +33, and peaks that are 66 too high. There are 5 days remaining at t = 122,
     for 18, and 0 from t = 127, for 13.

### Known gaps, for the owner to decide

README.md or NOTES.md names each of these, and each could hurt a user.

- **A true reading for a withdrawn day can be acknowledged and dropped.** Five days ago, a disk read
  400 at 00:00, a false 990 at 06:00 and 410 at 23:00. Withdraw that day, and send a new 405 for
  12:00. The reply has `accepted` 1, but the day stays out of `days`. The ticket's case 2 fails in
  the same way if day 50 also had a reading of 400 at 23:00.
- **A withdrawn reading still spoils the accuracy.** A disk that's level at 400 read a false 990 on
  the day of a kept forecast. After the withdrawal, its mean peak error is 59%.
- **Two spikes of exactly one height pass for a level cycle.** Used is 300 + 5d, but 990 on days 20
  and 60. It has no day from t = 62 until it's full on day 140. And a disk of 300 + 2d that was full
  on those two days shows 0 days from t = 62 to 141, while it's under 60% used.
- **Two purges hide a weekly cycle's growth.** Used is 720 + 30 × (d mod 7) + 2d, less 103 from day
  40 and another 98 from day 75. It has a period of 35 and no day from t = 77 to 139, and is full on
  day 153.
- **A weekly cycle on top of a monthly one can be called growth.** Used is 300, plus 30 for each day
  since Friday, plus 7 times the day of the month, from 2026-09-01 to 2027-01-08. It can never pass
  697, but with a capacity of 750 it's `growing`, with 65 days remaining. Of 1,000 such disks with
  over four months of history, 36 were given a day.
- **A new disk that fills steadily gets little warning.** Used is 860 + 10d, so it's full on day 14.
  It's `surging` at t = 2, but `learning`, with null days, from t = 3 to 10.
