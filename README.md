# Disk Full Forecasts

An HTTP service that predicts when customers' storage will fill. Agents post used space, capacity
and the pool behind each volume. The service sets resizes and one-time jumps apart from cleanup
cycles, fits a robust (Theil-Sen) trend to the peaks, and warns of sudden surges. Technicians get a
list ranked by likely days remaining, with the evidence and the accuracy of past forecasts.
Customers see only their own.

## Running it

    stet build
    ADMIN_NAME=boss ADMIN_PASSWORD='a long password' tmp/main

It listens on `HOST` and `PORT` (127.0.0.1:8080), and keeps its data in the folder `DATA` (data).
Log in, add a customer, make a key for its agents, post a reading and read the list. TOKEN, ID and
KEY come from the first three replies.

    curl 127.0.0.1:8080/login --json '{"name": "boss", "password": "a long password"}'
    curl 127.0.0.1:8080/customers -H 'Authorization: Bearer TOKEN' --json '{"name": "Acme"}'
    curl 127.0.0.1:8080/customers/ID/keys -H 'Authorization: Bearer TOKEN' --json '{"label": "nas"}'
    curl 127.0.0.1:8080/readings -H 'Authorization: Bearer KEY' --json '{
      "volumes": [{"name": "nas:/mail", "pool": "tank", "readings":
        [{"at": "2027-01-07T12:00:00Z", "used_bytes": 200, "capacity_bytes": 1000}]}],
      "pools": [{"name": "tank", "readings":
        [{"at": "2027-01-07T12:00:00Z", "used_bytes": 5000, "capacity_bytes": 5000}]}]}'
    curl 127.0.0.1:8080/forecasts -H 'Authorization: Bearer TOKEN'

The volume has 0 days remaining, because its pool is full. A trend takes 16 days of readings, which
an agent may post all at once.

The reply to a report counts each reading once, as `too_old` to keep, as `ignored` because it's
taken for a withdrawn one, or else as `accepted`.

## Routes

| Route | Who | What |
|-|-|-|
| `POST /readings` | agents | As above. A new name adds a volume or a pool |
| `GET /forecasts` | users | The ranked list. Narrow it by `customer`, `kind` (`volume` or `pool`), `within_days` and `surging` (`true` or `false`) |
| `GET /equipment/:id` | users | One `forecast`, with its `days`, `fitted_peaks`, `past_forecasts` and a pool's `volumes` |
| `DELETE /equipment/:id` | staff | Retires it, and deletes its history |
| `DELETE /equipment/:id/days/:on` | staff | Withdraws all of one day's readings. `on` is a UTC date, such as 2027-01-05 |
| `GET /customers` | users | Those whom the caller sees |
| `POST /customers` | staff | Takes `name` |
| `GET`, `POST /customers/:id/keys` | staff | Takes `label`, and `password` if the login is over ten minutes old |
| `DELETE /customers/:id/keys/:key_id` | staff | Revokes a key |
| `POST /customers/:id/users` | staff | Takes `name` and `password` |
| `POST /technicians` | the admin | Takes `name` and `password` |
| `GET /users`, `DELETE /users/:id` | staff | Staff remove only those below them |
| `POST /logout`, `POST /password` | users | The second takes `password` and `new_password` |
| `POST /login`, `GET /healthz` | anyone | |

Forecasts, customers and users come in pages: pass `limit` (up to 500), and a page's `next` as
`from`.

## Reading a forecast

- `days_remaining` counts from today to `full_on.likely`. `full_on.earliest` and `latest` follow the
  ends of the trend's confidence interval. Null means that no such day is foreseen. A surge can
  bring the likely and earliest days forward.
- `own` is what its own history says, and `pool.own` is the same for its pool. `limited_by_pool` is
  true if the pool fills first. Each has:
  - `status`: `unmeasured`, `learning`, `steady`, `cycling`, `growing`, `surging` or `full`.
  - `surge`, which is null unless it's surging.
  - `newest`, its newest reading, and `is_stale` if that's over two days old.
  - `evidence`: how high the peaks now reach, and any `growth`, `cycle`, `jumps` and `resizes`.
  - `accuracy`: how many past forecasts were `right`, how often it `filled_sooner`, the
    `false_alarms`, and the predicted peaks' mean error as a percentage of capacity.

**A reading is full if less than a thousandth of its capacity is free**, since a file system may
stall just short of it. Storage whose newest reading is full has that status and 0 days remaining,
and each volume in it has 0 days too. A level cycle that gets so close is `full` while it does, but
isn't growth. Forecasts and surges of other storage count to the whole capacity.

NOTES.md has the finer rules and the limits.

## Withdrawing a day

If an agent has reported nonsense, staff can withdraw that day of a volume or a pool, by
`DELETE /equipment/:id/days/:on`. The reply is 204. The day leaves `days`, and the forecast, any
surge, the evidence, the list and a pool's volumes are at once as if it had had no readings. Past
forecasts stay as they were made, and are judged again by the days that remain.

An `on` that isn't a date gets 400. Unknown equipment gets 404, and so does a day that isn't in
`days`. The newest reading's day gets 409 until a later day has a reading.

New readings for that day count as usual, but **a withdrawn reading that's sent again stays
withdrawn**, so an agent's retry can't bring it back. Not every reading is kept, so one is taken for
a repeat, and ignored, if it meets all of these:

- It's no later than the withdrawn day's last reading. Of two with one time, the one with less room
  counts as the later.
- Its usage is within that day's lowest and highest. The lowest counts as 0 for a day that was first
  saved by a release without withdrawals.
- It isn't full, or that day had a reading that was. For a day that was first saved before the rule
  of a thousandth, full here means no room at all.
- If its hour was among the last 48 at the withdrawal, that hour had a reading at least as late.

The reply counts such a reading as `ignored`, and not as `accepted`, even if it's new and true. A
correction is sure to count if it's timed after the withdrawn day's last reading.

## A surge

The trend takes days to believe a change, so a disk that fills fast is also judged by its pace.

Each UTC hour's last reading is kept, for the 48 hours up to and including the newest reading's, and
so is each day's last. From the newest reading, step back to the newest kept one that's at least 50
minutes older, and again from there. **The pace is the slower of those two steps' rises**, over
their real times. A second pace is found likewise, with steps of at least 23 hours. A volume or a
pool that isn't full is surging, even while it's learning, if no level cycle holds it back and
either pace meets all of these:

- It would use the remaining room within 24 hours of the newest reading, or within 14 days for the
  second pace.
- It's over twice the usual pace. Each three daily peaks in a row, from 14 to 49 days before the
  newest reading's day, give the slower of their two steps. The usual pace is the fastest of those,
  or 0 if none is positive.
- The newest reading has passed every daily peak of the 35 days before the day of the pace's
  earliest reading. It has to pass each by a twentieth of the present capacity, or half the room
  that peak would leave now, whichever is less.

If both qualify, the one that fills it sooner is taken, or the first if they tie. `surge` has its
`bytes_per_day` (rounded down), `since` (the time of its earliest reading) and `full_at` (when the
room runs out, rounded up to a second).

The status is then `surging`, even where a rule below promises `growing`. The likely and earliest
days are each the sooner of the trend's and `full_at`'s UTC date. The latest day stays the trend's,
since a surge may stop, and so do the evidence, past forecasts and accuracy. A surge ends when newer
readings no longer meet the rule. If its agent goes silent, it stays, and counts down to 0.

`surging=true` lists what's surging or in a surging pool. Among equal days remaining, whatever is
full or in a full pool comes first, then surges by the sooner `full_at` of their own and their
pool's, and then the rest. Other ties go fullest first.

**A level cycle that has repeated gets no surge until usage passes its peaks**, though it then may,
even on its newest day. That covers finished days or hours that have repeated exactly, through two
whole cycles. It also covers a noisy or irregular cycle of over 35 days, or a shorter one with days
missing from the last 35, once two of its peaks have been seen within a twentieth of the swing of
its highest. Neither end of the history may go more than twice their spacing without such a peak.

## A jump in a cycle

A one-time purge or addition is told apart from a regular cycle of up to a month, whatever the
cycle's shape and whichever day it falls on. The peaks may be level or climb steadily. The jump has
to be at least a third of the cycle's swing, and **it takes five finished peaks, with two on each
side of the jump**. The evidence then has the real period. The jump and the rate are right within a
tenth, and the days remaining within a tenth or three days.

With less than four cycles of history, or less than a whole cycle on each side of the jump, no such
fit is made: a move is a jump only if it stands out from the others. A purge can then pass for a
cleanup and hide growth, and an addition can pass for growth. So a monthly disk may go without its
warning for about a month after a purge. The same rule applies if there's a second jump, or if
over three days, other than a quiet week's, are out of line by more than a tenth of the swing.

Usage that has come back to exactly its highest level is taken as level, as described below, until
it goes higher. And if the peaks aren't growing, no jump is listed where the whole history has
repeated, twice or more, to within a quarter of that jump and of its steepest day. If days are
missing, the jump's own days have to have been seen in another cycle too.

## A cycle that follows the calendar

A cycle may start on any day of each month, and have any shape. In a short month it may lose its
last days, as a disk that fills until its cleanup does, or lose its first days, or run smoothly and
a little faster. Its peaks are judged as if every month had 31 days, so those that differ only by
the months' lengths are level. The period is 30 days, and no jump is listed. The rate is right
within a tenth, and the days remaining within a tenth or three days.

**It takes 120 days between the first and last finished days, which five monthly peaks span.** With
less, there's one rule: from the third month on, usage that repeats from month to month is level,
and any other is judged by its peaks as they were measured. So until then a short month can hide
growth, or pass for a jump. A cycle whose months have all been of one length so far is taken for a
fixed one.

The peaks are also judged as measured unless the cycle and a steady trend explain the whole history,
apart from up to three stray days. So a cleanup that stops, a change of trend or a large weekly
cycle on top rules the fit out, and a stray can. A day may be off by a fiftieth of the swing, or up
to a tenth if usage is noisy or grows fast. A jump of about that size counts as noise.

As after a jump, usage that has come back to exactly its highest level is taken as level.

## Uneven peaks

No real month is like the last, so a cycle's troughs help to judge its peaks. Given five finished
peaks of a regular cycle of up to a month, **it's `growing` if its troughs climb steadily and its
peaks' trend is at least half as fast**. The cycle may have any shape, and may follow the calendar.
The rate and the day are the peaks' own, and the slowest rate is at least half the troughs'.

The troughs climb steadily if four or more have been seen, they clearly rise with no jump, and the
latest haven't slowed to half their pace. Each has to be within an eighth of their whole climb of
one line.

Level peaks over rising troughs aren't growth. Peaks count as level if their trend has gained at
most a fiftieth of the swing, if the last five have stopped within that much of each other, or if
usage has come back to exactly its highest level. Three peaks that stand a whole swing above the
others' trend are a longer cycle's, and the disk is judged by those.

Readings can't always tell uneven peaks from growth. Of 500 level disks whose climbs vary by up to
20%, the tests allow this many to be given a day:

| Cycle | Over level troughs | Over troughs that rise by 1 GB a day |
|-|-:|-:|
| Monthly | 29 (about 6%) | 38 |
| Weekly | 18 | 16 |

## Two or more purges

Readings can't tell purges from a cycle at first, so there's one rule for steadily growing usage
with no cycle that has been purged twice or more, with at least one wait of a week. **The next fall is due as long
after the last as the longest wait between two in a row.** Until four days after that, the disk may
be shown as `cycling`, with no day or with a false jump. From then on, if none has come, it's
`growing` at its real rate, with no cycle, and just the purges are listed as jumps. Three or more
falls whose waits differed by at most three days were a cleanup that has stopped, so the evidence
starts from the last.

But its last three peaks, or its only two, may be level, within a tenth of the largest of their
falls. While usage is no higher than such peaks, an overdue fall doesn't make it growth, and it may
stay a cycle until usage passes them by that tenth. Usage that has come back to exactly its highest
level is taken as level here too. For three or more falls, the next section's rule comes first.

## A cleanup that stops

A disk whose weekly cleanup has stopped is `growing`, with no cycle, **from four days after the
first missed cleanup was due**, or from the fifth day of readings after a silence if that's later.
It stays so until a cleanup runs, and an old purge makes no difference. However many cleanups were
due in a silence, the last was missed if three quarters of what one frees is still in use. Those
that ran unseen count as run.

Two cleanups have to have been seen, or the week isn't known. A purge since the last cleanup, or in
the silence, can pass for one, and a jump within two days of when one was due may have hidden it.
Either can put the warning off by a week. Usage that has come back to exactly its highest level is
taken as level here too.

## A quiet week

Over a holiday, a weekly disk may stay at its usual trough, or climb less than usual. **If three
ordinary weeks came first, and the next peak is finished and back in line**, that week is left out.
The period is 7, no jump is listed for it, and the status, rate and day are as they'd be without it.
Until then it may pass for a purge, or give a growing disk the wrong day. A real purge and a later
real addition, which move the troughs too, are still jumps.

## Limits

These are the known ways in which it goes wrong, worst first.

**A disk can fill with little or no warning.**

1. A growing cycle of two or three months can lose its warning on the climb that fills it.
2. A scheduled spike that's much larger each time is ignored. A quarterly one isn't learned at all,
   since only 182 days are kept.
3. Steady growth beneath a level monthly peak is missed, even after it passes that peak.
4. Two old spikes of exactly one height, or two dropouts of four days, pass for a level cycle and
   hide growth. If those spikes filled the disk, it's shown as due instead.
5. Two purges can hide a weekly cycle's growth. One in a monthly cycle's first four months usually
   hides its growth, and so can three or more spikes.
6. A capacity that shrinks toward the usage gives no warning, and no miss is counted.
7. Three equal hourly readings after a silence pass for a repeating cycle, and end a surge.
8. A new disk gets no day for its first 15 days unless it's surging or full, and one that fills
   steadily may surge only at the start and the end. One that fills within two readings never does.
9. Uneven peaks can hide growth if the troughs are level, have had a jump or have only lately begun
   to climb.
10. A repeat of a recent runaway may not surge, and two old ones of one height can pass for a cycle.
11. Growth of under a thousandth of the usage never counts, and in a noisy cycle, growth of under a
    fiftieth of the swing may not.
12. An upgrade leaves the old release's forecast until the next new reading or withdrawal, so a
    silent agent's disk never gets a fix.

**A day can be wrong, or a false alarm.**

13. Moving a weekly cleanup to another weekday throws a growing disk's day about for weeks, and
    lists jumps that didn't happen.
14. Two small dips or spikes on a growing disk can be listed as two additions, which makes its day
    early. One spike can be listed as two jumps if it's beside a cleanup or in a disk's first days,
    and three or more in a cycle can throw its day off.
15. After about ten days spent full, a disk's later forecasts can be late, and then early.
16. A cycle whose growth speeds up takes about four peaks or more to show it, and its day is too
    late until then.
17. A monthly disk that's purged and shrunk can top the list for a month. A cleanup that frees less
    than usual can pass for a jump, and make a level disk due until its next peak.
18. These can be called growth: a level weekly cycle on top of a monthly one, usage that wanders at
    random, a cycle of over two weeks until its second peak, and an addition that hides a cleanup,
    until the next one runs.
19. These can surge: a long one-time copy, a cycle's first two turns or any until two of its peaks
    have been seen, and a cycle of over 90 days.
20. False jumps can be listed for an irregular level cycle, and for a steep monthly climb whose
    first two months include February.

**The record can mislead.**

21. A true reading for a withdrawn day can be taken for a repeat, and ignored.
22. A withdrawn reading still spoils the peak error of a forecast that was made from it.
23. A history that's posted in one report as many entries, oldest first, earns a record of right
    forecasts that nobody saw.

## What's proved

The proofs are about calls that return, and trust the store and sign-in. **No proof says that a disk
that's filling is ever warned of.** These are only tested, for all of the rules below:

- Reading a request and writing its JSON, and that a valid report or a request for the list is never
  refused.
- That the stored forecast is up to date after every report.
- That a reply shows the status, evidence, accuracy, `days` and past forecasts that were worked out.

The rules are:

- **Resizes.** A disk's capacities have no effect on its daily peaks, or on the peak level, growth,
  cycle and jumps in its evidence. With the same usage and a larger capacity, its own earliest,
  likely and latest days come no sooner, by the trend or by a surge. Capacity can still decide which
  of two readings with one time is kept as the later, and whether a reading repeats a withdrawn one.
  The list of resizes is only tested.
- **Full storage.** A forecast is made `full` exactly when its newest reading has less than a
  thousandth of its capacity free. Once that's stored, the storage is shown with 0 days remaining,
  and so is each volume in it.
- **Pools.** A volume that's stored with a pool is shown with it, and neither its days remaining
  nor any day in its `full_on` is later than the pool's. Its days remaining are exactly those of
  whichever is likely to fill first. That a volume is in the pool that its latest entry named is
  only tested.
- **Level cycles.** The first two points leave out the newest day, which isn't finished, and count
  only days that have readings.
  - A history whose daily peaks rise and fall, and repeat to the byte through at least two whole
    cycles, is never growth. It doesn't surge unless the newest reading is above those peaks. If
    they and the newest day are below the capacity, it gets no jump, and no day from the trend
    unless its newest reading is full.
  - An irregular cycle that comes back to exactly its highest level is never growth, if such a peak
    lies within two cycles of each end of the history. It may still be given a jump and a day.
  - Peaks that aren't growing are never put higher than usage has been, unless a listed jump came
    after the last fitted peak.

  Cycles with noise, a jump, missing days or months of unequal length are otherwise only tested. So
  are the rules for uneven peaks, spikes, purges, a cleanup that stops and a quiet week.
- **Surges.** A surge that's stored is shown, on its storage and on each volume in it, and their
  days remaining and likely and earliest days are never past its day. `full_at` is within 14 days
  and a second after the newest reading. Storage surges only if it isn't full and its kept readings
  have risen twice, however slightly. So one jump in perfectly flat usage is never a surge, but for
  noisy or growing usage that's only tested. So are a surge's pace and time, that the order of
  readings never changes it, and that a cycle gets none if it's noisy, irregular or shorter than a
  day.
- **Privacy.** A customer's equipment and history can be read only for staff, that customer's users
  and its agents' keys, and by the rules on saved data. The list draws on just what its caller may
  see. Neither a forecast nor its refusal tells whether another customer's equipment exists. A
  report changes only its own customer's equipment. That ids, the rest of an equipment's details and
  the other replies give nothing away is only tested.
- **Ranking.** Each page is in order of the days remaining that it shows. If anything that passes
  the filters is left off the first page, that page is full and has a `next`, and what's left off is
  due no sooner than its last item. That later pages carry on from there, and the order among
  equals, are only tested.
- **Readings.** These hold until the equipment is retired:
  - A reply's three counts add up to the readings sent. At least as many as it calls `accepted` or
    `too_old` count toward their day, unless they're 182 days older than the newest, and toward
    their hour, if that's still kept. No later report undoes that.
  - Sending a report again changes no equipment and no history, whichever reports or withdrawals
    came between. That leaves out a report that was first sent to a release that kept no hours.

  The reply's exact counts, and that saved data survives a crash, are only tested.
- **Withdrawals.** A day can be withdrawn exactly when it and a later day have readings. Its
  readings and hours then go, and the stored forecast and accuracy are made from what's left. No
  other day, no other equipment and no volume's pool changes. Past forecasts stay as they were made,
  though their verdicts can change. A refusal changes nothing. Reading the date, each refusal's
  status, and that the day starts afresh from a new reading are only tested.
- **Past forecasts.** Recording a forecast never alters an earlier one, and drops just those that
  are 182 days old. The new one is kept if the others are a week old, unless the storage is full or
  has too little history for a trend. Each keeps the dates that it was given. A verdict that
  storage didn't fill rests on a reading from the last week before its deadline. A verdict that it
  did rests on a day when it was full, with at least 99% of the forecast's capacity in use. That a
  report records a forecast, the deadlines, which days judge a forecast, which verdict it gets and
  the totals in `accuracy` are only tested.
- **Saved data.** No route can give a volume a pool that's missing, isn't a pool or is another
  customer's, or put a pool in a pool. None can change equipment's kind or customer, part it from
  its history, or leave it without its customer. Only staff can change a customer, change which
  customer a user belongs to, or withdraw a day.

## What's only tested or checked

The statistics are tested on made-up disks, and haven't seen real ones. Where peaks are only roughly
level, they can be wrong: the tests allow false growth on 1 in 1,000 noisy disks, or 1 in 100 that
also have a jump or missing days.

That a jump neither hides nor fakes growth is tested on 2,800 drawn cycles, which must all be right.
Half have noise, of up to a twentieth of a cycle's growth, or 0.5% of the swing if they're level.
With more, a short history's slow growth can be mismeasured or missed.

That the months' lengths neither hide nor fake growth is tested on 4,400 drawn cycles with five
peaks, which must all be right. Half have noise, of up to a day's growth, or 1 GB if they're level.
Another 4,400 level ones, with 64 to 121 days of history, must never be called growth or given a
day.

These drawn disks are tested too:

| Disks | What's required |
|-|-|
| 1,400 growing cycles of up to 31 days, half with one day in 20 missing | The period, and the rate and the day as closely as above |
| About 3,000 whose troughs climb steadily and whose climbs vary by up to 30%, a third by the calendar | `growing`, with a day, if the peaks' trend is 55% of the troughs' or more |
| 800 that grow steadily toward up to four old spikes | The rate and the day as closely as above, and no cycle or jump |
| 800 weekly or monthly ones that grow toward one or two old spikes | The period, and the day as closely as above |
| 600 whose cleanup stops or goes on, with a silence of up to four days | The exact day, or none |
| 3,000 weekly ones whose cleanup stops, with a silence of up to 30 days, half with an old purge | The rule for a cleanup that stops, with the rate and the day as closely as above, and no false jump |
| 1,000 weekly ones whose cleanup goes on through such a silence | No growth, day or jump |
| 2,400 that grow steadily and have two purges, half with one day in 10 missing | The rule for purges, with the rate, the jumps and the day as closely as above |
| 2,400 likewise with three to six purges, once the next is overdue | That rule, with the rate and the day as closely as above, and no false jump |
| 2,800 weekly ones with a quiet week, half of them growing | The period and no jump, and the rate and the day as closely as above |
| 600 weekly ones with a purge and a later addition | Both jumps, within a tenth |
| 1,400 level ones whose turns begin early or late | No day |
| 2,800 level, noisy ones with a silence or no weekends | No growth |
| 1,000 that are cleaned at a threshold, and read every hour | No day within 90, no surge, and growth on at most 10 |
| 4,000 that wander and then may climb, read at uneven times, sent in order and shuffled | Exactly the surge that a plain model of the rule gives |
| 344 level cycles of 5 to 90 days that climb steeply, half with noise and half with missing days | No surge after two cycles, unless noise sets a record |

Which pool each volume is in is tested against a plain model, with late and repeated reports and
power failures, and for every order of three reports. Judging past forecasts, each role's rights,
where a UTC day or hour begins, which hours are the last 48, and keeping acknowledged readings and
withdrawals through crashes, races and retries are tested too.

Two rules on saved data are checked at every change, and aren't proved for every route: a pool can't
be removed while it has volumes, and no change to a history may lose a day that wasn't withdrawn,
forget a withdrawal or rewrite a past forecast.
