# Disk Full Forecasts

This is an HTTP service that predicts when storage will fill. It's for a provider who watches
thousands of customers' disks, many of which fill and empty every week by design.

Agents post each volume's used space and capacity, and name the pool that it shares with others. The
service sets resizes and one-time jumps apart from cleanup cycles, fits a robust (Theil-Sen) trend
to the peaks, and warns of sudden surges. Technicians get a list that's ranked by likely days
remaining, with the evidence and the accuracy of past forecasts. Customers see only their own.

## Running it

Run this in the project's folder. It needs `curl` and `jq`, and starts from an empty data folder.

```sh
stet build
DATA=$(mktemp -d) ADMIN_NAME=boss ADMIN_PASSWORD='a long password' tmp/main &
url=127.0.0.1:8080
curl -s --retry 5 --retry-connrefused -o /dev/null $url/healthz

# Log in, add a customer, and make a key for its agents.
token=$(curl -s $url/login --json '{"name": "boss", "password": "a long password"}' | jq -r .token)
staff="Authorization: Bearer $token"
customer=$(curl -s $url/customers -H "$staff" --json '{"name": "Acme"}' | jq -r .id)
key=$(curl -s $url/customers/$customer/keys -H "$staff" --json '{"label": "nas"}' | jq -r .key)

# Post a month of readings from a 1,000 GB disk that has grown by 5 GB a day, from 300 GB.
jq -n '{volumes: [{name: "nas:/mail", readings: [range(31) | {
  at: (now - (30 - .) * 86400 | todate), used_bytes: ((300 + 5 * .) * 1e9), capacity_bytes: 1e12
}]}]}' | curl -s $url/readings -H "Authorization: Bearer $key" --json @- | jq -c .

# Read the top of the list, and stop the server.
curl -s $url/forecasts -H "$staff" |
  jq '.items[0] | {name, days_remaining, full_on} + (.own | {status, evidence})'
kill $!
```

Beside the server's log, it prints these two replies. The disk fills in 110 days, counted from the
day that you run it.

```json
{"accepted":31,"ignored":0,"too_old":0}
{
  "name": "nas:/mail",
  "days_remaining": 110,
  "full_on": {
    "earliest": "2027-04-28",
    "likely": "2027-04-28",
    "latest": "2027-04-28"
  },
  "status": "growing",
  "evidence": {
    "days_observed": 31,
    "peak_bytes": 450000000000,
    "growth": {
      "bytes_per_day": 5000000000,
      "slowest": 5000000000,
      "fastest": 5000000000
    },
    "cycle": null,
    "jumps": [],
    "resizes": []
  }
}
```

The server listens on `HOST` and `PORT` (127.0.0.1:8080), and keeps its data in the folder `DATA`
(data). A trend takes 16 days of readings, which an agent may post all at once.

## What's proved, and what's only tested

These are proved for every call that returns, trusting the libraries for storage and sign-in:

- A disk's capacity has no effect on its daily peaks, or on the peak level, growth, cycle and jumps
  in its evidence. With the same usage and more capacity, none of its own days comes sooner.
- A volume that's stored with a pool is never shown as due later than that pool.
- Finished days whose peaks rise and fall, and have all repeated to the byte for at least two whole
  cycles, are never called growth.
- Storage is `full` exactly when under a thousandth of it is free. Once that's stored, it and each
  volume in it are shown with 0 days remaining.
- A surge that's stored is shown on its storage and each volume in it, and none of them is shown as
  likely to fill after the surge's day.
- A customer's equipment can be read only for staff, its own users and its agents' keys, and a
  report changes only its own customer's equipment.
- Each page of the list is in order of days remaining.
- A reply never acknowledges more readings than are kept or are too old to keep, and sending a
  report again changes nothing.
- Withdrawing a day changes no other day, no other equipment and no volume's pool.
- Recording a forecast never alters an earlier one.

**No proof says that a disk that's filling is ever warned of.** Finding trends, cycles, jumps and a
surge's pace is only tested, and on made-up disks, never real ones. So are reading requests and
writing replies, keeping the stored forecast up to date, and keeping data through a crash. The
[last section](#the-checks-in-detail) says where each proof stops.

`stet prove --thorough` checks the proofs, and `stet test --thorough --scripts` runs the tests.

## Limits

These are the known ways in which it goes wrong, worst first.

**A disk can fill with little or no warning.**

1. A growing cycle of two or three months can lose its warning on the climb that fills it.
2. A scheduled spike that's much larger each time is ignored. A quarterly one isn't learned at all,
   since only 182 days are kept.
3. Steady growth beneath a level monthly peak is missed, even after it passes that peak.
4. Two old spikes of exactly one height, or two dropouts of four days, pass for a level cycle and
   hide growth. If those spikes filled the disk, it's shown as due instead.
5. Two purges can hide a weekly cycle's growth. One in a monthly cycle's first four months usually
   hides its growth, and so can three or more spikes.
6. A capacity that shrinks toward the usage gives no warning, and no miss is counted.
7. Three equal hourly readings after a silence pass for a repeating cycle, and end a surge.
8. A new disk gets no day for its first 15 days unless it's surging or full, and one that fills
   steadily may surge only at the start and the end. Any disk that fills within two readings gets
   no surge.
9. Uneven peaks can hide growth if the troughs are level, have had a jump or have only lately begun
   to climb.
10. A repeat of a recent runaway may not surge, and two old ones of one height can pass for a cycle.
11. Growth of under a thousandth of the usage never counts, and in a noisy cycle, growth of under a
    fiftieth of the swing may not.
12. An upgrade leaves the old release's forecast until the next new reading or withdrawal, so a
    silent agent's disk never gets a fix.

**A day can be wrong, or a false alarm.**

13. Moving a weekly cleanup to another weekday throws a growing disk's day about for weeks, and
    lists jumps that didn't happen.
14. Two small dips or spikes on a growing disk can be listed as two additions, which makes its day
    early. One spike can be listed as two jumps if it's beside a cleanup or in a disk's first days,
    and three or more in a cycle can throw its day off.
15. After about ten days spent full, a disk's later forecasts can be late, and then early.
16. A cycle whose growth speeds up takes about four peaks or more to show it, and its day is too
    late until then.
17. A monthly disk that's purged and shrunk can top the list for a month. A cleanup that frees less
    than usual can pass for a jump, and make a level disk due until its next peak.
18. These can be called growth: a level weekly cycle on top of a monthly one, usage that wanders at
    random, a cycle of over two weeks until its second peak, and an addition that hides a cleanup,
    until the next one runs.
19. These can surge: a long one-time copy, a cycle's first two turns or any until two of its peaks
    have been seen, and a cycle of over 90 days.
20. False jumps can be listed for an irregular level cycle, and for a steep monthly climb whose
    first two months include February.

**The record can mislead.**

21. A true reading for a withdrawn day can be taken for a repeat, and ignored.
22. A withdrawn reading still spoils the peak error of a forecast that was made from it.
23. A history that's posted in one report as many entries, oldest first, earns a record of right
    forecasts that nobody saw.

## Routes

| Route | Who | What |
|-|-|-|
| `POST /readings` | agents | Takes a report |
| `GET /forecasts` | users | The ranked list. Narrow it by `customer`, `kind` (`volume` or `pool`), `within_days` and `surging` (`true` or `false`) |
| `GET /equipment/:id` | users | One `forecast`, with its `days`, `fitted_peaks`, `past_forecasts` and a pool's `volumes` |
| `DELETE /equipment/:id` | staff | Retires it, and deletes its history |
| `DELETE /equipment/:id/days/:on` | staff | Withdraws all of one day's readings. `on` is a UTC date, such as 2027-01-05 |
| `GET /customers` | users | Those whom the caller sees |
| `POST /customers` | staff | Takes `name` |
| `GET`, `POST /customers/:id/keys` | staff | Takes `label`, and `password` if the login is over ten minutes old |
| `DELETE /customers/:id/keys/:key_id` | staff | Revokes a key |
| `POST /customers/:id/users` | staff | Takes `name` and `password` |
| `POST /technicians` | the admin | Takes `name` and `password` |
| `GET /users`, `DELETE /users/:id` | staff | Staff remove only those below them |
| `POST /logout`, `POST /password` | users | The second takes `password` and `new_password` |
| `POST /login`, `GET /healthz` | anyone | |

A report has a list of `volumes`, a list of `pools` or both. Each entry has a `name` and `readings`,
and a volume's may name its `pool`. A new name adds a volume or a pool. The reply counts each
reading once, as `too_old` to keep, as `ignored` because it's taken for a withdrawn one, or else as
`accepted`.

Forecasts, customers and users come in pages: pass `limit` (up to 500), and a page's `next` as
`from`.

## Reading a forecast

- `days_remaining` counts from today to `full_on.likely`, and goes on down to 0 if the agent is
  silent. `full_on.earliest` and `latest` follow the ends of the trend's confidence interval. Null
  means that no such day is foreseen.
- `own` is what its own history says, and `pool.own` is the same for its pool. `limited_by_pool` is
  true if the pool fills first. Each has:
  - `status`: `unmeasured`, `learning`, `steady`, `cycling`, `growing`, `surging` or `full`.
  - `surge`, which is null unless it's surging. It has `bytes_per_day` (rounded down), `since` (the
    time of its earliest reading) and `full_at` (when the room runs out, rounded up to a second).
  - `newest`, its newest reading, and `is_stale` if that's over two days old.
  - `evidence`: how high the peaks now reach, and any `growth`, `cycle`, `jumps` and `resizes`.
  - `accuracy`: how many past forecasts were `right`, how often it `filled_sooner`, the
    `false_alarms`, and the predicted peaks' mean error as a percentage of capacity.

A reading is full if less than a thousandth of its capacity is free, since a file system may stall
just short of it. Until then, the days count to the whole capacity. A level cycle that gets so close
is `full` while it does, but isn't growth.

`surging=true` lists what's surging or in a surging pool. Among equal days remaining, whatever is
full or in a full pool comes first, then surges by the sooner `full_at` of their own and their
pool's, and then the rest. Other ties go fullest first.

## The finer rules

NOTES.md has the rules that must always hold, and the thresholds and exceptions that aren't here.

### The trend

A cycle's *swing* is how far usage falls from its peaks. A forecast is *close* if its rate and any
jump are right within a tenth, and its days remaining within a tenth or three days. One rule comes
before the rest: **usage that has come back to exactly its highest level is taken as level**, until
it goes higher.

- **A jump** of at least a third of the swing is told apart from a regular cycle of up to a month,
  of any shape, whose peaks are level or climb steadily. That takes five finished peaks, with two on
  each side of the jump. The forecast is then close, and has the real period.
- **A cycle that follows the calendar** may start on any day of each month, and have any shape. Its
  peaks are judged as if every month had 31 days. That takes 120 days between the first and last
  finished days. The forecast is then close, with a period of 30 and no jump.
- **Uneven peaks** are `growing`, given five finished ones in a cycle of up to a month, if the
  troughs climb steadily and the peaks' trend is at least half as fast. The rate and the day are the
  peaks' own.
- **Two or more purges** of steadily growing usage look like a cycle at first, with no day or a
  false jump. If it has no other cycle, and one wait between them was at least a week, the next is
  due after the longest wait. From four days after that, if none has come, the disk is `growing`,
  the forecast is close, and just the purges are listed as jumps. But it stays a cycle while usage
  is no higher than its last three peaks, or its only two, if those are level.
- **A cleanup that stops**, on any fixed schedule of up to two weeks, leaves a disk `growing`, with
  no cycle, until one runs again. That's from four days after the first missed one was due, or from
  the fifth day of readings after a silence if that's later. Two have to have been seen.
- **A quiet week**, in which a weekly disk climbs less than usual, is left out if three ordinary
  weeks came first, and the next peak is finished and back in line. The forecast is then as it would
  be without that week. Until then it may pass for a purge, or give a growing disk the wrong day.

### A surge

The trend takes days to believe a change, so a disk that fills fast is also judged by its pace.

Each UTC hour's last reading is kept, for the 48 hours up to and including the newest reading's, and
so is each day's last. From the newest reading, step back to the newest kept one that's at least 50
minutes older, and again from there. The pace is the slower of those two steps' rises, over their
real times. A second pace is found likewise, with steps of at least 23 hours. Storage that isn't
full is surging, even while it's learning, if either pace meets all of these, unless usage is
still within the peaks of a level cycle that has repeated:

- It would use the remaining room within 24 hours of the newest reading, or within 14 days for the
  second pace.
- It's over twice the usual pace. Each three daily peaks in a row, from 14 to 49 days before the
  newest reading's day, give the slower of their two steps. The usual pace is the fastest of those,
  or 0 if none is positive.
- The newest reading has passed every daily peak of the 35 days before the day of the pace's
  earliest reading. It has to pass each by a twentieth of the present capacity, or half the room
  that peak would leave now, whichever is less.

If both paces qualify, the one that fills it sooner is taken, or the first if they tie. The status
is then `surging`, even where a rule above promises `growing`. The likely and earliest days are each
the sooner of the trend's and `full_at`'s UTC date. The latest day stays the trend's, since a surge
may stop, and so do the evidence, past forecasts and accuracy. A surge ends only when the kept
readings no longer meet the rule, so a silent agent's stays.

### Withdrawing a day

If an agent has reported nonsense, staff can withdraw that day. The reply is 204, the day leaves
`days`, and the forecast, the list and a pool's volumes are at once as if it had had no readings.
Past forecasts stay as they were made, and are judged again by the days that remain.

An `on` that isn't a date gets 400, whatever the equipment. Unknown equipment gets 404, and so does
a day that isn't in `days`. The newest reading's day gets 409 until a later day has a reading.

New readings for that day count as usual, but an agent's retry can't bring a withdrawn one back. Not
every reading is kept, so one is taken for a repeat, and ignored, if it meets all of these:

- It's no later than the withdrawn day's last reading, so a correction that's timed after that is
  sure to count.
- Its usage is within that day's lowest and highest.
- It isn't full, or that day had a reading that was.
- If its hour was among the last 48 at the withdrawal, that hour had a reading at least as late.

## The checks in detail

`stet prove --list-claims` lists every claim. This is what they add to the list above, and where
they stop.

- **Resizes.** Capacity can still decide which of two readings with one time counts as the later,
  and whether a reading repeats a withdrawn one. The list of resizes is only tested.
- **Pools.** A volume's days remaining are exactly those of whichever is likely to fill first. That
  it's in the pool that its latest entry named is only tested, against a plain model.
- **Level cycles.** The proofs count only finished days that have readings. An exactly repeating
  cycle doesn't surge unless the newest reading is above its peaks. If they and the newest day are
  below the capacity, it gets no jump, and no day from the trend unless it's full. An irregular
  cycle that comes back to exactly its highest level is never growth, if such a peak lies within two
  cycles of each end of the history, but it may be given a jump and a day.
- **Surges.** Storage surges only if it isn't full and its kept readings have risen twice, however
  slightly. That noise or a noisy cycle doesn't surge is only tested, and so is that the order of
  readings never matters.
- **Privacy.** The rules on saved data may read any customer's rows. Neither a forecast nor its
  refusal tells whether another customer's equipment exists. Each role's rights are only tested, and
  so is that ids and the other replies give nothing away.
- **Ranking.** Whatever passes the filters and is left off the first page is due no sooner than its
  last item. Later pages, and the order among equals, are only tested.
- **Readings.** A reply's three counts add up to the readings sent, and no later report loses one
  that was kept. That holds until the equipment is retired, and a repeat of what was first sent to a
  release that kept no hours may fill in an hour. The exact counts, races and retries are only
  tested, and so is that a valid request is never refused.
- **Withdrawals.** A day can be withdrawn exactly when it and a later day have readings. The stored
  forecast and accuracy are then made from what's left, and a refusal changes nothing. Each
  refusal's status, and that the day starts afresh from a new reading, are only tested.
- **Past forecasts.** A verdict that storage didn't fill rests on a reading from the last week
  before its deadline, and one that it did rests on a day when it was full. That a report records a
  forecast, the rest of judging it, and the totals in `accuracy` are only tested.
- **Saved data.** No route can give a volume a pool that isn't its customer's, change equipment's
  kind or customer, or part it from its history. Only staff can change customers and their people,
  or withdraw a day. Two more rules aren't proved, but are checked at every change: a pool outlasts
  its volumes, and no history may lose a day that wasn't withdrawn, forget a withdrawal or rewrite a
  past forecast.

The trend's rules are each tested on hundreds or thousands of drawn disks, in src/forecast_tests/,
and a surge is compared with a plain model on 4,000. Their noise is slight, and with more, a short
history's slow growth can be mismeasured or missed. Where peaks are only roughly level, the tests
allow these mistakes:

| Level disks | Mistakes allowed |
|-|-|
| Noisy | Growth on 1 in 1,000, or 1 in 100 that also have a jump or missing days |
| Cleaned at a threshold | Growth on 10 in 1,000, but no day within 90 |
| Monthly, with climbs that vary by up to 20% | A day for 29 in 500, or 38 if the troughs rise by 1 GB a day |
| Weekly, with such climbs | A day for 18 in 500, or 16 if the troughs rise |

src/server_tests/ runs the real server on a simulated disk and clock, and test/fleet.stet runs the
built one with 20,000 volumes.
