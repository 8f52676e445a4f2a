// These tests run the real server on a simulated network, disk and clock.
import json
import tasks
import server/access_test { Customer }
import server/request_search
import server/scenarios { anonymous, Reply, TestClient }
import server/two_worlds
import ./history { Reading }
import ./samples { gb, reading_in_gb, runaway }
import ./server_tests/helpers {
  account, add_client, add_technician, Client, daily_readings, days_ago, Entry, go_to, log_in,
  midnight, morning_runaway, names, on_the_hour, reading_now, surge_json, until_today, with_server,
  withdraw,
}

test "a runaway is surging from its second rise until the disk is full" with scenarios {
  with_server(() => {
    acme = add_client(log_in("boss"), "acme")
    acme.post_mail(until_today(61, runaway))
    acme.expect_first("steady", none)
    for t in 62..=65 {
      scenarios.move_clock(24h)
      acme.post_mail(until_today(t, runaway))
      acme.expect_first("surging", 66 - t, surge_json(100, midnight(-2), midnight(66 - t)))
      listed = acme.user.get("/forecasts")
      expect listed.text_at("items.0.full_on.earliest") == "2027-03-06"
      expect listed.text_at("items.0.full_on.likely") == "2027-03-06"
      if t == 62 { expect listed.json_at("items.0.full_on.latest") == "null" }
    }

    scenarios.move_clock(24h)
    acme.post_mail(until_today(66, runaway))
    acme.expect_first("full", 0)
  })
}

test "a new disk can surge while it's learning" with scenarios {
  with_server(() => {
    acme = add_client(log_in("boss"), "acme")
    full_at = midnight(12) + 20h + 34m + 18s
    for t in 0..=12 {
      acme.post_mail(until_today(t, day => 100 + 70 * day))
      if t < 2 {
        acme.expect_first("learning", none)
      } else {
        acme.expect_first("surging", 12 - t, surge_json(70, midnight(-2), full_at))
      }

      scenarios.move_clock(24h)
    }
  })
}

test "two hours' rises are a surge, in any order and after a restart, until they stop"
    with scenarios {
  with_server(() => {
    go_to(12h)
    acme = add_client(log_in("boss"), "acme")
    sent = on_the_hour(11, morning_runaway)
    acme.post_mail(sent[..sent.size - 3])
    for late in each([9, 10, 11], [11, 10, 9], [11, 9, 11, 10, 10]) {
      acme.post_mail([sent[720 + late]])
      if acme.user.get("/forecasts").text_at("items.0.own.newest.at") == "{midnight() + 10h}" {
        acme.expect_first("steady", none)
      }
    }

    surge = surge_json(1200, midnight() + 9h, midnight() + 21h)
    acme.expect_first("surging", 0, surge)
    scenarios.power_loss()
    scenarios.start([])
    acme.expect_first("surging", 0, surge)
    acme.post_mail(sent.reversed())
    acme.expect_first("surging", 0, surge)
    acme.post_mail([reading_in_gb(midnight() + 12h, 500)])
    acme.expect_first("steady", none)
  })
}

test "a nightly backup surges only once it has passed its usual peak" with scenarios {
  with_server(() => {
    acme = add_client(log_in("boss"), "acme")
    for now in 0..=4 {
      sent = on_the_hour(now, hour => [400, 500, 600, 700, 800].get(hour.floor_mod(24)) else 400)
      acme.post_mail(sent)
      acme.expect_first("steady", none)
    }

    acme.post_mail([reading_in_gb(midnight() + 5h, 900)])
    acme.expect_first("surging", 0, surge_json(2400, midnight() + 3h, midnight() + 6h))
  })
}

test "enlarging a surging disk puts its day off, or ends the surge" with scenarios {
  with_server(() => {
    acme = add_client(log_in("boss"), "acme")
    capacity = each(1500, 3000)
    acme.post_mail(until_today(63, runaway)[..63] + [reading_in_gb(midnight(), 700, capacity)])
    if capacity == 1500 {
      acme.expect_first("surging", 8, surge_json(100, midnight(-2), midnight(8)))
    } else {
      acme.expect_first("steady", none)
    }
  })
}

test "a silent agent's surge stays, and counts down to 0" with scenarios {
  with_server(() => {
    acme = add_client(log_in("boss"), "acme")
    surge = surge_json(100, midnight(-2), midnight(4))
    acme.post_mail(until_today(62, runaway))
    for days_remaining in [2, 0, 0] {
      scenarios.move_clock(48h)
      acme.expect_first("surging", days_remaining, surge)
    }
  })
}

fn hidden_runaway(day: Int) -> Int {
  if day == 50 { 990 } else { runaway(day) }
}

fn dates(detail: Reply) -> List<Text> {
  List.filled_by(detail.int_at("days.size"), i => detail.text_at("days.{i}.on"))
}

test "withdrawing a false day shows the surge that it hid, and the day can be reported afresh"
    with scenarios {
  with_server(() => {
    (acme, tess) = (add_client(log_in("boss"), "acme"), add_technician())
    acme.post_mail(until_today(63, hidden_runaway))
    acme.expect_first("steady", none)
    (mail, false_day) = (acme.first_path(), days_ago(13))
    all_days = dates(tess.get(mail))

    expect withdraw(tess, mail, false_day) == 204
    surge = surge_json(100, midnight(-2), midnight(3))
    acme.expect_first("surging", 3, surge)
    withdrawn = tess.get(mail)
    expect withdrawn.int_at("forecast.own.evidence.days_observed") == 63
    expect dates(withdrawn) == all_days.filter(on => on != "{false_day}")

    scenarios.power_loss()
    scenarios.start([])
    expect tess.get(mail).body == withdrawn.body
    expect withdraw(tess, mail, false_day) == 404

    acme.post_mail([reading_in_gb(midnight(-13) + 12h, 400)])
    acme.expect_first("surging", 3, surge)
    refilled = tess.get(mail)
    expect dates(refilled) == all_days and refilled.int_at("days.50.peak_bytes") == 400 * gb
    expect refilled.int_at("forecast.own.evidence.days_observed") == 64
  })
}

test "a report that's sent again doesn't bring back a withdrawn day's readings" with scenarios {
  with_server(() => {
    boss = log_in("boss")
    (acme, sent) = (add_client(boss, "acme"), until_today(63, hidden_runaway))
    acme.post_mail(sent)
    mail = acme.first_path()
    expect withdraw(boss, mail, days_ago(13)) == 204
    if each(false, true) { acme.post_mail([reading_in_gb(midnight(-13) + 12h, 400)]) }
    before = boss.get(mail).body

    scenarios.power_loss()
    scenarios.start([])
    acme.expect_counts(sent, [63, 1, 0])
    expect boss.get(mail).body == before
  })
}

fn Client.expect_counts(self, sent: List<Reading>, expected: [Int; 3]) {
  receipt = @post_volume("mail", sent)
  for i, field in ["accepted", "ignored", "too_old"] { expect receipt.int_at(field) == expected[i] }
}

test "a reading that's taken for a withdrawn one is counted as ignored, and not as accepted"
    with scenarios {
  with_server(() => {
    (acme, tess) = (add_client(log_in("boss"), "acme"), add_technician())
    wrong = reading_in_gb(midnight(-5) + 6h, 990)
    first = until_today(30, _ => 400) + [wrong, reading_in_gb(midnight(-5) + 23h, 410)]
    acme.expect_counts(first, [33, 0, 0])
    mail = acme.first_path()
    expect withdraw(tess, mail, days_ago(5)) == 204
    acme.expect_counts([reading_in_gb(midnight(-5) + 12h, 405)], [0, 1, 0])

    scenarios.power_loss()
    scenarios.start([])
    acme.expect_counts(first, [30, 3, 0])
    expect not dates(tess.get(mail)).has("{days_ago(5)}")

    mixed: List<Reading> = [
      reading_in_gb(midnight(-5) + 23h + 30m, 405),
      wrong,
      reading_in_gb(midnight(-200), 400),
    ]
    acme.expect_counts(mixed, [1, 1, 1])
    corrected = tess.get(mail)
    expect corrected.text_at("days.25.on") == "{days_ago(5)}"
    expect corrected.int_at("days.25.peak_bytes") == 405 * gb
    acme.expect_counts(mixed, [1, 1, 1])
    expect tess.get(mail).body == corrected.body

    // One that's also too old counts only as that.
    scenarios.move_clock(24h * 177)
    acme.expect_counts([wrong, reading_in_gb(midnight(), 400)], [1, 0, 1])
  })
}

test "a pool's volumes follow its withdrawal, and keep their own days" with scenarios {
  with_server(() => {
    boss = log_in("boss")
    acme = add_client(boss, "acme")
    _ = acme.post_pool("tank", until_today(63, hidden_runaway))
    _ = acme.post_volume("mail", until_today(63, _ => 100), some(some("tank")))
    mail = acme.first_path()
    expect boss.get(mail).json_at("forecast.days_remaining") == "null"

    expect withdraw(boss, acme.first_path("pool"), days_ago(13)) == 204
    limited = boss.get(mail)
    expect limited.int_at("forecast.days_remaining") == 3 and limited.int_at("days.size") == 64
    expect limited.json_at("forecast.limited_by_pool") == "true"
    expect names(boss.get("/forecasts?surging=true")) == ["tank", "mail"]

    expect withdraw(boss, mail, days_ago(1)) == 204
    expect boss.get(mail).json_at("forecast.pool") == limited.json_at("forecast.pool")
  })
}

test "withdrawing a day with a false capacity takes its resizes away" with scenarios {
  with_server(() => {
    boss = log_in("boss")
    acme = add_client(boss, "acme")
    var sent = until_today(60, day => 300 + 5 * day)
    sent[40].capacity_bytes = 9000 * gb
    acme.post_mail(sent)
    mail = acme.first_path()
    expect boss.get(mail).int_at("forecast.own.evidence.resizes.size") == 2

    expect withdraw(boss, mail, days_ago(20)) == 204
    expect boss.get(mail).int_at("forecast.own.evidence.resizes.size") == 0
    acme.expect_first("growing", 80)
  })
}

test "a past forecast is judged again after a withdrawal, but stays as it was made" with scenarios {
  with_server(() => {
    boss = log_in("boss")
    acme = add_client(boss, "acme")
    for part in until_today(60, day => if day == 58 { 1000 } else { 400 }).chunks(57) {
      acme.post_mail(part)
    }

    mail = acme.first_path()
    before = boss.get(mail)
    expect before.text_at("past_forecasts.0.made_on") == "{days_ago(4)}"
    expect before.text_at("past_forecasts.0.verdict") == "filled_sooner"
    expect before.int_at("forecast.own.accuracy.filled_sooner") == 1

    expect withdraw(boss, mail, days_ago(2)) == 204
    after = boss.get(mail)
    expect after.text_at("past_forecasts.0.verdict") == "pending"
    expect after.json_at("past_forecasts.0.filled_on") == "null"
    expect after.int_at("forecast.own.accuracy.filled_sooner") == 0

    expect withdraw(boss, mail, days_ago(4)) == 204
    expect boss.get(mail).json_at("past_forecasts") == after.json_at("past_forecasts")
  })
}

test "a day's hours go with it, but the newest day can't go until there's a later one"
    with scenarios {
  with_server(() => {
    boss = log_in("boss")
    acme = add_client(boss, "acme")
    acme.post_mail(on_the_hour(0, hour => 400 + 50 * max(hour + 2, 0)))
    mail = acme.first_path()
    expect withdraw(boss, mail, days_ago(0)) == 409
    acme.expect_first("surging", 0, surge_json(1200, midnight() - 2h, midnight() + 10h))

    expect withdraw(boss, mail, days_ago(1)) == 204
    acme.expect_first("steady", none)

    scenarios.move_clock(24h)
    expect withdraw(boss, mail, days_ago(1)) == 409
    acme.post_mail([reading_in_gb(midnight(), 500)])
    expect withdraw(boss, mail, days_ago(1)) == 204
  })
}

test "a withdrawal that's refused changes nothing" with scenarios {
  with_server(() => {
    (acme, tess) = (add_client(log_in("boss"), "acme"), add_technician())
    acme.post_mail(until_today(63, hidden_runaway))
    mail = acme.first_path()
    before = tess.get(mail)

    expect [acme.user, acme.agent, anonymous()].map(caller => withdraw(caller, mail, days_ago(13)))
      == [403, 401, 401]
    for on in ["yesterday", "2027-02-30", "2027-2-16", "2027-02-16T00:00:00Z"] {
      expect tess.delete("{mail}/days/{on}").status() == 400
      expect acme.user.delete("{mail}/days/{on}").status() == 403
    }

    for on in ["{days_ago(64)}", "0000-01-01", "9999-12-31"] {
      expect tess.delete("{mail}/days/{on}").status() == 404
    }

    expect withdraw(tess, "/equipment/unknown", days_ago(13)) == 404
    acme.expect_first("steady", none)
    expect tess.get(mail).body == before.body and before.int_at("days.size") == 64
  })
}

// Two withdrawals of day 50 race with a report that repeats every reading and adds the last.
fn Client.withdraw_while_reporting(self, staff: TestClient, mail: Str) -> List<Reply> {
  tasks.map_index(3, i => {
    if i == 2 { return @post_volume("mail", until_today(63, hidden_runaway)) }

    staff.delete("{mail}/days/{days_ago(13)}")
  })
}

test "of two withdrawals at once just one succeeds, and a report beside them is kept"
    with scenarios {
  with_server(() => {
    boss = log_in("boss")
    acme = add_client(boss, "acme")
    acme.post_mail(until_today(63, hidden_runaway)[..63])
    mail = acme.first_path()
    replies = simulate(only: [], () => acme.withdraw_while_reporting(boss, mail))
    expect replies.map(reply => reply.status()).sorted() == [200, 204, 404]
    acme.expect_first("surging", 3, surge_json(100, midnight(-2), midnight(3)))
  })
}

test "whatever fails, a withdrawal is saved whole or not at all, and is kept once acknowledged"
    with scenarios {
  set_time_limit(5m)
  with_server(() => {
    boss = log_in("boss")
    acme = add_client(boss, "acme")
    acme.post_mail(until_today(63, hidden_runaway)[..63])
    mail = acme.first_path()
    replies = simulate(() => acme.withdraw_while_reporting(boss, mail))

    detail = boss.get(mail)
    is_withdrawn = not dates(detail).has("{days_ago(13)}")
    if replies.any(reply => reply.end is :status(204)) { expect is_withdrawn }
    expect detail.text_at("forecast.own.status") == if is_withdrawn { "surging" } else { "steady" }
  })
}

// The remaining tests find each route by themselves, and copy the requests that are sent here.
fn set_up_customer(name: Str) -> Customer {
  boss = log_in("boss")
  client = add_client(boss, name)
  _ = client.post_volume("{name}-disk", daily_readings(3, 1000, _ => 5), some(some("tank")))
  _ = client.post_pool("tank", daily_readings(3, 1000, _ => 5))
  _ = boss.post("/technicians", account("{name}-technician"))
  _ = client.user.post(
    "/password",
    json.object()
      .put("password", "{name} password")
      .put("new_password", "{name} password")
      .finish(),
  )

  spare_id = boss.post("/customers/{client.id}/users", account("{name}-spare")).text_at("id")
  (user, spare) = (log_in(name), log_in("{name}-spare"))
  _ = withdraw(boss, Client { ..client, user }.first_path(), days_ago(1))

  // The day is reported afresh, so that it can be withdrawn again.
  _ = client.post_volume("{name}-disk", daily_readings(2, 1000, _ => 6))
  Customer {
    people: [user, client.agent],
    staff: [boss],
    staff_only: [
      "/users/*",
      "/technicians",
      "/customers/:id/*",
      "POST /customers",
      "DELETE /equipment/:id",
      "DELETE /equipment/:id/days/:on",
    ],
    leavers: [(spare, boss.new_request("DELETE", "/users/{spare_id}", ""))],
  }
}

test "each route keeps customers apart" with scenarios {
  set_time_limit(5m)
  access_test.run(with_server, set_up_customer)
}

test "no sequence of requests breaks a rule" (seed: request_search.Seed) with scenarios {
  request_search.run(with_server, seed, set_up_customer)
}

test "no other customer can tell that Acme's pool is full, though theirs has its name"
    with scenarios {
  set_time_limit(5m)
  two_worlds.run(with_server, worlds => {
    (acme, bolt) = (set_up_customer("acme").people, set_up_customer("bolt").people)
    entries: List<Entry> = [Entry { name: "tank", readings: reading_now(1000) }]
    _ = worlds.secretly(
      owner: acme[0],
      outsiders: [bolt[0], bolt[1], anonymous()],
      () => acme[1].post("/readings", json.object().put("pools", entries).finish()),
    )
  })
}

test "no other customer can tell that Acme has added a volume, by an id, a filter or a page"
    with scenarios {
  set_time_limit(5m)
  two_worlds.run(with_server, worlds => {
    (acme, bolt) = (set_up_customer("acme").people, set_up_customer("bolt").people)
    entries: List<Entry> = [
      Entry { name: "new", readings: reading_now(1000), pool: some(some("tank")) },
    ]
    report = json.object().put("volumes", entries).finish()
    _ = worlds.secretly(
      owner: acme[0],
      outsiders: [bolt[0], bolt[1], anonymous()],
      () => acme[1].post("/readings", report),
    )
    expect bolt[1].post("/readings", report).status() == 200
    worlds.also_get([
      "/forecasts?limit=1", "/forecasts?limit=3", "/forecasts?from=1",
      "/forecasts?within_days=0&kind=volume", "/forecasts?surging=false",
    ])
  })
}
