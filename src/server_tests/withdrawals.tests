// Withdrawing a day's readings.
import tasks
import time
import server/scenarios { anonymous, Reply, TestClient }
import ../history { Reading }
import ../samples { gb, reading_in_gb, runaway }
import ./helpers {
  add_client, add_technician, Client, days_ago, log_in, midnight, names, on_the_hour, surge_json,
  until_today, with_server, withdraw,
}

fn hidden_runaway(day: Int) -> Int {
  if day == 50 { 990 } else { runaway(day) }
}

fn dates(detail: Reply) -> List<Text> {
  List.filled_by(detail.int_at("days.size"), i => detail.text_at("days.{i}.on"))
}

test "withdrawing a false day shows the surge that it hid, and the day can be reported afresh"
    with scenarios {
  with_server(() => {
    (acme, tess) = (add_client(log_in("boss"), "acme"), add_technician())
    acme.post_mail(until_today(63, hidden_runaway))
    acme.expect_first("steady", none)
    (mail, false_day) = (acme.first_path(), days_ago(13))
    all_days = dates(tess.get(mail))

    expect withdraw(tess, mail, false_day) == 204
    surge = surge_json(100, midnight(-2), midnight(3))
    acme.expect_first("surging", 3, surge)
    withdrawn = tess.get(mail)
    expect withdrawn.int_at("forecast.own.evidence.days_observed") == 63
    expect dates(withdrawn) == all_days.filter(on => on != "{false_day}")

    scenarios.power_loss()
    scenarios.start([])
    expect tess.get(mail).body == withdrawn.body
    expect withdraw(tess, mail, false_day) == 404

    acme.post_mail([reading_in_gb(midnight(-13) + 12h, 400)])
    acme.expect_first("surging", 3, surge)
    refilled = tess.get(mail)
    expect dates(refilled) == all_days and refilled.int_at("days.50.peak_bytes") == 400 * gb
    expect refilled.int_at("forecast.own.evidence.days_observed") == 64
  })
}

test "a report that's sent again doesn't bring back a withdrawn day's readings" with scenarios {
  with_server(() => {
    boss = log_in("boss")
    (acme, sent) = (add_client(boss, "acme"), until_today(63, hidden_runaway))
    acme.post_mail(sent)
    mail = acme.first_path()
    expect withdraw(boss, mail, days_ago(13)) == 204
    if each(false, true) { acme.post_mail([reading_in_gb(midnight(-13) + 12h, 400)]) }
    before = boss.get(mail).body

    scenarios.power_loss()
    scenarios.start([])
    acme.expect_counts(sent, [63, 1, 0])
    expect boss.get(mail).body == before
  })
}

fn Client.expect_counts(self, sent: List<Reading>, expected: [Int; 3]) {
  receipt = @post_volume("mail", sent)
  for i, field in ["accepted", "ignored", "too_old"] { expect receipt.int_at(field) == expected[i] }
}

test "a reading that's taken for a withdrawn one is counted as ignored, and not as accepted"
    with scenarios {
  with_server(() => {
    (acme, tess) = (add_client(log_in("boss"), "acme"), add_technician())
    wrong = reading_in_gb(midnight(-5) + 6h, 990)
    first = until_today(30, _ => 400) + [wrong, reading_in_gb(midnight(-5) + 23h, 410)]
    acme.expect_counts(first, [33, 0, 0])
    mail = acme.first_path()
    expect withdraw(tess, mail, days_ago(5)) == 204
    acme.expect_counts([reading_in_gb(midnight(-5) + 12h, 405)], [0, 1, 0])

    scenarios.power_loss()
    scenarios.start([])
    acme.expect_counts(first, [30, 3, 0])
    expect not dates(tess.get(mail)).has("{days_ago(5)}")

    mixed: List<Reading> = [
      reading_in_gb(midnight(-5) + 23h + 30m, 405),
      wrong,
      reading_in_gb(midnight(-200), 400),
    ]
    acme.expect_counts(mixed, [1, 1, 1])
    corrected = tess.get(mail)
    expect corrected.text_at("days.25.on") == "{days_ago(5)}"
    expect corrected.int_at("days.25.peak_bytes") == 405 * gb
    acme.expect_counts(mixed, [1, 1, 1])
    expect tess.get(mail).body == corrected.body

    // One that's also too old counts only as that.
    scenarios.move_clock(24h * 177)
    acme.expect_counts([wrong, reading_in_gb(midnight(), 400)], [1, 0, 1])
  })
}

test "a pool's volumes follow its withdrawal, and keep their own days" with scenarios {
  with_server(() => {
    boss = log_in("boss")
    acme = add_client(boss, "acme")
    _ = acme.post_pool("tank", until_today(63, hidden_runaway))
    _ = acme.post_volume("mail", until_today(63, _ => 100), some(some("tank")))
    mail = acme.first_path()
    expect boss.get(mail).json_at("forecast.days_remaining") == "null"

    expect withdraw(boss, acme.first_path("pool"), days_ago(13)) == 204
    limited = boss.get(mail)
    expect limited.int_at("forecast.days_remaining") == 3 and limited.int_at("days.size") == 64
    expect limited.json_at("forecast.limited_by_pool") == "true"
    expect names(boss.get("/forecasts?surging=true")) == ["tank", "mail"]

    expect withdraw(boss, mail, days_ago(1)) == 204
    expect boss.get(mail).json_at("forecast.pool") == limited.json_at("forecast.pool")
  })
}

test "withdrawing a day with a false capacity takes its resizes away" with scenarios {
  with_server(() => {
    boss = log_in("boss")
    acme = add_client(boss, "acme")
    var sent = until_today(60, day => 300 + 5 * day)
    sent[40].capacity_bytes = 9000 * gb
    acme.post_mail(sent)
    mail = acme.first_path()
    expect boss.get(mail).int_at("forecast.own.evidence.resizes.size") == 2

    expect withdraw(boss, mail, days_ago(20)) == 204
    expect boss.get(mail).int_at("forecast.own.evidence.resizes.size") == 0
    acme.expect_first("growing", 80)
  })
}

test "a past forecast is judged again after a withdrawal, but stays as it was made" with scenarios {
  with_server(() => {
    boss = log_in("boss")
    acme = add_client(boss, "acme")
    for part in until_today(60, day => if day == 58 { 1000 } else { 400 }).chunks(57) {
      acme.post_mail(part)
    }

    mail = acme.first_path()
    before = boss.get(mail)
    expect before.text_at("past_forecasts.0.made_on") == "{days_ago(4)}"
    expect before.text_at("past_forecasts.0.verdict") == "filled_sooner"
    expect before.int_at("forecast.own.accuracy.filled_sooner") == 1

    expect withdraw(boss, mail, days_ago(2)) == 204
    after = boss.get(mail)
    expect after.text_at("past_forecasts.0.verdict") == "pending"
    expect after.json_at("past_forecasts.0.filled_on") == "null"
    expect after.int_at("forecast.own.accuracy.filled_sooner") == 0

    expect withdraw(boss, mail, days_ago(4)) == 204
    expect boss.get(mail).json_at("past_forecasts") == after.json_at("past_forecasts")
  })
}

test "a withdrawal can send a disk back to learning, and its past forecast stays" with scenarios {
  with_server(() => {
    boss = log_in("boss")
    acme = add_client(boss, "acme")
    acme.post_mail(until_today(15, day => 300 + 5 * day))
    acme.expect_first("growing", 125)

    mail = acme.first_path()
    expect withdraw(boss, mail, days_ago(15)) == 204
    acme.expect_first("learning", none)
    detail = boss.get(mail)
    expect detail.int_at("past_forecasts.size") == 1
    expect detail.text_at("past_forecasts.0.predicted_full_on") == "{time.date(midnight(125))}"
    expect detail.text_at("past_forecasts.0.verdict") == "pending"
  })
}

test "a retired volume starts afresh, even from a reading that was withdrawn" with scenarios {
  with_server(() => {
    boss = log_in("boss")
    (acme, sent) = (add_client(boss, "acme"), until_today(30, day => 300 + 5 * day))
    _ = acme.post_volume("mail", sent, some(some("tank")))
    retired = acme.first_path()
    expect withdraw(boss, retired, days_ago(5)) == 204
    expect boss.delete(retired).status() == 204

    acme.expect_counts([sent[25]], [1, 0, 0])
    expect acme.first_path() != retired and boss.get(retired).status() == 404
    detail = boss.get(acme.first_path())
    expect detail.text_at("forecast.own.status") == "learning"
    expect detail.int_at("forecast.own.evidence.days_observed") == 1
    expect detail.json_at("forecast.pool") == "null" and detail.int_at("past_forecasts.size") == 0
  })
}

test "a day's hours go with it, but the newest day can't go until there's a later one"
    with scenarios {
  with_server(() => {
    boss = log_in("boss")
    acme = add_client(boss, "acme")
    acme.post_mail(on_the_hour(0, hour => 400 + 50 * max(hour + 2, 0)))
    mail = acme.first_path()
    expect withdraw(boss, mail, days_ago(0)) == 409
    acme.expect_first("surging", 0, surge_json(1200, midnight() - 2h, midnight() + 10h))

    expect withdraw(boss, mail, days_ago(1)) == 204
    acme.expect_first("steady", none)

    scenarios.move_clock(24h)
    expect withdraw(boss, mail, days_ago(1)) == 409
    acme.post_mail([reading_in_gb(midnight(), 500)])
    expect withdraw(boss, mail, days_ago(1)) == 204
  })
}

test "a withdrawal that's refused changes nothing" with scenarios {
  with_server(() => {
    (acme, tess) = (add_client(log_in("boss"), "acme"), add_technician())
    acme.post_mail(until_today(63, hidden_runaway))
    mail = acme.first_path()
    before = tess.get(mail)

    expect [acme.user, acme.agent, anonymous()].map(caller => withdraw(caller, mail, days_ago(13)))
      == [403, 401, 401]
    for on in ["yesterday", "2027-02-30", "2027-2-16", "2027-02-16T00:00:00Z"] {
      expect tess.delete("{mail}/days/{on}").status() == 400
      expect acme.user.delete("{mail}/days/{on}").status() == 403
    }

    for on in ["{days_ago(64)}", "0000-01-01", "9999-12-31"] {
      expect tess.delete("{mail}/days/{on}").status() == 404
    }

    expect withdraw(tess, "/equipment/unknown", days_ago(13)) == 404
    acme.expect_first("steady", none)
    expect tess.get(mail).body == before.body and before.int_at("days.size") == 64
  })
}

// Two withdrawals of day 50 race with a report that repeats every reading and adds the last.
fn Client.withdraw_while_reporting(self, staff: TestClient, mail: Str) -> List<Reply> {
  tasks.map_index(3, i => {
    if i == 2 { return @post_volume("mail", until_today(63, hidden_runaway)) }

    staff.delete("{mail}/days/{days_ago(13)}")
  })
}

test "of two withdrawals at once just one succeeds, and a report beside them is kept"
    with scenarios {
  with_server(() => {
    boss = log_in("boss")
    acme = add_client(boss, "acme")
    acme.post_mail(until_today(63, hidden_runaway)[..63])
    mail = acme.first_path()
    replies = simulate(only: [], () => acme.withdraw_while_reporting(boss, mail))
    expect replies.map(reply => reply.status()).sorted() == [200, 204, 404]
    acme.expect_first("surging", 3, surge_json(100, midnight(-2), midnight(3)))
  })
}

test "whatever fails, a withdrawal is saved whole or not at all, and is kept once acknowledged"
    with scenarios {
  set_time_limit(5m)
  with_server(() => {
    boss = log_in("boss")
    acme = add_client(boss, "acme")
    acme.post_mail(until_today(63, hidden_runaway)[..63])
    mail = acme.first_path()
    replies = simulate(() => acme.withdraw_while_reporting(boss, mail))

    detail = boss.get(mail)
    is_withdrawn = not dates(detail).has("{days_ago(13)}")
    if replies.any(reply => reply.end is :status(204)) { expect is_withdrawn }
    expect detail.text_at("forecast.own.status") == if is_withdrawn { "surging" } else { "steady" }
  })
}
