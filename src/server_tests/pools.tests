// How a pool's forecast reaches its volumes.
import server/scenarios { wait }
import ../history { Reading }
import ../samples { day_on, days_since_cleanup, gb, reading_on, runaway, step_at }
import ./helpers {
  add_client, daily_readings, log_in, midnight, names, reading_now, surge_json, until_today,
  with_server,
}

test "a volume's forecast follows its pool's for as long as it's in that pool" with scenarios {
  with_server(() => {
    acme = add_client(log_in("boss"), "acme")
    flat = daily_readings(31, 1000, _ => 100)
    _ = acme.post_volume("mail", flat, some(some("tank")))
    mail = "/equipment/{acme.user.get("/forecasts?kind=volume").text_at("items.0.id")}"
    expect acme.user.get(mail).text_at("forecast.pool.own.status") == "unmeasured"

    _ = acme.post_pool("tank", daily_readings(31, 1000, day => 500 + 10 * day))
    limited = acme.user.get(mail)
    expect limited.text_at("forecast.full_on.likely") == "2027-03-21"
    expect limited.json_at("forecast.limited_by_pool") == "true"
    expect limited.text_at("forecast.own.status") == "steady"
    expect names(acme.user.get("/forecasts?within_days=20")) == ["tank", "mail"]

    wait(1m)
    _ = acme.post_volume("mail", reading_now(100))
    _ = acme.post_pool("tank", reading_now(800, 2000))
    expect acme.user.get(mail).int_at("forecast.days_remaining") == 120

    // It leaves the pool, and then an old report comes again.
    wait(1m)
    _ = acme.post_volume("mail", reading_now(100), some(none))
    _ = acme.post_volume("mail", flat, some(some("tank")))
    alone = acme.user.get(mail)
    for field in ["days_remaining", "own.days_remaining", "full_on.likely", "pool"] {
      expect alone.json_at("forecast.{field}") == "null"
    }
  })
}

test "a pool that was purged once still warns for its volumes" with scenarios {
  with_server(() => {
    acme = add_client(log_in("boss"), "acme")
    purged = daily_readings(
      182,
      1500 * gb,
      day => (500 + 5 * day + 10 * (day % 30) - step_at(day, 105, 270)) * gb,
    )
    _ = acme.post_pool("tank", purged)
    _ = acme.post_volume("mail", daily_readings(182, 1000 * gb, _ => 100 * gb), some(some("tank")))

    due = acme.user.get("/forecasts?within_days=30")
    expect names(due) == ["tank", "mail"]
    expect due.text_at("items.1.own.status") == "steady"
    expect due.int_at("items.1.days_remaining") == 15
    expect due.json_at("items.1.limited_by_pool") == "true"
  })
}

test "a pool that's cleaned on a day of each month warns for its volumes" with scenarios {
  with_server(() => {
    (first_day, today) = (day_on("2026-01-01"), day_on("2026-07-10"))
    scenarios.move_clock(24h * (today - day_on("2027-03-01")))
    acme = add_client(log_in("boss"), "acme")
    cleaned = List.filled_by(today - first_day + 1, d => {
      used = 500 + d + 10 * days_since_cleanup(first_day + d, 1)
      reading_on(first_day + d, used * gb, 1010 * gb)
    })

    flat = cleaned.map(it => Reading { ..it, used_bytes: 100 * gb, capacity_bytes: 1000 * gb })
    _ = acme.post_pool("tank", cleaned)
    _ = acme.post_volume("mail", flat, some(some("tank")))

    due = acme.user.get("/forecasts?within_days=30")
    expect names(due) == ["tank", "mail"]
    expect due.int_at("items.0.days_remaining") == 20 and due.int_at("items.1.days_remaining") == 20
    expect due.text_at("items.1.own.status") == "steady"
    expect due.json_at("items.1.limited_by_pool") == "true"
  })
}

test "a pool's surge limits its volumes, but isn't theirs" with scenarios {
  with_server(() => {
    acme = add_client(log_in("boss"), "acme")
    _ = acme.post_pool("tank", until_today(62, runaway))
    _ = acme.post_volume("mail", until_today(62, _ => 100), some(some("tank")))
    listed = acme.user.get("/forecasts?kind=volume")
    expect listed.int_at("items.0.days_remaining") == 4
    expect listed.json_at("items.0.limited_by_pool") == "true"
    expect listed.json_at("items.0.own.surge") == "null"
    expect listed.json_at("items.0.pool.own.surge") == surge_json(100, midnight(-2), midnight(4))
  })
}

test "a pool and a volume may share a name, and a name's case matters" with scenarios {
  with_server(() => {
    acme = add_client(log_in("boss"), "acme")
    _ = acme.post_pool("tank", until_today(0, _ => 1000))
    _ = acme.post_volume("tank", until_today(0, _ => 100), some(some("tank")))
    _ = acme.post_volume("Tank", until_today(0, _ => 100))
    listed = acme.user.get("/forecasts")
    expect names(listed) == ["tank", "tank", "Tank"]
    expect [0, 1, 2].map(i => listed.text_at("items.{i}.kind")) == ["pool", "volume", "volume"]
    expect [0, 1, 2].map(i => listed.json_at("items.{i}.days_remaining")) == ["0", "0", "null"]
  })
}

test "staff retire a pool once its volumes are gone" with scenarios {
  with_server(() => {
    boss = log_in("boss")
    acme = add_client(boss, "acme")
    _ = acme.post_volume("mail", reading_now(100), some(some("tank")))
    tank = "/equipment/{boss.get("/forecasts?kind=pool").text_at("items.0.id")}"
    mail = "/equipment/{boss.get(tank).text_at("volumes.0")}"
    expect acme.user.delete(mail).status() == 403
    expect [tank, mail, tank, tank].map(path => boss.delete(path).status()) == [409, 204, 204, 404]
  })
}
