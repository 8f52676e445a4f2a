// The list of forecasts: its order, its filters and its pages.
import server/scenarios { wait }
import ../history { Reading }
import ../samples { gb, reading_in_gb, runaway }
import ./helpers {
  add_client, daily_readings, go_to, log_in, midnight, morning_runaway, names, on_the_hour,
  reading_now, until_today, with_server,
}

test "the list is ranked by days remaining, and can be narrowed and paged" with scenarios {
  with_server(() => {
    boss = log_in("boss")
    (acme, bolt) = (add_client(boss, "acme"), add_client(boss, "bolt"))
    _ = acme.post_volume("idle", daily_readings(31, 1000, _ => 100))
    _ = acme.post_volume("weekly", daily_readings(31, 1000, day => 690 + day % 7 * 50))
    _ = acme.post_volume("slow", daily_readings(31, 1000, day => 870 + day))
    _ = bolt.post_volume("fast", daily_readings(31, 1000, day => 20 * day))
    _ = bolt.post_pool("full", reading_now(1000))

    expect names(boss.get("/forecasts")) == ["full", "fast", "slow", "weekly", "idle"]
    expect names(boss.get("/forecasts?within_days=20")) == ["full", "fast"]
    expect names(boss.get("/forecasts?customer={bolt.id}&kind=volume")) == ["fast"]
    next = boss.get("/forecasts?limit=3").text_at("next")
    last_page = boss.get("/forecasts?limit=3&from={next}")
    expect names(last_page) == ["weekly", "idle"] and last_page.json_at("next") == "null"
    expect last_page.int_at("items.0.own.evidence.cycle.period_days") == 7

    expect names(bolt.user.get("/forecasts")) == ["full", "fast"]
    expect bolt.user.get("/forecasts?customer={acme.id}").status() == 404
    weekly = "/equipment/{last_page.text_at("items.0.id")}"
    expect bolt.user.get(weekly).status() == 404
    expect acme.user.get(weekly).int_at("fitted_peaks.0.bytes") == 990

    // The days go on counting down when an agent falls silent.
    wait(72h)
    later = boss.get("/forecasts")
    expect later.int_at("items.0.days_remaining") == 0
      and later.int_at("items.1.days_remaining") == 17
    expect later.json_at("items.1.own.is_stale") == "true"
  })
}

test "a full disk is due today, even if its agent's clock says it's tomorrow" with scenarios {
  with_server(() => {
    acme = add_client(log_in("boss"), "acme")
    wait(14h + 30m)  // until 23:30
    _ = acme.post_volume("mail", [
      Reading { at: Clock.now() + 45m, used_bytes: 9, capacity_bytes: 9 },
    ])
    expect names(acme.user.get("/forecasts?within_days=0")) == ["mail"]
  })
}

test "pages of any size add up to the whole list, even where all else is equal" with scenarios {
  with_server(() => {
    acme = add_client(log_in("boss"), "acme")
    for i in 0..6 {
      _ = acme.post_volume("disk-{i}", reading_now(if i % 2 == 0 { 5 } else { 1000 }))
    }

    whole = names(acme.user.get("/forecasts"))
    expect whole == [1, 3, 5, 0, 2, 4].map(i => "disk-{i}")

    for limit in 1..=7 {
      var page = acme.user.get("/forecasts?limit={limit}"), seen = names(page)
      while page.json_at("next") != "null" {
        page = acme.user.get("/forecasts?limit={limit}&from={page.text_at("next")}")
        expect not names(page).is_empty()
        seen += names(page)
      }

      expect seen == whole
    }
  })
}

test "the list can be narrowed to what's surging or in a surging pool, or to the rest"
    with scenarios {
  with_server(() => {
    boss = log_in("boss")
    (acme, bolt) = (add_client(boss, "acme"), add_client(boss, "bolt"))
    _ = acme.post_pool("tank", until_today(62, runaway))
    _ = acme.post_volume("mail", until_today(62, _ => 100), some(some("tank")))
    _ = acme.post_volume("web", until_today(62, _ => 100))
    expect names(acme.user.get("/forecasts?surging=true")) == ["tank", "mail"]
    expect names(acme.user.get("/forecasts?surging=false")) == ["web"]
    expect names(acme.user.get("/forecasts?surging=true&kind=volume")) == ["mail"]
    expect names(acme.user.get("/forecasts?surging=true&within_days=3")).is_empty()
    expect names(boss.get("/forecasts?surging=true&customer={bolt.id}")).is_empty()
    next = acme.user.get("/forecasts?surging=true&limit=1").text_at("next")
    last_page = acme.user.get("/forecasts?surging=true&limit=1&from={next}")
    expect names(last_page) == ["mail"] and last_page.json_at("next") == "null"

    for value in ["true", "false"] {
      expect names(bolt.user.get("/forecasts?surging={value}")).is_empty()
    }
  })
}

test "`surging` is only true or false, though the other filters may be empty" with scenarios {
  with_server(() => {
    boss = log_in("boss")
    values = ["soon", "", "1", "0", "on", "yes", "TRUE", "null", "true&surging=false"]
    expect values.filter(value => boss.get("/forecasts?surging={value}").status() != 400) == []
    expect boss.get("/forecasts?kind=&customer=&within_days=").status() == 200
  })
}

test "of two full disks, the one that's further over its capacity comes first" with scenarios {
  with_server(() => {
    acme = add_client(log_in("boss"), "acme")
    _ = acme.post_volume("at", until_today(0, _ => 1000))
    _ = acme.post_volume("over", until_today(0, _ => 1200))
    listed = acme.user.get("/forecasts")
    expect names(listed) == ["over", "at"]
    for i in 0..2 {
      expect listed.text_at("items.{i}.own.status") == "full"
      expect listed.int_at("items.{i}.days_remaining") == 0
    }
  })
}

test "of those that are due today, the full come first, then surges, and then the rest"
    with scenarios {
  with_server(() => {
    go_to(11h)
    acme = add_client(log_in("boss"), "acme")
    _ = acme.post_volume("Z", until_today(36, day => 650 + 10 * min(day, 30))[..=30])
    _ = acme.post_volume("X", on_the_hour(11, morning_runaway))
    _ = acme.post_volume("Y", on_the_hour(11, hour => 100 + 150 * max(hour - 9, 0)))
    _ = acme.post_volume("W", reading_now(1000))
    due = acme.user.get("/forecasts?within_days=0")
    expect names(due) == ["W", "Y", "X", "Z"]
    expect due.text_at("items.1.own.surge.full_at") == "{midnight() + 15h}"
  })
}

test "a volume is ranked by its pool's fullness or surge, if that's more urgent than its own"
    with scenarios {
  with_server(() => {
    go_to(11h)
    acme = add_client(log_in("boss"), "acme")
    [at_13, at_15, at_21] = [(200, 200), (100, 150), (400, 50)].map(
      ((start, rate)) => [9, 10, 11].map(
        hour => reading_in_gb(midnight() + 1h * hour, start + rate * (hour - 9))
      )
    ) else panic("there are three")
    _ = acme.post_pool("tank-15", at_15)
    _ = acme.post_volume("idle-15", reading_now(990), some(some("tank-15")))
    _ = acme.post_volume("slow-15", at_21, some(some("tank-15")))
    _ = acme.post_volume("fast-13", at_13, some(some("tank-15")))
    _ = acme.post_volume("alone-21", at_21)
    _ = acme.post_pool("full", reading_now(1000))
    _ = acme.post_volume("idle-full", reading_now(450), some(some("full")))
    _ = acme.post_volume("surging-full", at_15, some(some("full")))
    expect names(acme.user.get("/forecasts")) == [
      "full", "idle-full", "surging-full", "fast-13", "idle-15", "slow-15", "tank-15", "alone-21",
    ]
  })
}

test "a pool that's stuck with 4,096 bytes free stays at the top, and its warnings were right"
    with scenarios {
  set_time_limit(120s)
  with_server(() => {
    acme = add_client(log_in("boss"), "acme")
    for reading in until_today(170, day => 300 + 5 * day) {
      used_bytes = min(reading.used_bytes, 1000 * gb - 4096)
      _ = acme.post_pool("tank", [Reading { ..reading, used_bytes }])
    }

    _ = acme.post_volume("mail", until_today(170, _ => 100), some(some("tank")))
    _ = acme.post_volume("slow", until_today(170, day => 160 + day))
    acme.expect_first("full", 0)
    listed = acme.user.get("/forecasts")
    expect names(listed) == ["tank", "mail", "slow"]
    expect [1, 2].map(i => listed.int_at("items.{i}.days_remaining")) == [0, 670]
    expect listed.int_at("items.0.own.accuracy.false_alarms") == 0
    expect listed.int_at("items.0.own.accuracy.right") == 18
  })
}
