// These tests find each route by themselves, and copy the requests that `set_up_customer` sends.
// The server's other tests are in server_tests/.
import json
import server/access_test { Customer }
import server/request_search
import server/scenarios { anonymous }
import server/two_worlds
import ./server_tests/helpers {
  account, add_client, Client, daily_readings, days_ago, Entry, log_in, reading_now, with_server,
  withdraw,
}

fn set_up_customer(name: Str) -> Customer {
  boss = log_in("boss")
  client = add_client(boss, name)
  _ = client.post_volume("{name}-disk", daily_readings(3, 1000, _ => 5), some(some("tank")))
  _ = client.post_pool("tank", daily_readings(3, 1000, _ => 5))
  _ = boss.post("/technicians", account("{name}-technician"))
  _ = client.user.post(
    "/password",
    json.object()
      .put("password", "{name} password")
      .put("new_password", "{name} password")
      .finish(),
  )

  spare_id = boss.post("/customers/{client.id}/users", account("{name}-spare")).text_at("id")
  (user, spare) = (log_in(name), log_in("{name}-spare"))
  _ = withdraw(boss, Client { ..client, user }.first_path(), days_ago(1))

  // The day is reported afresh, so that it can be withdrawn again.
  _ = client.post_volume("{name}-disk", daily_readings(2, 1000, _ => 6))
  Customer {
    people: [user, client.agent],
    staff: [boss],
    staff_only: [
      "/users/*",
      "/technicians",
      "/customers/:id/*",
      "POST /customers",
      "DELETE /equipment/:id",
      "DELETE /equipment/:id/days/:on",
    ],
    leavers: [(spare, boss.new_request("DELETE", "/users/{spare_id}", ""))],
  }
}

test "each route keeps customers apart" with scenarios {
  set_time_limit(5m)
  access_test.run(with_server, set_up_customer)
}

test "no sequence of requests breaks a rule" (seed: request_search.Seed) with scenarios {
  request_search.run(with_server, seed, set_up_customer)
}

test "no other customer can tell that Acme's pool is full, though theirs has its name"
    with scenarios {
  set_time_limit(5m)
  two_worlds.run(with_server, worlds => {
    (acme, bolt) = (set_up_customer("acme").people, set_up_customer("bolt").people)
    entries: List<Entry> = [Entry { name: "tank", readings: reading_now(1000) }]
    _ = worlds.secretly(
      owner: acme[0],
      outsiders: [bolt[0], bolt[1], anonymous()],
      () => acme[1].post("/readings", json.object().put("pools", entries).finish()),
    )
  })
}

test "no other customer can tell that Acme has added a volume, by an id, a filter or a page"
    with scenarios {
  set_time_limit(5m)
  two_worlds.run(with_server, worlds => {
    (acme, bolt) = (set_up_customer("acme").people, set_up_customer("bolt").people)
    entries: List<Entry> = [
      Entry { name: "new", readings: reading_now(1000), pool: some(some("tank")) },
    ]
    report = json.object().put("volumes", entries).finish()
    _ = worlds.secretly(
      owner: acme[0],
      outsiders: [bolt[0], bolt[1], anonymous()],
      () => acme[1].post("/readings", report),
    )
    expect bolt[1].post("/readings", report).status() == 200
    worlds.also_get([
      "/forecasts?limit=1", "/forecasts?limit=3", "/forecasts?from=1",
      "/forecasts?within_days=0&kind=volume", "/forecasts?surging=false",
    ])
  })
}
