// Who may do what: staff, customers' users and agents' keys.
import server/scenarios { anonymous, wait }
import ./helpers { account, add_client, log_in, reading_now, with_server }

test "staff add customers, and strangers don't" with scenarios {
  with_server(() => {
    expect log_in("boss").post("/customers", `{"name":"Acme"}`).text_at("name") == "Acme"
    expect anonymous().post("/customers", `{"name":"Acme"}`).status() == 401
  })
}

test "a customer's user sees only that customer, until they're removed" with scenarios {
  with_server(() => {
    boss = log_in("boss")
    (acme, _) = (add_client(boss, "acme"), add_client(boss, "bolt"))
    expect boss.get("/customers").int_at("items.size") == 2
    seen = acme.user.get("/customers")
    expect seen.int_at("items.size") == 1 and seen.text_at("items.0.id") == acme.id
    expect acme.user.get("/users").status() == 403
    expect boss.get("/users").text_at("items.1.customer") == acme.id
    expect boss.post("/customers/nobody/users", account("ann")).status() == 404

    expect boss.delete("/users/{acme.user_id}").status() == 204
    expect acme.user.get("/customers").status() == 401
  })
}

test "only the admin adds and removes technicians" with scenarios {
  with_server(() => {
    boss = log_in("boss")
    _ = boss.post("/technicians", account("tess"))
    tom_id = boss.post("/technicians", account("tom")).text_at("id")
    tess = log_in("tess")
    expect tess.get("/users").text_at("items.1.role") == "technician"
    expect tess.post("/technicians", account("ted")).status() == 403
    expect tess.delete("/users/{tom_id}").status() == 403
    expect boss.delete("/users/{tom_id}").status() == 204
  })
}

test "a new password replaces the old one and its sessions" with scenarios {
  with_server(() => {
    boss = log_in("boss")
    change = `{"password":"boss password","new_password":"another secret"}`
    expect boss.post("/password", change).status() == 200
    expect boss.get("/users").status() == 401
    expect anonymous().post("/login", account("boss")).status() == 401
    expect anonymous().post("/login", `{"name":"boss","password":"another secret"}`).status() == 200
  })
}

test "only staff manage keys, and a key reads nothing" with scenarios {
  with_server(() => {
    boss = log_in("boss")
    acme = add_client(boss, "acme")
    keys = "/customers/{acme.id}/keys"
    expect boss.get(keys).text_at("items.0.label") == "acme"
    expect acme.user.post(keys, `{"label":"mine"}`).status() == 403
    expect acme.agent.get("/customers").status() == 401
    expect boss.delete("{keys}/{acme.key_id}").status() == 204
    expect boss.get(keys).int_at("items.size") == 0

    wait(1h)
    expect boss.post(keys, `{"label":"new"}`).status() == 403
    expect boss.post(keys, `{"label":"new","password":"boss password"}`).status() == 201
  })
}

test "only a live key posts readings" with scenarios {
  with_server(() => {
    boss = log_in("boss")
    acme = add_client(boss, "acme")
    expect acme.post_volume("mail", reading_now(5)).int_at("accepted") == 1
    expect acme.user.post("/readings", `{}`).status() == 401
    _ = boss.delete("/customers/{acme.id}/keys/{acme.key_id}")
    expect acme.post_volume("mail", reading_now(5)).status() == 401
  })
}

test "a key outlasts the technician who made it" with scenarios {
  with_server(() => {
    boss = log_in("boss")
    tess_id = boss.post("/technicians", account("tess")).text_at("id")
    tess = log_in("tess")
    acme = add_client(tess, "acme")
    expect boss.delete("/users/{tess_id}").status() == 204
    expect tess.get("/forecasts").status() == 401
    expect acme.post_volume("mail", reading_now(5)).int_at("accepted") == 1
  })
}

test "logging out ends just that session" with scenarios {
  with_server(() => {
    (one, other) = (log_in("boss"), log_in("boss"))
    expect one.post("/logout", "").status() == 204
    expect one.get("/forecasts").status() == 401
    expect other.get("/forecasts").status() == 200
  })
}
